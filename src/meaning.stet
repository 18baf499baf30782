// What the docket's entries mean, for claims to use. None of this runs. It's what facts.stet is
// checked against, so it calls none of that code.
import ./bates { Numbering }
import ./docket { Entry }
import ./events { Citation, Event }
import ./facts { Fact, What }

// Whether the event says `what` about the citation.
spec fn says(event: Event, about: Citation, what: What, numbering: Numbering) -> Bool {
  match what {
    :promised(by) => event is :response(response)
      and response.about.has(about)
      and response.answer is :will_produce
      and if response.promised_by is some(date) {
        by is some(day) and day == date.day_number()
      } else {
        by is none
      }
    :completed => (event is :production(production) and production.completes.has(about))
      or (event is :response(response)
        and response.about.has(about)
        and response.answer is :complete)
    :none_exist =>
      event is :response(response) and response.about.has(about) and response.answer is :none_exist
    :objected =>
      event is :objection(objection) and objection.about.has(about) and objection.is_withholding
    :objected_for_the_record =>
      event is :objection(objection) and objection.about.has(about) and not objection.is_withholding
    :withdrew(id) => event is :withdrawal(withdrawal)
      and withdrawal.about.has(about)
      and withdrawal.objection == id
    :extended(until) => event is :extension(extension)
      and extension.until.day_number() == until
      and about.topics is none
      and any name in extension.requests { name.set == about.set and name.request == about.request }
    :narrowed =>
      event is :narrowing(narrowing) and narrowing.about.has(about) and not narrowing.drops
    :dropped => event is :narrowing(narrowing) and narrowing.about.has(about) and narrowing.drops
    :delivered(span) => event is :production(production) and any delivery in production.deliveries {
      delivery.about.has(about) and numbering.places(delivery.pages, span)
    }
    :discussed => event is :discussion(discussion) and discussion.about.has(about)
  }
}

pub spec fn states(entry: Entry, fact: Fact, numbering: Numbering) -> Bool {
  fact.act.entry == entry.id
    and fact.act.day == entry.date.day_number()
    and says(entry.event.value, fact.about, fact.act.what, numbering)
}

// Whether all of the entry's pages have a place on the number line.
pub spec fn is_numbered(entry: Entry, numbering: Numbering) -> Bool {
  match entry.event.value {
    :production(production) => every delivery in production.deliveries {
      numbering.knows(delivery.pages)
    }
    :recall(recall) => every range in recall.pages { numbering.knows(range) }
    else => true
  }
}
