// What the docket's entries mean, for claims to use. None of this runs. It's what facts.stet is
// checked against, so it calls none of that code.
import ./bates { Numbering, PageRange, Stamp }
import ./calendar { Day }
import ./docket { Entry }
import ./events { Citation, Event, Ruling }
import ./facts { Decision, Fact, What }
import ./pages { Mark, Span }

pub spec fn day_of(entry: Entry) -> Day { entry.date.day_number() }

// ## Facts

// Whether the event says `what` about the citation.
pub spec fn says(event: Event, about: Citation, what: What) -> Bool {
  match what {
    :promised(by) => event is :response(response)
      and response.about.has(about)
      and response.answer is :will_produce
      and if response.promised_by is some(date) {
        by is some(day) and day == date.day_number()
      } else {
        by is none
      }
    :completed => (event is :production(production) and production.completes.has(about))
      or (event is :response(response)
        and response.about.has(about)
        and response.answer is :complete)
    :none_exist =>
      event is :response(response) and response.about.has(about) and response.answer is :none_exist
    :objected =>
      event is :objection(objection) and objection.about.has(about) and objection.is_withholding
    :objected_for_the_record =>
      event is :objection(objection) and objection.about.has(about) and not objection.is_withholding
    :withdrew(id) => event is :withdrawal(withdrawal)
      and withdrawal.about.has(about)
      and withdrawal.objection == id
    :extended(until) => event is :extension(extension)
      and extension.until.day_number() == until
      and about.topics is none
      and any name in extension.requests { name.set == about.set and name.request == about.request }
    :narrowed => event is :narrowing(narrowing)
      and narrowing.about.has(about)
      and not narrowing.drops
      and not narrowing.settles
    :settled => event is :narrowing(narrowing) and narrowing.about.has(about) and narrowing.settles
    :dropped => event is :narrowing(narrowing) and narrowing.about.has(about) and narrowing.drops
    :delivered(_) => false  // A span needs a numbering, so `delivers` has this case.
    :discussed => event is :discussion(discussion) and discussion.about.has(about)
    :moved => event is :motion(motion) and motion.about.has(about)
    :ruled(id, decision) => event is :ruling(ruling)
      and ruling.about.has(about)
      and ruling.motion == id
      and decides(ruling, decision)
  }
}

// Whether the event says anything about the citation, or delivers pages for it.
pub spec fn cites(event: Event, about: Citation) -> Bool {
  (any what: What { says(event, about, what) })
    or (event is :production(production)
      and any delivery in production.deliveries { delivery.about.has(about) })
}

spec fn decides(ruling: Ruling, decision: Decision) -> Bool {
  match decision {
    :granted(order) => ruling.outcome is :granted
      and ruling.comply_by is some(date)
      and order.comply_by == date.day_number()
      and order.has_scope == (ruling.scope is not none)
    :denied => ruling.outcome is :denied
    :no_decision => ruling.outcome is :no_decision
  }
}

pub spec fn delivers(event: Event, about: Citation, span: Span, numbering: Numbering) -> Bool {
  event is :production(production) and any delivery in production.deliveries {
    delivery.about.has(about) and numbering.places(delivery.pages, span)
  }
}

pub spec fn states(entry: Entry, fact: Fact, numbering: Numbering) -> Bool {
  fact.act.entry == entry.id
    and fact.act.day == day_of(entry)
    and if fact.act.what is :delivered(span) {
      delivers(entry.event.value, fact.about, span, numbering)
    } else {
      says(entry.event.value, fact.about, fact.act.what)
    }
}

// ## Pages

// Whether the entry delivers or recalls this range.
pub spec fn lists(entry: Entry, range: PageRange) -> Bool {
  match entry.event.value {
    :production(production) => any delivery in production.deliveries { delivery.pages == range }
    :recall(recall) => recall.pages.has(range)
    else => false
  }
}

// Whether all of the entry's pages have a place on the number line.
pub spec fn is_numbered(entry: Entry, numbering: Numbering) -> Bool {
  every range: PageRange {
    if lists(entry, range) { numbering.knows(range) }
  }
}

pub spec fn is_accepted(entries: [Entry], recall: Entry) -> Bool {
  any entry in entries {
    entry.event.value is :acceptance(acceptance) and acceptance.recall == recall.id
  }
}

// What a production or a recall does to the pages that it lists.
pub spec fn mark_of(entry: Entry, accepted: Bool) -> Mark {
  day = day_of(entry)
  if entry.event.value is :production(_) { return Mark { day, state: :delivered } }
  Mark { day, state: if accepted { :recall_accepted } else { :recalled } }
}

pub spec fn lists_span(entry: Entry, span: Span, numbering: Numbering) -> Bool {
  any range: PageRange { lists(entry, range) and numbering.places(range, span) }
}

pub spec fn lists_page(entry: Entry, stamp: Stamp) -> Bool {
  any range: PageRange { lists(entry, range) and range.has(stamp) }
}

pub spec fn happened(entries: [Entry], stamp: Stamp, mark: Mark) -> Bool {
  any entry in entries {
    lists_page(entry, stamp) and mark == mark_of(entry, is_accepted(entries, entry))
  }
}

// Whether it happened, and the page wasn't delivered on a later day.
pub spec fn still_holds(entries: [Entry], stamp: Stamp, mark: Mark) -> Bool {
  happened(entries, stamp, mark) and every other: Mark {
    if happened(entries, stamp, other) and other.state is :delivered { other.day <= mark.day }
  }
}

// Of what still holds, a page goes by its latest contested recall, or else by its latest accepted
// one, or else by its delivery.
pub spec fn governs(entries: [Entry], stamp: Stamp, mark: Mark) -> Bool {
  still_holds(entries, stamp, mark) and every other: Mark {
    if still_holds(entries, stamp, other) {
      if other.state == mark.state {
        other.day <= mark.day
      } else {
        other.state is :delivered or mark.state is :recalled
      }
    }
  }
}
