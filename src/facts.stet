// Breaks the docket's entries down into facts, each of which is about one request, and into
// a ledger of the case's pages.
part proofs/facts

import ./bates { Numbering, PageRange, Stamp }
import ./calendar { Day }
import ./docket { Entry }
import ./events { Citation, Delivery, Event, Narrowing, Ruling }
import ./meaning { happened, governs, is_accepted, is_numbered, lists_span, mark_of, states }
import ./pages { Ledger, Mark, Run, Span, State }
import ./recalls { Recalls }

pub type What =
  | promised(Day?)  // It holds the day by which, if one was given.
  | completed
  | none_exist
  | objected
  | objected_for_the_record
  | withdrew(Int)  // It holds the objection's entry.
  | extended(Day)
  | narrowed
  | settled  // It's a narrowing that also lifts the objections made by then.
  | dropped
  | delivered(Span)
  | discussed
  | moved
  | ruled(Int, Decision)  // It holds the motion's entry.

pub type Decision = granted(Order) | denied | no_decision
pub data Order { comply_by: Day, has_scope: Bool }

pub data Act { entry: Int, day: Day, what: What }
pub data Fact { about: Citation, act: Act }

pub type Facts {
  by_request: Map<(Text, Int), List<Fact>> = Map(),
  pub readonly numbering: Numbering = Numbering.new(),
  pub readonly ledger: Ledger = Ledger.of([]),
  pub readonly recalls: Recalls = Recalls.of([]),
}

pub spec fn Facts.has(self, fact: Fact) -> Bool {
  @by_request.get((fact.about.set, fact.about.request)) is some(found) and found.has(fact)
}

// No fact is lost, and none is made up.
pub spec fn Facts.are_stated_by(self, entries: [Entry]) -> Bool {
  every fact: Fact {
    @has(fact) == any entry in entries { states(entry, fact, @numbering) }
  }
}

// Each delivery's last recall is no earlier than any that named one of its pages.
pub spec fn Facts.has_recalls_of(self, entries: [Entry]) -> Bool {
  every entry: Entry, span: Span, recall: Entry, taken: Span {
    if entries.has(entry)
        and entry.event.value is :production(_)
        and lists_span(entry, span, @numbering)
        and entries.has(recall)
        and recall.event.value is :recall(_)
        and lists_span(recall, taken, @numbering)
        and taken.meets(span) {
      @recalls.last_of(span) is some(day) and meaning.day_of(recall) <= day
    }
  }
}

// Besides that, the ledger has every page, marked with the delivery or recall that governs it.
pub spec fn Facts.are_from(self, entries: [Entry]) -> Bool {
  @are_stated_by(entries)
    and @has_recalls_of(entries)
    and (every entry in entries { is_numbered(entry, @numbering) })
    and every stamp: Stamp, page: Int, mark: Mark {
      if @numbering.places_page(stamp, page) {
        @ledger.has_mark(page, mark) == governs(entries, stamp, mark)
          and (not happened(entries, stamp, mark)
            or any other: Mark { @ledger.has_mark(page, other) })
      }
    }
}

pub fn Facts.of(entries: [Entry]) -> Facts {
  claim result.are_from(entries)

  accepted = Set.of(entries.filter_map(entry => if entry.event.value is :acceptance(acceptance) {
    acceptance.recall
  } else {
    none
  }))

  var facts = Facts {}, transfers = List<Run>()
  for at, entry in entries {
    invariant every done in entries[..at] { is_numbered(done, facts.numbering) }
    invariant every fact: Fact {
      facts.has(fact) == any done in entries[..at] { states(done, fact, facts.numbering) }
    }

    invariant every run: Run {
      transfers.has(run) == any done in entries[..at] {
        lists_span(done, run.span, facts.numbering)
          and run.mark == mark_of(done, is_accepted(entries, done))
      }
    }

    facts.add_entry(entry, accepted, edit transfers)
  }

  prove every stamp: Stamp, page: Int, mark: Mark {
    if facts.numbering.places_page(stamp, page) {
      pages.is_marked(transfers, page, mark) == happened(entries, stamp, mark)
    }
  } by {
    transfers_have_what_happened(entries, transfers, facts.numbering, stamp, page, mark)
  }

  prove every stamp: Stamp, page: Int, mark: Mark {
    if facts.numbering.places_page(stamp, page) {
      pages.decides(transfers, page, mark) == governs(entries, stamp, mark)
    }
  } by {
    transfers_have_what_governs(entries, transfers, stamp, page, mark)
  }

  facts.ledger = Ledger.of(transfers)
  facts.recalls = Recalls.of(transfers)
  proof recalls_are_complete(entries, transfers, facts)
  facts
}

pub fn Facts.about(self, set: Str, request: Int) -> [Fact] {
  claim every fact: Fact {
    if fact.about.set == set and fact.about.request == request { result.has(fact) == @has(fact) }
  }

  found = @by_request.get((copy set, request)) else return []
  found
}

fn Facts.add_entry(edit self, entry: Entry, accepted_recalls: Set<Int>, edit transfers: List<Run>) {
  claim @numbering.extends(old @numbering) and is_numbered(entry, @numbering)
  claim every fact: Fact {
    @has(fact) == ((old self).has(fact) or states(entry, fact, @numbering))
  }

  claim every run: Run {
    transfers.has(run)
      == ((old transfers).has(run)
        or (lists_span(entry, run.span, @numbering)
          and run.mark == mark_of(entry, accepted_recalls.has(entry.id))))
  }

  match entry.event.value {
    :response(response) => @add(entry, response.about, match response.answer {
      :will_produce => :promised(response.promised_by.map(date => Int(date.day_number())))
      :complete => :completed
      :none_exist => :none_exist
    })
    :objection(objection) => @add(
      entry,
      objection.about,
      if objection.is_withholding { :objected } else { :objected_for_the_record },
    )
    :withdrawal(withdrawal) => @add(entry, withdrawal.about, :withdrew(withdrawal.objection))
    :recall(recall) => {
      state: State = if accepted_recalls.has(entry.id) { :recall_accepted } else { :recalled }
      @add_recall(recall.pages, Mark { day: entry.date.day_number(), state }, edit transfers)
    }
    :acceptance(_) => {}
    :discussion(discussion) => @add(entry, discussion.about, :discussed)
    :motion(motion) => @add(entry, motion.about, :moved)
    :ruling(ruling) => @add(entry, ruling.about, :ruled(ruling.motion, decision_in(ruling)))
    :production(production) => {
      @add_deliveries(entry, production.deliveries, edit transfers)
      @add(entry, production.completes, :completed)
    }
    :narrowing(narrowing) => @add(entry, narrowing.about, agreement_in(narrowing))
    :extension(extension) =>
      @add(entry, entry.event.value.citations(), :extended(extension.until.day_number()))
  }
}

fn agreement_in(narrowing: Narrowing) -> What {
  if narrowing.drops { return :dropped }
  if narrowing.settles { :settled } else { :narrowed }
}

fn decision_in(ruling: Ruling) -> Decision {
  match ruling.outcome {
    :granted => {
      date = ruling.comply_by else panic("a grant has one")
      :granted(Order { comply_by: date.day_number(), has_scope: ruling.scope is not none })
    }
    :denied => :denied
    :no_decision => :no_decision
  }
}

fn Facts.add_recall(edit self, ranges: [PageRange], mark: Mark, edit transfers: List<Run>) {
  claim every range in ranges { @numbering.knows(range) }
  claim every run: Run {
    transfers.has(run)
      == ((old transfers).has(run)
        or (run.mark == mark and any range in ranges { @numbering.places(range, run.span) }))
  }

  for range in ranges {
    transfers.push(Run { span: @numbering.span_of(range), mark })
  }
}

fn Facts.add_deliveries(
  edit self,
  entry: Entry,
  deliveries: [Delivery],
  edit transfers: List<Run>,
) {
  spec day = entry.date.day_number()
  claim every delivery in deliveries { @numbering.knows(delivery.pages) }
  claim every run: Run {
    transfers.has(run)
      == ((old transfers).has(run)
        or (run.mark == Mark { day, state: :delivered }
          and any delivery in deliveries { @numbering.places(delivery.pages, run.span) }))
  }

  claim every fact: Fact {
    @has(fact)
      == ((old self).has(fact)
        or (fact.act.entry == entry.id
          and fact.act.day == day
          and fact.act.what is :delivered(span)
          and any delivery in deliveries {
            delivery.about.has(fact.about) and @numbering.places(delivery.pages, span)
          }))
  }

  mark = Mark { day: entry.date.day_number(), state: :delivered }
  for delivery in deliveries {
    span = @numbering.span_of(delivery.pages)
    transfers.push(Run { span, mark })
    @add(entry, delivery.about, :delivered(span))
  }
}

fn Facts.add(edit self, entry: Entry, citations: [Citation], what: What) {
  claim every fact: Fact {
    @has(fact)
      == ((old self).has(fact)
        or (citations.has(fact.about)
          and fact.act == Act { entry: entry.id, day: entry.date.day_number(), what }))
  }

  act = Act { entry: entry.id, day: entry.date.day_number(), what }
  for about in citations {
    @by_request.get_or_insert((copy about.set, Int(about.request)), []).push(Fact { about, act })
  }
}
