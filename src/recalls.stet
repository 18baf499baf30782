// When each delivery last had pages recalled. The ledger forgets a recall once its pages are
// delivered again, but a discussion from before it still doesn't count.
import ./calendar { Day }
import ./pages { Run, Span }

pub type Recalls { last_days: Map<Span, Day> = Map() }

// `span` is all of one delivery's pages.
pub fn Recalls.last_of(self, span: Span) -> Day? { @last_days.get(span) }

pub spec fn is_recalled_on(transfers: [Run], span: Span, day: Day) -> Bool {
  any run in transfers {
    run.mark.state is not :delivered and run.mark.day == day and run.span.meets(span)
  }
}

spec fn is_last_recall(transfers: [Run], span: Span, last: Day?) -> Bool {
  (last is none or (last is some(day) and is_recalled_on(transfers, span, day)))
    and every day: Day {
      if is_recalled_on(transfers, span, day) { last is some(latest) and day <= latest }
    }
}

pub spec fn Recalls.are_from(self, transfers: [Run]) -> Bool {
  every run in transfers {
    if run.mark.state is :delivered { is_last_recall(transfers, run.span, @last_of(run.span)) }
  }
}

fn last_recall_of(recalls: [Run], span: Span) -> Day? {
  claim if recalls.all(run => run.mark.state is not :delivered) {
    is_last_recall(recalls, span, result)
  }

  var last: Day? = none
  for run in recalls {
    if run.span.first <= span.last and span.first <= run.span.last {
      last = max(last else run.mark.day, run.mark.day)
    }
  }

  last
}

// `transfers` are all the deliveries and recalls, in any order.
pub fn Recalls.of(transfers: [Run]) -> Recalls {
  claim result.are_from(transfers)

  recalls = transfers.filter(run => run.mark.state is not :delivered)
  var last_days = Map<Span, Day>()
  for run in transfers {
    if run.mark.state is :delivered and last_recall_of(recalls, run.span) is some(day) {
      last_days[run.span] = day
    }
  }

  Recalls { last_days }
}
