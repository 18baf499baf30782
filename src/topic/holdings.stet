// Which pages are a topic's, and what recalls have done to them.
import ../calendar { Day }
import ../facts { Act }
import ../pages { Ledger, Mark, Span }
import ../recalls { Recalls }
import ./motions

pub spec fn was_delivered(acts: [Act], page: Int) -> Bool {
  any act in acts {
    act.what is :delivered(span) and span.first <= page <= span.last
  }
}

// Whether the page is one of the topic's, and `recall` is keeping it back.
pub spec fn is_kept_back_by(acts: [Act], ledger: Ledger, page: Int, recall: Mark) -> Bool {
  was_delivered(acts, page) and ledger.has_mark(page, recall) and recall.state is not :delivered
}

// Whether that withholds the topic, since nobody accepted it and no denial allows it.
pub spec fn is_contested(acts: [Act], ledger: Ledger, page: Int, recall: Mark) -> Bool {
  is_kept_back_by(acts, ledger, page, recall)
    and recall.state is :recalled
    and not any day: Day { motions.is_denied_on(acts, day) and recall.day <= day }
}

// Whether the pages delivered for the topic are split into what's in hand and what's kept back.
pub spec fn are_pages(acts: [Act], ledger: Ledger, produced: [Span], recalled: [Span]) -> Bool {
  (every page: Int {
    pages.covers(produced, page) == (ledger.has_in_hand(page) and was_delivered(acts, page))
  })
    and every page: Int {
      pages.covers(recalled, page)
        == any recall: Mark { is_kept_back_by(acts, ledger, page, recall) }
    }
}

pub fn pages_delivered(acts: [Act], ledger: Ledger) -> Ledger {
  claim every page: Int, mark: Mark {
    result.has_mark(page, mark) == (ledger.has_mark(page, mark) and was_delivered(acts, page))
  }

  claim every page: Int {
    result.has_in_hand(page) == (ledger.has_in_hand(page) and was_delivered(acts, page))
  }

  spans = acts.filter_map(act => if act.what is :delivered(span) { span } else { none })
  ledger.within(spans)
}

// The day of the latest recall that withholds the topic. A denial allows those made by then.
pub fn withholding_recall(acts: [Act], own_pages: Ledger) -> Day? {
  day = try own_pages.last_contested_recall()
  if motions.denied_on(acts) is some(denied) and day <= denied { none } else { day }
}

// Whether `day` is when one of the topic's deliveries last had pages recalled, since it was made.
pub spec fn lost_pages_on(acts: [Act], recalls: Recalls, day: Day) -> Bool {
  any act in acts {
    act.what is :delivered(span) and recalls.last_of(span) == day and act.day <= day
  }
}

pub fn last_lost_pages_on(acts: [Act], recalls: Recalls) -> Day? {
  claim if result is some(day) { lost_pages_on(acts, recalls, day) }
  claim every day: Day {
    if lost_pages_on(acts, recalls, day) { result is some(last) and day <= last }
  }

  days = acts.filter_map(act => {
    :delivered(span) = act.what else return none
    day = try recalls.last_of(span)
    if act.day <= day { day } else { none }
  })

  days.max()
}
