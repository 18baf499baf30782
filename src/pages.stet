// Which pages are in hand, after any number of overlapping deliveries and recalls. It works on
// ranges, so a million pages cost no more than one.
part proofs/pages

import ./calendar { Day }

pub type Page = Int where 0 <= it <= 1 << 60

pub data Span { first: Page, last: Page } where first <= last

pub fn Span.size(self) -> Int { @last - @first + 1 }

pub spec fn Span.meets(self, other: Span) -> Bool { @first <= other.last and other.first <= @last }

pub type State = delivered | recall_accepted | recalled

// What happened to some pages, and when.
pub data Mark { day: Day, state: State }

// Puts marks in order of time. Within a day a recall comes last, so that the order of entry can't
// bring a page back.
fn Mark.rank(self) -> (Day, Int) { (@day, Int(@state)) }

pub data Run { span: Span, mark: Mark }

spec fn has_page(span: Span, page: Int) -> Bool { span.first <= page <= span.last }

pub spec fn is_marked(runs: [Run], page: Int, mark: Mark) -> Bool {
  any run in runs { has_page(run.span, page) and run.mark == mark }
}

spec fn are_apart(runs: [Run]) -> Bool {
  every j in 0..runs.size {
    every i in 0..j { runs[i].span.last < runs[j].span.first }
  }
}

// Each page is in at most one run, and the runs are in order.
pub type Ledger { runs: List<Run> = [] }
  claim are_apart(@runs)

// Returns where the runs that overlap `span` start and end.
fn Ledger.overlapping(self, span: Span) -> (Size, Size) {
  claim result.0 <= result.1 <= @runs.size
  claim every i in 0..@runs.size { (i < result.0) == (@runs[i].span.last < span.first) }
  claim every i in 0..@runs.size { (i < result.1) == (@runs[i].span.first <= span.last) }

  start = @runs.partition_point(run => run.span.last < span.first)
  end = @runs.partition_point(run => run.span.first <= span.last)
  (start, end)
}

// Gives these pages the new mark, whatever they had.
fn Ledger.overwrite(edit self, new: Run) {
  claim every page: Int, mark: Mark {
    is_marked(@runs, page, mark)
      == if has_page(new.span, page) { mark == new.mark } else { is_marked(old @runs, page, mark) }
  }

  (start, end) = @overlapping(new.span)
  var pieces: List<Run> = [new]
  if start < end {
    (left, right) = (@runs[start], @runs[end - 1])
    if left.span.first < new.span.first {
      pieces.insert(0, Run { ..left, span: Span { ..left.span, last: new.span.first - 1 } })
    }

    if right.span.last > new.span.last {
      pieces.push(Run { ..right, span: Span { ..right.span, first: new.span.last + 1 } })
    }
  }

  @runs.replace_range(start, end, pieces)
}

// Whether `mark` is the last that `transfers` give the page.
spec fn is_last(transfers: [Run], page: Int, mark: Mark) -> Bool {
  is_marked(transfers, page, mark) and every run in transfers {
    if has_page(run.span, page) { run.mark.rank() <= mark.rank() }
  }
}

pub spec fn Ledger.has_all_pages_of(self, transfers: [Run]) -> Bool {
  every page: Int, mark: Mark {
    if is_marked(transfers, page, mark) {
      any last: Mark { is_marked(@runs, page, last) }
    }
  }
}

fn Ledger.of_last_marks(transfers: [Run]) -> Ledger {
  claim every page: Int, mark: Mark {
    is_marked(result.runs, page, mark) == is_last(transfers, page, mark)
  }

  claim result.has_all_pages_of(transfers)

  sorted = transfers.sorted_by(run => run.mark.rank())
  var ledger = Ledger {}
  for at, run in sorted {
    invariant every page: Int, mark: Mark {
      is_marked(ledger.runs, page, mark) == is_last(sorted[..at], page, mark)
    }

    invariant ledger.has_all_pages_of(sorted[..at])

    ledger.overwrite(run)
  }

  ledger
}

// Whether `transfers` give the page this mark, and don't deliver it on a later day.
pub spec fn still_holds(transfers: [Run], page: Int, mark: Mark) -> Bool {
  is_marked(transfers, page, mark) and every run in transfers {
    if has_page(run.span, page) and run.mark.state is :delivered { run.mark.day <= mark.day }
  }
}

// Of the marks that still hold, a contested recall decides before an accepted one, and that before
// a delivery. After that, the latest does.
pub spec fn decides(transfers: [Run], page: Int, mark: Mark) -> Bool {
  still_holds(transfers, page, mark) and every other: Mark {
    if still_holds(transfers, page, other) {
      Int(other.state) < Int(mark.state) or (other.state == mark.state and other.day <= mark.day)
    }
  }
}

// `transfers` are all the deliveries and recalls, in any order.
pub fn Ledger.of(transfers: [Run]) -> Ledger {
  claim every page: Int, mark: Mark {
    is_marked(result.runs, page, mark) == decides(transfers, page, mark)
  }

  claim result.has_all_pages_of(transfers)

  // A page that was recalled is only in hand if it was delivered on a later day.
  claim every page: Int, day: Day {
    if is_marked(result.runs, page, Mark { day, state: :delivered }) {
      every run in transfers {
        if has_page(run.span, page) and run.mark.state is not :delivered { run.mark.day < day }
      }
    }
  }

  // An accepted recall doesn't settle an earlier one, so the contested ones are found without it.
  unaccepted = Ledger.of_last_marks(transfers.filter(run => run.mark.state is not :recall_accepted))
  var ledger = Ledger.of_last_marks(transfers)
  spec last = ledger
  for at, run in unaccepted.runs {
    invariant every page: Int, mark: Mark {
      is_marked(ledger.runs, page, mark) == overrides(unaccepted.runs[..at], last.runs, page, mark)
    }

    if run.mark.state is :recalled { ledger.overwrite(run) }
  }

  prove every page: Int, mark: Mark {
    overrides(unaccepted.runs, last.runs, page, mark) == decides(transfers, page, mark)
  } by {
    contested_recall_decides(transfers, unaccepted, last, page, mark)
  }

  ledger
}

// Returns the part of the ledger that's about these pages. The spans may overlap.
pub fn Ledger.within(self, spans: [Span]) -> Ledger {
  claim every page: Int, mark: Mark {
    is_marked(result.runs, page, mark) == (is_marked(@runs, page, mark) and covers(spans, page))
  }

  var runs = List<Run>()
  wanted = union(spans)
  for at, span in wanted {
    invariant every run in runs {
      every later in wanted[at..] { run.span.last < later.first }
    }

    invariant every page: Int, mark: Mark {
      is_marked(runs, page, mark) == (is_marked(@runs, page, mark) and covers(wanted[..at], page))
    }

    runs.append(@clipped_to(span))
  }

  Ledger { runs }
}

fn Ledger.clipped_to(self, span: Span) -> List<Run> {
  claim are_apart(result)
  claim every run in result { span.first <= run.span.first and run.span.last <= span.last }
  claim every page: Int, mark: Mark {
    is_marked(result, page, mark) == (has_page(span, page) and is_marked(@runs, page, mark))
  }

  (start, end) = @overlapping(span)
  @runs[start..end].map(run => Run {
    ..run,
    span: Span { first: max(run.span.first, span.first), last: min(run.span.last, span.last) },
  })
}

pub spec fn Ledger.has_mark(self, page: Int, mark: Mark) -> Bool { is_marked(@runs, page, mark) }

pub spec fn Ledger.has_in_hand(self, page: Int) -> Bool {
  any run in @runs { has_page(run.span, page) and run.mark.state is :delivered }
}

pub fn Ledger.in_hand(self) -> List<Span> {
  claim every page: Int { covers(result, page) == @has_in_hand(page) }

  union(@runs.filter_map(run => if run.mark.state is :delivered { run.span } else { none }))
}

pub fn Ledger.kept_back(self) -> List<Span> {
  claim every page: Int {
    covers(result, page)
      == any mark: Mark { @has_mark(page, mark) and mark.state is not :delivered }
  }

  union(@runs.filter_map(run => if run.mark.state is not :delivered { run.span } else { none }))
}

// The day of the latest recall that's keeping a page back, and hasn't been accepted.
pub fn Ledger.last_contested_recall(self) -> Day? {
  claim every page: Int, mark: Mark {
    if @has_mark(page, mark) and mark.state is :recalled { result is some(day) and mark.day <= day }
  }

  claim if result is some(day) {
    any page: Int, mark: Mark {
      @has_mark(page, mark) and mark.state is :recalled and mark.day == day
    }
  }

  prove every run in @runs { @has_mark(run.span.first, run.mark) }
  @runs.filter_map(run => if run.mark.state is :recalled { run.mark.day } else { none }).max()
}

pub spec fn covers(spans: [Span], page: Int) -> Bool {
  any span in spans { has_page(span, page) }
}

// Returns the same pages as spans that are in order, and neither overlap nor touch.
pub fn union(spans: [Span]) -> List<Span> {
  claim every page: Int { covers(result, page) == covers(spans, page) }
  claim every j in 0..result.size {
    every i in 0..j { result[i].last + 1 < result[j].first }
  }

  sorted = spans.sorted_by(span => span.first)
  var merged = List<Span>()
  for at, span in sorted {
    invariant every page: Int { covers(merged, page) == covers(sorted[..at], page) }

    invariant every done in merged {
      every later in sorted[at..] { done.first <= later.first }
    }

    if merged.last() is some(top) and span.first <= top.last + 1 {
      merged[merged.size - 1] = Span { first: top.first, last: max(top.last, span.last) }
    } else {
      merged.push(span)
    }
  }

  merged
}
