part of pages

spec fn is_contested(runs: [Run], page: Int) -> Bool {
  any run in runs { has_page(run.span, page) and run.mark.state is :recalled }
}

// Whether the page has this mark, once the contested recalls of `top` are laid over `below`.
spec fn overrides(top: [Run], below: [Run], page: Int, mark: Mark) -> Bool {
  if is_contested(top, page) { is_marked(top, page, mark) } else { is_marked(below, page, mark) }
}

proof fn contested_recall_decides(
  transfers: [Run],
  unaccepted: Ledger,
  last: Ledger,
  page: Int,
  mark: Mark,
) {
  spec rest = transfers.filter(run => run.mark.state is not :recall_accepted)

  require every other: Mark {
    is_marked(unaccepted.runs, page, other) == is_last(rest, page, other)
  }

  require every other: Mark {
    is_marked(last.runs, page, other) == is_last(transfers, page, other)
  }

  require unaccepted.has_all_pages_of(rest) and last.has_all_pages_of(transfers)

  claim overrides(unaccepted.runs, last.runs, page, mark) == decides(transfers, page, mark)

  prove every other: Mark {
    is_marked(rest, page, other)
      == (is_marked(transfers, page, other) and other.state is not :recall_accepted)
  }

  prove is_contested(unaccepted.runs, page) == any other: Mark {
    still_holds(transfers, page, other) and other.state is :recalled
  }
}
