part of facts

proof fn history_has_what_happened(
  entries: [Entry],
  history: [Run],
  numbering: Numbering,
  stamp: Stamp,
  page: Int,
  mark: Mark,
) {
  require numbering.places_page(stamp, page)
  require every entry in entries { is_numbered(entry, numbering) }
  require every run: Run {
    history.has(run) == any entry in entries {
      lists_span(entry, run.span, numbering)
        and run.mark == mark_of(entry, is_accepted(entries, entry))
    }
  }

  claim pages.is_marked(history, page, mark) == happened(entries, stamp, mark)

  prove every entry: Entry, span: Span {
    if entries.has(entry)
        and lists_span(entry, span, numbering)
        and span.first <= page <= span.last
        and mark == mark_of(entry, is_accepted(entries, entry)) {
      pages.is_marked(history, page, mark)
    }
  } by {
    prove history.has(Run { span, mark })
  }
}
