part of facts

proof fn transfers_have_what_happened(
  entries: [Entry],
  transfers: [Run],
  numbering: Numbering,
  stamp: Stamp,
  page: Int,
  mark: Mark,
) {
  require numbering.places_page(stamp, page)
  require every entry in entries { is_numbered(entry, numbering) }
  require every run: Run {
    transfers.has(run) == any entry in entries {
      lists_span(entry, run.span, numbering)
        and run.mark == mark_of(entry, is_accepted(entries, entry))
    }
  }

  claim pages.is_marked(transfers, page, mark) == happened(entries, stamp, mark)

  prove every entry: Entry, span: Span {
    if entries.has(entry)
        and lists_span(entry, span, numbering)
        and span.first <= page <= span.last
        and mark == mark_of(entry, is_accepted(entries, entry)) {
      pages.is_marked(transfers, page, mark)
    }
  } by {
    prove transfers.has(Run { span, mark })
  }
}

proof fn recalls_are_complete(entries: [Entry], transfers: [Run], facts: Facts) {
  require facts.recalls.are_from(transfers)
  require every run: Run {
    transfers.has(run) == any entry in entries {
      lists_span(entry, run.span, facts.numbering)
        and run.mark == mark_of(entry, is_accepted(entries, entry))
    }
  }

  claim facts.has_recalls_of(entries)

  prove every entry: Entry, span: Span, recall: Entry, taken: Span {
    if entries.has(entry)
        and entry.event.value is :production(_)
        and lists_span(entry, span, facts.numbering)
        and entries.has(recall)
        and recall.event.value is :recall(_)
        and lists_span(recall, taken, facts.numbering)
        and taken.meets(span) {
      facts.recalls.last_of(span) is some(day) and meaning.day_of(recall) <= day
    }
  } by {
    prove transfers.has(Run { span, mark: mark_of(entry, is_accepted(entries, entry)) })
    prove transfers.has(Run { span: taken, mark: mark_of(recall, is_accepted(entries, recall)) })
    prove recalls.is_recalled_on(transfers, span, meaning.day_of(recall))
  }
}

proof fn transfers_have_what_governs(
  entries: [Entry],
  transfers: [Run],
  stamp: Stamp,
  page: Int,
  mark: Mark,
) {
  require every other: Mark {
    pages.is_marked(transfers, page, other) == happened(entries, stamp, other)
  }

  claim pages.decides(transfers, page, mark) == governs(entries, stamp, mark)
}
