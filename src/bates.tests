type Party = acme | smith | jones
data Stamped { party: Party, from: PageNumber, to: PageNumber }

test "ranges read back, and those with different prefixes stay apart" (stamped: List<Stamped>) {
  ranges = stamped.map(item => PageRange {
    prefix: item.party.name.upper_ascii(),
    first: min(item.from, item.to),
    last: max(item.from, item.to),
  })

  var numbering = Numbering {}, spans = List<Span>()
  for range in ranges { spans.push(numbering.span_of(range)) }
  expect spans.map(span => numbering.range_of(span)) == ranges
  for span in pages.union(spans) {
    expect span.first / pages_per_prefix == span.last / pages_per_prefix
  }
}
