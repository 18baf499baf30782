// Produced pages are stamped with Bates numbers, such as ACME000123: a prefix and a number.
import json { Json }
import ./pages { Span }

const prefix_bytes = ascii_set_where(c => c is 'A'..='Z' | '0'..='9' | '-' | '_' | '.')

// Lower case is refused, so that a recall can't miss its pages by how it spells them.
pub type Prefix = Text
  where 1 <= it.size <= 40 and it.bytes.all(c => prefix_bytes.has(c)),
    "must be 1 to 40 capitals, digits, hyphens, underscores or dots"

pub type PageNumber = Int where 0 <= it <= 999_999_999_999

pub data PageRange { prefix: Prefix, first: PageNumber, last: PageNumber }
  where first <= last, "can't end before it starts"

pub PageRange is Json

// It's wider than the page numbers, so the spans of two prefixes never touch.
const pages_per_prefix = 1 << 40

// Puts all of a case's pages on one number line, by giving each prefix a stretch of its own.
pub type Numbering { prefixes: List<Prefix> = [], positions: Map<Text, Size> = Map() }

pub fn Numbering.new() -> Numbering { Numbering {} }

pub fn Numbering.span_of(edit self, range: PageRange) -> Span {
  position = @positions.get_or_insert(range.prefix, @prefixes.size)
  if position == @prefixes.size { @prefixes.push(range.prefix) }
  start = position * pages_per_prefix
  Span { first: start + range.first, last: start + range.last }
}

// The span has to be within one prefix that `span_of` has seen.
pub fn Numbering.range_of(self, span: Span) -> PageRange {
  PageRange {
    prefix: @prefixes[span.first / pages_per_prefix],
    first: span.first % pages_per_prefix,
    last: span.last % pages_per_prefix,
  }
}
