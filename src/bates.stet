// Produced pages are stamped with Bates numbers, such as ACME000123: a prefix and a number.
import json { Json }
import ./pages { Span }

const prefix_bytes = ascii_set_where(c => c is 'A'..='Z' | '0'..='9' | '-' | '_' | '.')

// Lower case is refused, so that a recall can't miss its pages by how it spells them.
pub type Prefix = Text
  where 1 <= it.size <= 40 and it.bytes.all(c => prefix_bytes.has(c)),
    "must be 1 to 40 capitals, digits, hyphens, underscores or dots"

pub type PageNumber = Int where 0 <= it <= 999_999_999_999

pub data PageRange { prefix: Prefix, first: PageNumber, last: PageNumber }
  where first <= last, "can't end before it starts"

pub PageRange is Json

// The Bates number of one page.
pub data Stamp { prefix: Prefix, number: PageNumber }

pub spec fn PageRange.has(self, stamp: Stamp) -> Bool {
  @prefix == stamp.prefix and @first <= stamp.number <= @last
}

// It's wider than the page numbers, so the spans of two prefixes never touch.
const pages_per_prefix = 1 << 40

// Puts all of a case's pages on one number line, by giving each prefix a stretch of its own.
pub type Numbering { prefixes: List<Prefix> = [], positions: Map<Text, Size> = Map() }
  claim every prefix, position in @positions {
    position < @prefixes.size and @prefixes[position] == prefix
  }

pub fn Numbering.new() -> Numbering { Numbering {} }

// Whether `span` is where the range is on the number line.
pub spec fn Numbering.places(self, range: PageRange, span: Span) -> Bool {
  @positions.get(range.prefix) is some(position)
    and span.first == position * pages_per_prefix + range.first
    and span.last == position * pages_per_prefix + range.last
}

pub spec fn Numbering.knows(self, range: PageRange) -> Bool {
  any span: Span { @places(range, span) }
}

pub spec fn Numbering.places_page(self, stamp: Stamp, page: Int) -> Bool {
  @positions.get(stamp.prefix) is some(position)
    and page == position * pages_per_prefix + stamp.number
}

// Whether each page that `earlier` had placed is still in the same place.
pub spec fn Numbering.extends(self, earlier: Numbering) -> Bool {
  every prefix, position in earlier.positions { @positions.get(prefix) == position }
}

// A range's span has all of its pages and no others, so a recall can't reach another prefix.
pub proof fn span_has_just_its_pages(numbering: Numbering, stamp: Stamp, page: Int) {
  require numbering.places_page(stamp, page)

  claim every range: PageRange, span: Span {
    if numbering.places(range, span) { (span.first <= page <= span.last) == range.has(stamp) }
  }
}

pub proof fn page_has_a_stamp(numbering: Numbering, page: Int) {
  claim every range: PageRange, span: Span {
    if numbering.places(range, span) and span.first <= page <= span.last {
      any stamp: Stamp { numbering.places_page(stamp, page) }
    }
  } by {
    prove numbering.places_page(
      Stamp { prefix: range.prefix, number: range.first + page - span.first },
      page,
    )
  }
}

pub proof fn stamp_has_a_page(numbering: Numbering, stamp: Stamp) {
  claim every range: PageRange, span: Span {
    if numbering.places(range, span) and range.has(stamp) {
      any page: Int { numbering.places_page(stamp, page) }
    }
  } by {
    prove numbering.places_page(stamp, span.first + stamp.number - range.first)
  }
}

pub fn Numbering.span_of(edit self, range: PageRange) -> Span {
  claim @places(range, result) and @extends(old self)

  position = @positions.get_or_insert(range.prefix, @prefixes.size)
  if position == @prefixes.size { @prefixes.push(range.prefix) }
  start = position * pages_per_prefix
  Span { first: start + range.first, last: start + range.last }
}

// The span has to be within one prefix that `span_of` has seen.
pub fn Numbering.range_of(self, span: Span) -> PageRange {
  claim every range: PageRange {
    if @places(range, span) { result == range }
  }

  PageRange {
    prefix: @prefixes[span.first / pages_per_prefix],
    first: span.first % pages_per_prefix,
    last: span.last % pages_per_prefix,
  }
}
