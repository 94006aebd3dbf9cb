// What the tests in this folder share, apart from the source in source.stet.

import overlay { Bound, Change, KeyRange, Overlay, ascending }
import ./source { Source }

pub type Edits = Overlay<Int, Int>

// These two read the usual source, which has the keys 1 to 9.
pub fn lookup(key: Int) -> Int? { Source {}.lookup(key) }

pub fn scan(rest: KeyRange<Int>, page_size: Int = 2) -> List<(Int, Int)> {
  Source { page_size }.scan(rest)
}

// A source that's far too large to read through.
pub fn billion() -> Source { Source { first: 0, last: 999_999_999, page_size: 100 } }

// Reads a range that's written as it is on paper, such as "[3, 7)". A square bracket includes an
// end, a round one excludes it, and * is an open end.
pub fn range(written: Str) -> KeyRange<Int> {
  (start, end) = written[1..written.size - 1].cut_text(", ")
  KeyRange {
    start: bound(start, written.starts_with("[")),
    end: bound(end else panic("a range has two ends"), written.ends_with("]")),
  }
}

fn bound(key: Str, is_included: Bool) -> Bound<Int> {
  if key == "*" { return :unbounded }
  number = key.to_int() else panic("an end is a number or *")
  if is_included { :including(number) } else { :excluding(number) }
}

pub fn deleted(written: Str) -> Change<Int, Int> { :delete_range(range(written)) }

// Returns a new overlay in which some ranges have been deleted.
pub fn deleting(ranges: [Str]) -> Edits {
  var edits = Edits.new(ascending)
  for written in ranges { edits.delete_range(range(written)) }
  edits
}
