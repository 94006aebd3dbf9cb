// What the tests in this folder share, apart from the source in source.stet.

import overlay { Bound, Change, KeyRange, Overlay, ascending }
import ./source { Source, SourceDown }

pub type Edits = Overlay<Int, Int>

// These two read the usual source, which has the keys 1 to 9.
pub fn lookup(key: Int) -> Int? { Source {}.lookup(key) }

pub fn scan(rest: KeyRange<Int>, page_size: Int = 2) -> List<(Int, Int)> {
  Source { page_size }.scan(rest)
}

// A source that's far too large to read through.
pub fn billion() -> Source { Source { first: 0, last: 999_999_999, page_size: 100 } }

// Has the keys 0, 10, 20 and so on, which leaves room for changes between them.
pub fn tens(last: Int = 40, page_size: Int = 2) -> Source {
  Source { first: 0, last, gap: 10, page_size }
}

pub fn scan_tens(rest: KeyRange<Int>) -> List<(Int, Int)> { tens().scan(rest) }
pub fn scan_broken(_rest: KeyRange<Int>) -> List<(Int, Int)> { fail SourceDown {} }

// Returns all the rows from a range's start, as one page.
pub fn scan_rows(rows: [(Int, Int)], rest: KeyRange<Int>) -> List<(Int, Int)> {
  rows.filter(row => match rest.start {
    :unbounded => true
    :including(key) => row.0 >= key
    :excluding(key) => row.0 > key
  })
}

// Returns an overlay with changes before, on, between and after the keys of `tens`.
pub fn edited() -> Edits {
  var edits = Edits.new(ascending)
  edits.put(-5, 1)
  edits.delete(10)
  edits.delete(15)
  edits.put(20, 2)
  edits.put(25, 3)
  edits.put(99, 4)
  edits
}

// Reads a range that's written as it is on paper, such as "[3, 7)". A square bracket includes an
// end, a round one excludes it, and * is an open end.
pub fn range(written: Str) -> KeyRange<Int> {
  (start, end) = written[1..written.size - 1].cut_text(", ")
  KeyRange {
    start: bound(start, written.starts_with("[")),
    end: bound(end else panic("a range has two ends"), written.ends_with("]")),
  }
}

fn bound(key: Str, is_included: Bool) -> Bound<Int> {
  if key == "*" { return :unbounded }
  number = key.to_int() else panic("an end is a number or *")
  if is_included { :including(number) } else { :excluding(number) }
}

pub fn deleted(written: Str) -> Change<Int, Int> { :delete_range(range(written)) }

// Returns a new overlay in which some ranges have been deleted.
pub fn deleting(ranges: [Str]) -> Edits {
  var edits = Edits.new(ascending)
  for written in ranges { edits.delete_range(range(written)) }
  edits
}
