// Ranges are written here as they are on paper: a square bracket includes an end, a round one
// excludes it, and * is an open end.

import overlay { Bound, Change, Cursor, KeyRange, Overlay, ascending }

type Edits = Overlay<Int, Int>

data SourceDown {}

fn bound(key: Str, is_included: Bool) -> Bound<Int> {
  if key == "*" { return :unbounded }
  number = key.to_int() else panic("an end is a number or *")
  if is_included { :including(number) } else { :excluding(number) }
}

fn range(written: Str) -> KeyRange<Int> {
  (start, end) = written[1..written.size - 1].cut_text(", ")
  KeyRange {
    start: bound(start, written.starts_with("[")),
    end: bound(end else panic("a range has two ends"), written.ends_with("]")),
  }
}

fn deleted(written: Str) -> Change<Int, Int> { :delete_range(range(written)) }

fn deleting(ranges: [Str]) -> Edits {
  var edits = Edits.new(ascending)
  for written in ranges { edits.delete_range(range(written)) }
  edits
}

// The source has the keys 1 to 9, each with ten times its key as its value.
fn scan(rest: KeyRange<Int>, page_size: Int = 2) -> List<(Int, Int)> {
  first = match rest.start {
    :unbounded => 1
    :including(key) => max(key, 1)
    :excluding(key) => max(key + 1, 1)
  }

  List.filled_by((10 - first).clamp(0, page_size), n => (first + n, 10 * (first + n)))
}

fn keys_of(edits: Edits) -> List<Int> { edits.entries(scan).map(entry => entry.0) }
fn broken_lookup(_key: Int) -> Int? { fail SourceDown {} }

test "a range hides the source and earlier writes, and a later put splits it" {
  var edits = Edits.new(ascending)
  edits.put(4, 44)
  edits.put(8, 88)
  edits.delete_range(range("[3, 7)"))
  edits.put(5, 55)
  for key in [3, 4, 6] { expect edits.get(key, broken_lookup) is none }
  expect edits.get(5, broken_lookup) == 55 and edits.get(7, key => 10 * key) == 70
  expect edits.pending_change(4) == :delete(4) and edits.pending_change(7) is none
  expect edits.entries(scan) == [(1, 10), (2, 20), (5, 55), (7, 70), (8, 88), (9, 90)]
  expect edits.changes() == [deleted("[3, 5)"), :put(5, 55), deleted("(5, 7)"), :put(8, 88)]

  edits.delete(5)
  expect edits.commit() == [deleted("[3, 7)"), :put(8, 88)]
}

test "deletions that overlap or meet are one entry" {
  var edits = deleting(["[1, 3)", "[3, 4]", "[5, 6)", "(6, 8)"])
  expect keys_of(edits) == [6, 8, 9]
  expect edits.changes() == ["[1, 4]", "[5, 6)", "(6, 8)"].map(deleted)
  edits.delete(6)
  expect edits.changes() == ["[1, 4]", "[5, 8)"].map(deleted)
  edits.delete_range(range("[2, 5)"))
  expect edits.changes() == [deleted("[1, 8)")]
}

test "an empty range or piece is left out, and a range of one key is a plain deletion" {
  var edits = deleting(["[7, 3]", "[4, 4)", "(4, 4]"])
  expect not edits.has_changes()
  edits.delete_range(range("[4, 4]"))
  expect edits.changes() == [:delete(4)]
  edits.delete_range(range("[4, 6]"))
  edits.put(4, 1)
  edits.put(6, 2)
  expect edits.changes() == [:put(4, 1), deleted("(4, 6)"), :put(6, 2)]

  edits.discard()
  edits.delete_range(range("(4, 5)"))
  expect edits.has_changes() and edits.changes() == [deleted("(4, 5)")]
  expect edits.entries(scan) == scan(KeyRange {}, page_size: 9)
}

test "a rollback restores the ranges and the writes that they replaced" {
  var edits = Edits.new(ascending)
  edits.put(2, 22)
  edits.delete_range(range("[4, 6]"))
  outer = edits.savepoint()
  edits.delete_range(range("(*, *)"))
  edits.put(5, 55)
  inner = edits.savepoint()
  edits.delete_range(range("[5, *)"))
  expect edits.entries(scan) == [] and edits.changes() == [deleted("(*, *)")]

  edits.rollback(inner)
  expect edits.entries(scan) == [(5, 55)]
  expect edits.changes() == [deleted("(*, 5)"), :put(5, 55), deleted("(5, *)")]

  edits.release(inner)
  edits.rollback(outer)
  expect edits.entries(scan) == [(1, 10), (2, 22), (3, 30), (7, 70), (8, 80), (9, 90)]
  expect edits.changes() == [:put(2, 22), deleted("[4, 6]")]
}

test "a cursor sees the ranges that are deleted and rolled back ahead of it" {
  page_size = each(1, 2, 100)
  var edits = Edits.new(ascending), cursor = Cursor<Int, Int>.new()
  expect cursor.next(edits, rest => scan(rest, page_size)) == (1, 10)
  start = edits.savepoint()
  edits.delete_range(range("[2, 8]"))
  edits.put(4, 44)
  expect cursor.next(edits, rest => scan(rest, page_size)) == (4, 44)
  edits.rollback(start)
  expect cursor.next(edits, rest => scan(rest, page_size)) == (5, 50)
  edits.delete_range(range("(5, 9)"))
  expect cursor.next(edits, rest => scan(rest, page_size)) == (9, 90)
  expect cursor.next(edits, rest => scan(rest, page_size)) is none
}
