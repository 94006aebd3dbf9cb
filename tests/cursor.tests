// Iteration: what it shows, which pages it refuses, and when it scans. Steps that are tried again
// are in resume.tests.

import overlay { Bound, Cursor, KeyRange, ScanOutOfOrder, ascending }
import ./helpers { Edits, billion, edited, range, scan, scan_broken, scan_rows, scan_tens, tens }
import ./source { Source, SourceDown }

test "changes are merged with the source, whatever its page size" {
  page_size = each(1..7)
  entries = edited().entries(range => tens(page_size: page_size).scan(range))
  expect entries == [(-5, 1), (0, 0), (20, 2), (25, 3), (30, 300), (40, 400), (99, 4)]
}

fn keys_between(start: Bound<Int>, end: Bound<Int>) -> List<Int> {
  edited().entries(KeyRange { start, end }, scan_tens).map(entry => entry.0)
}

test "a range's bounds apply to both the changes and the source" {
  expect keys_between(:including(0), :including(25)) == [0, 20, 25]
  expect keys_between(:excluding(0), :excluding(25)) == [20]
  expect keys_between(:including(20), :including(30)) == [20, 25, 30]
  expect keys_between(:excluding(20), :excluding(30)) == [25]
  expect keys_between(:including(30), :including(20)) == []
}

test "a cursor sees the writes and rollbacks ahead of it" {
  var edits = Edits.new(ascending), cursor = Cursor<Int, Int>.new()
  expect cursor.next(edits, scan_tens) == (0, 0)
  edits.put(0, 1)
  edits.put(5, 2)
  edits.delete(10)
  start = edits.savepoint()
  for key in [20, 30, 40] { edits.delete(key) }
  expect cursor.next(edits, scan_tens) == (5, 2)
  expect cursor.next(edits, scan_tens) is none
  edits.rollback(start)
  expect cursor.next(edits, scan_tens) == (20, 200)
}

test "a copy of a cursor goes its own way" {
  var edits = Edits.new(ascending), original = Cursor<Int, Int>.new()
  expect original.next(edits, scan) == (1, 10)
  var twin = copy original
  expect original.next(edits, scan) == (2, 20) and original.next(edits, scan) == (3, 30)
  edits.put(2, 22)
  expect twin.next(edits, scan) == (2, 22) and original.next(edits, scan) == (4, 40)
}

fn end_transaction(edit edits: Edits) {
  if each(true, false) { _ = edits.commit() } else { edits.discard() }
}

test "a cursor that outlives a transaction doesn't bring back what that deleted or replaced" {
  var edits = Edits.new(ascending), cursor = Cursor<Int, Int>.new()
  edits.delete(2)
  edits.put(3, 31)
  expect cursor.next(edits, range => scan_rows([(1, 10), (2, 20), (3, 30)], range)) == (1, 10)
  end_transaction(edit edits)
  expect cursor.next(edits, range => scan_rows([(1, 10), (3, 31)], range)) == (3, 31)
}

test "a cursor that outlives a transaction sees what that added to a source which had run out" {
  var edits = Edits.new(ascending), cursor = Cursor<Int, Int>.new()
  edits.put(1, 10)
  edits.put(2, 20)
  expect cursor.next(edits, _ => []) == (1, 10)
  end_transaction(edit edits)
  expect cursor.next(edits, range => scan_rows([(1, 10), (2, 20)], range)) == (2, 20)
}

test "a cursor that moves to another overlay doesn't bring back what the first one's commit changed" {
  var monday = Edits.new(ascending, id: 1), cursor = Cursor<Int, Int>.new()
  expect cursor.next(monday, range => scan_rows([(1, 10), (2, 20), (3, 30)], range)) == (1, 10)
  monday.delete(2)
  monday.put(3, 33)
  expect monday.commit() == [:delete(2), :put(3, 33)]

  tuesday = Edits.new(ascending, id: 2)
  expect cursor.next(tuesday, range => scan_rows([(1, 10), (3, 33)], range)) == (3, 33)
  expect cursor.next(tuesday, range => scan_rows([(1, 10), (3, 33)], range)) is none
}

test "a scan that breaks the order is refused" {
  edits = edited()
  expect edits.entries(_ => [(2, 0), (1, 0)]) fails ScanOutOfOrder {}
  expect edits.entries(_ => [(1, 0), (1, 0)]) fails ScanOutOfOrder {}

  // This one ignores where it's asked to start.
  expect edits.entries(_ => [(1, 0), (2, 0)]) fails ScanOutOfOrder {}
}

test "a refused page's failure says what's wrong with it" {
  var shown = ""
  _ = Cursor<Int, Int>.new().next(Edits.new(ascending), _ => [(2, 20), (1, 10)]) catch e {
    shown = "{e}"
  }

  expect shown == "the source's scan returned a key out of order, or before its range"
}

test "a page is refused wherever its order breaks" {
  size = each(2..7)
  at = each(1..size)
  var page = List.filled_by(size, n => (10 * n, 0))
  page[at].0 = page[at - 1].0 - each(0, 1)
  expect Cursor<Int, Int>.new().next(edited(), _ => page) fails ScanOutOfOrder {}
}

fn first_from(start: Bound<Int>, page: List<(Int, Int)>) -> (Int, Int)? {
  Cursor<Int, Int>.new(KeyRange { start }).next(Edits.new(ascending), _ => page)
}

test "a page is refused if it begins before its range, whatever kind of start that has" {
  expect first_from(:including(5), [(4, 0), (6, 0)]) fails ScanOutOfOrder {}
  expect first_from(:including(5), [(5, 0), (6, 0)]) == (5, 0)
  expect first_from(:excluding(5), [(5, 0), (6, 0)]) fails ScanOutOfOrder {}
  expect first_from(:excluding(5), [(6, 0)]) == (6, 0)
  expect first_from(:unbounded, [(Int.min_value(), 0)]) == (Int.min_value(), 0)
}

test "a cursor only reads the pages that it needs" {
  edits = edited()
  var cursor = Cursor<Int, Int>.new(), source = tens(last: 1_000_000_000)
  for _ in 0..5 { _ = cursor.next(edits, range => source.scan(range)) }
  expect source.scans == 2
}

test "writes and savepoints don't make a cursor read its page again" {
  var edits = edited(), cursor = Cursor<Int, Int>.new()
  edits.discard()
  expect cursor.next(edits, range => tens(page_size: 5).scan(range)) == (0, 0)
  start = edits.savepoint()
  edits.put(5, 1)
  edits.rollback(start)
  edits.release(start)
  expect cursor.next(edits, scan_broken) == (10, 100)
}

// Returns the ranges that `entries` asks the source for.
fn ranges_scanned(edits: Edits, range: KeyRange<Int>) -> List<KeyRange<Int>> {
  var asked = List<KeyRange<Int>>()
  _ = edits.entries(range, rest => {
    asked.push(rest)
    tens(last: 1_000_000_000).scan(rest)
  })

  asked
}

test "each scan is told where the range ends" {
  end = each(Bound<Int>.including(45), :excluding(45))
  expect ranges_scanned(edited(), KeyRange { start: :including(0), end }) == [
    KeyRange { start: :including(0), end },
    KeyRange { start: :excluding(10), end },
    KeyRange { start: :excluding(30), end },
  ]
}

test "the source isn't read for the deletions after a range" {
  var edits = Edits.new(ascending)
  for n in 1..1000 { edits.delete(10 * n) }
  range = KeyRange { end: each(Bound<Int>.including(5), :excluding(10)) }
  expect ranges_scanned(edits, range) == [range]
}

test "a source that has run out isn't asked again for each change" {
  var empty = Source { first: 1, last: 0 }
  expect edited().entries(range => empty.scan(range)).size == 4 and empty.scans == 1
}

test "a step scans even if it starts at a key that has been put" {
  var edits = Edits.new(ascending), source = billion()
  edits.put(5, 55)
  expect Cursor<Int, Int>.new(range("[5, *)")).next(edits, rest => source.scan(rest)) == (5, 55)
  expect source.scans == 1
}

test "iterating over an empty range doesn't call the scan" {
  var edits = Edits.new(ascending)
  edits.put(4, 44)
  for written in ["[7, 3)", "[7, 3]", "[4, 4)", "(4, 4]"] {
    expect edits.entries(range(written), _ => fail SourceDown {}) == []
  }

  expect edits.entries(range("(4, 5)"), _ => fail SourceDown {}) fails SourceDown {}
}

fn entries_and_scans(edits: Edits, written: Str) -> (List<(Int, Int)>, Int) {
  var source = Source {}
  entries = edits.entries(range(written), rest => source.scan(rest))
  (entries, source.scans)
}

test "the source isn't read again after a range's last key, even if that's deleted" {
  var edits = Edits.new(ascending)
  expect entries_and_scans(edits, "[1, 2]") == ([(1, 10), (2, 20)], 1)
  expect entries_and_scans(edits, "[4, 4]") == ([(4, 40)], 1)
  edits.delete(2)
  expect entries_and_scans(edits, "[1, 2]") == ([(1, 10)], 1)
}
