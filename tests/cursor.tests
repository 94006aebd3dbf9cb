import overlay { Bound, Cursor, KeyRange, Overlay, Savepoint, ScanOutOfOrder, ascending }
import ./source { Source, SourceDown }

// The keys 0, 10, 20 and so on.
fn tens(last: Int = 40, page_size: Int = 2) -> Source {
  Source { first: 0, last, gap: 10, page_size }
}

fn scan_tens(range: KeyRange<Int>) -> List<(Int, Int)> { tens().scan(range) }
fn scan_broken(_range: KeyRange<Int>) -> List<(Int, Int)> { fail SourceDown {} }

fn edited() -> Overlay<Int, Int> {
  var edits = Overlay<Int, Int>.new(ascending)
  edits.put(-5, 1)
  edits.delete(10)
  edits.delete(15)
  edits.put(20, 2)
  edits.put(25, 3)
  edits.put(99, 4)
  edits
}

test "changes are merged with the source, whatever its page size" {
  page_size = each(1..7)
  entries = edited().entries(range => tens(page_size: page_size).scan(range))
  expect entries == [(-5, 1), (0, 0), (20, 2), (25, 3), (30, 300), (40, 400), (99, 4)]
}

fn keys_between(start: Bound<Int>, end: Bound<Int>) -> List<Int> {
  edited().entries(KeyRange { start, end }, scan_tens).map(entry => entry.0)
}

test "a range's bounds apply to both the changes and the source" {
  expect keys_between(:including(0), :including(25)) == [0, 20, 25]
  expect keys_between(:excluding(0), :excluding(25)) == [20]
  expect keys_between(:including(20), :including(30)) == [20, 25, 30]
  expect keys_between(:excluding(20), :excluding(30)) == [25]
  expect keys_between(:including(30), :including(20)) == []
}

test "a cursor sees the writes and rollbacks ahead of it" {
  var edits = Overlay<Int, Int>.new(ascending), cursor = Cursor<Int, Int>.new()
  expect cursor.next(edits, scan_tens) == (0, 0)
  edits.put(0, 1)
  edits.put(5, 2)
  edits.delete(10)
  start = edits.savepoint()
  for key in [20, 30, 40] { edits.delete(key) }
  expect cursor.next(edits, scan_tens) == (5, 2)
  expect cursor.next(edits, scan_tens) is none
  edits.rollback(start)
  expect cursor.next(edits, scan_tens) == (20, 200)
}

// Returns all of a range's rows, as one page.
fn scan_rows(rows: [(Int, Int)], range: KeyRange<Int>) -> List<(Int, Int)> {
  rows.filter(row => match range.start {
    :unbounded => true
    :including(key) => row.0 >= key
    :excluding(key) => row.0 > key
  })
}

fn end_transaction(edit edits: Overlay<Int, Int>) {
  if each(true, false) { _ = edits.commit() } else { edits.discard() }
}

test "a cursor that outlives a transaction doesn't bring back what that deleted or replaced" {
  var edits = Overlay<Int, Int>.new(ascending), cursor = Cursor<Int, Int>.new()
  edits.delete(2)
  edits.put(3, 31)
  expect cursor.next(edits, range => scan_rows([(1, 10), (2, 20), (3, 30)], range)) == (1, 10)
  end_transaction(edit edits)
  expect cursor.next(edits, range => scan_rows([(1, 10), (3, 31)], range)) == (3, 31)
}

test "a cursor that outlives a transaction sees what that added to a source which had run out" {
  var edits = Overlay<Int, Int>.new(ascending), cursor = Cursor<Int, Int>.new()
  edits.put(1, 10)
  edits.put(2, 20)
  expect cursor.next(edits, _ => []) == (1, 10)
  end_transaction(edit edits)
  expect cursor.next(edits, range => scan_rows([(1, 10), (2, 20)], range)) == (2, 20)
}

test "a cursor that moves to another overlay doesn't bring back what the first one's commit changed" {
  var monday = Overlay<Int, Int>.new(ascending, id: 1), cursor = Cursor<Int, Int>.new()
  expect cursor.next(monday, range => scan_rows([(1, 10), (2, 20), (3, 30)], range)) == (1, 10)
  monday.delete(2)
  monday.put(3, 33)
  expect monday.commit() == [:delete(2), :put(3, 33)]

  tuesday = Overlay<Int, Int>.new(ascending, id: 2)
  expect cursor.next(tuesday, range => scan_rows([(1, 10), (3, 33)], range)) == (3, 33)
  expect cursor.next(tuesday, range => scan_rows([(1, 10), (3, 33)], range)) is none
}

test "a scan's failure is passed on, and the cursor can carry on afterward" {
  edits = edited()
  var cursor = Cursor<Int, Int>.new(KeyRange { start: :including(0) })
  expect cursor.next(edits, scan_tens) == (0, 0)
  expect cursor.next(edits, scan_broken) fails SourceDown {}
  expect cursor.next(edits, scan_tens) == (20, 2)
}

test "asking again gets past a long run of deletions" {
  var source = Source { first: 0, last: 20_004, page_size: 100, fails_every: 100 }
  var edits = Overlay<Int, Int>.new(ascending), cursor = Cursor<Int, Int>.new()
  for key in 0..20_000 { edits.delete(key) }
  for _ in 0..2 {
    expect cursor.next(edits, range => source.scan(range)) fails SourceDown {}
  }

  expect cursor.next(edits, range => source.scan(range)) == (20_000, 200_000)
  expect source.scans == 203
}

data Walk {
  source: Source,
  edits: Overlay<Int, Int>,
  start: Savepoint<Int, Int>,
  cursor: Cursor<Int, Int> = Cursor.new(),
}

fn Walk.next(edit self) -> (Int, Int)? { @cursor.next(@edits, range => @source.scan(range)) }

// The source has the keys 1 to 6. 1 is deleted before `start`, and 2, 3 and 4 after it. The
// cursor's first step has got past those, and failed on its third scan.
fn failed_walk() -> Walk {
  var edits = Overlay<Int, Int>.new(ascending, id: 1)
  edits.delete(1)
  start = edits.savepoint()
  for key in 2..=4 { edits.delete(key) }
  var walk = Walk { source: Source { last: 6, fails_every: 3 }, edits, start }
  expect walk.next() fails SourceDown {}
  walk
}

test "a step goes on from the scan that failed" {
  var walk = failed_walk()
  expect walk.next() == (5, 50) and walk.source.scans == 4
}

test "a step goes on from a page that was refused" {
  var walk = failed_walk()
  expect walk.cursor.next(walk.edits, _ => [(6, 60), (5, 50)]) fails ScanOutOfOrder {}
  expect walk.next() == (5, 50) and walk.source.scans == 4
}

test "opening, releasing or refusing a savepoint doesn't make a failed step start again" {
  var walk = failed_walk()
  inner = walk.edits.savepoint()
  walk.edits.release(walk.start)
  expect walk.edits.rollback(inner) fails overlay.StaleSavepoint {}
  expect walk.next() == (5, 50) and walk.source.scans == 4
}

test "a rollback brings back the keys that a failed step had passed" {
  var walk = failed_walk()
  walk.edits.rollback(walk.start)
  expect walk.next() == (2, 20)
}

test "a put among or before the keys that a failed step had passed is seen" {
  var walk = failed_walk()
  (key, value) = each((3, 33), (0, 7))
  walk.edits.put(key, value)
  expect walk.next() == (key, value)
}

test "a discard brings back the keys that a failed step had passed" {
  var walk = failed_walk()
  walk.edits.discard()
  expect walk.next() == (1, 10)
}

test "a failed step can be tried again after a commit" {
  var walk = failed_walk()
  expect walk.edits.commit() == [:delete(1), :delete(2), :delete(3), :delete(4)]
  walk.source.first = 5
  expect walk.next() == (5, 50)
}

test "another overlay that has had as many writes shows the keys that a failed step had passed" {
  var walk = failed_walk()
  walk.edits = Overlay.new(ascending, id: 2)
  walk.edits.delete(1)
  _ = walk.edits.savepoint()
  for key in [2, 4, 5] { walk.edits.delete(key) }
  expect walk.next() == (3, 30)
}

test "a cursor that has given none doesn't read its last deletions again" {
  var source = Source { last: 40_005, page_size: 100 }
  var edits = Overlay<Int, Int>.new(ascending), cursor = Cursor<Int, Int>.new()
  for key in 6..=40_005 { edits.delete(key) }
  for key in 1..=5 {
    expect cursor.next(edits, range => source.scan(range)) == (key, 10 * key)
  }

  expect cursor.next(edits, range => source.scan(range)) is none

  edits.release(edits.savepoint())
  for _ in 0..1000 {
    source.scans = 0
    expect cursor.next(edits, range => source.scan(range)) is none and source.scans <= 1
  }

  edits.forget(30_000)
  expect cursor.next(edits, range => source.scan(range)) == (30_000, 300_000)
  expect cursor.next(edits, range => source.scan(range)) is none
}

// The source has the keys 1 to 9, and 7, 8 and 9 are deleted after `start`. The cursor has given
// the others, and then none twice.
fn finished_walk() -> Walk {
  var edits = Overlay<Int, Int>.new(ascending, id: 1)
  start = edits.savepoint()
  for key in 7..=9 { edits.delete(key) }
  var walk = Walk { source: Source {}, edits, start }
  for key in 1..=6 { expect walk.next() == (key, 10 * key) }
  for _ in 0..2 { expect walk.next() is none }
  walk
}

type Undoing = rollback | discard | new_overlay

test "a cursor that has given none sees its last deletions undone" {
  var walk = finished_walk()
  match each(Undoing.all) {
    :rollback => walk.edits.rollback(walk.start)
    :discard => walk.edits.discard()
    :new_overlay => walk.edits = Overlay.new(ascending, id: 2)
  }

  expect walk.next() == (7, 70)
}

test "a cursor that has given none sees a put after its last entry, and not one before it" {
  var walk = finished_walk()
  (key, expected) = each((8, some((8, 88))), (2, none))
  walk.edits.put(key, 11 * key)
  expect walk.next() == expected
}

test "a cursor that has given none sees a key that's forgotten after its last entry" {
  var walk = finished_walk()
  walk.edits.forget(9)
  expect walk.next() == (9, 90)
}

test "a scan that breaks the order is refused" {
  edits = edited()
  expect edits.entries(_ => [(2, 0), (1, 0)]) fails ScanOutOfOrder {}
  expect edits.entries(_ => [(1, 0), (1, 0)]) fails ScanOutOfOrder {}

  // This one ignores where it's asked to start.
  expect edits.entries(_ => [(1, 0), (2, 0)]) fails ScanOutOfOrder {}
}

test "a page is refused wherever its order breaks" {
  size = each(2..7)
  at = each(1..size)
  var page = List.filled_by(size, n => (10 * n, 0))
  page[at].0 = page[at - 1].0 - each(0, 1)
  expect Cursor<Int, Int>.new().next(edited(), _ => page) fails ScanOutOfOrder {}
}

fn first_from(start: Bound<Int>, page: List<(Int, Int)>) -> (Int, Int)? {
  Cursor<Int, Int>.new(KeyRange { start }).next(Overlay.new(ascending), _ => page)
}

test "a page is refused if it begins before its range, whatever kind of start that has" {
  expect first_from(:including(5), [(4, 0), (6, 0)]) fails ScanOutOfOrder {}
  expect first_from(:including(5), [(5, 0), (6, 0)]) == (5, 0)
  expect first_from(:excluding(5), [(5, 0), (6, 0)]) fails ScanOutOfOrder {}
  expect first_from(:excluding(5), [(6, 0)]) == (6, 0)
  expect first_from(:unbounded, [(Int.min_value(), 0)]) == (Int.min_value(), 0)
}

test "a refused page doesn't move the cursor, and none of it is kept" {
  edits = edited()
  var cursor = Cursor<Int, Int>.new(KeyRange { start: :including(0) })
  expect cursor.next(edits, scan_tens) == (0, 0)
  expect cursor.next(edits, _ => [(11, 0), (13, 0), (12, 0)]) fails ScanOutOfOrder {}
  expect cursor.next(edits, scan_tens) == (20, 2)
}

test "a cursor only reads the pages that it needs" {
  edits = edited()
  var cursor = Cursor<Int, Int>.new(), source = tens(last: 1_000_000_000)
  for _ in 0..5 { _ = cursor.next(edits, range => source.scan(range)) }
  expect source.scans == 2
}

test "writes and savepoints don't make a cursor read its page again" {
  var edits = edited(), cursor = Cursor<Int, Int>.new()
  edits.discard()
  expect cursor.next(edits, range => tens(page_size: 5).scan(range)) == (0, 0)
  start = edits.savepoint()
  edits.put(5, 1)
  edits.rollback(start)
  edits.release(start)
  expect cursor.next(edits, scan_broken) == (10, 100)
}

// Returns the ranges that `entries` asks the source for.
fn ranges_scanned(edits: Overlay<Int, Int>, range: KeyRange<Int>) -> List<KeyRange<Int>> {
  var asked = List<KeyRange<Int>>()
  _ = edits.entries(range, rest => {
    asked.push(rest)
    tens(last: 1_000_000_000).scan(rest)
  })

  asked
}

test "each scan is told where the range ends" {
  end = each(Bound<Int>.including(45), :excluding(45))
  expect ranges_scanned(edited(), KeyRange { start: :including(0), end }) == [
    KeyRange { start: :including(0), end },
    KeyRange { start: :excluding(10), end },
    KeyRange { start: :excluding(30), end },
  ]
}

test "the source isn't read for the deletions after a range" {
  var edits = Overlay<Int, Int>.new(ascending)
  for n in 1..1000 { edits.delete(10 * n) }
  range = KeyRange { end: each(Bound<Int>.including(5), :excluding(10)) }
  expect ranges_scanned(edits, range) == [range]
}

test "a source that has run out isn't asked again for each change" {
  var empty = Source { first: 1, last: 0 }
  expect edited().entries(range => empty.scan(range)).size == 4 and empty.scans == 1
}
