// Asking a cursor again after a step that failed or gave none.

import overlay { Cursor, KeyRange, Savepoint, ScanOutOfOrder, ascending }
import ./helpers { Edits, edited, range, scan_broken, scan_tens }
import ./source { Source, SourceDown }

test "a scan's failure is passed on, and the cursor can carry on afterward" {
  edits = edited()
  var cursor = Cursor<Int, Int>.new(KeyRange { start: :including(0) })
  expect cursor.next(edits, scan_tens) == (0, 0)
  expect cursor.next(edits, scan_broken) fails SourceDown {}
  expect cursor.next(edits, scan_tens) == (20, 2)
}

test "a refused page doesn't move the cursor, and none of it is kept" {
  edits = edited()
  var cursor = Cursor<Int, Int>.new(KeyRange { start: :including(0) })
  expect cursor.next(edits, scan_tens) == (0, 0)
  expect cursor.next(edits, _ => [(11, 0), (13, 0), (12, 0)]) fails ScanOutOfOrder {}
  expect cursor.next(edits, scan_tens) == (20, 2)
}

test "asking again gets past a long run of deletions" {
  var source = Source { first: 0, last: 20_004, page_size: 100, fails_every: 100 }
  var edits = Edits.new(ascending), cursor = Cursor<Int, Int>.new()
  for key in 0..20_000 { edits.delete(key) }
  for _ in 0..2 {
    expect cursor.next(edits, rest => source.scan(rest)) fails SourceDown {}
  }

  expect cursor.next(edits, rest => source.scan(rest)) == (20_000, 200_000)
  expect source.scans == 203
}

// A cursor with its source and its overlay, in which `start` is open.
data Walk {
  source: Source,
  edits: Edits,
  start: Savepoint<Int, Int>,
  cursor: Cursor<Int, Int> = Cursor.new(),
}

fn Walk.new(take edits: Edits = Edits.new(ascending, id: 1), source: Source = Source {}) -> Walk {
  start = edits.savepoint()
  Walk { source, edits, start }
}

fn Walk.next(edit self) -> (Int, Int)? { @cursor.next(@edits, rest => @source.scan(rest)) }

// Takes a step that fails on the page that holds a key.
fn Walk.fail_at(edit self, key: Int) {
  expect @cursor.next(@edits, rest => {
    page = @source.scan(rest)
    if page.any(entry => entry.0 == key) { fail SourceDown {} }
    page
  }) fails SourceDown {}
}

// 1 is deleted before `start`, and 2, 3 and 4 after it. The cursor's first step has got past those,
// and failed on the third page.
fn failed_after_deletions() -> Walk {
  var edits = Edits.new(ascending, id: 1)
  edits.delete(1)
  var walk = Walk.new(edits)
  for key in 2..=4 { walk.edits.delete(key) }
  walk.fail_at(5)
  walk
}

test "a step goes on from the scan that failed" {
  var walk = failed_after_deletions()
  expect walk.next() == (5, 50) and walk.source.scans == 4
}

test "a step goes on from a page that was refused" {
  var walk = failed_after_deletions()
  expect walk.cursor.next(walk.edits, _ => [(6, 60), (5, 50)]) fails ScanOutOfOrder {}
  expect walk.next() == (5, 50) and walk.source.scans == 4
}

test "opening, releasing or refusing a savepoint doesn't make a failed step start again" {
  var walk = failed_after_deletions()
  inner = walk.edits.savepoint()
  walk.edits.release(walk.start)
  expect walk.edits.rollback(inner) fails overlay.StaleSavepoint {}
  expect walk.next() == (5, 50) and walk.source.scans == 4
}

test "a rollback brings back the keys that a failed step had passed" {
  var walk = failed_after_deletions()
  walk.edits.rollback(walk.start)
  expect walk.next() == (2, 20)
}

test "a put among or before the keys that a failed step had passed is seen" {
  var walk = failed_after_deletions()
  (key, value) = each((3, 33), (0, 7))
  walk.edits.put(key, value)
  expect walk.next() == (key, value)
}

test "a discard brings back the keys that a failed step had passed" {
  var walk = failed_after_deletions()
  walk.edits.discard()
  expect walk.next() == (1, 10)
}

test "a failed step can be tried again after a commit" {
  var walk = failed_after_deletions()
  expect walk.edits.commit() == [:delete(1), :delete(2), :delete(3), :delete(4)]
  walk.source.first = 5
  expect walk.next() == (5, 50)
}

test "another overlay that has had as many writes shows the keys that a failed step had passed" {
  var walk = failed_after_deletions()
  walk.edits = Edits.new(ascending, id: 2)
  walk.edits.delete(1)
  _ = walk.edits.savepoint()
  for key in [2, 4, 5] { walk.edits.delete(key) }
  expect walk.next() == (3, 30)
}

// [1, 6] is deleted after `start`. The cursor's first step has skipped it, and failed on its second
// scan.
fn failed_after_range() -> Walk {
  var walk = Walk.new()
  walk.edits.delete_range(range("[1, 6]"))
  walk.fail_at(7)
  walk
}

test "a step that failed after a range goes on from there, even if an empty one is deleted" {
  var walk = failed_after_range()
  if each(false, true) { walk.edits.delete_range(range("[4, 4)")) }
  expect walk.next() == (7, 70) and walk.source.scans == 3
}

test "a rollback brings back a range that a failed step had passed" {
  var walk = failed_after_range()
  walk.edits.rollback(walk.start)
  expect walk.next() == (1, 10)
}

test "a put in a range that a failed step had passed is seen" {
  var walk = failed_after_range()
  walk.edits.put(3, 33)
  expect walk.next() == (3, 33)
}

test "a range that's deleted after a failed step is passed too" {
  var walk = failed_after_range()
  walk.edits.delete_range(range("[7, 8]"))
  expect walk.next() == (9, 90)
}

test "a key that's forgotten in a range that a failed step had passed is seen" {
  var walk = failed_after_range()
  walk.edits.forget(3)
  expect walk.next() == (3, 30)
}

// 7, 8 and 9 are deleted after `start`. The cursor has given the other keys, and then none twice.
fn finished_walk() -> Walk {
  var walk = Walk.new()
  for key in 7..=9 { walk.edits.delete(key) }
  for key in 1..=6 { expect walk.next() == (key, 10 * key) }
  for _ in 0..2 { expect walk.next() is none }
  walk
}

type Undoing = rollback | discard | new_overlay

test "a cursor that has given none sees its last deletions undone" {
  var walk = finished_walk()
  match each(Undoing.all) {
    :rollback => walk.edits.rollback(walk.start)
    :discard => walk.edits.discard()
    :new_overlay => walk.edits = Edits.new(ascending, id: 2)
  }

  expect walk.next() == (7, 70)
}

test "a cursor that has given none sees a put after its last entry, and not one before it" {
  var walk = finished_walk()
  (key, expected) = each((8, some((8, 88))), (2, none))
  walk.edits.put(key, 11 * key)
  expect walk.next() == expected
}

test "a cursor that has given none sees a key that's forgotten after its last entry" {
  var walk = finished_walk()
  walk.edits.forget(9)
  expect walk.next() == (9, 90)
}

test "a cursor that has given none doesn't read its last deletions again" {
  var walk = Walk.new(source: Source { last: 40_005, page_size: 100 })
  walk.edits.release(walk.start)
  for key in 6..=40_005 { walk.edits.delete(key) }
  for key in 1..=5 { expect walk.next() == (key, 10 * key) }
  expect walk.next() is none

  walk.edits.release(walk.edits.savepoint())
  for _ in 0..1000 {
    walk.source.scans = 0
    expect walk.next() is none and walk.source.scans <= 1
  }

  walk.edits.forget(30_000)
  expect walk.next() == (30_000, 300_000)
  expect walk.next() is none
}
