// Deleting ranges: what the change set holds, what reads show, and how few scans it takes.

import overlay { Cursor, KeyRange, ascending }
import ./helpers { Edits, billion, deleted, deleting, range, scan }
import ./source { Source, SourceDown }

fn keys_of(edits: Edits) -> List<Int> { edits.entries(scan).map(entry => entry.0) }
fn broken_lookup(_key: Int) -> Int? { fail SourceDown {} }

test "a range hides the source and earlier writes, and a later put splits it" {
  var edits = Edits.new(ascending)
  edits.put(4, 44)
  edits.put(8, 88)
  edits.delete_range(range("[3, 7)"))
  edits.put(5, 55)
  for key in [3, 4, 6] { expect edits.get(key, broken_lookup) is none }
  expect edits.get(5, broken_lookup) == 55 and edits.get(7, key => 10 * key) == 70
  expect edits.pending_change(4) == :delete(4) and edits.pending_change(7) is none
  expect edits.entries(scan) == [(1, 10), (2, 20), (5, 55), (7, 70), (8, 88), (9, 90)]
  expect edits.changes() == [deleted("[3, 5)"), :put(5, 55), deleted("(5, 7)"), :put(8, 88)]

  edits.delete(5)
  expect edits.commit() == [deleted("[3, 7)"), :put(8, 88)]
}

test "deletions that overlap or meet are one entry" {
  var edits = deleting(["[1, 3)", "[3, 4]", "[5, 6)", "(6, 8)"])
  expect keys_of(edits) == [6, 8, 9]
  expect edits.changes() == ["[1, 4]", "[5, 6)", "(6, 8)"].map(deleted)
  edits.delete(6)
  expect edits.changes() == ["[1, 4]", "[5, 8)"].map(deleted)
  edits.delete_range(range("[2, 5)"))
  expect edits.changes() == [deleted("[1, 8)")]
}

test "an empty range or piece is left out, and a range of one key is a plain deletion" {
  var edits = deleting(["[7, 3]", "[4, 4)", "(4, 4]"])
  expect not edits.has_changes()
  edits.delete_range(range("[4, 4]"))
  expect edits.changes() == [:delete(4)]
  edits.delete_range(range("[4, 6]"))
  edits.put(4, 1)
  edits.put(6, 2)
  expect edits.changes() == [:put(4, 1), deleted("(4, 6)"), :put(6, 2)]

  edits.discard()
  edits.delete_range(range("(4, 5)"))
  expect edits.has_changes() and edits.changes() == [deleted("(4, 5)")]
  expect edits.entries(scan) == scan(KeyRange {}, page_size: 9)
}

test "a rollback restores the ranges and the writes that they replaced" {
  var edits = Edits.new(ascending)
  edits.put(2, 22)
  edits.delete_range(range("[4, 6]"))
  outer = edits.savepoint()
  edits.delete_range(range("(*, *)"))
  edits.put(5, 55)
  inner = edits.savepoint()
  edits.delete_range(range("[5, *)"))
  expect edits.entries(scan) == [] and edits.changes() == [deleted("(*, *)")]

  edits.rollback(inner)
  expect edits.entries(scan) == [(5, 55)]
  expect edits.changes() == [deleted("(*, 5)"), :put(5, 55), deleted("(5, *)")]

  edits.release(inner)
  edits.rollback(outer)
  expect edits.entries(scan) == [(1, 10), (2, 22), (3, 30), (7, 70), (8, 80), (9, 90)]
  expect edits.changes() == [:put(2, 22), deleted("[4, 6]")]
}

test "an overlay can be another's source, and take its change set" {
  var parent = deleting(["[3, 7]"]), child = Edits.new(ascending, id: 1)
  parent.put(8, 88)
  child.put(5, 55)
  child.delete_range(range("(7, *)"))
  child.forget(8)
  expect child.entries(rest => parent.entries(rest, scan)) == [(1, 10), (2, 20), (5, 55), (8, 88)]

  for change in child.commit() {
    match change {
      :put(key, value) => parent.put(key, value)
      :delete(key) => parent.delete(key)
      :delete_range(keys) => parent.delete_range(keys)
    }
  }

  expect parent.commit()
    == [deleted("[3, 5)"), :put(5, 55), deleted("(5, 8)"), :put(8, 88), deleted("(8, *)")]
}

test "a cursor sees the ranges that are deleted and rolled back ahead of it" {
  page_size = each(1, 2, 100)
  var edits = Edits.new(ascending), cursor = Cursor<Int, Int>.new()
  expect cursor.next(edits, rest => scan(rest, page_size)) == (1, 10)
  start = edits.savepoint()
  edits.delete_range(range("[2, 8]"))
  edits.put(4, 44)
  expect cursor.next(edits, rest => scan(rest, page_size)) == (4, 44)
  edits.rollback(start)
  expect cursor.next(edits, rest => scan(rest, page_size)) == (5, 50)
  edits.delete_range(range("(5, 9)"))
  expect cursor.next(edits, rest => scan(rest, page_size)) == (9, 90)
  expect cursor.next(edits, rest => scan(rest, page_size)) is none
}

test "iteration doesn't read through a range, however many keys have been put in it" {
  var edits = deleting(["[0, 999999998)"]), source = billion()
  puts = List.filled_by(1000, n => (1000 * (n + 1), 2))
  for (key, value) in puts { edits.put(key, value) }
  expect edits.entries(rest => source.scan(rest))
    == puts + [(999_999_998, 9_999_999_980), (999_999_999, 9_999_999_990)]
  expect source.scans <= 3 and edits.changes().size == 2001
}

test "many small ranges cost no extra scans" {
  var edits = Edits.new(ascending), source = billion()
  for n in 0..1000 { edits.delete_range(range("[{10 * n + 1}, {10 * n + 3})")) }
  expect edits.entries(range("[0, 9999]"), rest => source.scan(rest)).size == 8000
  expect source.scans <= 101
}

test "entries can be taken off the front of a queue, each with a new cursor" {
  var edits = Edits.new(ascending), source = billion()
  for expected in 0..20_000 {
    (key, _) = try Cursor<Int, Int>.new().next(edits, rest => source.scan(rest))
    expect key == expected
    edits.delete_range(KeyRange { end: :including(key) })
  }

  expect source.scans <= 40_000 and edits.changes() == [deleted("(*, 19999]")]
}

test "each entry of a queue takes at most two scans, wherever the queue starts" {
  queue = range(each("[3, 8]", "(2, 9)"))
  page_size = each(1, 2, 100)
  var edits = Edits.new(ascending)
  for key in 3..=8 {
    var source = Source { page_size }
    entry = Cursor<Int, Int>.new(queue).next(edits, rest => source.scan(rest))
    expect entry == (key, 10 * key) and source.scans <= 2
    edits.delete_range(KeyRange { start: queue.start, end: :including(key) })
  }
}

test "the source isn't read if a deleted range reaches the end of the cursor's" {
  var source = billion()
  edits = deleting([each("[2, 6]", "(1, 7)", "(*, *)")])
  expect edits.entries(range("[2, 6]"), rest => source.scan(rest)) == [] and source.scans == 0
}
