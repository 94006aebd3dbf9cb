// Forgetting keys, in and out of deleted ranges.

import overlay { Cursor, KeyRange, ascending }
import ./helpers { Edits, billion, deleted, deleting, lookup, range, scan, scan_rows }

test "forgetting a key drops its put or its deletion" {
  var edits = Edits.new(ascending)
  edits.put(2, 22)
  edits.put(2, 23)
  edits.delete(4)
  edits.put(12, 120)
  edits.forget(2)
  expect edits.get(2, lookup) == 20 and edits.pending_change(2) is none
  expect edits.changes() == [:delete(4), :put(12, 120)]

  edits.forget(4)
  edits.forget(12)
  expect not edits.has_changes() and edits.get(12, lookup) is none
  expect edits.entries(scan) == scan(KeyRange {}, page_size: 9)
}

test "forgetting a key with no change does nothing, and a forgotten key can be written again" {
  var edits = Edits.new(ascending)
  edits.put(2, 22)
  edits.forget(3)
  edits.forget(40)
  expect edits.changes() == [:put(2, 22)]
  edits.forget(2)
  edits.forget(2)
  edits.put(2, 24)
  expect edits.changes() == [:put(2, 24)]
}

test "forgetting a key splits its range, and an empty piece is left out" {
  var edits = deleting(["[3, 7)"])
  edits.forget(5)
  expect edits.entries(scan) == [(1, 10), (2, 20), (5, 50), (7, 70), (8, 80), (9, 90)]
  expect edits.changes() == ["[3, 5)", "(5, 7)"].map(deleted)
  edits.forget(3)
  expect edits.changes() == ["(3, 5)", "(5, 7)"].map(deleted)
  edits.delete(5)
  expect edits.changes() == [deleted("(3, 7)")]
}

test "forgetting a key that was put in a range forgets its deletion too" {
  var edits = deleting(["(*, *)"])
  edits.put(5, 55)
  edits.forget(5)
  expect edits.entries(scan) == [(5, 50)]
  expect edits.changes() == ["(*, 5)", "(5, *)"].map(deleted)
}

test "the least and greatest keys can be forgotten" {
  (least, greatest) = (Int.min_value(), Int.max_value())
  rows: List<(Int, Int)> = [(least, 1), (0, 2), (greatest, 3)]
  var edits = deleting(["(*, *)"])
  edits.forget(least)
  edits.forget(greatest)
  expect edits.entries(rest => copy scan_rows(rows, rest).first_items(2))
    == [(least, 1), (greatest, 3)]
  expect edits.commit() == ["(*, {least})", "({least}, {greatest})", "({greatest}, *)"].map(deleted)
}

test "forgetting a key leaves savepoints open" {
  var edits = Edits.new(ascending)
  start = edits.savepoint()
  edits.put(2, 22)
  edits.put(3, 33)
  edits.forget(2)
  expect edits.is_open(start)
  edits.release(start)
  expect edits.commit() == [:put(3, 33)]
}

test "a commit keeps what was written and forgotten in open savepoints, and closes them" {
  var edits = Edits.new(ascending), shown = ""
  outer = edits.savepoint()
  edits.put(2, 22)
  inner = edits.savepoint()
  edits.delete_range(range("[4, 6]"))
  edits.forget(5)
  expect edits.commit() == [:put(2, 22), deleted("[4, 5)"), deleted("(5, 6]")]
  expect not edits.is_open(outer) and not edits.is_open(inner)
  edits.rollback(outer) catch e { shown = "{e}" }
  expect shown == "the savepoint is no longer open"
}

test "a rollback brings back just what has been forgotten since its savepoint" {
  var edits = deleting(["[4, 8]"])
  edits.put(1, 11)
  edits.delete(2)
  edits.put(7, 77)
  edits.forget(8)
  start = edits.savepoint()
  for key in 1..=9 { edits.forget(key) }
  expect edits.entries(scan) == scan(KeyRange {}, page_size: 9)
  edits.rollback(start)
  expect edits.commit()
    == [:put(1, 11), :delete(2), deleted("[4, 7)"), :put(7, 77), deleted("(7, 8)")]
}

test "a cursor sees a key that's forgotten ahead of it" {
  page_size = each(1, 2, 100)
  var edits = deleting(["[2, 8]"]), cursor = Cursor<Int, Int>.new()
  expect cursor.next(edits, rest => scan(rest, page_size)) == (1, 10)
  edits.forget(5)
  expect cursor.next(edits, rest => scan(rest, page_size)) == (5, 50)
  expect cursor.next(edits, rest => scan(rest, page_size)) == (9, 90)
  expect cursor.next(edits, rest => scan(rest, page_size)) is none
}

test "iteration doesn't read through a range to reach a forgotten key" {
  var edits = deleting(["(*, *)"]), source = billion()
  edits.forget(500_000_000)
  expect edits.entries(rest => source.scan(rest)) == [(500_000_000, 5_000_000_000)]
    and source.scans <= 4
}
