// Reads, writes and commits, then comparisons, and then savepoints and ids. These tests can see an
// overlay's fields. Those in tests/ see the package as a user does.

import sim
import tasks
import ./tests/source { SourceDown }

fn fruit() -> Map<Text, Int> { Map.of_pairs([("apple", 1), ("fig", 2), ("pear", 3)]) }
fn new_overlay() -> Overlay<Text, Int> { Overlay.new(ascending) }
fn in_fruit(key: Text) -> Int? { fruit().get(key) }
fn in_broken_source(_key: Text) -> Int? { fail SourceDown {} }

test "a read sees pending changes first, and then the source" {
  var edits = new_overlay()
  edits.put("apple", 10)
  edits.put("kiwi", 11)
  edits.delete("fig")
  values = ["apple", "fig", "kiwi", "pear", "plum"].map(key => edits.get(key, in_fruit))
  expect values == [some(10), none, some(11), some(3), none]
}

test "the source is only asked about a key with no change, and its failure is passed on" {
  var edits = new_overlay()
  edits.put("apple", 10)
  edits.delete("fig")
  expect edits.get("apple", in_broken_source) == 10
  expect edits.get("fig", in_broken_source) is none
  expect edits.get("pear", in_broken_source) fails SourceDown {}
}

test "the change set has each key's last write, in key order" {
  var edits = new_overlay()
  edits.delete("pear")
  edits.put("kiwi", 1)
  edits.put("apple", 2)
  edits.put("pear", 3)
  edits.put("apple", 4)
  edits.delete("kiwi")
  expected: List<Change<Text, Int>> = [:put("apple", 4), :delete("kiwi"), :put("pear", 3)]
  expect edits.changes() == expected and edits.has_changes()
  expect edits.commit() == expected
  expect edits.commit() == [] and not edits.has_changes()
}

test "after a discard, reads see the source alone" {
  var edits = new_overlay()
  edits.put("apple", 10)
  edits.delete("fig")
  edits.discard()
  expect edits.get("apple", in_fruit) == 1 and edits.get("fig", in_fruit) == 2
  expect edits.commit() == []
}

test "a value of none isn't a deletion" {
  var edits = Overlay<Int, Int?>.new(ascending)
  edits.put(1, none)
  expect edits.get(1, _ => some(some(5))) is some(value) and value is none
}

test "putting a value of none in a deleted range doesn't forget its key" {
  var edits = Overlay<Int, Int?>.new(ascending)
  edits.delete_range(KeyRange {})
  edits.put(1, none)
  expect edits.get(1, _ => some(some(5))) is some(value) and value is none
}

// Comparisons.

fn ignoring_case(a: Text, b: Text) -> Bool { a.lower_ascii() < b.lower_ascii() }

// Returns what an overlay shows over some rows, which are in its order.
fn entries_over<K: Owned + Copy>(edits: Overlay<K, Int>, rows: [(K, Int)]) -> List<(K, Int)> {
  edits.entries(range => rows.filter(row => edits.order.has_reached(row.0, range.start)))
}

test "keys that tie are one key, spelled as it was last written" {
  var edits = Overlay<Text, Int>.new(ignoring_case)
  edits.put("kiwi", 1)
  edits.put("KIWI", 2)
  expect edits.get("Kiwi", _ => none) == 2
  expect edits.commit() == [:put("KIWI", 2)]
}

test "a range's ends go by the comparison, and keep their spellings" {
  rows: List<(Text, Int)> = [("ann", 1), ("Bob", 2), ("cy", 3), ("Di", 4)]
  var edits = Overlay<Text, Int>.new(ignoring_case)
  edits.delete_range(KeyRange { start: :including("BOB"), end: :excluding("di") })
  edits.put("CY", 9)
  expect entries_over(edits, rows) == [("ann", 1), ("CY", 9), ("Di", 4)]
  expect edits.commit() == [
    :delete_range(KeyRange { start: :including("BOB"), end: :excluding("CY") }),
    :put("CY", 9),
    :delete_range(KeyRange { start: :excluding("CY"), end: :excluding("di") }),
  ]
}

test "a pending deletion has the spelling that was written, or in a range the one that's asked" {
  var edits = Overlay<Text, Int>.new(ignoring_case)
  edits.delete_range(KeyRange { start: :including("Ann"), end: :including("ANN") })
  edits.delete_range(KeyRange { start: :including("b"), end: :excluding("d") })
  expect edits.pending_change("ann") == :delete("Ann")
  expect edits.pending_change("CY") == :delete("CY") and edits.pending_change("cy") == :delete("cy")
  expect edits.pending_change("D") is none
}

test "any spelling forgets a key, which then has the source's" {
  rows: List<(Text, Int)> = [("ann", 1), ("Bob", 2), ("cy", 3)]
  var edits = Overlay<Text, Int>.new(ignoring_case)
  edits.put("BOB", 9)
  edits.forget("bob")
  expect not edits.has_changes() and entries_over(edits, rows) == rows
}

fn is_greater(a: Int, b: Int) -> Bool { a > b }

test "a range runs the way that the comparison does" {
  rows = List.filled_by(9, n => (9 - n, 90 - 10 * n))
  var edits = Overlay<Int, Int>.new(is_greater)
  before = edits
  edits.delete_range(KeyRange { start: :including(3), end: :including(7) })
  expect edits == before
  edits.delete_range(KeyRange { start: :including(7), end: :including(3) })
  expect entries_over(edits, rows).map(entry => entry.0) == [9, 8, 2, 1]
}

test "iteration runs the way that the comparison does" {
  rows = List.filled_by(9, n => (9 - n, 90 - 10 * n))
  edits = Overlay<Int, Int>.new(is_greater)
  backward = KeyRange<Int> { start: :including(3), end: :including(7) }
  expect edits.entries(backward, _ => fail SourceDown {}) == []

  var scans = 0
  entries = edits.entries(KeyRange { start: :including(7), end: :including(4) }, rest => {
    scans += 1
    copy rows.filter(row => edits.order.has_reached(row.0, rest.start)).first_items(2)
  })

  expect entries == [(7, 70), (6, 60), (5, 50), (4, 40)] and scans == 2
}

fn is_at_most(a: Int, b: Int) -> Bool { a <= b }

test "a comparison that behaves as <= is caught at the first write" {
  is_put = each(true, false)
  has_savepoint = each(true, false)
  sim.allow_panics(1)
  expect tasks.isolated(() => {
    var edits = Overlay<Int, Int>.new(is_at_most)
    if has_savepoint { _ = edits.savepoint() }
    if is_put { edits.put(1, 1) } else { edits.delete(1) }
  }) fails tasks.StopReport { reason: :panic, .. }
}

const nan = 0.0 / 0.0

fn readings() -> Overlay<F64, Int> {
  var edits = Overlay<F64, Int>.new(ascending)
  for n in 1..=3 { edits.put(F64(n), n) }
  edits
}

test "float keys can be infinite, and the two zeros are one key" {
  var edits = readings()
  for key in [F64.infinity(), 0.0, -F64.infinity()] { edits.put(key, 9) }
  edits.delete(-0.0)
  keys = edits.entries(_ => []).map(entry => entry.0)
  expect keys == [-F64.infinity(), 1.0, 2.0, 3.0, F64.infinity()]
}

type KeyUse = put | delete | get | start | end | stored

test "a NaN isn't taken for another key, wherever it comes from" {
  key_use = each(KeyUse.all)
  sim.allow_panics(1)
  expect tasks.isolated(() => {
    var edits = readings()
    match key_use {
      :put => edits.put(nan, 9)
      :delete => edits.delete(nan)
      :get => _ = edits.get(nan, _ => none)
      :start => _ = edits.entries(KeyRange { start: :including(nan) }, _ => [])
      :end => _ = edits.entries(KeyRange { end: :excluding(nan) }, _ => [])
      :stored => _ = Cursor<F64, Int>.new().next(edits, _ => [(nan, 9)])
    }
  }) fails tasks.StopReport { reason: :panic, .. }
}

test "iterating up to a NaN panics, even with no key to compare it with" {
  range = KeyRange<F64> { start: :including(1.0), end: :including(nan) }
  sim.allow_panics(1)
  expect tasks.isolated(
    () => Overlay<F64, Int>.new(ascending).entries(range, _ => [])
  ) fails tasks.StopReport { reason: :panic, .. }
}

fn is_float_at_most(a: F64, b: F64) -> Bool { a <= b }

// Each range that has a key at one end, and at the other nothing, a lower key or a higher one.
fn each_range_ending_at(key: F64) -> KeyRange<F64> {
  end = each(Bound<F64>.including(key), :excluding(key))
  other = each(Bound<F64>.unbounded, :including(-1.0), :excluding(9.0))
  each(KeyRange { start: end, end: other }, KeyRange { start: other, end })
}

test "a range's end panics if it would as a written key, even if the range is open or empty" {
  (is_before, key) = each((ascending<F64>, nan), (is_float_at_most, 1.0))
  range = each_range_ending_at(key)
  sim.allow_panics(1)
  expect tasks.isolated(() => {
    var edits = Overlay<F64, Int>.new(is_before)
    edits.delete_range(range)
  }) fails tasks.StopReport { reason: :panic, .. }
}

test "forgetting a key panics if writing it would, even if there's nothing to forget" {
  (is_before, key) = each((ascending<F64>, nan), (is_float_at_most, 1.0))
  sim.allow_panics(1)
  expect tasks.isolated(() => {
    var edits = Overlay<F64, Int>.new(is_before)
    edits.forget(key)
  }) fails tasks.StopReport { reason: :panic, .. }
}

test "a key with a NaN inside it is refused too" {
  sim.allow_panics(1)
  expect tasks.isolated(() => {
    var edits = Overlay<(Int, F64), Int>.new(ascending)
    edits.put((1, 0.5), 1)
    edits.put((1, nan), 2)
  }) fails tasks.StopReport { reason: :panic, .. }
}

// Savepoints and ids.

test "a rollback undoes the writes since its savepoint, and can be repeated" {
  var edits = new_overlay()
  edits.put("apple", 10)
  start = edits.savepoint()
  for _ in 0..2 {
    edits.delete("apple")
    edits.put("fig", 20)
    edits.put("fig", 21)
    edits.rollback(start)
    expect edits.changes() == [:put("apple", 10)] and edits.get("fig", in_fruit) == 2
  }
}

test "a release keeps its writes, until an outer savepoint is rolled back to" {
  var edits = new_overlay()
  outer = edits.savepoint()
  inner = edits.savepoint()
  edits.put("kiwi", 1)
  edits.release(inner)
  expect edits.get("kiwi", in_fruit) == 1
  edits.rollback(outer)
  expect not edits.has_changes()
}

type Ending = released | outer_released | outer_rolled_back | committed | discarded

test "a stale savepoint is refused, even once another has taken its place" {
  var edits = new_overlay()
  outer = edits.savepoint()
  stale = edits.savepoint()
  match each(Ending.all) {
    :released => edits.release(stale)
    :outer_released => edits.release(outer)
    :outer_rolled_back => edits.rollback(outer)
    :committed => _ = edits.commit()
    :discarded => edits.discard()
  }

  for _ in 0..each(0..3) { _ = edits.savepoint() }
  edits.put("kiwi", 1)
  before = edits
  expect not edits.is_open(stale)
  expect edits.rollback(stale) fails StaleSavepoint {}
  expect edits.release(stale) fails StaleSavepoint {}
  expect edits == before
}

fn overlay_with_id(id: Int?) -> Overlay<Int, Int> { Overlay.new(ascending, id) }

fn expect_refusal(edit edits: Overlay<Int, Int>, savepoint: Savepoint<Int, Int>) {
  before = edits
  expect edits.rollback(savepoint) fails StaleSavepoint {}
  expect edits.release(savepoint) fails StaleSavepoint {}
  expect not edits.is_open(savepoint) and edits == before
}

test "yesterday's savepoint is refused by today's overlay" {
  var monday = overlay_with_id(1), tuesday = overlay_with_id(2)
  stale = monday.savepoint()
  _ = monday.commit()
  start = tuesday.savepoint()
  tuesday.put(7, 70)
  expect_refusal(edit tuesday, stale)
  expect tuesday.is_open(start) and tuesday.changes() == [:put(7, 70)]
}

test "having no id differs from having any" {
  var overlays = [some(0), some(-1), none].map(overlay_with_id)
  var savepoints = List<Savepoint<Int, Int>>()
  for edit edits in overlays {
    savepoints.push(edits.savepoint())
    edits.put(7, 70)
  }

  for own, edit edits in overlays {
    for other, savepoint in savepoints {
      if other != own { expect_refusal(edit edits, savepoint) }
    }

    expect edits.changes() == [:put(7, 70)]
    edits.rollback(savepoints[own])
    expect not edits.has_changes()
  }
}

test "a copy accepts a savepoint that another overlay with the same history refuses" {
  var edits = overlay_with_id(5), other = overlay_with_id(6)
  _ = edits.commit()
  start = edits.savepoint()
  edits.put(1, 10)
  var twin = copy edits
  twin.rollback(start)
  expect not twin.has_changes() and edits.changes() == [:put(1, 10)]

  _ = other.commit()
  _ = other.savepoint()
  expect_refusal(edit other, start)
}

test "a rollback restores a key's spelling" {
  var edits = Overlay<Text, Int>.new(ignoring_case)
  edits.put("kiwi", 1)
  start = edits.savepoint()
  edits.put("KIWI", 2)
  edits.rollback(start)
  expect edits.commit() == [:put("kiwi", 1)]
}

test "a copy starts with the same savepoints open, and then goes its own way" {
  var edits = new_overlay()
  start = edits.savepoint()
  edits.put("kiwi", 1)
  var other = copy edits
  other.rollback(start)
  other.release(start)
  expect other.commit() == []
  expect edits.is_open(start) and edits.commit() == [:put("kiwi", 1)]
}

test "an overlay keeps its id through commits and discards, and a copy has the same one" {
  id = each(none, some(0), some(-1), some(Int.max_value()))
  var edits = Overlay<Text, Int>.new(ascending, id)
  _ = edits.commit()
  edits.discard()
  other = copy edits
  expect edits.id == id and other.id == id and new_overlay().id is none
}

test "the undo log is only kept while a savepoint could need it" {
  var edits = new_overlay()
  for n in 0..100 { edits.put("kiwi", n) }
  expect edits.undo_log.is_empty()

  start = edits.savepoint()
  for n in 0..100 { edits.put("kiwi", n) }
  for _ in 0..100 { edits.release(edits.savepoint()) }
  expect edits.undo_log.size == 100 and edits.marks.size == 1
  edits.release(start)
  expect edits.undo_log.is_empty()
}
