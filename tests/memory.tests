// Runs long jobs under a memory limit that they'd pass many times over if anything were left behind
// by each round. The claims count items, so they wouldn't see a new field, or a list that's emptied
// but keeps its room.

import overlay { Cursor, KeyRange, Overlay, ascending }
import tasks
import ./source { Source, SourceDown }
import ./writes { Write, overlay_after, range_of_keys }

const limits = tasks.Limits { memory: 1 << 20 }
const rounds = 1000

// The rounds' values come to 16 times the limit.
fn large_value() -> Text { "x".repeat(16 << 10) }

type Ending = committed | discarded | released | rolled_back

fn finish<V: Owned + Copy>(
  edit edits: Overlay<Int, V>,
  start: overlay.Savepoint<Int, V>,
  ending: Ending,
) {
  match ending {
    :committed => _ = edits.commit()
    :discarded => edits.discard()
    :released => edits.release(start)
    :rolled_back => edits.rollback(start)
  }
}

test "an overlay that's reused doesn't grow, however its savepoints end" {
  ending = each(Ending.all)
  expect tasks.isolated(limits, () => {
    var edits = Overlay<Int, Text>.new(ascending)
    for _ in 0..rounds {
      start = edits.savepoint()
      edits.put(1, large_value())
      edits.put(1, large_value())
      finish(edit edits, start, ending)
    }
  }) succeeds
}

test "writing one key again and again keeps only its last value" {
  expect tasks.isolated(limits, () => {
    var edits = Overlay<Int, Text>.new(ascending)
    for _ in 0..rounds { edits.put(1, large_value()) }
  }) succeeds
}

test "a forgotten key leaves nothing behind" {
  expect tasks.isolated(limits, () => {
    var edits = Overlay<Text, Text>.new(ascending)
    for n in 0..rounds {
      edits.put("{n}{large_value()}", large_value())
      edits.forget("{n}{large_value()}")
    }
  }) succeeds
}

test "forgetting a key that had no change leaves nothing behind, even in a savepoint" {
  expect tasks.isolated(limits, () => {
    var edits = Overlay<Text, Text>.new(ascending)
    _ = edits.savepoint()
    for n in 0..rounds { edits.forget("{n}{large_value()}") }
  }) succeeds
}

test "an overlay gives back the undo log's room when its last savepoint ends" {
  ending = each(Ending.committed, :discarded, :released)
  expect tasks.isolated(limits, () => {
    var finished = List<Overlay<Int, Int>>()
    for _ in 0..200 {
      var edits = Overlay<Int, Int>.new(ascending)
      start = edits.savepoint()
      for n in 0..1000 { edits.put(1, n) }
      finish(edit edits, start, ending)
      finished.push(edits)
    }
  }) succeeds
}

// Has a key for each round.
fn large_source() -> Source { Source { first: 0, last: rounds - 1, page_size: 4 } }

fn scan_large(range: KeyRange<Int>) -> List<(Int, Text)> {
  large_source().scan_with(range, _ => large_value())
}

test "reading the whole source keeps none of it" {
  seen = tasks.isolated(limits, () => {
    edits = Overlay<Int, Text>.new(ascending)
    var cursor = Cursor<Int, Text>.new(), count = 0
    while cursor.next(edits, scan_large) is some((key, value)) {
      if edits.get(key, _ => large_value()) == value { count += 1 }
    }

    count
  })

  expect seen == rounds
}

test "a cursor keeps none of the deleted entries that it skips" {
  first = tasks.isolated(limits, () => {
    var edits = Overlay<Int, Text>.new(ascending)
    for key in 0..rounds - 1 { edits.delete(key) }
    Cursor<Int, Text>.new().next(edits, scan_large)?.0
  })

  expect first == rounds - 1
}

test "a range keeps none of the entries that it hides, or the writes that it replaces" {
  first = tasks.isolated(limits, () => {
    var edits = Overlay<Int, Text>.new(ascending)
    for key in 0..rounds - 1 {
      edits.put(key, large_value())
      edits.delete_range(KeyRange { end: :including(key) })
      _ = Cursor<Int, Text>.new().next(edits, scan_large)
    }

    Cursor<Int, Text>.new().next(edits, scan_large)?.0
  })

  expect first == rounds - 1
}

test "a cursor keeps no deleted entries from one failed step to the next" {
  first = tasks.isolated(limits, () => {
    var edits = Overlay<Int, Text>.new(ascending), cursor = Cursor<Int, Text>.new()
    var source = Source { ..large_source(), fails_every: 2 }
    for key in 0..rounds - 1 { edits.delete(key) }
    for _ in 0..rounds {
      entry = cursor.next(
        edits,
        range => source.scan_with(range, _ => large_value()),
      ) catch SourceDown(_) {
        continue
      }

      return entry?.0
    }

    none
  })

  expect first == rounds - 1
}

fn scan_lists(range: KeyRange<Int>) -> List<(Int, List<Text>)> {
  Source { first: 0, last: 49_999, page_size: 100 }.scan_with(range, _ => List<Text>())
}

test "a large pending value doesn't slow iteration over the keys before it" {
  texts = List.filled_by(10_000, n => "text {n}")
  var edits = Overlay<Int, List<Text>>.new(ascending)
  edits.put(50_000, texts)

  one_second = tasks.Limits { cpu: :total(1s) }
  range = KeyRange<Int> { start: :including(0), end: :excluding(50_000) }
  expect tasks.isolated(one_second, () => edits.entries(range, scan_lists).size) == 50_000

  entries = tasks.isolated(one_second, () => edits.entries(scan_lists))
  expect entries.size == 50_001 and entries.last() == (50_000, texts)
}

type SmallKey = Int where 0 <= it < 8

fn scan_few(range: KeyRange<Int>) -> List<(Int, Text)> {
  scan_large(range).filter(row => row.0 < 6)
}

// One copy of the value would pass the limit, so this needs no clock.
test "no step copies a pending value that it doesn't return" (
  writes: List<Write<SmallKey>>,
  huge_key: SmallKey,
  ends: KeyRange<SmallKey>,
) {
  var edits = overlay_after(writes, key => Int(key), _ => Text())
  edits.put(huge_key, "x".repeat(limits.memory + 1))
  range = range_of_keys(ends, key => Int(key))
  shown = edits.entries(range, scan_few)

  // If the value isn't in the range, these include two steps that give none.
  step_count = shown.find_where(entry => entry.0 == huge_key) else (shown.size + 2)
  expect tasks.isolated(limits, () => {
    var cursor = Cursor<Int, Text>.new(range)
    for _ in 0..step_count { _ = cursor.next(edits, scan_few) }
  }) succeeds
}
