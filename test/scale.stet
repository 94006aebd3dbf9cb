// Runs a million writes, a million nested savepoints, 200,000 ranges and as many forgotten keys
// over a source of ten million entries, checks the answers, and prints how long each part took.

import overlay { Cursor, KeyRange, Overlay, ascending }
import ../tests/source { Source, SourceDown }

const write_count = 1_000_000
const range_count = 200_000
const forget_count = 200_000
const source_size = 10_000_000
const page_size = 256

data WrongAnswer { part: Text }

// The source has the even keys from 0 up.
fn evens() -> Source {
  Source { first: 0, last: 2 * (source_size - 1), gap: 2, page_size }
}

fn lookup(key: Int) -> Int? { evens().lookup(key) }
fn scan(range: KeyRange<Int>) -> List<(Int, Int)> { evens().scan(range) }

// What the source's first `count` values add up to.
fn sum_of_values(count: Int) -> Int { 10 * count * (count - 1) }

// Visits each number below `count` once, in a scattered order.
fn scattered(n: Int, count: Int = write_count) -> Int { n * 618_033 % count }

fn run_part<E>(name: Str, is_right: fn() -> Bool fails E) {
  start = Clock.monotonic()
  if not is_right() { fail WrongAnswer { part: name } }
  Console.print("{name}: {(Clock.monotonic() - start).ms()} ms")
}

fn main() {
  var edits = Overlay<Int, Int>.new(ascending)
  run_part("scattered puts", () => {
    for n in 0..write_count { edits.put(2 * scattered(n) + 1, 2) }
    edits.has_changes()
  })

  run_part("reads", () => {
    var total = 0
    for n in 0..write_count { total += edits.get(scattered(n), lookup) else 0 }
    total == sum_of_values(write_count / 2) + write_count
  })

  run_part("iteration", () => {
    var cursor = Cursor<Int, Int>.new(), total = 0
    while cursor.next(edits, scan) is some((_, value)) { total += value }
    total == sum_of_values(source_size) + 2 * write_count
  })

  start = edits.savepoint()
  run_part("rising deletions, each in a savepoint", () => {
    for n in 0..write_count {
      _ = edits.savepoint()
      edits.delete(2 * n)
    }

    edits.entries(KeyRange { end: :excluding(2 * write_count) }, scan).size == write_count
  })

  run_part("rollback", () => {
    edits.rollback(start)
    edits.get(0, lookup) == 0
  })

  run_part("commit", () => edits.commit().size == write_count)

  for n in 0..write_count { edits.delete(2 * n) }
  run_part("a run of deletions, with every other scan failing", () => {
    page_count = write_count / page_size + 1
    var cursor = Cursor<Int, Int>.new(), source = Source { ..evens(), fails_every: 2 }
    for _ in 0..page_count {
      entry = cursor.next(edits, range => source.scan(range)) catch SourceDown(_) { continue }

      return entry == (2 * write_count, 20 * write_count) and source.scans == 2 * page_count - 1
    }

    false
  })

  run_ranges()
  run_forgetting()
}

fn between(first: Int, last: Int) -> KeyRange<Int> {
  KeyRange { start: :including(first), end: :including(last) }
}

// Each part would take minutes if a write or a step went through the changes that it leaves alone.
fn run_ranges() {
  var edits = Overlay<Int, Int>.new(ascending)
  run_part("scattered ranges", () => {
    for n in 0..range_count {
      edits.delete_range(between(8 * scattered(n, range_count), 8 * scattered(n, range_count) + 4))
    }

    edits.entries(between(0, 8 * range_count - 1), scan).size == range_count
  })

  before = edits.changes()
  start = edits.savepoint()
  run_part("a range that joins two others, rolled back each time", () => {
    for n in 0..range_count {
      edits.delete_range(
        between(8 * scattered(n, range_count) + 4, 8 * scattered(n, range_count) + 8)
      )
      edits.rollback(start)
    }

    edits.changes() == before
  })

  run_part("one range in place of them all, and its rollback", () => {
    edits.delete_range(KeyRange {})
    is_one_entry = edits.changes() == [:delete_range(KeyRange {})]
    edits.rollback(start)
    is_one_entry and edits.changes() == before
  })

  edits.discard()
  run_part("scattered puts in a range, and iteration with no scan", () => {
    edits.delete_range(KeyRange {})
    for n in 0..range_count { edits.put(scattered(n, range_count), 2) }
    edits.entries(_ => fail SourceDown {}).size == range_count
  })

  edits.discard()
  run_part("a queue, with a new cursor for each entry", () => {
    for _ in 0..range_count {
      (key, _) = Cursor<Int, Int>.new().next(edits, scan) else return false
      edits.delete_range(KeyRange { end: :including(key) })
    }

    edits.changes() == [:delete_range(KeyRange { end: :including(2 * range_count - 2) })]
  })
}

// Each part would take minutes if forgetting went through the other changes, or the undo log.
fn run_forgetting() {
  var edits = Overlay<Int, Int>.new(ascending)
  for n in 0..forget_count { edits.put(n, 2) }
  before = edits.changes()
  start = edits.savepoint()
  run_part("forgetting scattered puts, each in a savepoint, and a rollback", () => {
    for n in 0..forget_count {
      _ = edits.savepoint()
      edits.forget(scattered(n, forget_count))
    }

    is_blank = not edits.has_changes()
    edits.rollback(start)
    is_blank and edits.changes() == before
  })

  edits.discard()
  run_part("forgetting scattered keys in a range, and at most a scan for each", () => {
    edits.delete_range(KeyRange {})
    for n in 0..forget_count { edits.forget(8 * scattered(n, forget_count)) }
    var source = evens()
    entries = edits.entries(range => source.scan(range))
    entries == List.filled_by(forget_count, n => (8 * n, 80 * n)) and source.scans <= forget_count
  })
}
