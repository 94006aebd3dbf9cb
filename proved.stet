// Laws about several calls. This file is only here for its proofs, and users can't import it.

import ./change { Change, is_in_key_order, last_write }
import ./order { KeyOrder }
import ./overlay { Cursor, KeyRange, Overlay, Savepoint, Source, ascending, is_rising }

// A rollback or a release names any savepoint so far, open or stale, by its number from 0.
pub type Step = put(Int, Int) | delete(Int) | savepoint | rollback(Size) | release(Size) | discard

// What SPEC.md says that some steps come to, with no tree and no undo log.
pub spec data History {
  surviving: List<Change<Int, Int>> = [],
  saved: List<List<Change<Int, Int>>> = [],  // The surviving writes at each savepoint so far.
  open: List<Int> = [],                      // The numbers of the savepoints that aren't stale.
  refusals: Int = 0,
}

pub spec fn history_of(steps: [Step]) -> History {
  last = steps.last() else return History {}
  history_of(steps[..steps.size - 1]).after(last)
}

pub spec fn History.after(self, step: Step) -> History {
  match step {
    :put(key, value) => History {
      ..self,
      surviving: @surviving + [Change<Int, Int>.put(key, value)],
    }
    :delete(key) => History { ..self, surviving: @surviving + [Change<Int, Int>.delete(key)] }
    :savepoint => History { ..self, saved: @saved + [@surviving], open: @open + [@saved.size] }
    :rollback(number) | :release(number) if number >= @saved.size => self
    :rollback(number) | :release(number) if not @open.has(number) => History {
      ..self,
      refusals: @refusals + 1,
    }
    :rollback(number) => History {
      ..self,
      surviving: @saved[number],
      open: @open.filter(each => each <= number),
    }
    :release(number) => History { ..self, open: @open.filter(each => each < number) }
    :discard => History { ..self, surviving: [], open: [] }
  }
}

pub data Outcome {
  before_commit: Overlay<Int, Int>,
  change_set: List<Change<Int, Int>>,
  refusals: Int,
}

// Takes any steps, and commits. Just the stale savepoints are refused, and the change set does to
// each key what the surviving writes would.
pub fn run_transaction(order: KeyOrder<Int>, steps: [Step]) -> Outcome {
  proved require order.is_valid()
  claim result.refusals == history_of(steps).refusals
  claim is_in_key_order(result.change_set, order)
  claim every key: Int {
    last_write(result.change_set, key, order) == last_write(history_of(steps).surviving, key, order)
  }

  // Writes that were rolled back or discarded leave nothing in the undo log.
  claim result.before_commit.undo_count() <= history_of(steps).surviving.size

  var edits = Overlay<Int, Int>.new(order.is_before)
  var savepoints = List<Savepoint<Int, Int>>(), refusals = 0
  spec var history = History {}
  for done, step in steps {
    invariant history == history_of(steps[..done])
    invariant refusals == history.refusals and savepoints.size == history.saved.size
    invariant every key: Int {
      edits.change_of(key) == last_write(history.surviving, key, order)
    }

    invariant every number in history.open { 0 <= number < savepoints.size }
    invariant every number, savepoint in savepoints {
      if history.open.has(number) { edits.is_open(savepoint) } else { edits.is_stale(savepoint) }
    }

    invariant every number, savepoint in savepoints {
      every key: Int {
        if edits.is_open(savepoint) {
          edits.saved_change_of(savepoint, key) == last_write(history.saved[number], key, order)
        }
      }
    }

    invariant every later, inner in savepoints {
      every earlier in 0..later {
        if edits.is_open(savepoints[earlier]) and edits.is_open(inner) {
          savepoints[earlier].is_outside(inner)
        }
      }
    }

    invariant edits.undo_count() <= history.surviving.size
    invariant every number, savepoint in savepoints {
      if edits.is_open(savepoint) {
        edits.saved_undo_count(savepoint) <= history.saved[number].size
      }
    }

    spec history = history.after(step)
    match step {
      :put(key, value) => edits.put(key, value)
      :delete(key) => edits.delete(key)
      :savepoint => savepoints.push(edits.savepoint())
      :rollback(number) => edits.rollback(savepoints.get(number) else continue) catch _ {
        refusals += 1
      }
      :release(number) => edits.release(savepoints.get(number) else continue) catch _ {
        refusals += 1
      }
      :discard => edits.discard()
    }
  }

  before_commit = edits
  Outcome { before_commit, change_set: edits.commit(), refusals }
}

// A call that takes a function is only proved for the functions that it's given. These calls give
// them every function that has no effects, including those that fail.

pub data SourceDown {}

// Each function returns none where the source fails.
pub data AnySource {
  try_lookup: fn(Int) -> Int??,
  try_scan: fn(KeyRange<Int>) -> List<(Int, Int)>?,
}

pub fn get_from_any(edits: Overlay<Int, Int>, key: Int, source: AnySource) -> Int? {
  edits.get(key, wanted => source.try_lookup(wanted) else fail SourceDown {})
}

pub fn next_from_any(
  edit cursor: Cursor<Int, Int>,
  edits: Overlay<Int, Int>,
  source: AnySource,
) -> (Int, Int)? {
  cursor.next(edits, range => source.try_scan(range) else fail SourceDown {})
}

pub fn entries_from_any(
  edits: Overlay<Int, Int>,
  range: KeyRange<Int>,
  source: AnySource,
) -> List<(Int, Int)> {
  edits.entries(range, rest => source.try_scan(rest) else fail SourceDown {})
}

// The other claims assume a valid comparison, so they'd say nothing if none were. `ascending` is.
pub fn new_ascending() -> Overlay<Int, Int> {
  claim result.has_valid_order()
  claim every a: Int, b: Int { result.key_order().is_before(a, b) == (a < b) }

  Overlay.new(ascending)
}

// Floats are the only values that `<` doesn't always put in order. Even for those, `ascending`
// never takes two different keys for one, which would let a write of one replace the other's.
pub fn floats_tie(a: F64, b: F64) -> Bool {
  claim result == (a == b)

  not ascending(a, b) and not ascending(b, a)
}

// The claims about iteration assume a scan that follows the rules, so they'd say nothing if no real
// one did. This scan of a sorted list does, whatever its page size.
fn scan_rows(
  rows: [(Int, Int)],
  order: KeyOrder<Int>,
  page_size: Size,
  range: KeyRange<Int>,
) -> List<(Int, Int)> {
  claim if order.is_valid() and is_rising(rows, order) and page_size > 0 {
    Source<Int, Int> { entries: rows }.has_page(result, range, order)
  }

  first = rows.find_where(row => order.has_reached(row.0, range.start)) else rows.size
  copy rows[first..min(first + page_size, rows.size)]
}

// Iterating over any sorted list shows just the rows that applying the change set would leave.
pub fn iterate_rows(
  edits: Overlay<Int, Int>,
  order: KeyOrder<Int>,
  rows: [(Int, Int)],
  page_size: Size,
  range: KeyRange<Int>,
) -> List<(Int, Int)> {
  proved require identical(edits.key_order(), order) and order.is_valid()
  proved require is_rising(rows, order) and page_size > 0
  claim succeeds and is_rising(result, order)
  claim if succeeds {
    every key: Int, value: Int {
      result.has((key, value))
        == (order.is_within(key, range) and match last_write(edits.changes(), key, order) {
          some(change) => change == :put(key, value)
          none => rows.has((key, value))
        })
    }
  }

  edits.entries(range, rest => scan_rows(rows, order, page_size, rest))
}

// Takes a step over any source, commits, and takes another over `rows`. It returns the first step's
// key and the second's entry. Nothing that was read before the commit is shown after it, or hides a
// row.
pub fn step_across_commit(
  take edits: Overlay<Int, Int>,
  order: KeyOrder<Int>,
  before: AnySource,
  rows: [(Int, Int)],
  page_size: Size,
) -> (Int, (Int, Int)?)? {
  proved require identical(edits.key_order(), order) and order.is_valid()
  proved require is_rising(rows, order) and page_size > 0
  claim if succeeds and result is some((last_key, some(entry))) {
    rows.has(entry) and order.is_before(last_key, entry.0)
  }

  claim if succeeds and result is some((last_key, next)) {
    every row in rows {
      if order.is_before(last_key, row.0) {
        next is some(entry) and not order.is_before(row.0, entry.0)
      }
    }
  }

  var cursor = Cursor<Int, Int>.new()
  (last_key, _) = try cursor.next(edits, range => before.try_scan(range) else fail SourceDown {})
  _ = edits.commit()
  (last_key, cursor.next(edits, rest => scan_rows(rows, order, page_size, rest)))
}

// Tries one overlay's savepoint on another that has a different id, whatever each has been through.
// It returns whether `is_open`, `rollback` and `release` all refused it.
pub fn refuses_savepoint_of(edit edits: Overlay<Int, Int>, edit other: Overlay<Int, Int>) -> Bool {
  proved require edits.given_id() != other.given_id()
  claim result and identical(edits, old edits)

  savepoint = other.savepoint()
  var refusals = if edits.is_open(savepoint) { 0 } else { 1 }
  edits.rollback(savepoint) catch _ { refusals += 1 }
  edits.release(savepoint) catch _ { refusals += 1 }
  refusals == 3
}

// Has any cursor take a step with one overlay over any source, which may fail, and then one over
// `rows` with an overlay that has a different id. That gives the first entry that's left to show.
pub fn step_across_overlays(
  edit cursor: Cursor<Int, Int>,
  other: Overlay<Int, Int>,
  before: AnySource,
  edits: Overlay<Int, Int>,
  order: KeyOrder<Int>,
  rows: [(Int, Int)],
  page_size: Size,
) -> ProofOnly<Bool> {
  proved require edits.given_id() != other.given_id()
  proved require identical(edits.key_order(), order) and order.is_valid()
  proved require is_rising(rows, order) and page_size > 0
  claim succeeds and result

  _ = next_from_any(edit cursor, other, before) catch _ { none }
  spec rest = cursor.unvisited()
  entry = cursor.next(edits, range => scan_rows(rows, order, page_size, range))
  proof_only(edits.shows_first(entry, rest, Source<Int, Int> { entries: rows }))
}

// A cursor's step is given a scan that fails for any ranges. A rollback or a release names any
// savepoint at all.
pub type Turn =
  | advance(fn(KeyRange<Int>) -> Bool)
  | put(Int, Int)
  | delete(Int)
  | savepoint
  | rollback(Savepoint<Int, Int>)
  | release(Savepoint<Int, Int>)
  | discard

// Takes any turns over `rows`, and then a step whose scan works. That gives the first entry that
// the overlay now shows in the rest of the range, whatever failed or changed before it.
pub fn step_after_turns(
  edit edits: Overlay<Int, Int>,
  order: KeyOrder<Int>,
  rows: [(Int, Int)],
  page_size: Size,
  range: KeyRange<Int>,
  turns: [Turn],
) -> ProofOnly<Bool> {
  proved require identical(edits.key_order(), order) and order.is_valid()
  proved require is_rising(rows, order) and page_size > 0
  claim succeeds and result

  spec source = Source<Int, Int> { entries: rows }
  var cursor = Cursor<Int, Int>.new(range)
  for turn in turns {
    invariant identical(edits.key_order(), order) and cursor.is_in_step(source, edits)

    match turn {
      :advance(is_down) => _ = cursor.next(edits, rest => {
        if is_down(rest) { fail SourceDown {} }
        scan_rows(rows, order, page_size, rest)
      }) catch _ {
        none
      }
      :put(key, value) => edits.put(key, value)
      :delete(key) => edits.delete(key)
      :savepoint => _ = edits.savepoint()
      :rollback(savepoint) => edits.rollback(savepoint) catch _ {}
      :release(savepoint) => edits.release(savepoint) catch _ {}
      :discard => edits.discard()
    }
  }

  spec unvisited = cursor.unvisited()
  entry = cursor.next(edits, rest => scan_rows(rows, order, page_size, rest))
  proof_only(edits.shows_first(entry, unvisited, source))
}
