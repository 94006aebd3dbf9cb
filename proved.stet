// Laws about several calls. This file is only here for its proofs, and users can't import it.
//
// Its sections are comparisons, writes and savepoints, reads and iteration, forgetting, and ids.

import ./change { Change, is_in_key_order, last_write }
import ./order { Cut, KeyOrder }
import ./overlay { Cursor, KeyRange, Overlay, Savepoint, Source, ascending, is_rising }

// Comparisons.

// The other claims assume a valid comparison, so they'd say nothing if none were. `ascending` is.
pub fn new_ascending() -> Overlay<Int, Int> {
  claim result.has_valid_order()
  claim every a: Int, b: Int { result.key_order().is_before(a, b) == (a < b) }

  Overlay.new(ascending)
}

// Floats are the only values that `<` doesn't always put in order. Even for those, `ascending`
// never takes two different keys for one, which would let a write of one replace the other's.
pub fn floats_tie(a: F64, b: F64) -> Bool {
  claim result == (a == b)

  not ascending(a, b) and not ascending(b, a)
}

// Writes and savepoints.

// A rollback or a release names any savepoint so far, open or stale, by its number from 0.
pub type Step =
  | put(Int, Int)
  | delete(Int)
  | delete_range(KeyRange<Int>)
  | forget(Int)
  | savepoint
  | rollback(Size)
  | release(Size)
  | discard

// A write, or the forgetting of a key, which a rollback undoes in the same way.
pub type Edit = write(Change<Int, Int>) | forget(Int)

// The last write that covers a key, unless the key has been forgotten since.
spec fn surviving_write(edits: [Edit], key: Int, order: KeyOrder<Int>) -> Change<Int, Int>? {
  match try edits.last() {
    :write(change) if change.covers(key, order) => change
    :forget(forgotten) if order.is_same(key, forgotten) => none
    else => surviving_write(edits[..edits.size - 1], key, order)
  }
}

// What SPEC.md says that some steps come to, with no tree and no undo log.
pub spec data History {
  surviving: List<Edit> = [],
  saved: List<List<Edit>> = [],  // The surviving edits at each savepoint so far.
  open: List<Int> = [],          // The numbers of the savepoints that aren't stale.
  refusals: Int = 0,
}

pub spec fn history_of(steps: [Step]) -> History {
  last = steps.last() else return History {}
  history_of(steps[..steps.size - 1]).after(last)
}

pub spec fn History.after(self, step: Step) -> History {
  match step {
    :put(key, value) => History { ..self, surviving: @surviving + [Edit.write(:put(key, value))] }
    :delete(key) => History { ..self, surviving: @surviving + [Edit.write(:delete(key))] }
    :delete_range(range) => History {
      ..self,
      surviving: @surviving + [Edit.write(:delete_range(range))],
    }
    :forget(key) => History { ..self, surviving: @surviving + [Edit.forget(key)] }
    :savepoint => History { ..self, saved: @saved + [@surviving], open: @open + [@saved.size] }
    :rollback(number) | :release(number) if number >= @saved.size => self
    :rollback(number) | :release(number) if not @open.has(number) => History {
      ..self,
      refusals: @refusals + 1,
    }
    :rollback(number) => History {
      ..self,
      surviving: @saved[number],
      open: @open.filter(each => each <= number),
    }
    :release(number) => History { ..self, open: @open.filter(each => each < number) }
    :discard => History { ..self, surviving: [], open: [] }
  }
}

pub data Outcome {
  before_commit: Overlay<Int, Int>,
  change_set: List<Change<Int, Int>>,
  refusals: Int,
}

// Whether an entry does to a key what a write did. A deletion only changes its form or its spelling
// where a range is involved.
spec fn has_same_effect(entry: Change<Int, Int>?, write: Change<Int, Int>?) -> Bool {
  entry == write
    or (entry is some(:delete_range(_)) and write is some(:delete(_) | :delete_range(_)))
    or (entry is some(:delete(_)) and write is some(:delete_range(_)))
}

spec fn has_range(writes: [Edit]) -> Bool {
  any write in writes { write is :write(:delete_range(_)) }
}

// Whether an overlay holds what some writes come to, and stores no more than they call for.
spec fn is_outcome_of(edits: Overlay<Int, Int>, writes: [Edit], order: KeyOrder<Int>) -> Bool {
  opaque

  (every key: Int {
    has_same_effect(edits.entry_at(:below(key)), surviving_write(writes, key, order))
  })
    and edits.item_count() <= 6 * writes.size
    and (has_range(writes) or (edits.has_no_range() and edits.undo_count() <= writes.size))
}

proof fn outcome_after_write(
  before: Overlay<Int, Int>,
  edits: Overlay<Int, Int>,
  writes: [Edit],
  write: Change<Int, Int>,
  order: KeyOrder<Int>,
) {
  require order.is_valid(),
    identical(edits.key_order(), order),
    is_outcome_of(before, writes, order)
  require match write {
    :delete_range(range) if order.is_empty(range) => identical(edits, before)
    :delete_range(range) => edits.has_written(before, change.deletion_of<Int, Int>(range, order))
    else => edits.has_written(before, write)
  }

  claim is_outcome_of(edits, writes + [Edit.write(write)], order)
}

proof fn outcome_after_forgetting(
  before: Overlay<Int, Int>,
  edits: Overlay<Int, Int>,
  writes: [Edit],
  key: Int,
  order: KeyOrder<Int>,
) {
  require order.is_valid(),
    identical(edits.key_order(), order),
    is_outcome_of(before, writes, order)
  require edits.has_forgotten(before, key)
  claim is_outcome_of(edits, writes + [Edit.forget(key)], order)
}

proof fn outcome_is_kept(
  before: Overlay<Int, Int>,
  edits: Overlay<Int, Int>,
  writes: [Edit],
  order: KeyOrder<Int>,
) {
  require is_outcome_of(before, writes, order), edits.undo_count() <= before.undo_count()
  require order.is_valid(),
    identical(before.key_order(), order),
    identical(edits.key_order(), order)
  require every cut: Cut<Int> { identical(edits.entry_at(cut), before.entry_at(cut)) }
  claim is_outcome_of(edits, writes, order)

  overlay.same_entries_same_change_set(edits, before)
}

// Takes any steps, and commits. Just the stale savepoints are refused, and the change set does to
// each key what the surviving writes would.
pub fn run_transaction(order: KeyOrder<Int>, steps: [Step]) -> Outcome {
  spec surviving = history_of(steps).surviving

  proved require order.is_valid()
  claim result.refusals == history_of(steps).refusals
  claim is_in_key_order(result.change_set, order)
  claim every key: Int {
    has_same_effect(
      last_write(result.change_set, key, order),
      surviving_write(surviving, key, order),
    )
  }

  // No key is covered twice, and whichever entry covers it has that effect. So it doesn't matter
  // which is applied first.
  claim every later, entry in result.change_set {
    every key: Int {
      if entry.covers(key, order) {
        has_same_effect(entry, surviving_write(surviving, key, order))
          and every earlier in 0..later { not result.change_set[earlier].covers(key, order) }
      }
    }
  } by {
    change.each_entry_stands_alone(result.change_set, order)
  }

  // What's stored goes by how many edits survive, and not by how many keys they cover.
  claim result.before_commit.item_count() <= 6 * surviving.size

  // With no ranges, each key's change is its surviving write. Each edit logged at most one item.
  claim if not has_range(surviving) {
    result.before_commit.undo_count() <= surviving.size and every key: Int {
      last_write(result.change_set, key, order) == surviving_write(surviving, key, order)
    }
  }

  var edits = Overlay<Int, Int>.new(order.is_before)
  var savepoints = List<Savepoint<Int, Int>>(), refusals = 0
  spec var history = History {}
  spec var copies: [Overlay<Int, Int>] = []  // The overlay at each savepoint so far.
  for done, step in steps {
    invariant history == history_of(steps[..done])
    invariant refusals == history.refusals and savepoints.size == history.saved.size
    invariant identical(edits.key_order(), order) and copies.size == savepoints.size
    invariant is_outcome_of(edits, history.surviving, order)
    invariant every number, earlier in copies {
      is_outcome_of(earlier, history.saved[number], order)
    }

    invariant every number in history.open { 0 <= number < savepoints.size }
    invariant every number, savepoint in savepoints {
      if history.open.has(number) { edits.is_open(savepoint) } else { edits.is_stale(savepoint) }
    }

    invariant every number, savepoint in savepoints {
      if edits.is_open(savepoint) { edits.goes_back_to(savepoint, copies[number]) }
    }

    invariant every later, inner in savepoints {
      every earlier in 0..later {
        if edits.is_open(savepoints[earlier]) and edits.is_open(inner) {
          savepoints[earlier].is_outside(inner)
        }
      }
    }

    spec before = edits
    spec writes = history.surviving
    spec history = history.after(step)
    match step {
      :put(key, value) => {
        edits.put(key, value)
        proof outcome_after_write(before, edits, writes, :put(key, value), order)
      }
      :delete(key) => {
        edits.delete(key)
        proof outcome_after_write(before, edits, writes, :delete(key), order)
      }
      :delete_range(range) => {
        edits.delete_range(range)
        proof outcome_after_write(before, edits, writes, :delete_range(range), order)
      }
      :forget(key) => {
        edits.forget(key)
        proof outcome_after_forgetting(before, edits, writes, key, order)
      }
      :savepoint => {
        savepoints.push(edits.savepoint())
        spec copies = copies + [edits]
        proof outcome_is_kept(before, edits, writes, order)
      }
      :rollback(number) => {
        edits.rollback(savepoints.get(number) else continue) catch _ {
          refusals += 1
          continue
        }

        proof outcome_is_kept(copies[number], edits, history.surviving, order)
      }
      :release(number) => {
        edits.release(savepoints.get(number) else continue) catch _ { refusals += 1 }
        proof outcome_is_kept(before, edits, writes, order)
      }
      :discard => edits.discard()
    }
  }

  before_commit = edits
  Outcome { before_commit, change_set: edits.commit(), refusals }
}

// Two deletions in a change set never overlap or meet. Where one ends at the key at which the next
// starts, both exclude it.
pub proof fn deletions_never_meet(
  first: Change<Int, Int>,
  second: Change<Int, Int>,
  order: KeyOrder<Int>,
) {
  require order.is_valid(), is_in_key_order([first, second], order)
  require first is not :put(_, _), second is not :put(_, _)
  claim match (first.end(), second.start()) {
    (:unbounded, _) | (_, :unbounded) => false
    (:excluding(end), :excluding(start)) => not order.is_before(start, end)
    (:including(end) | :excluding(end), :including(start) | :excluding(start)) =>
      order.is_before(end, start)
  }
}

// Opens a savepoint in any overlay, takes any turns and rolls back. If the savepoint is still open,
// the change set is exactly what it was.
pub fn rollback_after_turns(edit edits: Overlay<Int, Int>, turns: [Turn]) -> Bool {
  proved require edits.has_valid_order()
  claim if result { identical(edits.change_set(), (old edits).change_set()) }

  start = edits.savepoint()
  spec saved = edits
  for turn in turns {
    invariant identical(edits.key_order(), saved.key_order()) and edits.has_valid_order()
    invariant if edits.is_open(start) {
      edits.goes_back_to(start, saved)
    } else {
      edits.is_stale(start)
    }

    match turn {
      :advance(_) => {}  // A cursor can't edit the overlay.
      :put(key, value) => edits.put(key, value)
      :delete(key) => edits.delete(key)
      :delete_range(range) => edits.delete_range(range)
      :forget(key) => edits.forget(key)
      :savepoint => _ = edits.savepoint()
      :rollback(savepoint) => edits.rollback(savepoint) catch _ {}
      :release(savepoint) => edits.release(savepoint) catch _ {}
      :discard => edits.discard()
    }
  }

  edits.rollback(start) catch _ { return false }
  proof overlay.same_entries_same_change_set(edits, saved)
  true
}

// Reads and iteration.

// A call that takes a function is only proved for the functions that it's given. These calls give
// them every function that has no effects, including those that fail.

pub data SourceDown {}

// Each function returns none where the source fails.
pub data AnySource {
  try_lookup: fn(Int) -> Int??,
  try_scan: fn(KeyRange<Int>) -> List<(Int, Int)>?,
}

fn AnySource.scan(self, range: KeyRange<Int>) -> List<(Int, Int)> {
  @try_scan(range) else fail SourceDown {}
}

pub fn get_from_any(edits: Overlay<Int, Int>, key: Int, source: AnySource) -> Int? {
  edits.get(key, wanted => source.try_lookup(wanted) else fail SourceDown {})
}

pub fn next_from_any(
  edit cursor: Cursor<Int, Int>,
  edits: Overlay<Int, Int>,
  source: AnySource,
) -> (Int, Int)? {
  // The scan is never given an empty range, whatever it has returned before.
  claim before AnySource.scan(_, asked) { not edits.key_order().is_empty(asked) }

  cursor.next(edits, range => source.scan(range))
}

pub fn entries_from_any(
  edits: Overlay<Int, Int>,
  range: KeyRange<Int>,
  source: AnySource,
) -> List<(Int, Int)> {
  claim before AnySource.scan(_, asked) { not edits.key_order().is_empty(asked) }

  edits.entries(range, rest => source.scan(rest))
}

// The claims about iteration assume a scan that follows the rules, so they'd say nothing if no real
// one did. This scan of a sorted list does, whatever its page size.
fn scan_rows(
  rows: [(Int, Int)],
  order: KeyOrder<Int>,
  page_size: Size,
  range: KeyRange<Int>,
) -> List<(Int, Int)> {
  claim if order.is_valid() and is_rising(rows, order) and page_size > 0 {
    Source<Int, Int> { entries: rows }.has_page(result, range, order)
  }

  first = rows.find_where(row => order.has_reached(row.0, range.start)) else rows.size
  copy rows[first..min(first + page_size, rows.size)]
}

// Iterating over any sorted list shows just the rows that applying the change set would leave.
pub fn iterate_rows(
  edits: Overlay<Int, Int>,
  order: KeyOrder<Int>,
  rows: [(Int, Int)],
  page_size: Size,
  range: KeyRange<Int>,
) -> List<(Int, Int)> {
  proved require identical(edits.key_order(), order) and order.is_valid()
  proved require is_rising(rows, order) and page_size > 0
  claim succeeds and is_rising(result, order)
  claim if succeeds {
    every key: Int, value: Int {
      result.has((key, value))
        == (order.is_within(key, range) and match last_write(edits.changes(), key, order) {
          some(change) => change == :put(key, value)
          none => rows.has((key, value))
        })
    }
  }

  edits.entries(range, rest => scan_rows(rows, order, page_size, rest))
}

// A cursor's step is given a scan that fails for any ranges. A rollback or a release names any
// savepoint at all.
pub type Turn =
  | advance(fn(KeyRange<Int>) -> Bool)
  | put(Int, Int)
  | delete(Int)
  | delete_range(KeyRange<Int>)
  | forget(Int)
  | savepoint
  | rollback(Savepoint<Int, Int>)
  | release(Savepoint<Int, Int>)
  | discard

// Takes any turns over `rows`, and then a step whose scan works. That gives the first entry that
// the overlay now shows in the rest of the range, whatever failed or changed before it.
pub fn step_after_turns(
  edit edits: Overlay<Int, Int>,
  order: KeyOrder<Int>,
  rows: [(Int, Int)],
  page_size: Size,
  range: KeyRange<Int>,
  turns: [Turn],
) -> ProofOnly<Bool> {
  proved require identical(edits.key_order(), order) and order.is_valid()
  proved require is_rising(rows, order) and page_size > 0
  claim succeeds and result

  spec source = Source<Int, Int> { entries: rows }
  var cursor = Cursor<Int, Int>.new(range)
  for turn in turns {
    invariant identical(edits.key_order(), order) and cursor.is_in_step(source, edits)

    match turn {
      :advance(is_down) => _ = cursor.next(edits, rest => {
        if is_down(rest) { fail SourceDown {} }
        scan_rows(rows, order, page_size, rest)
      }) catch _ {
        none
      }
      :put(key, value) => edits.put(key, value)
      :delete(key) => edits.delete(key)
      :delete_range(deleted) => edits.delete_range(deleted)
      :forget(key) => edits.forget(key)
      :savepoint => _ = edits.savepoint()
      :rollback(savepoint) => edits.rollback(savepoint) catch _ {}
      :release(savepoint) => edits.release(savepoint) catch _ {}
      :discard => edits.discard()
    }
  }

  spec unvisited = cursor.unvisited()
  entry = cursor.next(edits, rest => scan_rows(rows, order, page_size, rest))
  proof_only(edits.shows_first(entry, unvisited, source))
}

// Takes a step over any source, commits, and takes another over `rows`. It returns the first step's
// key and the second's entry. Nothing that was read before the commit is shown after it, or hides a
// row.
pub fn step_across_commit(
  take edits: Overlay<Int, Int>,
  order: KeyOrder<Int>,
  before: AnySource,
  rows: [(Int, Int)],
  page_size: Size,
) -> (Int, (Int, Int)?)? {
  proved require identical(edits.key_order(), order) and order.is_valid()
  proved require is_rising(rows, order) and page_size > 0
  claim if succeeds and result is some((last_key, some(entry))) {
    rows.has(entry) and order.is_before(last_key, entry.0)
  }

  claim if succeeds and result is some((last_key, next)) {
    every row in rows {
      if order.is_before(last_key, row.0) {
        next is some(entry) and not order.is_before(row.0, entry.0)
      }
    }
  }

  var cursor = Cursor<Int, Int>.new()
  (last_key, _) = try cursor.next(edits, range => before.try_scan(range) else fail SourceDown {})
  _ = edits.commit()
  (last_key, cursor.next(edits, rest => scan_rows(rows, order, page_size, rest)))
}

// Forgetting.

// Forgets a key in any overlay, and reads it by any spelling. No entry of the change set covers it,
// and the read gives what the lookup does.
pub fn read_forgotten(
  edit edits: Overlay<Int, Int>,
  key: Int,
  spelling: Int,
  source: AnySource,
) -> Int? {
  spec order = (old edits).key_order()

  proved require edits.has_valid_order() and edits.key_order().is_same(key, spelling)
  claim if source.try_lookup(spelling) is some(stored) {
    succeeds and result == stored
  } else {
    fails
  }

  claim every entry in edits.changes() { not entry.covers(spelling, order) } by {
    change.each_entry_stands_alone(edits.changes(), order)
  }

  edits.forget(key)
  get_from_any(edits, spelling, source)
}

// What a read of one key, iteration and a commit give.
pub data Sight { value: Int?, entries: List<(Int, Int)>, change_set: List<Change<Int, Int>> }

// Forgets a key in any overlay, and looks at another before and after. A read, iteration and a
// commit all give what they did.
pub fn look_around_forgetting(
  take edits: Overlay<Int, Int>,
  order: KeyOrder<Int>,
  rows: [(Int, Int)],
  page_size: Size,
  key: Int,
  other: Int,
  stored: Int?,
) -> (Sight, Sight) {
  proved require identical(edits.key_order(), order) and order.is_valid()
  proved require is_rising(rows, order) and page_size > 0 and not order.is_same(key, other)
  claim succeeds and result.0.value == result.1.value
  claim if succeeds {
    every value: Int {
      result.0.entries.has((other, value)) == result.1.entries.has((other, value))
    }
  }

  claim if succeeds {
    change.for_key(last_write(result.0.change_set, other, order), other)
      == change.for_key(last_write(result.1.change_set, other, order), other)
  }

  before = Sight {
    value: edits.get(other, _ => stored),
    entries: iterate_rows(edits, order, rows, page_size, KeyRange {}),
    change_set: edits.changes(),
  }

  edits.forget(key)
  after = Sight {
    value: edits.get(other, _ => stored),
    entries: iterate_rows(edits, order, rows, page_size, KeyRange {}),
    change_set: edits.commit(),
  }

  (before, after)
}

// Ids.

// Tries one overlay's savepoint on another that has a different id, whatever each has been through.
// It returns whether `is_open`, `rollback` and `release` all refused it.
pub fn refuses_savepoint_of(edit edits: Overlay<Int, Int>, edit other: Overlay<Int, Int>) -> Bool {
  proved require edits.given_id() != other.given_id()
  claim result and identical(edits, old edits)

  savepoint = other.savepoint()
  var refusals = if edits.is_open(savepoint) { 0 } else { 1 }
  edits.rollback(savepoint) catch _ { refusals += 1 }
  edits.release(savepoint) catch _ { refusals += 1 }
  refusals == 3
}

// Has any cursor take a step with one overlay over any source, which may fail, and then one over
// `rows` with an overlay that has a different id. That gives the first entry that's left to show.
pub fn step_across_overlays(
  edit cursor: Cursor<Int, Int>,
  other: Overlay<Int, Int>,
  before: AnySource,
  edits: Overlay<Int, Int>,
  order: KeyOrder<Int>,
  rows: [(Int, Int)],
  page_size: Size,
) -> ProofOnly<Bool> {
  proved require edits.given_id() != other.given_id()
  proved require identical(edits.key_order(), order) and order.is_valid()
  proved require is_rising(rows, order) and page_size > 0
  claim succeeds and result

  _ = next_from_any(edit cursor, other, before) catch _ { none }
  spec rest = cursor.unvisited()
  entry = cursor.next(edits, range => scan_rows(rows, order, page_size, range))
  proof_only(edits.shows_first(entry, rest, Source<Int, Int> { entries: rows }))
}
