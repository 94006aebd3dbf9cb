// Laws about several calls. This file is only here for its proofs, and users can't import it.
//
// Its sections are comparisons, writes and savepoints, reads and iteration, forgetting, and ids.

import ./change { Change, is_in_key_order, last_write }
import ./order { Cut, KeyOrder }
import ./overlay {
  Cursor, KeyRange, Overlay, Savepoint, Source, ascending, is_rising, same_entries_same_change_set,
}

// Comparisons.

// The other claims assume a valid comparison, so they'd say nothing if none were. `ascending` is.
pub fn new_ascending() -> Overlay<Int, Int> {
  claim result.has_valid_order()
  claim every a: Int, b: Int { result.key_order().is_before(a, b) == (a < b) }

  Overlay.new(ascending)
}

// Floats are the only values that `<` doesn't always put in order. Even for those, `ascending`
// never takes two different keys for one, which would let a write of one replace the other's.
pub fn floats_tie(a: F64, b: F64) -> Bool {
  claim result == (a == b)

  not ascending(a, b) and not ascending(b, a)
}

// Writes and savepoints.

// Each call that edits an overlay, apart from a commit. `Name` is how it names a savepoint.
pub type Call<Name: Owned> =
  | put(Int, Int)
  | delete(Int)
  | delete_range(KeyRange<Int>)
  | forget(Int)
  | savepoint
  | rollback(Name)
  | release(Name)
  | discard

// This names any savepoint so far, open or stale, by its number from 0.
pub type NumberedCall = Call<Size>

// This names any savepoint at all, even another overlay's.
pub type AnyCall = Call<Savepoint<Int, Int>>

// A write, or the forgetting of a key, which a rollback undoes in the same way.
pub type Update = write(Change<Int, Int>) | forget(Int)

// The last write that covers a key, unless the key has been forgotten since.
spec fn surviving_write(updates: [Update], key: Int, order: KeyOrder<Int>) -> Change<Int, Int>? {
  match try updates.last() {
    :write(change) if change.covers(key, order) => change
    :forget(forgotten) if order.is_same(key, forgotten) => none
    else => surviving_write(updates[..updates.size - 1], key, order)
  }
}

// What SPEC.md says that some calls come to, with no tree and no undo log.
pub spec data History {
  surviving: List<Update> = [],
  saved: List<List<Update>> = [],  // The surviving updates at each savepoint so far.
  open: List<Int> = [],            // The numbers of the savepoints that aren't stale.
  refusals: Int = 0,
}

pub spec fn history_of(calls: [NumberedCall]) -> History {
  last = calls.last() else return History {}
  history_of(calls[..calls.size - 1]).after(last)
}

pub spec fn History.after(self, call: NumberedCall) -> History {
  match call {
    :put(key, value) => History { ..self, surviving: @surviving + [Update.write(:put(key, value))] }
    :delete(key) => History { ..self, surviving: @surviving + [Update.write(:delete(key))] }
    :delete_range(range) => History {
      ..self,
      surviving: @surviving + [Update.write(:delete_range(range))],
    }
    :forget(key) => History { ..self, surviving: @surviving + [Update.forget(key)] }
    :savepoint => History { ..self, saved: @saved + [@surviving], open: @open + [@saved.size] }
    :rollback(number) | :release(number) if number >= @saved.size => self
    :rollback(number) | :release(number) if not @open.has(number) => History {
      ..self,
      refusals: @refusals + 1,
    }
    :rollback(number) => History {
      ..self,
      surviving: @saved[number],
      open: @open.filter(each => each <= number),
    }
    :release(number) => History { ..self, open: @open.filter(each => each < number) }
    :discard => History { ..self, surviving: [], open: [] }
  }
}

pub data Outcome {
  before_commit: Overlay<Int, Int>,
  change_set: List<Change<Int, Int>>,
  refusals: Int,
}

// Whether an entry does to a key what a write did. A deletion only changes its form or its spelling
// where a range is involved.
spec fn has_same_effect(entry: Change<Int, Int>?, write: Change<Int, Int>?) -> Bool {
  entry == write
    or (entry is some(:delete_range(_)) and write is some(:delete(_) | :delete_range(_)))
    or (entry is some(:delete(_)) and write is some(:delete_range(_)))
}

spec fn has_range(updates: [Update]) -> Bool {
  any update in updates { update is :write(:delete_range(_)) }
}

// Whether an overlay holds what some updates come to, and stores no more than they call for.
spec fn is_outcome_of(overlay: Overlay<Int, Int>, updates: [Update], order: KeyOrder<Int>) -> Bool {
  opaque

  (every key: Int {
    has_same_effect(overlay.entry_at(:below(key)), surviving_write(updates, key, order))
  })
    and overlay.item_count() <= 6 * updates.size
    and (has_range(updates) or (overlay.has_no_range() and overlay.undo_count() <= updates.size))
}

proof fn outcome_after_write(
  before: Overlay<Int, Int>,
  overlay: Overlay<Int, Int>,
  updates: [Update],
  write: Change<Int, Int>,
  order: KeyOrder<Int>,
) {
  require order.is_valid(),
    identical(overlay.key_order(), order),
    is_outcome_of(before, updates, order)
  require match write {
    :delete_range(range) if order.is_empty(range) => identical(overlay, before)
    :delete_range(range) => overlay.has_written(before, change.deletion_of<Int, Int>(range, order))
    else => overlay.has_written(before, write)
  }

  claim is_outcome_of(overlay, updates + [Update.write(write)], order)
}

proof fn outcome_after_forgetting(
  before: Overlay<Int, Int>,
  overlay: Overlay<Int, Int>,
  updates: [Update],
  key: Int,
  order: KeyOrder<Int>,
) {
  require order.is_valid(),
    identical(overlay.key_order(), order),
    is_outcome_of(before, updates, order)
  require overlay.has_forgotten(before, key)
  claim is_outcome_of(overlay, updates + [Update.forget(key)], order)
}

proof fn outcome_is_kept(
  before: Overlay<Int, Int>,
  overlay: Overlay<Int, Int>,
  updates: [Update],
  order: KeyOrder<Int>,
) {
  require is_outcome_of(before, updates, order), overlay.undo_count() <= before.undo_count()
  require order.is_valid(),
    identical(before.key_order(), order),
    identical(overlay.key_order(), order)
  require every cut: Cut<Int> { identical(overlay.entry_at(cut), before.entry_at(cut)) }
  claim is_outcome_of(overlay, updates, order)

  same_entries_same_change_set(overlay, before)
}

// Makes any calls, and commits. Just the stale savepoints are refused, and the change set does to
// each key what the surviving writes would.
pub fn run_transaction(order: KeyOrder<Int>, calls: [NumberedCall]) -> Outcome {
  spec surviving = history_of(calls).surviving

  proved require order.is_valid()
  claim result.refusals == history_of(calls).refusals
  claim is_in_key_order(result.change_set, order)
  claim every key: Int {
    has_same_effect(
      last_write(result.change_set, key, order),
      surviving_write(surviving, key, order),
    )
  }

  // No key is covered twice, and whichever entry covers it has that effect. So it doesn't matter
  // which is applied first.
  claim every later, entry in result.change_set {
    every key: Int {
      if entry.covers(key, order) {
        has_same_effect(entry, surviving_write(surviving, key, order))
          and every earlier in 0..later { not result.change_set[earlier].covers(key, order) }
      }
    }
  } by {
    change.each_entry_stands_alone(result.change_set, order)
  }

  // What's stored goes by how many updates survive, and not by how many keys they cover. The 6
  // is README.md's promise, so it isn't taken from the code.
  claim result.before_commit.item_count() <= 6 * surviving.size

  // With no ranges, each key's change is its surviving write. Each update logged at most one item.
  claim if not has_range(surviving) {
    result.before_commit.undo_count() <= surviving.size and every key: Int {
      last_write(result.change_set, key, order) == surviving_write(surviving, key, order)
    }
  }

  var overlay = Overlay<Int, Int>.new(order.is_before)
  var savepoints = List<Savepoint<Int, Int>>(), refusals = 0
  spec var history = History {}
  spec var copies: [Overlay<Int, Int>] = []  // The overlay at each savepoint so far.
  for done, call in calls {
    invariant history == history_of(calls[..done])
    invariant refusals == history.refusals and savepoints.size == history.saved.size
    invariant identical(overlay.key_order(), order) and copies.size == savepoints.size
    invariant is_outcome_of(overlay, history.surviving, order)
    invariant every number, earlier in copies {
      is_outcome_of(earlier, history.saved[number], order)
    }

    invariant every number in history.open { 0 <= number < savepoints.size }
    invariant every number, savepoint in savepoints {
      if history.open.has(number) {
        overlay.is_open(savepoint)
      } else {
        overlay.is_stale(savepoint)
      }
    }

    invariant every number, savepoint in savepoints {
      if overlay.is_open(savepoint) { overlay.goes_back_to(savepoint, copies[number]) }
    }

    invariant every later, inner in savepoints {
      every earlier in 0..later {
        if overlay.is_open(savepoints[earlier]) and overlay.is_open(inner) {
          savepoints[earlier].is_outside(inner)
        }
      }
    }

    spec before = overlay
    spec updates = history.surviving
    spec history = history.after(call)
    match call {
      :put(key, value) => {
        overlay.put(key, value)
        proof outcome_after_write(before, overlay, updates, :put(key, value), order)
      }
      :delete(key) => {
        overlay.delete(key)
        proof outcome_after_write(before, overlay, updates, :delete(key), order)
      }
      :delete_range(range) => {
        overlay.delete_range(range)
        proof outcome_after_write(before, overlay, updates, :delete_range(range), order)
      }
      :forget(key) => {
        overlay.forget(key)
        proof outcome_after_forgetting(before, overlay, updates, key, order)
      }
      :savepoint => {
        savepoints.push(overlay.savepoint())
        spec copies = copies + [overlay]
        proof outcome_is_kept(before, overlay, updates, order)
      }
      :rollback(number) => {
        overlay.rollback(savepoints.get(number) else continue) catch _ {
          refusals += 1
          continue
        }

        proof outcome_is_kept(copies[number], overlay, history.surviving, order)
      }
      :release(number) => {
        overlay.release(savepoints.get(number) else continue) catch _ { refusals += 1 }
        proof outcome_is_kept(before, overlay, updates, order)
      }
      :discard => overlay.discard()
    }
  }

  before_commit = overlay
  Outcome { before_commit, change_set: overlay.commit(), refusals }
}

// Two deletions in a change set never overlap or meet. Where one ends at the key at which the next
// starts, both exclude it.
pub proof fn deletions_never_meet(
  first: Change<Int, Int>,
  second: Change<Int, Int>,
  order: KeyOrder<Int>,
) {
  require order.is_valid(), is_in_key_order([first, second], order)
  require first is not :put(_, _), second is not :put(_, _)
  claim match (first.end(), second.start()) {
    (:unbounded, _) | (_, :unbounded) => false
    (:excluding(end), :excluding(start)) => not order.is_before(start, end)
    (:including(end) | :excluding(end), :including(start) | :excluding(start)) =>
      order.is_before(end, start)
  }
}

// Makes a call, and carries on if it's refused.
fn make_call(edit overlay: Overlay<Int, Int>, call: AnyCall) {
  match call {
    :put(key, value) => overlay.put(key, value)
    :delete(key) => overlay.delete(key)
    :delete_range(range) => overlay.delete_range(range)
    :forget(key) => overlay.forget(key)
    :savepoint => _ = overlay.savepoint()
    :rollback(savepoint) => overlay.rollback(savepoint) catch _ {}
    :release(savepoint) => overlay.release(savepoint) catch _ {}
    :discard => overlay.discard()
  }
}

// Opens a savepoint in any overlay, makes any calls and rolls back. If the savepoint is still open,
// the change set is exactly what it was.
pub fn rollback_after_calls(edit overlay: Overlay<Int, Int>, calls: [AnyCall]) -> Bool {
  proved require overlay.has_valid_order()
  claim if result { identical(overlay.change_set(), (old overlay).change_set()) }

  start = overlay.savepoint()
  spec saved = overlay
  for call in calls {
    invariant if overlay.is_open(start) {
      overlay.goes_back_to(start, saved)
    } else {
      overlay.is_stale(start)
    }

    make_call(edit overlay, call)
  }

  overlay.rollback(start) catch _ { return false }
  proof same_entries_same_change_set(overlay, saved)
  true
}

// Reads and iteration.

// A call that takes a function is only proved for the functions that it's given. These calls give
// them every function that has no effects, including those that fail.

pub data SourceDown {}

// Each function returns none where the source fails.
pub data AnySource {
  try_lookup: fn(Int) -> Int??,
  try_scan: fn(KeyRange<Int>) -> List<(Int, Int)>?,
}

fn AnySource.scan(self, range: KeyRange<Int>) -> List<(Int, Int)> {
  @try_scan(range) else fail SourceDown {}
}

pub fn get_from_any(overlay: Overlay<Int, Int>, key: Int, source: AnySource) -> Int? {
  overlay.get(key, wanted => source.try_lookup(wanted) else fail SourceDown {})
}

pub fn next_from_any(
  edit cursor: Cursor<Int, Int>,
  overlay: Overlay<Int, Int>,
  source: AnySource,
) -> (Int, Int)? {
  // The scan is never given an empty range, whatever it has returned before.
  claim before AnySource.scan(_, asked) { not overlay.key_order().is_empty(asked) }

  cursor.next(overlay, range => source.scan(range))
}

pub fn entries_from_any(
  overlay: Overlay<Int, Int>,
  range: KeyRange<Int>,
  source: AnySource,
) -> List<(Int, Int)> {
  claim before AnySource.scan(_, asked) { not overlay.key_order().is_empty(asked) }

  overlay.entries(range, rest => source.scan(rest))
}

// The claims about iteration assume a scan that follows the rules, so they'd say nothing if no real
// one did. This scan of a sorted list does, whatever its page size.
fn scan_rows(
  rows: [(Int, Int)],
  order: KeyOrder<Int>,
  page_size: Size,
  range: KeyRange<Int>,
) -> List<(Int, Int)> {
  claim if order.is_valid() and is_rising(rows, order) and page_size > 0 {
    Source<Int, Int> { entries: rows }.has_page(result, range, order)
  }

  first = rows.find_where(row => order.has_reached(row.0, range.start)) else rows.size
  copy rows[first..min(first + page_size, rows.size)]
}

// Iterating over any sorted list shows just the rows that applying the change set would leave.
pub fn iterate_rows(
  overlay: Overlay<Int, Int>,
  order: KeyOrder<Int>,
  rows: [(Int, Int)],
  page_size: Size,
  range: KeyRange<Int>,
) -> List<(Int, Int)> {
  proved require identical(overlay.key_order(), order) and order.is_valid()
  proved require is_rising(rows, order) and page_size > 0
  claim succeeds and is_rising(result, order)
  claim if succeeds {
    every key: Int, value: Int {
      result.has((key, value))
        == (order.is_within(key, range) and match last_write(overlay.changes(), key, order) {
          some(change) => change == :put(key, value)
          none => rows.has((key, value))
        })
    }
  }

  overlay.entries(range, rest => scan_rows(rows, order, page_size, rest))
}

// A cursor's step, with a scan that fails for any ranges, or a call on its overlay.
pub type Turn = step(fn(KeyRange<Int>) -> Bool) | call(AnyCall)

// Takes any turns over `rows`, and then a step whose scan works. That gives the first entry that
// the overlay now shows in the rest of the range, whatever failed or changed before it.
pub fn step_after_turns(
  edit overlay: Overlay<Int, Int>,
  order: KeyOrder<Int>,
  rows: [(Int, Int)],
  page_size: Size,
  range: KeyRange<Int>,
  turns: [Turn],
) -> ProofOnly<Bool> {
  proved require identical(overlay.key_order(), order) and order.is_valid()
  proved require is_rising(rows, order) and page_size > 0
  claim succeeds and result

  spec source = Source<Int, Int> { entries: rows }
  var cursor = Cursor<Int, Int>.new(range)
  for turn in turns {
    invariant identical(overlay.key_order(), order) and cursor.is_in_step(source, overlay)

    match turn {
      :step(is_down) => _ = cursor.next(overlay, rest => {
        if is_down(rest) { fail SourceDown {} }
        scan_rows(rows, order, page_size, rest)
      }) catch _ {
        none
      }
      :call(call) => make_call(edit overlay, call)
    }
  }

  spec unvisited = cursor.unvisited()
  entry = cursor.next(overlay, rest => scan_rows(rows, order, page_size, rest))
  proof_only(overlay.shows_first(entry, unvisited, source))
}

// Takes a step over any source, commits, and takes another over `rows`. It returns the first step's
// key and the second's entry. Nothing that was read before the commit is shown after it, or hides a
// row.
pub fn step_across_commit(
  take overlay: Overlay<Int, Int>,
  order: KeyOrder<Int>,
  before: AnySource,
  rows: [(Int, Int)],
  page_size: Size,
) -> (Int, (Int, Int)?)? {
  proved require identical(overlay.key_order(), order) and order.is_valid()
  proved require is_rising(rows, order) and page_size > 0
  claim if succeeds and result is some((last_key, some(entry))) {
    rows.has(entry) and order.is_before(last_key, entry.0)
  }

  claim if succeeds and result is some((last_key, next)) {
    every row in rows {
      if order.is_before(last_key, row.0) {
        next is some(entry) and not order.is_before(row.0, entry.0)
      }
    }
  }

  var cursor = Cursor<Int, Int>.new()
  (last_key, _) = try next_from_any(edit cursor, overlay, before)
  _ = overlay.commit()
  (last_key, cursor.next(overlay, rest => scan_rows(rows, order, page_size, rest)))
}

// Forgetting.

// Forgets a key in any overlay, and reads it by any spelling. No entry of the change set covers it,
// and the read gives what the lookup does.
pub fn read_forgotten(
  edit overlay: Overlay<Int, Int>,
  key: Int,
  spelling: Int,
  source: AnySource,
) -> Int? {
  spec order = (old overlay).key_order()

  proved require overlay.has_valid_order() and overlay.key_order().is_same(key, spelling)
  claim if source.try_lookup(spelling) is some(stored) {
    succeeds and result == stored
  } else {
    fails
  }

  claim every entry in overlay.changes() { not entry.covers(spelling, order) } by {
    change.each_entry_stands_alone(overlay.changes(), order)
  }

  overlay.forget(key)
  get_from_any(overlay, spelling, source)
}

// What a read of one key, iteration and a commit give.
pub data Sight { value: Int?, entries: List<(Int, Int)>, change_set: List<Change<Int, Int>> }

// Forgets a key in any overlay, and looks at another before and after. A read, iteration and a
// commit all give what they did.
pub fn look_around_forgetting(
  take overlay: Overlay<Int, Int>,
  order: KeyOrder<Int>,
  rows: [(Int, Int)],
  page_size: Size,
  key: Int,
  other: Int,
  stored: Int?,
) -> (Sight, Sight) {
  proved require identical(overlay.key_order(), order) and order.is_valid()
  proved require is_rising(rows, order) and page_size > 0 and not order.is_same(key, other)
  claim succeeds and result.0.value == result.1.value
  claim if succeeds {
    every value: Int {
      result.0.entries.has((other, value)) == result.1.entries.has((other, value))
    }
  }

  claim if succeeds {
    change.for_key(last_write(result.0.change_set, other, order), other)
      == change.for_key(last_write(result.1.change_set, other, order), other)
  }

  before = Sight {
    value: overlay.get(other, _ => stored),
    entries: iterate_rows(overlay, order, rows, page_size, KeyRange {}),
    change_set: overlay.changes(),
  }

  overlay.forget(key)
  after = Sight {
    value: overlay.get(other, _ => stored),
    entries: iterate_rows(overlay, order, rows, page_size, KeyRange {}),
    change_set: overlay.commit(),
  }

  (before, after)
}

// Ids.

// Tries one overlay's savepoint on another that has a different id, whatever each has been through.
// It returns whether `is_open`, `rollback` and `release` all refused it.
pub fn refuses_savepoint_of(
  edit overlay: Overlay<Int, Int>,
  edit other: Overlay<Int, Int>,
) -> Bool {
  proved require overlay.given_id() != other.given_id()
  claim result and identical(overlay, old overlay)

  savepoint = other.savepoint()
  var refusals = if overlay.is_open(savepoint) { 0 } else { 1 }
  overlay.rollback(savepoint) catch _ { refusals += 1 }
  overlay.release(savepoint) catch _ { refusals += 1 }
  refusals == 3
}

// Has any cursor take a step with one overlay over any source, which may fail, and then one over
// `rows` with an overlay that has a different id. That gives the first entry that's left to show.
pub fn step_across_overlays(
  edit cursor: Cursor<Int, Int>,
  other: Overlay<Int, Int>,
  before: AnySource,
  overlay: Overlay<Int, Int>,
  order: KeyOrder<Int>,
  rows: [(Int, Int)],
  page_size: Size,
) -> ProofOnly<Bool> {
  proved require overlay.given_id() != other.given_id()
  proved require identical(overlay.key_order(), order) and order.is_valid()
  proved require is_rising(rows, order) and page_size > 0
  claim succeeds and result

  _ = next_from_any(edit cursor, other, before) catch _ { none }
  spec rest = cursor.unvisited()
  entry = cursor.next(overlay, range => scan_rows(rows, order, page_size, range))
  proof_only(overlay.shows_first(entry, rest, Source<Int, Int> { entries: rows }))
}
