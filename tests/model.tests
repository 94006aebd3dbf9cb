// Compares an overlay with a model of SPEC.md's words: a list of the surviving writes, which are
// made directly on a copy of the source whenever an answer is needed.

import overlay {
  Bound, Change, Cursor, KeyRange, Overlay, Savepoint, ScanOutOfOrder, StaleSavepoint,
}
import random
import ./source { SourceDown }
import ./writes { range_of_keys }

const key_count = 12

type SmallKey = Int where 0 <= it < key_count

// Under `paired`, 0 and 1 are two spellings of one key, and so on.
type Sorting = rising | falling | paired

fn rank(key: Int, sorting: Sorting) -> Int {
  match sorting {
    :rising => key
    :falling => -key
    :paired => key / 2
  }
}

fn ranks_lower(a: Int, b: Int, sorting: Sorting) -> Bool { rank(a, sorting) < rank(b, sorting) }

// A plain store, whose rows are in key order.
data Store { sorting: Sorting, rows: List<(Int, Int)> = [] }

fn Store.get(self, key: Int) -> Int? {
  (try @rows.first_where(row => rank(row.0, @sorting) == rank(key, @sorting))).1
}

// The model lays the keys out on a line. Each is at twice its rank, and an odd place stands for all
// that could come between two keys. These are a range's first and last places.
const far = 2 * key_count + 1

fn places_of(range: KeyRange<Int>, sorting: Sorting) -> (Int, Int) {
  first = match range.start {
    :unbounded => -far
    :including(key) => 2 * rank(key, sorting)
    :excluding(key) => 2 * rank(key, sorting) + 1
  }

  last = match range.end {
    :unbounded => far
    :including(key) => 2 * rank(key, sorting)
    :excluding(key) => 2 * rank(key, sorting) - 1
  }

  (first, last)
}

fn is_empty(range: KeyRange<Int>, sorting: Sorting) -> Bool {
  (first, last) = places_of(range, sorting)
  first > last
}

fn is_within(key: Int, range: KeyRange<Int>, sorting: Sorting) -> Bool {
  (first, last) = places_of(range, sorting)
  first <= 2 * rank(key, sorting) <= last
}

fn Store.rows_in(self, range: KeyRange<Int>) -> List<(Int, Int)> {
  @rows.filter(row => is_within(row.0, range, @sorting))
}

type PageSize = Int where 1 <= it <= 4
data Paging { size: PageSize, ignores_end: Bool }

fn Store.scan(self, range: KeyRange<Int>, paging: Paging) -> List<(Int, Int)> {
  expect not is_empty(range, @sorting)
  rows = @rows_in(if paging.ignores_end { KeyRange { start: range.start } } else { range })
  copy rows.first_items(paging.size)
}

fn range_of(write: Change<Int, Int>) -> KeyRange<Int> {
  match write {
    :put(key, _) | :delete(key) => KeyRange { start: :including(key), end: :including(key) }
    :delete_range(range) => range
  }
}

fn Store.after(self, writes: [Change<Int, Int>]) -> Store {
  var rows = @rows
  for write in writes {
    rows.retain(row => not is_within(row.0, range_of(write), @sorting))
    if write is :put(key, value) { rows.push((key, value)) }
  }

  Store { sorting: @sorting, rows: rows.sorted_by(row => rank(row.0, @sorting)) }
}

// The writes as they'd be if none had touched a key. Each is cut down to its two sides of the key.
fn without_key(writes: [Change<Int, Int>], key: Int, sorting: Sorting) -> List<Change<Int, Int>> {
  var left = List<Change<Int, Int>>()
  for write in writes {
    range = range_of(write)
    if not is_within(key, range, sorting) {
      left.push(write)
      continue
    }

    for side in [
      KeyRange { ..range, end: :excluding(key) },
      KeyRange { ..range, start: :excluding(key) },
    ] {
      if not is_empty(side, sorting) { left.push(:delete_range(side)) }
    }
  }

  left
}

// An entry of a change set, by its first and last places. A deletion has no `put`.
data Stretch { first: Int, last: Int, put: (Int, Int)? }

fn stretch_of(change: Change<Int, Int>, sorting: Sorting) -> Stretch {
  (first, last) = places_of(range_of(change), sorting)
  Stretch { first, last, put: if change is :put(key, value) { (key, value) } else { none } }
}

// The change set that some writes come to. Each place gets its last write, and deleted places that
// are side by side are one entry.
fn net_stretches(writes: [Change<Int, Int>], sorting: Sorting) -> List<Stretch> {
  written = writes.map(write => stretch_of(write, sorting))
  var net = List<Stretch>()
  for place in -far..=far {
    put = (written.last_where(write => write.first <= place <= write.last) else continue).put
    if put is none and edit net.last() is some(run) and run.put is none and run.last == place - 1 {
      run.last = place
    } else {
      net.push(Stretch { first: place, last: place, put })
    }
  }

  net
}

fn spellings_in(change: Change<Int, Int>) -> List<Int> {
  range = range_of(change)
  [range.start, range.end].filter_map(end => if end is :including(key) | :excluding(key) {
    key
  } else {
    none
  })
}

// Every savepoint is remembered, so that stale ones are tried too.
data Issued {
  savepoint: Savepoint<Int, Int>,
  writes: List<Change<Int, Int>>,
  forgotten: List<Int>,
  changes: List<Change<Int, Int>>,
  is_open: Bool,
}

type SmallRange = KeyRange<SmallKey>

fn widened(range: SmallRange) -> KeyRange<Int> { range_of_keys(range, key => Int(key)) }

// A scan that gives some pages, and then fails or gives one that's out of order.
type PageCount = Int where 0 <= it <= 2
data Fault { good_pages: PageCount, is_out_of_order: Bool }

// A rollback or a release says how many savepoints to count back from the newest.
type Step =
  | put(SmallKey)
  | delete(SmallKey)
  | delete_range(SmallRange)
  | forget(SmallKey)
  | savepoint
  | rollback(u8)
  | release(u8)
  | commit
  | apply_and_discard
  | discard
  | new_overlay
  | new_cursor(SmallRange)
  | advance_cursor
  | advance_with(Fault)

data Trial {
  edits: Overlay<Int, Int>,
  source: Store,
  paging: Paging,
  cursor: Cursor<Int, Int> = Cursor.new(),
  unvisited: KeyRange<Int> = KeyRange {},
  writes: List<Change<Int, Int>> = [],
  forgotten: List<Int> = [],  // Each spelling given for a forgotten key. A range may end at one.
  issued: List<Issued> = [],
  overlay_count: Int = 1,
  // If the cursor's last step failed and nothing has changed since, what its tries have asked for.
  given: List<KeyRange<Int>> = [],
  failed: KeyRange<Int>? = none,
  is_finished: Bool = false,  // The cursor has given none, and nothing has changed since.
}

fn Trial.new(sorting: Sorting, keys: [SmallKey], paging: Paging) -> Trial {
  source = Store { sorting }.after(keys.map(key => :put(key, -1 - key)))
  Trial { edits: numbered_overlay(0, sorting), source, paging }
}

// Each has a different id, and the second has none.
fn numbered_overlay(number: Int, sorting: Sorting) -> Overlay<Int, Int> {
  Overlay.new(ranks_lower(_, _, sorting), id: if number == 1 { none } else { -number })
}

fn Trial.run(edit self, steps: [Step]) {
  for value, step in steps {
    @take_step(step, value)
    @expect_agreement()
  }
}

fn Trial.take_step(edit self, step: Step, value: Int) {
  if @may_restart_cursor(step) { @forget_tries() }
  match step {
    :put(key) => {
      @edits.put(key, value)
      @writes.push(:put(key, value))
    }
    :delete(key) => {
      @edits.delete(key)
      @writes.push(:delete(key))
    }
    :delete_range(ends) => {
      range = widened(ends)
      @edits.delete_range(range)
      if not is_empty(range, @source.sorting) { @writes.push(:delete_range(range)) }
    }
    :forget(key) => {
      @edits.forget(key)
      for spelled in @writes.flat_map(spellings_in) + [key] {
        if rank(spelled, @source.sorting) == rank(key, @source.sorting) { @forgotten.push(spelled) }
      }

      @writes = without_key(@writes, key, @source.sorting)
    }
    :savepoint => {
      savepoint = @edits.savepoint()
      @issued.push(Issued {
        savepoint,
        writes: @writes,
        forgotten: @forgotten,
        changes: @edits.changes(),
        is_open: true,
      })
    }
    :rollback(back) => {
      at = @counting_back(back) else return
      if @issued[at].is_open {
        @edits.rollback(@issued[at].savepoint)
        expect @edits.changes() == @issued[at].changes
        @writes = @issued[at].writes
        @forgotten = @issued[at].forgotten
        @close_from(at + 1)
      } else {
        expect @edits.rollback(@issued[at].savepoint) fails StaleSavepoint {}
      }
    }
    :release(back) => {
      at = @counting_back(back) else return
      if @issued[at].is_open {
        @edits.release(@issued[at].savepoint)
        @close_from(at)
      } else {
        expect @edits.release(@issued[at].savepoint) fails StaleSavepoint {}
      }
    }
    :commit => {
      applied = @source.after(@edits.commit())
      expect applied == @source.after(@writes)
      @source = applied
      @end_transaction()
    }
    :apply_and_discard => {
      @source = @source.after(@edits.changes())
      @take_step(:discard, value)
    }
    :discard => {
      @edits.discard()
      @end_transaction()
    }
    :new_overlay => {
      @edits = numbered_overlay(@overlay_count, @source.sorting)
      @overlay_count += 1
      @end_transaction()
    }
    :new_cursor(ends) => {
      @unvisited = widened(ends)
      @cursor = Cursor.new(@unvisited)
    }
    :advance_cursor => @advance(none)
    :advance_with(fault) => @advance(fault)
  }
}

fn Trial.advance(edit self, fault: Fault?) {
  var asked = List<KeyRange<Int>>()
  entry = @cursor.next(@edits, range => {
    // It goes on from the scan that failed, and asks for no page that it has been given.
    if asked.is_empty() and @failed is some(failed) { expect range == failed }
    expect not @given.has(range)
    asked.push(range)
    expect not @is_finished or asked.size == 1
    if fault is some(due) and asked.size > due.good_pages {
      if due.is_out_of_order { return [(0, 0), (0, 0)] }
      fail SourceDown {}
    }

    @given.push(range)
    @source.scan(range, @paging)
  }) catch e {
    expect fault is some(due)
      and asked.size == due.good_pages + 1
      and due.is_out_of_order == (e is ScanOutOfOrder(_))
    @failed = asked.last()
    return
  }

  expect fault is not some(due) or asked.size <= due.good_pages
  expect entry == @source.after(@writes).rows_in(@unvisited).first()
  if entry is some((key, _)) { @unvisited.start = :excluding(key) }
  @forget_tries()
  @is_finished = entry is none
}

fn Trial.may_restart_cursor(self, step: Step) -> Bool {
  match step {
    :savepoint | :release(_) | :advance_cursor | :advance_with(_) => false
    :rollback(back) => @counting_back(back) is some(at) and @issued[at].is_open
    :delete_range(ends) => not is_empty(widened(ends), @source.sorting)
    :forget(key) => @writes.any(write => is_within(key, range_of(write), @source.sorting))
    else => true
  }
}

fn Trial.forget_tries(edit self) {
  @given.clear()
  @failed = none
  @is_finished = false
}

fn Trial.counting_back(self, back: u8) -> Int? {
  if @issued.is_empty() { none } else { @issued.size - 1 - Int(back) % @issued.size }
}

fn Trial.end_transaction(edit self) {
  @writes.clear()
  @forgotten.clear()
  @close_from(0)
}

fn Trial.close_from(edit self, first: Int) {
  for at in first..@issued.size { @issued[at].is_open = false }
}

fn Trial.expect_agreement(self) {
  outcome = @source.after(@writes)
  for key in 0..key_count {
    last = @writes.last_where(write => is_within(key, range_of(write), @source.sorting))
    expect outcome.get(key) == @edits.get(key, k => {
      expect last is none
      @source.get(k)
    })

    pending = @edits.pending_change(key)
    if last is some(:delete(_) | :delete_range(_)) {
      expect pending is some(:delete(spelled))
        and rank(spelled, @source.sorting) == rank(key, @source.sorting)
    } else {
      expect pending == last
    }
  }

  expect @entries_in(KeyRange {}) == outcome.rows
  expect @entries_in(@unvisited) == outcome.rows_in(@unvisited)
  for each in @issued { expect @edits.is_open(each.savepoint) == each.is_open }
  expect @edits.has_changes() == not @writes.is_empty()

  changes = @edits.changes()
  expect @source.after(changes) == outcome and @source.after(changes.reversed()) == outcome
  @expect_net_changes(changes)
}

// No row is read twice, and at most one page begins in each deleted range. With the scan that
// starts after that range, passing it takes at most two.
fn Trial.entries_in(self, range: KeyRange<Int>) -> List<(Int, Int)> {
  var pages = List<List<(Int, Int)>>()
  entries = @edits.entries(range, rest => {
    page = @source.scan(rest, @paging)
    pages.push(page)
    page
  })

  rows = pages.flat_map(page => page)
  expect Set.of(rows).size == rows.size
  for write in @writes {
    :delete_range(hidden) = write else continue
    expect pages.count(
      page => page.first() is some(row) and is_within(row.0, hidden, @source.sorting)
    ) <= 1
  }

  entries
}

fn Trial.expect_net_changes(self, changes: [Change<Int, Int>]) {
  sorting = @source.sorting
  expect changes.map(change => stretch_of(change, sorting)) == net_stretches(@writes, sorting)
  for change in changes {
    stretch = stretch_of(change, sorting)
    is_one_key = stretch.first == stretch.last and stretch.first % 2 == 0
    expect is_one_key == (change is not :delete_range(_))
    if change is :delete(key) {
      last = @writes.last_where(write => is_within(key, range_of(write), sorting))
      expect last is some(write) and spellings_in(write).first() == key
    }

    for key in spellings_in(change) {
      expect @writes.any(write => spellings_in(write).has(key)) or @forgotten.has(key)
    }
  }
}

test "an overlay agrees with the model" (
  sorting: Sorting,
  keys: List<SmallKey>,
  paging: Paging,
  steps: List<Step>,
) {
  Trial.new(sorting, keys, paging).run(steps)
}

// Generated steps seldom reach some states, so each of the tests below steers toward one.

fn random_trial(edit rng: random.Rng, keys: [SmallKey]) -> Trial {
  paging = Paging { size: 1 + rng.below(4), ignores_end: rng.below(2) == 0 }
  Trial.new(each(Sorting.all), keys, paging)
}

const most_keys: List<SmallKey> = [0, 1, 2, 3, 5, 6, 7, 8, 11]

// Savepoints only nest deeply if commits and discards are rare.
test "an overlay agrees with the model through long transactions" {
  var rng = random.new(u64(each(0..6)))
  var trial = random_trial(edit rng, [1, 2, 3, 6, 8, 11])
  trial.run(List.filled_by(150, _ => random_step(edit rng)))
  trial.run([:commit])
}

// Ranges only meet often if they're short, since a wide one soon covers all the others.
test "an overlay agrees with the model through long transactions with short ranges" {
  var rng = random.new(u64(each(0..10)))
  var trial = random_trial(edit rng, most_keys)
  for _ in 0..4 {
    trial.run(List.filled_by(40, _ => match rng.below(8) {
      0..=1 => :delete_range(random_short_range(edit rng))
      2 => :advance_with(random_fault(edit rng))
      else => random_step(edit rng)
    }))

    trial.run([:discard])
  }
}

// This often forgets a key that has a change, with savepoints open and a step to try again.
test "an overlay agrees with the model through long transactions that forget keys" {
  var rng = random.new(u64(each(0..10)))
  var trial = random_trial(edit rng, most_keys)
  for _ in 0..4 {
    trial.run([:delete_range(random_range(edit rng))])
    trial.run(List.filled_by(40, _ => match rng.below(8) {
      0..=1 => :forget(rng.below(key_count))
      2 => :delete_range(random_short_range(edit rng))
      3 => :advance_with(random_fault(edit rng))
      else => random_step(edit rng)
    }))

    trial.run([:discard])
  }
}

// Each transaction ends while the cursor may be partway through a page.
test "a cursor agrees with the model when each of its steps has a transaction of its own" (
  sorting: Sorting,
  keys: List<SmallKey>,
  paging: Paging,
  batches: List<(SmallKey, SmallKey)>,
) {
  ending = each(Step.commit, :apply_and_discard, :discard)
  var trial = Trial.new(sorting, keys, paging)
  for (put, deleted) in batches {
    trial.run([:put(put), :delete(deleted), :advance_cursor, ending])
  }
}

// Overlays are easiest to mix up when they've been through the same steps.
test "savepoints and a cursor agree with the model when each day has an overlay of its own" (
  sorting: Sorting,
  keys: List<SmallKey>,
  paging: Paging,
  days: List<(SmallKey, SmallKey)>,
) {
  var trial = Trial.new(sorting, keys, paging)
  for (put, deleted) in days {
    trial.run([:savepoint, :put(put), :delete(deleted), :rollback(1), :release(1)])
    trial.run([:advance_cursor, :commit, :new_overlay])
  }
}

// The cursor's steps fail in a run of deletions, and any step may come between two tries.
test "a cursor agrees with the model when its scans fail among deletions" (
  sorting: Sorting,
  paging: Paging,
  kept: List<SmallKey>,
  tries: List<(Fault, Step?)>,
) {
  keys = List<SmallKey>.filled_by(key_count, key => key)
  var trial = Trial.new(sorting, keys, paging)
  trial.run([:savepoint])
  trial.run(keys.filter(key => not kept.first_items(3).has(key)).map(key => :delete(key)))
  for (fault, between) in tries {
    trial.run([:advance_with(fault)])
    if between is some(step) { trial.run([step]) }
  }

  trial.run([:advance_cursor])
}

// The cursor is taken to its end before each step.
test "a cursor agrees with the model after it has given none" (
  sorting: Sorting,
  paging: Paging,
  deleted: List<SmallKey>,
  ends: SmallRange,
  steps: List<Step>,
) {
  var trial = Trial.new(sorting, List<SmallKey>.filled_by(key_count, key => key), paging)
  trial.run([:savepoint, :new_cursor(ends)])
  trial.run(deleted.map(key => :delete(key)))
  for step in steps {
    while not trial.is_finished { trial.advance(none) }
    trial.run([step, :advance_cursor])
  }
}

fn random_step(edit rng: random.Rng) -> Step {
  match rng.below(14) {
    0..=2 => :put(rng.below(key_count))
    3..=4 => :delete(rng.below(key_count))
    5..=7 => :savepoint
    8 => :rollback(u8(rng.below(6)))
    9 => :release(u8(rng.below(6)))
    10 => :new_cursor(random_range(edit rng))
    else => :advance_cursor
  }
}

fn random_fault(edit rng: random.Rng) -> Fault {
  Fault { good_pages: rng.below(2), is_out_of_order: rng.below(2) == 0 }
}

fn random_range(edit rng: random.Rng) -> SmallRange {
  start = random_bound(rng.below(2 * key_count), edit rng)
  KeyRange { start, end: random_bound(rng.below(2 * key_count), edit rng) }
}

fn random_short_range(edit rng: random.Rng) -> SmallRange {
  first = rng.below(key_count)
  start = random_bound(first, edit rng)
  KeyRange { start, end: random_bound(first + rng.below(7) - 3, edit rng) }
}

// Includes or excludes a number. If that isn't a key, the end is open.
fn random_bound(number: Int, edit rng: random.Rng) -> Bound<SmallKey> {
  is_included = rng.below(2) == 0
  key = SmallKey.of(number) else return :unbounded
  if is_included { :including(key) } else { :excluding(key) }
}
