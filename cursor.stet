// Iteration, which merges the pending changes with the source in key order.
//
// The source is read a page at a time, through the caller's `scan`. Given a range, that returns the
// source's first entries in it, in key order: at least one if there are any, and otherwise as many
// as it likes. It may ignore the range's end, and is never given an empty range.

part of overlay

// A position in a range of keys. It doesn't borrow the overlay, so that can be written to, rolled
// back or committed between one entry and the next. It holds a page of the source, which it reads
// again after a commit or a discard, or if it's given an overlay with another id. So apply the
// change set before the next step.
pub type Cursor<K: Owned + Copy, V: Owned + Copy> {
  rest: KeyRange<K>,  // The keys after the last one that was returned.
  ahead: ReadAhead<K, V> = ReadAhead {},
  bookmark: Bookmark<K>? = none,  // This is none unless the last step failed or gave none.
  // The overlay's id and its count of transactions, at the last step.
  overlay_id: Int? = none,
  transaction: Int = 0,
}
  claim if @bookmark is not none { @ahead.entries.is_empty() and not @ahead.is_complete }

// The source's next entries, last first. If `is_complete`, the range has no others.
type ReadAhead<K: Owned, V: Owned> { entries: List<(K, V)> = [], is_complete: Bool = false }

// How far a step had got when it failed or gave none. At that revision of the overlay, any keys
// between the cursor and there were deleted.
type Bookmark<K: Owned> { start: Bound<K>, revision: Int }

// A scan returned a key that was before its range, or that wasn't after the key before it. Carrying
// on could show deleted entries, or repeat one page forever.
pub data ScanOutOfOrder {}

ScanOutOfOrder is Shown {
  fn text(self) -> Text {
    "the source's scan returned a key out of order, or before its range"
  }
}

pub fn Cursor.new(take range: KeyRange<K> = KeyRange {}) -> Cursor<K, V> {
  claim identical(result.rest, old range)
  claim every source: Source<K, V>, order: KeyOrder<K> {
    result.ahead.is_at(result.rest, source, order)
  }

  Cursor { rest: range }
}

// Returns the next entry that the overlay shows now, or none if the range has no more. A call that
// fails or gives none doesn't move the cursor, so it can be tried again. That goes on from where it
// stopped, unless the overlay has changed since.
//
// A step goes through the source's entries and the changes in key order, until it meets one that
// isn't a deletion. It only scans when its page is used up, and gives none when it gets to the end
// of the range or both run out.
pub fn Cursor.next<K: Owned + Copy, V: Owned + Copy, E>(
  edit self,
  overlay: Overlay<K, V>,
  scan: fn(KeyRange<K>) -> List<(K, V)> fails E,
) -> (K, V)? fails E | ScanOutOfOrder {
  claim if succeeds and result is some(entry) {
    identical(@rest, KeyRange { start: :excluding(entry.0), end: old @rest.end })
  } else {
    identical(@rest, old @rest)
  }

  claim @overlay_id == overlay.id and @transaction == overlay.transaction

  // Whatever source the scan reads, this is the first entry left in the range after a commit.
  claim every source: Source<K, V> {
    if (old self).reads(source, overlay, scan) and succeeds {
      overlay.shows_first(result, old @rest, source)
    }
  }

  // It only fails if the scan does, and either way it can carry on.
  claim every source: Source<K, V> {
    if (old self).reads(source, overlay, scan) {
      @reads(source, overlay, scan) and not fails ScanOutOfOrder and (succeeds or can_fail(scan))
    }
  }

  // If the rest of its range is empty, it gives none, even with a scan that always fails.
  claim every source: Source<K, V> {
    if (old self).reads(source, overlay, scan) and overlay.order.is_empty(old @rest) {
      succeeds and result is none
    }
  }

  // It never holds more of the source than the scan's largest page.
  claim every limit: Size {
    if has_pages_within(scan, limit) and old @ahead.entries.size <= limit {
      @ahead.entries.size <= limit
    }
  }

  // It stops at the first key past the range's end, even if that one is deleted.
  claim before Overlay<K, V>.first_change_from(_, start) {
    (old self).may_look_from(start, overlay.order)
  }

  // So does a step that goes on after this one has failed or given none.
  claim if @bookmark is some(bookmark) { (old self).may_look_from(bookmark.start, overlay.order) }
  claim (@bookmark is none) == (succeeds and result is not none)

  // A step that gives none leaves no deletions for the next one to walk.
  claim if overlay.has_valid_order() and succeeds and result is none {
    @bookmark is some(bookmark)
      and bookmark.revision == overlay.revision
      and overlay.has_nothing_to_pass(KeyRange { start: bookmark.start, end: @rest.end })
  }

  // If the overlay hasn't changed, it never goes back over what the last step passed.
  claim before Overlay<K, V>.first_change_from(_, start) {
    if overlay.has_valid_order() { not (old self).has_walked_past(start, overlay) }
  }

  if not @is_in_transaction_of(overlay) { @start_afresh(overlay) }

  // These only go back into the cursor along with an entry, since a later rollback may bring back
  // the deleted keys that they skip.
  var rest = copy @rest, ahead = replace(edit @ahead, ReadAhead {})
  @resume_from_bookmark(edit rest, overlay)

  var has_skipped_deleted_range = false
  loop {
    invariant every source: Source<K, V> {
      if (old self).reads(source, overlay, scan) {
        ahead.is_at(rest, source, overlay.order)
          and overlay.skips_nothing(@rest, rest.start, source)
      }
    }

    change = overlay.first_change_from(rest.start)
    if ahead.needs_page()
        and not can_put_off_scan(rest.start, change, has_skipped_deleted_range, overlay.order) {
      if overlay.order.is_empty(rest) { break }
      ahead = @read_page(rest, overlay, scan)
    }

    next = ahead.merge_next(change, rest.end, overlay) else break
    match take next {
      :put(key, value) => {
        @rest.start = :excluding(key)
        @ahead = ahead
        return (key, value)
      }
      :delete(key) => rest.start = :excluding(key)
      :delete_range(deleted) => {
        rest.start = start_after(deleted, rest.end, overlay.order) else break
        has_skipped_deleted_range = true
      }
    }
  }

  @leave_bookmark(rest.start, overlay)
  none
}

// Whether the last step was in an overlay's current transaction, so the source is still the same.
inline fn Cursor.is_in_transaction_of(self, overlay: Overlay<K, V>) -> Bool {
  @overlay_id == overlay.id and @transaction == overlay.transaction
}

// Keeps the cursor's position, and drops all that it learned in another transaction.
inline fn Cursor.start_afresh(edit self, overlay: Overlay<K, V>) {
  @ahead = ReadAhead {}
  @bookmark = none
  @overlay_id = overlay.id
  @transaction = overlay.transaction
}

// Uses up any bookmark. `rest` only moves up to it if the overlay hasn't changed since it was left.
inline fn Cursor.resume_from_bookmark(edit self, edit rest: KeyRange<K>, overlay: Overlay<K, V>) {
  if @bookmark is some(bookmark) {
    if bookmark.revision == overlay.revision { rest.start = bookmark.start }
    @bookmark = none
  }
}

inline fn Cursor.leave_bookmark(edit self, take start: Bound<K>, overlay: Overlay<K, V>) {
  proved require @ahead.needs_page()

  @bookmark = Bookmark { start, revision: overlay.revision }
}

// Scans a range. If that fails or the page is refused, a bookmark stays at the range's start.
inline fn Cursor.read_page<K: Owned + Copy, V: Owned + Copy, E>(
  edit self,
  range: KeyRange<K>,
  overlay: Overlay<K, V>,
  scan: fn(KeyRange<K>) -> List<(K, V)> fails E,
) -> ReadAhead<K, V> fails E | ScanOutOfOrder {
  proved require @ahead.needs_page()

  @leave_bookmark(range.start, overlay)
  ahead = ReadAhead.of(scan(range), range.start, overlay.order)
  @bookmark = none
  ahead
}

// Whether a step that has got to `start` takes the next change without scanning first. That's safe
// if the change covers `start`, since no entry of the source can then come before it. A step only
// does it for a deleted range, or once it has skipped one, as at a put that split it. So it doesn't
// read through deleted ranges, but does scan if it merely begins at a written key.
inline fn can_put_off_scan<K: Owned, V: Owned>(
  start: Bound<K>,
  next: read Change<K, V>?,
  has_skipped_deleted_range: Bool,
  order: KeyOrder<K>,
) -> Bool {
  next is some(change)
    and (has_skipped_deleted_range or change is :delete_range(_))
    and not change.starts_after(start.as_start(), order)
}

// Returns where the keys between a deleted range and `end` start, or none if there aren't any. A
// step then stops in front of the range, so that it never goes on to the changes past `end`.
inline fn start_after<K: Owned + Copy>(
  deleted: KeyRange<K>,
  end: Bound<K>,
  order: KeyOrder<K>,
) -> Bound<K>? {
  start = try deleted.end.opposite()
  if order.is_empty_between(start, end) { none } else { start }
}

inline fn Overlay.first_change_from(self, start: Bound<K>) -> read Change<K, V>? {
  from self
  claim if @has_valid_order() { @is_first_change(result, start) } by {
    tree.finds_each(@pending, @order)
  }

  @pending.first_from(start.as_start(), @order)
}

// Whether the page is used up, and the source may have more.
inline fn ReadAhead.needs_page(self) -> Bool { @entries.is_empty() and not @is_complete }

fn ReadAhead.of(take page: List<(K, V)>, start: Bound<K>, order: KeyOrder<K>) -> ReadAhead<K, V> {
  claim every source: Source<K, V>, range: KeyRange<K> {
    if order.is_valid()
        and identical(range.start, start)
        and source.has_page(old page, range, order) {
      succeeds and result.is_at(range, source, order)
    }
  }

  claim if succeeds { result.is_complete or not result.entries.is_empty() }
  claim if succeeds { result.entries.size == (old page).size }

  // A page is refused if any of its keys is before the start, or any two are out of order.
  claim if order.is_valid() {
    succeeds
      == (is_rising(old page, order)
        and every entry in old page { order.has_reached(entry.0, start) })
  }

  if page.first() is some(first) and not order.has_reached(first.0, start) {
    fail ScanOutOfOrder {}
  }

  for at in 1..page.size {
    invariant if order.is_valid() and at <= page.size { is_rising(page[..at], order) }

    if not order.is_before(page[at - 1].0, page[at].0) { fail ScanOutOfOrder {} }
  }

  var entries = take page
  entries.reverse()
  ReadAhead { is_complete: entries.is_empty(), entries }
}

// Returns the earlier of the source's next entry and the next pending change, or none if that's a
// key past `end`. A change wins over the entries that it covers, which are dropped. Its value may
// be large, so it's only copied if it's returned.
inline fn ReadAhead.merge_next<K: Owned + Copy, V: Owned + Copy>(
  edit self,
  pending: read Change<K, V>?,
  end: Bound<K>,
  overlay: Overlay<K, V>,
) -> Change<K, V>? {
  claim @entries.size <= old @entries.size
  claim if result is some(:put(key, _) | :delete(key)) { not overlay.order.has_passed(key, end) }
  claim every source: Source<K, V>, rest: KeyRange<K> {
    if identical(rest.end, end) and (old self).can_merge(pending, rest, source, overlay) {
      match result {
        some(next) => overlay.merges_first(next, rest, source)
          and if next.end().opposite() is some(start) {
            @is_at(KeyRange { start, end: rest.end }, source, overlay.order)
          }
        none => overlay.shows_first(none, rest, source)
      }
    }
  }

  // If a step ends here, it has passed all the deletions that it can.
  claim every start: Bound<K> {
    if overlay.has_valid_order()
        and overlay.is_first_change(pending, start)
        and (result is none
          or (result is some(:delete_range(range))
            and not overlay.order.is_lower(range.end.as_end(), end.as_end()))) {
      overlay.has_nothing_to_pass(KeyRange { start, end })
    }
  }

  order = overlay.order
  if pending is some(change)
      and not (@entries.last() is some(first) and change.starts_after(:below(first.0), order)) {
    if change is :put(key, _) | :delete(key) and order.has_passed(key, end) { return none }
    while @entries.last() is some(stored) and change.ends_after(:below(stored.0), order) {
      invariant identical(@entries, (old @entries)[..@entries.size])
      invariant every at in @entries.size..old @entries.size {
        order.is_lower(:below((old @entries)[at].0), change.high())
      }

      _ = @entries.pop()
    }

    return change
  }

  (key, value) = try @entries.pop()
  if order.has_passed(key, end) { none } else { :put(key, value) }
}

// Returns all the entries in a range, in key order. To stop early, or to go through more than fits
// in memory, use a Cursor.
pub fn Overlay.entries<K: Owned + Copy, V: Owned + Copy, E>(
  self,
  take range: KeyRange<K> = KeyRange {},
  scan: fn(KeyRange<K>) -> List<(K, V)> fails E,
) -> List<(K, V)> fails E | ScanOutOfOrder {
  // Whatever source the scan reads, these are its entries in the range after a commit.
  claim every source: Source<K, V> {
    if source.is_read_by(scan, @order) and succeeds {
      is_rising(result, @order) and every entry: (K, V) {
        holds(result, entry) == (@shows(entry, source) and @order.is_within(entry.0, old range))
      }
    }
  }

  // It only fails if the scan does.
  claim every source: Source<K, V> {
    if source.is_read_by(scan, @order) { not fails ScanOutOfOrder and (succeeds or can_fail(scan)) }
  }

  var cursor = Cursor<K, V>.new(range), entries = List<(K, V)>()
  while cursor.next(self, scan) is some(entry) {
    invariant identical(cursor.rest, KeyRange {
      start: if entries.last() is some(last) { :excluding(last.0) } else { (old range).start },
      end: (old range).end,
    })

    invariant every source: Source<K, V> {
      if source.is_read_by(scan, @order) { cursor.reads(source, self, scan) }
    }

    // Nothing has been left out so far.
    invariant every source: Source<K, V> {
      if source.is_read_by(scan, @order) { @shows_up_to_last(entries, old range, source) }
    }

    prove every source: Source<K, V> {
      if source.is_read_by(scan, @order) { @shows_up_to_last(entries + [entry], old range, source) }
    } by {
      one_more_is_shown(self, entries, entry, old range, source)
    }

    entries.push(entry)
  }

  entries
}

// The claims above are written in terms of these definitions, which are never compiled.

// All that a source holds.
internal spec data Source<K: Owned, V: Owned> { entries: List<(K, V)> }

internal spec fn Cursor.unvisited(self) -> KeyRange<K> { @rest }

spec fn holds<K: Owned, V: Owned>(entries: [(K, V)], entry: (K, V)) -> Bool {
  any each in entries { identical(each, entry) }
}

// Whether these are the source's first entries from a range's start, with no gaps.
spec fn Source.begins_with(
  self,
  first: [(K, V)],
  is_complete: Bool,
  range: KeyRange<K>,
  order: KeyOrder<K>,
) -> Bool {
  (every entry in first {
    holds(@entries, entry) and order.has_reached(entry.0, range.start)
  })
    and every entry in @entries {
      if order.is_within(entry.0, range) and not holds(first, entry) {
        not is_complete and every each in first { order.is_before(each.0, entry.0) }
      }
    }
}

// Whether a page is one that a scan may return for a range.
internal spec fn Source.has_page(
  self,
  page: [(K, V)],
  range: KeyRange<K>,
  order: KeyOrder<K>,
) -> Bool {
  @begins_with(page, page.is_empty(), range, order) and is_rising(page, order)
}

// Whether the keys only rise, so that none is there twice.
internal spec fn is_rising<K: Owned, V: Owned>(entries: [(K, V)], order: KeyOrder<K>) -> Bool {
  every later in 0..entries.size {
    every earlier in 0..later { order.is_before(entries[earlier].0, entries[later].0) }
  }
}

spec fn ReadAhead.is_at(self, rest: KeyRange<K>, source: Source<K, V>, order: KeyOrder<K>) -> Bool {
  source.begins_with(@entries, @is_complete, rest, order) and every later in 0..@entries.size {
    every earlier in 0..later { order.is_before(@entries[later].0, @entries[earlier].0) }
  }
}

// Whether the comparison is valid, the source is in its order, and each page that the scan returns
// is one of the source's.
spec fn Source.is_read_by<K: Owned, V: Owned, E>(
  self,
  scan: fn(KeyRange<K>) -> List<(K, V)> fails E,
  order: KeyOrder<K>,
) -> Bool {
  order.is_valid() and is_rising(@entries, order) and every range: KeyRange<K> {
    if scan(range) returns page { @has_page(page, range, order) }
  }
}

// Whether a start is the cursor's, its bookmark's, just after a key that isn't past its end, or
// after a deleted range with some of the cursor's range still to come.
spec fn Cursor.may_look_from(self, start: Bound<K>, order: KeyOrder<K>) -> Bool {
  identical(start, @rest.start)
    or (@bookmark is some(bookmark) and identical(start, bookmark.start))
    or (start is :excluding(key) and not order.has_passed(key, @rest.end))
    or not order.is_empty(KeyRange { start, end: @rest.end })
}

// Whether the last step got beyond a start without finding an entry, in the overlay as it is now.
spec fn Cursor.has_walked_past(self, start: Bound<K>, overlay: Overlay<K, V>) -> Bool {
  @is_in_transaction_of(overlay)
    and @bookmark is some(bookmark)
    and bookmark.revision == overlay.revision
    and overlay.order.is_lower(start.as_start(), bookmark.start.as_start())
}

// Whether the only change to a range's keys, if there's any, is a deleted range that reaches its
// end.
spec fn Overlay.has_nothing_to_pass(self, range: KeyRange<K>) -> Bool {
  opaque

  every key: K {
    if @order.is_within(key, range) and @entry_at(:below(key)) is some(change) {
      change is :delete_range(_) and not @order.is_lower(change.high(), range.end.as_end())
    }
  }
}

// Whether the cursor's page is the source's, and going on from its bookmark would miss nothing.
internal spec fn Cursor.is_in_step(self, source: Source<K, V>, overlay: Overlay<K, V>) -> Bool {
  @ahead.is_at(@rest, source, overlay.order)
    and (@bookmark is not some(bookmark)
      or bookmark.revision < overlay.revision
      or (bookmark.revision == overlay.revision
        and overlay.skips_nothing(@rest, bookmark.start, source)))
}

// Whether the comparison is valid, and the scan reads this source. What the cursor has learned has
// to come from it too, unless that's from another transaction.
spec fn Cursor.reads<K: Owned + Copy, V: Owned + Copy, E>(
  self,
  source: Source<K, V>,
  overlay: Overlay<K, V>,
  scan: fn(KeyRange<K>) -> List<(K, V)> fails E,
) -> Bool {
  overlay.has_valid_order()
    and (not @is_in_transaction_of(overlay) or @is_in_step(source, overlay))
    and every range: KeyRange<K> {
      if scan(range) returns page { source.has_page(page, range, overlay.order) }
    }
}

spec fn can_fail<K: Owned, V: Owned, E>(scan: fn(KeyRange<K>) -> List<(K, V)> fails E) -> Bool {
  not every range: KeyRange<K> { scan(range) succeeds }
}

spec fn has_pages_within<K: Owned, V: Owned, E>(
  scan: fn(KeyRange<K>) -> List<(K, V)> fails E,
  limit: Size,
) -> Bool {
  every range: KeyRange<K> {
    if scan(range) returns page { page.size <= limit }
  }
}

// Whether the source would hold an entry after a commit.
spec fn Overlay.shows(self, entry: (K, V), source: Source<K, V>) -> Bool {
  change = @change_of(entry.0) else return holds(source.entries, entry)
  change is :put(key, value) and identical(key, entry.0) and identical(value, entry.1)
}

// Whether `found` is the first such entry in a range, or is none because there aren't any.
internal spec fn Overlay.shows_first(
  self,
  found: (K, V)?,
  range: KeyRange<K>,
  source: Source<K, V>,
) -> Bool {
  (found is not some(first) or (@shows(first, source) and @order.is_within(first.0, range)))
    and every entry: (K, V) {
      if @shows(entry, source) and @order.is_within(entry.0, range) {
        found is some(earliest) and not @order.is_before(entry.0, earliest.0)
      }
    }
}

// Whether `found` is the first change that reaches past a start, or is none because none does.
spec fn Overlay.is_first_change(self, found: Change<K, V>?, start: Bound<K>) -> Bool {
  (found is not some(first) or @order.is_lower(start.as_start(), first.high()))
    and (found is not some(first) or @order.is_lower(first.low(), first.high()))
    and every key: K {
      if @order.has_reached(key, start) {
        if found is some(first) and not @order.is_lower(:below(key), first.low()) {
          if @order.is_lower(:below(key), first.high()) { identical(@entry_at(:below(key)), found) }
        } else {
          @entry_at(:below(key)) is none
        }
      }
    }
}

// Whether enough of the source has been read to tell what comes next. That takes none of it if the
// next change leaves no gap.
spec fn ReadAhead.can_merge<K: Owned + Copy, V: Owned + Copy>(
  self,
  pending: Change<K, V>?,
  rest: KeyRange<K>,
  source: Source<K, V>,
  overlay: Overlay<K, V>,
) -> Bool {
  overlay.has_valid_order()
    and @is_at(rest, source, overlay.order)
    and overlay.is_first_change(pending, rest.start)
    and (@is_complete
      or not @entries.is_empty()
      or (pending is some(change)
        and not overlay.order.is_lower(rest.start.as_start(), change.low())))
}

// Whether a change is the first entry from a range's start, or a deletion that comes before it.
spec fn Overlay.merges_first(
  self,
  next: Change<K, V>,
  range: KeyRange<K>,
  source: Source<K, V>,
) -> Bool {
  @order.is_lower(range.start.as_start(), next.high())
    and (next is not :put(key, value) or @shows((key, value), source))
    and every entry: (K, V) {
      if @shows(entry, source) and @order.is_within(entry.0, range) {
        if next is :put(_, _) {
          not @order.is_lower(:below(entry.0), next.low())
        } else {
          not @order.is_lower(:below(entry.0), next.high())
        }
      }
    }
}

// Whether moving a range's start forward to `start` leaves it with the same entries.
spec fn Overlay.skips_nothing(
  self,
  range: KeyRange<K>,
  start: Bound<K>,
  source: Source<K, V>,
) -> Bool {
  not @order.is_lower(start.as_start(), range.start.as_start()) and every entry: (K, V) {
    if @shows(entry, source) and @order.is_within(entry.0, range) {
      @order.has_reached(entry.0, start)
    }
  }
}

// Whether these are all the entries that a range shows, as far as the last of them.
spec fn Overlay.shows_up_to_last(
  self,
  entries: [(K, V)],
  range: KeyRange<K>,
  source: Source<K, V>,
) -> Bool {
  is_rising(entries, @order) and every entry: (K, V) {
    holds(entries, entry)
      == (@shows(entry, source)
        and @order.is_within(entry.0, range)
        and entries.last() is some(last)
        and not @order.is_before(last.0, entry.0))
  }
}

// A key is shown with at most one spelling and value.
proof fn ties_show_alike<K: Owned + Copy, V: Owned + Copy>(
  overlay: Overlay<K, V>,
  a: (K, V),
  b: (K, V),
  source: Source<K, V>,
) {
  require overlay.has_valid_order(), is_rising(source.entries, overlay.order)
  require overlay.shows(a, source), overlay.shows(b, source), overlay.order.is_same(a.0, b.0)
  claim identical(a, b)

  tree.ties_find_alike(overlay.pending, a.0, b.0, overlay.order)
}

// Adding the first entry after the last one still leaves nothing out.
proof fn one_more_is_shown<K: Owned + Copy, V: Owned + Copy>(
  overlay: Overlay<K, V>,
  entries: [(K, V)],
  next: (K, V),
  range: KeyRange<K>,
  source: Source<K, V>,
) {
  require overlay.has_valid_order(), is_rising(source.entries, overlay.order)
  require overlay.shows_up_to_last(entries, range, source)
  require overlay.shows_first(
    next,
    KeyRange {
      start: if entries.last() is some(last) { :excluding(last.0) } else { range.start },
      end: range.end,
    },
    source,
  )
  claim overlay.shows_up_to_last(entries + [next], range, source)

  prove every entry: (K, V) {
    if overlay.shows(entry, source) and overlay.order.is_same(entry.0, next.0) {
      identical(entry, next)
    }
  } by {
    ties_show_alike(overlay, entry, next, source)
  }

  prove every entry: (K, V) {
    holds(entries + [next], entry) == (holds(entries, entry) or identical(entry, next))
  }

  prove if entries.last() is some(last) {
    holds(entries, last) and overlay.order.is_before(last.0, next.0)
  }

  prove overlay.order.is_within(next.0, range)
  prove is_rising(entries + [next], overlay.order)
}
