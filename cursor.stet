// Iteration, which merges the pending changes with the source in key order.
//
// The source is read a page at a time, through the caller's `scan`. Given a range, that returns the
// source's first entries in it, in key order: at least one if there are any, and otherwise as many
// as it likes. It may ignore the range's end.

part of overlay

// A position in a range of keys. It doesn't borrow the overlay, so that can be written to or rolled
// back between one entry and the next. It does hold a page of the source, so make a new cursor once
// a change set has been applied.
pub type Cursor<K: Owned + Copy, V: Owned + Copy> {
  rest: KeyRange<K>,  // The keys after the last one that was returned.
  ahead: ReadAhead<K, V> = ReadAhead {},
}

// The source's next entries, last first. If `is_complete`, the range has no others.
type ReadAhead<K: Owned, V: Owned> { entries: List<(K, V)> = [], is_complete: Bool = false }

// A scan returned a key that was before its range, or that wasn't after the key before it. Carrying
// on could show deleted entries, or repeat one page forever.
pub data ScanOutOfOrder {}

ScanOutOfOrder is Shown {
  fn text(self) -> Text {
    "the source's scan returned a key out of order, or before its range"
  }
}

pub fn Cursor.new(take range: KeyRange<K> = KeyRange {}) -> Cursor<K, V> { Cursor { rest: range } }

// Returns the next entry that the overlay shows now, or none if the range has no more. A call that
// fails doesn't move the cursor, so it can be tried again.
pub fn Cursor.next<K: Owned + Copy, V: Owned + Copy, E>(
  edit self,
  overlay: Overlay<K, V>,
  scan: fn(KeyRange<K>) -> List<(K, V)> fails E,
) -> (K, V)? fails E | ScanOutOfOrder {
  // These only go back into the cursor along with an entry, since a later rollback may bring back
  // the deleted keys that they skip.
  var rest = copy @rest, ahead = replace(edit @ahead, ReadAhead {})
  loop {
    if ahead.entries.is_empty() and not ahead.is_complete {
      ahead = ReadAhead.of(scan(rest), rest.start, overlay.order)
    }

    pending = overlay.pending.first_from(rest.start, overlay.order)
    next = try ahead.merge_next(pending, overlay.order)
    if overlay.order.has_passed(next.key(), rest.end) { return none }
    rest.start = :excluding(next.key())
    if take next is :put(key, value) {
      @rest = rest
      @ahead = ahead
      return (key, value)
    }
  }
}

fn ReadAhead.of(take page: List<(K, V)>, start: Bound<K>, order: KeyOrder<K>) -> ReadAhead<K, V> {
  if page.first() is some(first) and not order.has_reached(first.0, start) {
    fail ScanOutOfOrder {}
  }

  for at in 1..page.size {
    if not order.is_before(page[at - 1].0, page[at].0) { fail ScanOutOfOrder {} }
  }

  var entries = take page
  entries.reverse()
  ReadAhead { is_complete: entries.is_empty(), entries }
}

// Returns the earlier of the source's next entry and the next pending change. If they have the same
// key, the change wins and the entry is dropped.
fn ReadAhead.merge_next<K: Owned + Copy, V: Owned + Copy>(
  edit self,
  pending: read Change<K, V>?,
  order: KeyOrder<K>,
) -> Change<K, V>? {
  if pending is some(change) {
    stored = @entries.last() else return change
    if order.is_before(change.key(), stored.0) { return change }
    if not order.is_before(stored.0, change.key()) {
      _ = @entries.pop()
      return change
    }
  }

  (key, value) = try @entries.pop()
  :put(key, value)
}

// Returns all the entries in a range, in key order. To stop early, or to go through more than fits
// in memory, use a Cursor.
pub fn Overlay.entries<K: Owned + Copy, V: Owned + Copy, E>(
  self,
  take range: KeyRange<K> = KeyRange {},
  scan: fn(KeyRange<K>) -> List<(K, V)> fails E,
) -> List<(K, V)> fails E | ScanOutOfOrder {
  var cursor = Cursor<K, V>.new(range), entries = List<(K, V)>()
  while cursor.next(self, scan) is some(entry) { entries.push(entry) }
  entries
}
