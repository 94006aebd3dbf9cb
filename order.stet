// The user's key comparison, and the questions that the package asks of it.

// `is_before` has to behave as `<` does. Two keys are the same key if neither is before the other.
pub data KeyOrder<K: Owned> { is_before: fn(K, K) -> Bool }

// Whether the comparison does behave as `<` does, which makes it a strict weak order.
pub spec fn KeyOrder.is_valid(self) -> Bool {
  (every a: K, b: K { not (@is_before(a, b) and @is_before(b, a)) })
    and every a: K, b: K, c: K { not @is_before(a, c) or @is_before(a, b) or @is_before(b, c) }
}

pub spec fn KeyOrder.is_same(self, a: K, b: K) -> Bool {
  not @is_before(a, b) and not @is_before(b, a)
}

// One end of a range of keys.
pub type Bound<K: Owned> = unbounded | including(K) | excluding(K)

pub data KeyRange<K: Owned> { start: Bound<K> = :unbounded, end: Bound<K> = :unbounded }

// Whether a key is late enough for a range that begins at `start`.
pub fn KeyOrder.has_reached(self, key: K, start: Bound<K>) -> Bool {
  // A later key has, an earlier one hasn't, and the start's own key has if it's included.
  claim if @is_valid() {
    result == match start {
      :unbounded => true
      :including(edge) | :excluding(edge) => if @is_same(key, edge) {
        start is :including(_)
      } else {
        @is_before(edge, key)
      }
    }
  }

  match start {
    :unbounded => true
    :including(first) => not @is_before(key, first)
    :excluding(skipped) => @is_before(skipped, key)
  }
}

// Whether a key is too late for a range that stops at `end`.
pub fn KeyOrder.has_passed(self, key: K, end: Bound<K>) -> Bool {
  // A later key is, an earlier one isn't, and the end's own key is if it's excluded.
  claim if @is_valid() {
    result == match end {
      :unbounded => false
      :including(edge) | :excluding(edge) => if @is_same(key, edge) {
        end is :excluding(_)
      } else {
        @is_before(edge, key)
      }
    }
  }

  match end {
    :unbounded => false
    :including(last) => @is_before(last, key)
    :excluding(skipped) => not @is_before(key, skipped)
  }
}

pub spec fn KeyOrder.is_within(self, key: K, range: KeyRange<K>) -> Bool {
  @has_reached(key, range.start) and not @has_passed(key, range.end)
}

// A place between keys, where a range can begin or end. Only the comparison orders these, so the
// cut above 4 is lower than the one below 5, though no whole number is between them.
pub type Cut<K: Owned> = bottom | below(read K) | above(read K) | top

internal fn Bound.as_start(self) -> Cut<K> {
  match self {
    :unbounded => :bottom
    :including(key) => :below(key)
    :excluding(key) => :above(key)
  }
}

internal fn Bound.as_end(self) -> Cut<K> {
  match self {
    :unbounded => :top
    :including(key) => :above(key)
    :excluding(key) => :below(key)
  }
}

// Returns the bound that has just the keys that this one leaves out, or none if it's open. So an
// end becomes the start of what's after it, and a start becomes the end of what's before it.
internal fn Bound.opposite<K: Owned + Copy>(self) -> Bound<K>? {
  match self {
    :unbounded => none
    :including(key) => :excluding(key)
    :excluding(key) => :including(key)
  }
}

// Searches are faster with the usual cases first.
pub inline fn KeyOrder.is_lower(self, a: Cut<K>, b: Cut<K>) -> Bool {
  match (a, b) {
    (:below(first), :above(second)) => not @is_before(second, first)
    (:below(first) | :above(first), :below(second) | :above(second)) => @is_before(first, second)
    (:top, _) | (_, :bottom) => false
    (:bottom, _) | (_, :top) => true
  }
}

pub fn KeyOrder.is_empty(self, range: KeyRange<K>) -> Bool {
  // Its start is after its end, or its ends are the same key and either is excluded.
  claim if @is_valid() {
    result == match (range.start, range.end) {
      (:unbounded, _) | (_, :unbounded) => false
      (:including(first) | :excluding(first), :including(last) | :excluding(last)) => @is_before(
        last, first,
      ) or (@is_same(first, last) and (range.start is :excluding(_) or range.end is :excluding(_)))
    }
  }

  @is_empty_between(range.start, range.end)
}

// Asks the same of two ends that aren't in one range, which saves copying their keys.
pub inline fn KeyOrder.is_empty_between(self, start: Bound<K>, end: Bound<K>) -> Bool {
  not @is_lower(start.as_start(), end.as_end())
}
