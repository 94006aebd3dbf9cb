// The user's key comparison, and the questions that the package asks of it.

// `is_before` has to behave as `<` does. Two keys are the same key if neither is before the other.
pub data KeyOrder<K: Owned> { is_before: fn(K, K) -> Bool }

// Whether the comparison does behave as `<` does, which makes it a strict weak order.
pub spec fn KeyOrder.is_valid(self) -> Bool {
  (every a: K, b: K { not (@is_before(a, b) and @is_before(b, a)) })
    and every a: K, b: K, c: K { not @is_before(a, c) or @is_before(a, b) or @is_before(b, c) }
}

pub spec fn KeyOrder.is_same(self, a: K, b: K) -> Bool {
  not @is_before(a, b) and not @is_before(b, a)
}

// One end of a range of keys.
pub type Bound<K: Owned> = unbounded | including(K) | excluding(K)

pub data KeyRange<K: Owned> { start: Bound<K> = :unbounded, end: Bound<K> = :unbounded }

// Whether a key is late enough for a range that begins at `start`.
pub fn KeyOrder.has_reached(self, key: K, start: Bound<K>) -> Bool {
  // A later key has, an earlier one hasn't, and the start's own key has if it's included.
  claim if @is_valid() {
    result == match start {
      :unbounded => true
      :including(edge) | :excluding(edge) => if @is_same(key, edge) {
        start is :including(_)
      } else {
        @is_before(edge, key)
      }
    }
  }

  match start {
    :unbounded => true
    :including(first) => not @is_before(key, first)
    :excluding(skipped) => @is_before(skipped, key)
  }
}

// Whether a key is too late for a range that stops at `end`.
pub fn KeyOrder.has_passed(self, key: K, end: Bound<K>) -> Bool {
  // A later key is, an earlier one isn't, and the end's own key is if it's excluded.
  claim if @is_valid() {
    result == match end {
      :unbounded => false
      :including(edge) | :excluding(edge) => if @is_same(key, edge) {
        end is :excluding(_)
      } else {
        @is_before(edge, key)
      }
    }
  }

  match end {
    :unbounded => false
    :including(last) => @is_before(last, key)
    :excluding(skipped) => not @is_before(key, skipped)
  }
}

pub spec fn KeyOrder.is_within(self, key: K, range: KeyRange<K>) -> Bool {
  @has_reached(key, range.start) and not @has_passed(key, range.end)
}
