// The user's key comparison, and the questions that the package asks of it.

// `is_before` has to behave as `<` does. Two keys are the same key if neither is before the other.
pub data KeyOrder<K: Owned> { is_before: fn(K, K) -> Bool }

pub fn KeyOrder.is_same(self, a: K, b: K) -> Bool { not @is_before(a, b) and not @is_before(b, a) }
