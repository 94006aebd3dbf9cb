// The source that the tests read. It isn't in a .tests file, since test/scale.stet reads it too.

import overlay { KeyRange }

pub data SourceDown {}

// Has the keys from `first` to `last`, `gap` apart, each with ten times its key as its value. They
// are computed, so a source of any size takes no memory.
pub data Source {
  first: Int = 1,
  last: Int = 9,
  gap: Int = 1,
  page_size: Int = 2,
  fails_every: Int? = none,  // With 3, the third scan fails, then the sixth, and so on.
  scans: Int = 0,            // This counts those that failed too.
}

pub fn Source.lookup(self, key: Int) -> Int? {
  if @first <= key <= @last and (key - @first) % @gap == 0 { 10 * key } else { none }
}

// Returns a page from the range's start. It ignores the range's end, as a scan may.
pub fn Source.scan(edit self, range: KeyRange<Int>) -> List<(Int, Int)> {
  @scan_with(range, key => 10 * key)
}

// Scans the same keys, for a test that needs other values.
pub fn Source.scan_with<V: Owned>(
  edit self,
  range: KeyRange<Int>,
  value_of: fn(Int) -> V,
) -> List<(Int, V)> {
  @scans += 1
  if @fails_every is some(period) and @scans % period == 0 { fail SourceDown {} }

  lowest = match range.start {
    :unbounded => @first
    :including(key) => max(key, @first)
    :excluding(key) => max(key + 1, @first)
  }

  start = @first + (lowest - @first).round_up(@gap)
  size = ((@last - start).floor_div(@gap) + 1).clamp(0, @page_size)
  List.filled_by(size, n => (start + n * @gap, value_of(start + n * @gap)))
}
