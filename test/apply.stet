// Times README.md's loop that applies a change set, on a map with a million keys that it should
// leave alone.

import overlay { Bound, Change, KeyRange, Overlay, ascending }
import sorted { SortedMap }
import ../examples/sorted_map { apply }

type Source = SortedMap<Text, Int>

data WrongAnswer { part: Text }
data TooSlow { part: Text }

// Applies one change at a time, so that a slow loop fails after a second and not after minutes.
fn apply_in_time(edit source: Source, changes: [Change<Text, Int>], part: Str) {
  start = Clock.monotonic()
  for batch in changes.chunks(1) {
    apply(edit source, batch)
    if Clock.monotonic() - start > 1s { fail TooSlow { part } }
  }

  Console.print("{part}: {(Clock.monotonic() - start).ms()} ms")
}

fn rewrite_year(take source: Source) {
  part = "a year that's deleted and put again"
  var edits = Overlay<Text, Int>.new(ascending)
  edits.delete_range(KeyRange { start: :including("2025/"), end: :excluding("2026/") })
  for n in 100_000..110_000 {
    _ = source.put("2025/{n}", 1)
    edits.put("2025/{n}", 2)
  }

  changes = edits.commit()
  apply_in_time(edit source, changes, part)
  if changes.size != 20_001 or source.size != 1_010_000 or source.values().sum() != 1_020_000 {
    fail WrongAnswer { part }
  }
}

fn bounds_at(n: Int) -> List<Bound<Text>> { [:including("2026/{n}"), :excluding("2026/{n}")] }

// These ranges have every kind of end, with the other keys after them, around them or before them.
fn delete_small_ranges(take source: Source) {
  open: List<Bound<Text>> = [:unbounded]
  for (part, starts, ends) in [
    ("small ranges at the front", open + bounds_at(1_000_000), bounds_at(1_000_002)),
    ("small ranges in the middle", bounds_at(1_500_000), bounds_at(1_500_002)),
    ("small ranges at the back", bounds_at(1_999_997), bounds_at(1_999_999) + open),
  ] {
    var changes = List<Change<Text, Int>>()
    for start in starts {
      for end in ends {
        changes.grow_by(2000, :delete_range(KeyRange { start, end }))
      }
    }

    size_before = source.size
    apply_in_time(edit source, changes, part)
    if source.size != size_before - 3 { fail WrongAnswer { part } }
  }
}

fn main() {
  var source = Source.new()
  for n in 1_000_000..2_000_000 { _ = source.put("2026/{n}", 1) }
  delete_small_ranges(copy source)
  rewrite_year(source)
}
