import overlay { Bound, Change, Cursor, KeyRange, Overlay }
import sorted { Iter, SortedMap }

fn entries_from(source: SortedMap<Text, Int>, start: Bound<Text>) -> Iter<Text, Int> {
  match start {
    :unbounded => source.iter()
    :including(key) => source.iter().at_least(key)
    :excluding(key) => source.iter().greater_than(key)
  }
}

// Returns the source's first entries in a range, in key order.
pub fn scan(source: SortedMap<Text, Int>, range: KeyRange<Text>) -> List<(Text, Int)> {
  var page = List<(Text, Int)>()
  for entry in entries_from(source, range.start) {
    page.push((entry.key, entry.value))
    if page.size == 100 { break }
  }

  page
}

fn keys_in(source: SortedMap<Text, Int>, range: KeyRange<Text>) -> List<Text> {
  rest = entries_from(source, range.start)
  entries = match range.end {
    :unbounded => rest
    :including(key) => rest.at_most(key)
    :excluding(key) => rest.less_than(key)
  }

  entries.map((key, _) => key)
}

// Puts can split a deleted range into thousands, so each one visits only its own keys.
pub fn apply(edit source: SortedMap<Text, Int>, changes: [Change<Text, Int>]) {
  for change in changes {
    match change {
      :put(key, value) => _ = source.put(key, value)
      :delete(key) => _ = source.remove(key)
      :delete_range(range) => for key in keys_in(source, range) { _ = source.remove(key) }
    }
  }
}

// Takes the first entry off the queue that's in a range of keys. Deleting from that range's start
// keeps all that has been taken as one change, which the next cursor passes in one step.
pub fn take_first(
  edit edits: Overlay<Text, Int>,
  source: SortedMap<Text, Int>,
  queue: KeyRange<Text>,
) -> (Text, Int)? {
  entry = try Cursor<Text, Int>.new(queue).next(edits, range => scan(source, range))
  edits.delete_range(KeyRange { start: queue.start, end: :including(entry.0) })
  entry
}
