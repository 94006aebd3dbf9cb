import overlay { Bound, Change, Cursor, KeyRange, Overlay, ascending }
import sorted { Iter, SortedMap }

fn entries_from(settings: SortedMap<Text, Int>, start: Bound<Text>) -> Iter<Text, Int> {
  match start {
    :unbounded => settings.iter()
    :including(key) => settings.iter().at_least(key)
    :excluding(key) => settings.iter().greater_than(key)
  }
}

// Returns the source's first entries in a range, in key order.
pub fn scan(settings: SortedMap<Text, Int>, range: KeyRange<Text>) -> List<(Text, Int)> {
  var page = List<(Text, Int)>()
  for entry in entries_from(settings, range.start) {
    page.push((entry.key, entry.value))
    if page.size == 100 { break }
  }

  page
}

fn keys_in(settings: SortedMap<Text, Int>, range: KeyRange<Text>) -> List<Text> {
  rest = entries_from(settings, range.start)
  entries = match range.end {
    :unbounded => rest
    :including(key) => rest.at_most(key)
    :excluding(key) => rest.less_than(key)
  }

  entries.map((key, _) => key)
}

// Puts can split a deleted range into thousands, so each one visits only its own keys.
pub fn apply(edit settings: SortedMap<Text, Int>, changes: [Change<Text, Int>]) {
  for change in changes {
    match change {
      :put(key, value) => _ = settings.put(key, value)
      :delete(key) => _ = settings.remove(key)
      :delete_range(range) => for key in keys_in(settings, range) { _ = settings.remove(key) }
    }
  }
}

test "settings only change when the edits are applied" {
  var settings = SortedMap<Text, Int>.new()
  _ = settings.put("font.size", 18)
  _ = settings.put("font.weight", 700)
  _ = settings.put("volume", 5)
  _ = settings.put("zoom", 100)

  times_opened = 1  // Count up each time that the dialog opens, so that no id is used twice.
  var edits = Overlay<Text, Int>.new(ascending, id: times_opened)
  edits.put("bass", 2)
  edits.delete("zoom")

  // Reset the font section, whose keys begin with "font.". The character after "." is "/".
  edits.delete_range(KeyRange { start: :including("font."), end: :excluding("font/") })

  // The arrow beside a field drops the edits to that field alone.
  edits.forget("font.size")

  before_preview = edits.savepoint()
  edits.put("volume", 11)
  expect edits.get("volume", key => settings.get(key)) == 11
  edits.rollback(before_preview)
  edits.release(before_preview)

  expect edits.entries(range => scan(settings, range))
    == [("bass", 2), ("font.size", 18), ("volume", 5)]
  expect settings.keys() == ["font.size", "font.weight", "volume", "zoom"]

  apply(edit settings, edits.commit())
  expect settings.keys() == ["bass", "font.size", "volume"]
}

// Takes the first entry off the queue that's in a range of keys. Deleting from that range's start
// keeps all that has been taken as one change, which the next cursor passes in one step.
fn take_first(
  edit edits: Overlay<Text, Int>,
  source: SortedMap<Text, Int>,
  queue: KeyRange<Text>,
) -> (Text, Int)? {
  entry = try Cursor<Text, Int>.new(queue).next(edits, range => scan(source, range))
  edits.delete_range(KeyRange { start: queue.start, end: :including(entry.0) })
  entry
}

test "entries come off the front of a queue, and other keys stay" {
  var source = SortedMap<Text, Int>.new(), edits = Overlay<Text, Int>.new(ascending, id: 2)
  for n, key in ["account/ann", "job/1", "job/2", "zoom"] { _ = source.put(key, n + 1) }

  jobs = KeyRange<Text> { start: :including("job/"), end: :excluding("job0") }
  expect take_first(edit edits, source, jobs) == ("job/1", 2)
  expect take_first(edit edits, source, jobs) == ("job/2", 3)
  expect take_first(edit edits, source, jobs) is none
  expect edits.entries(range => scan(source, range)) == [("account/ann", 1), ("zoom", 4)]
  expect edits.commit() == [:delete_range(KeyRange { ..jobs, end: :including("job/2") })]
}
