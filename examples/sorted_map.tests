// Callers copy these functions from README.md, so they're tested as the package is.

import overlay { ascending }
import ../tests/writes { Write, overlay_after, range_of_keys }

test "a section of the settings is reset, apart from a key that's forgotten" {
  var settings = SortedMap<Text, Int>.new()
  _ = settings.put("font.size", 18)
  _ = settings.put("font.weight", 700)
  _ = settings.put("volume", 5)
  _ = settings.put("zoom", 100)

  times_opened = 1  // Count up each time that the dialog opens, so that no id is used twice.
  var edits = Overlay<Text, Int>.new(ascending, id: times_opened)
  edits.put("bass", 2)
  edits.delete("zoom")

  // Reset the font section, whose keys begin with "font.". The character after "." is "/".
  edits.delete_range(KeyRange { start: :including("font."), end: :excluding("font/") })

  // The arrow beside a field drops the edits to that field alone.
  edits.forget("font.size")

  before_preview = edits.savepoint()
  edits.put("volume", 11)
  expect edits.get("volume", key => settings.get(key)) == 11
  edits.rollback(before_preview)
  edits.release(before_preview)

  expect edits.entries(range => scan(settings, range))
    == [("bass", 2), ("font.size", 18), ("volume", 5)]
  expect settings.keys() == ["font.size", "font.weight", "volume", "zoom"]

  apply(edit settings, edits.commit())
  expect settings.keys() == ["bass", "font.size", "volume"]
}

test "entries come off the front of a queue, and other keys stay" {
  var source = SortedMap<Text, Int>.new(), edits = Overlay<Text, Int>.new(ascending, id: 2)
  for n, key in ["account/ann", "job/1", "job/2", "zoom"] { _ = source.put(key, n + 1) }

  jobs = KeyRange<Text> { start: :including("job/"), end: :excluding("job0") }
  expect take_first(edit edits, source, jobs) == ("job/1", 2)
  expect take_first(edit edits, source, jobs) == ("job/2", 3)
  expect take_first(edit edits, source, jobs) is none
  expect edits.entries(range => scan(source, range)) == [("account/ann", 1), ("zoom", 4)]
  expect edits.commit() == [:delete_range(KeyRange { ..jobs, end: :including("job/2") })]
}

fn map_of(rows: [(Text, Int)]) -> SortedMap<Text, Int> {
  var source = SortedMap<Text, Int>.new()
  for (key, value) in rows { _ = source.put(key, value) }
  source
}

test "a queue that starts just after a key leaves that key" {
  source = map_of([("account/ann", 1), ("job/1", 2), ("job/2", 3), ("zoom", 4)])
  queue = KeyRange<Text> { start: :excluding("job/1") }
  var edits = Overlay<Text, Int>.new(ascending)
  expect take_first(edit edits, source, queue) == ("job/2", 3)
  expect take_first(edit edits, source, queue) == ("zoom", 4)
  expect take_first(edit edits, source, queue) is none
  expect edits.entries(range => scan(source, range)) == [("account/ann", 1), ("job/1", 2)]
  expect edits.changes() == [:delete_range(KeyRange { ..queue, end: :including("zoom") })]
}

test "a change set with every kind of end is applied" {
  var source = map_of(List.filled_by(9, n => ("{Char(u8('a' + n))}", 10 * (n + 1))))
  var edits = Overlay<Text, Int>.new(ascending)
  edits.delete_range(KeyRange { end: :excluding("b") })
  edits.delete_range(KeyRange { start: :including("c"), end: :including("g") })
  edits.delete_range(KeyRange { start: :excluding("h") })
  edits.put("e", 55)
  edits.forget("d")
  apply(edit source, edits.commit())
  expect source.iter().map((key, value) => (key, value))
    == [("b", 20), ("d", 40), ("e", 55), ("h", 80)]
}

type Letter = a | b | c | d | e

fn Letter.key(self) -> Text { @name }

fn source_with(letters: [Letter]) -> SortedMap<Text, Int> {
  map_of(letters.map(letter => (letter.key(), -1 - Int(letter))))
}

fn overlay_with(writes: [Write<Letter>]) -> Overlay<Text, Int> {
  overlay_after(writes, Letter.key, at => at)
}

test "taking from any queue removes its first entry, and no other" (
  stored: List<Letter>,
  writes: List<Write<Letter>>,
  ends: KeyRange<Letter>,
) {
  source = source_with(stored)
  queue = range_of_keys(ends, Letter.key)
  var edits = overlay_with(writes)
  var left = edits.entries(range => scan(source, range))
  for first in edits.entries(queue, range => scan(source, range)) {
    expect take_first(edit edits, source, queue) == first
    left.retain(entry => entry != first)
    expect edits.entries(range => scan(source, range)) == left
  }

  before = edits.changes()
  expect take_first(edit edits, source, queue) is none and edits.changes() == before
}

test "all that's taken from any queue is one change, inside its range" (
  stored: List<Letter>,
  ends: KeyRange<Letter>,
) {
  queue = range_of_keys(ends, Letter.key)
  var edits = overlay_with([])
  while take_first(edit edits, source_with(stored), queue) is not none {
    expect edits.changes().size == 1
  }

  // Anything that had been deleted outside the queue would still show after this.
  edits.delete_range(queue)
  expect edits.changes() == overlay_with([:delete_range(ends)]).changes()
}

test "applying any change set leaves just what iteration showed" (
  stored: List<Letter>,
  writes: List<Write<Letter>>,
) {
  var source = source_with(stored), edits = overlay_with(writes)
  shown = edits.entries(range => scan(source, range))
  apply(edit source, edits.commit())
  expect source.iter().map((key, value) => (key, value)) == shown
}
