// Callers copy README.md's example, so it's tested as the package is. sorted_map.stet is that
// example, apart from the name that it imports the package by.

import ../tests/writes { Write, overlay_after, range_of_keys }

const readme_bytes: [u8] = embed "../README.md"
const example_bytes: [u8] = embed "sorted_map.stet"

test "README.md shows the example that's tested here" {
  shown = example_bytes.replace("import overlay", "import local/overlay")
  expect readme_bytes.contains(concat(["```stet\n", shown, "```\n"]))
}

fn map_of(rows: [(Text, Int)]) -> SortedMap<Text, Int> {
  var source = SortedMap<Text, Int>.new()
  for (key, value) in rows { _ = source.put(key, value) }
  source
}

test "a queue that starts just after a key leaves that key" {
  source = map_of([("account/ann", 1), ("job/1", 2), ("job/2", 3), ("zoom", 4)])
  queue = KeyRange<Text> { start: :excluding("job/1") }
  var edits = Overlay<Text, Int>.new(ascending)
  expect take_first(edit edits, source, queue) == ("job/2", 3)
  expect take_first(edit edits, source, queue) == ("zoom", 4)
  expect take_first(edit edits, source, queue) is none
  expect edits.entries(range => scan(source, range)) == [("account/ann", 1), ("job/1", 2)]
  expect edits.changes() == [:delete_range(KeyRange { ..queue, end: :including("zoom") })]
}

test "a change set with every kind of end is applied" {
  var source = map_of(List.filled_by(9, n => ("{Char(u8('a' + n))}", 10 * (n + 1))))
  var edits = Overlay<Text, Int>.new(ascending)
  edits.delete_range(KeyRange { end: :excluding("b") })
  edits.delete_range(KeyRange { start: :including("c"), end: :including("g") })
  edits.delete_range(KeyRange { start: :excluding("h") })
  edits.put("e", 55)
  edits.forget("d")
  apply(edit source, edits.commit())
  expect source.iter().map((key, value) => (key, value))
    == [("b", 20), ("d", 40), ("e", 55), ("h", 80)]
}

type Letter = a | b | c | d | e

fn Letter.key(self) -> Text { @name }

fn source_with(letters: [Letter]) -> SortedMap<Text, Int> {
  map_of(letters.map(letter => (letter.key(), -1 - Int(letter))))
}

fn overlay_with(writes: [Write<Letter>]) -> Overlay<Text, Int> {
  overlay_after(writes, Letter.key, at => at)
}

test "taking from any queue removes its first entry, and no other" (
  stored: List<Letter>,
  writes: List<Write<Letter>>,
  ends: KeyRange<Letter>,
) {
  source = source_with(stored)
  queue = range_of_keys(ends, Letter.key)
  var edits = overlay_with(writes)
  var left = edits.entries(range => scan(source, range))
  for first in edits.entries(queue, range => scan(source, range)) {
    expect take_first(edit edits, source, queue) == first
    left.retain(entry => entry != first)
    expect edits.entries(range => scan(source, range)) == left
  }

  before = edits.changes()
  expect take_first(edit edits, source, queue) is none and edits.changes() == before
}

test "all that's taken from any queue is one change, inside its range" (
  stored: List<Letter>,
  ends: KeyRange<Letter>,
) {
  queue = range_of_keys(ends, Letter.key)
  var edits = overlay_with([])
  while take_first(edit edits, source_with(stored), queue) is not none {
    expect edits.changes().size == 1
  }

  // Anything that had been deleted outside the queue would still show after this.
  edits.delete_range(queue)
  expect edits.changes() == overlay_with([:delete_range(ends)]).changes()
}

test "applying any change set leaves just what iteration showed" (
  stored: List<Letter>,
  writes: List<Write<Letter>>,
) {
  var source = source_with(stored), edits = overlay_with(writes)
  shown = edits.entries(range => scan(source, range))
  apply(edit source, edits.commit())
  expect source.iter().map((key, value) => (key, value)) == shown
}
