// Callers copy README.md's example, so it's tested as the package is. readme.stet is that example,
// apart from the name that it imports the package by.

const readme_bytes: [u8] = embed "../README.md"
const example_bytes: [u8] = embed "readme.stet"

test "README.md shows the example that's tested here" {
  shown = example_bytes.replace("import overlay", "import local/overlay")
  expect readme_bytes.contains(concat(["```stet\n", shown, "```\n"]))
}

fn map_of(rows: [(Text, Int)]) -> SortedMap<Text, Int> {
  var source = SortedMap<Text, Int>.new()
  for (key, value) in rows { _ = source.put(key, value) }
  source
}

test "a queue that starts just after a key leaves that key" {
  source = map_of([("account/ann", 1), ("job/1", 2), ("job/2", 3), ("zoom", 4)])
  queue = KeyRange<Text> { start: :excluding("job/1") }
  var edits = Overlay<Text, Int>.new(ascending)
  expect take_first(edit edits, source, queue) == ("job/2", 3)
  expect take_first(edit edits, source, queue) == ("zoom", 4)
  expect take_first(edit edits, source, queue) is none
  expect edits.entries(range => scan(source, range)) == [("account/ann", 1), ("job/1", 2)]
  expect edits.changes() == [:delete_range(KeyRange { ..queue, end: :including("zoom") })]
}
