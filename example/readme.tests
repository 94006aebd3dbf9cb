// Callers copy README.md's example, so it's tested as the package is. readme.stet is that example,
// apart from the name that it imports the package by.

const readme_bytes: [u8] = embed "../README.md"
const example_bytes: [u8] = embed "readme.stet"

test "README.md shows the example that's tested here" {
  shown = example_bytes.replace("import overlay", "import local/overlay")
  expect readme_bytes.contains(concat(["```stet\n", shown, "```\n"]))
}
