// README.md shows two of these examples in full, apart from the name that they import the package
// by.

const readme: [u8] = embed "../README.md"
const settings: [u8] = embed "settings.stet"
const sorted_map: [u8] = embed "sorted_map.stet"

test "README.md shows the examples that are tested here" {
  shown = each(settings, sorted_map).replace("import overlay", "import local/overlay")
  expect readme.contains(concat(["```stet\n", shown, "```\n"]))
}
