fn is_less(a: Int, b: Int) -> Bool { a < b }
fn by_number() -> KeyOrder<Int> { KeyOrder { is_before: is_less } }

fn is_empty(start: Bound<Int>, end: Bound<Int>) -> Bool {
  by_number().is_empty(KeyRange { start, end })
}

test "cuts are in order, with one below and one above each key" {
  (four, five) = (4, 5)
  cuts: List<Cut<Int>> = [:bottom, :below(four), :above(four), :below(five), :above(five), :top]
  a = each(0..cuts.size)
  b = each(0..cuts.size)
  expect by_number().is_lower(cuts[a], cuts[b]) == (a < b)
}

test "only the comparison decides whether a range is empty" {
  expect is_empty(:including(7), :including(3))
  expect is_empty(:including(4), :excluding(4)) and is_empty(:excluding(4), :including(4))
  expect is_empty(:excluding(4), :excluding(4))
  expect not is_empty(:including(4), :including(4))
  expect not is_empty(:excluding(4), :excluding(5))
  expect not is_empty(:unbounded, :excluding(Int.min_value()))
}
