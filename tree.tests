fn is_less(a: Int, b: Int) -> Bool { a < b }
fn by_number() -> KeyOrder<Int> { KeyOrder { is_before: is_less } }

// Expects each node's height to be right, and its sides to differ by at most one level.
fn balanced_height(tree: Tree<Int, Int>) -> Int {
  :node(node) = tree else return 0
  left = balanced_height(node.left)
  right = balanced_height(node.right)
  expect (left - right).abs() <= 1 and node.height == max(left, right) + 1
  node.height
}

fn expect_holds(tree: Tree<Int, Int>, model: Map<Int, Int>) {
  _ = balanced_height(tree)
  for key, value in model { expect tree.get(key, by_number()) == :put(key, value) }
  var changes = List<Change<Int, Int>>()
  tree.move_to(edit changes)
  expect changes.map(change => change.key()) == model.keys().sorted()
}

test "a tree agrees with a Map, and stays balanced" (keys: List<u8>) {
  var tree: Tree<Int, Int> = :empty, model = Map<Int, Int>()
  for value, key in keys {
    replaced = tree.put(:put(key, value), by_number())
    expect replaced == model.get(key).map(earlier => Change.put(Int(key), earlier))
    model[key] = value
    expect_holds(tree, model)
  }
}

test "rising, falling and scattered keys all make a balanced tree" {
  stride = each(1, 1008, 389)
  var tree: Tree<Int, Int> = :empty, model = Map<Int, Int>()
  for n in 0..1009 {
    expect tree.put(:put(n * stride % 1009, n), by_number()) is none
    model[n * stride % 1009] = n
  }

  expect_holds(tree, model)
  expect tree.get(1009, by_number()) is none
}
