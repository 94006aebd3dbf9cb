fn is_less(a: Int, b: Int) -> Bool { a < b }
fn by_number() -> KeyOrder<Int> { KeyOrder { is_before: is_less } }

// Expects each node's height to be right, and its sides to differ by at most one level.
fn balanced_height(tree: Tree<Int, Int>) -> Int {
  :node(node) = tree else return 0
  left = balanced_height(node.left)
  right = balanced_height(node.right)
  expect (left - right).abs() <= 1 and node.height == max(left, right) + 1
  node.height
}

fn expect_holds(tree: Tree<Int, Int>, model: Map<Int, Int>) {
  _ = balanced_height(tree)
  for key, value in model { expect tree.get(key, by_number()) == :put(key, value) }

  var changes = List<Change<Int, Int>>()
  tree.move_to(edit changes)
  expect changes == model.keys().sorted().map(key => Change<Int, Int>.put(key, model[key]))
}

type SmallKey = Int where 0 <= it < 24
type Step = put(SmallKey) | remove(SmallKey)

test "a tree agrees with a Map, and stays balanced" (steps: List<Step>) {
  var tree: Tree<Int, Int> = :empty, model = Map<Int, Int>()
  for value, step in steps {
    match step {
      :put(key) => {
        expect tree.put(:put(key, value), by_number())
          == if model.get(key) is some(earlier) { :replaced(:put(key, earlier)) } else { :added }
        model[key] = value
      }
      :remove(key) => {
        removed = tree.remove(:below(key), by_number())
        expect removed == model.swap_remove(key).map(earlier => Change<Int, Int>.put(key, earlier))
      }
    }

    expect_holds(tree, model)
  }
}

test "rising, falling and scattered keys all make a balanced tree" {
  stride = each(1, 1008, 389)
  var tree: Tree<Int, Int> = :empty, model = Map<Int, Int>()
  for n in 0..1009 {
    expect tree.put(:put(n * stride % 1009, n), by_number()) is :added
    model[n * stride % 1009] = n
  }

  expect_holds(tree, model)
  expect tree.get(1009, by_number()) is none
}

test "a large tree stays balanced as its keys are removed in any order" {
  put_stride = each(1, 210, 83)
  remove_stride = each(1, 210, 55)
  var tree: Tree<Int, Int> = :empty, model = Map<Int, Int>()
  for n in 0..211 {
    _ = tree.put(:put(n * put_stride % 211, n), by_number())
    model[n * put_stride % 211] = n
  }

  for n in 0..211 {
    key = n * remove_stride % 211
    _ = tree.remove(:below(key), by_number())
    _ = model.swap_remove(key)
    expect_holds(tree, model)
  }

  expect tree is :empty
}
