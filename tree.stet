// The pending changes, in an AVL tree. Each precedes the next, so no two cover the same key, and no
// two deletions meet. Two changes that would break that are said to clash.
//
// The library's SortedMap would do, except that it can't take its order from a function.

import ./change { Change, holds_its_start, is_in_key_order, last_write, ties_are_placed_alike }
import ./order { Cut, KeyOrder }

pub type Tree<K: Owned, V: Owned> = empty | node(Node<K, V>)

pub type Node<K: Owned, V: Owned> {
  change: Change<K, V>,
  left: Tree<K, V>,
  right: Tree<K, V>,
  height: Size,
}

// Returns the change that covers a key.
pub fn Tree.get(self, key: K, order: KeyOrder<K>) -> read Change<K, V>? {
  from self
  claim if @is_sorted(order) { identical(result, @find(:below(key), order)) }

  :node(node) = self else return none
  if node.change.starts_after(:below(key), order) { return node.left.get(key, order) }
  if not node.change.ends_after(:below(key), order) { return node.right.get(key, order) }
  node.change
}

// Returns the earliest change that covers anything after a cut.
pub fn Tree.first_from(self, cut: Cut<K>, order: KeyOrder<K>) -> read Change<K, V>? {
  from self
  claim if result is some(first) { @has(first) and order.is_lower(cut, first.high()) }
  claim if @is_sorted(order) {
    every each: Change<K, V> {
      if @has(each) and order.is_lower(cut, each.high()) {
        result is some(first) and (identical(first, each) or first.goes_before(each, order))
      }
    }
  }

  :node(node) = self else return none
  if not node.change.ends_after(cut, order) { return node.right.first_from(cut, order) }
  node.left.first_from(cut, order) else node.change
}

// Returns one of the changes that clash with another.
pub fn Tree.clash_with(self, change: Change<K, V>, order: KeyOrder<K>) -> read Change<K, V>? {
  from self
  claim if result is some(clash) { @has(clash) and clash.clashes_with(change, order) }
  claim if @is_sorted(order) and change.is_well_formed(order) and result is none {
    @has_room_for(change, order)
  }

  :node(node) = self else return none
  if change.precedes(node.change, order) { return node.left.clash_with(change, order) }
  if node.change.precedes(change, order) { return node.right.clash_with(change, order) }
  node.change
}

// What came of a `put`, with the change that was replaced or refused.
pub type Placement<K: Owned, V: Owned> = added | replaced(Change<K, V>) | refused(Change<K, V>)

// Stores a change, in place of any other for just the same key. It refuses one that clashes in any
// other way, which takes a range, so a write that meets no range only has to search once.
pub fn Tree.put(edit self, take change: Change<K, V>, order: KeyOrder<K>) -> Placement<K, V> {
  spec is_in_order = (old self).is_sorted(order) and (old change).is_well_formed(order)

  claim if (old self).is_balanced() {
    @is_balanced() and 0 <= @height() - (old self).height() <= if result is :added { 1 } else { 0 }
  }

  claim if is_in_order { @is_sorted(order) }
  claim if result is :refused(back) { identical(back, old change) and identical(self, old self) }
  claim if is_in_order {
    match result {
      :added => (old self).has_room_for(old change, order)
      :replaced(previous) => (old self).has(previous)
        and previous.clashes_with(old change, order)
        and previous is not :delete_range(_)
        and old change is not :delete_range(_)
      :refused(_) => (old self).has_range_clash(old change, order)
    }
  }

  claim if is_in_order and result is not :refused(_) {
    every each: Change<K, V> {
      @has(each)
        == (identical(each, old change)
          or ((old self).has(each)
            and not (result is :replaced(previous) and identical(each, previous))))
    }
  }

  claim if is_in_order and result is not :refused(_) {
    every cut: Cut<K> {
      identical(
        @find(cut, order),
        if (old change).holds(cut, order) { some(old change) } else { (old self).find(cut, order) },
      )
    }
  } by {
    finds_each(self, order)
  }

  claim @count() == (old self).count() + if result is :added { 1 } else { 0 }

  :node(node) = edit self else {
    self = :node(Node { change, left: :empty, right: :empty, height: 1 })
    return :added
  }

  placement: Placement<K, V> = if change.precedes(node.change, order) {
    node.left.put(change, order)
  } else if node.change.precedes(change, order) {
    node.right.put(change, order)
  } else if node.can_be_replaced_by(change, order) {
    :replaced(replace(edit node.change, change))
  } else {
    :refused(change)
  }

  if placement is :added { node.rebalance() }
  placement
}

// Whether a change that clashes with this node's is for just the same key, and clashes with no
// other.
fn Node.can_be_replaced_by(self, change: Change<K, V>, order: KeyOrder<K>) -> Bool {
  spec was = Tree<K, V>.node(self)
  spec is_in_order =
    was.is_sorted(order) and change.is_well_formed(order) and @change.clashes_with(change, order)

  claim if result {
    @change is not :delete_range(_) and change is not :delete_range(_)
  }

  claim if is_in_order and result {
    every each: Change<K, V> {
      (if @left.has(each) { each.goes_before(change, order) })
        and if @right.has(each) { change.goes_before(each, order) }
    }
  }

  claim if is_in_order and not result { was.has_range_clash(change, order) }

  match (@change, change) {
    (:delete_range(_), _) | (_, :delete_range(_)) => false
    (_, :put(_, _)) | (:delete(_), _) => true
    // The put may be all that keeps a range from meeting the deletion.
    (:put(_, _), :delete(_)) =>
      @left.clash_with(change, order) is none and @right.clash_with(change, order) is none
  }
}

// Removes and returns the change that covers what comes just after a cut.
pub fn Tree.remove(edit self, cut: Cut<K>, order: KeyOrder<K>) -> Change<K, V>? {
  spec was_sorted = (old self).is_sorted(order)

  claim if (old self).is_balanced() { @is_balanced() and 0 <= (old self).height() - @height() <= 1 }
  claim if was_sorted { @is_sorted(order) }
  claim if result is some(removed) { (old self).has(removed) and removed.holds(cut, order) }

  claim if was_sorted {
    every each: Change<K, V> {
      @has(each) == ((old self).has(each) and not each.holds(cut, order))
    }
  }

  claim if was_sorted {
    every other: Cut<K> {
      identical(
        @find(other, order),
        if (old self).find(other, order) is some(each) and not each.holds(cut, order) {
          some(each)
        } else {
          none
        },
      )
    }
  } by {
    finds_each(old self, order)
  }

  claim @count() == (old self).count() - if result is none { 0 } else { 1 }

  :node(node) = edit self else return none
  removed = if node.change.starts_after(cut, order) {
    node.left.remove(cut, order)
  } else if not node.change.ends_after(cut, order) {
    node.right.remove(cut, order)
  } else if node.right.pop_first() is some(next) {
    some(replace(edit node.change, next))
  } else {
    left = replace(edit node.left, :empty)
    return @replace_root(left)
  }

  node.rebalance()
  removed
}

fn Tree.pop_first(edit self) -> Change<K, V>? {
  claim (result is none) == (old self is :empty)
  claim if result is none { self is :empty } else { @count() == (old self).count() - 1 }
  claim if (old self).is_balanced() { @is_balanced() and 0 <= (old self).height() - @height() <= 1 }
  claim if result is some(first) {
    every each: Change<K, V> {
      (old self).has(each) == (identical(each, first) or @has(each))
    }
  }

  claim every order: KeyOrder<K> {
    if (old self).is_sorted(order) and result is some(first) {
      @is_sorted(order) and every each: Change<K, V> {
        if @has(each) { first.goes_before(each, order) }
      }
    }
  }

  :node(node) = edit self else return none
  if node.left.pop_first() is some(first) {
    node.rebalance()
    return first
  }

  right = replace(edit node.right, :empty)
  @replace_root(right)
}

// Has a root's only child take its place, and returns the root's change.
fn Tree.replace_root(edit self, take child: Tree<K, V>) -> Change<K, V> {
  :node(removed) = replace(edit self, child) else panic("this tree was a node")
  removed.change
}

// Adds the changes to the end of `changes`, in key order.
pub fn Tree.move_to(take self, edit changes: List<Change<K, V>>) {
  claim identical(changes, old changes + (old self).list())

  :node(node) = take self else return
  Node { change, left, right, .. } = take node
  left.move_to(edit changes)
  changes.push(change)
  right.move_to(edit changes)
}

fn Tree.height(self) -> Size {
  if self is :node(node) { node.height } else { 0 }
}

// Restores the balance after one side has grown or shrunk by a level.
fn Node.rebalance(edit self) {
  spec taller = max((old @left).height(), (old @right).height())
  spec gap = taller - min((old @left).height(), (old @right).height())

  claim every order: KeyOrder<K> { @is_rearranged(old self, order) }
  claim if (old @left).is_balanced() and (old @right).is_balanced() and gap <= 2 {
    Tree<K, V>.node(self).is_balanced()
      and (@height == taller + 1 or (gap == 2 and @height == taller))
  }

  if @left.height() > @right.height() + 1 {
    if edit @left is :node(child) and child.right.height() > child.left.height() {
      child.rotate_left()
    }

    @rotate_right()
  } else if @right.height() > @left.height() + 1 {
    if edit @right is :node(child) and child.left.height() > child.right.height() {
      child.rotate_right()
    }

    @rotate_left()
  } else {
    @update_height()
  }
}

// The right child takes this node's place.
fn Node.rotate_left(edit self) {
  claim every order: KeyOrder<K> { @is_rearranged(old self, order) }

  :node(child) = replace(edit @right, :empty) else panic("the taller side has a node")
  var lowered = replace(edit self, child)
  lowered.right = replace(edit @left, :empty)
  lowered.update_height()
  @left = :node(lowered)
  @update_height()
}

// The left child takes this node's place.
fn Node.rotate_right(edit self) {
  claim every order: KeyOrder<K> { @is_rearranged(old self, order) }

  :node(child) = replace(edit @left, :empty) else panic("the taller side has a node")
  var lowered = replace(edit self, child)
  lowered.left = replace(edit @right, :empty)
  lowered.update_height()
  @right = :node(lowered)
  @update_height()
}

fn Node.update_height(edit self) { @height = max(@left.height(), @right.height()) + 1 }

// The claims above are written in terms of these definitions, which are never compiled.

pub spec fn Tree.has(self, change: Change<K, V>) -> Bool {
  :node(node) = self else return false
  node.left.has(change) or identical(node.change, change) or node.right.has(change)
}

pub spec fn Tree.has_room_for(self, change: Change<K, V>, order: KeyOrder<K>) -> Bool {
  every each: Change<K, V> {
    if @has(each) { not each.clashes_with(change, order) }
  }
}

// Whether a change clashes with one of these, and either of the two is a range.
pub spec fn Tree.has_range_clash(self, change: Change<K, V>, order: KeyOrder<K>) -> Bool {
  any each: Change<K, V> {
    @has(each)
      and each.clashes_with(change, order)
      and (each is :delete_range(_) or change is :delete_range(_))
  }
}

// The change that covers what comes just after a cut, found by looking at every node.
pub spec fn Tree.find(self, cut: Cut<K>, order: KeyOrder<K>) -> Change<K, V>? {
  claim if result is some(change) { @has(change) and change.holds(cut, order) }
  claim if result is none {
    every each: Change<K, V> { not (@has(each) and each.holds(cut, order)) }
  }

  :node(node) = self else return none
  if node.left.find(cut, order) is some(change) { return change }
  if node.change.holds(cut, order) { node.change } else { node.right.find(cut, order) }
}

// The changes, from left to right.
pub spec fn Tree.list(self) -> [Change<K, V>] {
  :node(node) = self else return []
  node.left.list() + [node.change] + node.right.list()
}

pub spec fn Tree.count(self) -> Int {
  claim result == @list().size

  :node(node) = self else return 0
  node.left.count() + 1 + node.right.count()
}

// Whether the order is valid, and the tree is a search tree by it.
pub spec fn Tree.is_sorted(self, order: KeyOrder<K>) -> Bool {
  claim if result { order.is_valid() }
  claim if result and self is :node(node) { @has(node.change) }
  claim every each: Change<K, V> {
    if result and @has(each) { each.is_well_formed(order) }
  }

  :node(node) = self else return order.is_valid()
  node.change.is_well_formed(order)
    and node.left.is_sorted(order)
    and node.right.is_sorted(order)
    and (every each: Change<K, V> {
      if node.left.has(each) { each.goes_before(node.change, order) }
    })
    and (every each: Change<K, V> {
      if node.right.has(each) { node.change.goes_before(each, order) }
    })
}

// Whether each node's height is right, and its sides differ by at most one level.
pub spec fn Tree.is_balanced(self) -> Bool {
  :node(node) = self else return true
  node.left.is_balanced()
    and node.right.is_balanced()
    and node.height == max(node.left.height(), node.right.height()) + 1
    and -1 <= node.left.height() - node.right.height() <= 1
}

// Whether a node holds the same changes as another, and is sorted if that was.
spec fn Node.is_rearranged(self, before: Node<K, V>, order: KeyOrder<K>) -> Bool {
  was = Tree<K, V>.node(before)
  now = Tree<K, V>.node(self)
  (every each: Change<K, V> { now.has(each) == was.has(each) })
    and now.count() == was.count()
    and (now.is_sorted(order) or not was.is_sorted(order))
}

// How many nodes the longest path has, whatever heights are stored.
pub spec fn Tree.depth(self) -> Int {
  :node(node) = self else return 0
  max(node.left.depth(), node.right.depth()) + 1
}

// Two more levels take twice the changes, so a path through n of them has O(log n) nodes.
pub proof fn balanced_is_shallow<K: Owned, V: Owned>(tree: Tree<K, V>) {
  require tree.is_balanced()
  claim tree.height() == tree.depth()
  claim tree.list().size + 1 >= 1 << (tree.height() / 2)

  if tree is :node(node) {
    balanced_is_shallow(node.left)
    balanced_is_shallow(node.right)
  }
}

// In a sorted tree, only one change covers what comes after a cut.
pub proof fn finds_each<K: Owned, V: Owned>(tree: Tree<K, V>, order: KeyOrder<K>) {
  require tree.is_sorted(order)
  claim every each: Change<K, V>, cut: Cut<K> {
    if tree.has(each) and each.holds(cut, order) { identical(tree.find(cut, order), some(each)) }
  }

  if tree is :node(node) {
    finds_each(node.left, order)
    finds_each(node.right, order)
  }
}

// The prover needs an induction to swap one copy of a comparison for another.
pub proof fn same_order_sorts_alike<K: Owned, V: Owned>(
  tree: Tree<K, V>,
  a: KeyOrder<K>,
  b: KeyOrder<K>,
) {
  require identical(a, b), tree.is_sorted(a)
  claim tree.is_sorted(b)
  claim every cut: Cut<K> { identical(tree.find(cut, a), tree.find(cut, b)) }
}

// Two spellings of a key find the same change.
pub proof fn ties_find_alike<K: Owned, V: Owned>(tree: Tree<K, V>, a: K, b: K, order: KeyOrder<K>) {
  require order.is_valid(), order.is_same(a, b)
  claim identical(tree.find(:below(a), order), tree.find(:below(b), order))

  if tree is :node(node) {
    ties_find_alike(node.left, a, b, order)
    ties_find_alike(node.right, a, b, order)
  }
}

// A sorted tree's list is in key order, and has the same effect on each key as the tree does.
pub proof fn list_matches<K: Owned, V: Owned>(tree: Tree<K, V>, order: KeyOrder<K>) {
  require tree.is_sorted(order)
  claim every change in tree.list() { tree.has(change) }
  claim every each: Change<K, V> {
    if tree.has(each) {
      any change in tree.list() { identical(change, each) }
    }
  }

  claim is_in_key_order(tree.list(), order)
  claim every key: K {
    identical(last_write(tree.list(), key, order), tree.find(:below(key), order))
  }

  if tree is :node(node) {
    list_matches(node.left, order)
    list_matches(node.right, order)
    joined_in_order(node.left.list(), node.change, node.right.list(), order)
    prove every key: K {
      identical(last_write(tree.list(), key, order), tree.find(:below(key), order))
    } by {
      later_writes_win(node.left.list() + [node.change], node.right.list(), key, order)
      later_writes_win(node.left.list(), [node.change], key, order)
    }
  }
}

// Two sorted trees that find the same change at every cut have the same list, whatever their
// shapes.
pub proof fn same_finds_same_list<K: Owned, V: Owned>(
  a: Tree<K, V>,
  b: Tree<K, V>,
  order: KeyOrder<K>,
) {
  require a.is_sorted(order), b.is_sorted(order)
  require every cut: Cut<K> { identical(a.find(cut, order), b.find(cut, order)) }
  claim identical(a.list(), b.list())

  finds_each(a, order)
  finds_each(b, order)
  prove every each: Change<K, V> { a.has(each) == b.has(each) } by {
    if a.has(each) or b.has(each) { holds_its_start(each, order) }
  }

  list_matches(a, order)
  list_matches(b, order)
  only_one_order(a.list(), b.list(), order)
}

spec fn are_all_in<K: Owned, V: Owned>(some_of: [Change<K, V>], all: [Change<K, V>]) -> Bool {
  every wanted in some_of {
    any each in all { identical(each, wanted) }
  }
}

proof fn only_one_order<K: Owned, V: Owned>(
  a: [Change<K, V>],
  b: [Change<K, V>],
  order: KeyOrder<K>,
) {
  require order.is_valid(), is_in_key_order(a, order), is_in_key_order(b, order)
  require every each in a { each.is_well_formed(order) }
  require are_all_in(a, b), are_all_in(b, a)
  claim identical(a, b)

  if a.last() is some(last) {
    prove b.size > 0 and identical(b[b.size - 1], last)
    only_one_order(a[..a.size - 1], b[..b.size - 1], order)
  }
}

proof fn joined_in_order<K: Owned, V: Owned>(
  left: [Change<K, V>],
  middle: Change<K, V>,
  right: [Change<K, V>],
  order: KeyOrder<K>,
) {
  require order.is_valid(), middle.is_well_formed(order)
  require is_in_key_order(left, order), every each in left { each.goes_before(middle, order) }
  require is_in_key_order(right, order), every each in right { middle.goes_before(each, order) }
  claim is_in_key_order(left + [middle] + right, order)
}

proof fn later_writes_win<K: Owned, V: Owned>(
  earlier: [Change<K, V>],
  later: [Change<K, V>],
  key: K,
  order: KeyOrder<K>,
) {
  claim identical(
    last_write(earlier + later, key, order),
    last_write(later, key, order) else last_write(earlier, key, order),
  )

  if later.size > 0 {
    later_writes_win(earlier, later[..later.size - 1], key, order)
  }
}
