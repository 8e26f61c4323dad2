import ./samples { TreeKeys, tree_with }

fn tree_of(from: Int, to: Int) -> Tree<Int> {
  var root = tree.leaf(Cell.new(from, 0))
  for key in from + 1..to { root = tree.with_entry(root, Cell.new(key, 0)) }
  root
}

// How many pairs of nodes, rows or entries a merge looks at. It asks whether each pair is equal.
fn visits(left: Tree<Int>, right: Tree<Int>, sides: Sides) -> Int {
  var count = 0
  _ = merge(
    left,
    right,
    Sides { ..sides, equal: :keep },
    _ => {
      count += 1
      false
    },
    (_, _, _) => :right,
  )

  count
}

test "a one-sided branch is kept or dropped without a look inside it" {
  sides = Sides { left_only: each(Side.all), right_only: each(Side.all) }
  large = tree_of(0, 1024)
  expect visits(large, tree_of(1024, 2048), sides) == 1
  expect visits(large, tree_of(-1024, 0), sides) == 1

  // These go down one path of five branches, and pass a one-sided branch at each. It ends in a
  // block, a row and an entry.
  expect visits(large, tree.leaf(Cell.new(700, 0)), sides) == 8
  expect visits(tree.leaf(Cell.new(700, 0)), large, sides) == 8
}

test "a merge that changes nothing on the left builds nothing" {
  sides = Sides { left_only: :keep, right_only: each(Side.all) }
  outcome = merge(tree_of(-50, 50), tree_of(-7, 20), sides, _ => false, (_, _, _) => :left)
  expect outcome is :unchanged
}

// The pairs that `==` is tried on and finds unequal, when two versions differ at one key.
fn unequal_pairs(key: Int) -> Int {
  before = tree_of(0, 1024)
  after = tree.with_entry(before, Cell.new(key, 1))
  var count = 0
  sides = Sides { left_only: :keep, right_only: :keep, equal: :keep }
  _ = merge(
    before,
    after,
    sides,
    pair => {
      count += Int(not pair.is_equal())
      pair.is_equal()
    },
    (_, _, _) => :right,
  )

  count
}

test "a half isn't compared if the other one shows that it has the difference" {
  expect unequal_pairs(16) == 2  // Only the roots and the entries are.
  expect unequal_pairs(1024 - 32) == 8
}

test "a merge of generated trees keeps its claims" (a: TreeKeys, b: TreeKeys) {
  (left, right) = (tree_with(a), tree_with(b))
  sides = Sides { left_only: each(Side.all), right_only: each(Side.all) }
  _ = merge(left, right, sides, _ => false, (_, _, _) => :value(1))
}
