import ./traps { Part, Scale, Traps, expect_same, in_left, in_right }

fn merge_of<V: Owned>(
  left: Tree<V>,
  right: Tree<V>,
  sides: Sides,
  are_equal: fn(Pair<V>) -> Bool,
  both: fn(Int, V, V) -> Choice<V>,
) -> Merged<Node<V>> {
  var coin = Coin.new()
  merge(left, right, sides, edit coin, are_equal, both)
}

fn tree_of(from: Int, to: Int) -> Tree<Int> {
  var root = tree.leaf(Cell.new(from, 0))
  for key in from + 1..to { root = tree.with_entry(root, Cell.new(key, 0)) }
  root
}

// How many pairs of nodes, rows or entries a merge looks at. It asks whether each pair is equal.
fn visits(left: Tree<Int>, right: Tree<Int>, sides: Sides) -> Int {
  var count = 0
  _ = merge_of(
    left,
    right,
    Sides { ..sides, equal: :keep_either },
    _ => {
      count += 1
      false
    },
    (_, _, _) => :right,
  )

  count
}

test "a one-sided branch is kept or dropped without a look inside it" {
  sides = Sides { left_only: each(Side.all), right_only: each(Side.all) }
  large = tree_of(0, 1024)
  expect visits(large, tree_of(1024, 2048), sides) == 1
  expect visits(large, tree_of(-1024, 0), sides) == 1

  // These go down one path of five branches, and pass a one-sided branch at each. It ends in a
  // block, a row and an entry.
  expect visits(large, tree.leaf(Cell.new(700, 0)), sides) == 8
  expect visits(tree.leaf(Cell.new(700, 0)), large, sides) == 8
}

test "a merge that changes nothing on the left builds nothing" {
  sides = Sides { left_only: :keep, right_only: each(Side.all) }
  merged = merge_of(tree_of(-50, 50), tree_of(-7, 20), sides, _ => false, (_, _, _) => :left)
  expect merged is :edited(:unchanged)
}

// The pairs that `==` is tried on and finds unequal, when two versions differ at one key.
fn found_unequal(key: Int) -> Int {
  before = tree_of(0, 1024)
  after = tree.with_entry(before, Cell.new(key, 1))
  var count = 0
  sides = Sides { left_only: :keep, right_only: :keep, equal: :keep_either }
  _ = merge_of(
    before,
    after,
    sides,
    pair => {
      count += Int(not pair.is_equal())
      pair.is_equal()
    },
    (_, _, _) => :right,
  )

  count
}

test "a half isn't compared if the other one shows that it has the difference" {
  expect found_unequal(16) == 2  // Only the roots and the entries are.
  expect found_unequal(1024 - 32) == 8
}

// The kinds of part that a merge is to keep. Of those that are `changed`, it keeps the left entry.
fn kept_parts(sides: Sides, both: Side) -> List<Part> {
  Part.all.filter(part => match part {
    :neither => false
    :left_only => sides.left_only is :keep
    :right_only => sides.right_only is :keep
    :shared | :changed => both is :keep
  })
}

test "no merge goes into a one-sided part, and only the general one into a shared part" {
  scale = each(Scale.all)
  (parts, traps) = (each(scale.layouts(Part.all)), Traps<u8>.new(scale))
  left = traps.tree_with(parts, in_left, 1) else return
  right = traps.tree_with(parts, in_right, 2) else return

  (sides, both) = (Sides { left_only: each(Side.all), right_only: each(Side.all) }, each(Side.all))
  choice: Choice<u8> = if both is :keep { :left } else { :drop }
  tie: Tie = if both is :keep { each(Tie.keep_left, Tie.keep_either) } else { :drop }
  skipping = Sides { ..sides, equal: tie }
  var results: List<Merged<Node<u8>>> = [
    merge_of(left, right, skipping, pair => pair.is_equal(), (_, _, _) => choice),
    merge_of(left, right, skipping, pair => pair.is_equal_group(), (_, _, _) => choice),
  ]

  // The general merge asks about every key that both trees have.
  if not parts.has(:shared) {
    results.push(merge_of(left, right, sides, _ => false, (_, _, _) => choice))
  }

  expected = traps.tree_with(parts, kept_parts(sides, both), 1)
  for merged in take results {
    expect_same(merged.outcome(right).applied_to(left), expected)
  }
}
