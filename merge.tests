import ./samples { trap, trap_row }

fn merge_of<V: Owned>(
  left: Tree<V>,
  right: Tree<V>,
  sides: Sides,
  are_equal: fn(Pair<V>) -> Bool,
  both: fn(Int, V, V) -> Choice<V>,
) -> Merged<Node<V>> {
  var coin = Coin.new()
  merge(left, right, sides, edit coin, are_equal, both)
}

fn tree_of(from: Int, to: Int) -> Tree<Int> {
  var root = tree.leaf(Cell.new(from, 0))
  for key in from + 1..to { root = tree.with_entry(root, Cell.new(key, 0)) }
  root
}

// How many pairs of nodes, rows or entries a merge looks at. It asks whether each pair is equal.
fn visits(left: Tree<Int>, right: Tree<Int>, sides: Sides) -> Int {
  var count = 0
  _ = merge_of(
    left,
    right,
    Sides { ..sides, equal: :keep_either },
    _ => {
      count += 1
      false
    },
    (_, _, _) => :right,
  )

  count
}

test "a one-sided branch is kept or dropped without a look inside it" {
  sides = Sides { left_only: each(Side.all), right_only: each(Side.all) }
  large = tree_of(0, 1024)
  expect visits(large, tree_of(1024, 2048), sides) == 1
  expect visits(large, tree_of(-1024, 0), sides) == 1

  // These go down one path of five branches, and pass a one-sided branch at each. It ends in a
  // block, a row and an entry.
  expect visits(large, tree.leaf(Cell.new(700, 0)), sides) == 8
  expect visits(tree.leaf(Cell.new(700, 0)), large, sides) == 8
}

test "a merge that changes nothing on the left builds nothing" {
  sides = Sides { left_only: :keep, right_only: each(Side.all) }
  merged = merge_of(tree_of(-50, 50), tree_of(-7, 20), sides, _ => false, (_, _, _) => :left)
  expect merged is :edited(:unchanged)
}

// The pairs that `==` is tried on and finds unequal, when two versions differ at one key.
fn found_unequal(key: Int) -> Int {
  before = tree_of(0, 1024)
  after = tree.with_entry(before, Cell.new(key, 1))
  var count = 0
  sides = Sides { left_only: :keep, right_only: :keep, equal: :keep_either }
  _ = merge_of(
    before,
    after,
    sides,
    pair => {
      count += Int(not pair.is_equal())
      pair.is_equal()
    },
    (_, _, _) => :right,
  )

  count
}

test "a half isn't compared if the other one shows that it has the difference" {
  expect found_unequal(16) == 2  // Only the roots and the entries are.
  expect found_unequal(1024 - 32) == 8
}

// What two trees have in one part of their range. A merge has no need to look in a part that only
// one has, or that they share, so those are traps. A part that's `changed` has one real entry, with
// a different value in each tree.
type Part = neither | left_only | right_only | shared | changed

// What a merge is to keep. For `changed` parts, it keeps the left entry.
data Kept { left_only: Side, right_only: Side, both: Side }

fn Kept.has(self, part: Part) -> Bool {
  match part {
    :neither => false
    :left_only => @left_only is :keep
    :right_only => @right_only is :keep
    :shared | :changed => @both is :keep
  }
}

const as_left = Kept { left_only: :keep, right_only: :drop, both: :keep }
const as_right = Kept { left_only: :drop, right_only: :keep, both: :keep }

// Tries each kind of merge on two trees. `tree_of_parts` builds one from the parts that are kept,
// and the value for its real entries.
fn expect_no_trap_is_sprung(parts: [Part], tree_of_parts: fn(Kept, u8) -> Tree<u8>?) {
  left = tree_of_parts(as_left, 1) else return
  right = tree_of_parts(as_right, 2) else return
  kept = Kept { left_only: each(Side.all), right_only: each(Side.all), both: each(Side.all) }
  choice: Choice<u8> = if kept.both is :keep { :left } else { :drop }
  sides = Sides { left_only: kept.left_only, right_only: kept.right_only }
  tie: Tie = if kept.both is :keep { each(Tie.keep_left, Tie.keep_either) } else { :drop }
  skipping = Sides { ..sides, equal: tie }
  var results: List<Merged<Node<u8>>> = [
    merge_of(left, right, skipping, pair => pair.is_equal(), (_, _, _) => choice),
    merge_of(left, right, skipping, pair => pair.is_equal_group(), (_, _, _) => choice),
  ]

  // The general merge asks about every key that both trees have.
  if not parts.has(:shared) {
    results.push(merge_of(left, right, sides, _ => false, (_, _, _) => choice))
  }

  for merged in take results {
    // If `expect` compared the trees, it might try to print a trap.
    is_right = merged.outcome(right).applied_to(left) == tree_of_parts(kept, 1)
    expect is_right
  }
}

fn joined(middle: Int, lower: Tree<u8>?, upper: Tree<u8>?) -> Tree<u8>? {
  tree.joined(middle, lower, upper).applied_to_optional(none)
}

// Each part has 1,024 keys. Between them, the cases have spans that are the same, nested either way
// round, and apart.
test "no merge goes into a one-sided branch, and only the general one into a shared branch" {
  parts = [each(Part.all), each(Part.all), each(Part.all), each(Part.all)]
  traps = List.filled_by(4, at => trap<u8>(1024 * at + 512))
  expect_no_trap_is_sprung(parts, (kept, value) => {
    trees: List<Tree<u8>?> = List.filled_by(4, at => {
      if not kept.has(parts[at]) { return none }
      some(if parts[at] is :changed { tree.leaf(Cell.new(1024 * at, value)) } else { traps[at] })
    })

    joined(2048, joined(1024, trees[0], trees[1]), joined(3072, trees[2], trees[3]))
  })
}

test "no merge goes into a one-sided row, and only the general one into a shared row" {
  parts = [each(Part.all), each(Part.all)]
  traps = [trap_row<u8>(), trap_row<u8>()]
  expect_no_trap_is_sprung(parts, (kept, value) => {
    rows: List<Frozen<Row<u8>>?> = List.filled_by(2, at => {
      if not kept.has(parts[at]) { return none }
      some(if parts[at] is :changed { row.of_one(Cell.new(16 * at, value)) } else { traps[at] })
    })

    if rows.all(half => half is none) { return none }
    some(tree.block(16, Block { lower: rows[0], upper: rows[1] }))
  })
}
