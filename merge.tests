import ./intmap { IntMap }
import ./model { choose, expect_matches, model_of, pairs_of, plain_merge }
import ./samples { Family, Pairs, Refused, larger, numbered, set_of, subset, versions_of }
import ./traps { Part, Scale, Traps, expect_same, in_left, in_right }

// The general merge.

fn expect_plain_merge(left_pairs: [(Int, u8)], right_pairs: [(Int, u8)]) {
  (left, right) = (IntMap.of_pairs(left_pairs), IntMap.of_pairs(right_pairs))
  (left_model, right_model) = (Map.of_pairs(left_pairs), Map.of_pairs(right_pairs))
  for left_only in Side.all {
    for right_only in Side.all {
      var asked = List<Int>()
      merged = left.merge(right, left_only, right_only, (key, a, b) => {
        asked.push(key)
        choose(key, a, b)
      })

      expect_matches(merged, plain_merge(left_model, right_model, left_only, right_only, choose))
      expect asked == left_model.keys().filter(key => right_model.has(key)).sorted()
    }
  }

  expect_matches(left, left_model)
  expect_matches(right, right_model)
}

test "a merge agrees with a plain one" (left: Pairs, right: Pairs) {
  expect_plain_merge(numbered(left), numbered(right))
}

test "every pair of maps over six keys merges as a plain one does" {
  keys = [Int.min_value(), -1, 0, 1, 3, Int.max_value()]
  for left in 0..64 {
    for right in 0..64 {
      expect_plain_merge(subset(keys, left, 8), subset(keys, right, 2))
    }
  }
}

// These keys are at both ends of each row of a block, and just outside it.
test "every pair of maps around one block merges as a plain one does" {
  keys = [-33, -32, -17, -16, -1, 0]
  expect_plain_merge(subset(keys, each(0..64), 8), subset(keys, each(0..64), 2))
}

test "every pair of maps around the ends of the zones merges as a plain one does" {
  keys = [-(1 << 32) - 1, -(1 << 32), -1, 0, (1 << 32) - 1, 1 << 32]
  expect_plain_merge(subset(keys, each(0..64), 8), subset(keys, each(0..64), 2))
}

test "a merge stops at its closure's first failure" {
  map = IntMap<u8>.of_pairs([(5, 1), (-9, 0), (-2, 1)])
  expect map.merge(map, :keep, :keep, (key, a, _) => if a > 0 {
    fail Refused { key }
  } else {
    :left
  }) fails Refused { key: -2 }
}

test "a merge that fails asks about no later key, and leaves both maps as they were" {
  a = IntMap<Int>.of_pairs([(1, 10), (2, 20), (40, 30)])
  b = IntMap<Int>.of_pairs([(1, 11), (2, 21), (40, 31), (50, 5)])
  var asked = List<Int>()
  expect a.merge(b, :keep, :keep, (key, x, y) => {
    asked.push(key)
    if key == 2 { fail Refused { key } }
    :value(x + y)
  }) fails Refused { key: 2 }

  expect asked == [1, 2]
  expect "{a}" == `IntMap { 1: 10, 2: 20, 40: 30 }`
  expect "{b}" == `IntMap { 1: 11, 2: 21, 40: 31, 50: 5 }`
}

// The merge of versions.

fn expect_join(left_only: Side, right_only: Side, equal: Side, expected: List<(Int, Int)>) {
  left = IntMap<Int>.of_pairs([(1, 10), (2, 20), (3, 30)])
  right = IntMap<Int>.of_pairs([(1, 10), (2, 25), (4, 40)])
  var asked = List<Int>()
  joined = left.merge_versions(right, left_only, right_only, equal, (key, a, b) => {
    asked.push(key)
    larger(key, a, b)
  })

  expect joined == IntMap.of_pairs(expected) and asked == [2]
}

test "a join keeps or drops each kind of key as it's told" {
  expect_join(:keep, :keep, :keep, [(1, 10), (2, 25), (3, 30), (4, 40)])
  expect_join(:drop, :keep, :keep, [(1, 10), (2, 25), (4, 40)])
  expect_join(:drop, :keep, :drop, [(2, 25), (4, 40)])
  expect_join(:drop, :drop, :keep, [(1, 10), (2, 25)])
}

test "merge_versions asks only about the values that differ" (family: Family) {
  (left, right) = versions_of(family)
  (left_only, right_only, equal) = (each(Side.all), each(Side.all), each(Side.all))
  var asked = List<Int>()
  merged = left.merge_versions(right, left_only, right_only, equal, (key, a, b) => {
    asked.push(key)
    choose(key, a, b)
  })

  expected = plain_merge(model_of(left), model_of(right), left_only, right_only, (key, a, b) => {
    if a != b { choose(key, a, b) } else if equal is :keep { :left } else { :drop }
  })

  expect_matches(merged, expected)
  expect asked == left.keys().filter(key => right.has(key) and left.get(key) != right.get(key))
}

test "merge_versions stops at its closure's first failure" {
  left = IntMap<u8>.of_pairs([(5, 1), (-9, 0), (-2, 1)])
  right = left.with_entry(5, 2).with_entry(-2, 2)
  expect left.merge_versions(right, :keep, :keep, :keep, (key, _, _) => {
    fail Refused { key }
  }) fails Refused { key: -2 }
}

test "a join of maps of maps asks only about what differs, at each level" {
  inner = IntMap<Int>.of_pairs([(0, 1), (8, 2)])
  other = IntMap<Int>.of_pairs([(0, 1), (8, 5), (16, 7)])
  left = IntMap.of_pairs([(1, inner), (2, inner)])
  right = IntMap.of_pairs([(1, inner), (2, other), (3, IntMap<Int>.new())])
  var outer_asked = List<Int>(), inner_asked = List<Int>()
  joined = left.merge_versions(right, :keep, :keep, :keep, (key, ours, theirs) => {
    outer_asked.push(key)
    :value(ours.merge_versions(theirs, :drop, :drop, :keep, (field, a, b) => {
      inner_asked.push(field)
      larger(field, a, b)
    }))
  })

  expect outer_asked == [2] and inner_asked == [8]
  expect "{joined}" == `IntMap { 1: IntMap { 0: 1, 8: 2 }, 2: IntMap { 0: 1, 8: 5 }, 3: IntMap {} }`
}

// The merges by key.

test "union, intersection and difference agree with those of Maps" (family: Family) {
  (left, right) = versions_of(family)
  expect_matches(left.union(right), Map.of_pairs(pairs_of(right) + pairs_of(left)))

  shared = pairs_of(left).filter(((key, _)) => right.has(key))
  expect_matches(left.intersection(right), Map.of_pairs(shared))

  unshared = pairs_of(left).filter(((key, _)) => not right.has(key))
  expect_matches(left.difference(right), Map.of_pairs(unshared))
}

test "sets have a union, an intersection and a difference" {
  (s, t) = (set_of([1, 2, 64]), set_of([-7, 1, 64]))
  expect s.union(t).keys() == [-7, 1, 2, 64]
  expect s.intersection(t).keys() == [1, 64]
  expect s.difference(t).keys() == [2]
}

// Values that are equal but not identical, or aren't equal to themselves.

test "a value that isn't equal to itself is different, even in a shared branch" {
  map = IntMap<F64>.of_pairs([(1, 0.0 / 0.0), (2, 0.5)])
  expect map.merge_versions(map, :drop, :drop, :drop, (_, _, _) => :left).keys() == [1]
}

test "merge_versions finds two zeros equal, and asks about two NaNs" {
  left = IntMap<F64>.of_pairs([(1, 0.0), (3, 0.0 / 0.0)])
  right = IntMap<F64>.of_pairs([(1, -0.0), (2, 5.0), (3, 0.0 / 0.0)])
  var asked = List<Int>()
  merged = left.merge_versions(right, :keep, :keep, :keep, (key, _, _) => {
    asked.push(key)
    :drop
  })

  expect merged == IntMap<F64>.of_pairs([(1, 0.0), (2, 5.0)]) and asked == [3]
}

// Whether the map has this very value at keys 1 and 2.
fn has_zeros(map: IntMap<F64>, zero: F64) -> Bool {
  [1, 2].all(key => map.get(key)?.bits() == zero.bits())
}

test "union, intersection and merge give the very value that was chosen" {
  a = IntMap<F64>.of_pairs([(1, 0.0), (2, 0.0)])
  b = IntMap<F64>.of_pairs([(1, -0.0), (2, -0.0), (100, 5.0)])
  expect has_zeros(a.union(b), 0.0) and has_zeros(a.intersection(b), 0.0)
  expect has_zeros(b.union(a), -0.0) and has_zeros(b.intersection(a), -0.0)
  expect has_zeros(a.merge(b, :keep, :keep, (_, _, _) => :left), 0.0)
  expect has_zeros(a.merge(b, :keep, :keep, (_, _, _) => :right), -0.0)
}

test "a value that was chosen is kept, even if the right map is equal to the result" {
  far = each(2, 20, 2_000)
  (left, right) =
    (IntMap<F64>.of_pairs([(1, -0.0), (far, 1.0)]), IntMap<F64>.of_pairs([(1, 0.0), (far, 0.0)]))
  merged = left.merge(right, :keep, :keep, (key, _, _) => if key == 1 { :left } else { :right })
  expect merged == right and (try merged.get(1)).bits() == (-0.0).bits()

  united = left.without(far).union(right)
  expect united == right and (try united.get(1)).bits() == (-0.0).bits()

  joined = left.merge_versions(right, :keep, :keep, :keep, (_, _, _) => :value(-0.0))
  expect joined == right and (try joined.get(far)).bits() == (-0.0).bits()
}

// What a merge leaves unvisited.

// `==` skips nothing for a type that has its own test. This one panics on a one-sided value.
type Guarded { is_one_sided: Bool }

Guarded is Equal {
  fn equals(self, other: Self) -> Bool {
    if @is_one_sided or other.is_one_sided { panic("a one-sided value was compared") }
    true
  }
}

fn guarded_map(pairs: [(Int, u8)], other: [(Int, u8)]) -> IntMap<Guarded> {
  IntMap.of_pairs(pairs.map(pair => (pair.0, Guarded { is_one_sided: not other.has(pair) })))
}

test "no merge compares a one-sided value, even if it has to compare the rest" {
  keys = [0, 1, 16, 32, 33, 1_000]
  (ours, theirs) = (subset(keys, each(0..64), 0), subset(keys, each(0..64), 0))
  (left, right) = (guarded_map(ours, theirs), guarded_map(theirs, ours))
  shared = left.keys().filter(key => right.has(key))
  expect left.merge_versions(right, :drop, :drop, :keep, (_, _, _) => :drop).keys() == shared
  expect left.intersection(right).keys() == shared
}

fn merge_of<V: Owned>(
  left: Tree<V>,
  right: Tree<V>,
  sides: Sides,
  are_equal: fn(Pair<V>) -> Bool,
  both: fn(Int, V, V) -> Choice<V>,
) -> Merged<Node<V>> {
  var coin = Coin.new()
  merge(left, right, sides, edit coin, are_equal, both)
}

fn tree_of(from: Int, to: Int) -> Tree<Int> {
  var root = tree.leaf(Cell.new(from, 0))
  for key in from + 1..to { root = tree.with_entry(root, Cell.new(key, 0)) }
  root
}

// How many pairs of nodes, rows or entries a merge looks at. It asks whether each pair is equal.
fn visits(left: Tree<Int>, right: Tree<Int>, sides: Sides) -> Int {
  var count = 0
  _ = merge_of(
    left,
    right,
    Sides { ..sides, equal: :keep_either },
    _ => {
      count += 1
      false
    },
    (_, _, _) => :right,
  )

  count
}

test "a one-sided branch is kept or dropped without a look inside it" {
  sides = Sides { left_only: each(Side.all), right_only: each(Side.all) }
  large = tree_of(0, 1024)
  expect visits(large, tree_of(1024, 2048), sides) == 1
  expect visits(large, tree_of(-1024, 0), sides) == 1

  // These go down one path of five branches, and pass a one-sided branch at each. It ends in a
  // block, a row and an entry.
  expect visits(large, tree.leaf(Cell.new(700, 0)), sides) == 8
  expect visits(tree.leaf(Cell.new(700, 0)), large, sides) == 8
}

test "a merge that changes nothing on the left builds nothing" {
  sides = Sides { left_only: :keep, right_only: each(Side.all) }
  merged = merge_of(tree_of(-50, 50), tree_of(-7, 20), sides, _ => false, (_, _, _) => :left)
  expect merged is :edited(:unchanged)
}

// The pairs that `==` is tried on and finds unequal, when two versions differ at one key.
fn found_unequal(key: Int) -> Int {
  before = tree_of(0, 1024)
  after = tree.with_entry(before, Cell.new(key, 1))
  var count = 0
  sides = Sides { left_only: :keep, right_only: :keep, equal: :keep_either }
  _ = merge_of(
    before,
    after,
    sides,
    pair => {
      count += Int(not pair.is_equal())
      pair.is_equal()
    },
    (_, _, _) => :right,
  )

  count
}

test "a half isn't compared if the other one shows that it has the difference" {
  expect found_unequal(16) == 2  // Only the roots and the entries are.
  expect found_unequal(1024 - 32) == 8
}

// The kinds of part that a merge is to keep. Of those that are `changed`, it keeps the left entry.
fn kept_parts(sides: Sides, both: Side) -> List<Part> {
  Part.all.filter(part => match part {
    :neither => false
    :left_only => sides.left_only is :keep
    :right_only => sides.right_only is :keep
    :shared | :changed => both is :keep
  })
}

test "no merge goes into a one-sided part, and only the general one into a shared part" {
  scale = each(Scale.all)
  (parts, traps) = (each(scale.layouts(Part.all)), Traps<u8>.new(scale))
  left = traps.tree_with(parts, in_left, 1) else return
  right = traps.tree_with(parts, in_right, 2) else return

  (sides, both) = (Sides { left_only: each(Side.all), right_only: each(Side.all) }, each(Side.all))
  choice: Choice<u8> = if both is :keep { :left } else { :drop }
  tie: Tie = if both is :keep { each(Tie.keep_left, Tie.keep_either) } else { :drop }
  skipping = Sides { ..sides, equal: tie }
  var results: List<Merged<Node<u8>>> = [
    merge_of(left, right, skipping, pair => pair.is_equal(), (_, _, _) => choice),
    merge_of(left, right, skipping, pair => pair.is_equal_group(), (_, _, _) => choice),
  ]

  // The general merge asks about every key that both trees have.
  if not parts.has(:shared) {
    results.push(merge_of(left, right, sides, _ => false, (_, _, _) => choice))
  }

  expected = traps.tree_with(parts, kept_parts(sides, both), 1)
  for merged in take results {
    expect_same(merged.outcome(right).applied_to(left), expected)
  }
}
