import sim
import ./intmap { IntMap }
import ./samples { Family, every_map, set_of, small_worlds }
import ./traps { Part, Scale, Traps, expect_same, in_left, in_right }

test "a map is split by a set, and a set by a map" {
  facts = IntMap<Int>.of_pairs([(1, 10), (2, 20), (3, 30), (4, 40)])
  live = set_of([2, 4, 9])
  expect facts.only_keys_of(live) == IntMap<Int>.of_pairs([(2, 20), (4, 40)])
  expect facts.without_keys_of(live) == IntMap<Int>.of_pairs([(1, 10), (3, 30)])
  expect live.only_keys_of(facts) == set_of([2, 4])
  expect live.without_keys_of(facts) == set_of([9])
}

test "only the right map's keys count, in every zone" {
  (least, greatest) = (Int.min_value(), Int.max_value())
  left = IntMap<Text>.of_pairs([(least, "a"), (-1, "b"), (0, "c"), (1 << 32, "d"), (greatest, "e")])
  right = IntMap<Bool>.of_pairs([(least, false), (0, false), (1, true), (greatest, true)])
  expect left.only_keys_of(right)
    == IntMap<Text>.of_pairs([(least, "a"), (0, "c"), (greatest, "e")])
  expect left.without_keys_of(right) == IntMap<Text>.of_pairs([(-1, "b"), (1 << 32, "d")])
}

test "a key whose value is none counts too" {
  (left, right) = (set_of([1, 2, 900]), IntMap<Int?>.of_pairs([(1, none), (900, none)]))
  expect left.only_keys_of(right).keys() == [1, 900] and left.without_keys_of(right).keys() == [2]
}

test "either map may be empty" {
  (facts, empty) = (IntMap<Int>.of_pairs([(5, 50)]), IntMap<Int>.new())
  expect facts.only_keys_of(set_of([])) == empty and facts.without_keys_of(set_of([])) == facts
  expect empty.only_keys_of(set_of([5])) == empty and empty.without_keys_of(set_of([5])) == empty
}

fn total(map: IntMap<Int>) -> Int { map.iter().map(entry => entry.value).sum() }

test "the two parts make up the left map" {
  left = IntMap.of_pairs(List.filled_by(100, key => (key, key)))
  thirds = set_of(List.filled_by(61, at => 3 * at - 30))
  (inside, outside) = (left.only_keys_of(thirds), left.without_keys_of(thirds))
  expect inside.size() == 34 and total(inside) == 1_683
  expect outside.size() == 66 and total(outside) == 3_267
  expect inside.union(outside) == left
}

test "a zero keeps its sign, and a NaN is kept" {
  left = IntMap<F64>.of_pairs([(1, -0.0), (2, 0.0 / 0.0), (3, 5.0)])
  right = IntMap<Text>.of_pairs([(1, "x"), (2, "y")])
  inside = left.only_keys_of(right)
  expect inside.keys() == [1, 2]
  expect (try inside.get(1)).bits() == (-0.0).bits() and (try inside.get(2)).is_nan()
  expect left.without_keys_of(right) == IntMap<F64>.of_pairs([(3, 5.0)])
}

// A unique type can't be compared or copied.
unique type Lock { number: Int }
unique type Lease { holder: Text }

test "neither map's values have to be compared or copied" {
  left = IntMap.of_pairs([1, 2, 3].map(key => (key, Lock { number: 10 * key })))
  right = IntMap.of_pairs([2, 3, 4].map(key => (key, Lease { holder: "x" })))
  (inside, outside) = (left.only_keys_of(right), left.without_keys_of(right))
  expect inside.iter().map(entry => (entry.key, entry.value.number)) == [(2, 20), (3, 30)]
  expect outside.iter().map(entry => (entry.key, entry.value.number)) == [(1, 10)]
}

// Comparing with a new map checks the shape and the stored sizes, as well as the entries.
fn expect_plain_split<V: Owned + Equal + Copy, W: Owned>(left: IntMap<V>, right: IntMap<W>) {
  pairs = left.iter().map(entry => (entry.key, entry.value))
  keys = Set.of(right.keys())
  expect left.only_keys_of(right) == IntMap.of_pairs(pairs.filter(((key, _)) => keys.has(key)))
  expect left.without_keys_of(right)
    == IntMap.of_pairs(pairs.filter(((key, _)) => not keys.has(key)))
}

test "a split agrees with a plain one" (family: Family) {
  (wholes, floats) = (family.maps(value => value.whole), family.maps(value => value.float))
  expect_plain_split(wholes[0], floats[1])
  expect_plain_split(wholes[1], wholes[2])
  expect_plain_split(set_of(wholes[2].keys()), floats[0])
}

test "every pair of maps over four keys is split as a plain version does" {
  maps = every_map(each(small_worlds))
  for left in maps {
    for right in maps { expect_plain_split(left, set_of(right.keys())) }
  }
}

test "a split that keeps every entry builds nothing" (family: Family) {
  maps = family.maps(value => value.whole)
  (left, all, others) =
    (maps[0], set_of(maps[0].union(maps[1]).keys()), set_of(maps[1].difference(maps[0]).keys()))
  var inside = IntMap<Int>.new(), outside = IntMap<Int>.new()
  built = sim.bytes_allocated(() => {
    inside = left.only_keys_of(all)
    outside = left.without_keys_of(others)
  })

  expect inside == left and outside == left
  expect built == 0
}

test "it goes into no one-sided part" {
  // Trees of two types can't share a part.
  scale = each(Scale.all)
  parts = each(scale.layouts(Part.all.filter(part => part is not :shared)))
  traps = Traps<Int>.new(scale)
  left = traps.tree_with(parts, in_left, 1) else return
  right = Traps<()>.new(scale).tree_with(parts, in_right, ()) else return
  (inside, outside) = (restrict(left, right, :both), restrict(left, right, :left_only))
  expect_same(inside.applied_to(left), traps.tree_with(parts, [:changed], 1))
  expect_same(outside.applied_to(left), traps.tree_with(parts, [:left_only], 1))
}
