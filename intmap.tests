import cores
import random { Rng }
import sim
import ./samples { Family, Gap, Key, Pairs, Refused, Write, byte_of, numbered, set_of, written }
import ./traps { trap }

test "storing a value leaves the earlier version as it was" {
  before = IntMap<Text>.of_pairs([(1, "one"), (-1, "minus one")])
  after = before.with_entry(1, "uno").with_entry(2, "dos")
  expect before.get(1) == "one" and not before.has(2) and before.size() == 2
  expect after.get(1) == "uno" and after.get(-1) == "minus one" and after.size() == 3
}

test "an empty map has nothing" {
  map = IntMap<Text>.new()
  expect map.is_empty() and map.size() == 0 and map.get(0) is none
  expect not map.with_entry(0, "zero").is_empty()
}

test "lookups agree with a Map" (pairs: Pairs, other: Key) {
  map = IntMap.of_pairs(numbered(pairs))
  model = Map.of_pairs(numbered(pairs))
  expect map.size() == model.size
  for key, value in model { expect map.get(key) == value }
  expect map.get(other.number()) == model.get(other.number())
}

// The plain version of `of_pairs`.
fn stored_one_by_one(pairs: [(Int, u8)]) -> IntMap<u8> {
  var map = IntMap<u8>.new()
  for (key, value) in pairs { map = map.with_entry(key, value) }
  map
}

test "of_pairs builds the tree that storing each pair would" (pairs: Pairs) {
  expect IntMap.of_pairs(numbered(pairs)) == stored_one_by_one(numbered(pairs))
}

test "of_pairs keeps each key's last value, in a list that's long enough for a radix sort" {
  var rng = random.new(1)
  keys = variables(edit rng, first: -300, count: 1_000)
  pairs = List.filled_by(3_000, _ => any_pair(edit rng, keys))
  expect IntMap.of_pairs(pairs) == stored_one_by_one(pairs)
}

test "the order of insertion doesn't change the shape" (pairs: Pairs) {
  var distinct = Map.of_pairs(numbered(pairs)).map((key, value) => (key, value))
  map = IntMap.of_pairs(distinct)
  distinct.sort()
  expect IntMap.of_pairs(distinct).roots == map.roots
  expect IntMap.of_pairs(distinct.reversed()).roots == map.roots
  expect stored_one_by_one(distinct).roots == map.roots
  expect stored_one_by_one(distinct.reversed()).roots == map.roots
}

fn height(node: tree.Node<u8>) -> Int {
  :branch(branch) = node.body else return 0
  1 + max(height(branch.lower), height(branch.upper))
}

// The keys that are one bit away from `base`, and `base` itself, give the longest path to it.
fn deepest_around(base: Int) -> IntMap<u8> {
  var map = IntMap<u8>.of_pairs([(base, 0)])
  for bit in 0..64 { map = map.with_entry(base ^ (1 <<% bit), 1) }
  map
}

test "the deepest tree has one branch for each bit between the sign and the five of a block" {
  base = each(Int.min_value(), Int.max_value())
  map = deepest_around(base)
  expect height(try map.roots[zone.of(base)]) == 64 - 1 - 5
  expect map.get(base) == 0 and map.get(base ^ 1) == 1 and not map.has(base ^ 3)
}

test "large keys put no branches above the small ones" {
  base = each(-1, 0)
  map = deepest_around(base)
  expect height(try map.roots[zone.of(base)]) == 32 - 5
  expect map.get(base) == 0 and map.get(base ^ 1) == 1 and not map.has(base ^ 3)
}

fn pairs_of(map: IntMap<u8>) -> List<(Int, u8)> {
  map.iter().map(entry => (entry.key, entry.value))
}

fn sorted_pairs(model: Map<Int, u8>) -> List<(Int, u8)> {
  model.map((key, value) => (key, value)).sorted()
}

test "negative keys come first" {
  (least, greatest) = (Int.min_value(), Int.max_value())
  map = IntMap<u8>.of_pairs([(1, 0), (greatest, 0), (-1, 0), (0, 0), (least, 0), (-2, 0)])
  expect map.keys() == [least, -2, -1, 0, 1, greatest]
}

test "iteration gives each entry once, in order" (pairs: Pairs) {
  map = IntMap.of_pairs(numbered(pairs))
  expected = sorted_pairs(Map.of_pairs(numbered(pairs)))
  expect pairs_of(map) == expected
  expect map.first().map(entry => (entry.key, entry.value)) == expected.first()
  expect map.last().map(entry => (entry.key, entry.value)) == expected.last()
}

// It has a key in each zone but the one below 0, and at both ends of the Ints.
fn letters() -> IntMap<Text> {
  IntMap.of_pairs([
    (Int.max_value(), "d"),
    (0, "c"),
    (Int.min_value(), "a"),
    (-4_294_967_297, "b"),
    (4_294_967_296, "e"),
  ])
}

test "an iterator goes on with its own version after another is made" {
  map = letters()
  var entries = map.iter()
  expect entries.next()?.key == Int.min_value()
  later = map.without(0).with_entry(-1, "x")
  rest = (take entries).map(entry => entry.key)
  expect rest == [-4_294_967_297, 0, 4_294_967_296, Int.max_value()]
  expect later.keys() == [Int.min_value(), -4_294_967_297, -1, 4_294_967_296, Int.max_value()]
}

test "the largest keys are printed in full, and in signed order" {
  expect "{letters()}"
    == `IntMap { -9223372036854775808: "a", -4294967297: "b", 0: "c", 4294967296: "e", `
      + `9223372036854775807: "d" }`
}

fn printed<V: Owned + Shown>(take pairs: List<(Int, V)>) -> Text { "{IntMap.of_pairs(pairs)}" }

test "texts and characters are printed in quotes, and escaped" {
  expect printed<Text>([(2, "b"), (-1, "a")]) == `IntMap { -1: "a", 2: "b" }`
  expect printed<Text>([(1, "a, 2: b")]) == `IntMap { 1: "a, 2: b" }`
  expect printed<Text>([(1, "a"), (2, "b")]) == `IntMap { 1: "a", 2: "b" }`
  expect printed<Text>([(1, "")]) == `IntMap { 1: "" }`
  expect printed<Char>([(1, 'a')]) == `IntMap { 1: 'a' }`
  expect printed<Text>([(1, "say \"hi\"\n")]) == `IntMap { 1: "say \"hi\"\n" }`
  expect printed([(1, IntMap<Text>.of_pairs([(7, "a")]))]) == `IntMap { 1: IntMap { 7: "a" } }`
}

test "other values are printed as they are by themselves" {
  expect printed<Text>([]) == `IntMap {}`
  expect printed<Int>([(3, 30), (-2, 20)]) == `IntMap { -2: 20, 3: 30 }`
  expect printed<Bool>([(1, true)]) == `IntMap { 1: true }`
  expect printed<F64>([(1, 1.5)]) == `IntMap { 1: 1.5 }`
  expect printed<List<Text>>([(1, ["a", "b"])]) == `IntMap { 1: ["a", "b"] }`
}

fn expect_printed_as_a_map<V: Owned + Copy + Shown>(pairs: [(Key, V)]) {
  sorted = pairs.map(((key, value)) => (key.number(), value)).sorted_by(pair => pair.0)
  expect printed(sorted) == "Int{Map.of_pairs(sorted)}"
}

type Name = distinct Text
type Label { words: Text }

Label is Shown {
  fn text(self) -> Text { @words }
}

test "a value prints as it does in a standard Map" (
  texts: List<(Key, Text)>,
  characters: List<(Key, Char)>,
  numbers: List<(Key, (u8, F64?))>,
) {
  expect_printed_as_a_map(texts)
  expect_printed_as_a_map(characters)
  expect_printed_as_a_map(numbers)
  expect_printed_as_a_map(texts.map(((key, text)) => (key, Name(text))))
  expect_printed_as_a_map(texts.map(((key, text)) => (key, Frozen.of(text))))
  expect_printed_as_a_map(texts.map(((key, text)) => (key, Fact.named(text))))
  expect_printed_as_a_map(texts.map(((key, text)) => (key, Label { words: text })))
}

test "maps of texts print the same only if they're equal" (a: Text, b: Text) {
  expect printed<Text>([(1, "{a}, 2: {b}")]) != printed<Text>([(1, a), (2, b)])
  expect printed<Text>([(1, "{a}\", 2: \"{b}")]) != printed<Text>([(1, a), (2, b)])
  expect (printed<Text>([(1, a)]) == printed<Text>([(1, b)])) == (a == b)
}

// Comparing the trees checks the shape and the stored sizes, as well as the entries.
fn expect_matches(map: IntMap<u8>, model: Map<Int, u8>) {
  expect pairs_of(map) == sorted_pairs(model) and map.size() == model.size
  expect map.roots == IntMap.of_pairs(sorted_pairs(model)).roots
}

type Edit = store(Key, u8) | remove(Key) | remove_existing(u8) | keep_below(u8) | halve

// Each step starts from an earlier version, which its number picks.
test "edits agree with a Map, and no version ever changes" (start: Pairs, steps: List<(u8, Edit)>) {
  var versions: List<(IntMap<u8>, Map<Int, u8>)> = []
  versions.push((IntMap.of_pairs(numbered(start)), Map.of_pairs(numbered(start))))
  for (pick, step) in steps {
    at = versions.size - 1 - Int(pick) % versions.size
    map = versions[at].0
    var model = copy versions[at].1
    edited = match step {
      :store(key, value) => {
        model[key.number()] = value
        map.with_entry(key.number(), value)
      }
      :remove(key) => {
        _ = model.swap_remove(key.number())
        map.without(key.number())
      }
      :remove_existing(position) => {
        if model.size == 0 { continue }
        key = model.keys()[Int(position) % model.size]
        _ = model.swap_remove(key)
        map.without(key)
      }
      :keep_below(limit) => {
        model.retain((_, value) => value < limit)
        map.filter((_, value) => value < limit)
      }
      :halve => {
        model = Map.of_pairs(model.map((key, value) => (key, value / 2)))
        map.map_values((_, value) => value / 2)
      }
    }

    versions.push((edited, model))
  }

  for (map, model) in versions { expect_matches(map, model) }
}

test "an edit that changes nothing builds nothing" {
  root = try IntMap<u8>.of_pairs([(1, 0), (2, 0), (300, 0)]).roots[zone.of(1)]
  expect root.without(0) is :unchanged
  expect root.filter((_, _) => true) is :unchanged
}

test "filter and map_values stop at the least key that their closure fails on" {
  map = IntMap<u8>.of_pairs([(5, 1), (-9, 0), (-2, 1)])
  expect map.filter((key, value) => if value > 0 {
    fail Refused { key }
  } else {
    true
  }) fails Refused { key: -2 }

  expect map.map_values((key, value) => if value > 0 {
    fail Refused { key }
  } else {
    "ok"
  }) fails Refused { key: -2 }
}

// Gives each of the four choices for some values, and doesn't treat the two sides alike.
fn choose(key: Int, left: u8, right: u8) -> Choice<u8> {
  match (key.floor_mod(4) + Int(left) + 2 * Int(right)) % 4 {
    0 => :left
    1 => :right
    2 => :drop
    else => :value(left -% right)
  }
}

// A merge as SPEC.md describes it, one key at a time.
fn plain_merge(
  left: Map<Int, u8>,
  right: Map<Int, u8>,
  left_only: Side,
  right_only: Side,
  both: fn(Int, u8, u8) -> Choice<u8>,
) -> Map<Int, u8> {
  var merged = Map<Int, u8>()
  for key, value in left {
    if right.get(key) is some(other) {
      match both(key, value, other) {
        :left => merged[key] = value
        :right => merged[key] = other
        :value(combined) => merged[key] = combined
        :drop => {}
      }
    } else if left_only is :keep {
      merged[key] = value
    }
  }

  for key, value in right {
    if not left.has(key) and right_only is :keep { merged[key] = value }
  }

  merged
}

fn expect_plain_merge(left_pairs: [(Int, u8)], right_pairs: [(Int, u8)]) {
  (left, right) = (IntMap.of_pairs(left_pairs), IntMap.of_pairs(right_pairs))
  (left_model, right_model) = (Map.of_pairs(left_pairs), Map.of_pairs(right_pairs))
  for left_only in Side.all {
    for right_only in Side.all {
      var asked = List<Int>()
      merged = left.merge(right, left_only, right_only, (key, a, b) => {
        asked.push(key)
        choose(key, a, b)
      })

      expect_matches(merged, plain_merge(left_model, right_model, left_only, right_only, choose))
      expect asked == left_model.keys().filter(key => right_model.has(key)).sorted()
    }
  }

  expect_matches(left, left_model)
  expect_matches(right, right_model)
}

test "a merge agrees with a plain one" (left: Pairs, right: Pairs) {
  expect_plain_merge(numbered(left), numbered(right))
}

// The entries for those of the keys whose bit is set in `members`.
fn subset(keys: [Int], members: Int, value: u8) -> List<(Int, u8)> {
  var pairs = List<(Int, u8)>()
  for at, key in keys {
    if (members >> at) & 1 == 1 { pairs.push((key, value)) }
  }

  pairs
}

test "every pair of maps over six keys merges as a plain one does" {
  keys = [Int.min_value(), -1, 0, 1, 3, Int.max_value()]
  for left in 0..64 {
    for right in 0..64 {
      expect_plain_merge(subset(keys, left, 8), subset(keys, right, 2))
    }
  }
}

test "a merge stops at its closure's first failure" {
  map = IntMap<u8>.of_pairs([(5, 1), (-9, 0), (-2, 1)])
  expect map.merge(map, :keep, :keep, (key, a, _) => if a > 0 {
    fail Refused { key }
  } else {
    :left
  }) fails Refused { key: -2 }
}

test "a merge that fails asks about no later key, and leaves both maps as they were" {
  a = IntMap<Int>.of_pairs([(1, 10), (2, 20), (40, 30)])
  b = IntMap<Int>.of_pairs([(1, 11), (2, 21), (40, 31), (50, 5)])
  var asked = List<Int>()
  expect a.merge(b, :keep, :keep, (key, x, y) => {
    asked.push(key)
    if key == 2 { fail Refused { key } }
    :value(x + y)
  }) fails Refused { key: 2 }

  expect asked == [1, 2]
  expect "{a}" == `IntMap { 1: 10, 2: 20, 40: 30 }`
  expect "{b}" == `IntMap { 1: 11, 2: 21, 40: 31, 50: 5 }`
}

// Two versions of one map, which share its nodes.
fn versions_of(family: Family) -> (IntMap<u8>, IntMap<u8>) {
  maps = family.sharing_maps(byte_of)
  (maps[0], maps[1])
}

fn model_of(map: IntMap<u8>) -> Map<Int, u8> { Map.of_pairs(pairs_of(map)) }

test "merge_versions asks only about the values that differ" (family: Family) {
  (left, right) = versions_of(family)
  (left_only, right_only, equal) = (each(Side.all), each(Side.all), each(Side.all))
  var asked = List<Int>()
  merged = left.merge_versions(right, left_only, right_only, equal, (key, a, b) => {
    asked.push(key)
    choose(key, a, b)
  })

  expected = plain_merge(model_of(left), model_of(right), left_only, right_only, (key, a, b) => {
    if a != b { choose(key, a, b) } else if equal is :keep { :left } else { :drop }
  })

  expect_matches(merged, expected)
  expect asked == left.keys().filter(key => right.has(key) and left.get(key) != right.get(key))
}

test "union, intersection and difference agree with those of Maps" (family: Family) {
  (left, right) = versions_of(family)
  expect_matches(left.union(right), Map.of_pairs(pairs_of(right) + pairs_of(left)))

  shared = pairs_of(left).filter(((key, _)) => right.has(key))
  expect_matches(left.intersection(right), Map.of_pairs(shared))

  unshared = pairs_of(left).filter(((key, _)) => not right.has(key))
  expect_matches(left.difference(right), Map.of_pairs(unshared))
}

test "sets have a union, an intersection and a difference" {
  (s, t) = (set_of([1, 2, 64]), set_of([-7, 1, 64]))
  expect s.union(t).keys() == [-7, 1, 2, 64]
  expect s.intersection(t).keys() == [1, 64]
  expect s.difference(t).keys() == [2]
}

test "a value that isn't equal to itself is different, even in a shared branch" {
  map = IntMap<F64>.of_pairs([(1, 0.0 / 0.0), (2, 0.5)])
  expect map.merge_versions(map, :drop, :drop, :drop, (_, _, _) => :left).keys() == [1]
}

test "maps are equal just when their entries are" (family: Family) {
  (left, right) = versions_of(family)
  expect (left == right) == (pairs_of(left) == pairs_of(right))
  expect left == IntMap.of_pairs(pairs_of(left).reversed())
}

test "filter and map_values call their closure once for each key, in order" (pairs: Pairs) {
  map = IntMap.of_pairs(numbered(pairs))
  var asked = List<Int>()
  _ = map.filter((key, value) => {
    asked.push(key)
    value % 2 == 0
  })

  _ = map.map_values((key, _) => asked.push(key))
  expect asked == map.keys() + map.keys()
}

// The plain version of an analyzer's facts, which each step keeps beside the real ones.
data Tracked { map: IntMap<u8>, model: Map<Int, u8> }

fn Tracked.of(pairs: [(Int, u8)]) -> Tracked {
  Tracked { map: IntMap.of_pairs(pairs), model: Map.of_pairs(pairs) }
}

// Mostly consecutive numbers from `first` on, with a tenth scattered over all the Ints.
fn variables(edit rng: Rng, first: Int, count: Int) -> List<Int> {
  List.filled_by(count, at => if rng.below(10) == 0 { Int.wrap(rng.next()) } else { first + at })
}

fn any_pair(edit rng: Rng, keys: [Int]) -> (Int, u8) {
  (keys[rng.below(keys.size)], u8(rng.below(4)))
}

fn Tracked.after_arm(self, edit rng: Rng, keys: [Int]) -> Tracked {
  var map = @map, model = copy @model
  for _ in 0..rng.below(8) {
    (key, value) = any_pair(edit rng, keys)
    expect map.get(key) == model.get(key)
    if rng.below(4) == 0 {
      map = map.without(key)
      _ = model.swap_remove(key)
    } else {
      map = map.with_entry(key, value)
      model[key] = value
    }
  }

  Tracked { map, model }
}

fn Tracked.expect_plain_sweep(self, other: Tracked) {
  (left_only, right_only) = (Side.all[@map.size() % 2], Side.all[other.map.size() % 2])
  expect_matches(
    @map.merge(other.map, left_only, right_only, choose),
    plain_merge(@model, other.model, left_only, right_only, choose),
  )

  (union, both, rest) =
    (@map.union(other.map), @map.intersection(other.map), @map.difference(other.map))
  expect_matches(union, plain_merge(@model, other.model, :keep, :keep, (_, _, _) => :left))
  expect_matches(both, plain_merge(@model, other.model, :drop, :drop, (_, _, _) => :left))
  expect_matches(rest, plain_merge(@model, other.model, :keep, :drop, (_, _, _) => :drop))

  var model = copy @model
  model.retain((_, value) => value != 0)
  expect_matches(@map.filter((_, value) => value != 0), model)
}

// Goes through branches as bench/main.stet does, and checks every version at the end.
fn expect_plain_analysis(seed: u64, first: Int, count: Int, branches: Int) {
  var rng = random.new(seed)
  keys = variables(edit rng, first, count)
  var versions: List<Tracked> = [Tracked.of(keys.map(key => (key, u8(1))))]
  for at in 0..branches {
    before = versions[at]
    (left, right) = (before.after_arm(edit rng, keys), before.after_arm(edit rng, keys))
    side = Side.all[rng.below(2)]
    map = left.map.merge_versions(right.map, side, side, :keep, choose)
    model = plain_merge(left.model, right.model, side, side, (key, a, b) => {
      if a == b { :left } else { choose(key, a, b) }
    })

    expect (map == before.map) == (model == before.model)
    versions.push(Tracked { map, model })
  }

  small = Tracked.of(List.filled_by(count / 10, _ => any_pair(edit rng, keys)))
  versions[branches].expect_plain_sweep(versions[rng.below(branches)])
  versions[branches].expect_plain_sweep(small)
  small.expect_plain_sweep(versions[branches])
  for version in versions { expect_matches(version.map, version.model) }
}

test "an analysis of a small function agrees with Maps" (seed: u64, extra: u8) {
  count = 1 + Int(extra) / 2
  expect_plain_analysis(seed, first: -count / 3, count, branches: 4)
}

test "an analysis of a large function agrees with Maps" {
  first = each(-100, (1 << 32) - 500, Int.min_value(), Int.max_value() - 999)
  expect_plain_analysis(seed: 1, first, count: 1_000, branches: 10)
}

unique type Ticket { number: Int }

test "values don't have to be copied" {
  before = IntMap<Ticket>.of_pairs([(1, Ticket { number: 1 }), (2, Ticket { number: 2 })])
  after = before.with_entry(3, Ticket { number: 3 }).without(1).filter((_, _) => true)
  merged = before.merge(after, :keep, :keep, (_, _, _) => :value(Ticket { number: 4 }))
  expect merged.iter().map(entry => entry.value.number) == [1, 4, 3]
}

test "values that own memory are lent to the changes and to the closures" {
  base = IntMap<Text>.of_pairs([(1, "a")])
  (edited, target) = (base.with_entry(1, "b"), base.with_entry(1, "c"))
  expect base.changes_to(edited).first()?.kind is :changed("a", "b")
  expect base.is_within(edited, :refuse, :refuse, (_, a, b) => a < b)
  carried = target.carry(base, edited, (_, a, b, c) => :value("{a else ""}{b else ""}{c else ""}"))
  expect carried.get(1) == "abc"
}

test "a map can be a key" (pairs: Pairs) {
  map = IntMap.of_pairs(numbered(pairs))
  expect Set.of([map]).has(IntMap.of_pairs(pairs_of(map).reversed()))
}

test "a value that was chosen is kept, even if the right map is equal to the result" {
  far = each(2, 20, 2_000)
  (left, right) =
    (IntMap<F64>.of_pairs([(1, -0.0), (far, 1.0)]), IntMap<F64>.of_pairs([(1, 0.0), (far, 0.0)]))
  merged = left.merge(right, :keep, :keep, (key, _, _) => if key == 1 { :left } else { :right })
  expect merged == right and (try merged.get(1)).bits() == (-0.0).bits()

  united = left.without(far).union(right)
  expect united == right and (try united.get(1)).bits() == (-0.0).bits()

  joined = left.merge_versions(right, :keep, :keep, :keep, (_, _, _) => :value(-0.0))
  expect joined == right and (try joined.get(far)).bits() == (-0.0).bits()
}

// These keys are at both ends of each row of a block, and just outside it.
test "every pair of maps around one block merges as a plain one does" {
  keys = [-33, -32, -17, -16, -1, 0]
  expect_plain_merge(subset(keys, each(0..64), 8), subset(keys, each(0..64), 2))
}

test "every pair of maps around the ends of the zones merges as a plain one does" {
  keys = [-(1 << 32) - 1, -(1 << 32), -1, 0, (1 << 32) - 1, 1 << 32]
  expect_plain_merge(subset(keys, each(0..64), 8), subset(keys, each(0..64), 2))
}

test "a block that's filled and then emptied has the same shape as a new map at each step" {
  var map = IntMap<u8>.new(), model = Map<Int, u8>()
  (first, stride) = (each(Int.min_value(), -32, 0, Int.max_value() - 31), each(1, 17, 31))
  keys = List.filled_by(32, at => first + at * stride % 32)
  for key in keys {
    map = map.with_entry(key, 1)
    model[key] = 1
    expect_matches(map, model)
  }

  for key in keys {
    expect map.without(key ^ 32) == map and not map.has(key ^ 32)
    map = map.without(key)
    _ = model.swap_remove(key)
    expect_matches(map, model)
  }
}

test "tasks that edit and merge one map at once don't change it, or each other's versions" (
  start: Pairs,
  writes: [List<Write>; 3],
) {
  base = IntMap.of_pairs(numbered(start))
  versions = cores.map(writes, own => written(base, own, byte_of).union(base))
  expect_matches(base, Map.of_pairs(numbered(start)))
  for at, version in versions {
    alone = written(IntMap.of_pairs(numbered(start)), writes[at], byte_of)
    expect_matches(version, Map.of_pairs(numbered(start) + pairs_of(alone)))
  }
}

// The two versions share a trap, and have these values under one more key.
fn expect_shared_branch_is_skipped<V: Owned + Equal>(take ours: V, take theirs: V) {
  base = IntMap<V> { roots: [none, none, trap<V>(512), none] }
  (left, right) = (base.with_entry(2_000, ours), base.with_entry(2_000, theirs))
  expect left.merge_versions(right, :keep, :keep, :drop, (_, _, _) => :left).keys() == [2_000]
  expect left.union(right).size() == left.size()
  expect left.intersection(right).size() == left.size()
  expect left.difference(right).is_empty()
  expect left.changes_to(right).map(change => change.key) == [2_000]
  expect left.is_within(right, :refuse, :refuse, (key, _, _) => key == 2_000)
  expect base.carry(left, right, (_, _, _, _) => :edited).size() == left.size()
}

type Fact = unknown | between(Int, Int) | named(Text) | fields(IntMap<Fact>)

// Whether `==` skips a shared Frozen depends on the type that's in it.
test "a shared branch is skipped for each kind of value that the README names" {
  expect_shared_branch_is_skipped<Text>("a", "b")
  expect_shared_branch_is_skipped<List<Int>>([1], [1, 2])
  expect_shared_branch_is_skipped<(Bool, Int?)>((true, none), (true, 1))
  expect_shared_branch_is_skipped(Refused { key: 1 }, Refused { key: 2 })
  expect_shared_branch_is_skipped(IntMap<()>.new(), IntMap<()>.of_pairs([(1, ())]))
  expect_shared_branch_is_skipped<Fact>(:unknown, :fields(IntMap<Fact>.new()))
}

// `==` skips nothing for a type that has its own test. This one panics on a one-sided value.
type Guarded { is_one_sided: Bool }

Guarded is Equal {
  fn equals(self, other: Self) -> Bool {
    if @is_one_sided or other.is_one_sided { panic("a one-sided value was compared") }
    true
  }
}

fn guarded_map(pairs: [(Int, u8)], other: [(Int, u8)]) -> IntMap<Guarded> {
  IntMap.of_pairs(pairs.map(pair => (pair.0, Guarded { is_one_sided: not other.has(pair) })))
}

test "no merge compares a one-sided value, even if it has to compare the rest" {
  keys = [0, 1, 16, 32, 33, 1_000]
  (ours, theirs) = (subset(keys, each(0..64), 0), subset(keys, each(0..64), 0))
  (left, right) = (guarded_map(ours, theirs), guarded_map(theirs, ours))
  shared = left.keys().filter(key => right.has(key))
  expect left.merge_versions(right, :drop, :drop, :keep, (_, _, _) => :drop).keys() == shared
  expect left.intersection(right).keys() == shared
}

// The claims on each key's value leave out closures that edit something.
test "a closure that keeps a count gives each key the answer that it had for it" (pairs: Pairs) {
  map = IntMap.of_pairs(numbered(pairs))
  keys = map.keys()
  var count = 0
  places = map.map_values((_, _) => replace(edit count, count + 1))
  expect places.iter().map(entry => (entry.key, entry.value))
    == List.filled_by(keys.size, at => (keys[at], at))

  count = 0
  odd = places.filter((_, _) => replace(edit count, count + 1) % 2 == 1)
  expect odd == places.filter((_, at) => at % 2 == 1)

  count = 0
  blank = places.map_values((_, _) => -1)
  expect blank.merge(blank, :drop, :drop, (_, _, _) => :value(replace(edit count, count + 1)))
    == places

  count = 0
  expect blank.merge_versions(places, :drop, :drop, :drop, (_, _, _) => {
    :value(replace(edit count, count + 1))
  }) == places
}

test "merge_versions stops at its closure's first failure" {
  left = IntMap<u8>.of_pairs([(5, 1), (-9, 0), (-2, 1)])
  right = left.with_entry(5, 2).with_entry(-2, 2)
  expect left.merge_versions(right, :keep, :keep, :keep, (key, _, _) => {
    fail Refused { key }
  }) fails Refused { key: -2 }
}

test "a value of none is still an entry" {
  map = IntMap<Int?>.of_pairs([(1, none), (2, 5), (900, none)])
  expect map.get(1) is some(none) and map.get(3) is none
  expect map.has(900) and map.size() == 3 and map != map.without(1)
  expect map.merge(map, :drop, :drop, (_, _, _) => :value(none)).keys() == [1, 2, 900]
}

fn larger(_key: Int, left: Int, right: Int) -> Choice<Int> {
  if left > right { :left } else { :right }
}

test "joining a later version into an earlier one builds nothing, in either order" {
  earlier = IntMap.of_pairs(List.filled_by(1_000, key => (key, 0)))
  var later = earlier, joined = earlier
  for key in 0..1_000 by 10 { later = later.with_entry(key, 1) }
  (left, right) = each((earlier, later), (later, earlier))
  built =
    sim.bytes_allocated(() => joined = left.merge_versions(right, :keep, :keep, :keep, larger))
  expect joined == later
  expect built == 0
}

fn expect_join(left_only: Side, right_only: Side, equal: Side, expected: List<(Int, Int)>) {
  left = IntMap<Int>.of_pairs([(1, 10), (2, 20), (3, 30)])
  right = IntMap<Int>.of_pairs([(1, 10), (2, 25), (4, 40)])
  var asked = List<Int>()
  joined = left.merge_versions(right, left_only, right_only, equal, (key, a, b) => {
    asked.push(key)
    larger(key, a, b)
  })

  expect joined == IntMap.of_pairs(expected) and asked == [2]
}

test "a join keeps or drops each kind of key as it's told" {
  expect_join(:keep, :keep, :keep, [(1, 10), (2, 25), (3, 30), (4, 40)])
  expect_join(:drop, :keep, :keep, [(1, 10), (2, 25), (4, 40)])
  expect_join(:drop, :keep, :drop, [(2, 25), (4, 40)])
  expect_join(:drop, :drop, :keep, [(1, 10), (2, 25)])
}

test "a join of maps of maps asks only about what differs, at each level" {
  inner = IntMap<Int>.of_pairs([(0, 1), (8, 2)])
  other = IntMap<Int>.of_pairs([(0, 1), (8, 5), (16, 7)])
  left = IntMap.of_pairs([(1, inner), (2, inner)])
  right = IntMap.of_pairs([(1, inner), (2, other), (3, IntMap<Int>.new())])
  var outer_asked = List<Int>(), inner_asked = List<Int>()
  joined = left.merge_versions(right, :keep, :keep, :keep, (key, ours, theirs) => {
    outer_asked.push(key)
    :value(ours.merge_versions(theirs, :drop, :drop, :keep, (field, a, b) => {
      inner_asked.push(field)
      larger(field, a, b)
    }))
  })

  expect outer_asked == [2] and inner_asked == [8]
  expect "{joined}" == `IntMap { 1: IntMap { 0: 1, 8: 2 }, 2: IntMap { 0: 1, 8: 5 }, 3: IntMap {} }`
}

test "merge_versions finds two zeros equal, and asks about two NaNs" {
  left = IntMap<F64>.of_pairs([(1, 0.0), (3, 0.0 / 0.0)])
  right = IntMap<F64>.of_pairs([(1, -0.0), (2, 5.0), (3, 0.0 / 0.0)])
  var asked = List<Int>()
  merged = left.merge_versions(right, :keep, :keep, :keep, (key, _, _) => {
    asked.push(key)
    :drop
  })

  expect merged == IntMap<F64>.of_pairs([(1, 0.0), (2, 5.0)]) and asked == [3]
}

// Whether the map has this very value at keys 1 and 2.
fn has_zeros(map: IntMap<F64>, zero: F64) -> Bool {
  [1, 2].all(key => map.get(key)?.bits() == zero.bits())
}

test "union, intersection and merge give the very value that was chosen" {
  a = IntMap<F64>.of_pairs([(1, 0.0), (2, 0.0)])
  b = IntMap<F64>.of_pairs([(1, -0.0), (2, -0.0), (100, 5.0)])
  expect has_zeros(a.union(b), 0.0) and has_zeros(a.intersection(b), 0.0)
  expect has_zeros(b.union(a), -0.0) and has_zeros(b.intersection(a), -0.0)
  expect has_zeros(a.merge(b, :keep, :keep, (_, _, _) => :left), 0.0)
  expect has_zeros(a.merge(b, :keep, :keep, (_, _, _) => :right), -0.0)
}

// Each value is a whole number, and a zero whose sign shows the map that it came from.
type Marked = IntMap<(Int, F64)>

// Two versions of one map, which share nothing.
fn marked_versions(family: Family) -> (Marked, Marked) {
  maps = family.sharing_maps(value => value.whole)
  (maps[0].map_values((_, n) => (n, 0.0)), maps[1].map_values((_, n) => (n, -0.0)))
}

type Answer = left | right | drop

// The answers are repeated along the keys, and are turned round if the two maps are swapped.
fn answer(answers: [Answer; 2], key: Int, is_swapped: Bool) -> Choice<(Int, F64)> {
  match (answers[key.floor_mod(2)], is_swapped) {
    (:left, false) | (:right, true) => :left
    (:right, false) | (:left, true) => :right
    (:drop, _) => :drop
  }
}

test "merge_versions builds just as much if its maps are swapped" (
  family: Family,
  answers: [Answer; 2],
) {
  (a, b) = marked_versions(family)
  (a_only, b_only, equal) = (each(Side.all), each(Side.all), each(Side.all))
  var merged = a, swapped = a
  built = sim.bytes_allocated(() => {
    merged = a.merge_versions(b, a_only, b_only, equal, (key, _, _) => answer(answers, key, false))
  })

  built_if_swapped = sim.bytes_allocated(() => {
    swapped = b.merge_versions(a, b_only, a_only, equal, (key, _, _) => answer(answers, key, true))
  })

  expect merged == swapped
  expect built == built_if_swapped
}

test "where merge_versions gives just one map's entries, it reuses that map's" (
  family: Family,
  answers: [Answer; 2],
) {
  (left, right) = marked_versions(family)
  (left_only, right_only) = (each(Side.all), each(Side.all))
  merged = left.merge_versions(right, left_only, right_only, :keep, (key, _, _) => {
    answer(answers, key, false)
  })

  if merged == left {
    expect_marks(merged, 0.0)
  } else if merged == right {
    expect_marks(merged, -0.0)
  }

  // The same goes for a row, a block, a few sizes of branch and a zone.
  for bits in [4, 5, 6, 8, 22, 32] {
    for span in Set.of(merged.keys().map(key => key >> bits)) {
      part = merged.filter((key, _) => key >> bits == span)
      is_left = part == left.filter((key, _) => key >> bits == span)
      is_right = part == right.filter((key, _) => key >> bits == span)
      if is_left != is_right {
        expect_marks(part, if is_left { 0.0 } else { -0.0 })
      }
    }
  }
}

fn expect_marks(map: Marked, mark: F64) {
  for entry in map.iter() { expect entry.value.1.bits() == mark.bits() }
}

// How two maps can differ at a key, so that their merge is equal to neither.
type Difference = dropped | one_for_each | chosen_from_each

// Two maps can't come to share a branch unless a merge takes the newer one's, and that may be
// either.
test "as a difference moves, merge_versions takes an equal branch from each map in turn" (
  first: Key,
  gap: Gap,
  difference: Difference,
) {
  // This is in another branch of the first key's zone, or in another zone.
  far = first.number() ^ each(1 << 30, Int.min_value())
  var marks = Set<u64>()
  for step in 0..32 {
    key = first.number() ^ (step * gap.keys)
    next = first.number() ^ ((step + 1) * gap.keys)
    var left = Marked.of_pairs([(far, (0, 0.0)), (key, (1, 0.0))])
    var right = Marked.of_pairs([(far, (0, -0.0)), (next, (2, -0.0))])
    if difference is not :one_for_each {
      (left, right) = (left.with_entry(next, (1, 0.0)), right.with_entry(key, (2, -0.0)))
    }

    merged = left.merge_versions(right, :keep, :keep, :keep, (at, _, _) => {
      if difference is :dropped { :drop } else if at == key { :left } else { :right }
    })

    marks.add((try merged.get(far)).1.bits())
  }

  expect marks.size == 2
}

// A value can be as slow to compare as a branch.
test "within a block, it takes an equal row or entry from each map in turn" {
  far = each(8, 16)
  var marks = Set<u64>()
  for members in 1..32 {
    differing = IntMap.of_pairs(subset([0, 1, 2, 3, 4], members, 0))
    left = differing.map_values((_, _) => 1.0).with_entry(far, 0.0)
    right = differing.map_values((_, _) => 2.0).with_entry(far, -0.0)
    marks.add(
      (try left.merge_versions(right, :keep, :keep, :keep, (_, _, _) => :drop).get(far)).bits()
    )
  }

  expect marks.size == 2
}
