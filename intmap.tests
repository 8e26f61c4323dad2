// The merges are tested in merge.tests and reuse.tests, and the other calls on several maps beside
// their own modules.
import cores
import random
import ./model { expect_matches, pairs_of, sorted_pairs }
import ./samples { Family, Key, Pairs, Refused, Write, any_pair, byte_of, numbered, variables }
import ./samples { versions_of, written }
import ./traps { trap }

// Lookups and edits.

test "an empty map has nothing" {
  map = IntMap<Text>.new()
  expect map.is_empty() and map.size() == 0 and map.get(0) is none
  expect not map.with_entry(0, "zero").is_empty()
}

test "storing a value leaves the earlier version as it was" {
  before = IntMap<Text>.of_pairs([(1, "one"), (-1, "minus one")])
  after = before.with_entry(1, "uno").with_entry(2, "dos")
  expect before.get(1) == "one" and not before.has(2) and before.size() == 2
  expect after.get(1) == "uno" and after.get(-1) == "minus one" and after.size() == 3
}

test "a value of none is still an entry" {
  map = IntMap<Int?>.of_pairs([(1, none), (2, 5), (900, none)])
  expect map.get(1) is some(none) and map.get(3) is none
  expect map.has(900) and map.size() == 3 and map != map.without(1)
  expect map.merge(map, :drop, :drop, (_, _, _) => :value(none)).keys() == [1, 2, 900]
}

test "lookups agree with a Map" (pairs: Pairs, other: Key) {
  map = IntMap.of_pairs(numbered(pairs))
  model = Map.of_pairs(numbered(pairs))
  expect map.size() == model.size
  for key, value in model { expect map.get(key) == value }
  expect map.get(other.number()) == model.get(other.number())
}

// The plain version of `of_pairs`.
fn stored_one_by_one(pairs: [(Int, u8)]) -> IntMap<u8> {
  var map = IntMap<u8>.new()
  for (key, value) in pairs { map = map.with_entry(key, value) }
  map
}

test "of_pairs builds the tree that storing each pair would" (pairs: Pairs) {
  expect IntMap.of_pairs(numbered(pairs)) == stored_one_by_one(numbered(pairs))
}

test "of_pairs keeps each key's last value, in a list that's long enough for a radix sort" {
  var rng = random.new(1)
  keys = variables(edit rng, first: -300, count: 1_000)
  pairs = List.filled_by(3_000, _ => any_pair(edit rng, keys))
  expect IntMap.of_pairs(pairs) == stored_one_by_one(pairs)
}

type Edit = store(Key, u8) | remove(Key) | remove_existing(u8) | keep_below(u8) | halve

// Each step starts from an earlier version, which its number picks.
test "edits agree with a Map, and no version ever changes" (start: Pairs, steps: List<(u8, Edit)>) {
  var versions: List<(IntMap<u8>, Map<Int, u8>)> = []
  versions.push((IntMap.of_pairs(numbered(start)), Map.of_pairs(numbered(start))))
  for (pick, step) in steps {
    at = versions.size - 1 - Int(pick) % versions.size
    map = versions[at].0
    var model = copy versions[at].1
    edited = match step {
      :store(key, value) => {
        model[key.number()] = value
        map.with_entry(key.number(), value)
      }
      :remove(key) => {
        _ = model.swap_remove(key.number())
        map.without(key.number())
      }
      :remove_existing(position) => {
        if model.size == 0 { continue }
        key = model.keys()[Int(position) % model.size]
        _ = model.swap_remove(key)
        map.without(key)
      }
      :keep_below(limit) => {
        model.retain((_, value) => value < limit)
        map.filter((_, value) => value < limit)
      }
      :halve => {
        model = Map.of_pairs(model.map((key, value) => (key, value / 2)))
        map.map_values((_, value) => value / 2)
      }
    }

    versions.push((edited, model))
  }

  for (map, model) in versions { expect_matches(map, model) }
}

test "an edit that changes nothing builds nothing" {
  root = try IntMap<u8>.of_pairs([(1, 0), (2, 0), (300, 0)]).roots[zone.of(1)]
  expect root.without(0) is :unchanged
  expect root.filter((_, _) => true) is :unchanged
}

test "filter and map_values call their closure once for each key, in order" (pairs: Pairs) {
  map = IntMap.of_pairs(numbered(pairs))
  var asked = List<Int>()
  _ = map.filter((key, value) => {
    asked.push(key)
    value % 2 == 0
  })

  _ = map.map_values((key, _) => asked.push(key))
  expect asked == map.keys() + map.keys()
}

test "filter and map_values stop at the least key that their closure fails on" {
  map = IntMap<u8>.of_pairs([(5, 1), (-9, 0), (-2, 1)])
  expect map.filter((key, value) => if value > 0 {
    fail Refused { key }
  } else {
    true
  }) fails Refused { key: -2 }

  expect map.map_values((key, value) => if value > 0 {
    fail Refused { key }
  } else {
    "ok"
  }) fails Refused { key: -2 }
}

// Shape and equality.

test "the order of insertion doesn't change the shape" (pairs: Pairs) {
  var distinct = Map.of_pairs(numbered(pairs)).map((key, value) => (key, value))
  map = IntMap.of_pairs(distinct)
  distinct.sort()
  expect IntMap.of_pairs(distinct).roots == map.roots
  expect IntMap.of_pairs(distinct.reversed()).roots == map.roots
  expect stored_one_by_one(distinct).roots == map.roots
  expect stored_one_by_one(distinct.reversed()).roots == map.roots
}

test "a block that's filled and then emptied has the same shape as a new map at each step" {
  var map = IntMap<u8>.new(), model = Map<Int, u8>()
  (first, stride) = (each(Int.min_value(), -32, 0, Int.max_value() - 31), each(1, 17, 31))
  keys = List.filled_by(32, at => first + at * stride % 32)
  for key in keys {
    map = map.with_entry(key, 1)
    model[key] = 1
    expect_matches(map, model)
  }

  for key in keys {
    expect map.without(key ^ 32) == map and not map.has(key ^ 32)
    map = map.without(key)
    _ = model.swap_remove(key)
    expect_matches(map, model)
  }
}

fn height(node: tree.Node<u8>) -> Int {
  :branch(branch) = node.body else return 0
  1 + max(height(branch.lower), height(branch.upper))
}

// The keys that are one bit away from `base`, and `base` itself, give the longest path to it.
fn deepest_around(base: Int) -> IntMap<u8> {
  var map = IntMap<u8>.of_pairs([(base, 0)])
  for bit in 0..64 { map = map.with_entry(base ^ (1 <<% bit), 1) }
  map
}

test "the deepest tree has one branch for each bit between the sign and the five of a block" {
  base = each(Int.min_value(), Int.max_value())
  map = deepest_around(base)
  expect height(try map.roots[zone.of(base)]) == 64 - 1 - 5
  expect map.get(base) == 0 and map.get(base ^ 1) == 1 and not map.has(base ^ 3)
}

test "large keys put no branches above the small ones" {
  base = each(-1, 0)
  map = deepest_around(base)
  expect height(try map.roots[zone.of(base)]) == 32 - 5
  expect map.get(base) == 0 and map.get(base ^ 1) == 1 and not map.has(base ^ 3)
}

test "maps are equal just when their entries are" (family: Family) {
  (left, right) = versions_of(family)
  expect (left == right) == (pairs_of(left) == pairs_of(right))
  expect left == IntMap.of_pairs(pairs_of(left).reversed())
}

test "a map can be a key" (pairs: Pairs) {
  map = IntMap.of_pairs(numbered(pairs))
  expect Set.of([map]).has(IntMap.of_pairs(pairs_of(map).reversed()))
}

// Iteration.

test "negative keys come first" {
  (least, greatest) = (Int.min_value(), Int.max_value())
  map = IntMap<u8>.of_pairs([(1, 0), (greatest, 0), (-1, 0), (0, 0), (least, 0), (-2, 0)])
  expect map.keys() == [least, -2, -1, 0, 1, greatest]
}

test "iteration gives each entry once, in order" (pairs: Pairs) {
  map = IntMap.of_pairs(numbered(pairs))
  expected = sorted_pairs(Map.of_pairs(numbered(pairs)))
  expect pairs_of(map) == expected
  expect map.first().map(entry => (entry.key, entry.value)) == expected.first()
  expect map.last().map(entry => (entry.key, entry.value)) == expected.last()
}

// It has a key in each zone but the one below 0, and at both ends of the Ints.
fn letters() -> IntMap<Text> {
  IntMap.of_pairs([
    (Int.max_value(), "d"),
    (0, "c"),
    (Int.min_value(), "a"),
    (-4_294_967_297, "b"),
    (4_294_967_296, "e"),
  ])
}

test "an iterator goes on with its own version after another is made" {
  map = letters()
  var entries = map.iter()
  expect entries.next()?.key == Int.min_value()
  later = map.without(0).with_entry(-1, "x")
  rest = (take entries).map(entry => entry.key)
  expect rest == [-4_294_967_297, 0, 4_294_967_296, Int.max_value()]
  expect later.keys() == [Int.min_value(), -4_294_967_297, -1, 4_294_967_296, Int.max_value()]
}

// Printing.

test "the largest keys are printed in full, and in signed order" {
  expect "{letters()}"
    == `IntMap { -9223372036854775808: "a", -4294967297: "b", 0: "c", 4294967296: "e", `
      + `9223372036854775807: "d" }`
}

fn printed<V: Owned + Shown>(take pairs: List<(Int, V)>) -> Text { "{IntMap.of_pairs(pairs)}" }

test "texts and characters are printed in quotes, and escaped" {
  expect printed<Text>([(2, "b"), (-1, "a")]) == `IntMap { -1: "a", 2: "b" }`
  expect printed<Text>([(1, "a, 2: b")]) == `IntMap { 1: "a, 2: b" }`
  expect printed<Text>([(1, "a"), (2, "b")]) == `IntMap { 1: "a", 2: "b" }`
  expect printed<Text>([(1, "")]) == `IntMap { 1: "" }`
  expect printed<Char>([(1, 'a')]) == `IntMap { 1: 'a' }`
  expect printed<Text>([(1, "say \"hi\"\n")]) == `IntMap { 1: "say \"hi\"\n" }`
  expect printed([(1, IntMap<Text>.of_pairs([(7, "a")]))]) == `IntMap { 1: IntMap { 7: "a" } }`
}

test "other values are printed as they are by themselves" {
  expect printed<Text>([]) == `IntMap {}`
  expect printed<Int>([(3, 30), (-2, 20)]) == `IntMap { -2: 20, 3: 30 }`
  expect printed<Bool>([(1, true)]) == `IntMap { 1: true }`
  expect printed<F64>([(1, 1.5)]) == `IntMap { 1: 1.5 }`
  expect printed<List<Text>>([(1, ["a", "b"])]) == `IntMap { 1: ["a", "b"] }`
}

fn expect_printed_as_a_map<V: Owned + Copy + Shown>(pairs: [(Key, V)]) {
  sorted = pairs.map(((key, value)) => (key.number(), value)).sorted_by(pair => pair.0)
  expect printed(sorted) == "Int{Map.of_pairs(sorted)}"
}

type Name = distinct Text
type Label { words: Text }

Label is Shown {
  fn text(self) -> Text { @words }
}

type Fact = unknown | between(Int, Int) | named(Text) | fields(IntMap<Fact>)

test "a value prints as it does in a standard Map" (
  texts: List<(Key, Text)>,
  characters: List<(Key, Char)>,
  numbers: List<(Key, (u8, F64?))>,
) {
  expect_printed_as_a_map(texts)
  expect_printed_as_a_map(characters)
  expect_printed_as_a_map(numbers)
  expect_printed_as_a_map(texts.map(((key, text)) => (key, Name(text))))
  expect_printed_as_a_map(texts.map(((key, text)) => (key, Frozen.of(text))))
  expect_printed_as_a_map(texts.map(((key, text)) => (key, Fact.named(text))))
  expect_printed_as_a_map(texts.map(((key, text)) => (key, Label { words: text })))
}

test "maps of texts print the same only if they're equal" (a: Text, b: Text) {
  expect printed<Text>([(1, "{a}, 2: {b}")]) != printed<Text>([(1, a), (2, b)])
  expect printed<Text>([(1, "{a}\", 2: \"{b}")]) != printed<Text>([(1, a), (2, b)])
  expect (printed<Text>([(1, a)]) == printed<Text>([(1, b)])) == (a == b)
}

// What holds for several kinds of call.

unique type Ticket { number: Int }

test "values don't have to be copied" {
  before = IntMap<Ticket>.of_pairs([(1, Ticket { number: 1 }), (2, Ticket { number: 2 })])
  after = before.with_entry(3, Ticket { number: 3 }).without(1).filter((_, _) => true)
  merged = before.merge(after, :keep, :keep, (_, _, _) => :value(Ticket { number: 4 }))
  expect merged.iter().map(entry => entry.value.number) == [1, 4, 3]
}

test "values that own memory are lent to the changes and to the closures" {
  base = IntMap<Text>.of_pairs([(1, "a")])
  (edited, target) = (base.with_entry(1, "b"), base.with_entry(1, "c"))
  expect base.changes_to(edited).first()?.kind is :changed("a", "b")
  expect base.is_within(edited, :refuse, :refuse, (_, a, b) => a < b)
  carried = target.carry(base, edited, (_, a, b, c) => :value("{a else ""}{b else ""}{c else ""}"))
  expect carried.get(1) == "abc"
}

// The claims on each key's value leave out closures that edit something.
test "a closure that keeps a count gives each key the answer that it had for it" (pairs: Pairs) {
  map = IntMap.of_pairs(numbered(pairs))
  keys = map.keys()
  var count = 0
  places = map.map_values((_, _) => replace(edit count, count + 1))
  expect places.iter().map(entry => (entry.key, entry.value))
    == List.filled_by(keys.size, at => (keys[at], at))

  count = 0
  odd = places.filter((_, _) => replace(edit count, count + 1) % 2 == 1)
  expect odd == places.filter((_, at) => at % 2 == 1)

  count = 0
  blank = places.map_values((_, _) => -1)
  expect blank.merge(blank, :drop, :drop, (_, _, _) => :value(replace(edit count, count + 1)))
    == places

  count = 0
  expect blank.merge_versions(places, :drop, :drop, :drop, (_, _, _) => {
    :value(replace(edit count, count + 1))
  }) == places
}

test "tasks that edit and merge one map at once don't change it, or each other's versions" (
  start: Pairs,
  writes: [List<Write>; 3],
) {
  base = IntMap.of_pairs(numbered(start))
  versions = cores.map(writes, own => written(base, own, byte_of).union(base))
  expect_matches(base, Map.of_pairs(numbered(start)))
  for at, version in versions {
    alone = written(IntMap.of_pairs(numbered(start)), writes[at], byte_of)
    expect_matches(version, Map.of_pairs(numbered(start) + pairs_of(alone)))
  }
}

// The two versions share a trap, and have these values under one more key.
fn expect_shared_branch_is_skipped<V: Owned + Equal>(take ours: V, take theirs: V) {
  base = IntMap<V> { roots: [none, none, trap<V>(512), none] }
  (left, right) = (base.with_entry(2_000, ours), base.with_entry(2_000, theirs))
  expect left.merge_versions(right, :keep, :keep, :drop, (_, _, _) => :left).keys() == [2_000]
  expect left.union(right).size() == left.size()
  expect left.intersection(right).size() == left.size()
  expect left.difference(right).is_empty()
  expect left.changes_to(right).map(change => change.key) == [2_000]
  expect left.is_within(right, :refuse, :refuse, (key, _, _) => key == 2_000)
  expect base.carry(left, right, (_, _, _, _) => :edited).size() == left.size()
}

// Whether `==` skips a shared Frozen depends on the type that's in it.
test "a shared branch is skipped for each kind of value that the README names" {
  expect_shared_branch_is_skipped<Text>("a", "b")
  expect_shared_branch_is_skipped<List<Int>>([1], [1, 2])
  expect_shared_branch_is_skipped<(Bool, Int?)>((true, none), (true, 1))
  expect_shared_branch_is_skipped(Refused { key: 1 }, Refused { key: 2 })
  expect_shared_branch_is_skipped(IntMap<()>.new(), IntMap<()>.of_pairs([(1, ())]))
  expect_shared_branch_is_skipped<Fact>(:unknown, :fields(IntMap<Fact>.new()))
}
