// Keys, maps and closures that the tests share.
import random { Rng }
import ./cell { Cell }
import ./intmap { Choice, IntMap }
import ./tree { Tree }

// Keys drawn from all the Ints would seldom meet or share a branch. So most are near a landmark,
// where long runs of bits change at once.
pub type Key = near(Landmark, Offset) | power_of_two(Bit, Bool) | anywhere(Int)
pub type Offset = Int where -4 <= it < 4
pub type Bit = Int where 0 <= it < 63

pub table Landmark | key: Int {
  zero             | 0
  sixteen          | 16
  thirty_two       | 32
  least_small      | -(1 << 32)
  least_large      | 1 << 32
  least            | Int.min_value() + 4
  greatest         | Int.max_value() - 3
}

pub fn Key.number(self) -> Int {
  match self {
    :near(landmark, offset) => landmark.key + offset
    :power_of_two(bit, is_negative) => if is_negative { -(1 << bit) } else { 1 << bit }
    :anywhere(number) => number
  }
}

pub type Pairs = List<(Key, u8)>

pub fn numbered(pairs: Pairs) -> List<(Int, u8)> {
  pairs.map(((key, value)) => (key.number(), value))
}

pub fn set_of(keys: [Int]) -> IntMap<()> { IntMap.of_pairs(keys.map(key => (key, ()))) }

// A tree has at least one entry.
pub type TreeKeys = List<Key> where it.size >= 1

// Every value is 0.
pub fn tree_with(keys: TreeKeys) -> Tree<Int> {
  var root = tree.leaf(Cell.new(keys[0].number(), 0))
  for key in keys[1..] { root = tree.with_entry(root, Cell.new(key.number(), 0)) }
  root
}

// There are few values, so that they're often equal.
pub table Value | whole: Int | float: F64 {
  zero          | 0          | 0.0
  negative_zero | 0          | -0.0
  one           | 1          | 1.0
  two           | 2          | 2.0
  nan           | 3          | 0.0 / 0.0
}

pub fn byte_of(value: Value) -> u8 { u8(value.whole) }

// Gives a value to a few keys that are the same distance apart, or removes them.
pub data Write { first: Key, count: WriteCount, gap: Gap, value: Value? }
pub type WriteCount = Int where 1 <= it <= 6

pub table Gap | keys: Int {
  key         | 1
  row         | 16
  block       | 32
  far         | 1 << 20
}

// Three versions of one map. One that's `rebuilt` shares no branches with the others.
pub data Family { start: List<Write>, versions: [Version; 3] }
pub data Version { writes: List<Write>, is_rebuilt: Bool }

pub fn Family.maps<V: Owned + Copy>(self, value_of: fn(Value) -> V) -> List<IntMap<V>> {
  var maps = @sharing_maps(value_of)
  for at, version in @versions {
    if version.is_rebuilt { maps[at] = maps[at].map_values((_, value) => value) }
  }

  maps
}

// The same, but none is rebuilt.
pub fn Family.sharing_maps<V: Owned>(self, value_of: fn(Value) -> V) -> List<IntMap<V>> {
  start = written(IntMap<V>.new(), @start, value_of)
  @versions.map(version => written(start, version.writes, value_of))
}

// Two versions of one map, which share its nodes.
pub fn versions_of(family: Family) -> (IntMap<u8>, IntMap<u8>) {
  maps = family.sharing_maps(byte_of)
  (maps[0], maps[1])
}

pub fn written<V: Owned>(start: IntMap<V>, writes: [Write], value_of: fn(Value) -> V) -> IntMap<V> {
  var map = start
  for write in writes {
    for at in 0..write.count {
      key = write.first.number() +% at * write.gap.keys
      map = if write.value is some(new) {
        map.with_entry(key, value_of(new))
      } else {
        map.without(key)
      }
    }
  }

  map
}

// The keys that any of the maps has, in ascending order.
pub fn keys_of<V: Owned>(maps: [IntMap<V>]) -> List<Int> {
  Set.of(maps.flat_map(map => map.keys())).keys().sorted()
}

// Sets of keys that meet in a row, in a block, under branches, and in no zone.
pub const small_worlds = [
  [0, 15, 16, 31],
  [-33, -32, -17, -1],
  [0, 64, 96, 1 << 20],
  [Int.min_value(), -1, 0, Int.max_value()],
]

// Every map that has 1, 2 or nothing under each of the keys.
pub fn every_map(keys: [Int]) -> List<IntMap<Int>> {
  var maps: List<IntMap<Int>> = [IntMap.new()]
  for key in keys {
    maps = maps.flat_map(map => [map, map.with_entry(key, 1), map.with_entry(key, 2)])
  }

  maps
}

// The entries for those of the keys whose bit is set in `members`.
pub fn subset(keys: [Int], members: Int, value: u8) -> List<(Int, u8)> {
  var pairs = List<(Int, u8)>()
  for at, key in keys {
    if (members >> at) & 1 == 1 { pairs.push((key, value)) }
  }

  pairs
}

// Mostly consecutive numbers from `first` on, with a tenth scattered over all the Ints.
pub fn variables(edit rng: Rng, first: Int, count: Int) -> List<Int> {
  List.filled_by(count, at => if rng.below(10) == 0 { Int.wrap(rng.next()) } else { first + at })
}

pub fn any_pair(edit rng: Rng, keys: [Int]) -> (Int, u8) {
  (keys[rng.below(keys.size)], u8(rng.below(4)))
}

// The closure for a join that keeps the larger value.
pub fn larger(_key: Int, left: Int, right: Int) -> Choice<Int> {
  if left > right { :left } else { :right }
}

// What a closure fails with.
pub data Refused { key: Int }
