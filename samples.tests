// Keys and maps for generated tests.
import ./cell { Cell }
import ./row { Row }
import ./span { Middle }
import ./tree { Block, Tree }

// Keys drawn from all the Ints would seldom meet or share a branch. So most are near a landmark,
// where long runs of bits change at once.
pub type Key = near(Landmark, Offset) | power_of_two(Bit, Bool) | anywhere(Int)
pub type Offset = Int where -4 <= it < 4
pub type Bit = Int where 0 <= it < 63

pub table Landmark | key: Int {
  zero             | 0
  sixteen          | 16
  thirty_two       | 32
  least_small      | -(1 << 32)
  least_large      | 1 << 32
  least            | Int.min_value() + 4
  greatest         | Int.max_value() - 3
}

pub fn Key.number(self) -> Int {
  match self {
    :near(landmark, offset) => landmark.key + offset
    :power_of_two(bit, is_negative) => if is_negative { -(1 << bit) } else { 1 << bit }
    :anywhere(number) => number
  }
}

pub type Pairs = List<(Key, u8)>

pub fn numbered(pairs: Pairs) -> List<(Int, u8)> {
  pairs.map(((key, value)) => (key.number(), value))
}

// A tree has at least one entry.
pub type TreeKeys = List<Key> where it.size >= 1

// Every value is 0.
pub fn tree_with(keys: TreeKeys) -> Tree<Int> {
  var root = tree.leaf(Cell.new(keys[0].number(), 0))
  for key in keys[1..] { root = tree.with_entry(root, Cell.new(key.number(), 0)) }
  root
}

// A row that says it's full, but has no entries. So a visit to any of them panics.
pub fn trap_row<V: Owned>() -> Frozen<Row<V>> { row.of<V>(0xffff, [none; row.width]) }

// A branch that's only sound on the outside. A visit to any of its entries panics, and a walk that
// doesn't read them, such as `==`, has 2^40 paths to go down.
pub fn trap<V: Owned>(middle: Middle) -> Tree<V> {
  var below = tree.block(middle, Block { lower: trap_row<V>(), upper: trap_row<V>() })
  for _ in 0..40 { below = tree.branch(middle, below, below) }
  below
}
