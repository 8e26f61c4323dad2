// The Ints are cut into four *zones*, and a map has a tree for each.
//
// In a single tree, each large key can put another branch above all of the small ones, and every
// edit of a small key has to copy those. So the two subtrees whose keys fit in 32 bits, one on each
// side of 0, are held apart from the rest.

pub const count = 4

// The zones are numbered in the order of their keys.
pub type Zone = Int where 0 <= it < count

const least_large = 1 << 32

// The zone that has this key. It takes no jumps.
pub fn of(key: Int) -> Zone {
  Int(key >= -least_large) + Int(key >= 0) + Int(key >= least_large)
}

// So going through the zones in order goes through the keys in order.
claim every a: Int, b: Int {
  if a <= b { of(a) <= of(b) }
}

test of {
  Int.min_value() => 0
  -(1 << 32) - 1  => 0
  -(1 << 32)      => 1
  -1              => 1
  0               => 2
  (1 << 32) - 1   => 2
  1 << 32         => 3
  Int.max_value() => 3
}
