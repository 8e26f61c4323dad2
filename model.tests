// The plain model that the edits and merges are compared with, which is a standard Map.
import ./intmap { Choice, IntMap, Side }

pub fn pairs_of(map: IntMap<u8>) -> List<(Int, u8)> {
  map.iter().map(entry => (entry.key, entry.value))
}

pub fn sorted_pairs(model: Map<Int, u8>) -> List<(Int, u8)> {
  model.map((key, value) => (key, value)).sorted()
}

pub fn model_of(map: IntMap<u8>) -> Map<Int, u8> { Map.of_pairs(pairs_of(map)) }

// Comparing with a new map checks the shape and the stored sizes, as well as the entries.
pub fn expect_matches(map: IntMap<u8>, model: Map<Int, u8>) {
  expect pairs_of(map) == sorted_pairs(model) and map.size() == model.size
  expect map == IntMap.of_pairs(sorted_pairs(model))
}

// Gives each of the four choices for some values, and doesn't treat the two sides alike.
pub fn choose(key: Int, left: u8, right: u8) -> Choice<u8> {
  match (key.floor_mod(4) + Int(left) + 2 * Int(right)) % 4 {
    0 => :left
    1 => :right
    2 => :drop
    else => :value(left -% right)
  }
}

// A merge as SPEC.md describes it, one key at a time.
pub fn plain_merge(
  left: Map<Int, u8>,
  right: Map<Int, u8>,
  left_only: Side,
  right_only: Side,
  both: fn(Int, u8, u8) -> Choice<u8>,
) -> Map<Int, u8> {
  var merged = Map<Int, u8>()
  for key, value in left {
    if right.get(key) is some(other) {
      match both(key, value, other) {
        :left => merged[key] = value
        :right => merged[key] = other
        :value(combined) => merged[key] = combined
        :drop => {}
      }
    } else if left_only is :keep {
      merged[key] = value
    }
  }

  for key, value in right {
    if not left.has(key) and right_only is :keep { merged[key] = value }
  }

  merged
}
