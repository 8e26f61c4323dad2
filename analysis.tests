// Compares whole analyses with the same steps on standard Maps.
import random { Rng }
import ./intmap { IntMap, Side }
import ./model { choose, expect_matches, plain_merge }
import ./samples { any_pair, variables }

// The plain version of an analyzer's facts, which each step keeps beside the real ones.
data Tracked { map: IntMap<u8>, model: Map<Int, u8> }

fn Tracked.of(pairs: [(Int, u8)]) -> Tracked {
  Tracked { map: IntMap.of_pairs(pairs), model: Map.of_pairs(pairs) }
}

fn Tracked.after_arm(self, edit rng: Rng, keys: [Int]) -> Tracked {
  var map = @map, model = copy @model
  for _ in 0..rng.below(8) {
    (key, value) = any_pair(edit rng, keys)
    expect map.get(key) == model.get(key)
    if rng.below(4) == 0 {
      map = map.without(key)
      _ = model.swap_remove(key)
    } else {
      map = map.with_entry(key, value)
      model[key] = value
    }
  }

  Tracked { map, model }
}

fn Tracked.expect_plain_sweep(self, other: Tracked) {
  (left_only, right_only) = (Side.all[@map.size() % 2], Side.all[other.map.size() % 2])
  expect_matches(
    @map.merge(other.map, left_only, right_only, choose),
    plain_merge(@model, other.model, left_only, right_only, choose),
  )

  (union, both, rest) =
    (@map.union(other.map), @map.intersection(other.map), @map.difference(other.map))
  expect_matches(union, plain_merge(@model, other.model, :keep, :keep, (_, _, _) => :left))
  expect_matches(both, plain_merge(@model, other.model, :drop, :drop, (_, _, _) => :left))
  expect_matches(rest, plain_merge(@model, other.model, :keep, :drop, (_, _, _) => :drop))

  var model = copy @model
  model.retain((_, value) => value != 0)
  expect_matches(@map.filter((_, value) => value != 0), model)
}

// Goes through branches as bench/main.stet does, and checks every version at the end.
fn expect_plain_analysis(seed: u64, first: Int, count: Int, branches: Int) {
  var rng = random.new(seed)
  keys = variables(edit rng, first, count)
  var versions: List<Tracked> = [Tracked.of(keys.map(key => (key, u8(1))))]
  for at in 0..branches {
    before = versions[at]
    (left, right) = (before.after_arm(edit rng, keys), before.after_arm(edit rng, keys))
    side = Side.all[rng.below(2)]
    map = left.map.merge_versions(right.map, side, side, :keep, choose)
    model = plain_merge(left.model, right.model, side, side, (key, a, b) => {
      if a == b { :left } else { choose(key, a, b) }
    })

    expect (map == before.map) == (model == before.model)
    versions.push(Tracked { map, model })
  }

  small = Tracked.of(List.filled_by(count / 10, _ => any_pair(edit rng, keys)))
  versions[branches].expect_plain_sweep(versions[rng.below(branches)])
  versions[branches].expect_plain_sweep(small)
  small.expect_plain_sweep(versions[branches])
  for version in versions { expect_matches(version.map, version.model) }
}

test "an analysis of a small function agrees with Maps" (seed: u64, extra: u8) {
  count = 1 + Int(extra) / 2
  expect_plain_analysis(seed, first: -count / 3, count, branches: 4)
}

test "an analysis of a large function agrees with Maps" {
  first = each(-100, (1 << 32) - 500, Int.min_value(), Int.max_value() - 999)
  expect_plain_analysis(seed: 1, first, count: 1_000, branches: 10)
}
