// Times the package on a million entries, and on thousands of versions of such a map. It checks
// each answer, and fails if work that should skip most of a map is about as slow as visiting it.
import intmap { IntMap }
import random
import ./timing { check, timed }

const size = 1_000_000
const version_count = 5_000

fn time_single_entries(keys: [Int]) -> IntMap<Int> {
  count = keys.size
  var map = IntMap<Int>.new(), found = 0, visited = 0, removed = 0
  _ = timed("with_entry", count, () => for key in keys { map = map.with_entry(key, 1) })
  _ = timed("get", count, () => for key in keys { found += map.get(key) else 0 })
  _ = timed("iter, for each entry", count, () => for entry in map.iter() { visited += entry.value })
  _ = timed("without", count, () => for key in keys { removed += count - map.without(key).size() })
  check([map.size(), found, visited, removed] == [count; 4], "an entry was lost")
  map
}

// Each version stores a value of its own under three of the map's keys.
fn versions_of(map: IntMap<Int>, keys: [Int]) -> List<IntMap<Int>> {
  List.filled_by(version_count, number => {
    var version = map
    for key in keys[3 * number..3 * number + 3] { version = version.with_entry(key, 2) }
    version
  })
}

// Merges the keys that pass a test with the rest, which should take far less time than `visiting`.
fn time_split(title: Str, map: IntMap<Int>, visiting: Duration, is_left: fn(Int) -> Bool) {
  (left, right) = (map.filter((key, _) => is_left(key)), map.filter((key, _) => not is_left(key)))
  var total = 0
  each_merge = timed(title, 2 * version_count, () => {
    for _ in 0..version_count {
      total += left.merge(right, :keep, :keep, (_, _, _) => :drop).size()
      total += right.union(left).size()
    }
  })

  check(total == 2 * size * version_count, "{title}: an entry was lost")
  check(each_merge * 1000 < visiting, "{title}: a one-sided branch was visited")
}

// Merges each version with the next, which should also take far less time than `visiting`.
fn time_versions(
  title: Str,
  versions: [IntMap<Int>],
  visiting: Duration,
  expected_size: Int,
  merged: fn(IntMap<Int>, IntMap<Int>) -> IntMap<Int>,
) {
  var results = List<IntMap<Int>>()
  each_merge = timed(title, version_count - 1, () => {
    for at in 1..version_count { results.push(merged(versions[at - 1], versions[at])) }
  })

  check(results.all(result => result.size() == expected_size), "{title}: the size is wrong")
  check(each_merge * 100 < visiting, "{title}: a shared branch was visited")
}

// Merges each new version into a running result, as an analyzer does at a function's exit. That
// only stays quick if the result goes on sharing its branches with the left map.
fn time_running_union(map: IntMap<Int>, visiting: Duration) {
  steps = 10 * version_count
  var version = map, seen = map
  each_merge = timed("union, of each version and all before it", steps, () => {
    for step in 0..steps {
      version = version.with_entry(size + 16 * step, 2)
      seen = version.union(seen)
    }
  })

  check(seen == version, "a running union lost an entry")
  check(each_merge * 1000 < visiting, "a running union stopped sharing its branches")
}

fn set_of(keys: [Int]) -> IntMap<()> { IntMap.of_pairs(keys.map(key => (key, ()))) }

// Keeps and drops by the right map's keys, of which the left has `in_both`. Returns each call's
// time.
fn time_by_keys<V: Owned, W: Owned>(
  title: Str,
  rounds: Int,
  left: IntMap<V>,
  right: IntMap<W>,
  in_both: Int,
) -> Duration {
  var kept = 0, rest = 0
  each_call = timed(title, 2 * rounds, () => {
    for _ in 0..rounds {
      kept += left.only_keys_of(right).size()
      rest += left.without_keys_of(right).size()
    }
  })

  check(kept == rounds * in_both, "{title}: only_keys_of has the wrong size")
  check(rest == rounds * (left.size() - in_both), "{title}: without_keys_of has the wrong size")
  each_call
}

fn time_sets(map: IntMap<Int>, keys: [Int], visiting: Duration) {
  _ = time_by_keys(
    "keeping or dropping, by half of the keys",
    1,
    map,
    set_of(keys[..size / 2]),
    size / 2,
  )

  (few, branch) = (set_of(keys[..3]), set_of(keys.filter(key => key >> 16 == 2)))
  around = map.without_keys_of(branch)
  times = [
    time_by_keys("by three keys", version_count, map, few, 3),
    time_by_keys("three keys, by the map", version_count, few, map, 3),
    time_by_keys("by a branch that it lacks", version_count, around, branch, 0),
  ]

  check(times.all(time => time * 1000 < visiting), "by a set: a one-sided branch was visited")
}

fn time_merges(map: IntMap<Int>, keys: [Int]) {
  var total = 0
  visiting = timed("merge, adding every pair of values", 1, () => {
    total = map.merge(map, :keep, :keep, (_, a, b) => :value(a + b)).size()
  })

  check(total == size, "a merge of shared keys lost one")

  time_split("merge, of halves in different zones", map, visiting, key => key < 0)
  time_split("merge, of halves in the same zones", map, visiting, key => key & (1 << 18) == 0)
  time_split("merge, of halves whose spans overlap", map, visiting, key => key & (1 << 17) == 0)
  time_split("merge, of one branch and all around it", map, visiting, key => key >> 16 == 2)

  versions = versions_of(map, keys)
  time_versions(
    "merge_versions, of maps that differ in 6",
    versions,
    visiting,
    size - 6,
    (a, b) => { a.merge_versions(b, :drop, :drop, :keep, (_, _, _) => :drop) },
  )

  time_versions("union, of the same maps", versions, visiting, size, (a, b) => a.union(b))
  time_versions("intersection", versions, visiting, size, (a, b) => a.intersection(b))
  time_versions("difference", versions, visiting, 0, (a, b) => a.difference(b))
  time_running_union(map, visiting)
  time_sets(map, keys, visiting)
}

fn main() {
  var keys = List.filled_by(size, at => at - size / 2), rng = random.new(1)
  rng.shuffle(edit keys)
  Console.print("A map of 1,000 keys:")
  _ = time_single_entries(keys[..1_000])
  Console.print("A map of {size.with_commas()} keys, used in a random order:")
  time_merges(time_single_entries(keys), keys)
}
