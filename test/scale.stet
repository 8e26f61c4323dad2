// Times the package on a million entries, and on thousands of versions of such a map. It checks
// each answer, and fails if work that should skip most of a map is about as slow as visiting it.
import intmap { IntMap }
import random

const size = 1_000_000
const version_count = 5_000

data Wrong { problem: Text }

// Runs `work`, which makes `calls` calls, and returns the time that each took.
fn timed(title: Str, calls: Int, work: fn()) -> Duration {
  start = Clock.monotonic()
  work()
  total = Clock.monotonic() - start
  Console.print(
    "{title.pad_end(44)}{(total.micros() * 1000 / calls).with_commas().pad_start(12)} ns"
  )
  total / calls
}

fn check(holds: Bool, problem: Str) {
  if not holds { fail Wrong { problem } }
}

fn time_single_entries(keys: [Int]) -> IntMap<Int> {
  count = keys.size
  var map = IntMap<Int>.new(), found = 0, visited = 0, removed = 0
  _ = timed("with_entry", count, () => for key in keys { map = map.with_entry(key, 1) })
  _ = timed("get", count, () => for key in keys { found += map.get(key) else 0 })
  _ = timed("iter, for each entry", count, () => for entry in map.iter() { visited += entry.value })
  _ = timed("without", count, () => for key in keys { removed += count - map.without(key).size() })
  check([map.size(), found, visited, removed] == [count; 4], "an entry was lost")
  map
}

// Each version stores a value of its own under three of the map's keys.
fn versions_of(map: IntMap<Int>, keys: [Int]) -> List<IntMap<Int>> {
  List.filled_by(version_count, number => {
    var version = map
    for key in keys[3 * number..3 * number + 3] { version = version.with_entry(key, 2) }
    version
  })
}

fn time_merges(map: IntMap<Int>, keys: [Int]) {
  var total = 0
  visiting = timed("merge, adding every pair of values", 1, () => {
    total = map.merge(map, :keep, :keep, (_, a, b) => :value(a + b)).size()
  })

  check(total == size, "a merge of shared keys lost one")

  (negative, rest) = (map.filter((key, _) => key < 0), map.filter((key, _) => key >= 0))
  total = 0
  apart = timed("merge, of two halves that don't overlap", version_count, () => {
    for _ in 0..version_count {
      total += negative.merge(rest, :keep, :keep, (_, _, _) => :drop).size()
    }
  })

  check(total == size * version_count, "a merge of two halves lost an entry")
  check(apart * 1000 < visiting, "a merge visited a one-sided branch")

  versions = versions_of(map, keys)
  var met = List<IntMap<Int>>()
  skipping = timed("merge_versions, of maps that differ in 6", version_count - 1, () => {
    for at in 1..version_count {
      met.push(
        versions[at - 1].merge_versions(versions[at], :drop, :drop, :keep, (_, _, _) => :drop)
      )
    }
  })

  check(met.all(merged => merged.size() == size - 6), "two versions didn't differ in six keys")
  check(skipping * 100 < visiting, "merge_versions visited a shared branch")
}

fn main() {
  var keys = List.filled_by(size, at => at - size / 2), rng = random.new(1)
  rng.shuffle(edit keys)
  Console.print("A map of 1,000 keys:")
  _ = time_single_entries(keys[..1_000])
  Console.print("A map of {size.with_commas()} keys, used in a random order:")
  time_merges(time_single_entries(keys), keys)
}
