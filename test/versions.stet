// Times the changes, the test of being within and the carry on maps of a million entries. It checks
// each answer, and fails if work that should skip most of a map is about as slow as visiting it.
import intmap { IntMap, Resolution, Verdict }
import ./timing { Wrong, timed }

type Facts = IntMap<Int>

const size = 1_000_000

// Makes a call that returns whether its answer was right, and returns the time that it takes.
fn time_checked(title: Str, calls: Int, is_right: fn() -> Bool) -> Duration {
  timed(
    title,
    calls,
    () => for _ in 0..calls {
      if not is_right() { fail Wrong { problem: "{title}: the answer is wrong" } }
    },
  )
}

// Visiting the entries takes milliseconds. The margin is for a busy machine.
fn expect_quick(title: Str, is_right: fn() -> Bool) {
  if time_checked(title, 5_000, is_right) > 200us {
    fail Wrong { problem: "{title}: it's too slow" }
  }
}

fn expect_total(map: Facts, total: Int) {
  if map.iter().map(entry => entry.value).sum() != total {
    fail Wrong { problem: "a total is wrong" }
  }
}

fn filled(count: Int, value: Int) -> Facts {
  Facts.of_pairs(List.filled_by(count, key => (key, value)))
}

// The answer by "at most", with no left-only keys allowed, and how often the test was called.
fn at_most(left: Facts, right: Facts, right_only: Verdict) -> (Bool, Int) {
  var calls = 0
  answer = left.is_within(right, :refuse, right_only, (_, a, b) => {
    calls += 1
    a <= b
  })

  (answer, calls)
}

// Gives this answer for each conflict, and returns how many there were too.
fn carried(base: Facts, edited: Facts, target: Facts, answer: Resolution<Int>) -> (Facts, Int) {
  var conflicts = 0
  map = target.carry(base, edited, (_, _, _, _) => {
    conflicts += 1
    answer
  })

  (map, conflicts)
}

fn without_conflicts(base: Facts, edited: Facts, target: Facts) -> Facts {
  (map, conflicts) = carried(base, edited, target, :drop)
  if conflicts > 0 { panic("there should be no conflict") }
  map
}

fn time_close_versions() {
  base = filled(size, 0)
  edited = base.with_entry(0, 1).with_entry(500_000, 1).with_entry(999_999, 1)
  target = base.with_entry(-1, 7).with_entry(250_000, 2)
  expect_quick(
    "three changes",
    () => base.changes_to(edited).map(change => change.key) == [0, 500_000, 999_999],
  )
  expect_quick("is_within, after three calls", () => at_most(base, edited, :refuse) == (true, 3))
  expect_quick(
    "carry, of three changes",
    () => without_conflicts(base, edited, target).size() == size + 1,
  )
  expect_total(without_conflicts(base, edited, target), 12)
}

fn time_one_sided_branch() {
  small = Facts.of_pairs([(5_000_000, 0)])
  var large = small
  for key in 0..size { large = large.with_entry(key, 1) }
  expect_quick("the first of a million added keys", () => {
    small.changes_to(large).first() is some(change) and change.key == 0 and change.kind is :added(1)
  })

  expect_quick("is_within, allowing those", () => at_most(small, large, :allow) == (true, 0))
  expect_quick("is_within, refusing those", () => at_most(small, large, :refuse) == (false, 0))

  nines = Facts.of_pairs([(5_000_000, 9), (6_000_000, 9)])
  expect_quick(
    "carry, adding those",
    () => without_conflicts(small, large, nines).size() == size + 2,
  )
  expect_total(without_conflicts(small, large, nines), 1_000_018)

  (larger, rest) = (large.with_entry(6_000_000, 9), small.with_entry(6_000_000, 9))
  expect_quick("carry, removing those", () => without_conflicts(large, small, larger) == rest)
}

fn time_unrelated_maps() {
  (ones, zeros) = (filled(size, 1), filled(size, 0))
  expect_quick("the first three of a million changes", () => {
    var changes = ones.changes_to(zeros)
    [0, 1, 2].all(
      key => changes.next() is some(change) and change.key == key and change.kind is :changed(1, 0)
    )
  })

  expect_quick(
    "is_within, failing at the first key",
    () => at_most(ones, zeros, :allow) == (false, 1),
  )

  twos = filled(size, 2)
  _ = time_checked("a million changes", 1, () => ones.changes_to(zeros).count() == size)
  _ = time_checked(
    "is_within, after a million calls",
    1,
    () => at_most(zeros, ones, :refuse) == (true, size),
  )
  _ = time_checked("carry, with a million conflicts", 1, () => {
    (map, conflicts) = carried(zeros, ones, twos, :value(3))
    map.size() == size and conflicts == size
  })
}

// Each step's change is a conflict, which the edited map wins. That only stays quick if the target
// goes on sharing its branches with the versions.
fn time_running_carry() {
  steps = 100_000
  var version = filled(steps, 0), target = filled(steps, 2), key = 0
  each_carry = time_checked("carry, of each version's change in turn", steps, () => {
    next = version.with_entry(key, 1)
    target = carried(version, next, target, :edited).0
    (version, key) = (next, key + 1)
    target.size() == steps
  })

  expect_total(target, steps)
  if each_carry > 50us {
    fail Wrong { problem: "a running carry stopped sharing its branches" }
  }
}

fn main() {
  time_close_versions()
  time_one_sided_branch()
  time_unrelated_maps()
  time_running_carry()
}
