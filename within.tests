import sim
import ./intmap { IntMap }
import ./samples { Family, Refused, every_map, keys_of, set_of, small_worlds }
import ./traps { Part, Scale, Traps, in_left, in_right }

// The answer by "at most", and the keys that the test was called for.
fn judged(
  left: List<(Int, Int)>,
  right: List<(Int, Int)>,
  left_only: Verdict,
  right_only: Verdict,
) -> (Bool, List<Int>) {
  var asked = List<Int>()
  answer = IntMap.of_pairs(left)
    .is_within(IntMap.of_pairs(right), left_only, right_only, (key, a, b) => {
      asked.push(key)
      a <= b
    })

  (answer, asked)
}

test "keys are judged in ascending order, up to the first that doesn't pass" {
  expect judged([(1, 10), (2, 20)], [(1, 10), (2, 25), (4, 40)], :refuse, :allow) == (true, [2])
  expect judged([(1, 10), (2, 20)], [(1, 10), (2, 25), (4, 40)], :refuse, :refuse) == (false, [2])
  expect judged(
    [(-1, 9), (1, 10), (2, 20), (3, 30)],
    [(-1, 10), (1, 10), (2, 15), (3, 35)],
    :refuse,
    :allow,
  ) == (false, [-1, 2])
  expect judged([(-5, 0), (2, 20)], [(2, 25)], :refuse, :allow) == (false, [])
  expect judged([(-5, 0), (2, 20)], [(2, 25)], :allow, :allow) == (true, [2])
  expect judged([], [], each(Verdict.all), each(Verdict.all)) == (true, [])
}

test "two zeros pass without the test, and a NaN doesn't, even against itself" {
  older = IntMap<F64>.of_pairs([(1, 0.0), (2, 0.0 / 0.0)])
  newer = IntMap<F64>.of_pairs([(1, -0.0), (2, 0.0 / 0.0)])
  var asked = List<Int>()
  expect older.is_within(each(newer, older), :refuse, :refuse, (key, _, _) => {
    asked.push(key)
    true
  })

  expect asked == [2]
}

test "a set is within another by its keys, whatever the test says" {
  (s, t) = (set_of([1, 2, 64]), set_of([-7, 1, 64]))
  expect s.is_within(s.union(t), left_only: :refuse, right_only: :allow, passes: (_, _, _) => false)
  expect not s.is_within(t, left_only: :refuse, right_only: :allow, passes: (_, _, _) => true)
}

test "it fails at the least key that the test fails on" {
  left = IntMap<Int>.of_pairs([(5, 1), (-9, 0), (-2, 1)])
  right = left.with_entry(5, 2).with_entry(-2, 2)
  expect left.is_within(right, :allow, :allow, (key, _, _) => {
    fail Refused { key }
  }) fails Refused { key: -2 }
}

// The same call, one key at a time.
fn plain_is_within<V: Owned + Equal>(
  left: IntMap<V>,
  right: IntMap<V>,
  left_only: Verdict,
  right_only: Verdict,
  passes: fn(Int, V, V) -> Bool,
) -> Bool {
  keys_of([left, right]).all(key => {
    a = left.get(key) else return right_only is :allow
    b = right.get(key) else return left_only is :allow
    a == b or passes(key, a, b)
  })
}

fn expect_plain_answer<V: Owned + Equal + Shown>(
  left: IntMap<V>,
  right: IntMap<V>,
  passes: fn(V, V) -> Bool,
) {
  for left_only in Verdict.all {
    for right_only in Verdict.all {
      var asked = List<Text>(), expected = List<Text>()
      answer = left.is_within(right, left_only, right_only, (key, a, b) => {
        asked.push("{key}: {a}, {b}")
        passes(a, b)
      })

      expect answer == plain_is_within(left, right, left_only, right_only, (key, a, b) => {
        expected.push("{key}: {a}, {b}")
        passes(a, b)
      })

      expect asked == expected
    }
  }
}

test "the answer and the calls are those of a plain version" (family: Family) {
  wholes = family.maps(value => value.whole)
  expect_plain_answer(wholes[0], wholes[1], (a, b) => a <= b)
  expect_plain_answer(wholes[1], wholes[2], (_, _) => true)

  floats = family.maps(value => value.float)
  expect_plain_answer(floats[0], floats[1], (a, b) => a <= b)
  expect_plain_answer(floats[1], floats[2], (_, _) => true)
}

test "every pair of maps over four keys is judged as a plain version does" {
  maps = every_map(each(small_worlds))
  for left in maps {
    for right in maps { expect_plain_answer(left, right, (a, b) => a <= b) }
  }
}

test "nothing is built" (family: Family) {
  maps = family.maps(value => value.whole)
  expect sim.bytes_allocated(
    () => _ = maps[0].is_within(maps[1], :allow, :allow, (_, _, _) => true)
  ) == 0
}

test "it goes into no part that's one-sided or shared" {
  scale = each(Scale.all)
  (parts, traps) = (each(scale.layouts(Part.all)), Traps<Int>.new(scale))
  (left, right) = (traps.tree_with(parts, in_left, 1), traps.tree_with(parts, in_right, 2))
  verdicts = Verdicts { left_only: each(Verdict.all), right_only: each(Verdict.all) }
  is_refused = (parts.has(:left_only) and verdicts.left_only is :refuse)
    or (parts.has(:right_only) and verdicts.right_only is :refuse)
  answer = is_within(subtree.of(left), subtree.of(right), verdicts, (_, a, b) => a <= b)
  expect answer == not is_refused
}
