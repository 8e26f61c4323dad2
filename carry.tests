import sim
import ./intmap { IntMap }
import ./samples { Family, Refused, keys_of, set_of, small_worlds }
import ./traps { Content, Scale, Traps, expect_same }

type Facts = IntMap<Int>

fn without_conflicts(base: Facts, edited: Facts, target: Facts) -> Facts {
  target.carry(base, edited, (_, _, _, _) => panic("there's no conflict"))
}

test "a change that only one map made is kept, and so is one that both made" {
  base = Facts.of_pairs([(1, 10), (2, 20), (3, 30), (4, 40), (5, 50)])
  edited = Facts.of_pairs([(1, 10), (2, 21), (4, 41), (5, 50), (6, 60)])
  target = Facts.of_pairs([(1, 11), (2, 20), (3, 30), (4, 41), (7, 70)])
  expect without_conflicts(base, edited, target)
    == Facts.of_pairs([(1, 11), (2, 21), (4, 41), (6, 60), (7, 70)])
  expect without_conflicts(base, edited, each(base, edited)) == edited
}

// A base, an edited map and a target, with a conflict of each kind.
fn conflicting() -> (Facts, Facts, Facts) {
  (
    Facts.of_pairs([(-2, 1), (0, 1), (3, 1)]),
    Facts.of_pairs([(-2, 2), (3, 2), (8, 2)]),
    Facts.of_pairs([(-2, 3), (0, 3), (8, 3)]),
  )
}

test "each conflict reaches the closure once, in order, and gets its answer" {
  (base, edited, target) = conflicting()
  var asked = List<(Int, Int?, Int?, Int?)>()
  sums = target.carry(base, edited, (key, a, b, c) => {
    asked.push((key, a, b, c))
    :value((a else 0) + (b else 0) + (c else 0))
  })

  expect asked == [(-2, 1, 2, 3), (0, 1, none, 3), (3, 1, 2, none), (8, none, 2, 3)]
  expect sums == Facts.of_pairs([(-2, 6), (0, 4), (3, 3), (8, 5)])
  expect target.carry(base, edited, (_, _, _, _) => :target) == target
  expect target.carry(base, edited, (_, _, _, _) => :edited) == edited
  expect target.carry(base, edited, (_, _, _, _) => :drop).is_empty()
}

test "a carry stops at its closure's first failure" {
  (base, edited, target) = conflicting()
  var asked = List<Int>()
  expect target.carry(base, edited, (key, _, _, _) => {
    asked.push(key)
    if key == 0 { fail Refused { key } }
    :drop
  }) fails Refused { key: 0 }

  expect asked == [-2, 0]
}

test "two zeros are no change, and two NaNs are one" {
  older = IntMap<F64>.of_pairs([(1, 0.0), (2, 0.0 / 0.0)])
  newer = IntMap<F64>.of_pairs([(1, -0.0), (2, 0.0 / 0.0)])
  var asked = List<Int>()
  carried = IntMap<F64>.of_pairs([(1, 7.0), (2, 8.0)]).carry(older, newer, (key, _, _, _) => {
    asked.push(key)
    :drop
  })

  expect carried == IntMap<F64>.of_pairs([(1, 7.0)]) and asked == [2]
}

test "a conflict gets the very value that was chosen, even if the target's is equal to it" {
  base = IntMap<F64>.of_pairs([(1, 1.0)])
  carried = base.with_entry(1, 0.0).carry(base, base.without(1), (_, _, _, _) => :value(-0.0))
  expect carried.get(1)?.bits() == (-0.0).bits()
}

test "a value of none isn't taken for a missing entry" {
  base = IntMap<Int?>.of_pairs([(1, 5), (2, none)])
  edited = IntMap<Int?>.of_pairs([(1, none), (3, none)])
  target = IntMap<Int?>.of_pairs([(2, none), (4, 4)])
  var asked = List<Int>()
  carried = target.carry(base, edited, (key, was, now, ours) => {
    asked.push(key)
    expect was is some(some(5)) and now is some(none) and ours is none
    :edited
  })

  expect asked == [1]
  expect carried == IntMap<Int?>.of_pairs([(1, none), (3, none), (4, 4)])
}

test "the changes from one set to another are carried onto a third" {
  (s, t) = (set_of([1, 2, 64]), set_of([-7, 1, 64]))
  expect s.changes_to(t).map(change => change.key) == [-7, 2]
  carried = set_of([1, 9, 64]).carry(s, t, (_, _, _, _) => panic("there's no conflict"))
  expect carried.keys() == [-7, 1, 9, 64]
}

// The same call, one key at a time.
fn plain_carry<V: Owned + Equal + Copy>(
  base: IntMap<V>,
  edited: IntMap<V>,
  target: IntMap<V>,
  resolve: fn(Int, V?, V?, V?) -> Resolution<V>,
) -> IntMap<V> {
  var pairs = List<(Int, V)>()
  for key in keys_of([base, edited, target]) {
    (was, now, ours): (V?, V?, V?) = (base.get(key), edited.get(key), target.get(key))
    value: V? = if was == now {
      ours
    } else if ours == was {
      now
    } else if ours == now {
      ours
    } else {
      match resolve(key, was, now, ours) {
        :target => ours
        :edited => now
        :drop => none
        :value(own) => own
      }
    }

    if value is some(kept) { pairs.push((key, kept)) }
  }

  IntMap.of_pairs(pairs)
}

type Answer = target | edited | drop | value

fn Answer.resolution<V: Owned>(self, take value: V) -> Resolution<V> {
  match self {
    :target => :target
    :edited => :edited
    :drop => :drop
    :value => :value(value)
  }
}

// The answers are given in turn. `seen` is what can be compared of a value, if that may be a NaN.
// Comparing two maps checks the shape and the stored sizes, as well as the entries.
fn expect_plain_carry<V: Owned + Equal + Copy>(
  maps: [IntMap<V>],
  answers: [Answer],
  own: V,
  seen: fn(V) -> Int,
) {
  var asked = List<(Int, Int?, Int?, Int?)>(), expected = List<(Int, Int?, Int?, Int?)>()
  carried = maps[2].carry(maps[0], maps[1], (key, a, b, c) => {
    asked.push((key, a.map(seen), b.map(seen), c.map(seen)))
    answers[asked.size % answers.size].resolution(own)
  })

  plain = plain_carry(maps[0], maps[1], maps[2], (key, a, b, c) => {
    expected.push((key, a.map(seen), b.map(seen), c.map(seen)))
    answers[expected.size % answers.size].resolution(own)
  })

  expect carried.map_values((_, value) => seen(value))
    == plain.map_values((_, value) => seen(value))
  expect carried.size() == plain.size() and asked == expected
}

test "the result and the calls are those of a plain version" (
  family: Family,
  answers: [Answer; 3],
) {
  expect_plain_carry(family.maps(value => value.whole), answers, 9, whole => whole)
  expect_plain_carry(
    family.maps(value => value.float),
    answers,
    9.0,
    float => float.to_int() else -1,
  )
}

// Every way that a base, an edited map and a target can agree or not at a key. 0 is no entry.
const agreements = [
  [0, 0, 0],
  [1, 0, 0],
  [0, 1, 0],
  [0, 0, 1],
  [1, 1, 0],
  [1, 0, 1],
  [0, 1, 1],
  [1, 2, 0],
  [1, 0, 2],
  [0, 1, 2],
  [1, 1, 1],
  [1, 1, 2],
  [1, 2, 1],
  [2, 1, 1],
  [1, 2, 3],
]

fn maps_with(keys: [Int], values: [[Int; 3]]) -> List<Facts> {
  List.filled_by(3, map => {
    Facts.of_pairs(List.filled_by(keys.size, at => (keys[at], values[at][map])))
      .filter((_, value) => value != 0)
  })
}

test "every three maps over three keys carry as a plain version does" {
  keys = each(small_worlds)[1..]
  answer = each(Answer.all)
  for a in agreements {
    for b in agreements {
      for c in agreements {
        expect_plain_carry(maps_with(keys, [a, b, c]), [answer], 9, whole => whole)
      }
    }
  }
}

test "a carry that changes nothing builds nothing, and keeps the target's own values" (
  family: Family,
) {
  // The sign of the zero shows which map a value came from.
  maps = family.maps(value => value.whole)
  (base, edited) = (maps[0].map_values((_, n) => (n, 0.0)), maps[1].map_values((_, n) => (n, 0.0)))
  settled = maps[2].carry(maps[0], maps[1], (_, _, _, _) => :target)
  target = settled.map_values((_, n) => (n, -0.0))
  var carried = base
  built = sim.bytes_allocated(() => {
    carried =
      target.carry(base, edited, (_, _, _, ours) => if ours is none { :drop } else { :target })
  })

  expect built == 0 and carried == target
  expect carried.iter().all(entry => entry.value.1.bits() == (-0.0).bits())
}

test "a carry onto the base builds nothing" (family: Family) {
  maps = family.maps(value => value.whole)
  var carried = maps[0]
  built = sim.bytes_allocated(() => carried = without_conflicts(maps[0], maps[1], maps[0]))
  expect built == 0 and carried == maps[1]
}

test "a carry whose result is the edited map builds nothing" (family: Family) {
  // The target has changes of its own, but only at keys that the edited map changed too.
  maps = family.maps(value => value.whole)
  var target = maps[0]
  for change in maps[0].changes_to(maps[1]) {
    target = if maps[2].get(change.key) is some(value) {
      target.with_entry(change.key, value)
    } else {
      target.without(change.key)
    }
  }

  var carried = target
  built = sim.bytes_allocated(() => {
    carried =
      target.carry(maps[0], maps[1], (_, _, now, _) => if now is none { :drop } else { :edited })
  })

  expect built == 0 and carried == maps[1]
}

// What the base, the edited map and the target have in one part, and what the carry should give.
table Case     | contents: [Content<Int>; 4] {
  unused       | [:nothing, :nothing, :nothing, :nothing]
  shared       | [:trap, :trap, :trap, :trap]
  added        | [:nothing, :trap, :nothing, :trap]
  removed      | [:trap, :nothing, :trap, :nothing]
  target_added | [:nothing, :nothing, :trap, :trap]
  target_lost  | [:trap, :trap, :nothing, :nothing]
  both_added   | [:nothing, :trap, :trap, :trap]
  both_removed | [:trap, :nothing, :nothing, :nothing]
  replaced     | [:trap, :entry(1), :trap, :entry(1)]
  conflict     | [:entry(1), :entry(2), :entry(3), :entry(2)]
}

test "it goes into no part that two of the maps share, or both lack" {
  scale = each(Scale.all)
  traps = Traps<Int>.new(scale)

  // There are too many layouts for each to be a run of its own.
  first = each(Case.all)
  for cases in scale.layouts(Case.all).filter(layout => layout[0] == first) {
    trees = List.filled_by(4, map => traps.tree_of(cases.map(case => case.contents[map])))
    (base, edited, target) = (subtree.of(trees[0]), subtree.of(trees[1]), subtree.of(trees[2]))
    carried = carry(base, edited, target, (_, _, _, _) => :edited)
    expect_same(tree_of(carried, edited, target), trees[3])
  }
}
