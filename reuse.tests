// Tests what `merge_versions` builds, and which map's parts it reuses.
import sim
import ./intmap { Choice, IntMap, Side }
import ./samples { Family, Gap, Key, larger, subset }

test "joining a later version into an earlier one builds nothing, in either order" {
  earlier = IntMap.of_pairs(List.filled_by(1_000, key => (key, 0)))
  var later = earlier, joined = earlier
  for key in 0..1_000 by 10 { later = later.with_entry(key, 1) }
  (left, right) = each((earlier, later), (later, earlier))
  built =
    sim.bytes_allocated(() => joined = left.merge_versions(right, :keep, :keep, :keep, larger))
  expect joined == later
  expect built == 0
}

// Each value is a whole number, and a zero whose sign shows the map that it came from.
type Marked = IntMap<(Int, F64)>

// Two versions of one map, which share nothing.
fn marked_versions(family: Family) -> (Marked, Marked) {
  maps = family.sharing_maps(value => value.whole)
  (maps[0].map_values((_, n) => (n, 0.0)), maps[1].map_values((_, n) => (n, -0.0)))
}

type Answer = left | right | drop

// The answers are repeated along the keys, and are turned round if the two maps are swapped.
fn answer(answers: [Answer; 2], key: Int, is_swapped: Bool) -> Choice<(Int, F64)> {
  match (answers[key.floor_mod(2)], is_swapped) {
    (:left, false) | (:right, true) => :left
    (:right, false) | (:left, true) => :right
    (:drop, _) => :drop
  }
}

test "merge_versions builds just as much if its maps are swapped" (
  family: Family,
  answers: [Answer; 2],
) {
  (a, b) = marked_versions(family)
  (a_only, b_only, equal) = (each(Side.all), each(Side.all), each(Side.all))
  var merged = a, swapped = a
  built = sim.bytes_allocated(() => {
    merged = a.merge_versions(b, a_only, b_only, equal, (key, _, _) => answer(answers, key, false))
  })

  built_if_swapped = sim.bytes_allocated(() => {
    swapped = b.merge_versions(a, b_only, a_only, equal, (key, _, _) => answer(answers, key, true))
  })

  expect merged == swapped
  expect built == built_if_swapped
}

fn expect_marks(map: Marked, mark: F64) {
  for entry in map.iter() { expect entry.value.1.bits() == mark.bits() }
}

test "where merge_versions gives just one map's entries, it reuses that map's" (
  family: Family,
  answers: [Answer; 2],
) {
  (left, right) = marked_versions(family)
  (left_only, right_only) = (each(Side.all), each(Side.all))
  merged = left.merge_versions(right, left_only, right_only, :keep, (key, _, _) => {
    answer(answers, key, false)
  })

  if merged == left {
    expect_marks(merged, 0.0)
  } else if merged == right {
    expect_marks(merged, -0.0)
  }

  // The same goes for a row, a block, a few sizes of branch and a zone.
  for bits in [4, 5, 6, 8, 22, 32] {
    for span in Set.of(merged.keys().map(key => key >> bits)) {
      part = merged.filter((key, _) => key >> bits == span)
      is_left = part == left.filter((key, _) => key >> bits == span)
      is_right = part == right.filter((key, _) => key >> bits == span)
      if is_left != is_right {
        expect_marks(part, if is_left { 0.0 } else { -0.0 })
      }
    }
  }
}

// How two maps can differ at a key, so that their merge is equal to neither.
type Difference = dropped | one_for_each | chosen_from_each

// Two maps can't come to share a branch unless a merge takes the newer one's, and that may be
// either.
test "as a difference moves, merge_versions takes an equal branch from each map in turn" (
  first: Key,
  gap: Gap,
  difference: Difference,
) {
  // This is in another branch of the first key's zone, or in another zone.
  far = first.number() ^ each(1 << 30, Int.min_value())
  var marks = Set<u64>()
  for step in 0..32 {
    key = first.number() ^ (step * gap.keys)
    next = first.number() ^ ((step + 1) * gap.keys)
    var left = Marked.of_pairs([(far, (0, 0.0)), (key, (1, 0.0))])
    var right = Marked.of_pairs([(far, (0, -0.0)), (next, (2, -0.0))])
    if difference is not :one_for_each {
      (left, right) = (left.with_entry(next, (1, 0.0)), right.with_entry(key, (2, -0.0)))
    }

    merged = left.merge_versions(right, :keep, :keep, :keep, (at, _, _) => {
      if difference is :dropped { :drop } else if at == key { :left } else { :right }
    })

    marks.add((try merged.get(far)).1.bits())
  }

  expect marks.size == 2
}

// A value can be as slow to compare as a branch.
test "within a block, it takes an equal row or entry from each map in turn" {
  far = each(8, 16)
  var marks = Set<u64>()
  for members in 1..32 {
    differing = IntMap.of_pairs(subset([0, 1, 2, 3, 4], members, 0))
    left = differing.map_values((_, _) => 1.0).with_entry(far, 0.0)
    right = differing.map_values((_, _) => 2.0).with_entry(far, -0.0)
    marks.add(
      (try left.merge_versions(right, :keep, :keep, :keep, (_, _, _) => :drop).get(far)).bits()
    )
  }

  expect marks.size == 2
}
