// A map's trees, and the merges that go through all of them.
import ./cell { Cell, Entry }
import ./coin { Coin }
import ./fault
import ./merge { Choice, Side, Sides, Tie }
import ./pair { Pair }
import ./restrict { Kept }
import ./tree { Tree }
import ./work
import ./zone

// There's a tree for each zone that has a key.
pub type Roots<V: Owned> = [Tree<V>?; zone.count]

// Merges each zone's trees. `are_equal` stands for `==`, which V may not have.
pub fn merged<V: Owned, E>(
  left: Roots<V>,
  right: Roots<V>,
  sides: Sides,
  are_equal: fn(Pair<V>) -> Bool,
  both: fn(Int, V, V) -> Choice<V> fails E,
) -> Roots<V> fails E {
  spec are_both_valid = are_valid(left) and are_valid(right)
  claim if succeeds and are_both_valid { are_valid(result) }
  claim if succeeds and are_both_valid and merge.is_sound(are_equal) {
    every key: Int {
      merge.is_merged(
        key,
        value_in(left, key),
        value_in(right, key),
        value_in(result, key),
        sides,
        merge.is_exact(are_equal),
        both,
      )
    }
  }

  claim if are_both_valid and merge.skips_equal_trees(sides, are_equal) {
    work.are_aligned.calls.size <= unequal_pairs(left, right, zone.count)
  } except [are_equal, both]

  claim if are_both_valid { fault.broken never called } except [are_equal, both]

  claim if are_both_valid { Cell.entry.calls.size <= most_reads(left, right, zone.count) } except [
    are_equal,
    both,
  ]

  var roots: Roots<V> = [none; zone.count], fits_right = [false; zone.count]
  var is_changed = false, coin = Coin.new()
  for at in 0..zone.count {
    invariant if are_both_valid { are_valid(roots) }
    invariant if are_both_valid and merge.skips_equal_trees(sides, are_equal) {
      work.are_aligned.calls.size <= unequal_pairs(left, right, at)
    }

    invariant if are_both_valid { Cell.entry.calls.size <= most_reads(left, right, at) }

    invariant if are_both_valid and merge.is_sound(are_equal) {
      every key: Int {
        if zone.of(key) < at {
          (a, b) = (value_in(left, key), value_in(right, key))
          merge.is_merged(key, a, b, value_in(roots, key), sides, merge.is_exact(are_equal), both)
            and if fits_right[zone.of(key)] {
              merge.is_merged(key, a, b, b, sides, merge.is_exact(are_equal), both)
            }
        }
      }
    }

    part = match (left[at], right[at]) {
      (some(ours), some(theirs)) => merge.merge(ours, theirs, sides, edit coin, are_equal, both)
      (ours, theirs) => merge.one_sided(ours, theirs, sides)
    }

    fits_right[at] = part.fits_right()
    is_changed = is_changed or part.changes_left()
    roots[at] = part.outcome(right[at]).applied_to_optional(left[at])
  }

  // Equal zones are picked as a branch's equal halves are. So a merge that changes nothing reuses
  // the left map, even if the right one is equal to it.
  if is_changed and (fits_right.all(fits => fits) or coin.picks_right()) {
    for at in 0..zone.count {
      invariant if are_both_valid { are_valid(roots) }  // Either map's tree is valid for its zone.

      if fits_right[at] { roots[at] = right[at] }
    }
  }

  roots
}

// A merge that keeps the left entry for every key that both maps have, or for none. It skips the
// parts that they share, but has no need to compare the values in a row.
pub fn merged_by_key<V: Owned + Equal>(
  left: Roots<V>,
  right: Roots<V>,
  left_only: Side,
  right_only: Side,
  both: Side,
) -> Roots<V> {
  tie: Tie = if both is :keep { :keep_left } else { :drop }
  merged(
    left,
    right,
    Sides { left_only, right_only, equal: tie },
    pair => pair.is_equal_group(),
    (_, _, _) => if both is :keep { :left } else { :drop },
  )
}

// Keeps or drops the left entries by the right keys, a zone at a time.
pub fn restricted<V: Owned, W: Owned>(left: Roots<V>, right: Roots<W>, kept: Kept) -> Roots<V> {
  spec are_both_valid = are_valid(left) and are_valid(right)
  claim if are_both_valid {
    are_valid(result) and every key: Int {
      identical(
        value_in(result, key),
        kept.applied_to(value_in(left, key), value_in(right, key) is not none),
      )
    }
  }

  claim if are_both_valid { Cell.entry.calls.size <= most_reads(left, right, zone.count) }
  claim if are_both_valid { fault.broken never called }

  var roots: Roots<V> = [none; zone.count]
  for at in 0..zone.count {
    invariant every later in at..zone.count { roots[later] is none }
    invariant if are_both_valid { Cell.entry.calls.size <= most_reads(left, right, at) }
    invariant if are_both_valid {
      are_valid(roots) and every key: Int {
        if zone.of(key) < at {
          identical(
            value_in(roots, key),
            kept.applied_to(value_in(left, key), value_in(right, key) is not none),
          )
        }
      }
    }

    ours = left[at] else continue
    outcome: tree.Edit<V> = if right[at] is some(theirs) {
      restrict.restrict(ours, theirs, kept)
    } else {
      kept.of_one_sided()
    }

    roots[at] = outcome.applied_to(ours)
  }

  roots
}

// The claims are written in terms of these definitions, which are never compiled.

// Each tree is well formed, and has only the keys of its own zone.
pub spec fn are_valid<V: Owned>(roots: Roots<V>) -> Bool {
  every at in 0..zone.count {
    if roots[at] is some(root) {
      root.is_valid() and zone.of(root.least()) == at and zone.of(root.greatest()) == at
    }
  }
}

pub spec fn value_in<V: Owned>(roots: Roots<V>, key: Int) -> V? {
  tree.value_of(roots[zone.of(key)], key)
}

// The entries, from first to last.
pub spec fn entries<V: Owned>(roots: Roots<V>) -> [Entry<V>] {
  tree.entries_of(roots[0])
    + tree.entries_of(roots[1])
    + tree.entries_of(roots[2])
    + tree.entries_of(roots[3])
}

// The entries that a merge may read in the first `count` zones.
pub spec fn most_reads<V: Owned, W: Owned>(left: Roots<V>, right: Roots<W>, count: Int) -> Int {
  if not 0 < count <= zone.count { return 0 }
  visits = match (left[count - 1], right[count - 1]) {
    (some(ours), some(theirs)) => work.pairs_to_visit(ours, theirs)
    else => 0
  }

  most_reads(left, right, count - 1) + work.reads_per_visit * visits
}

// The pairs of nodes in the first `count` zones that a merge of versions has to go into.
pub spec fn unequal_pairs<V: Owned>(left: Roots<V>, right: Roots<V>, count: Int) -> Int {
  if not 0 < count <= zone.count { return 0 }
  in_trees = match (left[count - 1], right[count - 1]) {
    (some(ours), some(theirs)) => work.unequal_pairs(ours, theirs)
    else => 0
  }

  unequal_pairs(left, right, count - 1) + in_trees
}

// A tree that has only one zone's keys starts and ends in that zone.
pub proof fn keys_decide_zone<V: Owned>(slot: Tree<V>?, at: zone.Zone) {
  require if slot is some(root) { root.is_valid() }
  require every key: Int {
    if tree.value_of(slot, key) is not none { zone.of(key) == at }
  }

  claim if slot is some(root) {
    zone.of(root.least()) == at and zone.of(root.greatest()) == at
  }

  if slot is some(root) { tree.has_its_ends(root) }  // Its ends are two of its keys.
}
