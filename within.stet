// Tests whether one map is within another.
import ./fault
import ./row
import ./strip { Strip }
import ./subtree { Subtree }
import ./tree

// Whether the keys that only one map has pass.
pub type Verdict = allow | refuse

pub data Verdicts { left_only: Verdict, right_only: Verdict }

// Whether every key passes. They're judged in ascending order, up to the first that doesn't.
// allow(may-not-terminate): each half has a smaller span, so this is at most 60 calls deep
pub fn is_within<V: Owned + Equal, E>(
  left: Subtree<V>,
  right: Subtree<V>,
  verdicts: Verdicts,
  passes: fn(Int, V, V) -> Bool fails E,
) -> Bool fails E {
  decreases left.node_count() + right.node_count()
  spec are_valid = left.is_valid() and right.is_valid()
  claim if succeeds and are_valid and result {
    every key: Int {
      is_judged(key, left.value_at(key), right.value_at(key), verdicts, passes, true)
    }
  }

  claim if succeeds and are_valid and not result {
    any key: Int {
      is_judged(key, left.value_at(key), right.value_at(key), verdicts, passes, false)
    }
  }

  claim if are_valid { fault.broken never called } except [passes]

  proof if are_valid and left is :tree(node) { tree.has_its_ends(node) }
  proof if are_valid and right is :tree(node) { tree.has_its_ends(node) }
  if left.is_equal(right) { return true }
  if right is :empty { return verdicts.left_only is :allow }
  if left is :empty { return verdicts.right_only is :allow }

  middle = subtree.middle_of(left, right)
  if subtree.is_in_a_block(middle) {
    (ours, theirs) = (left.strips(), right.strips())
    return is_strip_within(middle - row.width, ours.0, theirs.0, verdicts, passes)
      and is_strip_within(middle, ours.1, theirs.1, verdicts, passes)
  }

  (ours, theirs) = (left.halves(middle), right.halves(middle))
  is_within(ours.0, theirs.0, verdicts, passes) and is_within(ours.1, theirs.1, verdicts, passes)
}

// The strips are for the keys from `low` on.
fn is_strip_within<V: Owned + Equal, E>(
  low: Int,
  left: Strip<V>,
  right: Strip<V>,
  verdicts: Verdicts,
  passes: fn(Int, V, V) -> Bool fails E,
) -> Bool fails E {
  spec are_valid = left.is_valid(low) and right.is_valid(low)
  claim if succeeds and are_valid and result {
    every key: Int {
      is_judged(key, left.value_at(key), right.value_at(key), verdicts, passes, true)
    }
  }

  claim if succeeds and are_valid and not result {
    any key: Int {
      is_judged(key, left.value_at(key), right.value_at(key), verdicts, passes, false)
    }
  }

  claim if are_valid { fault.broken never called } except [passes]

  proof if are_valid {
    strip.has_an_entry(left, low)
    strip.has_an_entry(right, low)
  }

  if left.is_equal(right) { return true }
  if right is :empty { return verdicts.left_only is :allow }
  if left is :empty { return verdicts.right_only is :allow }

  for place in row.ascending(left.filled() | right.filled()) {
    invariant row.is_subset(_rest.rest, left.filled() | right.filled())
    invariant if are_valid {
      every key: Int {
        if not row.has(_rest.rest, row.place_of(key)) {
          is_judged(key, left.value_at(key), right.value_at(key), verdicts, passes, true)
        }
      }
    }

    has_passed = match (left.cell(place), right.cell(place)) {
      (some(a), some(b)) => a == b or passes(low + place, a.value(), b.value())
      (some(_), none) => verdicts.left_only is :allow
      (none, _) => verdicts.right_only is :allow
    }

    spec key = low + place

    // The cells that were compared are this key's.
    prove if are_valid {
      identical(left.cell(place)?.value(), left.value_at(key))
        and identical(right.cell(place)?.value(), right.value_at(key))
    }

    prove if are_valid {
      is_judged(key, left.value_at(key), right.value_at(key), verdicts, passes, has_passed)
    }

    if not has_passed { return false }
  }

  true
}

// The claims are written in terms of this definition, which is never compiled.

// Whether `has_passed` is the right judgment of a key that has these values.
pub spec fn is_judged<V: Owned, E>(
  key: Int,
  left: V?,
  right: V?,
  verdicts: Verdicts,
  passes: fn(Int, V, V) -> Bool fails E,
  has_passed: Bool,
) -> Bool {
  match (left, right) {
    (some(a), some(b)) => if a == b {
      has_passed
    } else {
      if passes(key, a, b) returns answer { has_passed == answer }
    }
    (some(_), none) => has_passed == (verdicts.left_only is :allow)
    (none, some(_)) => has_passed == (verdicts.right_only is :allow)
    (none, none) => has_passed
  }
}
