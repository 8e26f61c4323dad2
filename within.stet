// Tests whether one map is within another.
import ./row
import ./subtree { Strip, Subtree }

// Whether the keys that only one map has pass.
pub type Verdict = allow | refuse

pub data Verdicts { left_only: Verdict, right_only: Verdict }

// Whether every key passes. They're judged in ascending order, up to the first that doesn't.
// allow(may-not-terminate): each half has a smaller span, so this is at most 60 calls deep
pub fn is_within<V: Owned + Equal, E>(
  left: Subtree<V>,
  right: Subtree<V>,
  verdicts: Verdicts,
  passes: fn(Int, V, V) -> Bool fails E,
) -> Bool fails E {
  decreases left.node_count() + right.node_count()

  if left.is_equal(right) { return true }
  if right is :empty { return verdicts.left_only is :allow }
  if left is :empty { return verdicts.right_only is :allow }

  middle = subtree.middle_of(left, right)
  if subtree.is_in_a_block(middle) {
    (ours, theirs) = (left.strips(), right.strips())
    return is_strip_within(ours.0, theirs.0, verdicts, passes)
      and is_strip_within(ours.1, theirs.1, verdicts, passes)
  }

  (ours, theirs) = (left.halves(middle), right.halves(middle))
  is_within(ours.0, theirs.0, verdicts, passes) and is_within(ours.1, theirs.1, verdicts, passes)
}

fn is_strip_within<V: Owned + Equal, E>(
  left: Strip<V>,
  right: Strip<V>,
  verdicts: Verdicts,
  passes: fn(Int, V, V) -> Bool fails E,
) -> Bool fails E {
  if left.is_equal(right) { return true }
  if right is :empty { return verdicts.left_only is :allow }
  if left is :empty { return verdicts.right_only is :allow }

  for place in row.ascending(left.filled() | right.filled()) {
    has_passed = match (left.cell(place), right.cell(place)) {
      (some(a), some(b)) => a == b or passes(a.key(), a.value(), b.value())
      (some(_), none) => verdicts.left_only is :allow
      (none, _) => verdicts.right_only is :allow
    }

    if not has_passed { return false }
  }

  true
}
