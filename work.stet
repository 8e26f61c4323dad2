// The count of work, in which merge.stet and restrict.stet claim their limits.
import ./row
import ./tree { Tree }

// A merge asks this once for each pair of nodes that it doesn't skip, so that a claim can count
// them.
pub inline fn are_aligned<V: Owned, W: Owned>(left: Tree<V>, right: Tree<W>) -> Bool {
  left.middle == right.middle
}

// The claims are written in terms of these definitions, which are never compiled.

// Limits on the calls of `Cell.entry`, which is the only way to read a key or a value. They're for
// a key that both sides have, for a pair of rows, and for a pair of blocks or leaves.
pub const reads_per_key = 4
pub const reads_per_row = reads_per_key * row.width
pub const reads_per_visit = 2 * reads_per_row + 8

// The pairs of nodes that a merge may visit. It never goes below two whose spans don't overlap.
pub spec fn pairs_to_visit<V: Owned, W: Owned>(left: Tree<V>, right: Tree<W>) -> Int {
  decreases left.height() + right.height()
  claim result >= 1

  if left.high() < right.low() or right.high() < left.low() { return 1 }
  if left.middle == right.middle {
    :branch(ours) = left.body else return 1
    :branch(theirs) = right.body else return 1
    1 + pairs_to_visit(ours.lower, theirs.lower) + pairs_to_visit(ours.upper, theirs.upper)
  } else if left.body is :branch(outer) and left.covers(right) {
    1 + pairs_to_visit(if right.middle < left.middle { outer.lower } else { outer.upper }, right)
  } else if right.body is :branch(outer) {
    1 + pairs_to_visit(left, if left.middle < right.middle { outer.lower } else { outer.upper })
  } else {
    1
  }
}

// The pairs that are left of those, if it never goes into two equal trees.
pub spec fn unequal_pairs<V: Owned>(left: Tree<V>, right: Tree<V>) -> Int {
  decreases left.height() + right.height()
  claim 0 <= result <= pairs_to_visit(left, right)

  if left == right { return 0 }
  if left.high() < right.low() or right.high() < left.low() { return 1 }
  if left.middle == right.middle {
    :branch(ours) = left.body else return 1
    :branch(theirs) = right.body else return 1
    1 + unequal_pairs(ours.lower, theirs.lower) + unequal_pairs(ours.upper, theirs.upper)
  } else if left.body is :branch(outer) and left.covers(right) {
    1 + unequal_pairs(if right.middle < left.middle { outer.lower } else { outer.upper }, right)
  } else if right.body is :branch(outer) {
    1 + unequal_pairs(left, if left.middle < right.middle { outer.lower } else { outer.upper })
  } else {
    1
  }
}

// There's just one visit if the spans don't overlap, and however large one tree is, the other's
// size limits them.
pub proof fn visits_are_limited<V: Owned, W: Owned>(left: Tree<V>, right: Tree<W>) {
  require left.is_valid(), right.is_valid()
  decreases left.height() + right.height()
  claim if left.high() < right.low() or right.high() < left.low() {
    pairs_to_visit(left, right) == 1
  }

  claim pairs_to_visit(left, right)
    <= 1 + left.height() + right.height() + 129 * (min(left.size, right.size) - 1)

  if left.body is :branch(ours) {
    visits_are_limited(ours.lower, right)
    visits_are_limited(ours.upper, right)
  }

  if right.body is :branch(theirs) {
    visits_are_limited(left, theirs.lower)
    visits_are_limited(left, theirs.upper)
  }

  if left.body is :branch(ours) and right.body is :branch(theirs) {
    visits_are_limited(ours.lower, theirs.lower)
    visits_are_limited(ours.upper, theirs.upper)
  }
}
