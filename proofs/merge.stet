// Lemmas about merges.
part of merge

pub proof fn ends_after_merging<V: Owned>(left: Tree<V>, right: Tree<V>, outcome: Edit<V>) {
  require left.is_valid(), right.is_valid(), has_only_their_keys(outcome, left, right)
  claim tree.is_within(
    outcome,
    min(left.least(), right.least()),
    max(left.greatest(), right.greatest()),
  )

  if outcome is :replaced(merged) { tree.has_its_ends(merged) }
}

// Equal values needn't be identical, as 0.0 and -0.0 aren't.
proof fn equal_trees_have_equal_values<V: Owned>(left: Tree<V>, right: Tree<V>) {
  claim if left == right {
    every key: Int { left.value_at(key) == right.value_at(key) }
  }

  if left.body is :branch(ours) and right.body is :branch(theirs) {
    equal_trees_have_equal_values(ours.lower, theirs.lower)
    equal_trees_have_equal_values(ours.upper, theirs.upper)
  }
}

// There's just one visit if the spans don't overlap, and however large one tree is, the other's
// size limits them.
pub proof fn visits_are_limited<V: Owned>(left: Tree<V>, right: Tree<V>) {
  require left.is_valid(), right.is_valid()
  decreases left.height() + right.height()
  claim if left.high() < right.low() or right.high() < left.low() {
    pairs_to_visit(left, right) == 1
  }

  claim pairs_to_visit(left, right)
    <= 1 + left.height() + right.height() + 129 * (min(left.size, right.size) - 1)

  prove left.entries().size == left.size and right.entries().size == right.size

  if left.body is :branch(ours) {
    prove ours.lower.entries().size >= 1 and ours.upper.entries().size >= 1
    visits_are_limited(ours.lower, right)
    visits_are_limited(ours.upper, right)
  }

  if right.body is :branch(theirs) {
    prove theirs.lower.entries().size >= 1 and theirs.upper.entries().size >= 1
    visits_are_limited(left, theirs.lower)
    visits_are_limited(left, theirs.upper)
  }

  if left.body is :branch(ours) and right.body is :branch(theirs) {
    visits_are_limited(ours.lower, theirs.lower)
    visits_are_limited(ours.upper, theirs.upper)
  }
}
