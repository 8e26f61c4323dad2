// Lemmas about merges.
part of merge

pub proof fn ends_after_merging<V: Owned>(left: Tree<V>, right: Tree<V>, outcome: Edit<V>) {
  require left.is_valid(), right.is_valid(), has_only_their_keys(outcome, left, right)
  claim tree.is_within(
    outcome,
    min(left.least(), right.least()),
    max(left.greatest(), right.greatest()),
  )

  if outcome is :replaced(merged) { tree.has_its_ends(merged) }
}

// Equal values needn't be identical, as 0.0 and -0.0 aren't.
proof fn equal_trees_have_equal_values<V: Owned>(left: Tree<V>, right: Tree<V>) {
  claim if left == right {
    every key: Int { left.value_at(key) == right.value_at(key) }
  }

  if left.body is :branch(ours) and right.body is :branch(theirs) {
    equal_trees_have_equal_values(ours.lower, theirs.lower)
    equal_trees_have_equal_values(ours.upper, theirs.upper)
  }
}
