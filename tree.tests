import ./samples { Key, TreeKeys, tree_with }

test "the lemmas about trees hold of generated ones" (keys: TreeKeys, other: Key) {
  root = tree_with(keys)
  proof keys_are_in_span(root)
  proof keys_are_in_range(root, keys[0].number())
  proof keys_are_in_range(root, other.number())
  proof has_its_ends(root)
  proof entries_are_found(root)
  proof entries_ascend(root)
}

test "keys decide the shape, even across zones" (keys: TreeKeys) {
  expect tree_with(keys) == tree_with(keys.reversed())
}

test "filter and map_values keep their claims" (keys: TreeKeys) {
  root = tree_with(keys)
  evens = root.filter((key, _) => key % 2 == 0).applied_to(root)
  expect (evens is none) == keys.all(key => key.number() % 2 != 0)
  expect root.map_values((key, _) => key).get(keys[0].number()) == keys[0].number()
}
