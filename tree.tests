import ./samples { TreeKeys, tree_with }

test "keys decide the shape, even across zones" (keys: TreeKeys) {
  expect tree_with(keys) == tree_with(keys.reversed())
}

test "filter and map_values work on a tree that crosses zones" (keys: TreeKeys) {
  root = tree_with(keys)
  evens = root.filter((key, _) => key % 2 == 0).applied_to(root)
  expect (evens is none) == keys.all(key => key.number() % 2 != 0)
  expect root.map_values((key, _) => key).get(keys[0].number()) == keys[0].number()
}
