# Notes

## Open questions
- Does it matter which of two equal values a merge keeps? It keeps the left one, so its result can't
  reuse a branch of the right map that it's equal to. That makes `seen = seen.union(state)`
  quadratic over a series of versions, unless the caller swaps the two (README.md, Merging). Reusing
  the right branch cures that, and costs the benchmark about a tenth. But a merge could then turn
  -0.0 into 0.0, or reorder a Set. Asking for `V: Key`, as below, would rule those out.
- Should `merge_versions`, `union`, `intersection` and `difference` refuse values whose shared
  branches they can't skip, such as Sets and floats (README.md, Merging)? They accept them, and are
  slow: 3,000 merges of 50,000 small Sets take 4 s, and of `IntMap<()>`s 12 ms. Stet has no way to
  ask whether two pointers are the same, apart from `==`. Asking for `V: Key` would send those
  callers to `merge`, but break their code. Or a second tree of just the keys would let the last
  three skip for any value, and add time and memory to every map.
- SPEC.md doesn't list the choices that a merge takes. Keys on one side only are kept or dropped
  all together, since anything else would have to visit them. A closure decides each key that is on
  both sides. So both maps have to hold the same type of value.
- SPEC.md doesn't say how wide a key is. It is any `Int`, which has 64 bits.
- SPEC.md calls for a Patricia tree, and doesn't say how it's stored. Every branch tests the highest
  bit where its keys differ, but two parts aren't stored as branches: the lowest five levels are
  rows, and the subtrees of keys that fit in 32 bits are held apart from the rest (README.md,
  Layout). A row that both sides of a merge have is gone through as a whole.

## Rules that must always hold
1. A key gives me the value that I last stored under it, and editing one key changes no other.
2. No edit or merge changes a version that I already have.
3. A merge gives each key just what I chose for its case: left only, right only or both.
4. Maps with the same keys have the same shape, however they were made.
5. Iteration gives me every entry once, from the most negative key to the most positive.
6. No lookup tests more than 64 branches.
7. A merge keeps or drops a one-sided branch without visiting its entries.

## Other rules
- Where `merge_versions` keeps values that are equal but can be told apart, such as 0.0 and -0.0, it
  keeps the left one. A NaN is never equal, so it goes to `different`.
- Importing the package adds nothing for a program to prove. So it has no `proved require`, which
  each importer's release would prove again for its own value types.
