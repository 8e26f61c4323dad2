# Notes

## Open questions
- Rule 15 doesn't hold yet for a value that holds an `IntMap` of its own type, in `carry` and
  `is_within` (README.md, Where the proofs stop). Their claims are proved for such a type inside
  this project, but not in an importer, and the cause wasn't found. Does any program need that?

## Rules that must always hold
1. A key gives me the value that I last stored under it, and editing one key changes no other.
2. No edit, merge or carry changes a version that I already have.
3. A merge gives each key just what I chose for its case: left only, right only or both. The only
   freedom is which of two equal values `merge_versions` keeps.
4. Maps with the same keys have the same shape, however they were made.
5. Iteration gives me every entry once, from the most negative key to the most positive.
6. No lookup tests more than 64 branches.
7. A merge keeps or drops a one-sided branch without visiting its entries, and `merge_versions`
   skips a shared one. So do `union`, `intersection` and `difference`. Shared branches are skipped
   in native and Wasm builds, for the types of value that README.md names, but not in JavaScript or
   Go.
8. Joining versions into a state that I keep costs about the same time and memory, whichever side
   the state is on. That's for `merge_versions` with `:left`, `:right` and `:drop`, and values and
   builds whose shared branches can be skipped. The exception is equal branches that were built
   separately (README.md, Merging).
9. The changes from one map to another are exactly the keys where they don't agree, in ascending
   order. Two maps agree at a key if both lack it, or their values are equal. If I stop early, I
   don't pay for the rest.
10. One map is within another exactly when each of those keys passes. They're judged in ascending
    order, up to the first that doesn't pass, and no map is built.
11. A carry loses nobody's change silently. If only the edited map or only the target changed a key,
    that change is kept. If they changed it differently, I decide, once for each key and in
    ascending order. The only freedom is which of the equal values it keeps where I'm not asked.
12. Those three calls skip shared branches as `merge_versions` does, with the same exception, and so
    not in JavaScript or Go. The test of being within allows or refuses a one-sided branch without
    visiting its entries. Where the target shares a branch with the base, or both have no keys, a
    carry takes what the edited map has there whole. A carry that changes nothing reuses the whole
    target.
13. `only_keys_of` and `without_keys_of` split my map by another's keys, whatever that one stores.
    Each of my entries is in just one of the two results, with its very value, and no other key is
    in either. Neither map's values have to be ones that can be compared or copied.
14. A value prints in my map as it does in a standard `Map`.
15. Using the package never stops my program's true claims from being proved, or my program from
    being released.

## Other rules
- A NaN is never equal, so `merge_versions` gives it to `different`. It agrees with nothing, so a
  NaN that all three maps of a carry share is a conflict.
- Importing the package adds nothing to prove for a program that has no claims. So it has no
  `proved require`, which each importer's release would prove again for its own value types.
