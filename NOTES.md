# Notes

## Open questions
- Is it acceptable that rule 8 has a limit, where the two maps have equal branches that were built
  separately (README.md, Merging)? A merge can't tell those from shared ones, or which map is
  stored. These times are for 40,000 joins into a map of 40,000 keys.
  - If the maps are wholly equal, the result has to be the left one, since nothing changed. So if
    each step stores a value that its key already has, it takes 6 s, and 30 ms with the stored map
    on the right. Returning the right map would only turn that round.
  - If the stored map also has a key of its own, it's reused whole on either side, and both orders
    take 6 s. Rebuilding it around the incoming map's branches would take 40 ms, but that's what
    fills the memory of an analyzer that stores a state at each point.
  - If both maps add something to the result, at the same keys every time, then the same map's equal
    branches are picked every time. One order takes 11 s and the other 50 ms, and the keys say
    which.

## Rules that must always hold
1. A key gives me the value that I last stored under it, and editing one key changes no other.
2. No edit or merge changes a version that I already have.
3. A merge gives each key just what I chose for its case: left only, right only or both. The only
   freedom is which of two equal values `merge_versions` keeps.
4. Maps with the same keys have the same shape, however they were made.
5. Iteration gives me every entry once, from the most negative key to the most positive.
6. No lookup tests more than 64 branches.
7. A merge keeps or drops a one-sided branch without visiting its entries, and `merge_versions`
   skips a shared one.
8. Joining versions into a state that I keep costs about the same time and memory, whichever side
   the state is on. That's for `merge_versions` with `:left`, `:right` and `:drop`, and values whose
   shared branches can be skipped. The open question above is the exception.

## Other rules
- A NaN is never equal, so `merge_versions` gives it to `different`.
- Importing the package adds nothing for a program to prove. So it has no `proved require`, which
  each importer's release would prove again for its own value types.
