# Notes

## Open questions
None.

## Rules that must always hold
1. A key gives me the value that I last stored under it, and editing one key changes no other.
2. No edit or merge changes a version that I already have.
3. A merge gives each key just what I chose for its case: left only, right only or both. The only
   freedom is which of two equal values `merge_versions` keeps.
4. Maps with the same keys have the same shape, however they were made.
5. Iteration gives me every entry once, from the most negative key to the most positive.
6. No lookup tests more than 64 branches.
7. A merge keeps or drops a one-sided branch without visiting its entries, and `merge_versions`
   skips a shared one.
8. Joining versions into a state that I keep costs about the same time and memory, whichever side
   the state is on.

## Other rules
- A NaN is never equal, so `merge_versions` gives it to `different`.
- Importing the package adds nothing for a program to prove. So it has no `proved require`, which
  each importer's release would prove again for its own value types.
