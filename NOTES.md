# Notes

## Rules that must always hold
1. A key gives me the value that I last stored under it, and editing one key changes no other.
2. No call changes a version that I already have.
3. Maps with the same keys have the same shape, however they were made.
4. Iteration gives me every entry once, from the most negative key to the most positive.
5. No lookup tests more than 64 branches.
6. A merge gives each key just what I chose for its case: left only, right only or both. The only
   freedom is which of two equal values `merge_versions` keeps.
7. `only_keys_of` and `without_keys_of` split my map by another's keys, whatever that one stores.
   Each of my entries is in just one of the two results, with its very value, and no other key is
   in either. Neither map's values have to be ones that can be compared or copied.
8. The changes from one map to another are exactly the keys where they don't agree, in ascending
   order. Two maps agree at a key if both lack it, or their values are equal. If I stop early, I
   don't pay for the rest.
9. One map is within another exactly when each of those keys passes. They're judged in ascending
   order, up to the first that doesn't pass, and no map is built.
10. A carry loses nobody's change silently. If only the edited map or only the target changed a key,
    that change is kept. If they changed it differently, I decide, once for each key and in
    ascending order. The only freedom is which of the equal values it keeps where I'm not asked. A
    carry that changes nothing reuses the whole target.
11. A one-sided branch is settled without a visit to its entries. A merge keeps or drops it, and
    `is_within` allows or refuses it. Where the base and the target both have no keys, a carry takes
    what the edited map has there whole.
12. A shared branch is skipped by `merge_versions`, `union`, `intersection`, `difference`,
    `changes_to`, `is_within` and `carry`. So where the target shares one with the base, a carry
    takes what the edited map has there whole. And joining versions into a state that I keep, by
    `merge_versions` with `:left`, `:right` and `:drop`, costs about the same time and memory
    whichever side the state is on. The exceptions are JavaScript and Go builds, the types of value
    that README.md says aren't skipped, and equal branches that were built separately.
13. A value prints in my map as it does in a standard `Map`.
14. Using the package never stops my program's true claims from being proved, or my program from
    being released. The exception is a value that holds an `IntMap` of its own type, in `carry` and
    in claims about `is_within`. If my program has no claims, the package adds nothing to prove. So
    it has no `proved require`, which each importer's release would prove again.
