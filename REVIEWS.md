# Reviews

## 2027-01-07, at a2d3b73

One bug, which stops some importers from releasing. No call gave a wrong answer.

### Bug: a program that has a claim can't be released if it calls `with_entry` or `carry`

**Input.** Run `stet new . tool empty` and `stet add PATH_TO_THIS_FOLDER local/intmap`, write this
as src/main.stet, and run `stet accept` and `stet release`. Its one claim isn't about maps.

```stet
import local/intmap { IntMap }

fn twice(n: u8) -> Int {
  claim result >= 0

  2 * Int(n)
}

fn main() { Console.print("{IntMap<Int>.new().with_entry(1, twice(2))}") }
```

**The right answer.** It's released. NOTES.md says "Importing the package adds nothing for a program
to prove", and README.md said so too. README.md also says to rely on the package's claims by putting
one on your own function that makes the call, so that has to be provable.

**What it did.** It exits with 1, and builds no release. `stet prove --thorough` stops at the same
claim, though `stet run`, `stet build` and `stet test` pass. It's released if the claim is deleted,
or if the map is made by `of_pairs`.

    deps/local.intmap/intmap.stet:35: not proved: the proof obligation on proofs/tree.stet:130 isn't proved.
    release: FAILED: the claim at deps/local.intmap/intmap.stet:35 isn't proved.

These fail too, and the last two at another claim:

| The importer has | Value types tried | Not proved |
|-|-|-|
| `claim result.has(key)` on a function that returns `facts.with_entry(key, value)` | Int, Bool, Text, `()`, two records, a variant | intmap.stet:35 |
| `twice`, and `a.carry(a, a, (_, _, _, _) => :drop)` on a map from `of_pairs` | Int, Text, a record | subtree.stet:62 |
| A claim about what `is_within` or `changes_to` gives, such as `claim if result { every key: Int { if a.has(key) { b.has(key) } } }` on `a.is_within(b, :refuse, :allow, (_, _, _) => true)` | Int, and a record for `is_within` | subtree.stet:62 |

In programs without those calls, claims about `without`, `only_keys_of` and `merge_versions` were
proved for Text or a record. `stet prove deps` passes.

### For the owner to decide

README.md names each of these limits, so they aren't counted as bugs.

- **Keeping two versions by the same set leaves them with equal branches that aren't shared.** From
  100,000 facts, make `stored` and `incoming` by one `only_keys_of(live)` each, where every tenth
  variable is dead. Then 40,000 joins that change nothing take 12 s, against 2 ms if the two are one
  map. An analyzer that keeps its live facts after each block can meet this without a needless edit.
- **A running `seen = seen.union(state)`** takes 10 s for 80,000 steps that each add a key.
- **Facts that hold a float or a `Set` are never skipped.** On versions of 200,000 entries, calls
  took about 200 and 600 times as long as with Ints, with no warning.
- **`union` can run out of stack on values that it has no use for.** It stopped the program on two
  maps nested 1,000,000 deep that were built separately. It was fine at 100,000.
- **A set can't be printed,** since `()` can't. `"{live}"` doesn't compile, and `live.keys()` does.

### What I tried

All of it was from programs that import the package.

- 900,000 random steps on six related maps, checked against `Map`s. They covered the edits, merges,
  splits, changes, `is_within` and `carry`, with the order of closure calls, the shape and the very
  values. Keys were around 0, ±2^32 and both ends of the Ints. There were 15 value types, among them
  optionals, `()`, floats with -0.0 and NaN, Sets, nested maps and a type with its own `equals`.
- Skipping of shared branches for 25 value types, in optimized and development builds.
- 207 series of joins in both orders. None was much slower one way round.
- Series of carries and of splits, and 4,000,000 scattered keys, split and put together again.
- Printing, deeply nested values, and proving and releasing importers.
