# Reviews

## 2027-01-07, at a2d3b73

One bug, which stops some importers from releasing. No call gave a wrong answer.

### Bug: a program that has a claim can't be released if it calls `with_entry` or `carry`

**Input.** Run `stet new . tool empty` and `stet add PATH_TO_THIS_FOLDER local/intmap`, write this
as src/main.stet, and run `stet accept` and `stet release`. Its one claim isn't about maps.

```stet
import local/intmap { IntMap }

fn twice(n: u8) -> Int {
  claim result >= 0

  2 * Int(n)
}

fn main() { Console.print("{IntMap<Int>.new().with_entry(1, twice(2))}") }
```

**The right answer.** It's released. NOTES.md says "Importing the package adds nothing for a program
to prove", and README.md said so too. README.md also says to rely on the package's claims by putting
one on your own function that makes the call, so that has to be provable.

**What it did.** It exits with 1, and builds no release. `stet prove --thorough` stops at the same
claim, though `stet run`, `stet build` and `stet test` pass. It's released if the claim is deleted,
or if the map is made by `of_pairs`.

    deps/local.intmap/intmap.stet:35: not proved: the proof obligation on proofs/tree.stet:130 isn't proved.
    release: FAILED: the claim at deps/local.intmap/intmap.stet:35 isn't proved.

These fail too, and the last two at another claim:

| The importer has | Value types tried | Not proved |
|-|-|-|
| `claim result.has(key)` on a function that returns `facts.with_entry(key, value)` | Int, Bool, Text, `()`, two records, a variant | intmap.stet:35 |
| `twice`, and `a.carry(a, a, (_, _, _, _) => :drop)` on a map from `of_pairs` | Int, Text, a record | subtree.stet:62 |
| A claim about what `is_within` or `changes_to` gives, such as `claim if result { every key: Int { if a.has(key) { b.has(key) } } }` on `a.is_within(b, :refuse, :allow, (_, _, _) => true)` | Int, and a record for `is_within` | subtree.stet:62 |

In programs without those calls, claims about `without`, `only_keys_of` and `merge_versions` were
proved for Text or a record. `stet prove deps` passes.

### For the owner to decide

README.md names each of these limits, so they aren't counted as bugs.

- **Keeping two versions by the same set leaves them with equal branches that aren't shared.** From
  100,000 facts, make `stored` and `incoming` by one `only_keys_of(live)` each, where every tenth
  variable is dead. Then 40,000 joins that change nothing take 12 s, against 2 ms if the two are one
  map. An analyzer that keeps its live facts after each block can meet this without a needless edit.
- **A running `seen = seen.union(state)`** takes 10 s for 80,000 steps that each add a key.
- **Facts that hold a float or a `Set` are never skipped.** On versions of 200,000 entries, calls
  took about 200 and 600 times as long as with Ints, with no warning.
- **`union` can run out of stack on values that it has no use for.** It stopped the program on two
  maps nested 1,000,000 deep that were built separately. It was fine at 100,000.
- **A set can't be printed,** since `()` can't. `"{live}"` doesn't compile, and `live.keys()` does.

### What I tried

All of it was from programs that import the package.

- 900,000 random steps on six related maps, checked against `Map`s. They covered the edits, merges,
  splits, changes, `is_within` and `carry`, with the order of closure calls, the shape and the very
  values. Keys were around 0, ±2^32 and both ends of the Ints. There were 15 value types, among them
  optionals, `()`, floats with -0.0 and NaN, Sets, nested maps and a type with its own `equals`.
- Skipping of shared branches for 25 value types, in optimized and development builds.
- 207 series of joins in both orders. None was much slower one way round.
- Series of carries and of splits, and 4,000,000 scattered keys, split and put together again.
- Printing, deeply nested values, and proving and releasing importers.

## 2027-01-07, second review, at fdc5649

One new bug, which makes JavaScript builds thousands of times slower. No call gave a wrong answer.
The code hasn't changed since the review above, so its bug is still open.

### Bug: in a JavaScript build, shared branches aren't skipped

**Input.** Run `stet new . tool empty` and `stet add PATH_TO_THIS_FOLDER local/intmap`, write this
as src/main.stet, and run `stet build src/main.stet --js js` and `node js/main.js`. Each join is of
two versions that differ in one key, and share the rest.

```stet
import local/intmap { IntMap }

fn main() {
  var state = IntMap<Int>.of_pairs(List.filled_by(100_000, key => (key, 0)))
  for step in 0..20_000 {
    edited = state.with_entry(step * 7919 % 100_000, 1)
    state = state.merge_versions(edited, :keep, :keep, :keep, (_, _, _) => :right)
  }

  Console.print("{state.size()}")
}
```

**The right answer.** It prints 100000 in about a second or less, as the native build does in 0.1 s.
NOTES.md's rules 7 and 12 say that a shared branch is skipped. README.md says that the time "depends
on how much has been rebuilt in each, and not on their size", and that skipping works for integers.
Neither makes an exception for a kind of build.

**What it did.** It printed 100000 after **6 minutes**, with no warning. The time grows with the size
of the map, so it isn't just that JavaScript is slower. These are for the same loop in a library
that imports the package, built by `stet release --lib js` and `--lib wasm`:

| Entries | JavaScript | Wasm |
|-:|-:|-:|
| 1,000 | 0.5 s | 27 ms |
| 10,000 | 7 s | 30 ms |
| 100,000 | 327 s | 94 ms |

`intersection`, `difference`, `changes_to`, `is_within` and `carry` do the same. On versions of
100,000 entries, each call took about 10 ms, against under 0.01 ms in Wasm. `union` took 0.04 ms on
1,000 entries, and 50 ms on a million. So in JavaScript `merge_versions` took twice as long as
`merge`, and `intersection` 17 times as long as `only_keys_of`, where README.md calls them the
faster ones. A web page that imports the package is built as JavaScript too, but I had no browser to
time one in.

### For the owner to decide

- **`union` and `difference` can take exponential time on values that they have no use for.** Take
  `type Expr = input(Int) | add(Frozen<Expr>, Frozen<Expr>)`, and follow `x = x + x` 32 times down
  each of two paths, as a symbolic analyzer would. On the two maps, which have one entry each, each
  call took about 15 s, and that doubles with each step. `merge` with `:left` gives the union in
  2 µs. README.md says that equal branches that were built separately are compared, so it isn't
  counted as a bug.
- **A program under `must not panic` can use few of the calls.** `stet prove` passed `get` and
  `keys`. It refused `of_pairs`, `without`, `union`, `only_keys_of`, `first` and even `size`.
  README.md says that the proofs leave out the stack and the sizes, but not that this follows. With
  `with_entry` it meets the first review's bug at intmap.stet:35, though it has no claim of its own.
- **A value that has a cleanup, such as an open file, can't be stored.** It doesn't compile.
  README.md says that values needn't be ones that can be copied, and doesn't name this limit.
- **Text is printed without quotes,** unlike in a `Map`. So the map whose one value is `a, 2: b`
  prints as `IntMap { 1: a, 2: b }`, just as a map of two entries does.

### What I tried

All of it was from programs and libraries that import the package.

- 60,000 random steps in each of JavaScript and Wasm, checked against JavaScript's `Map`. They
  covered the edits, merges, splits, changes, `is_within` and `carry`, with the order of closure
  calls. Keys were around 0, ±2^31, ±2^32, ±2^53 and both ends of the Ints.
- 64 jobs on several cores that edit, merge and carry from one map of Texts. They gave the same maps
  as on one core, and left the shared map as it was.
- 2,000,000 steps on values that can't be copied, with closures that fail or panic partway through a
  call. Memory stayed at 14 MB.
- A shared NaN inside recursive and mutually recursive types, a `Frozen` and an array. It always
  reached the closure. Recursive types without floats were skipped.
- Iterators that are copied midway or made from temporaries, named functions in place of closures,
  values of 160 KB in a very deep tree, and dropping maps nested 2,000,000 deep.
