# intmap

This package gives you an immutable map from `Int`s to values. It's for programs that keep thousands
of slightly different maps and merge them all the time, as a program analyzer does with its facts
about variables. Every edit returns a new map, which shares all that didn't change with the old one.
So old versions are cheap to keep, and a merge of two versions can skip what they share.

Add it to your project with `stet add PATH_TO_THIS_FOLDER local/intmap`.

## Joining versions until a state settles

An analyzer goes round a loop, and joins what it finds into what it knew, until that changes
nothing. This one works out how large each variable can get.

```stet
import local/intmap { IntMap }

// Each variable has a number, and the map has the greatest value that it's been seen to have.
type Bounds = IntMap<Int>

const count = 1
const previous = 2
const limit = 3

// The loop's body is `previous = count; count = min(count + 1, limit)`.
fn after_body(bounds: Bounds) -> Bounds {
  (now, most) = (bounds.get(count) else 0, bounds.get(limit) else 0)
  bounds.with_entry(previous, now).with_entry(count, min(now + 1, most))
}

// Keeps every variable. The closure is only asked about those whose bounds differ.
fn join(stored: Bounds, incoming: Bounds) -> Bounds {
  stored.merge_versions(
    incoming,
    left_only: :keep,
    right_only: :keep,
    equal: :keep,
    different: (_, a, b) => if a > b { :left } else { :right },
  )
}

fn main() {
  start = Bounds.of_pairs([(count, 0), (limit, 3)])
  var state = start
  loop {
    next = join(state, after_body(state))
    if next == state { break }
    state = next
  }

  Console.print("{state}")  // IntMap { 1: 3, 2: 3, 3: 3 }

  // The first version is still as it was.
  Console.print("{start}")  // IntMap { 1: 0, 3: 3 }
}
```

demo/main.stet is a small constant propagator that works in the same way.

## Which call to choose

| If you want to | Call |
|-|-|
| Join two versions of one map | `merge_versions(right, left_only, right_only, equal, different)` |
| Decide every key that both maps have, or merge values that can't be compared | `merge(right, left_only, right_only, both)` |
| Merge two versions by key alone, with this map's value where it has one | `union(other)`, `intersection(other)`, `difference(other)` |
| Keep or drop the keys of a map of any type, such as a set | `only_keys_of(other)`, `without_keys_of(other)` |
| Go through the changes from this map to another | `changes_to(newer)` |
| Ask whether a stored state already covers this one | `is_within(right, left_only, right_only, passes)` |
| Make the changes that lead from `base` to `edited` in this map too | `carry(base, edited, resolve)` |

`merge`, `only_keys_of` and `without_keys_of` never compare values. The others need values that have
`==`, which is how they find and skip a branch that the maps share. That makes them much faster on
versions of one map, but only for some values and some kinds of build (see [Limits](#limits)).

The remaining calls work on one map.

| Call | What it returns |
|-|-|
| `IntMap<V>.new()`, `IntMap.of_pairs(pairs)` | A new map. If a key is repeated, its last value wins. |
| `get(key)`, `has(key)` | The key's value or none, and whether it has one |
| `size()`, `is_empty()` | The number of entries, and whether that's 0, in constant time |
| `with_entry(key, value)`, `without(key)` | A version with that key set, or removed |
| `filter(keep)`, `map_values(f)` | A version with fewer entries, or other values. The closure gets a key and its value. |
| `iter()`, `keys()`, `first()`, `last()` | Entries (each has a `key` and a `value`) or keys, in signed order |

Maps can be compared with `==` and printed, if their values can. A value prints as it does in a
standard `Map`, so texts and characters are quoted and escaped: `IntMap { 1: "a", 2: "" }`. Closures
are called in ascending order of key, and if one fails, so does the call.

## Merging

The map that you call a merge on is the left one. `left_only` and `right_only` say what becomes of
the keys that only one map has, and are each `:keep` or `:drop`. They apply to whole branches, whose
entries aren't visited.

**`merge_versions`** keeps or drops the entries that are `equal` in both maps. For each other key
that both have, `different(key, left, right)` returns `:left`, `:right`, `:drop` or `:value(v)`.
Prefer `:left` or `:right` to an equal `:value`, since the result then shares that part with the map
that it came from.

It skips a branch that the maps share, so its time depends on how much has been rebuilt in each, and
not on their size. It reuses the branches of both maps. So `stored = join(stored, incoming)` takes
about the same time and memory as `join(incoming, stored)`, if the closure answers `:left`, `:right`
or `:drop`. A merge that changes nothing reuses the whole left map.

**`merge`** calls `both` for every key that both maps have, and takes the same four answers.

```stet
import local/intmap { IntMap }

fn main() {
  before = IntMap<Int>.of_pairs([(7, 70), (-2, 20), (3, 30)])
  after = before.with_entry(3, 31).with_entry(9, 90).without(7)
  Console.print("{before}")                    // IntMap { -2: 20, 3: 30, 7: 70 }
  Console.print("{after.difference(before)}")  // IntMap { 9: 90 }

  sums = before.merge(after, left_only: :keep, right_only: :drop, both: (_, a, b) => :value(a + b))
  Console.print("{sums}")  // IntMap { -2: 40, 3: 61, 7: 70 }
}
```

## Keeping or dropping by a set

A set is a map whose entries hold nothing, an `IntMap<()>`. `only_keys_of(other)` gives this map's
entries whose keys `other` has, and `without_keys_of(other)` gives the rest.

```stet
import local/intmap { IntMap }

fn set_of(variables: [Int]) -> IntMap<()> {
  IntMap.of_pairs(variables.map(variable => (variable, ())))
}

fn main() {
  facts = IntMap<Int>.of_pairs([(1, 10), (2, 20), (3, 30), (4, 40)])

  // After a block, keep the facts of the variables that are still live.
  live = set_of([2, 4, 9])
  after_block = facts.only_keys_of(live)
  Console.print("{after_block}")  // IntMap { 2: 20, 4: 40 }

  // After a call, drop the facts of those that it may overwrite.
  overwritten = set_of([1, 4])
  Console.print("{after_block.without_keys_of(overwritten)}")  // IntMap { 2: 20 }
}
```

`other` can hold any type of value, and only its keys count. The result has this map's very values,
and neither map's values have to be ones that can be compared or copied.

As in any merge, a one-sided branch is kept or dropped without a visit to its entries, and what
doesn't change is shared with this map.

## Comparing versions, and carrying their changes

These three calls take any maps whose values have `==`, related or not. Two maps *agree* at a key if
both lack it, or their values are equal. So 0.0 agrees with -0.0, and a NaN agrees with nothing.

```stet
import local/intmap { IntMap }

fn main() {
  before = IntMap<Int>.of_pairs([(1, 10), (2, 20), (3, 30)])
  after = before.with_entry(2, 25).without(3).with_entry(4, 40)

  // Which variables changed?
  lines = before.changes_to(after).map(change => match change.kind {
    :added(new) => "{change.key} is new, with {new}"
    :removed(was) => "{change.key} had {was}"
    :changed(was, new) => "{change.key} went from {was} to {new}"
  })

  Console.print(lines.join("; "))  // 2 went from 20 to 25; 3 had 30; 4 is new, with 40

  // Does the stored state cover the incoming one?
  stored = IntMap<Int>.of_pairs([(1, 10), (2, 99), (4, 40), (5, 50)])
  is_done = after.is_within(stored, left_only: :refuse, right_only: :allow, passes: (_, a, b) => {
    a <= b
  })

  Console.print("{is_done}")  // true

  // What does another state become under the same changes? Both changed key 2.
  other = before.with_entry(1, 11).with_entry(2, 22)
  carried = other.carry(base: before, edited: after, resolve: (_, _, edited, target) => {
    if edited is some(a) and target is some(b) { :value(a + b) } else { :drop }
  })

  Console.print("{carried}")  // IntMap { 1: 11, 2: 47, 4: 40 }
}
```

**`changes_to`** gives a change for each key where the maps don't agree, in signed order. It's an
iterator that borrows both maps, and finds each change only when you ask for it.

**`is_within`** says whether every key passes. `left_only` and `right_only` are each `:allow` or
`:refuse`, and apply to whole branches, whose entries aren't visited. A key where the maps agree
passes, and `passes(key, left, right)` is called for the rest. Keys are judged in ascending order,
up to the first that doesn't pass, and nothing is built.

**`carry`** is called on the target. For each key, the first rule that fits decides:

1. If the base and the edited map agree, it stays as in the target, present or absent.
2. If the target agrees with the base, it becomes as in the edited map.
3. If the target agrees with the edited map, it stays as in the target.
4. Otherwise it's a conflict. `resolve(key, base, edited, target)` gets each map's value or none,
   and returns `:target`, `:edited`, `:drop` or `:value(v)`.

Under the first three it may keep either of two equal values, but a conflict gets the very value
that you chose. Prefer `:target` or `:edited` to an equal `:value`, which counts as a change and
isn't shared. Wherever the target shares a branch with the base, or both have no keys, the carry
takes what the edited map has there whole. A carry that changes nothing reuses the whole target.

All three calls skip shared branches as `merge_versions` does.

## Limits

### Values

- **A value that has a cleanup can't be stored.** The program doesn't compile.
- **An `IntMap<()>` can't be printed,** though its `keys()` can.
- **`merge_versions` may keep either of two equal values,** so 0.0 and -0.0 may give either zero. If
  you need to tell equal values apart, call `merge`, which gives the very value that you chose.
- **A NaN is never equal,** even in a shared branch. So `merge_versions` gives it to `different`,
  and a NaN that all three maps of a carry share is a conflict.

### Proofs in your program

- **Few calls pass `must not panic`,** so use `must only panic explicitly`.
- **A value that holds an `IntMap` of its own type is a limit for two calls.** An example is a
  `Fact` with a case `fields(IntMap<Fact>)`. For such a type, a claim about what `is_within` gives
  isn't proved, and a program that has any claim can't be released if it calls `carry`. That program
  is released if it applies the changes from `changes_to` itself.

### When shared branches aren't skipped

The calls that skip are `merge_versions`, `union`, `intersection`, `difference`, `changes_to`,
`is_within` and `carry`. Where they can't, the answers are the same, but they take as long as the
maps are large. Then prefer `merge`, `only_keys_of` and `without_keys_of`. Those never skip a shared
branch, but they compare nothing. A one-sided branch is always kept or dropped without a visit.

**Skipping depends on the type of the values.** It works for integers, Bools and text, and for
lists, tuples, optionals, records, variants and `IntMap`s of those. It doesn't if a value can
contain a float, a `Set`, a `Map`, a `Deque`, a stored function or a type with its own `equals`,
even inside a `Frozen`. Then the shared values are compared in full, which can take a thousand times
as long, and is slower than `merge`. So hold a set of numbers as an `IntMap<()>` or a sorted `List`,
and a float as its `bits()`.

**Skipping depends on the kind of build too.** Only `==` can find that a branch is shared, and in
the JavaScript and Go that Stet generates, it always looks inside.

| Build | Skips shared branches |
|-|-|
| A native program: a development build, a plain one or a release | Yes |
| A library for C, Python or Rust | Yes |
| Wasm: `--target wasm32-wasip1` or `--lib wasm` | Yes |
| JavaScript: `--js`, `--lib js` or a web page | **No** |
| Go: `--lib go` | **No** |

Libraries for Swift and Kotlin are native code too, but haven't been tested.

In JavaScript a call takes 1 to 10 ms for 100,000 entries, so 20,000 joins take minutes. So build as
Wasm for JavaScript, which a page can do for just its heavy modules, and give Go a C library.

**Equal branches that were built separately have to be compared,** which for a carry means those of
any two of its maps. You get them by storing a value that a key already has, by adding a key and
then removing it, or by making one edit in both maps, such as keeping each by the same set.

Joins bring them together again as the incoming versions change the stored map. But they don't
inside a part of it that they leave as it was, and may not if the maps differ at the same keys every
time. Then every merge compares them, which can be slow in one order or in both: 40,000 joins that
change nothing, each after storing an equal value under another key, take 6 s. To avoid it, skip the
edits that change nothing, or carry on from each result, as in `state = join(stored, state)`.

### `union`, `intersection` and `difference`

**`union`, `intersection` and `difference` compare values,** though no value affects which keys they
give. `==` is their only way to find a shared branch, and on one that isn't shared, it goes into the
values. So they can take as long as `==` does on your values, even on maps of one entry. On two
expressions that were built separately, by doing `x = x + x` 28 times, that's about 2 s, and it
doubles with each step. On values that are nested a million deep, it runs out of stack, which stops
the program. For such values, use these calls. They give the same maps and compare nothing, but
can't skip a shared branch.

| In place of | Call |
|-|-|
| `a.union(b)` | `a.merge(b, :keep, :keep, (_, _, _) => :left)` |
| `a.intersection(b)` | `a.only_keys_of(b)` |
| `a.difference(b)` | `a.without_keys_of(b)` |

**A running `union` or `intersection` needs each new version on the left,** as in
`seen = state.union(seen)`. They give this map's very value, so they share what's equal with this
map only. With `seen = seen.union(state)`, `seen` ends up sharing no branches with `state`, and
every merge compares the two in full. For 80,000 steps that each add a key, that's 12 s in place of
30 ms. Write this in its place, or for `intersection`, the same with `:drop` for the one-sided keys:

```stet
seen = seen.merge_versions(
  state,
  left_only: :keep,
  right_only: :keep,
  equal: :keep,
  different: (_, _, _) => :left,
)
```

## Layout

The map is a big-endian Patricia tree, in which every branch tests the highest bit where its keys
differ. So it never rebalances, and its shape depends only on its keys. Two things make the paths
shorter, and the keys alone still decide the shape.

- The tree ends in blocks of 32 consecutive keys. A block holds its entries in two rows of 16, in
  place of five levels of branches. A key that's alone in its block is a leaf.
- A map has four trees: for the keys below -2^32, those from there to -1, those from 0 to 2^32 - 1,
  and the rest. So a few huge keys don't make the small ones slower.

Versions share each entry, so a value is never copied, however large it is.

## Speed

These times are for native builds. bench/main.stet is an interval analysis of 100 functions with
3,000 branches each, which keeps every joined version until its function is done. It takes about
5.9 s and 25 MB.

These are from test/scale.stet, on the same machine, for a map of Ints whose keys are used in a
random order.

| | 1,000 scattered entries | 1,000,000 consecutive entries |
|-|-:|-:|
| `get` | 50 ns | 230 ns |
| `with_entry`, `without` | 0.4 to 0.7 µs | 2.2 µs |
| `merge` of the negative keys with the rest | | 30 ns |
| `merge` of two halves whose spans overlap | | 200 ns |
| `merge_versions` of maps that differ in six keys | | 18 µs |
| `merge` that adds every pair of values | | 95 ms |
| `only_keys_of`, `without_keys_of`, by a set of three keys | | 0.8 µs |
| The same, by a random half of the keys | | 50 ms |

These are from test/versions.stet, for maps of a million consecutive entries.

| | `changes_to` | `is_within` | `carry` |
|-|-:|-:|-:|
| Versions that differ in three keys | 4 µs | 3 µs | 2 µs |
| A million keys on one side only | 200 ns for the first | 20 ns | 60 ns |
| Maps that differ at every key | 1 µs for the first three, 25 ms for all | 10 ms for all | 35 ms |

An entry whose value is an Int takes about 45 bytes if the keys are consecutive, and about 150 if
they're far apart. The worst case is keys that are 16 apart, since each then has a row to itself and
takes about 245.

## What's proved

- **Edits.** `of_pairs`, `with_entry`, `without`, `filter` and `map_values` give each key the value
  that they should, and no other key appears or changes. A new map has no keys.
- **Merges.** `merge`, `merge_versions`, `union`, `intersection` and `difference` give each key just
  what was chosen for its case. Where `merge_versions` keeps a key whose values are equal, it gives
  the left one or the right one.
- **Keeping and dropping by a set.** `only_keys_of` gives just the entries whose keys the other map
  has, and `without_keys_of` just the rest. So each entry is in one of the two results, with its
  very value, and no other key is in either. They count as merges in the rest of this list.
- **Changes.** `changes_to` gives just the keys where the maps don't agree, once each, in signed
  order, and each with the values that the maps have there.
- **Within.** If `is_within` says yes, every key passes, and if it says no, some key doesn't.
- **Carries** give each key what the four rules say. So a change that only one map made is kept, and
  a key that they changed differently gets your answer.
- **Shape.** Every map is well formed, and maps with the same keys have the same shape.
- **Iteration** gives just the entries that `get` finds, once each, in signed order. `size`,
  `is_empty`, `keys`, `first` and `last` agree with it.
- **A lookup** tests at most 64 branches.
- **One-sided branches.** A merge never goes below two nodes whose spans don't overlap. (A span is
  the range of all the Ints that start with the bits that a branch's keys share.) So however large
  one map is, a merge visits at most 129 pairs of nodes for each entry of the other. It reads a key
  or a value at most 136 times for each pair that it may visit.
- **Equal branches.** `merge_versions`, `union`, `intersection` and `difference` go into no pair of
  branches that are equal. How long it takes to find them equal isn't proved (see Limits).
- **No edit, merge, carry, lookup, `is_within` or step of an iteration panics or runs forever.** The
  checks on rows, blocks and spans are still there at run time, and are proved never to fail.

An old version can't change, because the language doesn't allow a shared `Frozen` to.

### Where the proofs stop

- **Value types.** A generic function is proved for one type of value at a time (proved.stet).
  - What each call returns is proved for `Int`. It's proved for `F64` too in `of_pairs`,
    `with_entry`, `without`, the merges, `changes_to`, `is_within` and `carry`.
  - The rule against panics and running forever is proved for `Int` in `get` and `iter`, and for
    `F64` in the edits, the merges, `changes_to`, `is_within` and `carry`.
  - `only_keys_of` and `without_keys_of` are proved with a set as the other map.
- **Your own claims.** To rely on a rule for your own type, put a claim on your function that makes
  the call. A program that has any claim proves again those of the package's that it needs, for its
  own types, which takes about a minute the first time. One kind of value doesn't get through (see
  Limits).
- **Closures.** What a call gives each key is proved for closures that edit nothing and use no
  ports, and for calls in which the closure doesn't fail. Panics and ending are proved for closures
  that take their answers from a list. Your own closure can still panic or run forever.
- **Work.** The counts leave out what your closure does, and the `==` that the merges of versions
  try on each pair. They count calls of `half_for`, `shortcut`, `are_aligned` and `Cell.entry`, so
  they wouldn't see a new walk that made none of those.
- **Panics.** The proofs leave out running out of stack or memory, and the overflow of a size, which
  would take 2^63 entries. The stack and the sizes are checked at run time.

## What's only tested

- That a shared branch is skipped in one step, for the types of value that allow it, and that no
  merge walks a one-sided branch or compares its values. The tests put traps in those branches, and
  test/scale.stet times the public merges on a million entries. test/builds.sh times every call that
  skips, in each kind of build that does.
- That a merge keeps or drops a one-sided row of 16 keys without reading its entries. (If just one
  is left in its block, that's read to make a leaf.)
- That a `without`, a `filter` or a merge that changes nothing reuses the whole map. (`with_entry`,
  `map_values`, `:right` and `:value` count as changes, even if the value is equal to the old one.)
- That `merge_versions` builds just as much if its maps are swapped, reuses a map's part wherever
  the result has just that part's entries, and otherwise takes equal parts from each map in turn.
  test/joins.stet times series of joins in both orders.
- All that's said of the cost of `changes_to`, `is_within` and `carry`: that they skip shared and
  one-sided branches, that no value is compared after the last change that you take, that
  `is_within` builds nothing, and that a carry builds nothing if it gives just the target or the
  edited map. The tests use traps and count bytes, and test/versions.stet times them.
- That `is_within` stops at the first key that doesn't pass, and that no closure is called for a
  key that doesn't need it.
- The order in which closures are called, that each is called once for a key, their failures, and
  the answers of closures that edit something.
- `only_keys_of` and `without_keys_of` for other types, such as those that can't be compared or
  copied.
- That `merge`, `only_keys_of` and `without_keys_of` answer at once on values that are too slow or
  too deep to compare (test/values.sh).
- Comparing and printing maps.
- That tasks can edit and merge one map at the same time.
- That a program with no claims of its own has nothing of the package to prove.
- That a program with claims is released (test/release.sh), and can prove them from what each call
  claims. slow/claims.sh tries every call with twelve types of value.
- That a set's printing and a value with a cleanup are refused, and that a program which says
  `must only panic explicitly` is accepted (test/limits.sh).
- That the four programs above print what their comments say.

The tests also compare the edits, the merges and whole analyses with plain versions on `Map`s, and
the changes, `is_within` and `carry` with versions that go a key at a time.

## Running the tests

Run these from this folder.

| Command | What it does |
|-|-|
| `stet test` | It runs the tests in the .tests files in a few seconds, and needs no other tool. |
| `stet prove --thorough` | It proves the claims, which takes some minutes. Commit what it writes in proofs/found/. |
| `stet test --thorough --scripts` | It tries more inputs, and runs the scripts in test/ too. |
| `slow/claims.sh` | It proves and releases programs that import the package, in about 15 minutes. |

A change has to pass the second and the third. The scripts need a POSIX shell and its usual tools,
and test/builds.sh also needs `node`, `cc`, `python3` and `cargo`. Nothing runs slow/claims.sh for
you, so run it after changing any code or proof. That includes `stet prove --prune`, which only sees
this project's types, and keeps a step that importers need only if it has a comment.

## Finding your way in the code

| Files | What they hold |
|-|-|
| intmap.stet | The public calls, and what each claims |
| roots.stet, zone.stet | A map's four trees |
| tree.stet, span.stet, row.stet, cell.stet, outcome.stet | One tree, its parts and its edits |
| merge.stet, merge_rows.stet, coin.stet, restrict.stet | The merges, and keeping or dropping by a set |
| iter.stet, changes.stet, within.stet, carry.stet | Iteration, and the three calls on versions |
| subtree.stet, strip.stet, pair.stet | Lining trees up, and finding a shared part. Start here to add a call on several maps. |
| work.stet, fault.stet, proved.stet | The count of work, the only panic, and the calls that have the claims proved for more types |
| samples.tests, model.tests, traps.tests | What the tests share |

The definitions that a file's claims use are at its foot, and so are its lemmas, unless it has many.
Those are in proofs/, with any definition that only they use.
