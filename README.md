# intmap

An immutable map from `Int`s to values, for programs that keep thousands of slightly different maps
and merge them all the time, as a program analyzer does. It's a big-endian Patricia tree, so it
never rebalances, and its shape depends only on its keys. Every edit returns a new map, which shares
all that didn't change with the old one.

Add it to your project with `stet add PATH_TO_THIS_FOLDER local/intmap`, and then:

```stet
import local/intmap { IntMap }

fn main() {
  before = IntMap<Int>.of_pairs([(7, 70), (-2, 20), (3, 30)])
  after = before.with_entry(3, 31).with_entry(9, 90).without(7)
  Console.print("{before}")                    // IntMap { -2: 20, 3: 30, 7: 70 }
  Console.print("{after.difference(before)}")  // IntMap { 9: 90 }

  sums = before.merge(after, left_only: :keep, right_only: :drop, both: (_, a, b) => :value(a + b))
  Console.print("{sums}")  // IntMap { -2: 40, 3: 61, 7: 70 }
}
```

demo/main.stet is a small constant propagator that uses it.

## Calls

| Call | What it returns |
|-|-|
| `IntMap<V>.new()`, `IntMap.of_pairs(pairs)` | A new map. If a key is repeated, its last value wins. |
| `get(key)`, `has(key)` | The key's value or none, and whether it has one |
| `size()`, `is_empty()` | The number of entries, and whether that's 0, in constant time |
| `with_entry(key, value)`, `without(key)` | A version with that key set, or removed |
| `filter(keep)`, `map_values(f)` | A version with fewer entries, or other values. The closure gets a key and its value. |
| `iter()`, `keys()`, `first()`, `last()` | Entries (each has a `key` and a `value`) or keys, in signed order |
| `merge(right, left_only, right_only, both)` | The general merge |
| `merge_versions(right, left_only, right_only, equal, different)` | The same, skipping what the maps agree on |
| `union(other)`, `intersection(other)`, `difference(other)` | Merges by key. The values come from this map where it has one. |

Maps can be compared with `==` and printed, if their values can. Closures are called in ascending
order of key, and if one fails, so does the call.

## Merging

`left_only` and `right_only` are each `:keep` or `:drop`. They apply to whole branches, whose
entries aren't visited. For each key that both maps have, `both(key, left, right)` returns `:left`,
`:right`, `:drop` or `:value(v)`. Prefer `:left` to an equal `:value`, since the result then shares
that part with the left map.

For two versions of one map, use `merge_versions`. It keeps or drops the entries that are `equal` in
both, and calls `different` for the other shared keys. It skips a branch that the maps share, so its
time depends on how much they differ, and not on their size. The exception is values that contain
floats, which always have to be compared. `union`, `intersection` and `difference` are built on it,
so they need values that have `==`. For other values, call `merge`.

## Speed

These are from test/scale.stet, on a map of Ints whose keys are used in a random order.

| | 1,000 entries | 1,000,000 entries |
|-|-:|-:|
| `get` | 65 ns | 1.1 µs |
| `with_entry`, `without` | 0.3 µs | 1.5 to 2 µs |
| `merge` of the negative keys with the rest | | 15 ns |
| `merge_versions` of maps that differ in six keys | | 12 µs |
| `merge` that adds every pair of values | | 275 ms |

An entry takes about 100 bytes. Every node has room for a value, so put a large record in a `Frozen`.

## What's proved

The proofs are checked for maps of Ints, and cover the calls that return. What they say of a
closure's answers is for closures that have no effects.

- `of_pairs`, `with_entry`, `without`, `filter` and `map_values` give each key the value that they
  should, and no other key appears or changes.
- All five merges give each key just what was chosen for its case.
- Maps with the same keys have the same shape.
- Iteration gives just the entries that `get` finds, once each, in signed order. `size`, `keys`,
  `first` and `last` agree with it.
- A lookup tests at most 64 branches.
- A merge looks at just one pair of nodes if the maps' spans don't overlap. (A span is the range of
  all the Ints that start with the bits that a map's keys share.) However large one map is, a merge
  looks at no more than 129 pairs for each entry of the other. Those counts leave out the `==` that
  `merge_versions` tries on each pair.

An old version can't change, because the language doesn't allow a shared `Frozen` to.

## What's only tested

- That each one-sided branch is skipped where the two spans do overlap, that `merge_versions` skips
  shared branches, and that an edit which changes nothing builds nothing.
- The order in which closures are called, that each is called once for a key, and their failures.
- Comparing and printing maps.
- That no call panics. A few checks on the trees' spans and sizes remain at run time.

The tests also compare the edits and merges with plain versions on `Map`s.
