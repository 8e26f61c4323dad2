// An immutable map from Ints to values, for programs that keep many versions of a map and merge
// them.
//
// Every edit returns a new map and leaves the old one usable. The two share all that didn't change,
// and copying a map takes constant time.

pub module

part proofs/intmap

import ./carry
import ./cell { Cell }
import ./changes
import ./fault
import ./iter
import ./merge { Sides, Tie }
import ./roots { Roots, are_valid, keys_decide_zone, most_reads, unequal_pairs, value_in }
import ./subtree
import ./tree
import ./within { Verdicts }
import ./work
import ./zone

pub type Entry<V: Owned> = cell.Entry<V>
pub type Iter<V: Owned> = iter.Iter<V>
pub type Side = merge.Side
pub type Choice<V: Owned> = merge.Choice<V>
pub type Changes<V: Owned> = changes.Changes<V>
pub type Change<V: Owned> = changes.Change<V>
pub type ChangeKind<V: Owned> = changes.Kind<V>
pub type Verdict = within.Verdict
pub type Resolution<V: Owned> = carry.Resolution<V>

pub type IntMap<V: Owned> { roots: Roots<V> }
  claim are_valid(@roots)

// A tree's shape depends only on its keys, so comparing two trees compares their entries.
IntMap is Equal

pub fn IntMap.new() -> IntMap<V> {
  claim every key: Int { result.get(key) is none }

  IntMap { roots: [none; zone.count] }
}

// If a key comes more than once, its last value is kept.
pub fn IntMap.of_pairs(take pairs: List<(Int, V)>) -> IntMap<V> {
  claim every key: Int { identical(result.get(key), cell.last_value(old pairs, key)) }

  claim fault.broken never called
  claim never panics except [fault.broken, tree.branch, "deep recursion"]

  // The sort is stable, so a key's last value is still its last.
  pairs.sort_by_int(pair => pair.0)
  prove every key: Int {
    identical(cell.last_value(pairs, key), cell.last_value(old pairs, key))
  }

  cells = cell.last_of_each(pairs)
  var roots: Roots<V> = [none; zone.count], from = 0
  for at in 0..zone.count {
    invariant are_valid(roots) and 0 <= from <= cells.size
    invariant every i in 0..cells.size { (i < from) == (zone.of(cells[i].key()) < at) }
    invariant every key: Int {
      identical(
        value_in(roots, key),
        if zone.of(key) < at { cell.value_in(cells, key) } else { none },
      )
    }

    invariant every later in at..zone.count { roots[later] is none }

    to = cells.partition_point(entry => zone.of(entry.key()) <= at)
    prove every i in 0..cells.size { (i < to) == (zone.of(cells[i].key()) <= at) }
    prove from <= to  // So this zone's cells are those between them.
    proof cell.value_is_in_a_part(cells, to)
    proof cell.value_is_in_a_part(cells[..to], from)
    prove cell.are_sorted(cells[from..to])
    if from < to { roots[at] = tree.of_sorted(cells[from..to]) }
    proof keys_decide_zone(roots[at], at)  // It has only the keys of those cells.
    from = to
  }

  IntMap { roots }
}

// The number of entries, in constant time.
pub fn IntMap.size(self) -> Int {
  claim result == @entries().size

  @roots.sum(root => root?.size else 0)
}

pub fn IntMap.is_empty(self) -> Bool {
  claim result == (@entries().size == 0)

  @roots.all(root => root is none)
}

pub fn IntMap.get(self, key: Int) -> read V? {
  // No lookup tests more branches than a key has bits.
  claim tree.Branch.half_for.calls.size <= 64
  claim identical(result, value_in(@roots, key))
  claim terminates
  claim never panics

  (try @roots[zone.of(key)]).get(key)
}

pub fn IntMap.has(self, key: Int) -> Bool { @get(key) is not none }

// Returns a map in which `key` has `value`, whether or not it had one before.
pub fn IntMap.with_entry(self, key: Int, take value: V) -> IntMap<V> {
  claim identical(result.get(key), some(old value))
  claim every other: Int { other == key or identical(result.get(other), @get(other)) }

  // The condition is true of every map. Without it, the prover wouldn't use the trees' claims.
  claim if are_valid(@roots) { fault.broken never called }
  claim never panics except [fault.broken, tree.branch, "deep recursion"]

  entry = Cell.new(key, value)
  at = zone.of(key)
  var roots = copy @roots
  roots[at] = if @roots[at] is some(root) { tree.with_entry(root, entry) } else { tree.leaf(entry) }
  IntMap { roots }
}

// Returns a map that doesn't have `key`, whether or not this one does.
pub fn IntMap.without(self, key: Int) -> IntMap<V> {
  claim result.get(key) is none
  claim every other: Int { other == key or identical(result.get(other), @get(other)) }

  claim if are_valid(@roots) { fault.broken never called }
  claim never panics except [fault.broken, tree.branch, "deep recursion"]

  at = zone.of(key)
  root = @roots[at] else return self
  var roots = copy @roots
  roots[at] = root.without(key).applied_to(root)
  IntMap { roots }
}

// Returns a map of the entries that pass a test. They're tested in ascending order of key.
pub fn IntMap.filter<V: Owned, E>(self, keep: fn(Int, V) -> Bool fails E) -> IntMap<V> fails E {
  claim if succeeds {
    every key: Int {
      if @get(key) is some(value) {
        if keep(key, value) returns is_kept {
          identical(result.get(key), if is_kept { @get(key) } else { none })
        }
      } else {
        result.get(key) is none
      }
    }
  }

  claim fault.broken never called except [keep]

  var roots: Roots<V> = [none; zone.count]
  for at, slot in @roots {
    // The zones that are done are valid, and the rest are empty.
    invariant are_valid(roots) and every later in at..zone.count { roots[later] is none }
    invariant every key: Int {
      if zone.of(key) < at {
        cell.is_filtered(key, value_in(@roots, key), value_in(roots, key), keep)
      }
    }

    if slot is some(root) { roots[at] = root.filter(keep).applied_to(root) }
  }

  IntMap { roots }
}

// Returns a map with the same keys, and the values that `f` gives. It's called in ascending order
// of key.
pub fn IntMap.map_values<V: Owned, R: Owned, E>(self, f: fn(Int, V) -> R fails E) -> IntMap<R>
    fails E {
  claim if succeeds {
    every key: Int {
      if @get(key) is some(value) {
        if f(key, value) returns mapped { identical(result.get(key), some(mapped)) }
      } else {
        result.get(key) is none
      }
    }
  }

  claim fault.broken never called except [f]

  var roots: Roots<R> = [none; zone.count]
  for at, slot in @roots {
    invariant are_valid(roots) and every later in at..zone.count { roots[later] is none }
    invariant every key: Int {
      if zone.of(key) < at {
        cell.is_mapped(key, value_in(@roots, key), value_in(roots, key), f)
      }
    }

    if slot is some(root) { roots[at] = root.map_values(f) }
  }

  IntMap { roots }
}

// Merges this map, which is the left one, with `right`. The keys that only one map has are kept or
// dropped a branch at a time, without being visited. `both` is called once for each key that both
// have, in ascending order, with the key, the left value and the right value.
//
//     totals = a.merge(b, left_only: :keep, right_only: :keep, both: (_, x, y) => :value(x + y))
pub fn IntMap.merge<V: Owned, E>(
  self,
  right: IntMap<V>,
  left_only: Side,
  right_only: Side,
  both: fn(Int, V, V) -> Choice<V> fails E,
) -> IntMap<V> fails E {
  claim if succeeds {
    every key: Int {
      merged = result.get(key)
      match (@get(key), right.get(key)) {
        (some(a), some(b)) => if both(key, a, b) returns choice {
          identical(merged, choice.applied_to(a, b))
        }
        (some(a), none) => identical(merged, left_only.applied_to(some(a)))
        (none, some(b)) => identical(merged, right_only.applied_to(some(b)))
        (none, none) => merged is none
      }
    }
  }

  // However large a one-sided branch is, it adds nothing to the entries that are read.
  claim Cell.entry.calls.size <= most_reads(@roots, right.roots, zone.count) except [both]

  claim if are_valid(@roots) { fault.broken never called } except [both]

  sides = Sides { left_only, right_only }
  IntMap { roots: roots.merged(@roots, right.roots, sides, _ => false, both) }
}

// A merge that skips what the two maps agree on. The entries that are equal in both are kept or
// dropped as `equal` says, and `different` is called for the other keys that both have. Of two
// equal values, such as 0.0 and -0.0, it may keep either. To tell those apart, use `merge`.
//
// A branch that the maps share is skipped at once. So for two versions of one map, the time depends
// on how much has been rebuilt in each, and not on their size. The result reuses the branches of
// both maps, so a state that versions are merged into can be on either side.
//
// Nothing is skipped if the values contain a float, a Set, a Map, a Deque, a stored function or a
// type with its own `equals`, since `==` compares all of those in full. Then `merge` is faster.
// Nor is anything skipped in a JavaScript or Go build, whatever the values are. The same goes for
// `union`, `intersection` and `difference`.
pub fn IntMap.merge_versions<V: Owned + Equal, E>(
  self,
  right: IntMap<V>,
  left_only: Side,
  right_only: Side,
  equal: Side,
  different: fn(Int, V, V) -> Choice<V> fails E,
) -> IntMap<V> fails E {
  claim if succeeds {
    every key: Int {
      merged = result.get(key)
      match (@get(key), right.get(key)) {
        (some(a), some(b)) => if a == b {
          identical(merged, equal.applied_to(some(a)))
            or identical(merged, equal.applied_to(some(b)))
        } else {
          if different(key, a, b) returns choice { identical(merged, choice.applied_to(a, b)) }
        }
        (some(a), none) => identical(merged, left_only.applied_to(some(a)))
        (none, some(b)) => identical(merged, right_only.applied_to(some(b)))
        (none, none) => merged is none
      }
    }
  }

  claim Cell.entry.calls.size <= most_reads(@roots, right.roots, zone.count) except [different]

  // It goes into no branch that's equal in both maps.
  spec most_visits = unequal_pairs(@roots, right.roots, zone.count)
  claim work.are_aligned.calls.size <= most_visits except [different]

  claim if are_valid(@roots) { fault.broken never called } except [different]

  tie: Tie = if equal is :keep { :keep_either } else { :drop }
  sides = Sides { left_only, right_only, equal: tie }

  // Its test meets the conditions of the merge's claims.
  prove merge.is_exact<V>(pair => pair.is_equal())
  prove merge.skips_equal_trees<V>(sides, pair => pair.is_equal())  // So it skips equal branches.
  IntMap { roots: roots.merged(@roots, right.roots, sides, pair => pair.is_equal(), different) }
}

// The entries of both maps. A key that both have gets this map's value.
//
// The result shares what's equal with this map only, and so does that of `intersection`. To merge
// a series of versions into one result, put each version on the left, or use `merge_versions`.
//
// It compares values to find the shared branches, so it can take as long as their `==`, or run out
// of stack as that can. `merge(other, :keep, :keep, (_, _, _) => :left)` compares none.
pub fn IntMap.union<V: Owned + Equal>(self, other: IntMap<V>) -> IntMap<V> {
  claim every key: Int { identical(result.get(key), @get(key) else other.get(key)) }

  claim Cell.entry.calls.size <= most_reads(@roots, other.roots, zone.count)
  claim work.are_aligned.calls.size <= unequal_pairs(@roots, other.roots, zone.count)

  claim if are_valid(@roots) { fault.broken never called }
  claim never panics except [fault.broken, tree.branch, "deep recursion", "deep values"]

  kept = roots.merged_by_key(@roots, other.roots, left_only: :keep, right_only: :keep, both: :keep)
  IntMap { roots: kept }
}

// The entries of this map whose keys `other` has too. It compares values as `union` does, and
// `only_keys_of` compares none.
pub fn IntMap.intersection<V: Owned + Equal>(self, other: IntMap<V>) -> IntMap<V> {
  claim every key: Int {
    identical(result.get(key), if other.has(key) { @get(key) } else { none })
  }

  claim Cell.entry.calls.size <= most_reads(@roots, other.roots, zone.count)
  claim work.are_aligned.calls.size <= unequal_pairs(@roots, other.roots, zone.count)

  claim if are_valid(@roots) { fault.broken never called }
  claim never panics except [fault.broken, tree.branch, "deep recursion", "deep values"]

  kept = roots.merged_by_key(@roots, other.roots, left_only: :drop, right_only: :drop, both: :keep)
  IntMap { roots: kept }
}

// The entries of this map whose keys `other` doesn't have. It compares values as `union` does, and
// `without_keys_of` compares none.
pub fn IntMap.difference<V: Owned + Equal>(self, other: IntMap<V>) -> IntMap<V> {
  claim every key: Int {
    identical(result.get(key), if other.has(key) { none } else { @get(key) })
  }

  claim Cell.entry.calls.size <= most_reads(@roots, other.roots, zone.count)
  claim work.are_aligned.calls.size <= unequal_pairs(@roots, other.roots, zone.count)

  claim if are_valid(@roots) { fault.broken never called }
  claim never panics except [fault.broken, tree.branch, "deep recursion", "deep values"]

  kept = roots.merged_by_key(@roots, other.roots, left_only: :keep, right_only: :drop, both: :drop)
  IntMap { roots: kept }
}

// The entries of this map whose keys `other` has too. It's `intersection` for maps of any two
// types, such as facts and an `IntMap<()>` of variables. Only `other`'s keys count, and no value is
// compared or copied. It doesn't visit a one-sided branch, but can't skip a shared one.
pub fn IntMap.only_keys_of<V: Owned, W: Owned>(self, other: IntMap<W>) -> IntMap<V> {
  claim every key: Int {
    identical(result.get(key), if other.has(key) { @get(key) } else { none })
  }

  claim Cell.entry.calls.size <= most_reads(@roots, other.roots, zone.count)

  claim if are_valid(@roots) { fault.broken never called }
  claim never panics except [fault.broken, tree.branch, "deep recursion"]

  IntMap { roots: roots.restricted(@roots, other.roots, kept: :both) }
}

// The entries of this map whose keys `other` doesn't have. It's `difference` for maps of any two
// types, and gives just the entries that `only_keys_of` leaves out.
pub fn IntMap.without_keys_of<V: Owned, W: Owned>(self, other: IntMap<W>) -> IntMap<V> {
  claim every key: Int {
    identical(result.get(key), if other.has(key) { none } else { @get(key) })
  }

  claim Cell.entry.calls.size <= most_reads(@roots, other.roots, zone.count)

  claim if are_valid(@roots) { fault.broken never called }
  claim never panics except [fault.broken, tree.branch, "deep recursion"]

  IntMap { roots: roots.restricted(@roots, other.roots, kept: :left_only) }
}

// Goes through the keys where this map and `newer` don't agree, in ascending order. Two maps agree
// at a key if both lack it, or their values are equal. Each change is found when it's asked for,
// and a shared branch is skipped as in `merge_versions`.
//
//     for change in before.changes_to(after) { revisit(change.key) }
pub fn IntMap.changes_to<V: Owned + Equal>(self, newer: IntMap<V>) -> Changes<V> {
  claim result.is_valid() and every key: Int {
    identical(result.remaining_at(key), changes.change_between<V>(@get(key), newer.get(key)))
  }

  claim never panics
  claim terminates

  changes.between(@roots, newer.roots)
}

// Whether this map, which is the left one, is within `right`: that is, whether every key passes.
// A key that only one map has passes if its side is allowed, and one whose values are equal always
// does. `passes` is called for the other keys, with the key, the left value and the right value.
//
// Keys are judged in ascending order, up to the first that doesn't pass. A one-sided branch is
// judged without being visited, and a shared one is skipped as in `merge_versions`.
//
//     state.is_within(stored, left_only: :refuse, right_only: :allow, passes: (_, a, b) => a <= b)
pub fn IntMap.is_within<V: Owned + Equal, E>(
  self,
  right: IntMap<V>,
  left_only: Verdict,
  right_only: Verdict,
  passes: fn(Int, V, V) -> Bool fails E,
) -> Bool fails E {
  // If the answer is yes, every key passes, and if it's no, there's one that doesn't.
  spec given = Verdicts { left_only, right_only }
  claim if succeeds and result {
    every key: Int {
      within.is_judged(key, @get(key), right.get(key), given, passes, true)
    }
  }

  claim if succeeds and not result {
    any key: Int {
      within.is_judged(key, @get(key), right.get(key), given, passes, false)
    }
  }

  claim if are_valid(@roots) { fault.broken never called } except [passes]

  verdicts = Verdicts { left_only, right_only }
  for at in 0..zone.count {
    invariant every key: Int {
      if zone.of(key) < at {
        within.is_judged(
          key,
          value_in(@roots, key),
          value_in(right.roots, key),
          verdicts,
          passes,
          true,
        )
      }
    }

    (ours, theirs) = (subtree.of(@roots[at]), subtree.of(right.roots[at]))
    if not within.is_within(ours, theirs, verdicts, passes) { return false }
  }

  true
}

// Returns this map, which is the target, with the changes that lead from `base` to `edited`. For
// each key, the first rule that fits decides:
//
// 1. If the base and the edited map agree, it stays as in the target.
// 2. If the target agrees with the base, it becomes as in the edited map.
// 3. If the target agrees with the edited map, it stays as in the target.
// 4. Otherwise `resolve` is called with the key, and what the base, the edited map and the target
//    have there. That's once for each such key, in ascending order.
//
// Under the first three, it may keep any of the maps' values that's equal to the one named. A
// branch that any two of the maps share is settled at once, as in `merge_versions`.
//
//     after = state.carry(base: on_entry, edited: on_exit, resolve: (_, _, _, _) => :drop)
pub fn IntMap.carry<V: Owned + Equal, E>(
  self,
  base: IntMap<V>,
  edited: IntMap<V>,
  resolve: fn(Int, read V?, read V?, read V?) -> Resolution<V> fails E,
) -> IntMap<V> fails E {
  claim if succeeds {
    every key: Int {
      carry.is_carried(key, base.get(key), edited.get(key), @get(key), result.get(key), resolve)
    }
  }

  claim if are_valid(@roots) { fault.broken never called } except [resolve]

  var roots: Roots<V> = [none; zone.count]
  for at in 0..zone.count {
    invariant are_valid(roots)
    invariant every key: Int {
      if zone.of(key) < at {
        (a, b, c) = (value_in(base.roots, key), value_in(edited.roots, key), value_in(@roots, key))
        carry.is_carried(key, a, b, c, value_in(roots, key), resolve)
      }
    }

    (now, ours) = (subtree.of(edited.roots[at]), subtree.of(@roots[at]))
    roots[at] =
      carry.tree_of(carry.carry(subtree.of(base.roots[at]), now, ours, resolve), now, ours)
    proof keys_decide_zone(roots[at], at)  // It has only the keys of those two trees.
  }

  IntMap { roots }
}

// Goes through the entries in ascending order of key, without copying them.
//
//     for entry in map.iter() { Console.print("{entry.key}: {entry.value}") }
pub fn IntMap.iter(self) -> Iter<V> {
  claim identical(result.remaining(), @entries())

  claim never panics

  iter.of(@roots)
}

// The keys, in ascending order.
pub fn IntMap.keys(self) -> List<Int> {
  claim result == @entries().map(entry => entry.key)

  claim never panics

  @iter().map(entry => entry.key)
}

// The entry with the least key.
pub fn IntMap.first(self) -> read Entry<V>? {
  claim identical(result, @entries().first())

  claim fault.broken never called
  claim never panics except [fault.broken, "deep recursion"]

  for slot in @roots {
    if slot is some(root) { return root.first() }
  }

  none
}

// The entry with the greatest key.
pub fn IntMap.last(self) -> read Entry<V>? {
  claim identical(result, @entries().last())

  claim fault.broken never called
  claim never panics except [fault.broken, "deep recursion"]

  for slot in reverse @roots {
    if slot is some(root) { return root.last() }
  }

  none
}

// A map prints as a standard Map does, apart from its name: `IntMap { -1: "a", 2: "b" }`.
IntMap<V: Owned + Shown> is Shown {
  fn text(self) -> Text {
    // A Map quotes a text or a character, and `"{value}"` doesn't. Generic code can't ask which
    // types those are, so a Map of borrowed values does the printing. "Int" completes its "Map".
    var standard = Map<Int, read V>()
    for entry in @iter() { standard[entry.key] = entry.value }
    "Int{standard}"
  }
}

// What iteration gives, for use in claims. It's never compiled.
pub spec fn IntMap.entries(self) -> [Entry<V>] { roots.entries(@roots) }
