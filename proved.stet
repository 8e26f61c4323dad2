// Has the claims proved for more than this package's own programs ask for.
//
// A generic function is only proved for the types and closures that it's given. These give it
// floats, which can be equal without being identical, and aren't always equal to themselves. And
// they give it closures that take each answer from a list, and so may answer in any way at all.
import ./fault
import ./intmap { Change, Changes, Choice, IntMap, Resolution, Side, Verdict }
import ./tree { Tree }
import ./work

pub type Floats = IntMap<F64>

pub fn edited(take pairs: List<(Int, F64)>, key: Int, value: F64, removed: Int) -> Floats {
  claim terminates

  Floats.of_pairs(pairs).with_entry(key, value).without(removed)
}

pub fn merged_by_key(a: Floats, b: Floats) -> [Floats; 3] {
  claim terminates

  [a.union(b), a.intersection(b), a.difference(b)]
}

// Each fact is in just one of the two parts, with its very value, and no other key is in either.
pub fn split(facts: Floats, variables: IntMap<()>) -> (Floats, Floats) {
  claim every key: Int {
    (inside, outside) = (result.0.get(key), result.1.get(key))
    (inside is none or outside is none) and identical(inside else outside, facts.get(key))
  }

  claim terminates

  (facts.only_keys_of(variables), facts.without_keys_of(variables))
}

// A live variable never loses its fact unless it's overwritten, and no other fact stays.
pub fn still_known(facts: IntMap<Int>, live: IntMap<()>, overwritten: IntMap<()>) -> IntMap<Int> {
  claim every key: Int {
    result.get(key)
      == if live.has(key) and not overwritten.has(key) { facts.get(key) } else { none }
  }

  facts.only_keys_of(live).without_keys_of(overwritten)
}

// The limit on a merge's visits holds for a set on the right too.
pub proof fn visits_by_a_set_are_limited(facts: Tree<Int>, variables: Tree<()>) {
  require facts.is_valid(), variables.is_valid()
  claim work.pairs_to_visit(facts, variables) <= 129 * min(facts.size, variables.size)

  work.visits_are_limited(facts, variables)
}

pub fn filtered(map: Floats, edit answers: List<Bool>) -> Floats {
  claim never panics except [fault.broken, tree.branch, "deep recursion"]
  claim terminates

  map.filter((_, _) => answers.pop() else false)
}

pub fn mapped(map: Floats, edit answers: List<F64>) -> Floats {
  claim never panics except [fault.broken, tree.branch, "deep recursion"]
  claim terminates

  map.map_values((_, _) => answers.pop() else 0.0)
}

pub fn merged(
  a: Floats,
  b: Floats,
  left_only: Side,
  right_only: Side,
  edit answers: List<Choice<F64>>,
) -> Floats {
  claim never panics except [fault.broken, tree.branch, "deep recursion"]
  claim terminates

  a.merge(b, left_only, right_only, (_, _, _) => answers.pop() else :drop)
}

pub fn merged_versions(
  a: Floats,
  b: Floats,
  left_only: Side,
  right_only: Side,
  equal: Side,
  edit answers: List<Choice<F64>>,
) -> Floats {
  claim never panics except [fault.broken, tree.branch, "deep recursion", "deep values"]
  claim terminates

  a.merge_versions(b, left_only, right_only, equal, (_, _, _) => answers.pop() else :drop)
}

// The claims about each key's value are for closures that edit nothing, so they need this too.
pub fn merged_with(
  a: Floats,
  b: Floats,
  left_only: Side,
  right_only: Side,
  equal: Side,
  both: pure fn(Int, F64, F64) -> Choice<F64>,
) -> [Floats; 2] {
  [a.merge(b, left_only, right_only, both), a.merge_versions(b, left_only, right_only, equal, both)]
}

pub fn next_change(edit changes: Changes<F64>) -> Change<F64>? {
  claim never panics except [fault.broken, "deep values"]
  claim terminates

  changes.next()
}

// Taking all the changes gives just the keys where the maps don't agree, once each and in order.
pub fn changed_keys(older: Floats, newer: Floats) -> List<Int> {
  claim every key: Int { result.has(key) == (older.get(key) != newer.get(key)) }
  claim every j in 0..result.size {
    every i in 0..j { result[i] < result[j] }
  }

  var keys = List<Int>()
  for change in older.changes_to(newer) {
    invariant every key: Int {
      (keys.has(key) or _rest.remaining_at(key) is not none) == (older.get(key) != newer.get(key))
    }

    invariant every key: Int {
      if _rest.remaining_at(key) is not none {
        every done in keys { done < key }
      }
    }

    keys.push(change.key)
  }

  keys
}

pub fn judged(
  a: Floats,
  b: Floats,
  left_only: Verdict,
  right_only: Verdict,
  edit answers: List<Bool>,
) -> Bool {
  claim never panics except [fault.broken, "deep recursion", "deep values"]
  claim terminates

  a.is_within(b, left_only, right_only, (_, _, _) => answers.pop() else false)
}

pub fn judged_with(
  a: Floats,
  b: Floats,
  left_only: Verdict,
  right_only: Verdict,
  passes: pure fn(Int, F64, F64) -> Bool,
) -> Bool {
  a.is_within(b, left_only, right_only, passes)
}

// A loop is never taken to be done while the stored state lacks a key or has a lesser value, and
// always is otherwise.
pub fn is_covered(incoming: IntMap<Int>, stored: IntMap<Int>) -> Bool {
  claim result == every key: Int {
    if incoming.get(key) is some(value) { stored.get(key) is some(limit) and value <= limit }
  }

  incoming.is_within(stored, :refuse, :allow, (_, a, b) => a <= b)
}

pub fn carried(
  base: Floats,
  edited: Floats,
  target: Floats,
  edit answers: List<Resolution<F64>>,
) -> Floats {
  claim never panics except [fault.broken, tree.branch, "deep recursion", "deep values"]
  claim terminates

  target.carry(base, edited, (_, _, _, _) => answers.pop() else :drop)
}

pub fn carried_with(
  base: Floats,
  edited: Floats,
  target: Floats,
  resolve: pure fn(Int, F64?, F64?, F64?) -> Resolution<F64>,
) -> Floats {
  // Without a conflict, a key has the value that its rule names, or the other map's equal one.
  claim every key: Int {
    (was, now, ours) = (base.get(key), edited.get(key), target.get(key))
    (named, other) = if was != now and ours == was { (now, ours) } else { (ours, now) }
    if was == now or ours == was or ours == now {
      identical(result.get(key), named) or (identical(result.get(key), other) and other == named)
    }
  }

  target.carry(base, edited, (key, a, b, c) => resolve(key, a, b, c))
}

// Nobody's change is lost without the closure being asked. A key has what the edited map has if
// only that changed it, and what the target has if only that did. Otherwise, unless they agree, it
// has what the closure gave.
pub fn carried_or_marked(
  base: IntMap<Int>,
  edited: IntMap<Int>,
  target: IntMap<Int>,
  mark: Int,
) -> IntMap<Int> {
  claim every key: Int {
    (was, now, ours) = (base.get(key), edited.get(key), target.get(key))
    (if now != was and ours == was { result.get(key) == now })
      and (if ours != was and now == was { result.get(key) == ours })
      and (if now == ours { result.get(key) == ours })
      and (if now != was and ours != was and now != ours { result.get(key) == mark })
  }

  target.carry(base, edited, (_, _, _, _) => :value(mark))
}
