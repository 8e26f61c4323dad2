// The one merge that every public merge is made from.
import ./span
import ./tree { Branch, Outcome, Tree }

// What a merge does with a whole group of entries, which it then has no need to visit.
pub type Side = keep | drop

// What a merge does with a key that both maps have. `:left` and `:right` reuse that map's entry, so
// they take less time and memory than a `:value` that's equal to it.
pub type Choice<V: Owned> = left | right | drop | value(V)

// `equal` is for the entries that are equal in both maps. If it's none, values aren't compared.
pub data Sides { left_only: Side, right_only: Side, equal: Side? = none }

// Returns what the merge makes of `left`. `are_equal` stands for `==`, which V may not have.
//
// Two spans are the same, or one is inside a half of the other, or they don't overlap at all.
pub fn merge<V: Owned, E>(
  left: Tree<V>,
  right: Tree<V>,
  sides: Sides,
  are_equal: fn(Tree<V>, Tree<V>) -> Bool,
  both: fn(Int, V, V) -> Choice<V> fails E,
) -> Outcome<V> fails E {
  spec are_valid = left.is_valid() and right.is_valid()
  spec is_exact = every a: Tree<V> {
    every b: Tree<V> { are_equal(a, b) == (a == b) }
  }

  tested claim if succeeds and are_valid and (sides.equal is none or is_exact) {
    every key: Int {
      merged = result.value_at(left, key)
      match (left.value_at(key), right.value_at(key)) {
        (some(a), some(b)) => if sides.equal is some(side) and a == b {
          identical(merged, side.applied_to(some(a)))
        } else {
          if both(key, a, b) returns choice { identical(merged, choice.applied_to(a, b)) }
        }
        (some(a), none) => identical(merged, sides.left_only.applied_to(some(a)))
        (none, some(b)) => identical(merged, sides.right_only.applied_to(some(b)))
        (none, none) => merged is none
      }
    }
  }

  tested claim if succeeds and are_valid {
    result.is_within(min(left.least(), right.least()), max(left.greatest(), right.greatest()))
  }

  // Every visit to a pair of nodes starts with `shortcut`, so these count the visits. There's just
  // one if the spans don't overlap, and however large one tree is, the other's size limits them.
  tested claim if left.high() < right.low() or right.high() < left.low() {
    shortcut.calls.size <= 1
  }

  tested claim if are_valid {
    shortcut.calls.size
      <= 1 + left.height() + right.height() + 129 * (min(left.size(), right.size()) - 1)
  }

  proof if are_valid {
    prove left.entries().size == left.size() and right.entries().size == right.size()
    tree.keys_are_in_span(left)
    tree.keys_are_in_span(right)
  }

  proof if left is :branch(a) and right is :branch(b) { span.nested_or_apart(a.middle, b.middle) }
  if shortcut(left, right, sides, are_equal) is some(side) { return whole(side) }

  if left is :leaf(ours) and right is :leaf(theirs) and ours.key == theirs.key {
    return chosen(both(ours.key, ours.value, theirs.value), ours.key, right)
  }

  if left is :branch(ours) and right is :branch(theirs) and ours.middle == theirs.middle {
    lower = merge(ours.lower, theirs.lower, sides, are_equal, both)
    upper = merge(ours.upper, theirs.upper, sides, are_equal, both)
    return ours.rebuilt(lower, upper)
  }

  if left is :branch(outer) and left.covers(right) {
    return if right.low() < outer.middle {
      outer.rebuilt(merge(outer.lower, right, sides, are_equal, both), whole(sides.left_only))
    } else {
      outer.rebuilt(whole(sides.left_only), merge(outer.upper, right, sides, are_equal, both))
    }
  }

  if right is :branch(outer) and right.covers(left) {
    is_lower = left.low() < outer.middle
    inner = merge(left, if is_lower { outer.lower } else { outer.upper }, sides, are_equal, both)
    if sides.right_only is :drop { return inner }
    return if is_lower {
      tree.joined(outer.middle, inner.applied_to(left), outer.upper)
    } else {
      tree.joined(outer.middle, outer.lower, inner.applied_to(left))
    }
  }

  apart(left, right, sides)
}

// The choice for two trees that are equal, if the merge has one.
fn shortcut<V: Owned>(
  left: Tree<V>,
  right: Tree<V>,
  sides: Sides,
  are_equal: fn(Tree<V>, Tree<V>) -> Bool,
) -> Side? {
  side = try sides.equal
  if are_equal(left, right) { side } else { none }
}

fn whole<V: Owned>(side: Side) -> Outcome<V> {
  match side {
    :keep => :unchanged
    :drop => :emptied
  }
}

// Merges two leaves that have the same key.
fn chosen<V: Owned>(take choice: Choice<V>, key: Int, right: Tree<V>) -> Outcome<V> {
  match take choice {
    :left => :unchanged
    :right => :replaced(right)
    :drop => :emptied
    :value(value) => :replaced(tree.leaf(key, value))
  }
}

// Merges two trees whose spans don't overlap, without looking inside either.
fn apart<V: Owned>(left: Tree<V>, right: Tree<V>, sides: Sides) -> Outcome<V> {
  require left.high() < right.low() or right.high() < left.low()

  match (sides.left_only, sides.right_only) {
    (side, :drop) => whole(side)
    (:drop, :keep) => :replaced(right)
    (:keep, :keep) => :replaced(tree.link(left, right))
  }
}

// The claims are written in terms of these definitions, which are never compiled.

pub spec fn Side.applied_to<V>(self, value: V?) -> V? {
  if self is :keep { value } else { none }
}

pub spec fn Choice.applied_to(self, left: V, right: V) -> V? {
  match self {
    :left => left
    :right => right
    :drop => none
    :value(value) => value
  }
}
