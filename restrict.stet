// Keeps or drops a tree's entries by the keys of another, which may hold any type of value.
//
// It visits the pairs of nodes that merge.stet does. But it can't take a part of the right tree, or
// compare one with a part of the left.
import ./cell { Cell }
import ./fault
import ./outcome { Outcome }
import ./row { Places, Row }
import ./span
import ./strip
import ./tree { Edit, Tree }
import ./work

// Which of the left tree's entries are kept: those whose keys both trees have, or the rest.
pub type Kept = both | left_only

// What becomes of a part that has none of the right tree's keys.
pub fn Kept.of_one_sided<Part: Owned>(self) -> Outcome<Part> {
  if self is :left_only { :unchanged } else { :emptied }
}

pub fn restrict<V: Owned, W: Owned>(left: Tree<V>, right: Tree<W>, kept: Kept) -> Edit<V> {
  decreases left.height() + right.height()
  spec are_valid = left.is_valid() and right.is_valid()
  claim if are_valid { is_restricted(left, right, result, kept) }
  claim if are_valid { tree.stays_between(result, left.least(), left.greatest()) } by {
    tree.ends_after_removing(left, result)
  }

  spec most_visits = work.pairs_to_visit(left, right)
  claim if are_valid { work.are_aligned.calls.size <= most_visits }
  claim if are_valid { Cell.entry.calls.size <= work.reads_per_visit * most_visits }

  claim if are_valid { fault.broken never called }

  proof span.nested_or_apart(left.middle, right.middle)
  if work.are_aligned(left, right) {
    :branch(ours) = left.body else return restrict_end(left, right, kept)
    :branch(theirs) = right.body else fault.broken("a branch spans more than a block")
    lower = restrict(ours.lower, theirs.lower, kept)
    upper = restrict(ours.upper, theirs.upper, kept)
    return ours.rebuilt(left.middle, lower, upper)
  }

  if left.body is :branch(outer) and left.covers(right) {
    return if right.middle < left.middle {
      outer.rebuilt(left.middle, restrict(outer.lower, right, kept), kept.of_one_sided())
    } else {
      outer.rebuilt(left.middle, kept.of_one_sided(), restrict(outer.upper, right, kept))
    }
  }

  if right.body is :branch(outer) and right.covers(left) {
    return restrict(left, if left.middle < right.middle { outer.lower } else { outer.upper }, kept)
  }

  kept.of_one_sided()
}

// The same, for two blocks or leaves that have the same span.
fn restrict_end<V: Owned, W: Owned>(left: Tree<V>, right: Tree<W>, kept: Kept) -> Edit<V> {
  spec are_valid = left.is_valid()
    and right.is_valid()
    and left.middle == right.middle
    and tree.is_block(left.middle)
  claim if are_valid { is_restricted(left, right, result, kept) }
  claim if are_valid { Cell.entry.calls.size <= work.reads_per_visit }
  claim if are_valid { fault.broken never called }

  (lower, upper) = strip.of(right)
  match left.body {
    :block(rows) => tree.rebuilt_block(
      left.middle,
      rows,
      restrict_row(rows.lower, lower.filled(), kept),
      restrict_row(rows.upper, upper.filled(), kept),
    )
    :leaf(cell) => {
      theirs = if cell.key() < left.middle { lower } else { upper }
      is_in_both = theirs.filled() & row.just(row.place_of(cell.key())) != 0
      if is_in_both == (kept is :both) { :unchanged } else { :emptied }
    }
    :branch(_) => fault.broken("a branch spans more than a block")
  }
}

// `right` is the places that the right tree has in this row.
fn restrict_row<V: Owned>(left: Frozen<Row<V>>?, right: Places, kept: Kept) -> Outcome<Row<V>> {
  ours = left else return :unchanged
  ours.only(if kept is :both { right } else { ~right })
}

// The claims are written in terms of these definitions, which are never compiled.

// What's left of a key's value, given whether the right side has the key too.
pub spec fn Kept.applied_to<V>(self, value: V?, is_on_right: Bool) -> V? {
  if is_on_right == (self is :both) { value } else { none }
}

// Whether the outcome is valid, and has just the left tree's entries that are to be kept.
pub spec fn is_restricted<V: Owned, W: Owned>(
  left: Tree<V>,
  right: Tree<W>,
  outcome: Edit<V>,
  kept: Kept,
) -> Bool {
  tree.stays_valid(outcome) and every key: Int {
    identical(
      tree.value_after(outcome, left.value_at(key), key),
      kept.applied_to(left.value_at(key), right.value_at(key) is not none),
    )
  }
}
