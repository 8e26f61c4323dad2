// Keeps or drops a tree's entries by the keys of another, which may hold any type of value.
//
// It visits the pairs of nodes that merge.stet does. But it can't take a part of the right tree, or
// compare one with a part of the left.
import ./fault
import ./merge { Side }
import ./outcome { Outcome }
import ./row { Places, Row }
import ./subtree { Subtree }
import ./tree { Edit, Tree }

// Which of the left tree's entries are kept: those whose keys both trees have, or the rest.
pub type Kept = both | left_only

// What becomes of a part that has none of the right tree's keys.
pub fn Kept.of_one_sided<Part: Owned>(self) -> Outcome<Part> {
  if self is :left_only { :unchanged } else { :emptied }
}

pub fn restrict<V: Owned, W: Owned>(left: Tree<V>, right: Tree<W>, kept: Kept) -> Edit<V> {
  if merge.are_aligned(left, right) {
    :branch(ours) = left.body else return restrict_end(left, right, kept)
    :branch(theirs) = right.body else fault.broken("a branch spans more than a block")
    lower = restrict(ours.lower, theirs.lower, kept)
    upper = restrict(ours.upper, theirs.upper, kept)
    return ours.rebuilt(left.middle, lower, upper)
  }

  if left.body is :branch(outer) and left.covers(right) {
    return if right.middle < left.middle {
      outer.rebuilt(left.middle, restrict(outer.lower, right, kept), kept.of_one_sided())
    } else {
      outer.rebuilt(left.middle, kept.of_one_sided(), restrict(outer.upper, right, kept))
    }
  }

  if right.body is :branch(outer) and right.covers(left) {
    return restrict(left, if left.middle < right.middle { outer.lower } else { outer.upper }, kept)
  }

  kept.of_one_sided()
}

// The same, for two blocks or leaves that have the same span.
fn restrict_end<V: Owned, W: Owned>(left: Tree<V>, right: Tree<W>, kept: Kept) -> Edit<V> {
  (lower, upper) = Subtree.tree(right).strips()
  match left.body {
    :block(rows) => tree.rebuilt_block(
      left.middle,
      rows,
      restrict_row(rows.lower, lower.filled(), kept),
      restrict_row(rows.upper, upper.filled(), kept),
    )
    :leaf(cell) => {
      theirs = if cell.key() < left.middle { lower } else { upper }
      is_in_both = theirs.filled() & row.just(row.place_of(cell.key())) != 0
      if is_in_both == (kept is :both) { :unchanged } else { :emptied }
    }
    :branch(_) => fault.broken("a branch spans more than a block")
  }
}

// `right` is the places that the right tree has in this row.
fn restrict_row<V: Owned>(left: Frozen<Row<V>>?, right: Places, kept: Kept) -> Outcome<Row<V>> {
  ours = left else return :unchanged
  ours.only(if kept is :both { right } else { ~right })
}
