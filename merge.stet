// The one merge that every public merge of two maps of one type is made from.
part merge_rows

import ./cell { Cell }
import ./coin { Coin }
import ./fault
import ./outcome { Outcome }
import ./pair { Pair }
import ./row { Cells, Places, Row }
import ./span { Middle }
import ./strip
import ./tree { Block, Edit, Node, Tree }
import ./work { are_aligned, pairs_to_visit, unequal_pairs }
import ./work { reads_per_key, reads_per_row, reads_per_visit }

// What a merge does with a whole group of entries, which it then has no need to visit.
pub type Side = keep | drop

// What a merge does with a key that both maps have. `:left` and `:right` reuse that map's entry, so
// they take less time and memory than a `:value` that's equal to it.
pub type Choice<V: Owned> = left | right | drop | value(V)

// What a merge does with the entries that are equal in both maps.
pub type Tie = keep_left | keep_either | drop

// If `equal` is none, values aren't compared.
pub data Sides { left_only: Side, right_only: Side, equal: Tie? = none }

// What a merge makes of the same part of two maps: an edit of the left part, just the right part,
// or either of two parts that are equal. So a result can be made of the largest parts that each map
// has to offer. If it only reused the left map's, it would stop sharing branches with a series of
// versions on the right.
pub type Merged<Part: Owned> = edited(Outcome<Part>) | right | either

pub inline fn Merged.fits_right(self) -> Bool { self is :right | :either }
pub inline fn Merged.changes_left(self) -> Bool { self is not :edited(:unchanged) | :either }

// The same, as an edit of the left part.
pub inline fn Merged.outcome(take self, right: Frozen<Part>?) -> Outcome<Part> {
  match take self {
    :edited(outcome) => outcome
    :right => if right is some(part) { :replaced(part) } else { :emptied }
    :either => :unchanged
  }
}

// Returns what the merge makes of `left`. `are_equal` stands for `==`, which V may not have.
//
// Two spans are the same, or one is inside a half of the other, or they don't overlap at all.
pub fn merge<V: Owned, E>(
  left: Tree<V>,
  right: Tree<V>,
  sides: Sides,
  edit coin: Coin,
  are_equal: fn(Pair<V>) -> Bool,
  both: fn(Int, V, V) -> Choice<V> fails E,
) -> Merged<Node<V>> fails E {
  spec are_valid = left.is_valid() and right.is_valid()
  claim if succeeds and are_valid { has_only_their_keys(result.outcome(right), left, right) }
  claim if succeeds and are_valid and is_sound(are_equal) {
    are_merged(left, right, result, sides, is_exact(are_equal), both)
  }

  claim if succeeds and are_valid {
    tree.stays_between(
      result.outcome(right),
      min(left.least(), right.least()),
      max(left.greatest(), right.greatest()),
    )
  } by {
    ends_after_merging(left, right, result.outcome(right))
  }

  // Each pair of nodes that's visited goes to `shortcut`, `are_aligned` or both.
  spec most_visits = pairs_to_visit(left, right)
  claim if are_valid {
    shortcut.calls.size <= most_visits and are_aligned.calls.size <= most_visits
  } except [are_equal, both]

  // It goes into no pair of equal trees, if it has a choice for those.
  claim if are_valid and skips_equal_trees(sides, are_equal) {
    are_aligned.calls.size <= unequal_pairs(left, right)
  } except [are_equal, both]

  // It reads no entry outside those pairs.
  claim if are_valid { Cell.entry.calls.size <= reads_per_visit * most_visits } except [
    are_equal,
    both,
  ]

  claim if are_valid { fault.broken never called } except [are_equal, both]

  proof pair.equal_trees_have_equal_values(left, right)
  if shortcut(left, right, sides, are_equal) is some(tie) { return of_equal(tie) }
  merge_unequal(left, right, sides, edit coin, are_equal, both)
}

// Merges two trees that have no shortcut.
fn merge_unequal<V: Owned, E>(
  left: Tree<V>,
  right: Tree<V>,
  sides: Sides,
  edit coin: Coin,
  are_equal: fn(Pair<V>) -> Bool,
  both: fn(Int, V, V) -> Choice<V> fails E,
) -> Merged<Node<V>> fails E {
  spec are_valid = left.is_valid() and right.is_valid()
  claim if succeeds and are_valid { has_only_their_keys(result.outcome(right), left, right) }

  // It takes the trees to be unequal, so it only finds their equal entries if that's so.
  spec finds_equal = is_exact(are_equal) and not are_equal(:trees(left, right))
  claim if succeeds and are_valid and is_sound(are_equal) {
    are_merged(left, right, result, sides, finds_equal, both)
  }

  claim if are_valid {
    shortcut.calls.size < pairs_to_visit(left, right)
      and are_aligned.calls.size <= pairs_to_visit(left, right)
  } except [are_equal, both]

  claim if are_valid and skips_equal_trees(sides, are_equal) and left != right {
    are_aligned.calls.size <= unequal_pairs(left, right)
  } except [are_equal, both]

  claim if are_valid {
    Cell.entry.calls.size <= reads_per_visit * pairs_to_visit(left, right)
  } except [are_equal, both]

  claim if are_valid { fault.broken never called } except [are_equal, both]

  coin.stir(left.middle +% right.middle)
  if not are_aligned(left, right) {
    return merge_misaligned(left, right, sides, edit coin, are_equal, both)
  }

  :branch(ours) = left.body else return merge_ends(left, right, sides, edit coin, are_equal, both)
  :branch(theirs) = right.body else fault.broken("a branch spans more than a block")

  // Finding two halves equal usually takes one step, but finding them unequal takes a walk to the
  // first difference. If one pair is equal, the other can't be, and is spared that walk. The pair
  // that's further from 0 goes first, since that's seldom where the busy keys are.
  var lower_tie: Tie? = none, upper_tie: Tie? = none
  if left.middle > 0 {
    upper_tie = shortcut(ours.upper, theirs.upper, sides, are_equal)
    if upper_tie is none {
      lower_tie = shortcut(ours.lower, theirs.lower, sides, are_equal)
    }
  } else {
    lower_tie = shortcut(ours.lower, theirs.lower, sides, are_equal)
    if lower_tie is none {
      upper_tie = shortcut(ours.upper, theirs.upper, sides, are_equal)
    }
  }

  var lower: Merged<Node<V>> = if lower_tie is some(tie) {
    of_equal(tie)
  } else {
    merge_unequal(ours.lower, theirs.lower, sides, edit coin, are_equal, both)
  }

  var upper: Merged<Node<V>> = if upper_tie is some(tie) {
    of_equal(tie)
  } else {
    merge_unequal(ours.upper, theirs.upper, sides, edit coin, are_equal, both)
  }

  proof if are_valid {
    pair.equal_trees_have_equal_values(ours.lower, theirs.lower)
    pair.equal_trees_have_equal_values(ours.upper, theirs.upper)
    ends_after_merging(ours.lower, theirs.lower, lower.outcome(theirs.lower))
    ends_after_merging(ours.upper, theirs.upper, upper.outcome(theirs.upper))
  }

  if lower.fits_right() and upper.fits_right() { return :right }
  pick_equal_half(edit lower, edit upper, coin)
  :edited(ours.rebuilt(left.middle, lower.outcome(theirs.lower), upper.outcome(theirs.upper)))
}

// Merges two trees whose spans aren't the same.
fn merge_misaligned<V: Owned, E>(
  left: Tree<V>,
  right: Tree<V>,
  sides: Sides,
  edit coin: Coin,
  are_equal: fn(Pair<V>) -> Bool,
  both: fn(Int, V, V) -> Choice<V> fails E,
) -> Merged<Node<V>> fails E {
  spec are_valid = left.is_valid() and right.is_valid() and left.middle != right.middle
  claim if succeeds and are_valid { has_only_their_keys(result.outcome(right), left, right) }
  claim if succeeds and are_valid and is_sound(are_equal) {
    are_merged(left, right, result, sides, is_exact(are_equal), both)
  }

  claim if are_valid {
    shortcut.calls.size < pairs_to_visit(left, right)
      and are_aligned.calls.size < pairs_to_visit(left, right)
  } except [are_equal, both]

  claim if are_valid and skips_equal_trees(sides, are_equal) {
    are_aligned.calls.size < unequal_pairs(left, right)
  } except [are_equal, both]

  claim if are_valid {
    Cell.entry.calls.size <= reads_per_visit * (pairs_to_visit(left, right) - 1)
  } except [are_equal, both]

  claim if are_valid { fault.broken never called } except [are_equal, both]

  proof span.nested_or_apart(left.middle, right.middle)
  if left.body is :branch(outer) and left.covers(right) {
    is_lower = right.middle < left.middle
    half = if is_lower { outer.lower } else { outer.upper }
    inner = merge(half, right, sides, edit coin, are_equal, both)
    if inner.fits_right() and sides.left_only is :drop { return :right }
    return :edited(
      if is_lower {
        outer.rebuilt(left.middle, inner.outcome(right), whole(sides.left_only))
      } else {
        outer.rebuilt(left.middle, whole(sides.left_only), inner.outcome(right))
      }
    )
  }

  if right.body is :branch(outer) and right.covers(left) {
    is_lower = left.middle < right.middle
    half = if is_lower { outer.lower } else { outer.upper }
    inner = merge(left, half, sides, edit coin, are_equal, both)
    if sides.right_only is :drop { return :edited(inner.outcome(half)) }
    if inner.fits_right() { return :right }
    return :edited(
      if is_lower {
        tree.joined(right.middle, inner.outcome(half).applied_to(left), outer.upper)
      } else {
        tree.joined(right.middle, outer.lower, inner.outcome(half).applied_to(left))
      }
    )
  }

  apart(left, right, sides)
}

// The choice for two trees that are equal, if the merge has one.
inline fn shortcut<V: Owned>(
  left: Tree<V>,
  right: Tree<V>,
  sides: Sides,
  are_equal: fn(Pair<V>) -> Bool,
) -> Tie? {
  tie = try sides.equal
  if are_equal(:trees(left, right)) { tie } else { none }
}

fn whole<Part: Owned>(side: Side) -> Outcome<Part> {
  match side {
    :keep => :unchanged
    :drop => :emptied
  }
}

// The merge of two parts that are equal.
fn of_equal<Part: Owned>(tie: Tie) -> Merged<Part> {
  match tie {
    :keep_left => :edited(:unchanged)
    :keep_either => :either
    :drop => :edited(:emptied)
  }
}

// If a branch or a block has to be built anyway, a half that's equal can come from either map.
inline fn pick_equal_half<Part: Owned>(
  edit lower: Merged<Part>,
  edit upper: Merged<Part>,
  coin: Coin,
) {
  if lower is :either and upper.changes_left() and coin.picks_right() { lower = :right }
  if upper is :either and lower.changes_left() and coin.picks_right() { upper = :right }
}

// The merge of a part that at most one of the maps has.
pub inline fn one_sided<Part: Owned>(
  left: Frozen<Part>?,
  right: Frozen<Part>?,
  sides: Sides,
) -> Merged<Part> {
  match (left, right) {
    (none, none) => :either
    (none, _) => if sides.right_only is :keep { :right } else { :edited(:unchanged) }
    else => if sides.left_only is :keep { :edited(:unchanged) } else { :right }
  }
}

// Merges two blocks or leaves that have the same span, and aren't equal.
fn merge_ends<V: Owned, E>(
  left: Tree<V>,
  right: Tree<V>,
  sides: Sides,
  edit coin: Coin,
  are_equal: fn(Pair<V>) -> Bool,
  both: fn(Int, V, V) -> Choice<V> fails E,
) -> Merged<Node<V>> fails E {
  spec are_valid = left.is_valid() and right.is_valid() and left.middle == right.middle
  claim if succeeds and are_valid { has_only_their_keys(result.outcome(right), left, right) }
  spec finds_equal = is_exact(are_equal) and not are_equal(:trees(left, right))
  claim if succeeds and are_valid and is_sound(are_equal) {
    are_merged(left, right, result, sides, finds_equal, both)
  }

  claim if are_valid { Cell.entry.calls.size <= reads_per_visit } except [are_equal, both]

  match (left.body, right.body) {
    (:block(ours), :block(theirs)) =>
      merge_blocks(left.middle, ours, theirs, sides, edit coin, are_equal, both)
    (:leaf(ours), :leaf(theirs)) if ours.key() == theirs.key() => {
      match both(ours.key(), ours.value(), theirs.value()) {
        :left => :edited(:unchanged)
        :right => :right
        :drop => :edited(:emptied)
        :value(value) => :edited(:replaced(tree.leaf(Cell.new(ours.key(), value))))
      }
    }
    else => merge_blocks(
      left.middle,
      strip.block_of(left),
      strip.block_of(right),
      sides,
      edit coin,
      are_equal,
      both,
    )
  }
}

fn merge_blocks<V: Owned, E>(
  middle: Middle,
  left: Block<V>,
  right: Block<V>,
  sides: Sides,
  edit coin: Coin,
  are_equal: fn(Pair<V>) -> Bool,
  both: fn(Int, V, V) -> Choice<V> fails E,
) -> Merged<Node<V>> fails E {
  spec are_valid = left.is_valid(middle) and right.is_valid(middle)
  claim if succeeds and are_valid and result is :edited(outcome) {
    tree.stays_valid(outcome) and every key: Int {
      if left.value_at(key) is none and right.value_at(key) is none {
        tree.value_after(outcome, none, key) is none
      }
    }
  }

  claim if succeeds and are_valid and is_sound(are_equal) {
    every key: Int {
      (a, b) = (left.value_at(key), right.value_at(key))
      merged = if result is :right { b } else { tree.value_after(result.outcome(none), a, key) }
      is_merged(key, a, b, merged, sides, is_exact(are_equal), both)
    }
  }

  claim if succeeds { result is not :either }

  claim Cell.entry.calls.size <= 2 * reads_per_row + 1 except [are_equal, both]

  claim if are_valid { fault.broken never called } except [are_equal, both]

  // The blocks aren't equal, so if their lower rows are, the upper ones needn't be compared.
  lower_tie = row_shortcut(left.lower, right.lower, sides, are_equal)
  upper_tie = if lower_tie is none {
    row_shortcut(left.upper, right.upper, sides, are_equal)
  } else {
    none
  }

  var lower: Merged<Row<V>> = if lower_tie is some(tie) {
    of_equal(tie)
  } else {
    merge_rows(left.lower, right.lower, sides, edit coin, are_equal, both)
  }

  var upper: Merged<Row<V>> = if upper_tie is some(tie) {
    of_equal(tie)
  } else {
    merge_rows(left.upper, right.upper, sides, edit coin, are_equal, both)
  }

  // The lower rows are merged, whether or not they were skipped.
  prove if are_valid and is_sound(are_equal) {
    are_rows_merged(left.lower, right.lower, lower, sides, is_exact(are_equal), both)
  } by {
    pair.equal_rows_have_equal_values(left.lower, right.lower)
  }

  // So are the upper ones.
  prove if are_valid and is_sound(are_equal) {
    are_rows_merged(left.upper, right.upper, upper, sides, is_exact(are_equal), both)
  } by {
    pair.equal_rows_have_equal_values(left.upper, right.upper)
  }

  if lower.fits_right() and upper.fits_right() { return :right }
  pick_equal_half(edit lower, edit upper, coin)
  :edited(tree.rebuilt_block(middle, left, lower.outcome(right.lower), upper.outcome(right.upper)))
}

inline fn row_shortcut<V: Owned>(
  left: Frozen<Row<V>>?,
  right: Frozen<Row<V>>?,
  sides: Sides,
  are_equal: fn(Pair<V>) -> Bool,
) -> Tie? {
  tie = try sides.equal
  if are_equal(:rows(try left, try right)) { tie } else { none }
}

// Merges two trees whose spans don't overlap, without looking inside either.
fn apart<V: Owned>(left: Tree<V>, right: Tree<V>, sides: Sides) -> Merged<Node<V>> {
  claim Cell.entry never called

  match (sides.left_only, sides.right_only) {
    (side, :drop) => :edited(whole(side))
    (:drop, :keep) => :right
    (:keep, :keep) => :edited(:replaced(tree.link(left, right)))
  }
}

// The claims are written in terms of these definitions, which are never compiled.

// What a merge claims depends on its `are_equal`, which may meet any of three conditions.
//
//     The public calls       Their `are_equal`  is_sound  skips_equal_trees  is_exact
//     merge                  passes nothing     yes       no                 no
//     union, intersection,   `is_equal_group`   yes       yes                no
//       difference
//     merge_versions         `is_equal`         yes       yes                yes

// Whether it only passes parts that are equal. Then each key gets what was chosen for it.
pub spec fn is_sound<V: Owned>(are_equal: fn(Pair<V>) -> Bool) -> Bool {
  every pair: Pair<V> {
    if are_equal(pair) { pair.has_equal_parts() }
  }
}

// Whether it passes all equal trees, and the merge has a choice for those. Then none is visited.
pub spec fn skips_equal_trees<V: Owned>(sides: Sides, are_equal: fn(Pair<V>) -> Bool) -> Bool {
  sides.equal is not none and goes_by_parts(are_equal) and every a: Tree<V> {
    every b: Tree<V> { are_equal(:trees(a, b)) == (a == b) }
  }
}

// Whether it passes all equal entries. Then no key whose values are equal is left to `both`. The
// definitions of a merged key take this answer as their `finds_equal`.
pub spec fn is_exact<V: Owned>(are_equal: fn(Pair<V>) -> Bool) -> Bool {
  goes_by_parts(are_equal) and every a: Cell<V>, b: Cell<V> {
    if a == b { are_equal(:cells(a, b)) }
  }
}

// Whether it passes two branches or leaves if it passes what's in them. Both of the conditions
// above need this, since `merge_unequal` doesn't test the last part of two trees that didn't pass.
// It's true of `==`, but if the values hold a Map or a Set, the prover can only show it of the `==`
// that code runs.
spec fn goes_by_parts<V: Owned>(are_equal: fn(Pair<V>) -> Bool) -> Bool {
  every a: Tree<V>, b: Tree<V> {
    if a.is_valid() and b.is_valid() and a.middle == b.middle {
      has_equal_parts = match (a.body, b.body) {
        (:branch(x), :branch(y)) =>
          are_equal(:trees(x.lower, y.lower)) and are_equal(:trees(x.upper, y.upper))
        (:leaf(x), :leaf(y)) => are_equal(:cells(x, y))
        else => false
      }

      if has_equal_parts { are_equal(:trees(a, b)) }
    }
  }
}

// Whether any new tree is valid, and has no key that both of these lack.
pub spec fn has_only_their_keys<V: Owned>(outcome: Edit<V>, left: Tree<V>, right: Tree<V>) -> Bool {
  tree.stays_valid(outcome) and every key: Int {
    if left.value_at(key) is none and right.value_at(key) is none {
      tree.value_after(outcome, none, key) is none
    }
  }
}

// Whether every key of two trees has what was chosen for its case.
pub spec fn are_merged<V: Owned, E>(
  left: Tree<V>,
  right: Tree<V>,
  merged: Merged<Node<V>>,
  sides: Sides,
  finds_equal: Bool,
  both: fn(Int, V, V) -> Choice<V> fails E,
) -> Bool {
  every key: Int {
    (a, b) = (left.value_at(key), right.value_at(key))
    is_merged(key, a, b, tree.value_after(merged.outcome(right), a, key), sides, finds_equal, both)
      and if merged is :either { is_merged(key, a, b, b, sides, finds_equal, both) }
  }
}

// The same, for rows.
spec fn are_rows_merged<V: Owned, E>(
  left: Frozen<Row<V>>?,
  right: Frozen<Row<V>>?,
  merged: Merged<Row<V>>,
  sides: Sides,
  finds_equal: Bool,
  both: fn(Int, V, V) -> Choice<V> fails E,
) -> Bool {
  every key: Int {
    (a, b) = (row.value_of(left, key), row.value_of(right, key))
    is_merged(key, a, b, row.value_after(merged.outcome(right), a, key), sides, finds_equal, both)
      and if merged is :either { is_merged(key, a, b, b, sides, finds_equal, both) }
  }
}

// Whether `merged` is what was chosen for this key's case.
pub spec fn is_merged<V: Owned, E>(
  key: Int,
  left: V?,
  right: V?,
  merged: V?,
  sides: Sides,
  finds_equal: Bool,
  both: fn(Int, V, V) -> Choice<V> fails E,
) -> Bool {
  match (left, right) {
    (some(a), some(b)) => is_chosen(key, a, b, merged, sides, finds_equal, both)
    (some(_), none) => identical(merged, sides.left_only.applied_to(left))
    (none, some(_)) => identical(merged, sides.right_only.applied_to(right))
    (none, none) => merged is none
  }
}

// The same, for a key that both sides have. Unless the merge `finds_equal` values without fail, it
// may ask `both` about those too.
pub spec fn is_chosen<V: Owned, E>(
  key: Int,
  a: V,
  b: V,
  merged: V?,
  sides: Sides,
  finds_equal: Bool,
  both: fn(Int, V, V) -> Choice<V> fails E,
) -> Bool {
  was_asked = if both(key, a, b) returns choice { identical(merged, choice.applied_to(a, b)) }
  if sides.equal is some(tie) and a == b {
    tie.allows(a, b, merged) or (was_asked and not finds_equal)
  } else {
    was_asked
  }
}

pub spec fn Tie.allows<V>(self, a: V, b: V, merged: V?) -> Bool {
  match self {
    :keep_left => identical(merged, some(a))
    :keep_either => identical(merged, some(a)) or identical(merged, some(b))
    :drop => merged is none
  }
}

pub spec fn Side.applied_to<V>(self, value: V?) -> V? {
  if self is :keep { value } else { none }
}

pub spec fn Choice.applied_to(self, left: V, right: V) -> V? {
  match self {
    :left => left
    :right => right
    :drop => none
    :value(value) => value
  }
}

pub proof fn ends_after_merging<V: Owned>(left: Tree<V>, right: Tree<V>, outcome: Edit<V>) {
  require left.is_valid(), right.is_valid(), has_only_their_keys(outcome, left, right)
  claim tree.stays_between(
    outcome,
    min(left.least(), right.least()),
    max(left.greatest(), right.greatest()),
  )

  if outcome is :replaced(merged) { tree.has_its_ends(merged) }
}
