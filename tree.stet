// A big-endian Patricia tree that has at least one entry. Versions share their nodes, so an edit
// copies only the path to its key.
//
// The tree ends in *blocks* of 32 consecutive keys, each of which is two rows. A key that's alone
// in its block is a leaf, which takes less room. So the keys still decide the shape.
part proofs/tree

import ./cell { Cell, Entry }
import ./fault
import ./outcome { Outcome }
import ./row { Row }
import ./span { Middle }

// The keys below `middle` are in the lower half, and the rest are in the upper one. A leaf has the
// middle of its block. Storing the size lets a merge keep a branch without counting its entries.
pub type Node<V: Owned> {
  pub readonly middle: Middle,
  pub readonly size: Int,
  pub readonly body: Body<V>,
}

// All three cases are behind one kind of pointer, so a lookup picks a child without a jump.
pub type Body<V: Owned> = branch(Branch<V>) | block(Block<V>) | leaf(Cell<V>)
pub type Tree<V: Owned> = Frozen<Node<V>>
pub data Branch<V: Owned> { lower: Tree<V>, upper: Tree<V> }

// The lower row and the upper one, unless they'd be empty. They're shared separately, so an edit
// copies just one. As an array, they'd be freed by the code for Body, which then wouldn't be
// inlined.
pub data Block<V: Owned> { lower: Frozen<Row<V>>?, upper: Frozen<Row<V>>? }

// The middle of the block that has this key.
pub fn block_middle(key: Int) -> Middle {
  claim result == key - key.floor_mod(2 * row.width) + row.width
  claim span.low(result) == result - row.width and span.high(result) == result + row.width - 1

  (key & (-2 * row.width)) | row.width
}

// Whether this key is in the lower row of its block.
fn is_lower(key: Int) -> Bool {
  claim result == (key < block_middle(key))

  key & row.width == 0
}

fn Block.row_for(self, key: Int) -> read Row<V>? {
  (try if is_lower(key) { @lower } else { @upper }).value
}

pub fn leaf<V: Owned>(take cell: Cell<V>) -> Tree<V> {
  Frozen.of(Node { middle: block_middle(cell.key()), size: 1, body: :leaf(cell) })
}

pub inline fn branch<V: Owned>(
  middle: Middle,
  take lower: Tree<V>,
  take upper: Tree<V>,
) -> Tree<V> {
  claim every key: Int {
    identical(
      result.value_at(key),
      if key < middle { lower.value_at(key) } else { upper.value_at(key) },
    )
  }

  claim if spans_blocks(middle)
      and lower.is_in(span.low(middle), middle - 1)
      and upper.is_in(middle, span.high(middle)) {
    result.is_valid() and result.least() == lower.least() and result.greatest() == upper.greatest()
  }

  proof if spans_blocks(middle)
      and lower.is_in(span.low(middle), middle - 1)
      and upper.is_in(middle, span.high(middle)) {
    fits_in_a_half(lower, middle)
    fits_in_a_half(upper, middle)
  }

  Frozen.of(Node { middle, size: lower.size + upper.size, body: :branch(Branch { lower, upper }) })
}

// The tree for a block that has at least one entry.
pub inline fn block<V: Owned>(middle: Middle, take rows: Block<V>) -> Tree<V> {
  claim if rows.is_valid(middle) and not rows.is_empty() {
    result.is_valid()
      and result.middle == middle
      and result.size == rows.entries().size
      and every key: Int { identical(result.value_at(key), rows.value_at(key)) }
  }

  proof if rows.is_valid(middle) { entries_match_lookups(rows, middle) }
  size = Int(rows.lower?.size else 0) + Int(rows.upper?.size else 0)
  if size == 1 { return leaf(first_row(rows).first()) }
  Frozen.of(Node { middle, size, body: :block(rows) })
}

// A block that has just this entry, to add others to.
fn block_of_one<V: Owned>(take cell: Cell<V>) -> Block<V> {
  claim result.is_valid(block_middle(cell.key())) and not result.is_empty()
  claim every key: Int { identical(result.value_at(key), cell.value_at(key)) }

  if is_lower(cell.key()) {
    Block { lower: row.of_one(cell), upper: none }
  } else {
    Block { lower: none, upper: row.of_one(cell) }
  }
}

fn first_row<V: Owned>(rows: Block<V>) -> read Row<V> {
  (rows.lower else rows.upper else fault.broken("a block has a row")).value
}

fn last_row<V: Owned>(rows: Block<V>) -> read Row<V> {
  (rows.upper else rows.lower else fault.broken("a block has a row")).value
}

// Builds each node just once. There has to be an entry, and the keys have to ascend.
// allow(deep-input): each half has a smaller span, so this is at most 60 calls deep
pub fn of_sorted<V: Owned>(cells: [Cell<V>]) -> Tree<V> {
  require cells.size > 0
  decreases cells.size
  claim if cell.are_sorted(cells) {
    result.is_valid()
      and every key: Int { identical(result.value_at(key), cell.value_in(cells, key)) }
  }

  claim if cell.are_sorted(cells) { fault.broken never called }

  if cells.size == 1 { return leaf(cells[0]) }
  (least, greatest) = (cells[0].key(), cells[cells.size - 1].key())
  if least >= greatest { fault.broken("the keys ascend") }
  is_one_block = block_middle(least) == block_middle(greatest)
  middle = if is_one_block { block_middle(least) } else { span.middle_between(least, greatest) }
  split = cells.partition_point(entry => entry.key() < middle)
  (lower, upper) = (cells[..split], cells[split..])
  proof cell.value_is_in_a_part(cells, split)
  proof if cell.are_sorted(cells) {
    prove cell.are_between(lower, span.low(middle), middle - 1)
    prove cell.are_between(upper, middle, span.high(middle))
    prove cell.are_sorted(lower) and cell.are_sorted(upper)
    if not is_one_block { blocks_differ_above(least, greatest) }
  }

  if is_one_block {
    block(middle, Block { lower: row.of_cells(lower), upper: row.of_cells(upper) })
  } else {
    (first, second) = (of_sorted(lower), of_sorted(upper))
    proof if cell.are_sorted(cells) {
      has_its_ends(first)
      has_its_ends(second)
    }

    branch(middle, first, second)
  }
}

// Joins two trees whose spans don't overlap, in either order.
pub fn link<V: Owned>(take a: Tree<V>, take b: Tree<V>) -> Tree<V> {
  claim if (old a).is_valid() and (old b).is_valid() {
    result.is_valid()
      and result.least() == min((old a).least(), (old b).least())
      and result.greatest() == max((old a).greatest(), (old b).greatest())
      and every key: Int {
        identical(result.value_at(key), (old a).value_at(key) else (old b).value_at(key))
      }
  }

  (lower, upper) = if a.middle < b.middle { (a, b) } else { (b, a) }
  if lower.high() >= upper.low() { fault.broken("the spans don't overlap") }
  middle = span.middle_between(lower.middle, upper.middle)
  proof span.nested_or_apart(lower.middle, middle)
  proof span.nested_or_apart(upper.middle, middle)
  proof if lower.is_valid() { only_branches_span_blocks(lower.middle, middle) }
  branch(middle, lower, upper)
}

// The first key of the node's span.
pub fn Node.low(self) -> Int { span.low(@middle) }

// The last key of the node's span.
pub fn Node.high(self) -> Int { span.high(@middle) }

// Whether all of the other node's span is in this one's.
pub fn Node.covers<V: Owned, W: Owned>(self, other: Node<W>) -> Bool {
  @low() <= other.low() and other.high() <= @high()
}

// Tests the branching bit. A lookup does that only here, so that a claim can count its tests.
pub fn Branch.half_for(self, middle: Middle, key: Int) -> read Node<V> {
  // With `.value` in each arm, this would be a jump, and half of those are mispredicted.
  (if key < middle { @lower } else { @upper }).value
}

// Only the entry's key is compared. Checking each span on the way would end a miss sooner, but slow
// down every hit.
pub fn Node.get(self, key: Int) -> read V? {
  claim if @is_valid() { identical(result, @value_at(key)) }
  claim Branch.half_for.calls.size <= @height()

  var at: read Node<V> = self
  while at.body is :branch(halves) {
    invariant Branch.half_for.calls.size + at.height() <= @height()

    // Each step goes to the half that would have the key.
    invariant if @is_valid() {
      at.is_valid() and identical(at.value_at(key), @value_at(key))
    }

    decreases at.height()

    at = halves.half_for(at.middle, key)
  }

  entry = (try at.candidate(key)).entry()
  if entry.key == key { entry.value } else { none }
}

// The only entry of a block or a leaf that can have this key.
inline fn Node.candidate(self, key: Int) -> read Cell<V>? {
  match @body {
    :block(rows) => try (try rows.row_for(key)).cells[row.place_of(key)]
    :leaf(cell) => cell
    :branch(_) => none
  }
}

pub fn with_entry<V: Owned>(tree: Tree<V>, take cell: Cell<V>) -> Tree<V> {
  spec key = (old cell).key()
  claim if tree.is_valid() {
    result.is_valid() and every other: Int {
      identical(
        result.value_at(other),
        if other == key { some((old cell).value()) } else { tree.value_at(other) },
      )
    }
  }

  claim if tree.is_valid() {
    result.least() == min(tree.least(), key) and result.greatest() == max(tree.greatest(), key)
  } by {
    ends_after_adding(tree, key, result)
  }

  claim if tree.is_valid() { fault.broken never called }

  proof span.nested_or_apart(tree.middle, block_middle(key))

  if not span.has(tree.middle, cell.key()) { return link(tree, leaf(cell)) }
  match tree.body {
    :branch(halves) => if cell.key() < tree.middle {
      branch(tree.middle, with_entry(halves.lower, cell), halves.upper)
    } else {
      branch(tree.middle, halves.lower, with_entry(halves.upper, cell))
    }
    :block(rows) => with_cell(tree.middle, rows, cell)
    :leaf(only) if only.key() == cell.key() => leaf(cell)
    :leaf(only) => with_cell(tree.middle, block_of_one(only), cell)
  }
}

fn with_cell<V: Owned>(middle: Middle, rows: Block<V>, take cell: Cell<V>) -> Tree<V> {
  claim if rows.is_valid(middle) and middle == block_middle(cell.key()) {
    result.is_valid() and result.middle == middle and every other: Int {
      identical(result.value_at(other), cell.value_at(other) else rows.value_at(other))
    }
  }

  key = cell.key()
  edited = if rows.row_for(key) is some(before) { before.with_cell(cell) } else { row.of_one(cell) }
  block(
    middle,
    if is_lower(key) {
      Block { lower: edited, upper: rows.upper }
    } else {
      Block { lower: rows.lower, upper: edited }
    },
  )
}

pub fn Node.first(self) -> read Entry<V> {
  claim if @is_valid() { identical(result, @entries()[0]) }
  claim if @is_valid() { fault.broken never called }

  match @body {
    :branch(halves) => halves.lower.first()
    :block(rows) => first_row(rows).first().entry()
    :leaf(cell) => cell.entry()
  }
}

pub fn Node.last(self) -> read Entry<V> {
  claim if @is_valid() { identical(result, @entries()[@entries().size - 1]) }
  claim if @is_valid() { fault.broken never called }

  match @body {
    :branch(halves) => halves.upper.last()
    :block(rows) => last_row(rows).last().entry()
    :leaf(cell) => cell.entry()
  }
}

pub type Edit<V: Owned> = Outcome<Node<V>>

// The outcome for a branch, given the outcome for each of its halves. A branch that loses a half
// gives way to the other one, which keeps the shape the same as if those keys had never been there.
pub inline fn Branch.rebuilt(
  self,
  middle: Middle,
  take lower: Edit<V>,
  take upper: Edit<V>,
) -> Edit<V> {
  claim if @is_valid(middle)
      and stays_between(lower, span.low(middle), middle - 1)
      and stays_between(upper, middle, span.high(middle)) {
    stays_valid(result) and every key: Int {
      identical(
        value_after(result, @value_at(middle, key), key),
        value_after(if key < middle { lower } else { upper }, @value_at(middle, key), key),
      )
    }
  }

  if lower is :unchanged and upper is :unchanged { return :unchanged }
  joined(middle, lower.applied_to(@lower), upper.applied_to(@upper))
}

// Puts two halves together, either of which may be empty.
pub inline fn joined<V: Owned>(
  middle: Middle,
  take lower: Tree<V>?,
  take upper: Tree<V>?,
) -> Edit<V> {
  claim if spans_blocks(middle)
      and (if lower is some(half) { half.is_in(span.low(middle), middle - 1) })
      and (if upper is some(half) { half.is_in(middle, span.high(middle)) }) {
    result is not :unchanged and stays_valid(result) and every key: Int {
      identical(
        value_after(result, none, key),
        value_of(if key < middle { lower } else { upper }, key),
      )
    }
  }

  first = take lower else return if take upper is some(only) { :replaced(only) } else { :emptied }
  second = take upper else return :replaced(first)
  :replaced(branch(middle, first, second))
}

// The same, as a tree.
pub inline fn of_halves<V: Owned>(
  middle: Middle,
  take lower: Tree<V>?,
  take upper: Tree<V>?,
) -> Tree<V>? {
  claim if spans_blocks(middle)
      and (if lower is some(half) { half.is_in(span.low(middle), middle - 1) })
      and (if upper is some(half) { half.is_in(middle, span.high(middle)) }) {
    (if result is some(whole) { whole.is_valid() }) and every key: Int {
      identical(value_of(result, key), value_of(if key < middle { lower } else { upper }, key))
    }
  }

  joined(middle, lower, upper).applied_to_optional(none)
}

// The tree for a block's two rows, either of which may be empty.
pub inline fn of_rows<V: Owned>(
  middle: Middle,
  take lower: Frozen<Row<V>>?,
  take upper: Frozen<Row<V>>?,
) -> Tree<V>? {
  claim if is_block(middle)
      and row.is_absent_or_valid(lower, middle - row.width)
      and row.is_absent_or_valid(upper, middle) {
    (if result is some(whole) { whole.is_valid() }) and every key: Int {
      identical(value_of(result, key), row.value_of(if key < middle { lower } else { upper }, key))
    }
  }

  if lower is none and upper is none { none } else { block(middle, Block { lower, upper }) }
}

// The outcome for a block, given the outcome for each of its rows.
pub fn rebuilt_block<V: Owned>(
  middle: Middle,
  rows: Block<V>,
  take lower: Outcome<Row<V>>,
  take upper: Outcome<Row<V>>,
) -> Edit<V> {
  claim if rows.is_valid(middle)
      and row.stays_valid(lower, middle - row.width)
      and row.stays_valid(upper, middle) {
    stays_between(result, middle - row.width, middle + row.width - 1) and every key: Int {
      identical(
        value_after(result, rows.value_at(key), key),
        row.value_after(lower, row.value_of(rows.lower, key), key)
          else row.value_after(upper, row.value_of(rows.upper, key), key),
      )
    }
  }

  claim if rows.is_valid(middle)
      and row.stays_valid(lower, middle - row.width)
      and row.stays_valid(upper, middle) {
    fault.broken never called
  }

  if lower is :unchanged and upper is :unchanged { return :unchanged }
  edited = Block {
    lower: lower.applied_to_optional(rows.lower),
    upper: upper.applied_to_optional(rows.upper),
  }

  if edited.lower is none and edited.upper is none {
    :emptied
  } else {
    :replaced(block(middle, edited))
  }
}

pub fn Node.without(self, key: Int) -> Edit<V> {
  claim if @is_valid() {
    stays_valid(result) and every other: Int {
      identical(
        value_after(result, @value_at(other), other),
        if other == key { none } else { @value_at(other) },
      )
    }
  }

  claim if @is_valid() { stays_between(result, @least(), @greatest()) } by {
    ends_after_removing(self, result)
  }

  claim if @is_valid() { fault.broken never called }

  if @body is :branch(halves) {
    return if key < @middle {
      halves.rebuilt(@middle, halves.lower.without(key), :unchanged)
    } else {
      halves.rebuilt(@middle, :unchanged, halves.upper.without(key))
    }
  }

  if @candidate(key)?.key() != key { return :unchanged }
  :block(rows) = @body else return :emptied
  before = rows.row_for(key) else return :unchanged
  edited = before.only(~row.just(row.place_of(key)))
  prove if @is_valid() {
    row.stays_valid(edited, if is_lower(key) { @middle - row.width } else { @middle })
  }

  if is_lower(key) {
    rebuilt_block(@middle, rows, edited, :unchanged)
  } else {
    rebuilt_block(@middle, rows, :unchanged, edited)
  }
}

pub fn Node.filter<V: Owned, E>(self, keep: fn(Int, V) -> Bool fails E) -> Edit<V> fails E {
  claim if succeeds and @is_valid() { stays_valid(result) and adds_no_key(result, self) }
  claim if succeeds and @is_valid() { stays_between(result, @least(), @greatest()) } by {
    ends_after_removing(self, result)
  }

  claim if succeeds and @is_valid() {
    every key: Int {
      cell.is_filtered(key, @value_at(key), value_after(result, @value_at(key), key), keep)
    }
  }

  claim if @is_valid() { fault.broken never called } except [keep]

  match @body {
    :branch(halves) => halves.rebuilt(@middle, halves.lower.filter(keep), halves.upper.filter(keep))
    :block(rows) => {
      lower = if rows.lower is some(half) { half.filter(keep) } else { :unchanged }
      upper = if rows.upper is some(half) { half.filter(keep) } else { :unchanged }
      rebuilt_block(@middle, rows, lower, upper)
    }
    :leaf(cell) => if keep(cell.key(), cell.value()) { :unchanged } else { :emptied }
  }
}

pub fn Node.map_values<V: Owned, R: Owned, E>(self, f: fn(Int, V) -> R fails E) -> Tree<R> fails E {
  claim if succeeds and @is_valid() {
    result.is_valid()
      and result.size == @size
      and result.least() == @least()
      and result.greatest() == @greatest()
      and every key: Int { (result.value_at(key) is none) == (@value_at(key) is none) }
  }

  claim if succeeds and @is_valid() {
    every key: Int { cell.is_mapped(key, @value_at(key), result.value_at(key), f) }
  }

  claim if @is_valid() { fault.broken never called } except [f]

  match @body {
    :branch(halves) => branch(@middle, halves.lower.map_values(f), halves.upper.map_values(f))
    :block(rows) => {
      lower = if rows.lower is some(half) { half.map_values(f) } else { none }
      upper = if rows.upper is some(half) { half.map_values(f) } else { none }
      block(@middle, Block { lower, upper })
    }
    :leaf(cell) => leaf(Cell.new(cell.key(), f(cell.key(), cell.value())))
  }
}

// The claims above are written in terms of these definitions, which are never compiled.

// Every node has its keys in the right halves of its span, and knows its size. A branch spans more
// than a block, and a block has more than one entry.
//
// This isn't a claim on Node, since the functions that build one would then need a
// `proved require`, and each program that imports the package would have to prove those again.
pub spec fn Node.is_valid(self) -> Bool {
  match @body {
    :branch(halves) => spans_blocks(@middle)
      and halves.lower.is_valid()
      and halves.upper.is_valid()
      and span.is_in_a_half(halves.lower.middle, @middle)
      and span.is_in_a_half(halves.upper.middle, @middle)
      and halves.lower.middle < @middle < halves.upper.middle
      and @size == halves.lower.size + halves.upper.size
    :block(rows) => rows.is_valid(@middle) and @size == rows.entries().size and @size > 1
    :leaf(cell) => @middle == block_middle(cell.key()) and @size == 1
  }
}

pub spec fn Branch.is_valid(self, middle: Middle) -> Bool {
  spans_blocks(middle)
    and @lower.is_in(span.low(middle), middle - 1)
    and @upper.is_in(middle, span.high(middle))
}

pub spec fn Branch.value_at(self, middle: Middle, key: Int) -> V? {
  if key < middle { @lower.value_at(key) } else { @upper.value_at(key) }
}

pub spec fn value_of<V: Owned>(tree: Tree<V>?, key: Int) -> V? { (try tree).value_at(key) }

pub spec fn Block.is_valid(self, middle: Middle) -> Bool {
  is_block(middle)
    and (if @lower is some(half) { half.is_valid(middle - row.width) })
    and (if @upper is some(half) { half.is_valid(middle) })
}

pub spec fn Block.is_empty(self) -> Bool { @lower is none and @upper is none }

// Whether the span around `middle` is larger than a block.
pub spec fn spans_blocks(middle: Middle) -> Bool { middle % (2 * row.width) == 0 }

// Whether the span around `middle` is a block.
pub spec fn is_block(middle: Middle) -> Bool { middle == block_middle(middle) }

pub spec fn Node.value_at(self, key: Int) -> V? {
  match @body {
    :branch(halves) => if key < @middle {
      halves.lower.value_at(key)
    } else {
      halves.upper.value_at(key)
    }
    :block(rows) => rows.value_at(key)
    :leaf(cell) => cell.value_at(key)
  }
}

pub spec fn Block.value_at(self, key: Int) -> V? {
  row.value_of(@lower, key) else row.value_of(@upper, key)
}

// The key's value after an edit that had this outcome, given its value before.
pub spec fn value_after<V: Owned>(outcome: Edit<V>, before: V?, key: Int) -> V? {
  match outcome {
    :unchanged => before
    :emptied => none
    :replaced(tree) => tree.value_at(key)
  }
}

// The entries, from first to last.
pub spec fn Node.entries(self) -> [Entry<V>] {
  claim if @is_valid() { result.size == @size and @size >= 1 }

  match @body {
    :branch(halves) => halves.lower.entries() + halves.upper.entries()
    :block(rows) => rows.entries()
    :leaf(cell) => [cell.entry()]
  }
}

pub spec fn entries_of<V: Owned>(tree: Tree<V>?) -> [Entry<V>] {
  if tree is some(root) { root.entries() } else { [] }
}

pub spec fn Block.entries(self) -> [Entry<V>] { entries_in(@lower) + entries_in(@upper) }

spec fn entries_in<V: Owned>(half: Frozen<Row<V>>?) -> [Entry<V>] {
  if half is some(filled) { filled.entries() } else { [] }
}

// The most branches on any path down from this node.
pub spec fn Node.height(self) -> Int {
  claim result >= 0

  :branch(halves) = @body else return 0
  1 + max(halves.lower.height(), halves.upper.height())
}

pub spec fn Node.node_count(self) -> Int {
  claim result >= 1

  :branch(halves) = @body else return 1
  1 + halves.lower.node_count() + halves.upper.node_count()
}

pub spec fn Node.least(self) -> Int {
  if @body is :branch(halves) { halves.lower.least() } else { @entries().first()?.key else @middle }
}

pub spec fn Node.greatest(self) -> Int {
  if @body is :branch(halves) {
    halves.upper.greatest()
  } else {
    @entries().last()?.key else @middle
  }
}

pub spec fn stays_valid<V: Owned>(outcome: Edit<V>) -> Bool {
  if outcome is :replaced(tree) { tree.is_valid() }
}

pub spec fn adds_no_key<V: Owned>(outcome: Edit<V>, original: Node<V>) -> Bool {
  every key: Int {
    if original.value_at(key) is none { value_after(outcome, none, key) is none }
  }
}

// Whether any new tree is valid, and has only keys in this range.
pub spec fn stays_between<V: Owned>(outcome: Edit<V>, from: Int, to: Int) -> Bool {
  if outcome is :replaced(tree) { tree.is_in(from, to) }
}

// Whether the tree is valid, and has only keys in this range.
pub spec fn Node.is_in(self, from: Int, to: Int) -> Bool {
  @is_valid() and from <= @least() and @greatest() <= to
}
