// Lines up the same keys of several maps, without building anything.
//
// A walk cuts all of its subtrees at one middle, that of the smallest span that covers them. So a
// branch that two maps share is met in both at once, before either has been cut.
import ./cell { Cell }
import ./fault
import ./pair { Pair }
import ./row { Place, Places, Row }
import ./span { Middle }
import ./tree { Tree }

// What a map has in some span.
pub type Subtree<V: Owned> = empty | tree(read Tree<V>)

// What a map has in the span of one row. A leaf has no rows, so its entry stands alone.
pub type Strip<V: Owned> = empty | row(read Frozen<Row<V>>) | single(read Cell<V>)

pub fn of<V: Owned>(root: Tree<V>?) -> Subtree<V> {
  if root is some(whole) { :tree(whole) } else { :empty }
}

pub fn Subtree.to_tree(self) -> Tree<V>? {
  if self is :tree(whole) { whole } else { none }
}

// It takes one step if they're shared, and otherwise stops at their first difference.
pub fn Subtree.is_equal<V: Owned + Equal>(self, other: Subtree<V>) -> Bool {
  claim if result {
    every key: Int { @value_at(key) == other.value_at(key) }
  }

  claim if self is :empty and other is :empty { result }

  proof if self is :tree(a) and other is :tree(b) { pair.equal_trees_have_equal_values(a, b) }
  match (self, other) {
    (:tree(a), :tree(b)) => Pair.trees(a, b).is_equal()
    (:empty, :empty) => true
    else => false
  }
}

// Where to cut two subtrees. They can't both be empty.
pub fn middle_of<V: Owned>(a: Subtree<V>, b: Subtree<V>) -> Middle {
  claim if a.is_valid() and b.is_valid() { a.can_be_cut(result) and b.can_be_cut(result) }

  proof if a is :tree(x) and b is :tree(y) and x.is_valid() {
    tree.only_branches_span_blocks(x.middle, span.around(x.middle, y.middle))
  }

  match (a, b) {
    (:tree(x), :tree(y)) => span.around(x.middle, y.middle)
    (:tree(only), :empty) | (:empty, :tree(only)) => only.middle
    (:empty, :empty) => fault.broken("two empty subtrees are equal")
  }
}

// Whether a cut here gives strips, and not halves.
pub fn is_in_a_block(middle: Middle) -> Bool { middle == tree.block_middle(middle) }

// What's below `middle`, and the rest. Its span has to cover this one, and be larger than a block.
pub fn Subtree.halves(self, middle: Middle) -> (Subtree<V>, Subtree<V>) {
  claim if @can_be_cut(middle) and tree.spans_blocks(middle) {
    result.0.is_in(span.low(middle), middle - 1)
      and result.1.is_in(middle, span.high(middle))
      and every key: Int {
        identical(
          @value_at(key),
          if key < middle { result.0.value_at(key) } else { result.1.value_at(key) },
        )
      }
  }

  :tree(node) = self else return (:empty, :empty)
  proof if node.is_valid() { tree.keys_are_in_span(node) }  // So they're on its middle's side.
  if node.middle < middle { return (self, :empty) }
  if node.middle > middle { return (:empty, self) }
  :branch(halves) = node.body else fault.broken("only a branch spans more than a block")
  (:tree(halves.lower), :tree(halves.upper))
}

// The same, for a subtree that's within one block.
pub fn Subtree.strips(self) -> (Strip<V>, Strip<V>) {
  claim every middle: Middle {
    if @can_be_cut(middle) and tree.is_block(middle) {
      result.0.is_valid(middle - row.width) and result.1.is_valid(middle) and every key: Int {
        identical(
          @value_at(key),
          if key < middle { result.0.value_at(key) } else { result.1.value_at(key) },
        )
      }
    }
  }

  :tree(node) = self else return (:empty, :empty)
  match node.body {
    :block(rows) => (
      if rows.lower is some(lower) { :row(lower) } else { :empty },
      if rows.upper is some(upper) { :row(upper) } else { :empty },
    )
    :leaf(cell) if cell.key() < node.middle => (:single(cell), :empty)
    :leaf(cell) => (:empty, :single(cell))
    :branch(_) => fault.broken("a branch spans more than a block")
  }
}

// The places that have an entry.
pub fn Strip.filled(self) -> Places {
  match self {
    :empty => 0
    :row(whole) => whole.filled
    :single(cell) => row.just(row.place_of(cell.key()))
  }
}

pub fn Strip.cell(self, place: Place) -> read Cell<V>? {
  match self {
    :empty => none
    :row(whole) => if whole.filled & row.just(place) != 0 { whole.cell(place) } else { none }
    :single(cell) => if row.place_of(cell.key()) == place { cell } else { none }
  }
}

// This only has to build a row for a single entry.
pub fn Strip.to_row(self) -> Frozen<Row<V>>? {
  match self {
    :empty => none
    :row(whole) => whole
    :single(cell) => row.of_one(cell)
  }
}

pub fn Strip.is_equal<V: Owned + Equal>(self, other: Strip<V>) -> Bool {
  claim every low: Int {
    if result and @is_valid(low) and other.is_valid(low) {
      every key: Int { @value_at(key) == other.value_at(key) }
    }
  }

  if self is :row(a) and other is :row(b) { return Pair.rows(a, b).is_equal() }
  if @filled() != other.filled() { return false }

  // One of them has at most one entry.
  place = Place.of(@filled().trailing_zeros()) else return true
  @cell(place) == other.cell(place)
}

// The claims are written in terms of these definitions, which are never compiled.

pub spec fn Subtree.node_count(self) -> Int {
  if self is :tree(node) { node.node_count() } else { 0 }
}

pub spec fn Subtree.is_valid(self) -> Bool {
  if self is :tree(node) { node.is_valid() }
}

pub spec fn Subtree.value_at(self, key: Int) -> V? {
  if self is :tree(node) { node.value_at(key) } else { none }
}

// Whether it's valid, and has only keys in this range.
pub spec fn Subtree.is_in(self, from: Int, to: Int) -> Bool {
  if self is :tree(node) { node.is_in(from, to) }
}

// Whether it's valid, and the span around `middle` covers it and is made of whole blocks.
pub spec fn Subtree.can_be_cut(self, middle: Middle) -> Bool {
  (tree.is_block(middle) or tree.spans_blocks(middle))
    and if self is :tree(node) {
      node.is_valid()
        and (node.middle == middle
          or (tree.spans_blocks(middle) and span.is_in_a_half(node.middle, middle)))
    }
}

// Whether it's well formed, and is for the row that starts at `low`.
pub spec fn Strip.is_valid(self, low: Int) -> Bool {
  row.is_start(low) and match self {
    :empty => true
    :row(whole) => whole.is_valid(low)
    :single(cell) => row.start_of(cell.key()) == low
  }
}

pub spec fn Strip.value_at(self, key: Int) -> V? {
  match self {
    :empty => none
    :row(whole) => whole.value_at(key)
    :single(cell) => cell.value_at(key)
  }
}

pub proof fn has_an_entry<V: Owned>(strip: Strip<V>, low: Int) {
  require strip.is_valid(low)
  claim strip is :empty or strip.value_at(low + strip.filled().trailing_zeros()) is not none
}
