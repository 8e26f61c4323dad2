// Lets a walk over several trees treat a leaf as a block. Both ways of lining trees up end here
// (see subtree.stet).
import ./cell { Cell }
import ./fault
import ./pair { Pair }
import ./row { Place, Places, Row }
import ./tree { Block, Node }

// What a map has in the span of one row. A leaf has no rows, so its entry stands alone.
pub type Strip<V: Owned> = empty | row(read Frozen<Row<V>>) | single(read Cell<V>)

// The lower strip and the upper one of a block or a leaf. Nothing is built.
pub fn of<V: Owned>(node: Node<V>) -> (Strip<V>, Strip<V>) {
  claim if node.is_valid() {
    result.0.is_valid(node.middle - row.width)
      and result.1.is_valid(node.middle)
      and every key: Int {
        identical(
          node.value_at(key),
          if key < node.middle { result.0.value_at(key) } else { result.1.value_at(key) },
        )
      }
  }

  match node.body {
    :block(rows) => (
      if rows.lower is some(lower) { :row(lower) } else { :empty },
      if rows.upper is some(upper) { :row(upper) } else { :empty },
    )
    :leaf(cell) if cell.key() < node.middle => (:single(cell), :empty)
    :leaf(cell) => (:empty, :single(cell))
    :branch(_) => fault.broken("a branch spans more than a block")
  }
}

// The same as rows, for a merge, whose loops are written for those. A leaf's has to be built.
pub fn block_of<V: Owned>(node: Node<V>) -> Block<V> {
  claim if node.is_valid() {
    result.is_valid(node.middle)
      and not result.is_empty()
      and every key: Int { identical(result.value_at(key), node.value_at(key)) }
  }

  if node.body is :block(rows) { return rows }  // This is quicker than taking it apart.
  (lower, upper) = of(node)
  Block { lower: lower.to_row(), upper: upper.to_row() }
}

// The places that have an entry.
pub fn Strip.filled(self) -> Places {
  match self {
    :empty => 0
    :row(whole) => whole.filled
    :single(cell) => row.just(row.place_of(cell.key()))
  }
}

pub fn Strip.cell(self, place: Place) -> read Cell<V>? {
  match self {
    :empty => none
    :row(whole) => if whole.filled & row.just(place) != 0 { whole.cell(place) } else { none }
    :single(cell) => if row.place_of(cell.key()) == place { cell } else { none }
  }
}

// This only has to build a row for a single entry.
pub fn Strip.to_row(self) -> Frozen<Row<V>>? {
  match self {
    :empty => none
    :row(whole) => whole
    :single(cell) => row.of_one(cell)
  }
}

pub fn Strip.is_equal<V: Owned + Equal>(self, other: Strip<V>) -> Bool {
  claim every low: Int {
    if result and @is_valid(low) and other.is_valid(low) {
      every key: Int { @value_at(key) == other.value_at(key) }
    }
  }

  if self is :row(a) and other is :row(b) { return Pair.rows(a, b).is_equal() }
  if @filled() != other.filled() { return false }

  // One of them has at most one entry.
  place = Place.of(@filled().trailing_zeros()) else return true
  @cell(place) == other.cell(place)
}

// The claims are written in terms of these definitions, which are never compiled.

// Whether it's well formed, and is for the row that starts at `low`.
pub spec fn Strip.is_valid(self, low: Int) -> Bool {
  row.is_start(low) and match self {
    :empty => true
    :row(whole) => whole.is_valid(low)
    :single(cell) => row.start_of(cell.key()) == low
  }
}

pub spec fn Strip.value_at(self, key: Int) -> V? {
  match self {
    :empty => none
    :row(whole) => whole.value_at(key)
    :single(cell) => cell.value_at(key)
  }
}

pub proof fn has_an_entry<V: Owned>(strip: Strip<V>, low: Int) {
  require strip.is_valid(low)
  claim strip is :empty or strip.value_at(low + strip.filled().trailing_zeros()) is not none
}
