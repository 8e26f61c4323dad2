// Lemmas about valid trees.
part of tree

// A valid block's entries are just those that its lookups find, in ascending order of key.
proof fn entries_match_lookups<V: Owned>(rows: Block<V>, middle: Middle) {
  require rows.is_valid(middle)
  claim every entry in rows.entries() {
    middle - row.width <= entry.key < middle + row.width
      and identical(rows.value_at(entry.key), some(entry.value))
  }

  claim every key: Int {
    if rows.value_at(key) is not none {
      any entry in rows.entries() { entry.key == key }
    }
  }

  claim cell.ascend(rows.entries())

  if rows.lower is some(half) { row.entries_match_lookups(half, middle - row.width) }
  if rows.upper is some(half) { row.entries_match_lookups(half, middle) }
}

pub proof fn keys_are_in_span<V: Owned>(node: Node<V>) {
  require node.is_valid()

  about node.least()
  claim node.low() <= node.least() <= node.greatest() <= node.high()

  if node.body is :block(rows) { entries_match_lookups(rows, node.middle) }
  if node.body is :branch(halves) {
    keys_are_in_span(halves.lower)
    keys_are_in_span(halves.upper)
  }
}

pub proof fn keys_are_in_range<V: Owned>(node: Node<V>, key: Int) {
  require node.is_valid()

  about node.value_at(key)
  claim if node.value_at(key) is not none { node.least() <= key <= node.greatest() }

  if node.body is :block(rows) { entries_match_lookups(rows, node.middle) }
  if node.body is :branch(halves) {
    keys_are_in_range(halves.lower, key)
    keys_are_in_range(halves.upper, key)
  }
}

// No path has more branches than a key has bits.
pub proof fn height_is_limited<V: Owned>(node: Node<V>) {
  require node.is_valid()

  about node.height()
  claim node.height() <= 64
  claim node.height() < span.free_bits(node.middle)

  // Each half has fewer bits left to branch on.
  if node.body is :branch(halves) {
    height_is_limited(halves.lower)
    height_is_limited(halves.upper)
    span.a_half_has_fewer_bits(halves.lower.middle, node.middle)
    span.a_half_has_fewer_bits(halves.upper.middle, node.middle)
  }
}

pub spec fn have_same_shape<V: Owned, W: Owned>(a: Node<V>, b: Node<W>) -> Bool {
  a.middle == b.middle and match (a.body, b.body) {
    (:branch(x), :branch(y)) =>
      have_same_shape(x.lower, y.lower) and have_same_shape(x.upper, y.upper)
    (:block(x), :block(y)) =>
      x.lower?.filled == y.lower?.filled and x.upper?.filled == y.upper?.filled
    (:leaf(x), :leaf(y)) => x.key() == y.key()
    else => false
  }
}

pub proof fn has_its_ends<V: Owned>(node: Node<V>) {
  require node.is_valid()
  claim node.value_at(node.least()) is not none and node.value_at(node.greatest()) is not none

  if node.body is :block(rows) { entries_match_lookups(rows, node.middle) }
  if node.body is :branch(halves) {
    has_its_ends(halves.lower)
    has_its_ends(halves.upper)
  }
}

pub proof fn keys_decide_shape<V: Owned, W: Owned>(a: Node<V>, b: Node<W>) {
  require a.is_valid(), b.is_valid()
  require every key: Int { (a.value_at(key) is none) == (b.value_at(key) is none) }
  tested claim have_same_shape(a, b)

  // Both trees have the same least and greatest keys, and only one span has those in its two
  // halves.
  has_its_ends(a)
  has_its_ends(b)
  if a.body is :branch(x) and b.body is :branch(y) {
    span.nested_or_apart(a.middle, b.middle)
    keys_decide_shape(x.lower, y.lower)
    keys_decide_shape(x.upper, y.upper)
  }
}

pub proof fn entries_are_found<V: Owned>(node: Node<V>) {
  require node.is_valid()
  claim every entry in node.entries() { identical(node.value_at(entry.key), some(entry.value)) }

  if node.body is :block(rows) { entries_match_lookups(rows, node.middle) }
  if node.body is :branch(halves) {
    entries_are_found(halves.lower)
    entries_are_found(halves.upper)
  }
}

pub proof fn entries_are_complete<V: Owned>(node: Node<V>, key: Int) {
  require node.is_valid()
  claim if node.value_at(key) is not none {
    any entry in node.entries() { entry.key == key }
  }

  if node.body is :block(rows) { entries_match_lookups(rows, node.middle) }
  if node.body is :branch(halves) {
    entries_are_complete(halves.lower, key)
    entries_are_complete(halves.upper, key)
  }
}

pub proof fn entries_ascend<V: Owned>(node: Node<V>) {
  require node.is_valid()
  claim every j in 0..node.entries().size {
    every i in 0..j { node.entries()[i].key < node.entries()[j].key }
  }

  if node.body is :block(rows) { entries_match_lookups(rows, node.middle) }
  if node.body is :branch(halves) {
    entries_ascend(halves.lower)
    entries_ascend(halves.upper)
    entries_are_found(halves.lower)
  }
}
