// Lemmas about valid trees.
part of tree

// A valid block's entries are just those that its lookups find, in ascending order of key.
proof fn entries_match_lookups<V: Owned>(rows: Block<V>, middle: Middle) {
  require rows.is_valid(middle)
  claim every entry in rows.entries() {
    middle - row.width <= entry.key < middle + row.width
      and identical(rows.value_at(entry.key), some(entry.value))
  }

  claim every key: Int {
    if rows.value_at(key) is not none {
      any entry in rows.entries() { entry.key == key }
    }
  }

  claim cell.ascend(rows.entries())

  if rows.lower is some(half) { row.entries_match_lookups(half, middle - row.width) }
  if rows.upper is some(half) { row.entries_match_lookups(half, middle) }
}

pub proof fn keys_are_in_span<V: Owned>(node: Node<V>) {
  require node.is_valid()

  about node.least()
  claim node.low() <= node.least() <= node.greatest() <= node.high()

  if node.body is :block(rows) { entries_match_lookups(rows, node.middle) }
  if node.body is :branch(halves) {
    keys_are_in_span(halves.lower)
    keys_are_in_span(halves.upper)
  }
}

pub proof fn keys_are_in_range<V: Owned>(node: Node<V>, key: Int) {
  require node.is_valid()

  about node.value_at(key)
  claim if node.value_at(key) is not none { node.least() <= key <= node.greatest() }

  if node.body is :block(rows) { entries_match_lookups(rows, node.middle) }
  if node.body is :branch(halves) {
    keys_are_in_range(halves.lower, key)
    keys_are_in_range(halves.upper, key)
  }
}

// A span that has a block or more in one of its halves is larger than a block.
pub proof fn only_branches_span_blocks(inner: Middle, outer: Middle) {
  claim if (is_block(inner) or spans_blocks(inner)) and span.is_in_a_half(inner, outer) {
    spans_blocks(outer)
  } by bits
}

// Keys in different blocks differ in a bit above those of a block.
proof fn blocks_differ_above(lesser: Int, greater: Int) {
  require lesser < greater, block_middle(lesser) != block_middle(greater)
  claim spans_blocks(span.middle_between(lesser, greater)) by bits
}

// A span that's larger than a block has whole blocks in each half.
pub proof fn has_whole_blocks(middle: Middle) {
  require spans_blocks(middle)
  claim span.low(middle) % (2 * row.width) == 0
    and (span.high(middle) + 1) % (2 * row.width) == 0 by bits
}

// A tree's span is no larger than its keys need.
pub proof fn fits_in_a_half<V: Owned>(node: Node<V>, middle: Middle) {
  require spans_blocks(middle)
  require node.is_in(span.low(middle), middle - 1) or node.is_in(middle, span.high(middle))
  claim span.is_in_a_half(node.middle, middle)

  span.nested_or_apart(node.middle, middle)
  has_whole_blocks(middle)
}

// No path has more branches than a key has bits.
pub proof fn height_is_limited<V: Owned>(node: Node<V>) {
  require node.is_valid()

  about node.height()
  claim node.height() <= 64
  claim node.height() < span.free_bits(node.middle)

  // Each half has fewer bits left to branch on.
  if node.body is :branch(halves) {
    height_is_limited(halves.lower)
    height_is_limited(halves.upper)
    span.a_half_has_fewer_bits(halves.lower.middle, node.middle)
    span.a_half_has_fewer_bits(halves.upper.middle, node.middle)
  }
}

pub spec fn have_same_shape<V: Owned, W: Owned>(a: Node<V>, b: Node<W>) -> Bool {
  a.middle == b.middle and match (a.body, b.body) {
    (:branch(x), :branch(y)) =>
      have_same_shape(x.lower, y.lower) and have_same_shape(x.upper, y.upper)
    (:block(x), :block(y)) =>
      x.lower?.filled == y.lower?.filled and x.upper?.filled == y.upper?.filled
    (:leaf(x), :leaf(y)) => x.key() == y.key()
    else => false
  }
}

pub proof fn has_its_ends<V: Owned>(node: Node<V>) {
  require node.is_valid()

  about node.least()
  claim node.value_at(node.least()) is not none and node.value_at(node.greatest()) is not none

  if node.body is :block(rows) { entries_match_lookups(rows, node.middle) }
  if node.body is :branch(halves) {
    has_its_ends(halves.lower)
    has_its_ends(halves.upper)
  }
}

proof fn ends_after_adding<V: Owned>(before: Node<V>, key: Int, after: Node<V>) {
  require before.is_valid(), after.is_valid(), Int.min_value() <= key <= Int.max_value()
  require every other: Int {
    (after.value_at(other) is none) == (other != key and before.value_at(other) is none)
  }

  claim after.least() == min(before.least(), key)
    and after.greatest() == max(before.greatest(), key)

  keys_are_in_range(after, key)
}

pub proof fn ends_after_removing<V: Owned>(before: Node<V>, outcome: Edit<V>) {
  require before.is_valid(), stays_valid(outcome), adds_no_key(outcome, before)
  claim stays_between(outcome, before.least(), before.greatest())
}

pub proof fn keys_decide_shape<V: Owned, W: Owned>(a: Node<V>, b: Node<W>) {
  require a.is_valid(), b.is_valid()
  require every key: Int { (a.value_at(key) is none) == (b.value_at(key) is none) }
  claim have_same_shape(a, b)

  // Both trees have the same least and greatest keys, and only one span has those in its two
  // halves.
  has_its_ends(a)
  has_its_ends(b)
  if a.body is :branch(x) and b.body is :branch(y) {
    span.nested_or_apart(a.middle, b.middle)
    prove a.middle == b.middle  // So their halves have the same keys too.
    keys_decide_shape(x.lower, y.lower)
    keys_decide_shape(x.upper, y.upper)
  } else {
    ends_decide_kind(a)
    ends_decide_kind(b)
    if a.body is :block(x) and b.body is :block(y) { keys_decide_rows(x, y, a.middle) }
  }
}

// A leaf has one key, a block has more, and a branch has keys in more than one block.
proof fn ends_decide_kind<V: Owned>(node: Node<V>) {
  require node.is_valid()
  claim (node.body is :leaf(_)) == (node.least() == node.greatest())
  claim (node.body is :branch(_)) == (block_middle(node.least()) != block_middle(node.greatest()))
  claim node.body is :branch(_) or node.middle == block_middle(node.least())

  if node.body is :block(rows) { entries_match_lookups(rows, node.middle) }
}

proof fn keys_decide_rows<V: Owned, W: Owned>(a: Block<V>, b: Block<W>, middle: Middle) {
  require a.is_valid(middle), b.is_valid(middle)
  require every key: Int { (a.value_at(key) is none) == (b.value_at(key) is none) }
  claim a.lower?.filled == b.lower?.filled and a.upper?.filled == b.upper?.filled

  prove every place in 0..row.width {
    row.has(a.lower?.filled else 0, place) == (a.value_at(middle - row.width + place) is not none)
      and row.has(b.lower?.filled else 0, place)
        == (b.value_at(middle - row.width + place) is not none)
  }

  prove every place in 0..row.width {
    row.has(a.upper?.filled else 0, place) == (a.value_at(middle + place) is not none)
      and row.has(b.upper?.filled else 0, place) == (b.value_at(middle + place) is not none)
  }

  row.places_decide_set(a.lower?.filled else 0, b.lower?.filled else 0)
  row.places_decide_set(a.upper?.filled else 0, b.upper?.filled else 0)
}

pub proof fn entries_are_found<V: Owned>(node: Node<V>) {
  require node.is_valid()
  claim every entry in node.entries() { identical(node.value_at(entry.key), some(entry.value)) }

  if node.body is :block(rows) { entries_match_lookups(rows, node.middle) }
  if node.body is :branch(halves) {
    entries_are_found(halves.lower)
    entries_are_found(halves.upper)
  }
}

pub proof fn entries_are_complete<V: Owned>(node: Node<V>, key: Int) {
  require node.is_valid()
  claim if node.value_at(key) is not none {
    any entry in node.entries() { entry.key == key }
  }

  if node.body is :block(rows) { entries_match_lookups(rows, node.middle) }
  if node.body is :branch(halves) {
    entries_are_complete(halves.lower, key)
    entries_are_complete(halves.upper, key)
  }
}

pub proof fn entries_ascend<V: Owned>(node: Node<V>) {
  require node.is_valid()
  claim every j in 0..node.entries().size {
    every i in 0..j { node.entries()[i].key < node.entries()[j].key }
  }

  if node.body is :block(rows) { entries_match_lookups(rows, node.middle) }
  if node.body is :branch(halves) {
    entries_ascend(halves.lower)
    entries_ascend(halves.upper)
    entries_are_found(halves.lower)
  }
}
