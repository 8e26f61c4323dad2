// The merge of two rows, a place at a time.
part of merge

fn merge_rows<V: Owned, E>(
  left: Frozen<Row<V>>?,
  right: Frozen<Row<V>>?,
  sides: Sides,
  edit coin: Coin,
  are_equal: fn(Pair<V>) -> Bool,
  both: fn(Int, V, V) -> Choice<V> fails E,
) -> Merged<Row<V>> fails E {
  claim every low: Int {
    if succeeds and row.is_absent_or_valid(left, low) and row.is_absent_or_valid(right, low) {
      row.stays_valid(result.outcome(right), low) and every key: Int {
        if row.value_of(left, key) is none and row.value_of(right, key) is none {
          row.value_after(result.outcome(right), none, key) is none
        }
      }
    }
  }

  claim every low: Int {
    if succeeds
        and row.is_absent_or_valid(left, low)
        and row.is_absent_or_valid(right, low)
        and is_sound(are_equal) {
      every key: Int {
        (a, b) = (row.value_of(left, key), row.value_of(right, key))
        merged = row.value_after(result.outcome(right), a, key)
        is_merged(key, a, b, merged, sides, is_exact(are_equal), both)
      }
    }
  }

  claim if succeeds and result is :either { left is none and right is none }

  spec are_marked = row.is_absent_or_marked(left) and row.is_absent_or_marked(right)
  claim if are_marked { fault.broken never called } except [are_equal, both]

  // It reads none of a one-sided row's entries.
  spec most_reads = if left is none or right is none { 0 } else { reads_per_row }
  claim Cell.entry.calls.size <= most_reads except [are_equal, both]

  ours = left else return one_sided(left, right, sides)
  theirs = right else return one_sided(left, right, sides)

  var draft = Draft<V> {
    kept: sides.left_only.of(ours.filled & ~theirs.filled),
    taken: sides.right_only.of(theirs.filled & ~ours.filled),
    made: 0,
    cells: [none; row.width],
  }

  var asked = ours.filled & theirs.filled, either: Places = 0
  if sides.equal is some(tie) {
    equal = equal_places(ours, theirs, are_equal)
    if tie is not :drop { draft.kept |= equal }
    if tie is :keep_either { either = equal }
    asked &= ~equal
  }

  coin.stir(asked | (ours.filled ^ theirs.filled))
  draft.ask(ours, theirs, asked, both)
  filled = draft.kept | draft.taken | draft.made
  prove if are_marked {
    row.marks(draft.made, draft.cells)
      and row.is_subset(draft.kept, ours.filled)
      and row.is_subset(draft.taken, theirs.filled)
      and draft.kept & draft.taken == 0
      and (draft.kept | draft.taken) & draft.made == 0
  }

  // Each place is merged, and each key has a place.
  prove every key: Int {
    (a, b, low) = (ours.value_at(key), theirs.value_at(key), row.start_of(key))
    if ours.is_valid(low) and theirs.is_valid(low) and is_sound(are_equal) {
      is_merged(key, a, b, draft.value_at(ours, theirs, key), sides, is_exact(are_equal), both)
    }
  }

  if filled == ours.filled and filled == draft.kept { return :edited(:unchanged) }
  if filled == theirs.filled and filled == draft.taken | either { return :right }
  if filled == 0 { return :edited(:emptied) }
  picked: Places = if coin.picks_right() { either } else { 0 }
  ours.copy_to(edit draft.cells, draft.kept & ~picked)
  theirs.copy_to(edit draft.cells, draft.taken | picked)
  prove if are_marked { row.marks(filled, draft.cells) }
  prove every low: Int {
    if ours.is_valid(low) and theirs.is_valid(low) { row.are_in_place(draft.cells, low) }
  }

  :edited(:replaced(row.of(filled, take draft.cells)))
}

// A merged row that's being put together. It has the left row's entries at the places in `kept`,
// the right row's at those in `taken`, and `cells` at those in `made`.
data Draft<V: Owned> { kept: Places, taken: Places, made: Places, cells: Cells<V> }

// Puts in what `both` chooses for each of these places.
inline fn Draft.ask<V: Owned, E>(
  edit self,
  left: Row<V>,
  right: Row<V>,
  places: Places,
  both: fn(Int, V, V) -> Choice<V> fails E,
) fails E {
  spec was = old self
  claim if succeeds { @has_asked(was, left, places) }
  claim if succeeds and was.is_blank_at(places) { @has_answers(left, right, places, both) }
  claim Cell.entry.calls.size <= reads_per_row except [both]
  claim if row.marks(left.filled, left.cells)
      and row.marks(right.filled, right.cells)
      and places & ~(left.filled & right.filled) == 0 {
    fault.broken never called
  } except [both]

  for place in row.ascending(places) {
    spec done = places & ~_rest.rest

    invariant _rest.rest & ~places == 0
    invariant Cell.entry.calls.size + reads_per_key * _rest.rest.count_ones() <= reads_per_row
    invariant @has_asked(was, left, done)
    invariant if was.is_blank_at(places) { @has_answers(left, right, done, both) }

    (a, b) = (left.cell(place), right.cell(place))
    match both(a.key(), a.value(), b.value()) {
      :left => @kept |= row.just(place)
      :right => @taken |= row.just(place)
      :value(value) => {
        @cells[place] = Cell.new(a.key(), value)
        @made |= row.just(place)
      }
      :drop => {}
    }
  }
}

inline fn equal_places<V: Owned>(
  left: Row<V>,
  right: Row<V>,
  are_equal: fn(Pair<V>) -> Bool,
) -> Places {
  claim every at in 0..row.width {
    if row.has(result, at) { left.cells[at] is not none and right.cells[at] is not none }
  }

  claim every at in 0..row.width {
    if left.cells[at] is some(a) and right.cells[at] is some(b) {
      row.has(result, at) == are_equal(:cells(a, b))
    }
  }

  claim every at in 0..row.width {
    if left.cells[at] is some(a) and right.cells[at] is some(b) and a.key() == b.key() {
      if row.has(result, at) {
        if is_sound(are_equal) { a.value() == b.value() }
      } else {
        if is_exact(are_equal) { a.value() != b.value() }
      }
    }
  }

  var equal: Places = 0
  for place in 0..row.width {
    invariant every at in 0..row.width {
      if row.has(equal, at) {
        at < place and left.cells[at] is not none and right.cells[at] is not none
      }
    }

    if left.cells[place] is some(a) and right.cells[place] is some(b) {
      equal |= Places(are_equal(:cells(a, b))) << place
    }
  }

  equal
}

// The places that this choice keeps, out of those that it applies to.
fn Side.of(self, places: Places) -> Places {
  if self is :keep { places } else { 0 }
}

// The claims are written in terms of these definitions, which are never compiled.

spec fn Draft.value_at(self, left: Row<V>, right: Row<V>, key: Int) -> V? {
  if row.has(@kept, row.place_of(key)) { return left.value_at(key) }
  if row.has(@taken, row.place_of(key)) { right.value_at(key) } else { row.value_in(@cells, key) }
}

spec fn Draft.is_blank(self, at: row.Place) -> Bool {
  not row.has(@kept, at)
    and not row.has(@taken, at)
    and not row.has(@made, at)
    and @cells[at] is none
}

spec fn Draft.is_blank_at(self, places: Places) -> Bool {
  every at in 0..row.width {
    if row.has(places, at) { @is_blank(at) }
  }
}

// Whether it differs from `was` only at these places, and has at most one entry for each of them.
spec fn Draft.has_asked(self, was: Draft<V>, left: Row<V>, places: Places) -> Bool {
  every at in 0..row.width {
    if not row.has(places, at) {
      row.has(@kept, at) == row.has(was.kept, at)
        and row.has(@taken, at) == row.has(was.taken, at)
        and row.has(@made, at) == row.has(was.made, at)
        and identical(@cells[at], was.cells[at])
    } else if was.is_blank(at) {
      row.has(@made, at) == (@cells[at] is not none)
        and not (row.has(@kept, at) and row.has(@taken, at))
        and if @cells[at] is some(new) {
          not row.has(@kept, at) and not row.has(@taken, at) and left.cells[at]?.key() == new.key()
        }
    }
  }
}

// Whether it has what `both` chose at each of these places.
spec fn Draft.has_answers<V: Owned, E>(
  self,
  left: Row<V>,
  right: Row<V>,
  places: Places,
  both: fn(Int, V, V) -> Choice<V> fails E,
) -> Bool {
  every at in 0..row.width {
    if row.has(places, at)
        and left.cells[at] is some(a)
        and right.cells[at] is some(b)
        and both(a.key(), a.value(), b.value()) returns choice {
      merged = if row.has(@kept, at) {
        some(a.value())
      } else if row.has(@taken, at) {
        some(b.value())
      } else {
        @cells[at]?.value()
      }

      identical(merged, choice.applied_to(a.value(), b.value()))
    }
  }
}
