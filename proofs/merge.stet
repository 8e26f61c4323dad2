// Lemmas about merges.
part of merge

pub proof fn ends_after_merging<V: Owned>(left: Tree<V>, right: Tree<V>, outcome: Edit<V>) {
  require left.is_valid(), right.is_valid(), has_only_their_keys(outcome, left, right)
  claim tree.stays_between(
    outcome,
    min(left.least(), right.least()),
    max(left.greatest(), right.greatest()),
  )

  if outcome is :replaced(merged) { tree.has_its_ends(merged) }
}

// The same as `are_merged`, for rows.
spec fn are_rows_merged<V: Owned, E>(
  left: Frozen<Row<V>>?,
  right: Frozen<Row<V>>?,
  merged: Merged<Row<V>>,
  sides: Sides,
  finds_equal: Bool,
  both: fn(Int, V, V) -> Choice<V> fails E,
) -> Bool {
  every key: Int {
    (a, b) = (row.value_of(left, key), row.value_of(right, key))
    is_merged(key, a, b, row.value_after(merged.outcome(right), a, key), sides, finds_equal, both)
      and if merged is :either { is_merged(key, a, b, b, sides, finds_equal, both) }
  }
}

spec fn Draft.value_at(self, left: Row<V>, right: Row<V>, key: Int) -> V? {
  if row.has(@kept, row.place_of(key)) { return left.value_at(key) }
  if row.has(@taken, row.place_of(key)) { right.value_at(key) } else { row.value_in(@cells, key) }
}

spec fn Draft.is_blank(self, at: row.Place) -> Bool {
  not row.has(@kept, at)
    and not row.has(@taken, at)
    and not row.has(@made, at)
    and @cells[at] is none
}

spec fn Draft.is_blank_at(self, places: Places) -> Bool {
  every at in 0..row.width {
    if row.has(places, at) { @is_blank(at) }
  }
}

// Whether it differs from `was` only at these places, and has at most one entry for each of them.
spec fn Draft.has_asked(self, was: Draft<V>, left: Row<V>, places: Places) -> Bool {
  every at in 0..row.width {
    if not row.has(places, at) {
      row.has(@kept, at) == row.has(was.kept, at)
        and row.has(@taken, at) == row.has(was.taken, at)
        and row.has(@made, at) == row.has(was.made, at)
        and identical(@cells[at], was.cells[at])
    } else if was.is_blank(at) {
      row.has(@made, at) == (@cells[at] is not none)
        and not (row.has(@kept, at) and row.has(@taken, at))
        and if @cells[at] is some(new) {
          not row.has(@kept, at) and not row.has(@taken, at) and left.cells[at]?.key() == new.key()
        }
    }
  }
}

// Whether it has what `both` chose at each of these places.
spec fn Draft.has_answers<V: Owned, E>(
  self,
  left: Row<V>,
  right: Row<V>,
  places: Places,
  both: fn(Int, V, V) -> Choice<V> fails E,
) -> Bool {
  every at in 0..row.width {
    if row.has(places, at)
        and left.cells[at] is some(a)
        and right.cells[at] is some(b)
        and both(a.key(), a.value(), b.value()) returns choice {
      merged = if row.has(@kept, at) {
        some(a.value())
      } else if row.has(@taken, at) {
        some(b.value())
      } else {
        @cells[at]?.value()
      }

      identical(merged, choice.applied_to(a.value(), b.value()))
    }
  }
}
