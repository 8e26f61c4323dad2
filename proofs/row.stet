// Lemmas about rows, and about sets of places.
part of row

proof fn first_entry<V: Owned>(cells: [Cell<V>?], place: Int) {
  require 0 <= place < cells.size, every at in 0..place { cells[at] is none }
  claim if cells[place] is some(cell) { identical(entries_in(cells).first(), some(cell.entry())) }

  // Each later place adds its entry at the end, so the first one stays first.
  prove every end in place + 1..=cells.size {
    if cells[place] is some(cell) {
      identical(entries_in(cells[..end]).first(), some(cell.entry()))
    }
  }
}

proof fn last_entry<V: Owned>(cells: [Cell<V>?], place: Int) {
  require 0 <= place < cells.size, every at in place + 1..cells.size { cells[at] is none }
  claim if cells[place] is some(cell) { identical(entries_in(cells).last(), some(cell.entry())) }
}

// The cells before `end` have an entry for each of their places that's filled.
proof fn places_count_entries<V: Owned>(filled: Places, cells: Cells<V>, end: Int) {
  require marks(filled, cells), 0 <= end <= width
  claim entries_in(cells[..end]).size == count_before(filled, end)

  if end > 0 { places_count_entries(filled, cells, end - 1) }
}

spec fn count_before(places: Places, end: Int) -> Int {
  claim if end == width { result == places.count_ones() }

  if end <= 0 { 0 } else { count_before(places, end - 1) + Int(has(places, end - 1)) }
}

// A valid row's entries are just those that its lookups find, in ascending order of key.
pub proof fn entries_match_lookups<V: Owned>(row: Row<V>, low: Int) {
  require row.is_valid(low)
  claim row.entries().size >= 1
  claim every entry in row.entries() {
    low <= entry.key < low + width and identical(row.value_at(entry.key), some(entry.value))
  }

  claim every key: Int {
    if row.value_at(key) is not none {
      any entry in row.entries() { entry.key == key }
    }
  }

  claim cell.ascend(row.entries())

  prove every end in 0..=width {
    cell.ascend(entries_in(row.cells[..end]))
      and every entry in entries_in(row.cells[..end]) { entry.key < low + end }
  }
}

pub proof fn starts_with_its_first<V: Owned>(cells: [Cell<V>?]) {
  require cells.size > 0
  claim identical(
    entries_in(cells),
    if cells[0] is some(cell) {
      [cell.entry()] + entries_in(cells[1..])
    } else {
      entries_in(cells[1..])
    },
  )

  if cells.size > 1 { starts_with_its_first(cells[..cells.size - 1]) }
}

pub proof fn places_decide_set(a: Places, b: Places) {
  require every place in 0..width { has(a, place) == has(b, place) }
  claim a == b by bits
}
