// Lemmas about rows, and about sets of places.
part of row

// The number of places in the set that are below `end`.
spec fn count_below(places: Places, end: Int) -> Int {
  if end <= 0 { 0 } else { count_below(places, end - 1) + Int(has(places, end - 1)) }
}

proof fn counts_ones(places: Places) {
  claim count_below(places, width) == places.count_ones()

  unfold count_below(places, width) 17
}

proof fn size_is_count<V: Owned>(filled: Places, cells: Cells<V>) {
  require marks(filled, cells)
  claim entries_in(cells).size == filled.count_ones()

  prove every end in 0..=width { entries_in(cells[..end]).size == count_below(filled, end) }

  counts_ones(filled)
}

proof fn first_entry<V: Owned>(cells: [Cell<V>?], place: Int) {
  require 0 <= place < cells.size, every at in 0..place { cells[at] is none }
  claim if cells[place] is some(cell) { identical(entries_in(cells).first(), some(cell.entry())) }

  prove every end in 0..=place { entries_in(cells[..end]).size == 0 }
  prove every end in place + 1..=cells.size {
    if cells[place] is some(cell) {
      identical(entries_in(cells[..end]).first(), some(cell.entry()))
    }
  }
}

proof fn last_entry<V: Owned>(cells: [Cell<V>?], place: Int) {
  require 0 <= place < cells.size, every at in place + 1..cells.size { cells[at] is none }
  claim if cells[place] is some(cell) { identical(entries_in(cells).last(), some(cell.entry())) }
}
