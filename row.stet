// The entries for a run of consecutive keys, side by side. Copying a row costs less than copying
// the levels of branches that it stands for, and its entries can be fetched from memory all at
// once.
part proofs/row

import ./cell { Cell, Entry }
import ./fault
import ./outcome { Outcome }

pub const width = 16

// A key's place in its row.
pub type Place = Int where 0 <= it < width

// A set of places, with a bit for each.
pub type Places = u16

pub type Cells<V: Owned> = [Cell<V>?; width]

// A row has at least one entry. `filled` is the places that have one, and `size` counts those.
pub type Row<V: Owned> {
  pub readonly filled: Places,
  pub readonly size: u8,
  pub readonly cells: Cells<V>,
}

pub fn place_of(key: Int) -> Place { key & (width - 1) }

pub fn just(place: Place) -> Places {
  claim every other in 0..width { has(result, other) == (other == place) }

  Places(1) << place
}

// Goes through a set of places in ascending order.
pub data Ascending { rest: Places }

pub Ascending is Iterator {
  inline fn next(edit self) -> Place? {
    claim if result is some(place) {
      has(old @rest, place) and every other in 0..width {
        has(@rest, other) == (has(old @rest, other) and other != place)
      }
    } else {
      old @rest == 0
    }

    claim if result is some(place) {
      every other in 0..place { not has(old @rest, other) }
    }

    claim if result is not none { @rest.count_ones() == (old @rest).count_ones() - 1 } by bits

    if @rest == 0 { return none }
    place = @rest.trailing_zeros()
    @rest &= @rest - 1
    place
  }
}

pub fn ascending(places: Places) -> Ascending { Ascending { rest: places } }

// `filled` has to be the places of `cells` that aren't none.
pub inline fn of<V: Owned>(filled: Places, take cells: Cells<V>) -> Frozen<Row<V>> {
  claim result.filled == filled and identical(result.cells, cells)
  claim result.size == filled.count_ones()
  claim if marks(filled, cells) { result.size == result.entries().size }

  // Each entry has a bit in `filled`.
  proof if marks(filled, cells) { places_count_entries(filled, cells, width) }
  Frozen.of(Row { filled, size: u8(filled.count_ones()), cells })
}

pub fn of_one<V: Owned>(take cell: Cell<V>) -> Frozen<Row<V>> {
  claim result.is_valid(start_of(cell.key()))
  claim every key: Int { identical(result.value_at(key), cell.value_at(key)) }

  place = place_of(cell.key())
  var cells: Cells<V> = [none; width]
  cells[place] = cell
  of(just(place), cells)
}

// The row for these entries, if there are any. They have to belong to the same one.
pub fn of_cells<V: Owned>(given: [Cell<V>]) -> Frozen<Row<V>>? {
  claim (result is none) == given.is_empty()
  claim every low: Int {
    if result is some(row) and is_start(low) and cell.are_between(given, low, low + width - 1) {
      row.is_valid(low)
        and every key: Int { identical(row.value_at(key), cell.value_in(given, key)) }
    }
  }

  if given.is_empty() { return none }
  var filled: Places = 0, cells: Cells<V> = [none; width]
  for done, entry in given {
    invariant marks(filled, cells) and (done == 0 or filled != 0)
    invariant every low: Int {
      if is_start(low) and cell.are_between(given, low, low + width - 1) {
        are_in_place(cells, low) and every key: Int {
          identical(value_in(cells, key), cell.value_in(given[..done], key))
        }
      }
    }

    place = place_of(entry.key())
    filled |= just(place)
    cells[place] = entry
  }

  of(filled, cells)
}

pub inline fn Row.cell(self, place: Place) -> read Cell<V> {
  @cells[place] else fault.broken("a place that's filled has an entry")
}

pub fn Row.first(self) -> read Cell<V> {
  claim if marks(@filled, @cells) { identical(@entries().first(), some(result.entry())) }

  proof if marks(@filled, @cells) and @filled != 0 { first_entry(@cells, @filled.trailing_zeros()) }
  @cell(Place.of(@filled.trailing_zeros()) else fault.broken("a row has an entry"))
}

pub fn Row.last(self) -> read Cell<V> {
  claim if marks(@filled, @cells) { identical(@entries().last(), some(result.entry())) }

  proof if marks(@filled, @cells) and @filled != 0 {
    last_entry(@cells, u64(@filled).bit_width() - 1)
  }

  @cell(Place.of(u64(@filled).bit_width() - 1) else fault.broken("a row has an entry"))
}

pub fn Row.with_cell(self, take cell: Cell<V>) -> Frozen<Row<V>> {
  spec low = start_of((old cell).key())
  claim if @is_valid(low) {
    result.is_valid(low) and every key: Int {
      identical(result.value_at(key), cell.value_at(key) else @value_at(key))
    }
  }

  place = place_of(cell.key())
  var cells = copy @cells
  cells[place] = cell
  of(@filled | just(place), cells)
}

// Puts its entries for these places in `cells`.
pub inline fn Row.copy_to(self, edit cells: Cells<V>, places: Places) {
  claim every at in 0..width {
    identical(cells[at], if has(places, at) { @cells[at] } else { (old cells)[at] })
  }

  for place in ascending(places) {
    invariant is_subset(_rest.rest, places) and every at in 0..width {
      is_done = has(places, at) and not has(_rest.rest, at)
      identical(cells[at], if is_done { @cells[at] } else { (old cells)[at] })
    }

    cells[place] = @cells[place]
  }
}

// Keeps the entries at these places, and drops the rest.
pub fn Row.only(self, places: Places) -> Outcome<Row<V>> {
  claim every low: Int {
    if @is_valid(low) { stays_valid(result, low) }
  }

  claim if marks(@filled, @cells) {
    every key: Int {
      identical(
        value_after(result, @value_at(key), key),
        if has(places, place_of(key)) { @value_at(key) } else { none },
      )
    }
  }

  kept = @filled & places
  if kept == @filled { return :unchanged }
  if kept == 0 { return :emptied }
  var cells: Cells<V> = [none; width]
  @copy_to(edit cells, kept)
  :replaced(of(kept, cells))
}

pub fn Row.filter<V: Owned, E>(self, keep: fn(Int, V) -> Bool fails E) -> Outcome<Row<V>> fails E {
  claim every low: Int {
    if succeeds and @is_valid(low) {
      stays_valid(result, low) and every key: Int {
        if @value_at(key) is none { value_after(result, none, key) is none }
      }
    }
  }

  claim every low: Int {
    if succeeds and @is_valid(low) {
      every key: Int {
        cell.is_filtered(key, @value_at(key), value_after(result, @value_at(key), key), keep)
      }
    }
  }

  claim if marks(@filled, @cells) { fault.broken never called } except [keep]

  var kept: Places = 0
  for place in ascending(@filled) {
    invariant is_subset(_rest.rest, @filled)
    invariant every at in 0..width {
      if has(_rest.rest, at) {
        has(@filled, at) and not has(kept, at)
      } else if has(@filled, at) and @cells[at] is some(done) {
        if keep(done.key(), done.value()) returns is_kept { has(kept, at) == is_kept }
      }
    }

    entry = @cell(place).entry()
    kept |= Places(keep(entry.key, entry.value)) << place
  }

  @only(kept)
}

pub fn Row.map_values<V: Owned, R: Owned, E>(self, f: fn(Int, V) -> R fails E) -> Frozen<Row<R>>
    fails E {
  claim every low: Int {
    if succeeds and @is_valid(low) {
      result.is_valid(low)
        and result.filled == @filled
        and every key: Int { (result.value_at(key) is none) == (@value_at(key) is none) }
    }
  }

  claim every low: Int {
    if succeeds and @is_valid(low) {
      every key: Int { cell.is_mapped(key, @value_at(key), result.value_at(key), f) }
    }
  }

  claim if marks(@filled, @cells) { fault.broken never called } except [f]

  var cells: Cells<R> = [none; width]
  for place in ascending(@filled) {
    invariant every at in 0..width {
      if has(_rest.rest, at) { has(@filled, at) }
    }

    invariant every at in 0..width {
      if has(@filled, at) and not has(_rest.rest, at) {
        @cells[at] is some(before) and cells[at] is some(after) and after.key() == before.key()
      } else {
        cells[at] is none
      }
    }

    invariant every at in 0..width {
      if @cells[at] is some(before) and cells[at] is some(after) {
        if f(before.key(), before.value()) returns mapped { identical(after.value(), mapped) }
      }
    }

    entry = @cell(place).entry()
    cells[place] = Cell.new(entry.key, f(entry.key, entry.value))
  }

  of(@filled, cells)
}

// The claims are written in terms of these definitions, which are never compiled.

// The row is for the keys from `low` on, and its mask and size agree with its entries.
pub spec fn Row.is_valid(self, low: Int) -> Bool {
  is_start(low)
    and @filled != 0
    and marks(@filled, @cells)
    and are_in_place(@cells, low)
    and @size == @filled.count_ones()
    and @size == @entries().size
}

pub spec fn are_in_place<V: Owned>(cells: Cells<V>, low: Int) -> Bool {
  every place in 0..width {
    if cells[place] is some(cell) { cell.key() == low + place }
  }
}

pub spec fn is_start(key: Int) -> Bool { key % width == 0 }

// The first key of the row that has this one.
pub spec fn start_of(key: Int) -> Int { key - place_of(key) }

pub spec fn has(places: Places, place: Int) -> Bool {
  0 <= place < width and (places >> place) & 1 == 1
}

pub spec fn is_subset(part: Places, whole: Places) -> Bool {
  every place in 0..width {
    if has(part, place) { has(whole, place) }
  }
}

pub spec fn is_absent_or_valid<V: Owned>(row: Frozen<Row<V>>?, low: Int) -> Bool {
  if row is some(present) { present.is_valid(low) }
}

pub spec fn is_absent_or_marked<V: Owned>(row: Frozen<Row<V>>?) -> Bool {
  if row is some(present) { marks(present.filled, present.cells) }
}

// Whether these are just the places that have an entry.
pub spec fn marks<V: Owned>(filled: Places, cells: Cells<V>) -> Bool {
  every place in 0..width { has(filled, place) == (cells[place] is not none) }
}

pub spec fn Row.value_at(self, key: Int) -> V? { value_in(@cells, key) }

pub spec fn value_of<V: Owned>(row: Frozen<Row<V>>?, key: Int) -> V? { (try row).value_at(key) }

pub spec fn value_in<V: Owned>(cells: Cells<V>, key: Int) -> V? {
  (try cells[place_of(key)]).value_at(key)
}

// The key's value after an edit that had this outcome, given its value before.
pub spec fn value_after<V: Owned>(outcome: Outcome<Row<V>>, before: V?, key: Int) -> V? {
  match outcome {
    :unchanged => before
    :emptied => none
    :replaced(row) => row.value_at(key)
  }
}

pub spec fn stays_valid<V: Owned>(outcome: Outcome<Row<V>>, low: Int) -> Bool {
  if outcome is :replaced(row) { row.is_valid(low) }
}

pub spec fn Row.entries(self) -> [Entry<V>] { entries_in(@cells) }

pub spec fn entries_in<V: Owned>(cells: [Cell<V>?]) -> [Entry<V>] {
  cells.filter_map(slot => slot.map(cell => cell.entry()))
}
