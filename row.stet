// The entries for a run of consecutive keys, side by side. Copying a row costs less than copying
// the levels of branches that it stands for, and its entries can be fetched from memory all at
// once.
import ./cell { Cell, Entry }
import ./outcome { Outcome }

pub const width = 16

// A key's place in its row.
pub type Place = Int where 0 <= it < width

// A set of places, with a bit for each.
pub type Places = u16

pub type Cells<V: Owned> = [Cell<V>?; width]

// A row has at least one entry. `filled` is the places that have one, and `size` counts those.
pub type Row<V: Owned> {
  pub readonly filled: Places,
  pub readonly size: u8,
  pub readonly cells: Cells<V>,
}

pub fn place_of(key: Int) -> Place { key & (width - 1) }

pub fn just(place: Place) -> Places { Places(1) << place }

// Goes through a set of places in ascending order.
pub data Ascending { rest: Places }

pub Ascending is Iterator {
  inline fn next(edit self) -> Place? {
    if @rest == 0 { return none }
    place = @rest.trailing_zeros()
    @rest &= @rest - 1
    place
  }
}

pub fn ascending(places: Places) -> Ascending { Ascending { rest: places } }

// `filled` has to be the places of `cells` that aren't none.
pub inline fn of<V: Owned>(filled: Places, take cells: Cells<V>) -> Frozen<Row<V>> {
  Frozen.of(Row { filled, size: u8(filled.count_ones()), cells })
}

pub fn of_one<V: Owned>(take cell: Cell<V>) -> Frozen<Row<V>> {
  place = place_of(cell.key())
  var cells: Cells<V> = [none; width]
  cells[place] = cell
  of(just(place), cells)
}

// The row for these entries, if there are any. They have to belong to the same one.
pub fn of_cells<V: Owned>(given: [Cell<V>]) -> Frozen<Row<V>>? {
  if given.is_empty() { return none }
  var filled: Places = 0, cells: Cells<V> = [none; width]
  for cell in given {
    place = place_of(cell.key())
    filled |= just(place)
    cells[place] = cell
  }

  of(filled, cells)
}

pub inline fn Row.cell(self, place: Place) -> read Cell<V> {
  @cells[place] else panic("a place that's filled has an entry")
}

pub fn Row.first(self) -> read Cell<V> { @cell(@filled.trailing_zeros()) }

pub fn Row.last(self) -> read Cell<V> { @cell(u64(@filled).bit_width() - 1) }

pub fn Row.with_cell(self, take cell: Cell<V>) -> Frozen<Row<V>> {
  place = place_of(cell.key())
  var cells = copy @cells
  cells[place] = cell
  of(@filled | just(place), cells)
}

// Keeps the entries at these places, and drops the rest.
pub fn Row.only(self, places: Places) -> Outcome<Row<V>> {
  kept = @filled & places
  if kept == @filled { return :unchanged }
  if kept == 0 { return :emptied }
  var cells: Cells<V> = [none; width]
  for place in ascending(kept) { cells[place] = @cells[place] }
  :replaced(of(kept, cells))
}

pub fn Row.filter<V: Owned, E>(self, keep: fn(Int, V) -> Bool fails E) -> Outcome<Row<V>> fails E {
  var kept: Places = 0
  for place in ascending(@filled) {
    entry = @cell(place).entry()
    kept |= Places(keep(entry.key, entry.value)) << place
  }

  @only(kept)
}

pub fn Row.map_values<V: Owned, R: Owned, E>(self, f: fn(Int, V) -> R fails E) -> Frozen<Row<R>>
    fails E {
  var cells: Cells<R> = [none; width]
  for place in ascending(@filled) {
    entry = @cell(place).entry()
    cells[place] = Cell.new(entry.key, f(entry.key, entry.value))
  }

  of(@filled, cells)
}

// The claims are written in terms of these definitions, which are never compiled.

// The row is for the keys from `low` on, and its mask and size agree with its entries.
pub spec fn Row.is_valid(self, low: Int) -> Bool {
  @filled != 0 and @size == @entries().size and every place in 0..width {
    if @cells[place] is some(cell) {
      cell.key() == low + place and (@filled >> place) & 1 == 1
    } else {
      (@filled >> place) & 1 == 0
    }
  }
}

pub spec fn Row.entries(self) -> [Entry<V>] { entries_in(@cells) }

pub spec fn entries_in<V: Owned>(cells: [Cell<V>?]) -> [Entry<V>] {
  cells.filter_map(slot => slot.map(cell => cell.entry()))
}
