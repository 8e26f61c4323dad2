pub data Entry<V: Owned> { key: Int, value: V }

// An entry that versions share, since a value may be large, or impossible to copy.
//
// It's in an array of one because `==` compares an array of plain numbers in line, with no jumps,
// where it would make a call for a record. A merge compares whole rows of these.
pub type Cell<V: Owned> { shared: Frozen<[Entry<V>; 1]> }

Cell is Equal

pub fn Cell.new(key: Int, take value: V) -> Cell<V> {
  Cell { shared: Frozen.of([Entry { key, value }]) }
}

pub fn Cell.entry(self) -> read Entry<V> { @shared[0] }
pub fn Cell.key(self) -> Int { @entry().key }
pub fn Cell.value(self) -> read V { @entry().value }

// The last entry for each key. The pairs have to be in order of key.
pub fn last_of_each<V: Owned>(take pairs: List<(Int, V)>) -> List<Cell<V>> {
  spec are_in_order = (old pairs).sorted((a, b) => a.0 < b.0)
  claim if are_in_order { are_sorted(result) }
  claim every key: Int { identical(value_in(result, key), last_value(old pairs, key)) }

  var cells = List<Cell<V>>()
  cells.reserve_exact(pairs.size)
  for done, (key, value) in take pairs {
    invariant if cells.last() is some(last) { done > 0 and last.key() == (old pairs)[done - 1].0 }
    invariant every other: Int {
      identical(value_in(cells, other), last_value((old pairs)[..done], other))
    }

    if cells.last()?.key() == key { cells.pop() }
    cells.push(Cell.new(key, value))
  }

  cells
}

// The claims are written in terms of these definitions, which are never compiled.

// The key's value, if this is its entry.
pub spec fn Cell.value_at(self, key: Int) -> V? {
  if @key() == key { @value() } else { none }
}

// The value in the key's last entry.
pub spec fn value_in<V: Owned>(cells: [Cell<V>], key: Int) -> V? {
  claim (result is not none) == any i in 0..cells.size { cells[i].key() == key }

  last = cells.last() else return none
  last.value_at(key) else value_in(cells[..cells.size - 1], key)
}

// The value in the key's last pair.
pub spec fn last_value<V: Owned>(pairs: [(Int, V)], key: Int) -> V? {
  claim if result is some(value) {
    any i in 0..pairs.size {
      pairs[i].0 == key
        and identical(pairs[i].1, value)
        and every j in i + 1..pairs.size { pairs[j].0 != key }
    }
  } else {
    every pair in pairs { pair.0 != key }
  }

  last = pairs.last() else return none
  if last.0 == key { last.1 } else { last_value(pairs[..pairs.size - 1], key) }
}

pub proof fn value_is_in_a_part<V: Owned>(cells: [Cell<V>], split: Int) {
  require 0 <= split <= cells.size
  claim every key: Int {
    identical(
      value_in(cells, key),
      value_in(cells[split..], key) else value_in(cells[..split], key),
    )
  }

  if split < cells.size { value_is_in_a_part(cells[..cells.size - 1], split) }
}

pub spec fn are_sorted<V: Owned>(cells: [Cell<V>]) -> Bool {
  every j in 0..cells.size {
    every i in 0..j { cells[i].key() < cells[j].key() }
  }
}

pub spec fn are_between<V: Owned>(cells: [Cell<V>], from: Int, to: Int) -> Bool {
  every i in 0..cells.size { from <= cells[i].key() <= to }
}

// Whether a filter that found `before` under this key should leave `after` there.
pub spec fn is_filtered<V: Owned, E>(
  key: Int,
  before: V?,
  after: V?,
  keep: fn(Int, V) -> Bool fails E,
) -> Bool {
  value = before else return after is none
  if keep(key, value) returns is_kept {
    identical(after, if is_kept { before } else { none })
  }
}

// The same, for `map_values`.
pub spec fn is_mapped<V: Owned, R: Owned, E>(
  key: Int,
  before: V?,
  after: R?,
  f: fn(Int, V) -> R fails E,
) -> Bool {
  value = before else return after is none
  after is not none and if f(key, value) returns mapped { identical(after, some(mapped)) }
}

pub spec fn ascend<V: Owned>(entries: [Entry<V>]) -> Bool {
  every j in 0..entries.size {
    every i in 0..j { entries[i].key < entries[j].key }
  }
}
