pub data Entry<V: Owned> { key: Int, value: V }

// An entry that versions share, since a value may be large, or impossible to copy.
//
// It's in an array of one because `==` compares an array of plain numbers in line, with no jumps,
// where it would make a call for a record. A merge compares whole rows of these.
pub type Cell<V: Owned> { shared: Frozen<[Entry<V>; 1]> }

Cell is Equal

pub fn Cell.new(key: Int, take value: V) -> Cell<V> {
  Cell { shared: Frozen.of([Entry { key, value }]) }
}

pub fn Cell.entry(self) -> read Entry<V> { @shared[0] }
pub fn Cell.key(self) -> Int { @entry().key }
pub fn Cell.value(self) -> read V { @entry().value }
