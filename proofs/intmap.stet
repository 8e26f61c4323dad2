// Lemmas about whole maps. Importers can use the two that are public.
part of intmap

// Iteration gives just the entries that `get` finds, once each, in ascending order of key.
pub proof fn entries_match_lookups<V: Owned>(map: IntMap<V>) {
  spec entries = map.entries()
  claim every j in 0..entries.size {
    every i in 0..j { entries[i].key < entries[j].key }
  }

  claim every entry in entries { identical(map.get(entry.key), some(entry.value)) }
  claim every key: Int {
    if map.has(key) {
      any entry in entries { entry.key == key }
    }
  }

  zone_matches_lookups(map, 0)
  zone_matches_lookups(map, 1)
  zone_matches_lookups(map, 2)
  zone_matches_lookups(map, 3)
}

proof fn zone_matches_lookups<V: Owned>(map: IntMap<V>, at: zone.Zone) {
  spec entries = tree.entries_of(map.roots[at])
  claim cell.ascend(entries)
  claim every entry in entries {
    zone.of(entry.key) == at and identical(value_in(map.roots, entry.key), some(entry.value))
  }

  claim every key: Int {
    if zone.of(key) == at and value_in(map.roots, key) is not none {
      any entry in entries { entry.key == key }
    }
  }

  if map.roots[at] is some(root) {
    tree.entries_ascend(root)
    tree.entries_are_found(root)
    prove every key: Int {
      if root.value_at(key) is not none {
        any entry in entries { entry.key == key }
      }
    } by {
      tree.entries_are_complete(root, key)
    }
  }
}

// Maps with the same keys have the same shape, however they were made.
pub proof fn keys_decide_shape<V: Owned, W: Owned>(a: IntMap<V>, b: IntMap<W>) {
  require every key: Int { a.has(key) == b.has(key) }
  claim every at in 0..zone.count {
    match (a.roots[at], b.roots[at]) {
      (some(x), some(y)) => tree.have_same_shape(x, y)
      (x, y) => x is none and y is none
    }
  } by {
    prove every key: Int {
      (tree.value_of(a.roots[at], key) is none) == (tree.value_of(b.roots[at], key) is none)
    }

    if b.roots[at] is some(y) { prove tree.value_of(b.roots[at], y.least()) is not none }
    if a.roots[at] is some(x) and b.roots[at] is some(y) { tree.keys_decide_shape(x, y) }
  }
}
