// A map's trees, and the walks that go through all of them.
import ./tree { Tree }
import ./zone

// There's a tree for each zone that has a key.
pub type Roots<V: Owned> = [Tree<V>?; zone.count]

// The claims are written in terms of these definitions, which are never compiled.

// Each tree is well formed, and has only the keys of its own zone.
pub spec fn are_valid<V: Owned>(roots: Roots<V>) -> Bool {
  every at in 0..zone.count {
    if roots[at] is some(root) {
      root.is_valid() and zone.of(root.least()) == at and zone.of(root.greatest()) == at
    }
  }
}

pub spec fn value_in<V: Owned>(roots: Roots<V>, key: Int) -> V? {
  tree.value_of(roots[zone.of(key)], key)
}

// A tree that has only one zone's keys starts and ends in that zone.
pub proof fn keys_decide_zone<V: Owned>(slot: Tree<V>?, at: zone.Zone) {
  require if slot is some(root) { root.is_valid() }
  require every key: Int {
    if tree.value_of(slot, key) is not none { zone.of(key) == at }
  }

  claim if slot is some(root) {
    zone.of(root.least()) == at and zone.of(root.greatest()) == at
  }

  if slot is some(root) { tree.has_its_ends(root) }  // Its ends are two of its keys.
}
