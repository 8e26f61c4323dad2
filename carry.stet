// Carries the changes from a base map to an edited one onto a target.
import ./cell { Cell }
import ./fault
import ./row { Cells, Places, Row }
import ./span { Middle }
import ./strip { Strip }
import ./subtree { Subtree }
import ./tree { Node, Tree }

// What a key gets if the edited map and the target changed it differently. `:target` and `:edited`
// leave it as it is in that map, which may not have it.
pub type Resolution<V: Owned> = target | edited | drop | value(V)

// What a carry makes of the same part of three maps. It only builds a part that's neither map's, or
// a series of carries would leave the target with branches that are equal to the edited map's but
// not shared, and would have to compare those each time.
pub type Carried<Part: Owned> = target | edited | built(Frozen<Part>?)

pub fn tree_of<V: Owned>(
  take carried: Carried<Node<V>>,
  edited: Subtree<V>,
  target: Subtree<V>,
) -> Tree<V>? {
  match take carried {
    :target => target.to_tree()
    :edited => edited.to_tree()
    :built(part) => part
  }
}

fn row_of<V: Owned>(
  take carried: Carried<Row<V>>,
  edited: Strip<V>,
  target: Strip<V>,
) -> Frozen<Row<V>>? {
  match take carried {
    :target => target.to_row()
    :edited => edited.to_row()
    :built(part) => part
  }
}

// allow(may-not-terminate): each half has a smaller span, so this is at most 60 calls deep
pub fn carry<V: Owned + Equal, E>(
  base: Subtree<V>,
  edited: Subtree<V>,
  target: Subtree<V>,
  resolve: fn(Int, read V?, read V?, read V?) -> Resolution<V> fails E,
) -> Carried<Node<V>> fails E {
  decreases base.node_count() + edited.node_count() + target.node_count()
  spec are_valid = base.is_valid() and edited.is_valid() and target.is_valid()
  claim if succeeds and are_valid { has_only_their_keys(result, edited, target) }
  claim if succeeds and are_valid {
    every key: Int {
      (now, ours) = (edited.value_at(key), target.value_at(key))
      is_carried(key, base.value_at(key), now, ours, value_in_tree(result, now, ours, key), resolve)
    }
  }

  claim if are_valid { fault.broken never called } except [resolve]

  // The first test has to come before the second, so that the target is reused if nothing changed.
  if base.is_equal(edited) { return :target }
  if target.is_equal(base) { return :edited }
  if target.is_equal(edited) { return :target }

  middle = span.around(subtree.middle_of(base, edited), subtree.middle_of(base, target))
  proof tree.only_branches_span_blocks(subtree.middle_of(base, edited), middle)
  prove if are_valid {
    base.can_be_cut(middle) and edited.can_be_cut(middle) and target.can_be_cut(middle)
  }

  if subtree.is_in_a_block(middle) { return carry_block(middle, base, edited, target, resolve) }

  (was, now, ours) = (base.halves(middle), edited.halves(middle), target.halves(middle))

  // The cut is above the blocks, and leaves valid halves.
  prove if are_valid {
    tree.spans_blocks(middle)
      and was.0.is_valid()
      and now.0.is_valid()
      and ours.0.is_valid()
      and was.1.is_valid()
      and now.1.is_valid()
      and ours.1.is_valid()
  }

  lower = carry(was.0, now.0, ours.0, resolve)
  upper = carry(was.1, now.1, ours.1, resolve)
  proof if are_valid {
    stays_in(lower, now.0, ours.0, span.low(middle), middle - 1)
    stays_in(upper, now.1, ours.1, middle, span.high(middle))
  }

  match source_of(lower, upper, () => ours.0.is_equal(now.0), () => ours.1.is_equal(now.1)) {
    :target => :target
    :edited => :edited
    :neither =>
      :built(tree.of_halves(middle, tree_of(lower, now.0, ours.0), tree_of(upper, now.1, ours.1)))
  }
}

// The map whose own branch or block can be reused whole.
type Source = target | edited | neither

// A half that's the target's can count as the edited map's, if the two are equal there. That's only
// tested when it would settle the whole.
inline fn source_of<Part: Owned>(
  lower: Carried<Part>,
  upper: Carried<Part>,
  is_lower_equal: fn() -> Bool,
  is_upper_equal: fn() -> Bool,
) -> Source {
  match (lower, upper) {
    (:target, :target) => :target
    (:edited, :edited) => :edited
    (:target, :edited) if is_lower_equal() => :edited
    (:edited, :target) if is_upper_equal() => :edited
    else => :neither
  }
}

fn carry_block<V: Owned + Equal, E>(
  middle: Middle,
  base: Subtree<V>,
  edited: Subtree<V>,
  target: Subtree<V>,
  resolve: fn(Int, read V?, read V?, read V?) -> Resolution<V> fails E,
) -> Carried<Node<V>> fails E {
  spec are_valid = tree.is_block(middle)
    and base.can_be_cut(middle)
    and edited.can_be_cut(middle)
    and target.can_be_cut(middle)
  claim if succeeds and are_valid { has_only_their_keys(result, edited, target) }
  claim if succeeds and are_valid {
    every key: Int {
      (now, ours) = (edited.value_at(key), target.value_at(key))
      is_carried(key, base.value_at(key), now, ours, value_in_tree(result, now, ours, key), resolve)
    }
  }

  claim if are_valid { fault.broken never called } except [resolve]

  (was, now, ours) = (base.strips(), edited.strips(), target.strips())
  lower = carry_strip(middle - row.width, was.0, now.0, ours.0, resolve)
  upper = carry_strip(middle, was.1, now.1, ours.1, resolve)
  spec parts = (lower, upper)

  // Each key is carried by its own row.
  prove if are_valid {
    every key: Int {
      (a, b, c) = (base.value_at(key), edited.value_at(key), target.value_at(key))
      part = if key < middle { parts.0 } else { parts.1 }
      is_carried(key, a, b, c, value_in_row(part, b, c, key), resolve)
    }
  }

  match source_of(lower, upper, () => ours.0.is_equal(now.0), () => ours.1.is_equal(now.1)) {
    :target => :target
    :edited => :edited
    :neither =>
      :built(tree.of_rows(middle, row_of(lower, now.0, ours.0), row_of(upper, now.1, ours.1)))
  }
}

// The strips are for the keys from `low` on.
fn carry_strip<V: Owned + Equal, E>(
  low: Int,
  base: Strip<V>,
  edited: Strip<V>,
  target: Strip<V>,
  resolve: fn(Int, read V?, read V?, read V?) -> Resolution<V> fails E,
) -> Carried<Row<V>> fails E {
  spec are_valid = base.is_valid(low) and edited.is_valid(low) and target.is_valid(low)
  claim if succeeds and are_valid and result is :built(some(built)) {
    built.is_valid(low) and every key: Int {
      if edited.value_at(key) is none and target.value_at(key) is none {
        built.value_at(key) is none
      }
    }
  }

  claim if succeeds and are_valid {
    every key: Int {
      (now, ours) = (edited.value_at(key), target.value_at(key))
      is_carried(key, base.value_at(key), now, ours, value_in_row(result, now, ours, key), resolve)
    }
  }

  claim if are_valid { fault.broken never called } except [resolve]

  if base.is_equal(edited) { return :target }
  if target.is_equal(base) { return :edited }
  if target.is_equal(edited) { return :target }

  var filled: Places = 0, cells: Cells<V> = [none; row.width]
  var fits_target = true, fits_edited = true
  for place in row.ascending(base.filled() | edited.filled() | target.filled()) {
    invariant row.marks(filled, cells)
    invariant every at in 0..row.width {
      if row.has(_rest.rest, at) { cells[at] is none }
    }

    invariant if are_valid {
      row.are_in_place(cells, low) and every key: Int {
        if edited.value_at(key) is none and target.value_at(key) is none {
          row.value_in(cells, key) is none
        }
      }
    }

    invariant if are_valid {
      every key: Int {
        if not row.has(_rest.rest, row.place_of(key)) {
          (a, b, c) = (base.value_at(key), edited.value_at(key), target.value_at(key))
          is_carried(key, a, b, c, row.value_in(cells, key), resolve)
            and (if fits_target { is_carried(key, a, b, c, c, resolve) })
            and (if fits_edited { is_carried(key, a, b, c, b, resolve) })
        }
      }
    }

    (was, now, ours) = (base.cell(place), edited.cell(place), target.cell(place))
    spec key_here = low + place

    // The cells that are compared are this key's.
    prove if are_valid {
      is_entry(was, key_here, base.value_at(key_here))
        and is_entry(now, key_here, edited.value_at(key_here))
        and is_entry(ours, key_here, target.value_at(key_here))
    }

    match take decide(low + place, was, now, ours, resolve) {
      :target => {
        cells[place] = ours
        fits_edited = fits_edited and ours == now
      }
      :edited => {
        cells[place] = now
        fits_target = false
      }
      :drop => {
        fits_target = fits_target and ours is none
        fits_edited = fits_edited and now is none
      }
      :value(value) => {
        cells[place] = Cell.new(low + place, value)
        (fits_target, fits_edited) = (false, false)
      }
    }

    if cells[place] is not none { filled |= row.just(place) }

    // That settles this key, and no other has changed.
    prove if are_valid {
      (a, b, c) = (base.value_at(key_here), edited.value_at(key_here), target.value_at(key_here))
      is_carried(key_here, a, b, c, row.value_in(cells, key_here), resolve)
        and (if fits_target { is_carried(key_here, a, b, c, c, resolve) })
        and (if fits_edited { is_carried(key_here, a, b, c, b, resolve) })
    }
  }

  if fits_target { return :target }
  if fits_edited { return :edited }
  :built(if filled == 0 { none } else { row.of(filled, cells) })
}

// The rules for one key, of which the first that fits decides.
fn decide<V: Owned + Equal, E>(
  key: Int,
  base: read Cell<V>?,
  edited: read Cell<V>?,
  target: read Cell<V>?,
  resolve: fn(Int, read V?, read V?, read V?) -> Resolution<V> fails E,
) -> Resolution<V> fails E {
  if base == edited { return :target }
  if target == base { return :edited }
  if target == edited { return :target }
  resolve(key, base?.value(), edited?.value(), target?.value())
}

// The claims are written in terms of these definitions, which are never compiled.

// Whether `carried` is what the rules give a key that has these values.
pub spec fn is_carried<V: Owned, E>(
  key: Int,
  base: V?,
  edited: V?,
  target: V?,
  carried: V?,
  resolve: fn(Int, read V?, read V?, read V?) -> Resolution<V> fails E,
) -> Bool {
  if base != edited and target != base and target != edited {
    return if resolve(key, base, edited, target) returns resolution {
      identical(carried, resolution.applied_to(edited, target))
    }
  }

  // Each `==` is one that the rules make, since a value's own may not be symmetric or transitive.
  (identical(carried, target) and (base == edited or target == edited))
    or (identical(carried, edited) and (target == base or target == edited))
}

// Whether the slot has just this key's entry, or is empty if the key has no value.
spec fn is_entry<V: Owned>(slot: read Cell<V>?, key: Int, value: V?) -> Bool {
  cell = slot else return value is none
  cell.key() == key and identical(value, some(cell.value()))
}

pub spec fn Resolution.applied_to(self, edited: V?, target: V?) -> V? {
  match self {
    :target => target
    :edited => edited
    :drop => none
    :value(value) => value
  }
}

// A key's value in what was carried, given its value in each of the two maps.
pub spec fn value_in_tree<V: Owned>(
  carried: Carried<Node<V>>,
  edited: V?,
  target: V?,
  key: Int,
) -> V? {
  match carried {
    :target => target
    :edited => edited
    :built(part) => tree.value_of(part, key)
  }
}

spec fn value_in_row<V: Owned>(carried: Carried<Row<V>>, edited: V?, target: V?, key: Int) -> V? {
  match carried {
    :target => target
    :edited => edited
    :built(part) => row.value_of(part, key)
  }
}

// Whether any new tree is valid, and has no key that both of these lack.
pub spec fn has_only_their_keys<V: Owned>(
  carried: Carried<Node<V>>,
  edited: Subtree<V>,
  target: Subtree<V>,
) -> Bool {
  if carried is :built(some(built)) {
    built.is_valid() and every key: Int {
      if edited.value_at(key) is none and target.value_at(key) is none {
        built.value_at(key) is none
      }
    }
  }
}

pub proof fn stays_in<V: Owned>(
  carried: Carried<Node<V>>,
  edited: Subtree<V>,
  target: Subtree<V>,
  from: Int,
  to: Int,
) {
  require edited.is_in(from, to),
    target.is_in(from, to),
    has_only_their_keys(carried, edited, target)
  claim if carried is :built(some(built)) { built.is_in(from, to) }
}
