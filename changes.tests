import ./intmap { IntMap }
import ./samples { Family, every_map, keys_of, small_worlds }
import ./traps { Part, Scale, Traps, in_left, in_right }

fn described<V: Owned + Equal + Shown>(older: IntMap<V>, newer: IntMap<V>) -> List<Text> {
  older.changes_to(newer).map(change => match change.kind {
    :added(new) => "{change.key} added {new}"
    :removed(was) => "{change.key} removed {was}"
    :changed(was, new) => "{change.key} from {was} to {new}"
  })
}

test "changes come in signed order, each with its values" {
  (least, greatest) = (Int.min_value(), Int.max_value())
  older = IntMap<Int>.of_pairs([(least, 1), (-3, 30), (0, 5), (7, 70)])
  newer = IntMap<Int>.of_pairs([(-3, 31), (0, 5), (9, 90), (greatest, 2)])
  expect described(older, newer)
    == ["{least} removed 1", "-3 from 30 to 31", "7 removed 70", "9 added 90", "{greatest} added 2"]
  expect described(newer, older)
    == ["{least} added 1", "-3 from 31 to 30", "7 added 70", "9 removed 90", "{greatest} removed 2"]

  expect described(older, IntMap<Int>.of_pairs([(7, 70), (0, 5), (-3, 30), (least, 1)])) == []
  expect described(IntMap<Int>.new(), IntMap<Int>.new()) == []
}

test "two zeros are no change, and a NaN is one, even from a map to itself" {
  older = IntMap<F64>.of_pairs([(1, 0.0), (2, 0.0 / 0.0)])
  newer = IntMap<F64>.of_pairs([(1, -0.0), (2, 0.0 / 0.0)])
  expect described(older, each(newer, older)) == ["2 from NaN to NaN"]
}

test "a value of none is added or removed like any other" {
  older = IntMap<Int?>.of_pairs([(1, none), (2, none)])
  changes = older.changes_to(IntMap<Int?>.of_pairs([(2, 5), (3, none)])).list()
  expect changes.map(change => change.key) == [1, 2, 3]
  expect changes[0].kind is :removed(_) and changes[1].kind is :changed(_, _)
  expect changes[2].kind is :added(_)
}

test "after the last change, it gives none however often it's asked" {
  a = IntMap<Int>.of_pairs([(1, 10), (2, 20), (40, 30)])
  b = IntMap<Int>.of_pairs([(1, 11), (2, 21), (40, 31), (50, 5)])
  var changes = a.changes_to(b)
  for key in [1, 2, 40, 50] { expect changes.next()?.key == key }
  for _ in 0..3 { expect changes.next() is none }
}

// The same list, one key at a time.
fn plain_changes<V: Owned + Equal + Shown>(older: IntMap<V>, newer: IntMap<V>) -> List<Text> {
  keys_of([older, newer]).filter_map(key => match (older.get(key), newer.get(key)) {
    (some(was), some(new)) if was != new => some("{key} from {was} to {new}")
    (some(was), none) => some("{key} removed {was}")
    (none, some(new)) => some("{key} added {new}")
    else => none
  })
}

test "the changes are those of a plain version" (family: Family) {
  wholes = family.maps(value => value.whole)
  expect described(wholes[0], wholes[1]) == plain_changes(wholes[0], wholes[1])

  floats = family.maps(value => value.float)
  expect described(floats[0], floats[1]) == plain_changes(floats[0], floats[1])
}

test "every pair of maps over four keys has the changes of a plain version" {
  maps = every_map(each(small_worlds))
  for older in maps {
    for newer in maps {
      expect described(older, newer) == plain_changes(older, newer)
    }
  }
}

// `==` skips nothing for a type that has its own test. This one panics on a value that's too late.
type Wary { number: Int, is_too_late: Bool }

Wary is Equal {
  fn equals(self, other: Self) -> Bool {
    if @is_too_late or other.is_too_late { panic("a later value was compared") }
    @number == other.number
  }
}

fn wary_up_to(last: Int, map: IntMap<Int>) -> IntMap<Wary> {
  map.map_values((key, number) => Wary { number, is_too_late: key > last })
}

test "no value is compared after the last change that was taken" (family: Family) {
  maps = family.maps(value => value.whole)
  for taken, change in maps[0].changes_to(maps[1]).list() {
    (older, newer) = (wary_up_to(change.key, maps[0]), wary_up_to(change.key, maps[1]))
    expect older.changes_to(newer).get(taken)?.key == change.key
  }
}

test "it goes into no part that's shared, or that comes after the last change taken" {
  scale = each(Scale.all)
  (parts, traps) = (each(scale.layouts(Part.all)), Traps<Int>.new(scale))
  older: Roots<Int> = [none, none, traps.tree_with(parts, in_left, 1), none]
  newer: Roots<Int> = [none, none, traps.tree_with(parts, in_right, 2), none]

  // It takes the changes that come before any one-sided part.
  var changes = between(older, newer)
  for at, part in parts {
    if part is :left_only | :right_only { return }
    if part is :changed { expect changes.next()?.key == scale.start(at) }
  }

  expect changes.next()?.key is none
}
