// Carries the changes from a base map to an edited one onto a target.
import ./cell { Cell }
import ./outcome { Outcome }
import ./row { Cells, Places, Row }
import ./span { Middle }
import ./subtree { Strip, Subtree }
import ./tree { Block, Edit }

// What a key gets if the edited map and the target changed it differently. `:target` and `:edited`
// leave it as it is in that map, which may not have it.
pub type Resolution<V: Owned> = target | edited | drop | value(V)

// Returns what the carry makes of `target`.
// allow(may-not-terminate): each half has a smaller span, so this is at most 60 calls deep
pub fn carry<V: Owned + Equal, E>(
  base: Subtree<V>,
  edited: Subtree<V>,
  target: Subtree<V>,
  resolve: fn(Int, read V?, read V?, read V?) -> Resolution<V> fails E,
) -> Edit<V> fails E {
  decreases base.node_count() + edited.node_count() + target.node_count()

  // The first test has to come before the second, so that the target is reused if nothing changed.
  if base.is_equal(edited) { return :unchanged }
  if target.is_equal(base) {
    return if edited is :tree(whole) { :replaced(whole) } else { :emptied }
  }

  if target.is_equal(edited) { return :unchanged }

  middle = span.around(subtree.middle_of(base, edited), subtree.middle_of(base, target))
  if subtree.is_in_a_block(middle) { return carry_block(middle, base, edited, target, resolve) }

  (was, now, ours) = (base.halves(middle), edited.halves(middle), target.halves(middle))
  lower = carry(was.0, now.0, ours.0, resolve)
  upper = carry(was.1, now.1, ours.1, resolve)
  if lower is :unchanged and upper is :unchanged { return :unchanged }
  tree.joined(
    middle,
    lower.applied_to_optional(ours.0.to_tree()),
    upper.applied_to_optional(ours.1.to_tree()),
  )
}

fn carry_block<V: Owned + Equal, E>(
  middle: Middle,
  base: Subtree<V>,
  edited: Subtree<V>,
  target: Subtree<V>,
  resolve: fn(Int, read V?, read V?, read V?) -> Resolution<V> fails E,
) -> Edit<V> fails E {
  (was, now, ours) = (base.strips(), edited.strips(), target.strips())
  lower = carry_strip(middle - row.width, was.0, now.0, ours.0, resolve)
  upper = carry_strip(middle, was.1, now.1, ours.1, resolve)
  if lower is :unchanged and upper is :unchanged { return :unchanged }
  tree.rebuilt_block(middle, Block { lower: ours.0.to_row(), upper: ours.1.to_row() }, lower, upper)
}

// The strips are for the keys from `low` on.
fn carry_strip<V: Owned + Equal, E>(
  low: Int,
  base: Strip<V>,
  edited: Strip<V>,
  target: Strip<V>,
  resolve: fn(Int, read V?, read V?, read V?) -> Resolution<V> fails E,
) -> Outcome<Row<V>> fails E {
  if base.is_equal(edited) { return :unchanged }
  if target.is_equal(base) {
    return if edited.to_row() is some(whole) { :replaced(whole) } else { :emptied }
  }

  if target.is_equal(edited) { return :unchanged }

  var filled: Places = 0, cells: Cells<V> = [none; row.width], is_changed = false
  for place in row.ascending(base.filled() | edited.filled() | target.filled()) {
    (now, ours) = (edited.cell(place), target.cell(place))
    resolution = decide(low + place, base.cell(place), now, ours, resolve)
    is_changed = is_changed or not (resolution is :target or (resolution is :drop and ours is none))
    cells[place] = match take resolution {
      :target => ours
      :edited => now
      :drop => none
      :value(value) => Cell.new(low + place, value)
    }

    if cells[place] is not none { filled |= row.just(place) }
  }

  if not is_changed { return :unchanged }
  if filled == 0 { :emptied } else { :replaced(row.of(filled, cells)) }
}

// The rules for one key, of which the first that fits decides.
fn decide<V: Owned + Equal, E>(
  key: Int,
  base: read Cell<V>?,
  edited: read Cell<V>?,
  target: read Cell<V>?,
  resolve: fn(Int, read V?, read V?, read V?) -> Resolution<V> fails E,
) -> Resolution<V> fails E {
  if base == edited { return :target }
  if target == base { return :edited }
  if target == edited { return :target }
  resolve(key, base?.value(), edited?.value(), target?.value())
}
