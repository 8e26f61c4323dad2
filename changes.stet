// Goes through the keys where two maps don't agree.
import ./cell { Cell }
import ./row { Ascending }
import ./subtree { Strip, Subtree }
import ./tree { Tree }
import ./zone

pub data Change<V: Owned> { key: Int, kind: Kind<V> }

// A key that's `changed` has its old value first.
pub type Kind<V: Owned> = added(read V) | removed(read V) | changed(read V, read V)

// The parts of the two maps that are still to be compared, with the next one last. Nothing is
// compared until a change is asked for, and then nothing after that change.
pub type Changes<V: Owned> { pending: List<Step<V>> }

// The same part of the older map and the newer one. Strips come with the places that are left.
type Step<V: Owned> = subtrees(Subtree<V>, Subtree<V>) | strips(Strip<V>, Strip<V>, Ascending?)

// Each map is given as its tree in each zone.
pub fn between<V: Owned>(
  older: [Tree<V>?; zone.count],
  newer: [Tree<V>?; zone.count],
) -> Changes<V> {
  var pending = List<Step<V>>()
  for at in reverse 0..zone.count {
    pending.push(:subtrees(subtree.of(older[at]), subtree.of(newer[at])))
  }

  Changes { pending }
}

pub Changes<V: Owned + Equal> is Iterator {
  fn next(edit self) -> Change<V>? {
    loop {
      match try @pending.pop() {
        :subtrees(older, newer) => if not older.is_equal(newer) {
          middle = subtree.middle_of(older, newer)
          if subtree.is_in_a_block(middle) {
            (was, now) = (older.strips(), newer.strips())
            @pending.push(:strips(was.1, now.1, none))
            @pending.push(:strips(was.0, now.0, none))
          } else {
            (was, now) = (older.halves(middle), newer.halves(middle))
            @pending.push(:subtrees(was.1, now.1))
            @pending.push(:subtrees(was.0, now.0))
          }
        }
        :strips(older, newer, left) => {
          if left is none and older.is_equal(newer) { continue }
          var places = left else row.ascending(older.filled() | newer.filled())
          while places.next() is some(place) {
            if change_between(older.cell(place), newer.cell(place)) is some(change) {
              @pending.push(:strips(older, newer, places))
              return change
            }
          }
        }
      }
    }
  }
}

fn change_between<V: Owned + Equal>(older: read Cell<V>?, newer: read Cell<V>?) -> Change<V>? {
  match (older, newer) {
    (some(a), some(b)) if a != b => Change { key: a.key(), kind: :changed(a.value(), b.value()) }
    (some(a), none) => Change { key: a.key(), kind: :removed(a.value()) }
    (none, some(b)) => Change { key: b.key(), kind: :added(b.value()) }
    else => none
  }
}
