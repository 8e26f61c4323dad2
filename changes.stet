// Goes through the keys where two maps don't agree.
import ./cell { Cell }
import ./fault
import ./roots { Roots }
import ./row { Ascending }
import ./span
import ./strip { Strip }
import ./subtree { Subtree }
import ./zone

pub data Change<V: Owned> { key: Int, kind: Kind<V> }

// A key that's `changed` has its old value first.
pub type Kind<V: Owned> = added(read V) | removed(read V) | changed(read V, read V)

// The parts of the two maps that are still to be compared, with the next one last. Nothing is
// compared until a change is asked for, and then nothing after that change.
pub type Changes<V: Owned> { pending: List<Step<V>> }

// The same part of the older map and the newer one.
type Step<V: Owned> = subtrees(Subtree<V>, Subtree<V>) | strips(Strips<V>)

// They're for the keys from `low` on. Once they've been started, `places` has those that are left.
data Strips<V: Owned> { low: Low, older: Strip<V>, newer: Strip<V>, places: Ascending? = none }

type Low = Int where it <= Int.max_value() - (row.width - 1)

pub fn between<V: Owned>(older: Roots<V>, newer: Roots<V>) -> Changes<V> {
  spec are_valid = roots.are_valid(older) and roots.are_valid(newer)
  claim if are_valid {
    result.is_valid() and every key: Int {
      identical(
        result.remaining_at(key),
        change_between(roots.value_in(older, key), roots.value_in(newer, key)),
      )
    }
  }

  var pending = List<Step<V>>()
  for at in reverse 0..zone.count {
    invariant if are_valid {
      are_in_order(pending) and every key: Int {
        identical(
          change_in(pending, key),
          if zone.of(key) < at {
            none
          } else {
            change_between(roots.value_in(older, key), roots.value_in(newer, key))
          },
        )
      }
    }

    pending.push(:subtrees(subtree.of(older[at]), subtree.of(newer[at])))
  }

  Changes { pending }
}

pub Changes<V: Owned + Equal> is Iterator {
  fn next(edit self) -> Change<V>? {
    // It gives the least of the changes that remain, and leaves the others.
    spec was = old self
    claim if was.is_valid() {
      @is_valid()
        and if result is some(change) {
          identical(was.remaining_at(change.key), some(change.values())) and every key: Int {
            (if key < change.key { was.remaining_at(key) is none })
              and identical(
                @remaining_at(key),
                if key <= change.key { none } else { was.remaining_at(key) },
              )
          }
        } else {
          every key: Int { was.remaining_at(key) is none and @remaining_at(key) is none }
        }
    }

    claim if was.is_valid() { fault.broken never called }

    loop {
      invariant if was.is_valid() {
        are_in_order(@pending)
          and every key: Int { identical(change_in(@pending, key), was.remaining_at(key)) }
      }

      decreases (cuts_in(@pending), @pending.size)

      match try @pending.pop() {
        :subtrees(older, newer) => if not older.is_equal(newer) {
          (lower, upper) = cut(older, newer)
          @pending.push(upper)
          @pending.push(lower)
        }
        :strips(strips) => {
          var rest = strips
          if rest.next_change() is some(change) {
            @pending.push(:strips(rest))
            return change
          }
        }
      }
    }
  }
}

// The lower half and the upper one. The subtrees can't both be empty.
fn cut<V: Owned>(take older: Subtree<V>, take newer: Subtree<V>) -> (Step<V>, Step<V>) {
  claim if older.is_valid() and newer.is_valid() {
    result.0.is_valid()
      and result.1.is_valid()
      and every key: Int {
        identical(
          change_between(older.value_at(key), newer.value_at(key)),
          result.0.change_at(key) else result.1.change_at(key),
        )
      }
      and every a: Int, b: Int {
        if result.0.change_at(a) is not none and result.1.change_at(b) is not none { a < b }
      }
  }

  claim result.0.cuts() + result.1.cuts() < Step.subtrees(older, newer).cuts()

  middle = subtree.middle_of(older, newer)
  if subtree.is_in_a_block(middle) {
    (was, now) = (older.strips(), newer.strips())
    return (
      :strips(Strips { low: middle - row.width, older: was.0, newer: now.0 }),
      :strips(Strips { low: middle, older: was.1, newer: now.1 }),
    )
  }

  (was, now) = (older.halves(middle), newer.halves(middle))
  (:subtrees(was.0, now.0), :subtrees(was.1, now.1))
}

fn Strips.next_change<V: Owned + Equal>(edit self) -> Change<V>? {
  spec was = old self
  claim if was.is_valid() {
    if result is some(change) {
      @is_valid()
        and identical(was.change_at(change.key), some(change.values()))
        and every key: Int {
          (if key < change.key { was.change_at(key) is none })
            and identical(
              @change_at(key),
              if key <= change.key { none } else { was.change_at(key) },
            )
        }
    } else {
      every key: Int { was.change_at(key) is none }
    }
  }

  claim if was.is_valid() { fault.broken never called }

  if @places is none and @older.is_equal(@newer) { return none }
  var places = @places else row.ascending(@older.filled() | @newer.filled())
  while places.next() is some(place) {
    invariant if was.is_valid() {
      every key: Int {
        identical(Strips { ..was, places }.change_at(key), was.change_at(key))
      }
    }

    decreases places.rest.count_ones()

    if kind_of_change(@older.cell(place), @newer.cell(place)) is some(kind) {
      @places = places
      return Change { key: @low + place, kind }
    }
  }

  none
}

fn kind_of_change<V: Owned + Equal>(older: read Cell<V>?, newer: read Cell<V>?) -> Kind<V>? {
  match (older, newer) {
    (some(a), some(b)) if a != b => :changed(a.value(), b.value())
    (some(a), none) => :removed(a.value())
    (none, some(b)) => :added(b.value())
    else => none
  }
}

// The claims are written in terms of these definitions, which are never compiled.

// What the older map and the newer one have at a key, if they don't agree.
pub spec fn change_between<V: Owned>(older: V?, newer: V?) -> (V?, V?)? {
  if older == newer { none } else { (older, newer) }
}

// What the older map and the newer one have at its key.
pub spec fn Change.values(self) -> (V?, V?) {
  match @kind {
    :added(newer) => (none, some(newer))
    :removed(older) => (some(older), none)
    :changed(older, newer) => (some(older), some(newer))
  }
}

// The values of the change at this key, if that's still to come.
pub spec fn Changes.remaining_at(self, key: Int) -> (V?, V?)? { change_in(@pending, key) }

// This isn't a claim on Changes, for the reason that's given at `Node.is_valid`.
pub spec fn Changes.is_valid(self) -> Bool { are_in_order(@pending) }

spec fn change_in<V: Owned>(pending: [Step<V>], key: Int) -> (V?, V?)? {
  next = pending.last() else return none
  next.change_at(key) else change_in(pending[..pending.size - 1], key)
}

spec fn are_in_order<V: Owned>(pending: [Step<V>]) -> Bool {
  next = pending.last() else return true
  later = pending[..pending.size - 1]
  next.is_valid() and are_in_order(later) and every a: Int, b: Int {
    if next.change_at(a) is not none and change_in(later, b) is not none { a < b }
  }
}

// A limit on how many more cuts these can take.
spec fn cuts_in<V: Owned>(pending: [Step<V>]) -> Int {
  claim result >= 0

  next = pending.last() else return 0
  next.cuts() + cuts_in(pending[..pending.size - 1])
}

spec fn Step.cuts(self) -> Int {
  :subtrees(older, newer) = self else return 0
  max(0, 2 * (older.node_count() + newer.node_count()) - 1)
}

spec fn Step.is_valid(self) -> Bool {
  match self {
    :subtrees(older, newer) => older.is_valid() and newer.is_valid()
    :strips(strips) => strips.is_valid()
  }
}

spec fn Step.change_at(self, key: Int) -> (V?, V?)? {
  match self {
    :subtrees(older, newer) => change_between(older.value_at(key), newer.value_at(key))
    :strips(strips) => strips.change_at(key)
  }
}

spec fn Strips.is_valid(self) -> Bool { @older.is_valid(@low) and @newer.is_valid(@low) }

spec fn Strips.change_at(self, key: Int) -> (V?, V?)? {
  if @places is some(left) and not row.has(left.rest, row.place_of(key)) { return none }
  change_between(@older.value_at(key), @newer.value_at(key))
}
