// Merges a series of versions into a state that's stored, as an analyzer does. Each series is run
// with the stored map on the left and then on the right, and has to cost about the same.
import intmap { IntMap }
import tasks
import ./timing { Wrong }

type Facts = IntMap<Int>
type Order = stored_first | incoming_first

// Keeps every key, with the larger of its values.
fn Order.join(self, stored: Facts, incoming: Facts) -> Facts {
  (left, right) = if self is :stored_first { (stored, incoming) } else { (incoming, stored) }
  left.merge_versions(right, :keep, :keep, :keep, (_, a, b) => if a > b { :left } else { :right })
}

// Keeps just the entries that are equal in both.
fn Order.meet(self, stored: Facts, incoming: Facts) -> Facts {
  (left, right) = if self is :stored_first { (stored, incoming) } else { (incoming, stored) }
  left.merge_versions(right, :drop, :drop, :keep, (_, _, _) => :drop)
}

fn zeros(size: Int) -> Facts { Facts.of_pairs(List.filled_by(size, key => (key, 0))) }

// Makes three passes over 10,000 points, and stores a state at each.
fn passes(order: Order) -> Facts {
  var state = zeros(10_000), stored = List.filled(10_000, Facts.new())
  for pass in 1..=3 {
    for point in 0..stored.size {
      if pass > 1 { state = order.join(stored[point], state) }
      stored[point] = state
      if point % 10 == 0 { state = state.with_entry(point, pass) }
    }
  }

  state
}

const step_count = 40_000

// Sets each key in turn. Only the stored map has the entries in `own`.
fn changes(order: Order, own: [(Int, Int)]) -> Facts {
  var state = zeros(step_count), seen = state
  for (key, value) in own { seen = seen.with_entry(key, value) }
  for key in 0..step_count {
    state = state.with_entry(key, 1)
    seen = order.join(seen, state)
  }

  seen
}

// Adds keys that are this far apart, going outward from 0 on both sides.
fn additions(order: Order, stride: Int) -> Facts {
  var state = Facts.new(), seen = state.with_entry(0, 5)
  for step in 1..=step_count {
    state = state.with_entry(if step % 2 == 0 { step * stride } else { -step * stride }, 1)
    seen = order.join(seen, state)
  }

  seen
}

// Removes each key in turn, apart from the multiples of 16.
fn removals(order: Order) -> Facts {
  var state = zeros(step_count), seen = state
  for key in 0..step_count {
    if key % 16 != 0 { state = state.without(key) }
    seen = order.meet(seen, state)
  }

  seen
}

// Changes each odd key in turn, and removes it a step later. The stored map has dropped it by then,
// so the two get equal branches that aren't shared.
fn retirements(order: Order) -> Facts {
  var state = zeros(2 * step_count), seen = state
  for key in 1..2 * step_count by 2 {
    state = state.without(key - 2).with_entry(key, 1)
    seen = order.meet(seen, state)
  }

  seen
}

// Counts in ten keys of one row, where the stored map has a key of its own. It starts as a copy
// that was built separately, and has another zone that never changes.
fn counts(order: Order) -> Facts {
  pairs = List.filled_by(step_count, at => (at - step_count / 2, 0))
  var state = Facts.of_pairs(pairs), seen = Facts.of_pairs(pairs).with_entry(15, 5)
  for step in 0..step_count {
    state = state.with_entry(step % 10, step / 10 + 1)
    seen = order.join(seen, state)
  }

  seen
}

// Runs a series in each order, and checks the size and the total of the map that it ends with.
fn compare_orders<E>(title: Str, size: Int, total: Int, series: fn(Order) -> Facts fails E) {
  times = Order.all.map(order => {
    start = Clock.monotonic()
    last = series(order)
    time = Clock.monotonic() - start
    if last.size() != size or last.iter().map(entry => entry.value).sum() != total {
      fail Wrong { problem: "{title}: the answer is wrong" }
    }

    time
  })

  (first, second) = (times[0], times[1])
  Console.print("{title.pad_end(40)}{first.ms()} ms, and swapped {second.ms()} ms")

  // The margin is for a busy machine. A series that loses its sharing takes seconds.
  if max(first, second) > min(first, second) * 3 + 200ms {
    fail Wrong { problem: "{title}: one order is much slower" }
  }
}

fn main() {
  compare_orders("changed keys", 40_000, 40_000, order => changes(order, []))
  compare_orders("changed keys, and two of its own", 40_001, 40_011, order => {
    changes(order, [(20_000, 5), (40_000, 7)])
  })

  compare_orders("removed keys", 2_500, 0, order => removals(order))
  compare_orders("added keys", 40_001, 40_005, order => additions(order, 1))
  compare_orders(
    "added keys that are far apart",
    40_001,
    40_005,
    order => additions(order, 1 << 18),
  )
  compare_orders("keys that are changed and then removed", 40_000, 0, order => retirements(order))
  compare_orders("maps that were built separately", 40_000, 40_005, order => counts(order))
  compare_orders("a state at each point, within 16 MB", 10_000, 3_000, order => {
    tasks.isolated(limits: tasks.Limits { memory: 16 << 20 }, () => passes(order))
  })
}
