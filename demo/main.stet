// A small constant propagator. It follows this program, and works out which variables are known to
// be constants at each point.
//
//     width = 80; depth = 0; step = 2
//     if … { margin = 4; depth = 1 } else { margin = 4; step = 3; spare = 9 }
//     while … { width = width + margin }
import intmap { IntMap }

// Each variable's number, and its value. A variable that isn't here could hold anything.
type Facts = IntMap<Int>

const names: List<Text> = ["width", "depth", "step", "margin", "spare"]
const width = 0
const depth = 1
const step = 2
const margin = 3
const spare = 4

// Where two paths meet, a fact survives only if both have it.
fn meet(a: Facts, b: Facts) -> Facts {
  a.merge_versions(
    b,
    left_only: :drop,
    right_only: :drop,
    equal: :keep,
    different: (_, _, _) => :drop,
  )
}

fn after_loop_body(facts: Facts) -> Facts {
  if facts.get(width) is some(a) and facts.get(margin) is some(b) {
    facts.with_entry(width, a + b)
  } else {
    facts.without(width)
  }
}

fn after_loop(before: Facts) -> Facts {
  var facts = before
  loop {
    next = meet(facts, after_loop_body(facts))
    if next == facts { return facts }
    facts = next
  }
}

fn show(place: Str, facts: Facts) {
  known = facts.iter().map(entry => "{names[entry.key]}={entry.value}")
  Console.print("{place.pad_end(16)}{known.join(" ")}")
}

fn main() {
  start = Facts.of_pairs([(width, 80), (depth, 0), (step, 2)])
  if_taken = start.with_entry(margin, 4).with_entry(depth, 1)
  else_taken = start.with_entry(margin, 4).with_entry(step, 3).with_entry(spare, 9)
  after_if = meet(if_taken, else_taken)
  end = after_loop(after_if)

  // Every version is still there.
  show("at the start", start)
  show("in the if", if_taken)
  show("in the else", else_taken)
  show("after both", after_if)
  show("after the loop", end)
  show("lost in it", after_if.difference(end))
}
