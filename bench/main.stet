// Times an interval analysis of 100 functions. It prints a digest of every answer, which is the
// same for any correct map, and logs where the time went.
//
//     stet build bench/main.stet -o tmp/bench && tmp/bench [VARIABLES [STRIDE]]
//
// The arguments are for timing other inputs. With VARIABLES, every function has that many. With
// STRIDE, their numbers are that far apart, or are all scattered if it's 0.
import intmap { Choice, IntMap }
import random { Rng }

const function_count = 100
const branch_count = 3_000

data Interval { low: Int, high: Int }
type Facts = IntMap<Interval>

type Analyzer {
  rng: Rng,
  stride: Int,
  digest: Int = 0,
  building: Duration = 0s,
  sweeping: Duration = 0s,
}

fn Analyzer.record(edit self, answer: Int) { @digest = @digest *% 31 +% answer }

fn Analyzer.any_interval(edit self) -> Interval {
  low = @rng.between(-1_000, 1_000)
  Interval { low, high: low + @rng.below(100) }
}

// Most functions have a few thousand variables.
fn Analyzer.any_size(edit self) -> Int {
  match @rng.below(20) {
    0 => @rng.between(10_000, 50_000)
    1..=3 => @rng.between(100, 1_000)
    else => @rng.between(1_000, 6_000)
  }
}

// The numbers count up from a little below 0, but a tenth are scattered over all the Ints.
fn Analyzer.any_variables(edit self, count: Int) -> List<Int> {
  var next = -count / 10
  List.filled_by(count, _ => {
    if @rng.below(10) == 0 or @stride == 0 { return Int.wrap(@rng.next()) }
    next += @stride
    next
  })
}

fn Analyzer.pick(edit self, variables: [Int]) -> Int { variables[@rng.below(variables.size)] }

fn hull(a: Interval, b: Interval) -> Choice<Interval> {
  both = Interval { low: min(a.low, b.low), high: max(a.high, b.high) }
  if both == a { :left } else if both == b { :right } else { :value(both) }
}

// One arm of a branch has five assignments, which each read two variables, and one removal.
fn Analyzer.after_arm(edit self, before: Facts, variables: [Int]) -> Facts {
  var facts = before
  for _ in 0..5 {
    a = facts.get(@pick(variables)) else Interval { low: 0, high: 0 }
    b = facts.get(@pick(variables)) else Interval { low: 0, high: 0 }
    shift = @rng.between(-1_000, 1_000)
    mean = Interval { low: (a.low + b.low) / 2 + shift, high: (a.high + b.high) / 2 + shift }
    facts = facts.with_entry(@pick(variables), mean)
  }

  facts.without(@pick(variables))
}

// The work that goes through a whole map.
fn Analyzer.sweep(edit self, facts: Facts, earlier: Facts, variables: [Int]) {
  widened = facts.merge(earlier, left_only: :keep, right_only: :keep, both: (_, a, b) => hull(a, b))
  @record(widened.size())

  // Most of the other map's variables are this function's too.
  other = Facts.of_pairs(List.filled_by(variables.size / 10, _ => {
    variable = if @rng.below(5) == 0 {
      variables.size + @rng.below(variables.size)
    } else {
      @pick(variables)
    }

    (variable, @any_interval())
  }))

  @record(facts.union(other).size())
  @record(facts.intersection(other).size())
  @record(facts.difference(other).size())
  @record(facts.filter((_, fact) => fact.low % 4 != 0).size())
  for entry in facts.iter() { @record(entry.key ^ entry.value.low ^ entry.value.high) }
}

fn Analyzer.analyze(edit self, size: Int) {
  variables = @any_variables(size)
  pairs = variables.map(variable => (variable, @any_interval()))
  start = Clock.monotonic()
  var facts = Facts.of_pairs(pairs), versions = List<Facts>()
  @building += Clock.monotonic() - start

  for branch in 1..=branch_count {
    (taken, skipped) = (@after_arm(facts, variables), @after_arm(facts, variables))
    joined = taken.merge_versions(
      skipped,
      left_only: :keep,
      right_only: :keep,
      equal: :keep,
      different: (_, a, b) => hull(a, b),
    )

    @record(Int(joined == facts))
    versions.push(joined)
    facts = joined
    if branch % 100 == 0 {
      sweep_start = Clock.monotonic()
      @sweep(facts, versions[@rng.below(versions.size)], variables)
      @sweeping += Clock.monotonic() - sweep_start
    }
  }
}

fn main() {
  numbers = Env.args().map(arg => arg.to_int() else panic("an argument isn't a number"))
  size = numbers.first()
  var analyzer = Analyzer { rng: random.new(1), stride: numbers.get(1) else 1 }
  start = Clock.monotonic()
  for _ in 0..function_count { analyzer.analyze(size else analyzer.any_size()) }
  total = Clock.monotonic() - start
  (building, sweeping) = (analyzer.building.ms(), analyzer.sweeping.ms())
  branching = total.ms() - building - sweeping
  Console.print("{analyzer.digest}")
  Log.line("{total.ms()} ms: {building} building, {branching} in branches, {sweeping} in sweeps")
}
