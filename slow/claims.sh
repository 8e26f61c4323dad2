#!/bin/sh
# A program that has a claim proves the package's claims again, for its own values and closures, and
# without the proofs in proofs/found/. This checks that it can, for every call and many kinds of
# value. Run it from the package's folder after changing any code or proof there. It takes about
# 15 minutes.
set -eu
. test/shell/new_importer.sh

# Its claims rely on what the package says of each call.
cat > relies.txt <<'END'
import local/intmap { IntMap }
import ./value { Value }

type Facts = IntMap<Value>

pub fn made(key: Int, take value: Value) -> Facts {
  claim every other: Int {
    identical(result.get(other), if other == key { some(value) } else { none })
  }

  Facts.of_pairs([(key, value)])
}

pub fn blank() -> Facts {
  claim every key: Int { not result.has(key) }

  Facts.new()
}

pub fn stored(facts: Facts, key: Int, take value: Value) -> Facts {
  claim result.has(key) and identical(result.get(key), some(value))
  claim every other: Int { other == key or identical(result.get(other), facts.get(other)) }

  facts.with_entry(key, value)
}

pub fn forgotten(facts: Facts, key: Int) -> Facts {
  claim every other: Int { result.has(other) == (other != key and facts.has(other)) }

  facts.without(key)
}

pub fn positive(facts: Facts) -> Facts {
  claim every key: Int { result.has(key) == (key > 0 and facts.has(key)) }

  facts.filter((key, _) => key > 0)
}

pub fn variables(facts: Facts) -> IntMap<()> {
  claim every key: Int { result.has(key) == facts.has(key) }

  facts.map_values((_, _) => ())
}

pub fn overwritten(a: Facts, b: Facts) -> Facts {
  claim every key: Int { identical(result.get(key), b.get(key) else a.get(key)) }

  a.merge(b, :keep, :keep, (_, _, _) => :right)
}

pub fn joined(a: Facts, b: Facts) -> Facts {
  claim every key: Int { result.has(key) == (a.has(key) or b.has(key)) }

  a.merge_versions(b, :keep, :keep, :keep, (_, _, _) => :right)
}

pub fn by_key(a: Facts, b: Facts) -> (Facts, Facts, Facts) {
  claim every key: Int {
    result.0.has(key) == (a.has(key) or b.has(key))
      and result.1.has(key) == (a.has(key) and b.has(key))
      and result.2.has(key) == (a.has(key) and not b.has(key))
  }

  (a.union(b), a.intersection(b), a.difference(b))
}

pub fn split(facts: Facts, live: IntMap<()>) -> (Facts, Facts) {
  claim every key: Int {
    result.0.has(key) == (facts.has(key) and live.has(key))
      and result.1.has(key) == (facts.has(key) and not live.has(key))
  }

  (facts.only_keys_of(live), facts.without_keys_of(live))
}

pub fn is_covered(a: Facts, b: Facts) -> Bool {
  claim if result { every key: Int { if a.has(key) { b.has(key) } } }
  claim if not result { any key: Int { a.has(key) and not b.has(key) } }

  a.is_within(b, :refuse, :allow, (_, _, _) => true)
}

pub fn carried(base: Facts, edited: Facts, target: Facts) -> Facts {
  claim every key: Int {
    if not base.has(key) and not edited.has(key) { result.has(key) == target.has(key) }
  }

  target.carry(base, edited, (_, _, _, _) => :drop)
}

pub fn is_unchanged(a: Facts, b: Facts) -> Bool {
  claim if result { every key: Int { a.has(key) == b.has(key) } }

  a.changes_to(b).first() is none
}

pub fn listed(facts: Facts) -> List<Int> {
  claim never panics
  claim every key in result { facts.has(key) }
  claim every j in 0..result.size { every i in 0..j { result[i] < result[j] } }

  proof intmap.entries_match_lookups(facts)
  facts.keys()
}

pub fn counted(facts: Facts) -> Int {
  claim result == facts.entries().size

  if facts.is_empty() { 0 } else { facts.size() }
}

pub fn has_ends(facts: Facts) -> Bool {
  claim result == (facts.entries().size > 0)

  facts.first() is not none and facts.last() is not none
}

fn main() {}
END

# It makes every call, and its one claim isn't about maps.
cat > calls.txt <<'END'
import local/intmap { IntMap }
import ./value { Value, value_of }

fn twice(n: u8) -> Int {
  claim result >= 0

  2 * Int(n)
}

fn main() {
  a = IntMap<Value>.of_pairs([(1, value_of(twice(2))), (2, value_of(5))])
  b = IntMap<Value>.new().with_entry(2, value_of(6)).with_entry(3, value_of(7))
  live = IntMap<()>.new().with_entry(2, ())
  results = [
    a.without(1),
    a.filter((key, _) => key > 1),
    a.map_values((key, _) => value_of(key)),
    a.merge(b, :keep, :keep, (_, _, _) => :value(value_of(0))),
    a.merge_versions(b, :keep, :drop, :keep, (_, _, _) => :right),
    a.union(b),
    a.intersection(b),
    a.difference(b),
    a.only_keys_of(live),
    a.without_keys_of(live),
    b.carry(a, a.without(2), (_, _, _, _) => :drop),
  ]

  Console.print("{results.map(map => map.keys())}")
  Console.print("{a.get(1) is none} {a.has(1)} {a.size()} {a.is_empty()} {a == b}")
  Console.print("{a.first()?.key else 0} {a.last()?.key else 0} {a.iter().map(entry => entry.key)}")
  Console.print("{a.changes_to(b).map(change => change.key)}")
  Console.print("{a.is_within(b, :allow, :allow, (_, _, _) => true)}")
  Console.print("{a}")
}
END

# Its closures use ports, edit what they capture and fail, and some of its values can't be copied.
cat > closures.txt <<'END'
import local/intmap { IntMap }

unique type Lock { number: Int }
data Refused { key: Int }

fn twice(n: u8) -> Int {
  claim result >= 0

  2 * Int(n)
}

fn main() {
  var asked = List<Int>()
  inner = IntMap<Text>.of_pairs([(7, "a"), (twice(1), "b")])
  outer = IntMap<IntMap<Text>>.of_pairs([(1, inner), (2, inner.without(7))])
  merged = outer.merge(outer.with_entry(2, inner), :keep, :keep, (key, a, b) => {
    Log.line("merging {key}")
    :value(a.merge_versions(b, :drop, :keep, :drop, (_, _, _) => :left).union(a))
  })

  carried = merged.carry(outer, outer.without(1), (key, _, _, _) => {
    if key > 5 { fail Refused { key } }
    asked.push(key)
    :target
  })

  locks = carried.map_values((key, _) => {
    asked.push(key)
    Lock { number: key }
  })

  held = locks.with_entry(9, Lock { number: 9 }).filter((key, _) => {
    if key > 9 { fail Refused { key } }
    asked.pop() is some(_)
  })

  Console.print("{held.without_keys_of(inner).keys()}")
}
END

# Its values hold maps of their own type, so it can't call `carry`, and applies the changes itself.
cat > nested.txt <<'END'
import local/intmap { IntMap }

type Fact = known(Int) | fields(IntMap<Fact>)

fn twice(n: u8) -> Int {
  claim result >= 0

  2 * Int(n)
}

fn with_changes(base: IntMap<Fact>, edited: IntMap<Fact>, target: IntMap<Fact>) -> IntMap<Fact> {
  var facts = target
  for change in base.changes_to(edited) {
    facts = match change.kind {
      :added(new) | :changed(_, new) => facts.with_entry(change.key, new)
      :removed(_) => facts.without(change.key)
    }
  }

  facts
}

fn main() {
  base = IntMap<Fact>.of_pairs([(1, :known(twice(2))), (2, :known(5))])
  edited = base.without(1).with_entry(3, :fields(base))
  Console.print("{with_changes(base, edited, base.with_entry(4, :known(6))).keys()}")
}
END

# Takes the declarations of a type `Value`, and a value that's made from an Int `n`.
expect_proved() {
  echo "$1"
  printf '%s\n\npub fn value_of(n: Int) -> Value { %s }\n' "$1" "$2" > src/value.stet
  cp relies.txt src/main.stet
  stet prove --thorough
}

expect_release() {
  cp "$1" src/main.stet
  stet accept > /dev/null
  stet release -o out/main
  out/main
}

expect_both() {
  expect_proved "$1" "$2"
  expect_release calls.txt
}

expect_both 'pub type Value = Int' 'n'
expect_both 'pub type Value = F64' 'F64(n)'
expect_both 'pub type Value = Text' '"{n}"'
expect_both 'pub data Value { low: Int, name: Text }' 'Value { low: n, name: "a" }'
expect_both 'pub type Value = Set<Int>' 'Set.of([n])'
expect_release closures.txt
expect_release nested.txt
test "$(out/main)" = "[2, 3, 4]"

expect_proved 'pub type Value = Bool' 'n > 5'
expect_proved 'pub type Value = ()' '_ = n'
expect_proved 'pub type Value = unknown | known(Int) | named(Text)' ':known(n)'
expect_proved 'pub type Value = Map<Text, Int>' 'Map.of_pairs([("a", n)])'
expect_proved 'pub type Value = number(F64) | sum(Frozen<Value>, Frozen<Value>)' ':number(F64(n))'

expect_proved 'import local/intmap { IntMap }
pub type Value = IntMap<Int>' 'IntMap.of_pairs([(n, n)])'

# Its `==` is neither symmetric nor transitive.
expect_proved 'pub type Value { low: u8 }
Value is Equal {
  fn equals(self, other: Self) -> Bool { Int(@low) <= Int(other.low) + 1 }
}' 'Value { low: u8.wrap(n) }'
