#!/bin/sh
# Checks that the calls which README.md names in place of union, intersection and difference answer
# at once on values that would take too long, or too much stack, to compare.
set -eu
. test/shell/new_importer.sh

cat > src/main.stet <<'END'
import local/intmap { IntMap }

type Expression = input(Int) | sum(Frozen<Expression>, Frozen<Expression>)
type Nested { inner: IntMap<Nested> }

fn doubled(times: Int) -> IntMap<Frozen<Expression>> {
  var x = Frozen.of(Expression.input(0))
  for _ in 0..times { x = Frozen.of(Expression.sum(x, x)) }
  IntMap.of_pairs([(1, x)])
}

fn nested(depth: Int) -> IntMap<Nested> {
  var map = IntMap<Nested>.new()
  for _ in 0..depth { map = IntMap<Nested>.new().with_entry(1, Nested { inner: map }) }
  map
}

// Each map has just the key 1. A thousand rounds have a second, so each has a millisecond.
fn is_quick<V: Owned>(a: IntMap<V>, b: IntMap<V>) -> Bool {
  start = Clock.monotonic()
  for _ in 0..1_000 {
    is_right = a.merge(b, :keep, :keep, (_, _, _) => :left).keys() == [1]
      and a.only_keys_of(b).keys() == [1]
      and a.without_keys_of(b).is_empty()
    if not is_right or Clock.monotonic() - start > 1s { return false }
  }

  true
}

fn main() {
  Console.print("expressions {is_quick(doubled(28), doubled(28))}")
  Console.print("nested maps {is_quick(nested(1_000_000), nested(1_000_000))}")
}
END

stet build src/main.stet -o tmp/main
tmp/main > printed
printf 'expressions true\nnested maps true\n' | diff - printed
