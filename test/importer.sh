#!/bin/sh
# Checks that a program which imports the package has nothing of the package's to prove, even if
# its closures use ports and make merges of their own.
set -eu
. test/shell/new_importer.sh

cat > src/main.stet <<'END'
import local/intmap { IntMap }

unique type Lock { number: Int }

fn main() {
  inner = IntMap<Text>.of_pairs([(7, "a"), (-2, "b")])
  outer = IntMap<IntMap<Text>>.of_pairs([(1, inner), (2, inner.without(7))])
  merged = outer.merge(outer.with_entry(2, inner), :keep, :keep, (key, a, b) => {
    Log.line("merging {key}")
    :value(a.merge_versions(b, :drop, :keep, :drop, (_, _, _) => :left).union(a))
  })

  sizes = merged.filter((key, _) => outer.has(key)).map_values((_, map) => map.size())
  Console.print("{sizes}")

  carried = merged.carry(outer, outer.without(1), (key, _, _, _) => {
    Log.line("carrying {key}")
    :target
  })

  is_covered = outer.is_within(carried, :allow, :refuse, (key, a, b) => {
    Log.line("comparing {key}")
    a.is_within(b, :refuse, :allow, (_, x, y) => x <= y)
  })

  Console.print("{is_covered} {outer.changes_to(carried).map(change => change.key)}")

  locks = IntMap.of_pairs([1, 2, 3].map(key => (key, Lock { number: key })))
  Console.print("{locks.only_keys_of(outer).keys()} {inner.without_keys_of(locks).keys()}")
}
END

report=$(stet prove -v 2>&1) || { echo "$report"; exit 1; }
if echo "$report" | grep '^Proved\|^deps/.*: proved'; then exit 1; fi
test "$(stet run src/main.stet)" = "IntMap { 1: 2, 2: 2 }
true [1, 2]
[1, 2] [-2, 7]"
