#!/bin/sh
# Checks the limits that README.md gives on printing, cleanups and panics, and the ways round them.
set -eu
. test/shell/new_importer.sh

# Takes a line for the top of the program, its declarations, and the body of its `main`.
write_main() {
  printf '%s\n\nimport local/intmap { IntMap }\n\n%s\n\nfn main() {\n  %s\n}\n' \
    "$1" "$2" "$3" > src/main.stet
}

# Takes words from the reason.
expect_refused() {
  if stet prove > report 2>&1; then echo "It wasn't refused for \"$1\"."; exit 1; fi
  grep -q "$1" report || { cat report; exit 1; }
}

write_main '' '' 'Console.print("{IntMap<()>.of_pairs([(1, ())])}")'
expect_refused not-printable
write_main '' '' 'Console.print("{IntMap<()>.of_pairs([(1, ())]).keys()}")'
test "$(stet run src/main.stet)" = "[1]"

write_main '' 'unique type Lock { number: Int } cleanup Log.line("released")' \
  '_ = IntMap<Lock>.of_pairs([(1, Lock { number: 1 })])'
expect_refused 'has to be cleaned up'

calls='a = IntMap<Int>.of_pairs([(1, 1), (2, 2)])
  b = a.with_entry(3, 3).without(1).filter((_, _) => true).map_values((_, value) => value)
  c = a.merge_versions(b, :keep, :keep, :keep, (_, _, _) => :left).union(a).only_keys_of(b)
  d = c.carry(a, b, (_, _, _, _) => :drop).merge(a, :keep, :keep, (_, _, _) => :left)
  Console.print("{d} {d.size()} {d.first() is none} {a.changes_to(b).count()}")
  Console.print("{a.is_within(b, :allow, :allow, (_, _, _) => true)}")'
write_main 'must only panic explicitly' '' "$calls"
stet prove
