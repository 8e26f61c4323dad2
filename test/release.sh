#!/bin/sh
# Checks that a program which has a claim is released, unless that claim is false.
set -eu
. test/shell/new_importer.sh

# Takes the body of `main`, and what it prints.
expect_release() {
  cat > src/main.stet <<END
import local/intmap { IntMap }

fn twice(n: u8) -> Int {
  claim result >= 0

  2 * Int(n)
}

fn main() {
  $1
}
END
  stet accept > /dev/null
  stet release -o out/main
  test "$(out/main)" = "$2"
}

expect_release 'Console.print("{IntMap<Int>.new().with_entry(1, twice(2))}")' 'IntMap { 1: 4 }'
expect_release 'a = IntMap<Int>.of_pairs([(1, twice(2))])
  Console.print("{a.carry(a, a, (_, _, _, _) => :drop)}")' 'IntMap { 1: 4 }'

cat > src/main.stet <<'END'
import local/intmap { IntMap }

fn stored(facts: IntMap<Int>, key: Int, value: Int) -> IntMap<Int> {
  claim not result.has(key)

  facts.with_entry(key, value)
}

fn main() { Console.print("{stored(IntMap.new(), 1, 2)}") }
END

if stet release > report 2>&1; then echo "A false claim was released."; exit 1; fi
cat report
tail -n 1 report | grep -q 'src/main.stet:4\b'
if grep -v '^[0-9]* s: ' report | grep 'deps/'; then echo "The package was blamed."; exit 1; fi
