#!/bin/sh
# Checks that shared branches are skipped in each kind of build that README.md says skips them.
set -eu
. test/shell/new_importer.sh

cat > src/skipping.stet <<'END'
import local/intmap { IntMap }

type Facts = IntMap<Int>

// A map of zeros, and two versions of it.
data Versions { base: Facts, edited: Facts, target: Facts }

fn Versions.new(size: Int) -> Versions {
  base = Facts.of_pairs(List.filled_by(size, key => (key, 0)))
  Versions { base, edited: base.with_entry(500, 1), target: base.with_entry(7, 2) }
}

fn Versions.carried(self) -> Facts { @target.carry(@base, @edited, (_, _, _, _) => :drop) }

fn time_of(calls: Int, is_right: fn() -> Bool) -> Duration {
  start = Clock.monotonic()
  for _ in 0..calls {
    if not is_right() { panic("an answer is wrong") }
  }

  Clock.monotonic() - start
}

// Without skipping, the larger map takes seconds. The margin is for a busy machine.
fn ignores_size(is_right: fn(Versions) -> Bool) -> Bool {
  (small, large) = (Versions(1_000), Versions(100_000))
  time_of(5_000, () => is_right(large)) < time_of(5_000, () => is_right(small)) * 3 + 300ms
}

// Without skipping, these take about a minute.
fn are_joins_quick() -> Bool {
  5s > time_of(1, () => {
    var state = Versions(100_000).base
    for step in 0..20_000 {
      edited = state.with_entry(step * 7919 % 100_000, 1)
      state = state.merge_versions(edited, :keep, :keep, :keep, (_, _, _) => :right)
    }

    state.size() == 100_000 and state.iter().map(entry => entry.value).sum() == 20_000
  })
}

// These look at every entry, so they aren't timed.
fn are_maps_right(maps: Versions) -> Bool {
  maps.base.union(maps.edited) == maps.base
    and maps.base.intersection(maps.edited) == maps.base
    and maps.carried() == maps.base.with_entry(7, 2).with_entry(500, 1)
}

fn has_one_change(maps: Versions) -> Bool {
  [change] = maps.base.changes_to(maps.edited).list() else return false
  change.key == 500 and change.kind is :changed(0, 1)
}

// Returns 0 if all is well, or else the number of the first check that fails.
export fn failed_check() -> Int {
  checks = [
    are_maps_right(Versions(100_000)),
    are_joins_quick(),
    ignores_size(maps => maps.base.union(maps.edited).size() == maps.base.size()),
    ignores_size(maps => maps.base.intersection(maps.edited).size() == maps.base.size()),
    ignores_size(maps => maps.base.difference(maps.edited).is_empty()),
    ignores_size(has_one_change),
    ignores_size(maps => maps.base.is_within(maps.edited, :refuse, :refuse, (_, a, b) => a <= b)),
    ignores_size(maps => maps.carried().size() == maps.base.size()),
  ]

  1 + (checks.find(false) else -1)
}
END

cat > src/main.stet <<'END'
import ./skipping

fn main() { Console.print("{skipping.failed_check()}") }
END

# Takes the kind of build, and a command that prints what `failed_check` returns there.
expect_skipping() {
  kind=$1
  shift
  failed=$("$@")
  test "$failed" = 0 || { echo "In $kind, check $failed failed."; exit 1; }
}

stet build src/main.stet --dev -o tmp/dev
expect_skipping "a development build" tmp/dev

stet build src/main.stet -o tmp/plain
expect_skipping "a plain build" tmp/plain

stet accept
stet release -o tmp/release/main
expect_skipping "a release" tmp/release/main

stet build src/main.stet --target wasm32-wasip1 -o tmp/main.wasm
expect_skipping "a Wasm program" node --no-warnings --input-type=module -e '
  import { readFileSync } from "node:fs";
  import { WASI } from "node:wasi";
  const wasi = new WASI({ version: "preview1" });
  const code = readFileSync("tmp/main.wasm");
  const built = await WebAssembly.instantiate(code, wasi.getImportObject());
  wasi.start(built.instance);'

stet build src/skipping.stet --lib wasm -o tmp/wasm
expect_skipping "a Wasm library" node --input-type=module -e '
  import { failedCheck } from "./tmp/wasm/index.js";
  console.log(String(failedCheck()));'

stet build src/skipping.stet --lib c -o tmp/c
cat > tmp/c/host.c <<'END'
#include "skipping.h"
#include <stdio.h>
int main(void) { printf("%d\n", (int)skipping_failed_check()); }
END
cc tmp/c/host.c tmp/c/skipping_rt.c tmp/c/libskipping.a -pthread -o tmp/c/host
expect_skipping "a C library" tmp/c/host

stet build src/skipping.stet --lib python -o tmp/python
python3 -m zipfile -e tmp/python/*.whl tmp/python
expect_skipping "a Python library" env PYTHONPATH=tmp/python python3 -c '
import stet_skipping
print(stet_skipping.failed_check())'

stet build src/skipping.stet --lib rust -o tmp/rust
mkdir tmp/rust/examples
cat > tmp/rust/examples/host.rs <<'END'
fn main() { println!("{}", stet_skipping::failed_check().unwrap()) }
END
expect_skipping "a Rust library" \
  cargo run --quiet --offline --manifest-path tmp/rust/Cargo.toml --example host
