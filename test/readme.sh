#!/bin/sh
# Runs each program in README.md as an importer would, and checks that it prints what the comments
# after its prints say.
set -eu
. test/shell/new_importer.sh

awk '/^```/ { name = "" } name { print > name } /^```stet/ { name = "block" ++count }' \
  "$package/README.md"

programs=$(grep -l '^fn main' block*)
for block in $programs; do
  cp "$block" src/main.stet
  sed -n 's|^ *Console\.print(.*)  *// ||p' "$block" > expected
  stet run src/main.stet > printed
  diff expected printed
done
