#!/bin/sh
# Checks that a program compiles if it gives its index a seed, and doesn't if it leaves that out.
set -eu

mkdir -p tmp
program=tmp/seed_is_required.stet
trap 'rm -f "$program"' EXIT

check_call() {
  printf 'import itaiji { NameIndex }\n\nfn main() { Console.print("{%s.size()}") }\n' "$1" > "$program"
  stet check "$program" 2>&1
}

check_call 'NameIndex.new(seed: 0)'
if report=$(check_call 'NameIndex.new()'); then
  echo "an index was made without a seed"
  exit 1
fi

echo "$report" | grep 'arg-count: `NameIndex.new`'
