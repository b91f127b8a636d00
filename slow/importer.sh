#!/bin/sh
# Proves and runs README.md's example as a project of its own. An importer proves some of the
# package's claims again, under stricter rules, so that can fail while they all pass here.
set -eu

package=$PWD
scratch=$(mktemp -d)
trap 'rm -rf "$scratch"' EXIT
mkdir "$scratch/src"
cp package.stet "$scratch"
sed -n '/^```stet/,/^```$/p' README.md | grep -v '^```' > "$scratch/src/main.stet"
sed -n '/^```text/,/^```$/p' README.md | grep -v '^```' > "$scratch/expected.txt"

cd "$scratch"
stet add "$package" town/itaiji
stet prove --thorough
stet run src/main.stet > printed.txt
diff expected.txt printed.txt
