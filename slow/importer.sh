#!/bin/sh
# Proves and runs each of README.md's examples in a project of its own. An importer proves some of
# the package's claims again, under stricter rules, so that can fail while they all pass here.
set -eu

package=$PWD
scratch=$(mktemp -d)
trap 'rm -rf "$scratch"' EXIT
mkdir "$scratch/src"
cp package.stet "$scratch"
cd "$scratch"

# Prints one of README.md's fenced blocks, given its language and its number among those.
block() {
  awk -v fence="\`\`\`$1" -v wanted="$2" '
    /^```/ { is_inside = ($0 == fence && ++seen == wanted); next }
    is_inside
  ' "$package/README.md"
}

block stet 1 > src/main.stet
stet add "$package" town/itaiji
for number in $(seq "$(grep -c '^```stet' "$package/README.md")"); do
  block stet "$number" > src/main.stet
  stet prove --thorough
  stet run src/main.stet > printed.txt
  block text "$number" | diff - printed.txt
done
