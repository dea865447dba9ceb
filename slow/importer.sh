#!/bin/sh
# Adds the package to a new program, and proves and runs each of README.md's examples there.
# Run it from the package's top after changing an example or a proof: an importer proves the lemmas
# again, for lists of any size, and that can fail where `stet prove` passes here.
set -eu

package=$PWD
program=$(mktemp -d)
trap 'rm -rf "$program"' EXIT
cd "$program"

stet new . tool empty >/dev/null
rm -f src/main.tests
stet add "$package" acme/quorum

# Prints one of README.md's blocks of code, given its language and its number among those.
block() {
  awk -v fence='```'"$1" -v wanted="$2" '
    $0 == "```" { inside = 0 }
    inside { print }
    $0 == fence { inside = (++seen == wanted) }
  ' "$package/README.md"
}

# Each example is followed by a block of text, which is what it prints.
count=$(grep -c '^```stet$' "$package/README.md")
for number in $(seq "$count"); do
  block stet "$number" >src/main.stet
  block text "$number" >expected.txt
  stet prove --thorough
  stet run src/main.stet >printed.txt
  diff expected.txt printed.txt
done

echo "importer: $count examples passed."
