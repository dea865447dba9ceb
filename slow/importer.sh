#!/bin/sh
# Adds the package to a new program, and proves and runs README.md's example there. Run it from the
# package's top after changing a proof: an importer proves the lemmas again, for lists of any size,
# and that can fail where `stet prove` passes here.
set -eu

package=$PWD
program=$(mktemp -d)
trap 'rm -rf "$program"' EXIT
cd "$program"

stet new . tool empty >/dev/null
rm -f src/main.tests
stet add "$package" acme/quorum
sed -n '/^```stet/,/^```$/p' "$package/README.md" | grep -v '^```' >src/main.stet
stet prove --thorough

expected='open
di ed flo
ed flo
passed
no split is possible
1 to block: reno
1 to split: ann'
test "$(stet run src/main.stet)" = "$expected"
echo "importer: passed."
