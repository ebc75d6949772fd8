#!/bin/sh
# Adds the package to a new project as README.md says, and releases the README's example there.
set -eu

package=$PWD
scratch=$(mktemp -d)
trap 'rm -rf "$scratch"' EXIT

stet new "$scratch/app" tool empty > /dev/null
cd "$scratch/app"
rm -f src/main.tests
sed -n '/^```stet$/,/^```$/p' "$package/README.md" | grep -v '^```' > src/main.stet
stet add "$package" local/recurring > /dev/null

stet release
test "$(out/main)" = "Landlord: monthly, items [0, 1, 3, 4], missed [2026-04-30]"

# An importer that claims nothing shouldn't have to prove this package's claims. It does have to if
# any `pub` function has a `proved require`, even in a private module, so those are `internal`.
grep -q 'not proved here, because they all belong to packages' out/main.report
