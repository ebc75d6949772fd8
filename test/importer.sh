#!/bin/sh
# Adds the package to a new project as README.md says, and runs and releases its examples there.
set -eu

package=$PWD
scratch=$(mktemp -d)
trap 'rm -rf "$scratch"' EXIT

stet new "$scratch/app" tool empty > /dev/null
cd "$scratch/app"
stet add "$package" local/recurring > /dev/null

# Takes the number of an example, and what it should print.
release_example() {
  awk -v wanted="$1" '/^```$/ { inside = 0 } inside { print } /^```stet$/ { inside = ++seen == wanted }' \
    "$package/README.md" > src/main.stet
  test "$(stet run src/main.stet)" = "$2"
  stet release
  test "$(out/main)" = "$2"

  # An importer that claims nothing shouldn't have to prove this package's claims. It does have to if
  # any `pub` function has a `proved require`, even in a private module, so those are `internal`.
  grep -q 'not proved here, because they all belong to packages' out/main.report
}

release_example 1 "Shop: monthly, [999, 999, 999, 1099, 1099], changed on [2026-04-05]"
release_example 2 "Landlord: monthly, items [0, 1, 3, 4], missed [2026-04-30]"
