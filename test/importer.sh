#!/bin/sh
# Runs and releases README.md's examples in a new project, as they are.
set -eu
. test/importers/helpers.sh

# Takes the number of an example, and what it should print.
release_example() {
  blocks stet "$1" | releases "$2"
  test "$(cd "$scratch/app" && stet run src/main.stet)" = "$2"

  # An importer that claims nothing shouldn't have to prove this package's claims. It does have to if
  # any `pub` function has a `proved require`, even in a private module, so those are `internal`.
  grep -q 'not proved here, because they all belong to packages' "$scratch/app/out/main.report"
}

release_example 1 "$shop_line"
release_example 2 "$landlord_line"
