#!/bin/sh
# Releases README.md's first example with a claim, and a step of its own beside the calendar months.
# A proof reads the steps that the program has, so it can pass for some and not for others.
set -eu
. test/importers/helpers.sh

{
  blocks stet 1 | with_claim | sed 's/Cadence.weeks(1)/Cadence { name: "ten days", step: tens }/'
  echo 'fn tens(start: Moment, turns: Int) -> Moment? { start + 240h * turns }'
} | releases 2 "$shop_line"
