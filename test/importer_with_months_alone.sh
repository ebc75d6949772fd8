#!/bin/sh
# Releases README.md's first example with a claim, and with monthly as its only cadence. A proof
# goes differently in a program that has just one kind of step.
set -eu
. test/importers/helpers.sh

blocks stet 1 | with_claim | sed 's/Cadence.weeks(1), //' | releases 2 "$shop_line"
