#!/bin/sh
# Releases README.md's first example with a claim, and with a number as the payee.
set -eu
. test/importers/helpers.sh

blocks stet 1 | with_claim | sed -e 's/payee: Text/payee: Int/' -e 's/payee: "Shop"/payee: 7/' |
  releases 2 "7:${shop_line#Shop:}"
