#!/bin/sh
# Releases a program that states its claims with the results' spec methods.
set -eu
. test/importers/helpers.sh

releases 1 1 < test/importers/methods.txt
