#!/bin/sh
# Releases a program that relies on all that the searches promise. So it fails if any proof behind
# those only passes in this project, which has other callers, and has proofs/found/.
set -eu
. test/importers/helpers.sh

releases "3 members" "[500, 500, 500], repeated by [2]" < test/importers/promises.txt
