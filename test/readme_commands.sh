#!/bin/sh
# Runs README.md's commands as they're printed, filling in only what the page leaves to its reader.
set -eu
. test/importers/helpers.sh

blocks stet 1 > "$scratch/example.stet"
blocks sh | sed -e 's|PATH_TO_THIS_FOLDER|"$package"|' \
  -e 's|^# Save the example as \([^,]*\),.*|cp ../example.stet \1|' > "$scratch/commands.sh"

printed=$(cd "$scratch" && package=$package sh -e commands.sh)
test "$(echo "$printed" | tail -n 1)" = "$shop_line"
