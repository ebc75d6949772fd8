# What the scripts share that use the package from a new project, as an importer would.

package=$PWD
scratch=$(mktemp -d)
trap 'rm -rf "$scratch"' EXIT

shop_line="Shop: monthly, [999, 999, 999, 1099, 1099], changed on [2026-04-05]"

# Prints README.md's code blocks in a language, or just the one that has a given number.
blocks() {
  awk -v fence="\`\`\`$1" -v wanted="${2:-}" '
    /^```$/ { inside = 0 }
    inside { print }
    $0 == fence { inside = wanted == "" || ++seen == wanted }' "$package/README.md"
}
