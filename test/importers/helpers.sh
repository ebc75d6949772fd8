# What the scripts share that use the package from a new project, as an importer would.

package=$PWD
scratch=$(mktemp -d)
trap 'rm -rf "$scratch"' EXIT

shop_line="Shop: monthly, [999, 999, 999, 1099, 1099], changed on [2026-04-05]"
landlord_line="Landlord: monthly, items [0, 1, 3, 4], missed [2026-04-30]"

# Prints README.md's code blocks in a language, or just the one that has a given number.
blocks() {
  awk -v fence="\`\`\`$1" -v wanted="${2:-}" '
    /^```$/ { inside = 0 }
    inside { print }
    $0 == fence { inside = wanted == "" || ++seen == wanted }' "$package/README.md"
}

# An importer's machine has none of this one's proofs, which could hide one that can't be found.
export STET_CACHE="$scratch/cache"

# Releases the program that it reads, in a new project. Takes the lines that it should print.
releases() {
  rm -rf "$scratch/app"
  stet new "$scratch/app" tool empty > /dev/null
  cat > "$scratch/app/src/main.stet"
  (
    cd "$scratch/app"
    stet add "$package" local/recurring > /dev/null
    stet release
    out/main > printed
    printf '%s\n' "$@" | diff - printed
  )
}

# Puts a line before the first that begins with some text, in the program that it reads.
insert_before() {
  awk -v start="$1" -v line="$2" '!done && index($0, start) == 1 { print line; done = 1 } { print }'
}

# Adds a true claim that has nothing to do with series. The program then prints 2 first.
with_claim() {
  insert_before '  payments = ' '  Console.print("{larger(1, 2)}")'
  cat <<'END'

fn larger(a: Int, b: Int) -> Int {
  claim result >= a

  max(a, b)
}
END
}
