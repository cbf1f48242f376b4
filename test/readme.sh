#!/bin/sh
# Runs each program in README.md as a user would, and compares what it prints with the text below it.
set -eu

package=$PWD
program=$(mktemp -d)
trap 'rm -rf "$program"' EXIT

# Prints the README's nth block in this language.
block() {
  awk -v fence="\`\`\`$1" -v wanted="$2" '
    $0 == "```" { inside = 0 }
    inside { print }
    $0 == fence && ++seen == wanted { inside = 1 }
  ' "$package/README.md"
}

cd "$program"
stet new . tool empty
stet add "$package" you/sampled
for n in $(seq "$(grep -c '^```stet$' "$package/README.md")"); do
  block stet "$n" > src/main.stet
  stet run src/main.stet > printed.txt
  block text "$n" | diff - printed.txt
done
