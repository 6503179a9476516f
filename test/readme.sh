#!/bin/sh
# Runs each program in README.md as a user would, and expects the text that's shown after it.
set -e
. test/new_project.inc

# Prints the nth block that's fenced with this language.
block() {
  awk -v fence="\`\`\`$1" -v wanted="$2" '
    $0 == "```" { is_inside = 0 }
    is_inside { print }
    $0 == fence { is_inside = (++seen == wanted) }
  ' "$package/README.md"
}

count=$(grep -c '^```stet$' "$package/README.md")
for n in $(seq "$count"); do
  block stet "$n" > src/main.stet
  stet build --dev -o main
  ./main > printed
  block text "$n" | diff - printed
done
