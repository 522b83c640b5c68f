#!/bin/sh
# Runs each of README.md's examples from a separate project, and checks that it prints the block of
# text that follows it.
. test/helpers/common.sh

# Takes a language and a number n, and prints README.md's nth block in that language.
block() {
  awk -v fence="\`\`\`$1" -v wanted="$2" '
    $0 == "```" { is_inside = 0 }
    is_inside { print }
    $0 == fence { is_inside = (++seen == wanted) }
  ' "$package/README.md"
}

enter_new_importer
examples=$(grep -c '^```stet$' "$package/README.md")
for number in $(seq "$examples"); do
  block stet "$number" > src/main.stet
  expect_printed "$(block text "$number")" stet run src/main.stet
done
