#!/bin/sh
# Releases tests/shapes from a separate project, as a user of the package would, and has it compare
# the package with a plain list. The second release uses the narrower vector instructions.
set -eu

package=$PWD
work=$(mktemp -d)
trap 'rm -rf "$work"' EXIT

stet new "$work/user" tool empty
cd "$work/user"
rm -rf src/*.tests test
stet add "$package" local/mixed
for file in shapes/main.stet helpers/numbers.stet helpers/plain.stet; do
  sed -e 's|^import mixed|import local/mixed|' -e 's|^import /tests/helpers/|import ./|' \
    "$package/tests/$file" > "src/${file##*/}"
done

stet release -o out/wide
stet release --no-avx512 -o out/narrow

for program in out/wide out/narrow; do
  printed=$($program) || printed="$printed (exit code $?)"
  if [ "$printed" != '43 shapes match a plain list' ]; then
    echo "$program printed: $printed" >&2
    exit 1
  fi
done
