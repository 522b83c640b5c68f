#!/bin/sh
# Releases the drawing benchmark from a separate project, as a user of the package would, and runs it
# at full size. Unlike the .tests files, this runs the real vector instructions.
set -eu

package=$PWD
work=$(mktemp -d)
trap 'rm -rf "$work"' EXIT

stet new "$work/user" tool empty
cd "$work/user"
rm -rf src/*.tests test
stet add "$package" local/mixed
sed 's|^import mixed|import local/mixed|' "$package/bench/drawing/main.stet" > src/main.stet
stet release
stet build --no-avx512 -o tmp/narrow

# This is what the package gave before it was tuned.
expected='[757339, 202290, 40090, 281] items, checksum 2942866620754150583'
for program in out/main tmp/narrow; do
  printed=$($program 1000000 100 100000)
  if [ "$printed" != "$expected" ]; then
    echo "$program printed: $printed" >&2
    exit 1
  fi
done
