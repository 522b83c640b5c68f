#!/bin/sh
# Releases the drawing benchmark from a separate project, as a user of the package would, and runs it
# at full size. Unlike the .tests files, this runs the real vector instructions.
. test/helpers/common.sh

enter_new_importer
copy_to_importer bench/drawing/main.stet
stet release
stet build --no-avx512 -o tmp/narrow

# This is what the package gave before it was tuned.
answer='[757339, 202290, 40090, 281] items, checksum 2942866620754150583'
for program in out/main tmp/narrow; do
  expect_printed "$answer" $program 1000000 100 100000
done
