#!/bin/sh
# Releases tests/shapes from a separate project, as a user of the package would, and has it compare
# the package with a plain list. The second release uses the narrower vector instructions.
. test/helpers/common.sh

enter_new_importer
copy_to_importer tests/shapes/main.stet tests/helpers/numbers.stet tests/helpers/plain.stet
stet release -o out/wide
stet release --no-avx512 -o out/narrow

for program in out/wide out/narrow; do
  expect_printed '43 shapes match a plain list' $program
done
