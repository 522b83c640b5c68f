#!/bin/sh
# Some rules rest on the package's signatures alone, so this checks that the compiler refuses a
# program that breaks them.
. test/helpers/common.sh

enter_new_importer

# Checks a program that has this line.
check() {
  cat > src/main.stet <<PROGRAM
import local/mixed

fn main() {
  var lanes = mixed.Lanes<Int, Int, Int, Int>.of([:a(1)])
  $1
  Console.print("{lanes.size()}")
}
PROGRAM
  stet check > "$work/printed" 2>&1
}

# Takes the error's code, and then the line.
expect_refused() {
  if check "$2" || ! grep -q "error: $1:" "$work/printed"; then
    echo "not refused with $1: $2" >&2
    cat "$work/printed" >&2
    exit 1
  fi
}

check 'lanes.lane_a()[0] = 2' || { cat "$work/printed" >&2; exit 1; }

# A lent lane can't change its length.
for lane in a b c d; do
  expect_refused unknown-member "lanes.lane_$lane().push(2)"
  expect_refused not-a-place "lanes.lane_$lane() = [2, 3]"
done

# A sequence can't change while it's being walked.
expect_refused borrow-conflict 'for batch in lanes.batches() { lanes.push(:a(batch.end)) }'
expect_refused borrow-conflict 'for batch in lanes.batches_without([:b]) { lanes.push(:a(batch.end)) }'

# There's no item to put in an unused lane.
expect_refused private-field '_ = mixed.Unused { sealed_off: () }'
