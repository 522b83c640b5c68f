#!/bin/sh
# Checks that long records give their memory back when they're cut down. It goes by the runtime's
# own count of the memory in use.
. test/helpers/common.sh

stet build tests/memory/main.stet -o "$work/memory"
status=0
for way in cut_newest cut_oldest cut_all splice_all cut_to_fifth cut_middle keep_piece; do
  "$work/memory" $way || { echo "$way failed" >&2; status=1; }
done
exit $status
