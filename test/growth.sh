#!/bin/sh
# Checks that the times of the bulk edits, and of a walk with kinds hidden, don't grow faster than
# README.md says. The limit is on CPU time, and is far above what they need, so a busy machine won't
# fail this.
. test/helpers/common.sh

stet build tests/growth/main.stet -o "$work/growth"
printed=$(ulimit -t 30; "$work/growth") || printed="$printed (exit code $?)"
if [ "$printed" != '3000000 culled, 1000000 pieces, [10000000, 1, 0] batches' ]; then
  echo "it printed: $printed" >&2
  exit 1
fi
