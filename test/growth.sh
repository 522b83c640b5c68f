#!/bin/sh
# Checks that the times of the bulk edits, and of a walk with kinds hidden, don't grow faster than
# README.md says. Each trial has its own limit on CPU time, which is far above what it needs, so a
# busy machine won't fail this.
. test/helpers/common.sh

stet build tests/growth/main.stet -o "$work/growth"
status=0
for trial in join walk edit_the_end cross_a_section move_half filter cut_down; do
  printed=$(ulimit -t 10; "$work/growth" $trial) || printed="out of time, or crashed (exit code $?)"
  if [ "$printed" != right ]; then
    echo "$trial: $printed" >&2
    status=1
  fi
done
exit $status
