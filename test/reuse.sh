#!/bin/sh
# A real process number is reused between two samples.
set -eu
. "$(dirname "$0")/helpers"
build_workload
if [ "$(cat /proc/sys/kernel/pid_max)" -gt 65536 ]; then
  echo "it would take too long to use up this machine's process numbers" > "$SKIP_FILE"
  exit 0
fi

cp workload second
expect_exit 0 "$PROGRAM" ./workload reusing
expect_balanced
expect_between "the first's work" "$(amount 'first +1 ')" 28 35
expect_between "the second's work" "$(amount 'second +1 ')" 58 65
