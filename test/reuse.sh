#!/bin/sh
# A real process number is reused between two samples.
set -eu
. "$(dirname "$0")/helpers"
build_workload
cp workload second

expect_two_accounts() {
  expect_balanced
  expect_between "the first's work" "$(amount 'first +1 ')" 28 35
  expect_between "the second's work" "$(amount 'second +1 ')" 58 65
}

# The workload exits with 3 if it isn't allowed to choose a number.
choosing=0
"$PROGRAM" ./workload choosing 2> err || choosing=$?
if [ "$choosing" != 3 ]; then
  expect_between 'the exit code' "$choosing" 0 0
  expect_two_accounts
fi

if [ "$(cat /proc/sys/kernel/pid_max)" -le 65536 ]; then
  expect_exit 0 "$PROGRAM" ./workload cycling
  expect_two_accounts
elif [ "$choosing" = 3 ]; then
  echo "this user can't choose a process number, and there are too many to use up" > "$SKIP_FILE"
fi
