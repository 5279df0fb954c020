#!/bin/sh
# Real processes' work is counted once, however it ends.
set -eu
. "$(dirname "$0")/helpers"
build_workload

expect_exit 0 "$PROGRAM" ./workload mixed
expect_balanced
expect_between 'the seen work' "$(amount Seen)" 98 150
expect_between 'the estimate' "$(amount Estimated)" 95 200
expect_between "the compiler's work" "$(amount 'compiler +1 ')" 98 105
expect_between "the compiler's estimate" "$(amount 'compiler +1 ' 2)" 0 0

# A helper that's caught just after the fork still has the script's name, so the count varies.
expect_between "the script's estimate" "$(amount 'script +[0-9]+ ' 2)" 95 200
expect_line err '^    \(estimated\) +.*(░|▒|▓).* ~[0-9.]+s$'
expect_line err '^script spent an estimated ~'

# The helpers are still the script's once it has turned into another program.
expect_exit 0 "$PROGRAM" ./workload handing_over
expect_balanced
expect_line err '^script spent an estimated ~'
expect_between "the script's estimate" "$(amount 'script +[0-9]+ ' 2)" 55 120
expect_line err '^  sleep {40,}[^ 0-9]'  # It's below the script, and isn't drawn from the start.
if grep '^sleep spent' err; then exit 1; fi

# A compiler is seen if another thread starts it, even once the first thread has ended.
for workload in threaded leaderless; do
  expect_exit 0 "$PROGRAM" ./workload $workload
  expect_balanced
  expect_between "the compiler's work" "$(amount 'compiler +1 ')" 48 55
done

# At this pace, many processes exit halfway through a sample.
expect_exit 0 "$PROGRAM" --every 1ms ./workload chains
expect_balanced
if grep 'Less' err; then exit 1; fi

# And here, many are waited for halfway through a read.
expect_exit 0 "$PROGRAM" --every 1ms ./workload churn
expect_balanced

expect_exit 0 "$PROGRAM" ./workload discarding
expect_balanced
expect_between 'the discarded time' "$(amount 'Less never waited for')" -55 -48
expect_line err '^workload ignores SIGCHLD'

expect_exit 0 "$PROGRAM" ./workload adopting
expect_balanced
expect_between 'the estimate' "$(amount Estimated)" 0 10
if grep 'Less' err; then exit 1; fi

expect_exit 0 "$PROGRAM" ./workload orphaning
expect_balanced 2
expect_between "the orphan's usage" "$(amount '  by its orphans')" 49 60

expect_exit 0 "$PROGRAM" ./workload crowd
expect_balanced
expect_line err ' saw [12],[0-9]{3} processes'
if grep 'Less' err; then exit 1; fi
