#!/bin/bash
# Orphans are collected when they end. Those that outlive the command are left alone, or waited for.
set -eu
. "$(dirname "$0")/helpers"

# A server that the build has stopped doesn't seem to run until the next sample.
cat > stop.sh <<'END'
(sleep 8 & echo $! > server.pid)
sleep 0.3
kill $(cat server.pid)
sleep 1
if kill -0 $(cat server.pid) 2>/dev/null; then echo "server won't stop"; exit 1; fi
echo stopped
END

expect_exit 0 "$PROGRAM" --every 5s sh stop.sh
echo stopped | diff - out

build_workload

expect_exit 0 "$PROGRAM" ./workload daemonizing
expect_line err 'Less 1 process left running'
expect_balanced 2
for _ in $(seq 200); do [ -e finished ] || sleep 0.1; done
rm finished

expect_exit 0 "$PROGRAM" --orphans wait ./workload daemonizing
rm finished
expect_balanced 3
expect_between "the daemon's usage" "$(amount '  by its orphans')" 29 40
if grep 'Less' err; then exit 1; fi

# A child that the accountant is born with isn't part of the build, and isn't waited for.
expect_exit 0 timeout 10 sh -c 'sleep 20 & echo $! > earlier_child; exec "$0" --orphans wait true' "$PROGRAM"
kill "$(cat earlier_child)"
expect_line err 'saw 1 process,'

# Nor does its exit bring extra samples, as an orphan's does.
expect_exit 0 sh -c 'sleep 0.2 & exec "$0" --every 1h sleep 1' "$PROGRAM"
expect_line err ' 3 samples saw 1 process,'

# There are more orphans than files to watch them with. Those that are left out are still collected.
(
  ulimit -n 40
  expect_exit 0 timeout 20 "$PROGRAM" --orphans wait sh -c 'for i in $(seq 100); do (sleep 1 &); done'
)
expect_line err 'Some readings were missed: .* open files'
expect_small_remainder 101
if grep 'Less' err; then exit 1; fi

need_perl

# The sum has a row for an orphan that's left running, or for one that was waited for.
rows='^(Less 1 process left running|Reported at exit|  by its orphans)'
expect_exit 0 "$PROGRAM" sh -c 'sleep 2 > /dev/null 2>&1 & sleep 0.3'
grep -oE "$rows" err | diff <(printf '%s\n' 'Less 1 process left running' 'Reported at exit') -

expect_exit 0 "$PROGRAM" --orphans wait sh -c '(sleep 2; perl cc.pl 0.2; echo finished) & sleep 0.3'
echo finished | diff - out
grep -oE "$rows" err | diff <(printf '%s\n' 'Reported at exit' '  by its orphans') -
