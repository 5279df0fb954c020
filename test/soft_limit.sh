#!/bin/sh
# A soft limit on processor time is for the build's processes, and not for the sampling.
set -eu
. "$(dirname "$0")/helpers"
need_perl

cat > build.sh <<'END'
for i in $(seq 60); do sleep 5 & done
perl cc.pl 3
echo "cc.pl $?"
wait
echo built
exit 3
END

ulimit -c 0
ulimit -S -t 1
expect_exit 3 "$PROGRAM" --every 1ms -o report.txt sh build.sh
printf 'cc.pl 152\nbuilt\n' | diff - out
expect_line report.txt '^The command exited with 3'
