#!/bin/sh
# A real build is saved, and then looked at again.
set -eu
. "$(dirname "$0")/helpers"
need_perl

printf '%s\n' 'perl cc.pl 0.3' 'sleep 2.5' 'perl gen.pl 0.6' 'echo failed' 'exit 3' > build.sh
expect_exit 3 "$PROGRAM" --save build.run --width 80 -o live.txt sh build.sh
echo failed | diff - out
expect_exit 0 "$PROGRAM" --load build.run --width 80 -o loaded.txt
[ ! -s out ]
cmp live.txt loaded.txt

expect_exit 0 "$PROGRAM" --load build.run --from 2s --to 1h -o late.txt
[ ! -s out ]
cat > expected <<'END'
The command exited with 3
Showing 2.00s to
TIMELINE
gen.pl spent
Seen in samples
Estimated
Seen at other times
Estimated at other times
Unexplained
Reported at exit
END
grep -oE "cc\.pl|orphan|60m00|^($(paste -sd '|' expected))" late.txt | diff expected -

expect_exit 2 "$PROGRAM" --load build.run --from 1h
[ ! -s out ]

# A run may come from a pipe, and a report that's lost is a failure.
cat build.run | "$PROGRAM" --load /dev/stdin --width 80 | cmp live.txt -
expect_exit 125 sh -c '"$PROGRAM" --load build.run > /dev/full'
expect_line err 'the report was lost'
expect_exit 125 "$PROGRAM" --load build.run -o missing/report.txt
expect_line err '^THE SUM'

# A reader that has gone is no failure.
expect_exit 0 perl -e 'pipe R, W; close R; open STDOUT, ">&W"; exec @ARGV' "$PROGRAM" --load build.run

for file in live.txt /dev/zero; do
  expect_exit 125 "$PROGRAM" --load $file
  expect_line err "$file.*: not a saved run"
  [ ! -s out ]
done
