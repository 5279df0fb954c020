#!/bin/sh
# A parent that waits for all of its brief children at once doesn't flatten the timeline.
set -eu
. "$(dirname "$0")/helpers"
need_perl

cat > late.pl <<'END'
for (1 .. 120) {
  if (!fork) { $x++ for 1 .. 100000; exit 0 }
  select undef, undef, undef, 0.015;
}
1 while wait > 0;
select undef, undef, undef, 0.3;
END

expect_exit 0 "$PROGRAM" --width 100 perl late.pl
expect_line err 'work below it +█ is 1 processor, ▓ may be more$'
