#!/bin/sh
# The timeline of a real build has the right rows and the right scale.
set -eu
. "$(dirname "$0")/helpers"
need_perl

# The timeline keeps a script whose work is nearly all estimated, and not a compiler that did less.
printf '%s\n' 'perl cc.pl 0.6' 'perl gen.pl 1.2 all-tables' 'echo built' > build.sh
expect_exit 0 "$PROGRAM" --timeline processes --rows 1 sh build.sh
echo built | diff - out
expect_line err '^[0-9]+ gen\.pl +perl gen\.pl 1\.2 all-tables$'

expect_exit 0 "$PROGRAM" --rows 2 sh build.sh
awk '/^TIMELINE/, /^\([0-9]+ other/' err | grep -oE '^ *[a-z]+\.[a-z]+' > rows
printf 'build.sh\n  gen.pl\n' | diff - rows

# A parent that waits for all of its brief children at once doesn't flatten the timeline.
cat > late.pl <<'END'
for (1 .. 120) {
  if (!fork) { $x++ for 1 .. 100000; exit 0 }
  select undef, undef, undef, 0.015;
}
1 while wait > 0;
select undef, undef, undef, 0.3;
END

expect_exit 0 "$PROGRAM" --width 100 perl late.pl
expect_line err 'work below it +█ is 1 processor, ▓ may be more$'
