#!/bin/sh
# A real build is saved, and then narrowed to one process and all that it started.
set -eu
. "$(dirname "$0")/helpers"
need_perl

cp cc.pl other.pl
printf '%s\n' 'echo $$ > build.pid' 'perl other.pl 0.3' 'sh lib.sh' 'echo built' > build.sh
printf '%s\n' 'echo $$ > lib.pid' 'perl cc.pl 0.4' 'exec perl gen.pl 1.4' > lib.sh
expect_exit 0 "$PROGRAM" --save build.run sh build.sh
echo built | diff - out

sum='Seen in samples|Estimated|Unexplained|Reported at exit'
rest='(Seen|Estimated) (in other processes|at other times)'

expect_exit 0 "$PROGRAM" --load build.run --width 100 --under "$(cat lib.pid)"
cat > expected <<'END'
The command exited with 0
Showing
gen.pl and all below it.
TIMELINE
  gen.pl
  cc.pl
gen.pl spent
Seen in samples
Estimated
Seen in other processes
Estimated in other processes
Unexplained
Reported at exit
END
starts='The command exited with 0|Showing|TIMELINE|  cc\.pl|  gen\.pl|gen\.pl spent'
grep -oE "other\.pl|build\.sh|orphan|gen\.pl and all below it\.$|^($starts|$rest|$sum)" out |
  diff expected -

expect_exit 0 "$PROGRAM" --load build.run --width 100 --under "$(cat build.pid)" --from 0s --to 1h
cat > expected <<'END'
Showing 0.00s to
build.sh and all below it.
other.pl 1
Seen in samples
Estimated
Seen in other processes 0.00s
Estimated in other processes ~0.00s
Seen at other times 0.00s
Estimated at other times ~0.00s
Unexplained
Reported at exit
END
tr -s ' ' < out |
  grep -oE "build\.sh and all below it\.$|^(Showing 0\.00s to|other\.pl 1|$rest .*|$sum)" |
  diff expected -

expect_exit 2 "$PROGRAM" --load build.run --under 99999999
expect_line err 99999999
[ ! -s out ]

expect_exit 2 "$PROGRAM" --under 1 echo built
expect_line err load
[ ! -s out ]

# If none of the chosen processes ran in the stretch, there's just the opening and the sum. The
# warning is still the whole run's.
cat > pool.pl <<'END'
$SIG{CHLD} = 'IGNORE';
if (!fork) { select undef, undef, undef, 0.5; exit 0 }
wait;
END
printf '%s\n' 'perl pool.pl' 'sleep 1' 'sh lib.sh' 'echo built' > build.sh
printf '%s\n' 'echo $$ > lib.pid' 'perl cc.pl 0.3' 'sleep 0.2' 'true' > lib.sh
expect_exit 0 "$PROGRAM" --save build.run sh build.sh
echo built | diff - out
expect_line err SIGCHLD

expect_exit 0 "$PROGRAM" --load build.run --under "$(cat lib.pid)" --to 1s
cat > expected <<END
pool.pl ignores SIGCHLD, so the work of its brief children is in no figure.
Showing 0.00s to 1.00s.
Showing $(cat lib.pid) lib.sh and all below it.

THE SUM
Seen in samples
Estimated
Seen in other processes
Estimated in other processes
Seen at other times
Estimated at other times
Unexplained
Reported at exit
END
sed -E '1d; s/  +~?-?[0-9.]+s$//' out | diff expected -
