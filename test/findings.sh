#!/bin/sh
# The report names the programs that an engineer needs to hear about.
set -eu
. "$(dirname "$0")/helpers"
need_perl

cat > pool.pl <<'END'
$SIG{CHLD} = 'IGNORE';
for (1 .. 100) {
  if (!fork) { 1 until (times)[0] + (times)[1] >= 0.01; exit 0 }
  wait;
}
print "done\n";
exit 3;
END

cat > idle.pl <<'END'
$SIG{CHLD} = 'IGNORE';
select(undef, undef, undef, 0.4);
END

# A program that throws its children's time away is named once, though it ran twice.
printf '%s\n' 'perl pool.pl' 'perl pool.pl' > build.sh
expect_exit 3 "$PROGRAM" -o report.txt sh build.sh
printf 'done\ndone\n' | diff - out
expect_line report.txt SIGCHLD
echo '2:pool.pl ignores SIGCHLD, so the work of its brief children is in no figure.' > expected
grep -n SIGCHLD report.txt | diff expected -

# One that has no children isn't, and nor is one that waits for them.
printf '%s\n' 'perl idle.pl' 'perl gen.pl 0.4' 'echo built' > build.sh
expect_exit 0 "$PROGRAM" -o report.txt sh build.sh
echo built | diff - out
if grep SIGCHLD report.txt; then exit 1; fi

# A script's tiny helpers are called out, though a compiler did far more.
printf '%s\n' 'perl gen.pl 0.3' 'perl cc.pl 2' 'echo built' > build.sh
expect_exit 0 "$PROGRAM" sh build.sh
echo built | diff - out
expect_line err '^gen\.pl spent an estimated ~'
