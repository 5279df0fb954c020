#!/bin/sh
# The report names the programs that an engineer needs to hear about.
set -eu
. "$(dirname "$0")/helpers"
need_perl

cat > pool.pl <<'END'
$SIG{CHLD} = 'IGNORE';
for (1 .. 100) {
  if (!fork) { 1 until (times)[0] + (times)[1] >= 0.01; exit 0 }
  wait;
}
print "done\n";
exit 3;
END

cat > idle.pl <<'END'
$SIG{CHLD} = 'IGNORE';
select(undef, undef, undef, 0.4);
END

# A program that throws its children's time away is named once, though it ran twice.
printf '%s\n' 'perl pool.pl' 'perl pool.pl' > build.sh
expect_exit 3 "$PROGRAM" -o report.txt sh build.sh
printf 'done\ndone\n' | diff - out
expect_line report.txt SIGCHLD
echo '2:pool.pl ignores SIGCHLD, so the work of its brief children is in no figure.' > expected
grep -n SIGCHLD report.txt | diff expected -

# One that has no children isn't, and nor is one that waits for them.
printf '%s\n' 'perl idle.pl' 'perl gen.pl 0.4' 'echo built' > build.sh
expect_exit 0 "$PROGRAM" -o report.txt sh build.sh
echo built | diff - out
if grep SIGCHLD report.txt; then exit 1; fi

# A script's tiny helpers are called out, though a compiler did far more.
printf '%s\n' 'perl gen.pl 0.3' 'perl cc.pl 2' 'echo built' > build.sh
expect_exit 0 "$PROGRAM" sh build.sh
echo built | diff - out
expect_line err '^gen\.pl spent an estimated ~'

# The timeline keeps a script whose work is nearly all estimated, and not a compiler that did less.
printf '%s\n' 'perl cc.pl 0.6' 'perl gen.pl 1.2 all-tables' 'echo built' > build.sh
expect_exit 0 "$PROGRAM" --timeline processes --rows 1 sh build.sh
echo built | diff - out
expect_line err '^[0-9]+ gen\.pl +perl gen\.pl 1\.2 all-tables$'

expect_exit 0 "$PROGRAM" --rows 2 sh build.sh
awk '/^TIMELINE/, /^\([0-9]+ other/' err | grep -oE '^ *[a-z]+\.[a-z]+' > rows
printf 'build.sh\n  gen.pl\n' | diff - rows

# A compiler that's glimpsed before its exec is listed with its own command line.
printf '%s\n' 'sleep 0.2' 'exec perl cc.pl 1.2 parser.c' > wrap.sh
expect_exit 0 "$PROGRAM" --every 500ms --timeline processes sh wrap.sh
[ ! -s out ]
expect_line err '^[0-9]+ cc\.pl +perl cc\.pl 1\.2 parser\.c$'

# A script is named though it comes late in a long command line, which is shown without its middle.
cat > build.sh <<'END'
folders=$(for i in $(seq 60); do echo -I/project/third-party/vendor/module$i/lib/perl5; done)
perl $folders gen.pl 0.4 all-tables
echo built
END
expect_exit 0 "$PROGRAM" --timeline processes --rows 1 sh build.sh
echo built | diff - out
expect_line err '^gen\.pl spent'
expect_line err 'r/module20/lib/perl5 -I/project/third-party/v … I/project/third-party/vendor/module41/lib/per'
expect_line err 'gen\.pl 0\.4 all-tables$'

# A script that has exited before any sample sees it isn't passed off as its interpreter. The
# accountant is stopped until then, so that a busy machine can't let it see the first child running.
cat > slow.pl <<'END'
select undef, undef, undef, 0.3;
$SIG{CHLD} = sub { $exited = 1 };
kill 'STOP', getppid;
fork or exec 'perl', 'cc.pl', 0.1;
select undef, undef, undef, 0.01 until $exited;
$SIG{CHLD} = 'DEFAULT';
fork or exec 'perl', 'cc.pl', 1.2;
kill 'CONT', getppid;
select undef, undef, undef, 2;
1 while wait > 0;
END
expect_exit 0 "$PROGRAM" --every 1s perl slow.pl
sed -n '/^BY PROGRAM/,$p' err | tr -s ' ' | grep -oE '^(cc\.pl|perl|perl \(unknown script\)) [0-9]+' | sort > rows
printf 'cc.pl 1\nperl (unknown script) 1\n' | diff - rows
