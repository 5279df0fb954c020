#!/bin/sh
# Each process is listed under the right name, and with the right command line.
set -eu
. "$(dirname "$0")/helpers"

# A process is listed with the command line that it ended with.
expect_exit 0 "$PROGRAM" --timeline processes sh -c 'sleep 0.3; exec sleep 0.5'
expect_line err '^[0-9]+ sleep .*·.* 0\.[0-9]+s$'
expect_line err '^[0-9]+ sleep +sleep 0\.5$'

# A script is still found after nearly as many arguments as Linux usually allows.
echo 'sleep 1; true' > last.sh
expect_exit 0 "$PROGRAM" --timeline processes sh -c 'exec sh $(yes -- -eeeeeeeeeeeeeeeeeu | head -n 70000) last.sh'
expect_line err '^[0-9]+ last\.sh +sh -e.{995} … .{992} last\.sh$'

need_perl

# A compiler that's glimpsed before its exec is listed with its own command line.
printf '%s\n' 'sleep 0.2' 'exec perl cc.pl 1.2 parser.c' > wrap.sh
expect_exit 0 "$PROGRAM" --every 500ms --timeline processes sh wrap.sh
[ ! -s out ]
expect_line err '^[0-9]+ cc\.pl +perl cc\.pl 1\.2 parser\.c$'

# A script is named though it comes late in a long command line, which is shown without its middle.
cat > build.sh <<'END'
folders=$(for i in $(seq 60); do echo -I/project/third-party/vendor/module$i/lib/perl5; done)
perl $folders gen.pl 0.4 all-tables
echo built
END
expect_exit 0 "$PROGRAM" --timeline processes --rows 1 sh build.sh
echo built | diff - out
expect_line err '^gen\.pl spent'
expect_line err 'r/module20/lib/perl5 -I/project/third-party/v … I/project/third-party/vendor/module41/lib/per'
expect_line err 'gen\.pl 0\.4 all-tables$'

# A script that has exited before any sample sees it isn't passed off as its interpreter. The
# accountant is stopped until then, so that a busy machine can't let it see the first child running.
cat > slow.pl <<'END'
select undef, undef, undef, 0.3;
$SIG{CHLD} = sub { $exited = 1 };
kill 'STOP', getppid;
fork or exec 'perl', 'cc.pl', 0.1;
select undef, undef, undef, 0.01 until $exited;
$SIG{CHLD} = 'DEFAULT';
fork or exec 'perl', 'cc.pl', 1.2;
kill 'CONT', getppid;
select undef, undef, undef, 2;
1 while wait > 0;
END
expect_exit 0 "$PROGRAM" --every 1s perl slow.pl
sed -n '/^BY PROGRAM/,$p' err | tr -s ' ' | grep -oE '^(cc\.pl|perl|perl \(unknown script\)) [0-9]+' | sort > rows
printf 'cc.pl 1\nperl (unknown script) 1\n' | diff - rows
