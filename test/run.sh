#!/bin/sh
# The command runs as it would have from the shell.
set -eu
. "$(dirname "$0")/helpers"

expect_exit 7 "$PROGRAM" sh -c 'exit 7'
expect_line err 'Reported at exit'
expect_exit 137 "$PROGRAM" sh -c 'kill -9 $$'

# Its input, output, arguments, variables and other descriptors are its own.
echo in | GREETING=hello "$PROGRAM" sh -c 'cat; echo "$GREETING $1"; echo three >&3' sh --help \
  > out 2> err 3> three
printf 'in\nhello --help\n' | diff - out
expect_line three three

# Options that follow the command are its own too, and the report says if a signal ended it.
printf '%s\n' 'cat' 'echo "$@"' 'kill -TERM $$' > build.sh
echo typed | expect_exit 143 "$PROGRAM" sh build.sh --rows 0 -o x
printf '%s\n' typed '--rows 0 -o x' | diff - out
expect_line err killed

expect_exit 0 env STET_EXAMPLE=kept "$PROGRAM" printenv STET_EXAMPLE
expect_line out kept

expect_exit 127 "$PROGRAM" ./missing
expect_line err 'command not found'
touch plain
expect_exit 126 "$PROGRAM" ./plain

# A script needs no #! line, as it doesn't in a shell.
echo 'echo "built $1"; exit 5' > bare
expect_exit 126 "$PROGRAM" ./bare it
chmod +x bare
expect_exit 5 "$PROGRAM" ./bare it
expect_line out '^built it$'

# A signal that the caller ignores is ignored by the command.
(trap '' PIPE; expect_exit 0 "$PROGRAM" sh -c 'kill -PIPE $$; echo survived')
echo survived | diff - out

expect_exit 2 "$PROGRAM"
expect_exit 0 "$PROGRAM" --help
expect_line out usage

expect_exit 0 "$PROGRAM" -o report true
expect_line report 'Reported at exit'
[ ! -s err ]

# A report that can't be saved isn't lost, and doesn't hide the command's failure.
expect_exit 125 "$PROGRAM" -o missing/report echo built
echo built | diff - out
expect_line err Unexplained
expect_line err 'Reported at exit'
expect_exit 1 "$PROGRAM" -o missing/report false

# No pace makes the accountant spin.
expect_exit 0 "$PROGRAM" --every 1us sleep 0.3
expect_line err ' [0-9]{1,3} samples saw'
