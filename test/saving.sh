#!/bin/sh
# A run is saved whole or not at all, and for its owner alone.
set -eu
. "$(dirname "$0")/helpers"

# An earlier file is untouched while the command runs, and has nothing beside it.
mkdir runs
echo earlier > runs/a
chmod 666 runs/a
expect_exit 3 "$PROGRAM" --save runs/a sh -c 'cat runs/a; ls -A runs; exit 3'
printf 'earlier\na\n' | diff - out
expect_line err 'Reported at exit'
[ "$(head -n 1 runs/a)" = 'accountant run' ]
[ "$(stat -c %a runs/a)" = 600 ]

# If it can't be saved, the command isn't run.
mkdir -m 555 locked
for file in missing/build.run /proc/build.run runs/a/build.run runs locked/build.run; do
  if [ $file = locked/build.run ] && [ -w locked ]; then continue; fi  # Root may write anywhere.
  expect_exit 125 "$PROGRAM" --save $file echo built
  expect_line err $file
  [ ! -s out ]
done

# A later failure still gives the report, and doesn't hide the command's failure.
for codes in 0:125 3:3; do
  mkdir doomed
  expect_exit ${codes#*:} "$PROGRAM" --save doomed/a sh -c "rmdir doomed; exit ${codes%:*}"
  expect_line err "wasn't saved.*doomed/a"
  expect_line err 'Reported at exit'
done

# A write that fails leaves the earlier run.
cp runs/a before
(ulimit -f 0; "$PROGRAM" --save runs/a true 2>&1 || echo "exit $?") | cat > err
expect_line err '^exit 125$'
cmp before runs/a
[ "$(ls -A runs)" = a ]

# The report never replaces the run, however the two are named.
ln -s runs/new link
ln runs/a twin
for files in runs/new:runs/new runs/new:./runs/new runs/new:./runs/../runs/new runs/new:link link:runs/new runs/a:twin; do
  expect_exit 2 "$PROGRAM" --save ${files%:*} -o ${files#*:} echo built
  expect_line err saved
  [ ! -s out ]
  [ ! -e runs/new ]
  cmp before runs/a
done
