#!/bin/sh
# The accountant leaves no file written but those that are named.
set -eu
. "$(dirname "$0")/helpers"

# This is its working folder, its home and its place for temporary files.
place=$PWD/place
mkdir "$place"

# Runs a command there, and checks its exit code and all the files that it leaves.
expect_files() {
  wanted_code=$1 wanted_files=$2
  shift 2
  expect_exit "$wanted_code" env HOME="$place" TMPDIR="$place" sh -c 'cd && "$@"' sh "$@"
  found=$(ls -A "$place" | paste -sd ' ')
  [ "$found" = "$wanted_files" ] || { echo "$*: expected '$wanted_files', not '$found'"; exit 1; }
  rm -f "$place/report"
}

expect_files 0 '' "$PROGRAM" true
expect_files 0 report "$PROGRAM" -o report true
expect_files 127 '' "$PROGRAM" -o report --save run ./missing

# The command's own options name nothing.
expect_files 0 '' "$PROGRAM" true -o report --save run

expect_files 1 'report run' "$PROGRAM" -o report --save run false
cp place/run before
expect_files 0 run "$PROGRAM" --load run
expect_files 0 'report run' "$PROGRAM" --load run -o report
expect_files 2 run "$PROGRAM" --load run -o report --under 99999999
expect_files 2 run "$PROGRAM" -o report --save other --under 1 touch built

# A write that fails leaves no draft.
no_room='ulimit -f 0; exec "$PROGRAM" "$@" 2> /dev/null'
expect_files 125 run sh -c "$no_room" sh -o report --save other true
expect_files 125 run sh -c "$no_room" sh --load run -o report
cmp before place/run

# A pipe has no draft, so a request to stop doesn't wait for its reader.
mkfifo pipe
expect_exit 124 timeout -k 3 1 "$PROGRAM" --load before -o pipe
