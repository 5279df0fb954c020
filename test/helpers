# What the scripts share. Each runs in an empty folder, with the built program in $PROGRAM.

# Runs a command, saves what it prints in the files out and err, and checks its exit code.
expect_exit() {
  expected_code=$1
  shift
  code=0
  "$@" > out 2> err || code=$?
  if [ "$code" != "$expected_code" ]; then
    echo "$*: expected exit code $expected_code, but got $code: $(cat err)"
    exit 1
  fi
}

expect_line() {
  grep -qE -- "$2" "$1" || { echo "expected '$2' in $1, but got:"; cat "$1"; exit 1; }
}

# Copies in cc.pl and gen.pl, which stand for a compiler and a script with tiny helpers.
need_perl() {
  command -v perl > /dev/null || { echo "there's no perl" > "$SKIP_FILE"; exit 0; }
  cp "$(dirname "$0")"/perl/*.pl .
}

build_workload() {
  command -v cc > /dev/null || { echo "there's no C compiler" > "$SKIP_FILE"; exit 0; }
  cc -O1 -pthread -o workload "$(dirname "$0")/workload.c"
}

# Prints the Nth amount of time on the last line of the report that begins with a label, in
# hundredths of a second.
amount() {
  grep -E -- "^$1" err | tail -n 1 | grep -oE -- '-?[0-9]+\.[0-9]+s' | sed -n "${2:-1}p" |
    awk '{ printf "%.0f\n", $0 * 100 }'
}

expect_between() {
  [ "$2" -ge "$3" ] && [ "$2" -le "$4" ] ||
    { echo "expected $1 from $3 to $4, but got '$2':"; cat err; exit 1; }
}

# The kernel rounds four counters down for each process that the accountant waits for.
expect_small_remainder() {
  expect_between 'the remainder' "$(amount Unexplained)" 0 $((4 * ${1:-1}))
}

# Nothing that a process does in the ordinary way is a reason to miss a reading.
expect_balanced() {
  expect_small_remainder "$@"
  if grep 'readings were missed' err; then exit 1; fi
}
