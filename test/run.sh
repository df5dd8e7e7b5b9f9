#!/bin/sh
# Tests the output and exit codes of the built program, $PROGRAM. It runs in an empty folder.
set -eu

# Runs a command, saves what it prints in the files out and err, and checks its exit code.
expect_exit() {
  expected_code=$1
  shift
  code=0
  "$@" > out 2> err || code=$?
  if [ "$code" != "$expected_code" ]; then
    echo "$*: expected exit code $expected_code, but got $code: $(cat err)"
    exit 1
  fi
}

expect_text() {
  grep -qF -- "$2" "$1" || { echo "expected '$2' in $1, but got: $(cat "$1")"; exit 1; }
}

printf '0 10 900\n10 0 500\n' > in
expect_exit 1 "$PROGRAM" in
expect_text err 'line 2'

printf '0 10 500\n10 10 500\n20 10 500\n' > constant
expect_exit 3 "$PROGRAM" constant
expect_text err "can't tell the initial rate from the dead time"

# A long series without noise: 5e7 counts a second, a half-life of 20,000 s and a dead time of 4 ns.
awk 'BEGIN {
  decay = log(2) / 20000
  for (t = 0; t < 100000; t++) {
    ratio = (1 + 0.2 * exp(-decay * t)) / (1 + 0.2 * exp(-decay * (t + 1)))
    printf "%d,1,%.0f\n", t, log(ratio) / (decay * 4e-9)
  }
}' > long
expect_exit 0 "$PROGRAM" long
grep -q '^initial rate  *50000000 ' out
grep -q '^half-life  *20000 ' out
grep -q '^dead time  *4e-09 ' out
[ "$(wc -l < out)" -eq 100010 ]

# Two half-lives earlier, the rate was four times as high, and the rest of the report is the same.
grep -v 'initial rate' out > rest
expect_exit 0 "$PROGRAM" long --at -40000
grep -q '^initial rate  *2e+08 ' out
expect_text out 'the true rate at -40000 s.'
grep -v 'initial rate' out | cmp - rest

# The same source above a background of a million counts a second, and a blank of 10,000 intervals.
awk 'BEGIN {
  decay = log(2) / 20000
  for (t = 0; t < 100000; t++) {
    ratio = (1.004 + 0.2 * exp(-decay * t)) / (1.004 + 0.2 * exp(-decay * (t + 1)))
    printf "%d,1,%.0f\n", t, (log(ratio) / (decay * 4e-9) + 1e6) / 1.004
  }
}' > long
awk 'BEGIN { for (t = 0; t < 10000; t++) printf "%d,1.004,1000000\n", 2 * t }' > blank
expect_exit 0 "$PROGRAM" long --blank blank
grep -q '^initial rate  *50000000 ' out
grep -q '^half-life  *20000 ' out
grep -q '^dead time  *4e-09 ' out
grep -q '^background  *1000000 ' out
[ "$(wc -l < out)" -eq 110013 ]

printf '0 10 7000\n10 10 4000\n20 10 2100\n' > short
if [ -w /dev/full ]; then
  expect_exit 4 sh -c '"$PROGRAM" short > /dev/full'
  expect_text err 'the output is incomplete'
fi

expect_exit 2 "$PROGRAM" missing
expect_text err 'no such file or folder'

expect_exit 2 "$PROGRAM" short --blank .

expect_exit 0 "$PROGRAM" --help
expect_text out usage
