#!/bin/sh
# Runs scripts that are large in one way each. They take a second or so if the work grows with the
# script, and many minutes if it grows with its square.
set -eu

# Prints a line, or part of one, 200,000 times, with a different number for its %d each time.
many() {
  awk -v format="$1" 'BEGIN { for (i = 1; i <= 200000; i++) printf format, i }'
}

# Runs the commands on standard input, and expects the listings afterward to have the text $2.
expect_quick() {
  { echo 'device ann'; cat; printf '\nsettle\nshow\nshow server\n'; } > script
  timeout 30 "$PROGRAM" run --quiet script > out || { echo "$1: too slow, or it failed"; exit 1; }
  grep -qF -- "$2" out || { echo "$1: expected '$2' in the listings"; exit 1; }
}

{ echo 'ann create log/1'; many 'ann set log/1 reading%d=ok\n'; } |
  expect_quick 'ann adds fields one at a time' 'reading200000=ok'
