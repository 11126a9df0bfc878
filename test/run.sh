#!/bin/sh
# Tests the output and exit codes of the built program, $PROGRAM. It runs in an empty folder.
set -eu

# Runs a command, saves what it prints in the files out and err, and checks its exit code.
expect_exit() {
  expected_code=$1
  shift
  code=0
  "$@" > out 2> err || code=$?
  if [ "$code" != "$expected_code" ]; then
    echo "$*: expected exit code $expected_code, but got $code: $(cat err)"
    exit 1
  fi
}

expect_text() {
  grep -qF -- "$2" "$1" || { echo "expected '$2' in $1, but got: $(cat "$1")"; exit 1; }
}

cat > script <<'END'
device ann
server create shop/1
server create job/1 at=@shop/1
ann subscribe jobs job
settle
server delete job/1
settle
END
expect_exit 0 "$PROGRAM" run < script
expect_text out 'ann: job/1 was deleted'
expect_text out 'ann: shop/1 left the slice'

echo 'ann fly' >> script
expect_exit 1 "$PROGRAM" run script
expect_text err 'line 8'

expect_exit 2 "$PROGRAM" run missing
expect_text err 'no such file or folder'

expect_exit 0 "$PROGRAM" --help
expect_text out usage

# A seed's day only changes when a ticket says that it may.
expect_exit 0 "$PROGRAM" random --seed 7 --ticks 300
cksum < out > sum
expect_text sum '1979115114 16322'

# Output that can't be written is an error, on systems that have a device for trying that.
if [ -w /dev/full ]; then
  echo traffic > script
  for command in 'run script' random; do
    expect_exit 3 sh -c "\"\$PROGRAM\" $command > /dev/full"
    expect_text err 'the output is incomplete'
  done
fi
