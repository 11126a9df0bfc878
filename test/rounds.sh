#!/bin/sh
# Runs scripts that do the same few things round after round. They take a second or less if each round
# costs the same, and many minutes if it costs more than the one before.
set -eu

# Prints these commands for each of 50,000 rounds, with the round's number for N.
rounds() {
  awk -v commands="$1" 'BEGIN {
    count = split(commands, parts, "N")
    for (round = 1; round <= 50000; round++) {
      text = parts[1]
      for (at = 2; at <= count; at++) text = text round parts[at]
      print text
    }
  }'
}

# Runs the commands on standard input, and expects the listings afterward to have the text $2.
expect_quick() {
  {
    printf 'device ann\nann subscribe mine log\nann create log/1\nann sync\n'
    cat
    printf 'server restart\nann online\nsettle\nshow ann server\n'
  } > script
  timeout 30 "$PROGRAM" run --quiet script > out || { echo "$1: too slow, or it failed"; exit 1; }
  grep -qF -- "$2" out || { echo "$1: expected '$2' in the listings"; exit 1; }
}

rounds 'ann subscribe near job cell=N\nann set log/1 r=N\ntick 2' |
  expect_quick 'a van on the move' 'r=50000'

# Edits pile up, in each way that a request can fail to arrive and whatever else Ann does. With a
# delay, earlier requests are still on their way when she sends the next.
for trouble in 'server crash' 'faults loss=100' 'ann offline' \
  'server crash\nfaults delay=70 repeat=50' 'faults loss=100 outage=20'; do
  for habit in '' 'ann create job/N' 'ann delete log/1\nann undo' 'ann subscribe near shop cell=N' \
    'ann crash\nann restart'; do
    { printf "$trouble\n"; rounds "$habit\nann set log/1 r=N\ntick"; } |
      expect_quick "editing with '$trouble' and '$habit'" 'r=50000'
  done
done

protected='server protect job crew\nann subscribe all job\n'
clash='server create job/N\nann sync\nann set job/N crew=ann\nserver set job/N crew=bob\nann sync'

{ printf "$protected"; rounds "$clash\\nserver delete job/N"; } |
  expect_quick 'conflicts are left undecided' '50,000 conflicts, settled'
