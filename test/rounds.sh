#!/bin/sh
# Runs scripts that do the same few things round after round. They take a second or less if each round
# costs the same, and many minutes if it costs more than the one before.
set -eu
. "$(dirname "$0")/quick.sh"

opening='device ann\nann subscribe mine log\nann create log/1\nann sync'
closing='server restart\nann online\nsettle\nshow ann server'

# Prints these commands for each of 50,000 rounds, with the round's number for N.
rounds() {
  awk -v commands="$1" 'BEGIN {
    count = split(commands, parts, "N")
    for (round = 1; round <= 50000; round++) {
      text = parts[1]
      for (at = 2; at <= count; at++) text = text round parts[at]
      print text
    }
  }'
}

rounds 'ann subscribe near job cell=N\nann set log/1 r=N\ntick 2' |
  expect_quick 'a van on the move' 'r=50000'

# Edits pile up, in each way that a request can fail to arrive and whatever else Ann does. With a
# delay, earlier requests are still on their way when she sends the next.
for trouble in 'server crash' 'faults loss=100' 'ann offline' \
  'server crash\nfaults delay=70 repeat=50' 'faults loss=100 outage=20'; do
  for habit in '' 'ann create job/N' 'ann delete log/1\nann undo' 'ann subscribe near shop cell=N' \
    'ann crash\nann restart'; do
    { printf "$trouble\n"; rounds "$habit\nann set log/1 r=N\ntick"; } |
      expect_quick "editing with '$trouble' and '$habit'" 'r=50000'
  done
done

protected='server protect job crew\nann subscribe all job\nserver create job/0\nserver delete job/0\n'
clash='server create job/N\nann sync\nann set job/N crew=ann\nserver set job/N crew=bob\nann sync'
lost_name='server create shop/N\nserver delete shop/N\nann create shop/N\nann create job/N at=@shop/N'

# Conflicts of either kind pile up, whatever else Ann does after each, and whether or not her replies
# have news. A reply that has none is the kind that a crash can take back.
for conflict in "$clash\\nserver delete job/N" "$lost_name\\nann sync"; do
  for habit in '' 'ann sync\nann sync' 'ann set log/1 r=N\ntick 3' 'ann sync\nann crash\nann restart' \
    'ann sync\nann create shop/0\nann undo' \
    'ann create job/0\nann set log/1 at=@job/0\nann sync\nann sync\nann discard log/1'; do
    { printf "$protected"; rounds "$conflict\\n$habit"; } |
      expect_quick "conflicts from '$conflict' with '$habit'" '50,000 conflicts, settled'
  done
done
