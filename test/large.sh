#!/bin/sh
# Runs a company of 50,000 jobs through a faulty day, and then a device with 100,000 unsent edits.
set -eu

"$PROGRAM" random --jobs 50000 --devices 8 --ticks 40 > day
"$PROGRAM" run --quiet day > out
[ "$(grep -c ' holds .*, settled$' out)" -ge 8 ]
[ "$(grep -c skipped out)" = 0 ]

awk 'BEGIN {
  print "device ann\nann subscribe even job odd=0\nann offline"
  for (i = 1; i <= 50000; i++) print "ann create job/" i "\nann set job/" i " odd=" i % 2
  print "tick 10\nshow\nann online\nsettle\nshow ann server"
}' > backlog
"$PROGRAM" run --quiet backlog > out
grep -q 'ann holds 50,000 records, not settled, offline$' out
grep -q 'ann holds 25,000 records, settled$' out
grep -q 'server holds 50,000 records, 0 deleted$' out
