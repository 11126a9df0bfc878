#!/bin/sh
# Runs scripts that are large in one way each. They take a second or so if the work grows with the
# script, and many minutes if it grows with its square.
set -eu
. "$(dirname "$0")/quick.sh"

opening='device ann'
closing='settle\nshow\nshow server'

# Prints a line, or part of one, 200,000 times, with a different number for its %d each time.
many() {
  awk -v format="$1" 'BEGIN { for (i = 1; i <= 200000; i++) printf format, i }'
}

for who in ann server; do
  { echo "$who create log/1"; many "$who set log/1 reading%d=ok\n"; } |
    expect_quick "$who adds fields one at a time" 'reading200000=ok'

  { printf '%s create job/1 photo=' "$who"; many '%050d'; many "\n$who set job/1 visits=%d"; } |
    expect_quick "$who edits beside a large value" 'visits=200000'

  { many "$who create job/%d\n"; many "$who delete job/%d\n"; } |
    expect_quick "$who deletes many records" '200,000 deleted'
done

{ echo 'ann subscribe f job'; echo 'server create shop/1'; many 'ann create job/%d at=@shop/1\n'; } |
  expect_quick 'many records refer to one' 'ann holds 200,001 records, settled'

{
  echo 'ann subscribe f route'
  many 'server create shop/%d\n'
  printf 'server create route/1'
  many '%d\n' | sed 's|.*| stop&=@shop/&|' | tr -d '\n'
} | expect_quick 'one record refers to many' 'ann holds 200,001 records, settled'

{
  many 'server create shop/%d\n'
  many 'ann create shop/%d\n'
  printf 'ann create route/1'
  many '%d\n' | sed 's|.*| stop&=@shop/&|' | tr -d '\n'
} | expect_quick 'one record refers to many refused ones' 'ann holds 0 records, 1 conflict, settled'

{
  printf 'server create job/0\nann create job/0\n'
  seq 200000 | awk '{ print "ann create job/" $1 " after=@job/" $1 - 1 }'
} | expect_quick 'a long chain of refusals' 'ann holds 0 records, 200,000 conflicts, settled'

{ echo 'server create job/1'; many 'ann subscribe f%d job\n'; } |
  expect_quick 'many filters' 'ann holds 1 record, settled'

# Ann has a conflict for each of many jobs.
clash_in_many_jobs() {
  printf 'server protect job\nann subscribe f job\n'
  many 'server create job/%d\n'
  echo 'ann sync'
  many 'ann set job/%d crew=ann\n'
  many 'server set job/%d crew=bob\n'
  echo 'ann sync'
}

clash_in_many_jobs | expect_quick 'many conflicts' '200,000 records, 200,000 conflicts, settled'
for verb in retry discard; do
  { clash_in_many_jobs; many "ann $verb job/%d\n"; } |
    expect_quick "$verb many conflicts" 'ann holds 200,000 records, settled'
done

one_job='server create job/1\nann subscribe f job crew=\nann sync\n'

{
  printf "${one_job}server protect job\nserver set job/1 crew=bob\n"
  many 'ann set job/1 crew=%d\n'
  echo 'ann sync'
  many 'ann retry job/1 # %d\n'
} | expect_quick 'many retries that are skipped' 'ann holds 0 records, 200,000 conflicts, settled'

{
  printf "${one_job}server protect job"; many ' f%d'
  printf '\nann set job/1'; many ' f%d=ann'
  printf '\nann delete job/1\nserver set job/1'; many ' f%d=bob'
} | expect_quick 'edits clash on many fields' 'ann holds 1 record, 2 conflicts, settled'

{
  echo 'ann create log/1'
  many 'ann set log/1 reading%d=ok\nann create job/1\nann undo\n'
  many 'ann create job/%d\n'
  many 'ann undo # %d\nann undo\n'
} | expect_quick 'many undos' 'server holds 1 record, 0 deleted'

# A reply that removes many jobs comes while Ann has an edit of each that she can still undo.
{
  echo 'ann subscribe f job'
  many 'server create job/%d\n'
  echo 'ann sync'
  many 'server delete job/%d\n'
  echo 'tick 2'
  many 'ann set job/%d crew=ann\n'
  printf 'ann offline\nfaults delay=100\ntick\nfaults\nann online\ntick\n'
  many 'ann undo # %d\n'
  echo 'ann offline'
} | expect_quick 'many undos bring news' 'ann holds 0 records, settled, offline'
