# Reviews

## 2027-01-07, at 9cd5431
One bug was found, and it's one of speed. No wrong answer or panic was seen.

### Bug: a device that keeps editing while the server can't be reached takes minutes
A van logs a reading at each tick while the server is down:

    { printf 'device ann\nann create log/1\nann sync\nann subscribe f log\nann sync\nserver crash\n'
      seq 0 39999 | sed 's|.*|ann set log/1 r=&\ntick|'
      printf 'server restart\nsettle\nshow\n'; } | tmp/main run -q

- **Right answer:** the listing of log/1, within seconds. Editing through outages and crashes is what
  SPEC.md is about, the database has one record, and the server handles nothing until the end. With
  `ann offline` and `ann online` in place of the crash and the restart, it takes 0.1 s. The costs that
  README.md warns of, a large database and `delay=100`, don't apply.
- **What it did:** it ended settled, after 4 min 35 s. 10,000 readings took 7 s, and 20,000 took 39 s.
  With `faults loss=100` in place of the crash, 20,000 took 43 s.

### For the owner to decide
Each of these follows a ticket, README.md or NOTES.md, but could hurt a user. Each was seen.
1. **A slip can't be undone one tick later if the server is down.** `server crash`, `ann delete job/1`,
   `tick`, `ann undo` gives `there's nothing to undo`, while `show` has `1 unsent edit`. The job is deleted
   for everyone once the server is back. This is the first open question in NOTES.md.
2. **A retry that's reported as skipped can delete the record.** If Ann's conflicts for job/1 are a
   delete and then a set, `ann retry job/1` prints `skipped: it's being deleted`. But it has made the
   delete, which then goes through.
3. **Undoing a retry loses the edit for good.** After `ann retry job/1` and `ann undo`, what she wrote is
   neither an edit nor a conflict, and nothing is printed.
4. **So can a retry on a namesake.** If job/1 has left the slice and Ann creates a job/1 of her own, a
   retry moves the conflict to that one. It's refused with `the name belongs to another record`, and the
   conflict is gone.
5. **A create that loses its name loses its fields too.** Only clashes are kept. Ann hears `the name is
   taken`, and what she typed is nowhere.
6. **Waiting is slow in a large company, even if nothing changes.** With 50,000 jobs and one settled
   device that holds them all, `tick 1000` takes about 17 s.
7. **A mark of text direction stops the whole script.** A Hebrew or Arabic value with U+200F or U+061C
   gets `the line has a control character`, even in quotes. So does one with U+200E or U+2028.

### What was tried
- The 15 examples and the ticket's 7 cases, on the built program.
- 10,000 random scripts with faults, protections, retries and undos, listed after each line. The news of
  each tick and sync was checked against the listings, and each settled device against the server's.
- 10,000 scripts in which a reply comes between up to four edits and their undos, against the same
  script without those edits. The listings always agreed. So did the news, but for two with an extra
  `changed`, which was true: a clash was taken back in a record that the edit had kept on the device.
- Odd text (Unicode spaces and marks, quotes, `#`, `@`, a lone CR, bad UTF-8), numbers at their limits,
  empty scripts, unreadable files, a full disk, and piping the program into itself.
- Size: 100,000 devices, 1,000 devices or 1,000 filters over 50,000 jobs, 100,000 undos with crashes in
  between, a million faulty ticks and a 20 MB value. Each took under 5 s.

## 2027-01-07, at aa63119
A second review of the same code, which looked where the first didn't. Two more bugs were found. No wrong
answer or panic was seen.

### Bug: a device that keeps changing its filters never syncs, even with no faults
A van on the move changes its filter at every second tick, and logs a reading:

    { printf 'device ann\nann subscribe mine log\nann create log/1\n'
      seq 20000 | sed 's|.*|ann subscribe near job cell=&\nann set log/1 r=&\ntick 2|'
      printf 'show ann\ntraffic\nsettle\n'; } | tmp/main run -q

- **Right answer:** her edits are acknowledged as she goes, and the run takes seconds. Changing filters
  are what SPEC.md is about, no message is lost, and the database has one record. With `tick 3` in place of
  `tick 2`, she's settled at the `show`, and the run takes 0.2 s.
- **What it did:** after 40,000 ticks she had `20,001 unsent edits`, and `traffic` gave `0 lost, 19999
  ignored as stale`. The run took 2 min, and a like one with 30,000 moves took 7 min.
- She hears no news either, until she stops, and it's enough to subscribe to the same filter again. After
  `server delete job/1` and 50 times `ann subscribe f job`, `tick 2`, she still lists job/1 under `[f]`.

### Bug: conflicts that are left undecided make syncing take minutes
Jobs come and go, Ann's claim to each one clashes, and she never discards the conflicts:

    { printf 'device ann\nserver protect job crew\nann subscribe f job\n'
      for i in $(seq 20000); do
        printf '%s\n' "server create job/$i" 'ann sync' "ann set job/$i crew=ann" \
          "server set job/$i crew=bob" 'ann sync' "server delete job/$i"
      done
      printf 'settle\nshow\n'; } | tmp/main run -q

- **Right answer:** the listing of her 20,000 conflicts, within seconds. README.md says that many conflicts
  stay quick, no message carries them, and the database never has more than one record. With
  `ann discard job/$i` after each delete, it takes 0.3 s.
- **What it did:** it listed them after 4 min 29 s. 5,000 jobs took 7 s, and 10,000 took 55 s.

### For the owner to decide
Each of these follows a ticket, README.md or NOTES.md, but could hurt a user. Each was seen. The numbers go
on from the first review's.

8. **A job can end up with someone else's customer.** Ann creates `customer/7 name=Ada` and a job that
   refers to it, but Bob's `customer/7 name=Bo` reaches the server first. Her customer is refused and her job
   is accepted, so it's now Bo's job for everyone. Her news names only the customer.
9. **A retry can overwrite its user's own later work.** With `crew` protected, Ann's
   `set job/1 crew=ann status=started` clashes, and her later `set job/1 status=done` is accepted.
   `ann retry job/1` puts the job back to `started`, with nothing printed.
10. **A clash that takes a job out of the slice can't be retried.** Ann follows open jobs, the office cancels
    one, and her `status=done hours=3` clashes. The retry gets `it isn't on the device`, so she has to widen
    her filters first. Cancelling a job is the example in the ticket on protected fields.
11. **Some slips in a script pass without a word.** `note=gate #4 crew=ann` loses the crew to a comment. The
    filter `status==open` looks for the text `=open`. With a no-break space in the middle,
    `status=open district=north` is one field, though it's listed just like two, and `status=open` misses it.

### What was tried
- The ticket's promise that older scripts print the same, against a build from before undo (f74ce8b): 2,000
  days from `random`, with extreme seeds and sizes, and 10,000 random scripts with faults of up to 100%. All
  gave the same bytes, and no day had a skipped line. Large scripts were about as fast.
- 5,000 random scripts with undos, run twice and with `-q`. The 2,000 days again with `-q`, a byte order
  mark, CR LF and a comment on each line.
- A script cut short at each of its 4,710 bytes, and 5,000 with damaged words. Each either ran, or was
  refused before anything ran.
- A script reached through a link, a loop of links or a slow pipe, replaced during its run, given twice, or
  with the output appended to it. Closed input and output, and joined emoji and Persian text in values.
- 25 kinds of long script, each at two sizes, in search of work that grows too fast. That found the two bugs.
  The next slowest was 5,000 edits, a tick apart, to a record with a 2 MB value, which took 15 s.
