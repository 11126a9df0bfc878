# Reviews

## 2027-01-07, at 9cd5431
One bug was found, and it's one of speed. No wrong answer or panic was seen.

### Bug: a device that keeps editing while the server can't be reached takes minutes
A van logs a reading at each tick while the server is down:

    { printf 'device ann\nann create log/1\nann sync\nann subscribe f log\nann sync\nserver crash\n'
      seq 0 39999 | sed 's|.*|ann set log/1 r=&\ntick|'
      printf 'server restart\nsettle\nshow\n'; } | tmp/main run -q

- **Right answer:** the listing of log/1, within seconds. Editing through outages and crashes is what
  SPEC.md is about, the database has one record, and the server handles nothing until the end. With
  `ann offline` and `ann online` in place of the crash and the restart, it takes 0.1 s. The costs that
  README.md warns of, a large database and `delay=100`, don't apply.
- **What it did:** it ended settled, after 4 min 35 s. 10,000 readings took 7 s, and 20,000 took 39 s.
  With `faults loss=100` in place of the crash, 20,000 took 43 s.

### For the owner to decide
Each of these follows a ticket, README.md or NOTES.md, but could hurt a user. Each was seen.
1. **A slip can't be undone one tick later if the server is down.** `server crash`, `ann delete job/1`,
   `tick`, `ann undo` gives `there's nothing to undo`, while `show` has `1 unsent edit`. The job is deleted
   for everyone once the server is back. This is the first open question in NOTES.md.
2. **A retry that's reported as skipped can delete the record.** If Ann's conflicts for job/1 are a
   delete and then a set, `ann retry job/1` prints `skipped: it's being deleted`. But it has made the
   delete, which then goes through.
3. **Undoing a retry loses the edit for good.** After `ann retry job/1` and `ann undo`, what she wrote is
   neither an edit nor a conflict, and nothing is printed.
4. **So can a retry on a namesake.** If job/1 has left the slice and Ann creates a job/1 of her own, a
   retry moves the conflict to that one. It's refused with `the name belongs to another record`, and the
   conflict is gone.
5. **A create that loses its name loses its fields too.** Only clashes are kept. Ann hears `the name is
   taken`, and what she typed is nowhere.
6. **Waiting is slow in a large company, even if nothing changes.** With 50,000 jobs and one settled
   device that holds them all, `tick 1000` takes about 17 s.
7. **A mark of text direction stops the whole script.** A Hebrew or Arabic value with U+200F or U+061C
   gets `the line has a control character`, even in quotes. So does one with U+200E or U+2028.

### What was tried
- The 15 examples and the ticket's 7 cases, on the built program.
- 10,000 random scripts with faults, protections, retries and undos, listed after each line. The news of
  each tick and sync was checked against the listings, and each settled device against the server's.
- 10,000 scripts in which a reply comes between up to four edits and their undos, against the same
  script without those edits. The listings always agreed. So did the news, but for two with an extra
  `changed`, which was true: a clash was taken back in a record that the edit had kept on the device.
- Odd text (Unicode spaces and marks, quotes, `#`, `@`, a lone CR, bad UTF-8), numbers at their limits,
  empty scripts, unreadable files, a full disk, and piping the program into itself.
- Size: 100,000 devices, 1,000 devices or 1,000 filters over 50,000 jobs, 100,000 undos with crashes in
  between, a million faulty ticks and a 20 MB value. Each took under 5 s.
