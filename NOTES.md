# Notes

## Rules that must always hold
1. A record that's dropped from my device is still there for everyone else. Only a delete deletes.
2. A record that I've edited stays on my device until the server has acknowledged those edits, or
   I've undone them.
3. Once my device is settled, it holds exactly the records that its present filters match and those
   they refer to, each as the server has it.
4. Whoever crashes and whenever, a record never goes from my device unless I'm told truthfully
   whether it left my slice, was deleted or was never created, or I undo my own create of it.
5. The server handles each of my edits once and in order, whatever is lost or repeated, and whoever
   crashes.
6. The listing gives every filter that justifies a record, and no other.
7. I hear of each arrival, change, departure and refusal exactly once, and of nothing that didn't
   happen. No crash undoes any of a reply once it's been reported or a listing has shown its effect.
8. I go on seeing my unsent edits, whatever arrives in the meantime.
9. Nobody but me changes my device's edits or filters.
10. No device changes a protected field, or deletes its record, unless the value being lost is the one
    its user saw. An edit that clashes changes nothing.
11. An edit of mine that clashed, or had a refused reference, stays on my device as a conflict, whole
    and listed once, until I retry or discard it, whatever is lost or repeated and whoever crashes.
12. An undo takes back one edit, which then counts as never made: my device shows what it would
    without it. My other edits, my conflicts and my filters stay.
13. While messages get through, my edits are acknowledged and I hear the news, however often I change
    my filters.
14. A reference to a record that my device shows from my own create, when I type or retry the edit,
    never ends up meaning someone else's record. Once my record has gone from my device, a retry takes
    its reference by name, so it can mean the record that won the name.

## Other rules

### Slices
- References are followed one step: a job brings its customer, but not what the customer refers to. A
  reference to a record that doesn't exist is allowed, and brings nothing until it does.
- A record that's only kept for its unsent edits doesn't keep the records that it refers to. It's
  listed under the filters that the device's copy matches, and its user hears that it has gone only once
  those edits are acknowledged or undone.
- A change of filters removes nothing by itself. A reply goes by the filters that asked, so a record
  can "leave the slice" though the present filters match it, and arrive again with a later reply.
- A record is reported as changed when a reply changes the fields that the user sees, even if that's
  only because an unsent edit no longer hides the server's copy.

### Edits and names
- A device can set or delete only a record that it holds. It can create one outside its slice, which
  leaves once its edits are acknowledged.
- A refusal is an acknowledgement: the device reports the refused edit, and stops keeping the record
  for it. Later edits are each judged by themselves.
- A record's name is never used again, even after a delete, and an edit that reaches the server after
  the delete is refused. A create that's refused uses up no name.
- If a create loses its name, its device's edits to what it created are refused too. The user then hears
  what's true of the record that has the name: it "changed", "left the slice" or "was deleted".
- A device still shows a record from its own create while it's deleting it, or keeps it for a later edit
  after the create's refusal. A reference written then means that record.

### Clashes and conflicts
- A protection applies to each edit that the server first handles from then on, even one made earlier,
  and unsettles nobody.
- A clash compares values alone, and what the device showed includes its unsent edits. A delete clashes on
  every protected field that differs. Only the last value that an edit gives a field counts, for a clash
  or for a refused reference.
- A conflict isn't an unsent edit: it keeps no record on the device, shows in no record's fields and
  doesn't prevent settling. It outlasts its record's departure or deletion. A retried edit that becomes
  a conflict again is the newest.
- If an edit clashes when its record has left the slice and stays only for a later unsent edit, the
  record shows the device's last copy with the user's other edits on top, and not the values that the
  clash reported. So a retry at that point can clash again.

### Undo and crashes
- An undo's news is what the last reply would have said of that record without the edit, unless the
  user has heard it already.
- A discard doesn't bring the device's next request forward. An undo that's skipped, and a retry or a
  discard that finds no conflict, do nothing and save nothing.
- Once a device has reported a reply or been listed with it, it ignores the replies to its earlier
  requests, even after a crash. News that `-q` leaves out counts as reported. The news of a reply that's
  ignored, or that a crash undid, comes with a later one.
- A device that's down takes no edits. `show` lists what it had saved.
- An outage or a crash that comes by chance lasts 1 to 8 ticks.

### Scripts and listings
- Names are made of letters, digits, `_`, `-`, `.` and any characters outside ASCII. Names and values
  are compared byte by byte.
- A command can't have control characters other than tabs, even in quotes. Marks of text direction,
  such as U+200F, count as control characters.
- A line ends at LF or CR LF. Any other CR is a mistake, even in a comment or at the script's end. A
  comment may hold any other character.
- A listing cuts nothing short. A name or fields wider than 80 columns stick out of their column.
- In a day from `random --protect`, the office sometimes changes a job that a van is editing, so that
  edits clash in a company of any size. A van retries only if none of it would be skipped.
