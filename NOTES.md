# Notes

## Open questions about the spec
- Should a retry be refused again if its reference would now mean the record that won the name? The
  ticket says that a retry is judged anew, and its first case has such a retry accepted. So rule 14
  covers an edit as it was first made, and a bare `retry` can still give Ann's job to Bo's customer.

## Rules that must always hold
1. A record that's dropped from my device is still there for everyone else. Only a delete deletes.
2. A record that I've edited stays on my device until the server has acknowledged those edits, or
   I've undone them.
3. Once my device is settled, it holds exactly the records that its present filters match and those
   they refer to, each as the server has it.
4. Whoever crashes and whenever, a record never goes from my device unless I'm told truthfully
   whether it left my slice, was deleted or was never created, or I undo my own create of it.
5. The server handles each of my edits once and in order, whatever is lost or repeated, and whoever
   crashes. An edit that I've undone counts as never made.
6. The listing gives every filter that justifies a record, and no other.
7. I hear of each arrival, change, departure and refusal exactly once, and of nothing that didn't
   happen. No crash undoes any of a reply once it's been reported or a listing has shown its effect.
8. I go on seeing my unsent edits, whatever arrives in the meantime.
9. Nobody but me changes my device's edits or filters.
10. No device changes a protected field, or deletes its record, unless the value being lost is the one
    its user saw. An edit that clashes changes nothing.
11. An edit of mine that clashed, or referred to a record whose create was refused, stays on my device,
    whole and listed once, until I retry or discard it, whatever is lost or repeated and whoever crashes.
12. After an undo, my device shows what it would if I had never made that edit.
13. An undo takes back one edit, and leaves my other edits, my conflicts and my filters alone.
14. A reference that I write to a record that I created never ends up meaning someone else's record.
15. While messages get through, my edits are acknowledged and I hear the news, however often I change
    my filters.

## Other rules
- References are followed one step: a job brings its customer, but not what the customer refers to.
- For each unprotected field, the last edit that the server accepts wins. A delete is final, so an
  edit that reaches the server after it is refused.
- Protections add up and survive crashes. They apply to each edit that the server first handles from
  then on, even one made earlier, and unsettle nobody.
- A field is stale if its value on the server differs from what the device showed just before the
  edit, unsent edits included. Only values count, and absence is a value.
- A set clashes on each stale protected field that it would change, by the last value that it gives
  the field. A delete clashes on each stale protected field. Creates and the office's edits never
  clash, and any other refusal comes first.
- An edit that clashes is refused whole, and later edits are each judged by themselves. The news has
  the server's values from when it refused.
- An edit that refers to a record whose create was refused is refused after any other reason, but
  before a clash. Only a field's last value counts, and the first such field by name is reported. In all
  else it's like an edit that clashed, even if it's a create.
- A device still shows a record from its own create while it's deleting it, or keeps it for a later edit
  after the create's refusal. A reference written then means that record.
- If an edit clashes when its record has left the slice and stays only for a later unsent edit, the
  record shows the device's last copy with the user's other edits on top, and not the values that the
  clash reported. So a retry at that point can clash again.
- A conflict isn't an unsent edit: it keeps no record on the device, shows in no record's fields and
  doesn't prevent settling. It outlasts its record's departure or deletion.
- A retry makes a record's conflicts into new edits, oldest first, and stops at the first that can't
  be made. That one and the later ones stay. An edit that clashes again is the newest conflict.
- A discard makes no edit, so it doesn't bring the device's next request forward. A retry or a discard
  that finds no conflict does nothing, and saves nothing.
- An undo takes back the newest edit that no request has carried, and never a change of filters or a
  discard. A retried edit that's undone doesn't become a conflict again.
- An undo is saved at once, and doesn't move the device's next request. One that's skipped saves
  nothing.
- An undo's news is what the last reply would have said of that record without the edit, unless the
  user has heard it already. So if an undone create hid someone else's record, that one "arrived", and
  its name can't be created again.
- In a day from `random --protect`, the office sometimes changes a job that a van is editing, so that
  edits clash in a company of any size. A van retries only if none of it would be skipped.
- A refusal is an acknowledgement: the device reports the refused edit, and stops keeping the record
  for it.
- A record's name is never used again, even after a delete. A create that's refused uses up no name.
- If two nodes create the same name, the first to reach the server has it. The other's create is
  refused, and so are its edits to what it created.
- News goes by name, also for the loser of a name. After the refusal, it hears what's true of the
  record that has the name: it "changed", "left the slice" or "was deleted".
- A user hears that a record with unsent edits has gone only once those edits are acknowledged or
  undone. Until then it's listed under the filters that the device's copy matches.
- A device can set or delete only a record that it holds. It can create one outside its slice, which
  leaves once its edits are acknowledged.
- A reference to a record that doesn't exist is allowed, and brings nothing until it does.
- A record that's only kept for its unsent edits doesn't keep the records that it refers to.
- A record is reported as changed when a reply changes the fields that the user sees, even if that's
  only because an unsent edit no longer hides the server's copy.
- A change of filters removes nothing by itself. A reply goes by the filters that asked, so a record
  can "leave the slice" though the present filters match it, and arrive again with a later reply.
- Any subscribe or unsubscribe unsettles its device, even if it leaves the filters as they were.
- A crash may cost a device a reply that nobody has seen. Its news then comes with a later reply.
- Once a device has reported a reply or been listed with it, it ignores the replies to its earlier
  requests, even after a crash. Their news comes with a later reply.
- News that `-q` leaves out counts as reported.
- A device that's down takes no edits. `show` lists what it had saved.
- A script with a mistake doesn't run at all. A command that can't be done when its turn comes is
  reported as skipped, and the script goes on and exits with 0.
- Names are made of letters, digits, `_`, `-`, `.` and any characters outside ASCII. Names and values
  are compared byte by byte, and a command can't have control characters other than tabs.
- A line ends at LF or CR LF. Any other CR is a mistake, even in a comment or at the script's end. A
  comment may hold any other character.
- An outage or a crash that comes by chance lasts 1 to 8 ticks.
- A listing cuts nothing short. A name or fields wider than 80 columns stick out of their column.
- A simulation's size has no cap. Memory is the limit.
