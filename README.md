# slices

A field app can't hold a whole company's database, so each device keeps only its *slice*: the records
that its filters match, and those that these refer to. This program simulates a server and such
devices, so that you can try the rules that they sync by, and see what each device holds and why.

The devices keep editing and changing their filters through lost, repeated and delayed messages,
outages and crashes. When a record goes from a device, its user is told whether it left her slice, was
deleted or was never created. The end of this page says [what's proved](#whats-proved) and
[what's only tested](#whats-only-tested).

## Running it
The program's main job is to run a script, which says what the devices and the office do. The office
is whoever edits at the server itself. From the project's folder, these commands build the program as
tmp/main and run an example.

```
stet build
tmp/main run examples/districts.txt
```

This is the script, examples/districts.txt.

```
# Ann works the north, and Bob the south.
device ann bob
server create customer/ada name="Ada's Bakery"
server create customer/bo name="Bo's Garage"
server create job/1 status=open district=north customer=@customer/ada
server create job/2 status=open district=north customer=@customer/bo
server create job/3 status=open district=south customer=@customer/bo
ann subscribe north job status=open district=north
bob subscribe south job status=open district=south
settle

# Ann closes a job while she's out of range. The office moves her other job to Bob, and deletes his.
ann offline
ann set job/1 status=done
server set job/2 district=south
server delete job/3
tick 5
show ann

# Once she's back, her edit gets through, and only then does the job go.
ann online
settle
show ann bob server
```

This is all that it prints.

```
[3] ann: customer/ada arrived
[3] ann: customer/bo arrived
[3] ann: job/1 arrived
[3] ann: job/2 arrived
[3] bob: customer/bo arrived
[3] bob: job/3 arrived
[3] ann: went offline
[6] bob: job/2 arrived
[6] bob: job/3 was deleted
[8] ann holds 4 records, not settled, offline
    filter north: job status=open district=north
    customer/ada  name="Ada's Bakery"                                [awaiting sync]
    customer/bo   name="Bo's Garage"                                 [north via job/2]
    job/1         customer=@customer/ada district=north status=done  [1 unsent edit]
    job/2         customer=@customer/bo district=north status=open   [north]
[8] ann: came online
[12] ann: customer/ada left the slice
[12] ann: customer/bo left the slice
[12] ann: job/1 left the slice
[12] ann: job/2 left the slice
[12] ann holds 0 records, settled
    filter north: job status=open district=north
[12] bob holds 2 records, settled
    filter south: job status=open district=south
    customer/bo  name="Bo's Garage"                                [south via job/2]
    job/2        customer=@customer/bo district=south status=open  [south]
[12] server holds 4 records, 1 deleted
    customer/ada  name="Ada's Bakery"
    customer/bo   name="Bo's Garage"
    job/1         customer=@customer/ada district=north status=done
    job/2         customer=@customer/bo district=south status=open
```

The number at the start of a line is the time, in ticks. A line such as `ann: job/1 arrived` is an
event, and `run -q` leaves those out. The rest comes from `show`, which lists what a node holds and
why. An edit is *unsent* until the server has acknowledged it, and keeps its record on the device.

In a listing, `north` means that this filter matches the record, and `north via job/2` that it matches
a record which refers to this one. `awaiting sync` means that a change on the device has left the record
with no reason to be there, and the server has yet to answer. A device is *settled* when it has no unsent
edits, and has heard the database's latest version in reply to a request made since its last
`subscribe` or `unsubscribe`. A reply to an earlier request still counts: it acknowledges edits, and
brings the news for the filters that asked.

Without a file, `run` reads its script from standard input. `random` writes the script of a day of field
work with faults in it, so `tmp/main random --seed 7 | tmp/main run` plays such a day. With `--protect`,
the day also has clashes, retries and discards.

## Scripts
A script has one command on each line, and a word that begins with `#` starts a comment. WHO is a
device or `server`.

| Command | What it does |
|-|-|
| `device ann bob` | Declares devices |
| `WHO create job/1 status=open customer=@customer/ada` | Creates a record. `@` makes a reference |
| `WHO set job/1 note="side gate" crew=` | Changes fields. No value removes one. Inside quotes, `""` is a quote |
| `WHO delete job/1` | Deletes a record for everyone |
| `ann undo` | Takes back her newest edit, unless a request has carried it |
| `server protect job status crew` | Protects these fields of every job, present or future, or all of their fields if none is named |
| `ann retry job/1` | Turns her conflicts for this record into new edits, oldest first, as far as the first that can't be made |
| `ann discard job/1` | Drops her conflicts for this record |
| `ann subscribe north job status=open crew!=bob` | Adds or replaces the filter `north`, for the jobs that meet every condition. `crew=` asks that there be no such field, and `crew!=` that there be one |
| `ann unsubscribe north` | Removes a filter |
| `ann offline`, `ann online` | Cuts or restores a device's connection |
| `WHO crash`, `WHO restart` | Stops a node, or starts it from what it had saved |
| `faults loss=20 repeat=20 delay=30 outage=5 crash=2` | Sets the chances, in percent, and any that's left out to 0. The first two are per message, and the rest per tick |
| `seed 7` | Seeds the faults. The same script always gives the same output |
| `tick`, `tick 10` | Lets time pass. A message takes at least a tick, and a device asks every third tick, or at the next after a change |
| `ann sync` | Has one device exchange a request and a reply at once, with no faults |
| `settle` | Ticks with no faults until every device has settled, apart from those that the script has taken offline or crashed |
| `show`, `show ann server` | Lists what every device holds, or what these nodes do |
| `traffic` | Counts the messages so far |

A script with a mistake doesn't run at all. A command that can't be done when its turn comes is reported
as skipped, and the script goes on and exits with 0.

The exit code is 1 for a mistake in the script, 2 for a wrong option or a file that can't be read,
3 if output was lost, 102 if memory ran out, and 141 if the output's reader went away.

## Protected fields
In an unprotected field, the last edit wins. But a device's edit *clashes* if it would change a
protected field, or delete its record, and the server's value there isn't what the device showed just
before the edit. Absence counts as a value. Creates and the office's edits never clash.

An edit that clashes is refused whole, and its device keeps it as a [conflict](#conflicts). Here is
examples/clash.txt, and then all that it prints.

```
device ann bob
server protect job crew
server create job/1 status=open
ann subscribe all job
bob subscribe all job
settle

# Both vans claim the job, and Bob's claim reaches the server first.
ann set job/1 crew=ann note=gate
bob set job/1 crew=bob
bob sync
ann sync
show ann
```

```
[3] ann: job/1 arrived
[3] bob: job/1 arrived
[3] ann: set job/1 was refused: it clashes with crew=bob
[3] ann: job/1 changed
[3] ann holds 1 record, 1 conflict, settled
    filter all: job
    job/1  crew=bob status=open  [all]
    conflict: set job/1 crew=ann note=gate
```

## References to a record that you created
Two devices can create the same name, and only the first to reach the server has it. The other's create
is refused, and isn't kept as a conflict, so what its user typed in it is lost.

An edit has a *refused reference* if it refers to a record that its device showed from a create of its
own, and that create is refused. Such an edit is refused whole too, and is kept as a conflict. Here is
examples/reference.txt, and then all that it prints.

```
device ann
server create customer/7 name=Bo
ann subscribe all job

# Ann doesn't know that the name customer/7 is taken.
ann create customer/7 name=Ada
ann create job/1 customer=@customer/7
ann sync
show ann
```

```
[0] ann: create customer/7 was refused: the name is taken
[0] ann: create job/1 was refused: it refers to customer/7, whose create was refused
[0] ann: customer/7 left the slice
[0] ann: job/1 was never created
[0] ann holds 0 records, 1 conflict, settled
    filter all: job
    conflict: create job/1 customer=@customer/7
```

**Any other reference goes by name,** and so can mean someone else's record. That includes one written
before her create, or after her record has gone from her device. A retry is judged anew, so if Ann just
retries job/1, it gets the winner's customer/7. She should create her customer under another name, retry,
and set the job's customer to that.

## Conflicts
A *conflict* is an edit that was refused for a clash or for a refused reference. Its device keeps it
until its user retries or discards it. Both work offline, and a retried edit can become a conflict again.
A retry has some limits.

- A set or a delete can be retried only while its record is on the device. If the clash took the record
  out of the slice, its user has to subscribe to it first.
- A retry that's reported as skipped may have made its earlier edits, even a delete.
- A retry writes its old values over the user's own later ones.
- A conflict that's retried on the user's own record of the same name is lost if that create is refused.

## Undo
`ann undo` takes back her newest edit, which then counts as never made, and another takes back the one
before. It works offline and after a restart. It never takes back a change of filters or a discard, and
a retried edit that's undone doesn't become a conflict again.

An edit can be undone only until the device sends it in a request. From then on the server may have
applied it, even if `show` still counts it as unsent, so the undo is skipped with `the last edit has
already gone out`. With no unsent edits, it's skipped with `there's nothing to undo`.

An undo prints nothing, unless a reply came after the edit and the edit hid its news. The user then
hears that news, such as `job/1 was deleted`, as the undo uncovers it.

## How it works
A device sends its filters, its unsent edits and the version of each record that it has. The server
applies the edits that it hasn't seen, works out the slice, and replies with acknowledgements, arrivals
and departures. The device ignores a reply only if it has taken in another since it asked, and keeps its
edited records as drafts beside the server's copies. Each edit carries what its user saw in the fields
that it touches, and which of the device's own records it refers to, for the server to judge it by. Until
a request carries an edit, the device also keeps what that edit hides, for an undo to put back.

A device's rules are in src/device.stet, with a part for each job in src/device/. The server's are in
src/server.stet, src/database.stet and src/protection.stet. src/cluster.stet joins the nodes,
src/simulation.stet chooses the faults, and src/runner.stet carries out a script. src/skips.stet has
every reason for skipping a command. The lemmas are in src/proofs/, and src/end_to_end/ has a file of
test scripts for each part of the rules. NOTES.md has the rules that must always hold, and the finer
points that this page leaves out.

Disks are simulated too, and a save is taken to be atomic. The server saves before it replies. A
device saves each of its user's changes at once, and a reply before it reports any of it. A reply with
no news is saved at the device's next tick, request, listing, change of filters, discard, undo or
attempt at an edit, and at the end of `settle`. So a crash can undo only a reply that nobody has seen.

Each request makes the server scan the whole database: a random day with 50,000 jobs and 8 devices
runs in 3 to 7 seconds, and one with 500,000 in about 70 seconds and 2 GB. A request that reaches the
server also takes time for each edit in it, but one that's lost doesn't (src/shared_list.stet).

A simulation's size has no cap, and memory is the limit. A huge `random --jobs` or `--devices` runs
out of it, and so can a long wait at `delay=100`, where every request stays on its way.

## What's proved
`stet prove` checks the rules below. They hold for any number of devices, and any order of edits, undos,
filter changes, protections, retries, discards, losses, repeats, deliveries and crashes. An undone edit
counts as never made.

Slices
- A settled device holds exactly the records that its filters match and those they refer to, each as
  the server has it. One exchange with nothing in between always leaves a device settled.
- The database changes only by edits that someone made, and loses a record only to a delete of that
  record. A delete is final. Evicting a record or changing a filter makes no edit.
- A change of filters makes no reply stale. A reply to a request from before the change is taken in
  like any other, but leaves the device unsettled.
- The reasons that are worked out for a listing are all the true ones, and no others.

Edits
- A device that's running can set or delete any record that it holds and isn't deleting, and create
  any that it doesn't hold, even if it's offline or the server is down. While the server is running,
  the office can create any name that's never been used, and set or delete any record.
- A device's set or delete is accepted only for the record that its user saw, and never for another
  that has the same name.
- A device holds each record that has an unsent edit, and an edit counts as unsent at least until the
  server has handled it.
- Such a record shows its unsent edits on top of the device's copy from the server. If there's no such
  copy, they go on top of what the user last saw. An edit stops showing once it has become a
  conflict.
- The server handles a device's edits in order, and none twice. Once the device is settled, it has
  handled them all.

References
- If an edit, typed or retried, leaves a reference to a record that its device showed from a create of
  its own, it's only accepted if that very record has the name, or had it until it was deleted. No other
  record ever gets that name.
- Otherwise it has a refused reference, and changes nothing. This reason comes before a clash and after
  the others, and names the record in the first such field by name. No other edit is given this reason.

Protected fields
- No device changes a protected field, or deletes its record, unless the value being lost is the one
  that it showed just before the edit.
- An edit that clashes is refused and changes nothing. Unless there's another reason to refuse it, the
  refusal gives just the clashing fields, with the server's values. No other edit is said to clash.
- Protections add up, survive crashes, and change no record or device.

Conflicts
- An edit that clashed or had a refused reference becomes one conflict, whole, when its device hears of
  it. Nothing else adds a conflict, and only a retry or a discard of that record removes one.
- A discard drops one record's conflicts, and makes no edit. A retry turns them into edits, oldest
  first, and stops only at one that can't be made, which stays with the later ones. Both are saved at
  once, and work on any running device that has such a conflict.

Undo
- An undo takes back the newest edit, and leaves the other edits and records, the conflicts and the
  filters alone. Its record then shows only the edits that are left. The server never gets an undone
  edit.
- It works on any running device that has an edit that no request has carried. It's saved at once, and
  doesn't move the next request.
- If a user types an edit and undoes it straight away, there's no news, and the device has the same
  records, edits, conflicts and filters as if she'd never made it. It also ends up the same if a reply
  comes in between. This doesn't cover a retry: undoing one doesn't bring its conflict back.
- An undo's news is only about its own record. If the record goes, the user hears why, unless she undid
  its create. If her create hid someone else's record, she hears that it arrived. She hears that it
  changed only if it isn't back to what she saw before the edit. That she hears of each such change
  exactly once is only tested.

News
- When a device takes in a reply, it reports just the records that arrived, those whose fields now
  look different, and those that went.
- It also reports just those of the reply's edits that were refused, each with a reason that was true
  when the server first handled it. A repeated request gets the same outcomes.
- "Was deleted" means that the server accepted a delete of the record with that name, which the
  office or a device's user made. "Left the slice" means that the server still had it when it
  replied, though it may have been deleted since. "Was never created" means that the server had never
  had the name when it replied, though someone may have created it since.

Crashes and other faults
- A reply that has news is saved whole before the news is handed on, and `show` leaves a device that
  it lists with nothing unsaved. A crash leaves a device with just what its disk held.
- Only a reply or the user's own edit or undo adds a record to a device, removes one or changes its
  fields. A crash does none of those, and never makes an edit unsent again once its refusal has been
  reported.
- A device's edits and filters are changed by its user alone, and never by a crash, an outage or the
  passing of time.
- No step of one device changes another device, its disk or its messages. Losing or repeating a
  message changes only the messages.

The proofs cover each step that the server, a device or a message can take. They say less about the
simulation that picks those steps, and next to nothing about reading scripts or printing: see the next
list. They trust the simulated disks, and say nothing about a run that panics or runs out of memory.

## What's only tested
`stet test --scripts` runs the tests, which also check these things that no proof covers.

- The simulation passes on all of a device's news as events, once each, and nothing is listed twice in
  one piece of news. src/workload.tests follows the printed news of 500 random days, and checks that it
  adds up to what each device holds.
- The simulation never discards a conflict or protects a field unless the script says so.
- `-q` changes no listing.
- The simulation really causes each kind of fault, messages get through once faults stop, and `settle`
  ends, and brings back the devices that were down by chance.
- Scripts are read and carried out rightly, and events and listings are put into the right words. A
  listing counts its records, unsent edits and conflicts rightly, says `awaiting sync` when it should,
  gives each value exactly, and has each conflict once, oldest first.
- With no faults, edits are acknowledged and news is heard within six ticks, however often the filters
  change.
- The right reason is given for a command that's skipped. But it's proved that a running device has
  "nothing to undo" just if it has no unsent edit.
- A device that's offline sends no request, so its edits can still be undone.
- Large records, and many references, filters, conflicts or undos, stay quick (test/growth.sh).
- A long run stays quick while filters keep changing, requests go nowhere or conflicts pile up
  (test/rounds.sh).
- The three examples on this page print just what's shown.

Three random tests compare the program with plain versions that share none of its logic
(src/plain.tests and src/plain_cluster.tests).

| Test | What it drives | What it compares |
|-|-|-|
| src/interleavings.tests | The cluster, choosing each message's fate | Every listing and all the news, word for word, after each step |
| src/model.tests | The simulation, with its own faults | The database, unsent edits, events and settled listings, after each step |
| src/sessions.tests | Scripts that let no time pass | All that they print |

## What's checked at run time
The program checks that a step of the cluster names a device that exists and a message that's on its
way, that no device is added twice, and that an undo has an edit to take back and a reason for a record
that goes. Only a bug could break these, and the program would then panic.
