import ./records { Origin }
import ./samples { assignments, fields, id }

fn Database.try_edit(edit self, origin: Origin, change: Change) -> Outcome {
  @apply(:server, Edit { id: id("job/1"), origin, change })
}

test "edits to different fields merge, and the last edit to a field wins" {
  var database = Database {}
  expect database.try_edit(:server, :create(assignments("status=open note=x"))) == :accepted
  expect database.try_edit(:server, :update(assignments("status=busy crew=a"))) == :accepted
  expect database.try_edit(:server, :update(assignments("status=done note="))) == :accepted
  expect database.records[id("job/1")].fields == fields("status=done crew=a")
}

test "a delete is final" {
  var database = Database {}
  expect database.try_edit(:server, :create([])) == :accepted
  expect database.try_edit(:server, :delete) == :accepted
  expect database.try_edit(:server, :update(assignments("a=b"))) == :refused(:was_deleted)
  expect database.try_edit(:server, :delete) == :refused(:was_deleted)
  expect database.try_edit(:device("ann", 0), :create([])) == :refused(:name_taken)
  expect database.records.is_empty()
}

test "whoever loses a name can't change or delete the winner's record" {
  var database = Database {}
  expect database.try_edit(:device("ann", 0), :create(assignments("by=ann"))) == :accepted

  loser = each(Origin.device("bob", 0), Origin.device("ann", 5))
  expect database.try_edit(loser, :create([])) == :refused(:name_taken)
  expect database.try_edit(loser, :update(assignments("by="))) == :refused(:other_record)
  expect database.try_edit(loser, :delete) == :refused(:other_record)
  expect database.records[id("job/1")].fields == fields("by=ann")
}

// The office has job/1 with these fields, and has protected every job's status and crew.
fn guarded(held: Str) -> Database {
  var database = Database {}
  database.protect("job", ["status"])
  expect database.try_edit(:server, :create(assignments(held))) == :accepted
  database.protect("job", ["crew"])
  database
}

fn Database.try_as_ann(edit self, seen: Str, change: Change, origin: Origin = :server) -> Outcome {
  @apply(:device("ann"), Edit {
    id: id("job/1"),
    origin,
    change,
    seen: Frozen.of(assignments(seen)),
  })
}

fn clash(text: Str) -> Outcome { :refused(:clash(Frozen.of(assignments(text)))) }

test "a set clashes on the stale protected fields that it would change, and is refused whole" {
  var database = guarded("status=held note=office")
  (typed, outcome) = each(
    ("status=done crew=ann note=ann", clash("status=held crew=")),
    ("status=held status=", clash("status=held")),
    ("status=open", clash("status=held")),
    ("status=done status=held crew=", Outcome.accepted),
    ("note=ann", Outcome.accepted),
  )

  expect database.try_as_ann("status=open crew=bob", :update(assignments(typed))) == outcome
  if outcome is :refused(_) {
    expect database.records[id("job/1")].fields == fields("status=held note=office")
  }
}

test "a delete clashes on each stale protected field, whichever side lacks it" {
  var database = guarded("status=held note=office")
  expect database.try_as_ann("crew=bob", :delete) == clash("status=held crew=")
  expect database.try_as_ann("status=held", :delete) == :accepted
}

test "protecting all of a kind's fields covers no other kind, and can't be narrowed" {
  var database = guarded("note=office")
  database.protect("shop", [])
  expect database.try_as_ann("", :update(assignments("note=ann"))) == :accepted
  database.protect("job", [])
  database.protect("job", ["status"])
  expect database.try_as_ann("", :delete) == clash("note=ann")
}

test "the office never clashes, and other refusals come first" {
  var database = guarded("status=held")
  done: Change = :update(assignments("status=done"))
  expect database.try_as_ann("", :create(assignments("status=open"))) == :refused(:name_taken)
  expect database.try_as_ann("status=open", done, :device("ann", 0)) == :refused(:other_record)
  expect database.try_edit(:server, done) == :accepted
  expect database.try_edit(:server, :delete) == :accepted
  expect database.try_as_ann("status=open", done) == :refused(:was_deleted)
}
