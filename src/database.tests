import ./records { Origin }
import ./samples { assignments, fields, id }

fn Database.try_edit(edit self, origin: Origin, change: Change) -> Outcome {
  @apply(:server, Edit { id: id("job/1"), origin, change })
}

test "edits to different fields merge, and the last edit to a field wins" {
  var database = Database {}
  expect database.try_edit(:server, :create(assignments("status=open note=x"))) == :accepted
  expect database.try_edit(:server, :update(assignments("status=busy crew=a"))) == :accepted
  expect database.try_edit(:server, :update(assignments("status=done note="))) == :accepted
  expect database.records[id("job/1")].fields == fields("status=done crew=a")
}

test "a delete is final" {
  var database = Database {}
  expect database.try_edit(:server, :create([])) == :accepted
  expect database.try_edit(:server, :delete) == :accepted
  expect database.try_edit(:server, :update(assignments("a=b"))) == :refused(:was_deleted)
  expect database.try_edit(:server, :delete) == :refused(:was_deleted)
  expect database.try_edit(:device("ann", 0), :create([])) == :refused(:name_taken)
  expect database.records.is_empty()
}

test "whoever loses a name can't change or delete the winner's record" {
  var database = Database {}
  expect database.try_edit(:device("ann", 0), :create(assignments("by=ann"))) == :accepted

  loser = each(Origin.device("bob", 0), Origin.device("ann", 5))
  expect database.try_edit(loser, :create([])) == :refused(:name_taken)
  expect database.try_edit(loser, :update(assignments("by="))) == :refused(:other_record)
  expect database.try_edit(loser, :delete) == :refused(:other_record)
  expect database.records[id("job/1")].fields == fields("by=ann")
}
