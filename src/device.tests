import ./samples { assignments, fields, filter_of, id }

test "an edit shows at once, and every request carries it" {
  var ann = Device("ann")
  ann.edit_record(id("job/1"), :create(assignments("status=open crew=a")))
  ann.edit_record(id("job/1"), :update(assignments("status=done")))
  expect ann.record(id("job/1"))?.fields == fields("status=done crew=a")
  expect ann.request().edits.map(made => made.origin) == [:device("ann", 0), :device("ann", 0)]
}

test "a device edits only what it holds, and holds what it's deleting" {
  var ann = Device("ann")
  expect ann.edit_record(id("job/1"), each(Change.delete, Change.update([]))) fails :not_held
  ann.edit_record(id("job/1"), :create([]))
  expect ann.edit_record(id("job/1"), :create([])) fails :already_held
  ann.edit_record(id("job/1"), :delete)
  expect ann.edit_record(id("job/1"), :update([])) fails :being_deleted
  expect ann.holds(id("job/1")) and ann.outbox.size == 2
}

test "changing a filter makes no edit" {
  var ann = Device("ann")
  ann.set_filter("jobs", filter_of("job", ""))
  expect ann.request().filters.keys() == ["jobs"]
  ann.set_filter("jobs", none)
  expect ann.request().filters.is_empty() and ann.request().edits.is_empty()
}
