import ./samples { assignments, fields, filter_of, id, names }
import ./server { Server }

test "an edit shows at once, and every request carries it" {
  var ann = Device("ann")
  ann.edit_record(id("job/1"), :create(assignments("status=open crew=a")))
  ann.edit_record(id("job/1"), :update(assignments("status=done")))
  expect ann.record(id("job/1"))?.fields == fields("status=done crew=a")
  expect ann.request().edits.list().map(made => made.origin)
    == [:device("ann", 0), :device("ann", 0)]
}

test "an edit carries what its user saw in the fields that it touches, unsent edits included" {
  var ann = Device("ann")
  ann.edit_record(id("job/1"), :create(assignments("status=open crew=a")))
  ann.edit_record(id("job/1"), :update(assignments("status=started note=gate status=done")))
  ann.edit_record(id("job/1"), :delete)
  expect ann.request().edits.list().map(made => copy made.seen.value)
    == ["", "status=open", "status=done crew=a note=gate"].map(assignments)
}

test "a device edits only what it holds, and holds what it's deleting" {
  var ann = Device("ann")
  expect ann.edit_record(id("job/1"), each(Change.delete, Change.update([]))) fails :not_held
  ann.edit_record(id("job/1"), :create([]))
  expect ann.edit_record(id("job/1"), :create([])) fails :already_held
  ann.edit_record(id("job/1"), :delete)
  expect ann.edit_record(id("job/1"), :update([])) fails :being_deleted
  expect ann.holds(id("job/1")) and ann.outbox.size == 2
}

test "changing a filter makes no edit" {
  var ann = Device("ann")
  ann.set_filter("jobs", filter_of("job", ""))
  expect ann.request().filters.keys() == ["jobs"]
  ann.set_filter("jobs", none)
  expect ann.request().filters.is_empty() and ann.request().edits.list().is_empty()
}

fn Device.sync(edit self, edit server: Server) -> News {
  @receive(server.handle(@request())) else panic("a reply to the latest request is current")
}

// Ann holds job/1, through a filter for open jobs.
fn synced() -> (Server, Device) {
  var server = Server(), ann = Device("ann")
  _ = server.edit_record(id("job/1"), :create(assignments("status=open")))
  ann.set_filter("open", filter_of("job", "status=open"))
  expect names(ann.sync(edit server).arrived) == "job/1"
  (server, ann)
}

test "a record that's edited while its eviction is on the way stays until that's acknowledged" {
  var (server, ann) = synced()
  _ = server.edit_record(id("job/1"), :update(assignments("status=done")))
  eviction = server.handle(ann.request())
  ann.edit_record(id("job/1"), :update(assignments("note=gate")))

  expect ann.receive(eviction)?.departed.size == 0
  expect ann.record(id("job/1"))?.fields == fields("status=open note=gate")
  expect ann.sync(edit server).departed[id("job/1")] == :evicted
  expect not ann.holds(id("job/1"))
  expect server.database.records[id("job/1")].fields == fields("status=done note=gate")
}

test "an edit to a deleted record is refused, and then the record goes" {
  var (server, ann) = synced()
  _ = server.edit_record(id("job/1"), :delete)
  ann.edit_record(id("job/1"), :update(assignments("note=gate")))
  news = ann.sync(edit server)
  expect news.refused.map(refusal => refusal.1) == [:was_deleted]
  expect news.departed[id("job/1")] == :deleted and not ann.holds(id("job/1"))
}

test "unsent edits show on top of other people's" {
  var (server, ann) = synced()
  _ = server.edit_record(id("job/1"), :update(assignments("crew=bob note=bob")))
  reply = server.handle(ann.request())
  ann.edit_record(id("job/1"), :update(assignments("note=ann")))
  expect ann.receive(reply)?.updated == [id("job/1")]
  expect ann.record(id("job/1"))?.fields == fields("status=open crew=bob note=ann")
}

test "a record created outside the slice keeps its fields until its last edit is acknowledged" {
  var (server, ann) = synced()
  ann.edit_record(id("memo/1"), :create(assignments("a=1")))
  reply = server.handle(ann.request())
  ann.edit_record(id("memo/1"), :update(assignments("b=2")))
  _ = ann.receive(reply)
  expect ann.record(id("memo/1"))?.fields == fields("a=1 b=2")
  expect ann.sync(edit server).departed[id("memo/1")] == :evicted
}

test "a late reply can't bring back an evicted record" {
  var (server, ann) = synced()
  _ = server.edit_record(id("job/1"), :update(assignments("crew=bob")))
  late = server.handle(ann.request())
  ann.set_filter("open", none)
  _ = ann.sync(edit server)
  expect ann.receive(late) is none and not ann.holds(id("job/1"))
}

test "a reply counts after a change of filters, but doesn't answer them, even if they're the same" {
  var (server, ann) = synced()
  ann.edit_record(id("job/1"), :update(assignments("status=done")))
  reply = server.handle(ann.request())
  ann.set_filter("open", filter_of("job", each("status=open", "status=done")))
  expect ann.receive(reply)?.departed.get(id("job/1")) == :evicted
  expect ann.outbox.is_empty() and not ann.is_answered
  _ = ann.sync(edit server)
  expect ann.is_answered
}

test "a user is told when a refusal uncovers the record that won the name" {
  var (server, ann) = synced()
  _ = server.edit_record(id("job/2"), :create(assignments("status=open by=office")))
  reply = server.handle(ann.request())
  ann.edit_record(id("job/2"), :create(assignments("by=ann")))
  expect ann.receive(reply)?.updated == []
  expect ann.record(id("job/2"))?.fields == fields("by=ann")

  // The device already has the office's record, so this reply brings none.
  expect ann.sync(edit server).updated == [id("job/2")]
  expect ann.record(id("job/2"))?.fields == fields("status=open by=office")
}

test "a user is told when an acknowledgement uncovers someone's later edit" {
  var (server, ann) = synced()
  overtaken = ann.request()
  ann.edit_record(id("job/1"), :update(assignments("note=ann")))
  _ = server.handle(ann.request())
  _ = server.edit_record(id("job/1"), :update(assignments("note=office")))
  expect ann.receive(server.handle(overtaken))?.updated == []
  expect ann.record(id("job/1"))?.fields == fields("status=open note=ann")

  expect ann.sync(edit server).updated == [id("job/1")]
  expect ann.record(id("job/1"))?.fields == fields("status=open note=office")
}

test "an edit that clashed stops showing in a record that's only kept for a later edit" {
  var (server, ann) = synced()
  server.protect("job", ["status"])
  _ = server.edit_record(id("job/1"), :update(assignments("status=cancelled")))
  ann.edit_record(id("job/1"), :update(assignments("crew=ann")))
  ann.edit_record(id("job/1"), :update(assignments("status=started crew= paid=yes")))
  first = server.handle(ann.request())
  ann.edit_record(id("job/1"), :update(assignments("status=done")))
  expect ann.receive(first)?.updated == [id("job/1")]
  expect ann.record(id("job/1"))?.fields == fields("status=done crew=ann")

  // Taking this edit back mustn't uncover the one that clashed before it.
  second = server.handle(ann.request())
  ann.edit_record(id("job/1"), :update(assignments("note=gate")))
  expect ann.receive(second)?.updated == [id("job/1")]
  expect ann.record(id("job/1"))?.fields == fields("status=open crew=ann note=gate")
  expect ann.conflicts[id("job/1")].size == 2
}

test "undos take back edits newest first, whichever records they're for" {
  var (_, ann) = synced()
  ann.edit_record(id("job/1"), :update(assignments("crew=ann")))
  ann.edit_record(id("job/2"), :create(assignments("status=open")))
  ann.edit_record(id("job/1"), :update(assignments("status=a crew= note=gate status=b")))
  ann.edit_record(id("job/1"), :delete)

  expect ann.undo().is_empty()
  expect ann.visible()[id("job/1")].fields == fields("status=b note=gate")
  expect ann.undo().is_empty()
  expect ann.record(id("job/1"))?.fields == fields("status=open crew=ann")
  expect ann.undo().is_empty()
  expect not ann.holds(id("job/2"))
  expect ann.undo().is_empty()
  expect ann.visible() == synced().1.visible() and ann.outbox.is_empty() and ann.drafts.is_empty()
}

test "a request puts its edits beyond an undo, and leaves later ones within it" {
  var (_, ann) = synced()
  ann.edit_record(id("job/1"), :update(assignments("note=sent")))
  _ = ann.request()
  expect ann.undoable.is_empty()

  ann.edit_record(id("job/1"), :update(assignments("note=slip")))
  expect ann.undo().is_empty()
  expect ann.undoable.is_empty() and ann.outbox.size == 1
  expect ann.record(id("job/1"))?.fields == fields("status=open note=sent")
}

test "an undo shows what a reply has put beneath the edit, and not what its user saw" {
  var (server, ann) = synced()
  _ = server.edit_record(id("job/1"), :update(assignments("crew=bob")))
  reply = server.handle(ann.request())
  ann.edit_record(id("job/1"), :update(assignments("note=gate")))
  ann.edit_record(id("job/1"), :update(assignments("crew=ann note=slip")))
  _ = ann.receive(reply)

  expect ann.undo().updated == [id("job/1")]
  expect ann.record(id("job/1"))?.fields == fields("status=open crew=bob note=gate")
}

test "a reply's change to a record is told once, however many edits hid some of it" {
  var (server, ann) = synced()
  _ = server.edit_record(id("job/1"), :update(assignments("crew=bob note=bob")))
  reply = server.handle(ann.request())
  ann.edit_record(id("job/1"), :update(assignments("crew=ann")))
  hides_all = each(false, true)
  ann.edit_record(id("job/1"), if hides_all { :update(assignments("note=ann")) } else { :delete })

  expect ann.receive(reply)?.is_empty() == hides_all
  expect ann.undo().is_empty() != hides_all
  expect ann.undo().is_empty()
  expect ann.record(id("job/1"))?.fields == fields("status=open crew=bob note=bob")
}

test "undoing an edit to a record that lost its name uncovers the winner's" {
  var (server, ann) = synced()
  _ = server.edit_record(id("job/2"), :create(assignments("status=open")))
  ann.edit_record(id("job/2"), :create(assignments("by=ann")))
  refusal = server.handle(ann.request())
  ann.edit_record(id("job/2"), :delete)
  expect ann.receive(refusal)?.updated == []

  expect ann.undo().updated == [id("job/2")]
  expect ann.record(id("job/2"))?.fields == fields("status=open")
}
