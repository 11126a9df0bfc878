import ./samples { assignments, fields, filter_of, id, names }

// Ann and Bob both hold job/1, and have settled.
fn pair() -> Cluster {
  var cluster = Cluster()
  _ = cluster.edit_on_server(id("job/1"), :create(assignments("status=open")))
  for name in ["ann", "bob"] {
    cluster.add_device(name)
    cluster.set_filter(name, "open", filter_of("job", "status=open"))
    expect not cluster.is_settled(name)
    _ = cluster.sync(name)
    expect cluster.is_settled(name)
  }

  cluster
}

test "one device's edit moves a record out of another's slice" {
  var cluster = pair()
  cluster.edit_on_device("ann", id("job/1"), :update(assignments("status=done")))
  expect not cluster.is_settled("ann")
  _ = cluster.sync("ann")
  expect not cluster.is_settled("bob")
  _ = cluster.sync("bob")
  expect not cluster.links["bob"].device.holds(id("job/1"))
  expect cluster.server.database.records.has(id("job/1"))
}

test "requests and replies may overtake each other" {
  var cluster = pair()
  for text in ["note=1", "note=2"] {
    cluster.edit_on_device("ann", id("job/1"), :update(assignments(text)))
    cluster.send_request("ann")
  }

  cluster.deliver_request("ann", each(0, 1))
  cluster.deliver_request("ann", 0)
  expect cluster.deliver_reply("ann", each(0, 1)) is not none
  expect cluster.deliver_reply("ann", 0) is none
  _ = cluster.sync("ann")
  expect cluster.is_settled("ann") and cluster.server.handled("ann") == 2
  expect cluster.server.database.records[id("job/1")].fields == fields("status=open note=2")
}

test "an edit whose acknowledgement is lost, or whose request is repeated, is applied once" {
  var cluster = pair()
  cluster.edit_on_device("ann", id("job/1"), :update(assignments("note=ann")))
  cluster.send_request("ann")
  cluster.repeat("ann", :to_server, 0)
  cluster.deliver_request("ann", 0)
  cluster.lose("ann", :to_device, 0)

  cluster.edit_on_device("bob", id("job/1"), :update(assignments("note=bob")))
  _ = cluster.sync("bob")
  cluster.deliver_request("ann", 0)
  _ = cluster.sync("ann")
  expect cluster.links["ann"].device.record(id("job/1"))?.fields == fields("status=open note=bob")
}

test "a crash undoes a reply that wasn't saved, and the next sync redoes it" {
  var cluster = pair()
  cluster.edit_on_device("ann", id("job/1"), :update(assignments("note=gate")))
  expect cluster.sync("ann").is_empty() and cluster.is_settled("ann")
  cluster.crash("ann")
  expect cluster.links["ann"].device.outbox.size == 1 and not cluster.is_settled("ann")

  version = cluster.server.database.version
  expect cluster.sync("ann").is_empty()
  expect cluster.server.database.version == version

  cluster.save("ann")
  cluster.crash("ann")
  expect cluster.is_settled("ann")
}

test "a crash keeps all of a reply that had news, and its repeat stays stale" {
  var cluster = pair()
  cluster.edit_on_device("ann", id("job/1"), :update(assignments("status=done")))
  cluster.send_request("ann")
  cluster.deliver_request("ann", 0)
  cluster.repeat("ann", :to_device, 0)
  expect cluster.deliver_reply("ann", 0)?.departed.get(id("job/1")) == :evicted

  cluster.crash("ann")
  expect not cluster.links["ann"].device.holds(id("job/1")) and cluster.is_settled("ann")
  expect cluster.deliver_reply("ann", 0) is none
  expect cluster.sync("ann").is_empty()
}

test "a crash loses no edit" {
  var cluster = pair()
  cluster.edit_on_device("ann", id("job/1"), :update(assignments("note=kept")))
  cluster.crash("ann")
  _ = cluster.sync("ann")
  expect cluster.server.database.records[id("job/1")].fields == fields("status=open note=kept")
}
