import ./samples { assignments, fields, filter_of, id, names }

fn Cluster.exchange(edit self, name: Text) {
  @send_request(name)
  @deliver_request(name, @links[name].requests.size - 1)
  _ = @deliver_reply(name, @links[name].replies.size - 1)
}

// Ann and Bob both hold job/1, and have settled.
fn pair() -> Cluster {
  var cluster = Cluster()
  _ = cluster.edit_on_server(id("job/1"), :create(assignments("status=open")))
  for name in ["ann", "bob"] {
    cluster.add_device(name)
    cluster.set_filter(name, "open", filter_of("job", "status=open"))
    expect not cluster.is_settled(name)
    cluster.exchange(name)
    expect cluster.is_settled(name)
  }

  cluster
}

test "one device's edit moves a record out of another's slice" {
  var cluster = pair()
  cluster.edit_on_device("ann", id("job/1"), :update(assignments("status=done")))
  expect not cluster.is_settled("ann")
  cluster.exchange("ann")
  expect not cluster.is_settled("bob")
  cluster.exchange("bob")
  expect not cluster.links["bob"].device.holds(id("job/1"))
  expect cluster.server.database.records.has(id("job/1"))
}

test "requests and replies may overtake each other" {
  var cluster = pair()
  for text in ["note=1", "note=2"] {
    cluster.edit_on_device("ann", id("job/1"), :update(assignments(text)))
    cluster.send_request("ann")
  }

  cluster.deliver_request("ann", each(0, 1))
  cluster.deliver_request("ann", 0)
  expect cluster.deliver_reply("ann", each(0, 1)) is not none
  expect cluster.deliver_reply("ann", 0) is none
  cluster.exchange("ann")
  expect cluster.is_settled("ann") and cluster.server.handled("ann") == 2
  expect cluster.server.database.records[id("job/1")].fields == fields("status=open note=2")
}
