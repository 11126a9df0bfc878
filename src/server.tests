import ./samples { assignments, fields, filter_of, id, names }
import ./shared_list { SharedList }

fn Server.seed(edit self, name: Str, text: Str) {
  expect @edit_record(id(name), :create(assignments(text))) == :accepted
}

fn office() -> Server {
  var server = Server {}
  server.seed("customer/ada", "")
  server.seed("job/1", "status=open customer=@customer/ada")
  server.seed("job/2", "status=open")
  server.seed("job/3", "status=done")
  server
}

// Ann's request for the open jobs, when she holds what arrived in `held`.
fn request(held: Records = Map(), acknowledged: Size = 0, edits: [Edit] = []) -> Request {
  var packed = SharedList<Edit>()
  packed.extend(edits)
  Request {
    device: "ann",
    round: 7,
    filters: Map.of_pairs([("open", filter_of("job", "status=open"))]),
    edition: 1,
    versions: Map.of_pairs(held.map((key, record) => (key, record.version))),
    acknowledged,
    edits: packed,
  }
}

fn update(name: Str, text: Str) -> Edit {
  Edit { id: id(name), origin: :server, change: :update(assignments(text)) }
}

test "a device is sent only what it lacks" {
  var server = office()
  held = server.handle(request()).arrivals
  expect names(held.keys()) == "customer/ada job/1 job/2"
  expect server.handle(request(held)).arrivals.is_empty()

  _ = server.edit_record(id("customer/ada"), :update(assignments("phone=5")))
  _ = server.edit_record(id("job/3"), :update(assignments("status=open")))
  expect names(server.handle(request(held)).arrivals.keys()) == "customer/ada job/3"
}

test "a record that left the filter is told from one that was deleted" {
  var server = office()
  held = server.handle(request()).arrivals
  _ = server.edit_record(id("job/1"), :update(assignments("status=done")))
  _ = server.edit_record(id("job/2"), :delete)

  departed = server.handle(request(held)).departures
  expect departed.size == 3 and departed[id("job/2")] == :deleted
  expect departed[id("job/1")] == :evicted and departed[id("customer/ada")] == :evicted
  expect names(server.database.records.keys()) == "customer/ada job/1 job/3"
}

test "a name that the server has never had isn't called deleted" {
  var server = office()
  expect server.handle(request(edits: [update("job/9", "crew=ann")])).departures[id("job/9")]
    == :never_created
}

test "a late repeat gets its first answer, and doesn't undo a later edit" {
  var server = office()
  first = request(edits: [update("job/1", "crew=ann")])
  expect server.handle(first).outcomes == [:accepted]
  _ = server.edit_record(id("job/1"), :update(assignments("crew=bob")))

  longer = request(edits: [update("job/1", "crew=ann"), update("job/2", "crew=ann")])
  expect server.handle(longer).outcomes == [:accepted, :accepted]
  expect server.database.records[id("job/1")].fields["crew"] == :text("bob")
  expect server.database.records[id("job/2")].fields == fields("status=open crew=ann")

  _ = server.edit_record(id("job/1"), :delete)
  expect server.handle(first).outcomes == [:accepted]
  expect server.handle(request(acknowledged: 2, edits: first.edits.list())).outcomes
    == [:refused(:was_deleted)]
}
