// The server, the devices and the messages between them, with a method for each thing that can
// happen. Nothing here chooses what happens next, so the claims hold for every order of events.
part proofs/cluster

import ./database { Database, Outcome, changes_only_as_asked, follows }
import ./device { Device, News, describes, patched }
import ./filters { Filter, Filters, is_in_slice }
import ./messages { Reply, Request }
import ./records { Change, Id, Record, Records }
import ./server { Server, answers }

// One device, and the messages that are on their way from it and to it.
pub data Link { device: Device, requests: List<Request> = [], replies: List<Reply> = [] }

pub type Cluster {
  pub readonly server: Server = Server(),
  pub readonly links: Map<Text, Link> = Map(),
}
  claim every name, link in @links { link.device.name == name and is_sound(link, @server) }
  claim every name: Text { @links.has(name) or @server.handled(name) == 0 }

pub fn Cluster.new() -> Cluster { Cluster {} }

pub fn Cluster.add_device(edit self, name: Text) {
  require not @links.has(name)
  claim identical(@server, old @server)

  @links[name] = Link { device: Device(name) }
}

// A device has settled when it has nothing to send, and has heard the database's latest version
// since it last changed its filters.
pub fn Cluster.is_settled(self, name: Text) -> Bool {
  require @links.has(name)

  spec settled = @links[name].device
  spec records = @server.database.records
  claim if result {
    every id: Id {
      settled.holds(id) == is_in_slice(records, settled.filters, id)
        and if settled.holds(id) { identical(settled.record(id), records.get(id)) }
    }
  }

  claim if result { @server.handled(name) == settled.history.size }

  device = @links[name].device
  device.outbox.is_empty() and device.version == @server.database.version
}

pub fn Cluster.edit_on_server(edit self, id: Id, change: Change) -> Outcome {
  spec before = @server
  outcome = @server.edit_record(id, change)
  prove every _, link in @links { is_sound(link, @server) } by {
    server_moves_on(link, before, @server)
  }

  outcome
}

pub fn Cluster.edit_on_device(edit self, name: Text, id: Id, change: Change) {
  require @links.has(name)
  claim identical(@server, old @server)

  @links[name].device.edit_record(id, change)
}

pub fn Cluster.set_filter(edit self, name: Text, filter_name: Str, filter: Filter?) {
  require @links.has(name)
  claim identical(@server, old @server)

  @links[name].device.set_filter(filter_name, filter)
}

pub fn Cluster.send_request(edit self, name: Text) {
  require @links.has(name)
  claim identical(@server, old @server)

  edit link = @links[name]
  link.requests.push(link.device.request())
}

// The server handles one of the requests that are on their way, and sends its reply.
pub fn Cluster.deliver_request(edit self, name: Text, at: Size) {
  require @links.has(name) and at < @links[name].requests.size

  // The database changes only by the next edits that the device's user made, in their order. So no
  // eviction, repeat or late request ever deletes or changes a record.
  spec made = (old @links)[name].device.history
  spec from = (old @server).handled(name)
  claim from <= @server.handled(name) <= made.size
  claim @server.database.history == old @server.database.history + made[from..@server.handled(name)]
  claim changes_only_as_asked(
    old @server.database,
    @server.database,
    made[from..@server.handled(name)],
  )

  spec before = @server
  request = @links[name].requests.remove(at)
  reply = @server.handle(request)
  prove every _, link in @links { is_sound(link, @server) } by {
    server_moves_on(link, before, @server)
  }

  proof reply_is_sound(reply, request, @links[name].device, @server)
  @links[name].replies.push(reply)
}

// The device takes in one of the replies that are on their way. Returns none if it's stale.
pub fn Cluster.deliver_reply(edit self, name: Text, at: Size) -> News? {
  require @links.has(name) and at < @links[name].replies.size
  claim identical(@server, old @server)

  // Only edits that the server has handled leave the outbox.
  claim @links[name].device.acknowledged <= @server.handled(name)

  // The user is told of each record that goes, and of no other.
  claim every id: Id {
    (result is some(news) and news.departed.has(id))
      == ((old @links)[name].device.holds(id) and not @links[name].device.holds(id))
  }

  edit link = @links[name]
  reply = link.replies.remove(at)
  link.device.receive(reply)
}
