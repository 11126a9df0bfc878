// The server, the devices and the messages between them, with a method for each thing that can
// happen. Nothing here chooses what happens next, so the claims hold for every order of events.
part proofs/cluster

import ./conflicts { adds_conflicts, conflicts_for }
import ./database {
  Database, Outcome, changes_only_as_asked, deletes, edits_by, follows, has_known, is_given,
  only_protects, outcomes_for,
}
import ./device {
  Device, News, adds_one_edit, commits_to_edits, describes, discards, knows_why_drafts_stay,
  patched, refused_among, retries, sets_one_filter, takes_in, tells_of_reply, tells_what_is_new,
  tells_what_is_uncovered, undoes,
}
import ./filters { Filter, Filters, is_in_slice }
import ./messages { Departure, Reply, Request }
import ./records { Change, Edit, Id, Record, Records }
import ./server { Server, answers, is_named_by, is_office_edit, is_why_outside }
import ./skips { Skip }

// One device, and the messages that are on their way from it and to it.
pub data Link {
  device: Device,

  // What the device's disk holds, while that's behind its memory. A device waits for its disk
  // before it reports news, is listed, accepts a change from its user or sends a request. So only a
  // reply that nobody has seen can be unsaved.
  on_disk: Device? = none,

  requests: List<Request> = [],
  replies: List<Reply> = [],
}

pub type Direction = to_server | to_device

pub type Cluster {
  pub readonly server: Server = Server(),
  pub readonly links: Map<Text, Link> = Map(),
}
  claim every name, link in @links { link.device.name == name and is_sound(link, @server) }
  claim every name: Text { @links.has(name) or @server.handled(name) == 0 }

  // What the database has had from a device is its user's first edits, once each and in order.
  claim every name, link in @links {
    edits_by(@server.database.history, :device(name)).is_prefix_of(link.device.history)
  }

  // A delete is final.
  claim every method {
    every id, _ in old @server.database.deleted { @server.database.deleted.has(id) }
  }

  // No crash or other step undoes a protection, or adds one.
  claim every method except [protect] {
    identical(@server.database.protections, old @server.database.protections)
  }

  // Only the office makes edits in its own name.
  claim every method except [edit_on_server] {
    edits_by(@server.database.history, :server) == edits_by(old @server.database.history, :server)
  }

  // Only a device's user makes or undoes edits, or changes its filters. This covers steps that are
  // added later.
  claim every method except [add_device, edit_on_device, undo, retry, set_filter] {
    keeps_edits_and_filters(old self, self)
  }

  // A device's disk has all that its user has been told.
  claim every _, link in @links {
    if link.on_disk is some(saved) { differs_by_no_news(saved, link.device, @server.database) }
  }

  // Apart from a user's own decisions, only the steps that return news do anything that's news, or
  // touch a conflict. So no crash takes any back, or leaves it to be told again.
  claim every method except [edit_on_device, undo, retry, discard, deliver_reply, sync] {
    every name, link in old @links {
      @links.has(name) and differs_by_no_news(@links[name].device, link.device, @server.database)
    }
  }

pub fn Cluster.new() -> Cluster { Cluster {} }

// Says that every other device is as it was, along with its disk and its messages.
pub spec fn leaves_others_alone(before: Cluster, after: Cluster, name: Text) -> Bool {
  after.links.has(name) and every other: Text {
    other == name or identical(after.links.get(other), before.links.get(other))
  }
}

// Says that the device and its disk are as they were.
pub spec fn changes_only_messages(before: Link, after: Link) -> Bool {
  identical(after.device, before.device) and identical(after.on_disk, before.on_disk)
}

// Says that the devices are the same ones, and that each has the same edits and filters.
pub spec fn keeps_edits_and_filters(before: Cluster, after: Cluster) -> Bool {
  (every name: Text { after.links.has(name) == before.links.has(name) })
    and every name, link in before.links {
      after.links[name].device.history == link.device.history
        and identical(after.links[name].device.filters, link.device.filters)
    }
}

pub spec fn have_same_conflicts(one: Device, other: Device) -> Bool {
  every id: Id {
    conflicts_for(one.conflicts, id) == conflicts_for(other.conflicts, id)
  }
}

// Says that two states of a device have the same records with the same fields and conflicts, and
// that the database accepted each edit that only one of them counts as acknowledged.
pub spec fn differs_by_no_news(one: Device, other: Device, database: Database) -> Bool {
  outcomes = outcomes_for(database.history, :device(one.name))
  (every id: Id { one.record(id)?.fields == other.record(id)?.fields })
    and have_same_conflicts(one, other)
    and every at in min(one.acknowledged, other.acknowledged)..max(
      one.acknowledged, other.acknowledged,
    ) {
      outcomes.get(at) is some(:accepted)
    }
}

pub fn Cluster.add_device(edit self, name: Text) {
  require not @links.has(name)
  claim identical(@server, old @server) and leaves_others_alone(old self, self, name)
  claim @links[name].device.history.is_empty() and @links[name].device.filters.is_empty()

  @links[name] = Link { device: Device(name) }
}

// A device has settled when it has nothing to send, and has heard the database's latest version
// in reply to a request that it made since it last changed its filters.
pub fn Cluster.is_settled(self, name: Text) -> Bool {
  require @links.has(name)

  spec settled = @links[name].device
  spec records = @server.database.records
  claim if result {
    every id: Id {
      settled.holds(id) == is_in_slice(records, settled.filters, id)
        and if settled.holds(id) { identical(settled.record(id), records.get(id)) }
    }
  }

  claim if result { @server.handled(name) == settled.history.size }

  device = @links[name].device
  device.outbox.is_empty() and device.is_answered and device.version == @server.database.version
}

pub fn Cluster.edit_on_server(edit self, id: Id, change: Change) -> Outcome {
  claim identical(@links, old @links)
  claim is_office_edit(old @server.database, @server.database, id, change, result)

  spec before = @server
  outcome = @server.edit_record(id, change)

  // A change gets a new version, so no device or reply can mistake its old copy for the new one.
  prove every _, link in @links { is_sound(link, @server) } by {
    server_moves_on(link, before, @server)
  }

  outcome
}

pub fn Cluster.protect(edit self, kind: Text, fields: [Text]) {
  claim identical(@links, old @links)
  claim only_protects(old @server.database, @server.database, kind, fields)

  @server.protect(kind, fields)
}

pub fn Cluster.edit_on_device(edit self, name: Text, id: Id, change: Change) {
  require @links.has(name)
  claim identical(@server, old @server) and leaves_others_alone(old self, self, name)

  spec was = (old @links)[name].device
  claim succeeds == (not was.is_deleting(id) and was.holds(id) != (change is :create(_)))
  claim if fails { identical(@links[name].device, was) }
  claim if succeeds { adds_one_edit(was, @links[name].device, id, change) }

  @save(name)
  spec before = @links[name]
  @links[name].device.edit_record(id, change)

  // A longer outbox leaves the messages that are on their way as good as they were.
  proof outbox_grows(before, @links[name].device, @server)
}

pub fn Cluster.undo(edit self, name: Text) -> News {
  require @links.has(name) and not @links[name].device.undoable.is_empty()
  claim identical(@server, old @server) and leaves_others_alone(old self, self, name)
  claim @links[name].on_disk is none

  spec was = (old @links)[name].device
  claim undoes(was, @links[name].device)

  // The server never has the edit, and no message could bring it there.
  claim @server.handled(name) <= @links[name].device.history.size
  claim every request in @links[name].requests {
    request.acknowledged + request.edits.size <= @links[name].device.history.size
  }

  claim tells_what_is_uncovered(result, was, @links[name].device)
  claim are_true_departures(result.departed, was.version, @server.database)
  claim every id, departure in result.departed {
    if departure is :deleted { was_deleted_by_someone(id, self) }
  }

  @save(name)
  spec before = @links[name]
  news = @links[name].device.undo()

  proof outbox_shrinks(before, @links[name].device, @server)
  prove every id, _ in @server.database.deleted { was_deleted_by_someone(id, self) } by {
    only_people_delete(self, id)
  }

  news
}

// Returns what stopped the retry, as `Device.retry` does.
pub fn Cluster.retry(edit self, name: Text, id: Id) -> Skip? {
  require @links.has(name)
  claim identical(@server, old @server) and leaves_others_alone(old self, self, name)
  claim retries((old @links)[name].device, @links[name].device, id, is_stopped: result is not none)
  claim @links[name].on_disk is none

  @save(name)
  spec before = @links[name]
  obstacle = @links[name].device.retry(id)

  proof outbox_grows(before, @links[name].device, @server)
  obstacle
}

pub fn Cluster.discard(edit self, name: Text, id: Id) {
  require @links.has(name)
  claim identical(@server, old @server) and leaves_others_alone(old self, self, name)
  claim discards((old @links)[name].device, @links[name].device, id)
  claim @links[name].on_disk is none

  @save(name)
  @links[name].device.discard(id)
}

pub fn Cluster.set_filter(edit self, name: Text, filter_name: Str, filter: Filter?) {
  require @links.has(name)
  claim identical(@server, old @server) and leaves_others_alone(old self, self, name)
  claim sets_one_filter((old @links)[name].device, @links[name].device, filter_name, filter)

  @save(name)
  @links[name].device.set_filter(filter_name, filter)
}

pub fn Cluster.send_request(edit self, name: Text) {
  require @links.has(name)
  claim identical(@server, old @server) and leaves_others_alone(old self, self, name)
  claim commits_to_edits((old @links)[name].device, @links[name].device)
  claim @links[name].requests.last() is some(sent)
    and sent.round == @links[name].device.round
    and sent.edition == @links[name].device.edition
    and sent.edits.items == @links[name].device.outbox

  @save(name)
  edit link = @links[name]
  link.requests.push(link.device.request())
}

// The server handles one of the requests that are on their way, and sends its reply.
pub fn Cluster.deliver_request(edit self, name: Text, at: Size) {
  require @links.has(name) and at < @links[name].requests.size
  claim leaves_others_alone(old self, self, name)
  claim changes_only_messages((old @links)[name], @links[name])
  claim every other: Text {
    other == name or @server.handled(other) == (old @server).handled(other)
  }

  spec delivered = (old @links)[name].requests[at]
  claim @links[name].replies.last() is some(sent)
    and sent.round == delivered.round
    and sent.edition == delivered.edition
    and sent.version == @server.database.version
    and sent.outcomes.size == delivered.edits.size

  // The database changes only by the next edits that the device's user made, in their order. So no
  // eviction, repeat or late request ever deletes or changes a record.
  spec made = (old @links)[name].device.history
  spec from = (old @server).handled(name)
  claim from <= @server.handled(name) <= made.size
  claim is_given(
    old @server.database,
    @server.database,
    :device(name),
    made[from..@server.handled(name)],
  )
  claim changes_only_as_asked(
    old @server.database,
    @server.database,
    made[from..@server.handled(name)],
  )

  spec before = @server
  request = @links[name].requests.remove(at)
  reply = @server.handle(request)
  prove every _, link in @links { is_sound(link, @server) } by {
    server_moves_on(link, before, @server)
  }

  proof reply_is_sound(reply, request, @links[name].device, @server)
  proof reply_is_sound(reply, request, @links[name].on_disk else @links[name].device, @server)
  @links[name].replies.push(reply)
}

// Says that the news tells a device's user all that has happened to it since it `was` so, and
// nothing else.
pub spec fn is_true_news(news: News, was: Device, cluster: Cluster) -> Bool {
  cluster.links.get(was.name)?.device is some(now)
    and tells_what_is_new(news, was, now)
    and (every id: Id {
      news.departed.has(id) == (was.holds(id) and not now.holds(id))
    })
    and are_true_departures(news.departed, now.version, cluster.server.database)
    and (every id, departure in news.departed {
      if departure is :deleted { was_deleted_by_someone(id, cluster) }
    })
    and tells_refusals(news, was, now, cluster.server.database)
}

// Says that a record that's called deleted is, and that the others were as they're called at this
// version of the database. One may have been deleted since, or created.
pub spec fn are_true_departures(
  departures: Map<Id, Departure>,
  version: Int,
  database: Database,
) -> Bool {
  every id, departure in departures {
    match departure {
      :deleted => database.deleted.has(id)
      :evicted =>
        database.records.has(id) or (version < database.version and database.deleted.has(id))
      :never_created => not has_known(database, id) or version < database.version
    }
  }
}

// Says that the database accepted a delete of this record from the office or from a device's user.
pub spec fn was_deleted_by_someone(id: Id, cluster: Cluster) -> Bool {
  any ruling in cluster.server.database.history {
    deletes(ruling, id) and match ruling.author {
      :server => true
      :device(name) =>
        cluster.links.get(name) is some(link) and link.device.history.has(ruling.made)
    }
  }
}

// The user hears of just those newly acknowledged edits that the database refused, and why. Those
// that clashed or had a refused reference join the conflicts, and no conflict goes.
pub spec fn tells_refusals(news: News, was: Device, now: Device, database: Database) -> Bool {
  outcomes = outcomes_for(database.history, :device(was.name))
  was.acknowledged <= now.acknowledged <= outcomes.size
    and news.refused == refused_among(was.outbox, outcomes[was.acknowledged..now.acknowledged])
    and adds_conflicts(
      was.conflicts,
      now.conflicts,
      was.outbox,
      outcomes[was.acknowledged..now.acknowledged],
      was.acknowledged,
    )
}

// The device takes in one of the replies that are on their way, and saves it if there's anything to
// report. Returns none if it's stale.
pub fn Cluster.deliver_reply(edit self, name: Text, at: Size) -> News? {
  require @links.has(name) and at < @links[name].replies.size
  claim identical(@server, old @server) and leaves_others_alone(old self, self, name)

  spec was = (old @links)[name].device
  spec delivered = (old @links)[name].replies[at]
  claim (result is none) == (delivered.round != was.round)
  claim if result is none {
    identical(@links[name].device, was)
  } else {
    @links[name].device.version == delivered.version
      and @links[name].device.is_answered == (delivered.edition == was.edition)
      and @links[name].device.outbox.size == was.outbox.size - delivered.outcomes.size
  }

  // Only edits that the server has handled leave the outbox.
  claim @links[name].device.acknowledged <= @server.handled(name)

  claim if result is some(news) { is_true_news(news, was, self) }

  // Any news saves the whole reply, even the parts that aren't news.
  claim if result is some(news) and not news.is_empty() { @links[name].on_disk is none }

  edit link = @links[name]
  reply = link.replies.remove(at)
  spec before = link
  news = link.receive(reply)

  proof if news is some(told) {
    reply_is_taken_in(reply, before, link.device, @server)
    news_is_true(told, reply, before, link.device, @server)
  }

  prove every id, _ in @server.database.deleted { was_deleted_by_someone(id, self) } by {
    only_people_delete(self, id)
  }

  news
}

// Takes in a reply, and saves it at once if it has news. If not, the disk keeps what it had, for a
// crash to go back to.
fn Link.receive(edit self, reply: Reply) -> News? {
  proved require if reply.round == @device.round {
    reply.outcomes.size <= @device.outbox.size - @device.undoable.size
  }

  if not @device.is_current(reply) { return none }

  // A refusal is news, so its reply is sure to be saved. If the disk held on to its conflicts in
  // the meantime, adding one would copy them all.
  if reply.outcomes.any(outcome => outcome is :refused(_)) {
    @on_disk = none
  } else if @on_disk is none {
    @on_disk = @device
  }

  news = @device.receive(reply)
  if news is some(told) and not told.is_empty() { @on_disk = none }
  news
}

// Sends a request and delivers it and its reply, with nothing in between.
pub fn Cluster.sync(edit self, name: Text) -> News {
  require @links.has(name)

  // Whatever has happened before, one exchange that gets through settles a device.
  claim @links.has(name) and @is_settled(name)
  claim is_true_news(result, (old @links)[name].device, self)
  claim if not result.is_empty() { @links[name].on_disk is none }
  claim leaves_others_alone(old self, self, name)

  @send_request(name)
  @deliver_request(name, @links[name].requests.size - 1)
  news = @deliver_reply(name, @links[name].replies.size - 1)

  // The claims only cover calls that return, so this shows that the panic is no way around them.
  prove news is not none
  news else panic("a reply to the latest request is current")
}

// The device's disk catches up with its memory.
pub fn Cluster.save(edit self, name: Text) {
  require @links.has(name)
  claim identical(@server, old @server) and leaves_others_alone(old self, self, name)
  claim identical(@links[name], Link { ..(old @links)[name], on_disk: none })

  @links[name].on_disk = none
}

// The device loses its memory, and is left with what its disk holds.
pub fn Cluster.crash(edit self, name: Text) {
  require @links.has(name)
  claim identical(@server, old @server) and leaves_others_alone(old self, self, name)

  spec was = (old @links)[name]
  claim identical(@links[name], Link { ..was, device: was.on_disk else was.device, on_disk: none })

  // A crash doesn't change which edits can be undone.
  claim @links[name].device.undoable.size == was.device.undoable.size

  edit link = @links[name]
  if link.on_disk.take() is some(saved) { link.device = saved }
}

pub fn Cluster.in_flight(self, name: Text, direction: Direction) -> Size {
  require @links.has(name)

  match direction {
    :to_server => @links[name].requests.size
    :to_device => @links[name].replies.size
  }
}

pub fn Cluster.lose(edit self, name: Text, direction: Direction, at: Size) {
  require @links.has(name) and at < @in_flight(name, direction)
  claim identical(@server, old @server) and leaves_others_alone(old self, self, name)
  claim changes_only_messages((old @links)[name], @links[name])
  claim @in_flight(name, direction) == (old self).in_flight(name, direction) - 1

  edit link = @links[name]
  match direction {
    :to_server => _ = link.requests.remove(at)
    :to_device => _ = link.replies.remove(at)
  }
}

// Puts a second copy of a message on its way.
pub fn Cluster.repeat(edit self, name: Text, direction: Direction, at: Size) {
  require @links.has(name) and at < @in_flight(name, direction)
  claim identical(@server, old @server) and leaves_others_alone(old self, self, name)
  claim changes_only_messages((old @links)[name], @links[name])
  claim @in_flight(name, direction) == (old self).in_flight(name, direction) + 1

  edit link = @links[name]
  match direction {
    :to_server => link.requests.push(link.requests[at])
    :to_device => link.replies.push(link.replies[at])
  }
}
