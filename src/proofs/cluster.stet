// What stays true between the server, a device and their messages, however those are delivered.
part of cluster

// What a device with these filters should have of one record.
spec fn wanted(records: Records, filters: Filters, id: Id) -> Record? {
  if is_in_slice(records, filters, id) { records.get(id) } else { none }
}

// A copy that has the server's version of a record has its contents too.
spec fn are_true_copies(copies: Records, database: Database) -> Bool {
  every id, held in copies {
    has_known(database, id)
      and held.version <= database.version
      and if database.records.get(id)?.version == held.version {
        identical(copies.get(id), database.records.get(id))
      }
  }
}

// How many of the device's edits have been in a request.
spec fn carried(device: Device) -> Int { device.history.size - device.undoable.size }

spec fn is_sound_device(device: Device, server: Server) -> Bool {
  database = server.database
  device.acknowledged <= server.handled(device.name) <= carried(device)
    and knows_why_drafts_stay(device)
    and are_true_departures(device.departing, device.version, database)
    and are_true_copies(device.confirmed, database)
    and device.version <= database.version
    and if device.is_answered and device.version == database.version {
      every id: Id {
        identical(device.confirmed.get(id), wanted(database.records, device.filters, id))
      }
    }
}

// Even a stale request carries a run of the device's real edits.
spec fn is_sound_request(request: Request, device: Device, server: Server) -> Bool {
  end = request.acknowledged + request.edits.size
  request.device == device.name
    and request.round <= device.round
    and request.edition <= device.edition
    and request.acknowledged <= server.handled(device.name)
    and end <= carried(device)
    and device.history[request.acknowledged..end] == request.edits.items
    and if request.round == device.round {
      request.acknowledged == device.acknowledged
        and describes(request, device)
        and every id, _ in device.departing { is_named_by(request, id) }
    }
}

spec fn outcomes_of(device: Device, server: Server) -> [Outcome] {
  outcomes_for(server.database.history, :device(device.name))
}

// A reply that the device would accept leaves it sound, and accounts for each record that goes.
spec fn is_sound_reply(reply: Reply, device: Device, server: Server) -> Bool {
  database = server.database
  reply.round <= device.round
    and reply.edition <= device.edition
    and if reply.round == device.round {
      device.acknowledged + reply.outcomes.size <= server.handled(device.name)
        and reply.outcomes.size <= device.outbox.size
        and reply.outcomes
          == outcomes_of(device, server)[
            device.acknowledged..device.acknowledged + reply.outcomes.size
          ]
        and are_true_copies(reply.arrivals, database)
        and are_true_departures(reply.departures, reply.version, database)
        and (every at in 0..reply.outcomes.size {
          id = device.outbox[at].id
          reply.departures.has(id) or patched(device.confirmed, reply, id) is not none
        })
        and (every id, _ in device.departing {
          reply.departures.has(id) or patched(device.confirmed, reply, id) is not none
        })
        and reply.version <= database.version
        and if reply.edition == device.edition and reply.version == database.version {
          every id: Id {
            identical(
              patched(device.confirmed, reply, id),
              wanted(database.records, device.filters, id),
            )
          }
        }
    }
}

spec fn is_sound_state(device: Device, link: Link, server: Server) -> Bool {
  is_sound_device(device, server)
    and (every request in link.requests { is_sound_request(request, device, server) })
    and every reply in link.replies { is_sound_reply(reply, device, server) }
}

// A crash may bring back what's on the disk, so the messages have to suit that state too.
spec fn is_sound(link: Link, server: Server) -> Bool {
  is_sound_state(link.device, link, server)
    and if link.on_disk is some(saved) {
      is_sound_state(saved, link, server)
        and saved.name == link.device.name
        and saved.history == link.device.history
        and saved.undoable.size == link.device.undoable.size
        and identical(saved.filters, link.device.filters)
        and saved.edition == link.device.edition
    }
}

proof fn server_moves_on(link: Link, before: Server, after: Server) {
  require is_sound(link, before) and follows(before.database, after.database)
  require before.handled(link.device.name)
    <= after.handled(link.device.name)
    <= carried(link.device)
  require outcomes_of(link.device, before).is_prefix_of(outcomes_of(link.device, after))

  claim is_sound(link, after)
}

proof fn outbox_grows(link: Link, after: Device, server: Server) {
  spec before = link.device

  require is_sound_state(before, link, server)
  require after.name == before.name and after.round == before.round
  require after.edition == before.edition and after.is_answered == before.is_answered
  require after.version == before.version and after.acknowledged == before.acknowledged
  require identical(after.filters, before.filters) and identical(after.confirmed, before.confirmed)
  require before.outbox.is_prefix_of(after.outbox) and before.history.is_prefix_of(after.history)
  require carried(after) == carried(before) and identical(after.departing, before.departing)
  require knows_why_drafts_stay(after)

  claim is_sound_state(after, link, server)
}

// No message has an edit that can be undone, so they're all as good without it.
proof fn outbox_shrinks(link: Link, after: Device, server: Server) {
  require is_sound_state(link.device, link, server)
  require not link.device.undoable.is_empty() and undoes(link.device, after)

  claim is_sound_state(after, link, server)

  prove knows_why_drafts_stay(after)
  prove is_sound_device(after, server)
  prove every request in link.requests { is_sound_request(request, after, server) }
}

// A reply that's taken in starts a new round, which makes every other message stale.
proof fn reply_is_taken_in(reply: Reply, link: Link, after: Device, server: Server) {
  require is_sound_state(link.device, link, server) and is_sound_reply(reply, link.device, server)
  require reply.round == link.device.round and takes_in(link.device, after, reply)

  claim is_sound_state(after, link, server)
}

// A sound reply's news is true of the database. If it has none, the disk has missed none either.
proof fn news_is_true(news: News, reply: Reply, link: Link, after: Device, server: Server) {
  spec before = link.device
  spec saved = link.on_disk else before

  require is_sound_state(before, link, server) and is_sound_reply(reply, before, server)
  require saved.name == before.name and differs_by_no_news(saved, before, server.database)
  require reply.round == before.round and takes_in(before, after, reply)
  require tells_of_reply(news, before, after, reply)

  claim tells_refusals(news, before, after, server.database)
  claim are_true_departures(news.departed, after.version, server.database)
  claim every id: Id {
    news.departed.has(id) == (before.holds(id) and not after.holds(id))
  }

  claim if news.is_empty() { differs_by_no_news(saved, after, server.database) }

  if news.is_empty() {
    empty_news_hides_nothing(news, reply, before, after, server)
    no_news_adds_up(saved, before, after, server.database)
  }
}

proof fn empty_news_hides_nothing(
  news: News,
  reply: Reply,
  before: Device,
  after: Device,
  server: Server,
) {
  require news.is_empty() and reply.round == before.round and is_sound_reply(reply, before, server)
  require tells_what_is_new(news, before, after)
  require every id: Id {
    if before.holds(id) { after.holds(id) }
  }

  require news.refused == refused_among(before.outbox, reply.outcomes)
  require adds_conflicts(
    before.conflicts, after.conflicts, before.outbox, reply.outcomes, before.acknowledged,
  )
  require after.acknowledged == before.acknowledged + reply.outcomes.size

  claim differs_by_no_news(before, after, server.database)
}

proof fn no_news_adds_up(first: Device, second: Device, third: Device, database: Database) {
  require first.name == second.name
  require differs_by_no_news(first, second, database)
    and differs_by_no_news(second, third, database)

  claim differs_by_no_news(first, third, database)
}

proof fn reply_is_sound(reply: Reply, request: Request, device: Device, server: Server) {
  require is_sound_device(device, server) and is_sound_request(request, device, server)
  require answers(reply, request, server.database.records)
  require reply.round == request.round and reply.edition == request.edition
  require reply.version == server.database.version
  require reply.outcomes.size == request.edits.size
  require request.acknowledged + request.edits.size <= server.handled(device.name)
  require reply.outcomes
    == outcomes_of(device, server)[request.acknowledged..request.acknowledged + request.edits.size]
  require every id, departure in reply.departures { is_why_outside(departure, id, server.database) }

  claim is_sound_reply(reply, device, server)
}

proof fn only_people_delete(cluster: Cluster, id: Id) {
  spec history = cluster.server.database.history

  require cluster.server.database.deleted.has(id)

  claim was_deleted_by_someone(id, cluster)

  if history.first_where(ruling => deletes(ruling, id)) is some(ruling) {
    prove edits_by(history, ruling.author).has(ruling.made)
  }
}
