// The rules that the server follows. Each method is one transaction, which has to be saved before
// its result is sent.
import ./database {
  Database, Outcome, changes_only_as_asked, follows, has_known, is_given, only_protects,
  outcomes_for,
}
import ./filters { is_in_slice, slice_of }
import ./messages { Departure, Reply, Request }
import ./records { Change, Edit, Id, Node, Origin, Record, Records }

pub type Server {
  pub readonly database: Database = Database(),

  // The outcome of every edit from each device, in order, so that a repeat gets the same answer.
  pub readonly outcomes: Map<Text, List<Outcome>> = Map(),
}
  // What's kept for a repeat is what the database made of each edit when it was applied.
  claim every device: Text {
    (@outcomes.get(device) else []) == outcomes_for(@database.history, :device(device))
  }

pub fn Server.new() -> Server { Server {} }

// Returns how many of the device's edits have been accepted or refused.
pub fn Server.handled(self, device: Text) -> Size {
  if @outcomes.get(device) is some(outcomes) { outcomes.size } else { 0 }
}

pub spec fn is_named_by(request: Request, id: Id) -> Bool {
  request.versions.has(id) or any asked in request.edits.items { asked.id == id }
}

// Says that the reply has just the arrivals and departures that bring the device up to date.
pub spec fn answers(reply: Reply, request: Request, records: Records) -> Bool {
  every id: Id {
    if is_in_slice(records, request.filters, id) {
      not reply.departures.has(id)
        and if request.versions.get(id) == records.get(id)?.version {
          not reply.arrivals.has(id)
        } else {
          identical(reply.arrivals.get(id), records.get(id))
        }
    } else {
      not reply.arrivals.has(id) and reply.departures.has(id) == is_named_by(request, id)
    }
  }
}

// Says that this is the truth about a record that a slice leaves out.
pub spec fn is_why_outside(departure: Departure, id: Id, database: Database) -> Bool {
  match departure {
    :evicted => database.records.has(id)
    :deleted => database.deleted.has(id)
    :never_created => not has_known(database, id)
  }
}

// The edits of a request that the server hasn't seen, if it has handled this many of the device's.
pub spec fn fresh_edits(request: Request, handled: Int) -> [Edit] {
  request.edits.items[(handled - request.acknowledged).clamp(0, request.edits.size)..]
}

pub fn Server.handle(edit self, request: Request) -> Reply {
  // A device only skips the edits that the server has acknowledged.
  proved require request.acknowledged <= @handled(request.device)

  // Each edit is applied once and in order, and nothing else changes the database.
  spec fresh = fresh_edits(request, (old self).handled(request.device))
  claim is_given(old @database, @database, :device(request.device), fresh)
  claim changes_only_as_asked(old @database, @database, fresh)
  claim follows(old @database, @database)

  claim @handled(request.device) == (old self).handled(request.device) + fresh.size
  claim outcomes_for(old @database.history, :device(request.device))
    .is_prefix_of(outcomes_for(@database.history, :device(request.device)))
  claim every other: Text {
    other == request.device or @handled(other) == (old self).handled(other)
  }

  claim result.round == request.round and result.edition == request.edition
  claim result.version == @database.version
  claim result.outcomes.size == request.edits.size

  // Each edit gets its own outcome, whether it's fresh or a repeat.
  claim result.outcomes
    == outcomes_for(@database.history, :device(request.device))[
      request.acknowledged..request.acknowledged + request.edits.size
    ]

  claim answers(result, request, @database.records)
  claim every id, departure in result.departures { is_why_outside(departure, id, @database) }

  edits = request.edits.list()
  edit outcomes = @outcomes.get_or_insert(request.device, [])
  repeats = min(outcomes.size - request.acknowledged, edits.size)
  outcomes.append(apply_all(edit @database, :device(request.device), edits[repeats..]))

  slice = slice_of(@database.records, request.filters)
  Reply {
    round: request.round,
    edition: request.edition,
    version: @database.version,
    outcomes: outcomes[request.acknowledged..request.acknowledged + edits.size],
    arrivals: arrivals(request, slice, @database.records),
    departures: departures(request, edits, slice, @database),
  }
}

fn apply_all(edit database: Database, author: Node, edits: [Edit]) -> List<Outcome> {
  claim result.size == edits.size and is_given(old database, database, author, edits)
  claim outcomes_for(database.history, author)
    == outcomes_for(old database.history, author) + result
  claim changes_only_as_asked(old database, database, edits) and follows(old database, database)

  var outcomes = List<Outcome>()
  for asked in edits { outcomes.push(database.apply(author, asked)) }

  outcomes
}

fn arrivals(request: Request, slice: Set<Id>, records: Records) -> Records {
  records.filter((id, record) => slice.has(id) and request.versions.get(id) != record.version)
}

fn departures(
  request: Request,
  edits: [Edit],
  slice: Set<Id>,
  database: Database,
) -> Map<Id, Departure> {
  proved require edits == request.edits.items
  claim every id: Id {
    result.has(id) == (is_named_by(request, id) and not slice.has(id))
  }

  claim every id, departure in result { is_why_outside(departure, id, database) }

  // The edits count too, since a device holds a record that it created before it has a version.
  named = request.versions.keys() + edits.map(asked => asked.id)
  outside = named.filter(id => not slice.has(id))
  Map.of(outside, id => (id, departure_of(id, database)))
}

fn departure_of(id: Id, database: Database) -> Departure {
  if database.records.has(id) { return :evicted }
  if database.deleted.has(id) { :deleted } else { :never_created }
}

// Says that the database has been given just this edit, by the office, and with this outcome. The
// office can create any name that's free, and edit any record that exists, whoever created it.
pub spec fn is_office_edit(
  earlier: Database,
  later: Database,
  id: Id,
  change: Change,
  outcome: Outcome,
) -> Bool {
  later.history.last() is some(ruling)
    and ruling.made.id == id
    and ruling.made.change == change
    and ruling.outcome == outcome
    and is_given(earlier, later, :server, [ruling.made])
    and changes_only_as_asked(earlier, later, [ruling.made])
    and if change is :create(_) {
      (outcome is :accepted) == not has_known(earlier, id)
        and if outcome is :accepted { ruling.made.origin is :server }
    } else {
      (outcome is :accepted) == earlier.records.has(id)
    }
}

// Makes an edit at the server itself, as someone in the office would.
pub fn Server.edit_record(edit self, id: Id, change: Change) -> Outcome {
  claim follows(old @database, @database) and identical(@outcomes, old @outcomes)
  claim is_office_edit(old @database, @database, id, change, result)

  origin: Origin = @database.records.get(id)?.origin else :server
  @database.apply(:server, Edit { id, origin, change })
}

pub fn Server.protect(edit self, kind: Text, fields: [Text]) {
  claim only_protects(old @database, @database, kind, fields)
  claim identical(@outcomes, old @outcomes)

  @database.protect(kind, fields)
}
