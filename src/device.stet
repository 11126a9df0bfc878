// The rules that a device follows.
part undo, proofs/device

import ./conflicts {
  Conflict, Conflicts, adds_clashed, clashed_among, conflicts_for, drops_oldest, keep_clashed,
}
import ./database { Outcome, Refusal }
import ./filters { Filter, Filters }
import ./messages { Departure, Reply, Request }
import ./records {
  Assignment, Change, Edit, Fields, Id, Origin, OwnReference, Record, Records, Snapshot, assign,
  assigned, fields_in, last_values, seen_in, touched_values, touches,
}
import ./shared_list { SharedList }

// A record as it looks with its unsent edits. An edit is "unsent" until it's acknowledged.
pub data Draft {
  record: Record,
  is_deleted: Bool = false,

  // The fields without those edits, while the device has no copy of this record from the server.
  remnant: Fields = Map(),
}

pub type Device {
  pub readonly name: Text,
  pub readonly filters: Filters = Map(),
  pub readonly edition: Size = 0,  // How many times a filter has been set or removed.

  // The slice as the server last described it. Local edits never touch it.
  pub readonly confirmed: Records = Map(),

  // The database's version for `confirmed`, and whether that's the slice for the present filters.
  pub readonly version: Size = 0,
  pub readonly is_answered: Bool = false,

  // Goes up with each reply that's taken in, which makes the replies to all earlier requests stale.
  pub readonly round: Size = 0,

  pub readonly acknowledged: Size = 0,
  pub readonly outbox: List<Edit> = [],
  pub readonly drafts: Map<Id, Draft> = Map(),

  // The outbox as it was for the last request, unless a reply has come since.
  pub readonly packed: SharedList<Edit> = SharedList(),

  // One for each edit at the end of the outbox that no request has carried.
  pub readonly undoable: List<Cover> = [],

  // For an undo's news: the drafts that the last reply would have removed, and those that have been
  // reported as changed since it came.
  pub readonly departing: Map<Id, Departure> = Map(),
  pub readonly told_changed: Set<Id> = Set(),

  pub readonly conflicts: Conflicts = Frozen.of(Map()),
  pub readonly history: ProofOnly<List<Edit>> = proof_only([]),  // Every edit that stands.
}
  // An edit is either acknowledged or in the outbox.
  claim @history.size == @acknowledged + @outbox.size and @history[@acknowledged..] == @outbox

  // A request can start from what's packed, and no undo reaches that.
  claim @packed.size <= @outbox.size - @undoable.size and @packed.items == @outbox[..@packed.size]

  // A record with unsent edits stays, and no draft outlives its edits.
  claim every unsent in @outbox { @drafts.has(unsent.id) }
  claim every id, _ in @drafts {
    any unsent in @outbox { unsent.id == id }
  }

  // A draft shows its unsent edits, and they're all meant for the record that it shows.
  claim every id, draft in @drafts {
    is_draft_of(draft, beneath(draft, id, @confirmed), @outbox, id)
  }
  claim every unsent in @outbox { @drafts.get(unsent.id)?.record.origin == unsent.origin }

  // No edit of a record comes before its create, or after its delete.
  claim every at in 0..@outbox.size {
    every earlier in 0..at {
      if @outbox[earlier].id == @outbox[at].id {
        @outbox[earlier].change is not :delete and @outbox[at].change is not :create(_)
      }
    }
  }

  // An undo has what it needs.
  claim are_covers(@undoable, @outbox, @drafts, @confirmed)
  claim every unsent in @outbox {
    every one in unsent.seen.value { touches(unsent.change, one.field) }
  }
  claim every id, _ in @departing { @drafts.has(id) }

// The last thing that these edits write in one field of one record.
pub spec fn last_write(edits: [Edit], id: Id, field: Text) -> Assignment? {
  claim result is none or any made in edits { made.id == id }

  last = try edits.last()
  if last.id == id
      and last.change is :create(assignments) | :update(assignments)
      and assignments.last_where(one => one.field == field) is some(written) {
    return written
  }

  last_write(edits[..edits.size - 1], id, field)
}

// Says that `shown` is `base` with what these edits write in it.
pub spec fn is_overlaid(shown: Record, base: Record, edits: [Edit], id: Id) -> Bool {
  shown.origin == base.origin and every field: Text {
    shown.fields.get(field)
      == if last_write(edits, id, field) is some(written) {
        written.value
      } else {
        base.fields.get(field)
      }
  }
}

// Unsent edits go on top of the server's copy of their record. If the device has none, or the name
// belongs to another record, they go on top of what the user has `seen`.
pub spec fn base_of(seen: Record, id: Id, confirmed: Records) -> Record {
  if confirmed.get(id) is some(held) and held.origin == seen.origin { held } else { seen }
}

// What a draft would show without its unsent edits.
spec fn beneath(draft: Draft, id: Id, confirmed: Records) -> Record {
  base_of(Record { ..draft.record, fields: draft.remnant }, id, confirmed)
}

spec fn is_draft_of(draft: Draft, base: Record, edits: [Edit], id: Id) -> Bool {
  is_overlaid(draft.record, base, edits, id)
    and draft.is_deleted == any made in edits { made.id == id and made.change is :delete }
}

pub fn Device.new(name: Str) -> Device { Device { name } }

pub fn Device.holds(self, id: Id) -> Bool {
  claim result == (@confirmed.has(id) or any unsent in @outbox { unsent.id == id })
  claim result == (@record(id) is not none)

  @drafts.has(id) or @confirmed.has(id)
}

// Returns the record as the device's user sees it.
pub fn Device.record(self, id: Id) -> read Record? {
  claim if any unsent in @outbox { unsent.id == id } {
    result is some(shown) and is_overlaid(shown, base_of(shown, id, @confirmed), @outbox, id)
  } else {
    identical(result, @confirmed.get(id))
  }

  if @drafts.get(id) is some(draft) { draft.record } else { @confirmed.get(id) }
}

pub fn Device.is_deleting(self, id: Id) -> Bool {
  claim result == any unsent in @outbox { unsent.id == id and unsent.change is :delete }

  @drafts.get(id) is some(draft) and draft.is_deleted
}

// Returns the records that the user sees, which leaves out those that are being deleted.
pub fn Device.visible(self) -> Records {
  claim every id: Id {
    identical(result.get(id), if @is_deleting(id) { none } else { @record(id) })
  }

  var records = copy @confirmed
  for id, draft in @drafts {
    if draft.is_deleted { records.swap_remove(id) } else { records[id] = draft.record }
  }

  records
}

// Says that one filter has changed. No edit is made, no record goes and no reply becomes stale.
pub spec fn sets_one_filter(before: Device, after: Device, name: Str, filter: Filter?) -> Bool {
  after.filters.get(name) == filter
    and (every other: Text {
      other == name or after.filters.get(other) == before.filters.get(other)
    })
    and after.edition == before.edition + 1
    and identical(after, Device {
      ..before,
      filters: after.filters,
      edition: after.edition,
      is_answered: false,
    })
}

// Adds a filter or replaces the one with this name. None removes it. The records follow at the next
// sync, since only the server knows what has become of them.
pub fn Device.set_filter(edit self, name: Str, filter: Filter?) {
  claim sets_one_filter(old self, self, name, filter)

  if filter is some(wanted) { @filters[name] = wanted } else { @filters.swap_remove(name) }
  @edition += 1
  @is_answered = false
}

pub table Obstacle | message: Str {
  not_held         | "it isn't on the device"
  already_held     | "it's already on the device"
  being_deleted    | "it's being deleted"
}

fn Device.obstacle(self, id: Id, change: Change) -> Obstacle? {
  if @is_deleting(id) { return :being_deleted }
  if change is :create(_) {
    return if @holds(id) { :already_held } else { none }
  }

  if @holds(id) { none } else { :not_held }
}

// Says that the device's next edit is meant for the record that its user sees. A new record gets
// the device's name and the edit's number, so that it can't be taken for another with its name.
spec fn has_right_origin(made: Edit, device: Device) -> Bool {
  if device.record(made.id) is some(seen) {
    made.origin == seen.origin
  } else {
    made.origin is :device(name, number) and name == device.name and number == device.history.size
  }
}

// Says that the edit has what its user sees in each field that it touches, unsent edits included.
spec fn has_what_was_seen(made: Edit, device: Device) -> Bool {
  every field: Text {
    if touches(made.change, field) {
      seen_in(made, field) == device.record(made.id)?.fields.get(field)
    }
  }
}

// Says that a change to `id` leaves this reference, to another record that the device shows from
// its own create. One to `id` itself is safe, since an edit is only accepted for the record that it
// meant.
spec fn is_own_reference(reference: OwnReference, id: Id, change: Change, device: Device) -> Bool {
  change is :create(assignments) | :update(assignments)
    and assigned(none, assignments, reference.field) is some(:reference(target))
    and target == reference.target
    and target != id
    and device.record(target)?.origin == reference.origin
    and reference.origin is :device(creator, _)
    and creator == device.name
}

spec fn has_own_references(made: Edit, device: Device) -> Bool {
  every reference: OwnReference {
    made.own_references.value.has(reference)
      == is_own_reference(reference, made.id, made.change, device)
  }
}

fn Device.own_references(self, id: Id, change: Change) -> List<OwnReference> {
  claim every reference: OwnReference {
    result.has(reference) == is_own_reference(reference, id, change, self)
  }

  :create(assignments) | :update(assignments) = change else return []
  values = last_values(assignments)
  var found = List<OwnReference>()
  for field, value in values {
    invariant every reference: OwnReference {
      found.has(reference)
        == (not _rest.has(reference.field) and is_own_reference(reference, id, change, self))
    }

    if value is some(:reference(target))
        and target != id
        and @record(target) is some(shown)
        and shown.origin is :device(creator, _)
        and creator == @name {
      found.push(OwnReference { field, target, origin: shown.origin })
    }
  }

  found
}

// Says that this edit has gone after the earlier ones. The filters and the server's copies stay.
pub spec fn adds_one_edit(before: Device, after: Device, id: Id, change: Change) -> Bool {
  after.outbox.last() is some(made)
    and made.id == id
    and made.change == change
    and has_right_origin(made, before)
    and has_what_was_seen(made, before)
    and has_own_references(made, before)
    and after.outbox == before.outbox + [made]
    and after.history == before.history + [made]
    and after.undoable.size == before.undoable.size + 1
    and identical(after, Device {
      ..before,
      outbox: after.outbox,
      drafts: after.drafts,
      undoable: after.undoable,
      history: after.history,
    })
}

// Makes an edit, which shows at once and waits in the outbox. It needs no network.
pub fn Device.edit_record(edit self, id: Id, change: Change) {
  claim succeeds
    == (not (old self).is_deleting(id) and (old self).holds(id) != (change is :create(_)))
  claim if fails { identical(self, old self) }
  claim if succeeds { adds_one_edit(old self, self, id, change) }

  // The edit shows on top of what the user saw, and no other record looks any different.
  claim if succeeds {
    @record(id) is some(shown)
      and if (old self).record(id) is some(seen) {
        is_overlaid(shown, seen, @outbox[(old @outbox).size..], id)
      } else {
        is_overlaid(shown, Record { ..shown, fields: Map() }, @outbox[(old @outbox).size..], id)
      }
  }

  claim every other: Id {
    other == id or identical(@record(other), (old self).record(other))
  }

  // It leaves what's beneath each draft alone, for an undo to go back to.
  claim every other, was in old @drafts {
    @drafts.get(other) is some(draft)
      and identical(beneath(draft, other, @confirmed), beneath(was, other, @confirmed))
  }

  if @obstacle(id, change) is some(obstacle) { fail obstacle }

  own_references = Frozen.of(@own_references(id, change))
  is_first = not @drafts.has(id)
  if is_first {
    origin: Origin = :device(@name, @acknowledged + @outbox.size)
    record: Record = @confirmed.get(id) else Record { origin, version: 0, fields: Map() }
    @drafts[id] = Draft { record }
  }

  edit draft = @drafts[id]
  seen = touched_values(draft.record.fields, change)
  made = Edit { id, origin: draft.record.origin, change, seen, own_references }
  draft.apply(change)
  @history = proof_only(@history + [made])
  @outbox.push(made)
  @undoable.push(Cover { is_first, hidden: seen })
}

fn Draft.apply(edit self, change: Change) {
  match change {
    :create(assignments) | :update(assignments) => assign(edit @record.fields, assignments)
    :delete => @is_deleted = true
  }
}

// Says that one record's conflicts have gone, and nothing else has changed.
pub spec fn discards(before: Device, after: Device, id: Id) -> Bool {
  drops_oldest(before.conflicts, after.conflicts, id, conflicts_for(before.conflicts, id).size)
    and identical(after, Device { ..before, conflicts: after.conflicts })
}

pub fn Device.discard(edit self, id: Id) {
  claim discards(old self, self, id)

  _ = @conflicts.edit_value(kept => kept.swap_remove(id))
}

// Says that the edits were made one after another in this record, as its user saw it at each.
spec fn are_made_in_turn(edits: [Edit], shown: Record, id: Id) -> Bool {
  every at in 0..edits.size {
    edits[at].origin == shown.origin and every field: Text {
      if touches(edits[at].change, field) {
        seen_in(edits[at], field)
          == if last_write(edits[..at], id, field) is some(written) {
            written.value
          } else {
            shown.fields.get(field)
          }
      }
    }
  }
}

// Says that these conflicts of one record have been made as new edits, in order. They show on top
// of what the user saw, and no other record looks any different.
spec fn remakes(before: Device, after: Device, id: Id, conflicts: [Conflict]) -> Bool {
  if not before.outbox.is_prefix_of(after.outbox) { return false }
  made = after.outbox[before.outbox.size..]
  made.size == conflicts.size
    and (every at in 0..made.size {
      made[at].id == id and made[at].change == conflicts[at].change
    })
    and (every one in made { has_own_references(one, before) })
    and (if before.record(id) is some(shown) {
      are_made_in_turn(made, shown, id)
        and after.record(id) is some(now)
        and is_overlaid(now, shown, made, id)
    } else {
      made.is_empty() or made[0].change is :create(_)
    })
    and (every other: Id {
      other == id or identical(after.record(other), before.record(other))
    })
    and after.history == before.history + made
    and after.undoable.size == before.undoable.size + made.size
    and identical(after, Device {
      ..before,
      outbox: after.outbox,
      drafts: after.drafts,
      undoable: after.undoable,
      conflicts: after.conflicts,
      history: after.history,
    })
}

// Says that the conflicts have become edits, as far as the first that can't be made.
pub spec fn retries(before: Device, after: Device, id: Id, obstacle: Obstacle?) -> Bool {
  count = after.outbox.size - before.outbox.size
  drops_oldest(before.conflicts, after.conflicts, id, count)
    and remakes(before, after, id, conflicts_for(before.conflicts, id)[..count])
    and if conflicts_for(after.conflicts, id).first() is some(next) {
      obstacle is not none
        and (after.is_deleting(id) or after.holds(id) == (next.change is :create(_)))
    } else {
      obstacle is none
    }
}

// Makes a record's conflicts into new edits, oldest first. Returns what stopped it, if any are
// left.
pub fn Device.retry(edit self, id: Id) -> Obstacle? {
  claim retries(old self, self, id, result)

  var waiting = try @conflicts.edit_value(kept => kept.swap_remove(id))
  spec start = self
  for at in 0..waiting.size {
    invariant waiting == conflicts_for(old @conflicts, id)
    invariant remakes(start, self, id, waiting[..at]) and identical(@conflicts, start.conflicts)

    @edit_record(id, waiting[at].change) catch obstacle {
      waiting.remove_range(0, at)
      @conflicts.edit_value(kept => { kept[id] = waiting.take() })
      return obstacle
    }
  }

  none
}

// Says that the request gives what the device has from the server, and its filters unless they've
// changed since.
pub spec fn describes(request: Request, device: Device) -> Bool {
  (if request.edition == device.edition { identical(request.filters, device.filters) })
    and every id: Id {
      request.versions.get(id) == device.confirmed.get(id)?.version
    }
}

// Says that no edit can be undone any more, and nothing else has changed but what's packed.
pub spec fn commits_to_edits(before: Device, after: Device) -> Bool {
  identical(after, Device { ..before, undoable: [], packed: after.packed })
}

// Makes a request, after which none of the edits in it can be undone.
pub fn Device.request(edit self) -> Request {
  claim commits_to_edits(old self, self)
  claim result.device == @name and result.round == @round and result.edition == @edition
  claim describes(result, self)
  claim result.acknowledged == @acknowledged and result.edits.items == @outbox

  @undoable = []
  @packed.extend(@outbox[@packed.size..])
  Request {
    device: @name,
    round: @round,
    filters: @filters,
    edition: @edition,
    versions: Map.of(@confirmed.keys(), id => (id, @confirmed[id].version)),
    acknowledged: @acknowledged,
    edits: @packed,
  }
}

// What a reply did to the device, as its user would be told.
pub data News {
  refused: List<(Edit, Refusal)> = [],
  arrived: List<Id> = [],
  updated: List<Id> = [],
  departed: Map<Id, Departure> = Map(),
}

pub fn News.is_empty(self) -> Bool {
  @refused.is_empty() and @arrived.is_empty() and @updated.is_empty() and @departed.is_empty()
}

// Says that the news has just the records that are new to the user, and those that look different.
pub spec fn tells_what_is_new(news: News, before: Device, after: Device) -> Bool {
  every id: Id {
    news.arrived.has(id) == (after.holds(id) and not before.holds(id))
      and news.updated.has(id)
        == (before.record(id) is some(was)
          and after.record(id) is some(now)
          and now.fields != was.fields)
  }
}

// The edits that were refused, in order and each with its reason, if these are their outcomes.
pub spec fn refused_among(edits: [Edit], outcomes: [Outcome]) -> [(Edit, Refusal)] {
  claim if result.is_empty() and outcomes.size <= edits.size {
    every each_one in outcomes { each_one is :accepted }
  }

  outcome = outcomes.last() else return []
  earlier = refused_among(edits, outcomes[..outcomes.size - 1])
  if outcome is :refused(reason) and edits.get(outcomes.size - 1) is some(made) {
    earlier + [(made, reason)]
  } else {
    earlier
  }
}

// Says that an edit of this record clashed, if these are the edits' outcomes.
spec fn has_clashed(edits: [Edit], outcomes: [Outcome], id: Id) -> Bool {
  any at in 0..outcomes.size {
    outcomes[at] is :refused(:clash(_) | :lost_target(_)) and edits.get(at)?.id == id
  }
}

// The edits that have one of these outcomes, apart from those that clashed.
spec fn unclashed(edits: [Edit], outcomes: [Outcome]) -> [Edit] {
  outcome = outcomes.last() else return []
  earlier = unclashed(edits, outcomes[..outcomes.size - 1])
  if outcome is not :refused(:clash(_) | :lost_target(_))
      and edits.get(outcomes.size - 1) is some(made) {
    earlier + [made]
  } else {
    earlier
  }
}

// What a device has of one record from the server, once it has taken in the reply.
pub spec fn patched(confirmed: Records, reply: Reply, id: Id) -> Record? {
  if reply.arrivals.has(id) { return reply.arrivals.get(id) }
  if reply.departures.has(id) { none } else { confirmed.get(id) }
}

// A reply is a difference from the records that the device had when it asked, so it can't be used
// on any others. A change of filters doesn't touch those.
pub fn Device.is_current(self, reply: Reply) -> Bool { reply.round == @round }

// Takes in a reply, or returns none if it's stale.
pub fn Device.receive(edit self, reply: Reply) -> News? {
  proved require if reply.round == @round { reply.outcomes.size <= @outbox.size - @undoable.size }

  claim (result is none) == (reply.round != old @round)
  claim if result is none { identical(self, old self) }
  claim @name == old @name and identical(@filters, old @filters) and @history == old @history
  claim @edition == old @edition and @undoable.size == (old @undoable).size
  claim if result is not none {
    every id: Id {
      @departing.get(id) == if @drafts.has(id) { reply.departures.get(id) } else { none }
    }
  }

  claim if result is some(news) {
    @round == old @round + 1
      and @version == reply.version
      and @is_answered == (reply.edition == @edition)
      and @acknowledged == old @acknowledged + reply.outcomes.size
      and (every id: Id {
        identical(@confirmed.get(id), patched(old @confirmed, reply, id))
      })
      and every id: Id {
        news.departed.get(id)
          == if (old self).holds(id) and not @holds(id) { reply.departures.get(id) } else { none }
      }
  }

  claim if result is some(news) {
    tells_what_is_new(news, old self, self)
      and news.refused == refused_among(old @outbox, reply.outcomes)
      and adds_clashed(old @conflicts, @conflicts, old @outbox, reply.outcomes, old @acknowledged)
  }

  // A record that's kept for its unsent edits loses no field that the server hasn't replaced,
  // unless an edit of it has clashed.
  claim every unsent in @outbox {
    (old self).record(unsent.id) is some(seen)
      and @record(unsent.id) is some(shown)
      and if result is none or not has_clashed(old @outbox, reply.outcomes, unsent.id) {
        is_overlaid(shown, base_of(seen, unsent.id, @confirmed), @outbox, unsent.id)
      }
  }

  // An edit that clashed leaves no trace in it, even if there's no copy from the server to go by.
  claim every id, draft in @drafts {
    (old @drafts).get(id) is some(was)
      and draft.record.origin == was.record.origin
      and if result is not none and @confirmed.get(id)?.origin != draft.record.origin {
        is_overlaid(
          beneath(draft, id, @confirmed),
          beneath(was, id, old @confirmed),
          unclashed(old @outbox, reply.outcomes),
          id,
        )
      }
  }

  if not @is_current(reply) { return none }

  // All of this compares the reply with what the user saw before it.
  refused = refusals(@outbox, reply.outcomes)
  arrived = reply.arrivals.keys().filter(id => not @holds(id))
  seen = @fields_at_stake(reply)
  leaving = reply.departures.filter((id, _) => @holds(id))
  remnants = @remnants(reply.outcomes)

  keep_clashed(edit @conflicts, @outbox, reply.outcomes, @acknowledged)
  patch(edit @confirmed, reply)
  @version = reply.version
  @is_answered = reply.edition == @edition
  @round += 1
  @acknowledged += reply.outcomes.size
  @outbox.remove_range(0, reply.outcomes.size)
  @packed = SharedList()
  @drafts = rebase(remnants, @outbox, @confirmed, edit @undoable)
  @departing = leaving.filter((id, _) => @drafts.has(id))

  prove every id: Id {
    leaving.get(id) == if (old self).holds(id) { reply.departures.get(id) } else { none }
  }

  prove every id, _ in @drafts { (old self).holds(id) }
  prove every id: Id {
    @departing.get(id) == if @drafts.has(id) { leaving.get(id) } else { none }
  }

  prove every id: Id {
    arrived.has(id) == (reply.arrivals.has(id) and not (old self).holds(id))
  }

  prove every unsent in @outbox { @drafts.get(unsent.id)?.record.origin == unsent.origin }

  prove every id, draft in @drafts {
    has_clashed(old @outbox, reply.outcomes, id)
      or is_overlaid(draft.record, base_of((old @drafts)[id].record, id, @confirmed), @outbox, id)
  } by {
    only_a_clash_takes_back(old self, reply.outcomes, id, remnants[id], draft, @confirmed)
  }

  prove every id: Id {
    if (old self).holds(id) and @holds(id) and not seen.has(id) {
      identical(@record(id), (old self).record(id))
    }
  }

  updated = @changed_from(seen)
  @told_changed = Set.of(updated.filter(id => @drafts.has(id)))
  News { refused, arrived, updated, departed: leaving.filter((id, _) => not @holds(id)) }
}

// Returns what the user sees of each record that the reply could change. That includes the drafts,
// since an acknowledgement can uncover a copy that arrived earlier.
fn Device.fields_at_stake(self, reply: Reply) -> Map<Id, Fields> {
  claim every id: Id {
    identical(
      result.get(id),
      if @drafts.has(id) or reply.arrivals.has(id) { @record(id)?.fields } else { none },
    )
  }

  ids = reply.arrivals.keys().filter(id => @confirmed.has(id)) + @drafts.keys()
  Map.of(ids, id => (id, copy (@record(id) else panic("the device holds it")).fields))
}

// Returns the records that no longer have the fields that the user has `seen`.
fn Device.changed_from(self, seen: Map<Id, Fields>) -> List<Id> {
  claim every id: Id {
    result.has(id) == (seen.has(id) and @record(id) is some(record) and record.fields != seen[id])
  }

  seen.keys().filter(id => @record(id) is some(record) and record.fields != seen[id])
}

// Returns each record that these outcomes leave with unsent edits, as it would look without those
// and without any that clashed.
fn Device.remnants(self, outcomes: [Outcome]) -> Records {
  proved require outcomes.size <= @outbox.size
  claim every unsent in @outbox[outcomes.size..] { result.has(unsent.id) }
  claim every id, remnant in result {
    @drafts.get(id) is some(draft)
      and is_overlaid(remnant, beneath(draft, id, @confirmed), unclashed(@outbox, outcomes), id)
  }

  var remnants: Records = Map()
  for unsent in @outbox[outcomes.size..] {
    if not remnants.has(unsent.id) { remnants[unsent.id] = @without_unsent_edits(unsent.id) }
  }

  for at, outcome in outcomes {
    invariant every id, remnant in remnants {
      @drafts.get(id) is some(draft)
        and is_overlaid(
          remnant,
          beneath(draft, id, @confirmed),
          unclashed(@outbox, outcomes[..at]),
          id,
        )
    }

    if not outcome.is_conflict()
        and @outbox[at].change is :create(assignments) | :update(assignments)
        and edit remnants.get(@outbox[at].id) is some(remnant) {
      assign(edit remnant.fields, assignments)
    }
  }

  remnants
}

fn Device.without_unsent_edits(self, id: Id) -> Record {
  require @drafts.has(id)
  claim identical(result, beneath(@drafts[id], id, @confirmed))

  draft = @drafts[id]
  if @confirmed.get(id) is some(held) and held.origin == draft.record.origin { return held }
  Record { ..draft.record, fields: draft.remnant }
}

fn refusals(outbox: [Edit], outcomes: [Outcome]) -> List<(Edit, Refusal)> {
  claim result == refused_among(outbox, outcomes)

  var refused = List<(Edit, Refusal)>()
  for at, outcome in outcomes {
    if outcome is :refused(reason) { refused.push((outbox[at], reason)) }
  }

  refused
}

fn patch(edit confirmed: Records, reply: Reply) {
  claim every id: Id {
    identical(confirmed.get(id), patched(old confirmed, reply, id))
  }

  confirmed.retain((id, _) => not reply.departures.has(id))
  for id, record in reply.arrivals { confirmed[id] = record }
}

// Says that the draft is of the remnant's record, and has kept it unless the server has sent a
// copy.
spec fn rests_on(draft: Draft, remnant: Record, id: Id, confirmed: Records) -> Bool {
  draft.record.origin == remnant.origin
    and (confirmed.get(id)?.origin == remnant.origin or identical(draft.remnant, remnant.fields))
}

// Redoes the unsent edits on the server's record, or on its remnant if the server didn't send it.
// The last edits have `covers`, which are brought up to date too.
fn rebase(
  remnants: Records,
  outbox: [Edit],
  confirmed: Records,
  edit covers: List<Cover>,
) -> Map<Id, Draft> {
  proved require every unsent in outbox { remnants.has(unsent.id) }
  proved require covers.size <= outbox.size
  claim covers.size == (old covers).size and are_covers(covers, outbox, result, confirmed)
  claim every id: Id {
    result.has(id) == any unsent in outbox { unsent.id == id }
  }

  claim every id, draft in result {
    remnants.get(id) is some(kept)
      and rests_on(draft, kept, id, confirmed)
      and is_draft_of(draft, beneath(draft, id, confirmed), outbox, id)
  }

  carried = outbox.size - covers.size
  var rebased = Map<Id, Draft>()
  for at, unsent in outbox {
    invariant every id: Id {
      rebased.has(id) == any made in outbox[..at] { made.id == id }
    }

    invariant every id, draft in rebased {
      remnants.get(id) is some(kept)
        and rests_on(draft, kept, id, confirmed)
        and is_draft_of(draft, beneath(draft, id, confirmed), outbox[..at], id)
    }

    invariant covers.size == (old covers).size and every done in carried..at {
      rebased.get(outbox[done].id) is some(draft)
        and is_cover_of(
          covers[done - carried],
          beneath(draft, outbox[done].id, confirmed),
          outbox,
          done,
        )
    }

    is_first = not rebased.has(unsent.id)
    edit draft = rebased.get_or_insert_by(unsent.id, () => {
      kept = remnants[unsent.id]
      if confirmed.get(unsent.id)?.origin == kept.origin {
        Draft { record: confirmed[unsent.id] }
      } else {
        Draft { record: kept, remnant: kept.fields }
      }
    })

    if at >= carried {
      covers[at - carried] = Cover {
        is_first,
        hidden: touched_values(draft.record.fields, unsent.change),
      }
    }

    draft.apply(unsent.change)
  }

  rebased
}
