// Making an edit, and noting what its user saw, for the server to judge it by.
part of device

fn Device.obstacle(self, id: Id, change: Change) -> Skip? {
  if @is_deleting(id) { return :being_deleted }
  if change is :create(_) {
    return if @holds(id) { :already_held } else { none }
  }

  if @holds(id) { none } else { :not_held }
}

// Says that the device's next edit is meant for the record that its user sees. A new record gets
// the device's name and the edit's number, so that it can't be taken for another with its name.
spec fn has_right_origin(made: Edit, device: Device) -> Bool {
  if device.record(made.id) is some(seen) {
    made.origin == seen.origin
  } else {
    made.origin is :device(name, number) and name == device.name and number == device.history.size
  }
}

// Says that the edit has what its user sees in each field that it touches, unsent edits included.
spec fn has_what_was_seen(made: Edit, device: Device) -> Bool {
  every field: Text {
    if touches(made.change, field) {
      seen_in(made, field) == device.record(made.id)?.fields.get(field)
    }
  }
}

// Says that a change to `id` leaves this reference, to another record that the device shows from
// its own create. One to `id` itself is safe, since an edit is only accepted for the record that it
// meant.
spec fn is_own_reference(reference: OwnReference, id: Id, change: Change, device: Device) -> Bool {
  change is :create(assignments) | :update(assignments)
    and assigned(none, assignments, reference.field) is some(:reference(target))
    and target == reference.target
    and target != id
    and device.record(target)?.origin == reference.origin
    and reference.origin is :device(creator, _)
    and creator == device.name
}

spec fn has_own_references(made: Edit, device: Device) -> Bool {
  every reference: OwnReference {
    made.own_references.value.has(reference)
      == is_own_reference(reference, made.id, made.change, device)
  }
}

fn Device.own_references(self, id: Id, change: Change) -> List<OwnReference> {
  claim every reference: OwnReference {
    result.has(reference) == is_own_reference(reference, id, change, self)
  }

  :create(assignments) | :update(assignments) = change else return []
  values = last_values(assignments)
  var found = List<OwnReference>()
  for field, value in values {
    invariant every reference: OwnReference {
      found.has(reference)
        == (not _rest.has(reference.field) and is_own_reference(reference, id, change, self))
    }

    if value is some(:reference(target))
        and target != id
        and @record(target) is some(shown)
        and shown.origin is :device(creator, _)
        and creator == @name {
      found.push(OwnReference { field, target, origin: shown.origin })
    }
  }

  found
}

// Says that this edit has gone after the earlier ones. The filters and the server's copies stay.
pub spec fn adds_one_edit(before: Device, after: Device, id: Id, change: Change) -> Bool {
  after.outbox.last() is some(made)
    and made.id == id
    and made.change == change
    and has_right_origin(made, before)
    and has_what_was_seen(made, before)
    and has_own_references(made, before)
    and after.outbox == before.outbox + [made]
    and after.history == before.history + [made]
    and after.undoable.size == before.undoable.size + 1
    and identical(after, Device {
      ..before,
      outbox: after.outbox,
      drafts: after.drafts,
      undoable: after.undoable,
      history: after.history,
    })
}

// Makes an edit, which shows at once and waits in the outbox. It needs no network.
pub fn Device.edit_record(edit self, id: Id, change: Change) {
  claim succeeds
    == (not (old self).is_deleting(id) and (old self).holds(id) != (change is :create(_)))
  claim if fails { identical(self, old self) }
  claim if succeeds { adds_one_edit(old self, self, id, change) }

  // The edit shows on top of what the user saw, and no other record looks any different.
  claim if succeeds {
    @record(id) is some(shown)
      and if (old self).record(id) is some(seen) {
        is_overlaid(shown, seen, @outbox[(old @outbox).size..], id)
      } else {
        is_overlaid(shown, Record { ..shown, fields: Map() }, @outbox[(old @outbox).size..], id)
      }
  }

  claim every other: Id {
    other == id or identical(@record(other), (old self).record(other))
  }

  // It leaves what's beneath each draft alone, for an undo to go back to.
  claim every other, was in old @drafts {
    @drafts.get(other) is some(draft)
      and identical(beneath(draft, other, @confirmed), beneath(was, other, @confirmed))
  }

  if @obstacle(id, change) is some(obstacle) { fail obstacle }

  own_references = Frozen.of(@own_references(id, change))
  is_first = not @drafts.has(id)
  if is_first {
    @drafts[id] = if @confirmed.get(id) is some(held) {
      Draft { record: held, remnant: none }
    } else {
      origin: Origin = :device(@name, @acknowledged + @outbox.size)
      Draft { record: Record { origin, version: 0, fields: Map() }, remnant: Map() }
    }
  }

  edit draft = @drafts[id]
  seen = touched_values(draft.record.fields, change)
  made = Edit { id, origin: draft.record.origin, change, seen, own_references }
  draft.apply(change)
  @history = proof_only(@history + [made])
  @outbox.push(made)
  @undoable.push(Cover { is_first, hidden: seen })
}
