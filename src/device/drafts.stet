// How a record looks with its unsent edits on top, and what lies beneath them.
part of device

// A record as it looks with its unsent edits. An edit is "unsent" until it's acknowledged.
pub data Draft {
  record: Record,
  is_deleted: Bool = false,

  // The fields that those edits go on, if the device has no copy of this record from the server.
  // Otherwise they go on that copy, which isn't kept twice.
  remnant: Fields?,
}

// The last thing that these edits write in one field of one record.
pub spec fn last_write(edits: [Edit], id: Id, field: Text) -> Assignment? {
  claim result is none or any made in edits { made.id == id }

  last = try edits.last()
  if last.id == id
      and last.change is :create(assignments) | :update(assignments)
      and assignments.last_where(one => one.field == field) is some(written) {
    return written
  }

  last_write(edits[..edits.size - 1], id, field)
}

// Says that `shown` is `base` with what these edits write in it.
pub spec fn is_overlaid(shown: Record, base: Record, edits: [Edit], id: Id) -> Bool {
  shown.origin == base.origin and every field: Text {
    shown.fields.get(field)
      == if last_write(edits, id, field) is some(written) {
        written.value
      } else {
        base.fields.get(field)
      }
  }
}

// Unsent edits go on top of the server's copy of their record. If the device has none, or the name
// belongs to another record, they go on top of what the user has `seen`.
pub spec fn base_of(seen: Record, id: Id, confirmed: Records) -> Record {
  if confirmed.get(id) is some(held) and held.origin == seen.origin { held } else { seen }
}

// What a draft would show without its unsent edits.
spec fn beneath(draft: Draft, id: Id, confirmed: Records) -> Record {
  base_of(Record { ..draft.record, fields: draft.remnant else draft.record.fields }, id, confirmed)
}

spec fn is_draft_of(draft: Draft, base: Record, edits: [Edit], id: Id) -> Bool {
  is_overlaid(draft.record, base, edits, id)
    and draft.is_deleted == any made in edits { made.id == id and made.change is :delete }
}

// Says that the draft has kept its `base`, unless the server has sent a copy of its record.
spec fn rests_on(draft: Draft, base: Fields, id: Id, confirmed: Records) -> Bool {
  has_copy = confirmed.get(id)?.origin == draft.record.origin
  identical(draft.remnant, if has_copy { none } else { base })
}

// Starts a draft on the server's copy of a record, or on the fields in `base` if there's none.
fn Draft.new(id: Id, origin: Origin, base: Fields, confirmed: Records) -> Draft {
  claim result.record.origin == origin and rests_on(result, base, id, confirmed)
  claim identical(result.record, beneath(result, id, confirmed)) and not result.is_deleted

  if confirmed.get(id) is some(held) and held.origin == origin {
    Draft { record: held, remnant: none }
  } else {
    Draft { record: Record { origin, version: 0, fields: base }, remnant: base }
  }
}

// Returns the fields that a record's unsent edits go on.
fn Device.base(self, id: Id) -> read Fields {
  require @drafts.has(id)
  claim identical(result, beneath(@drafts[id], id, @confirmed).fields)

  @drafts[id].remnant else @confirmed[id].fields
}

fn Draft.apply(edit self, change: Change) {
  match change {
    :create(assignments) | :update(assignments) => assign(edit @record.fields, assignments)
    :delete => @is_deleted = true
  }
}

// Reverses the draft's last change, and leaves these values in the fields that it wrote.
fn Draft.take_back(edit self, change: Change, values: Snapshot) {
  claim @record.origin == old @record.origin and identical(@remnant, old @remnant)
  claim @is_deleted == (old @is_deleted and change is not :delete)
  claim every field: Text {
    kept = if change is not :delete and touches(change, field) {
      none
    } else {
      (old @record.fields).get(field)
    }

    @record.fields.get(field)
      == if change is :delete { kept } else { assigned(kept, values.value, field) }
  }

  match change {
    :create(assignments) | :update(assignments) => {
      for one in assignments { @record.fields.swap_remove(one.field) }
      assign(edit @record.fields, values.value)
    }
    :delete => @is_deleted = false
  }
}

// Redoes the unsent edits on new drafts, each with the fields in `bases` beneath it. The last edits
// have `covers`, which are brought up to date too.
fn rebase(
  bases: Map<Id, Fields>,
  outbox: [Edit],
  confirmed: Records,
  edit covers: List<Cover>,
) -> Map<Id, Draft> {
  proved require every unsent in outbox { bases.has(unsent.id) }
  proved require every one in outbox {
    every other in outbox {
      if one.id == other.id { one.origin == other.origin }
    }
  }

  proved require covers.size <= outbox.size
  claim every unsent in outbox { result.get(unsent.id)?.record.origin == unsent.origin }
  claim covers.size == (old covers).size and are_covers(covers, outbox, result, confirmed)
  claim every id: Id {
    result.has(id) == any unsent in outbox { unsent.id == id }
  }

  claim every id, draft in result {
    bases.get(id) is some(base)
      and rests_on(draft, base, id, confirmed)
      and is_draft_of(draft, beneath(draft, id, confirmed), outbox, id)
  }

  carried = outbox.size - covers.size
  var rebased = Map<Id, Draft>()
  for at, unsent in outbox {
    invariant every id: Id {
      rebased.has(id) == any made in outbox[..at] { made.id == id }
    }

    invariant every made in outbox[..at] { rebased.get(made.id)?.record.origin == made.origin }
    invariant every id, draft in rebased {
      bases.get(id) is some(base)
        and rests_on(draft, base, id, confirmed)
        and is_draft_of(draft, beneath(draft, id, confirmed), outbox[..at], id)
    }

    invariant covers.size == (old covers).size and every done in carried..at {
      rebased.get(outbox[done].id) is some(draft)
        and is_cover_of(
          covers[done - carried],
          beneath(draft, outbox[done].id, confirmed),
          outbox,
          done,
        )
    }

    is_first = not rebased.has(unsent.id)
    edit draft = rebased.get_or_insert_by(
      unsent.id,
      () => Draft(unsent.id, unsent.origin, bases[unsent.id], confirmed),
    )
    if at >= carried {
      covers[at - carried] = Cover {
        is_first,
        hidden: touched_values(draft.record.fields, unsent.change),
      }
    }

    draft.apply(unsent.change)
  }

  rebased
}
