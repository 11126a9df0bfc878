// What a device's drafts show after a reply.
part of device

proof fn later_writes_win(edits: [Edit], at: Int, id: Id, field: Text) {
  require 0 <= at <= edits.size

  claim last_write(edits, id, field)
    == (last_write(edits[at..], id, field) else last_write(edits[..at], id, field))

  if at < edits.size { later_writes_win(edits[..edits.size - 1], at, id, field) }
}

proof fn unclashed_writes_stand(edits: [Edit], outcomes: [Outcome], id: Id, field: Text) {
  require outcomes.size <= edits.size and not has_clashed(edits, outcomes, id)

  claim last_write(unclashed(edits, outcomes), id, field)
    == last_write(edits[..outcomes.size], id, field)

  if outcomes.size > 0 {
    unclashed_writes_stand(edits, outcomes[..outcomes.size - 1], id, field)
  }
}

// If none of a record's edits clashed, redoing the unsent ones on its remnant gives the old draft.
proof fn only_a_clash_takes_back(
  before: Device,
  outcomes: [Outcome],
  id: Id,
  remnant: Record,
  draft: Draft,
  confirmed: Records,
) {
  require outcomes.size <= before.outbox.size and before.drafts.has(id)

  spec was = before.drafts[id]
  spec unsent = before.outbox[outcomes.size..]

  require is_overlaid(
    remnant,
    beneath(was, id, before.confirmed),
    unclashed(before.outbox, outcomes),
    id,
  )
  require rests_on(draft, remnant, id, confirmed)
  require is_overlaid(draft.record, beneath(draft, id, confirmed), unsent, id)

  claim has_clashed(before.outbox, outcomes, id)
    or is_overlaid(draft.record, base_of(was.record, id, confirmed), unsent, id)

  if not has_clashed(before.outbox, outcomes, id) {
    prove every field: Text {
      last_write(unsent, id, field) is not none
        or remnant.fields.get(field) == was.record.fields.get(field)
    } by {
      later_writes_win(before.outbox, outcomes.size, id, field)
      unclashed_writes_stand(before.outbox, outcomes, id, field)
    }
  }
}

// Putting back what the last edit hides leaves the draft of the edits before it.
proof fn cover_restores_draft(before: Device, draft: Draft) {
  require not before.undoable.is_empty()

  spec made = before.outbox[before.outbox.size - 1]
  spec hidden = before.undoable[before.undoable.size - 1].hidden
  spec was = before.drafts[made.id]

  require draft.record.origin == was.record.origin and identical(draft.remnant, was.remnant)
  require draft.is_deleted == (was.is_deleted and made.change is not :delete)
  require every field: Text {
    kept = if made.change is not :delete and touches(made.change, field) {
      none
    } else {
      was.record.fields.get(field)
    }

    draft.record.fields.get(field)
      == if made.change is :delete { kept } else { assigned(kept, hidden.value, field) }
  }

  claim is_draft_of(
    draft,
    beneath(draft, made.id, before.confirmed),
    before.outbox[..before.outbox.size - 1],
    made.id,
  )
}
