// That an undo puts back what its edit hid, and leaves no trace, even if a reply came in between.
part of device

// Putting back what the last edit hides leaves the draft of the edits before it.
proof fn cover_restores_draft(before: Device, draft: Draft) {
  require not before.undoable.is_empty()

  spec made = before.outbox[before.outbox.size - 1]
  spec hidden = before.undoable[before.undoable.size - 1].hidden
  spec was = before.drafts[made.id]

  require draft.record.origin == was.record.origin and identical(draft.remnant, was.remnant)
  require draft.is_deleted == (was.is_deleted and made.change is not :delete)
  require every field: Text {
    kept = if made.change is not :delete and touches(made.change, field) {
      none
    } else {
      was.record.fields.get(field)
    }

    draft.record.fields.get(field)
      == if made.change is :delete { kept } else { assigned(kept, hidden.value, field) }
  }

  claim is_draft_of(
    draft,
    beneath(draft, made.id, before.confirmed),
    before.outbox[..before.outbox.size - 1],
    made.id,
  )
}

// The drafts of the other records don't depend on the last edit.
proof fn other_drafts_stand(before: Device) {
  require not before.outbox.is_empty()

  spec last = before.outbox.size - 1

  claim every id, draft in before.drafts {
    id == before.outbox[last].id
      or is_draft_of(draft, beneath(draft, id, before.confirmed), before.outbox[..last], id)
  }
}

// Says that the reply has, or says what became of, each record that it may stop the device keeping.
spec fn accounts_for_drafts(reply: Reply, device: Device) -> Bool {
  reply.outcomes.size <= device.outbox.size and every id: Id {
    if device.departing.has(id) or any at in 0..reply.outcomes.size { device.outbox[at].id == id } {
      reply.departures.has(id) or patched(device.confirmed, reply, id) is not none
    }
  }
}

proof fn reply_accounts_for_drafts(before: Device, after: Device, reply: Reply) {
  require knows_why_drafts_stay(before) and accounts_for_drafts(reply, before)
  require after.outbox == before.outbox[reply.outcomes.size..]
  require every id: Id {
    identical(after.confirmed.get(id), patched(before.confirmed, reply, id))
  }

  require every id: Id {
    after.departing.get(id) == if after.drafts.has(id) { reply.departures.get(id) } else { none }
  }

  claim knows_why_drafts_stay(after)
}

proof fn later_edits_have_no_outcome(
  edits: [Edit],
  more: [Edit],
  outcomes: [Outcome],
  first: Int,
  id: Id,
) {
  require outcomes.size <= edits.size and edits.is_prefix_of(more)

  claim without_conflicts(more, outcomes) == without_conflicts(edits, outcomes)
    and conflicts_among(more, outcomes, first, id) == conflicts_among(edits, outcomes, first, id)

  if outcomes.size > 0 {
    later_edits_have_no_outcome(edits, more, outcomes[..outcomes.size - 1], first, id)
  }
}

// Says that two devices have the same edits, conflicts and filters, and show the same records.
spec fn look_alike(one: Device, other: Device) -> Bool {
  one.outbox == other.outbox
    and identical(one.filters, other.filters)
    and one.version == other.version
    and one.is_answered == other.is_answered
    and every id: Id {
      conflicts_for(one.conflicts, id) == conflicts_for(other.conflicts, id)
        and one.record(id)?.origin == other.record(id)?.origin
        and every field: Text {
          one.record(id)?.fields.get(field) == other.record(id)?.fields.get(field)
        }
    }
}

// Says that `edited` is `device` with one more edit on top.
spec fn is_one_edit_ahead(edited: Device, device: Device) -> Bool {
  edited.outbox.size == device.outbox.size + 1
    and device.outbox.is_prefix_of(edited.outbox)
    and edited.acknowledged == device.acknowledged
    and identical(edited.filters, device.filters)
    and edited.edition == device.edition
    and edited.version == device.version
    and edited.is_answered == device.is_answered
    and (every id: Id {
      identical(edited.confirmed.get(id), device.confirmed.get(id))
        and conflicts_for(edited.conflicts, id) == conflicts_for(device.conflicts, id)
    })
    and every id, draft in device.drafts {
      edited.drafts.get(id) is some(same)
        and is_overlaid(
          beneath(same, id, edited.confirmed),
          beneath(draft, id, device.confirmed),
          [],
          id,
        )
    }
}

proof fn reply_keeps_it_ahead(
  device: Device,
  edited: Device,
  careful: Device,
  replied: Device,
  reply: Reply,
) {
  require is_one_edit_ahead(edited, device)
  require takes_in(device, careful, reply) and takes_back_conflicts(device, careful, reply)
  require takes_in(edited, replied, reply) and takes_back_conflicts(edited, replied, reply)

  claim is_one_edit_ahead(replied, careful)

  prove careful.outbox.is_prefix_of(replied.outbox)
  prove every id: Id {
    conflicts_for(replied.conflicts, id) == conflicts_for(careful.conflicts, id)
  } by {
    later_edits_have_no_outcome(
      device.outbox, edited.outbox, reply.outcomes, device.acknowledged, id,
    )
  }

  prove every id, _ in careful.drafts { replied.drafts.has(id) }
  prove every id, draft in careful.drafts {
    is_overlaid(
      beneath(replied.drafts[id], id, replied.confirmed),
      beneath(draft, id, careful.confirmed),
      [],
      id,
    )
  } by {
    later_edits_have_no_outcome(
      device.outbox, edited.outbox, reply.outcomes, device.acknowledged, id,
    )
  }
}

proof fn undo_makes_them_alike(device: Device, edited: Device, undone: Device) {
  require is_one_edit_ahead(edited, device) and undoes(edited, undone)

  claim look_alike(undone, device)

  prove undone.outbox == device.outbox
  prove every id, draft in device.drafts {
    undone.record(id) is some(shown)
      and is_overlaid(shown, beneath(draft, id, device.confirmed), device.outbox, id)
  }
}

// Nothing calls the two `slip_` functions, but they have to stay: their claims are the proof that
// an undo leaves no trace. That rule is about several calls that edit a device, which no claim or
// lemma can make, so ordinary functions make them (`stet doc PROVE-MORE.two`). They're public to
// mark them as rules in their own right, where the lemmas above are only steps.

// Makes an edit and undoes it, which brings no news and leaves no trace.
pub fn slip_leaves_no_trace(device: Device, id: Id, change: Change) -> ProofOnly<Bool> {
  proved require knows_why_drafts_stay(device)
  claim if succeeds { result }

  var slipped = copy device
  slipped.edit_record(id, change)
  spec edited = slipped
  news = slipped.undo()

  prove every field: Text {
    slipped.record(id)?.fields.get(field) == device.record(id)?.fields.get(field)
  }

  prove is_as_expected(edited.outbox[device.outbox.size], edited, slipped)
  prove look_alike(slipped, device)
  prove every other: Id {
    not news.updated.has(other) and not news.arrived.has(other) and not news.departed.has(other)
  }

  prove news.is_empty()
  proof_only(news.is_empty() and look_alike(slipped, device))
}

// The same, for a reply that comes between the edit and its undo. A second reply can't, since it
// would answer a request that carried the edit.
pub fn slip_outlasting_a_reply_leaves_no_trace(
  device: Device,
  id: Id,
  change: Change,
  reply: Reply,
) -> ProofOnly<Bool> {
  proved require knows_why_drafts_stay(device) and device.is_current(reply)
  proved require reply.outcomes.size <= device.outbox.size - device.undoable.size
  proved require accounts_for_drafts(reply, device)
  claim if succeeds { result }

  var slipped = copy device, careful = copy device
  slipped.edit_record(id, change)
  spec edited = slipped
  _ = slipped.receive(reply)
  proof reply_accounts_for_drafts(edited, slipped, reply)
  spec replied = slipped
  _ = slipped.undo()
  _ = careful.receive(reply)

  // The edit puts one device ahead of the other, the reply keeps it so, and the undo evens them.
  prove is_one_edit_ahead(edited, device)
  proof reply_keeps_it_ahead(device, edited, careful, replied, reply)
  proof undo_makes_them_alike(careful, replied, slipped)
  proof_only(look_alike(slipped, careful))
}
