// What a device's drafts show after a reply, and why its news leaves nothing out.
part of device

proof fn later_writes_win(edits: [Edit], at: Int, id: Id, field: Text) {
  require 0 <= at <= edits.size

  claim last_write(edits, id, field)
    == (last_write(edits[at..], id, field) else last_write(edits[..at], id, field))

  if at < edits.size { later_writes_win(edits[..edits.size - 1], at, id, field) }
}

proof fn other_writes_stand(edits: [Edit], outcomes: [Outcome], id: Id, field: Text) {
  require outcomes.size <= edits.size and not any_becomes_conflict(edits, outcomes, id)

  claim last_write(without_conflicts(edits, outcomes), id, field)
    == last_write(edits[..outcomes.size], id, field)

  if outcomes.size > 0 {
    other_writes_stand(edits, outcomes[..outcomes.size - 1], id, field)
  }
}

// If none of a record's edits becomes a conflict, redoing the unsent ones on its base gives the
// old draft.
proof fn only_a_conflict_takes_back(
  before: Device,
  outcomes: [Outcome],
  id: Id,
  base: Fields,
  draft: Draft,
  confirmed: Records,
) {
  require outcomes.size <= before.outbox.size and before.drafts.has(id)

  spec was = before.drafts[id]
  spec unsent = before.outbox[outcomes.size..]

  require is_overlaid(
    Record { ..was.record, fields: base },
    beneath(was, id, before.confirmed),
    without_conflicts(before.outbox, outcomes),
    id,
  )
  require draft.record.origin == was.record.origin and rests_on(draft, base, id, confirmed)
  require is_overlaid(draft.record, beneath(draft, id, confirmed), unsent, id)

  claim any_becomes_conflict(before.outbox, outcomes, id)
    or is_overlaid(draft.record, base_of(was.record, id, confirmed), unsent, id)

  if not any_becomes_conflict(before.outbox, outcomes, id) {
    prove every field: Text {
      last_write(unsent, id, field) is not none or base.get(field) == was.record.fields.get(field)
    } by {
      later_writes_win(before.outbox, outcomes.size, id, field)
      other_writes_stand(before.outbox, outcomes, id, field)
    }
  }
}

// A reply changes no record but those that were at stake.
proof fn stakes_give_all_the_news(
  before: Device,
  after: Device,
  reply: Reply,
  stakes: Stakes,
  news: News,
) {
  require takes_in(before, after, reply)
  require are_stakes(stakes, before, reply) and is_news_of(news, stakes, after)

  claim tells_of_reply(news, before, after, reply)
}
