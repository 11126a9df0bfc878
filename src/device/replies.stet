// Taking in the server's reply.
part of device

// Says that an edit of this record becomes a conflict, if these are the edits' outcomes.
spec fn any_becomes_conflict(edits: [Edit], outcomes: [Outcome], id: Id) -> Bool {
  any at in 0..outcomes.size { makes_conflict(outcomes[at]) and edits.get(at)?.id == id }
}

// The edits that have one of these outcomes, apart from those that become conflicts.
spec fn without_conflicts(edits: [Edit], outcomes: [Outcome]) -> [Edit] {
  outcome = outcomes.last() else return []
  earlier = without_conflicts(edits, outcomes[..outcomes.size - 1])
  if not makes_conflict(outcome) and edits.get(outcomes.size - 1) is some(made) {
    earlier + [made]
  } else {
    earlier
  }
}

// What a device has of one record from the server, once it has taken in the reply.
pub spec fn patched(confirmed: Records, reply: Reply, id: Id) -> Record? {
  if reply.arrivals.has(id) { return reply.arrivals.get(id) }
  if reply.departures.has(id) { none } else { confirmed.get(id) }
}

// A reply is a difference from the records that the device had when it asked, so it can't be used
// on any others. A change of filters doesn't touch those.
pub fn Device.is_current(self, reply: Reply) -> Bool { reply.round == @round }

// Says that the device has the reply's records and version, and that the edits which it
// acknowledges have left the outbox, some of them as conflicts. No edit or filter has changed.
pub spec fn takes_in(before: Device, after: Device, reply: Reply) -> Bool {
  after.name == before.name
    and identical(after.filters, before.filters)
    and after.edition == before.edition
    and after.history == before.history
    and after.undoable.size == before.undoable.size
    and after.round == before.round + 1
    and after.version == reply.version
    and after.is_answered == (reply.edition == before.edition)
    and after.acknowledged == before.acknowledged + reply.outcomes.size
    and reply.outcomes.size <= before.outbox.size
    and after.outbox == before.outbox[reply.outcomes.size..]
    and (every id: Id {
      identical(after.confirmed.get(id), patched(before.confirmed, reply, id))
    })
    and (every id: Id {
      after.departing.get(id) == if after.drafts.has(id) { reply.departures.get(id) } else { none }
    })
    and adds_conflicts(
      before.conflicts, after.conflicts, before.outbox, reply.outcomes, before.acknowledged,
    )
}

// Says that a record that's kept for its unsent edits loses no field that the server hasn't
// replaced, unless an edit of it has become a conflict.
spec fn keeps_what_was_seen(before: Device, after: Device, reply: Reply) -> Bool {
  every unsent in after.outbox {
    before.record(unsent.id) is some(seen)
      and after.record(unsent.id) is some(shown)
      and if not any_becomes_conflict(before.outbox, reply.outcomes, unsent.id) {
        is_overlaid(shown, base_of(seen, unsent.id, after.confirmed), after.outbox, unsent.id)
      }
  }
}

// Says that a conflict leaves no trace in a draft, even if there's no server's copy to go by.
spec fn takes_back_conflicts(before: Device, after: Device, reply: Reply) -> Bool {
  every id, draft in after.drafts {
    before.drafts.get(id) is some(was)
      and draft.record.origin == was.record.origin
      and if after.confirmed.get(id)?.origin != draft.record.origin {
        is_overlaid(
          beneath(draft, id, after.confirmed),
          beneath(was, id, before.confirmed),
          without_conflicts(before.outbox, reply.outcomes),
          id,
        )
      }
  }
}

// Takes in a reply and returns its news, or returns none if it's stale.
pub fn Device.receive(edit self, reply: Reply) -> News? {
  proved require if reply.round == @round { reply.outcomes.size <= @outbox.size - @undoable.size }

  claim (result is none) == (reply.round != old @round)
  claim if result is none { identical(self, old self) }
  claim if result is some(news) {
    takes_in(old self, self, reply)
      and keeps_what_was_seen(old self, self, reply)
      and takes_back_conflicts(old self, self, reply)
      and tells_of_reply(news, old self, self, reply)
  }

  if not @is_current(reply) { return none }

  stakes = @stakes(reply)
  spec noted = stakes
  @take_in(reply)
  news = @news(stakes)
  @told_changed = Set.of(news.updated.filter(id => @drafts.has(id)))

  proof stakes_give_all_the_news(old self, self, reply, noted, news)
  news
}

fn Device.take_in(edit self, reply: Reply) {
  proved require reply.outcomes.size <= @outbox.size - @undoable.size
  claim takes_in(old self, self, reply)
  claim keeps_what_was_seen(old self, self, reply) and takes_back_conflicts(old self, self, reply)

  bases = @bases_after(reply.outcomes)
  keep_conflicts(edit @conflicts, @outbox, reply.outcomes, @acknowledged)
  patch(edit @confirmed, reply)
  @version = reply.version
  @is_answered = reply.edition == @edition
  @round += 1
  @acknowledged += reply.outcomes.size
  @outbox.remove_range(0, reply.outcomes.size)
  @packed = SharedList()
  @drafts = rebase(bases, @outbox, @confirmed, edit @undoable)
  @departing = reply.departures.filter((id, _) => @drafts.has(id))

  prove every id, draft in @drafts {
    any_becomes_conflict(old @outbox, reply.outcomes, id)
      or is_overlaid(draft.record, base_of((old @drafts)[id].record, id, @confirmed), @outbox, id)
  } by {
    only_a_conflict_takes_back(old self, reply.outcomes, id, bases[id], draft, @confirmed)
  }
}

// Returns the fields of each record that these outcomes leave with unsent edits, without those
// edits and without any that become conflicts.
fn Device.bases_after(self, outcomes: [Outcome]) -> Map<Id, Fields> {
  proved require outcomes.size <= @outbox.size
  claim every unsent in @outbox[outcomes.size..] { result.has(unsent.id) }
  claim every id, base in result {
    @drafts.get(id) is some(draft)
      and is_overlaid(
        Record { ..draft.record, fields: base },
        beneath(draft, id, @confirmed),
        without_conflicts(@outbox, outcomes),
        id,
      )
  }

  var bases = Map<Id, Fields>()
  for unsent in @outbox[outcomes.size..] {
    if not bases.has(unsent.id) { bases[unsent.id] = @base(unsent.id) }
  }

  for at, outcome in outcomes {
    invariant every id, base in bases {
      @drafts.get(id) is some(draft)
        and is_overlaid(
          Record { ..draft.record, fields: base },
          beneath(draft, id, @confirmed),
          without_conflicts(@outbox, outcomes[..at]),
          id,
        )
    }

    if not outcome.is_conflict()
        and @outbox[at].change is :create(assignments) | :update(assignments)
        and edit bases.get(@outbox[at].id) is some(base) {
      assign(edit base, assignments)
    }
  }

  bases
}

fn patch(edit confirmed: Records, reply: Reply) {
  claim every id: Id {
    identical(confirmed.get(id), patched(old confirmed, reply, id))
  }

  confirmed.retain((id, _) => not reply.departures.has(id))
  for id, record in reply.arrivals { confirmed[id] = record }
}
