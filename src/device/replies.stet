// Taking in the server's reply.
part of device

// Says that an edit of this record becomes a conflict, if these are the edits' outcomes.
spec fn any_becomes_conflict(edits: [Edit], outcomes: [Outcome], id: Id) -> Bool {
  any at in 0..outcomes.size { makes_conflict(outcomes[at]) and edits.get(at)?.id == id }
}

// The edits that have one of these outcomes, apart from those that become conflicts.
spec fn without_conflicts(edits: [Edit], outcomes: [Outcome]) -> [Edit] {
  outcome = outcomes.last() else return []
  earlier = without_conflicts(edits, outcomes[..outcomes.size - 1])
  if not makes_conflict(outcome) and edits.get(outcomes.size - 1) is some(made) {
    earlier + [made]
  } else {
    earlier
  }
}

// What a device has of one record from the server, once it has taken in the reply.
pub spec fn patched(confirmed: Records, reply: Reply, id: Id) -> Record? {
  if reply.arrivals.has(id) { return reply.arrivals.get(id) }
  if reply.departures.has(id) { none } else { confirmed.get(id) }
}

// A reply is a difference from the records that the device had when it asked, so it can't be used
// on any others. A change of filters doesn't touch those.
pub fn Device.is_current(self, reply: Reply) -> Bool { reply.round == @round }

// Takes in a reply, or returns none if it's stale.
pub fn Device.receive(edit self, reply: Reply) -> News? {
  proved require if reply.round == @round { reply.outcomes.size <= @outbox.size - @undoable.size }

  claim (result is none) == (reply.round != old @round)
  claim if result is none { identical(self, old self) }
  claim @name == old @name and identical(@filters, old @filters) and @history == old @history
  claim @edition == old @edition and @undoable.size == (old @undoable).size
  claim if result is not none {
    every id: Id {
      @departing.get(id) == if @drafts.has(id) { reply.departures.get(id) } else { none }
    }
  }

  claim if result is some(news) {
    @round == old @round + 1
      and @version == reply.version
      and @is_answered == (reply.edition == @edition)
      and @acknowledged == old @acknowledged + reply.outcomes.size
      and (every id: Id {
        identical(@confirmed.get(id), patched(old @confirmed, reply, id))
      })
      and every id: Id {
        news.departed.get(id)
          == if (old self).holds(id) and not @holds(id) { reply.departures.get(id) } else { none }
      }
  }

  claim if result is some(news) {
    tells_what_is_new(news, old self, self)
      and news.refused == refused_among(old @outbox, reply.outcomes)
      and adds_conflicts(old @conflicts, @conflicts, old @outbox, reply.outcomes, old @acknowledged)
  }

  // A record that's kept for its unsent edits loses no field that the server hasn't replaced,
  // unless an edit of it has become a conflict.
  claim every unsent in @outbox {
    (old self).record(unsent.id) is some(seen)
      and @record(unsent.id) is some(shown)
      and if result is none or not any_becomes_conflict(old @outbox, reply.outcomes, unsent.id) {
        is_overlaid(shown, base_of(seen, unsent.id, @confirmed), @outbox, unsent.id)
      }
  }

  // A conflict leaves no trace in it, even if there's no copy from the server to go by.
  claim every id, draft in @drafts {
    (old @drafts).get(id) is some(was)
      and draft.record.origin == was.record.origin
      and if result is not none and @confirmed.get(id)?.origin != draft.record.origin {
        is_overlaid(
          beneath(draft, id, @confirmed),
          beneath(was, id, old @confirmed),
          without_conflicts(old @outbox, reply.outcomes),
          id,
        )
      }
  }

  if not @is_current(reply) { return none }

  // All of this compares the reply with what the user saw before it.
  refused = refusals(@outbox, reply.outcomes)
  arrived = reply.arrivals.keys().filter(id => not @holds(id))
  seen = @fields_at_stake(reply)
  leaving = reply.departures.filter((id, _) => @holds(id))
  bases = @bases_after(reply.outcomes)

  keep_conflicts(edit @conflicts, @outbox, reply.outcomes, @acknowledged)
  patch(edit @confirmed, reply)
  @version = reply.version
  @is_answered = reply.edition == @edition
  @round += 1
  @acknowledged += reply.outcomes.size
  @outbox.remove_range(0, reply.outcomes.size)
  @packed = SharedList()
  @drafts = rebase(bases, @outbox, @confirmed, edit @undoable)
  @departing = leaving.filter((id, _) => @drafts.has(id))

  prove every id: Id {
    leaving.get(id) == if (old self).holds(id) { reply.departures.get(id) } else { none }
  }

  prove every id, _ in @drafts { (old self).holds(id) }
  prove every id: Id {
    @departing.get(id) == if @drafts.has(id) { leaving.get(id) } else { none }
  }

  prove every id: Id {
    arrived.has(id) == (reply.arrivals.has(id) and not (old self).holds(id))
  }

  prove every unsent in @outbox { @drafts.get(unsent.id)?.record.origin == unsent.origin }

  prove every id, draft in @drafts {
    any_becomes_conflict(old @outbox, reply.outcomes, id)
      or is_overlaid(draft.record, base_of((old @drafts)[id].record, id, @confirmed), @outbox, id)
  } by {
    only_a_conflict_takes_back(old self, reply.outcomes, id, bases[id], draft, @confirmed)
  }

  prove every id: Id {
    if (old self).holds(id) and @holds(id) and not seen.has(id) {
      identical(@record(id), (old self).record(id))
    }
  }

  updated = @changed_from(seen)
  @told_changed = Set.of(updated.filter(id => @drafts.has(id)))
  News { refused, arrived, updated, departed: leaving.filter((id, _) => not @holds(id)) }
}

// Returns each record that these outcomes leave with unsent edits, as it would look without those
// and without any that become conflicts.
fn Device.bases_after(self, outcomes: [Outcome]) -> Records {
  proved require outcomes.size <= @outbox.size
  claim every unsent in @outbox[outcomes.size..] { result.has(unsent.id) }
  claim every id, base in result {
    @drafts.get(id) is some(draft)
      and is_overlaid(
        base,
        beneath(draft, id, @confirmed),
        without_conflicts(@outbox, outcomes),
        id,
      )
  }

  var bases: Records = Map()
  for unsent in @outbox[outcomes.size..] {
    if not bases.has(unsent.id) { bases[unsent.id] = @base(unsent.id) }
  }

  for at, outcome in outcomes {
    invariant every id, base in bases {
      @drafts.get(id) is some(draft)
        and is_overlaid(
          base,
          beneath(draft, id, @confirmed),
          without_conflicts(@outbox, outcomes[..at]),
          id,
        )
    }

    if not outcome.is_conflict()
        and @outbox[at].change is :create(assignments) | :update(assignments)
        and edit bases.get(@outbox[at].id) is some(base) {
      assign(edit base.fields, assignments)
    }
  }

  bases
}

fn patch(edit confirmed: Records, reply: Reply) {
  claim every id: Id {
    identical(confirmed.get(id), patched(old confirmed, reply, id))
  }

  confirmed.retain((id, _) => not reply.departures.has(id))
  for id, record in reply.arrivals { confirmed[id] = record }
}
