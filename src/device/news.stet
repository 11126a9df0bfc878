// What a device's user is told of a reply.
part of device

// What a reply did to the device, as its user would be told.
pub data News {
  refused: List<(Edit, Refusal)> = [],
  arrived: List<Id> = [],
  updated: List<Id> = [],
  departed: Map<Id, Departure> = Map(),
}

pub fn News.is_empty(self) -> Bool {
  @refused.is_empty() and @arrived.is_empty() and @updated.is_empty() and @departed.is_empty()
}

// Says that the news has just the records that are new to the user, and those that look different.
pub spec fn tells_what_is_new(news: News, before: Device, after: Device) -> Bool {
  every id: Id {
    news.arrived.has(id) == (after.holds(id) and not before.holds(id))
      and news.updated.has(id)
        == (before.record(id) is some(was)
          and after.record(id) is some(now)
          and now.fields != was.fields)
  }
}

// The edits that were refused, in order and each with its reason, if these are their outcomes.
pub spec fn refused_among(edits: [Edit], outcomes: [Outcome]) -> [(Edit, Refusal)] {
  claim if result.is_empty() and outcomes.size <= edits.size {
    every each_one in outcomes { each_one is :accepted }
  }

  outcome = outcomes.last() else return []
  earlier = refused_among(edits, outcomes[..outcomes.size - 1])
  if outcome is :refused(reason) and edits.get(outcomes.size - 1) is some(made) {
    earlier + [(made, reason)]
  } else {
    earlier
  }
}

fn refusals(outbox: [Edit], outcomes: [Outcome]) -> List<(Edit, Refusal)> {
  claim result == refused_among(outbox, outcomes)

  var refused = List<(Edit, Refusal)>()
  for at, outcome in outcomes {
    if outcome is :refused(reason) { refused.push((outbox[at], reason)) }
  }

  refused
}

// Returns what the user sees of each record that the reply could change. That includes the drafts,
// since an acknowledgement can uncover a copy that arrived earlier.
fn Device.fields_at_stake(self, reply: Reply) -> Map<Id, Fields> {
  claim every id: Id {
    identical(
      result.get(id),
      if @drafts.has(id) or reply.arrivals.has(id) { @record(id)?.fields } else { none },
    )
  }

  ids = reply.arrivals.keys().filter(id => @confirmed.has(id)) + @drafts.keys()
  Map.of(ids, id => (id, copy (@record(id) else panic("the device holds it")).fields))
}

// Returns the records that no longer have the fields that the user has `seen`.
fn Device.changed_from(self, seen: Map<Id, Fields>) -> List<Id> {
  claim every id: Id {
    result.has(id) == (seen.has(id) and @record(id) is some(record) and record.fields != seen[id])
  }

  seen.keys().filter(id => @record(id) is some(record) and record.fields != seen[id])
}
