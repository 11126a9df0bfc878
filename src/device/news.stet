// What a device's user is told of a reply.
part of device

// What a reply did to the device, as its user would be told.
pub data News {
  refused: List<(Edit, Refusal)> = [],
  arrived: List<Id> = [],
  updated: List<Id> = [],
  departed: Map<Id, Departure> = Map(),
}

pub fn News.is_empty(self) -> Bool {
  @refused.is_empty() and @arrived.is_empty() and @updated.is_empty() and @departed.is_empty()
}

// Says that the news has just the records that are new to the user, and those that look different.
pub spec fn tells_what_is_new(news: News, before: Device, after: Device) -> Bool {
  every id: Id {
    news.arrived.has(id) == (after.holds(id) and not before.holds(id))
      and news.updated.has(id)
        == (before.record(id) is some(was)
          and after.record(id) is some(now)
          and now.fields != was.fields)
  }
}

// The edits that were refused, in order and each with its reason, if these are their outcomes.
pub spec fn refused_among(edits: [Edit], outcomes: [Outcome]) -> [(Edit, Refusal)] {
  claim if result.is_empty() and outcomes.size <= edits.size {
    every each_one in outcomes { each_one is :accepted }
  }

  outcome = outcomes.last() else return []
  earlier = refused_among(edits, outcomes[..outcomes.size - 1])
  if outcome is :refused(reason) and edits.get(outcomes.size - 1) is some(made) {
    earlier + [(made, reason)]
  } else {
    earlier
  }
}

// Says that the news has just what the reply has done to the records, and the edits that it
// refused.
pub spec fn tells_of_reply(news: News, before: Device, after: Device, reply: Reply) -> Bool {
  tells_what_is_new(news, before, after)
    and news.refused == refused_among(before.outbox, reply.outcomes)
    and every id: Id {
      news.departed.get(id)
        == if before.holds(id) and not after.holds(id) { reply.departures.get(id) } else { none }
    }
}

fn refusals(outbox: [Edit], outcomes: [Outcome]) -> List<(Edit, Refusal)> {
  claim result == refused_among(outbox, outcomes)

  var refused = List<(Edit, Refusal)>()
  for at, outcome in outcomes {
    if outcome is :refused(reason) { refused.push((outbox[at], reason)) }
  }

  refused
}

// What the news of a reply needs from before the device takes it in.
data Stakes {
  refused: List<(Edit, Refusal)>,
  arrived: List<Id>,
  seen: Map<Id, Fields>,
  leaving: Map<Id, Departure>,  // Those of these that have unsent edits will stay.
}

spec fn are_stakes(stakes: Stakes, device: Device, reply: Reply) -> Bool {
  stakes.refused == refused_among(device.outbox, reply.outcomes) and every id: Id {
    is_at_stake = device.drafts.has(id) or reply.arrivals.has(id)
    stakes.arrived.has(id) == (reply.arrivals.has(id) and not device.holds(id))
      and identical(stakes.seen.get(id), if is_at_stake { device.record(id)?.fields } else { none })
      and stakes.leaving.get(id) == if device.holds(id) { reply.departures.get(id) } else { none }
  }
}

fn Device.stakes(self, reply: Reply) -> Stakes {
  claim are_stakes(result, self, reply)

  Stakes {
    refused: refusals(@outbox, reply.outcomes),
    arrived: reply.arrivals.keys().filter(id => not @holds(id)),
    seen: @fields_at_stake(reply),
    leaving: reply.departures.filter((id, _) => @holds(id)),
  }
}

// Returns what the user sees of each record that the reply could change. That includes the drafts,
// since an acknowledgement can uncover a copy that arrived earlier.
fn Device.fields_at_stake(self, reply: Reply) -> Map<Id, Fields> {
  claim every id: Id {
    identical(
      result.get(id),
      if @drafts.has(id) or reply.arrivals.has(id) { @record(id)?.fields } else { none },
    )
  }

  ids = reply.arrivals.keys().filter(id => @confirmed.has(id)) + @drafts.keys()
  Map.of(ids, id => (id, copy (@record(id) else panic("the device holds it")).fields))
}

// Says that the news has what has become of the stakes on this device.
spec fn is_news_of(news: News, stakes: Stakes, device: Device) -> Bool {
  news.refused == stakes.refused and news.arrived == stakes.arrived and every id: Id {
    news.updated.has(id)
        == (stakes.seen.has(id)
          and device.record(id) is some(now)
          and now.fields != stakes.seen[id])
      and news.departed.get(id) == if device.holds(id) { none } else { stakes.leaving.get(id) }
  }
}

fn Device.news(self, take stakes: Stakes) -> News {
  claim is_news_of(result, stakes, self)

  Stakes { refused, arrived, seen, leaving } = take stakes
  News {
    refused,
    arrived,
    updated: seen.keys().filter(id => @record(id) is some(now) and now.fields != seen[id]),
    departed: leaving.filter((id, _) => not @holds(id)),
  }
}
