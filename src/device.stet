// The rules that a device follows. This file has its state, what it shows and its filters, and each
// other job has a part in src/device/.
part device/drafts, device/edits, device/undo, device/retries
part device/requests, device/replies, device/news
part proofs/replies, proofs/undo

import ./conflicts {
  Conflict, Conflicts, adds_conflicts, conflicts_among, conflicts_for, drops_oldest, keep_conflicts,
  makes_conflict,
}
import ./database { Outcome, Refusal }
import ./filters { Filter, Filters }
import ./messages { Departure, Reply, Request }
import ./records {
  Assignment, Change, Edit, Fields, Id, Origin, OwnReference, Record, Records, Snapshot, assign,
  assigned, fields_in, last_values, seen_in, touched_values, touches,
}
import ./shared_list { SharedList }
import ./skips { Skip }

pub type Device {
  pub readonly name: Text,
  pub readonly filters: Filters = Map(),
  pub readonly edition: Size = 0,  // How many times a filter has been set or removed.

  // The slice as the server last described it. Local edits never touch it.
  pub readonly confirmed: Records = Map(),

  // The database's version for `confirmed`, and whether that's the slice for the present filters.
  pub readonly version: Size = 0,
  pub readonly is_answered: Bool = false,

  // Goes up with each reply that's taken in, which makes the replies to all earlier requests stale.
  pub readonly round: Size = 0,

  pub readonly acknowledged: Size = 0,
  pub readonly outbox: List<Edit> = [],
  pub readonly drafts: Map<Id, Draft> = Map(),

  // The outbox as it was for the last request, unless a reply has come since.
  pub readonly packed: SharedList<Edit> = SharedList(),

  // One for each edit at the end of the outbox that no request has carried.
  pub readonly undoable: List<Cover> = [],

  // For an undo's news: the drafts that the last reply would have removed, and those that have been
  // reported as changed since it came.
  pub readonly departing: Map<Id, Departure> = Map(),
  pub readonly told_changed: Set<Id> = Set(),

  pub readonly conflicts: Conflicts = Frozen.of(Map()),
  pub readonly history: ProofOnly<List<Edit>> = proof_only([]),  // Every edit that stands.
}
  // An edit is either acknowledged or in the outbox.
  claim @history.size == @acknowledged + @outbox.size and @history[@acknowledged..] == @outbox

  // A request can start from what's packed, and no undo reaches that.
  claim @packed.size <= @outbox.size - @undoable.size and @packed.items == @outbox[..@packed.size]

  // A record with unsent edits stays, and no draft outlives its edits.
  claim every unsent in @outbox { @drafts.has(unsent.id) }
  claim every id, _ in @drafts {
    any unsent in @outbox { unsent.id == id }
  }

  // A draft shows its unsent edits, and they're all meant for the record that it shows.
  claim every id, draft in @drafts {
    is_draft_of(draft, beneath(draft, id, @confirmed), @outbox, id)
  }
  claim every unsent in @outbox { @drafts.get(unsent.id)?.record.origin == unsent.origin }

  // A draft has a remnant just if the server's copies lack its record.
  claim every id, draft in @drafts {
    (draft.remnant is none) == (@confirmed.get(id)?.origin == draft.record.origin)
  }

  // No edit of a record comes before its create, or after its delete.
  claim every at in 0..@outbox.size {
    every earlier in 0..at {
      if @outbox[earlier].id == @outbox[at].id {
        @outbox[earlier].change is not :delete and @outbox[at].change is not :create(_)
      }
    }
  }

  // An undo has what it needs.
  claim are_covers(@undoable, @outbox, @drafts, @confirmed)
  claim every unsent in @outbox {
    every one in unsent.seen.value { touches(unsent.change, one.field) }
  }
  claim every id, _ in @departing { @drafts.has(id) }

pub fn Device.new(name: Str) -> Device { Device { name } }

pub fn Device.holds(self, id: Id) -> Bool {
  claim result == (@confirmed.has(id) or any unsent in @outbox { unsent.id == id })
  claim result == (@record(id) is not none)

  @drafts.has(id) or @confirmed.has(id)
}

// Returns the name of each record that the device holds, once. Those from the server come first,
// and a seed's day from `random` depends on the order.
pub fn Device.held(self) -> List<Id> {
  claim every id: Id { result.has(id) == @holds(id) }

  @confirmed.keys() + @drafts.keys().filter(id => not @confirmed.has(id))
}

// Returns the record as the device's user sees it.
pub fn Device.record(self, id: Id) -> read Record? {
  claim if any unsent in @outbox { unsent.id == id } {
    result is some(shown) and is_overlaid(shown, base_of(shown, id, @confirmed), @outbox, id)
  } else {
    identical(result, @confirmed.get(id))
  }

  if @drafts.get(id) is some(draft) { draft.record } else { @confirmed.get(id) }
}

pub fn Device.is_deleting(self, id: Id) -> Bool {
  claim result == any unsent in @outbox { unsent.id == id and unsent.change is :delete }

  @drafts.get(id) is some(draft) and draft.is_deleted
}

// Returns the records that the user sees, which leaves out those that are being deleted.
pub fn Device.visible(self) -> Records {
  claim every id: Id {
    identical(result.get(id), if @is_deleting(id) { none } else { @record(id) })
  }

  var records = copy @confirmed
  for id, draft in @drafts {
    if draft.is_deleted { records.swap_remove(id) } else { records[id] = draft.record }
  }

  records
}

// Says that one filter has changed. No edit is made, no record goes and no reply becomes stale.
pub spec fn sets_one_filter(before: Device, after: Device, name: Str, filter: Filter?) -> Bool {
  after.filters.get(name) == filter
    and (every other: Text {
      other == name or after.filters.get(other) == before.filters.get(other)
    })
    and after.edition == before.edition + 1
    and identical(after, Device {
      ..before,
      filters: after.filters,
      edition: after.edition,
      is_answered: false,
    })
}

// Adds a filter or replaces the one with this name. None removes it. The records follow at the next
// sync, since only the server knows what has become of them.
pub fn Device.set_filter(edit self, name: Str, filter: Filter?) {
  claim sets_one_filter(old self, self, name, filter)

  if filter is some(wanted) { @filters[name] = wanted } else { @filters.swap_remove(name) }
  @edition += 1
  @is_answered = false
}
