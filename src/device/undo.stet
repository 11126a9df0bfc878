// Taking back an edit. Only one that no request has carried can be undone: once it has left, the
// server may have applied it, whether or not a reply ever comes.
part of device

// What one edit hides in its record, which is all that it takes to undo it.
pub data Cover {
  is_first: Bool,  // No earlier unsent edit is for this record.

  // What the fields that the edit touches would show without it. That's what its user saw, until a
  // reply changes the record beneath it.
  hidden: Snapshot,
}

// Says that this is what the edit at this position hides, if the edits go on top of `base`.
spec fn is_cover_of(cover: Cover, base: Record, edits: [Edit], at: Int) -> Bool {
  made = edits.get(at) else return false
  cover.is_first == (every earlier in 0..at { edits[earlier].id != made.id })
    and (every one in cover.hidden.value { touches(made.change, one.field) })
    and every field: Text {
      assigned(none, cover.hidden.value, field)
        == if not touches(made.change, field) {
          none
        } else if last_write(edits[..at], made.id, field) is some(written) {
          written.value
        } else {
          base.fields.get(field)
        }
    }
}

// Says that these are the covers of the last edits.
spec fn are_covers(
  covers: [Cover],
  edits: [Edit],
  drafts: Map<Id, Draft>,
  confirmed: Records,
) -> Bool {
  carried = edits.size - covers.size
  carried >= 0 and every at in carried..edits.size {
    drafts.get(edits[at].id) is some(draft)
      and is_cover_of(covers[at - carried], beneath(draft, edits[at].id, confirmed), edits, at)
  }
}

// Says that the newest edit has gone, and that its record shows just the edits that are left, or
// the server's copy if none are. The other edits, records, conflicts and filters stay.
pub spec fn undoes(before: Device, after: Device) -> Bool {
  made = before.outbox.last() else return false
  before.outbox == after.outbox + [made]
    and before.history == after.history + [made]
    and after.undoable.size == before.undoable.size - 1
    and (if any unsent in after.outbox { unsent.id == made.id } {
      before.drafts.get(made.id) is some(was)
        and after.record(made.id) is some(shown)
        and is_overlaid(shown, beneath(was, made.id, before.confirmed), after.outbox, made.id)
    } else {
      identical(after.record(made.id), before.confirmed.get(made.id))
    })
    and (every other: Id {
      other == made.id or identical(after.record(other), before.record(other))
    })
    and (every id: Id {
      after.departing.get(id) == if after.drafts.has(id) { before.departing.get(id) } else { none }
    })
    and identical(after, Device {
      ..before,
      outbox: after.outbox,
      drafts: after.drafts,
      undoable: after.undoable,
      departing: after.departing,
      told_changed: after.told_changed,
      history: after.history,
    })
}

// Says that an undo has put back what its user saw in the fields that the edit wrote, and has left
// the record's other fields as they looked.
spec fn is_as_expected(made: Edit, before: Device, after: Device) -> Bool {
  every field: Text {
    after.record(made.id)?.fields.get(field)
      == if made.change is not :delete and touches(made.change, field) {
        seen_in(made, field)
      } else {
        before.record(made.id)?.fields.get(field)
      }
  }
}

// Says that the news is only of the undone edit's record. If that goes, the user hears why, unless
// it's their own create that's undone. If that uncovers another record, it has arrived. If it
// isn't as they expect, it has changed, which they're told once.
pub spec fn tells_what_is_uncovered(news: News, before: Device, after: Device) -> Bool {
  made = before.outbox.last() else return false
  is_create = made.change is :create(_)
  news.refused.is_empty() and every id: Id {
    has_gone = before.holds(id) and not after.holds(id) and not is_create
    news.departed.has(id) == has_gone
      and (if has_gone { news.departed.get(id) == before.departing.get(id) })
      and news.arrived.has(id) == (id == made.id and is_create and after.holds(id))
      and news.updated.has(id)
        == (id == made.id
          and not is_create
          and after.holds(id)
          and not before.told_changed.has(id)
          and not is_as_expected(made, before, after))
  }
}

// Says that each edited record is in the slice, was created here, or has its reason for going.
pub spec fn knows_why_drafts_stay(device: Device) -> Bool {
  every unsent in device.outbox {
    device.confirmed.has(unsent.id)
      or device.departing.has(unsent.id)
      or any made in device.outbox { made.id == unsent.id and made.change is :create(_) }
  }
}

// Takes back the newest edit. There's news only if the edit hid what a reply did to its record.
pub fn Device.undo(edit self) -> News {
  require not @undoable.is_empty()
  proved require knows_why_drafts_stay(self)
  claim undoes(old self, self) and tells_what_is_uncovered(result, old self, self)

  cover = @undoable.remove(@undoable.size - 1)
  made = @outbox.remove(@outbox.size - 1)
  @history = proof_only(@history[..@history.size - 1])
  proof other_drafts_stand(old self)

  var news = News {}, is_changed = false
  if cover.is_first {
    var expected = @drafts.swap_remove(made.id) else panic("an unsent edit has a draft")
    expected.take_back(made.change, made.seen)
    departure = @departing.swap_remove(made.id)
    if made.change is :create(_) {
      if @confirmed.has(made.id) { news.arrived.push(made.id) }
    } else if @confirmed.get(made.id) is some(held) {
      is_changed = held.fields != expected.record.fields
    } else {
      news.departed[made.id] = departure else panic("a reply said why it went")
    }
  } else {
    @drafts[made.id].take_back(made.change, cover.hidden)
    proof cover_restores_draft(old self, @drafts[made.id])
    is_changed = made.change is not :delete and fields_in(cover.hidden) != fields_in(made.seen)
  }

  if is_changed and @told_changed.add(made.id) { news.updated.push(made.id) }
  news
}
