// Deciding on a record's conflicts, by a retry or a discard.
part of device

// Says that one record's conflicts have gone, and nothing else has changed.
pub spec fn discards(before: Device, after: Device, id: Id) -> Bool {
  drops_oldest(before.conflicts, after.conflicts, id, conflicts_for(before.conflicts, id).size)
    and identical(after, Device { ..before, conflicts: after.conflicts })
}

pub fn Device.discard(edit self, id: Id) {
  claim discards(old self, self, id)

  _ = @conflicts.edit_value(kept => kept.swap_remove(id))
}

// Says that the edits were made one after another in this record, as its user saw it at each.
spec fn are_made_in_turn(edits: [Edit], shown: Record, id: Id) -> Bool {
  every at in 0..edits.size {
    edits[at].origin == shown.origin and every field: Text {
      if touches(edits[at].change, field) {
        seen_in(edits[at], field)
          == if last_write(edits[..at], id, field) is some(written) {
            written.value
          } else {
            shown.fields.get(field)
          }
      }
    }
  }
}

// Says that these conflicts of one record have been made as new edits, in order. They show on top
// of what the user saw, and no other record looks any different.
spec fn remakes(before: Device, after: Device, id: Id, conflicts: [Conflict]) -> Bool {
  if not before.outbox.is_prefix_of(after.outbox) { return false }
  made = after.outbox[before.outbox.size..]
  made.size == conflicts.size
    and (every at in 0..made.size {
      made[at].id == id and made[at].change == conflicts[at].change
    })
    and (every one in made { has_own_references(one, before) })
    and (if before.record(id) is some(shown) {
      are_made_in_turn(made, shown, id)
        and after.record(id) is some(now)
        and is_overlaid(now, shown, made, id)
    } else {
      made.is_empty() or made[0].change is :create(_)
    })
    and (every other: Id {
      other == id or identical(after.record(other), before.record(other))
    })
    and after.history == before.history + made
    and after.undoable.size == before.undoable.size + made.size
    and identical(after, Device {
      ..before,
      outbox: after.outbox,
      drafts: after.drafts,
      undoable: after.undoable,
      conflicts: after.conflicts,
      history: after.history,
    })
}

// Says that the conflicts have become edits, as far as the first that can't be made.
pub spec fn retries(before: Device, after: Device, id: Id, is_stopped: Bool) -> Bool {
  count = after.outbox.size - before.outbox.size
  drops_oldest(before.conflicts, after.conflicts, id, count)
    and remakes(before, after, id, conflicts_for(before.conflicts, id)[..count])
    and if conflicts_for(after.conflicts, id).first() is some(next) {
      is_stopped and (after.is_deleting(id) or after.holds(id) == (next.change is :create(_)))
    } else {
      not is_stopped
    }
}

// Makes a record's conflicts into new edits, oldest first. Returns what stopped it, if any are
// left. It doesn't fail with that, since the edits that it has made by then stand, and its callers
// have to follow them up either way.
pub fn Device.retry(edit self, id: Id) -> Skip? {
  claim retries(old self, self, id, is_stopped: result is not none)

  var waiting = try @conflicts.edit_value(kept => kept.swap_remove(id))
  spec start = self
  for at in 0..waiting.size {
    invariant waiting == conflicts_for(old @conflicts, id)
    invariant remakes(start, self, id, waiting[..at]) and identical(@conflicts, start.conflicts)

    @edit_record(id, waiting[at].change) catch obstacle {
      waiting.remove_range(0, at)
      @conflicts.edit_value(kept => { kept[id] = waiting.take() })
      return obstacle
    }
  }

  none
}
