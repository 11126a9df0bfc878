// Taking back an edit. Only one that no request has carried can be undone: once it has left, the
// server may have applied it, whether or not a reply ever comes.
part of device

// What one edit hides in its record, which is all that it takes to undo it.
pub data Cover {
  is_first: Bool,  // No earlier unsent edit is for this record.

  // What the fields that the edit touches would show without it. That's what its user saw, until a
  // reply changes the record beneath it.
  hidden: Snapshot,
}

// Takes back the newest edit. There's news only if the edit hid what a reply did to its record.
pub fn Device.undo(edit self) -> News {
  require not @undoable.is_empty()

  cover = @undoable.remove(@undoable.size - 1)
  made = @outbox.remove(@outbox.size - 1)
  @history = proof_only(@history[..@history.size - 1])

  var news = News {}, is_changed = false
  if cover.is_first {
    var expected = @drafts.swap_remove(made.id) else panic("an unsent edit has a draft")
    expected.take_back(made.change, made.seen)
    departure = @departing.swap_remove(made.id)
    if made.change is :create(_) {
      if @confirmed.has(made.id) { news.arrived.push(made.id) }
    } else if @confirmed.get(made.id) is some(held) {
      is_changed = held.fields != expected.record.fields
    } else {
      news.departed[made.id] = departure else panic("a reply said why it went")
    }
  } else {
    @drafts[made.id].take_back(made.change, cover.hidden)
    is_changed = made.change is not :delete and fields_in(cover.hidden) != fields_in(made.seen)
  }

  if is_changed and @told_changed.add(made.id) { news.updated.push(made.id) }
  news
}

// Reverses the draft's last change, and leaves these values in the fields that it wrote.
fn Draft.take_back(edit self, change: Change, values: Snapshot) {
  match change {
    :create(assignments) | :update(assignments) => {
      for one in assignments { @record.fields.swap_remove(one.field) }
      assign(edit @record.fields, values.value)
    }
    :delete => @is_deleted = false
  }
}
