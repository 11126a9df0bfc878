// Taking back an edit. Only one that no request has carried can be undone: once it has left, the
// server may have applied it, whether or not a reply ever comes.
part of device

// What one edit hides in its record, which is all that it takes to undo it.
pub data Cover {
  is_first: Bool,  // No earlier unsent edit is for this record.

  // What the fields that the edit touches would show without it. That's what its user saw, until a
  // reply changes the record beneath it.
  hidden: Snapshot,
}

// Takes back the newest edit.
pub fn Device.undo(edit self) {
  require not @undoable.is_empty()

  cover = @undoable.remove(@undoable.size - 1)
  made = @outbox.remove(@outbox.size - 1)
  @history = proof_only(@history[..@history.size - 1])
  if cover.is_first {
    @drafts.swap_remove(made.id)
  } else {
    @drafts[made.id].take_back(made.change, cover.hidden)
  }
}

// Reverses the draft's last change, and leaves these values in the fields that it wrote.
fn Draft.take_back(edit self, change: Change, values: Snapshot) {
  match change {
    :create(assignments) | :update(assignments) => {
      for one in assignments { @record.fields.swap_remove(one.field) }
      assign(edit @record.fields, values.value)
    }
    :delete => @is_deleted = false
  }
}
