// The edits that clashed, which a device keeps until its user decides on them. Here and in the
// device's rules, an edit that refers to a record whose create was refused counts as one of them.
import ./database { Outcome }
import ./records { Change, Edit, Id }

// `edit_number` counts the device's earlier edits, and so says which conflict is older.
pub data Conflict { edit_number: Size, change: Change }

// Each record's conflicts, oldest first. A device shares them with its disk, since there may be
// many and few replies change them.
pub type Conflicts = Frozen<Map<Id, List<Conflict>>>

pub spec fn conflicts_for(conflicts: Conflicts, id: Id) -> [Conflict] { conflicts.get(id) else [] }

// Says that this many of one record's oldest conflicts have gone, and that all others have stayed.
pub spec fn drops_oldest(before: Conflicts, after: Conflicts, id: Id, count: Int) -> Bool {
  0 <= count <= conflicts_for(before, id).size
    and conflicts_for(after, id) == conflicts_for(before, id)[count..]
    and every other: Id {
      other == id or conflicts_for(after, other) == conflicts_for(before, other)
    }
}

// The edits of one record that clashed, in order, if these are their outcomes and the first edit
// has the number `first`.
pub spec fn clashed_among(edits: [Edit], outcomes: [Outcome], first: Int, id: Id) -> [Conflict] {
  claim result.is_empty() or any each_one in outcomes { each_one is :refused(_) }

  outcome = outcomes.last() else return []
  at = outcomes.size - 1
  earlier = clashed_among(edits, outcomes[..at], first, id)
  if outcome is :refused(:clash(_) | :lost_target(_))
      and edits.get(at) is some(made)
      and made.id == id
      and Size.of(first + at) is some(edit_number) {
    earlier + [Conflict { edit_number, change: made.change }]
  } else {
    earlier
  }
}

// Says that every conflict has stayed, and that each of these edits that clashed has been added.
pub spec fn adds_clashed(
  before: Conflicts,
  after: Conflicts,
  edits: [Edit],
  outcomes: [Outcome],
  first: Int,
) -> Bool {
  every id: Id {
    conflicts_for(after, id)
      == conflicts_for(before, id) + clashed_among(edits, outcomes, first, id)
  }
}

pub fn keep_clashed(edit conflicts: Conflicts, edits: [Edit], outcomes: [Outcome], first: Size) {
  claim adds_clashed(old conflicts, conflicts, edits, outcomes, first)

  for at, outcome in outcomes {
    if not outcome.is_conflict() { continue }
    conflict = Conflict { edit_number: first + at, change: edits[at].change }
    conflicts.edit_value(kept => kept.get_or_insert(edits[at].id, []).push(conflict))
  }
}
