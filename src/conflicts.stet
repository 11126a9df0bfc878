// A conflict is a refused edit that its device keeps until its user decides on it. Two refusals
// make one: a clash, which is about protected fields, and a refused reference, which is a reference
// to a record whose create was refused.
import ./database { Outcome }
import ./records { Change, Edit, Id }

// `edit_number` counts the device's earlier edits, and so says which conflict is older.
pub data Conflict { edit_number: Size, change: Change }

// Each record's conflicts, oldest first. A device shares them with its disk, since there may be
// many and few replies change them.
pub type Conflicts = Frozen<Map<Id, List<Conflict>>>

// Says that an edit with this outcome becomes a conflict. It's for the claims, which would check
// nothing if they asked the code's `Outcome.is_conflict`.
pub spec fn makes_conflict(outcome: Outcome) -> Bool {
  outcome is :refused(:clash(_) | :refused_reference(_))
}

pub spec fn conflicts_for(conflicts: Conflicts, id: Id) -> [Conflict] { conflicts.get(id) else [] }

// Says that this many of one record's oldest conflicts have gone, and that all others have stayed.
pub spec fn drops_oldest(before: Conflicts, after: Conflicts, id: Id, count: Int) -> Bool {
  0 <= count <= conflicts_for(before, id).size
    and conflicts_for(after, id) == conflicts_for(before, id)[count..]
    and every other: Id {
      other == id or conflicts_for(after, other) == conflicts_for(before, other)
    }
}

// The conflicts that one record's edits become, in order, if these are their outcomes and the first
// edit has the number `first`.
pub spec fn conflicts_among(edits: [Edit], outcomes: [Outcome], first: Int, id: Id) -> [Conflict] {
  claim result.is_empty() or any each_one in outcomes { each_one is :refused(_) }

  outcome = outcomes.last() else return []
  at = outcomes.size - 1
  earlier = conflicts_among(edits, outcomes[..at], first, id)
  if makes_conflict(outcome)
      and edits.get(at) is some(made)
      and made.id == id
      and Size.of(first + at) is some(edit_number) {
    earlier + [Conflict { edit_number, change: made.change }]
  } else {
    earlier
  }
}

// Says that every conflict has stayed, and that those which these edits become have been added.
pub spec fn adds_conflicts(
  before: Conflicts,
  after: Conflicts,
  edits: [Edit],
  outcomes: [Outcome],
  first: Int,
) -> Bool {
  every id: Id {
    conflicts_for(after, id)
      == conflicts_for(before, id) + conflicts_among(edits, outcomes, first, id)
  }
}

pub fn keep_conflicts(edit conflicts: Conflicts, edits: [Edit], outcomes: [Outcome], first: Size) {
  claim adds_conflicts(old conflicts, conflicts, edits, outcomes, first)

  for at, outcome in outcomes {
    if not outcome.is_conflict() { continue }
    conflict = Conflict { edit_number: first + at, change: edits[at].change }
    conflicts.edit_value(kept => kept.get_or_insert(edits[at].id, []).push(conflict))
  }
}
