// Protected fields, which a device may only overwrite if its user has seen what they hold.
import ./records { Assignment, Edit, Fields, assigned, fields_in, last_values, seen_in }

// The protected fields of one kind of record.
pub data Protection { is_total: Bool = false, fields: Set<Text> = Set() }

// By the kind of record.
pub type Protections = Map<Text, Protection>

pub spec fn is_protected(protections: Protections, kind: Text, field: Text) -> Bool {
  protections.get(kind) is some(protection)
    and (protection.is_total or protection.fields.has(field))
}

// Says that just these fields have become protected too, or all of this kind's if none is named.
pub spec fn adds_protection(
  before: Protections,
  after: Protections,
  kind: Text,
  fields: [Text],
) -> Bool {
  every any_kind: Text {
    every field: Text {
      is_protected(after, any_kind, field)
        == (is_protected(before, any_kind, field)
          or (any_kind == kind and (fields.is_empty() or fields.has(field))))
    }
  }
}

// Says that a device's edit clashes on this field, if the server has `held` for its record.
pub spec fn clashes_on(protections: Protections, asked: Edit, held: Fields, field: Text) -> Bool {
  is_protected(protections, asked.id.kind, field)
    and held.get(field) != seen_in(asked, field)
    and match asked.change {
      :create(_) => false
      :update(assignments) => assigned(held.get(field), assignments, field) != held.get(field)
      :delete => true
    }
}

// Says that `found` has just the fields that the edit clashes on, each with the server's value.
pub spec fn are_clashes(
  found: [Assignment],
  protections: Protections,
  asked: Edit,
  held: Fields,
) -> Bool {
  (every one in found { one.value == held.get(one.field) }) and every field: Text {
    clashes_on(protections, asked, held, field) == any one in found { one.field == field }
  }
}

// Returns the fields that a device's edit clashes on.
pub fn clashes(protections: Protections, asked: Edit, held: Fields) -> List<Text> {
  claim every field: Text {
    result.has(field) == clashes_on(protections, asked, held, field)
  }

  protection = protections.get(asked.id.kind) else return []
  seen = fields_in(asked.seen)

  at_stake: List<Text> = match asked.change {
    :create(_) => []
    :update(assignments) => changed_fields(held, assignments)
    :delete => held.keys() + seen.keys().filter(field => not held.has(field))
  }

  at_stake.filter(field => {
    (protection.is_total or protection.fields.has(field)) and held.get(field) != seen.get(field)
  })
}

fn changed_fields(held: Fields, assignments: [Assignment]) -> List<Text> {
  claim every field: Text {
    result.has(field) == (assigned(held.get(field), assignments, field) != held.get(field))
  }

  values = last_values(assignments)
  values.keys().filter(field => values[field] != held.get(field))
}
