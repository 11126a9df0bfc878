// The records that are replicated, and the edits that people make to them.

// A record's name, which is written `job/17`. No name is ever given to a second record.
pub data Id { kind: Text, name: Text }

pub Id is Ordered

pub Id is Shown {
  fn text(self) -> Text { "{@kind}/{@name}" }
}

pub type Value = text(Text) | reference(Id)
pub type Fields = Map<Text, Value>

// The values of a few chosen fields, with none for one that's absent.
pub type Values = Map<Text, Value?>

pub type Node = server | device(Text)

// Who created a record. Two devices that are offline may choose the same name, and this keeps the
// edits that were meant for the loser's record away from the winner's.
pub type Origin = server | device(name: Text, edit_number: Size)

pub data Record {
  origin: Origin,
  // The database's version when the record last changed, or 0 if it's never been there.
  version: Size,
  fields: Fields,
}

pub type Records = Map<Id, Record>

// A value of none removes the field.
pub data Assignment { field: Text, value: Value? }

pub type Change = create(List<Assignment>) | update(List<Assignment>) | delete

pub data Edit {
  id: Id,
  origin: Origin,  // That of the record which the person had in front of them.
  change: Change,

  // What a device showed, just before the edit, in the fields that the edit touches. It's shared,
  // since each request has its own copy of the edit.
  seen: Frozen<Fields> = Frozen.of(Map()),
}

// A delete touches every field, and any other edit touches those that it names.
pub spec fn touches(change: Change, field: Text) -> Bool {
  match change {
    :create(assignments) | :update(assignments) => any one in assignments { one.field == field }
    :delete => true
  }
}

pub fn touched_fields(fields: Fields, change: Change) -> Fields {
  claim every field: Text {
    result.get(field) == if touches(change, field) { fields.get(field) } else { none }
  }

  :create(assignments) | :update(assignments) = change else return fields
  var touched: Fields = Map()
  for one in assignments {
    if not touched.has(one.field) and fields.get(one.field) is some(value) {
      touched[one.field] = value
    }
  }

  touched
}

// What a field holds after the assignments, if it held `before`.
pub spec fn assigned(before: Value?, assignments: [Assignment], field: Text) -> Value? {
  claim result
    == if assignments.last_where(one => one.field == field) is some(one) {
      one.value
    } else {
      before
    }

  last = assignments.last() else return before
  if last.field == field { return last.value }
  assigned(before, assignments[..assignments.size - 1], field)
}

pub fn assign(edit fields: Fields, assignments: [Assignment]) {
  claim every field: Text {
    fields.get(field) == assigned((old fields).get(field), assignments, field)
  }

  for assignment in assignments {
    if assignment.value is some(value) {
      fields[assignment.field] = value
    } else {
      fields.swap_remove(assignment.field)
    }
  }
}

// Returns the value that the assignments leave in each field that they name.
pub fn last_values(assignments: [Assignment]) -> Values {
  claim every field: Text {
    if assignments.last_where(one => one.field == field) is some(last) {
      result.has(field) and result[field] == last.value
    } else {
      not result.has(field)
    }
  }

  var values: Values = Map()
  for one in assignments { values[one.field] = one.value }

  values
}

test "the last assignment to a field wins, and none removes it" {
  var fields: Fields = Map.of_pairs([("a", :text("1")), ("b", :text("2"))])
  assign(edit fields, [
    Assignment { field: "a", value: none },
    Assignment { field: "c", value: :text("3") },
    Assignment { field: "c", value: :text("4") },
  ])
  expect fields == Map.of_pairs([("b", :text("2")), ("c", :text("4"))])
}
