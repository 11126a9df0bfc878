// The records that are replicated, and the edits that people make to them.

// A record's name, which is written `job/17`. No name is ever given to a second record.
pub data Id { kind: Text, name: Text }

pub Id is Ordered

pub Id is Shown {
  fn text(self) -> Text { "{@kind}/{@name}" }
}

pub type Value = text(Text) | reference(Id)
pub type Fields = Map<Text, Value>

pub type Node = server | device(Text)

// Who created a record. Two devices that are offline may choose the same name, and this keeps the
// edits that were meant for the loser's record away from the winner's.
pub type Origin = server | device(name: Text, edit_number: Size)

pub data Record {
  origin: Origin,
  // The database's version when the record last changed, or 0 if it's never been there.
  version: Size,
  fields: Fields,
}

pub type Records = Map<Id, Record>

// A value of none removes the field.
pub data Assignment { field: Text, value: Value? }

pub type Change = create(List<Assignment>) | update(List<Assignment>) | delete

// `origin` is that of the record which the person had in front of them.
pub data Edit { id: Id, origin: Origin, change: Change }

// What a field holds after the assignments, if it held `before`.
pub spec fn assigned(before: Value?, assignments: [Assignment], field: Text) -> Value? {
  claim result
    == if assignments.last_where(one => one.field == field) is some(one) {
      one.value
    } else {
      before
    }

  last = assignments.last() else return before
  if last.field == field { return last.value }
  assigned(before, assignments[..assignments.size - 1], field)
}

pub fn assign(edit fields: Fields, assignments: [Assignment]) {
  claim every field: Text {
    fields.get(field) == assigned((old fields).get(field), assignments, field)
  }

  for assignment in assignments {
    if assignment.value is some(value) {
      fields[assignment.field] = value
    } else {
      fields.swap_remove(assignment.field)
    }
  }
}

test "the last assignment to a field wins, and none removes it" {
  var fields: Fields = Map.of_pairs([("a", :text("1")), ("b", :text("2"))])
  assign(edit fields, [
    Assignment { field: "a", value: none },
    Assignment { field: "c", value: :text("3") },
    Assignment { field: "c", value: :text("4") },
  ])
  expect fields == Map.of_pairs([("b", :text("2")), ("c", :text("4"))])
}
