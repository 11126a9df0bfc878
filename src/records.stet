// The records that are replicated, and the edits that people make to them.

// A record's name, which is written `job/17`. No name is ever given to a second record.
pub data Id { kind: Text, name: Text }

pub Id is Ordered

pub Id is Shown {
  fn text(self) -> Text { "{@kind}/{@name}" }
}

pub type Value = text(Text) | reference(Id)
pub type Fields = Map<Text, Value>

pub type Node = server | device(Text)

// Who created a record. Two devices that are offline may choose the same name, and this keeps the
// edits that were meant for the loser's record away from the winner's.
pub type Origin = server | device(name: Text, edit_number: Size)

pub data Record {
  origin: Origin,
  // The database's version when the record last changed, or 0 if this isn't based on its copy.
  version: Size,
  fields: Fields,
}

pub type Records = Map<Id, Record>

// A value of none removes the field.
pub data Assignment { field: Text, value: Value? }

// What some of a record's fields held at one time. It's shared by all the messages that repeat it.
pub type Snapshot = Frozen<List<Assignment>>

pub type Change = create(List<Assignment>) | update(List<Assignment>) | delete

// A reference that an edit leaves in a field, to another record that its own device created.
pub data OwnReference { field: Text, target: Id, origin: Origin }

pub data Edit {
  id: Id,
  origin: Origin,  // That of the record which the person had in front of them.
  change: Change,

  // What a device showed, just before the edit, in the fields that the edit touches.
  seen: Snapshot = Frozen.of([]),

  // These mean just the records that the device showed. Any other reference goes by name.
  own_references: Frozen<List<OwnReference>> = Frozen.of([]),
}

// A delete touches every field, and any other edit touches those that it names.
pub spec fn touches(change: Change, field: Text) -> Bool {
  match change {
    :create(assignments) | :update(assignments) => any one in assignments { one.field == field }
    :delete => true
  }
}

// What the edit's author saw in a field that it touches.
pub spec fn seen_in(made: Edit, field: Text) -> Value? { assigned(none, made.seen.value, field) }

// Returns the values of the fields that the change touches, leaving out those that are absent.
pub fn touched_values(fields: Fields, change: Change) -> Snapshot {
  claim every one in result.value { touches(change, one.field) }
  claim every field: Text {
    assigned(none, result.value, field)
      == if touches(change, field) { fields.get(field) } else { none }
  }

  :create(assignments) | :update(assignments) = change else return snapshot(fields, fields.keys())
  var names = Set<Text>()
  for at, one in assignments {
    invariant every done in assignments[..at] {
      names.has(done.field) or not fields.has(done.field)
    }

    invariant every name in names { touches(change, name) }

    if fields.has(one.field) { names.add(one.field) }
  }

  snapshot(fields, names.keys())
}

pub fn snapshot(fields: Fields, names: [Text]) -> Snapshot {
  claim every one in result.value { one.value == fields.get(one.field) }
  claim every field: Text {
    names.has(field) == any one in result.value { one.field == field }
  }

  claim every field: Text {
    assigned(none, result.value, field) == if names.has(field) { fields.get(field) } else { none }
  }

  Frozen.of(names.map(field => Assignment { field, value: fields.get(field) }))
}

// What a field holds after the assignments, if it held `before`.
pub spec fn assigned(before: Value?, assignments: [Assignment], field: Text) -> Value? {
  claim result
    == if assignments.last_where(one => one.field == field) is some(one) {
      one.value
    } else {
      before
    }

  last = assignments.last() else return before
  if last.field == field { return last.value }
  assigned(before, assignments[..assignments.size - 1], field)
}

pub fn assign(edit fields: Fields, assignments: [Assignment]) {
  claim every field: Text {
    fields.get(field) == assigned((old fields).get(field), assignments, field)
  }

  for assignment in assignments {
    if assignment.value is some(value) {
      fields[assignment.field] = value
    } else {
      fields.swap_remove(assignment.field)
    }
  }
}

pub fn fields_in(values: Snapshot) -> Fields {
  claim every field: Text { result.get(field) == assigned(none, values.value, field) }

  var fields: Fields = Map()
  assign(edit fields, values.value)
  fields
}

// Returns the value that the assignments leave in each field that they name.
pub fn last_values(assignments: [Assignment]) -> Map<Text, Value?> {
  claim every field: Text {
    if assignments.last_where(one => one.field == field) is some(last) {
      result.has(field) and result[field] == last.value
    } else {
      not result.has(field)
    }
  }

  var values = Map<Text, Value?>()
  for one in assignments { values[one.field] = one.value }

  values
}

test "the last assignment to a field wins, and none removes it" {
  var fields: Fields = Map.of_pairs([("a", :text("1")), ("b", :text("2"))])
  assign(edit fields, [
    Assignment { field: "a", value: none },
    Assignment { field: "c", value: :text("3") },
    Assignment { field: "c", value: :text("4") },
  ])
  expect fields == Map.of_pairs([("b", :text("2")), ("c", :text("4"))])
}
