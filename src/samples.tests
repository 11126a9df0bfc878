// Short ways to write ids, fields and filters in tests.
import ./filters { Condition, Filter }
import ./records { Assignment, Fields, Id, Record, Records, Value, assign }

pub fn id(text: Str) -> Id {
  (kind, some(name)) = text.cut('/') else panic("an id has a slash")
  Id { kind, name }
}

// Reads words such as `status=open customer=@customer/ada note=`.
pub fn assignments(text: Str) -> List<Assignment> {
  text.words().map(word => {
    (field, some(value)) = word.cut('=') else panic("an assignment has an =")
    Assignment { field, value: value_of(value) }
  })
}

fn value_of(text: Str) -> Value? {
  if text.is_empty() { return none }
  if text.strip_prefix("@") is some(name) { :reference(id(name)) } else { :text(text) }
}

pub fn fields(text: Str) -> Fields {
  var all: Fields = Map()
  assign(edit all, assignments(text))
  all
}

pub fn records_of(rows: [(Str, Str)]) -> Records {
  Map.of(
    rows,
    ((name, text)) => (id(name), Record { origin: :server, version: 1, fields: fields(text) }),
  )
}

// Reads conditions such as `status=open district!=south`.
pub fn filter_of(kind: Str, text: Str) -> Filter {
  conditions = assignments(text).map(each_one => {
    if each_one.field.strip_suffix("!") is some(field) {
      Condition.differs(field, each_one.value)
    } else {
      Condition.equals(each_one.field, each_one.value)
    }
  })

  Filter { kind, conditions }
}

pub fn names(ids: [Id]) -> Text { ids.sorted().map(one => "{one}").join(" ") }
