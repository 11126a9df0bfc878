// How values, edits, filters, refusals and nodes are written, in scripts and in what they print.
import ./database { Refusal }
import ./filters { Condition, Filter }
import ./records { Assignment, Change, Fields, Id, Node, Value, last_values }

pub data Mistake { message: Text }

pub fn expected(what: Str, found: Str) -> Mistake {
  Mistake { message: "expected {what}, but found '{found}'" }
}

fn control_character() -> Mistake { Mistake { message: "the line has a control character" } }

// Splits a line at the spaces that are outside quotes, as far as a word that begins with #.
pub fn words(line: Str) -> List<Text> {
  // An editor may show a lone CR as a line's end, so in a comment it could hide a command.
  if line.has('\r') { fail control_character() }

  var all = List<Text>(), word = "", is_quoted = false
  for char in line.chars {
    if char == '#' and word.is_empty() { break }
    if char.is_unsafe_to_print() and char != '\t' { fail control_character() }
    if char == '"' { is_quoted = not is_quoted }
    if is_quoted or char is not ' ' | '\t' {
      word.push_char(char)
    } else if not word.is_empty() {
      all.push(replace(edit word, ""))
    }
  }

  if is_quoted { fail Mistake { message: "a quote isn't closed" } }
  if not word.is_empty() { all.push(word) }
  all
}

fn is_name(word: Str) -> Bool {
  not word.is_empty()
    and word.bytes.all(
      byte => byte.is_letter() or byte.is_digit() or byte is '_' | '-' | '.' | 128..=255
    )
}

pub fn parse_name(word: Str) -> Text {
  if not is_name(word) { fail expected("a name of letters, digits, _, - and .", word) }
  word
}

pub fn parse_id(word: Str) -> Id {
  if word.cut('/') is (kind, some(name)) and is_name(kind) and is_name(name) {
    return Id { kind, name }
  }

  fail expected("a record's name, such as job/17", word)
}

pub fn parse_assignment(word: Str) -> Assignment {
  (field, some(value)) = word.cut('=') else fail expected("FIELD=VALUE", word)
  Assignment { field: parse_name(field), value: parse_value(value) }
}

pub fn parse_condition(word: Str) -> Condition {
  (left, some(value)) = word.cut('=') else fail expected("FIELD=VALUE or FIELD!=VALUE", word)
  if left.strip_suffix("!") is some(field) {
    :differs(parse_name(field), parse_value(value))
  } else {
    :equals(parse_name(left), parse_value(value))
  }
}

fn parse_value(text: Str) -> Value? {
  if text.is_empty() { return none }
  if text.strip_prefix("@") is some(name) { return :reference(parse_id(name)) }
  if is_bare(text) { return :text(text) }

  // Inside quotes, a quote is written twice.
  inner = text.strip_prefix("\"")?.strip_suffix("\"")
    else fail expected("quotes around the whole value", text)
  if inner.replace("\"\"", "").contains("\"") {
    fail expected("quotes around the whole value", text)
  }

  :text(inner.replace("\"\"", "\""))
}

// Text needs quotes if it would otherwise be read as something else, or as nothing.
fn value_text(value: Value?) -> Text {
  match value {
    none => ""
    some(:reference(id)) => "@{id}"
    some(:text(text)) if is_bare(text) => text
    some(:text(text)) => "\"{text.replace("\"", "\"\"")}\""
  }
}

fn is_bare(text: Str) -> Bool {
  not text.is_empty()
    and not text.starts_with("@")
    and not text.bytes.any(byte => byte.is_space() or byte == '"')
}

pub fn fields_text(fields: Fields) -> Text {
  fields.keys().sorted().map(field => "{field}={value_text(fields[field])}").join(" ")
}

// Gives each field once, with its last value.
pub fn assignments_text(assignments: [Assignment]) -> Text {
  values = last_values(assignments)
  values.keys().sorted().map(field => "{field}={value_text(values[field])}").join(" ")
}

pub table verb(change: Change) -> Str {
  :create(_) => "create"
  :update(_) => "set"
  :delete    => "delete"
}

pub fn edit_text(id: Id, change: Change) -> Text {
  :create(assignments) | :update(assignments) = change else return "{verb(change)} {id}"
  "{verb(change)} {id} {assignments_text(assignments)}"
}

pub fn filter_text(filter: Filter) -> Text {
  conditions = filter.conditions.map(condition => match condition {
    :equals(field, value) => " {field}={value_text(value)}"
    :differs(field, value) => " {field}!={value_text(value)}"
  })

  filter.kind + conditions.join("")
}

pub fn refusal_text(refusal: Refusal) -> Text {
  match refusal {
    :name_taken => "the name is taken"
    :was_deleted => "it was deleted"
    :no_record => "there's no such record"
    :other_record => "the name belongs to another record"
    :refused_reference(target) => "it refers to {target.value}, whose create was refused"
    :clash(found) => "it clashes with {assignments_text(found.value)}"
  }
}

pub fn node_name(node: Node) -> Str {
  match node {
    :server => "server"
    :device(name) => name
  }
}
