// How values, fields and filters are written, in scripts and in listings.
import ./filters { Filter }
import ./records { Fields, Value }

// Text needs quotes if it would otherwise be read as something else, or as nothing.
fn value_text(value: Value?) -> Text {
  match value {
    none => ""
    some(:reference(id)) => "@{id}"
    some(:text(text)) if is_bare(text) => text
    some(:text(text)) => "\"{text.replace("\"", "\"\"")}\""
  }
}

fn is_bare(text: Str) -> Bool {
  not text.is_empty()
    and not text.starts_with("@")
    and not text.bytes.any(byte => byte.is_space() or byte == '"')
}

pub fn fields_text(fields: Fields) -> Text {
  fields.keys().sorted().map(field => "{field}={value_text(fields[field])}").join(" ")
}

pub fn filter_text(filter: Filter) -> Text {
  conditions = filter.conditions.map(condition => match condition {
    :equals(field, value) => " {field}={value_text(value)}"
    :differs(field, value) => " {field}!={value_text(value)}"
  })

  filter.kind + conditions.join("")
}
