expect words(` ann  set a="b  #c"	d=#e # f "`) == ["ann", "set", `a="b  #c"`, "d=#e"]
expect words(`a="b`) fails Mistake { message: "a quote isn't closed" }
expect words("a\u{1b}[2J") fails Mistake { message: "the line has a control character" }

test "values" {
  expect parse_value("") is none
  expect parse_value("@job/1") == :reference(Id { kind: "job", name: "1" })
  expect parse_value(`"@job/1"`) == :text("@job/1")
  expect parse_value(`""`) == :text("")
  expect parse_value(`"6"" pipe"`) == :text(`6" pipe`)
  expect parse_value(each(`a"b"`, `"a"b`, `"a"b"c"`, "@job", "@job/", "@a/b/c")) fails Mistake {
    ..,
  }
}

test "conditions" {
  expect parse_condition("a!=b=c") == :differs("a", :text("b=c"))
  expect parse_condition("größe=") == :equals("größe", none)
  expect parse_condition(each("a", "=b", "!=b", "a<=b")) fails Mistake { .. }
}

test "a value that's listed can be pasted into a script" (text: Text) {
  line = "note={value_text(:text(text))}"
  if text.char_list().any(char => char.is_unsafe_to_print() and char != '\t') {
    expect words(line) fails Mistake { .. }
  } else {
    expect words(line) == [line] and parse_assignment(line).value == :text(text)
  }
}
