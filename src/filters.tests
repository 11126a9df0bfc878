import ./samples { filter_of, names, records_of }

fn company() -> Records {
  records_of([
    ("job/1", "status=open district=north customer=@customer/ada"),
    ("job/2", "status=done district=north customer=@customer/bo"),
    ("job/3", "status=open customer=@customer/nobody same=@job/3 note=customer/bo"),
    ("customer/ada", "status=open agent=@agent/zed"),
    ("customer/bo", ""),
    ("agent/zed", ""),
  ])
}

fn selected(kind: Str, conditions: Str) -> Text {
  names(slice_of(company(), Map.of_pairs([("only", filter_of(kind, conditions))])).keys())
}

test "a filter brings its matches and what they refer to, and goes no further" {
  expect selected("job", "status=open district=north") == "customer/ada job/1"
  expect selected("customer", "") == "agent/zed customer/ada customer/bo"
  expect selected("job", "customer=@customer/bo") == "customer/bo job/2"
}

test "a missing field differs from every value, and equals none" {
  expect selected("job", "district!=north") == "job/3"
  expect selected("job", "district=") == "job/3"
  expect selected("job", "district!= status!=open") == "customer/bo job/2"
}

test "a slice is the union of its filters' slices" {
  expect slice_of(company(), Map()).is_empty()
  both: Filters =
    Map.of_pairs([("a", filter_of("job", "status=done")), ("b", filter_of("agent", ""))])
  expect names(slice_of(company(), both).keys()) == "agent/zed customer/bo job/2"
}
