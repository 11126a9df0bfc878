fn output(plan: Plan) -> List<Text> {
  var printed = List<Text>()
  runner.run(script.parse(write_script(plan).join("\n")), false, line => printed.push(line))
  printed
}

test "a random day replays with nothing skipped, and ends with every record justified" (seed: Int) {
  printed = output(Plan { seed })
  expect not printed.any(line => line.contains("skipped"))

  headings = printed.filter(line => line.contains(" holds "))
  expect headings.size == 6 and headings[3..].all(line => line.ends_with(", settled"))
  last_listing =
    printed[printed.find_last_where(line => line.contains("van1 holds")) else panic("it's shown")..]
  expect not last_listing.any(line => line.contains("awaiting") or line.contains("unsent"))
}

test "a random day has some of everything" {
  printed = output(Plan { ticks: 300 })
  for phrase in [
    "arrived", "changed", "left the slice", "was deleted", "was refused", "went offline",
    "van1: crashed", "server: crashed",
  ] {
    expect printed.any(line => line.contains(phrase))
  }
}

test "the seed decides the script" {
  expect write_script(Plan { seed: 5 }) == write_script(Plan { seed: 5 })
  expect write_script(Plan { seed: 5 }) != write_script(Plan { seed: 6 })
}
