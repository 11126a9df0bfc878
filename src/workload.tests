import ./syntax

fn output(plan: Plan, is_quiet: Bool = false) -> List<Text> {
  var printed = List<Text>()
  runner.run(script.parse(write_script(plan).join("\n")), is_quiet, line => printed.push(line))
  printed
}

test "a random day replays with nothing skipped, and ends with every record justified" (seed: Int) {
  printed = output(Plan { seed, protect: each(false, true) })
  expect not printed.any(line => line.contains("skipped"))

  headings = printed.filter(line => line.contains(" holds "))
  expect headings.size == 6 and headings[3..].all(line => line.ends_with(", settled"))
  last_listing =
    printed[printed.find_last_where(line => line.contains("van1 holds")) else panic("it's shown")..]
  expect not last_listing.any(line => line.contains("awaiting") or line.contains("unsent"))
}

test "a user who follows a day's news knows just which records their device holds" {
  plan = Plan { seed: each(1..=500), protect: each(false, true) }
  commands = write_script(plan)
  printed = output(plan)
  for van in ["van1", "van2", "van3"] {
    // A day never creates a name twice, so a user's own records can count from the start.
    created = commands.filter(line => line.starts_with("{van} create "))
    var known = Set.of(created.map(line => syntax.words(line)[2]))
    for line in printed.filter(one => one.contains("] {van}: ")) {
      match syntax.words(line)[2..] {
        [name, "arrived"] => expect known.add(name)
        [name, "changed"] => expect known.has(name)
        [name, "left", "the", "slice"] | [name, "was", "deleted"] => expect known.swap_remove(name)
        else => {}
      }
    }

    expect known == last_listed(printed, van)
  }
}

// Returns the names of the records in the device's last listing.
fn last_listed(printed: [Text], van: Str) -> Set<Text> {
  heading = printed.find_last_where(line => line.contains("] {van} holds")) else panic("it's shown")
  var names = Set<Text>()
  for line in printed[heading + 1..] {
    if line.starts_with("[") or line.starts_with("    conflict: ") { break }
    if not line.starts_with("    filter ") { names.add(syntax.words(line)[0]) }
  }

  names
}

test "a day's crashes leave the same listings whether or not its events are printed" (seed: Int) {
  plan = Plan { seed, protect: each(false, true) }
  expect output(plan, is_quiet: true) == output(plan)
    .filter(line => not ["server", "van1", "van2", "van3"].any(node => line.contains("] {node}: ")))
}

test "a random day has some of everything" {
  printed = output(Plan { ticks: 300 })
  for phrase in [
    "arrived", "changed", "left the slice", "was deleted", "was refused", "went offline",
    "van1: crashed", "server: crashed",
  ] {
    expect printed.any(line => line.contains(phrase))
  }
}

test "a day has protections, retries and discards just if they're asked for, whatever its size" {
  (devices, jobs) = each((1, 1), (3, 12), (3, 300))
  plan = Plan { devices, jobs, ticks: 300, protect: each(false, true) }
  commands = write_script(plan)
  for phrase in ["server protect job status crew", "server set ", " retry job/", " discard job/"] {
    expect commands.any(line => line.contains(phrase)) == plan.protect
  }
}

test "the seed decides the script" {
  expect write_script(Plan { seed: 5 }) == write_script(Plan { seed: 5 })
  expect write_script(Plan { seed: 5 }) != write_script(Plan { seed: 6 })
}
