// Writes random scripts, and compares all that they print with what the plain protocol says. This
// covers what no claim does: reading commands, carrying them out and putting the results into
// words.
import random
import ./plain
import ./plain_cluster { PlainCluster }
import ./runner
import ./script

data Session {
  rng: random.Rng,
  model: PlainCluster = PlainCluster {},
  down: Set<Text> = Set(),
  offline: Set<Text> = Set(),
  commands: List<Text> = ["device {plain.people.join(" ")}"],
  expected: List<Text> = [],
}

// No command here lets time pass, so everything happens at tick 0.
fn Session.say(edit self, text: Str) { @expected.push("[0] {text}") }

fn Session.skip(edit self, why: Str) { @say("line {@commands.size} skipped: {why}") }

// Adds a command, and returns false if it's skipped because one of these nodes is down.
fn Session.command(edit self, text: Str, needs: [Text]) -> Bool {
  @commands.push(text)
  node = needs.first_where(one => @down.has(one)) else return true
  @skip("{node} is down")
  false
}

fn Session.make_edit(edit self, node: Text) {
  made = plain.random_edit(edit @rng)
  if not @command("{node} {made.verb.name} {made.name} {made.typed()}", [node]) { return }

  why = if node == "server" {
    @model.database.apply_in_office(made)
  } else {
    @model.devices[node].make(node, made)
  }

  if why is some(reason) { @skip(reason) }
}

fn Session.undo(edit self, name: Text) {
  if not @command("{name} undo", [name]) { return }
  if @model.devices[name].unsent().is_empty() { return @skip("there's nothing to undo") }
  news = @model.devices[name].undo() else return @skip("the last edit has already gone out")
  expect news.is_empty()  // No reply can come between an edit and its undo here.
}

fn Session.protect(edit self) {
  protection = plain.random_protection(edit @rng)
  if @command("server protect {protection.kind} {protection.fields.join(" ")}", ["server"]) {
    @model.database.protections.push(protection)
  }
}

fn Session.decide(edit self, name: Text) {
  record = plain.random_conflict(edit @rng, @model.devices[name].memory.conflicts)
  verb = plain.pick(edit @rng, ["retry", "retry", "discard"])
  if not @command("{name} {verb} {record}", [name]) { return }

  if not @model.devices[name].memory.conflicts.any(made => made.name == record) {
    @skip("there's no conflict for {record}")
  } else if verb == "discard" {
    @model.devices[name].discard(record)
  } else if @model.devices[name].retry(name, record) is some(why) {
    @skip(why)
  }
}

fn Session.change_filter(edit self, name: Text) {
  label = plain.pick(edit @rng, plain.filter_names)
  if plain.random_filter(edit @rng) is some(filter) {
    if @command("{name} subscribe {label} {filter.kind} {filter.condition()}", [name]) {
      @model.devices[name].set_filter(label, filter)
    }
  } else if not @model.devices[name].filters.has(label) {
    @commands.push("{name} unsubscribe {label}")
    @skip("there's no filter called {label}")
  } else if @command("{name} unsubscribe {label}", [name]) {
    @model.devices[name].set_filter(label, none)
  }
}

fn Session.sync(edit self, name: Text) {
  if not @command("{name} sync", ["server", name]) { return }
  if @offline.has(name) { return @skip("{name} is offline") }

  @model.devices[name].send_request()
  @model.deliver_request(name, 0)
  news = @model.devices[name].deliver_reply(0) else panic("the reply is current")
  for phrase in news { @say("{name}: {phrase}") }
}

fn Session.set_running(edit self, node: Text, is_running: Bool) {
  @commands.push("{node} {if is_running { "restart" } else { "crash" }}")
  if is_running and @down.swap_remove(node) { @say("{node}: restarted") }
  if not is_running and @down.add(node) {
    @say("{node}: crashed")
    if node != "server" { @model.devices[node].crash() }
  }
}

fn Session.set_online(edit self, name: Text, is_online: Bool) {
  @commands.push("{name} {if is_online { "online" } else { "offline" }}")
  if is_online and @offline.swap_remove(name) { @say("{name}: came online") }
  if not is_online and @offline.add(name) { @say("{name}: went offline") }
}

fn Session.show(edit self, node: Text) {
  @commands.push("show {node}")
  (count, state, body) = if node == "server" {
    database = @model.database
    (database.records.size, "{database.deleted.size} deleted", database.listing())
  } else {
    @model.devices[node].save()
    settled: Text = if @model.is_settled(node) { "settled" } else { "not settled" }
    (@model.devices[node].memory.shown.size, settled, @model.devices[node].listing())
  }

  var heading = "{node} holds {count} {if count == 1 { "record" } else { "records" }}"
  conflicts = body.count(line => line.starts_with("conflict: "))
  if conflicts > 0 {
    heading += if conflicts == 1 { ", 1 conflict" } else { ", {conflicts} conflicts" }
  }

  heading += ", {state}"
  if @offline.has(node) { heading += ", offline" }
  if @down.has(node) { heading += ", down" }
  @say(heading)
  @expected.append(body)
}

fn Session.take_step(edit self) {
  name = plain.pick(edit @rng, plain.people)
  node = plain.pick(edit @rng, plain.people + ["server"])
  match @rng.below(23) {
    0..=7 => @make_edit(node)
    8 | 9 => @change_filter(name)
    10..=13 => @sync(name)
    14 | 15 => @set_running(node, @rng.below(4) > 0)
    16 => @set_online(name, @rng.below(4) > 0)
    17 => if @rng.below(4) == 0 { @protect() } else { @decide(name) }
    18 | 19 => @undo(name)
    else => @show(node)
  }
}

fn run_session(seed: Int, steps: Int) {
  var session = Session { rng: random.new(seed) }
  for _ in 0..steps { session.take_step() }

  var printed = List<Text>()
  runner.run(script.parse(session.commands.join("\n")), false, line => printed.push(line))
  expect plain.squeezed(printed) == session.expected
}

test "a script prints just what the plain protocol says" (seed: Int, steps: u8) {
  run_session(seed, steps)
}

test "a long script prints just what the plain protocol says" { run_session(each(0..50), 400) }
