// Takes the same random steps in the cluster and in its plain version, choosing the fate of each
// message, and compares all that a user could see after every one.
import random
import ./cluster { Cluster, Direction }
import ./listing
import ./plain { squeezed }
import ./plain_cluster { PlainCluster }
import ./runner
import ./samples { id }
import ./syntax

data Interleaving {
  real: Cluster = Cluster(),
  model: PlainCluster = PlainCluster {},
  rng: random.Rng,
}

fn Interleaving.edit_on_server(edit self) {
  made = plain.random_edit(edit @rng)
  refusal: Text? = match @real.edit_on_server(id(made.name), made.change()) {
    :accepted => none
    :refused(reason) => syntax.refusal_text(reason)
  }

  expect refusal == @model.database.apply_in_office(made)
}

fn Interleaving.edit_on_device(edit self, name: Text) {
  made = plain.random_edit(edit @rng)
  var obstacle: Text? = none
  @real.edit_on_device(name, id(made.name), made.change()) catch e { obstacle = e.message() }
  expect obstacle == @model.devices[name].make(name, made)
}

fn Interleaving.undo(edit self, name: Text) {
  told = @model.devices[name].undo()
  expect @real.links[name].device.undoable.is_empty() == (told is none)
  if told is some(phrases) { expect runner.news_phrases(@real.undo(name)) == phrases }
}

fn Interleaving.change_filter(edit self, name: Text) {
  label = plain.pick(edit @rng, plain.filter_names)
  filter = plain.random_filter(edit @rng)
  @real.set_filter(name, label, filter?.real())
  @model.devices[name].set_filter(label, filter)
}

fn Interleaving.protect(edit self) {
  protection = plain.random_protection(edit @rng)
  @real.protect(protection.kind, protection.fields)
  @model.database.protections.push(protection)
}

fn Interleaving.decide(edit self, name: Text) {
  edit device = @model.devices[name]
  record = plain.random_conflict(edit @rng, device.memory.conflicts)
  if @rng.below(3) == 0 {
    @real.discard(name, id(record))
    device.discard(record)
  } else {
    expect @real.retry(name, id(record))?.message() == device.retry(name, record)
  }
}

// Loses, repeats or delivers any one of the messages that are on their way.
fn Interleaving.move_message(edit self, name: Text, direction: Direction) {
  count = @real.in_flight(name, direction)
  if count == 0 { return }

  at = @rng.below(count)
  match (@rng.below(8), direction) {
    (0, _) => {
      @real.lose(name, direction, at)
      edit device = @model.devices[name]
      if direction is :to_server {
        _ = device.requests.remove(at)
      } else {
        _ = device.replies.remove(at)
      }
    }
    (1, _) => {
      @real.repeat(name, direction, at)
      edit device = @model.devices[name]
      if direction is :to_server {
        device.requests.push(device.requests[at])
      } else {
        device.replies.push(device.replies[at])
      }
    }
    (_, :to_server) => {
      @real.deliver_request(name, at)
      @model.deliver_request(name, at)
    }
    (_, :to_device) => {
      news = @real.deliver_reply(name, at)
      expect news.map(runner.news_phrases) == @model.devices[name].deliver_reply(at)
    }
  }
}

fn Interleaving.take_step(edit self) {
  name = plain.pick(edit @rng, plain.people)
  match @rng.below(33) {
    0..=7 => @edit_on_device(name)
    8 | 9 => @edit_on_server()
    10 => @change_filter(name)
    11 => {
      @real.save(name)
      @model.devices[name].save()
    }
    12 => {
      @real.crash(name)
      @model.devices[name].crash()
    }
    13..=16 => {
      @real.send_request(name)
      @model.devices[name].send_request()
    }
    17 => if @rng.below(4) == 0 { @protect() } else { @decide(name) }
    18..=23 => @move_message(name, :to_server)
    24 | 25 => @undo(name)
    else => @move_message(name, :to_device)
  }
}

fn Interleaving.compare(self) {
  expect squeezed(listing.of_server(@real.server.database)) == @model.database.listing()
  for name, device in @model.devices {
    expect squeezed(listing.of_device(@real.links[name].device)) == device.listing()
    expect @real.is_settled(name) == @model.is_settled(name)
    expect @real.in_flight(name, :to_server) == device.requests.size
    expect @real.in_flight(name, :to_device) == device.replies.size
  }
}

fn start_interleaving(seed: Int, protections: Int) -> Interleaving {
  var run = Interleaving { rng: random.new(seed) }
  for name in plain.people { run.real.add_device(name) }
  for name in plain.people { run.change_filter(name) }
  for _ in 0..protections { run.protect() }
  run
}

fn run_interleaving(seed: Int, steps: Int, protections: Int = 0) {
  var run = start_interleaving(seed, protections)
  for _ in 0..steps {
    run.take_step()
    run.compare()
  }
}

test "the cluster agrees with its plain version after every step" (seed: Int, steps: u8) {
  run_interleaving(seed, steps)
}

test "the cluster agrees with its plain version over long runs" {
  run_interleaving(each(0..100), 400)
}

test "the cluster agrees with its plain version when most fields are protected from the start" {
  run_interleaving(each(100..200), 400, protections: 4)
}

// Random steps seldom put a reply with news between an edit and its undo, so this does it each
// time.
test "the cluster agrees with its plain version when edits are undone after a reply" {
  var run = start_interleaving(each(200..300), protections: each(0, 2))
  for _ in 0..20 {
    for _ in 0..3 { run.edit_on_server() }
    for _ in 0..run.rng.below(3) { run.edit_on_device("ann") }
    if run.rng.below(4) == 0 { run.change_filter("ann") }
    run.real.send_request("ann")
    run.model.devices["ann"].send_request()
    run.move_message("ann", :to_server)

    for _ in 0..6 { run.edit_on_device("ann") }
    run.move_message("ann", :to_device)
    if run.rng.below(2) == 0 { run.edit_on_device("ann") }
    for _ in 0..6 {
      run.undo("ann")
      run.compare()
    }
  }
}
