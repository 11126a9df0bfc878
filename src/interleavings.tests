// Takes the same random steps in the cluster and in its plain version, choosing the fate of each
// message, and compares all that a user could see after every one.
import random
import ./cluster { Cluster, Direction }
import ./listing
import ./plain { squeezed }
import ./plain_cluster { PlainCluster }
import ./runner
import ./samples { id }

data Trial { real: Cluster = Cluster(), model: PlainCluster = PlainCluster {}, rng: random.Rng }

fn Trial.edit_on_server(edit self) {
  made = plain.random_edit(edit @rng)
  refusal: Text? = match @real.edit_on_server(id(made.name), made.change()) {
    :accepted => none
    :refused(reason) => runner.refusal_text(reason)
  }

  expect refusal == @model.database.apply_in_office(made)
}

fn Trial.edit_on_device(edit self, name: Text) {
  made = plain.random_edit(edit @rng)
  var obstacle: Text? = none
  @real.edit_on_device(name, id(made.name), made.change()) catch e { obstacle = copy e.message }
  expect obstacle == @model.people[name].make(name, made)
}

fn Trial.undo(edit self, name: Text) {
  told = @model.people[name].undo()
  expect @real.links[name].device.undoable.is_empty() == (told is none)
  if told is some(phrases) { expect runner.news_phrases(@real.undo(name)) == phrases }
}

fn Trial.change_filter(edit self, name: Text) {
  label = plain.pick(edit @rng, plain.filter_names)
  filter = plain.random_filter(edit @rng)
  @real.set_filter(name, label, filter?.real())
  @model.people[name].set_filter(label, filter)
}

fn Trial.protect(edit self) {
  protection = plain.random_protection(edit @rng)
  @real.protect(protection.kind, protection.fields)
  @model.database.protections.push(protection)
}

fn Trial.decide(edit self, name: Text) {
  edit person = @model.people[name]
  record = plain.random_conflict(edit @rng, person.memory.conflicts)
  if @rng.below(3) == 0 {
    @real.discard(name, id(record))
    person.discard(record)
  } else {
    expect @real.retry(name, id(record))?.message == person.retry(name, record)
  }
}

// Loses, repeats or delivers any one of the messages that are on their way.
fn Trial.move_message(edit self, name: Text, direction: Direction) {
  count = @real.in_flight(name, direction)
  if count == 0 { return }

  at = @rng.below(count)
  match (@rng.below(8), direction) {
    (0, _) => {
      @real.lose(name, direction, at)
      edit person = @model.people[name]
      if direction is :to_server {
        _ = person.requests.remove(at)
      } else {
        _ = person.replies.remove(at)
      }
    }
    (1, _) => {
      @real.repeat(name, direction, at)
      edit person = @model.people[name]
      if direction is :to_server {
        person.requests.push(person.requests[at])
      } else {
        person.replies.push(person.replies[at])
      }
    }
    (_, :to_server) => {
      @real.deliver_request(name, at)
      @model.deliver_request(name, at)
    }
    (_, :to_device) => {
      news = @real.deliver_reply(name, at)
      expect news.map(runner.news_phrases) == @model.people[name].deliver_reply(at)
    }
  }
}

fn Trial.take_step(edit self) {
  name = plain.pick(edit @rng, plain.people)
  match @rng.below(33) {
    0..=7 => @edit_on_device(name)
    8 | 9 => @edit_on_server()
    10 => @change_filter(name)
    11 => {
      @real.save(name)
      @model.people[name].save()
    }
    12 => {
      @real.crash(name)
      @model.people[name].crash()
    }
    13..=16 => {
      @real.send_request(name)
      @model.people[name].send_request()
    }
    17 => if @rng.below(4) == 0 { @protect() } else { @decide(name) }
    18..=23 => @move_message(name, :to_server)
    24 | 25 => @undo(name)
    else => @move_message(name, :to_device)
  }
}

fn Trial.compare(self) {
  expect squeezed(listing.of_server(@real.server.database)) == @model.database.listing()
  for name, person in @model.people {
    expect squeezed(listing.of_device(@real.links[name].device)) == person.listing()
    expect @real.is_settled(name) == @model.is_settled(name)
    expect @real.in_flight(name, :to_server) == person.requests.size
    expect @real.in_flight(name, :to_device) == person.replies.size
  }
}

fn start_trial(seed: Int, protections: Int) -> Trial {
  var trial = Trial { rng: random.new(seed) }
  for name in plain.people { trial.real.add_device(name) }
  for name in plain.people { trial.change_filter(name) }
  for _ in 0..protections { trial.protect() }
  trial
}

fn run_trial(seed: Int, steps: Int, protections: Int = 0) {
  var trial = start_trial(seed, protections)
  for _ in 0..steps {
    trial.take_step()
    trial.compare()
  }
}

test "the cluster agrees with its plain version after every step" (seed: Int, steps: u8) {
  run_trial(seed, steps)
}

test "the cluster agrees with its plain version over long runs" { run_trial(each(0..100), 400) }

test "the cluster agrees with its plain version when most fields are protected from the start" {
  run_trial(each(100..200), 400, protections: 4)
}

// Random steps seldom put a reply with news between an edit and its undo, so this does it each
// time.
test "the cluster agrees with its plain version when edits are undone after a reply" {
  var trial = start_trial(each(200..300), protections: each(0, 2))
  for _ in 0..20 {
    for _ in 0..3 { trial.edit_on_server() }
    for _ in 0..trial.rng.below(3) { trial.edit_on_device("ann") }
    if trial.rng.below(4) == 0 { trial.change_filter("ann") }
    trial.real.send_request("ann")
    trial.model.people["ann"].send_request()
    trial.move_message("ann", :to_server)

    for _ in 0..6 { trial.edit_on_device("ann") }
    trial.move_message("ann", :to_device)
    if trial.rng.below(2) == 0 { trial.edit_on_device("ann") }
    for _ in 0..6 {
      trial.undo("ann")
      trial.compare()
    }
  }
}
