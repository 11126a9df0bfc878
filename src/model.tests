// Checks the rules in NOTES.md against a plain model, while three devices and the server all edit a
// few records through every kind of fault.
import random
import ./device { Device }
import ./listing
import ./plain { PlainDatabase, PlainEdit, PlainFilters, PlainRecord, people, squeezed }
import ./records { Origin }
import ./runner
import ./samples { assignments, id, names }
import ./script { Line }
import ./simulation { Event, Faults, Simulation }
import ./syntax

data Person {
  edits: List<PlainEdit> = [],
  refusals: List<Text?> = [],
  filters: PlainFilters = Map(),
  refusals_heard: List<Text> = [],
  decided: Set<Int> = Set(),  // The numbers of the edits that were retried or discarded.
  round_seen: Int = 0,        // The device's round at its last news or listing.
}

// The numbers of the acknowledged edits that became conflicts, and aren't decided yet.
fn Person.conflicts(self, acknowledged: Int) -> List<Int> {
  List
    .filled_by(acknowledged, number => number)
    .filter(number => plain.is_conflict(@refusals[number]) and not @decided.has(number))
}

fn shown_on(device: Device, name: Text) -> PlainRecord? {
  record = try device.record(id(name))
  fields = record.fields.map((field, value) => match value {
    :text(text) => (copy field, copy text)
    :reference(target) => (copy field, "@{target}")
  })

  PlainRecord { identity: record.origin, fields: Map.of_pairs(fields) }
}

fn own_records(device: Device) -> Map<Text, Origin> {
  Map.of_pairs(plain.record_names.filter_map(name => {
    origin = try device.record(id(name))?.origin
    if origin is :device(creator, _) and creator == device.name { (name, origin) } else { none }
  }))
}

data Model { database: PlainDatabase = PlainDatabase {}, people: Map<Text, Person> = Map() }
data Trial { world: Simulation, model: Model, rng: random.Rng }

fn Trial.edit_on_server(edit self) {
  made = plain.random_edit(edit @rng)
  _ = @world.edit_on_server(id(made.name), made.change())
  _ = @model.database.apply_in_office(made)
}

fn Trial.edit_on_device(edit self, person: Text) {
  made = plain.random_edit(edit @rng)
  held = shown_on(@world.cluster.links[person].device, made.name)
  own = own_records(@world.cluster.links[person].device)
  (target, change) = (id(made.name), made.change())
  @world.edit_on_device(person, target, change) catch :not_held | :already_held | :being_deleted {
    return
  }

  edit edits = @model.people[person].edits
  shown = held else PlainRecord { identity: :device(person, edits.size) }
  edits.push(PlainEdit { ..made, identity: shown.identity, shown, own })
}

// An edit that the server has handled, or that's on its way there, mustn't be undone.
fn Trial.undo(edit self, person: Text) {
  @world.undo(person) catch :nothing_to_undo | :already_gone_out { return }
  edit state = @model.people[person]
  expect state.edits.pop() is not none and state.refusals.size <= state.edits.size
  expect @world.cluster.links[person].requests.all(
    request => request.acknowledged + request.edits.size <= state.edits.size
  )
}

fn Trial.protect(edit self) {
  protection = plain.random_protection(edit @rng)
  @world.protect(protection.kind, protection.fields)
  @model.database.protections.push(protection)
}

// Retries or discards the conflicts of one record, if the person has any.
fn Trial.decide(edit self, person: Text) {
  device = copy @world.cluster.links[person].device
  edit state = @model.people[person]
  conflicts = state.conflicts(device.acknowledged)
  chosen = @rng.choice(conflicts) else return
  name = copy state.edits[chosen].name
  numbers = conflicts.filter(number => state.edits[number].name == name)
  if @rng.below(3) == 0 {
    @world.discard(person, id(name))
    return state.decided.extend(numbers)
  }

  @world.retry(person, id(name)) catch :not_held | :already_held | :being_deleted {}
  var held = shown_on(device, name), own = own_records(device)
  for number in numbers {
    if state.edits[device.acknowledged..].any(one => one.name == name and one.verb is :delete) {
      return
    }

    if (state.edits[number].verb is :create) != (held is none) { return }
    var shown = held else PlainRecord { identity: :device(person, state.edits.size) }
    state.edits.push(PlainEdit { ..state.edits[number], identity: shown.identity, shown, own })
    shown.write(state.edits[number])
    state.decided.add(number)
    if held is none { own[name] = shown.identity }
    held = shown
  }
}

fn Trial.change_filter(edit self, person: Text) {
  label = plain.pick(edit @rng, plain.filter_names)
  filter = plain.random_filter(edit @rng)
  @world.set_filter(person, label, filter?.real())
  edit filters = @model.people[person].filters
  if filter is some(wanted) { filters[label] = wanted } else { filters.swap_remove(label) }
}

fn Trial.show(edit self, person: Text) {
  _ = runner.perform(edit @world, Line { number: 1, command: :show([:device(person)]) })
  @model.people[person].round_seen = @world.cluster.links[person].device.round
}

fn Trial.take_step(edit self) {
  person = plain.pick(edit @rng, people)
  match @rng.below(25) {
    0..=7 => @edit_on_device(person)
    8 => @edit_on_server()
    9 => @change_filter(person)
    10 => @world.sync(person)
    11 => @show(person)
    12 => {
      @world.set_process(:device(person), :held_down)
      @world.set_process(:device(person), :up)
    }
    13 => if @rng.below(4) == 0 { @protect() } else { @decide(person) }
    14 | 15 => @undo(person)
    else => @world.tick()
  }
}

// The model takes from the simulation only how far the server has got with each person's edits.
// Within a tick, the server hears from the devices in the order that they were added.
fn Trial.catch_up(edit self) {
  for person in people {
    edit state = @model.people[person]
    for made in state.edits[state.refusals.size..@world.cluster.server.handled(person)] {
      state.refusals.push(@model.database.apply(made))
    }
  }
}

// No accepted reference to a record that its author created means another record, then or later.
// This goes by the real server, so it holds the models' rule for refusing an edit to account too.
fn Trial.check_references(self) {
  server = @world.cluster.server
  for person, outcomes in server.outcomes {
    for number, outcome in outcomes {
      if outcome is :refused(_) { continue }
      made = @model.people[person].edits[number]
      for name in made.targets() {
        if made.own.get(name) is some(meant)
            and server.database.records.get(id(name)) is some(record) {
          expect record.origin == meant
        }
      }
    }
  }
}

fn Trial.check_rules(edit self) {
  @check_references()
  @catch_up()
  expect squeezed(listing.of_server(@world.cluster.server.database)) == @model.database.listing()

  for person, state in @model.people {
    device = @world.cluster.links[person].device
    expect device.acknowledged <= state.refusals.size
    unsent = state.edits[device.acknowledged..]
    for made in unsent {
      expect device.record(id(made.name))?.origin == made.identity
      if made.verb is :delete { expect device.is_deleting(id(made.name)) }

      // The user goes on seeing the last thing that they wrote in each field.
      for (field, _) in made.writes {
        written = unsent.filter(one => one.name == made.name).filter_map(one => one.written(field))
        expect device.record(id(made.name))?.fields.get(field)
          == assignments("{field}={written[written.size - 1]}")[0].value
      }
    }

    listed = listing.of_device(device)
    conflicts =
      state.conflicts(device.acknowledged).map(number => plain.conflict_line(state.edits[number]))
    expect listed.filter(line => line.starts_with("conflict: ")) == conflicts
    if @world.cluster.is_settled(person) {
      expect squeezed(listed)
        == plain.device_listing(@model.database.slice(state.filters), state.filters) + conflicts
    }
  }
}

// `was_current` says that the replies were made in this very step, as they are by `sync`.
fn Trial.check_departures(self, events: [Event], was_current: Bool) {
  for event in events {
    :heard(news) = event.happening else continue
    for name, departure in news.departed {
      // A record may be deleted while its eviction is on the way, but the reverse can't happen.
      if departure is :deleted or was_current {
        expect @model.database.deleted.has("{name}") == (departure is :deleted)
      }

      if was_current {
        expect @model.database.records.has("{name}") == (departure is :evicted)
      }
    }
  }
}

// Leaves out the conflicts, which a discard changes with no reply, and which `check_rules`
// compares.
fn filters_and_records(device: Device) -> List<Text> {
  listing.of_device(device).filter(line => not line.starts_with("conflict: "))
}

// The events have to account for all that replies and crashes did to a device, and nothing else.
fn Trial.check_news(edit self, events: [Event], person: Text, was: Device) {
  now = @world.cluster.links[person].device
  own = events.filter(event => event.node == :device(person))

  // The user's own edits aren't news. src/interleavings.tests checks the news of an undo.
  edit state = @model.people[person]
  if was.acknowledged + was.outbox.size != state.edits.size { return }

  heard = own.filter_map(event => if event.happening is :heard(news) { news } else { none })

  // Each reply starts a new round, and no crash undoes one that the user has seen.
  if heard.any(news => runner.news_phrases(news).size > 0) { state.round_seen = was.round + 1 }
  expect now.round >= state.round_seen
  if now.round == was.round and now.edition == was.edition {
    expect filters_and_records(now) == filters_and_records(was)
  }

  // Over the whole run, each refusal is heard once.
  var refused = List<Text>()
  for number in 0..now.acknowledged {
    if state.refusals[number] is some(why) { refused.push("{state.edits[number].name}: {why}") }
  }

  for news in heard {
    state.refusals_heard += news.refused.map(
      ((made, why)) => "{made.id}: {syntax.refusal_text(why)}"
    )
  }

  expect state.refusals_heard == refused

  all = plain.record_names.map(name => id(name))
  expect names(heard.flat_map(news => copy news.arrived))
    == names(all.filter(one => now.holds(one) and not was.holds(one)))
  expect names(heard.flat_map(news => news.departed.keys()))
    == names(all.filter(one => was.holds(one) and not now.holds(one)))
  expect names(heard.flat_map(news => copy news.updated)) == names(all.filter(one => {
    was.holds(one) and now.holds(one) and was.record(one)?.fields != now.record(one)?.fields
  }))
}

fn Trial.check_step(edit self, before: Simulation) {
  @check_rules()
  events = @world.take_events()
  @check_departures(events, was_current: @world.now == before.now)
  for person in people {
    @check_news(events, person, before.cluster.links[person].device)
  }
}

fn run_trial(seed: Int, faults: Faults, steps: Int) {
  var trial = Trial { world: Simulation(), model: Model {}, rng: random.stream(seed, 1) }
  trial.world.set_seed(seed)
  trial.world.faults = faults
  for person in people {
    trial.world.add_device(person)
    trial.model.people[person] = Person {}
    trial.change_filter(person)
  }

  for _ in 0..steps {
    before = copy trial.world
    trial.take_step() catch :down(_) | :offline(_) {}
    trial.check_step(before)
  }

  // `settle` ends from here too. It takes three exchanges at most: one that's under way, one that
  // brings in the last edits, and one that passes those on.
  var settling = copy trial.world
  settling.settle()
  expect settling.now <= trial.world.now + 9
  expect people.all(person => settling.cluster.is_settled(person))

  // The devices' last edits can reach the server in different ticks, so the model follows each one.
  trial.world.faults = Faults {}
  for _ in 0..20 {
    before = copy trial.world
    trial.world.tick()
    trial.check_step(before)
  }

  for person in people {
    expect trial.world.cluster.is_settled(person)
    expect trial.model.people[person].refusals.size == trial.model.people[person].edits.size
  }
}

test "the rules hold at any rates of faults, and syncing settles once the faults stop" (
  seed: Int,
  faults: Faults,
  steps: u8,
) {
  run_trial(seed, faults, steps)
}

test "the rules hold over long runs where some of everything goes wrong" {
  run_trial(each(0..100), Faults { loss: 15, repeat: 30, delay: 40, outage: 4, crash: 4 }, 400)
}
