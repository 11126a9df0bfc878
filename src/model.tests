// Checks the rules in NOTES.md against a plain model, while three devices and the server all edit a
// few records through every kind of fault. The model is written from the spec, and works on text.
import random
import ./device { Obstacle }
import ./listing
import ./records { Change, Origin }
import ./samples { assignments, filter_of, id }
import ./simulation { Faults, Node, Simulation, Unavailable }

const people: List<Text> = ["ann", "bob", "cy"]
const kinds: List<Text> = ["job", "shop"]

// There are few of everything, so that edits collide and references form chains and loops.
const record_names: List<Text> = ["job/1", "job/2", "job/3", "job/4", "shop/1", "shop/2", "shop/3"]
const filter_names: List<Text> = ["f", "g"]
const field_names: List<Text> = ["a", "b"]
const values: List<Text> = ["", "x", "y", "@job/1", "@job/2", "@shop/1", "@shop/2", "@shop/3"]

type Verb = create | set | delete

// Each create gets a new `identity`, and other edits name the one that their author was looking at.
data PlainEdit { verb: Verb, name: Text, identity: Origin, field: Text, value: Text }
data PlainRecord { identity: Origin, fields: Map<Text, Text> }
data PlainFilter { kind: Text, field: Text, value: Text, is_equal: Bool }

data Person {
  edits: List<PlainEdit> = [],
  applied: Size = 0,
  filters: Map<Text, PlainFilter> = Map(),
}

data Model {
  records: Map<Text, PlainRecord> = Map(),
  deleted: Set<Text> = Set(),
  people: Map<Text, Person> = Map(),
}

fn Model.apply(edit self, made: PlainEdit) {
  if made.verb is :create and not @records.has(made.name) and not @deleted.has(made.name) {
    @records[made.name] = PlainRecord { identity: made.identity, fields: Map() }
  } else if made.verb is :create or @records.get(made.name)?.identity != made.identity {
    return
  }

  if made.verb is :delete {
    @records.swap_remove(made.name)
    @deleted.add(made.name)
  } else if made.value == "" {
    @records[made.name].fields.swap_remove(made.field)
  } else {
    @records[made.name].fields[made.field] = made.value
  }
}

fn Model.matches(self, filter: PlainFilter, name: Text) -> Bool {
  value: Text = @records[name].fields.get(filter.field) else ""
  name.starts_with("{filter.kind}/") and (value == filter.value) == filter.is_equal
}

fn Model.describe(self, name: Text) -> Text {
  fields = @records[name].fields.map((field, value) => "{field}={value}").sorted()
  (["{name}"] + fields).join(" ")
}

// The records that a settled device should list, each with its reasons.
fn Model.slice(self, person: Text) -> List<Text> {
  filters = @people[person].filters
  all = @records.keys().sorted()
  all.filter_map(name => {
    var why = List<Text>()
    for label in filters.keys().sorted() {
      matched = all.filter(other => @matches(filters[label], other))
      sources = matched.filter(other => @records[other].fields.values().has("@{name}"))
      if matched.has(name) { why.push(label) }
      if sources.size > 0 { why.push("{label} via {sources.join(", ")}") }
    }

    if why.is_empty() { none } else { "{@describe(name)} [{why.join("; ")}]" }
  })
}

fn record_lines(lines: [Text]) -> List<Text> {
  lines.filter(line => not line.starts_with("filter ")).map(line => line.words().list().join(" "))
}

data Trial { world: Simulation, model: Model, rng: random.Rng }

fn Trial.pick(edit self, choices: [Text]) -> Text { choices[@rng.below(choices.size)] }

fn Trial.make_edit(edit self, author: Node) {
  verb: Verb = match @rng.below(20) {
    0 => :delete
    1..=5 => :create
    else => :set
  }

  name = @pick(record_names)
  field = @pick(field_names)
  value = @pick(values)
  change: Change = match verb {
    :create => :create(assignments("{field}={value}"))
    :set => :update(assignments("{field}={value}"))
    :delete => :delete
  }

  match author {
    :server => {
      _ = @world.edit_on_server(id(name), change)
      identity: Origin = @model.records.get(name)?.identity else :server
      @model.apply(PlainEdit { verb, name, identity, field, value })
    }
    :device(person) => {
      seen: Origin? = @world.cluster.links[person].device.record(id(name))?.origin
      @world.edit_on_device(person, id(name), change) catch Obstacle(_) { return }
      edit edits = @model.people[person].edits
      identity: Origin = seen else :device(person, edits.size)
      edits.push(PlainEdit { verb, name, identity, field, value })
    }
  }
}

fn Trial.change_filter(edit self, person: Text) {
  label = @pick(filter_names)
  if @rng.below(4) == 0 {
    @world.set_filter(person, label, none)
    @model.people[person].filters.swap_remove(label)
    return
  }

  plain = PlainFilter {
    kind: @pick(kinds),
    field: @pick(field_names),
    value: @pick(values),
    is_equal: @rng.below(2) == 0,
  }

  sign = if plain.is_equal { "=" } else { "!=" }
  @world.set_filter(person, label, filter_of(plain.kind, "{plain.field}{sign}{plain.value}"))
  @model.people[person].filters[label] = plain
}

fn Trial.take_step(edit self) {
  person = @pick(people)
  match @rng.below(20) {
    0..=7 => @make_edit(:device(person))
    8 => @make_edit(:server)
    9 => @change_filter(person)
    10 => @world.sync(person)
    else => @world.tick()
  }
}

// The model takes from the simulation only how far the server has got with each person's edits.
// Within a tick, the server hears from the devices in the order that they were added.
fn Trial.catch_up(edit self) {
  for person in people {
    handled = @world.cluster.server.handled(person)
    for made in copy @model.people[person].edits[@model.people[person].applied..handled] {
      @model.apply(made)
    }

    @model.people[person].applied = handled
  }
}

fn Trial.check_rules(edit self) {
  @catch_up()
  expect record_lines(listing.of_server(@world.cluster.server.database))
    == @model.records.keys().sorted().map(name => @model.describe(name))

  for person, state in @model.people {
    device = @world.cluster.links[person].device
    expect device.acknowledged <= state.applied
    unsent = state.edits[device.acknowledged..]
    for made in unsent {
      expect device.record(id(made.name))?.origin == made.identity
      if made.verb is :delete { expect device.is_deleting(id(made.name)) }

      // The user goes on seeing the last thing that they wrote in each field.
      last = unsent.last_where(
        other => other.verb is not :delete and (other.name, other.field) == (made.name, made.field)
      )
      if last is some(written) {
        expect device.record(id(made.name))?.fields.get(made.field)
          == assignments("{made.field}={written.value}")[0].value
      }
    }

    if @world.cluster.is_settled(person) {
      expect record_lines(listing.of_device(device)) == @model.slice(person)
    }
  }
}

// `was_current` says that the replies were made in this very step, as they are by `sync`.
fn Trial.check_departures(edit self, was_current: Bool) {
  for event in @world.take_events() {
    :heard(news) = event.happening else continue
    for name, departure in news.departed {
      // A record may be deleted while its eviction is on the way, but the reverse can't happen.
      if departure is :deleted or was_current {
        expect @model.deleted.has("{name}") == (departure is :deleted)
      }
    }
  }
}

fn run_trial(seed: Int, faults: Faults, steps: Int) {
  var trial = Trial { world: Simulation(), model: Model {}, rng: random.stream(seed, 1) }
  trial.world.set_seed(seed)
  trial.world.faults = faults
  for person in people {
    trial.world.add_device(person)
    trial.model.people[person] = Person {}
    trial.change_filter(person)
  }

  for _ in 0..steps {
    before = trial.world.now
    trial.take_step() catch Unavailable(_) {}
    trial.check_rules()
    trial.check_departures(was_current: trial.world.now == before)
  }

  // The devices' last edits can reach the server in different ticks, so the model follows each one.
  trial.world.faults = Faults {}
  for _ in 0..20 {
    trial.world.tick()
    trial.check_rules()
    trial.check_departures(was_current: false)
  }

  for person in people {
    expect trial.world.cluster.is_settled(person)
    expect trial.model.people[person].applied == trial.model.people[person].edits.size
  }
}

test "the rules hold at any rates of faults, and syncing settles once the faults stop" (
  seed: Int,
  faults: Faults,
  steps: u8,
) {
  run_trial(seed, faults, steps)
}

test "the rules hold over long runs where some of everything goes wrong" {
  run_trial(each(0..100), Faults { loss: 15, repeat: 30, delay: 40, outage: 4, crash: 4 }, 400)
}
