// Checks the rules in NOTES.md against a plain model, while three devices and the server all edit a
// few records through every kind of fault.
import random
import ./device { Obstacle }
import ./listing
import ./plain { PlainDatabase, PlainEdit, PlainFilters, people, squeezed }
import ./records { Node, Origin }
import ./samples { assignments, id }
import ./simulation { Faults, Simulation, Unavailable }

data Person { edits: List<PlainEdit> = [], applied: Size = 0, filters: PlainFilters = Map() }
data Model { database: PlainDatabase = PlainDatabase {}, people: Map<Text, Person> = Map() }
data Trial { world: Simulation, model: Model, rng: random.Rng }

fn Trial.make_edit(edit self, author: Node) {
  made = plain.random_edit(edit @rng)
  match author {
    :server => {
      _ = @world.edit_on_server(id(made.name), made.change())
      _ = @model.database.apply_in_office(made)
    }
    :device(person) => {
      seen: Origin? = @world.cluster.links[person].device.record(id(made.name))?.origin
      @world.edit_on_device(person, id(made.name), made.change()) catch Obstacle(_) { return }
      edit edits = @model.people[person].edits
      edits.push(PlainEdit { ..made, identity: seen else :device(person, edits.size) })
    }
  }
}

fn Trial.change_filter(edit self, person: Text) {
  label = plain.pick(edit @rng, plain.filter_names)
  filter = plain.random_filter(edit @rng)
  @world.set_filter(person, label, filter?.real())
  edit filters = @model.people[person].filters
  if filter is some(wanted) { filters[label] = wanted } else { filters.swap_remove(label) }
}

fn Trial.take_step(edit self) {
  person = plain.pick(edit @rng, people)
  match @rng.below(20) {
    0..=7 => @make_edit(:device(person))
    8 => @make_edit(:server)
    9 => @change_filter(person)
    10 => @world.sync(person)
    else => @world.tick()
  }
}

// The model takes from the simulation only how far the server has got with each person's edits.
// Within a tick, the server hears from the devices in the order that they were added.
fn Trial.catch_up(edit self) {
  for person in people {
    handled = @world.cluster.server.handled(person)
    for made in copy @model.people[person].edits[@model.people[person].applied..handled] {
      _ = @model.database.apply(made)
    }

    @model.people[person].applied = handled
  }
}

fn Trial.check_rules(edit self) {
  @catch_up()
  expect squeezed(listing.of_server(@world.cluster.server.database)) == @model.database.listing()

  for person, state in @model.people {
    device = @world.cluster.links[person].device
    expect device.acknowledged <= state.applied
    unsent = state.edits[device.acknowledged..]
    for made in unsent {
      expect device.record(id(made.name))?.origin == made.identity
      if made.verb is :delete { expect device.is_deleting(id(made.name)) }

      // The user goes on seeing the last thing that they wrote in each field.
      last = unsent.last_where(
        other => other.verb is not :delete and (other.name, other.field) == (made.name, made.field)
      )
      if last is some(written) {
        expect device.record(id(made.name))?.fields.get(made.field)
          == assignments("{made.field}={written.value}")[0].value
      }
    }

    if @world.cluster.is_settled(person) {
      expect squeezed(listing.of_device(device))
        == plain.device_listing(@model.database.slice(state.filters), state.filters)
    }
  }
}

// `was_current` says that the replies were made in this very step, as they are by `sync`.
fn Trial.check_departures(edit self, was_current: Bool) {
  for event in @world.take_events() {
    :heard(news) = event.happening else continue
    for name, departure in news.departed {
      // A record may be deleted while its eviction is on the way, but the reverse can't happen.
      if departure is :deleted or was_current {
        expect @model.database.deleted.has("{name}") == (departure is :deleted)
      }
    }
  }
}

fn run_trial(seed: Int, faults: Faults, steps: Int) {
  var trial = Trial { world: Simulation(), model: Model {}, rng: random.stream(seed, 1) }
  trial.world.set_seed(seed)
  trial.world.faults = faults
  for person in people {
    trial.world.add_device(person)
    trial.model.people[person] = Person {}
    trial.change_filter(person)
  }

  for _ in 0..steps {
    before = trial.world.now
    trial.take_step() catch Unavailable(_) {}
    trial.check_rules()
    trial.check_departures(was_current: trial.world.now == before)
  }

  // The devices' last edits can reach the server in different ticks, so the model follows each one.
  trial.world.faults = Faults {}
  for _ in 0..20 {
    trial.world.tick()
    trial.check_rules()
    trial.check_departures(was_current: false)
  }

  for person in people {
    expect trial.world.cluster.is_settled(person)
    expect trial.model.people[person].applied == trial.model.people[person].edits.size
  }
}

test "the rules hold at any rates of faults, and syncing settles once the faults stop" (
  seed: Int,
  faults: Faults,
  steps: u8,
) {
  run_trial(seed, faults, steps)
}

test "the rules hold over long runs where some of everything goes wrong" {
  run_trial(each(0..100), Faults { loss: 15, repeat: 30, delay: 40, outage: 4, crash: 4 }, 400)
}
