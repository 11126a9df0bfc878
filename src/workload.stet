// Writes a script for a random day of field work. It plays each line as it writes it, so that a
// device only edits the jobs that it really holds at that point.
import cli
import random
import ./runner
import ./script { Line }
import ./simulation { Simulation }

pub type Positive = Int where it >= 1

// Writes the script of a random day.
pub data Plan {
  seed: Int = 1,          // the same seed gives the same script
  devices: Positive = 3,  // how many devices there are
  jobs: Positive = 12,    // how many jobs there are at the start
  ticks: Size = 40,       // how long the day is
  protect: Bool = false,  // protect jobs' status and crew, and retry or discard what clashes
}

pub Plan is cli.Cli

const districts: List<Text> = ["north", "east", "south", "west"]
const jobs_per_customer = 3

type Day {
  rng: random.Rng,
  customers: Positive,
  jobs: Size = 0,
  world: Simulation = Simulation(),
  declared: Set<Text> = Set(),
  lines: List<Text> = [],
}

pub fn write_script(plan: Plan) -> List<Text> {
  var day = Day {
    rng: random.stream(plan.seed, 1),
    customers: plan.jobs.ceil_div(jobs_per_customer),
  }

  devices = List.filled_by(plan.devices, index => "van{index + 1}")

  day.play("seed {plan.seed}")
  day.play("device {devices.join(" ")}")
  if plan.protect { day.play("server protect job status crew") }
  for number in 1..=day.customers {
    day.play("server create customer/{number} phone={day.phone()}")
  }

  for _ in 0..plan.jobs { day.create_job("server") }
  for device in devices { day.choose_district(device) }
  day.play("settle")

  day.play("faults loss=15 repeat=20 delay=30 outage=4 crash=2")
  for _ in 0..plan.ticks {
    for device in devices {
      if day.rng.below(3) == 0 { day.work(device) }
      if plan.protect and day.rng.below(3) == 0 { day.overrule(device) }
      if plan.protect and day.rng.below(4) == 0 { day.decide(device) }
    }

    if day.rng.below(4) == 0 and day.world.server_process is :up { day.create_job("server") }
    day.play("tick")
  }

  day.lines + ["show", "settle", "show", "traffic"]
}

fn Day.play(edit self, line: Text) {
  command = script.parse_line(line, edit @declared) catch e {
    panic("a bad line was written: {e.message}")
  }

  @lines.push(line)
  _ = runner.perform(edit @world, Line {
    number: @lines.size,
    command: command else panic("no line is blank"),
  })

  _ = @world.take_events()
}

fn Day.work(edit self, device: Text) {
  if @world.statuses[device].process is not :up { return }
  match @rng.below(12) {
    0 => @choose_district(device)
    1 => if @world.cluster.links[device].device.filters.has("mine") {
      @play("{device} unsubscribe mine")
    } else {
      @play("{device} subscribe mine job crew={device}")
    }
    2 | 3 => @create_job(device)
    4 => @change(device, "delete", "job", "")
    5 => @change(device, "set", "job", " status=done")
    6 => @change(device, "set", "job", " district={@district()}")
    7 => @change(device, "set", "job", " customer=@{@customer()}")
    8 => @change(device, "set", "customer", " phone={@phone()}")
    else => @change(device, "set", "job", " crew={device}")
  }
}

// Edits one of the device's records of this kind, if it has any.
fn Day.change(edit self, device: Text, verb: Str, kind: Str, assignment: Str) {
  holder = @world.cluster.links[device].device
  choices = holder.held().filter(id => id.kind == kind and not holder.is_deleting(id))
  if @rng.choice(choices) is some(id) { @play("{device} {verb} {id}{assignment}") }
}

// Has the office change a job that the device is editing. In a large company, little else clashes.
fn Day.overrule(edit self, device: Text) {
  if @world.server_process is not :up { return }
  choices = @world.cluster.links[device].device.drafts.keys()
    .filter(id => id.kind == "job" and @world.cluster.server.database.records.has(id))
  id = @rng.choice(choices) else return
  @play("server set {id} {if @rng.below(6) == 0 { "status=cancelled" } else { "crew=office" }}")
}

// Retries or discards the conflicts of one record, if the device has any.
fn Day.decide(edit self, device: Text) {
  if @world.statuses[device].process is not :up { return }
  holder = @world.cluster.links[device].device
  choices = holder.conflicts.keys()
  id = @rng.choice(choices) else return

  // No edit can follow a delete.
  waiting = holder.conflicts[id]
  can_retry = holder.holds(id)
    and not holder.is_deleting(id)
    and not waiting[..waiting.size - 1].any(conflict => conflict.change is :delete)
  @play("{device} {if can_retry and @rng.below(3) > 0 { "retry" } else { "discard" }} {id}")
}

fn Day.create_job(edit self, author: Str) {
  @jobs += 1
  @play("{author} create job/{@jobs} status=open district={@district()} customer=@{@customer()}")
}

fn Day.choose_district(edit self, device: Str) {
  @play("{device} subscribe nearby job status=open district={@district()}")
}

fn Day.district(edit self) -> Text { districts[@rng.below(districts.size)] }

fn Day.customer(edit self) -> Text { "customer/{@rng.between(1, @customers)}" }

fn Day.phone(edit self) -> Text { "555-{@rng.below(10_000).zero_pad(4)}" }
