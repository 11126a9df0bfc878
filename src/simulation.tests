import ./samples { assignments, filter_of, id }

// Ann has settled with job/1, and has just closed it.
fn closing() -> Simulation {
  var world = Simulation()
  world.add_device("ann")
  _ = world.edit_on_server(id("job/1"), :create(assignments("status=open")))
  world.set_filter("ann", "open", filter_of("job", "status=open"))
  world.settle()
  world.edit_on_device("ann", id("job/1"), :update(assignments("status=done")))
  world
}

fn Simulation.ann_holds_job(self) -> Bool { @cluster.links["ann"].device.holds(id("job/1")) }

test "an edit takes a tick to leave, one to be handled and one to be acknowledged" {
  var world = closing()
  world.tick()
  expect world.cluster.server.handled("ann") == 0
  world.tick()
  expect world.cluster.server.handled("ann") == 1 and world.ann_holds_job()
  world.tick()
  expect not world.ann_holds_job()
}

test "a record with an unsent edit outlasts any fault" {
  var world = closing()
  world.faults =
    each(Faults { loss: 100 }, Faults { delay: 100 }, Faults { outage: 100 }, Faults { crash: 100 })
  for _ in 0..50 { world.tick() }
  expect world.ann_holds_job()
  world.settle()
  expect not world.ann_holds_job() and world.cluster.server.database.version == 2
}

test "settling leaves alone what was taken down on purpose" {
  var world = closing()
  world.set_connection("ann", :held_down)
  world.settle()
  expect world.ann_holds_job()
  expect world.sync("ann") fails :offline(_)

  world.set_connection("ann", :up)
  world.set_process(:server, :held_down)
  expect world.settle() fails :down(:server)
  world.set_process(:server, :up)
  world.settle()
  expect not world.ann_holds_job()
}

test "an outage or a crash that comes by chance lasts 1 to 8 ticks" {
  var world = closing()
  (faults, node) = each(
    (Faults { outage: 20 }, Node.device("ann")),
    (Faults { crash: 20 }, Node.device("ann")),
    (Faults { crash: 20 }, Node.server),
  )

  world.faults = faults
  for _ in 0..2000 { world.tick() }

  var since = 0, lengths = Set<Int>()
  for event in world.take_events().filter(one => one.node == node) {
    if event.happening is :went_offline | :crashed { since = event.tick }
    if event.happening is :came_online | :restarted { lengths.add(event.tick - since) }
  }

  expect lengths.keys().sorted() == [1, 2, 3, 4, 5, 6, 7, 8]
}

test "a repeated message really arrives twice, and counts once" {
  var world = closing()
  before = copy world.traffic
  world.faults = Faults { repeat: 100 }
  world.tick()
  expect world.cluster.in_flight("ann", :to_server) == 2
  world.tick()
  expect world.cluster.in_flight("ann", :to_device) == 4
  world.tick()
  expect world.traffic.repeated == 3 and world.traffic.stale == before.stale + 3
  expect world.cluster.server.database.version == 2 and world.cluster.is_settled("ann")
}

test "a server that crashes may have saved an edit that it never acknowledged" {
  var handled = Set<Int>()
  for seed in 0..20 {
    var world = closing()
    world.set_seed(seed)
    world.tick()
    world.faults = Faults { crash: 100 }
    world.tick()
    expect world.cluster.in_flight("ann", :to_device) == 0
    handled.add(world.cluster.server.handled("ann"))

    world.settle()
    expect world.cluster.server.database.version == 2 and not world.ann_holds_job()
  }

  expect handled.keys().sorted() == [0, 1]
}

// Ann's delete of job/1 has clashed twice, and she has just sent a request.
fn clashing() -> Simulation {
  var world = Simulation()
  world.add_device("ann")
  world.protect("job", [])
  _ = world.edit_on_server(id("job/1"), :create([]))
  world.set_filter("ann", "all", filter_of("job", ""))
  world.sync("ann")
  for note in ["note=1", "note=2"] {
    world.edit_on_device("ann", id("job/1"), :delete)
    _ = world.edit_on_server(id("job/1"), :update(assignments(note)))
    world.sync("ann")
  }

  world.tick()
  world
}

fn Simulation.ann_asks_next_tick(edit self) -> Bool {
  @tick()
  @cluster.in_flight("ann", :to_server) > 0
}

test "a retry brings the next request forward just if it made an edit, and a discard doesn't" {
  var world = clashing()
  expect world.retry("ann", id("job/1")) fails :being_deleted
  expect world.ann_asks_next_tick()
  expect world.retry("ann", id("job/1")) fails :being_deleted
  expect not world.ann_asks_next_tick()
  world.discard("ann", id("job/1"))
  expect not world.ann_asks_next_tick()
}

test "an edit can't be undone once it has left, whatever becomes of the request" {
  var world = closing()
  world.faults = each(Faults {}, Faults { loss: 100 }, Faults { delay: 100 })
  for _ in 0..each(1, 2) { world.tick() }
  expect world.undo("ann") fails :already_gone_out
  world.settle()
  expect not world.ann_holds_job() and world.cluster.server.database.version == 2
}

test "an undo doesn't change when the device next asks" {
  var world = closing()
  world.undo("ann")
  expect world.ann_asks_next_tick()

  world.set_connection("ann", :held_down)
  world.edit_on_device("ann", id("job/1"), :delete)
  world.tick()
  world.set_connection("ann", :up)
  world.undo("ann")
  expect List.filled_by(3, _ => world.ann_asks_next_tick()) == [false, false, true]
}

type Deed = subscribe(cell: u8) | unsubscribe | write_log | add_job

// A reply that's on its way may make the next one stale, so this allows for two exchanges.
const longest_wait = 6

// Does these things before each tick, again and again, since it takes a habit to starve a device.
test "with no faults, edits are acknowledged and news is heard soon, whatever the user keeps doing" (
  habit: List<List<Deed>>,
) {
  var world = closing()
  world.set_filter("ann", "jobs", filter_of("job", ""))
  var edits = 1, jobs = 1, made_by_tick = List<(Int, Int)>()
  for deeds in habit + habit + habit + habit {
    for deed in deeds {
      match deed {
        :subscribe(cell) => world.set_filter("ann", "near", filter_of("shop", "cell={cell}"))
        :unsubscribe => world.set_filter("ann", "near", none)
        :write_log => {
          edits += 1
          world.edit_on_device("ann", id("log/{edits}"), :create([]))
        }
        :add_job => {
          jobs += 1
          _ = world.edit_on_server(id("job/{jobs}"), :create([]))
        }
      }
    }

    made_by_tick.push((edits, jobs))
    world.tick()
    if made_by_tick.get(made_by_tick.size - longest_wait) is some((edits_due, job_due)) {
      ann = world.cluster.links["ann"].device
      expect ann.acknowledged >= edits_due and ann.holds(id("job/{job_due}"))
    }
  }
}
