import ./samples { assignments, filter_of, id }

// Ann has settled with job/1, and has just closed it.
fn closing() -> Simulation {
  var world = Simulation()
  world.add_device("ann")
  _ = world.edit_on_server(id("job/1"), :create(assignments("status=open")))
  world.set_filter("ann", "open", filter_of("job", "status=open"))
  world.settle()
  world.edit_on_device("ann", id("job/1"), :update(assignments("status=done")))
  world
}

fn Simulation.ann_holds_job(self) -> Bool { @cluster.links["ann"].device.holds(id("job/1")) }

test "an edit takes a tick to leave, one to be handled and one to be acknowledged" {
  var world = closing()
  world.tick()
  expect world.cluster.server.handled("ann") == 0
  world.tick()
  expect world.cluster.server.handled("ann") == 1 and world.ann_holds_job()
  world.tick()
  expect not world.ann_holds_job()
}

test "a record with an unsent edit outlasts any fault" {
  var world = closing()
  world.faults =
    each(Faults { loss: 100 }, Faults { delay: 100 }, Faults { outage: 100 }, Faults { crash: 100 })
  for _ in 0..50 { world.tick() }
  expect world.ann_holds_job()
  world.settle()
  expect not world.ann_holds_job() and world.cluster.server.database.version == 2
}

test "settling leaves alone what was taken down on purpose" {
  var world = closing()
  world.set_connection("ann", :held_down)
  world.settle()
  expect world.ann_holds_job()
  expect world.sync("ann") fails :offline(_)

  world.set_connection("ann", :up)
  world.set_process(:server, :held_down)
  expect world.settle() fails :down(:server)
  world.set_process(:server, :up)
  world.settle()
  expect not world.ann_holds_job()
}
