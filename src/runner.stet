// Carries out a script's commands on a simulation, and puts what happens into words.
import ./device { News }
import ./listing
import ./records { Change, Id, Node }
import ./script { Command, Line }
import ./simulation { Event, Simulation }
import ./skips { Skip }
import ./syntax { node_name, refusal_text }

// With `is_quiet`, it leaves out the events, and prints only listings and skipped commands.
pub fn run<E>(lines: [Line], is_quiet: Bool, print: fn(Str) fails E) {
  var world = Simulation()
  for line in lines {
    // Ticks are taken one at a time, so that a long wait is told as it goes.
    repeats = if line.command is :tick(count) { count } else { 1 }
    for _ in 0..repeats {
      answer = perform(edit world, line)
      events = world.take_events()
      if not is_quiet {
        for text in events.flat_map(event_lines) { print(text) }
      }

      for text in answer { print(text) }
    }
  }
}

// Returns the command's own output. Whether a command can be done may depend on the faults, so one
// that can't is reported, and the script goes on.
pub fn perform(edit world: Simulation, line: Line) -> List<Text> {
  attempt(edit world, line.command) catch why {
    ["[{world.now}] line {line.number} skipped: {why.message()}"]
  }
}

fn attempt(edit world: Simulation, command: Command) -> List<Text> {
  match command {
    :seed(seed) => world.set_seed(seed)
    :faults(faults) => world.faults = faults
    :add_devices(names) => for name in names { world.add_device(name) }
    :change(:server, id, change) => if world.edit_on_server(id, change) is :refused(reason) {
      fail Skip.refused(reason)
    }
    :change(:device(name), id, change) => world.edit_on_device(name, id, change)
    :protect(kind, fields) => world.protect(kind, fields)
    :undo(device) => world.undo(device)
    :retry(device, id) => world.retry(device, id)
    :discard(device, id) => world.discard(device, id)
    :subscribe(device, name, filter) => world.set_filter(device, name, filter)
    :unsubscribe(device, name) => world.unsubscribe(device, name)
    :go_offline(device) => world.set_connection(device, :held_down)
    :go_online(device) => world.set_connection(device, :up)
    :sync(device) => world.sync(device)
    :crash(node) => world.set_process(node, :held_down)
    :restart(node) => world.set_process(node, :up)
    :tick(_) => world.tick()
    :settle => world.settle()
    :show([]) => return world.statuses.keys().flat_map(name => show(edit world, :device(name)))
    :show(nodes) => return nodes.flat_map(node => show(edit world, node))
    :traffic => {
      seen = world.traffic
      return [
        "[{world.now}] messages: {seen.sent} sent, {seen.repeated} repeated, {seen.lost} lost, {seen.stale} ignored as stale",
      ]
    }
  }

  []
}

fn show(edit world: Simulation, node: Node) -> List<Text> {
  // A listing has only what the device has saved, so no crash can undo it.
  claim if node is :device(name) { world.cluster.links[name].on_disk is none }

  if node is :device(name) { world.save_device(name) }
  listing.of_node(world, node)
}

fn event_lines(event: Event) -> List<Text> {
  phrases: List<Text> = match event.happening {
    :went_offline => ["went offline"]
    :came_online => ["came online"]
    :crashed => ["crashed"]
    :restarted => ["restarted"]
    :heard(news) => news_phrases(news)
  }

  phrases.map(phrase => "[{event.tick}] {node_name(event.node)}: {phrase}")
}

pub fn news_phrases(news: News) -> List<Text> {
  refused = news.refused.map(
    ((made, reason)) => "{syntax.verb(made.change)} {made.id} was refused: {refusal_text(reason)}"
  )
  departed = news.departed.keys().sorted().map(id => match news.departed[id] {
    :evicted => "{id} left the slice"
    :deleted => "{id} was deleted"
    :never_created => "{id} was never created"
  })

  refused
    + news.arrived.sorted().map(id => "{id} arrived")
    + news.updated.sorted().map(id => "{id} changed")
    + departed
}
