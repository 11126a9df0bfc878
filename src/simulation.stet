// Drives a cluster one tick at a time, over a network whose faults are drawn from a seed. A
// command that can't be done fails with a Skip.
import random
import ./cluster { Cluster, Direction, keeps_edits_and_filters, leaves_others_alone }
import ./database { Database, Outcome, edits_by, only_protects }
import ./device { News, adds_one_edit, discards, retries, sets_one_filter, undoes }
import ./filters { Filter }
import ./records { Change, Id, Node }
import ./server { is_office_edit }
import ./skips { Skip }

// A message takes at least a tick, so this leaves time for a request and its reply.
const ticks_between_requests = 3

// An outage or a crash that comes by chance lasts up to this many ticks.
const longest_downtime = 8

pub type Percent = Int where 0 <= it <= 100

pub data Faults {
  loss: Percent = 0,    // for each message
  repeat: Percent = 0,  // for each message
  delay: Percent = 0,   // for each message, at each tick
  outage: Percent = 0,  // for each device, at each tick
  crash: Percent = 0,   // for each device and the server, at each tick
}

pub type Happening = went_offline | came_online | crashed | restarted | heard(News)
pub data Event { tick: Size, node: Node, happening: Happening }

// Whether a process is running, or a connection works.
pub type Uptime = up | down_until(tick: Size) | held_down

pub data Status { connection: Uptime = :up, process: Uptime = :up, next_request: Size = 0 }

pub fn Status.is_reachable(self) -> Bool { @connection is :up and @process is :up }

pub data Traffic { sent: Size = 0, repeated: Size = 0, lost: Size = 0, stale: Size = 0 }

pub type Simulation {
  pub faults: Faults = Faults {},
  pub readonly cluster: Cluster = Cluster(),
  pub readonly now: Size = 0,
  pub readonly server_process: Uptime = :up,
  pub readonly statuses: Map<Text, Status> = Map(),
  pub readonly traffic: Traffic = Traffic {},
  events: List<Event> = [],
  rng: random.Rng = random.new(0),
}
  claim reports_only_real_deletes(@events, @cluster.server.database)

  // Neither time nor any fault makes an edit, loses one or changes a filter. `process` is left
  // out because it lends an Uptime, which is no part of the cluster.
  claim every method except [
    add_device,
    edit_on_device,
    undo,
    retry,
    set_filter,
    unsubscribe,
    process,
  ] { keeps_edits_and_filters(old @cluster, @cluster) }

  claim every method except [edit_on_server, process] {
    edits_by(@cluster.server.database.history, :server)
      == edits_by(old @cluster.server.database.history, :server)
  }

pub spec fn reports_only_real_deletes(events: [Event], database: Database) -> Bool {
  every event in events {
    if event.happening is :heard(news) {
      every id, departure in news.departed {
        if departure is :deleted { database.deleted.has(id) }
      }
    }
  }
}

pub fn Simulation.new() -> Simulation { Simulation {} }

pub fn Simulation.set_seed(edit self, seed: Int) { @rng = random.new(seed) }

// Returns what has happened since the last call.
pub fn Simulation.take_events(edit self) -> List<Event> {
  claim reports_only_real_deletes(result, @cluster.server.database)

  replace(edit @events, [])
}

pub fn Simulation.add_device(edit self, name: Text) {
  claim leaves_others_alone(old @cluster, @cluster, name)
  claim @cluster.links[name].device.history.is_empty()
  claim @cluster.links[name].device.filters.is_empty()

  @cluster.add_device(name)
  @statuses[name] = Status {}
}

pub fn Simulation.edit_on_server(edit self, id: Id, change: Change) -> Outcome {
  claim succeeds == (old @server_process is :up)
  claim if succeeds {
    is_office_edit(old @cluster.server.database, @cluster.server.database, id, change, result)
  } else {
    identical(@cluster, old @cluster)
  }

  @check_running(:server)
  @cluster.edit_on_server(id, change)
}

pub fn Simulation.protect(edit self, kind: Text, fields: [Text]) {
  claim succeeds == (old @server_process is :up)
  claim if succeeds {
    only_protects(old @cluster.server.database, @cluster.server.database, kind, fields)
  } else {
    identical(@cluster, old @cluster)
  }

  @check_running(:server)
  @cluster.protect(kind, fields)
}

pub fn Simulation.edit_on_device(edit self, name: Text, id: Id, change: Change) {
  // A device that's running keeps editing, whatever has become of its connection or the server.
  claim succeeds
    == ((old @statuses)[name].process is :up
      and not (old @cluster.links)[name].device.is_deleting(id)
      and (old @cluster.links)[name].device.holds(id) != (change is :create(_)))
  claim if succeeds {
    leaves_others_alone(old @cluster, @cluster, name)
      and adds_one_edit((old @cluster.links)[name].device, @cluster.links[name].device, id, change)
  } else {
    keeps_edits_and_filters(old @cluster, @cluster)
  }

  @check_running(:device(name))
  @cluster.edit_on_device(name, id, change)
  @statuses[name].next_request = @now
}

pub fn Simulation.undo(edit self, name: Text) {
  claim succeeds
    == ((old @statuses)[name].process is :up
      and not (old @cluster.links)[name].device.undoable.is_empty())
  claim if succeeds {
    leaves_others_alone(old @cluster, @cluster, name)
      and undoes((old @cluster.links)[name].device, @cluster.links[name].device)
  } else {
    identical(@cluster, old @cluster)
  }

  // A user is told that there's nothing to undo just if no edit of theirs is unsent.
  claim (fails :nothing_to_undo)
    == ((old @statuses)[name].process is :up
      and (old @cluster.links)[name].device.outbox.is_empty())

  claim identical(@statuses, old @statuses)  // So the next request comes when it would have.

  @check_running(:device(name))
  if @cluster.links[name].device.outbox.is_empty() { fail Skip.nothing_to_undo }
  if @cluster.links[name].device.undoable.is_empty() { fail Skip.already_gone_out }
  news = @cluster.undo(name)
  @report(:device(name), :heard(news))
}

// A retry that's stopped fails too, though the edits that it has made by then stand.
pub fn Simulation.retry(edit self, name: Text, id: Id) {
  spec was = (old @cluster.links)[name].device
  claim if (old @statuses)[name].process is :up and was.conflicts.has(id) {
    leaves_others_alone(old @cluster, @cluster, name)
      and retries(was, @cluster.links[name].device, id, is_stopped: fails)
  } else {
    fails and identical(@cluster, old @cluster)
  }

  @check_can_decide(name, id)
  unsent = @cluster.links[name].device.outbox.size
  obstacle = @cluster.retry(name, id)
  if @cluster.links[name].device.outbox.size > unsent { @statuses[name].next_request = @now }
  if obstacle is some(why) { fail why }
}

pub fn Simulation.discard(edit self, name: Text, id: Id) {
  claim succeeds
    == ((old @statuses)[name].process is :up
      and (old @cluster.links)[name].device.conflicts.has(id))
  claim if succeeds {
    leaves_others_alone(old @cluster, @cluster, name)
      and discards((old @cluster.links)[name].device, @cluster.links[name].device, id)
  } else {
    identical(@cluster, old @cluster)
  }

  @check_can_decide(name, id)
  @cluster.discard(name, id)
}

fn Simulation.check_can_decide(self, name: Text, id: Id) {
  @check_running(:device(name))
  if not @cluster.links[name].device.conflicts.has(id) { fail Skip.no_conflict(id) }
}

pub fn Simulation.set_filter(edit self, name: Text, filter_name: Str, filter: Filter?) {
  claim succeeds == ((old @statuses)[name].process is :up)
  claim if succeeds {
    leaves_others_alone(old @cluster, @cluster, name)
      and sets_one_filter(
        (old @cluster.links)[name].device,
        @cluster.links[name].device,
        filter_name,
        filter,
      )
  } else {
    identical(@cluster, old @cluster)
  }

  @check_running(:device(name))
  @cluster.set_filter(name, filter_name, filter)
  @statuses[name].next_request = @now
}

// Removes a filter. If there's none of that name, that's the reason given, even if the device is
// down.
pub fn Simulation.unsubscribe(edit self, name: Text, filter_name: Str) {
  spec was = (old @cluster.links)[name].device
  claim succeeds == (was.filters.has(filter_name) and (old @statuses)[name].process is :up)
  claim if succeeds {
    leaves_others_alone(old @cluster, @cluster, name)
      and sets_one_filter(was, @cluster.links[name].device, filter_name, none)
  } else {
    identical(@cluster, old @cluster)
  }

  if not @cluster.links[name].device.filters.has(filter_name) { fail Skip.no_filter(filter_name) }
  @set_filter(name, filter_name, none)
}

fn Simulation.check_running(self, node: Node) {
  if @process(node) is not :up { fail Skip.down(node) }
}

fn Simulation.process(self, node: Node) -> edit Uptime {
  match node {
    :server => @server_process
    :device(name) => @statuses[name].process
  }
}

pub fn Simulation.set_connection(edit self, name: Text, uptime: Uptime) {
  was_up = replace(edit @statuses[name].connection, uptime) is :up
  if was_up == (uptime is :up) { return }
  @report(:device(name), if was_up { :went_offline } else { :came_online })
}

// Crashes a node, or restarts it. The server saves each transaction before it replies, so it has
// nothing to lose between requests.
pub fn Simulation.set_process(edit self, node: Node, uptime: Uptime) {
  was_up = replace(edit @process(node), uptime) is :up
  if was_up == (uptime is :up) { return }
  @report(node, if was_up { :crashed } else { :restarted })

  if was_up and node is :device(name) {
    @cluster.crash(name)
    @statuses[name].next_request = 0
  }
}

// Has one device exchange a request and a reply at once, free of faults.
pub fn Simulation.sync(edit self, name: Text) {
  @check_running(:server)
  @check_running(:device(name))
  if @statuses[name].connection is not :up { fail Skip.offline(name) }

  news = @cluster.sync(name)
  @traffic.sent += 2
  @report(:device(name), :heard(news))
}

// Ends the downtime that came by chance, and ticks without faults until every device that can reach
// the server has settled.
pub fn Simulation.settle(edit self) {
  claim if succeeds {
    every name, status in @statuses {
      if status.is_reachable() { @cluster.links.has(name) and @cluster.is_settled(name) }
    }
  }

  if @server_process is :held_down { fail Skip.down(:server) }
  @recover(by_tick: @now + longest_downtime)

  loop {
    @step(Faults {})
    @save_devices()
    if @statuses.all((name, status) => not status.is_reachable() or @cluster.is_settled(name)) {
      return
    }
  }
}

pub fn Simulation.tick(edit self) { @step(@faults) }

// The deliveries come before the sends, so that a message never arrives in the tick that sent it.
fn Simulation.step(edit self, faults: Faults) {
  @now += 1
  @recover(by_tick: @now)
  @save_devices()

  names = @statuses.keys()
  for name in names { @deliver_replies(name, faults) }

  is_crashing = @server_process is :up and @happens(faults.crash)
  for name in names { @deliver_requests(name, faults, is_crashing) }
  if is_crashing { @set_process(:server, @downtime()) }

  for name in names {
    @poll(name, faults)
    @strike(name, faults)
  }
}

fn Simulation.recover(edit self, by_tick: Int) {
  if @server_process is :down_until(tick) and tick <= by_tick { @set_process(:server, :up) }
  for name, status in copy @statuses {
    if status.process is :down_until(tick) and tick <= by_tick { @set_process(:device(name), :up) }
    if status.connection is :down_until(tick) and tick <= by_tick { @set_connection(name, :up) }
  }
}

pub fn Simulation.save_device(edit self, name: Text) { @cluster.save(name) }

fn Simulation.save_devices(edit self) {
  for name in @statuses.keys() { @cluster.save(name) }
}

// Each message is delayed on its own, which is how they come to overtake each other.
fn Simulation.deliver_replies(edit self, name: Text, faults: Faults) {
  for at in reverse 0..@cluster.in_flight(name, :to_device) {
    if @happens(faults.delay) { continue }
    if not @statuses[name].is_reachable() {
      @lose(name, :to_device, at)
    } else if @cluster.deliver_reply(name, at) is some(news) {
      @report(:device(name), :heard(news))
    } else {
      @traffic.stale += 1
    }
  }
}

// A server that's crashing gets as far as saving some of the requests, and replies to none.
fn Simulation.deliver_requests(edit self, name: Text, faults: Faults, is_crashing: Bool) {
  for at in reverse 0..@cluster.in_flight(name, :to_server) {
    if @happens(faults.delay) { continue }
    is_through = @statuses[name].connection is :up and @server_process is :up
    if not is_through or (is_crashing and @happens(50)) {
      @lose(name, :to_server, at)
      continue
    }

    @cluster.deliver_request(name, at)
    @transmit(name, :to_device, faults, is_cut_off: is_crashing)
  }
}

// A device asks again and again, so a request is its own retry.
fn Simulation.poll(edit self, name: Text, faults: Faults) {
  edit status = @statuses[name]
  if status.process is not :up or @now < status.next_request { return }
  status.next_request = @now + ticks_between_requests
  if status.connection is not :up { return }

  @cluster.send_request(name)
  @transmit(name, :to_server, faults, is_cut_off: false)
}

// Decides what becomes of the message that was just sent.
fn Simulation.transmit(
  edit self,
  name: Text,
  direction: Direction,
  faults: Faults,
  is_cut_off: Bool,
) {
  newest = @cluster.in_flight(name, direction) - 1
  @traffic.sent += 1
  if is_cut_off or @happens(faults.loss) {
    @lose(name, direction, newest)
  } else if @happens(faults.repeat) {
    @cluster.repeat(name, direction, newest)
    @traffic.repeated += 1
  }
}

fn Simulation.lose(edit self, name: Text, direction: Direction, at: Size) {
  @cluster.lose(name, direction, at)
  @traffic.lost += 1
}

fn Simulation.strike(edit self, name: Text, faults: Faults) {
  if @statuses[name].connection is :up and @happens(faults.outage) {
    @set_connection(name, @downtime())
  }

  if @statuses[name].process is :up and @happens(faults.crash) {
    @set_process(:device(name), @downtime())
  }
}

fn Simulation.happens(edit self, chance: Percent) -> Bool {
  chance > 0 and @rng.below(100) < chance
}

fn Simulation.downtime(edit self) -> Uptime {
  :down_until(@now + @rng.between(1, longest_downtime))
}

fn Simulation.report(edit self, node: Node, take happening: Happening) {
  proved require reports_only_real_deletes(
    [Event { tick: @now, node, happening }],
    @cluster.server.database,
  )

  @events.push(Event { tick: @now, node, happening })
}
