// Reads a script, which has one command on each line. README.md lists them.
import ./filters { Filter }
import ./records { Change, Id, Node }
import ./simulation { Faults, Percent }
import ./syntax { Mistake, expected, parse_assignment, parse_condition, parse_id, parse_name }

pub type Command =
  | seed(Int)
  | faults(Faults)
  | add_devices(List<Text>)
  | change(Node, Id, Change)
  | protect(kind: Text, fields: List<Text>)  // An empty list stands for every field.
  | undo(device: Text)
  | retry(device: Text, id: Id)
  | discard(device: Text, id: Id)
  | subscribe(device: Text, name: Text, filter: Filter)
  | unsubscribe(device: Text, name: Text)
  | go_offline(device: Text)
  | go_online(device: Text)
  | sync(device: Text)
  | crash(Node)
  | restart(Node)
  | tick(count: Size)
  | settle
  | show(List<Node>)  // An empty list stands for every device.
  | traffic

pub data Line { number: Size, command: Command }
pub data BadLine { number: Size, message: Text }

// A line begins with one of these or with a device's name, so no device can be called by one.
const reserved: List<Text> = [
  "seed", "faults", "device", "server", "tick", "settle", "show", "traffic",
]

// Reads the whole script, so that a mistake is found before anything runs.
pub fn parse(text: Str) -> List<Line> {
  var lines = List<Line>(), devices = Set<Text>()
  for index, line in text.trim_prefix("\u{feff}").lines() {
    command = parse_line(line, edit devices) catch e {
      fail BadLine { number: index + 1, message: e.message }
    }

    if command is some(found) { lines.push(Line { number: index + 1, command: found }) }
  }

  lines
}

// Returns none for a blank line or a comment. `devices` has the names that are declared so far.
pub fn parse_line(line: Str, edit devices: Set<Text>) -> Command? {
  words = syntax.words(line)
  first = try words.first()
  rest = words[1..]
  command: Command = match words {
    ["seed", word] => :seed(word.to_int() else fail expected("a whole number", word))
    ["faults", ..] => :faults(parse_faults(rest))
    ["device", _, ..] => :add_devices(rest.map(word => declare(word, edit devices)))
    ["tick"] => :tick(1)
    ["tick", word] => :tick(parse_count(word))
    ["settle"] => :settle
    ["show", ..] => :show(rest.map(word => parse_node(word, devices)))
    ["traffic"] => :traffic
    _ if first == "server" or devices.has(first) => parse_action(parse_node(first, devices), rest)
    _ if reserved.has(first) => fail Mistake { message: "wrong number of words for '{first}'" }
    else => fail expected("a command or a declared device", first)
  }

  command
}

fn parse_action(node: Node, words: [Text]) -> Command {
  match (node, words) {
    (_, ["create", id, ..]) =>
      :change(node, parse_id(id), :create(words[2..].map(parse_assignment)))
    (_, ["set", id, _, ..]) =>
      :change(node, parse_id(id), :update(words[2..].map(parse_assignment)))
    (_, ["delete", id]) => :change(node, parse_id(id), :delete)
    (_, ["crash"]) => :crash(node)
    (_, ["restart"]) => :restart(node)
    (:server, ["protect", kind, ..]) => :protect(parse_name(kind), words[2..].map(parse_name))
    (:server, _) => fail expected(
      "create ID ..., set ID FIELD=VALUE ..., delete ID, protect KIND ..., crash or restart",
      words.join(" "),
    )
    (:device(device), ["undo"]) => :undo(device)
    (:device(device), ["retry", id]) => :retry(device, parse_id(id))
    (:device(device), ["discard", id]) => :discard(device, parse_id(id))
    (:device(device), ["subscribe", name, kind, ..]) => {
      filter = Filter { kind: parse_name(kind), conditions: words[3..].map(parse_condition) }
      :subscribe(device, parse_name(name), filter)
    }
    (:device(device), ["unsubscribe", name]) => :unsubscribe(device, parse_name(name))
    (:device(device), ["offline"]) => :go_offline(device)
    (:device(device), ["online"]) => :go_online(device)
    (:device(device), ["sync"]) => :sync(device)
    else => fail expected(device_actions, words.join(" "))
  }
}

const device_actions: Text =
  "create ID ..., set ID FIELD=VALUE ..., delete ID, undo, retry ID, discard ID, "
    + "subscribe NAME KIND ..., unsubscribe NAME, offline, online, sync, crash or restart"

fn declare(word: Str, edit devices: Set<Text>) -> Text {
  name = parse_name(word)
  if reserved.has(name) or not devices.add(name) {
    fail Mistake { message: "the name '{name}' is taken" }
  }

  name
}

fn parse_node(word: Str, devices: Set<Text>) -> Node {
  if word == "server" { return :server }
  if not devices.has(word) { fail expected("server or a declared device", word) }
  :device(word)
}

fn parse_count(word: Str) -> Size {
  if word.to_int() is some(number) and Size.of(number) is some(count) { return count }
  fail expected("a number of ticks", word)
}

fn parse_faults(words: [Text]) -> Faults {
  var faults = Faults {}
  for word in words {
    (name, some(digits)) = word.cut('=') else fail expected("FAULT=PERCENT", word)
    number = digits.to_int() else fail expected("a percentage from 0 to 100", digits)
    chance = Percent.of(number) else fail expected("a percentage from 0 to 100", digits)
    match name {
      "loss" => faults.loss = chance
      "repeat" => faults.repeat = chance
      "delay" => faults.delay = chance
      "outage" => faults.outage = chance
      "crash" => faults.crash = chance
      else => fail expected("loss, repeat, delay, outage or crash", name)
    }
  }

  faults
}
