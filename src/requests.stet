// Parses a line into a request. README.md lists the commands.
import ./cells { Cell, Channel, Coordinate, Identity, Name, Power, Signal }
import ./refusal { Refusal }

pub type Request = show(Name) | command(Command)

// The requests that change the stored data.
pub type Command = add(name: Name, cell: Cell)

const verbs: List<Text> = ["ADD", "SHOW"]

pub fn parse(line: [u8]) -> Request {
  text = line.utf8() else fail Refusal.unknown
  match text.words().list() {
    ["SHOW", name] => :show(parse_name(name))
    ["ADD", name, x, y, power, channel, identity] => :command(:add(parse_name(name), Cell {
      signal: parse_signal(x, y, power, channel),
      identity: parse_identity(identity),
    }))
    [verb, ..] if verbs.has(verb) => fail Refusal.arguments
    else => fail Refusal.unknown
  }
}

fn parse_signal(x: Str, y: Str, power: Str, channel: Str) -> Signal {
  Signal {
    x: parse_coordinate(x),
    y: parse_coordinate(y),
    power: parse_power(power),
    channel: parse_channel(channel),
  }
}

fn parse_name(word: Str) -> Name { Name.of(word) else fail Refusal.bad("name") }

fn parse_coordinate(word: Str) -> Coordinate {
  Coordinate.of(parse_number(word, "position")) else fail Refusal.bad("position")
}

fn parse_power(word: Str) -> Power {
  Power.of(parse_number(word, "power")) else fail Refusal.bad("power")
}

fn parse_channel(word: Str) -> Channel {
  Channel.of(parse_number(word, "channel")) else fail Refusal.bad("channel")
}

fn parse_identity(word: Str) -> Identity {
  Identity.of(parse_number(word, "identity")) else fail Refusal.bad("identity")
}

fn parse_number(word: Str, argument: Str) -> Int { word.to_int() else fail Refusal.bad(argument) }
