// Parses a line into a request. README.md lists the commands.
import ./areas { Area }
import ./cells { Channel, Coordinate, Identity, Name, Power, Signal }
import ./proposals { ProposalId }
import ./refusal { Refusal }

pub type Request = show(Name) | watch(Area) | unwatch | command(Command) | begin | commit | cancel

// The requests that change the stored data.
pub type Command =
  | make(Edit)
  | rename(name: Name, new_name: Name)
  | freeze(name: Name, test_name: Name)
  | thaw(name: Name)
  | accept(ProposalId)
  | reject(ProposalId)
  | commit(List<Edit>)  // This isn't parsed from one line, but collected by a batch.

// An edit of one cell, by itself or in a batch. With no change, it removes the cell.
pub data Edit { name: Name, change: Change? }

// What an engineer asks to have done to one cell.
pub type Change =
  | add(signal: Signal, identity: Identity?)  // With none, the server picks a free identity.
  | move(x: Coordinate, y: Coordinate)
  | set_power(Power)
  | set_channel(Channel)
  | set_identity(Identity)

// A repair has to leave a given identity alone.
pub fn Change.gives_identity(self) -> Bool { self is :add(_, _) | :set_identity(_) }

const verbs: List<Text> = [
  "SHOW", "WATCH", "UNWATCH", "ADD", "MOVE", "POWER", "TUNE", "NUMBER", "REMOVE", "RENAME",
  "FREEZE", "THAW", "ACCEPT", "REJECT", "BEGIN", "COMMIT", "CANCEL",
]

pub fn parse(line: [u8]) -> Request {
  text = line.utf8() else fail Refusal.unknown
  match text.words().list() {
    ["SHOW", name] => :show(parse_name(name))
    ["WATCH", x1, y1, x2, y2] => :watch(parse_area(x1, y1, x2, y2))
    ["UNWATCH"] => :unwatch
    ["ADD", name, x, y, power, channel] =>
      edit_of(name, :add(parse_signal(x, y, power, channel), none))
    ["ADD", name, x, y, power, channel, identity] =>
      edit_of(name, :add(parse_signal(x, y, power, channel), parse_identity(identity)))
    ["MOVE", name, x, y] => edit_of(name, :move(parse_coordinate(x), parse_coordinate(y)))
    ["POWER", name, power] => edit_of(name, :set_power(parse_power(power)))
    ["TUNE", name, channel] => edit_of(name, :set_channel(parse_channel(channel)))
    ["NUMBER", name, identity] => edit_of(name, :set_identity(parse_identity(identity)))
    ["REMOVE", name] => edit_of(name, none)
    ["RENAME", name, new_name] => :command(:rename(parse_name(name), parse_name(new_name)))
    ["FREEZE", name, test_name] => :command(:freeze(parse_name(name), parse_name(test_name)))
    ["THAW", name] => :command(:thaw(parse_name(name)))
    ["ACCEPT", id] => :command(:accept(parse_number(id, "proposal")))
    ["REJECT", id] => :command(:reject(parse_number(id, "proposal")))
    ["BEGIN"] => :begin
    ["COMMIT"] => :commit
    ["CANCEL"] => :cancel
    [verb, ..] if verbs.has(verb) => fail Refusal.arguments
    else => fail Refusal.unknown
  }
}

// What a line is meant to do. Its first word tells that, even if its arguments are wrong.
pub type Intent = look | begin | other

pub fn intent_of(line: [u8]) -> Intent {
  match line.utf8()?.words().first() {
    some("SHOW" | "WATCH" | "UNWATCH") => :look
    some("BEGIN") => :begin
    else => :other
  }
}

fn edit_of(name: Str, change: Change?) -> Request {
  :command(:make(Edit { name: parse_name(name), change }))
}

fn parse_area(x1: Str, y1: Str, x2: Str, y2: Str) -> Area {
  (west, south) = (parse_coordinate(x1), parse_coordinate(y1))
  (east, north) = (parse_coordinate(x2), parse_coordinate(y2))
  if west > east or south > north { fail Refusal.bad("area") }
  Area { west, south, east, north }
}

fn parse_signal(x: Str, y: Str, power: Str, channel: Str) -> Signal {
  Signal {
    x: parse_coordinate(x),
    y: parse_coordinate(y),
    power: parse_power(power),
    channel: parse_channel(channel),
  }
}

fn parse_name(word: Str) -> Name { Name.of(word) else fail Refusal.bad("name") }

fn parse_coordinate(word: Str) -> Coordinate {
  Coordinate.of(parse_number(word, "position")) else fail Refusal.bad("position")
}

fn parse_power(word: Str) -> Power {
  Power.of(parse_number(word, "power")) else fail Refusal.bad("power")
}

fn parse_channel(word: Str) -> Channel {
  Channel.of(parse_number(word, "channel")) else fail Refusal.bad("channel")
}

fn parse_identity(word: Str) -> Identity {
  Identity.of(parse_number(word, "identity")) else fail Refusal.bad("identity")
}

fn parse_number(word: Str, argument: Str) -> Int { word.to_int() else fail Refusal.bad(argument) }
