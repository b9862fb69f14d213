// A cell's settings. Each number's range is part of its type, so it's checked once, where it's read
// from a request or from the disk.

pub const identity_count = 504  // As in LTE.
pub const max_coordinate = 1_000_000

pub type Identity = Int where 0 <= it < identity_count
pub type Coordinate = Int where -max_coordinate <= it <= max_coordinate  // In meters.
pub type Power = Int where 0 <= it <= 60                                 // In dBm.
pub type Channel = Int where 0 <= it <= 262_143                          // LTE's channel numbers.

// A name is one word of the protocol, so it can't pass for anything else in a line.
pub type Name = Text where is_name(it)

fn is_name(text: Str) -> Bool {
  1 <= text.size <= 32
    and text.bytes.all(c => c is 'a'..='z' | 'A'..='Z' | '0'..='9' | '-' | '_' | '.')
}

// Where a cell's signal is: all that decides which cells it overlaps.
pub data Signal { x: Coordinate, y: Coordinate, power: Power, channel: Channel }

pub data Cell { signal: Signal, identity: Identity }

pub type NamedCell = (Name, Cell)

// A change to one cell. `before` is none if the cell is new, and `after` if it's removed.
pub data Update { name: Name, before: Cell?, after: Cell? }
