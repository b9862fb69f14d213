// Finds whether a signal overlaps any of a group, without trying each of them.
import ./cells { Coordinate, Signal, max_coordinate }
import ./coverage { Reach, disks_overlap, overlap, reach }

const max_unsplit = 32

// A large group is split in two, again and again, and a search skips each part that's out of reach.
// So a strong cell, or one on another channel, only draws it into the parts that hold that cell.
pub type Group {
  pub readonly members: ProofOnly<List<Signal>>,
  bounds: Bounds,
  unsplit: List<Signal> = [],
  halves: List<Group> = [],
}
  claim every signal in @members { @bounds.encloses(signal) }
  claim every signal: Signal {
    @members.has(signal)
      == (@unsplit.has(signal) or any half in @halves { half.members.has(signal) })
  }

pub fn Group.new(take signals: List<Signal>) -> Group {
  claim result.members == signals

  bounds = Bounds.around(signals)
  if signals.size <= max_unsplit or bounds.is_one_site() {
    return Group { members: proof_only(signals), bounds, unsplit: signals }
  }

  // allow(may-not-terminate): each split halves one of three spans, so there are at most 60 levels.
  lower = Group(signals.filter(signal => bounds.has_in_lower_half(signal)))
  upper = Group(signals.filter(signal => not bounds.has_in_lower_half(signal)))
  Group { members: proof_only(signals), bounds, halves: [lower, upper] }
}

pub fn Group.overlaps(self, signal: Signal) -> Bool {
  claim result == any member in @members { disks_overlap(signal, member) }

  prove every member in @members {
    if disks_overlap(signal, member) { coverage.squares_overlap(signal, member) }
  } by {
    coverage.disk_is_in_square(signal, member)
  }

  if not @bounds.are_near(signal) { return false }
  @unsplit.any(member => overlap(signal, member)) or @halves.any(half => half.overlaps(signal))
}

// The ranges of some signals' positions and channels, and their longest reach.
data Bounds { x: Span, y: Span, channel: Span, reach: Reach }

fn Bounds.around(signals: [Signal]) -> Bounds {
  claim every signal in signals { result.encloses(signal) }

  var bounds = Bounds { x: Span {}, y: Span {}, channel: Span {}, reach: reach(0) }
  for signal in signals {
    bounds.x.include(signal.x)
    bounds.y.include(signal.y)
    bounds.channel.include(signal.channel)
    bounds.reach = max(bounds.reach, reach(signal.power))
  }

  bounds
}

spec fn Bounds.encloses(self, signal: Signal) -> Bool {
  @x.low <= signal.x <= @x.high
    and @y.low <= signal.y <= @y.high
    and @channel.low <= signal.channel <= @channel.high
    and reach(signal.power) <= @reach
}

fn Bounds.are_near(self, signal: Signal) -> Bool {
  limit = @reach + reach(signal.power)
  @channel.is_within(0, signal.channel)
    and @x.is_within(limit, signal.x)
    and @y.is_within(limit, signal.y)
}

fn Bounds.is_one_site(self) -> Bool {
  @channel.width() == 0 and @x.width() == 0 and @y.width() == 0
}

// Channels are split first, and then the longer side. Unless there's just one site, neither half is
// empty.
fn Bounds.has_in_lower_half(self, signal: Signal) -> Bool {
  if @channel.width() > 0 { return signal.channel <= @channel.middle() }
  if @x.width() > @y.width() { signal.x <= @x.middle() } else { signal.y <= @y.middle() }
}

// A range that includes its ends. It starts inside out, so that it holds nothing.
data Span { low: Coordinate = max_coordinate, high: Coordinate = -max_coordinate }

fn Span.include(edit self, value: Coordinate) {
  @low = min(@low, value)
  @high = max(@high, value)
}

fn Span.width(self) -> Int { @high - @low }

fn Span.middle(self) -> Int { @low + @width() / 2 }

fn Span.is_within(self, distance: Int, value: Coordinate) -> Bool {
  @low - value <= distance and value - @high <= distance
}
