// An engineer's area, and the cells that affect it.
import ./cells { Coordinate, NamedCell, Signal }
import ./coverage { overlap, reach }

// A rectangle that includes its edges.
pub data Area { west: Coordinate, south: Coordinate, east: Coordinate, north: Coordinate }
  where west <= east and south <= north

pub fn Area.contains(self, signal: Signal) -> Bool {
  @west <= signal.x <= @east and @south <= signal.y <= @north
}

// Returns the cells in the area, and the outside cells within two hops of one. Those are all the
// cells whose identities limit which ones the area's cells can have.
pub fn Area.affecting(self, all: [NamedCell]) -> List<NamedCell> {
  inside = all.filter(((_, cell)) => @contains(cell.signal))
  near_inside = bounds_of(inside)
  first_hop = all.filter(((_, cell)) => {
    not @contains(cell.signal) and overlaps_any(cell.signal, inside, near_inside)
  })

  // A cell overlaps itself, so the second test takes in the first hop too.
  near_first_hop = bounds_of(first_hop)
  all.filter(((_, cell)) => {
    @contains(cell.signal) or overlaps_any(cell.signal, first_hop, near_first_hop)
  })
}

// A rectangle around the coverage of some cells.
data Bounds { west: Int, south: Int, east: Int, north: Int }

// With no cells, it's inside out, and nothing reaches it.
fn bounds_of(group: [NamedCell]) -> Bounds {
  var west = Int.max_value(), south = Int.max_value()
  var east = Int.min_value(), north = Int.min_value()
  for (_, cell) in group {
    signal = cell.signal
    radius = reach(signal.power)
    west = min(west, signal.x - radius)
    south = min(south, signal.y - radius)
    east = max(east, signal.x + radius)
    north = max(north, signal.y + radius)
  }

  Bounds { west, south, east, north }
}

// Most of a network is far from any one area, and the bounds rule those cells out without a scan.
fn overlaps_any(signal: Signal, group: [NamedCell], bounds: Bounds) -> Bool {
  radius = reach(signal.power)
  is_near = signal.x + radius > bounds.west
    and signal.x - radius < bounds.east
    and signal.y + radius > bounds.south
    and signal.y - radius < bounds.north
  is_near and group.any(((_, cell)) => overlap(signal, cell.signal))
}
