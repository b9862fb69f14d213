// An engineer's area, and the cells that affect it.
import ./cells { Cell, Coordinate, NamedCell, Signal }
import ./coverage { disks_overlap, overlap, reach }

// A rectangle that includes its edges.
pub data Area { west: Coordinate, south: Coordinate, east: Coordinate, north: Coordinate }
  where west <= east and south <= north

pub fn Area.contains(self, signal: Signal) -> Bool {
  // The claims about mirrors rest on this function too, so it has one of its own.
  claim result != (signal.x < @west or signal.x > @east or signal.y < @south or signal.y > @north)

  @west <= signal.x <= @east and @south <= signal.y <= @north
}

// Whether a cell is at most two hops from one in the area. A cell overlaps itself, so this is also
// true of the area's own cells and of their neighbors.
pub spec fn Area.is_affected_by(self, all: [NamedCell], cell: Cell) -> Bool {
  any (_, own) in all, (_, hub) in all {
    @contains(own.signal)
      and disks_overlap(hub.signal, own.signal)
      and disks_overlap(cell.signal, hub.signal)
  }
}

// Returns the cells in the area, and the outside cells within two hops of one. Those are all the
// cells whose identities limit which ones the area's cells can have.
pub fn Area.affecting(self, all: [NamedCell]) -> List<NamedCell> {
  claim every named in all {
    if @is_affected_by(all, named.1) { result.has(named) }
  }

  claim every named in result { all.has(named) and @is_affected_by(all, named.1) }

  proof coverage.overlap_is_mutual()
  inside = Group(all.filter(((_, cell)) => @contains(cell.signal)))
  first_hop = Group(all.filter(((_, cell)) => {
    not @contains(cell.signal) and inside.overlaps(cell.signal)
  }))

  // A cell overlaps itself, so the second test takes in the first hop too.
  all.filter(((_, cell)) => @contains(cell.signal) or first_hop.overlaps(cell.signal))
}

// Some cells, and a rectangle around their coverage. Most of a network is far from any one area,
// and the rectangle rules those cells out without a scan.
type Group { cells: List<NamedCell>, bounds: Bounds }
  claim every (_, cell) in @cells { @bounds.encloses(cell.signal) }

data Bounds { west: Int, south: Int, east: Int, north: Int }

spec fn Bounds.encloses(self, signal: Signal) -> Bool {
  radius = reach(signal.power)
  @west + radius <= signal.x <= @east - radius and @south + radius <= signal.y <= @north - radius
}

fn Group.new(take cells: List<NamedCell>) -> Group {
  claim identical(result.cells, cells)

  // The rectangle starts inside out, so with no cells nothing reaches it.
  var west = Int.max_value(), south = Int.max_value()
  var east = Int.min_value(), north = Int.min_value()
  for (_, cell) in cells {
    signal = cell.signal
    radius = reach(signal.power)
    west = min(west, signal.x - radius)
    south = min(south, signal.y - radius)
    east = max(east, signal.x + radius)
    north = max(north, signal.y + radius)
  }

  Group { cells, bounds: Bounds { west, south, east, north } }
}

fn Group.overlaps(self, signal: Signal) -> Bool {
  claim result == any (_, cell) in @cells { disks_overlap(signal, cell.signal) }

  prove every (_, cell) in @cells {
    if disks_overlap(signal, cell.signal) { coverage.squares_overlap(signal, cell.signal) }
  } by {
    coverage.disk_is_in_square(signal, cell.signal)
  }

  radius = reach(signal.power)
  is_near = @bounds.west < signal.x + radius
    and signal.x - radius < @bounds.east
    and @bounds.south < signal.y + radius
    and signal.y - radius < @bounds.north
  is_near and @cells.any(((_, cell)) => overlap(signal, cell.signal))
}
