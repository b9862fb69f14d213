// An engineer's area, and the cells that affect it.
import ./cells { Cell, Coordinate, NamedCell, Signal }
import ./coverage { disks_overlap }
import ./groups { Group }

// A rectangle that includes its edges.
pub data Area { west: Coordinate, south: Coordinate, east: Coordinate, north: Coordinate }
  where west <= east and south <= north

pub fn Area.contains(self, signal: Signal) -> Bool {
  // The claims about mirrors rest on this function too, so it has one of its own.
  claim result != (signal.x < @west or signal.x > @east or signal.y < @south or signal.y > @north)

  @west <= signal.x <= @east and @south <= signal.y <= @north
}

// Whether a cell is at most two hops from one in the area. A cell overlaps itself, so this is also
// true of the area's own cells and of their neighbors.
pub spec fn Area.is_affected_by(self, all: [NamedCell], cell: Cell) -> Bool {
  any (_, own) in all, (_, hub) in all {
    @contains(own.signal)
      and disks_overlap(hub.signal, own.signal)
      and disks_overlap(cell.signal, hub.signal)
  }
}

// Whether a cell with this signal would be a neighbor of one in the area.
pub spec fn Area.is_reached_by(self, all: [NamedCell], signal: Signal) -> Bool {
  any (_, own) in all { @contains(own.signal) and disks_overlap(signal, own.signal) }
}

// An area and a network's cells, with those in the area grouped so that they're quick to search.
pub type Survey { pub readonly area: Area, pub readonly all: List<NamedCell>, inside: Group }
  claim every (_, own) in @all {
    not @area.contains(own.signal) or @inside.members.has(own.signal)
  }
  claim every signal in @inside.members {
    @area.contains(signal) and any (_, own) in @all { own.signal == signal }
  }

pub fn Survey.new(area: Area, take all: List<NamedCell>) -> Survey {
  claim result.area == area and result.all == all

  inside = Group(all.map(((_, cell)) => cell.signal).filter(signal => area.contains(signal)))
  Survey { area, all, inside }
}

pub fn Survey.is_reached_by(self, signal: Signal) -> Bool {
  claim result == @area.is_reached_by(@all, signal)

  @inside.overlaps(signal)
}

// Returns the cells in the area, and the outside cells within two hops of one. Those are all the
// cells whose identities limit which ones the area's cells can have.
pub fn Survey.affecting(self) -> List<NamedCell> {
  claim every named in @all {
    if @area.is_affected_by(@all, named.1) { result.has(named) }
  }

  claim every named in result { @all.has(named) and @area.is_affected_by(@all, named.1) }

  proof coverage.overlap_is_mutual()
  signals = @all.map(((_, cell)) => cell.signal)
  first_hop = Group(signals.filter(it => not @area.contains(it) and @inside.overlaps(it)))

  // A cell overlaps itself, so the second test takes in the first hop too.
  @all.filter(((_, cell)) => @area.contains(cell.signal) or first_hop.overlaps(cell.signal))
}
