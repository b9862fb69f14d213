// An engineer's area, and the cells that affect it.
import ./cells { Cell, Coordinate, NamedCell, Signal }
import ./coverage { disks_overlap }
import ./groups { Group }

// A rectangle that includes its edges.
pub data Area { west: Coordinate, south: Coordinate, east: Coordinate, north: Coordinate }
  where west <= east and south <= north

pub fn Area.contains(self, signal: Signal) -> Bool {
  // The claims about mirrors rest on this function too, so it has one of its own.
  claim result != (signal.x < @west or signal.x > @east or signal.y < @south or signal.y > @north)

  @west <= signal.x <= @east and @south <= signal.y <= @north
}

// Whether a cell is at most two hops from one in the area. A cell overlaps itself, so this is also
// true of the area's own cells and of their neighbors.
pub spec fn Area.is_affected_by(self, all: [NamedCell], cell: Cell) -> Bool {
  any (_, own) in all, (_, hub) in all {
    @contains(own.signal)
      and disks_overlap(hub.signal, own.signal)
      and disks_overlap(cell.signal, hub.signal)
  }
}

// Returns the cells in the area, and the outside cells within two hops of one. Those are all the
// cells whose identities limit which ones the area's cells can have.
pub fn Area.affecting(self, all: [NamedCell]) -> List<NamedCell> {
  claim every named in all {
    if @is_affected_by(all, named.1) { result.has(named) }
  }

  claim every named in result { all.has(named) and @is_affected_by(all, named.1) }

  proof coverage.overlap_is_mutual()
  signals = all.map(((_, cell)) => cell.signal)
  inside = Group(signals.filter(signal => @contains(signal)))
  first_hop = Group(signals.filter(signal => not @contains(signal) and inside.overlaps(signal)))

  // A cell overlaps itself, so the second test takes in the first hop too.
  all.filter(((_, cell)) => @contains(cell.signal) or first_hop.overlaps(cell.signal))
}
