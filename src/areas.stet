// An engineer's area, and the cells that affect it.
import ./cells { Cell, Coordinate, NamedCell, Signal }
import ./coverage { disks_overlap }
import ./groups { Group }

// A rectangle that includes its edges.
pub data Area { west: Coordinate, south: Coordinate, east: Coordinate, north: Coordinate }
  where west <= east and south <= north

pub fn Area.contains(self, signal: Signal) -> Bool {
  // The claims about mirrors rest on this function too, so it has one of its own.
  claim result != (signal.x < @west or signal.x > @east or signal.y < @south or signal.y > @north)

  @west <= signal.x <= @east and @south <= signal.y <= @north
}

// Whether a cell is at most two hops from one in the area. A cell overlaps itself, so this is also
// true of the area's own cells and of their neighbors.
pub spec fn Area.is_affected_by(self, all: [NamedCell], cell: Cell) -> Bool {
  any (_, own) in all, (_, hub) in all {
    @contains(own.signal)
      and disks_overlap(hub.signal, own.signal)
      and disks_overlap(cell.signal, hub.signal)
  }
}

// Whether a cell with this signal would be a neighbor of one in the area.
pub spec fn Area.is_reached_by(self, all: [NamedCell], signal: Signal) -> Bool {
  any (_, own) in all { @contains(own.signal) and disks_overlap(signal, own.signal) }
}

// The group has just the signals of the cells in the area.
pub spec fn Area.has_inside(self, all: [NamedCell], inside: Group) -> Bool {
  (every (_, own) in all { not @contains(own.signal) or inside.members.has(own.signal) })
    and every signal in inside.members {
      @contains(signal) and any (_, own) in all { own.signal == signal }
    }
}

pub fn Area.inside(self, all: [NamedCell]) -> Group {
  claim @has_inside(all, result)

  Group(all.map(((_, cell)) => cell.signal).filter(signal => @contains(signal)))
}

// Returns the cells in the area, and the outside cells within two hops of one. Those are all the
// cells whose identities limit which ones the area's cells can have.
pub fn Area.affecting(self, all: [NamedCell], inside: Group) -> List<NamedCell> {
  proved require @has_inside(all, inside)
  claim every named in all {
    if @is_affected_by(all, named.1) { result.has(named) }
  }

  claim every named in result { all.has(named) and @is_affected_by(all, named.1) }

  proof coverage.overlap_is_mutual()
  signals = all.map(((_, cell)) => cell.signal)
  first_hop = Group(signals.filter(signal => not @contains(signal) and inside.overlaps(signal)))

  // A cell overlaps itself, so the second test takes in the first hop too.
  all.filter(((_, cell)) => @contains(cell.signal) or first_hop.overlaps(cell.signal))
}
