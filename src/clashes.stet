// Finds the identity clashes that a cell, or a set of cells, is part of.
import ./cells { Cell, Identity, Name, NamedCell, identity_count }
import ./coverage { disks_overlap, overlap }

// Two cells that have the same identity. They're neighbors, or else both are neighbors of `via`.
pub data Clash { identity: Identity, first: Name, second: Name, via: Name? }

// Whether two cells have one identity, and both overlap `hub`. A cell overlaps itself, so this is
// also true of two neighbors, with either as the hub.
pub spec fn confuses(hub: Cell, a: Cell, b: Cell) -> Bool {
  a.identity == b.identity
    and disks_overlap(hub.signal, a.signal)
    and disks_overlap(hub.signal, b.signal)
}

// Whether a clash is real, given the cells that it names. With no `via`, the first is the hub.
pub spec fn Clash.is_true_of(self, hub: Cell, first: Cell, second: Cell) -> Bool {
  @first != @second and first.identity == @identity and confuses(hub, first, second)
}

pub spec fn Clash.is_among(self, all: [NamedCell]) -> Bool {
  any (via, hub) in all, (a, first) in all, (b, second) in all {
    via == (@via else @first) and a == @first and b == @second and @is_true_of(hub, first, second)
  }
}

pub spec fn Clash.is_between(self, members: [NamedCell], hubs: [NamedCell]) -> Bool {
  any (a, first) in members, (b, second) in members {
    a == @first
      and b == @second
      and if @via is some(via) {
        any (name, hub) in hubs { name == via and @is_true_of(hub, first, second) }
      } else {
        @is_true_of(first, first, second)
      }
  }
}

// Whether a cell has no clash with any of the others, and causes none between two of them.
pub spec fn fits_among(all: [NamedCell], name: Name, cell: Cell) -> Bool {
  every (a, first) in all {
    if a != name {
      not confuses(cell, cell, first) and every (b, second) in all {
        if b != name and b != a {
          not confuses(second, cell, first) and not confuses(cell, first, second)
        }
      }
    }
  }
}

pub spec fn has_distinct_names(all: [NamedCell]) -> Bool {
  every j in 0..all.size, i in 0..j { all[i].0 != all[j].0 }
}

// Returns the clashes that this cell has with others, and then those between two of its neighbors.
// `all` may include the cell itself.
pub fn around(all: [NamedCell], name: Name, cell: Cell) -> List<Clash> {
  claim if has_distinct_names(all) { result.is_empty() == fits_among(all, name, cell) }
  claim if has_distinct_names(all) and all.has((name, cell)) {
    every clash in result { clash.is_among(all) }
  }

  proof coverage.overlap_is_mutual()
  neighbors = coverage.neighbors(all, name, cell)
  with_others(all, name, cell, neighbors) + between_neighbors(name, neighbors)
}

// A cell that's two hops away is listed once, by way of the first neighbor that they share.
fn with_others(all: [NamedCell], name: Name, cell: Cell, neighbors: [NamedCell]) -> List<Clash> {
  claim result.is_empty() == every (other, its) in all {
    if other != name and its.identity == cell.identity {
      not disks_overlap(cell.signal, its.signal)
        and every (_, hub) in neighbors { not disks_overlap(hub.signal, its.signal) }
    }
  }

  claim every clash in result {
    clash.first == name and clash.identity == cell.identity and any (other, its) in all {
      is_near = if clash.via is some(via) {
        any (neighbor, hub) in neighbors {
          neighbor == via and disks_overlap(hub.signal, its.signal)
        }
      } else {
        disks_overlap(cell.signal, its.signal)
      }

      clash.second == other and other != name and its.identity == cell.identity and is_near
    }
  }

  var found = List<Clash>()
  for (other, its) in all {
    if its.identity != cell.identity or other == name { continue }
    if overlap(cell.signal, its.signal) {
      found.push(Clash { identity: cell.identity, first: name, second: other, via: none })
    } else if neighbors.first_where(((_, hub)) => overlap(hub.signal, its.signal))
        is some((via, _)) {
      found.push(Clash { identity: cell.identity, first: name, second: other, via })
    }
  }

  found
}

// Each neighbor is only paired with the first that has its identity, so there are fewer clashes
// than neighbors.
fn between_neighbors(name: Name, neighbors: [NamedCell]) -> List<Clash> {
  claim result.is_empty() == every j in 0..neighbors.size, i in 0..j {
    neighbors[i].1.identity != neighbors[j].1.identity
  }

  claim every clash in result {
    clash.via == name and any j in 0..neighbors.size, i in 0..j {
      clash.first == neighbors[i].0
        and clash.second == neighbors[j].0
        and neighbors[i].1.identity == clash.identity
        and neighbors[j].1.identity == clash.identity
    }
  }

  var found = List<Clash>()
  for at, (second, its) in neighbors {
    if neighbors[..at].first_where(((_, twin)) => twin.identity == its.identity)
        is some((first, _)) {
      found.push(Clash { identity: its.identity, first, second, via: name })
    }
  }

  found
}

// Returns clashes between `members` that both overlap one of `hubs`. They name every member that
// has such a clash. But a pair is left out if others already link its cells, so there are fewer
// clashes than members, where a thousand cells could make half a million pairs.
pub fn among(members: [NamedCell], hubs: [NamedCell]) -> List<Clash> {
  claim if has_distinct_names(members) {
    every clash in result { clash.is_between(members, hubs) }
  }

  proof coverage.overlap_is_mutual()
  var found = List<Clash>()
  var labels = List.filled_by(members.size, at => at)  // Members that are linked have the same one.
  for (hub_name, hub) in hubs {
    var first_with: [Int?; identity_count] = [none; identity_count]
    for at, (second, its) in members {
      invariant every identity in 0..identity_count {
        if first_with[identity] is some(earlier) {
          0 <= earlier < at
            and members[earlier].1.identity == identity
            and disks_overlap(hub.signal, members[earlier].1.signal)
        }
      }

      if not overlap(hub.signal, its.signal) { continue }
      twin_at = first_with[its.identity] else {
        first_with[its.identity] = at
        continue
      }

      (kept, merged) = (labels[twin_at], labels[at])
      if kept == merged { continue }
      for edit label in labels {
        if label == merged { label = kept }
      }

      (first, twin) = members[twin_at]
      via: Name? = if overlap(twin.signal, its.signal) { none } else { hub_name }
      found.push(Clash { identity: its.identity, first, second, via })
    }
  }

  found
}
