// Finds the identity clashes that a cell is part of.
import ./cells { Cell, Identity, Name, NamedCell }
import ./coverage { overlap }

// Two cells that have the same identity. They're neighbors, or else both are neighbors of `via`.
pub data Clash { identity: Identity, first: Name, second: Name, via: Name? }

// Returns the clashes that this cell has with others, and then those between two of its neighbors.
// `all` may include the cell itself.
pub fn around(all: [NamedCell], name: Name, cell: Cell) -> List<Clash> {
  neighbors = coverage.neighbors(all, name, cell)
  with_others(all, name, cell, neighbors) + between_neighbors(name, neighbors)
}

// A cell that's two hops away is listed once, by way of the first neighbor that they share.
fn with_others(all: [NamedCell], name: Name, cell: Cell, neighbors: [NamedCell]) -> List<Clash> {
  var found = List<Clash>()
  for (other, its) in all {
    if its.identity != cell.identity or other == name { continue }
    if overlap(cell.signal, its.signal) {
      found.push(Clash { identity: cell.identity, first: name, second: other, via: none })
    } else if neighbors.first_where(((_, hub)) => overlap(hub.signal, its.signal))
        is some((via, _)) {
      found.push(Clash { identity: cell.identity, first: name, second: other, via })
    }
  }

  found
}

// Each neighbor is only paired with the first that has its identity, so there are fewer clashes
// than neighbors.
fn between_neighbors(name: Name, neighbors: [NamedCell]) -> List<Clash> {
  var found = List<Clash>()
  for at, (second, its) in neighbors {
    if neighbors[..at].first_where(((_, twin)) => twin.identity == its.identity)
        is some((first, _)) {
      found.push(Clash { identity: its.identity, first, second, via: name })
    }
  }

  found
}
