// Picks identities that are free within two hops, for new cells and for those that a repair
// renumbers.
import ./cells { Cell, Channel, Identity, Name, NamedCell, Signal, Update, identity_count }
import ./clashes { confuses, has_distinct_names }
import ./coverage { disks_overlap, overlap }
import ./network { Network }
import ./refusal { Obstacle }

// For each identity, whether it's in the set.
pub type Identities = [Bool; identity_count]

// Returns an identity for a new cell, which no cell within two hops of it has.
pub fn free_identity(network: Network, signal: Signal) -> Identity? {
  claim if result is some(identity) {
    not is_taken(network, signal, identity)
  } else {
    every identity: Identity { is_taken(network, signal, identity) }
  }

  channel = network.cells.all().values().filter(cell => cell.signal.channel == signal.channel)
  hubs = channel.filter(hub => overlap(signal, hub.signal))
  var taken: Identities = [false; identity_count]
  for at, cell in channel {
    invariant every identity in 0..identity_count {
      taken[identity] == any done in channel[..at] {
        done.identity == identity and any hub in hubs { disks_overlap(hub.signal, done.signal) }
      }
    }

    if not taken[cell.identity] and hubs.any(hub => overlap(hub.signal, cell.signal)) {
      taken[cell.identity] = true
    }
  }

  least_used(channel, signal.channel, taken)
}

// A cell overlaps itself, so a neighbor that has the identity counts as its own hub.
pub spec fn is_taken(network: Network, signal: Signal, identity: Identity) -> Bool {
  any (_, hub) in network.cells.entries(), (_, cell) in network.cells.entries() {
    cell.identity == identity
      and disks_overlap(signal, hub.signal)
      and disks_overlap(hub.signal, cell.signal)
  }
}

// Gives each loser, in the order of `all`, an identity that no cell within two hops has. It never
// goes back on a choice, so when identities are nearly used up it can miss a numbering that exists.
pub fn renumber(all: [NamedCell], losers: Set<Name>) -> List<Update> {
  claim if succeeds and has_distinct_names(all) {
    renumber_cells_of(result, all) and every update in result { losers.has(update.name) }
  }

  claim if succeeds and has_distinct_names(all) { are_free(result, all, losers) }
  claim if succeeds { renumber_each_of(result, all, losers) } else { fails :exhausted(_) }

  proof coverage.overlap_is_mutual()

  var settled = all.filter(((name, _)) => not losers.has(name)).map(((_, cell)) => cell)

  // The identities of the settled cells that overlap each cell. Losers share most of their
  // neighbors, so this saves a scan of the list for each pair of a loser and a neighbor.
  var heard_at = Map<Name, Identities>(), renumberings = List<Update>()
  for at, (name, cell) in all {
    invariant if has_distinct_names(all) { renumber_cells_of(renumberings, all[..at]) }
    invariant if has_distinct_names(all) { are_free(renumberings, all, losers) }
    invariant renumber_each_of(renumberings, all[..at], losers)
    invariant every (other, its) in all { losers.has(other) or settled.has(its) }
    invariant every update in renumberings { update.after is some(after) and settled.has(after) }
    invariant if has_distinct_names(all) { are_heard(heard_at, all, settled) }

    if not losers.has(name) { continue }
    hubs = all.filter(((_, hub)) => overlap(cell.signal, hub.signal))
    var taken: Identities = [false; identity_count]
    for done, (hub_name, hub) in hubs {
      invariant if has_distinct_names(all) { are_heard(heard_at, all, settled) }
      invariant if has_distinct_names(all) {
        every (_, earlier) in hubs[..done] { covers(taken, settled, earlier) }
      }

      heard = heard_at.get_or_insert_by(hub_name, () => identities_heard(settled, hub))
      include(edit taken, heard)
    }

    identity = least_used(settled, cell.signal.channel, taken) else fail Obstacle.exhausted(name)
    for done, (hub_name, _) in hubs {
      invariant if has_distinct_names(all) { are_heard(heard_at, all, settled) }
      invariant every (earlier, _) in hubs[..done] {
        heard_at.get(earlier) is some(heard) and heard[identity]
      }

      heard_at[hub_name][identity] = true
    }

    after = Cell { ..cell, identity }
    settled.push(after)
    renumberings.push(Update { name, before: cell, after })
  }

  renumberings
}

// Each update gives one of the channel's cells an identity, and no cell has two.
pub spec fn renumber_cells_of(updates: [Update], channel: [NamedCell]) -> Bool {
  every i, update in updates {
    update.before is some(cell)
      and channel.has((update.name, cell))
      and update.after?.signal == cell.signal
      and every j in 0..i { updates[j].name != update.name }
  }
}

pub spec fn renumber_each_of(updates: [Update], all: [NamedCell], losers: Set<Name>) -> Bool {
  every (name, _) in all {
    if losers.has(name) {
      any update in updates { update.name == name }
    }
  }
}

// No new identity clashes with one that stays, or with another new one.
pub spec fn are_free(updates: [Update], all: [NamedCell], losers: Set<Name>) -> Bool {
  every i, update in updates, (_, hub) in all {
    update.after is some(after)
      and (every (other, its) in all { losers.has(other) or not confuses(hub, after, its) })
      and every j in 0..i {
        updates[j].after is some(earlier) and not confuses(hub, after, earlier)
      }
  }
}

spec fn are_heard(heard_at: Map<Name, Identities>, all: [NamedCell], settled: [Cell]) -> Bool {
  every (name, hub) in all {
    if heard_at.get(name) is some(heard) { covers(heard, settled, hub) }
  }
}

// The set has the identity of each settled cell that overlaps the hub.
spec fn covers(identities: Identities, settled: [Cell], hub: Cell) -> Bool {
  every cell in settled {
    if disks_overlap(hub.signal, cell.signal) { identities[cell.identity] }
  }
}

fn include(edit identities: Identities, more: Identities) {
  claim every it in 0..identity_count { identities[it] == ((old identities)[it] or more[it]) }

  for it in 0..identity_count { identities[it] = identities[it] or more[it] }
}

fn identities_heard(settled: [Cell], hub: Cell) -> Identities {
  claim covers(result, settled, hub)

  var heard: Identities = [false; identity_count]
  for cell in settled {
    if overlap(hub.signal, cell.signal) { heard[cell.identity] = true }
  }

  heard
}

// Returns the free identity that the fewest cells on the channel have, which is the least likely to
// clash after the next edit. On a tie, it's the lowest.
fn least_used(settled: [Cell], channel: Channel, taken: Identities) -> Identity? {
  claim if result is some(identity) {
    not taken[identity]
  } else {
    every identity in 0..identity_count { taken[identity] }
  }

  var counts = [0; identity_count]
  for cell in settled {
    if cell.signal.channel == channel { counts[cell.identity] += 1 }
  }

  free = List.filled_by(identity_count, identity => Identity(identity)).filter(it => not taken[it])
  free.min_by(identity => counts[identity])
}
