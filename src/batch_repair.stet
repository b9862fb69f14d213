// Finds the clashes that a batch would leave, and renumberings that would clear them. As with a
// single edit, `Network.apply` checks that they do when they're accepted.
import ./cells { Name, NamedCell, Update, identity_count }
import ./clashes { Clash }
import ./coverage { overlap }
import ./edits { Ending }
import ./groups { Group }
import ./identities { Identities }
import ./network { Network }
import ./refusal { Obstacle, Refusal }

pub data Repair { clashes: List<Clash>, renumberings: List<Update> }

pub fn find(ending: Ending) -> Repair {
  claim if succeeds {
    renumbers_fairly(ending.network, ending.given, result.renumberings)
      and every clash in result.clashes { ending.network.has(clash) }
  }

  claim if fails :clash(found, _) {
    every clash in found { ending.network.has(clash) }
  }

  claim succeeds or fails :clash(_, _)
  claim never fails :clash(_, some(:backlog))

  all = ending.network.list()
  named = Set.of(ending.updates.map(update => update.name))
  given = ending.given

  // There was no clash before, so each one's hub is a named cell or the neighbor of one.
  edited = Group(all.filter(((name, _)) => named.has(name)).map(((_, cell)) => cell.signal))
  hubs = all.filter(((_, hub)) => edited.overlaps(hub.signal))
  found = clashes.among(all, hubs)

  between_given = clashes.among(all.filter(((name, _)) => given.has(name)), hubs)
  if not between_given.is_empty() {
    others = found.filter(clash => not (given.has(clash.first) and given.has(clash.second)))
    fail Refusal.clash(between_given + others, none)
  }

  renumberings = renumberings_for(ending.network, named, given, found) catch obstacle {
    fail Refusal.clash(found, obstacle)
  }

  Repair { clashes: found, renumberings }
}

// Each update gives a cell an identity, no cell has two, and none is frozen or was given its own.
pub spec fn renumbers_fairly(ended: Network, given: Set<Name>, updates: [Update]) -> Bool {
  every i, update in updates {
    update.before is some(cell)
      and ended.cells.row(update.name) == cell
      and update.after?.signal == cell.signal
      and ended.freezes.row(update.name) is none
      and not given.has(update.name)
      and every j in 0..i { updates[j].name != update.name }
  }
}

fn renumberings_for(
  ended: Network,
  named: Set<Name>,
  given: Set<Name>,
  found: [Clash],
) -> List<Update> fails Obstacle {
  claim if succeeds { renumbers_fairly(ended, given, result) }
  claim never fails :backlog

  all = ended.list().sorted_by(((name, _)) => named.has(name))
  for (name, cell) in all {
    if named.has(name)
        and all.count(((_, other)) => overlap(cell.signal, other.signal)) > identity_count {
      fail Obstacle.exhausted(name)
    }
  }

  // Given and frozen cells go before the rest. Of two frozen ones, the batch's own goes first, so
  // that the other is blamed, as it is for a single edit.
  clashing = Set.of(found.flat_map(clash => [clash.first, clash.second]))
  turns = all.filter(((name, _)) => clashing.has(name)).sorted_by(((name, _)) => {
    is_frozen = ended.freezes.has(name)
    (not given.has(name), not is_frozen, is_frozen and not named.has(name))
  })

  // A thaw ends someone's test, so a freeze is only blamed if the repair would work without it.
  losers = giving_way(all, turns, given)
  renumberings = identities.renumber(all, losers)
  for update in renumberings {
    if ended.freezes.has(update.name) { fail Obstacle.frozen(update.name) }
  }

  renumberings
}

// Each cell in turn keeps its identity, unless it clashes with one that has already kept its own.
fn giving_way(all: [NamedCell], turns: [NamedCell], given: Set<Name>) -> Set<Name> {
  claim every name in result { not given.has(name) }

  // For each of `all`, the identities that have been kept by the cells that overlap it.
  var kept_at = List<Identities>.filled(all.size, [false; identity_count])
  var losers = Set<Name>()
  for (name, cell) in turns {
    var hubs = List<Int>()
    for at, (_, hub) in all {
      if overlap(cell.signal, hub.signal) { hubs.push(at) }
    }

    if not given.has(name) and hubs.any(at => kept_at[at][cell.identity]) {
      losers.add(name)
    } else {
      for at in hubs { kept_at[at][cell.identity] = true }
    }
  }

  losers
}
