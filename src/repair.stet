// Searches for renumberings that would clear an edit's clashes. It isn't proved that they do,
// because `Network.apply` checks that when they're accepted.
import ./cells { Cell, Identity, Name, NamedCell, Update, identity_count }
import ./clashes { Clash, has_distinct_names }
import ./coverage
import ./identities
import ./network { Network }
import ./proposals { only_renumber }
import ./refusal { Obstacle }

// Returns the renumberings to make after `update`, which has the clashes in `found`. If the
// edit gave its cell's identity, `is_given` is true, and that cell isn't renumbered.
pub fn find(network: Network, update: Update, found: [Clash], is_given: Bool) -> List<Update>
    fails Obstacle {
  claim never fails :backlog
  claim if succeeds { only_renumber(result, [update]) }
  claim if succeeds {
    every it in result { network.freezes.row(it.name) is none }
  }

  claim if succeeds and is_given and every clash in found { clash.first != clash.second } {
    every it in result { it.name != update.name }
  }

  name = update.name
  cell = update.after else panic("a removal leaves no clash")
  channel = channel_with(network, name, cell)
  neighbors = coverage.neighbors(channel, name, cell)
  if neighbors.size >= identity_count { fail Obstacle.exhausted(name) }

  // It never takes more renumberings to change the edited cell than all of its rivals, and it
  // disturbs other engineers less.
  rivals = found.filter(clash => clash.first == name).map(clash => clash.second)
  if not rivals.is_empty() and not is_given and not network.freezes.has(name) {
    // If a freeze stops this, two frozen neighbors share an identity. Trying the rivals can't help
    // then, and might blame one whose freeze isn't in the way.
    return renumber_from(network, channel, neighbors, [name]) catch :exhausted(_) {
      renumber_from(network, channel, neighbors, rivals)
    }
  }

  renumber_from(network, channel, neighbors, rivals)
}

// Returns the cells on this cell's channel, with it in place of any that has its name.
fn channel_with(network: Network, name: Name, cell: Cell) -> List<NamedCell> {
  claim has_distinct_names(result)
  claim every (other, its) in result { other != name or its == cell }

  var channel = network.list()
  channel.retain(((other, its)) => its.signal.channel == cell.signal.channel and other != name)
  channel.push((name, cell))
  channel
}

// Renumbers the cells in `first`, and all but one of any other neighbors that share an identity.
fn renumber_from(
  network: Network,
  channel: [NamedCell],
  neighbors: [NamedCell],
  first: [Name],
) -> List<Update> {
  claim if succeeds and has_distinct_names(channel) {
    identities.renumber_cells_of(result, channel) and every update in result {
      network.freezes.row(update.name) is none
        and (first.has(update.name) or any (name, _) in neighbors { name == update.name })
    }
  }

  var losers = Set.of(first), kept = Set<Identity>()
  for (name, cell) in neighbors.sorted_by(((name, _)) => not network.freezes.has(name)) {
    if not losers.has(name) and not kept.add(cell.identity) { losers.add(name) }
  }

  // A thaw ends someone's test, so a freeze is only blamed if the repair would work without it.
  renumberings = identities.renumber(channel, losers)
  for name in losers {
    if network.freezes.has(name) { fail Obstacle.frozen(name) }
  }

  renumberings
}
