// Works out what an edit, or a batch of them, would do to the cells.
import ./cells { Cell, Identity, Name, NamedCell, Signal, Update }
import ./clashes { Clash }
import ./coverage
import ./identities
import ./network { Network }
import ./promises { Plan, planned }
import ./refusal { Refusal }
import ./requests { Change, Edit }

pub fn changed_cell(network: Network, name: Name, change: Change) -> Cell {
  claim if succeeds {
    promises.is_asked_for(change, network.cells.row(name), result)
  }

  claim if change is not :add(_, none) {
    succeeds == ((network.cells.row(name) is none) == (change is :add(_, _)))
  }

  claim every cell: Cell {
    if promises.is_asked_for(change, network.cells.row(name), cell)
        and promises.is_allowed(network, name, cell) {
      succeeds and promises.is_allowed(network, name, result)
    }
  }

  match change {
    :add(signal, wanted) => {
      if network.cells.has(name) { fail Refusal.exists(name) }
      proof any_free_identity_fits(network, name)
      identity =
        wanted else identities.free_identity(network, signal) else fail Refusal.exhausted(name)
      Cell { signal, identity }
    }
    :move(x, y) => with_signal(network.cell(name), signal => Signal { ..signal, x, y })
    :set_power(power) => with_signal(network.cell(name), signal => Signal { ..signal, power })
    :set_channel(channel) => with_signal(network.cell(name), signal => Signal { ..signal, channel })
    :set_identity(identity) => Cell { ..network.cell(name), identity }
  }
}

// If a new cell fits with some identity, it fits with exactly those that aren't taken.
proof fn any_free_identity_fits(network: Network, name: Name) {
  require network.cells.row(name) is none
  claim every cell: Cell {
    if promises.leaves_no_clash(network, name, cell) {
      not identities.is_taken(network, cell.signal, cell.identity)
    }
  }

  claim every cell: Cell, other: Cell {
    if promises.leaves_no_clash(network, name, cell)
        and other.signal == cell.signal
        and not identities.is_taken(network, other.signal, other.identity) {
      promises.leaves_no_clash(network, name, other)
    }
  }

  coverage.overlap_is_mutual()
}

fn with_signal(cell: Cell, adjust: fn(Signal) -> Signal) -> Cell {
  Cell { ..cell, signal: adjust(cell.signal) }
}

// Where a batch ends.
pub data Ending {
  network: Network,       // It hasn't been checked for clashes or for room.
  updates: List<Update>,  // One for each cell that it names, in the order of their names.
  given: Set<Name>,       // The cells whose identities it gave, by ADD or NUMBER.
}

// Tries the edits in order on a copy of the network, where no stage has to be free of clashes.
pub fn ending_of(network: Network, edits: [Edit]) -> Ending {
  claim if succeeds {
    promises.is_as_planned(network, result.network, edits)
      and promises.lists_plans(network, edits, result.updates)
      and identical(result.network.freezes, network.freezes)
      and every update in result.updates { update.after == result.network.cells.row(update.name) }
  }

  claim every name: Name {
    if succeeds {
      result.given.has(name) == (planned(network, edits, name)?.is_given == true)
    }
  }

  // No clash comes from an identity that's picked here.
  claim every clash: Clash {
    if succeeds and result.network.has(clash) { promises.is_planned(network, edits, clash) }
  }

  claim never fails :clash(_, _)
  claim if succeeds {
    promises.can_make_all(network, edits) and network.is_ready_for(result.updates)
  }

  claim if promises.can_make_all(network, edits) { succeeds or fails :exhausted(_) }

  var trial = Trial { network: copy network }
  for at, next in edits {
    invariant identical(trial.network.freezes, network.freezes)
    invariant every name: Name { trial.plan_for(name) == planned(network, edits[..at], name) }
    invariant trial.is_consistent()
    invariant trial.network.keeps_frozen_identities(network)
    invariant every i in 0..at {
      promises.can_make(network, planned(network, edits[..i], edits[i].name), edits[i])
    }

    trial.make(at, next)
  }

  number_new_cells(edit trial.network, trial.unnumbered)
  updates = names_in(edits).map(name => {
    Update { name, before: network.cells.get(name), after: trial.network.cells.get(name) }
  })

  Ending { network: trial.network, updates, given: trial.given }
}

// The network partway through a batch.
type Trial {
  network: Network,
  given: Set<Name> = Set(),

  // The cells whose identities only hold a place, each with the position of the edit that added it.
  unnumbered: Map<Name, Int> = Map(),
}

spec fn Trial.plan_for(self, name: Name) -> Plan? {
  cell = try @network.cells.row(name)
  identity: Identity? = if @unnumbered.has(name) { none } else { cell.identity }
  Plan { signal: cell.signal, identity, is_given: @given.has(name) }
}

spec fn Trial.is_consistent(self) -> Bool {
  every name: Name {
    if @network.cells.row(name) is none { not @given.has(name) and not @unnumbered.has(name) }
  }
    and every name: Name {
      if @unnumbered.has(name) { @network.freezes.row(name) is none }
    }
}

fn Trial.make(edit self, at: Int, next: Edit) {
  proved require @is_consistent()
  claim if succeeds {
    @is_consistent() and identical(@network.freezes, (old @network).freezes)
  }

  claim every name: Name {
    was = (old self).plan_for(name)
    if succeeds {
      @plan_for(name) == if name == next.name { promises.plan_after(was, next.change) } else { was }
    }
  }

  claim never fails :clash(_, _)
  claim succeeds == promises.can_make(old @network, (old self).plan_for(next.name), next)
  claim if succeeds { @network.keeps_frozen_identities(old @network) }

  name = next.name
  match next.change {
    none => {
      @network.remove(name)
      @given.swap_remove(name)
      @unnumbered.swap_remove(name)
    }
    some(:add(signal, none)) => {
      try_change(edit @network, name, :add(signal, 0))
      @unnumbered[name] = at
    }
    some(change) => {
      try_change(edit @network, name, change)
      if change.gives_identity() {
        @given.add(name)
        @unnumbered.swap_remove(name)
      }
    }
  }
}

fn try_change(edit network: Network, name: Name, change: Change) {
  after = changed_cell(network, name, change)
  network.put_all([Update { name, before: network.cells.get(name), after }])
}

// Gives the cells that were added with no identity ones that are free, in the order of their ADDs.
fn number_new_cells(edit network: Network, unnumbered: Map<Name, Int>) {
  claim every name: Name {
    (was, now) = ((old network).cells.row(name), network.cells.row(name))
    if succeeds {
      now?.signal == was?.signal and (unnumbered.has(name) or now == was)
    }
  }

  claim every hub: Name, a: Name, b: Name {
    if succeeds and network.has_clash(hub, a, b) { not unnumbered.has(a) and not unnumbered.has(b) }
  }

  claim identical(network.freezes, (old network).freezes)
  claim never fails :clash(_, _)
  claim if every name, _ in unnumbered { (old network).freezes.row(name) is none } {
    succeeds or fails :exhausted(_)
  }

  in_order = network.list().sorted_by(((name, _)) => unnumbered.get(name) else -1)
  new_cells = Set.of(unnumbered.keys())
  numberings = identities.renumber(in_order, new_cells) catch obstacle {
    :exhausted(name) = obstacle else panic("`renumber` claims to fail in no other way")
    fail Refusal.exhausted(name)
  }

  network.put_all(numberings)
  proof renumbered_cells_have_no_clash(old network, network, in_order, new_cells, numberings)
}

// `identities.renumber` makes its claims about a list of cells. This carries them over to the
// network that the list came from, once the updates have been made.
proof fn renumbered_cells_have_no_clash(
  was: Network,
  now: Network,
  all: [NamedCell],
  losers: Set<Name>,
  updates: [Update],
) {
  require is_permutation(all, was.cells.entries())
  require identities.renumber_cells_of(updates, all)
  require identities.renumber_each_of(updates, all, losers)
  require identities.are_free(updates, all, losers)
  require every update in updates { losers.has(update.name) }
  require now.follows(was, updates)
  claim every hub: Name, a: Name, b: Name {
    if now.has_clash(hub, a, b) { not losers.has(a) and not losers.has(b) }
  }

  // Each loser has one update, and is now as that leaves it.
  prove every update in updates { now.cells.row(update.name) == update.after }
  prove every name: Name {
    if losers.has(name) and now.cells.row(name) is not none {
      any update in updates { update.name == name }
    }
  }

  // No signal has changed, so any hub is one that was in the list.
  prove every hub: Name {
    if now.cells.row(hub) is some(it) {
      was.cells.row(hub) is some(listed) and all.has((hub, listed)) and listed.signal == it.signal
    }
  }

  // So a loser clashes neither with a cell that kept its identity, nor with an earlier loser.
  prove every update in updates, hub: Name, b: Name {
    if not losers.has(b) { not now.has_clash(hub, update.name, b) }
  }

  prove every i in 0..updates.size, j in 0..i, hub: Name {
    not now.has_clash(hub, updates[i].name, updates[j].name)
  }
}

fn names_in(edits: [Edit]) -> List<Name> {
  claim every it in edits { result.has(it.name) }
  claim every i, name in result {
    (any it in edits { it.name == name }) and every j in 0..i { result[j] != name }
  }

  Set.of(edits.map(it => it.name)).keys().sorted()
}
