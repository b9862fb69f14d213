// Works out what an edit, or a batch of them, would do to the cells.
import ./cells { Cell, Identity, Name, Signal, Update }
import ./clashes { Clash }
import ./coverage
import ./identities
import ./network { Network }
import ./promises { Plan, planned }
import ./refusal { Refusal }
import ./requests { Change, Edit }

pub fn changed_cell(
  network: network.Network,
  name: cells.Name,
  change: requests.Change,
) -> cells.Cell {
  claim if succeeds {
    promises.is_asked_for(change, network.cells.row(name), result)
  }

  claim if change is not :add(_, none) {
    succeeds == ((network.cells.row(name) is none) == (change is :add(_, _)))
  }

  claim every cell: cells.Cell {
    if promises.is_asked_for(change, network.cells.row(name), cell)
        and promises.is_allowed(network, name, cell) {
      succeeds and promises.is_allowed(network, name, result)
    }
  }

  match change {
    :add(signal, wanted) => {
      if network.cells.has(name) { fail refusal.Refusal.exists(name) }
      proof any_free_identity_fits(network, name)
      identity = wanted
        else identities.free_identity(network, signal)
        else fail refusal.Refusal.exhausted(name)
      cells.Cell { signal, identity }
    }
    :move(x, y) => with_signal(network.cell(name), signal => cells.Signal { ..signal, x, y })
    :set_power(power) => with_signal(network.cell(name), signal => cells.Signal { ..signal, power })
    :set_channel(channel) =>
      with_signal(network.cell(name), signal => cells.Signal { ..signal, channel })
    :set_identity(identity) => cells.Cell { ..network.cell(name), identity }
  }
}

// If a new cell fits with some identity, it fits with exactly those that aren't taken.
proof fn any_free_identity_fits(network: network.Network, name: cells.Name) {
  require network.cells.row(name) is none
  claim every cell: cells.Cell {
    if promises.leaves_no_clash(network, name, cell) {
      not identities.is_taken(network, cell.signal, cell.identity)
    }
  }

  claim every cell: cells.Cell, other: cells.Cell {
    if promises.leaves_no_clash(network, name, cell)
        and other.signal == cell.signal
        and not identities.is_taken(network, other.signal, other.identity) {
      promises.leaves_no_clash(network, name, other)
    }
  }

  coverage.overlap_is_mutual()
}

fn with_signal(cell: cells.Cell, adjust: fn(cells.Signal) -> cells.Signal) -> cells.Cell {
  cells.Cell { ..cell, signal: adjust(cell.signal) }
}

// Where a batch ends.
pub data Ending {
  network: Network,       // It hasn't been checked for clashes or for room.
  updates: List<Update>,  // One for each cell that it names, in the order of their names.
  given: Set<Name>,       // The cells whose identities it gave, by ADD or NUMBER.
}

// Tries the edits in order on a copy of the network, where no stage has to be free of clashes.
pub fn ending_of(network: Network, edits: [Edit]) -> Ending {
  claim if succeeds {
    promises.is_as_planned(network, result.network, edits)
      and promises.lists_plans(network, edits, result.updates)
      and identical(result.network.freezes, network.freezes)
      and every update in result.updates { update.after == result.network.cells.row(update.name) }
  }

  claim every name: Name {
    if succeeds {
      result.given.has(name) == (planned(network, edits, name)?.is_given == true)
    }
  }

  // No clash comes from an identity that's picked here.
  claim every clash: Clash {
    if succeeds and result.network.has(clash) { promises.is_planned(network, edits, clash) }
  }

  claim never fails :clash(_, _)
  claim if succeeds {
    promises.can_make_all(network, edits) and network.is_ready_for(result.updates)
  }

  claim if promises.can_make_all(network, edits) { succeeds or fails :exhausted(_) }

  var trial = Trial { network: copy network }
  for at, next in edits {
    invariant identical(trial.network.freezes, network.freezes)
    invariant every name: Name { trial.plan_for(name) == planned(network, edits[..at], name) }
    invariant trial.is_consistent()
    invariant trial.network.keeps_frozen_identities(network)
    invariant every i in 0..at {
      promises.can_make(network, planned(network, edits[..i], edits[i].name), edits[i])
    }

    trial.make(at, next)
  }

  number_new_cells(edit trial.network, trial.unnumbered)
  updates = names_in(edits).map(name => {
    Update { name, before: network.cells.get(name), after: trial.network.cells.get(name) }
  })

  Ending { network: trial.network, updates, given: trial.given }
}

// The network partway through a batch.
type Trial {
  network: Network,
  given: Set<Name> = Set(),

  // The cells whose identities only hold a place, each with the position of the edit that added it.
  unnumbered: Map<Name, Int> = Map(),
}

spec fn Trial.plan_for(self, name: Name) -> Plan? {
  cell = try @network.cells.row(name)
  identity: Identity? = if @unnumbered.has(name) { none } else { cell.identity }
  Plan { signal: cell.signal, identity, is_given: @given.has(name) }
}

spec fn Trial.is_consistent(self) -> Bool {
  every name: Name {
    if @network.cells.row(name) is none { not @given.has(name) and not @unnumbered.has(name) }
  }
    and every name: Name {
      if @unnumbered.has(name) { @network.freezes.row(name) is none }
    }
}

fn Trial.make(edit self, at: Int, next: Edit) {
  proved require @is_consistent()
  claim if succeeds {
    @is_consistent() and identical(@network.freezes, (old @network).freezes)
  }

  claim every name: Name {
    was = (old self).plan_for(name)
    if succeeds {
      @plan_for(name) == if name == next.name { promises.plan_after(was, next.change) } else { was }
    }
  }

  claim never fails :clash(_, _)
  claim succeeds == promises.can_make(old @network, (old self).plan_for(next.name), next)
  claim if succeeds { @network.keeps_frozen_identities(old @network) }

  name = next.name
  match next.change {
    none => {
      @network.remove(name)
      @given.swap_remove(name)
      @unnumbered.swap_remove(name)
    }
    some(:add(signal, none)) => {
      try_change(edit @network, name, :add(signal, 0))
      @unnumbered[name] = at
    }
    some(change) => {
      try_change(edit @network, name, change)
      if change is :add(_, _) | :set_identity(_) {
        @given.add(name)
        @unnumbered.swap_remove(name)
      }
    }
  }
}

fn try_change(edit network: Network, name: Name, change: Change) {
  after = changed_cell(network, name, change)
  network.put_all([Update { name, before: network.cells.get(name), after }])
}

fn number_new_cells(edit network: Network, unnumbered: Map<Name, Int>) {
  claim every name: Name {
    (was, now) = ((old network).cells.row(name), network.cells.row(name))
    if succeeds {
      now?.signal == was?.signal and (unnumbered.has(name) or now == was)
    }
  }

  claim every hub: Name, a: Name, b: Name {
    if succeeds and network.has_clash(hub, a, b) { not unnumbered.has(a) and not unnumbered.has(b) }
  }

  claim identical(network.freezes, (old network).freezes)
  claim never fails :clash(_, _)
  claim if every name, _ in unnumbered { (old network).freezes.row(name) is none } {
    succeeds or fails :exhausted(_)
  }

  in_order = network.list().sorted_by(((name, _)) => unnumbered.get(name) else -1)
  numberings = identities.renumber(in_order, Set.of(unnumbered.keys())) catch obstacle {
    :exhausted(name) = obstacle else panic("`renumber` claims to fail in no other way")
    fail Refusal.exhausted(name)
  }

  prove clashes.has_distinct_names(in_order)
  prove every name: Name {
    if network.cells.row(name) is some(cell) { in_order.has((name, cell)) }
  }

  prove every update in numberings {
    unnumbered.has(update.name)
      and update.before is some(cell)
      and network.cells.row(update.name) == cell
      and update.after?.signal == cell.signal
  }

  network.put_all(numberings)
  prove every update in numberings { network.cells.row(update.name) == update.after }
  prove every name: Name {
    if unnumbered.has(name) and network.cells.row(name) is not none {
      any update in numberings { update.name == name }
    }
  }

  prove every hub: Name {
    if network.cells.row(hub) is some(now) {
      (old network).cells.row(hub) is some(was)
        and in_order.has((hub, was))
        and was.signal == now.signal
    }
  }

  prove every update in numberings, hub: Name, b: Name {
    if not unnumbered.has(b) { not network.has_clash(hub, update.name, b) }
  }

  prove every i in 0..numberings.size, j in 0..i, hub: Name {
    not network.has_clash(hub, numberings[i].name, numberings[j].name)
  }
}

fn names_in(edits: [Edit]) -> List<Name> {
  claim every it in edits { result.has(it.name) }
  claim every i, name in result {
    (any it in edits { it.name == name }) and every j in 0..i { result[j] != name }
  }

  Set.of(edits.map(it => it.name)).keys().sorted()
}
