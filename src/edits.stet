// Works out what an edit, or a batch of them, would do to the cells.
import ./cells { Cell, Name, Signal, Update }
import ./coverage
import ./network { Network }
import ./promises
import ./refusal { Refusal }
import ./repair
import ./requests { Change, Edit }

pub fn changed_cell(
  network: network.Network,
  name: cells.Name,
  change: requests.Change,
) -> cells.Cell {
  claim if succeeds {
    promises.is_asked_for(change, network.cells.row(name), result)
  }

  claim every cell: cells.Cell {
    if promises.is_asked_for(change, network.cells.row(name), cell)
        and promises.is_allowed(network, name, cell) {
      succeeds and promises.is_allowed(network, name, result)
    }
  }

  match change {
    :add(signal, wanted) => {
      if network.cells.has(name) { fail refusal.Refusal.exists(name) }
      proof any_free_identity_fits(network, name)
      identity =
        wanted else repair.free_identity(network, signal) else fail refusal.Refusal.exhausted(name)
      cells.Cell { signal, identity }
    }
    :move(x, y) => with_signal(network.cell(name), signal => cells.Signal { ..signal, x, y })
    :set_power(power) => with_signal(network.cell(name), signal => cells.Signal { ..signal, power })
    :set_channel(channel) =>
      with_signal(network.cell(name), signal => cells.Signal { ..signal, channel })
    :set_identity(identity) => cells.Cell { ..network.cell(name), identity }
  }
}

// If a new cell fits with some identity, it fits with exactly those that aren't taken.
proof fn any_free_identity_fits(network: network.Network, name: cells.Name) {
  require network.cells.row(name) is none
  claim every cell: cells.Cell {
    if promises.leaves_no_clash(network, name, cell) {
      not repair.is_taken(network, cell.signal, cell.identity)
    }
  }

  claim every cell: cells.Cell, other: cells.Cell {
    if promises.leaves_no_clash(network, name, cell)
        and other.signal == cell.signal
        and not repair.is_taken(network, other.signal, other.identity) {
      promises.leaves_no_clash(network, name, other)
    }
  }

  coverage.overlap_is_mutual()
}

fn with_signal(cell: cells.Cell, adjust: fn(cells.Signal) -> cells.Signal) -> cells.Cell {
  cells.Cell { ..cell, signal: adjust(cell.signal) }
}

// Where a batch ends.
pub data Ending {
  updates: List<Update>,  // One for each cell that it names, in the order of their names.
  given: Set<Name>,       // The cells whose identities it gave, by ADD or NUMBER.
}

// Tries the edits in order on a copy of the network, where no stage has to be free of clashes.
pub fn ending_of(network: Network, edits: [Edit]) -> Ending {
  var trial = copy network, given = Set<Name>()
  var unnumbered = Map<Name, Int>()  // For each, the position of the edit that added it.
  for at, Edit { name, change } in edits {
    match change {
      none => {
        // allow(lost-edit): the trial is only read, to see where the batch ends.
        trial.remove(name)
        given.swap_remove(name)
        unnumbered.swap_remove(name)
      }
      some(:add(signal, none)) => {
        try_change(edit trial, name, :add(signal, 0))  // Nothing reads this identity.
        unnumbered[name] = at
      }
      some(other) => {
        try_change(edit trial, name, other)
        if other is :add(_, _) | :set_identity(_) {
          given.add(name)
          unnumbered.swap_remove(name)
        }
      }
    }
  }

  in_order = trial.list().sorted_by(((name, _)) => unnumbered.get(name) else -1)
  numberings = repair.renumber(in_order, Set.of(unnumbered.keys())) catch e {
    fail Refusal.exhausted(e.name)
  }

  trial.put_all(numberings)
  names = Set.of(edits.map(it => it.name)).keys().sorted()
  updates = names.map(name => {
    Update { name, before: network.cells.get(name), after: trial.cells.get(name) }
  })

  Ending { updates, given }
}

fn try_change(edit trial: Network, name: Name, change: Change) {
  after = changed_cell(trial, name, change)
  trial.put_all([Update { name, before: trial.cells.get(name), after }])
}
