// Carries out requests, and returns their replies. A command edits a draft of the State, which is
// discarded if it's refused, so it doesn't have to undo its earlier edits.
import ./batch_repair { Repair }
import ./cells { Name, Update }
import ./clashes { Clash }
import ./coverage
import ./edits
import ./network { Freeze, Network }
import ./promises
import ./proposals { Proposal }
import ./refusal { Refusal }
import ./repair
import ./replies
import ./requests { Change, Command, Edit }
import ./state { State }

pub fn run(edit state: State, engineer: Name, command: Command) -> Text {
  claim if succeeds {
    promises.is_carried_out(old state, state, engineer, command, result)
  }

  claim if fails refusal {
    promises.is_rightly_refused(old state, state, engineer, command, refusal)
  }

  claim if succeeds {
    promises.keeps_freezes((old state).network, state.network, engineer, command)
  }

  state.revision += 1
  match command {
    :make(Edit { name, change: some(change) }) =>
      return change_cell(edit state, engineer, name, change)
    :make(Edit { name, change: none }) => state.network.remove(name)
    :rename(name, new_name) => state.network.rename(name, new_name, engineer)
    :freeze(name, test_name) => state.network.freeze(name, Freeze { engineer, test_name })
    :thaw(name) => state.network.thaw(name, engineer)
    :accept(id) => state.network.apply(state.proposals.close(id).updates())
    :reject(id) => _ = state.proposals.close(id)
    :commit(batch) => return commit(edit state, engineer, batch)
  }

  replies.ok(state.revision)
}

fn change_cell(edit state: State, engineer: Name, name: Name, change: Change) -> Text {
  after = edits.changed_cell(state.network, name, change)
  update = Update { name, before: state.network.cells.get(name), after }
  make_or_hold(edit state, [update], (network, found) => {
    proof promises.one_clash_is_enough(network, name, after, found)
    is_given = change.gives_identity()
    renumberings = repair.find(network, update, found, is_given) catch obstacle {
      fail Refusal.clash(found, obstacle)
    }

    Proposal { author: engineer, is_batch: false, edits: [update], clashes: found, renumberings }
  })
}

fn commit(edit state: State, engineer: Name, batch: [Edit]) -> Text {
  // This is part of `run`'s claims. Proving it here, by itself, is much quicker.
  claim if fails refusal {
    promises.may_refuse_batch((old state).network, batch, refusal)
  }

  ending = edits.ending_of(state.network, batch)
  make_or_hold(edit state, ending.updates, (network, first) => {
    // These are only the first clashes that were found, but they show that the batch ends in one.
    prove ending.network.has(first[0])
    prove promises.is_planned(network, batch, first[0])
    Repair { clashes, renumberings } = batch_repair.find(ending)
    Proposal { author: engineer, is_batch: true, edits: ending.updates, clashes, renumberings }
  })
}

// Makes the updates as one change. If they would clash, it leaves the network as it was, and holds
// the proposal that `propose` makes from that network and the clashes.
fn make_or_hold(
  edit state: State,
  updates: [Update],
  propose: fn(Network, [Clash]) -> Proposal fails Refusal,
) -> Text {
  var changed = copy state.network
  changed.apply(updates) catch :clash(found, _) {
    proposal = propose(state.network, found)
    state.proposals.add(state.revision, proposal)
    return replies.proposal(state.revision, proposal) + replies.held(state.revision)
  }

  state.network = changed
  replies.ok(state.revision)
}

pub fn show(state: State, name: Name) -> Text {
  cell = state.network.cell(name)
  var reply = replies.cell(name, cell, state.network.freezes.get(name))
  for (neighbor, its) in coverage.neighbors(state.network.list(), name, cell) {
    reply.add(replies.neighbor(neighbor, its.identity))
  }

  reply + replies.ok(state.revision)
}
