// Carries out requests, and returns their replies. A command edits a draft of the State, which is
// discarded if it's refused, so it doesn't have to undo its earlier edits.
import ./batch_repair
import ./cells { Cell, Name, Signal, Update }
import ./coverage
import ./edits
import ./network { Freeze, Network }
import ./promises
import ./proposals { Proposal }
import ./refusal { Refusal }
import ./repair
import ./replies
import ./requests { Change, Command, Edit }
import ./state { State }

pub fn run(edit state: State, engineer: Name, command: Command) -> Text {
  claim if succeeds {
    promises.is_carried_out(old state, state, engineer, command, result)
  }

  claim if fails refusal {
    promises.is_rightly_refused(old state, state, engineer, command, refusal)
  }

  claim if succeeds {
    promises.keeps_freezes((old state).network, state.network, engineer, command)
  }

  state.revision += 1
  match command {
    :make(Edit { name, change: some(change) }) =>
      return change_cell(edit state, engineer, name, change)
    :make(Edit { name, change: none }) => state.network.remove(name)
    :rename(name, new_name) => state.network.rename(name, new_name, engineer)
    :freeze(name, test_name) => state.network.freeze(name, Freeze { engineer, test_name })
    :thaw(name) => state.network.thaw(name, engineer)
    :accept(id) => state.network.apply(state.proposals.close(id).updates())
    :reject(id) => _ = state.proposals.close(id)
    :commit(batch) => return commit(edit state, engineer, batch)
  }

  replies.ok(state.revision)
}

// Makes the change, or holds it as a proposal if it would clash.
fn change_cell(edit state: State, engineer: Name, name: Name, change: Change) -> Text {
  after = edits.changed_cell(state.network, name, change)
  request = Update { name, before: state.network.cells.get(name), after }
  var changed = copy state.network
  changed.apply([request]) catch :clash(found, _) {
    proof promises.one_clash_is_enough(state.network, name, after, found)
    is_pinned = change is :add(_, _) | :set_identity(_)
    renumberings = repair.find(state.network, request, found, is_pinned) catch obstacle {
      fail Refusal.clash(found, obstacle)
    }

    proposal = Proposal {
      author: engineer,
      is_batch: false,
      edits: [request],
      clashes: found,
      renumberings,
    }

    return hold(edit state, proposal)
  }

  state.network = changed
  replies.ok(state.revision)
}

// Makes all of the edits, or holds them as one proposal if their end state would clash.
fn commit(edit state: State, engineer: Name, batch: [Edit]) -> Text {
  // This is part of `run`'s claims. Proving it here, by itself, is much quicker.
  claim if fails refusal {
    promises.may_refuse_batch((old state).network, batch, refusal)
  }

  ending = edits.ending_of(state.network, batch)
  var changed = copy state.network
  changed.apply(ending.updates) catch :clash(first, _) {
    prove every name: Name { changed.cells.row(name) == ending.network.cells.row(name) }
    prove ending.network.has(first[0])
    prove promises.is_planned(state.network, batch, first[0])
    found = batch_repair.find(ending)
    proposal = Proposal {
      author: engineer,
      is_batch: true,
      edits: ending.updates,
      clashes: found.clashes,
      renumberings: found.renumberings,
    }

    return hold(edit state, proposal)
  }

  state.network = changed
  replies.ok(state.revision)
}

fn hold(edit state: State, proposal: Proposal) -> Text {
  state.proposals.add(state.revision, proposal)
  replies.proposal(state.revision, proposal) + replies.held(state.revision)
}

pub fn show(state: State, name: Name) -> Text {
  cell = state.network.cell(name)
  var reply = replies.cell(name, cell, state.network.freezes.get(name))
  for (neighbor, its) in coverage.neighbors(state.network.list(), name, cell) {
    reply.add(replies.neighbor(neighbor, its.identity))
  }

  reply + replies.ok(state.revision)
}
