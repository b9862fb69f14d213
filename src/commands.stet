// Carries out requests, and returns their replies. A command edits a draft of the State, which is
// discarded if it's refused, so it doesn't have to undo its earlier edits.
import ./batch_repair
import ./cells { Cell, Name, Signal, Update }
import ./coverage
import ./edits
import ./network { Freeze, Network }
import ./promises
import ./proposals { Proposal }
import ./refusal { Refusal }
import ./repair
import ./replies
import ./requests { Change, Command, Edit }
import ./state { State }

pub fn run(edit state: State, engineer: Name, command: Command) -> Text {
  // A freeze lasts until the engineer who made it thaws that cell, whatever it's then called.
  claim every name: Name {
    if succeeds and (old state).network.freezes.row(name) is some(freeze) {
      state.network.freezes.row(promises.name_after(command, name)) == freeze
        or (command is :thaw(thawed) and thawed == name and engineer == freeze.engineer)
    }
  }

  // A frozen cell still has its identity, under the name that it now has.
  claim every name: Name {
    if succeeds
        and (old state).network.freezes.row(name) is not none
        and (old state).network.cells.row(name) is some(cell) {
      state.network.cells.row(promises.name_after(command, name))?.identity == cell.identity
    }
  }

  // No command of another engineer's takes a name from its frozen cell.
  claim every name: Name {
    if succeeds and (old state).network.freezes.row(name) is some(freeze) {
      freeze.engineer == engineer
        or (state.network.freezes.row(name) == freeze
          and state.network.cells.row(name)?.identity
            == (old state).network.cells.row(name)?.identity)
    }
  }

  // Accepting a proposal does just what it says, to cells that are still as it found them.
  claim if succeeds and command is :accept(id) {
    (old state).proposals.open.row(id) is some(proposal)
      and state.network.follows((old state).network, proposal.edits + proposal.renumberings)
      and promises.only_closes(old state, state, id)
  }

  // It does no more than its lines showed. `State.rules` proves that `are_as_shown` always holds.
  claim if succeeds and command is :accept(id) and (old state).proposals.are_as_shown() {
    (old state).proposals.open.row(id) is some(proposal)
      and promises.is_as_read((old state).network, state.network, proposal)
  }

  // If its cells are as it found them, and no freeze or limit is in its way, it's only refused for
  // clashes that it leaves.
  claim if command is :accept(id) and (old state).proposals.open.row(id) is some(proposal) {
    updates = proposal.edits + proposal.renumberings
    if (old state).network.is_ready_for(updates) and (old state).network.has_room_for(updates) {
      succeeds
        or (fails :clash(found, none)
          and state.network.follows((old state).network, updates)
          and state.network.has_all(found))
    }
  }

  // An edit is made as it was asked and gets OK, or else is held, and gets the proposal as it's
  // saved.
  claim if succeeds and command is :make(Edit { name, change: some(change) }) {
    (promises.is_applied(old state, state, name, change) and result == "OK {state.revision}\n")
      or (promises.is_held(old state, state, engineer, name, change)
        and state.proposals.open.row(state.revision) is some(proposal)
        and result == replies.proposal(state.revision, proposal) + replies.held(state.revision))
  }

  // An edit is made if nothing is in its way. For an ADD with no identity, any that fits will do.
  claim every cell: Cell {
    if command is :make(Edit { name, change: some(change) })
        and promises.is_asked_for(change, (old state).network.cells.row(name), cell)
        and promises.is_allowed((old state).network, name, cell) {
      succeeds
        and promises.is_applied(old state, state, name, change)
        and result == "OK {state.revision}\n"
    }
  }

  // A batch leaves every cell as its edits say and gets OK, or else is held whole.
  claim if succeeds and command is :commit(batch) {
    (promises.is_committed(old state, state, batch) and result == "OK {state.revision}\n")
      or (promises.is_batch_held(old state, state, engineer, batch)
        and state.proposals.open.row(state.revision) is some(proposal)
        and result == replies.proposal(state.revision, proposal) + replies.held(state.revision))
  }

  // It's only refused for clashes that its end state has.
  claim if command is :commit(batch) and fails :clash(found, _) {
    promises.ends_in_clashes((old state).network, batch, found)
  }

  // It's refused if an edit can't be made in its turn. Otherwise only room, identities or a clash
  // can stop it.
  claim if command is :commit(batch) {
    if promises.can_make_all((old state).network, batch) {
      succeeds or fails :full | :exhausted(_) | :clash(_, _)
    } else {
      fails
    }
  }

  // Only an edit or a batch is refused for the backlog, and only if holding it passed the limit.
  // The claims above rule that out for one with no clash.
  claim if fails :clash(_, some(:backlog)) {
    command is :make(Edit { change: some(_), .. }) | :commit(_)
      and state.proposals.backlog() > promises.backlog_limit
  }

  // A rename only needs its cell, a free name and no other engineer's freeze. It changes nothing
  // but that cell's name.
  claim if command is :rename(name, new_name) {
    if (old state).network.cells.row(name) is none {
      fails :missing(blamed) and blamed == name
    } else if (old state).network.cells.row(new_name) is not none {
      fails :exists(blamed) and blamed == new_name
    } else if (old state).network.freezes.row(name) is some(freeze)
        and freeze.engineer != engineer {
      fails :frozen(blamed) and blamed == name
    } else {
      succeeds and promises.only_renames(old state, state, name, new_name)
    }
  }

  // Each of the rest succeeds just when it should, and does only its own job.
  claim if command is :make(Edit { name, change: none }) {
    succeeds == promises.can_remove_or_freeze(old state, name)
      and (fails or promises.only_removes(old state, state, name))
  }

  claim if command is :freeze(name, test_name) {
    succeeds == promises.can_remove_or_freeze(old state, name)
      and (fails
        or promises.only_sets_freeze(old state, state, name, Freeze { engineer, test_name }))
  }

  claim if command is :thaw(name) {
    succeeds == promises.can_thaw(old state, engineer, name)
      and (fails or promises.only_sets_freeze(old state, state, name, none))
  }

  claim if command is :reject(id) {
    succeeds == ((old state).proposals.open.row(id) is not none)
      and (fails or promises.only_closes(old state, state, id))
      and identical(state.network, (old state).network)
  }

  claim if succeeds and command is not :make(Edit { change: some(_), .. }) | :commit(_) {
    result == "OK {state.revision}\n"
  }

  state.revision += 1
  match command {
    :make(Edit { name, change: some(change) }) =>
      return change_cell(edit state, engineer, name, change)
    :make(Edit { name, change: none }) => state.network.remove(name)
    :rename(name, new_name) => state.network.rename(name, new_name, engineer)
    :freeze(name, test_name) => state.network.freeze(name, Freeze { engineer, test_name })
    :thaw(name) => state.network.thaw(name, engineer)
    :accept(id) => state.network.apply(state.proposals.close(id).updates())
    :reject(id) => _ = state.proposals.close(id)
    :commit(batch) => return commit(edit state, engineer, batch)
  }

  replies.ok(state.revision)
}

// Makes the change, or holds it as a proposal if it would clash.
fn change_cell(edit state: State, engineer: Name, name: Name, change: Change) -> Text {
  after = edits.changed_cell(state.network, name, change)
  request = Update { name, before: state.network.cells.get(name), after }
  var changed = copy state.network
  changed.apply([request]) catch :clash(found, _) {
    proof promises.one_clash_is_enough(state.network, name, after, found)
    is_pinned = change is :add(_, _) | :set_identity(_)
    renumberings = repair.find(state.network, request, found, is_pinned) catch obstacle {
      fail Refusal.clash(found, obstacle)
    }

    proposal = Proposal {
      author: engineer,
      is_batch: false,
      edits: [request],
      clashes: found,
      renumberings,
    }

    return hold(edit state, proposal)
  }

  state.network = changed
  replies.ok(state.revision)
}

// Makes all of the edits, or holds them as one proposal if their end state would clash.
fn commit(edit state: State, engineer: Name, batch: [Edit]) -> Text {
  claim if succeeds {
    (promises.is_committed(old state, state, batch) and result == "OK {state.revision}\n")
      or (promises.is_batch_held(old state, state, engineer, batch)
        and state.proposals.open.row(state.revision) is some(proposal)
        and result == replies.proposal(state.revision, proposal) + replies.held(state.revision))
  }

  claim if fails :clash(found, _) { promises.ends_in_clashes((old state).network, batch, found) }

  claim if promises.can_make_all((old state).network, batch) {
    succeeds or fails :full | :exhausted(_) | :clash(_, _)
  } else {
    fails
  }

  claim if fails :clash(_, some(:backlog)) { state.proposals.backlog() > promises.backlog_limit }

  ending = edits.ending_of(state.network, batch)
  var changed = copy state.network
  changed.apply(ending.updates) catch :clash(first, _) {
    prove every name: Name { changed.cells.row(name) == ending.network.cells.row(name) }
    prove ending.network.has(first[0])
    prove promises.is_planned(state.network, batch, first[0])
    found = batch_repair.find(ending)
    proposal = Proposal {
      author: engineer,
      is_batch: true,
      edits: ending.updates,
      clashes: found.clashes,
      renumberings: found.renumberings,
    }

    return hold(edit state, proposal)
  }

  state.network = changed
  replies.ok(state.revision)
}

fn hold(edit state: State, proposal: Proposal) -> Text {
  state.proposals.add(state.revision, proposal)
  replies.proposal(state.revision, proposal) + replies.held(state.revision)
}

pub fn show(state: State, name: Name) -> Text {
  cell = state.network.cell(name)
  var reply = replies.cell(name, cell, state.network.freezes.get(name))
  for (neighbor, its) in coverage.neighbors(state.network.list(), name, cell) {
    reply.add(replies.neighbor(neighbor, its.identity))
  }

  reply + replies.ok(state.revision)
}
