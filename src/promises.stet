// What each command promises an engineer, in the terms of README.md. These functions only appear in
// claims. They share no code with the commands that they describe, but for how a held reply is
// written.
import ./areas { Area }
import ./cells { Cell, Identity, Name, Signal, Update }
import ./clashes { Clash, confuses }
import ./coverage { disks_overlap }
import ./network { Freeze, Network }
import ./proposals { Proposal, ProposalId, only_renumber }
import ./refusal { Refusal }
import ./replies
import ./requests { Change, Command, Edit }
import ./state { State }

// README.md's limit on the open proposals' lines. The claims have their own copy of it, so that a
// slip in `proposals.max_backlog` can't move both.
pub const backlog_limit = 1_200_000

// ## Every command

// A command that succeeds had the right to, did just its own job, and gets the reply that says so.
pub spec fn is_carried_out(
  was: State,
  now: State,
  engineer: Name,
  command: Command,
  reply: Str,
) -> Bool {
  is_ok = reply == "OK {now.revision}\n"
  match command {
    // An edit is made as it was asked. It may be held instead, but only if something is in its way.
    :make(Edit { name, change: some(change) }) => (is_ok and is_applied(was, now, name, change))
      or (is_held_reply(now, reply)
        and is_held(was, now, engineer, name, change)
        and not is_unhindered(was.network, name, change))
    :make(Edit { name, change: none }) =>
      is_ok and can_remove_or_freeze(was, name) and only_removes(was, now, name)
    :commit(edits) => (is_ok and is_committed(was, now, edits))
      or (is_held_reply(now, reply) and is_batch_held(was, now, engineer, edits))
    :rename(name, new_name) => is_ok
      and rename_refusal(was, engineer, name, new_name) is none
      and only_renames(was, now, name, new_name)
    :freeze(name, test_name) => is_ok
      and can_remove_or_freeze(was, name)
      and only_sets_freeze(was, now, name, Freeze { engineer, test_name })
    :thaw(name) =>
      is_ok and can_thaw(was, engineer, name) and only_sets_freeze(was, now, name, none)
    :accept(id) => is_ok and only_closes(was, now, id) and is_accepted(was, now.network, id)
    :reject(id) => is_ok and only_closes(was, now, id) and identical(now.network, was.network)
  }
}

// A command is only refused for a good reason. `draft` is the State as far as the command got.
pub spec fn is_rightly_refused(
  was: State,
  draft: State,
  engineer: Name,
  command: Command,
  refusal: Refusal,
) -> Bool {
  is_justified = match command {
    :make(Edit { name, change: some(change) }) => not is_unhindered(was.network, name, change)
    :make(Edit { name, change: none }) | :freeze(name, _) => not can_remove_or_freeze(was, name)
    :commit(edits) => may_refuse_batch(was.network, edits, refusal)
    :rename(name, new_name) => rename_refusal(was, engineer, name, new_name) == refusal
    :thaw(name) => not can_thaw(was, engineer, name)
    :accept(id) => may_refuse_accept(was, draft.network, id, refusal)
    :reject(id) => was.proposals.open.row(id) is none and identical(draft.network, was.network)
  }

  // Only an edit or a batch is refused for the backlog, and only if holding it passed the limit.
  is_backlog_full = command is :make(Edit { change: some(_), .. }) | :commit(_)
    and draft.proposals.backlog() > backlog_limit
  is_justified and (refusal is not :clash(_, some(:backlog)) or is_backlog_full)
}

// A frozen cell keeps its identity. Only the engineer who froze it can take its name away, by a
// RENAME, or its freeze, by a THAW.
pub spec fn keeps_freezes(was: Network, now: Network, engineer: Name, command: Command) -> Bool {
  every name: Name {
    if was.freezes.row(name) is some(freeze) {
      new_name = name_after(command, name)
      is_own = freeze.engineer == engineer
      now.cells.row(new_name)?.identity == was.cells.row(name)?.identity
        and (new_name == name or is_own)
        and (now.freezes.row(new_name) == freeze or (is_own and command == :thaw(name)))
    }
  }
}

// The reply is the proposal that the new revision saved, and then HELD.
spec fn is_held_reply(now: State, reply: Str) -> Bool {
  now.proposals.open.row(now.revision) is some(proposal)
    and reply == replies.proposal(now.revision, proposal) + replies.held(now.revision)
}

// ## Edits

// The cell has the setting that the edit gives it, and the rest are as they were.
pub spec fn is_asked_for(change: Change, was: Cell?, now: Cell) -> Bool {
  match change {
    :add(signal, wanted) =>
      was is none and now.signal == signal and (wanted is none or wanted == now.identity)
    :move(x, y) => was is some(it) and now == Cell { ..it, signal: Signal { ..it.signal, x, y } }
    :set_power(power) => was is some(it)
      and now == Cell { ..it, signal: Signal { ..it.signal, power } }
    :set_channel(channel) => was is some(it)
      and now == Cell { ..it, signal: Signal { ..it.signal, channel } }
    :set_identity(identity) => was is some(it) and now == Cell { ..it, identity }
  }
}

// Nothing stands in the way of putting `cell` under `name`.
pub spec fn is_allowed(network: Network, name: Name, cell: Cell) -> Bool {
  was = network.cells.row(name)
  (network.freezes.row(name) is none or was?.identity == cell.identity)
    and network.cells.size() <= (if was is none { 9_999 } else { 10_000 })
    and leaves_no_clash(network, name, cell)
}

// Nothing is in the edit's way. For an ADD with no identity, any that fits will do.
spec fn is_unhindered(network: Network, name: Name, change: Change) -> Bool {
  any cell: Cell {
    is_asked_for(change, network.cells.row(name), cell) and is_allowed(network, name, cell)
  }
}

spec fn is_applied(was: State, now: State, name: Name, change: Change) -> Bool {
  now.network.cells.row(name) is some(cell)
    and is_asked_for(change, was.network.cells.row(name), cell)
    and keeps_other_cells(was, now, name)
    and identical(now.network.freezes, was.network.freezes)
    and identical(now.proposals, was.proposals)
}

spec fn keeps_other_cells(was: State, now: State, name: Name) -> Bool {
  every other: Name {
    if other != name { now.network.cells.row(other) == was.network.cells.row(other) }
  }
}

// The edit is saved as a proposal under the new revision, with clashes that it really would leave,
// and the network is as it was. If another proposal was closed to make room, it's the same
// engineer's.
spec fn is_held(was: State, now: State, engineer: Name, name: Name, change: Change) -> Bool {
  now.proposals.open.row(now.revision) is some(proposal)
    and proposal.author == engineer
    and not proposal.is_batch
    and proposal.edits is [request]
    and request.name == name
    and request.before == was.network.cells.row(name)
    and request.after is some(cell)
    and is_asked_for(change, was.network.cells.row(name), cell)
    and would_leave(was.network, name, cell, proposal.clashes)
    and is_fair_repair(was.network, proposal, name, change)
    and identical(now.network, was.network)
    and keeps_others_proposals(was, now, engineer)
}

spec fn keeps_others_proposals(was: State, now: State, engineer: Name) -> Bool {
  every id: ProposalId {
    if was.proposals.open.row(id) is some(other) and other.author != engineer {
      now.proposals.open.row(id) == other
    }
  }
}

// The repair only renumbers, and not a frozen cell or one whose identity the engineer has just
// given.
spec fn is_fair_repair(network: Network, proposal: Proposal, name: Name, change: Change) -> Bool {
  only_renumber(proposal.renumberings, proposal.edits) and every update in proposal.renumberings {
    network.freezes.row(update.name) is none
      and not (update.name == name and change is :add(_, _) | :set_identity(_))
  }
}

// ## Accepting a proposal

// The proposal has done just what it says, to cells that were still as it found them. That's no
// more than its lines showed, since `State.rules` proves that `are_as_shown` always holds.
spec fn is_accepted(was: State, now: Network, id: ProposalId) -> Bool {
  was.proposals.open.row(id) is some(proposal)
    and now.follows(was.network, proposal.edits + proposal.renumberings)
    and (not was.proposals.are_as_shown() or is_as_read(was.network, now, proposal))
}

// If its cells are as it found them, and no freeze or limit is in its way, an open proposal is only
// refused for clashes that it leaves.
spec fn may_refuse_accept(was: State, draft: Network, id: ProposalId, refusal: Refusal) -> Bool {
  proposal = was.proposals.open.row(id) else return true
  updates = proposal.edits + proposal.renumberings
  if not was.network.is_ready_for(updates) or not was.network.has_room_for(updates) { return true }
  refusal is :clash(found, none) and draft.follows(was.network, updates) and draft.has_all(found)
}

// The network is as a reader of the proposal would expect. It has the cell on the PROPOSAL line, or
// follows the EDIT and DROP lines, and then each RENUMBER line's cell has that line's identity.
// Nothing else about any cell has changed.
spec fn is_as_read(was: Network, now: Network, proposal: Proposal) -> Bool {
  are_renumbered = every update in proposal.renumberings {
    cell_after_all(was, proposal.edits, update.name) is some(cell)
      and update.after is some(after)
      and now.cells.row(update.name) == Cell { ..cell, identity: after.identity }
  }

  are_renumbered and every name: Name {
    if every update in proposal.renumberings { update.name != name } {
      now.cells.row(name) == cell_after_all(was, proposal.edits, name)
    }
  }
}

// What would be under `name` after these updates.
spec fn cell_after_all(network: Network, updates: [Update], name: Name) -> Cell? {
  at = updates.find_last_where(update => update.name == name) else return network.cells.row(name)
  updates[at].after
}

// ## Clashes

// What would be under the name `other`, if `cell` were put under `name`.
spec fn cell_after(network: Network, name: Name, cell: Cell, other: Name) -> Cell? {
  if other == name { cell } else { network.cells.row(other) }
}

pub spec fn leaves_no_clash(network: Network, name: Name, cell: Cell) -> Bool {
  every via: Name, a: Name, b: Name {
    if a != b
        and cell_after(network, name, cell, via) is some(hub)
        and cell_after(network, name, cell, a) is some(first)
        and cell_after(network, name, cell, b) is some(second) {
      not confuses(hub, first, second)
    }
  }
}

// There's at least one of these clashes, and putting `cell` under `name` would leave them all.
spec fn would_leave(network: Network, name: Name, cell: Cell, found: [Clash]) -> Bool {
  not found.is_empty() and every clash in found {
    cell_after(network, name, cell, clash.via else clash.first) is some(hub)
      and cell_after(network, name, cell, clash.first) is some(first)
      and cell_after(network, name, cell, clash.second) is some(second)
      and clash.is_true_of(hub, first, second)
  }
}

pub proof fn one_clash_is_enough(network: Network, name: Name, cell: Cell, found: [Clash]) {
  require would_leave(network, name, cell, found)
  claim not leaves_no_clash(network, name, cell)
}

// One of the clash's two cells is now in the area, or else it's through a cell that is, and that
// the proposal's edits would still leave as a neighbor of the first.
pub spec fn is_clash_in(area: Area, network: Network, proposal: Proposal, clash: Clash) -> Bool {
  is_at = is_in(area, network, clash.first) or is_in(area, network, clash.second)
  is_at
    or (clash.via is some(via)
      and is_in(area, network, via)
      and cell_after_all(network, proposal.edits, via) is some(hub)
      and cell_after_all(network, proposal.edits, clash.first) is some(first)
      and disks_overlap(hub.signal, first.signal))
}

spec fn is_in(area: Area, network: Network, name: Name) -> Bool {
  network.cells.row(name) is some(cell) and area.contains(cell.signal)
}

// ## Batches

// What a batch's edits say that a cell should be. With no identity, the server picks one.
pub data Plan { signal: Signal, identity: Identity?, is_given: Bool = false }

// Returns none if there should be no such cell.
pub spec fn planned(network: Network, edits: [Edit], name: Name) -> Plan? {
  claim if every it in edits { it.name != name } { result == plan_of(network.cells.row(name)) }

  last = edits.last() else return plan_of(network.cells.row(name))
  was = planned(network, edits[..edits.size - 1], name)
  if last.name == name { plan_after(was, last.change) } else { was }
}

spec fn plan_of(cell: Cell?) -> Plan? {
  it = try cell
  Plan { signal: it.signal, identity: it.identity }
}

pub spec fn plan_after(was: Plan?, change: Change?) -> Plan? {
  if change is some(:add(signal, identity)) {
    return Plan { signal, identity, is_given: identity is not none }
  }

  it = try was
  match change {
    some(:move(x, y)) => Plan { ..it, signal: Signal { ..it.signal, x, y } }
    some(:set_power(power)) => Plan { ..it, signal: Signal { ..it.signal, power } }
    some(:set_channel(channel)) => Plan { ..it, signal: Signal { ..it.signal, channel } }
    some(:set_identity(identity)) => Plan { ..it, identity, is_given: true }
    some(:add(_, _)) | none => none
  }
}

// The edit finds its cell, or for an ADD finds none, and doesn't renumber or remove a frozen one.
pub spec fn can_make(network: Network, was: Plan?, next: Edit) -> Bool {
  (was is none) == (next.change is some(:add(_, _)))
    and (network.freezes.row(next.name) is none
      or (was is some(it)
        and plan_after(was, next.change) is some(now)
        and now.identity == it.identity))
}

pub spec fn can_make_all(network: Network, edits: [Edit]) -> Bool {
  every i in 0..edits.size {
    can_make(network, planned(network, edits[..i], edits[i].name), edits[i])
  }
}

spec fn fits_plan(cell: Cell?, plan: Plan?) -> Bool {
  cell?.signal == plan?.signal and (plan?.identity is none or plan?.identity == cell?.identity)
}

// Every cell is as the edits say. One that they don't name is planned to stay as it was.
pub spec fn is_as_planned(was: Network, now: Network, edits: [Edit]) -> Bool {
  every name: Name { fits_plan(now.cells.row(name), planned(was, edits, name)) }
}

// The edits themselves call for this clash, so it isn't down to an identity that the server picked.
pub spec fn is_planned(network: Network, edits: [Edit], clash: Clash) -> Bool {
  planned(network, edits, clash.via else clash.first) is some(hub)
    and planned(network, edits, clash.first) is some(first)
    and planned(network, edits, clash.second) is some(second)
    and clash.first != clash.second
    and first.identity == clash.identity
    and second.identity == clash.identity
    and disks_overlap(hub.signal, first.signal)
    and disks_overlap(hub.signal, second.signal)
}

// The batch's end state has a clash, and has each of these.
spec fn ends_in_clashes(network: Network, edits: [Edit], found: [Clash]) -> Bool {
  (any clash: Clash { is_planned(network, edits, clash) })
    and every clash in found { is_planned(network, edits, clash) }
}

// A batch is only refused for clashes that its end state has. If each edit can be made in its turn,
// only room or identities can stop it otherwise.
pub spec fn may_refuse_batch(network: Network, edits: [Edit], refusal: Refusal) -> Bool {
  if refusal is :clash(found, _) { return ends_in_clashes(network, edits, found) }
  refusal is :full | :exhausted(_) or not can_make_all(network, edits)
}

spec fn is_committed(was: State, now: State, edits: [Edit]) -> Bool {
  can_make_all(was.network, edits)
    and is_as_planned(was.network, now.network, edits)
    and identical(now.network.freezes, was.network.freezes)
    and identical(now.proposals, was.proposals)
}

// The same as `is_held`, for a batch.
spec fn is_batch_held(was: State, now: State, engineer: Name, edits: [Edit]) -> Bool {
  now.proposals.open.row(now.revision) is some(proposal)
    and proposal.author == engineer
    and proposal.is_batch
    and can_make_all(was.network, edits)
    and lists_plans(was.network, edits, proposal.edits)
    and ends_in_clashes(was.network, edits, proposal.clashes)
    and is_fair_batch_repair(was.network, proposal, edits)
    and identical(now.network, was.network)
    and keeps_others_proposals(was, now, engineer)
}

// There's one update for each cell that the edits name, from how it is to how they say it should
// be.
pub spec fn lists_plans(network: Network, edits: [Edit], updates: [Update]) -> Bool {
  has_each = every it in edits {
    any update in updates { update.name == it.name }
  }

  has_each and every i, update in updates {
    (any it in edits { it.name == update.name })
      and update.before == network.cells.row(update.name)
      and fits_plan(update.after, planned(network, edits, update.name))
      and every j in 0..i { updates[j].name != update.name }
  }
}

spec fn is_fair_batch_repair(network: Network, proposal: Proposal, edits: [Edit]) -> Bool {
  only_renumber(proposal.renumberings, proposal.edits) and every update in proposal.renumberings {
    network.freezes.row(update.name) is none
      and planned(network, edits, update.name)?.is_given == false
  }
}

// ## Renames

// What the cell that had this name is called once the command has succeeded.
spec fn name_after(command: Command, name: Name) -> Name {
  if command is :rename(renamed, new_name) and renamed == name { new_name } else { name }
}

// A rename only needs its cell, a free name and no other engineer's freeze, in that order.
spec fn rename_refusal(state: State, engineer: Name, name: Name, new_name: Name) -> Refusal? {
  if state.network.cells.row(name) is none { return :missing(name) }
  if state.network.cells.row(new_name) is not none { return :exists(new_name) }
  freeze = try state.network.freezes.row(name)
  if freeze.engineer == engineer { none } else { :frozen(name) }
}

// The cell and any freeze are under the new name, as they were under the old one, which has
// neither. Nothing else has changed, even in a proposal that names the cell.
spec fn only_renames(was: State, now: State, name: Name, new_name: Name) -> Bool {
  others_are_kept = every other: Name {
    if other != name and other != new_name {
      now.network.cells.row(other) == was.network.cells.row(other)
        and now.network.freezes.row(other) == was.network.freezes.row(other)
    }
  }

  others_are_kept
    and now.network.cells.row(new_name) == was.network.cells.row(name)
    and now.network.freezes.row(new_name) == was.network.freezes.row(name)
    and now.network.cells.row(name) is none
    and now.network.freezes.row(name) is none
    and identical(now.proposals, was.proposals)
}

// ## The other commands

spec fn can_remove_or_freeze(state: State, name: Name) -> Bool {
  state.network.cells.row(name) is not none and state.network.freezes.row(name) is none
}

spec fn can_thaw(state: State, engineer: Name, name: Name) -> Bool {
  state.network.cells.row(name) is not none
    and state.network.freezes.row(name)?.engineer == engineer
}

spec fn only_removes(was: State, now: State, name: Name) -> Bool {
  now.network.cells.row(name) is none
    and keeps_other_cells(was, now, name)
    and identical(now.network.freezes, was.network.freezes)
    and identical(now.proposals, was.proposals)
}

spec fn only_sets_freeze(was: State, now: State, name: Name, freeze: Freeze?) -> Bool {
  now.network.freezes.row(name) == freeze
    and now.network.freezes.differs_only_at(was.network.freezes, name)
    and identical(now.network.cells, was.network.cells)
    and identical(now.proposals, was.proposals)
}

// Of the proposals and the freezes, all that changes is that this open proposal is closed.
spec fn only_closes(was: State, now: State, id: ProposalId) -> Bool {
  was.proposals.open.row(id) is not none
    and now.proposals.open.row(id) is none
    and now.proposals.open.differs_only_at(was.proposals.open, id)
    and identical(now.network.freezes, was.network.freezes)
}
