// What one client has been sent about its area. A step is the difference between that and one saved
// State, so it can't hold part of a change. A client that falls behind skips ahead, and needs no
// queue.
import ./areas { Area }
import ./cells { Cell, Name }
import ./network { Freeze }
import ./proposals { Proposal, ProposalId }
import ./state { State }

pub data Mirrored { cell: Cell, freeze: Freeze? }

pub type Event =
  | cell(Name, Mirrored)
  | cell_gone(Name)
  | proposal(ProposalId, Proposal)
  | proposal_gone(ProposalId)

// The events that bring a mirror up to a revision.
pub data Step { revision: Int, events: List<Event> }

pub type Mirror {
  area: Area,
  revision: Int? = none,  // It's none until the first step.
  cells: Map<Name, Mirrored> = Map(),
  proposals: Set<ProposalId> = Set(),
}

pub fn Mirror.new(area: Area) -> Mirror { Mirror { area } }

pub fn Mirror.is_behind(self, state: State) -> Bool { @revision != state.revision }

// Returns none if nothing that it shows has changed. There's always a first step, so that a client
// knows when its mirror is complete.
pub fn Mirror.catch_up(edit self, state: State) -> Step? {
  if not @is_behind(state) { return none }
  is_first = @revision is none
  @revision = state.revision

  var events = List<Event>()
  @update_cells(state, edit events)
  @update_proposals(state, edit events)
  if is_first or not events.is_empty() { Step { revision: state.revision, events } } else { none }
}

fn Mirror.update_cells(edit self, state: State, edit events: List<Event>) {
  var cells = Map<Name, Mirrored>()
  for (name, cell) in @area.affecting(state.network.list()) {
    mirrored = Mirrored { cell, freeze: state.network.freezes.get(name) }
    if @cells.get(name) != mirrored { events.push(:cell(name, mirrored)) }
    cells[name] = mirrored
  }

  for name, _ in @cells {
    if not cells.has(name) { events.push(:cell_gone(name)) }
  }

  @cells = cells
}

fn Mirror.update_proposals(edit self, state: State, edit events: List<Event>) {
  var proposals = Set<ProposalId>()
  for row in state.proposals.open.all() {
    id = row.key()
    if not @is_concerned_by(row.value()) { continue }
    if not @proposals.has(id) { events.push(:proposal(id, row.value())) }
    proposals.add(id)
  }

  for id in @proposals {
    if not proposals.has(id) { events.push(:proposal_gone(id)) }
  }

  @proposals = proposals
}

// A repair only renumbers cells that are in its clashes, so those are covered too.
fn Mirror.is_concerned_by(self, proposal: Proposal) -> Bool {
  @area.contains(proposal.request.after.signal)
    or @cells.has(proposal.request.name)
    or proposal.clashes.any(clash => @cells.has(clash.first) or @cells.has(clash.second))
}
