// What one client has been sent about its area. A step is the difference between that and one saved
// State, so it can't hold part of a change. A client that falls behind skips ahead, and needs no
// queue.
import ./areas { Area, Survey }
import ./cells { Cell, Name, NamedCell }
import ./clashes { Clash }
import ./coverage
import ./network { Freeze, Network }
import ./promises
import ./proposals { Proposal, ProposalId, Proposals }
import ./state { State }

pub data Mirrored { cell: Cell, freeze: Freeze? }

// `cell` is the one that has this name in the network.
fn Mirrored.new(network: Network, name: Name, cell: Cell) -> Mirrored {
  Mirrored { cell, freeze: network.freezes.get(name) }
}

// The rows of one table that a client has to be sent, and those that it has to drop, by their keys.
pub data Changes<K> { sent: List<K> = [], gone: List<K> = [] }

fn Changes.is_empty(self) -> Bool { @sent.is_empty() and @gone.is_empty() }

// The changes that bring a mirror up to a State. They can cover every cell, and a proposal can run
// to 20,000 lines. So they only name the rows of `state`, which shares those with the store.
pub data Step { cells: Changes<Name>, proposals: Changes<ProposalId>, state: State }

pub fn Step.mirrored(self, name: Name) -> Mirrored? {
  Mirrored(@state.network, name, try @state.network.cells.get(name))
}

pub type Mirror {
  area: Area,
  revision: Int? = none,  // It's none until the first step.
  cells: Map<Name, Mirrored> = Map(),
  proposals: Set<ProposalId> = Set(),
}

pub fn Mirror.new(area: Area) -> Mirror {
  claim result.area == area and result.revision is none
  claim result.cells.is_empty() and result.proposals.is_empty()

  Mirror { area }
}

pub fn Mirror.is_behind(self, state: State) -> Bool { @revision != state.revision }

// Returns none if nothing that it shows has changed. There's always a first step, so that a client
// knows when its mirror is complete.
pub fn Mirror.catch_up(edit self, state: State) -> Step? {
  // Each saved change raises the revision (`State.rules`), so a mirror that already has this one
  // has already been shown this State.
  claim if old @revision == state.revision {
    identical(self, old self)
  } else {
    shows(@area, @cells, state.network) and @shows_proposals(state)
  }

  claim if result is some(step) {
    identical(step.state, state)
      and lead_to_cells(step.cells, old @cells, @cells)
      and lead_to_proposals(step.proposals, old @proposals, @proposals)
  } else {
    old @revision is not none and @cells == old @cells and @proposals == old @proposals
  }

  claim if result is some(step) {
    every name, mirrored in @cells { step.mirrored(name) == mirrored }
  }

  claim @revision == state.revision and @area == old @area

  if not @is_behind(state) { return none }
  is_first = @revision is none
  @revision = state.revision

  survey = Survey(@area, state.network.list())
  cells = cells_for(survey, state.network)
  changed_cells = cell_changes(@cells, cells)
  @cells = cells

  proposals = proposals_for(survey, @cells, state.proposals)
  changed_proposals = proposal_changes(@proposals, proposals)
  @proposals = proposals

  if not is_first and changed_cells.is_empty() and changed_proposals.is_empty() { return none }
  Step { cells: changed_cells, proposals: changed_proposals, state: copy state }
}

// ## Which cells it has

// The cells are just those that affect the area, each as it is in the network.
spec fn shows(area: Area, cells: Map<Name, Mirrored>, network: Network) -> Bool {
  every name: Name {
    if network.cells.row(name) is some(cell)
        and area.is_affected_by(network.cells.entries(), cell) {
      cells.get(name) is some(it) and it.cell == cell and it.freeze == network.freezes.row(name)
    } else {
      not cells.has(name)
    }
  }
}

fn cells_for(survey: Survey, network: Network) -> Map<Name, Mirrored> {
  proved require survey.all == network.cells.entries()
  claim shows(survey.area, result, network)

  var cells = Map<Name, Mirrored>()
  affecting = survey.affecting()
  for at, (name, cell) in affecting {
    invariant every (done, _) in affecting[..at] { cells.has(done) }
    invariant every done, it in cells {
      network.cells.row(done) == it.cell
        and it.freeze == network.freezes.row(done)
        and survey.area.is_affected_by(network.cells.entries(), it.cell)
    }

    cells[name] = Mirrored(network, name, cell)
  }

  cells
}

// ## Which proposals it has

// The proposals are just the open ones that concern the area.
spec fn Mirror.shows_proposals(self, state: State) -> Bool {
  every id: ProposalId {
    @proposals.has(id)
      == (state.proposals.open.row(id) is some(it)
        and concerns(it, @area, @cells, state.network.cells.entries()))
  }
}

spec fn concerns(
  proposal: Proposal,
  area: Area,
  cells: Map<Name, Mirrored>,
  all: [NamedCell],
) -> Bool {
  has_edited_cell = any update in proposal.edits {
    cells.has(update.name)
      or (update.after is some(cell)
        and (area.contains(cell.signal) or area.is_reached_by(all, cell.signal)))
  }

  has_edited_cell
    or any clash in proposal.clashes { cells.has(clash.first) or cells.has(clash.second) }
}

// Whatever else concerns a mirror, it isn't left unaware of a clash at or through its own cells.
pub proof fn no_clash_is_missed(mirror: Mirror, state: State, id: ProposalId, clash: Clash) {
  require shows(mirror.area, mirror.cells, state.network) and mirror.shows_proposals(state)
  claim if state.proposals.open.row(id) is some(proposal)
      and proposal.clashes.has(clash)
      and promises.is_clash_in(mirror.area, state.network, proposal, clash) {
    mirror.proposals.has(id)
  }

  coverage.overlap_is_mutual()
}

fn proposals_for(
  survey: Survey,
  cells: Map<Name, Mirrored>,
  proposals: Proposals,
) -> Set<ProposalId> {
  claim every id: ProposalId {
    result.has(id)
      == (proposals.open.row(id) is some(it) and concerns(it, survey.area, cells, survey.all))
  }

  var ids = Set<ProposalId>()
  for row in proposals.open.all() {
    invariant every done: ProposalId {
      ids.has(done)
        == (not _rest.rows_left().has(done)
          and proposals.open.row(done) is some(it)
          and concerns(it, survey.area, cells, survey.all))
    }

    if row.read(proposal => is_of_concern(proposal, survey, cells)) { ids.add(row.key()) }
  }

  ids
}

// A repair only renumbers cells that are in its clashes, so those are covered too.
fn is_of_concern(proposal: Proposal, survey: Survey, cells: Map<Name, Mirrored>) -> Bool {
  claim result == concerns(proposal, survey.area, cells, survey.all)

  has_edited_cell = proposal.edits.any(update => {
    cells.has(update.name)
      or (update.after is some(cell)
        and (survey.area.contains(cell.signal) or survey.is_reached_by(cell.signal)))
  })

  has_edited_cell
    or proposal.clashes.any(clash => cells.has(clash.first) or cells.has(clash.second))
}

// ## What a step holds

// A client that has `was`, and applies the changes in any order, then has `now`. A cell is sent as
// `Step.mirrored` gives it.
spec fn lead_to_cells(
  changes: Changes<Name>,
  was: Map<Name, Mirrored>,
  now: Map<Name, Mirrored>,
) -> Bool {
  (every name in changes.sent { now.has(name) })
    and (every name in changes.gone { not now.has(name) })
    and (every name, mirrored in now { was.get(name) == mirrored or changes.sent.has(name) })
    and (every name, _ in was { now.has(name) or changes.gone.has(name) })
}

// The same, for proposals. One that a client has can't change (`State.rules`).
spec fn lead_to_proposals(
  changes: Changes<ProposalId>,
  was: Set<ProposalId>,
  now: Set<ProposalId>,
) -> Bool {
  (every id in changes.sent { now.has(id) })
    and (every id in changes.gone { not now.has(id) })
    and (every id in now { was.has(id) or changes.sent.has(id) })
    and (every id in was { now.has(id) or changes.gone.has(id) })
}

fn cell_changes(was: Map<Name, Mirrored>, now: Map<Name, Mirrored>) -> Changes<Name> {
  claim lead_to_cells(result, was, now)

  var changes = Changes<Name> {}
  for name, mirrored in now {
    if was.get(name) != mirrored { changes.sent.push(name) }
  }

  for name, _ in was {
    if not now.has(name) { changes.gone.push(name) }
  }

  changes
}

fn proposal_changes(was: Set<ProposalId>, now: Set<ProposalId>) -> Changes<ProposalId> {
  claim lead_to_proposals(result, was, now)

  Changes { sent: now.difference(was).keys(), gone: was.difference(now).keys() }
}
