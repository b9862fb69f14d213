// Writes what the server sends. Each function gives whole lines, with their endings.
import ./cells { Cell, Identity, Update }
import ./clashes { Clash }
import ./mirror { Step }
import ./network { Freeze }
import ./proposals { Proposal, ProposalId }
import ./refusal { Obstacle, Refusal }

const piece_size = 64 << 10

pub fn ok(revision: Int) -> Text { "OK {revision}\n" }

pub fn queued(count: Int) -> Text { "OK queued {count}\n" }

pub fn held(id: ProposalId) -> Text { "HELD {id}\n" }

pub fn refused(refusal: Refusal) -> Text {
  match refusal {
    :unknown => "ERR unknown\n"
    :arguments => "ERR arguments\n"
    :bad(argument) => "ERR bad {argument}\n"
    :missing(name) => "ERR missing {name}\n"
    :exists(name) => "ERR exists {name}\n"
    :full => "ERR full\n"
    :exhausted(name) => "ERR exhausted {name}\n"
    :frozen(name) => "ERR frozen {name}\n"
    :thawed(name) => "ERR thawed {name}\n"
    :clash(found, obstacle) => clash_lines(found) + clash_verdict(obstacle)
    :closed(id) => "ERR closed {id}\n"
    :stale(name) => "ERR stale {name}\n"
    :batch => "ERR batch\n"
    :no_batch => "ERR nobatch\n"
    :large => "ERR large\n"
    :spoiled => "ERR spoiled\n"
    :empty => "ERR empty\n"
  }
}

fn clash_verdict(obstacle: Obstacle?) -> Text {
  match obstacle {
    none => "ERR clash\n"
    some(:frozen(name)) => "ERR frozen {name}\n"
    some(:exhausted(name)) => "ERR exhausted {name}\n"
    some(:backlog) => "ERR backlog\n"
  }
}

pub fn cell(name: Str, cell: Cell, freeze: Freeze?) -> Text {
  frozen = if freeze is some(it) { " frozen {it.engineer} {it.test_name}" } else { "" }
  "CELL {name} {settings(cell)}{frozen}\n"
}

fn settings(cell: Cell) -> Text {
  signal = cell.signal
  "{signal.x} {signal.y} {signal.power} {signal.channel} {cell.identity}"
}

pub fn neighbor(name: Str, identity: Identity) -> Text { "NEIGHBOR {name} {identity}\n" }

pub fn proposal(id: ProposalId, proposal: Proposal) -> Text {
  var lines = ""
  write_proposal(id, proposal, line => lines.add(line))
  lines
}

fn write_proposal<E>(id: ProposalId, proposal: Proposal, write: fn(Str) fails E) {
  if proposal.is_batch {
    write("PROPOSAL {id} {proposal.author}\n")
    for update in proposal.edits { write(edit_line(update)) }
  } else {
    [Update { name, after: some(after), .. }] = proposal.edits else {
      panic("only a batch can name several cells, or be held with a removal")
    }

    write("PROPOSAL {id} {proposal.author} {name} {settings(after)}\n")
  }

  for clash in proposal.clashes { write(clash_line(clash)) }

  for update in proposal.renumberings {
    after = update.after else panic("a repair only renumbers")
    write("RENUMBER {update.name} {after.identity}\n")
  }
}

fn edit_line(update: Update) -> Text {
  after = update.after else return "DROP {update.name}\n"
  "EDIT {update.name} {settings(after)}\n"
}

// A step, and even one of its proposals, can run to megabytes, and a slow client takes long to read
// it. So it's written a piece at a time, and only one piece is held.
pub fn write_step<E>(step: Step, send: fn(Str) fails E) {
  var piece = "STEP {step.state.revision}\n"
  write_changes(step, line => {
    if piece.size >= piece_size {
      send(piece)
      piece.clear()
    }

    piece.add(line)
  })

  send(piece + "END\n")
}

fn write_changes<E>(step: Step, write: fn(Str) fails E) {
  for name in step.cells.sent {
    mirrored = step.mirrored(name) else panic("a step only shows cells that exist")
    write(cell(name, mirrored.cell, mirrored.freeze))
  }

  for name in step.cells.gone { write("GONE CELL {name}\n") }

  for id in step.proposals.sent {
    step.state.proposals.open.read(id, it => write_proposal(id, it, write))
      else panic("a step only shows open proposals")
  }

  for id in step.proposals.gone { write("GONE PROPOSAL {id}\n") }
}

fn clash_lines(found: [Clash]) -> Text { found.map(clash => clash_line(clash)).join("") }

fn clash_line(clash: Clash) -> Text {
  route = if clash.via is some(hub) { " via {hub}" } else { "" }
  "CLASH {clash.identity} {clash.first} {clash.second}{route}\n"
}
