// Carries out requests, and returns their replies. A command edits a draft of the State, which is
// discarded if it's refused, so it doesn't have to undo its earlier edits.
import ./cells { Cell, Name, Signal, Update }
import ./coverage
import ./network { Freeze, Network }
import ./refusal { Refusal }
import ./replies
import ./requests { Change, Command }
import ./state { State }

pub fn run(edit state: State, engineer: Name, command: Command) -> Text {
  state.revision += 1
  match command {
    :change(name, change) => state.network.apply([update_for(state.network, name, change)])
    :remove(name) => state.network.remove(name)
    :freeze(name, test_name) => state.network.freeze(name, Freeze { engineer, test_name })
    :thaw(name) => state.network.thaw(name, engineer)
  }

  replies.ok(state.revision)
}

fn update_for(network: Network, name: Name, change: Change) -> Update {
  before = network.cells.get(name)
  after = match change {
    :add(signal, identity) => {
      if before is not none { fail Refusal.exists(name) }
      Cell { signal, identity }
    }
    :move(x, y) => with_signal(network.cell(name), signal => Signal { ..signal, x, y })
    :set_power(power) => with_signal(network.cell(name), signal => Signal { ..signal, power })
    :set_channel(channel) => with_signal(network.cell(name), signal => Signal { ..signal, channel })
    :set_identity(identity) => Cell { ..network.cell(name), identity }
  }

  Update { name, before, after }
}

fn with_signal(cell: Cell, adjust: fn(Signal) -> Signal) -> Cell {
  Cell { ..cell, signal: adjust(cell.signal) }
}

pub fn show(state: State, name: Name) -> Text {
  cell = state.network.cell(name)
  var reply = replies.cell(name, cell, state.network.freezes.get(name))
  for (neighbor, its) in coverage.neighbors(state.network.list(), name, cell) {
    reply.add(replies.neighbor(neighbor, its.identity))
  }

  reply + replies.ok(state.revision)
}
