// Carries out requests, and returns their replies. A command edits a draft of the State, which is
// discarded if it's refused, so it doesn't have to undo its earlier edits.
import ./cells { Name }
import ./coverage
import ./replies
import ./requests { Command }
import ./state { State }

pub fn run(edit state: State, command: Command) -> Text {
  state.revision += 1
  match command {
    :add(name, cell) => state.network.add(name, cell)
  }

  replies.ok(state.revision)
}

pub fn show(state: State, name: Name) -> Text {
  cell = state.network.cell(name)
  var reply = replies.cell(name, cell)
  for (neighbor, its) in coverage.neighbors(state.network.list(), name, cell) {
    reply.add(replies.neighbor(neighbor, its.identity))
  }

  reply + replies.ok(state.revision)
}
