// Carries out requests, and returns their replies. A command edits a draft of the State, which is
// discarded if it's refused, so it doesn't have to undo its earlier edits.
import ./cells { Name }
import ./replies
import ./requests { Command }
import ./state { State }

pub fn run(edit state: State, command: Command) -> Text {
  state.revision += 1
  match command {
    :add(name, cell) => state.network.add(name, cell)
  }

  replies.ok(state.revision)
}

pub fn show(state: State, name: Name) -> Text {
  replies.cell(name, state.network.cell(name)) + replies.ok(state.revision)
}
