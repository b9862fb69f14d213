// Runs requests on a plain State, with no server.
import ./cells { Name }
import ./commands
import ./mirror { Step }
import ./replies
import ./requests
import ./state { State }

// Returns the reply without its last line ending. As in the server, a refusal changes nothing.
pub fn ask(edit state: State, line: Str, engineer: Name = "ann") -> Text {
  var draft = copy state
  reply = respond(edit draft, engineer, line) catch refusal {
    return replies.refused(refusal).trim_end()
  }

  state = draft
  reply.trim_end()
}

fn respond(edit state: State, engineer: Name, line: Str) -> Text {
  match requests.parse(line) {
    :show(name) => commands.show(state, name)
    :watch(_) | :unwatch => panic("only a connection can have a mirror")
    :command(command) => commands.run(edit state, engineer, command)
  }
}

// Returns the State after these requests, which all have to be accepted.
pub fn state_after(lines: [Text]) -> State {
  var state = State.new()
  for line in lines { expect ask(edit state, line) == "OK {state.revision}" }

  state
}

// A clump of cells that all overlap, with identities from `first` up to but not including `end`.
pub fn clump(prefix: Str, x: Int, first: Int, end: Int) -> List<Text> {
  List.filled_by(end - first, i => "ADD {prefix}{first + i} {x} 0 0 1 {first + i}")
}

pub fn step_text(step: Step) -> Text {
  var text = ""
  replies.write_step(step, piece => text.add(piece))
  text
}
