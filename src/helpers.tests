// Runs requests on a plain State, with no server.
import ./batches { Batch }
import ./cells { Name }
import ./clashes { Clash }
import ./commands
import ./mirror { Step }
import ./proposals { Proposal }
import ./replies
import ./state { State }

// Two cells with one identity, which are too far apart to clash.
pub const pair: List<Text> = ["ADD a 0 0 0 1 7", "ADD b 900 0 0 1 7"]

pub const trio: List<Text> = pair + ["ADD old 2000 0 0 1 0"]

// As a batch on `trio`, this is held, since the hub joins a and b.
pub const rearrangement: List<Text> = ["MOVE a 600 0", "ADD hub 750 0 0 1", "REMOVE old"]

// Returns the reply without its last line ending. As in the server, a refusal saves nothing.
pub fn ask(edit state: State, line: Str, engineer: Name = "ann") -> Text {
  var batch: Batch? = none
  ask_in(edit state, edit batch, line, engineer)
}

// The same, on a connection that keeps its batch from one request to the next.
pub fn ask_in(edit state: State, edit batch: Batch?, line: Str, engineer: Name = "ann") -> Text {
  reply = respond(edit state, edit batch, engineer, line) catch refusal { replies.refused(refusal) }
  reply.trim_end()
}

fn respond(edit state: State, edit batch: Batch?, engineer: Name, line: Str) -> Text {
  match batches.route(edit batch, line) {
    :show(name) => commands.show(state, name)
    :watch(_) | :unwatch => panic("only a connection can have a mirror")
    :acknowledge => replies.ok(state.revision)
    :queued(count) => replies.queued(count)
    :run(command) => {
      var draft = copy state
      reply = commands.run(edit draft, engineer, command)
      state = draft
      reply
    }
  }
}

// Sends BEGIN, the edits and COMMIT, and returns the last reply.
pub fn commit(edit state: State, edits: [Text], engineer: Name = "ann") -> Text {
  var batch: Batch? = none
  expect ask_in(edit state, edit batch, "BEGIN", engineer) == "OK {state.revision}"
  for at, line in edits {
    expect ask_in(edit state, edit batch, line, engineer) == "OK queued {at + 1}"
  }

  ask_in(edit state, edit batch, "COMMIT", engineer)
}

// Returns the State after these requests, which all have to be accepted.
pub fn state_after(lines: [Text]) -> State {
  var state = State.new()
  for line in lines { expect ask(edit state, line) == "OK {state.revision}" }

  state
}

// A clump of cells that all overlap, with identities from `first` up to but not including `end`.
pub fn clump(prefix: Str, x: Int, first: Int, end: Int) -> List<Text> {
  List.filled_by(end - first, i => "ADD {prefix}{first + i} {x} 0 0 1 {first + i}")
}

// A proposal that only serves to take up room.
pub fn ballast(line_count: Int) -> Proposal {
  clashes = List.filled(line_count - 1, Clash { identity: 0, first: "x", second: "y", via: none })
  Proposal { author: "nobody", is_batch: true, edits: [], clashes, renumberings: [] }
}

pub fn step_text(step: Step) -> Text {
  var text = ""
  replies.write_step(step, piece => text.add(piece))
  text
}
