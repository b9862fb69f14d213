import ./helpers { ask, ballast, commit, pair, state_after }

const clashing_edit = "MOVE b 100 0"  // Its proposal has three lines.
const refused = "CLASH 7 b a\nERR backlog"

// Adds proposal 0, so that there's room for this many more lines. Unlike `add`, it can pass the
// limit, as an older build could.
fn Proposals.leave_room(edit self, room: Int) {
  used = @open.all().values().sum(proposal => proposal.line_count())
  @open.insert(0, ballast(1_200_000 - used - room))
}

test "the open proposals can have 1,200,000 lines between them, whoever made them" {
  var state = state_after(pair)
  room = each(6, 7)
  state.proposals.leave_room(room)
  expect ask(edit state, clashing_edit).ends_with("HELD 3")

  // A batch's proposal has an EDIT line too.
  reply = commit(edit state, [clashing_edit], "bo")
  expect reply
    == if room == 6 {
      "CLASH 7 a b\nERR backlog"
    } else {
      "PROPOSAL 4 bo\nEDIT b 100 0 0 1 7\nCLASH 7 a b\nRENUMBER b 0\nHELD 4"
    }
}

test "room is counted after the author's oldest has closed, but a refusal closes none" {
  var state = state_after(pair)
  for id in 3..=22 { expect ask(edit state, clashing_edit).ends_with("HELD {id}") }

  state.proposals.leave_room(0)
  expect ask(edit state, clashing_edit, "bo") == refused
  expect commit(edit state, [clashing_edit]) == "CLASH 7 a b\nERR backlog"
  expect state.proposals.open.all().keys() == [0] + List.filled_by(20, i => 3 + i)

  expect ask(edit state, clashing_edit).ends_with("HELD 23")
  expect state.proposals.open.all().keys() == [0] + List.filled_by(20, i => 4 + i)
}

test "over the limit, only new proposals are refused, until enough have been closed" {
  var state = state_after(pair)
  for id in 3..=5 { expect ask(edit state, clashing_edit).ends_with("HELD {id}") }

  state.proposals.leave_room(-6)
  expect ask(edit state, clashing_edit) == refused
  expect ask(edit state, "ADD c 5000 0 0 1 7") == "OK 6"
  expect commit(edit state, ["MOVE c 6000 0"]) == "OK 7"
  expect ask(edit state, "REJECT 3") == "OK 8"
  expect ask(edit state, "ACCEPT 4") == "OK 9"
  expect ask(edit state, "NUMBER b 7") == refused
  expect ask(edit state, "REJECT 5") == "OK 10"
  expect ask(edit state, "NUMBER b 7").ends_with("HELD 11")
}
