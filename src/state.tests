// These break the rules in `State.rules` on purpose, which the commands never do.
import ./helpers { ask, pair, state_after }

fn is_saved(before: State, after: State) -> Bool {
  var tx = saved_state.fake_tx("", Moment.epoch())
  saved_state.run_rules(before, after, edit tx)
  tx.broken_rule is none
}

test "a frozen cell can't be renumbered or removed, even by a change that thaws it first" {
  before = state_after(["ADD a 0 0 0 1 7", "FREEZE a t1"])
  (request, is_allowed) = each(("MOVE a 1 1", true), ("NUMBER a 8", false), ("REMOVE a", false))
  var after = copy before
  expect ask(edit after, "THAW a") == "OK 3" and ask(edit after, request) == "OK 4"
  after.revision = 3  // The two requests stand for one change.
  expect is_saved(before, after) == is_allowed
}

test "a frozen cell can only leave its name for a free one, with its settings and its freeze" {
  before = state_after(pair + ["FREEZE a t1"])
  (requests, is_allowed) = each(
    ("RENAME a c", true),
    ("RENAME a c, THAW c", false),
    ("RENAME a c, THAW c, FREEZE c t2", false),
    ("RENAME a c, THAW c, NUMBER c 8, FREEZE c t1", false),
    ("RENAME a c, THAW c, REMOVE c", false),
    ("RENAME a c, ADD a 5000 0 0 1 8", false),
    ("THAW a, REMOVE a, MOVE b 0 0, FREEZE b t1", false),
  )
  var after = copy before
  for request in requests.split_text(", ") {
    expect ask(edit after, request) == "OK {after.revision}"
  }

  after.revision = 4  // The requests stand for one change.
  expect is_saved(before, after) == is_allowed
}

test "a change can't keep the revision, lower it or skip one" {
  before = state_after(["ADD a 0 0 0 1 7"])
  var after = copy before
  expect ask(edit after, "MOVE a 1 1") == "OK 2"
  after.revision = each(0..=3)
  expect is_saved(before, after) == (after.revision == 2)
}

test "a proposal can't be replaced, or be saved under any id but its revision" {
  var before = state_after(["ADD a 0 0 0 1 7"])
  expect ask(edit before, "ADD b 0 0 0 1 7").ends_with("HELD 2")

  var after = copy before, proposal = after.proposals.close(2)
  after.revision = 3
  proposal.author = "bo"
  id = each(1..=4)
  after.proposals.add(id, proposal)
  expect is_saved(before, after) == (id == 3)
}
