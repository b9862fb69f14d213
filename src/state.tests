// This breaks the rule in `State.rules` on purpose, which the commands never do.
import ./helpers { ask, state_after }

test "a frozen cell can't be renumbered or removed, even by a change that thaws it first" {
  before = state_after(["ADD a 0 0 0 1 7", "FREEZE a t1"])
  (request, is_allowed) = each(("MOVE a 1 1", true), ("NUMBER a 8", false), ("REMOVE a", false))
  var after = copy before, tx = saved_state.fake_tx("", Moment.epoch())
  expect ask(edit after, "THAW a") == "OK 3" and ask(edit after, request) == "OK 4"
  saved_state.run_rules(before, after, edit tx)
  expect (tx.broken_rule is none) == is_allowed
}
