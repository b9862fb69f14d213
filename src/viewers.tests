import ./helpers { ask_in, ballast }

test "a mirror isn't put off for a large batch" {
  var state = State.new(), batch: Batch? = none
  edit_count = each(10, 11)
  for line in ["BEGIN"] + List.filled(edit_count, "REMOVE a") {
    expect can_go_first(line, batch, state)
    _ = ask_in(edit state, edit batch, line)
  }

  expect can_go_first("COMMIT", batch, state) == (edit_count == 10)
}

test "a mirror isn't put off for the ACCEPT of a large proposal" {
  var state = State.new()
  state.proposals.add(1, ballast(1_000))
  state.proposals.add(2, ballast(1_001))
  line = each("ACCEPT 1", "ACCEPT 2", "ACCEPT 3", "REJECT 2")
  expect can_go_first(line, none, state) == (line != "ACCEPT 2")
}
