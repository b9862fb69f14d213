// At 0 dBm, two cells are neighbors if they're less than 200 m apart.
import ./helpers { ask, clump, state_after }

test "a new cell gets an identity from three hops away, but not from two" {
  set_time_limit(120s)
  var state = state_after(clump("c", 0, 0, 503) + ["ADD link 150 0 0 1 503"])
  expect ask(edit state, "ADD new 300 0 0 1") == "ERR exhausted new"
  expect ask(edit state, "REMOVE c77") == "OK 505"
  expect ask(edit state, "ADD new 300 0 0 1") == "OK 506"
  expect ask(edit state, "ADD next 450 0 0 1") == "OK 507"
  expect state.network.cell("new").identity == 77 and state.network.cell("next").identity == 0
}
