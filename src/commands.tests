// At 0 dBm, two cells are neighbors if they're less than 200 m apart.
import ./helpers { ask, state_after }

test "SHOW lists a cell's neighbors" {
  var state = state_after([
    "ADD a 0 0 0 1 1",
    "ADD near 199 0 0 1 2",
    "ADD far 0 200 0 1 3",
    "ADD other 0 0 0 2 4",
  ])
  expect ask(edit state, "SHOW a") == "CELL a 0 0 0 1 1\nNEIGHBOR near 2\nOK 4"
  expect ask(edit state, "SHOW far") == "CELL far 0 200 0 1 3\nOK 4"
}
