// At 0 dBm, two cells are neighbors if they're less than 200 m apart.
import ./helpers { ask, state_after }

test "SHOW lists a cell's neighbors" {
  var state = state_after([
    "ADD a 0 0 0 1 1",
    "ADD near 199 0 0 1 2",
    "ADD far 0 200 0 1 3",
    "ADD other 0 0 0 2 4",
  ])
  expect ask(edit state, "SHOW a") == "CELL a 0 0 0 1 1\nNEIGHBOR near 2\nOK 4"
  expect ask(edit state, "SHOW far") == "CELL far 0 200 0 1 3\nOK 4"
}

test "neighbors can't share an identity, unless they're on different channels" {
  var state = state_after(["ADD a 0 0 0 1 7"])
  expect ask(edit state, "ADD b 199 0 0 1 7") == "CLASH 7 b a\nERR clash"
  expect ask(edit state, "ADD b 199 0 0 2 7") == "OK 2"
  expect ask(edit state, "ADD c 200 0 0 1 7") == "OK 3"
}

test "an identity can't be used again two hops away, but can be at three" {
  var state = state_after(["ADD a 0 0 0 1 7", "ADD b 150 0 0 1 8"])
  expect ask(edit state, "ADD c 300 0 0 1 7") == "CLASH 7 c a via b\nERR clash"
  expect ask(edit state, "ADD c 300 0 0 1 9") == "OK 3"
  expect ask(edit state, "ADD d 450 0 0 1 7") == "OK 4"
}

test "a new cell can't join two cells that share an identity" {
  var state = state_after(["ADD a 0 0 0 1 7", "ADD c 300 0 0 1 7"])
  expect ask(edit state, "ADD b 150 0 0 1 8") == "CLASH 7 a c via b\nERR clash"
}

test "each edit changes just its own setting" {
  var state = state_after(["ADD a 1 2 3 4 5"])
  (request, cell) = each(
    ("MOVE a -8 9", "-8 9 3 4 5"),
    ("POWER a 9", "1 2 9 4 5"),
    ("TUNE a 9", "1 2 3 9 5"),
    ("NUMBER a 9", "1 2 3 4 9"),
  )
  expect ask(edit state, request) == "OK 2"
  expect ask(edit state, "SHOW a") == "CELL a {cell}\nOK 2"
}

test "a cell that isn't there can't be edited" {
  var state = state_after(["ADD a 0 0 0 1 7", "REMOVE a"])
  request = each("MOVE a 1 1", "POWER a 1", "TUNE a 1", "NUMBER a 1", "REMOVE a", "SHOW a")
  expect ask(edit state, request) == "ERR missing a"
}

test "no kind of edit can bring in a clash" {
  var state = state_after([
    "ADD a 0 0 0 1 7",
    "ADD b 250 0 0 1 7",
    "ADD c 0 100 0 2 7",
    "ADD d -100 0 0 1 8",
  ])
  (request, clash) = each(
    ("MOVE b 199 0", "CLASH 7 b a"),
    ("POWER b 6", "CLASH 7 b a"),
    ("TUNE c 1", "CLASH 7 c a"),
    ("NUMBER d 7", "CLASH 7 d a"),
  )
  expect ask(edit state, request) == "{clash}\nERR clash"
}

// ## Freezes

test "a frozen cell can be moved and tuned, but not renumbered or removed, even by its tester" {
  var state = state_after(["ADD a 0 0 0 1 7", "FREEZE a t1", "MOVE a 5 6", "POWER a 3", "TUNE a 2"])
  expect ask(edit state, each("NUMBER a 8", "REMOVE a")) == "ERR frozen a"
  expect ask(edit state, "SHOW a") == "CELL a 5 6 3 2 7 frozen ann t1\nOK 5"
}

test "only the engineer who froze a cell can end its freeze" {
  var state = state_after(["ADD a 0 0 0 1 7", "FREEZE a t1"])
  expect ask(edit state, "THAW a", "bo") == "ERR frozen a"
  expect ask(edit state, "FREEZE a t2", "bo") == "ERR frozen a"
  expect ask(edit state, "THAW a") == "OK 3"
  expect ask(edit state, "THAW a") == "ERR thawed a"
  expect ask(edit state, "NUMBER a 8", "bo") == "OK 4"
  expect ask(edit state, each("FREEZE b t1", "THAW b")) == "ERR missing b"
}
