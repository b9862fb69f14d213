// At 0 dBm, two cells are neighbors if they're less than 200 m apart.
import ./helpers { ask, pair, state_after }

test "SHOW lists a cell's neighbors" {
  var state = state_after([
    "ADD a 0 0 0 1 1",
    "ADD near 199 0 0 1 2",
    "ADD far 0 200 0 1 3",
    "ADD other 0 0 0 2 4",
  ])
  expect ask(edit state, "SHOW a") == "CELL a 0 0 0 1 1\nNEIGHBOR near 2\nOK 4"
  expect ask(edit state, "SHOW far") == "CELL far 0 200 0 1 3\nOK 4"
}

test "neighbors can't share an identity, unless they're on different channels" {
  var state = state_after(["ADD a 0 0 0 1 7"])
  expect ask(edit state, "ADD b 199 0 0 1 7")
    == "PROPOSAL 2 ann b 199 0 0 1 7\nCLASH 7 b a\nRENUMBER a 0\nHELD 2"
  expect ask(edit state, "ADD b 199 0 0 2 7") == "OK 3"
  expect ask(edit state, "ADD c 200 0 0 1 7") == "OK 4"
}

test "an identity can't be used again two hops away, but can be at three" {
  var state = state_after(["ADD a 0 0 0 1 7", "ADD b 150 0 0 1 8"])
  expect ask(edit state, "ADD c 300 0 0 1 7")
    == "PROPOSAL 3 ann c 300 0 0 1 7\nCLASH 7 c a via b\nRENUMBER a 0\nHELD 3"
  expect ask(edit state, "ADD c 300 0 0 1 9") == "OK 4"
  expect ask(edit state, "ADD d 450 0 0 1 7") == "OK 5"
}

test "a new cell can't join two cells that share an identity" {
  var state = state_after(["ADD a 0 0 0 1 7", "ADD c 300 0 0 1 7"])
  expect ask(edit state, "ADD b 150 0 0 1 8")
    == "PROPOSAL 3 ann b 150 0 0 1 8\nCLASH 7 a c via b\nRENUMBER c 0\nHELD 3"
}

test "a cell that's added without an identity gets a free one" {
  var state =
    state_after(["ADD a 0 0 0 1", "ADD b 150 0 0 1", "ADD c 300 0 0 1", "ADD other 300 0 0 2"])
  expect state.network.list().map(((_, cell)) => cell.identity) == [0, 1, 2, 0]
}

test "each edit changes just its own setting" {
  var state = state_after(["ADD a 1 2 3 4 5"])
  (request, cell) = each(
    ("MOVE a -8 9", "-8 9 3 4 5"),
    ("POWER a 9", "1 2 9 4 5"),
    ("TUNE a 9", "1 2 3 9 5"),
    ("NUMBER a 9", "1 2 3 4 9"),
  )
  expect ask(edit state, request) == "OK 2"
  expect ask(edit state, "SHOW a") == "CELL a {cell}\nOK 2"
}

test "a cell that isn't there can't be edited" {
  var state = state_after(["ADD a 0 0 0 1 7", "REMOVE a"])
  request = each("MOVE a 1 1", "POWER a 1", "TUNE a 1", "NUMBER a 1", "REMOVE a", "SHOW a")
  expect ask(edit state, request) == "ERR missing a"
}

test "no kind of edit can bring in a clash" {
  var state = state_after([
    "ADD a 0 0 0 1 7",
    "ADD b 250 0 0 1 7",
    "ADD c 0 100 0 2 7",
    "ADD d -100 0 0 1 8",
  ])
  (request, cell, repair) = each(
    ("MOVE b 199 0", "b 199 0 0 1 7", "CLASH 7 b a\nRENUMBER b 0"),
    ("POWER b 6", "b 250 0 6 1 7", "CLASH 7 b a\nRENUMBER b 0"),
    ("TUNE c 1", "c 0 100 0 1 7", "CLASH 7 c a\nRENUMBER c 0"),
    ("NUMBER d 7", "d -100 0 0 1 7", "CLASH 7 d a\nRENUMBER a 0"),
  )
  before = state.network.list()
  expect ask(edit state, request) == "PROPOSAL 5 ann {cell}\n{repair}\nHELD 5"
  expect state.network.list() == before
}

// ## Freezes

test "a frozen cell can be moved and tuned, but not renumbered or removed, even by its tester" {
  var state = state_after(["ADD a 0 0 0 1 7", "FREEZE a t1", "MOVE a 5 6", "POWER a 3", "TUNE a 2"])
  expect ask(edit state, each("NUMBER a 8", "REMOVE a")) == "ERR frozen a"
  expect ask(edit state, "SHOW a") == "CELL a 5 6 3 2 7 frozen ann t1\nOK 5"
}

test "only the engineer who froze a cell can end its freeze" {
  var state = state_after(["ADD a 0 0 0 1 7", "FREEZE a t1"])
  expect ask(edit state, "THAW a", "bo") == "ERR frozen a"
  expect ask(edit state, "FREEZE a t2", "bo") == "ERR frozen a"
  expect ask(edit state, "THAW a") == "OK 3"
  expect ask(edit state, "THAW a") == "ERR thawed a"
  expect ask(edit state, "NUMBER a 8", "bo") == "OK 4"
  expect ask(edit state, each("FREEZE b t1", "THAW b")) == "ERR missing b"
}

test "a clash between two frozen cells is shown and refused" {
  var state = state_after(pair + ["FREEZE a t1", "FREEZE b t2"])
  expect ask(edit state, "MOVE b 100 0") == "CLASH 7 b a\nERR frozen a"
}

// ## Proposals

// In proposal 4, b moves next to a, and a is renumbered to 0.
fn state_with_proposal() -> State {
  var state = state_after(pair + ["FREEZE b t1"])
  expect ask(edit state, "MOVE b 100 0").ends_with("RENUMBER a 0\nHELD 4")
  state
}

test "anyone can accept a proposal, once, and its edit and repair are one change" {
  var state = state_with_proposal()
  expect ask(edit state, "ACCEPT 4", "bo") == "OK 5"
  expect ask(edit state, "SHOW b") == "CELL b 100 0 0 1 7 frozen ann t1\nNEIGHBOR a 0\nOK 5"
  expect ask(edit state, "ACCEPT 4") == "ERR closed 4"
}

test "a rejected proposal can't be accepted" {
  var state = state_with_proposal()
  expect ask(edit state, "REJECT 4", "bo") == "OK 5"
  expect ask(edit state, "ACCEPT 4") == "ERR closed 4"
  expect ask(edit state, "SHOW a") == "CELL a 0 0 0 1 7\nOK 5"
}

test "a proposal is checked again when it's accepted, and stays open if it's refused" {
  var state = state_with_proposal()
  (meanwhile, refusal, undo) = each(
    ("FREEZE a t2", "ERR frozen a", "THAW a"),
    ("POWER b 1", "ERR stale b", "POWER b 0"),
    ("NUMBER a 9", "ERR stale a", "NUMBER a 7"),
    ("REMOVE a", "ERR stale a", "ADD a 0 0 0 1 7"),
    ("ADD c -100 0 0 1 0", "CLASH 0 a c\nERR clash", "REMOVE c"),
    ("ADD c 250 0 0 1 0", "CLASH 0 a c via b\nERR clash", "REMOVE c"),
  )
  expect ask(edit state, meanwhile, "bo") == "OK 5"
  expect ask(edit state, "ACCEPT 4") == refusal
  expect ask(edit state, undo, "bo") == "OK 6"
  expect ask(edit state, "ACCEPT 4") == "OK 7"
}

test "a repair is made as proposed, even if its clash has gone" {
  var state = state_after(["ADD a 0 0 0 1 7", "ADD b 300 0 0 1 7", "ADD hub 150 900 0 1 0"])
  expect ask(edit state, "MOVE hub 150 0").ends_with("RENUMBER b 1\nHELD 4")
  expect ask(edit state, "REMOVE a") == "OK 5"
  expect ask(edit state, "ACCEPT 4") == "OK 6"
  expect ask(edit state, "SHOW b") == "CELL b 300 0 0 1 1\nNEIGHBOR hub 0\nOK 6"
}

test "a proposal to add a cell doesn't replace one that has taken its name" {
  var state = state_after(["ADD a 0 0 0 1 7"])
  expect ask(edit state, "ADD b 0 0 0 1 7").ends_with("HELD 2")
  expect ask(edit state, "ADD b 900 0 0 1 7", "bo") == "OK 3"
  expect ask(edit state, "ACCEPT 2") == "ERR stale b"
}

test "a proposal to add a cell can be accepted once its name is free again" {
  var state = state_after(["ADD a 0 0 0 1 7"])
  expect ask(edit state, "ADD z 100 0 0 1 7")
    == "PROPOSAL 2 ann z 100 0 0 1 7\nCLASH 7 z a\nRENUMBER a 0\nHELD 2"
  expect ask(edit state, "ADD z 5000 0 0 1 3", "bo") == "OK 3"
  expect ask(edit state, "REMOVE z", "bo") == "OK 4"
  expect ask(edit state, "ACCEPT 2") == "OK 5"
  expect ask(edit state, "SHOW z") == "CELL z 100 0 0 1 7\nNEIGHBOR a 0\nOK 5"
}

test "an engineer's 21st proposal closes their own oldest" {
  var state = state_with_proposal()
  for id in 5..=25 {
    expect ask(edit state, "MOVE b 100 0", "bo").ends_with("HELD {id}")
  }

  expect state.proposals.open.all().keys() == [4] + List.filled_by(20, i => 6 + i)
}

// ## Renames

test "a rename is refused for its form, then for a missing cell, then for a name that's in use" {
  var state = state_after(["ADD a 0 0 0 1 7", "ADD b 100 0 0 1 8"])
  expect ask(edit state, "RENAME z {each("b", "z")}") == "ERR missing z"
  expect ask(edit state, "RENAME a b") == "ERR exists b"
  expect ask(edit state, "RENAME a a") == "ERR exists a"
  expect ask(edit state, each("RENAME a x/y", "RENAME z x/y", "RENAME x/y b")) == "ERR bad name"
  expect ask(edit state, "RENAME a") == "ERR arguments"
  expect ask(edit state, "RENAME a A") == "OK 3"
}

test "a renamed cell keeps its settings, and its old name is free" {
  var state = state_after(["ADD a 1 2 3 4 5", "RENAME a gate"])
  expect ask(edit state, "SHOW gate") == "CELL gate 1 2 3 4 5\nOK 2"
  request = each("SHOW a", "MOVE a 1 1", "REMOVE a", "RENAME a b", "FREEZE a t1", "THAW a")
  expect ask(edit state, request) == "ERR missing a"
  expect ask(edit state, "ADD a 5000 0 0 1 7") == "OK 3"
}

test "a freeze goes with its cell" {
  var state = state_after(["ADD a 0 0 0 1 7", "FREEZE a t1"])
  expect ask(edit state, "RENAME a gate") == "OK 3"
  expect ask(edit state, "SHOW gate") == "CELL gate 0 0 0 1 7 frozen ann t1\nOK 3"
  request = each("NUMBER gate 8", "REMOVE gate", "THAW gate", "RENAME gate a")
  expect ask(edit state, request, "bo") == "ERR frozen gate"
  expect ask(edit state, "ADD b 100 0 0 1 7") == "CLASH 7 b gate\nERR frozen gate"

  expect ask(edit state, "ADD a 5000 0 0 1 8") == "OK 4"
  expect ask(edit state, "THAW a") == "ERR thawed a"
  expect ask(edit state, "THAW gate") == "OK 5"
}

test "a proposal is stale while a cell that it changes has another name" {
  var state = state_after(["ADD w 0 0 0 1 7", "ADD e 300 0 0 1 7", "ADD hub 150 900 0 1 0"])
  expect ask(edit state, "MOVE hub 150 0").ends_with("RENUMBER w 1\nHELD 4")
  (name, new_name) = each(("w", "west"), ("hub", "middle"))
  expect ask(edit state, "RENAME {name} {new_name}") == "OK 5"
  expect ask(edit state, "ACCEPT 4") == "ERR stale {name}"
  expect ask(edit state, "RENAME {new_name} {name}") == "OK 6"
  expect ask(edit state, "RENAME e east") == "OK 7"
  expect ask(edit state, "ACCEPT 4") == "OK 8"
  expect ask(edit state, "SHOW hub") == "CELL hub 150 0 0 1 0\nNEIGHBOR east 7\nNEIGHBOR w 1\nOK 8"
}

test "a proposal to add a cell doesn't replace one that was renamed to its name" {
  var state = state_after(["ADD a 0 0 0 1 7", "ADD far 900 0 0 1 7"])
  expect ask(edit state, "ADD b 0 0 0 1 7").ends_with("HELD 3")
  expect ask(edit state, "RENAME far b") == "OK 4"
  expect ask(edit state, "ACCEPT 3") == "ERR stale b"
}
