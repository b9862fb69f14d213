// At 0 dBm, two cells are neighbors if they're less than 200 m apart.
import ./helpers { ask, clump, commit, pair, rearrangement, state_after, trio }
import ./state { State }

// Returns each cell's x and identity, as in "a 100 7, b 0 1".
fn cells_of(state: State) -> Text {
  state.network.list().map(((name, cell)) => "{name} {cell.signal.x} {cell.identity}").join(", ")
}

test "identities can be swapped, but a repair changes none that's given or frozen" {
  var state = state_after(["ADD a 0 0 0 1 1", "ADD b 100 0 0 1 2"])
  expect commit(edit state, ["NUMBER a 2", "NUMBER b 1"]) == "OK 3"
  expect commit(edit state, ["NUMBER a 5", "NUMBER b 5"]) == "CLASH 5 a b\nERR clash"
  expect ask(edit state, "FREEZE a t") == "OK 4"
  expect commit(edit state, ["NUMBER b 2", "NUMBER a 1"]) == "ERR frozen a"
  expect commit(edit state, ["NUMBER b 2"]) == "CLASH 2 a b\nERR frozen a"
  expect commit(edit state, ["NUMBER b 2", "NUMBER a 2"]) == "CLASH 2 a b\nERR clash"
  expect cells_of(state) == "a 0 2, b 100 1"
}

test "a batch that would clash is held as one proposal, and accepted as one change" {
  var state = state_after(trio)
  expect commit(edit state, rearrangement) == """
    PROPOSAL 4 ann
    EDIT a 600 0 0 1 7
    EDIT hub 750 0 0 1 0
    DROP old
    CLASH 7 a b via hub
    RENUMBER a 1
    HELD 4
    """
  expect cells_of(state) == "a 0 7, b 900 7, old 2000 0"
  expect ask(edit state, "ACCEPT 4") == "OK 5"
  expect cells_of(state) == "a 600 1, b 900 7, hub 750 0"
}

test "a cell that the batch doesn't name gives way to a frozen one that it does" {
  var state = state_after(trio + ["FREEZE a t"])
  expect commit(edit state, rearrangement).ends_with("via hub\nRENUMBER b 1\nHELD 5")
}

const held_with_b_given = "PROPOSAL 3 ann\nEDIT b 100 0 0 1 7\nCLASH 7 a b\nRENUMBER a 0\nHELD 3"

test "a NUMBER gives a cell its identity, even if it already had it" {
  var state = state_after(pair)
  expect commit(edit state, ["MOVE b 100 0", "NUMBER b 7"]) == held_with_b_given
}

test "a new freeze doesn't stop a batch that removes its cell and adds it with the same identity" {
  var state = state_after(pair)
  expect commit(edit state, ["REMOVE b", "ADD b 100 0 0 1 7"]) == held_with_b_given
  expect ask(edit state, "FREEZE b t", "bo") == "OK 4"
  expect ask(edit state, "ACCEPT 3") == "OK 5"
  expect ask(edit state, "SHOW b") == "CELL b 100 0 0 1 7 frozen bo t\nNEIGHBOR a 0\nOK 5"
}

test "a cell keeps its identity if the only one that it clashes with has given way" {
  var state = state_after(["ADD p 0 0 0 1 7", "ADD q 1000 0 0 1 7", "ADD r 2000 0 0 1 7"])
  reply = commit(edit state, [
    "MOVE r 600 0", "MOVE q 300 0", "MOVE p 0 0", "ADD h1 150 0 0 1", "ADD h2 450 0 0 1",
  ])
  expect reply == """
    PROPOSAL 4 ann
    EDIT h1 150 0 0 1 0
    EDIT h2 450 0 0 1 1
    EDIT p 0 0 0 1 7
    EDIT q 300 0 0 1 7
    EDIT r 600 0 0 1 7
    CLASH 7 p q via h1
    CLASH 7 q r via h2
    RENUMBER q 2
    HELD 4
    """
}

test "two given identities are shown to clash, even if each also clashes with a third cell" {
  var state = state_after(["ADD x 0 0 0 1 5"])
  expect commit(edit state, ["ADD a -150 0 0 1 5", "ADD b 150 0 0 1 5"])
    == "CLASH 5 a b via x\nCLASH 5 a x\nCLASH 5 b x\nERR clash"
}

test "of two frozen cells, the one that the batch doesn't name is blamed" {
  var state = state_after(trio + ["FREEZE a t", "FREEZE b t"])
  expect commit(edit state, ["MOVE a 800 0"]) == "CLASH 7 a b\nERR frozen b"
  expect commit(edit state, ["MOVE b 100 0"]) == "CLASH 7 a b\nERR frozen a"
}

test "a cell that's added and removed again is dropped, but never someone else's of that name" {
  var state = state_after(trio)
  expect commit(edit state, ["ADD z 0 0 0 2", "MOVE a 800 0", "REMOVE z"]).contains("\nDROP z\n")
  expect ask(edit state, "ADD z 0 0 0 2", "bo") == "OK 5"
  expect ask(edit state, "ACCEPT 4") == "ERR stale z"
}

test "a batch counts as one of its engineer's 20 proposals" {
  var state = state_after(trio)
  for id in 4..=24 {
    expect commit(edit state, rearrangement).ends_with("HELD {id}")
  }

  expect ask(edit state, "REJECT 4") == "ERR closed 4"
  expect ask(edit state, "REJECT 5") == "OK 25"
}

test "where no identity is free, a batch is exhausted, and no freeze is blamed" {
  set_time_limit(120s)
  crowd = clump("c", 0, 0, 503) + ["ADD link 150 0 0 1 503", "ADD m 900 0 0 1 7"]
  (freezes, loser) = each((List<Text>(), "m"), (["FREEZE m t", "FREEZE c7 t"], "c7"))
  var state = state_after(crowd + freezes)
  expect commit(edit state, ["MOVE m 300 0"]) == "CLASH 7 c7 m via link\nERR exhausted {loser}"

  // This cell would have 504 neighbors.
  expect commit(edit state, ["ADD z 0 0 0 1 9"]) == "CLASH 9 c9 z\nERR exhausted z"
}
