// At 0 dBm, two cells are neighbors if they're less than 200 m apart.
import ./helpers { clump, pair, state_after }
import ./replies

fn parse_edit(line: Str) -> Edit {
  request = requests.parse(line) catch _ { panic("malformed: {line}") }
  :command(:make(it)) = request else panic("not an edit: {line}")
  it
}

// Returns each named cell's x and identity, as in "a 100 7, b gone", or else the refusal.
fn ending_after(setup: [Text], lines: [Text]) -> Text {
  network = state_after(setup).network
  ending = ending_of(network, lines.map(line => parse_edit(line))) catch refusal {
    return replies.refused(refusal).trim_end()
  }

  cells = ending.updates.map(update => {
    cell = update.after else return "{update.name} gone"
    "{update.name} {cell.signal.x} {cell.identity}"
  })

  cells.join(", ")
}

test "each edit sees the ones before it" {
  expect ending_after(pair, ["MOVE b 5 0", "NUMBER b 3", "MOVE b 6 0"]) == "b 6 3"
  expect ending_after(pair, ["REMOVE b", "ADD b 1 0 0 1 2", "REMOVE a"]) == "a gone, b 1 2"
  expect ending_after(pair, ["ADD z 1 0 0 1", "REMOVE z"]) == "z gone"
}

test "the first edit that can't be made refuses the batch, even if a later one would undo it" {
  setup = pair + ["FREEZE a t"]
  expect ending_after(setup, ["REMOVE b", "POWER b 1", "REMOVE a"]) == "ERR missing b"
  expect ending_after(setup, ["ADD z 0 0 0 1", "ADD z 0 0 0 1", "REMOVE y"]) == "ERR exists z"
  expect ending_after(setup, ["NUMBER a 8", "NUMBER a 7"]) == "ERR frozen a"
  expect ending_after(setup, ["REMOVE a", "ADD a 0 0 0 1 7"]) == "ERR frozen a"
  expect ending_after(setup, ["NUMBER a 7", "MOVE a 1 0"]) == "a 1 7"
}

test "new cells get identities in the order of their last ADD, after those that were given" {
  adds: List<Text> = ["ADD z 0 0 0 1", "ADD y 0 0 0 1", "ADD x 0 0 0 1"]
  expect ending_after([], adds) == "x 0 2, y 0 1, z 0 0"
  expect ending_after([], adds + ["REMOVE z", "ADD z 0 0 0 1"]) == "x 0 1, y 0 0, z 0 2"
  expect ending_after([], adds + ["NUMBER x 0"]) == "x 0 0, y 0 2, z 0 1"
  expect ending_after([], adds + ["TUNE y 2"]) == "x 0 1, y 0 0, z 0 0"
}

test "a new cell's identity is chosen where it ends, beside cells that have none yet" {
  set_time_limit(120s)

  // Each identity is used once, so a cell gets the lowest that's free.
  crowd = clump("c", 0, 0, 503) + ["ADD far 9000 0 0 1 503"]

  // The link joins n to the crowd, so n takes the last identity that the link could have had.
  adds: List<Text> = ["ADD n 300 0 0 1", "ADD link 150 0 0 1"]
  expect ending_after(crowd, adds) == "ERR exhausted link"
  expect ending_after(crowd, adds + ["REMOVE c9"]) == "c9 gone, link 150 503, n 300 9"
  expect ending_after(crowd, adds + ["MOVE n 900 0"]) == "link 150 503, n 900 0"
}
