// At 0 dBm, two cells are neighbors if they're less than 200 m apart.
import ./helpers { ask, commit, state_after, step_text }
import ./replies

fn new_mirror() -> Mirror { Mirror(Area { west: -10, south: -10, east: 10, north: 10 }) }

// Returns the lines of the next step, with a comma between each two.
fn next_step(edit mirror: Mirror, state: State) -> Text {
  step = mirror.catch_up(state) else return "nothing"
  step_text(step).lines().join(", ")
}

// Only a is in the area, and d is three hops from it.
const chain: List<Text> = [
  "ADD a 0 0 0 1 1", "ADD b 150 0 0 1 2", "ADD c 300 0 0 1 3", "ADD d 450 0 0 1 4",
]

fn mirror_of(state: State) -> Mirror {
  var mirror = new_mirror()
  _ = mirror.catch_up(state)
  mirror
}

test "the first step has all that the mirror shows, and is sent even if that's nothing" {
  var empty = new_mirror(), mirror = new_mirror()
  expect next_step(edit empty, State.new()) == "STEP 0, END"
  expect next_step(edit empty, State.new()) == "nothing"
  expect next_step(edit mirror, state_after(chain))
    == "STEP 4, CELL a 0 0 0 1 1, CELL b 150 0 0 1 2, CELL c 300 0 0 1 3, END"
}

test "a later step has just what changed, including the cells that a change brought in or cut off" {
  var state = state_after(chain), mirror = mirror_of(state)
  (request, step) = each(
    ("NUMBER d 9", "nothing"),
    ("NUMBER c 9", "STEP 5, CELL c 300 0 0 1 9, END"),
    ("FREEZE c t1", "STEP 5, CELL c 300 0 0 1 3 frozen ann t1, END"),
    ("POWER a 11", "STEP 5, CELL a 0 0 11 1 1, CELL d 450 0 0 1 4, END"),
    ("REMOVE b", "STEP 5, GONE CELL b, GONE CELL c, END"),
  )
  expect ask(edit state, request) == "OK 5"
  expect next_step(edit mirror, state) == step
}

test "a proposal appears when it's made, and goes in the step that applies its repair" {
  var state = state_after(chain), mirror = mirror_of(state)
  expect ask(edit state, "ADD e 400 0 0 1 2").ends_with("HELD 5")
  expect next_step(edit mirror, state)
    == "STEP 5, PROPOSAL 5 ann e 400 0 0 1 2, CLASH 2 e b via c, RENUMBER b 0, END"
  expect ask(edit state, "ACCEPT 5") == "OK 6"
  expect next_step(edit mirror, state) == "STEP 6, CELL b 150 0 0 1 0, GONE PROPOSAL 5, END"
}

test "a proposal is shown if it would bring a cell into the area or take one out, but not otherwise" {
  var state = state_after(chain + ["ADD x 5000 0 0 2 1", "ADD y 100 0 0 2 1"])
  var mirror = mirror_of(state)
  (request, is_shown) = each(("MOVE x 0 0", true), ("TUNE a 2", true), ("MOVE x 150 0", false))
  expect ask(edit state, request).ends_with("HELD 7")
  expect next_step(edit mirror, state).contains("PROPOSAL 7") == is_shown
}

test "a proposal is shown while its cell would be a neighbor of one that's now in the area" {
  var state = state_after(["ADD p 300 0 0 1 7"]), mirror = mirror_of(state)
  expect ask(edit state, "ADD q 205 0 0 1 7").ends_with("HELD 2")
  expect next_step(edit mirror, state) == "nothing"
  expect ask(edit state, "ADD mine 0 0 0 1 1") == "OK 3"
  expect next_step(edit mirror, state) == "STEP 3, CELL mine 0 0 0 1 1, END"
  expect ask(edit state, "MOVE mine 10 0") == "OK 4"
  expect next_step(edit mirror, state).contains("CELL mine 10 0 0 1 1, PROPOSAL 2 ann q ")
  expect ask(edit state, "MOVE mine 11 0") == "OK 5"
  expect next_step(edit mirror, state) == "STEP 5, GONE CELL mine, GONE PROPOSAL 2, END"
}

test "a mirror that fell behind catches up in one step" {
  var state = state_after(chain), mirror = mirror_of(state)
  for request in ["NUMBER a 8", "NUMBER a 9", "NUMBER b 8"] { _ = ask(edit state, request) }

  expect next_step(edit mirror, state) == "STEP 7, CELL a 0 0 0 1 9, CELL b 150 0 0 1 8, END"
}

test "a large proposal is sent in pieces, so that a slow viewer doesn't hold all of its lines" {
  adds = List.filled_by(1_000, i => "ADD {i.zero_pad(32)} {i % 500 * 1_000} 0 0 1 7")
  var state = State.new(), mirror = new_mirror(), pieces = List<Text>()
  expect commit(edit state, adds[..500]) == "OK 1"
  proposal = commit(edit state, adds[500..]).trim_suffix("HELD 2")

  step = mirror.catch_up(state) else panic("there's always a first step")
  replies.write_step(step, piece => pieces.push(piece))
  expect pieces.join("").ends_with("{proposal}END\n")
  expect proposal.size > 80_000 and pieces.all(piece => piece.size < 66_000)
}
