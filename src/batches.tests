import ./helpers { ask, ask_in, commit, state_after }

// Sends the lines on one connection to a network that has only a, and returns the replies. None of
// these conversations may change a.
fn replies_to(lines: [Text]) -> List<Text> {
  var state = state_after(["ADD a 0 0 0 1 1"]), batch: Batch? = none
  replies = lines.map(line => ask_in(edit state, edit batch, line))
  expect ask(edit state, "SHOW a") == "CELL a 0 0 0 1 1\nOK 1"
  replies
}

test "there's nothing to commit or cancel without a batch" {
  expect replies_to([each("COMMIT", "CANCEL")]) == ["ERR nobatch"]
  expect replies_to(["BEGIN", "REMOVE a", "CANCEL", "COMMIT"])
    == ["OK 1", "OK queued 1", "OK 1", "ERR nobatch"]
}

test "any refusal spoils a batch, which stays open until it's committed" {
  (request, refusal) = each(
    ("POWER a 99", "ERR bad power"),
    ("MOVE a 1", "ERR arguments"),
    ("COMMIT now", "ERR arguments"),
    ("CANCEL all", "ERR arguments"),
    ("BEGIN", "ERR batch"),
    ("BEGIN now", "ERR arguments"),
    ("RENAME a b", "ERR batch"),
    ("RENAME a x/y", "ERR bad name"),
    ("FREEZE a t", "ERR batch"),
    ("THAW a", "ERR batch"),
    ("ACCEPT 1", "ERR batch"),
    ("REJECT 1", "ERR batch"),
  )
  expect replies_to(["BEGIN", "MOVE a 5 5", request, "MOVE a 6 6", "COMMIT", "CANCEL"])
    == ["OK 1", "OK queued 1", refusal, "OK queued 2", "ERR spoiled", "ERR nobatch"]
  expect replies_to(["BEGIN", request, "COMMIT", "BEGIN", "COMMIT"])
    == ["OK 1", refusal, "ERR spoiled", "OK 1", "ERR empty"]
}

const script: List<Text> = [
  "BEGIN", "MOVE a 5 5", "POWER a 3", "TUNE a 2", "NUMBER a 9", "ADD b 0 0 0 1", "REMOVE a",
  "COMMIT",
]

test "a script with a typo on any of its lines saves nothing" {
  var lines = copy script
  at = each(0..lines.size)
  line = script[at]
  lines[at] = each(
    "{line} now",
    "\t{line}  1 2 3\r",
    "{line}!",
    line.cut_last(' ').0 + " ?",
    line.lower_ascii(),
  )

  var state = state_after(["ADD a 0 0 0 1 1"]), batch: Batch? = none
  for request in lines {
    if ask_in(edit state, edit batch, request) == "ERR unknown" { break }  // It's disconnected.
  }

  expect state.revision == 1
}

test "a request that only reads never spoils a batch" {
  (request, refusal) = each(
    ("SHOW z", "ERR missing z"),
    (" SHOW a/b", "ERR bad name"),
    ("WATCH 1 0 0 0", "ERR bad area"),
    ("UNWATCH all", "ERR arguments"),
  )
  expect replies_to(["BEGIN", request, "COMMIT", "COMMIT"])
    == ["OK 1", refusal, "ERR empty", "ERR nobatch"]
}

test "a batch holds 1,000 edits" {
  moves = List.filled_by(1_000, i => "MOVE a {i} 0")
  expect replies_to(["BEGIN"] + moves + ["REMOVE a", "COMMIT"]).last_items(3)
    == ["OK queued 1000", "ERR large", "ERR spoiled"]

  var state = state_after(["ADD a 0 0 0 1 1"])
  expect commit(edit state, moves) == "OK 2"
  expect ask(edit state, "SHOW a") == "CELL a 999 0 0 1 1\nOK 2"
}
