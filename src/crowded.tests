// Random edits beside a crowd that uses all but three identities. The model in model.tests has too
// few cells to run out of them.
import random
import ./helpers { ask, clump, commit, state_after }
import ./state { State }

// The first column of this grid overlaps the crowd, and the second is two hops from it.
fn random_edit(state: State, edit rng: random.Rng, name: Str) -> Text {
  position = "{150 + 150 * rng.below(3)} {110 * (rng.below(3) - 1)}"
  if not state.network.cells.has(name) { return "ADD {name} {position} 0 1 {rng.below(3)}" }
  if rng.below(4) == 0 { "NUMBER {name} {rng.below(3)}" } else { "MOVE {name} {position}" }
}

// Sends one edit by itself, or several as a batch.
fn send(edit state: State, request: [Text]) -> Text {
  if request is [only] { ask(edit state, only) } else { commit(edit state, request) }
}

// Returns the frozen cell that a reply blames for there being no repair.
fn blamed_in(reply: Str) -> Text? {
  if not reply.starts_with("CLASH ") { return none }
  try (try reply.lines().last()).strip_prefix("ERR frozen ")
}

// Does as an engineer would: has each cell that a refusal names thawed, and asks again. A thaw ends
// someone's test, so it mustn't be for nothing.
fn check_thaws_help(take state: State, request: [Text], take reply: Text) {
  while blamed_in(reply) is some(name) {
    expect ask(edit state, "THAW {name}") == "OK {state.revision}"
    reply = send(edit state, request)
  }

  expect reply.ends_with("HELD {state.revision}")
  expect ask(edit state, "ACCEPT {state.revision}") == "OK {state.revision}"
}

test "where identities run out, a freeze is only blamed if thawing leads to a repair that works" {
  set_time_limit(120s)
  edit_count = each(1, 3)
  crowd = state_after(clump("c", 0, 3, 504))
  var rng = random.new(1), blamed = 0, exhausted = 0
  for _ in 0..40 {
    var state = copy crowd
    for _ in 0..25 {
      name = "s{rng.below(7)}"
      if rng.below(4) == 0 { _ = ask(edit state, "FREEZE {name} t") }

      var request: List<Text> = [random_edit(state, edit rng, name)]
      for _ in 1..edit_count {
        request.push(random_edit(state, edit rng, "s{rng.below(7)}"))
      }

      reply = send(edit state, request)
      if reply.contains("ERR exhausted") { exhausted += 1 }
      if blamed_in(reply) is not none { blamed += 1 }
      if blamed_in(reply) is not none or reply.contains("HELD") {
        check_thaws_help(copy state, request, reply)
      }
    }
  }

  expect blamed >= 20 and exhausted >= 20  // The draws reach both kinds of refusal.
}
