// At 0 dBm, two cells are neighbors if they're less than 200 m apart.
import ./cells { Signal }
import ./helpers { clump, pair, state_after }

// Returns the repair for moving a cell, as in "a 7>0 b 7>1", once the network has accepted it.
fn repair_of_move(setup: [Text], name: Name, x: Int, y: Int, is_given: Bool = false) -> Text {
  var network = state_after(setup).network
  before = network.cell(name)
  after = Cell { ..before, signal: Signal { ..before.signal, x, y } }
  update = Update { name, before, after }
  found = clashes.around(network.list(), name, after)
  renumberings = find(network, update, found, is_given) catch obstacle {
    return match obstacle {
      :frozen(cell) => "frozen {cell}"
      :exhausted(cell) => "exhausted {cell}"
      :backlog => panic("a repair doesn't look at the proposals")
    }
  }

  expect network.apply([update] + renumberings) succeeds
  renumberings
    .map(it => "{it.name} {it.before?.identity else -1}>{it.after?.identity else -1}")
    .join(" ")
}

test "the cell that was moved gives way, unless it's frozen or its identity was given" {
  expect repair_of_move(pair, "b", 100, 0) == "b 7>0"
  expect repair_of_move(pair, "b", 100, 0, is_given: true) == "a 7>0"
  expect repair_of_move(pair + ["FREEZE b t"], "b", 100, 0) == "a 7>0"
}

test "there's no repair if both cells are frozen" {
  expect repair_of_move(pair + ["FREEZE a t", "FREEZE b t"], "b", 100, 0) == "frozen a"
}

test "of the neighbors that share an identity, a frozen one keeps it, or else the first" {
  star = pair + ["ADD b2 300 0 0 1 7", "ADD b3 150 190 0 1 7", "ADD hub 5000 0 0 1 0"]
  expect repair_of_move(star, "hub", 150, 0) == "b2 7>1 b3 7>2"
  expect repair_of_move(star + ["FREEZE b3 t"], "hub", 150, 0) == "a 7>1 b2 7>2"
  expect repair_of_move(star + ["FREEZE b3 t", "FREEZE a t"], "hub", 150, 0) == "frozen b3"
}

test "a frozen rival isn't blamed when the moved cell could give way to it" {
  setup: List<Text> = [
    "ADD a 0 0 0 1 7",
    "ADD b 300 0 0 1 7",
    "ADD rival 150 190 0 1 0",
    "ADD hub 5000 0 0 1 0",
    "FREEZE a t",
    "FREEZE rival t",
  ]
  expect repair_of_move(setup + ["FREEZE b t"], "hub", 150, 0) == "frozen b"
  expect repair_of_move(setup, "hub", 150, 0) == "b 7>1 hub 0>2"
}

test "a new identity is the least used on the channel" {
  others: List<Text> = ["ADD far 9000 0 0 1 0", "ADD other 0 0 0 2 1"]
  expect repair_of_move(pair + others, "b", 100, 0) == "b 7>1"
}

test "the last free identity is found, and then there's no repair" {
  set_time_limit(120s)
  crowd = clump("c", 0, 0, 503) + ["ADD m 900 0 0 1 7"]
  expect repair_of_move(crowd, "m", 0, 0) == "m 7>503"
  expect repair_of_move(crowd + ["ADD z 0 0 0 1 503"], "m", 0, 0) == "exhausted m"
}

test "if no identity is free for the moved cell, its rival gives way" {
  set_time_limit(120s)

  // Between them, the two ends use every identity that the two links don't.
  ends = clump("west", -300, 2, 250) + clump("east", 300, 250, 504)
  links: List<Text> = ["ADD w -150 0 0 1 0", "ADD e 150 0 0 1 1", "ADD m 5000 0 0 1 7"]
  expect repair_of_move(ends + links, "m", 0, 0) == "west7 7>1"
}

test "a frozen rival isn't blamed when it's another cell that has no free identity" {
  set_time_limit(120s)

  // The hub could give way to its rival. But it also joins a and b, and b has every identity within
  // two hops.
  setup = clump("c", 450, 2, 504) + [
    "ADD link 300 0 0 1 1",
    "ADD a -150 0 0 1 0",
    "ADD b 150 0 0 1 0",
    "ADD rival 0 150 0 1 2",
    "ADD hub 5000 0 0 1 2",
  ]
  expect repair_of_move(setup, "hub", 0, 0) == "exhausted b"
  expect repair_of_move(setup + ["FREEZE rival t"], "hub", 0, 0) == "exhausted b"
}
