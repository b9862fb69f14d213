import ./helpers { state_after }

test "one change can remove a cell and give its identity to another, unless it's frozen" {
  var network = state_after(["ADD a 0 0 0 1 7", "ADD b 100 0 0 1 8"]).network
  (a, b) = (network.cell("a"), network.cell("b"))
  updates = [
    Update { name: "a", before: a, after: Cell { ..a, identity: 8 } },
    Update { name: "b", before: b, after: none },
  ]

  var frozen = copy network
  frozen.freeze("b", Freeze { engineer: "bo", test_name: "t" })
  expect frozen.apply(updates) fails :frozen("b")

  expect network.apply(updates) succeeds
  expect network.list() == [("a", Cell { ..a, identity: 8 })]
}
