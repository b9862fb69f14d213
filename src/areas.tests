import ./helpers { state_after }

fn names_affecting(area: Area, setup: [Text]) -> List<Text> {
  Survey(area, state_after(setup).network.list()).affecting().map(((name, _)) => name)
}

const square = Area { west: -10, south: -10, east: 10, north: 10 }

test "an area is affected for two hops in each direction, and no further" {
  (dx, dy) = each((199, 0), (-199, 0), (0, 199), (0, -199))
  chain = List.filled_by(4, hop => "ADD hop{hop} {hop * dx} {hop * dy} 0 1")
  expect names_affecting(square, chain) == ["hop0", "hop1", "hop2"]
}

test "an area includes its edges, on every channel" {
  expect names_affecting(square, [
    "ADD a -10 -10 0 1", "ADD b 10 10 0 2", "ADD c 11 0 0 3", "ADD d 0 -11 0 4",
  ]) == ["a", "b"]
}

test "a strong cell affects an area from afar, but only by way of a cell in it" {
  outside: List<Text> = ["ADD tower 6000 0 60 1", "ADD beyond 12000 0 0 1"]
  expect names_affecting(square, outside).is_empty()
  expect names_affecting(square, outside + ["ADD a 0 0 0 1"]) == ["a", "beyond", "tower"]
}
