test "numbers are accepted up to the ends of their ranges" {
  expect parse("ADD a -1000000 1000000 0 0 0") succeeds
  expect parse("ADD Site_7.b-2 0 0 60 262143 503") succeeds
}

test "a bad argument is named" {
  expect parse("ADD a/b 0 0 0 0 0") fails :bad("name")
  expect parse("SHOW {"a".repeat(33)}") fails :bad("name")
  expect parse("ADD a {each("1000001", "1.5", "99999999999999999999")} 0 0 0 0") fails :bad(
    "position"
  )
  expect parse("ADD a 0 -1000001 0 0 0") fails :bad("position")
  expect parse("ADD a 0 0 {each(-1, 61)} 0 0") fails :bad("power")
  expect parse("ADD a 0 0 0 {each(-1, 262144)} 0") fails :bad("channel")
  expect parse("ADD a 0 0 0 0 {each(-1, 504)}") fails :bad("identity")
  expect parse(each("WATCH 1 0 0 0", "WATCH 0 1 0 0")) fails :bad("area")
  expect parse("ACCEPT first") fails :bad("proposal")
}

test "a command with too few or too many words is told from a line that isn't one" {
  for verb in verbs { expect parse("{verb} 1 2 3 4 5 6 7") fails :arguments }

  expect parse(each("", "show a", "GET / HTTP/1.1")) fails :unknown
  expect parse([0xff]) fails :unknown
}
