fn parts(typed: Str) -> Text? {
  parse(typed).map(pair => "{pair.lines.first}; {pair.placement.name}; {pair.lines.second}")
}

test "a pair is a line, a relation and a line" {
  expect parts(each("r 1' = r 2", " r  1'\t=  r 2 ")) == "r 1'; same_line; r 2"
  expect parts("r 5 over 2:1'") == "r 5; below; 2:1'"
  expect parts("seal 1 1' under seal 1 5") == "seal 1 1'; above; seal 1 5"
}

test "it needs all three, with spaces between" {
  expect parse(each("", "1", "1 2", "1=2", "1 =2", "1 above 2", "=", "= 1", "1 over ")) is none
}

test "whether its sides name lines is left to the join" {
  expect parts("x = y") == "x; same_line; y"
  expect parts("1 = 2 = 3") == "1; same_line; 2 = 3"
}

test "a face's label isn't taken for the relation" {
  expect parts("edge under 1:2' over edge under 3") == "edge under 1:2'; below; edge under 3"
}
