import ./shorthand

fn labels(column: Str) -> Text {
  fragment = shorthand.read("@obverse; {column}", "A")
  of_lines(fragment.faces[0].columns[0].lines).map(position => position.label()).join(" ")
}

test "lost lines are counted, whether or not the numbers count them" {
  expect labels(each("1.; $ 2 lines broken; 4.", "1.; $ 2 lines broken; 2.", "1.; 4.")) == "1 4"
  expect labels("$ 4 lines missing; 5.; $ single ruling; 6.") == "5 6"
  expect labels("7'.; $ 1 line broken; 9'.") == "1' 3'"
}

test "a gap of unknown length starts a new part, however the lines below are numbered" {
  expect labels("1.; $ broken; 1'.; 2'.; $ about 2 lines broken; 3'.") == "1 1' 2' 1''"
  expect labels("$ beginning broken; 1.; 2.") == "1' 2'"
}

test "so does a change in the primes, even with no gap or a known one" {
  expect labels(each("1.; 1'.; 1''.", "1.; $ 2 lines broken; 4'.; 9.")) == "1 1' 1''"
}

test "numbers that contradict each other are refused" {
  expect labels("2.; 1.") fails Mistake { file_line: 3, message: "expected line 3 here, not 1" }
  expect labels("1'.; $ 2 lines broken; 9'.") fails Mistake {
    file_line: 4,
    message: "expected line 4' here, not 9'",
  }
}

test "a $ line that names a line doesn't count lost ones" {
  expect labels("1.; 2.; 3.; $ line 3 damaged; 4.") == "1 2 3 1'"
}
