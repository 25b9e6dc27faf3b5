import ./reader

fn locate(label: Str) -> Location {
  text = "@obverse\n@column 1\n1. a\n@column 2'\n1. b\n1'. c\n@reverse\n1. d\n@seal 1\n1. e"
  find(reader.read(text, "A"), label)
}

test "a line is found by as much of its reference as sets it apart" {
  expect locate(each("obverse 2':1'", "o 1'", "2':1'", "1'"))
    == Location { face: 0, column: 1, line: 1 }
  expect locate("r 1") == Location { face: 1, column: 0, line: 0 }
  expect locate("seal 1 1") == Location { face: 2, column: 0, line: 0 }
}

test "a reference has to name exactly one line" {
  expect locate(each("", "obverse", "i:1", "1:")) fails :malformed
  expect locate(each("2", "2:1", "r 1:1", "top 1")) fails :no_such_line
  expect locate("o 1") fails :several([_, _])
}

expect Reference {
  face: "obverse",
  column: numbers.parse("2"),
  line: Number { primes: 1, value: 3 },
}.label() == "obverse 2:3'"
