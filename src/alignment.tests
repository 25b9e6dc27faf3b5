fn number(label: Str) -> Number { numbers.parse(label) else panic("that's a number") }

fn both(first: Str, second: Str) -> Both<List<Number>> {
  Both {
    first: first.words().map(label => number(label)),
    second: second.words().map(label => number(label)),
  }
}

fn meet(first: Str, second: Str) -> Both<Number> {
  Both { first: number(first), second: number(second) }
}

test "primed lines get true numbers from the lines that they meet" {
  expect renumber(both("1 2 3", "1' 2' 1''"), [meet("3", "1'")]) == both("1 2 3", "3 4 1'")
  expect renumber(both("1' 2'", "1 2 3"), [meet("1'", "2")]) == both("2 3", "1 2 3")
}

test "two primed parts are counted from the higher one" {
  expect renumber(both("1' 2'", "1' 2' 3'"), [meet("1'", "3'")]) == both("3' 4'", "1' 2' 3'")
}

test "each part that doesn't meet keeps primes of its own" {
  expect renumber(both("1 1' 1'' 1'''", "1' 1'' 1'''"), [meet("1''", "1''")])
    == both("1 1' 1''' 1''''", "1'' 1''' 1'''''")
  expect renumber(both("1 1'", "1 2 1'"), []) == both("1 1'", "1 2 1''")
}

test "an impossible pair is refused" {
  expect renumber(both("1 2", "1 2"), [meet("2", "1")]) fails :true_numbers_differ
  expect renumber(both("1 2", "1' 2'"), [meet("1", "2'")]) fails :above_the_top
  expect renumber(both("1 2 1'", "1 2"), [meet("1'", "2")]) fails :out_of_order
}

test "parts that are tied through others are one block" {
  expect renumber(both("1 2 1' 2'", "1' 2' 4'"), [meet("1'", "4'"), meet("2", "1'")])
    == both("1 2 5 6", "2 3 5")
  pairs = [meet("1'", "2'"), meet("1''", "3'"), meet("3''", "1''")]
  expect renumber(both("1' 1'' 3''", "1' 2' 3' 1''"), pairs) == both("2' 3' 5'", "1' 2' 3' 5'")
}

test "blocks keep their order, and each has primes of its own" {
  pairs = [meet("1'''", "2'''"), meet("1'", "1'")]
  expect renumber(both("1' 1'' 1'''", "1' 1'' 1''' 2'''"), pairs)
    == both("1' 1'' 2''''", "1' 1''' 1'''' 2''''")
}

test "a part inside a block comes just after it" {
  expect renumber(both("1' 1'' 1''' 1''''", "1' 5'"), [meet("1'", "1'"), meet("1'''", "5'")])
    == both("1' 1'' 5' 1'''", "1' 5'")
}

test "a block of primed columns gets the lowest numbers that lower none of them" {
  expect renumber(both("3' 9''", "2' 3'"), [meet("3'", "2'"), meet("9''", "3'")])
    == both("8' 9'", "8' 9'")
}

test "a pair that only confirms another changes nothing" {
  expect renumber(both("1 2", "1' 2'"), [meet("1", "1'"), each(meet("1", "1'"), meet("2", "2'"))])
    == both("1 2", "1 2")
}

test "pairs that can't all hold are refused" {
  top = meet("1'", "1'")
  expect renumber(both("1' 2'", "1' 3'"), [top, meet("2'", "3'")]) fails :distances_differ
  expect renumber(both("1' 1''", "1' 1''"), [meet("1'", "1''"), meet("1''", "1'")]) fails :crossed
  expect renumber(both("1' 2' 1''", "1' 2'"), [top, meet("1''", "2'")]) fails :out_of_order
  expect renumber(both("1' 3'", "1' 1''"), [
    meet("1'", "1''"),
    meet("3'", "1'"),
  ]) fails :out_of_order
  expect renumber(both("1 1' 5'", "1' 2'"), [
    meet("1", "1'"),
    meet("5'", "2'"),
  ]) fails :above_the_top
}
