import ./alignment

fn labels(column: Str) -> List<Number> {
  column.words().map(label => numbers.parse(label) else panic("that's a number"))
}

// The pairs are written as pairs of positions, as in "1 1' 1' 1''" for two of them.
fn in_doubt(side: Side, first: Str, second: Str, meet: Str) -> List<Int> {
  placed = Both { first: labels(first), second: labels(second) }
  pairs = labels(meet).chunks(2).map(two => Both { first: two[0], second: two[1] })
  starts(side, placed, pairs, alignment.renumber(placed, pairs)).keys()
}

test "a part is in doubt only where the other fragment reaches into its gap" {
  upper = "1 1' 1'' 2'' 1''' 2'''"
  expect in_doubt(:first, upper, "1' 2'", "1'' 1'") == []
  expect in_doubt(:first, upper, "1' 2'", "2'' 1'") == [4]
  expect in_doubt(:first, upper, "1' 2'", "1'' 2'") == [0, 1]
  expect in_doubt(:first, "1 1'", "1 1'", "1' 1'") == []
}

test "with no pair, primed lines are in doubt if the other fragment may reach them" {
  expect in_doubt(:first, "1'", "1 2", "") == [0]
  expect in_doubt(:second, "1'", "1 2", "") == []
  expect in_doubt(:first, "1 2 1'", "1 2", "") == []
}

test "between two blocks, the other fragment may reach in from either, or have a part there" {
  expect in_doubt(:first, "1 1' 1''", "1 1'", "1 1  1'' 1'") == []
  expect in_doubt(:first, "1 1' 1''", "1 2 1'", "1 1  1'' 1'") == [1]
  expect in_doubt(:first, "1 1' 1''", "1 1' 2'", "1 1  1'' 2'") == [1]
  expect in_doubt(each(Side.all), "1 1' 1''", "1 1' 1''", "1 1  1'' 1''") == [1]
}

test "a part inside a block is always in doubt, and puts no other in doubt" {
  (first, second, meet) = ("1' 1'' 1'''", "1' 2' 1''", "1' 1'  1''' 2'")
  expect in_doubt(:first, first, second, meet) == [1]
  expect in_doubt(:second, first, second, meet) == []
}

test "a block is in doubt if one fragment alone starts it, and the other alone ends the one above" {
  meet = "1 1  2' 1'"
  expect in_doubt(:first, "1 1' 2'", "1 2 1'", meet) == [1]
  expect in_doubt(:second, "1 1' 2'", "1 2 1'", meet) == []
  expect in_doubt(:first, each("1 2 1' 2'", "1 3 1' 2'", "1 2'"), "1 2 1'", meet) == []
}

test "a part between two such blocks doesn't settle that" {
  expect in_doubt(:first, "1 1' 2'", "1 2 1' 1''", "1 1  2' 1''") == [1]
}
