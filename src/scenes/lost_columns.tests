// Gaps of columns, and a lost reverse.
import server/scenarios
import ../main { printed, run_join }

with scenarios

test "lost columns and a lost reverse stay when a line is joined below" {
  joined = run_join(
    "$ 1 column broken; @column 2; 1. a-na; $ rest broken; $ 2 columns broken; $ reverse broken",
    "$ 1 column broken; @column 1'; $ beginning broken; 1'. be-li2; $ 3 lines broken",
    `a 1 b "1'" --below --plain`,
  )
  expect joined
    == printed(
      text: """
        $ 1 column broken
        @column 2
        1. a-na
        2. be-li2
        $ 3 lines broken
        $ 2 columns broken
        $ reverse broken
        """,
      entries: """
        A,5,obverse 2:1,obverse 2:1,single
        B,6,obverse 1':1',obverse 2:2,single
        """,
    )
}

test "a lost column or reverse that the other fragment supplies becomes a comment" {
  joined = run_join(
    "$ one column missing; @column 1'; 1. um-[ma]; $ reverse broken",
    "@column 1; 1. a-na; @column 2; 1. [um]-ma; 2. lugal; @reverse; 1. iti",
    `a 1 b "o 2:1"`,
  )
  expect joined
    == printed(
      text: """
        # A alone: one column missing
        @column 1
        1. a-na
        # from B obverse 1:1
        @column 2
        1. um-ma
        # from A obverse 1':1: um-[ma]
        # from B obverse 2:1: [um]-ma
        2. lugal
        # from B obverse 2:2
        # A alone: reverse broken
        @reverse
        1. iti
        # from B reverse 1
        """,
      entries: """
        A,5,obverse 1':1,obverse 2:1,merged
        B,4,obverse 1:1,obverse 1:1,single
        B,6,obverse 2:1,obverse 2:1,merged
        B,7,obverse 2:2,obverse 2:2,single
        B,9,reverse 1,reverse 1,single
        """,
    )
}

test "a column with no text supplies no lost one" {
  joined = run_join(
    "@column 1; 1. a-[na]; $ 2 columns broken",
    "@column 1; 1. [a]-na; @column 2; $ broken",
    "a 1 b 1 --plain",
  )
  expect joined
    == printed(
      text: """
        @column 1
        1. a-na
        $ 2 columns broken
        @column 2
        $ broken
        """,
      entries: """
        A,4,obverse 1:1,obverse 1:1,merged
        B,4,obverse 1:1,obverse 1:1,merged
        """,
    )
}

test "a gap of columns may stay above @column 1" {
  joined = run_join(
    "$ 2 columns broken; @column 3; 1. um-ma; @reverse; 1. iti [ab-e3]",
    "@column 1; 1. a-na; @reverse; 1. [iti] ab-e3",
    `a "r 1" b "r 1" --plain`,
  )
  expect joined
    == printed(
      text: """
        $ 2 columns broken
        @column 1
        1. a-na
        @column 3
        1. um-ma
        @reverse
        1. iti ab-e3
        """,
      entries: """
        A,5,obverse 3:1,obverse 3:1,single
        A,7,reverse 1,reverse 1,merged
        B,4,obverse 1:1,obverse 1:1,single
        B,6,reverse 1,reverse 1,merged
        """,
    )
}

test "columns aren't counted across a gap of columns" {
  joined = run_join(
    "@column 1'; 1. a-na [...]; $ several columns broken; @column 2'; 1. um-ma [...]",
    "@column 1; 1. [...] be-li2; @column 2; 1. [...] lugal",
    `a "1':1" b 1:1`,
  )
  expect joined
    == printed(
      text: """
        @column 1
        1. a-na [...] be-li2
        # from A obverse 1':1: a-na [...]
        # from B obverse 1:1: [...] be-li2
        # A alone: several columns broken
        @column 2
        1. [...] lugal
        # from B obverse 2:1
        @column 2'
        # CHECK: the join doesn't fix where this column of A lies among those of B
        1. um-ma [...]
        # from A obverse 2':1
        """,
      entries: """
        A,4,obverse 1':1,obverse 1:1,merged
        A,7,obverse 2':1,obverse 2':1,single
        B,4,obverse 1:1,obverse 1:1,merged
        B,6,obverse 2:1,obverse 2:1,single
        """,
      flags: [
        "obverse column 2': CHECK: the join doesn't fix where this column of A lies among those of B",
      ],
    )
}

test "a pair can place the columns after a gap of columns" {
  joined = run_join(
    "@column 1'; 1. a-na [...]; $ 2 columns broken; @column 2'; 1. um-ma [...]; @column 3'; 1. iti",
    "@column 1; 1. [...] be-li2; $ 2 columns broken; @column 4; 1. [...] lugal",
    `a "1':1" b 1:1 --also "2':1 = 4:1" --plain`,
  )
  expect joined
    == printed(
      text: """
        @column 1
        1. a-na [...] be-li2
        $ 2 columns broken
        @column 4
        1. um-ma [...] lugal
        @column 5
        1. iti
        """,
      entries: """
        A,4,obverse 1':1,obverse 1:1,merged
        A,7,obverse 2':1,obverse 4:1,merged
        A,9,obverse 3':1,obverse 5:1,single
        B,4,obverse 1:1,obverse 1:1,merged
        B,7,obverse 4:1,obverse 4:1,merged
        """,
    )
}
