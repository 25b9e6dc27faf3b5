// Gaps of lines: the numbers after them, a column's end, and the room for lost lines.
import server/scenarios
import ../main { printed, run_join }

with scenarios

test "numbers stay primed after a gap, however it's worded" {
  joined = run_join(
    "1. a-na [be-li2]",
    "1'. [a-na] be-li2; $ about 3 lines not preserved; 2'. szu-bi-lam; $ [broken]; 3'. ap-pu-tum",
    `a 1 b "1'"`,
  )
  expect joined
    == printed(
      text: """
        1. a-na be-li2
        # from A obverse 1: a-na [be-li2]
        # from B obverse 1': [a-na] be-li2
        $ about 3 lines not preserved
        1'. szu-bi-lam
        # from B obverse 2'
        $ [broken]
        1''. ap-pu-tum
        # from B obverse 3'
        """,
      entries: """
        A,3,obverse 1,obverse 1,merged
        B,3,obverse 1',obverse 1,merged
        B,5,obverse 2',obverse 1',single
        B,7,obverse 3',obverse 1'',single
        """,
    )
}

test "such a gap becomes a comment when the join fills it" {
  joined = run_join("1. a-na be-li2; $ (text breaks off)", "1'. qi2-bi2-ma", `a 1 b "1'" --below`)
  expect joined
    == printed(
      text: """
        1. a-na be-li2
        # from A obverse 1
        # A alone: (text breaks off)
        2. qi2-bi2-ma
        # from B obverse 1'
        """,
      entries: """
        A,3,obverse 1,obverse 1,single
        B,3,obverse 1',obverse 2,single
        """,
    )
}

test "a count above @column 1 numbers the lines of each column" {
  joined = run_join(
    "$ 3 lines broken; @column 1; 1. a-na; $ rest broken; @column 2; 1. um-[ma]",
    "@column 1; $ beginning broken; 1'. be-li2; @column 2; 4. [um]-ma",
    `a 1:1 b "1:1'" --below`,
  )
  expect joined
    == printed(
      text: """
        # A alone: 3 lines broken
        @column 1
        $ 3 lines missing
        4. a-na
        # from A obverse 1:1
        # A alone: rest broken
        # B alone: beginning broken
        5. be-li2
        # from B obverse 1:1'
        @column 2
        $ 3 lines missing
        4. um-ma
        # from A obverse 2:1: um-[ma]
        # from B obverse 2:4: [um]-ma
        """,
      entries: """
        A,5,obverse 1:1,obverse 1:4,single
        A,8,obverse 2:1,obverse 2:4,merged
        B,5,obverse 1:1',obverse 1:5,single
        B,7,obverse 2:4,obverse 2:4,merged
        """,
    )
}

test "a column ends with the counted lines that are still lost" {
  joined = run_join(
    "1. a-na [be-li2]; $ 5 lines broken",
    "1'. [a-na] be-li2; 2'. qi2-bi2-ma",
    `a 1 b "1'"`,
  )
  expect joined
    == printed(
      text: """
        1. a-na be-li2
        # from A obverse 1: a-na [be-li2]
        # from B obverse 1': [a-na] be-li2
        # A alone: 5 lines broken
        2. qi2-bi2-ma
        # from B obverse 2'
        $ 4 lines missing
        """,
      entries: """
        A,3,obverse 1,obverse 1,merged
        B,3,obverse 1',obverse 1,merged
        B,4,obverse 2',obverse 2,single
        """,
    )
}

test "the fragment that reaches lower gives the closing gap" {
  joined = run_join(
    "1. a-na [be-li2]; $ 2 lines broken; @reverse; 1. iti [ab-e3]; $ 3 lines broken",
    "1'. [a-na] be-li2; $ 5 lines broken; @reverse; 1. [iti] ab-e3; 2. mu; $ 1 line broken",
    `a "o 1" b "o 1'"`,
  )
  expect joined
    == printed(
      text: """
        1. a-na be-li2
        # from A obverse 1: a-na [be-li2]
        # from B obverse 1': [a-na] be-li2
        $ 5 lines broken
        # A alone: 2 lines broken
        @reverse
        1. iti ab-e3
        # from A reverse 1: iti [ab-e3]
        # from B reverse 1: [iti] ab-e3
        # A alone: 3 lines broken
        2. mu
        # from B reverse 2
        $ 2 lines missing
        # B alone: 1 line broken
        """,
      entries: """
        A,3,obverse 1,obverse 1,merged
        A,6,reverse 1,reverse 1,merged
        B,3,obverse 1',obverse 1,merged
        B,6,reverse 1,reverse 1,merged
        B,7,reverse 2,reverse 2,single
        """,
    )
}

test "a closing gap of unknown length stays, and one that's filled leaves nothing" {
  joined = run_join(
    "1. a-na [be-li2]; $ 3 lines broken; @reverse; 1. iti [ab-e3]; $ 1 line broken",
    "1'. [a-na] be-li2; 2'. qi2-bi2-ma; $ rest broken; @reverse; 1. [iti] ab-e3; 2. mu",
    `a "o 1" b "o 1'"`,
  )
  expect joined
    == printed(
      text: """
        1. a-na be-li2
        # from A obverse 1: a-na [be-li2]
        # from B obverse 1': [a-na] be-li2
        # A alone: 3 lines broken
        2. qi2-bi2-ma
        # from B obverse 2'
        $ rest broken
        @reverse
        1. iti ab-e3
        # from A reverse 1: iti [ab-e3]
        # from B reverse 1: [iti] ab-e3
        # A alone: 1 line broken
        2. mu
        # from B reverse 2
        """,
      entries: """
        A,3,obverse 1,obverse 1,merged
        A,6,reverse 1,reverse 1,merged
        B,3,obverse 1',obverse 1,merged
        B,4,obverse 2',obverse 2,single
        B,7,reverse 1,reverse 1,merged
        B,8,reverse 2,reverse 2,single
        """,
    )
}

test "a join that leaves no room for counted lines is flagged" {
  joined = run_join(
    "1. a-na [be-li2]; $ 5 lines broken; 1'. um-[ma]",
    "1. [a-na] be-li2; 2. [um]-ma",
    `a "1'" b 2`,
  )
  expect joined
    == printed(
      text: """
        1. a-na be-li2
        # from A obverse 1: a-na [be-li2]
        # from B obverse 1: [a-na] be-li2
        # A alone: 5 lines broken
        2. um-ma
        # CHECK: A counts more lost lines above this line than the join leaves room for
        # from A obverse 1': um-[ma]
        # from B obverse 2: [um]-ma
        """,
      entries: """
        A,3,obverse 1,obverse 1,merged
        A,5,obverse 1',obverse 2,merged
        B,3,obverse 1,obverse 1,merged
        B,4,obverse 2,obverse 2,merged
        """,
      flags: [
        "obverse 2: CHECK: A counts more lost lines above this line than the join leaves room for",
      ],
    )
}

test "lines that the other fragment supplies count as room" {
  joined =
    run_join("$ 2 lines broken; 1'. um-[ma]", "1. a-na; 2. qi2-bi2-ma; 3. [um]-ma", `a "1'" b 3`)
  expect joined
    == printed(
      text: """
        1. a-na
        # from B obverse 1
        2. qi2-bi2-ma
        # from B obverse 2
        # A alone: 2 lines broken
        3. um-ma
        # from A obverse 1': um-[ma]
        # from B obverse 3: [um]-ma
        """,
      entries: """
        A,4,obverse 1',obverse 3,merged
        B,3,obverse 1,obverse 1,single
        B,4,obverse 2,obverse 2,single
        B,5,obverse 3,obverse 3,merged
        """,
    )
}

test "lack of room is flagged in a primed block" {
  joined = run_join(
    "$ beginning broken; 1'. um-[ma]; $ 3 lines broken; 1''. asz-[szum]",
    "$ beginning broken; 1'. [um]-ma; 2'. sze-im; 3'. [asz]-szum",
    `a "1'" b "1'" --also "1'' = 3'"`,
  )
  expect joined
    == printed(
      text: """
        $ beginning broken
        1'. um-ma
        # from A obverse 1': um-[ma]
        # from B obverse 1': [um]-ma
        2'. sze-im
        # from B obverse 2'
        # A alone: 3 lines broken
        3'. asz-szum
        # CHECK: A counts more lost lines above this line than the join leaves room for
        # from A obverse 1'': asz-[szum]
        # from B obverse 3': [asz]-szum
        """,
      entries: """
        A,4,obverse 1',obverse 1',merged
        A,6,obverse 1'',obverse 3',merged
        B,4,obverse 1',obverse 1',merged
        B,5,obverse 2',obverse 2',single
        B,6,obverse 3',obverse 3',merged
        """,
      flags: [
        "obverse 3': CHECK: A counts more lost lines above this line than the join leaves room for",
      ],
    )
}
