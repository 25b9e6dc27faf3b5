// Rulings, blanks and seals.
import server/scenarios
import ../main { printed, run_join }

with scenarios

test "lines are counted across a ruling, a blank space or a seal, unless it's broken" {
  joined = run_join(
    "1. a-na [be-li2]",
    "1'. [a-na] be-li2; $ double ruling; 2'. iti; $ (Blank space); 3'. mu; "
      + "$ [seal impression]; 4'. lugal; $ seal impression broken; 5'. ki",
    `a 1 b "1'"`,
  )
  expect joined
    == printed(
      text: """
        1. a-na be-li2
        # from A obverse 1: a-na [be-li2]
        # from B obverse 1': [a-na] be-li2
        $ double ruling
        2. iti
        # from B obverse 2'
        $ (Blank space)
        3. mu
        # from B obverse 3'
        $ [seal impression]
        4. lugal
        # from B obverse 4'
        $ seal impression broken
        1'. ki
        # from B obverse 5'
        """,
      entries: """
        A,3,obverse 1,obverse 1,merged
        B,3,obverse 1',obverse 1,merged
        B,5,obverse 2',obverse 2,single
        B,7,obverse 3',obverse 3,single
        B,9,obverse 4',obverse 4,single
        B,11,obverse 5',obverse 1',single
        """,
    )
}

test "text may follow a blank space" {
  joined = run_join("1. a-na be-li2; $ blank space", "1'. iti ab-e3", `a 1 b "1'" --below`)
  expect joined
    == printed(
      text: """
        1. a-na be-li2
        # from A obverse 1
        $ blank space
        2. iti ab-e3
        # from B obverse 1'
        """,
      entries: """
        A,3,obverse 1,obverse 1,single
        B,3,obverse 1',obverse 2,single
        """,
    )
}

test "text below a blank rest is flagged, and the remark becomes a comment" {
  joined = run_join(
    "1. a-na [be-li2]; $ rest blank",
    "1'. [a-na] be-li2; 2'. qi2-bi2-ma; $ (Remainder uninscribed)",
    `a 1 b "1'"`,
  )
  expect joined
    == printed(
      text: """
        1. a-na be-li2
        # from A obverse 1: a-na [be-li2]
        # from B obverse 1': [a-na] be-li2
        # A alone: rest blank
        2. qi2-bi2-ma
        # CHECK: A says the rest is blank, but this line follows
        # from B obverse 2'
        $ (Remainder uninscribed)
        """,
      entries: """
        A,3,obverse 1,obverse 1,merged
        B,3,obverse 1',obverse 1,merged
        B,4,obverse 2',obverse 2,single
        """,
      flags: ["obverse 2: CHECK: A says the rest is blank, but this line follows"],
    )
}

test "a ruling that both pieces have is written once, and seals as often as either has them" {
  joined = run_join(
    "1. a-[na]; $ single ruling; $ seal impression; 2. um-[ma]",
    "1. [a]-na; $ single ruling; $ seal impression; $ seal impression; 2. [um]-ma",
    "a 1 b 1 --plain",
  )
  expect joined
    == printed(
      text: """
        1. a-na
        $ single ruling
        $ seal impression
        $ seal impression
        2. um-ma
        """,
      entries: """
        A,3,obverse 1,obverse 1,merged
        A,6,obverse 2,obverse 2,merged
        B,3,obverse 1,obverse 1,merged
        B,7,obverse 2,obverse 2,merged
        """,
    )
}

test "a ruling in a gap that's partly filled becomes a comment, but a seal stays" {
  joined = run_join(
    "1. a-na; $ 3 lines broken; $ double ruling; $ seal impression",
    "$ beginning broken; 1'. be-li2",
    `a 1 b "1'" --below`,
  )
  expect joined
    == printed(
      text: """
        1. a-na
        # from A obverse 1
        # A alone: 3 lines broken
        # A alone: double ruling
        $ seal impression
        # B alone: beginning broken
        2. be-li2
        # from B obverse 1'
        $ 2 lines missing
        """,
      entries: """
        A,3,obverse 1,obverse 1,single
        B,4,obverse 1',obverse 2,single
        """,
    )
}

test "a seal that says the rest is blank becomes a comment if text follows, with a flag" {
  joined = run_join("1. a-na; $ seal impression, rest blank", "1'. be-li2", `a 1 b "1'" --below`)
  expect joined
    == printed(
      text: """
        1. a-na
        # from A obverse 1
        # A alone: seal impression, rest blank
        2. be-li2
        # CHECK: A says the rest is blank, but this line follows
        # from B obverse 1'
        """,
      entries: """
        A,3,obverse 1,obverse 1,single
        B,3,obverse 1',obverse 2,single
        """,
      flags: ["obverse 2: CHECK: A says the rest is blank, but this line follows"],
    )
}

test "--plain keeps a seal that's in a gap, or on a face where its piece has no text" {
  joined = run_join(
    "1. a-na [...]; $ rest broken; @reverse; $ (Seal of the scribe)",
    "1. [...] be-li2; $ rest broken; $ seal impression; @reverse; 1. iti",
    `a "o 1" b "o 1" --plain`,
  )
  expect joined
    == printed(
      text: """
        1. a-na [...] be-li2
        $ rest broken
        $ seal impression
        @reverse
        $ (Seal of the scribe)
        1. iti
        """,
      entries: """
        A,3,obverse 1,obverse 1,merged
        B,3,obverse 1,obverse 1,merged
        B,7,reverse 1,reverse 1,single
        """,
    )
}
