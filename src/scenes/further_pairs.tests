// What the pairs of --also line up, and when they're refused.
import server/scenarios { CommandResult, read_file, run_command }
import ../main { example, printed, refusal, run_join, with_fragments, with_tool }

with scenarios

test "the lower piece of the obverse is the upper piece of the reverse" {
  joined = run_join(
    "1. a-na be-li2-ia; $ rest broken; @reverse; $ beginning broken; 1'. szu-bi-lam",
    "$ beginning broken; 1'. qi2-bi2-ma; @reverse; 1. ar-hi-isz; $ rest broken",
    `a "o 1" b "o 1'" --below --also "r 1' under r 1"`,
  )
  expect joined
    == printed(
      text: """
        1. a-na be-li2-ia
        # from A obverse 1
        # A alone: rest broken
        # B alone: beginning broken
        2. qi2-bi2-ma
        # from B obverse 1'
        @reverse
        1. ar-hi-isz
        # from B reverse 1
        # B alone: rest broken
        # A alone: beginning broken
        2. szu-bi-lam
        # from A reverse 1'
        """,
      entries: """
        A,3,obverse 1,obverse 1,single
        A,7,reverse 1',reverse 2,single
        B,4,obverse 1',obverse 2,single
        B,6,reverse 1,reverse 1,single
        """,
    )
}

test "two pairs in a column give a gap of unknown length its length" {
  joined = run_join(
    "1. a-na; 2. um-[ma]; $ broken; 1'. asz-[szum]; 2'. ap-pu-tum",
    "$ beginning broken; 1'. [um]-ma; 2'. sze-im; $ 1 line broken; 4'. [asz]-szum",
    `a "1'" b "4'" --also "2 = 1'"`,
  )
  expect joined
    == printed(
      text: """
        1. a-na
        # from A obverse 1
        # B alone: beginning broken
        2. um-ma
        # from A obverse 2: um-[ma]
        # from B obverse 1': [um]-ma
        3. sze-im
        # from B obverse 2'
        $ 1 line broken
        # A alone: broken
        5. asz-szum
        # from A obverse 1': asz-[szum]
        # from B obverse 4': [asz]-szum
        6. ap-pu-tum
        # from A obverse 2'
        """,
      entries: """
        A,3,obverse 1,obverse 1,single
        A,4,obverse 2,obverse 2,merged
        A,6,obverse 1',obverse 5,merged
        A,7,obverse 2',obverse 6,single
        B,4,obverse 1',obverse 2,merged
        B,5,obverse 2',obverse 3,single
        B,7,obverse 4',obverse 5,merged
        """,
    )
}

test "a part inside a block, and a block that may overlap the one above, are flagged" {
  joined = run_join(
    "1. a-[na]; $ broken; 1'. lugal; $ broken; 1''. um-[ma]; "
      + "@reverse; 1. ki-[a-am]; $ broken; 1'. iti; 2'. li-li-[kam]",
    "1'. [a]-na; 2'. udu; 3'. masz2; 4'. [um]-ma; "
      + "@reverse; 1. [ki]-a-am; 2. mu; $ broken; 1'. [li-li]-kam",
    `a "o 1" b "o 1'" --also "r 2' = r 1'" --also "o 1'' = o 4'" --also "r 1 = r 1"`,
  )
  expect joined
    == printed(
      text: """
        1. a-na
        # from A obverse 1: a-[na]
        # from B obverse 1': [a]-na
        2. udu
        # from B obverse 2'
        3. masz2
        # from B obverse 3'
        # A alone: broken
        4. um-ma
        # from A obverse 1'': um-[ma]
        # from B obverse 4': [um]-ma
        $ (gap of unknown length)
        # A alone: broken
        1'. lugal
        # CHECK: the join doesn't fix where this part of A lies among the lines of B
        # from A obverse 1'
        $ (gap of unknown length)
        @reverse
        1. ki-a-am
        # from A reverse 1: ki-[a-am]
        # from B reverse 1: [ki]-a-am
        2. mu
        # from B reverse 2
        $ (gap of unknown length)
        # A alone: broken
        1'. iti
        # CHECK: the join doesn't fix where this part of A lies among the lines of B
        # from A reverse 1'
        # B alone: broken
        2'. li-li-kam
        # from A reverse 2': li-li-[kam]
        # from B reverse 1': [li-li]-kam
        """,
      entries: """
        A,3,obverse 1,obverse 1,merged
        A,5,obverse 1',obverse 1',single
        A,7,obverse 1'',obverse 4,merged
        A,9,reverse 1,reverse 1,merged
        A,11,reverse 1',reverse 1',single
        A,12,reverse 2',reverse 2',merged
        B,3,obverse 1',obverse 1,merged
        B,4,obverse 2',obverse 2,single
        B,5,obverse 3',obverse 3,single
        B,6,obverse 4',obverse 4,merged
        B,8,reverse 1,reverse 1,merged
        B,9,reverse 2,reverse 2,single
        B,11,reverse 1',reverse 2',merged
        """,
      flags: [
        "obverse 1': CHECK: the join doesn't fix where this part of A lies among the lines of B",
        "reverse 1': CHECK: the join doesn't fix where this part of A lies among the lines of B",
      ],
    )
}

test "further pairs place the columns of each face" {
  joined = run_join(
    "@column 1; 1. a-[na]; @column 2; $ broken; 1'. um-[ma]; "
      + "@reverse; @column 1'; 1'. iti; @column 2'; 1'. mu",
    "@column 1'; 1'. [a]-na; @column 2'; 1'. lugal; 2'. [um]-ma; "
      + "@reverse; @column 1'; 1'. udu; @column 2'; 1'. masz2",
    `a "o 1:1" b "o 1':1'" --also "o 2:1' = o 2':2'" --also "r 1':1' over r 2':1'"`,
  )
  expect joined
    == printed(
      text: """
        @column 1
        1. a-na
        # from A obverse 1:1: a-[na]
        # from B obverse 1':1': [a]-na
        @column 2
        1'. lugal
        # from B obverse 2':1'
        # A alone: broken
        2'. um-ma
        # from A obverse 2:1': um-[ma]
        # from B obverse 2':2': [um]-ma
        @reverse
        @column 1'
        1'. udu
        # from B reverse 1':1'
        @column 2'
        1'. iti
        # from A reverse 1':1'
        2'. masz2
        # from B reverse 2':1'
        @column 3'
        1'. mu
        # from A reverse 2':1'
        """,
      entries: """
        A,4,obverse 1:1,obverse 1:1,merged
        A,7,obverse 2:1',obverse 2:2',merged
        A,10,reverse 1':1',reverse 2':1',single
        A,12,reverse 2':1',reverse 3':1',single
        B,4,obverse 1':1',obverse 1:1,merged
        B,6,obverse 2':1',obverse 2:1',single
        B,7,obverse 2':2',obverse 2:2',merged
        B,10,reverse 1':1',reverse 1':1',single
        B,12,reverse 2':1',reverse 2':2',single
        """,
    )
}

test "a pair that only confirms the first changes nothing" {
  pair = each("3 = 1'", "4 = 2'", "4 over 3'", "4 under 1'")
  with_tool(() => {
    expect run_command("{example} --also \"{pair}\"") == run_command(example)
  })
}

test "a PAIR that lacks a relation or a side is a wrong option" {
  pair = each("4 2'", "4=2'", "= 2'", "4 under", "")
  with_tool(() => {
    expect run_command("{example} --also \"{pair}\"")
      is CommandResult { exit_code: 2, stdout: "", .. }
  })
}

fn cannot_meet(pair: Str, reason: Str) -> CommandResult {
  refusal(1, "--also \"{pair}\": those lines can't meet: {reason}")
}

test "pairs that disagree about a distance are refused" {
  with_fragments(
    "1. a-[na]; @reverse; 1'. um-[ma]; 2'. asz-[szum]",
    "1'. [a]-na; @reverse; 1. [um]-ma; 2. [asz]-szum; 3. sze-im",
    () => {
      expect run_command(`a "o 1" b "o 1'" --also "r 1' = r 1" --also "r 2' = r 3"`)
        == cannot_meet("r 2' = r 3", "the pairs disagree about a distance between lines")
    },
  )
}

test "pairs that cross are refused" {
  with_fragments("1'. a-[na]; $ broken; 1''. um-[ma]", "1'. [um]-ma; $ broken; 1''. [a]-na", () => {
    expect run_command(`a "1'" b "1''" --also "1'' = 1'" --out joined`) == cannot_meet(
      "1'' = 1'",
      "two pairs cross, so the fragments would have their lines in different orders",
    )
    expect read_file("joined/joined.atf") is none
  })
}

test "the refusal quotes the first pair that can't hold, as it was typed" {
  with_fragments("1. a; 2. b; @reverse; 1. c", "1'. [a]; 2'. [b]; @reverse; 1. [c]", () => {
    (join, sound, missing) = (`a "o 1" b "o 1'"`, `--also "2 = 2'"`, `--also "9 = 1'"`)
    expect run_command(`a "o 1" b "o 1'" --also " obv. 2  over 2′" --also "9 = 1'"`)
      == cannot_meet(" obv. 2  over 2′", "the pairs disagree about a distance between lines")
    expect run_command("{join} {sound} {sound} --also \"2 = r 1\" {sound} {missing}")
      == cannot_meet("2 = r 1", "they're on different faces")
    expect run_command("{join} {sound} {missing} --also \"2 = r 1\"")
      == refusal(1, `--also "9 = 1'": a has no line 9`)
  })
}

test "a first pair that's refused alone is refused in the same words" {
  alone = each(`left 1 right "3'"`, "left 9 right 1", "left 1 left 1")
  with_tool(() => {
    expect run_command("{alone} --also \"1 = 9\"") == run_command(alone)
  })
}
