// What --plain leaves out, and what it keeps.
import server/scenarios { CommandResult, read_file, run_command, write_file }
import ../main { printed, run_join, with_fragments, with_tool }

with scenarios

test "--plain leaves out the sources, and the gaps that became comments" {
  joined = run_join(
    "1. a-na be-li2-[ia]; 2. qi2-bi2-[ma]; $ rest broken",
    "$ beginning broken; 1'. [qi2-bi2]-ma; 2'. um-ma a-hu#-um-ma; $ rest broken",
    `a 2 b "1'" --plain`,
  )
  expect joined
    == printed(
      text: """
        1. a-na be-li2-[ia]
        2. qi2-bi2-ma
        3. um-ma a-hu#-um-ma
        $ rest broken
        """,
      entries: """
        A,3,obverse 1,obverse 1,single
        A,4,obverse 2,obverse 2,merged
        B,4,obverse 1',obverse 2,merged
        B,5,obverse 2',obverse 3,single
        """,
    )
}

test "--plain keeps the $ lines, with --below and --also" {
  joined = run_join(
    "1. a-na be-li2-ia; $ 4 lines broken; 6. asz-szum sze-im; $ single ruling; @reverse; "
      + "$ beginning broken; 1'. szu-bi-lam",
    "$ beginning broken; 1'. qi2-bi2-ma; $ rest broken; @reverse; $ 3 lines broken; "
      + "4. ar-hi-isz; $ rest broken",
    `a "o 1" b "o 1'" --plain --below --also "r 1' under r 4"`,
  )
  expect joined
    == printed(
      text: """
        1. a-na be-li2-ia
        2. qi2-bi2-ma
        $ 3 lines missing
        6. asz-szum sze-im
        $ single ruling
        @reverse
        $ 3 lines broken
        4. ar-hi-isz
        5. szu-bi-lam
        """,
      entries: """
        A,3,obverse 1,obverse 1,single
        A,5,obverse 6,obverse 6,single
        A,9,reverse 1',reverse 5,single
        B,4,obverse 1',obverse 2,single
        B,8,reverse 4,reverse 4,single
        """,
    )
}

test "--plain keeps the catalogers' comments, however they're worded" {
  joined = run_join(
    "1. [...] a-na [...]; # from collation, not the photo; # A alone: baked in the museum",
    "1'. [...] be-li2-ia [...]; #tr.en: to my lord; 2'. qi2-bi2-ma; # from B obverse 2'",
    `a 1 b "1'" --beside --plain`,
  )
  expect joined
    == printed(
      text: """
        1. [...] a-na [...] be-li2-ia [...]
        # from collation, not the photo
        # A alone: baked in the museum
        #tr.en: to my lord
        2. qi2-bi2-ma
        # from B obverse 2'
        """,
      entries: """
        A,3,obverse 1,obverse 1,merged
        B,3,obverse 1',obverse 1,merged
        B,5,obverse 2',obverse 2,single
        """,
    )
}

test "--plain keeps the comments that an earlier join wrote" {
  earlier = """
    &A + B
    @obverse
    1. a-na be-li2-ia
    # from A obverse 1
    # A alone: rest broken
    2. qi2-bi2-[ma]
    # from B obverse 1'
    $ rest broken

    """

  stdout = """
    &A + B + C
    @obverse
    1. a-na be-li2-ia
    # from A obverse 1
    # A alone: rest broken
    2. qi2-bi2-ma
    # from B obverse 1'
    3. um-ma

    fragment,file line,old reference,new reference,outcome
    "A + B","3","obverse 1","obverse 1","single"
    "A + B","6","obverse 2","obverse 2","merged"
    C,4,obverse 1',obverse 2,merged
    C,5,obverse 2',obverse 3,single

    """

  with_tool(() => {
    write_file("a", earlier)
    write_file("b", "&C\n@obverse\n$ beginning broken\n1'. [qi2-bi2]-ma\n2'. um-ma\n")
    expect run_command(`a 2 b "1'" --plain`) == CommandResult { stdout }
  })
}

test "--plain keeps the flags, and lists them as before" {
  joined = run_join(
    "1. a-[na]; @reverse; $ beginning broken; 1'. iti; $ rest broken",
    "1'. [a]-na; @reverse; $ beginning broken; 1'. mu; $ rest broken",
    `a "o 1" b "o 1'" --plain`,
  )
  expect joined
    == printed(
      text: """
        1. a-na
        @reverse
        $ beginning broken
        1'. iti
        # CHECK: the join doesn't fix where this part of A lies among the lines of B
        $ (gap of unknown length)
        1''. mu
        # CHECK: the join doesn't fix where this part of B lies among the lines of A
        $ rest broken
        """,
      entries: """
        A,3,obverse 1,obverse 1,merged
        A,6,reverse 1',reverse 1',single
        B,3,obverse 1',obverse 1,merged
        B,6,reverse 1',reverse 1'',single
        """,
      flags: [
        "reverse 1': CHECK: the join doesn't fix where this part of A lies among the lines of B",
        "reverse 1'': CHECK: the join doesn't fix where this part of B lies among the lines of A",
      ],
    )
}

test "--plain keeps both readings of a line that can't be merged" {
  (first, second, flag) = each(
    ("a-na", "um-ma", "CONFLICT: the two readings below disagree"),
    (
      "[...] a [...]",
      "[...] b [...]",
      "CHECK: the two readings below fit together in more than one way",
    ),
    ("b[e]", "be-li2", "CHECK: the two readings below have marks that can't be compared"),
  )

  with_fragments("1. {first}; $ rest broken", "1. {second}; 2. sza", () => {
    expect run_command("a 1 b 1 --plain --out joined")
      == CommandResult { stderr: "obverse 1: {flag}\n" }
    expect read_file("joined/joined.atf") == """
      &A + B
      @obverse
      1. {first}
      # {flag}
      # from A obverse 1: {first}
      # from B obverse 1: {second}
      2. sza

      """
  })
}

test "--plain keeps each flag above its own line's two readings" {
  joined = run_join(
    "1. um-ma \{d}[utu]; 2. asz-szum [sze-im]; 3. be-l[i2]",
    "1'. [um-ma \{d}]utu#; 2'. [asz-szum] a-wi-lim; 3'. [be]-li2",
    `a 1 b "1'" --plain`,
  )
  expect joined
    == printed(
      text: """
        1. um-ma \{d}utu#
        2. asz-szum [sze-im]
        # CONFLICT: the two readings below disagree
        # from A obverse 2: asz-szum [sze-im]
        # from B obverse 2': [asz-szum] a-wi-lim
        3. be-l[i2]
        # CHECK: the two readings below have marks that can't be compared
        # from A obverse 3: be-l[i2]
        # from B obverse 3': [be]-li2
        """,
      entries: """
        A,3,obverse 1,obverse 1,merged
        A,4,obverse 2,obverse 2,conflict
        A,5,obverse 3,obverse 3,uncompared
        B,3,obverse 1',obverse 1,merged
        B,4,obverse 2',obverse 2,conflict
        B,5,obverse 3',obverse 3,uncompared
        """,
      flags: [
        "obverse 2: CONFLICT: the two readings below disagree",
        "obverse 3: CHECK: the two readings below have marks that can't be compared",
      ],
    )
}

test "--plain doesn't change a refusal" {
  with_fragments("1. a-[na]", "1. um-ma; 2. [a]-na", () => {
    refused = run_command("a 1 b 2 --plain")
    expect refused.exit_code == 1 and refused.stdout == "" and refused.stderr.contains("disagree")
    expect refused == run_command("a 1 b 2")
  })
}

test "--out saves the plain transcription, which can be joined to a third fragment" {
  with_fragments("1. a-[na]; $ rest broken", "1'. [a]-na; 2'. um-[ma]; $ rest broken", () => {
    expect run_command(`a 1 b "1'" --out full`) == CommandResult {}
    expect run_command(`a 1 b "1'" --plain --out ab`) == CommandResult {}
    expect read_file("ab/joined.atf") == "&A + B\n@obverse\n1. a-na\n2. um-[ma]\n$ rest broken\n"
    expect read_file("ab/concordance.csv") == read_file("full/concordance.csv")

    write_file("c", "&C\n@obverse\n1'. [um]-ma\n2'. sza\n")
    expect run_command(`ab/joined.atf 2 c "1'" --plain --out abc`) == CommandResult {}
    expect read_file("abc/joined.atf") == "&A + B + C\n@obverse\n1. a-na\n2. um-ma\n3. sza\n"
  })
}

test "--help describes --plain" {
  with_tool(() => {
    expect run_command("--help").stdout.contains("--plain       leave out the join's notes")
  })
}
