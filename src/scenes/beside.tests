// What --beside settles, and where it applies.
import server/scenarios { run_command, write_file }
import ../main { printed, run_join, with_fragments, with_tool }

with scenarios

test "--below and --beside say how the fragments lie" {
  with_tool(() => {
    write_file("a", "@obverse\n1'. [...] a [...]")
    write_file("b", "@obverse\n1'. [...] b [...]")
    expect run_command(`a "1'" b "1'"`).stdout.contains("b,2,obverse 1',obverse 1',ambiguous\n")
    expect run_command(`a "1'" b "1'" --beside`).stdout.contains("\n1'. [...] a [...] b [...]\n")
    expect run_command(`a "1'" b "1'" --below`).stdout.contains("\n2'. [...] b [...]\n")
    expect run_command(`a "1'" b "1'" --below --beside`).exit_code == 2
  })
}

test "with --beside, a sign that each piece has is written twice" {
  joined = run_join(
    "1. 1(disz) udu [...]; 2. u4-kur2-sze3 lu2# [...]",
    "1. [...] 1(disz)# udu u2; 2. [...] lu2-ra inim",
    "a 1 b 1 --beside",
  )
  expect joined
    == printed(
      text: """
        1. 1(disz) udu [...] 1(disz)# udu u2
        # from A obverse 1: 1(disz) udu [...]
        # from B obverse 1: [...] 1(disz)# udu u2
        2. u4-kur2-sze3 lu2# [...] lu2-ra inim
        # from A obverse 2: u4-kur2-sze3 lu2# [...]
        # from B obverse 2: [...] lu2-ra inim
        """,
      entries: """
        A,3,obverse 1,obverse 1,merged
        A,4,obverse 2,obverse 2,merged
        B,3,obverse 1,obverse 1,merged
        B,4,obverse 2,obverse 2,merged
        """,
    )
}

test "with --beside, the first piece's signs stay on the left" {
  joined = run_join(
    "1. [... re]-a# [...]; 2. [...] ma# [...]",
    "1. [... su3]-ra2# re-a; 2. [...] um-ma# [...]",
    "a 1 b 1 --beside",
  )
  expect joined
    == printed(
      text: """
        1. [... re]-a# [... su3]-ra2# re-a
        # from A obverse 1: [... re]-a# [...]
        # from B obverse 1: [... su3]-ra2# re-a
        2. [...] ma# [...] um-ma# [...]
        # from A obverse 2: [...] ma# [...]
        # from B obverse 2: [...] um-ma# [...]
        """,
      entries: """
        A,3,obverse 1,obverse 1,merged
        A,4,obverse 2,obverse 2,merged
        B,3,obverse 1,obverse 1,merged
        B,4,obverse 2,obverse 2,merged
        """,
    )
}

test "a sign that's damaged on both pieces, or restored on one, is shared" {
  joined = run_join(
    "1. a-na be-li2#-[...]; 2. um-ma ha-am-[...]; 3. ⸢a-na⸣ [...]; 4. [qi2]-bi2-ma",
    "1. [...]-li2#-ia; 2. [... ha]-am#-mu; 3. [...] ⸢a-na⸣ e2; 4. qi2-[bi2-ma]",
    "a 1 b 1 --beside",
  )
  expect joined
    == printed(
      text: """
        1. a-na be-li2#-ia
        # from A obverse 1: a-na be-li2#-[...]
        # from B obverse 1: [...]-li2#-ia
        2. um-ma ha-am#-mu
        # from A obverse 2: um-ma ha-am-[...]
        # from B obverse 2: [... ha]-am#-mu
        3. ⸢a-na⸣ e2
        # from A obverse 3: ⸢a-na⸣ [...]
        # from B obverse 3: [...] ⸢a-na⸣ e2
        4. qi2-bi2-ma
        # from A obverse 4: [qi2]-bi2-ma
        # from B obverse 4: qi2-[bi2-ma]
        """,
      entries: """
        A,3,obverse 1,obverse 1,merged
        A,4,obverse 2,obverse 2,merged
        A,5,obverse 3,obverse 3,merged
        A,6,obverse 4,obverse 4,merged
        B,3,obverse 1,obverse 1,merged
        B,4,obverse 2,obverse 2,merged
        B,5,obverse 3,obverse 3,merged
        B,6,obverse 4,obverse 4,merged
        """,
    )
}

test "--beside doesn't make one sign of two whole ones" {
  joined = run_join(
    "1. [...] udu [...]; 2. [...] udu [...]; 3. [...] udu# [...]; 4. a-na [...]",
    "1. udu [...]; 2. udu# [...]; 3. udu# [...]; 4. a-na be-li2",
    "a 1 b 1 --beside",
  )
  expect joined
    == printed(
      text: """
        1. [...] udu [...]
        # CHECK: the two readings below fit together in more than one way
        # from A obverse 1: [...] udu [...]
        # from B obverse 1: udu [...]
        2. [...] udu [...]
        # CHECK: the two readings below fit together in more than one way
        # from A obverse 2: [...] udu [...]
        # from B obverse 2: udu# [...]
        3. udu# [...]
        # from A obverse 3: [...] udu# [...]
        # from B obverse 3: udu# [...]
        4. a-na be-li2
        # from A obverse 4: a-na [...]
        # from B obverse 4: a-na be-li2
        """,
      entries: """
        A,3,obverse 1,obverse 1,ambiguous
        A,4,obverse 2,obverse 2,ambiguous
        A,5,obverse 3,obverse 3,merged
        A,6,obverse 4,obverse 4,merged
        B,3,obverse 1,obverse 1,ambiguous
        B,4,obverse 2,obverse 2,ambiguous
        B,5,obverse 3,obverse 3,merged
        B,6,obverse 4,obverse 4,merged
        """,
      flags: [
        "obverse 1: CHECK: the two readings below fit together in more than one way",
        "obverse 2: CHECK: the two readings below fit together in more than one way",
      ],
    )
}

test "--beside settles a tie among traces" {
  joined = run_join(
    "1. x [...] x [...]; 2. a-na [...] be-li2 [...]; 3. um-ma x [...]",
    "1. [...] lugal [...]; 2. [...] x x [...]; 3. [...] x lugal",
    "a 1 b 1 --plain --beside",
  )
  expect joined
    == printed(
      text: """
        1. x [...] x [...] lugal [...]
        2. a-na [...] be-li2 [...] x x [...]
        3. um-ma x [...] x lugal
        """,
      entries: """
        A,3,obverse 1,obverse 1,merged
        A,4,obverse 2,obverse 2,merged
        A,5,obverse 3,obverse 3,merged
        B,3,obverse 1,obverse 1,merged
        B,4,obverse 2,obverse 2,merged
        B,5,obverse 3,obverse 3,merged
        """,
    )
}

test "--beside applies only in the column where the named lines meet" {
  stderr = """
    obverse 1:1: CHECK: the two readings below fit together in more than one way
    obverse 3:1: CHECK: the two readings below fit together in more than one way
    reverse 2:1: CHECK: the two readings below fit together in more than one way

    """

  layout = "@column 1; 1. *; @column 2; 1. *; 2. *; @column 3; 1. *; @reverse; @column 2; 1. *"
  joined = run_join(
    layout.replace("*", "[...] a [...]"),
    layout.replace("*", "[...] b [...]"),
    `a "o 2:1" b "o 2:1" --beside`,
  )
  expect joined.stderr == stderr
  expect joined.stdout.count(". [...] a [...] b [...]\n# from A obverse 2:") == 2
}

test "--beside applies in just the columns that have an = pair, whichever pair is first" {
  with_fragments(
    "1. [...] a [...]; @reverse; 1. [...] c [...]; 2. e",
    "1'. [...] b [...]; @reverse; 1'. [...] d [...]; 2'. [e]",
    () => {
      stdout = run_command(`a "o 1" b "o 1'" --beside --also "r 1 over r 2'"`).stdout
      expect stdout.contains(
        "\nA,3,obverse 1,obverse 1,merged\nA,5,reverse 1,reverse 1,ambiguous\n"
      )
      expect run_command(`a "r 1" b "r 2'" --below --beside --also "o 1 = o 1'"`).stdout == stdout
      expect run_command(`a "r 1" b "r 2'" --below --beside --also "r 2 under r 1'"`).exit_code == 2
    },
  )
}

test "further pairs join the reverse, where --beside applies too" {
  joined = run_join(
    "1. a-na [be-li2-ia]; 2. qi2-bi2-[ma]; $ rest broken; "
      + "@reverse; $ beginning broken; 1'. [...] ar-hi-isz [...]; 2'. szu-bi-[lam]",
    "$ beginning broken; 1'. [qi2-bi2]-ma; 2'. um-ma; "
      + "@reverse; 1. a-na s,e-ri-ia; 2. [...] li-li-kam [...]; 3. [szu-bi]-lam",
    `a "o 2" b "o 1'" --beside --also "r 1' = r 2" --also "r 2' = r 3"`,
  )
  expect joined
    == printed(
      text: """
        1. a-na [be-li2-ia]
        # from A obverse 1
        # B alone: beginning broken
        2. qi2-bi2-ma
        # from A obverse 2: qi2-bi2-[ma]
        # from B obverse 1': [qi2-bi2]-ma
        # A alone: rest broken
        3. um-ma
        # from B obverse 2'
        @reverse
        1. a-na s,e-ri-ia
        # from B reverse 1
        # A alone: beginning broken
        2. [...] ar-hi-isz [...] li-li-kam [...]
        # from A reverse 1': [...] ar-hi-isz [...]
        # from B reverse 2: [...] li-li-kam [...]
        3. szu-bi-lam
        # from A reverse 2': szu-bi-[lam]
        # from B reverse 3: [szu-bi]-lam
        """,
      entries: """
        A,3,obverse 1,obverse 1,single
        A,4,obverse 2,obverse 2,merged
        A,8,reverse 1',reverse 2,merged
        A,9,reverse 2',reverse 3,merged
        B,4,obverse 1',obverse 2,merged
        B,5,obverse 2',obverse 3,single
        B,7,reverse 1,reverse 1,single
        B,8,reverse 2,reverse 2,merged
        B,9,reverse 3,reverse 3,merged
        """,
    )
}
