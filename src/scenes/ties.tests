// Readings that fit together in more than one way.
import server/scenarios
import ../main { printed, run_join }

with scenarios

test "without --beside, a sign that may be a repeat is flagged" {
  joined = run_join(
    "1. 1(disz) udu [...]; 2. szum-ma a-wi-lum# [...]",
    "1. [...] 1(disz)# udu u2; 2. [...] a#-wi-[...]",
    "a 1 b 1",
  )
  expect joined
    == printed(
      text: """
        1. 1(disz) udu [...]
        # CHECK: the two readings below fit together in more than one way
        # from A obverse 1: 1(disz) udu [...]
        # from B obverse 1: [...] 1(disz)# udu u2
        2. szum-ma a-wi-lum# [...]
        # CHECK: the two readings below fit together in more than one way
        # from A obverse 2: szum-ma a-wi-lum# [...]
        # from B obverse 2: [...] a#-wi-[...]
        """,
      entries: """
        A,3,obverse 1,obverse 1,ambiguous
        A,4,obverse 2,obverse 2,ambiguous
        B,3,obverse 1,obverse 1,ambiguous
        B,4,obverse 2,obverse 2,ambiguous
        """,
      flags: [
        "obverse 1: CHECK: the two readings below fit together in more than one way",
        "obverse 2: CHECK: the two readings below fit together in more than one way",
      ],
    )
}

test "traces don't hide a tie" {
  joined = run_join(
    "1. x [...] x [...]; 2. a-na [...] be-li2 [...]; 3. um-ma x [...]",
    "1. [...] lugal [...]; 2. [...] x x [...]; 3. [...] x lugal",
    "a 1 b 1 --plain",
  )
  expect joined
    == printed(
      text: """
        1. x [...] x [...]
        # CHECK: the two readings below fit together in more than one way
        # from A obverse 1: x [...] x [...]
        # from B obverse 1: [...] lugal [...]
        2. a-na [...] be-li2 [...]
        # CHECK: the two readings below fit together in more than one way
        # from A obverse 2: a-na [...] be-li2 [...]
        # from B obverse 2: [...] x x [...]
        3. um-ma x [...] x lugal
        """,
      entries: """
        A,3,obverse 1,obverse 1,ambiguous
        A,4,obverse 2,obverse 2,ambiguous
        A,5,obverse 3,obverse 3,merged
        B,3,obverse 1,obverse 1,ambiguous
        B,4,obverse 2,obverse 2,ambiguous
        B,5,obverse 3,obverse 3,merged
        """,
      flags: [
        "obverse 1: CHECK: the two readings below fit together in more than one way",
        "obverse 2: CHECK: the two readings below fit together in more than one way",
      ],
    )
}
