// These tests run the real main on a simulated machine. Those in scenes/ do too, with a file for
// each subject, and share the helpers here.
import server/scenarios {
  CommandResult, check_all_or_nothing, check_concurrent, read_file, run_command, write_file,
}
import ./shorthand

with scenarios

const left: [u8] = embed "../examples/left.atf"
const right: [u8] = embed "../examples/right.atf"
const top: [u8] = embed "../examples/top.atf"
const bottom: [u8] = embed "../examples/bottom.atf"

const transcription = """
  &X100001 + X100002 = IM 5001 + IM 5002
  #atf: lang akk
  @tablet
  @obverse
  1. a-na be-li2-ia
  # from IM 5001 obverse 1
  2. qi2-bi2-[ma]
  # from IM 5001 obverse 2
  # IM 5002 alone: beginning broken
  3. um-ma \{d}[utu]-na#-s,ir-ma
  # from IM 5001 obverse 3: um-ma \{d}[utu-na-s,ir-ma]
  # from IM 5002 obverse 1': [...]-na#-s,ir-ma
  4. asz-szum [sze-im]
  # CONFLICT: the two readings below disagree
  # from IM 5001 obverse 4: asz-szum [sze-im]
  # from IM 5002 obverse 2': [asz-szum] a-wi-lim
  # IM 5001 alone: rest broken
  5. sza ta-asz-pu-ra-am
  # from IM 5002 obverse 3'
  $ about 3 lines broken
  1'. [...] szu-bi-lam
  # from IM 5002 obverse 4'

  """

const concordance = """
  fragment,file line,old reference,new reference,outcome
  IM 5001,5,obverse 1,obverse 1,single
  IM 5001,6,obverse 2,obverse 2,single
  IM 5001,7,obverse 3,obverse 3,merged
  IM 5001,8,obverse 4,obverse 4,conflict
  IM 5002,6,obverse 1',obverse 3,merged
  IM 5002,7,obverse 2',obverse 4,conflict
  IM 5002,8,obverse 3',obverse 5,single
  IM 5002,10,obverse 4',obverse 1',single

  """

const conflict = "obverse 4: CONFLICT: the two readings below disagree\n"

pub const example = `left 3 right "1'"`

pub fn with_tool(scene: fn()) {
  scenarios.run(main, autostart: false, () => {
    write_file("left", left)
    write_file("right", right)
    scene()
  })
}

// The files a and b hold fragments A and B. Each is given in shorthand, from below its @obverse.
pub fn with_fragments(first: Str, second: Str, scene: fn()) {
  with_tool(() => {
    write_file("a", shorthand.expand("&A; @obverse; {first}; "))
    write_file("b", shorthand.expand("&B; @obverse; {second}; "))
    scene()
  })
}

pub fn run_join(first: Str, second: Str, arguments: Str) -> CommandResult {
  var ended = CommandResult {}
  with_fragments(first, second, () => { ended = run_command(arguments) })
  ended
}

// What a join of A and B prints. `text` is the transcription from below its @obverse.
pub fn printed(text: Str, entries: Str, flags: [Str] = []) -> CommandResult {
  titles = "fragment,file line,old reference,new reference,outcome"
  CommandResult {
    stdout: "&A + B\n@obverse\n{text}\n\n{titles}\n{entries}\n",
    stderr: flags.map(flag => "{flag}\n").join(""),
  }
}

pub fn refusal(exit_code: u8, message: Str) -> CommandResult {
  CommandResult { exit_code, stderr: "tablet-join: {message}\n" }
}

test "both results are printed, and the flags go to standard error" {
  with_tool(() => {
    expect run_command(example)
      == CommandResult { stdout: "{transcription}\n{concordance}", stderr: conflict }
  })
}

test "--out saves them in a new folder, and never replaces anything" {
  with_tool(() => {
    expect run_command("{example} --out joined") == CommandResult { stderr: conflict }
    expect read_file("joined/joined.atf") == transcription
    expect read_file("joined/concordance.csv") == "\u{feff}{concordance}"

    write_file("joined/joined.atf", "edited")
    expect run_command("{example} --out joined")
      == refusal(3, "can't save joined: it already exists")
    expect run_command("{example} --out left").exit_code == 3
    expect read_file("joined/joined.atf") == "edited"
    expect read_file("left") == left.utf8()
  })
}

test "whatever fails, both results are saved or neither" {
  with_tool(() => check_all_or_nothing("{example} --out joined"))
}

test "of two runs that save to one folder at once, one saves it whole" {
  with_tool(() => check_concurrent("{example} --out joined", "{example} --below --out joined"))
}

test "a join that can't be made says why" {
  with_tool(() => {
    write_file("two", "@obverse\n@column 1'\n1. a\n@column 2'\n1. b\n@reverse\n2. c")
    write_file("typo", "@obverse\n@colum 1")
    write_file("order", "@obverse\n2'. a\n1'. b")
    write_file("first", "@obverse\n@column 1\n1. a")
    expect run_command("left 3 missing 1") == refusal(2, "missing: no such file or folder")
    expect run_command("left 3 typo 1")
      == refusal(1, "typo:2: @colum 1 isn't an object, a face or a column")
    expect run_command(`left 3 order "1'"`) == refusal(1, "order:3: expected line 3' here, not 1'")
    expect run_command("left 9 two 2") == refusal(1, "left has no line 9")
    expect run_command("left x two 2")
      == refusal(1, "x isn't a line's reference, such as 3' or obverse 2:3'")
    expect run_command("left 1 two 1")
      == refusal(1, "two has more than one line 1, so name one of: obverse 1':1, obverse 2':1")
    expect run_command("left 1 two 2")
      == refusal(1, "those lines can't meet: they're on different faces")
    expect run_command(`left 1 right "3'"`)
      == refusal(1, "those lines can't meet: a line would come before line 1")
    expect run_command(`first 1 two "2':1"`)
      == refusal(1, "those lines can't meet: a column would come before column 1")
  })
}

test "a line's number isn't enough if it's on two faces" {
  expect run_join("1. a-[na]; @reverse; 1. iti", "1'. [a]-na", `a 1 b "1'"`)
    == refusal(1, "a has more than one line 1, so name one of: obverse 1, reverse 1")
}

test "the example with two faces is joined as README.md shows" {
  shown = """
    &X100003 + X100004 = IM 5003 + IM 5004
    @obverse
    1. a-na be-li2-ia
    # from IM 5003 obverse 1
    # IM 5004 alone: beginning broken
    2. qi2-bi2-ma
    # from IM 5003 obverse 2: qi2-bi2-[ma]
    # from IM 5004 obverse 1': [qi2-bi2]-ma
    # IM 5003 alone: rest broken
    3. um-ma a-hu-um-ma
    # from IM 5004 obverse 2'
    @reverse
    1. ar-hi-isz
    # from IM 5004 reverse 1
    # IM 5004 alone: rest broken
    # IM 5003 alone: beginning broken
    2. szu-bi-lam
    # from IM 5003 reverse 1'

    """

  with_tool(() => {
    write_file("top", top)
    write_file("bottom", bottom)
    expect run_command(`top "o 2" bottom "o 1'" --also "r 1' under r 1" --out joined`)
      == CommandResult {}
    expect read_file("joined/joined.atf") == shown
  })
}

test "the header, the faces and the concordance have both fragments' names and marks" {
  stdout = """
    &X1 + X2 = IM 1, a + IM 2
    #atf: lang akk
    @tablet
    @obverse?#
    1. a-na
    @bottom
    1. um-ma
    @left
    1. iti

    fragment,file line,old reference,new reference,outcome
    "IM 1, a",5,left 1,left 1,single
    "IM 1, a",7,obverse 1,obverse 1,merged
    IM 2,5,obverse 1',obverse 1,merged
    IM 2,7,bottom 1,bottom 1,single

    """

  with_tool(() => {
    write_file("a", "&X1 = IM 1, a\n#atf: lang akk\n@tablet\n@left\n1. iti\n@obverse?\n1. a-[na]\n")
    write_file(
      "b",
      "&X2 = IM 2\n#atf: lang akk\n@tablet\n@obverse#\n1'. [a]-na\n@bottom\n1. um-ma\n",
    )
    expect run_command(`a "o 1" b "o 1'" --plain`) == CommandResult { stdout }
  })
}
