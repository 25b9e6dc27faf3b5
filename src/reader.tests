const sample = """
  &P100001 = IM 5001
  #atf: lang akk
  @tablet
  @obverse?
  @column 1'
  # by the left edge
  $ beginning broken
  1'. a-na [be-li2-ia]
  #tr.en: To my lord
  $ single ruling
  $ 2 lines broken
  4'. qi2#-bi2-ma
  $ rest broken
  @column 2'
  $ broken
  @reverse
  $ blank
  @seal 1
  1. \{d}utu

  """

test "a transcription is written as it was read" {
  expect read(sample, "a.atf").transcription() == sample
}

test "a file from Windows reads the same" {
  expect read("\u{feff}" + sample.replace("\n", "\r\n"), "a.atf") == read(sample, "a.atf")
}

test "notes go with the line above them, up to a gap" {
  lines = read(sample, "a.atf").faces[0].columns[0].lines
  expect lines[0].below.map(note => note.text) == ["#tr.en: To my lord", "$ single ruling"]
  expect lines[1].above.map(note => note.text) == ["$ 2 lines broken"]
  expect lines.map(line => line.file_line) == [8, 12]
}

expect read("@obverse\n1. a", "a.atf").name == "a.atf"
expect read("&IM 7", "a.atf").name == "IM 7"

test "a mistake is reported with its line" {
  expect read(
    each(
      "&A\n\n&B",
      "\n\n& = B",
      "&A\n@tablet\n@envelope",
      "&A\n@tablet\n1. a",
      "&A\n@tablet\n@column 1",
      "&A\n@obverse\n@obvrese",
      "&A\n@obverse\n@obverse?",
      "&A\n@obverse\n@column ii",
      "&A\n@obverse\n@column 2?",
      "&A\n@obverse\na-na",
      "&A\n@obverse\n3",
      "&A\n@obverse\n1. a\r2. b",
      "@obverse\n1. a\n@column 2",
      "@obverse\n@column 1\n@column 1",
      "@obverse\n1'. a\n1'. b",
    ),
    "a.atf",
  ) fails Mistake { file_line: 3, .. }
}

test "a damaged file is read or refused, without a panic" (position: u16, byte: u8?) {
  var bytes = copy sample.bytes
  at = Int(position) % bytes.size
  if byte is some(new_byte) { bytes[at] = new_byte } else { bytes.truncate(at) }
  fragment = read(bytes.utf8_lossy(), "a.atf") catch Mistake(_) { return }
  expect read(fragment.transcription(), "a.atf").transcription() == fragment.transcription()
}

test "a prime or a letter after a label's dot isn't taken for a sign" {
  expect read("@obverse\n{each("3.'", "3.a.")} udu", "a.atf") fails Mistake { file_line: 2, .. }
}

fn only_line(text: Str) -> Line {
  read("@obverse\n{text}", "a.atf").faces[0].columns[0].lines[0]
}

test "a label is read whole, with all its primes, or else refused" {
  pieces = [("", 0), ("'", 1), ("’", 1), ("′", 1), ("\u{2033}", 2)]
  for (before, primes_before) in pieces {
    for (after, primes_after) in pieces {
      for part in ["", "a.", "2.", "b'.", "a.1."] {
        for text in ["", " udu", "\t'a-na ..."] {
          line = only_line("3{before}.{after}{part}{text}") catch Mistake(_) {
            expect after != "" or part != ""
            continue
          }

          expect line.text == text.trim()
          expect line.number == Number { primes: primes_before + primes_after, value: 3 }
        }
      }
    }
  }
}

test "the text may touch its label" {
  text = each("a-na", "[...] a", "... a", "1(disz) udu", "E2.GAL")
  expect only_line("3'.{text}").text == text
}
