// Puts seals wherever a $ line can stand on a face, and follows them through any join.
import ./also { Also }
import ./columns { Placement }
import ./command { Input, Refusal, Results }
import ./dollar_lines { Said, written }
import ./notes
import ./sides { Both, Side }

type SealOrOther = Said
  where it is :seal | :seal_in_gap | :counted(_) | :uncounted | :two_columns | :ruling

type FewSaid = List<SealOrOther> where it.size <= 3

// `under` has what's said under each line.
data DrawnColumn { top: FewSaid, under: Lines }

type Lines = List<FewSaid> where it.size <= 3
type Columns = List<DrawnColumn> where it.size <= 2

data Piece { top: FewSaid, columns: Columns, has_headings: Bool }

// Each pair is of two lines in the pieces' first columns.
type Pairs = List<(Both<u8>, Placement)> where it.size <= 2

data DrawnJoin { pieces: Both<Piece>, pairs: Pairs }

// `words` takes the side and the file's line, and gives the words of the seal there.
fn Piece.input(self, side: Side, words: fn(Side, Int) -> Text) -> Input {
  var text = "@left\n1. a#\n@obverse\n" + written(@top)
  for at, column in @columns {
    if @has_headings or @columns.size > 1 { text.add("@column {at + 1}\n") }
    text.add(written(column.top))
    for line, under in column.under { text.add("{line + 1}. a#\n" + written(under)) }
  }

  var contents = ""
  for at, line in text.lines() { contents.add(line.replace("seal", words(side, at)) + "\n") }
  Input { file_name: side.name, contents, line: "left 1" }
}

fn Piece.reference(self, pick: u8) -> Text? {
  count = try @columns.first()?.under.size
  if count == 0 { return none }
  "o {if @columns.size > 1 { "1:" } else { "" }}{Int(pick) % count + 1}"
}

// Returns none if the join is refused.
fn DrawnJoin.run(self, is_plain: Bool, words: fn(Side, Int) -> Text) -> Results? {
  further = @pairs.filter_map(((picks, placement)) => {
    first = try @pieces.first.reference(picks.first)
    second = try @pieces.second.reference(picks.second)
    some(Also { typed: "", lines: Both { first, second }, placement })
  })

  inputs = Both {
    first: @pieces.first.input(:first, words),
    second: @pieces.second.input(:second, words),
  }

  command.run(inputs, :same_line, further, is_plain) catch Refusal(_) { return none }
}

test "a seal is a $ line wherever another remark would be one, or a comment" (
  joins: List<DrawnJoin>,
) {
  for drawn in joins {
    drawings = drawn.run(false, (side, at) => "drawing {side.name} {at}") else continue
    var expected = drawings.transcription.replace("drawing", "Seal?")
    for side in Side.all {
      expected = expected.replace("# {side.name} alone: Seal?", "$ Seal?")
    }

    expect drawn.run(false, (side, at) => "Seal? {side.name} {at}")?.transcription == expected
  }
}

test "--plain never removes a seal without a flag, even if its piece has several alike" (
  joins: List<DrawnJoin>,
) {
  for drawn in joins {
    for ending in ["", ", rest blank"] {
      results = drawn.run(true, (side, _) => "seal of {side.name}{ending}") else continue
      for side in Side.all {
        kept = results.transcription.count("$ seal of {side.name}")
        flagged = results.flags.any(flag => flag.contains("{side.name} says the rest is blank"))
        had = drawn.pieces.on(side).input(side, (_, _) => "*").contents.count("*")
        expect if flagged { kept < had } else { kept == had }
      }
    }
  }
}

// Returns the notes between each text line or heading and the next.
fn places(transcription: Str) -> List<List<notes.Note>> {
  var found: List<List<notes.Note>> = [[]]
  for line in transcription.lines() {
    if notes.parse(line) is some(note) { found[found.size - 1].push(note) } else { found.push([]) }
  }

  found
}

test "seals that both pieces have in one place are written once, unless a gap parts them" (
  joins: List<DrawnJoin>,
) {
  for drawn in joins {
    apart = drawn.run(true, (side, _) => "seal of {side.name}") else continue
    alike = drawn.run(true, (_, _) => "seal") else panic("a seal's words refuse no join")
    merged = places(alike.transcription)
    for at, place in places(apart.transcription) {
      first = place.count(note => note.text == "$ seal of first")
      second = place.count(note => note.text == "$ seal of second")
      most = if place.any(note => note.is_gap()) { first + second } else { max(first, second) }
      expect max(first, second) <= merged[at].count(note => note.text == "$ seal") <= most
    }
  }
}
