// Made-up tablets that are broken in three, and what a cataloger writes of each piece.
import ./numbers { Number }
import ./references { Reference }
import ./sides { Side }

// How a cataloger describes the gap above a line, if there is one.
pub type GapStyle =
  | counted
  | counted_but_not_numbered
  | skipped_numbers
  | unknown
  | unknown_numbered_on

// Returns the number that a line is given, if `lost` lines lie between it and the previous one.
fn GapStyle.next_number(self, previous: Number, lost: Int) -> Number {
  next = Number { ..previous, value: previous.value + 1 }
  if lost == 0 { return next }
  match self {
    :counted | :skipped_numbers => Number { ..next, value: next.value + lost }
    :counted_but_not_numbered => next
    :unknown => Number { primes: next.primes + 1, value: 1 }
    :unknown_numbered_on => Number { ..next, primes: max(next.primes, 1) }
  }
}

// Goes down one piece's column. `number` and `part` are those of the last line that was written,
// and `lost` counts the lines since then.
pub data Cataloger { number: Number = Number { value: 0 }, part: Int = 0, lost: Int = 0 }

pub fn Cataloger.skip_line(edit self) { @lost += 1 }

// Returns the next line, with any gap above it. `wording` is for a gap of unknown length.
pub fn Cataloger.write_line(
  edit self,
  reading: Str,
  style: GapStyle,
  wording: Str = "broken",
) -> Text {
  var gap = ""
  if @lost > 0 and style is :counted | :counted_but_not_numbered {
    gap = "$ {@lost} lines broken\n"
  } else if @lost > 0 and style is :unknown | :unknown_numbered_on {
    gap = "$ {wording}\n"
    @part += 1
  }

  @number = style.next_number(@number, @lost)
  @lost = 0
  "{gap}{@number.label()}. {reading}\n"
}

pub fn Cataloger.closing_gap(self) -> Text {
  if @lost > 0 { "$ rest broken\n" } else { "" }
}

// Returns the parts that can be counted from that one, through the pairs or the true numbers.
pub fn tied_parts(side: Side, part: Int, ties: [(Int, Int)]) -> Set<(Side, Int)> {
  var tied = Set.of([(side, part)])
  for _ in 0..=ties.size {
    for (first, second) in ties + [(0, 0)] {
      ends = Set.of([(Side.first, first), (Side.second, second)])
      if tied.has_any(ends) { tied.add_all(ends) }
    }
  }

  tied
}

// From left to right, where they share a line.
pub type Piece = a | b | c

// What one piece's cataloger does with a line, or none if the piece has nothing of it.
pub data Line { styles: [GapStyle?; 3] }

type Lines = List<Line> where it.size <= 6
type Columns = List<Lines> where 1 <= it.size <= 3

// `unheaded` has no @column line if it has just one column. Nor has a primed piece, if the whole
// face has just one.
pub data Face { columns: Columns, has_true_columns: [Bool; 3], unheaded: Piece }

// The catalogers restore either all that's on the other pieces, or nothing.
pub data Tablet { faces: [Face; 3], is_restored: Bool }

pub const face_names: List<Text> = ["obverse", "reverse", "seal 1"]

// Where a line really is. Its column and its line count from 1.
pub data Place { face: Size, column: Size, line: Size }

// A text line of a transcription. Those of a column that have the same `part` can be counted
// from each other, and part 0 can be counted from the top.
pub data Written { file_line: Int, reference: Reference, part: Int, place: Place, text: Text }

pub data Transcription { name: Text, text: Text, lines: List<Written> = [] }

pub fn Tablet.transcribe(self, piece: Piece) -> Transcription {
  var file = Transcription { name: piece.name, text: "&{piece.name}\n" }

  // Each cataloger starts with another face.
  for turn in 0..3 {
    face_at = (turn + Int(piece)) % 3
    face = @faces[face_at]
    own = List
      .filled_by(face.columns.size, at => at)
      .filter(at => face.columns[at].any(line => line.styles[Int(piece)] is not none))
    if not own.is_empty() { file.text.add("@{face_names[face_at]}\n") }
    for at in own {
      has_true_columns = face.has_true_columns[Int(piece)]
      is_unheaded = own.size == 1
        and (face.unheaded == piece or (face.columns.size == 1 and not has_true_columns))
      number: Number? = if is_unheaded {
        none
      } else if has_true_columns {
        Number { value: at + 1 }
      } else {
        Number { primes: 1, value: at - own[0] + 1 }
      }

      @add_column(edit file, piece, Place { face: face_at, column: at + 1, line: 0 }, number)
    }
  }

  file
}

fn Tablet.add_column(self, edit file: Transcription, piece: Piece, top: Place, column: Number?) {
  if column is some(heading) { file.text.add("@column {heading.label()}\n") }
  var cataloger = Cataloger {}
  for at, line in @faces[top.face].columns[top.column - 1] {
    style = line.styles[Int(piece)] else {
      cataloger.skip_line()
      continue
    }

    place = Place { ..top, line: at + 1 }
    text = @reading(place, [piece])
    file.text.add(cataloger.write_line(text, style))
    reference = Reference { face: face_names[top.face], column, line: cataloger.number }
    file_line = file.text.count("\n")
    file.lines.push(Written { file_line, reference, part: cataloger.part, place, text })
  }

  file.text.add(cataloger.closing_gap())
}

pub fn Place.sign(self, piece: Piece) -> Text { "{piece.name}{@face}{@column}{@line}" }

// What those pieces together have of a line.
pub fn Tablet.reading(self, place: Place, pieces: [Piece]) -> Text {
  if not @is_restored {
    return "[...] {pieces.map(piece => place.sign(piece)).join(" [...] ")} [...]"
  }

  Piece.all
    .map(piece => if pieces.has(piece) { place.sign(piece) } else { "[{place.sign(piece)}]" })
    .join(" ")
    .replace("] [", " ")
}
