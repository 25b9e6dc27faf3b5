// A transcription, of one fragment or of several that were joined, and how it's written out.
import ./notes { Note }
import ./numbers { Number }

pub data Fragment {
  id: Text,
  name: Text,
  object: Text? = none,
  notes: List<Note> = [],
  faces: List<Face> = [],
}

// `heading` may end in a mark of doubt, as in "obverse?", which `name` leaves out.
pub data Face { name: Text, heading: Text, notes: List<Note> = [], columns: List<Column> = [] }

// A face with text and no @column heading has one column without a number. `end` holds the gap
// below the last line, or all the $ lines of a column without text.
pub data Column {
  number: Number?,
  comments: List<Note> = [],
  lines: List<Line> = [],
  end: List<Note> = [],
}

// Of the notes between two lines, the lower line has those from the first gap on.
pub data Line {
  file_line: Int,
  number: Number,
  text: Text,
  above: List<Note> = [],
  below: List<Note> = [],
}

// No face, column or line number is repeated, so a reference names at most one line.
pub spec fn Fragment.is_tidy(self) -> Bool {
  every i, face in @faces {
    face.is_tidy() and every j in 0..i { @faces[j].name != face.name }
  }
}

pub spec fn Face.is_tidy(self) -> Bool {
  every i, column in @columns {
    column.is_tidy() and every j in 0..i { @columns[j].number != column.number }
  }
}

// Also, each gap between two lines is with the lower one, where the numbering looks for it.
pub spec fn Column.is_tidy(self) -> Bool {
  notes.has_no_gap(@comments) and every i, line in @lines {
    notes.has_no_gap(line.below) and every j in 0..i { @lines[j].number != line.number }
  }
}

// Something in a transcription that can't be made sense of.
pub data Mistake { file_line: Int, message: Text }

// The faces in reading order. A tablet can have several of those that take a label, as in "seal 2".
pub table FaceKind | takes_label: Bool {
  obverse          | false
  bottom           | false
  reverse          | false
  top              | false
  left             | false
  right            | false
  edge             | true
  face             | true
  surface          | true
  seal             | true
}

pub fn face_kind(name: Str) -> FaceKind? {
  (word, label) = name.cut(' ')
  kind = try FaceKind.from_name(word)
  if label is none or kind.takes_label { kind } else { none }
}

pub fn Face.has_text(self) -> Bool { @columns.any(column => not column.lines.is_empty()) }

// A gap above the first @column may be lost columns, unless that one is column 1.
pub fn Face.starts_with_column_1(self) -> Bool { @columns.first()?.number == Number { value: 1 } }

pub fn Fragment.drop_provenance(edit self) {
  claim @is_plain_form_of(old self)

  notes.drop_provenance(edit @notes)
  for edit face in @faces { face.drop_provenance() }
}

fn Face.drop_provenance(edit self) {
  claim @is_plain_form_of(old self)

  notes.drop_provenance(edit @notes)
  for edit column in @columns { column.drop_provenance() }
}

fn Column.drop_provenance(edit self) {
  claim @is_plain_form_of(old self)

  notes.drop_provenance(edit @comments)
  for edit line in @lines {
    notes.drop_provenance(edit line.above)
    notes.drop_provenance(edit line.below)
  }

  notes.drop_provenance(edit @end)
}

// Just the provenance is gone. Every heading, line, number and other note is as it was, in order.
spec fn Fragment.is_plain_form_of(self, full: Fragment) -> Bool {
  self == Fragment { ..full, notes: @notes, faces: @faces }
    and @notes == notes.without_provenance(full.notes)
    and @faces.size == full.faces.size
    and every at, face in @faces { face.is_plain_form_of(full.faces[at]) }
}

spec fn Face.is_plain_form_of(self, full: Face) -> Bool {
  self == Face { ..full, notes: @notes, columns: @columns }
    and @notes == notes.without_provenance(full.notes)
    and @columns.size == full.columns.size
    and every at, column in @columns { column.is_plain_form_of(full.columns[at]) }
}

spec fn Column.is_plain_form_of(self, full: Column) -> Bool {
  @number == full.number
    and @comments == notes.without_provenance(full.comments)
    and @end == notes.without_provenance(full.end)
    and @lines.size == full.lines.size
    and every at, line in @lines { line.is_plain_form_of(full.lines[at]) }
}

pub spec fn Line.is_plain_form_of(self, full: Line) -> Bool {
  self == Line { ..full, above: @above, below: @below }
    and @above == notes.without_provenance(full.above)
    and @below == notes.without_provenance(full.below)
}

pub fn Fragment.transcription(self) -> Text {
  // Below the header is every face, column, line and note, in order, each number with all its
  // primes.
  claim result.ends_with(@faces.flat_map(face => face.written()))

  var out = if @id == @name { "&{@id}\n" } else { "&{@id} = {@name}\n" }
  (comments, descriptions) = notes.split_comments(@notes)
  write_notes(edit out, comments)
  if @object is some(object) { out.add("@{object}\n") }
  write_notes(edit out, descriptions)
  spec header = out
  for at, face in @faces {
    invariant out == header + @faces[..at].flat_map(earlier => earlier.written())

    write_face(edit out, face)
  }

  out
}

spec fn Face.written(self) -> [u8] {
  "@" + @heading + "\n" + written_notes(@notes) + @columns.flat_map(column => column.written())
}

spec fn Column.written(self) -> [u8] {
  heading = if @number is some(number) { "@column " + number.written() + "\n" } else { [] }
  heading + written_notes(@comments) + @lines.flat_map(line => line.written()) + written_notes(@end)
}

const whitespace = ascii_set(" \t\n\r\u{c}")

spec fn Line.written(self) -> [u8] {
  written_notes(@above)
    + (@number.written() + ". " + @text).trim_end_chars(whitespace)
    + "\n"
    + written_notes(@below)
}

spec fn written_notes(all: [Note]) -> [u8] { all.flat_map(note => note.text.bytes + ['\n']) }

fn write_face(edit out: Text, face: Face) {
  claim out == old out + face.written()

  out.add("@{face.heading}\n")
  write_notes(edit out, face.notes)
  for column in face.columns { out.add(column.transcription()) }
}

pub fn Column.transcription(self) -> Text {
  claim result == @written()

  var out = if @number is some(number) { "@column {number.label()}\n" } else { "" }
  write_notes(edit out, @comments)
  for line in @lines {
    write_notes(edit out, line.above)
    out.add("{line.number.label()}. {line.text}".trim_end() + "\n")
    write_notes(edit out, line.below)
  }

  write_notes(edit out, @end)
  out
}

fn write_notes(edit out: Text, written: [Note]) {
  claim out == old out + written_notes(written)

  for note in written { out.add("{note.text}\n") }
}
