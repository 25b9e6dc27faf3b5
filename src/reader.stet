// Reads a transcription in ATF.
import ./fragment { Column, Face, Fragment, Line, Mistake }
import ./notes { Note }
import ./numbers { Number }

const objects: List<Text> = ["tablet", "envelope", "prism", "bulla", "fragment", "object"]

type Reader {
  fragment: Fragment,
  file_line: Int = 0,
  has_title: Bool = false,
  pending: List<Note> = [],  // Where these belong depends on what follows them.
  numbers_in_column: Set<Number> = Set(),
}

// `default_name` stands in for a missing & line.
pub fn read(text: Str, default_name: Str) -> Fragment {
  var reader = Reader { fragment: Fragment { id: default_name, name: default_name } }
  for at, line in text.trim_prefix("\u{feff}").lines() {
    reader.file_line = at + 1
    if not line.is_blank() { reader.read_line(line.trim()) }
  }

  reader.end_section()
  reader.fragment
}

fn Reader.mistake(self, message: Str) -> Mistake { Mistake { file_line: @file_line, message } }

fn Reader.read_line(edit self, line: Str) {
  if line.bytes.any(byte => (byte < ' ' and byte != '\t') or byte == 0x7f) {
    fail @mistake("the line has a control character in it")
  }

  if notes.parse(line) is some(note) {
    @pending.push(note)
  } else if line.strip_prefix("&") is some(title) {
    @read_title(title)
  } else if line.strip_prefix("@") is some(heading) {
    @end_section()
    @read_heading(heading.words().list().join(" "))
  } else {
    @read_text(line)
  }
}

fn Reader.read_title(edit self, title: Str) {
  if @has_title or not @fragment.faces.is_empty() {
    fail @mistake("a file holds one fragment, with its & line at the top")
  }

  (id, name) = title.cut('=')
  @fragment.id = id.trim()
  @fragment.name = (name else id).trim()
  @has_title = true
  if @fragment.id.is_empty() or @fragment.name.is_empty() {
    fail @mistake("expected the fragment's name, as in &P100001 = IM 5001")
  }
}

fn Reader.read_heading(edit self, heading: Str) {
  name = heading.trim_chars(ascii_set("?!#* "))
  (word, label) = name.cut(' ')
  if word == "column" {
    number = numbers.parse(label else "")
      else fail @mistake("expected a column's number, as in @column 2 or @column 2'")
    @start_column(number, doubt: heading.trim_prefix(name))
  } else if fragment.face_kind(name) is not none {
    if @fragment.faces.any(face => face.name == name) { fail @mistake("@{name} appears twice") }
    @fragment.faces.push(Face { name, heading })
  } else if objects.any(object => object == word) {
    if @fragment.object is not none or not @fragment.faces.is_empty() {
      fail @mistake("a file holds one object, named above its faces")
    }

    @fragment.object = heading
  } else {
    fail @mistake("@{heading} isn't an object, a face or a column")
  }

  @numbers_in_column = Set()
}

fn Reader.start_column(edit self, number: Number, doubt: Str) {
  if not doubt.is_empty() { fail @mistake("a column's number can't be marked {doubt}") }
  face = @fragment.faces.last() else fail @mistake("expected a face, such as @obverse, first")
  if face.columns.any(column => column.number is none) {
    fail @mistake("this face has text above its first @column")
  }

  if face.columns.any(column => column.number == number) {
    fail @mistake("column {number.label()} appears twice on this face")
  }

  @fragment.faces[@fragment.faces.size - 1].columns.push(Column { number })
}

fn Reader.read_text(edit self, line: Str) {
  (label, text) = line.cut('.')
  number = (if text is none { none } else { numbers.parse(label) })
    else fail @mistake("expected &, @, $, # or a line number such as 3. or 3'.")
  if @fragment.faces.is_empty() { fail @mistake("expected a face, such as @obverse, first") }
  if @numbers_in_column.has(number) {
    fail @mistake("line {number.label()} appears twice in this column")
  }

  @numbers_in_column.add(number)
  edit face = @fragment.faces[@fragment.faces.size - 1]
  if face.columns.is_empty() { face.columns.push(Column { number: none }) }
  edit column = face.columns[face.columns.size - 1]
  above = attach(edit column, replace(edit @pending, []))
  column.lines.push(Line { file_line: @file_line, number, text: (text else "").trim(), above })
}

// Gives the pending notes to the column, face or fragment that a heading or the file's end closes.
fn Reader.end_section(edit self) {
  pending = replace(edit @pending, [])
  edit face = @fragment.faces.last() else {
    @fragment.notes.append(pending)
    return
  }

  if edit face.columns.last() is some(column) {
    column.end = attach(edit column, pending)
  } else {
    face.notes = pending
  }
}

// Attaches the notes that belong to the column's heading or its last line, and returns the rest.
fn attach(edit column: Column, pending: [Note]) -> List<Note> {
  if edit column.lines.last() is some(line) {
    (below, rest) = notes.split_at_gap(pending)
    line.below = below
    rest
  } else {
    (comments, rest) = notes.split_comments(pending)
    column.comments = comments
    rest
  }
}
