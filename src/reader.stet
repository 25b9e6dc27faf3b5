// Reads a transcription in ATF.
part proofs/reader

import ./fragment { Column, Face, Fragment, Line, Mistake }
import ./notes { Note }
import ./numbers { Number }
import ./references { TextLine }

const objects: List<Text> = ["tablet", "envelope", "prism", "bulla", "fragment", "object"]

type Reader {
  fragment: Fragment,
  file_line: Int = 0,
  has_title: Bool = false,
  pending: List<Note> = [],  // Where these belong depends on what follows them.
  numbers_in_column: Set<Number> = Set(),
}

// `default_name` stands in for a missing & line.
pub fn read(text: Str, default_name: Str) -> Fragment {
  claim if succeeds { result.is_tidy() }

  // Each text line of the file is read just once, and its text is unchanged.
  claim if succeeds {
    is_read_from(references.text_lines(result.faces), lines_of(text))
  }

  var reader = Reader { fragment: Fragment { id: default_name, name: default_name } }
  for at, line in lines_of(text) {
    invariant reader.is_tidy() and is_read_from(reader.text_lines(), lines_of(text)[..at])

    reader.file_line = at + 1
    if not line.is_blank() { reader.read_line(line.trim()) }
  }

  reader.end_section()
  reader.fragment
}

pub fn lines_of(text: Str) -> List<Str> { text.trim_prefix("\u{feff}").lines() }

pub spec fn is_read_from(found: [TextLine], file: [Str]) -> Bool {
  found.size == file.count(line => is_text_line(line)) and every i, line in found {
    1 <= line.file_line <= file.size
      and is_text_line(file[line.file_line - 1])
      and line.text == after_number(file[line.file_line - 1].trim())
      and every j in 0..i { found[j].file_line < line.file_line }
  }
}

spec fn is_text_line(line: Str) -> Bool { not line.is_blank() and not has_prefix(line.trim()) }

spec fn has_prefix(line: [u8]) -> Bool {
  line.first() is some('&' | '@' | '$' | '#') or line.starts_with(">>")
}

spec fn after_number(line: [u8]) -> [u8] { (line.cut('.').1 else []).trim() }

fn Reader.mistake(self, message: Str) -> Mistake { Mistake { file_line: @file_line, message } }

fn Reader.read_line(edit self, line: Str) {
  proved require @is_tidy()
  claim if succeeds {
    @is_tidy()
      and if not has_prefix(line) {
        @has_added(old self, line)
      } else {
        @text_lines() == (old self).text_lines()
      }
  }

  if line.bytes.any(byte => (byte < ' ' and byte != '\t') or byte == 0x7f) {
    fail @mistake("the line has a control character in it")
  }

  if notes.parse(line) is some(note) {
    @pending.push(note)
  } else if line.strip_prefix("&") is some(title) {
    @read_title(title)
  } else if line.strip_prefix("@") is some(heading) {
    @end_section()
    @read_heading(heading.words().list().join(" "))
  } else {
    @read_text(line)
  }
}

fn Reader.read_title(edit self, title: Str) {
  if @has_title or not @fragment.faces.is_empty() {
    fail @mistake("a file holds one fragment, with its & line at the top")
  }

  (id, name) = title.cut('=')
  @fragment.id = id.trim()
  @fragment.name = (name else id).trim()
  @has_title = true
  if @fragment.id.is_empty() or @fragment.name.is_empty() {
    fail @mistake("expected the fragment's name, as in &P100001 = IM 5001")
  }
}

fn Reader.read_heading(edit self, heading: Str) {
  proved require @is_tidy()
  claim if succeeds { @is_tidy() and @text_lines() == (old self).text_lines() }

  name = heading.trim_chars(ascii_set("?!#* "))
  (word, label) = name.cut(' ')
  if word == "column" {
    number = numbers.parse(label else "")
      else fail @mistake("expected a column's number, as in @column 2 or @column 2'")
    @start_column(number, doubt: heading.trim_prefix(name))
  } else if fragment.face_kind(name) is not none {
    if @fragment.faces.any(face => face.name == name) { fail @mistake("@{name} appears twice") }
    @fragment.faces.push(Face { name, heading })
  } else if objects.any(object => object == word) {
    if @fragment.object is not none or not @fragment.faces.is_empty() {
      fail @mistake("a file holds one object, named above its faces")
    }

    @fragment.object = heading
  } else {
    fail @mistake("@{heading} isn't an object, a face or a column")
  }

  @numbers_in_column = Set()
}

fn Reader.start_column(edit self, number: Number, doubt: Str) {
  proved require @is_tidy()
  claim if succeeds {
    @fragment.is_tidy() and @last_lines().size == 0 and @text_lines() == (old self).text_lines()
  }

  if not doubt.is_empty() { fail @mistake("a column's number can't be marked {doubt}") }
  face = @fragment.faces.last() else fail @mistake("expected a face, such as @obverse, first")
  if face.columns.any(column => column.number is none) {
    fail @mistake("this face has text above its first @column")
  }

  if face.columns.any(column => column.number == number) {
    fail @mistake("column {number.label()} appears twice on this face")
  }

  @fragment.faces[@fragment.faces.size - 1].columns.push(Column { number })
}

fn Reader.read_text(edit self, line: Str) {
  proved require @is_tidy()
  claim if succeeds { @is_tidy() and @has_added(old self, line) }

  (number, text) =
    split_label(line) else fail @mistake("expected &, @, $, # or a line number such as 3. or 3'.")
  if @fragment.faces.is_empty() { fail @mistake("expected a face, such as @obverse, first") }
  if @numbers_in_column.has(number) {
    fail @mistake("line {number.label()} appears twice in this column")
  }

  @numbers_in_column.add(number)
  edit face = @fragment.faces[@fragment.faces.size - 1]
  new = Line { file_line: @file_line, number, text }
  spec added = last_line(face, new)
  add_line(edit face, new, replace(edit @pending, []))
  proof adds_to_last_face(old @fragment.faces, @fragment.faces, [added])
}

// Returns none if the label goes on after its dot, as 3.' and 3.a. do.
fn split_label(line: Str) -> (Number, Str)? {
  claim if result is some((_, text)) { text == after_number(line) }

  (label, some(rest)) = line.cut('.') else return none
  touching = rest.cut(' ').0.cut('\t').0
  if numbers.with_typed_primes(touching).starts_with("'") { return none }
  if touching.ends_with(".") and not touching.ends_with("...") { return none }
  (try numbers.parse(label), rest.trim())
}

fn add_line(edit face: Face, take line: Line, pending: [Note]) {
  proved require face.is_tidy() and every other in last_lines(face) { other.number != line.number }
  proved require line.below.is_empty()
  claim face.is_tidy() and face.name == old face.name
  claim every other in last_lines(face) {
    other.number == line.number
      or any earlier in last_lines(old face) { earlier.number == other.number }
  }

  claim lines_on(face) == lines_on(old face) + [last_line(old face, line)]

  spec added = last_line(face, line)
  if face.columns.is_empty() { face.columns.push(Column { number: none }) }
  spec before = face.columns
  edit column = face.columns[face.columns.size - 1]
  above = attach(edit column, pending)
  column.lines.push(Line { ..line, above })
  proof adds_to_last_column(face.name, before, face.columns, [added])
}

// Gives the pending notes to the column, face or fragment that a heading or the file's end closes.
fn Reader.end_section(edit self) {
  proved require @is_tidy()
  claim @is_tidy() and @text_lines() == (old self).text_lines()

  pending = replace(edit @pending, [])
  edit face = @fragment.faces.last() else {
    @fragment.notes.append(pending)
    return
  }

  spec before = face.columns
  if edit face.columns.last() is some(column) {
    column.end = attach(edit column, pending)
    proof adds_to_last_column(face.name, before, face.columns, [])
  } else {
    face.notes = pending
  }

  proof adds_to_last_face(old @fragment.faces, @fragment.faces, [])
}

// Attaches the notes that belong to the column's heading or its last line, and returns the rest.
fn attach(edit column: Column, pending: [Note]) -> List<Note> {
  claim column.number == old column.number and column.lines.size == old column.lines.size
  claim every i, line in column.lines {
    line == Line { ..(old column).lines[i], below: line.below }
  }

  claim if (old column).is_tidy() { column.is_tidy() }

  if edit column.lines.last() is some(line) {
    (below, rest) = notes.split_at_gap(pending)
    line.below = below
    rest
  } else {
    (comments, rest) = notes.split_comments(pending)
    column.comments = comments
    rest
  }
}
