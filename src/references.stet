// The names of text lines, such as "obverse 2:3'" for line 3' of the obverse's second column.
import ./fragment { Column, Face, Fragment }
import ./numbers { Number }

pub data Reference { face: Text, column: Number?, line: Number }

// A line's place in a fragment's lists.
pub data Location { face: Size, column: Size, line: Size }

pub data TextLine { reference: Reference, file_line: Int, text: Text }

// Lists a fragment's text lines in their file's order.
pub spec fn text_lines(faces: [Face]) -> [TextLine] {
  faces.flat_map(face => lines_of_face(face.name, face.columns))
}

pub spec fn lines_of_face(face: Text, columns: [Column]) -> [TextLine] {
  columns.flat_map(column => lines_of_column(face, column))
}

pub spec fn lines_of_column(face: Text, column: Column) -> [TextLine] {
  column.lines.map(line => TextLine {
    reference: Reference { face, column: column.number, line: line.number },
    file_line: line.file_line,
    text: line.text,
  })
}

pub type NotFound = malformed | no_such_line | several(List<Reference>)

pub fn Reference.label(self) -> Text {
  column = if @column is some(number) { "{number.label()}:" } else { "" }
  "{@face} {column}{@line.label()}"
}

// The face and the column may be left out, if only one line fits the rest.
pub fn find(fragment: Fragment, label: Str) -> Location {
  var words = label.words().list()
  last = words.pop() else fail NotFound.malformed
  face_name = expand(words.join(" "))
  (before_colon, after_colon) = last.cut(':')
  line_number = numbers.parse(after_colon else last) else fail NotFound.malformed
  column_number = if after_colon is none {
    none
  } else {
    some(numbers.parse(before_colon) else fail NotFound.malformed)
  }

  var found = List<(Location, Reference)>()
  for face_at, face in fragment.faces {
    if not face_name.is_empty() and face.name != face_name { continue }
    for column_at, column in face.columns {
      if column_number is not none and column.number != column_number { continue }
      line_at = column.lines.find_where(line => line.number == line_number) else continue
      found.push(
        (
          Location { face: face_at, column: column_at, line: line_at },
          Reference { face: face.name, column: column.number, line: line_number },
        )
      )
    }
  }

  match found {
    [] => fail NotFound.no_such_line
    [(location, _)] => location
    else => fail NotFound.several(found.map(((_, reference)) => reference))
  }
}

fn expand(face: Str) -> Text {
  match face {
    "o" | "obv" | "obv." => "obverse"
    "r" | "rev" | "rev." => "reverse"
    else => face
  }
}
