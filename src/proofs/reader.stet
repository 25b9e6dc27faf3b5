// Why the reader keeps each text line once, under a reference of its own.
part of reader

spec fn Reader.text_lines(self) -> [TextLine] { references.text_lines(@fragment.faces) }

spec fn lines_on(face: Face) -> [TextLine] { references.lines_of_face(face.name, face.columns) }

spec fn Reader.is_tidy(self) -> Bool {
  @fragment.is_tidy() and every line in @last_lines() { @numbers_in_column.has(line.number) }
}

spec fn Reader.last_lines(self) -> [Line] {
  if @fragment.faces.last() is some(face) { last_lines(face) } else { [] }
}

spec fn last_lines(face: Face) -> [Line] {
  if face.columns.last() is some(column) { column.lines } else { [] }
}

spec fn last_line(face: Face, line: Line) -> TextLine {
  column = if face.columns.last() is some(last) { last.number } else { none }
  TextLine {
    reference: references.Reference { face: face.name, column, line: line.number },
    file_line: line.file_line,
    text: line.text,
  }
}

spec fn Reader.has_added(self, before: Reader, line: [u8]) -> Bool {
  @text_lines().last() is some(new)
    and @text_lines() == before.text_lines() + [new]
    and new.file_line == before.file_line
    and new.text == after_number(line)
}

proof fn adds_to_last_face(before: [Face], after: [Face], added: [TextLine]) {
  spec last = before.size - 1

  require after.size == before.size > 0, after[..last] == before[..last]
  require lines_on(after[last]) == lines_on(before[last]) + added

  claim references.text_lines(after) == references.text_lines(before) + added
}

proof fn adds_to_last_column(face: Text, before: [Column], after: [Column], added: [TextLine]) {
  spec last = before.size - 1

  require after.size == before.size > 0, after[..last] == before[..last]
  require references.lines_of_column(face, after[last])
    == references.lines_of_column(face, before[last]) + added

  claim references.lines_of_face(face, after) == references.lines_of_face(face, before) + added
}
