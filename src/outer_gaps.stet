// Finds the outer gaps: those that stand for lost columns or a lost reverse, and so for no lines of
// the column that they're written next to.
import ./fragment { Column, Face, Line }
import ./notes { Note }

pub type Loss = columns | reverse

// Takes one of the face's own notes.
pub fn is_above_columns(note: Note, face: Face) -> Bool {
  note.says_columns_are_lost() and not face.columns.is_empty() and not face.starts_with_column_1()
}

// Takes a note that's below all of a column's text, and returns none if it isn't an outer gap.
pub fn loss_below(note: Note, face: Face) -> Loss? {
  if note.says_columns_are_lost() { return :columns }
  if face.name == "obverse" and note.says_reverse_is_lost() { :reverse } else { none }
}

// The notes at a column's end. `outer` has the outer gaps, each with the comments just under it.
pub data End { own: List<Note> = [], outer: List<Note> = [] }

pub fn end_of(column: Column, face: Face) -> End {
  var end = End {}, is_outer = false
  for note in column.end {
    if note.kind is not :comment { is_outer = loss_below(note, face) is not none }
    if is_outer { end.outer.push(note) } else { end.own.push(note) }
  }

  end
}

// Leaves the column as it would have been read without its outer gaps.
pub fn remove(edit column: Column, face: Face) {
  claim column.number == old column.number and column.lines.size == old column.lines.size
  claim every i, line in column.lines {
    line == Line { ..(old column).lines[i], below: line.below }
  }

  claim if (old column).is_tidy() { column.is_tidy() }

  own = end_of(column, face).own
  if edit column.lines.last() is some(line) {
    (below, rest) = notes.split_at_gap(own)
    line.below.extend(below)
    column.end = rest
  } else {
    column.end = own
  }
}
