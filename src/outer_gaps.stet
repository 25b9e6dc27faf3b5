// The outer gaps are those that stand for lost columns or a lost reverse, and so for no lines of
// the column that they're written next to. A column is joined without them, and each remains until
// the other fragment supplies what it stands for.
import ./annotations
import ./column_order { Placed }
import ./combining { Combined }
import ./faces { Piece }
import ./fragment { Column, Face, Line }
import ./notes { Note }
import ./numbers { Number }
import ./sides { Both, Side }

type Loss = columns | reverse

// An outer gap is above a face's first @column, or below all of a column's text. `step` leads from
// that column's number to its neighbor's.
table Edge | step: Int {
  above    | -1
  below    | 1
}

// Returns none if the note isn't an outer gap in that place.
fn loss(note: Note, edge: Edge, face: Face) -> Loss? {
  if edge is :above and face.starts_with_column_1() { return none }
  if note.says_columns_are_lost() { return :columns }
  if edge is :below and face.name == "obverse" and note.says_reverse_is_lost() { return :reverse }
  none
}

pub fn are_columns_lost_after(column: Column, face: Face) -> Bool {
  column.end.any(note => loss(note, :below, face) is some(:columns))
}

// The notes at a column's end. `outer` has the outer gaps, each with the comments just under it.
data End { own: List<Note> = [], outer: List<Note> = [] }

fn end_of(column: Column, face: Face) -> End {
  var end = End {}, is_outer = false
  for note in column.end {
    if note.kind is not :comment { is_outer = loss(note, :below, face) is not none }
    if is_outer { end.outer.push(note) } else { end.own.push(note) }
  }

  end
}

// Leaves the column as it would have been read without its outer gaps.
pub fn remove(edit column: Column, face: Face) {
  claim column.number == old column.number and column.lines.size == old column.lines.size
  claim every i, line in column.lines {
    line == Line { ..(old column).lines[i], below: line.below }
  }

  claim if (old column).is_tidy() { column.is_tidy() }

  own = end_of(column, face).own
  if edit column.lines.last() is some(line) {
    (below, rest) = notes.split_at_gap(own)
    line.below.extend(below)
    column.end = rest
  } else {
    column.end = own
  }
}

// Returns the outer gaps of the columns that are joined into one, as they're written below it.
pub fn below(same: [Placed], pieces: Both<Piece>, placed: [Placed]) -> List<Note> {
  var combined = Combined()
  for column in same {
    piece = pieces.on(column.side)
    own = end_of(piece.face.columns[column.at], piece.face).outer.map(note => {
      if remains(note, :below, column, pieces, placed) { return note }
      annotations.as_comment(piece.fragment, note)
    })

    combined.add(column.side, own)
  }

  combined.notes
}

// Takes one of the notes above that fragment's first @column.
pub fn remains_above(note: Note, side: Side, pieces: Both<Piece>, placed: [Placed]) -> Bool {
  if not note.is_gap() { return false }
  first = placed.first_where(column => column.side == side and column.at == 0) else return false
  remains(note, :above, first, pieces, placed)
}

// Returns true for an outer gap where the other fragment has no text: in the neighboring column, by
// the new numbers, or on the reverse.
fn remains(note: Note, edge: Edge, column: Placed, pieces: Both<Piece>, placed: [Placed]) -> Bool {
  other = pieces.on(column.side.other())
  match loss(note, edge, pieces.on(column.side).face) {
    none => false
    some(:reverse) => not other.has_text_on_reverse
    some(:columns) => {
      number = column.number else return true
      neighbor = Number { ..number, value: number.value + edge.step }
      not placed.any(
        theirs => theirs.number == neighbor
          and theirs.side != column.side
          and not other.face.columns[theirs.at].lines.is_empty()
      )
    }
  }
}
