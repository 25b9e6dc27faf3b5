// Joins two fragments' pieces of one face, by working out which of their columns are the same.
part proofs/faces

import ./annotations { Outcome }
import ./column_order { Placed }
import ./columns
import ./combining { Combined }
import ./flags
import ./fragment { Column, Face, Line }
import ./notes { Note }
import ./outer_gaps
import ./references { Reference, TextLine }
import ./sides { Both, Side }

// One fragment's piece of the face, which is empty if it has none.
pub data Piece { fragment: Text, face: Face, has_text_on_reverse: Bool = false }

// `columns` are indexes into the pieces' columns.
pub data Pair { columns: Both<Size>, lines: columns.Pair }

// Where an original line went.
pub data Move { side: Side, file_line: Int, to: Reference, outcome: Outcome }

pub data Joined { face: Face, moves: List<Move> }

pub fn join(pieces: Both<Piece>, pairs: [Pair]) -> Joined {
  proved require pieces.first.face.is_tidy() and pieces.second.face.is_tidy()
  claim if succeeds {
    result.face.is_tidy() and result.face.name == pieces.first.face.name
  }

  claim if succeeds {
    every move in result.moves { is_true_move(move, pieces.on(move.side), result.face) }
  }

  placed = column_order.of(pieces, pairs)
  var face = Face {
    name: pieces.first.face.name,
    heading: heading(pieces),
    notes: face_notes(pieces, placed),
  }

  var moves = List<Move>()
  groups = placed.chunks_by(column => column.number)
  proof groups_differ(placed)
  for at, same in groups {
    invariant face.name == pieces.first.face.name and face.columns.size == at
    invariant every i, column in face.columns {
      column.is_tidy() and column.number == groups[i][0].number
    }

    invariant every move in moves { is_true_move(move, pieces.on(move.side), face) }

    number = same[0].number
    lines = pairs.filter(pair => same.any(column => is_in(column, pair))).map(pair => pair.lines)

    column_pieces = Both {
      first: column_piece(pieces, same, :first),
      second: column_piece(pieces, same, :second),
    }

    spec given = column_pieces
    var joined = columns.join(column_pieces, number, lines)
    joined.column.comments.append(questions(pieces, same))
    joined.column.end.append(outer_gaps.below(same, pieces, placed))
    face.columns.push(joined.column)
    prove every move in moves { is_true_move(move, pieces.on(move.side), face) }
    for move in joined.moves {
      invariant every earlier in moves { is_true_move(earlier, pieces.on(earlier.side), face) }

      to = Reference { face: face.name, column: number, line: move.number }
      moved = Move { side: move.side, file_line: move.file_line, to, outcome: move.outcome }
      proof stays_true(move, given, moved, pieces.on(move.side), face, at)
      moves.push(moved)
    }
  }

  Joined { face, moves }
}

// The move is of one of the piece's lines, and names the line that holds it now.
pub spec fn is_true_move(move: Move, piece: Piece, joined: Face) -> Bool {
  any original in references.lines_of_face(piece.face.name, piece.face.columns) {
    original.file_line == move.file_line
      and holds_at(joined, move.to, piece.fragment, original, move.outcome)
  }
}

pub spec fn holds_at(
  face: Face,
  to: Reference,
  name: Str,
  original: TextLine,
  outcome: Outcome,
) -> Bool {
  face.name == to.face and any column in face.columns {
    column.number == to.column and any line in column.lines {
      line.number == to.line and columns.holds(line, name, original, outcome)
    }
  }
}

fn is_in(column: Placed, pair: Pair) -> Bool { column.at == pair.columns.on(column.side) }

// Keeps both fragments' marks, such as the ? of "obverse?".
fn heading(pieces: Both<Piece>) -> Text {
  (first, second) = (pieces.first.face.heading, pieces.second.face.heading)
  if first == pieces.first.face.name { return second }
  added = ["#", "?", "!", "*"].filter(mark => second.contains(mark) and not first.contains(mark))
  first + added.join("")
}

fn face_notes(pieces: Both<Piece>, placed: [Placed]) -> List<Note> {
  var combined = Combined()
  for side in Side.all { combined.add(side, face_notes_of(pieces, side, placed)) }
  combined.notes
}

// A face's own notes lose their place if the other fragment has text on it.
fn face_notes_of(pieces: Both<Piece>, side: Side, placed: [Placed]) -> List<Note> {
  own = pieces.on(side)
  other = pieces.on(side.other()).face
  if not other.has_text() { return own.face.notes }

  // With no @column between them, they're in one place with the notes above the first line.
  if own.face.columns.is_empty() and other.columns is [only] and only.number is none {
    return combining.displaced(own.fragment, own.face.notes, just_below: only.lines[0].above)
  }

  own.face.notes.flat_map(note => {
    if outer_gaps.remains_above(note, side, pieces, placed) { return [note] }
    combining.displaced(own.fragment, [note])
  })
}

fn column_piece(pieces: Both<Piece>, same: [Placed], side: Side) -> columns.Piece {
  spec whole = pieces.on(side)
  claim result.fragment == whole.fragment and if whole.face.is_tidy() { result.column.is_tidy() }
  claim every line in references.lines_of_column(result.face, result.column) {
    references.lines_of_face(whole.face.name, whole.face.columns).has(line)
  }

  piece = pieces.on(side)
  var column = match same.first_where(each_column => each_column.side == side) {
    some(own) => piece.face.columns[own.at]
    none => Column { number: none }
  }

  outer_gaps.remove(edit column, piece.face)

  // The face's gap becomes a comment, so each of its columns has to say it.
  if pieces.on(side.other()).face.has_text() and piece.face.starts_with_column_1() {
    break_top(edit column, piece.face.notes)
  }

  columns.Piece { fragment: piece.fragment, face: piece.face.name, column }
}

// Repeats the face's gaps above the column's text. A count gives way to any gap of the column's
// own.
fn break_top(edit column: Column, on_face: [Note]) {
  claim column.number == old column.number and column.lines.size == old column.lines.size
  claim every i, line in column.lines {
    line == Line { ..(old column).lines[i], above: line.above }
  }

  claim if (old column).is_tidy() { column.is_tidy() }

  edit line = column.lines.first() else return
  counted = notes.counted_lines(on_face)
  if counted > 0 and not line.above.any(note => note.is_gap()) {
    line.above.insert(0, notes.gap(counted))
  }

  if notes.lost_lines(on_face) is none and notes.lost_lines(line.above) is not none {
    line.above.insert(0, notes.gap(none))
  }
}

fn questions(pieces: Both<Piece>, same: [Placed]) -> List<Note> {
  claim notes.has_no_gap(result)

  var found = List<Note>()
  for column in same {
    doubt = column.doubt else continue
    own = pieces.on(column.side).fragment
    other = pieces.on(column.side.other()).fragment
    found.push(match doubt {
      :among_others => flags.unplaced_column(own, other)
      :among_own => flags.moved_column(own)
    })
  }

  found
}
