// Joins two fragments' parts of one face, by working out which of their columns are the same.
part proofs/faces

import ./annotations { Outcome }
import ./column_order { Placed }
import ./columns
import ./combining { Combined }
import ./flags
import ./fragment { Column, Face, Line }
import ./notes { Note }
import ./outer_gaps
import ./pair { Pair, Side }
import ./references { Reference, TextLine }

// One fragment's part of the face, which is empty if it has none.
pub data Part { fragment: Text, face: Face, has_text_on_reverse: Bool = false }

// `columns` are indexes into the parts' columns.
pub data Meeting { columns: Pair<Size>, lines: columns.Meeting }

// Where an original line went.
pub data Move { side: Side, file_line: Int, to: Reference, outcome: Outcome }

pub data Joined { face: Face, moves: List<Move> }

pub fn join(parts: Pair<Part>, meetings: [Meeting]) -> Joined {
  proved require parts.first.face.is_tidy() and parts.second.face.is_tidy()
  claim if succeeds {
    result.face.is_tidy() and result.face.name == parts.first.face.name
  }

  claim if succeeds {
    every move in result.moves { is_true_move(move, parts.on(move.side), result.face) }
  }

  placed = column_order.of(parts, meetings)
  var face = Face {
    name: parts.first.face.name,
    heading: heading(parts),
    notes: face_notes(parts, placed),
  }

  var moves = List<Move>()
  groups = placed.chunks_by(column => column.number)
  proof groups_differ(placed)
  for at, same in groups {
    invariant face.name == parts.first.face.name and face.columns.size == at
    invariant every i, column in face.columns {
      column.is_tidy() and column.number == groups[i][0].number
    }

    invariant every move in moves { is_true_move(move, parts.on(move.side), face) }

    number = same[0].number
    lines = meetings
      .filter(meeting => same.any(column => is_in(column, meeting)))
      .map(meeting => meeting.lines)

    pieces = Pair { first: piece(parts, same, :first), second: piece(parts, same, :second) }
    spec given = pieces
    var joined = columns.join(pieces, number, lines)
    joined.column.comments.append(questions(parts, same))
    joined.column.end.append(outer_gaps.below(same, parts, placed))
    face.columns.push(joined.column)
    prove every move in moves { is_true_move(move, parts.on(move.side), face) }
    for move in joined.moves {
      invariant every earlier in moves { is_true_move(earlier, parts.on(earlier.side), face) }

      to = Reference { face: face.name, column: number, line: move.number }
      moved = Move { side: move.side, file_line: move.file_line, to, outcome: move.outcome }
      proof stays_true(move, given, moved, parts.on(move.side), face, at)
      moves.push(moved)
    }
  }

  Joined { face, moves }
}

// The move is of one of the part's lines, and names the line that holds it now.
pub spec fn is_true_move(move: Move, part: Part, joined: Face) -> Bool {
  any original in references.lines_of_face(part.face.name, part.face.columns) {
    original.file_line == move.file_line
      and holds_at(joined, move.to, part.fragment, original, move.outcome)
  }
}

pub spec fn holds_at(
  face: Face,
  to: Reference,
  name: Str,
  original: TextLine,
  outcome: Outcome,
) -> Bool {
  face.name == to.face and any column in face.columns {
    column.number == to.column and any line in column.lines {
      line.number == to.line and columns.holds(line, name, original, outcome)
    }
  }
}

fn is_in(column: Placed, meeting: Meeting) -> Bool { column.at == meeting.columns.on(column.side) }

// Keeps both fragments' marks, such as the ? of "obverse?".
fn heading(parts: Pair<Part>) -> Text {
  (first, second) = (parts.first.face.heading, parts.second.face.heading)
  if first == parts.first.face.name { return second }
  added = ["#", "?", "!", "*"].filter(mark => second.contains(mark) and not first.contains(mark))
  first + added.join("")
}

fn face_notes(parts: Pair<Part>, placed: [Placed]) -> List<Note> {
  var both = Combined()
  for side in Side.all { both.add(side, face_notes_of(parts, side, placed)) }
  both.notes
}

// A face's own notes lose their place if the other fragment has text on it.
fn face_notes_of(parts: Pair<Part>, side: Side, placed: [Placed]) -> List<Note> {
  own = parts.on(side)
  other = parts.on(side.other()).face
  if not other.has_text() { return own.face.notes }

  // With no @column between them, they're in one place with the notes above the first line.
  if own.face.columns.is_empty() and other.columns is [only] and only.number is none {
    return combining.displaced(own.fragment, own.face.notes, just_below: only.lines[0].above)
  }

  own.face.notes.flat_map(note => {
    if outer_gaps.remains_above(note, side, parts, placed) { return [note] }
    combining.displaced(own.fragment, [note])
  })
}

fn piece(parts: Pair<Part>, same: [Placed], side: Side) -> columns.Part {
  spec whole = parts.on(side)
  claim result.fragment == whole.fragment and if whole.face.is_tidy() { result.column.is_tidy() }
  claim every line in references.lines_of_column(result.face, result.column) {
    references.lines_of_face(whole.face.name, whole.face.columns).has(line)
  }

  part = parts.on(side)
  var column = match same.first_where(each_column => each_column.side == side) {
    some(own) => part.face.columns[own.at]
    none => Column { number: none }
  }

  outer_gaps.remove(edit column, part.face)

  // The face's gap becomes a comment, so each of its columns has to say it.
  if parts.on(side.other()).face.has_text() and part.face.starts_with_column_1() {
    break_top(edit column, part.face.notes)
  }

  columns.Part { fragment: part.fragment, face: part.face.name, column }
}

// Repeats the face's gaps above the column's text. A count gives way to any gap of the column's
// own.
fn break_top(edit column: Column, on_face: [Note]) {
  claim column.number == old column.number and column.lines.size == old column.lines.size
  claim every i, line in column.lines {
    line == Line { ..(old column).lines[i], above: line.above }
  }

  claim if (old column).is_tidy() { column.is_tidy() }

  edit line = column.lines.first() else return
  counted = notes.counted_lines(on_face)
  if counted > 0 and not line.above.any(note => note.is_gap()) {
    line.above.insert(0, notes.gap(counted))
  }

  if notes.lost_lines(on_face) is none and notes.lost_lines(line.above) is not none {
    line.above.insert(0, notes.gap(none))
  }
}

fn questions(parts: Pair<Part>, same: [Placed]) -> List<Note> {
  claim notes.has_no_gap(result)

  var found = List<Note>()
  for column in same {
    doubt = column.doubt else continue
    own = parts.on(column.side).fragment
    other = parts.on(column.side.other()).fragment
    found.push(match doubt {
      :among_others => flags.unplaced_column(own, other)
      :among_own => flags.moved_column(own)
    })
  }

  found
}
