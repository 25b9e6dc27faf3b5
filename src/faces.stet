// Joins two fragments' parts of one face, by working out which of their columns are the same.
import ./alignment { Clash }
import ./annotations { Outcome }
import ./columns
import ./fragment { Column, Face }
import ./notes { Note }
import ./numbers { Number }
import ./pair { Pair, Side }
import ./references { Reference }

// One fragment's part of the face, which is empty if it has none.
pub data Part { fragment: Text, face: Face }

// `columns` are indexes into the parts' columns.
pub data Meeting { columns: Pair<Size>, lines: columns.Meeting }

// Where an original line went.
pub data Move { side: Side, file_line: Int, to: Reference, outcome: Outcome }

pub data Joined { face: Face, moves: List<Move> }

pub data ColumnClash { clash: Clash }

// One fragment's column, and its number on the joined face.
data Placed { number: Number?, side: Side, at: Size, is_doubtful: Bool = false }

pub fn join(parts: Pair<Part>, meeting: Meeting?) -> Joined {
  proved require parts.first.face.is_tidy() and parts.second.face.is_tidy()

  var face = Face { name: parts.first.face.name, heading: heading(parts), notes: face_notes(parts) }
  var moves = List<Move>()
  placed = place_columns(parts, meeting)
  for same in placed.chunks_by(column => column.number) {
    number = same[0].number
    lines = if meeting is some(known) and same.any(column => is_in(column, known)) {
      some(known.lines)
    } else {
      none
    }

    pieces = Pair { first: piece(parts, same, :first), second: piece(parts, same, :second) }
    var joined = columns.join(pieces, number, lines)
    for column in same {
      if column.is_doubtful { joined.column.comments.push(question(parts, column.side)) }
    }

    for move in joined.moves {
      to = Reference { face: face.name, column: number, line: move.number }
      moves.push(Move { side: move.side, file_line: move.file_line, to, outcome: move.outcome })
    }

    face.columns.push(joined.column)
  }

  Joined { face, moves }
}

fn is_in(column: Placed, meeting: Meeting) -> Bool { column.at == meeting.columns.on(column.side) }

// Keeps either fragment's mark of doubt.
fn heading(parts: Pair<Part>) -> Text {
  first = parts.first.face
  if first.heading == first.name { parts.second.face.heading } else { first.heading }
}

fn face_notes(parts: Pair<Part>) -> List<Note> {
  var kept = List<Note>()
  for side in Side.all {
    part = parts.on(side)
    if parts.on(side.other()).face.has_text() {
      notes.add_new(
        edit kept,
        part.face.notes.map(note => annotations.superseded(part.fragment, note)),
      )
    } else {
      notes.add_new(edit kept, part.face.notes)
    }
  }

  kept
}

// Returns both fragments' columns in their new order.
fn place_columns(parts: Pair<Part>, meeting: Meeting?) -> List<Placed> {
  first = as_numbered(parts, :first)
  second = as_numbered(parts, :second)
  both = first + second
  if first.is_empty() or second.is_empty() or both.all(column => column.number is none) {
    return both
  }

  sorted = Pair {
    first: first.sorted_by(column => position(column)),
    second: second.sorted_by(column => position(column)),
  }

  positions = Pair {
    first: sorted.first.map(column => position(column)),
    second: sorted.second.map(column => position(column)),
  }

  joint = match meeting {
    some(known) => Pair {
      first: position(first[known.columns.first]),
      second: position(second[known.columns.second]),
    }
    none => alignment.at_the_top
  }

  renumbered = alignment.renumber(positions, joint) catch clash { fail ColumnClash { clash } }
  var placed = List<Placed>()
  for side in Side.all {
    doubtful = alignment.doubtful_starts(side, positions, joint)
    for at, column in sorted.on(side) {
      placed.push(Placed {
        ..column,
        number: renumbered.on(side)[at],
        is_doubtful: doubtful.has(at),
      })
    }
  }

  placed.sorted_by(column => position(column))
}

fn as_numbered(parts: Pair<Part>, side: Side) -> List<Placed> {
  own = parts.on(side).face.columns
  List.filled_by(own.size, at => Placed { number: own[at].number, side, at })
}

// Text with no @column heading could be from any of the other fragment's columns.
fn position(column: Placed) -> Number { column.number else Number { primes: 1, value: 1 } }

fn piece(parts: Pair<Part>, same: [Placed], side: Side) -> columns.Part {
  part = parts.on(side)
  column = match same.first_where(each_column => each_column.side == side) {
    some(own) => part.face.columns[own.at]
    none => Column { number: none }
  }

  columns.Part { fragment: part.fragment, face: part.face.name, column }
}

fn question(parts: Pair<Part>, side: Side) -> Note {
  own = parts.on(side).fragment
  other = parts.on(side.other()).fragment
  annotations.check("the join doesn't fix where this column of {own} lies among those of {other}")
}
