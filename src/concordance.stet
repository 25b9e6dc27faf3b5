// The table of each original line's old and new references.
import csv
import ./annotations { Outcome }
import ./faces { Move }
import ./fragment { Column, Face, Fragment }
import ./pair { Pair, Side }
import ./references { Reference }

pub data Original { fragment: Text, file_line: Int, reference: Reference }

pub data Entry { original: Original, to: Reference, outcome: Outcome }

// The entries are made from the fragments and not from the moves, so a line that the join dropped
// would be a panic, and not a missing row.
pub fn entries(fragments: Pair<Fragment>, moves: [Move]) -> List<Entry> {
  // Every original text line appears exactly once, in its file's order.
  claim result.map(entry => entry.original)
    == text_lines(fragments.first) + text_lines(fragments.second)

  entries_of(fragments.first, :first, moves) + entries_of(fragments.second, :second, moves)
}

spec fn text_lines(whole: Fragment) -> [Original] {
  whole.faces.flat_map(face => lines_of_face(whole.name, face))
}

spec fn lines_of_face(name: Text, face: Face) -> [Original] {
  face.columns.flat_map(column => lines_of_column(name, face.name, column))
}

spec fn lines_of_column(name: Text, face: Text, column: Column) -> [Original] {
  column.lines.map(line => Original {
    fragment: name,
    file_line: line.file_line,
    reference: Reference { face, column: column.number, line: line.number },
  })
}

fn entries_of(whole: Fragment, side: Side, moves: [Move]) -> List<Entry> {
  claim result.map(entry => entry.original) == text_lines(whole)

  by_file_line = Map.of(moves.filter(move => move.side == side), move => (move.file_line, move))
  originals(whole).map(original => {
    move = by_file_line.get(original.file_line) else panic("the join places every line")
    Entry { original, to: move.to, outcome: move.outcome }
  })
}

fn originals(whole: Fragment) -> List<Original> {
  claim result == text_lines(whole)

  var found = List<Original>()
  for face in whole.faces {
    for column in face.columns {
      for line in column.lines {
        reference = Reference { face: face.name, column: column.number, line: line.number }
        found.push(Original { fragment: whole.name, file_line: line.file_line, reference })
      }
    }
  }

  found
}

pub fn to_csv(rows: [Entry]) -> Text {
  var writer = csv.Writer.for_people(',', line_ending: :lf)
  writer.write_row(["fragment", "file line", "old reference", "new reference", "outcome"])
  for row in rows {
    writer.write_row([
      row.original.fragment,
      "{row.original.file_line}",
      row.original.reference.label(),
      row.to.label(),
      row.outcome.name,
    ])
  }

  writer.take_text()
}
