// The table of each original line's old and new references.
import csv
import ./annotations { Outcome }
import ./faces { Move }
import ./fragment { Fragment }
import ./references { Reference, TextLine }
import ./sides { Both, Side }
import ./tablet { Joined }

pub data Original { fragment: Text, file_line: Int, reference: Reference }

pub data Entry { original: Original, to: Reference, outcome: Outcome }

// The entries are made from the fragments and not from the moves, so a line that the join dropped
// would be a panic, and not a missing row.
pub fn entries(fragments: Both<Fragment>, joined: Joined) -> List<Entry> {
  proved require every side: Side {
    have_own_file_lines(references.text_lines(fragments.on(side).faces))
  }

  proved require every move in joined.moves {
    tablet.is_true_move(move, fragments.on(move.side), joined.tablet)
  }

  claim is_concordance(result, fragments, joined.tablet)

  entries_of(fragments.first, :first, joined) + entries_of(fragments.second, :second, joined)
}

// Every original text line appears exactly once, in its file's order.
pub spec fn is_concordance(rows: [Entry], fragments: Both<Fragment>, joined: Fragment) -> Bool {
  in_first = references.text_lines(fragments.first.faces).size
  in_first <= rows.size
    and are_entries_of(rows[..in_first], fragments.first, joined)
    and are_entries_of(rows[in_first..], fragments.second, joined)
}

// Each entry's new reference names a line of the joined tablet that holds the original's text.
spec fn are_entries_of(rows: [Entry], whole: Fragment, joined: Fragment) -> Bool {
  lines = references.text_lines(whole.faces)
  rows.size == lines.size and every at, row in rows {
    row.original == original_of(whole.name, lines[at]) and any face in joined.faces {
      faces.holds_at(face, row.to, whole.name, lines[at], row.outcome)
    }
  }
}

spec fn original_of(name: Text, line: TextLine) -> Original {
  Original { fragment: name, file_line: line.file_line, reference: line.reference }
}

spec fn have_own_file_lines(lines: [TextLine]) -> Bool {
  every i in 0..lines.size {
    every j in 0..i { lines[j].file_line != lines[i].file_line }
  }
}

fn entries_of(whole: Fragment, side: Side, joined: Joined) -> List<Entry> {
  proved require have_own_file_lines(references.text_lines(whole.faces))
  proved require every move in joined.moves {
    if move.side == side { tablet.is_true_move(move, whole, joined.tablet) }
  }

  claim are_entries_of(result, whole, joined.tablet)

  moves = joined.moves.filter(move => move.side == side)
  by_file_line = Map.of(moves, move => (move.file_line, move))
  originals(whole).map(original => {
    move = by_file_line.get(original.file_line) else panic("the join places every line")
    Entry { original, to: move.to, outcome: move.outcome }
  })
}

fn originals(whole: Fragment) -> List<Original> {
  claim result == references.text_lines(whole.faces).map(line => original_of(whole.name, line))

  var found = List<Original>()
  for i, face in whole.faces {
    invariant found
      == references.text_lines(whole.faces[..i]).map(line => original_of(whole.name, line))

    spec before = found
    for j, column in face.columns {
      invariant found
        == before + references.lines_of_face(face.name, face.columns[..j])
          .map(line => original_of(whole.name, line))

      for line in column.lines {
        reference = Reference { face: face.name, column: column.number, line: line.number }
        found.push(Original { fragment: whole.name, file_line: line.file_line, reference })
      }
    }
  }

  found
}

pub fn to_csv(rows: [Entry]) -> Text {
  var writer = csv.Writer.for_people(',', line_ending: :lf)
  writer.write_row(["fragment", "file line", "old reference", "new reference", "outcome"])
  for row in rows {
    writer.write_row([
      row.original.fragment,
      "{row.original.file_line}",
      row.original.reference.label(),
      row.to.label(),
      row.outcome.name,
    ])
  }

  writer.take_text()
}
