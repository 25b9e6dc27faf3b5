// Works out the notes below a joined column's last line.
import ./columns { is_end_below, still_lost }
import ./combining { Combined }
import ./layouts { Layout, Row }
import ./notes { Note }
import ./numbers { Number }
import ./sides { Side }

// The column ends as the fragment with the lowest line says, unless the other counts lost lines
// below that end.
pub fn of(layout: Layout) -> List<Note> {
  proved require layout.is_sound()
  claim if layout.rows.last() is some(last) {
    is_end_below(result, last.number, layout.pieces, layout.numbers)
  }

  var end = Combined()
  last_row = layout.rows.last() else {
    for side in Side.all { end.add(side, layout.pieces.on(side).column.end) }
    return end.notes
  }

  ending = last_row.sources.filter(source => layout.is_last(source))
  if ending.is_empty() { return [notes.gap(none)] }
  for source in ending {
    invariant any side: Side {
      notes.known_loss(end.notes)
        <= still_lost(layout.pieces.on(side), layout.numbers.on(side), last_row.number)
    }

    piece = layout.pieces.on(source.side)
    if end.notes.is_empty() {
      end.append(source.side, piece.column.end)
    } else {
      end.add_displaced(source.side, piece.fragment, piece.column.end)
    }
  }

  said = notes.lost_lines(end.notes) else return end.notes
  lower =
    Side.all.max_by(side => lost_below(layout, last_row.number, side)) else panic("there are two")
  if lost_below(layout, last_row.number, lower) <= said { return end.notes }

  upper = layout.pieces.on(lower.other())
  end = Combined()
  end.append(lower, rest_of_gap(layout, last_row, lower))
  end.add_displaced(lower.other(), upper.fragment, upper.column.end)
  end.notes
}

// Returns how many of the lines that the fragment counts as lost at its end are known to lie below
// the joined column's last line.
fn lost_below(layout: Layout, last: Number, side: Side) -> Size {
  claim result == still_lost(layout.pieces.on(side), layout.numbers.on(side), last)

  own = layout.numbers.on(side).last() else return 0
  if own.primes != last.primes { return 0 }
  max(own.value + notes.counted_lines(layout.pieces.on(side).column.end) - last.value, 0)
}

// A closing gap keeps its wording if the join has filled none of it.
fn rest_of_gap(layout: Layout, last_row: Row, side: Side) -> List<Note> {
  claim result.any(note => note.kind is :gap(none))
    or notes.known_loss(result)
      == still_lost(layout.pieces.on(side), layout.numbers.on(side), last_row.number)

  own = layout.pieces.on(side).column.end
  if layout.numbers.on(side).last() == last_row.number { return own }
  if notes.lost_lines(own) is none { return [notes.gap(none)] }
  [notes.gap(lost_below(layout, last_row.number, side))]
}
