// Joins two fragments' pieces of one column.
part rules/columns, proofs/columns

import ./annotations { Outcome }
import ./column_ends
import ./column_notes
import ./flags
import ./fragment { Column, Line, Mistake }
import ./layouts { Layout, Row }
import ./line_flags
import ./notes { Note }
import ./numbers { Number }
import ./positions
import ./readings
import ./references { TextLine }
import ./sides { Both, Side }

// One fragment's piece of the column, which is empty if it has none.
pub data Piece { fragment: Text, face: Text, column: Column }

// How the second fragment's line meets the first's: as the same line, as that line's right-hand
// side, as the next line, or as the one before.
pub table Placement | lines_down: Int {
  same_line         | 0
  beside            | 0
  below             | 1
  above             | -1
}

// `lines` are indexes into the pieces' lines.
pub data Pair { lines: Both<Size>, placement: Placement }

// Where an original line went.
pub data Move { side: Side, file_line: Int, number: Number, outcome: Outcome }

// `numbers` has the new number of each of the pieces' lines.
pub data Joined { column: Column, moves: List<Move>, numbers: ProofOnly<Both<List<Number>>> }

pub data Misnumbered { side: Side, mistake: Mistake }

// With no pairs, only lines that have true numbers are put together. A column in which only one
// fragment has text keeps its numbers.
pub fn join(take pieces: Both<Piece>, number: Number?, pairs: [Pair]) -> Joined {
  proved require are_tidy(pieces)

  // The lines are given just the new numbers, and those follow the rules on primes.
  claim if succeeds { is_numbering(result.numbers, pieces, pairs) }
  claim if succeeds {
    has_just(result.column.lines.map(line => line.number), result.numbers)
  }

  claim if succeeds and have_both_text(pieces) {
    numbers.are_rising(result.column.lines.map(line => line.number))
  }

  // The gaps between the new numbers are written as they are, and no others are.
  claim if succeeds { result.column.number == number and result.column.is_tidy() }
  claim if succeeds and have_both_text(pieces) {
    every at, line in result.column.lines {
      describes_gap(
        notes.gaps_in(line.above),
        result.column.lines.get(at - 1)?.number else positions.top,
        line.number,
        pieces,
        result.numbers,
      )
    }
  }

  // No counted line vanishes from the end, and none is made up there.
  claim if succeeds and have_both_text(pieces) {
    ends_as_counted(result.column, pieces, result.numbers)
  }

  // Where the new numbers leave less room than a fragment counts, the line below is flagged.
  claim if succeeds and have_both_text(pieces) {
    every line in result.column.lines { flags_lack_of_room(line, pieces, result.numbers) }
  }

  // Two lines that get one number are merged, or else flagged. Either way, both are quoted.
  claim if succeeds and have_both_text(pieces) {
    every line in result.column.lines {
      joins_its_readings(line, pieces, result.numbers, is_any_beside(pairs))
    }
  }

  // Any other line is left as it was.
  claim if succeeds {
    every line in result.column.lines { keeps_lone_reading(line, pieces, result.numbers) }
  }

  // Each move names the line that holds the original's text.
  claim if succeeds {
    every move in result.moves { is_true_move(move, pieces, result.column.lines) }
  }

  spec is_shared = have_both_text(pieces)
  layout = Layout(pieces, pairs)
  var column = Column {
    number,
    comments: column_notes.under_heading(layout),
    end: column_ends.of(layout),
  }

  var moves = List<Move>()
  for at, row in layout.rows {
    invariant column.lines.size == at
      and every i in 0..at { column.lines[i].number == layout.rows[i].number }

    // The heading is left alone.
    invariant notes.has_no_gap(column.comments) and column.number == number

    // Each line so far has the right gap above it, and none below.
    invariant every i, line in column.lines {
      notes.has_no_gap(line.below) and if is_shared { layout.is_gap_above(line.above, i) }
    }

    invariant every line in column.lines {
      joins_its_readings(line, layout.pieces, layout.numbers, layout.is_beside)
    }

    invariant every line in column.lines { keeps_lone_reading(line, layout.pieces, layout.numbers) }
    invariant every line in column.lines {
      if is_shared { flags_lack_of_room(line, layout.pieces, layout.numbers) }
    }

    invariant every move in moves { is_true_move(move, layout.pieces, column.lines) }

    (line, outcome) = joined_line(layout, at)
    column.lines.push(line)
    for source in row.sources {
      // The new moves name the line that was just added.
      invariant every move in moves { is_true_move(move, layout.pieces, column.lines) }

      file_line = layout.line(source).file_line
      moves.push(Move { side: source.side, file_line, number: row.number, outcome })
    }
  }

  // Without this first step, the next one needs the prover's longer search.
  prove identical(layout.pieces, old pieces)
  prove every line in column.lines {
    joins_its_readings(line, old pieces, layout.numbers, layout.is_beside)
  }

  prove every line in column.lines { keeps_lone_reading(line, old pieces, layout.numbers) }
  proof layouts.rows_have_just(layout.rows, column.lines.map(line => line.number), layout.numbers)
  Joined { column, moves, numbers: proof_only(layout.numbers) }
}

fn joined_line(layout: Layout, at: Size) -> (Line, Outcome) {
  proved require layout.is_sound() and are_tidy(layout.pieces) and at < layout.rows.size
  claim result.0.number == layout.rows[at].number and notes.has_no_gap(result.0.below)
  claim if layout.has_positions() { layout.is_gap_above(result.0.above, at) }
  claim keeps_lone_reading(result.0, layout.pieces, layout.numbers)
  claim if have_both_text(layout.pieces) {
    flags_lack_of_room(result.0, layout.pieces, layout.numbers)
  }

  claim joins_its_readings(result.0, layout.pieces, layout.numbers, layout.is_beside)
  claim every source in layout.rows[at].sources {
    holds_line(result.0, layout.pieces.on(source.side), source.at, result.1)
  }

  row = layout.rows[at]
  (text, outcome) = reading(layout, row)
  line = Line {
    file_line: layout.line(row.sources[0]).file_line,
    number: row.number,
    text,
    above: column_notes.above_line(layout, at),
    below: column_notes.below_line(layout, at, outcome),
  }

  proof covers_its_number(layout, at, line, outcome)
  prove joins_its_readings(line, layout.pieces, layout.numbers, layout.is_beside)
  (line, outcome)
}

// Where the readings can't be merged, the line is the first fragment's, and comments quote both.
fn reading(layout: Layout, row: Row) -> (Text, Outcome) {
  proved require layout.is_sound() and layouts.is_row_of(row, layout.numbers)
  claim is_reading_of(layout, row, result.0, result.1)

  first = layout.line(row.sources[0]).text
  other = row.sources.get(1) else return (first, :single)
  merged = readings.merge(first, layout.line(other).text, layout.is_beside) catch obstacle {
    return (
      first,
      match obstacle {
        :conflict => Outcome.conflict
        :ambiguous => Outcome.ambiguous
        :unreadable => Outcome.uncompared
      },
    )
  }

  (merged, :merged)
}
