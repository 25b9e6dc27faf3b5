// Lines up the two fragments' lines of one column, in rows that have the new numbers.
part proofs/layouts

import ./alignment
import ./columns {
  Pair, Misnumbered, Piece, Spot, are_as_written, are_linked, are_tidy, can_count, describes_gap,
  has_just, have_both_text, is_any_beside, is_renumbering, primes_the_unknown,
}
import ./doubts
import ./fragment { Line }
import ./notes { Note }
import ./numbers { Number }
import ./positions
import ./sides { Both, Side }

// A line of the joined column, and the one or two original lines that it's made from.
pub data Row { number: Number, sources: List<Source> }

pub data Source { side: Side, at: Size }

// `positions` has where each line lies in its own fragment, and `numbers` its new number.
// `doubtful` has the first line of each part whose place the join doesn't fix.
pub data Layout {
  pieces: Both<Piece>,
  positions: Both<List<Number>>,
  numbers: Both<List<Number>>,
  rows: List<Row>,
  doubtful: Set<Source> = Set(),
  is_beside: Bool = false,
}

pub fn Layout.new(take pieces: Both<Piece>, pairs: [Pair]) -> Layout {
  proved require are_tidy(pieces)

  if share_text(pieces) { align(pieces, pairs) } else { keep_numbers(pieces) }
}

fn share_text(pieces: Both<Piece>) -> Bool {
  not pieces.first.column.lines.is_empty() and not pieces.second.column.lines.is_empty()
}

fn keep_numbers(take pieces: Both<Piece>) -> Layout {
  proved require are_tidy(pieces) and not have_both_text(pieces)
  claim result.pieces == pieces and result.is_sound() and are_as_written(result.numbers, pieces)

  written = Both {
    first: pieces.first.column.lines.map(line => line.number),
    second: pieces.second.column.lines.map(line => line.number),
  }

  Layout { pieces, rows: single_rows(written), positions: written, numbers: written }
}

fn align(take pieces: Both<Piece>, pairs: [Pair]) -> Layout {
  claim if succeeds { result.pieces == pieces and result.is_sound() }
  claim if succeeds { result.is_beside == is_any_beside(pairs) }
  claim if succeeds { numbers.are_rising(result.rows.map(row => row.number)) }
  claim if succeeds {
    is_renumbering(result.numbers, pieces, pairs) and result.has_positions()
  }

  placed = Both { first: positions_in(pieces, :first), second: positions_in(pieces, :second) }
  placed_pairs = pairs.map(pair => positions_of(pair, placed))
  numbered = alignment.renumber(placed, placed_pairs)
  proof counts_through_pairs(pieces, pairs, placed, placed_pairs, numbered)
  rows = shared_rows(numbered)
  var doubtful = Set<Source>()
  for side in Side.all {
    for at in doubts.starts(side, placed, placed_pairs, numbered) {
      doubtful.add(Source { side, at })
    }
  }

  Layout {
    pieces,
    positions: placed,
    numbers: numbered,
    rows,
    doubtful,
    is_beside: pairs.any(pair => pair.placement is :beside),
  }
}

fn positions_in(pieces: Both<Piece>, side: Side) -> List<Number> {
  positions.of_lines(pieces.on(side).column.lines) catch mistake {
    fail Misnumbered { side, mistake }
  }
}

fn positions_of(pair: Pair, placed: Both<List<Number>>) -> Both<Number> {
  var first = placed.first[pair.lines.first]
  first.value += pair.placement.lines_down
  Both { first, second: placed.second[pair.lines.second] }
}

// Puts the lines in order, and those that have the same number in one row.
fn shared_rows(numbered: Both<List<Number>>) -> List<Row> {
  proved require numbers.are_distinct(numbered.first) and numbers.are_distinct(numbered.second)
  claim are_rows_of(result, numbered) and numbers.are_rising(result.map(row => row.number))

  singles = single_rows(numbered).sorted_by(row => row.number)
  prove every row in singles { row.sources.size == 1 and is_row_of(row, numbered) }
  prove every i in 0..singles.size {
    every j in 0..i { comes_before(singles[j], singles[i]) }
  }

  prove are_rows_of(singles, numbered)
  var rows = List<Row>()
  for at, single in singles {
    invariant every row in rows { is_row_of(row, numbered) }
    invariant numbers.are_rising(rows.map(row => row.number))
    invariant every i in 0..at {
      any row in rows { row.sources.has(singles[i].sources[0]) }
    }

    invariant if rows.last() is some(last) {
      at > 0
        and last.number == singles[at - 1].number
        and last.sources.last() == singles[at - 1].sources[0]
    }

    if rows.last()?.number == single.number {
      rows[rows.size - 1].sources.extend(single.sources)
    } else {
      rows.push(single)
    }
  }

  rows
}

fn single_rows(numbered: Both<List<Number>>) -> List<Row> {
  claim result.size == numbered.first.size + numbered.second.size
  claim every i, row in result { is_single_row(row, i, numbered) }
  claim are_rows_of(result, numbered)

  var rows = List<Row>()
  for side in Side.all {
    for at, number in numbered.on(side) {
      rows.push(Row { number, sources: [Source { side, at }] })
    }
  }

  rows
}

pub fn Layout.is_shared(self) -> Bool { share_text(@pieces) }

pub fn Layout.line(self, source: Source) -> read Line {
  @pieces.on(source.side).column.lines[source.at]
}

pub fn Layout.is_last(self, source: Source) -> Bool {
  source.at == @pieces.on(source.side).column.lines.size - 1
}

// Returns true if the line in row `at` is its fragment's last, and the next is the other's.
pub fn Layout.is_continued(self, source: Source, at: Int) -> Bool {
  next = @rows.get(at + 1) else return false
  @is_last(source) and next.sources.any(other => other.side != source.side)
}

// Returns true if what's above the line in row `at` is what was above it in its own fragment.
pub fn Layout.keeps_neighbor(self, source: Source, at: Size) -> Bool {
  if source.at == 0 or at == 0 { return source.at == at }
  @rows[at - 1].sources.has(Source { ..source, at: source.at - 1 })
}

// Returns how many lines are lost above the line in its own fragment, or none if that's unknown.
pub fn Layout.gap_above(self, source: Source) -> Int? {
  own = @positions.on(source.side)
  positions.lines_between(own.get(source.at - 1) else positions.top, own[source.at])
}

pub fn Layout.gap_above_row(self, at: Int) -> Int? {
  positions.lines_between(@rows.get(at - 1)?.number else positions.top, @rows[at].number)
}
