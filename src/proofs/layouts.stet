// What the proofs know about the rows of a joined column.
part of layouts

pub spec fn Layout.is_sound(self) -> Bool {
  are_rows_of(@rows, @numbers)
    and numbers.are_distinct(@rows.map(row => row.number))
    and @numbers.first.size == @pieces.first.column.lines.size
    and @numbers.second.size == @pieces.second.column.lines.size
}

// Each line is in a row that has its number.
spec fn are_rows_of(rows: [Row], numbered: Both<List<Number>>) -> Bool {
  (every row in rows { is_row_of(row, numbered) }) and every side: Side {
    every at, number in numbered.on(side) {
      any row in rows {
        row.number == number
          and any source in row.sources { source.side == side and source.at == at }
      }
    }
  }
}

pub spec fn is_row_of(row: Row, numbered: Both<List<Number>>) -> Bool {
  (row.sources.size == 1
      or (row.sources.size == 2
        and row.sources[0].side is :first
        and row.sources[1].side is :second))
    and every source in row.sources { numbered.on(source.side).get(source.at) == row.number }
}

spec fn is_single_row(row: Row, at: Int, numbered: Both<List<Number>>) -> Bool {
  row.sources.size == 1
    and (row.sources[0].side is :first) == (at < numbered.first.size)
    and row.sources[0].at == if at < numbered.first.size { at } else { at - numbered.first.size }
}

spec fn comes_before(a: Row, b: Row) -> Bool {
  numbers.is_before(a.number, b.number)
    or (a.number == b.number
      and a.sources.first()?.side == :first
      and b.sources.first()?.side == :second)
}

pub proof fn rows_have_just(rows: [Row], written: [Number], numbered: Both<List<Number>>) {
  require are_rows_of(rows, numbered), written == rows.map(row => row.number)
  claim has_just(written, numbered)
}

// Any line that has a row's number is one of that row's sources.
pub proof fn row_has_its_lines(layout: Layout, at: Size) {
  require layout.is_sound(), at < layout.rows.size
  claim every side: Side {
    every i, number in layout.numbers.on(side) {
      if number == layout.rows[at].number {
        any source in layout.rows[at].sources { source.side == side and source.at == i }
      }
    }
  }
}

pub spec fn Layout.has_positions(self) -> Bool {
  every side: Side {
    positions.are_counted(@pieces.on(side).column.lines, @positions.on(side))
      and every at in 0..@positions.on(side).size {
        if positions.starts_part(@pieces.on(side).column.lines, at) {
          @positions.on(side)[at].primes != positions.above(@positions.on(side), at).primes
        }
      }
  }
}

pub spec fn Layout.is_gap_above(self, above: [Note], at: Int) -> Bool {
  row = @rows.get(at) else return false
  upper = @rows.get(at - 1)?.number else positions.top
  describes_gap(notes.gaps_in(above), upper, row.number, @pieces, @numbers)
}

pub proof fn kept_gap_is_right(layout: Layout, source: Source, at: Size) {
  require layout.is_sound(), layout.has_positions(), at < layout.rows.size
  require layout.rows[at].sources.has(source), layout.keeps_neighbor(source, at)

  spec upper = layout.rows.get(at - 1)?.number else positions.top

  require layout.gap_above(source) == positions.lines_between(upper, layout.rows[at].number)

  claim layout.is_gap_above(layout.line(source).above, at)
}

// Two lines, or a line and the top, have positions with the same primes just if they're linked.
spec fn are_parts_of(lines: [Line], placed: [Number]) -> Bool {
  placed.size == lines.size and every a in -1..lines.size {
    every b in -1..lines.size {
      (primes_at(placed, a) == primes_at(placed, b)) == are_linked(lines, a, b)
    }
  }
}

spec fn primes_at(placed: [Number], at: Int) -> Size { placed.get(at)?.primes else 0 }

spec fn part_of(placed: Both<List<Number>>, spot: Spot) -> alignment.Part {
  alignment.Part { side: spot.side, primes: primes_at(placed.on(spot.side), spot.at) }
}

spec fn is_within(placed: Both<List<Number>>, spot: Spot) -> Bool {
  -1 <= spot.at < placed.on(spot.side).size
}

spec fn are_positions_of(
  pairs: [Pair],
  placed: Both<List<Number>>,
  placed_pairs: [Both<Number>],
) -> Bool {
  placed_pairs.size == pairs.size and every at, pair in pairs {
    placed.first.get(pair.lines.first)?.primes == placed_pairs[at].first.primes
      and placed.second.get(pair.lines.second)?.primes == placed_pairs[at].second.primes
  }
}

proof fn can_count_if_tied(
  pieces: Both<Piece>,
  pairs: [Pair],
  placed: Both<List<Number>>,
  placed_pairs: [Both<Number>],
  a: Spot,
  b: Spot,
) {
  require are_parts_of(pieces.first.column.lines, placed.first)
  require are_parts_of(pieces.second.column.lines, placed.second)
  require are_positions_of(pairs, placed, placed_pairs), is_within(placed, a), is_within(placed, b)
  decreases pairs.size
  claim can_count(pieces, pairs, a, b)
    == alignment.are_tied(placed_pairs, part_of(placed, a), part_of(placed, b))

  if pairs.last() is some(last) {
    rest = pairs[..pairs.size - 1]
    earlier = placed_pairs[..placed_pairs.size - 1]
    first = Spot { side: :first, at: last.lines.first }
    second = Spot { side: :second, at: last.lines.second }
    can_count_if_tied(pieces, rest, placed, earlier, a, b)
    can_count_if_tied(pieces, rest, placed, earlier, a, first)
    can_count_if_tied(pieces, rest, placed, earlier, a, second)
    can_count_if_tied(pieces, rest, placed, earlier, b, first)
    can_count_if_tied(pieces, rest, placed, earlier, b, second)
  }
}

proof fn counts_through_pairs(
  pieces: Both<Piece>,
  pairs: [Pair],
  placed: Both<List<Number>>,
  placed_pairs: [Both<Number>],
  new: Both<List<Number>>,
) {
  require are_parts_of(pieces.first.column.lines, placed.first)
  require are_parts_of(pieces.second.column.lines, placed.second)
  require are_positions_of(pairs, placed, placed_pairs),
    alignment.primes_the_unknown(placed, new, placed_pairs)
  require new.first.size == placed.first.size, new.second.size == placed.second.size
  claim primes_the_unknown(new, pieces, pairs)

  prove every a: Spot {
    every b: Spot {
      if is_within(placed, a) and is_within(placed, b) {
        can_count(pieces, pairs, a, b)
          == alignment.are_tied(placed_pairs, part_of(placed, a), part_of(placed, b))
      }
    }
  } by {
    can_count_if_tied(pieces, pairs, placed, placed_pairs, a, b)
  }
}
