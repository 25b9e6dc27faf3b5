// What the proofs know about the rows of a joined column.
part of columns

spec fn Layout.is_sound(self) -> Bool {
  are_rows_of(@rows, @numbers)
    and numbers.are_distinct(@rows.map(row => row.number))
    and @numbers.first.size == @parts.first.column.lines.size
    and @numbers.second.size == @parts.second.column.lines.size
}

// Each line is in a row that has its number.
spec fn are_rows_of(rows: [Row], numbered: Pair<List<Number>>) -> Bool {
  (every row in rows { is_row_of(row, numbered) }) and every side: Side {
    every at, number in numbered.on(side) {
      any row in rows {
        row.number == number
          and any source in row.sources { source.side == side and source.at == at }
      }
    }
  }
}

spec fn is_row_of(row: Row, numbered: Pair<List<Number>>) -> Bool {
  (row.sources.size == 1
      or (row.sources.size == 2
        and row.sources[0].side is :first
        and row.sources[1].side is :second))
    and every source in row.sources { numbered.on(source.side).get(source.at) == row.number }
}

spec fn is_single_row(row: Row, at: Int, numbered: Pair<List<Number>>) -> Bool {
  row.sources.size == 1
    and (row.sources[0].side is :first) == (at < numbered.first.size)
    and row.sources[0].at == if at < numbered.first.size { at } else { at - numbered.first.size }
}

spec fn comes_before(a: Row, b: Row) -> Bool {
  numbers.is_before(a.number, b.number)
    or (a.number == b.number
      and a.sources.first()?.side == :first
      and b.sources.first()?.side == :second)
}

proof fn rows_have_just(rows: [Row], written: [Number], numbered: Pair<List<Number>>) {
  require are_rows_of(rows, numbered), written == rows.map(row => row.number)
  claim has_just(written, numbered)
}

spec fn Layout.has_positions(self) -> Bool {
  every side: Side {
    positions.are_counted(@parts.on(side).column.lines, @positions.on(side))
      and every at in 0..@positions.on(side).size {
        if positions.starts_stretch(@parts.on(side).column.lines, at) {
          @positions.on(side)[at].primes != positions.above(@positions.on(side), at).primes
        }
      }
  }
}

spec fn Layout.is_gap_above(self, above: [Note], at: Int) -> Bool {
  row = @rows.get(at) else return false
  upper = @rows.get(at - 1)?.number else positions.top
  describes_gap(notes.gaps_in(above), upper, row.number, @parts, @numbers)
}

proof fn kept_gap_is_right(layout: Layout, source: Source, at: Size) {
  require layout.is_sound(), layout.has_positions(), at < layout.rows.size
  require layout.rows[at].sources.has(source), layout.keeps_neighbor(source, at)

  spec upper = layout.rows.get(at - 1)?.number else positions.top

  require layout.gap_above(source) == positions.lines_between(upper, layout.rows[at].number)

  claim layout.is_gap_above(layout.line(source).above, at)
}

spec fn Layout.is_cited(self, below: [Note], source: Source, outcome: Outcome) -> Bool {
  part = @parts.on(source.side)
  originals(part).get(source.at) is some(original)
    and cites(below, part.fragment, original, outcome)
}

spec fn Layout.has_room_or_flag(self, below: [Note], source: Source) -> Bool {
  part = @parts.on(source.side)
  if have_both_text(@parts) and is_crowded(part, @numbers.on(source.side), source.at) {
    below.has(annotations.no_room(part.fragment))
  }
}

spec fn Layout.text_of(self, source: Source) -> Text {
  @parts.on(source.side).column.lines.get(source.at)?.text else ""
}
