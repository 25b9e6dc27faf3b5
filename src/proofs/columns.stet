// What the proofs know about the rows of a joined column.
part of columns

spec fn Layout.is_sound(self) -> Bool {
  are_rows_of(@rows, @numbers)
    and numbers.are_distinct(@rows.map(row => row.number))
    and @numbers.first.size == @parts.first.column.lines.size
    and @numbers.second.size == @parts.second.column.lines.size
}

// Each line is in a row that has its number.
spec fn are_rows_of(rows: [Row], numbered: Pair<List<Number>>) -> Bool {
  (every row in rows { is_row_of(row, numbered) }) and every side: Side {
    every at, number in numbered.on(side) {
      any row in rows {
        row.number == number
          and any source in row.sources { source.side == side and source.at == at }
      }
    }
  }
}

spec fn is_row_of(row: Row, numbered: Pair<List<Number>>) -> Bool {
  (row.sources.size == 1
      or (row.sources.size == 2
        and row.sources[0].side is :first
        and row.sources[1].side is :second))
    and every source in row.sources { numbered.on(source.side).get(source.at) == row.number }
}

spec fn is_single_row(row: Row, at: Int, numbered: Pair<List<Number>>) -> Bool {
  row.sources.size == 1
    and (row.sources[0].side is :first) == (at < numbered.first.size)
    and row.sources[0].at == if at < numbered.first.size { at } else { at - numbered.first.size }
}

spec fn comes_before(a: Row, b: Row) -> Bool {
  numbers.is_before(a.number, b.number)
    or (a.number == b.number
      and a.sources.first()?.side == :first
      and b.sources.first()?.side == :second)
}

proof fn rows_have_just(rows: [Row], written: [Number], numbered: Pair<List<Number>>) {
  require are_rows_of(rows, numbered), written == rows.map(row => row.number)
  claim has_just(written, numbered)
}
