// Why a line that's right for one row is right for all the original lines that have its number.
part of columns

proof fn covers_its_number(layout: Layout, at: Size, line: Line, outcome: Outcome) {
  require layout.is_sound(), at < layout.rows.size, line.number == layout.rows[at].number
  require is_reading_of(layout, layout.rows[at], line.text, outcome)
  require every source in layout.rows[at].sources {
    holds_line(line, layout.pieces.on(source.side), source.at, outcome)
  }

  require every source in layout.rows[at].sources {
    line_flags.has_room_or_flag(layout, line.below, source)
  }

  claim keeps_lone_reading(line, layout.pieces, layout.numbers)
  claim if have_both_text(layout.pieces) { flags_lack_of_room(line, layout.pieces, layout.numbers) }
  claim joins_its_readings(line, layout.pieces, layout.numbers, layout.is_beside)

  layouts.row_has_its_lines(layout, at)
}

spec fn is_reading_of(layout: Layout, row: Row, text: Str, outcome: Outcome) -> Bool {
  match row.sources {
    [only] => outcome is :single and text == text_of(layout, only)
    [first, second] =>
      is_outcome(outcome, text, text_of(layout, first), text_of(layout, second), layout.is_beside)
    else => true
  }
}

spec fn text_of(layout: Layout, source: layouts.Source) -> Text {
  layout.pieces.on(source.side).column.lines.get(source.at)?.text else ""
}
