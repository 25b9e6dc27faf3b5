// Places the two fragments' notes under a joined column's heading, and around its lines.
import ./annotations { Outcome }
import ./columns { are_tidy, cites, has_flag, originals }
import ./combining { Combined }
import ./layouts { Layout, Source }
import ./line_flags
import ./notes { Note }
import ./references { Reference }
import ./sides { Side }

// The $ lines of a fragment that has no text here lose their place if the other has some.
pub fn under_heading(layout: Layout) -> List<Note> {
  claim if are_tidy(layout.pieces) { notes.has_no_gap(result) }

  var comments = Combined()
  for side in Side.all {
    piece = layout.pieces.on(side)
    comments.add(side, piece.column.comments)
    if piece.column.lines.is_empty()
        and layout.pieces.on(side.other()).column.lines.first() is some(top) {
      comments.append(side, combining.displaced(piece.fragment, piece.column.end, top.above))
    }
  }

  comments.notes
}

// The flags come first, then each source with its own comments, and then the remarks.
pub fn below_line(layout: Layout, at: Size, outcome: Outcome) -> List<Note> {
  proved require are_tidy(layout.pieces)
  claim notes.has_no_gap(result) and has_flag(result, outcome)
  claim at < layout.rows.size
    and every source in layout.rows[at].sources { is_cited(layout, result, source, outcome) }
  claim every source in layout.rows[at].sources {
    line_flags.has_room_or_flag(layout, result, source)
  }

  row = layout.rows[at]
  var comments = line_flags.of(layout, at, outcome)
  for done, source in row.sources {
    invariant every i in 0..done { is_cited(layout, comments, row.sources[i], outcome) }

    piece = layout.pieces.on(source.side)
    line = layout.line(source)
    reference = Reference { face: piece.face, column: piece.column.number, line: line.number }
    comments.push(annotations.source(piece.fragment, reference, line.text, outcome))

    comments.extend(notes.split_comments(line.below).0)
  }

  comments + remarks_below(layout, at)
}

spec fn is_cited(layout: Layout, below: [Note], source: Source, outcome: Outcome) -> Bool {
  piece = layout.pieces.on(source.side)
  originals(piece).get(source.at) is some(original)
    and cites(below, piece.fragment, original, outcome)
}

fn remarks_below(layout: Layout, at: Size) -> List<Note> {
  claim if are_tidy(layout.pieces) { notes.has_no_gap(result) }

  var remarks = Combined()
  for source in layout.rows[at].sources {
    remarks.add(source.side, remarks_of(layout, source, at))
    remarks.add(source.side, displaced_end(layout, source, at))
  }

  remarks.notes
}

// Returns what becomes of a fragment's closing gap, if row `at` has its last line and more follow.
fn displaced_end(layout: Layout, source: Source, at: Int) -> List<Note> {
  claim notes.has_no_gap(result)

  if not layout.is_last(source) or at == layout.rows.size - 1 { return [] }
  remaining_gap = layout.rows[at + 1].sources
    .filter(other => other.side != source.side and layout.gap_above_row(at + 1) != 0)
    .flat_map(other => layout.line(other).above)
  piece = layout.pieces.on(source.side)
  combining.displaced(piece.fragment, piece.column.end, just_below: remaining_gap)
}

// Returns the notes under the line in row `at`, from its first $ line on. If the other fragment
// continues the text, a remark that the rest is blank becomes a comment.
fn remarks_of(layout: Layout, source: Source, at: Int) -> List<Note> {
  claim if are_tidy(layout.pieces) { notes.has_no_gap(result) }

  own = notes.split_comments(layout.line(source).below).1
  if not layout.is_continued(source, at) { return own }
  name = layout.pieces.on(source.side).fragment
  own.map(note => if note.says_rest_is_blank() { annotations.as_comment(name, note) } else { note })
}

// A gap keeps its wording if the join has left it as it was. Otherwise that becomes a comment, and
// whatever is left of the gap is described anew.
pub fn above_line(layout: Layout, at: Size) -> List<Note> {
  proved require layout.is_sound()
  claim if layout.has_positions() { layout.is_gap_above(result, at) }

  row = layout.rows[at]
  gap = layout.gap_above_row(at)
  unchanged = row.sources.filter(
    source => layout.keeps_neighbor(source, at) and layout.gap_above(source) == gap
  )
  described = unchanged.first_where(source => layout.line(source).above.any(note => note.is_gap()))
  if described is some(only) and row.sources.size == 1 { return layout.line(only).above }

  // With no gap between two lines, the notes under one are in one place with those above the next.
  var above = Combined()
  if at > 0 and gap == 0 and row.sources.any(source => not layout.line(source).above.is_empty()) {
    for source in layout.rows[at - 1].sources {
      own = remarks_of(layout, source, at - 1) + displaced_end(layout, source, at - 1)
      above.follow(source.side, own)
    }
  }

  if described is some(source) { above.append(source.side, layout.line(source).above) }
  if unchanged.is_empty() and gap != 0 { above.append_gap(gap) }
  spec gaps = notes.gaps_in(above.notes)
  prove if layout.has_positions() { layout.is_gap_above(above.notes, at) } by {
    if (described else unchanged.first()) is some(source) {
      prove gaps == notes.gaps_in(layout.line(source).above)
      layouts.kept_gap_is_right(layout, source, at)
    }
  }

  for source in row.sources {
    invariant notes.gaps_in(above.notes) == gaps

    if source == described or layout.line(source).above.is_empty() { continue }
    (in_gap, next_to_line) = notes.split_after_gaps(layout.line(source).above)
    above.add_displaced(source.side, layout.pieces.on(source.side).fragment, in_gap)
    above.add_below_gaps(source.side, next_to_line)
  }

  above.notes
}
