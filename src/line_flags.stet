// Decides which flags a line of a joined column gets.
import ./annotations { Outcome }
import ./columns { has_flag, have_both_text, is_crowded }
import ./flags
import ./layouts { Layout, Source }
import ./notes { Note }
import ./numbers { Number }
import ./positions

pub fn of(layout: Layout, at: Size, outcome: Outcome) -> List<Note> {
  claim notes.has_no_gap(result) and has_flag(result, outcome)
  claim at < layout.rows.size
    and every source in layout.rows[at].sources { has_room_or_flag(layout, result, source) }

  row = layout.rows[at]
  var found = List<Note>()
  if flags.for_outcome(outcome) is some(flag) { found.push(flag) }
  for source in row.sources { found.append(questions(layout, source, row.number)) }
  found.append(contradictions(layout, at))
  found
}

// Flags the first line of a part whose place or whose numbers are in doubt.
fn questions(layout: Layout, source: Source, number: Number) -> List<Note> {
  var questions = List<Note>()
  name = layout.pieces.on(source.side).fragment
  if layout.doubtful.has(source) {
    other = layout.pieces.on(source.side.other()).fragment
    questions.push(flags.unplaced_part(name, other))
  }

  written = layout.line(source).number
  if written.primes == 0 and written != number and layout.gap_above(source) is none {
    questions.push(flags.unprimed_after_gap(name, written))
  }

  questions
}

// Flags a line whose new place goes against what a fragment says.
fn contradictions(layout: Layout, at: Size) -> List<Note> {
  claim notes.has_no_gap(result)
  claim at < layout.rows.size
    and every source in layout.rows[at].sources { has_room_or_flag(layout, result, source) }

  var found = List<Note>()
  for source in layout.rows[at].sources {
    if lacks_room(layout, source) {
      found.push(flags.no_room(layout.pieces.on(source.side).fragment))
    }
  }

  above = layout.rows.get(at - 1) else return found
  for source in above.sources {
    if layout.is_continued(source, at - 1)
        and layout.line(source).below.any(note => note.says_rest_is_blank()) {
      found.push(flags.not_blank(layout.pieces.on(source.side).fragment))
    }
  }

  found
}

// Returns true if the new numbers leave fewer lines above the line than its fragment counts there.
fn lacks_room(layout: Layout, source: Source) -> Bool {
  own = layout.numbers.on(source.side)
  (upper, lower) = (own.get(source.at - 1) else positions.top, own[source.at])
  layout.is_shared()
    and positions.lines_between(upper, lower) is some(room)
    and room < notes.counted_lines(layout.line(source).above)
}

pub spec fn has_room_or_flag(layout: Layout, below: [Note], source: Source) -> Bool {
  piece = layout.pieces.on(source.side)
  if have_both_text(layout.pieces)
      and is_crowded(piece, layout.numbers.on(source.side), source.at) {
    below.has(flags.no_room(piece.fragment))
  }
}
