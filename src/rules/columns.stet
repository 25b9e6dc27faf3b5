// What the claims on `join` mean.
part of columns

spec fn are_tidy(parts: Pair<Part>) -> Bool {
  parts.first.column.is_tidy() and parts.second.column.is_tidy()
}

spec fn have_both_text(parts: Pair<Part>) -> Bool {
  parts.first.column.lines.size > 0 and parts.second.column.lines.size > 0
}

spec fn is_numbering(new: Pair<List<Number>>, parts: Pair<Part>, meeting: Meeting?) -> Bool {
  if have_both_text(parts) {
    is_renumbering(new, parts, meeting)
  } else {
    are_as_written(new, parts)
  }
}

spec fn are_as_written(new: Pair<List<Number>>, parts: Pair<Part>) -> Bool {
  new.first == parts.first.column.lines.map(line => line.number)
    and new.second == parts.second.column.lines.map(line => line.number)
}

spec fn is_renumbering(new: Pair<List<Number>>, parts: Pair<Part>, meeting: Meeting?) -> Bool {
  (if meeting is some(known) { do_meet(new, known) })
    and lines_up_no_others(new, parts, meeting)
    and every side: Side {
      positions.are_counted(parts.on(side).column.lines, new.on(side))
        and counts_across_no_gap(parts.on(side).column.lines, new.on(side))
        and every at, number in new.on(side) {
          if number.primes == 0 { can_be_true(parts, meeting, side, at) }
        }
    }
}

spec fn do_meet(new: Pair<List<Number>>, meeting: Meeting) -> Bool {
  new.first.get(meeting.lines.first) is some(first)
    and new.second.get(meeting.lines.second) is some(second)
    and second.primes == first.primes
    and second.value
      == first.value + match meeting.placement {
        :same_line | :beside => 0
        :below => 1
        :above => -1
      }
}

// Lines of the two fragments have the same primes only if each can be counted from the meeting.
spec fn lines_up_no_others(new: Pair<List<Number>>, parts: Pair<Part>, meeting: Meeting?) -> Bool {
  every i, first in new.first {
    every j, second in new.second {
      if first.primes == second.primes > 0 {
        meeting is some(known)
          and are_linked(parts.first.column.lines, known.lines.first, i)
          and are_linked(parts.second.column.lines, known.lines.second, j)
      }
    }
  }
}

// Two lines with a gap of unknown length between them have different primes, unless each has a true
// number.
spec fn counts_across_no_gap(lines: [Line], new: [Number]) -> Bool {
  every lower in 0..new.size {
    every upper in 0..lower {
      if new[upper].primes == new[lower].primes > 0 { are_linked(lines, upper, lower) }
    }
  }
}

// A true number is counted from the top of the line's own fragment, or through the meeting from the
// top of the other one.
spec fn can_be_true(parts: Pair<Part>, meeting: Meeting?, side: Side, at: Int) -> Bool {
  own = parts.on(side).column.lines
  other = parts.on(side.other()).column.lines
  are_linked(own, -1, at)
    or meeting is some(known)
      and are_linked(own, known.lines.on(side), at)
      and are_linked(other, -1, known.lines.on(side.other()))
}

// Returns true if no gap of unknown length lies between two of the lines. The top is at -1.
spec fn are_linked(lines: [Line], a: Int, b: Int) -> Bool {
  every at in 0..lines.size {
    if min(a, b) < at <= max(a, b) { not positions.starts_stretch(lines, at) }
  }
}

spec fn has_just(written: [Number], new: Pair<List<Number>>) -> Bool {
  (every number in written { new.first.has(number) or new.second.has(number) })
    and every side: Side {
      every number in new.on(side) { written.has(number) }
    }
}

// `gaps` are the $ lines for lost text between two neighboring lines. If those have the same
// primes, no gap is of unknown length, and any count is right. And the gaps either say just what
// the numbers do, or are the ones that a fragment had between the same two lines.
spec fn describes_gap(
  gaps: [Note],
  upper: Number,
  lower: Number,
  parts: Pair<Part>,
  new: Pair<List<Number>>,
) -> Bool {
  lost = lower.value - upper.value - 1
  is_original = is_kept(gaps, upper, lower, parts, new)
  if upper.primes != lower.primes {
    return is_original or (gaps is [gap] and gap.kind is :gap(none))
  }

  (every gap in gaps { gap.kind is not :gap(none) })
    and (notes.known_loss(gaps) == lost or (notes.known_loss(gaps) == 0 and is_original))
}

spec fn is_kept(
  gaps: [Note],
  upper: Number,
  lower: Number,
  parts: Pair<Part>,
  new: Pair<List<Number>>,
) -> Bool {
  any side: Side {
    any at, line in parts.on(side).column.lines {
      gaps == notes.gaps_in(line.above)
        and positions.above(new.on(side), at) == upper
        and new.on(side).get(at) == lower
    }
  }
}

spec fn ends_as_counted(column: Column, parts: Pair<Part>, new: Pair<List<Number>>) -> Bool {
  column.lines.last() is some(last) and is_end_below(column.end, last.number, parts, new)
}

// Unless a gap of unknown length leaves the end open, it counts just the lines that are still lost.
spec fn is_end_below(
  end: [Note],
  last: Number,
  parts: Pair<Part>,
  new: Pair<List<Number>>,
) -> Bool {
  opaque
  if every note in end { note.kind is not :gap(none) } {
    notes.known_loss(end)
      == max(still_lost(parts.first, new.first, last), still_lost(parts.second, new.second, last))
  }
}

// How many of the lines that the part counts below its own last line are known to be below `last`.
spec fn still_lost(part: Part, new: [Number], last: Number) -> Int {
  own = new.last() else return 0
  if own.primes != last.primes { return 0 }
  max(own.value + notes.known_loss(part.column.end) - last.value, 0)
}

spec fn flags_lack_of_room(line: Line, parts: Pair<Part>, new: Pair<List<Number>>) -> Bool {
  opaque
  every side: Side {
    every at, number in new.on(side) {
      if number == line.number and is_crowded(parts.on(side), new.on(side), at) {
        line.below.has(annotations.no_room(parts.on(side).fragment))
      }
    }
  }
}

// The line and the one above it, or the top, have true numbers, and the last of the lost lines that
// the part counts between them would be at or below the line itself.
spec fn is_crowded(part: Part, new: [Number], at: Int) -> Bool {
  upper = positions.above(new, at)
  part.column.lines.get(at) is some(line)
    and new.get(at) is some(lower)
    and upper.primes == 0
    and lower.primes == 0
    and upper.value + notes.known_loss(line.above) >= lower.value
}

spec fn joins_its_readings(
  line: Line,
  parts: Pair<Part>,
  new: Pair<List<Number>>,
  is_beside: Bool,
) -> Bool {
  opaque
  every i, first in parts.first.column.lines {
    every j, second in parts.second.column.lines {
      if new.first.get(i) == line.number and new.second.get(j) == line.number {
        any outcome: Outcome {
          is_outcome(outcome, line.text, first.text, second.text, is_beside)
            and holds_line(line, parts.first, i, outcome)
            and holds_line(line, parts.second, j, outcome)
        }
      }
    }
  }
}

spec fn is_outcome(outcome: Outcome, text: Str, first: Str, second: Str, is_beside: Bool) -> Bool {
  opaque
  outcome is not :single
    and (if readings.disagree(first, second) { outcome is :conflict })
    and if outcome is :merged {
      readings.is_merged_text(text, first, second, is_beside)
    } else {
      text == first
    }
}

spec fn keeps_lone_reading(line: Line, parts: Pair<Part>, new: Pair<List<Number>>) -> Bool {
  opaque
  every side: Side {
    every at, number in new.on(side) {
      if number == line.number and not new.on(side.other()).has(number) {
        holds_line(line, parts.on(side), at, :single)
      }
    }
  }
}

pub spec fn is_true_move(move: Move, parts: Pair<Part>, lines: [Line]) -> Bool {
  part = parts.on(move.side)
  any original in originals(part) {
    original.file_line == move.file_line and any line in lines {
      line.number == move.number and holds(line, part.fragment, original, move.outcome)
    }
  }
}

spec fn originals(part: Part) -> [TextLine] { references.lines_of_column(part.face, part.column) }

spec fn holds_line(line: Line, part: Part, at: Int, outcome: Outcome) -> Bool {
  originals(part).get(at) is some(original) and holds(line, part.fragment, original, outcome)
}

// The line names the original as a source. It has the original's text unchanged, or else quotes it,
// and is either merged from it or flagged.
pub spec fn holds(line: Line, name: Str, original: TextLine, outcome: Outcome) -> Bool {
  opaque
  cites(line.below, name, original, outcome) and match outcome {
    :single => line.text == original.text
    :merged => any other: Text {
      readings.is_merged_text(line.text, original.text, other, false)
        or readings.is_merged_text(line.text, other, original.text, false)
    }
    :conflict | :ambiguous | :uncompared => has_flag(line.below, outcome)
  }
}

spec fn cites(below: [Note], name: Str, original: TextLine, outcome: Outcome) -> Bool {
  below.has(
    annotations.source(
      name,
      original.reference,
      if outcome is :single { none } else { original.text },
    )
  )
}

spec fn has_flag(below: [Note], outcome: Outcome) -> Bool {
  match outcome {
    :single | :merged => true
    :conflict => any note in below { note.text.starts_with("# CONFLICT:") }
    :ambiguous | :uncompared => any note in below { note.text.starts_with("# CHECK:") }
  }
}
