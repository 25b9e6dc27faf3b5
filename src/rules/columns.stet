// What the claims on `join` mean.
part of columns

pub spec fn are_tidy(pieces: Both<Piece>) -> Bool {
  pieces.first.column.is_tidy() and pieces.second.column.is_tidy()
}

pub spec fn have_both_text(pieces: Both<Piece>) -> Bool {
  pieces.first.column.lines.size > 0 and pieces.second.column.lines.size > 0
}

pub spec fn is_any_beside(pairs: [Pair]) -> Bool {
  any pair in pairs { pair.placement is :beside }
}

spec fn is_numbering(new: Both<List<Number>>, pieces: Both<Piece>, pairs: [Pair]) -> Bool {
  if have_both_text(pieces) {
    is_renumbering(new, pieces, pairs)
  } else {
    are_as_written(new, pieces)
  }
}

pub spec fn are_as_written(new: Both<List<Number>>, pieces: Both<Piece>) -> Bool {
  new.first == pieces.first.column.lines.map(line => line.number)
    and new.second == pieces.second.column.lines.map(line => line.number)
}

pub spec fn is_renumbering(new: Both<List<Number>>, pieces: Both<Piece>, pairs: [Pair]) -> Bool {
  (every pair in pairs { do_meet(new, pair) })
    and (every side: Side {
      positions.are_counted(pieces.on(side).column.lines, new.on(side))
    })
    and primes_the_unknown(new, pieces, pairs)
}

spec fn do_meet(new: Both<List<Number>>, pair: Pair) -> Bool {
  new.first.get(pair.lines.first) is some(first)
    and new.second.get(pair.lines.second) is some(second)
    and second.primes == first.primes
    and second.value
      == first.value + match pair.placement {
        :same_line | :beside => 0
        :below => 1
        :above => -1
      }
}

// One of a fragment's lines, or at -1 the top of its column.
pub data Spot { side: Side, at: Int }

// A line has a true number just if it can be counted from the top, and two lines have the same
// primes just if they can be counted from each other.
pub spec fn primes_the_unknown(
  new: Both<List<Number>>,
  pieces: Both<Piece>,
  pairs: [Pair],
) -> Bool {
  every side: Side {
    every i, a in new.on(side) {
      spec own = Spot { side, at: i }
      (a.primes == 0) == can_count(pieces, pairs, own, Spot { side, at: -1 })
        and every other: Side {
          every j, b in new.on(other) {
            (a.primes == b.primes) == can_count(pieces, pairs, own, Spot { side: other, at: j })
          }
        }
    }
  }
}

// Returns true if the two can be counted from each other: without the last pair, or else each
// from one of its lines. With no pair, that's within one fragment, or from the two tops.
pub spec fn can_count(pieces: Both<Piece>, pairs: [Pair], a: Spot, b: Spot) -> Bool {
  last = pairs.last() else {
    (a_lines, b_lines) = (pieces.on(a.side).column.lines, pieces.on(b.side).column.lines)
    return if a.side == b.side {
      are_linked(a_lines, a.at, b.at)
    } else {
      are_linked(a_lines, -1, a.at) and are_linked(b_lines, -1, b.at)
    }
  }

  rest = pairs[..pairs.size - 1]
  first = Spot { side: :first, at: last.lines.first }
  second = Spot { side: :second, at: last.lines.second }
  can_count(pieces, rest, a, b)
    or (can_count(pieces, rest, a, first) and can_count(pieces, rest, b, second))
    or (can_count(pieces, rest, a, second) and can_count(pieces, rest, b, first))
}

// Returns true if no gap of unknown length lies between two of the lines. The top is at -1.
pub spec fn are_linked(lines: [Line], a: Int, b: Int) -> Bool {
  every at in 0..lines.size {
    if min(a, b) < at <= max(a, b) { not positions.starts_part(lines, at) }
  }
}

pub spec fn has_just(written: [Number], new: Both<List<Number>>) -> Bool {
  (every number in written { new.first.has(number) or new.second.has(number) })
    and every side: Side {
      every number in new.on(side) { written.has(number) }
    }
}

// `gaps` are the $ lines for lost text between two neighboring lines. If those have the same
// primes, no gap is of unknown length, and any count is right. And the gaps either say just what
// the numbers do, or are the ones that a fragment had between the same two lines.
pub spec fn describes_gap(
  gaps: [Note],
  upper: Number,
  lower: Number,
  pieces: Both<Piece>,
  new: Both<List<Number>>,
) -> Bool {
  lost = lower.value - upper.value - 1
  is_original = is_kept(gaps, upper, lower, pieces, new)
  if upper.primes != lower.primes {
    return is_original or (gaps is [gap] and gap.kind is :gap(none))
  }

  (every gap in gaps { gap.kind is not :gap(none) })
    and (notes.known_loss(gaps) == lost or (notes.known_loss(gaps) == 0 and is_original))
}

spec fn is_kept(
  gaps: [Note],
  upper: Number,
  lower: Number,
  pieces: Both<Piece>,
  new: Both<List<Number>>,
) -> Bool {
  any side: Side {
    any at, line in pieces.on(side).column.lines {
      gaps == notes.gaps_in(line.above)
        and positions.above(new.on(side), at) == upper
        and new.on(side).get(at) == lower
    }
  }
}

spec fn ends_as_counted(column: Column, pieces: Both<Piece>, new: Both<List<Number>>) -> Bool {
  column.lines.last() is some(last) and is_end_below(column.end, last.number, pieces, new)
}

// Unless a gap of unknown length leaves the end open, it counts just the lines that are still lost.
pub spec fn is_end_below(
  end: [Note],
  last: Number,
  pieces: Both<Piece>,
  new: Both<List<Number>>,
) -> Bool {
  opaque
  if every note in end { note.kind is not :gap(none) } {
    notes.known_loss(end)
      == max(still_lost(pieces.first, new.first, last), still_lost(pieces.second, new.second, last))
  }
}

// How many of the lines that the piece counts below its own last line are known to be below `last`.
pub spec fn still_lost(piece: Piece, new: [Number], last: Number) -> Int {
  own = new.last() else return 0
  if own.primes != last.primes { return 0 }
  max(own.value + notes.known_loss(piece.column.end) - last.value, 0)
}

spec fn flags_lack_of_room(line: Line, pieces: Both<Piece>, new: Both<List<Number>>) -> Bool {
  opaque
  every side: Side {
    every at, number in new.on(side) {
      if number == line.number and is_crowded(pieces.on(side), new.on(side), at) {
        line.below.has(flags.no_room(pieces.on(side).fragment))
      }
    }
  }
}

// The line and the one above it, or the top, have the same primes, and the last of the lost lines
// that the piece counts between them would be at or below the line itself.
pub spec fn is_crowded(piece: Piece, new: [Number], at: Int) -> Bool {
  upper = positions.above(new, at)
  piece.column.lines.get(at) is some(line)
    and new.get(at) is some(lower)
    and upper.primes == lower.primes
    and upper.value + notes.known_loss(line.above) >= lower.value
}

spec fn joins_its_readings(
  line: Line,
  pieces: Both<Piece>,
  new: Both<List<Number>>,
  is_beside: Bool,
) -> Bool {
  opaque
  every i, first in pieces.first.column.lines {
    every j, second in pieces.second.column.lines {
      if new.first.get(i) == line.number and new.second.get(j) == line.number {
        any outcome: Outcome {
          is_outcome(outcome, line.text, first.text, second.text, is_beside)
            and holds_line(line, pieces.first, i, outcome)
            and holds_line(line, pieces.second, j, outcome)
        }
      }
    }
  }
}

spec fn is_outcome(outcome: Outcome, text: Str, first: Str, second: Str, is_beside: Bool) -> Bool {
  opaque
  outcome is not :single
    and (if readings.disagree(first, second) { outcome is :conflict })
    and if outcome is :merged {
      readings.is_merged_text(text, first, second, is_beside)
    } else {
      text == first
    }
}

spec fn keeps_lone_reading(line: Line, pieces: Both<Piece>, new: Both<List<Number>>) -> Bool {
  opaque
  every side: Side {
    every at, number in new.on(side) {
      if number == line.number and not new.on(side.other()).has(number) {
        holds_line(line, pieces.on(side), at, :single)
      }
    }
  }
}

pub spec fn is_true_move(move: Move, pieces: Both<Piece>, lines: [Line]) -> Bool {
  piece = pieces.on(move.side)
  any original in originals(piece) {
    original.file_line == move.file_line and any line in lines {
      line.number == move.number and holds(line, piece.fragment, original, move.outcome)
    }
  }
}

pub spec fn originals(piece: Piece) -> [TextLine] {
  references.lines_of_column(piece.face, piece.column)
}

spec fn holds_line(line: Line, piece: Piece, at: Int, outcome: Outcome) -> Bool {
  originals(piece).get(at) is some(original) and holds(line, piece.fragment, original, outcome)
}

// The line names the original as a source. It has the original's text unchanged, or else quotes it,
// and is either merged from it or flagged.
pub spec fn holds(line: Line, name: Str, original: TextLine, outcome: Outcome) -> Bool {
  opaque
  cites(line.below, name, original, outcome) and match outcome {
    :single => line.text == original.text
    :merged => any other: Text {
      readings.is_merged_text(line.text, original.text, other, false)
        or readings.is_merged_text(line.text, other, original.text, false)
    }
    :conflict | :ambiguous | :uncompared => has_flag(line.below, outcome)
  }
}

// --plain loses no reading. A line that couldn't be merged still quotes each, and is still flagged.
pub proof fn plain_line_keeps_reading(
  plain: Line,
  full: Line,
  name: Str,
  original: TextLine,
  outcome: Outcome,
) {
  require plain.is_plain_form_of(full), holds(full, name, original, outcome)
  require outcome is :conflict | :ambiguous | :uncompared

  claim if annotations.source(name, original.reference, original.text, outcome) returns _ {
    holds(plain, name, original, outcome)
  }
}

pub spec fn cites(below: [Note], name: Str, original: TextLine, outcome: Outcome) -> Bool {
  below.has(annotations.source(name, original.reference, original.text, outcome))
}

pub spec fn has_flag(below: [Note], outcome: Outcome) -> Bool {
  match outcome {
    :single | :merged => true
    :conflict => any note in below {
      note.text.starts_with("# CONFLICT:") and not note.is_provenance
    }
    :ambiguous | :uncompared => any note in below {
      note.text.starts_with("# CHECK:") and not note.is_provenance
    }
  }
}
