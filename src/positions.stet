// Works out where each line of one fragment's column lies. Catalogers number lines around a gap in
// several ways, and a position is the number that a line has when lost lines are always counted,
// and each gap of unknown length starts a new part at 1, with one more prime.
import ./fragment { Line, Mistake }
import ./notes
import ./numbers { Number }

// The place just above a column's first line.
pub const top = Number { value: 0 }

pub fn of_lines(lines: [Line]) -> List<Number> {
  claim if succeeds { result.size == lines.size }

  // Nothing is counted across a gap of unknown length, neither from the top nor from another line.
  claim if succeeds {
    every gap_at in 0..lines.size {
      if starts_part(lines, gap_at) {
        every below in gap_at..lines.size {
          result[below].primes > 0
            and every earlier in 0..gap_at { result[earlier].primes < result[below].primes }
        }
      }
    }
  }

  // Where a line can be counted from the one above it, or from the top, it is.
  claim if succeeds { are_counted(lines, result) }
  claim if succeeds {
    numbers.are_rising(result) and every position in result { position.value >= 1 }
  }

  var positions = List<Number>(), position = top, written = top
  for at, line in lines {
    invariant every earlier in 0..at { positions[earlier].primes <= position.primes }
    invariant position == above(positions, at) and written == (lines.get(at - 1)?.number else top)

    position = match distance(written, line) {
      some(lines_down) => Number { ..position, value: position.value + lines_down }
      none => Number { primes: position.primes + 1, value: 1 }
    }

    positions.push(position)
    written = line.number
  }

  positions
}

// Returns the number before the one at that index.
pub spec fn above(column: [Number], at: Int) -> Number { column.get(at - 1) else top }

// A line is as far below the one before it as the gap between them says, or else as their written
// numbers do. That's unless it starts a part.
pub spec fn are_counted(lines: [Line], new: [Number]) -> Bool {
  new.size == lines.size and every at, line in lines {
    spec written = lines.get(at - 1)?.number else top
    spec lost = notes.known_loss(line.above)
    if not starts_part(lines, at) {
      new[at].primes == above(new, at).primes
        and new[at].value - above(new, at).value
          == if lost > 0 { lost + 1 } else { line.number.value - written.value }
    }
  }
}

// A change in the primes is a gap of unknown length too, even with no $ line.
pub spec fn starts_part(lines: [Line], at: Int) -> Bool {
  line = lines.get(at) else return false
  follows_unknown_gap(line) or line.number.primes != (lines.get(at - 1)?.number else top).primes
}

spec fn follows_unknown_gap(line: Line) -> Bool { line.above.any(note => note.kind is :gap(none)) }

// Returns how far the line is below the one before it, or none if that's unknown.
fn distance(previous: Number, line: Line) -> Int? {
  claim if succeeds and follows_unknown_gap(line) { result is none }

  lost = try notes.lost_lines(line.above)
  if line.number.primes != previous.primes { return none }

  step = line.number.value - previous.value
  if lost == 0 and step >= 1 { return step }
  if step == lost + 1 or step == 1 { return lost + 1 }

  expected = Number { ..previous, value: previous.value + lost + 1 }
  fail Mistake {
    file_line: line.file_line,
    message: "expected line {expected.label()} here, not {line.number.label()}",
  }
}

// Returns how many lines lie between two positions, or none if that's unknown.
pub fn lines_between(upper: Number, lower: Number) -> Int? {
  if upper.primes == lower.primes { lower.value - upper.value - 1 } else { none }
}
