// Puts two fragments' positions into one numbering, given a position in each that is the same place
// on the tablet. It serves for the lines of a column, and for the columns of a face.
import ./numbers { Number }
import ./pair { Pair, Side }

// The ways in which a meeting can be impossible.
pub type Clash = true_numbers_differ | above_the_top | out_of_order

// Where no lines are known to meet, the fragments still count their true numbers from one place.
pub const at_the_top = Pair { first: Number { value: 0 }, second: Number { value: 0 } }

// Takes each fragment's positions from top to bottom, and returns their new numbers.
pub fn renumber(positions: Pair<List<Number>>, meeting: Pair<Number>) -> Pair<List<Number>> {
  claim if succeeds {
    keeps_distances(positions.first, result.first)
      and keeps_distances(positions.second, result.second)
  }

  claim if succeeds {
    primes_the_unknown(positions.first, result.first, meeting.first, meeting.second)
      and primes_the_unknown(positions.second, result.second, meeting.second, meeting.first)
  }

  // The stretches that meet are lined up where they meet. No other lines of the two fragments are
  // numbered as if their distance were known, unless both were given true numbers.
  claim if succeeds {
    every i, a in positions.first {
      every j, b in positions.second {
        if a.primes == meeting.first.primes and b.primes == meeting.second.primes {
          result.first[i].primes == result.second[j].primes
            and result.first[i].value - result.second[j].value
              == (a.value - meeting.first.value) - (b.value - meeting.second.value)
        } else if result.first[i].primes == result.second[j].primes {
          result.first[i].primes == 0
        } else {
          true
        }
      }
    }
  }

  // No two lines of one fragment get the same number, and none comes before line 1.
  claim if succeeds {
    every side: Side {
      (every number in result.on(side) { number.value >= 1 })
        and if numbers.are_distinct(positions.on(side)) { numbers.are_distinct(result.on(side)) }
    }
  }

  are_both_true = meeting.first.primes == 0 and meeting.second.primes == 0
  if are_both_true and meeting.first != meeting.second { fail Clash.true_numbers_differ }

  last_stretch = last_stretch_of(positions.first, meeting.first)
  first = positions.first.map(position => place(:first, position, meeting, last_stretch))
  second = positions.second.map(position => place(:second, position, meeting, last_stretch))
  check_order(first)
  check_order(second)
  Pair { first, second }
}

// Lines keep their distances within a stretch, and different stretches only come to share their
// primes by getting true numbers.
spec fn keeps_distances(before: [Number], after: [Number]) -> Bool {
  after.size == before.size and every i in 0..before.size {
    every j in 0..before.size {
      if before[i].primes == before[j].primes {
        after[i].primes == after[j].primes
          and after[i].value - after[j].value == before[i].value - before[j].value
      } else {
        after[i].primes != after[j].primes or after[i].primes == 0
      }
    }
  }
}

// A true number is kept. Any other line gets one only if its stretch meets a line that has one.
spec fn primes_the_unknown(before: [Number], after: [Number], own: Number, other: Number) -> Bool {
  after.size == before.size and every i in 0..before.size {
    if before[i].primes == 0 {
      after[i] == before[i]
    } else {
      (after[i].primes == 0) == (before[i].primes == own.primes and other.primes == 0)
    }
  }
}

fn last_stretch_of(positions: [Number], meeting: Number) -> Size {
  claim result >= meeting.primes and every position in positions { position.primes <= result }

  var last = meeting.primes
  for position in positions { last = max(last, position.primes) }
  last
}

// The new stretches come in this order: the true numbers, the first fragment's stretches above the
// meeting, the second's, the two that meet, the first's below the meeting, and the second's.
fn place(side: Side, position: Number, meeting: Pair<Number>, last_in_first: Size) -> Number {
  own = meeting.on(side)
  above_in_first = max(meeting.first.primes - 1, 0)
  above_in_both = above_in_first + max(meeting.second.primes - 1, 0)
  joint = if meeting.first.primes == 0 {
    meeting.first
  } else if meeting.second.primes == 0 {
    meeting.second
  } else {
    Number { primes: above_in_both + 1, value: max(meeting.first.value, meeting.second.value) }
  }

  if position.primes == 0 { return position }
  if position.primes == own.primes {
    return Number { ..joint, value: joint.value + (position.value - own.value) }
  }

  primes = if position.primes < own.primes {
    position.primes + if side is :second { above_in_first } else { 0 }
  } else {
    below_in_first = if side is :second { last_in_first - meeting.first.primes } else { 0 }
    max(above_in_both, joint.primes) + below_in_first + (position.primes - own.primes)
  }

  Number { ..position, primes }
}

// A stretch that gets true numbers has to fit below the fragment's lines that already had them.
fn check_order(column: [Number]) {
  claim if succeeds {
    every i, number in column {
      number.value >= 1 and every j in 0..i {
        if number.primes == 0 and column[j].primes == 0 { column[j].value < number.value }
      }
    }
  }

  if column.any(number => number.value < 1) { fail Clash.above_the_top }
  true_numbers = column.filter(number => number.primes == 0)
  for at in 1..true_numbers.size {
    if true_numbers[at].value <= true_numbers[at - 1].value { fail Clash.out_of_order }
  }
}

// Returns the index at which each of this side's stretches starts, if the meeting doesn't fix its
// place and the other fragment has lines there too. The two may overlap, or be in the wrong order.
pub fn doubtful_starts(
  side: Side,
  positions: Pair<List<Number>>,
  meeting: Pair<Number>,
) -> Set<Int> {
  own = positions.on(side)
  others = positions.on(side.other())
  own_meeting = meeting.on(side)
  other_meeting = meeting.on(side.other())

  // The other fragment's positions, by whether they lie beyond this one's stretch that meets them.
  offsets = own
    .filter(position => position.primes == own_meeting.primes)
    .map(position => position.value - own_meeting.value)
  highest = Number { ..other_meeting, value: other_meeting.value + (offsets.first() else 0) }
  lowest = Number { ..other_meeting, value: other_meeting.value + (offsets.last() else 0) }
  has_any_above = others.any(position => position < highest)
  has_primed_above = others.any(position => position < highest and position.primes > 0)
  has_any_below = others.any(position => position > lowest)

  var starts = Set<Int>()
  for at, position in own {
    if at > 0 and own[at - 1].primes == position.primes { continue }
    is_doubtful = if position.primes == 0 {
      own_meeting.primes > 0 and other_meeting.primes > 0 and has_primed_above
    } else if position.primes < own_meeting.primes {
      // If the meeting gets true numbers, this stretch is written after them, out of its order.
      has_any_above or other_meeting.primes == 0
    } else {
      position.primes > own_meeting.primes and has_any_below
    }

    if is_doubtful { starts.add(at) }
  }

  starts
}
