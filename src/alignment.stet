// Puts two fragments' positions into one numbering, given pairs: a position in each that is the
// same place on the tablet. It serves for the lines of a column, and for the columns of a face.
//
// Parts that the pairs tie together form a block, which has one numbering. A part that
// nothing ties is a block of its own.
part rules/alignment, proofs/alignment

import ./numbers { Number }
import ./sides { Both, Side }

// The ways in which pairs can be impossible.
pub type Clash = true_numbers_differ | distances_differ | crossed | above_the_top | out_of_order

// Whatever else meets, the fragments count their true numbers from one place.
const at_the_top = Both { first: Number { value: 0 }, second: Number { value: 0 } }

// A block is known by the id of one of its parts, and that of the true numbers by 0.
data Place { block: Size, value: Int }

// Takes each fragment's positions from top to bottom, and returns their new numbers.
pub fn renumber(positions: Both<List<Number>>, pairs: [Both<Number>]) -> Both<List<Number>> {
  // A true number is kept, and positions keep their distances within a part.
  claim if succeeds {
    every side: Side { keeps_distances(positions.on(side), result.on(side)) }
  }

  // The parts that meet are lined up where they meet.
  claim if succeeds {
    every pair in pairs { are_lined_up(positions, result, pair) }
  }

  // No other positions are numbered as if their distance were known, from each other or the top.
  claim if succeeds { primes_the_unknown(positions, result, pairs) }

  // No two positions of one fragment get the same number, and none comes before 1.
  claim if succeeds {
    every side: Side {
      (every number in result.on(side) { number.value >= 1 })
        and numbers.are_distinct(result.on(side))
    }
  }

  last = Both { first: last_part(positions.first), second: last_part(positions.second) }
  origins = tie_parts(max(last.first, last.second), pairs)
  order = order_blocks(origins, last, pairs)
  first = positions.first.map(position => number_of(place(origins, :first, position), order))
  second = positions.second.map(position => number_of(place(origins, :second, position), order))
  check_order(first)
  check_order(second)
  Both { first, second }
}

fn last_part(positions: [Number]) -> Size {
  claim every position in positions { position.primes <= result }

  var last: Size = 0
  for position in positions { last = max(last, position.primes) }
  last
}

// The two fragments' true numbers are one part, and their primed ones take turns.
fn part_id(side: Side, primes: Size) -> Size {
  if side is :first or primes == 0 { 2 * primes } else { 2 * primes - 1 }
}

fn place(origins: [Place], side: Side, position: Number) -> Place {
  origin = origins[part_id(side, position.primes)]
  Place { ..origin, value: origin.value + position.value }
}

fn number_of(placed: Place, order: [Size]) -> Number {
  primes = order.find(placed.block) else panic("every block is in the order")
  Number { primes, value: placed.value }
}

// Returns the origin of each part, by its id. That's the place just above its number 1.
fn tie_parts(most_primes: Size, pairs: [Both<Number>]) -> List<Place> {
  claim if succeeds { starts_at_top(result) and has_blocks_of(result, pairs) }
  claim if succeeds {
    every pair in pairs { holds(result, pair) }
  }

  var origins = List.filled_by(2 * most_primes + 1, id => Place { block: id, value: 0 })
  for at, pair in pairs {
    invariant starts_at_top(origins) and has_blocks_of(origins, pairs[..at])

    tie(edit origins, pair)
  }

  origins
}

// True numbers never move. Of two primed blocks, the one that has the pair at the lower number
// moves down, so the numbers come out the same in whatever order the pairs are taken.
fn tie(edit origins: List<Place>, pair: Both<Number>) {
  claim if succeeds and starts_at_top(old origins) { starts_at_top(origins) }
  claim if succeeds {
    holds(origins, pair) and joins_blocks(old origins, origins, first_id(pair), second_id(pair))
  }

  first = place(origins, :first, pair.first)
  second = place(origins, :second, pair.second)
  if first == second { return }
  if pair.first.primes == 0 and pair.second.primes == 0 { fail Clash.true_numbers_differ }
  if first.block == second.block { fail Clash.distances_differ }

  does_first_stay = first.block == 0 or (second.block != 0 and first.value >= second.value)
  (kept, moved) = if does_first_stay { (first, second) } else { (second, first) }
  for edit origin in origins {
    if origin.block == moved.block {
      origin = Place { ..kept, value: origin.value + kept.value - moved.value }
    }
  }
}

// Returns the blocks in the order of their new primes. A part that nothing ties comes before the
// next block that its fragment is in, or just after a block that it lies inside.
fn order_blocks(origins: [Place], last: Both<Size>, pairs: [Both<Number>]) -> List<Size> {
  claim if succeeds { result.first() == 0 }

  ties = ([at_the_top] + pairs)
    .map(pair => Both { first: pair.first.primes, second: pair.second.primes })
    .sorted_by(primes => (primes.first, primes.second))
  if not ties.map(primes => primes.second).is_sorted() { fail Clash.crossed }

  var order = Set<Size>.of([0]), done = ties[0]
  for block in ties.chunks_by(primes => block_of(origins, :first, primes.first)) {
    (upper, lower) = (block[0], block[block.size - 1])
    order.extend(blocks_between(origins, done, upper))
    order.add(block_of(origins, :first, upper.first))
    order.extend(blocks_between(origins, upper, lower))
    done = lower
  }

  end: Both<Size> = Both { first: last.first + 1, second: last.second + 1 }
  order.extend(blocks_between(origins, done, end))
  order.keys()
}

fn block_of(origins: [Place], side: Side, primes: Size) -> Size {
  origins[part_id(side, primes)].block
}

// Returns the blocks of the first fragment's parts between those primes, and then the second's.
fn blocks_between(origins: [Place], upper: Both<Size>, lower: Both<Size>) -> List<Size> {
  var blocks = List<Size>()
  for side in Side.all {
    for primes in upper.on(side) + 1..lower.on(side) {
      blocks.push(block_of(origins, side, primes))
    }
  }

  blocks
}

// Within a block, each of a fragment's parts has to fit below the one before it.
fn check_order(column: [Number]) {
  claim if succeeds {
    every i, number in column {
      number.value >= 1 and every j in 0..i {
        if column[j].primes == number.primes { column[j].value < number.value }
      }
    }
  }

  if column.any(number => number.value < 1) { fail Clash.above_the_top }
  var reached = Map<Size, Int>()
  for at, number in column {
    invariant every i in 0..at {
      reached.get(column[i].primes) is some(value) and column[i].value <= value
    }

    if reached.get(number.primes) is some(value) and number.value <= value {
      fail Clash.out_of_order
    }

    reached[number.primes] = number.value
  }
}
