// Finds the parts whose place a join doesn't fix, among the lines of a column or the columns of
// a face. They may overlap the other fragment's, or be in the wrong order.
import ./numbers { Number }
import ./positions { top }
import ./sides { Both, Side }

// One fragment's new numbers. `in_order` leaves out the parts that lie inside a block, whose
// primes are `inside`. `fixed` has just the blocks that have a pair. Both lists rise.
data Numbering { inside: Set<Size>, in_order: List<Number>, fixed: List<Number> }

const above_the_primed = Number { primes: 1, value: 0 }

// Returns the index at which each such part of this side starts. `new` is what
// `alignment.renumber` made of `placed` and `pairs`.
pub fn starts(
  side: Side,
  placed: Both<List<Number>>,
  pairs: [Both<Number>],
  new: Both<List<Number>>,
) -> Set<Int> {
  before = placed.on(side)
  paired = paired_blocks(placed.first, pairs, new.first)
  own = Numbering(new.on(side), paired)
  other = Numbering(new.on(side.other()), paired)

  var found = Set<Int>()
  for at, number in new.on(side) {
    if at > 0 and before[at - 1].primes == before[at].primes { continue }
    is_doubtful = if paired.has(number.primes) {
      may_overlap_block_above(number, own, other)
    } else {
      own.inside.has(number.primes) or is_reached(number, own, other)
    }

    if is_doubtful { found.add(at) }
  }

  found
}

// Returns the new primes of the blocks that have a pair. With none, the true numbers serve.
fn paired_blocks(first: [Number], pairs: [Both<Number>], new: [Number]) -> Set<Size> {
  var paired = Set<Size>()
  if pairs.is_empty() { paired.add(0) }
  named = Set.of(pairs.map(pair => pair.first.primes))
  for at, position in first {
    if named.has(position.primes) { paired.add(new[at].primes) }
  }

  paired
}

// A part inside a block is written after it, so it has more primes than a later one.
fn Numbering.new(new: [Number], paired: Set<Size>) -> Numbering {
  var inside = Set<Size>(), fewest = Size.largest()
  for number in reverse new {
    if number.primes > fewest { inside.add(number.primes) }
    fewest = min(fewest, number.primes)
  }

  in_order = new.filter(number => not inside.has(number.primes))
  Numbering { inside, in_order, fixed: new.filter(number => paired.has(number.primes)) }
}

// Returns true if this fragment alone starts the block, and the other alone ends the one above.
fn may_overlap_block_above(number: Number, own: Numbering, other: Numbering) -> Bool {
  theirs = last_up_to(other.fixed, number) else return false
  ours = last_up_to(own.fixed, Number { ..number, value: number.value - 1 }) else top
  ours < theirs and theirs.primes < number.primes
}

// Returns true if the other fragment reaches into the gap that a part with no pair lies in.
// Two true numbers are never in doubt among each other.
fn is_reached(number: Number, own: Numbering, other: Numbering) -> Bool {
  upper = if number.primes == 0 { above_the_primed } else { last_up_to(own.fixed, number) else top }
  theirs = first_after(other.in_order, upper) else return false
  lower = first_after(own.fixed, number) else return true
  theirs < lower
}

fn last_up_to(rising: [Number], limit: Number) -> Number? {
  rising.get(rising.partition_point(number => number <= limit) - 1)
}

fn first_after(rising: [Number], limit: Number) -> Number? {
  rising.get(rising.partition_point(number => number <= limit))
}
