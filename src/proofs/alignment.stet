// What the proofs know about the origins of the parts.
part of alignment

spec fn id_of(part: Part) -> Int {
  if part.side is :first or part.primes == 0 { 2 * part.primes } else { 2 * part.primes - 1 }
}

spec fn first_id(pair: Both<Number>) -> Int {
  id_of(Part { side: :first, primes: pair.first.primes })
}

spec fn second_id(pair: Both<Number>) -> Int {
  id_of(Part { side: :second, primes: pair.second.primes })
}

spec fn starts_at_top(origins: [Place]) -> Bool { origins.first() == Place { block: 0, value: 0 } }

spec fn holds(origins: [Place], pair: Both<Number>) -> Bool {
  origins.get(first_id(pair)) is some(first)
    and origins.get(second_id(pair)) is some(second)
    and first.block == second.block
    and first.value + pair.first.value == second.value + pair.second.value
}

spec fn share_block(origins: [Place], a: Int, b: Int) -> Bool {
  origins.get(a) is some(one) and origins.get(b) is some(other) and one.block == other.block
}

// Two parts are in one block just if the pairs tie them.
spec fn has_blocks_of(origins: [Place], pairs: [Both<Number>]) -> Bool {
  every a: Part {
    every b: Part {
      if id_of(a) < origins.size and id_of(b) < origins.size {
        share_block(origins, id_of(a), id_of(b)) == are_tied(pairs, a, b)
      }
    }
  }
}

// The blocks of parts `a` and `b` have become one, and each block has moved only as a whole.
spec fn joins_blocks(before: [Place], after: [Place], a: Int, b: Int) -> Bool {
  after.size == before.size and every i in 0..before.size {
    every j in 0..before.size {
      if share_block(before, i, j) {
        share_block(after, i, j)
          and after[i].value - after[j].value == before[i].value - before[j].value
      } else {
        share_block(after, i, j)
          == ((share_block(before, i, a) and share_block(before, j, b))
            or (share_block(before, i, b) and share_block(before, j, a)))
      }
    }
  }
}
