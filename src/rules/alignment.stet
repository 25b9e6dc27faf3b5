// What the claims on `renumber` mean.
part of alignment

// One fragment's positions that have those primes.
pub data Part { side: Side, primes: Size }

// Returns true if the two can be counted from each other: without the last pair, or else each
// from one end of it. With no pair, they have to be one part, or both have true numbers.
pub spec fn are_tied(pairs: [Both<Number>], a: Part, b: Part) -> Bool {
  last = pairs.last() else return a.primes == b.primes and (a.side == b.side or a.primes == 0)
  rest = pairs[..pairs.size - 1]
  first = Part { side: :first, primes: last.first.primes }
  second = Part { side: :second, primes: last.second.primes }
  are_tied(rest, a, b)
    or (are_tied(rest, a, first) and are_tied(rest, b, second))
    or (are_tied(rest, a, second) and are_tied(rest, b, first))
}

spec fn keeps_distances(before: [Number], after: [Number]) -> Bool {
  after.size == before.size and every i in 0..before.size {
    (if before[i].primes == 0 { after[i] == before[i] }) and every j in 0..before.size {
      if before[i].primes == before[j].primes {
        after[i].primes == after[j].primes
          and after[i].value - after[j].value == before[i].value - before[j].value
      }
    }
  }
}

spec fn are_lined_up(
  before: Both<List<Number>>,
  after: Both<List<Number>>,
  pair: Both<Number>,
) -> Bool {
  every i, a in before.first {
    every j, b in before.second {
      if a.primes == pair.first.primes and b.primes == pair.second.primes {
        after.first.get(i) is some(first)
          and after.second.get(j) is some(second)
          and first.primes == second.primes
          and first.value - second.value
            == (a.value - pair.first.value) - (b.value - pair.second.value)
      }
    }
  }
}

// Two positions get the same primes just if they're tied, and one gets a true number just if it's
// tied to the top.
pub spec fn primes_the_unknown(
  before: Both<List<Number>>,
  after: Both<List<Number>>,
  pairs: [Both<Number>],
) -> Bool {
  every side: Side {
    every i, a in before.on(side) {
      spec own = Part { side, primes: a.primes }
      after.on(side).get(i) is some(new)
        and (new.primes == 0) == are_tied(pairs, own, Part { side, primes: 0 })
        and every other: Side {
          every j, b in before.on(other) {
            (after.on(other).get(j)?.primes == new.primes)
              == are_tied(pairs, own, Part { side: other, primes: b.primes })
          }
        }
    }
  }
}
