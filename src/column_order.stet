// Gives the two fragments' columns of one face their new numbers, and so their order.
import ./alignment
import ./doubts
import ./faces { Pair, Piece }
import ./fragment { Face }
import ./numbers { Number }
import ./outer_gaps
import ./sides { Both, Side }

pub data ColumnClash { clash: alignment.Clash }

// One fragment's column, and its number on the joined face.
pub data Placed { number: Number?, side: Side, at: Size, doubt: Doubt? = none }

// Which columns its place is in doubt among: the other fragment's, or its own fragment's.
pub type Doubt = among_others | among_own

// Returns both fragments' columns in their new order.
pub fn of(pieces: Both<Piece>, pairs: [Pair]) -> List<Placed> {
  proved require pieces.first.face.is_tidy() and pieces.second.face.is_tidy()
  claim if succeeds { are_grouped(result) }

  var first = as_numbered(pieces, :first), second = as_numbered(pieces, :second)
  both = first + second
  if first.is_empty() or second.is_empty() or both.all(column => column.number is none) {
    return both
  }

  prime_after_gaps(edit first, pieces.first.face)
  prime_after_gaps(edit second, pieces.second.face)
  sorted = Both {
    first: first.sorted_by(column => position(column)),
    second: second.sorted_by(column => position(column)),
  }

  positions = Both {
    first: sorted.first.map(column => position(column)),
    second: sorted.second.map(column => position(column)),
  }

  placed_pairs = pairs.map(pair => Both {
    first: position(first[pair.columns.first]),
    second: position(second[pair.columns.second]),
  })

  renumbered = alignment.renumber(positions, placed_pairs) catch clash {
    fail ColumnClash { clash }
  }

  var placed = List<Placed>()
  for side in Side.all {
    doubtful = doubts.starts(side, positions, placed_pairs, renumbered)
    for at, column in sorted.on(side) {
      doubt: Doubt? = if is_overtaken(column, sorted.on(side)) {
        :among_own
      } else if doubtful.has(at) {
        :among_others
      } else {
        none
      }

      placed.push(Placed { ..column, number: renumbered.on(side)[at], doubt })
    }
  }

  prove every column in placed { column.number is not none }
  placed.sort_by(column => position(column))
  placed
}

pub spec fn are_grouped(placed: [Placed]) -> Bool {
  every k in 0..placed.size {
    every j in 0..k {
      every i in 0..j {
        if placed[i].number == placed[k].number { placed[j].number == placed[k].number }
      }
    }
  }
}

// Columns with fewer primes are put first, even if their fragment has them later.
fn is_overtaken(column: Placed, own: [Placed]) -> Bool {
  own.any(other => other.at > column.at and position(other).primes < position(column).primes)
}

fn as_numbered(pieces: Both<Piece>, side: Side) -> List<Placed> {
  own = pieces.on(side).face.columns
  List.filled_by(own.size, at => Placed { number: own[at].number, side, at })
}

// Each new part adds a prime from there on. That goes by the order of the primes before the
// file's, or a true number that's written after primed ones would come to be counted from them.
fn prime_after_gaps(edit own: List<Placed>, face: Face) {
  starts = own.filter(column => goes_on_after_gap(face, column.at))
  for edit column in own {
    written = position(column)
    added = starts.count(start => (position(start).primes, start.at) <= (written.primes, column.at))
    column.number = Number { ..written, primes: written.primes + added }
  }
}

// Returns true if the column follows a gap of columns, and its number leaves no room for them.
fn goes_on_after_gap(face: Face, at: Size) -> Bool {
  before = face.columns.get(at - 1) else return false
  number = before.number else return false
  face.columns[at].number == Number { ..number, value: number.value + 1 }
    and outer_gaps.are_columns_lost_after(before, face)
}

// Text with no @column heading could be from any of the other fragment's columns.
fn position(column: Placed) -> Number { column.number else Number { primes: 1, value: 1 } }
