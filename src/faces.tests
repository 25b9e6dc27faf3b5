import ./column_order { ColumnClash }
import ./made_up
import ./numbers { Number }
import ./shorthand

fn piece_of(name: Str, face: Str) -> Piece {
  fragment = shorthand.read("@obverse; {face}", name)
  Piece { fragment: name, face: fragment.faces[0] }
}

// The first lines of these two columns meet.
fn meet(first: Size, second: Size) -> Pair {
  lines = columns.Pair { lines: Both { first: 0, second: 0 }, placement: :same_line }
  Pair { columns: Both { first, second }, lines }
}

fn joined(first: Str, second: Str, pairs: [Pair]) -> Text {
  face = join(Both { first: piece_of("A", first), second: piece_of("B", second) }, pairs).face
  written =
    face.notes.map(note => "{note.text}\n") + face.columns.map(column => column.transcription())
  shorthand.without_sources(written.join(""))
}

test "the columns that meet place their neighbors" {
  expect joined(
    "@column 1; 1. a; @column 2; 1. b [c]",
    "@column 1'; 1'. [b] c; @column 2'; 1'. d",
    [meet(1, 0)],
  ) == "@column 1; 1. a; @column 2; 1. b c; @column 3; 1'. d"
  expect joined("@column 1'; 1. b", "@column 1'; 1. a; @column 2'; 1. [b]", [meet(0, 1)])
    == "@column 1'; 1. a; @column 2'; 1. b"
}

test "text with no heading takes the number of the column that it meets" {
  expect joined("1'. [a]", "@column 3; 1. a", [meet(0, 0)]) == "@column 3; 1. a"
  expect joined("1'. [a]", "1. a", [meet(0, 0)]) == "1. a"
}

test "on another face, only columns with true numbers are the same" {
  expect joined("@column 1; 1. a", "@column 1; 1. [a]", []) == "@column 1; 1. a"
  expect joined("@column 1'; 1. a", "@column 1'; 1. b", [])
    == "@column 1'; # CHECK: the join doesn't fix where this column of A lies among those of B; "
      + "1. a; @column 1''; "
      + "# CHECK: the join doesn't fix where this column of B lies among those of A; 1. b"
}

test "a face isn't called broken if the other fragment has text on it" {
  expect joined("$ broken", "1'. a", []) == "# A alone: broken; 1'. a"
  expect joined("$ broken", "$ broken", []) == "$ broken"
}

expect joined("@column 1; 1. a", "@column 2; 1. a", [meet(0, 0)]) fails ColumnClash {
  clash: :true_numbers_differ,
}

test "no line is counted across a gap above @column 1" {
  expect joined("$ beginning broken; @column 1; 1. a", "1'. [a]; 2'. b", [meet(0, 0)])
    == "# A alone: beginning broken; @column 1; $ (gap of unknown length); 1'. a; "
      + "# CHECK: A calls this line 1, but it follows a gap of unknown length; 2'. b"
}

test "a count above @column 1 binds a primed line, even beside a gap of unknown length" {
  top = each("$ 3 lines broken", "$ top broken; $ 3 lines broken")
  expect joined("{top}; @column 1; 1'. a", "3. [a]", [meet(0, 0)]).ends_with("leaves room for")
  expect joined("{top}; @column 1; 1'. a", "4. [a]", [meet(0, 0)]).ends_with("4. a")
}

test "a count above @column 1 is repeated in a column that keeps its numbers, or else stays" {
  face = "$ 3 lines broken; @column 1; 1. a"
  expect joined(face, "@column 2; 1. b", [])
    == "# A alone: 3 lines broken; @column 1; $ 3 lines missing; 1. a; @column 2; 1. b"
  expect joined(face, "", []) == face
}

test "a gap above any other first column may be lost columns, and primes no line" {
  column = each("@column 2", "@column 1'")
  expect joined("$ 1 column broken; {column}; 1. a", "1'. [a]", [meet(0, 0)])
    == "$ 1 column broken; {column}; 1. a"
}

test "a gap that names columns stands for lines if it's above @column 1 or a column's text" {
  expect joined("$ 2 columns broken; @column 1; 1'. a", "1'. [a]", [meet(0, 0)])
    == "# A alone: 2 columns broken; @column 1; $ (gap of unknown length); 1'. a"
  expect joined("$ 2 columns broken; 1'. b", "1. a; 2. [b]", [])
    .starts_with("1. a; 2. [b]; $ (gap of unknown length); # A alone: 2 columns broken; 1'. b")
}

test "a comment stays with the lost columns above it, and a remark with its column" {
  expect joined("1. a; $ 2 columns broken; # or three; $ ruling", "1. [a]; 2. b", [])
    == "1. a; $ ruling; 2. b; $ 2 columns broken; # or three"
}

test "a primed column that's moved after one with a true number is flagged" {
  expect joined("@column 1'; 1. a; @column 4; 1. b", "1'. [b]", [meet(1, 0)])
    == "@column 4; 1. b; @column 1'; "
      + "# CHECK: A has this column before one with fewer primes, so it may be out of order; 1. a"
}

test "several pairs tie a face's columns together" {
  expect joined(
    "@column 2'; 1. a; @column 1''; 1. b; @column 2''; 1. c",
    "@column 1'; 1. [a]; @column 3'; 1. [b]",
    [meet(0, 0), meet(1, 1)],
  ) == "@column 2'; 1. a; @column 4'; 1. b; @column 5'; 1. c"
}

test "a block of columns that may overlap the one above is flagged" {
  expect joined(
    "@column 1; 1. a; @column 1'; 1. c; @column 2'; 1. d",
    "@column 1; 1. [a]; @column 2; 1. b; @column 1'; 1. [d]",
    [meet(0, 0), meet(2, 2)],
  )
    == "@column 1; 1. a; @column 2; 1. b; @column 1'; "
      + "# CHECK: the join doesn't fix where this column of A lies among those of B; 1. c; "
      + "@column 2'; 1. d"
}

test "text with no heading can't meet two columns" {
  expect joined("1'. a", "@column 1; 1. a; @column 2; 1. a", [
    meet(0, 0),
    meet(0, 1),
  ]) fails ColumnClash { clash: :distances_differ }
}

test "a true number stays true if it's written after a gap between primed columns" {
  expect joined(
    "@column 1'; 1. a; $ 1 column lost; @column 2'; 1. b; @column 6; 1. c",
    "@column 6; 1. [c]",
    [meet(2, 0)],
  ).starts_with("@column 6; 1. c; @column 1'; # CHECK")
}

test "pairs can make neighbors of the columns around a gap, which fills it" {
  expect joined(
    "@column 1; 1. a; $ 1 column lost; @column 2; 1. b",
    "@column 1; 1. [a]; @column 2; 1. [b]",
    [meet(1, 1)],
  ) == "@column 1; 1. a; # A alone: 1 column lost; @column 2; 1. b"
}

test "a face that only one fragment has columns on keeps its numbers across a gap" {
  face = "@column 1; 1. a; $ 2 columns lost; @column 2; 1. b"
  expect joined(face, "", []) == face
}

type Primes = Int where 0 <= it <= 2
type ColumnValue = Int where 1 <= it <= 4
type Picks = List<Both<u8>> where it.size <= 3

fn with_columns(headings: [Number]) -> Text {
  headings.map(number => "@column {number.label()}; 1. a").join("; ")
}

test "a fragment's columns change their order only as their numbers say, or with a flag" (
  drawn: Both<List<(Primes, ColumnValue)>>,
  picks: Picks,
) {
  [first, second] = Side.all.map(
    side => Set.of(drawn.on(side).map(((primes, value)) => Number { primes, value })).keys()
  ) else panic("there are two sides")
  if first.is_empty() or second.is_empty() { return }

  pieces = Both {
    first: piece_of("A", with_columns(first)),
    second: piece_of("B", with_columns(second)),
  }

  pairs = picks.map(pick => meet(Int(pick.first) % first.size, Int(pick.second) % second.size))
  whole = join(pieces, pairs) catch ColumnClash(_) {
    expect not pairs.is_empty()
    return
  }

  for (side, headings) in [(Side.first, first), (Side.second, second)] {
    homes = whole.moves
      .filter(move => move.side == side)
      .sorted_by(move => move.file_line)
      .map(
        move => whole.face.columns.find_where(column => column.number == move.to.column)
          else panic("it's there")
      )
    for later in 0..homes.size {
      for earlier in 0..later {
        if homes[earlier] > homes[later] and headings[earlier].primes != headings[later].primes {
          // One flag serves for all the columns that can be counted from each other.
          primes = whole.face.columns[homes[earlier]].number?.primes
          part = whole.face.columns.filter(column => column.number?.primes == primes)
          expect part.any(column => column.comments.any(note => flags.is_flag(note)))
        }
      }
    }
  }
}

// How a cataloger numbers a column, if the piece lacks those just before it.
type Habit = goes_on | skips | adds_prime

// A piece's column. Those with the same `part` can be counted from each other.
data TrueColumn { place: Int, part: Int }

data TruePiece { text: Text = "", columns: List<TrueColumn> = [] }

// `habits` has none for each of the face's columns that the piece lacks.
fn true_piece(habits: [Habit?]) -> TruePiece {
  var own = TruePiece {}, number = Number { value: 0 }, part = 0
  for at, drawn in habits {
    habit = drawn else continue
    lost = at - (own.columns.last()?.place else 0)
    if lost > 0 { own.text.add("$ some columns broken; ") }
    if lost == 0 or habit is :skips {
      number.value += lost + 1
    } else if habit is :goes_on and not own.columns.is_empty() {
      number.value += 1
      part += 1
    } else {
      number = Number { primes: number.primes + 1, value: 1 }
      part += 1
    }

    own.text.add("@column {number.label()}; 1. sign{at}#; ")
    own.columns.push(TrueColumn { place: at + 1, part })
  }

  own
}

test "columns are counted from each other just if numbers or pairs tie them, and then truly" (
  face: [(Habit?, Habit?, Bool); 8],
) {
  drawn = Both {
    first: true_piece(face.map(column => column.0)),
    second: true_piece(face.map(column => column.1)),
  }

  if drawn.first.columns.is_empty() or drawn.second.columns.is_empty() { return }
  var pairs = List<Pair>(), ties = List<(Int, Int)>()
  for i, first in drawn.first.columns {
    j = drawn.second.columns.find_where(second => second.place == first.place) else continue
    (_, _, has_pair) = face[first.place - 1]
    if not has_pair { continue }
    pairs.push(meet(i, j))
    ties.push((first.part, drawn.second.columns[j].part))
  }

  pieces = Both { first: piece_of("A", drawn.first.text), second: piece_of("B", drawn.second.text) }
  moves = join(pieces, pairs).moves.sorted_by(move => (Int(move.side), move.file_line))
  all = drawn.first.columns + drawn.second.columns
  new = moves.map(move => move.to.column else panic("the columns have headings"))
  for i, one in all {
    tied = made_up.tied_parts(moves[i].side, one.part, ties)
    expect (new[i].primes == 0) == tied.has((:first, 0))
    if new[i].primes == 0 { expect new[i].value == one.place }
    for j, other in all {
      is_counted = new[i].primes == new[j].primes
      expect is_counted == tied.has((moves[j].side, other.part))
      if is_counted {
        expect new[j].value - new[i].value == other.place - one.place
      }
    }
  }
}

type Lost = Int where 1 <= it <= 3
type Counts = List<Lost> where 1 <= it.size <= 2

// What a column has above its one line, if it has a line.
type Top = nothing | ruling | own_count(Lost) | no_text
type Tops = List<Top> where 1 <= it.size <= 4

test "under a count above @column 1, each column's lines meet those with their true numbers" (
  counts: Counts,
  tops: Tops,
  side: Side,
  numbers_lost_lines: Bool,
) {
  var broken = counts.map(count => "$ {count} lines broken; ").join(""), whole = ""
  var expected = List<Text>()
  for at, top in tops {
    whole.add("@column {at + 1}; " + List.filled_by(8, line => "{line + 1}. [a]; ").join(""))
    broken.add("@column {at + 1}; ")
    var lost = counts.sum(count => Int(count))
    match top {
      :nothing => {}
      :ruling => broken.add("$ ruling; ")
      :own_count(count) => {
        broken.add("$ {count} lines broken; ")
        lost = count
      }
      :no_text => continue
    }

    broken.add("{if numbers_lost_lines { lost + 1 } else { 1 }}. a; ")
    expected.push("obverse {at + 1}:{lost + 1}")
  }

  (first, second) = if side is :first { (broken, whole) } else { (whole, broken) }
  moves = join(Both { first: piece_of("A", first), second: piece_of("B", second) }, []).moves
  expect moves.filter(move => move.side == side).map(move => move.to.label()) == expected
}
