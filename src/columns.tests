import ./alignment
import ./dollar_lines { Said }
import ./shorthand

fn piece_of(name: Str, column: Str) -> Piece {
  fragment = shorthand.read("@obverse; @column 1; {column}", name)
  Piece { fragment: name, face: "o", column: fragment.faces[0].columns[0] }
}

fn meet(first: Size, second: Size, placement: Placement = :same_line) -> Pair {
  Pair { lines: Both { first, second }, placement }
}

fn joined_text(first: Str, second: Str, pairs: [Pair]) -> Text {
  pieces = Both { first: piece_of("A", first), second: piece_of("B", second) }
  join(pieces, none, pairs).column.transcription()
}

fn joined(first: Str, second: Str, pairs: [Pair]) -> Text {
  shorthand.of(joined_text(first, second, pairs))
}

fn without_sources(first: Str, second: Str, pairs: [Pair]) -> Text {
  shorthand.without_sources(joined_text(first, second, pairs))
}

test "each line names its sources, followed by their own comments" {
  expect joined("1. a; 2. b [c]; #tr: one", "1'. [b] c; #tr: two; 2'. d", [meet(1, 0)])
    == "1. a; # from A o 1:1; 2. b c; # from A o 1:2: b [c]; #tr: one; "
      + "# from B o 1:1': [b] c; #tr: two; 3. d; # from B o 1:2'"
}

test "readings that conflict are both kept and flagged" {
  expect joined("1. a [b]", "1'. [a] c", [meet(0, 0)])
    == "1. a [b]; # CONFLICT: the two readings below disagree; "
      + "# from A o 1:1: a [b]; # from B o 1:1': [a] c"
}

test "a gap that the join fills becomes a comment" {
  expect without_sources("1. a; $ rest broken", "$ top broken; 1'. b; $ rest lost", [
    meet(0, 0, :below),
  ]) == "1. a; # A alone: rest broken; # B alone: top broken; 2. b; $ rest lost"
}

test "the second fragment's line may be just above the first's" {
  expect without_sources("$ top broken; 1'. b", "1. a; $ rest broken", [meet(0, 0, :above)])
    == "1. a; # B alone: rest broken; # A alone: top broken; 2. b"
  expect without_sources("1'. b", "1'. a", [meet(0, 0, :above)]) == "1'. a; 2'. b"
  expect without_sources("1. b", "1'. a", [meet(0, 0, :above)]) fails :above_the_top
}

test "what's left of a known gap is counted again" {
  expect without_sources("1. a; $ 4 lines broken; 6. f", "1'. b; 2'. c", [meet(0, 0, :below)])
    == "1. a; 2. b; 3. c; $ 2 lines missing; # A alone: 4 lines broken; 6. f"
}

test "numbers stay primed after a gap of unknown length" {
  expect without_sources("1. a", "1'. b; $ about 3 lines lost; 2'. c", [meet(0, 0, :below)])
    == "1. a; 2. b; $ about 3 lines lost; 1'. c"
  expect without_sources("1. a; $ broken; 9. b", "1'. c", [meet(1, 0, :below)])
    == "1. a; $ broken; 1'. b; "
      + "# CHECK: A calls this line 9, but it follows a gap of unknown length; 2'. c"
}

test "lines beyond a gap that the other fragment reaches into are flagged" {
  expect without_sources("1. a; $ broken; 1'. z", "1'. b", [meet(0, 0, :below)])
    == "1. a; 2. b; $ (gap of unknown length); # A alone: broken; 1'. z; "
      + "# CHECK: the join doesn't fix where this part of A lies among the lines of B"
}

test "lines from above a pair that gets true numbers are put after those" {
  expect without_sources("1'. a; $ broken; 1''. [c]", "$ 8 lines lost; 9. c", [meet(1, 0)])
    == "$ 8 lines lost; # A alone: broken; 9. c; $ (gap of unknown length); 1'. a; "
      + "# CHECK: the join doesn't fix where this part of A lies among the lines of B; "
      + "$ (gap of unknown length)"
}

test "a gap of unknown length inside a block gets a length" {
  pairs = [meet(0, 0), meet(1, 1)]
  expect without_sources("1'. a; $ broken; 1''. b", "1'. [a]; 4'. [b]", pairs)
    == "1'. a; # A alone: broken; 4'. b"
  expect without_sources("1'. a; $ broken; 1''. b", "1'. [a]; 2'. [b]", pairs)
    == "1'. a; # A alone: broken; 2'. b"
}

test "one pair that lies beside settles the whole column" {
  pairs = [meet(0, 1, :below), meet(1, 1, :beside)]
  expect without_sources("1. [...] a [...]; 2. c", "1'. [...] b [...]; 2'. [c]", pairs)
    == "1. [...] a [...] b [...]; 2. c"
}

test "a ruling or a gap that both fragments have is written once" {
  column = "$ beginning broken; 1'. a; $ single ruling; $ 2 lines broken; 4'. b; $ rest broken"
  expect without_sources(column, column, [meet(0, 0)]) == column
}

test "with no pair, lines with true numbers are still put together" {
  expect without_sources("1. a [b]; 2. c", "1. [a] b", []) == "1. a b; 2. c"
}

test "a column that only one fragment has text in keeps its numbers" {
  expect without_sources("$ broken", "7'. a; $ 2 lines lost; 3'. b; $ rest lost", [])
    == "# A alone: broken; 7'. a; $ 2 lines lost; 3'. b; $ rest lost"
  expect joined("$ broken", "$ broken", []) == "$ broken"
}

expect joined("1. a", "2'. b; 1'. c", [meet(0, 0)]) fails Misnumbered { side: :second, .. }

test "a ruling isn't moved to the other end of a gap that the join fills" {
  expect without_sources("1. a; $ 1 line broken; $ ruling", "1'. b; 2'. c", [meet(0, 0, :below)])
    == "1. a; # A alone: 1 line broken; # A alone: ruling; 2. b; 3. c"
}

test "a ruling that the break runs along is written once" {
  expect without_sources("1. a; $ ruling", "$ broken; $ ruling; 1'. b", [meet(0, 0, :below)])
    == "1. a; $ ruling; # B alone: broken; 2. b"
}

// Which of the fragments have text of a line, and which show a ruling under it.
data RuledLine { has_text: Both<Bool>, has_ruling: Both<Bool> }

fn transcribe(column: [RuledLine], side: Side) -> Text {
  var written = List<Text>(), lost = 0
  for at, line in column {
    (has_text, has_ruling) = (line.has_text.on(side), line.has_ruling.on(side))
    if not has_text { lost += 1 }
    if lost > 0 and (has_text or has_ruling) {
      written.push("$ {lost} lines broken")
      lost = 0
    }

    if has_text { written.push("{at + 1}. a#") }
    if has_ruling { written.push("$ ruling") }
  }

  written.join("; ")
}

// Returns the number of the line above each ruling, counting the lost ones.
fn ruled_lines(column: Str) -> List<Int> {
  var ruled = List<Int>(), number = 0
  for line in column.lines() {
    match notes.parse(line)?.kind {
      none => number = line.cut('.').0.to_int() else panic("the numbers are true")
      some(:gap(length)) => number += length else panic("the gaps are counted")
      some(:remark) => ruled.push(number)
      some(:comment) => {}
    }
  }

  ruled
}

test "each ruling is written once where it is on the tablet, or is a comment if it's in a gap" (
  column: List<RuledLine>,
) {
  if not Side.all.all(side => column.any(line => line.has_text.on(side))) { return }
  text = joined_text(transcribe(column, :first), transcribe(column, :second), [])
  ruled = ruled_lines(text)
  expect Set.of(ruled).size == ruled.size
  for number in ruled {
    expect Side.all.any(side => column[number - 1].has_ruling.on(side))
  }

  for side in Side.all {
    var unwritten = 0
    for at, line in column {
      if not line.has_ruling.on(side) or ruled.has(at + 1) { continue }
      expect not column[at..].first_items(2).any(neighbor => neighbor.has_text.on(side))
      unwritten += 1
    }

    expect text.count("# {if side is :first { "A" } else { "B" }} alone: ruling") >= unwritten
  }
}

test "counted lines stay at the end under primed numbers too, however many $ lines count them" {
  expect without_sources("1'. a; $ 2 lines lost; $ 1 line traces", "1'. b; 2'. c", [
    meet(0, 0, :below),
  ]) == "1'. a; # A alone: 2 lines lost; # A alone: 1 line traces; 2'. b; 3'. c; $ 1 line missing"
}

test "closing gaps that reach equally far are worded by the lower line's fragment, or the first" {
  expect without_sources("1. a; $ 3 lines lost", "1'. b; $ 2 lines worn", [meet(0, 0, :below)])
    == "1. a; # A alone: 3 lines lost; 2. b; $ 2 lines worn"
  expect without_sources("1. a; $ 2 lines lost", "1. [a]; $ 2 lines worn", [])
    == "1. a; $ 2 lines lost; # B alone: 2 lines worn"
}

test "a closing count isn't carried across a gap of unknown length" {
  expect without_sources("1. a; $ 5 lines lost", "1. [a]; $ broken; 1'. b", [])
    == "1. a; # A alone: 5 lines lost; $ broken; 1'. b"
}

test "a count binds at the end even if a gap of unknown length follows it" {
  first = "1. a; $ 2 lines lost; $ rest broken"
  comments = "1. a; # A alone: 2 lines lost; # A alone: rest broken"
  expect without_sources(first, "2. b", []) == "{comments}; 2. b; $ (gap of unknown length)"
  expect without_sources(first, "2. b; 3. c", []) == "{comments}; 2. b; 3. c"
}

type InColumn = Said where it is :counted(_) | :uncounted | :ruling | :rest_blank
type FewSaid = List<InColumn> where it.size <= 2

data DrawnLine { gains_prime: Bool, under: FewSaid }

type DrawnLines = List<DrawnLine> where 1 <= it.size <= 3

data DrawnPiece { top: FewSaid, lines: DrawnLines }

data DrawnPair { picks: Both<u8>, placement: Placement }

type DrawnPairs = List<DrawnPair> where it.size <= 3

// Two fragments, which meet at any of their lines, or else at none.
data DrawnJoin { pieces: Both<DrawnPiece>, pairs: DrawnPairs }

fn lines_counted(said: [Said]) -> Int {
  said.sum(one => if one is :counted(count) { count } else { 0 })
}

fn DrawnPiece.text(self) -> Text {
  var written = @top.map(said => said.text()), primes: Size = 0
  for at, line in @lines {
    if line.gains_prime { primes += 1 }
    number = Number { primes, value: at + 1 }
    written.push("{number.label()}. a#")
    written.append(line.under.map(said => said.text()))
  }

  written.join("; ")
}

fn DrawnPiece.last_said(self) -> [Said] { @lines[@lines.size - 1].under }

// Returns none if the join is refused.
fn DrawnJoin.joined(self) -> Joined? {
  (first, second) = (@pieces.first, @pieces.second)
  pairs = @pairs.map(
    drawn => meet(
      Int(drawn.picks.first) % first.lines.size,
      Int(drawn.picks.second) % second.lines.size,
      drawn.placement,
    )
  )
  pieces = Both { first: piece_of("A", first.text()), second: piece_of("B", second.text()) }
  join(pieces, none, pairs) catch alignment.Clash(_) { return none }
}

// Returns the new numbers of one fragment's lines, in that fragment's order.
fn Joined.numbers_of(self, side: Side) -> List<Number> {
  @moves
    .filter(move => move.side == side)
    .sorted_by(move => move.file_line)
    .map(move => move.number)
}

test "a column ends just where the lowest count of lost lines does, or else is left open" (
  joins: List<DrawnJoin>,
) {
  for drawn in joins {
    whole = drawn.joined() else continue
    last = whole.column.lines[whole.column.lines.size - 1].number
    var lowest = last.value, is_last_of_a_fragment = false
    for side in Side.all {
      own = whole.numbers_of(side).last() else panic("each fragment has a line")
      if own == last { is_last_of_a_fragment = true }
      if own.primes == last.primes {
        lowest = max(lowest, own.value + lines_counted(drawn.pieces.on(side).last_said()))
      }
    }

    if notes.lost_lines(whole.column.end) is some(lost) {
      expect last.value + lost == lowest
    } else {
      expect not is_last_of_a_fragment
        or Side.all.any(side => drawn.pieces.on(side).last_said().has(:uncounted))
    }
  }
}

fn no_room(name: Str) -> Text {
  "# CHECK: {name} counts more lost lines above this line than the join leaves room for"
}

fn Joined.line_at(self, number: Number) -> read Line {
  @column.lines.first_where(line => line.number == number) else panic("each move names a line")
}

test "a line is flagged just if its block leaves less room above it than its fragment counts" (
  joins: List<DrawnJoin>,
) {
  for drawn in joins {
    whole = drawn.joined() else continue
    var expected = 0
    for (side, name) in [(Side.first, "A"), (Side.second, "B")] {
      piece = drawn.pieces.on(side)
      var upper = Number { value: 0 }, counted = lines_counted(piece.top)
      for at, number in whole.numbers_of(side) {
        if upper.primes == number.primes and upper.value + counted >= number.value {
          expect has_note(whole.line_at(number).below, no_room(name))
          expected += 1
        }

        upper = number
        counted = lines_counted(piece.lines[at].under)
      }
    }

    expect whole.column.transcription().count("room for") == expected
  }
}

test "the flags for lack of room come after a line's others, and before its sources" {
  expect joined("$ 2 lines lost; 1'. a", "$ 1 line lost; 2. b", [meet(0, 0)])
    == "$ 1 line lost; # A alone: 2 lines lost; 2. a; "
      + "# CONFLICT: the two readings below disagree; {no_room("A")}; "
      + "# from A o 1:1': a; # from B o 1:2: b"
  expect joined("1. a; $ 2 lines lost; $ broken; 5. b", "2. c", [meet(1, 0)])
    .contains("unknown length; {no_room("A")}; # from A o 1:5: b")
}

test "a column that isn't renumbered isn't flagged for lack of room" {
  column = "1. a; $ 5 lines broken; 2. b"
  expect without_sources(column, "", []) == column
}

fn not_blank(name: Str) -> Text {
  "# CHECK: {name} says the rest is blank, but this line follows"
}

fn has_note(written: [Note], text: Str) -> Bool { written.any(note => note.text == text) }

fn DrawnLine.is_called_last(self) -> Bool {
  @under.first_where(said => said is not :ruling) == Said.rest_blank
}

test "a fragment's blank rest stays as it is, unless the other's text follows and is flagged" (
  joins: List<DrawnJoin>,
) {
  for drawn in joins {
    whole = drawn.joined() else continue
    lines = whole.column.lines
    for at, line in lines {
      next = lines.get(at + 1)
      var is_still_said = false
      for (side, name) in [(Side.first, "A"), (Side.second, "B")] {
        own = drawn.pieces.on(side).lines
        index = whole.numbers_of(side).find(line.number)
        is_said = index is some(i) and own[i].is_called_last()
        is_contradicted = is_said
          and index == own.size - 1
          and next is some(following)
          and whole.numbers_of(side.other()).has(following.number)
        if is_said and not is_contradicted { is_still_said = true }
        if is_contradicted { expect has_note(line.below, "# {name} alone: rest blank") }
        if next is some(below) {
          expect has_note(below.below, not_blank(name)) == is_contradicted
        }
      }

      expect has_note(line.below, "$ rest blank") == is_still_said
    }
  }
}

test "a blank rest becomes a comment in its place, and the next line is flagged across a gap" {
  expect without_sources("1. a; $ ruling; $ Remainder uninscribed.; # sic; $ seal", "4. b", [])
    == "1. a; $ ruling; # A alone: Remainder uninscribed.; # sic; $ seal; "
      + "$ 2 lines missing; 4. b; {not_blank("A")}"
}

test "the flag for a blank rest comes after a line's others" {
  expect joined("1. a; $ rest blank", "$ 3 lines lost; 1'. b", [meet(0, 0, :below)])
    .ends_with("2. b; {no_room("B")}; {not_blank("A")}; # from B o 1:1'")
}

test "a fragment's own text under its blank rest is left as it was written" {
  expect without_sources("1. a; $ rest blank", "$ rest blank; 1'. b", [meet(0, 0, :below)])
    == "1. a; # A alone: rest blank; $ rest blank; 2. b; {not_blank("A")}"
}

test "a seal that the break runs through is written once, at its first place" {
  expect without_sources("1. a; $ rest broken; $ seal", "$ top broken; $ seal; 1'. b", [
    meet(0, 0, :below),
  ]) == "1. a; # A alone: rest broken; $ seal; # B alone: top broken; 2. b"
}

test "a seal that has lost its place gives way to the other fragment's in the same gap" {
  expect without_sources("1. a; $ rest broken; $ seal", "1. [a]; $ 2 lines lost; $ seal; 4. b", [])
    == "1. a; # A alone: rest broken; $ 2 lines lost; $ seal; 4. b"
  expect without_sources("1. a; $ rest broken; $ seal", "1. [a]; $ rest lost; $ seal", [])
    == "1. a; $ rest broken; $ seal; # B alone: rest lost"
}

test "a seal just under a line doesn't stand for one below the gap that follows" {
  expect without_sources("1. a; $ seal; $ rest broken", "1. [a]; $ rest lost; $ seal", [])
    == "1. a; $ seal; $ rest broken; # B alone: rest lost; $ seal"
}

test "a seal becomes a comment if it's a gap, or raises the flag for a blank rest" {
  expect without_sources("1. a; $ seal, rest blank; $ seal broken", "2. b", [])
    == "1. a; # A alone: seal, rest blank; # A alone: seal broken; 2. b; {not_blank("A")}"
}
