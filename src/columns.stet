// Joins two fragments' parts of one column.
part rules/columns, proofs/columns

import ./alignment
import ./annotations { Outcome }
import ./combining { Combined }
import ./doubts
import ./flags
import ./fragment { Column, Line, Mistake }
import ./notes { Note }
import ./numbers { Number }
import ./pair { Pair, Side }
import ./positions
import ./readings
import ./references { Reference, TextLine }

// One fragment's part of the column, which is empty if it has none.
pub data Part { fragment: Text, face: Text, column: Column }

// How the second fragment's line meets the first's: as part of the same line, as its right-hand
// part, as the next line, or as the one before.
pub table Placement | lines_down: Int {
  same_line         | 0
  beside            | 0
  below             | 1
  above             | -1
}

// `lines` are indexes into the parts' lines.
pub data Meeting { lines: Pair<Size>, placement: Placement }

// Where an original line went.
pub data Move { side: Side, file_line: Int, number: Number, outcome: Outcome }

// `numbers` has the new number of each of the parts' lines.
pub data Joined { column: Column, moves: List<Move>, numbers: ProofOnly<Pair<List<Number>>> }

pub data Misnumbered { side: Side, mistake: Mistake }

// A line of the joined column, and the one or two original lines that it's made from.
data Row { number: Number, sources: List<Source> }

data Source { side: Side, at: Size }

data Layout {
  parts: Pair<Part>,
  positions: Pair<List<Number>>,
  numbers: Pair<List<Number>>,
  rows: List<Row>,
  doubtful: Set<Source> = Set(),
  is_first_on_left: Bool = false,
}

// With no meetings, only lines that have true numbers are put together. A column in which only one
// fragment has text keeps its numbers.
pub fn join(take parts: Pair<Part>, number: Number?, meetings: [Meeting]) -> Joined {
  proved require are_tidy(parts)

  // The lines are given just the new numbers, and those follow the rules on primes.
  claim if succeeds { is_numbering(result.numbers, parts, meetings) }
  claim if succeeds {
    has_just(result.column.lines.map(line => line.number), result.numbers)
  }

  claim if succeeds and have_both_text(parts) {
    numbers.are_rising(result.column.lines.map(line => line.number))
  }

  // The gaps between the new numbers are written as they are, and no others are.
  claim if succeeds { result.column.number == number and result.column.is_tidy() }
  claim if succeeds and have_both_text(parts) {
    every at, line in result.column.lines {
      describes_gap(
        notes.gaps_in(line.above),
        result.column.lines.get(at - 1)?.number else positions.top,
        line.number,
        parts,
        result.numbers,
      )
    }
  }

  // No counted line vanishes from the end, and none is made up there.
  claim if succeeds and have_both_text(parts) {
    ends_as_counted(result.column, parts, result.numbers)
  }

  // Where the new numbers leave less room than a fragment counts, the line below is flagged.
  claim if succeeds and have_both_text(parts) {
    every line in result.column.lines { flags_lack_of_room(line, parts, result.numbers) }
  }

  // Two lines that get one number are merged, or else flagged. Either way, both are quoted.
  claim if succeeds and have_both_text(parts) {
    every line in result.column.lines {
      joins_its_readings(line, parts, result.numbers, is_any_beside(meetings))
    }
  }

  // Any other line is left as it was.
  claim if succeeds {
    every line in result.column.lines { keeps_lone_reading(line, parts, result.numbers) }
  }

  // Each move names the line that holds the original's text.
  claim if succeeds {
    every move in result.moves { is_true_move(move, parts, result.column.lines) }
  }

  is_shared = share_text(parts)
  layout = if is_shared { align(parts, meetings) } else { keep_numbers(parts) }
  var column = Column { number, comments: layout.comments(), end: layout.end() }
  var moves = List<Move>()
  for at, row in layout.rows {
    invariant column.lines.size == at
      and every i in 0..at { column.lines[i].number == layout.rows[i].number }

    // The heading is left alone.
    invariant notes.has_no_gap(column.comments) and column.number == number

    // Each line so far has the right gap above it, and none below.
    invariant every i, line in column.lines {
      notes.has_no_gap(line.below) and if is_shared { layout.is_gap_above(line.above, i) }
    }

    invariant every line in column.lines {
      joins_its_readings(line, layout.parts, layout.numbers, layout.is_first_on_left)
    }

    invariant every line in column.lines { keeps_lone_reading(line, layout.parts, layout.numbers) }
    invariant every line in column.lines {
      if is_shared { flags_lack_of_room(line, layout.parts, layout.numbers) }
    }

    invariant every move in moves { is_true_move(move, layout.parts, column.lines) }

    (line, outcome) = layout.joined_line(at)
    column.lines.push(line)
    for source in row.sources {
      // The new moves name the line that was just added.
      invariant every move in moves { is_true_move(move, layout.parts, column.lines) }

      file_line = layout.line(source).file_line
      moves.push(Move { side: source.side, file_line, number: row.number, outcome })
    }
  }

  prove every line in column.lines {
    joins_its_readings(line, old parts, layout.numbers, layout.is_first_on_left)
  }

  prove every line in column.lines { keeps_lone_reading(line, old parts, layout.numbers) }
  proof rows_have_just(layout.rows, column.lines.map(line => line.number), layout.numbers)
  Joined { column, moves, numbers: proof_only(layout.numbers) }
}

fn share_text(parts: Pair<Part>) -> Bool {
  not parts.first.column.lines.is_empty() and not parts.second.column.lines.is_empty()
}

fn keep_numbers(take parts: Pair<Part>) -> Layout {
  proved require are_tidy(parts) and not have_both_text(parts)
  claim result.parts == parts and result.is_sound() and are_as_written(result.numbers, parts)

  written = Pair {
    first: parts.first.column.lines.map(line => line.number),
    second: parts.second.column.lines.map(line => line.number),
  }

  Layout { parts, rows: single_rows(written), positions: written, numbers: written }
}

fn align(take parts: Pair<Part>, meetings: [Meeting]) -> Layout {
  claim if succeeds { result.parts == parts and result.is_sound() }
  claim if succeeds { result.is_first_on_left == is_any_beside(meetings) }
  claim if succeeds { numbers.are_rising(result.rows.map(row => row.number)) }
  claim if succeeds {
    is_renumbering(result.numbers, parts, meetings) and result.has_positions()
  }

  placed = Pair { first: positions_in(parts, :first), second: positions_in(parts, :second) }
  joints = meetings.map(meeting => joint_of(meeting, placed))
  numbered = alignment.renumber(placed, joints)
  proof counts_through_meetings(parts, meetings, placed, joints, numbered)
  rows = shared_rows(numbered)
  var doubtful = Set<Source>()
  for side in Side.all {
    for at in doubts.starts(side, placed, joints, numbered) { doubtful.add(Source { side, at }) }
  }

  Layout {
    parts,
    positions: placed,
    numbers: numbered,
    rows,
    doubtful,
    is_first_on_left: meetings.any(meeting => meeting.placement is :beside),
  }
}

fn positions_in(parts: Pair<Part>, side: Side) -> List<Number> {
  positions.of_lines(parts.on(side).column.lines) catch mistake {
    fail Misnumbered { side, mistake }
  }
}

fn joint_of(meeting: Meeting, placed: Pair<List<Number>>) -> Pair<Number> {
  var first = placed.first[meeting.lines.first]
  first.value += meeting.placement.lines_down
  Pair { first, second: placed.second[meeting.lines.second] }
}

// Puts the lines in order, and those that have the same number in one row.
fn shared_rows(numbered: Pair<List<Number>>) -> List<Row> {
  proved require numbers.are_distinct(numbered.first) and numbers.are_distinct(numbered.second)
  claim are_rows_of(result, numbered) and numbers.are_rising(result.map(row => row.number))

  singles = single_rows(numbered).sorted_by(row => row.number)
  prove every row in singles { row.sources.size == 1 and is_row_of(row, numbered) }
  prove every i in 0..singles.size {
    every j in 0..i { comes_before(singles[j], singles[i]) }
  }

  prove are_rows_of(singles, numbered)
  var rows = List<Row>()
  for at, single in singles {
    invariant every row in rows { is_row_of(row, numbered) }
    invariant numbers.are_rising(rows.map(row => row.number))
    invariant every i in 0..at {
      any row in rows { row.sources.has(singles[i].sources[0]) }
    }

    invariant if rows.last() is some(last) {
      at > 0
        and last.number == singles[at - 1].number
        and last.sources.last() == singles[at - 1].sources[0]
    }

    if rows.last()?.number == single.number {
      rows[rows.size - 1].sources.extend(single.sources)
    } else {
      rows.push(single)
    }
  }

  rows
}

fn single_rows(numbered: Pair<List<Number>>) -> List<Row> {
  claim result.size == numbered.first.size + numbered.second.size
  claim every i, row in result { is_single_row(row, i, numbered) }
  claim are_rows_of(result, numbered)

  var rows = List<Row>()
  for side in Side.all {
    for at, number in numbered.on(side) {
      rows.push(Row { number, sources: [Source { side, at }] })
    }
  }

  rows
}

fn Layout.line(self, source: Source) -> read Line { @parts.on(source.side).column.lines[source.at] }

fn Layout.joined_line(self, at: Size) -> (Line, Outcome) {
  proved require @is_sound() and are_tidy(@parts) and at < @rows.size
  claim result.0.number == @rows[at].number and notes.has_no_gap(result.0.below)
  claim if @has_positions() { @is_gap_above(result.0.above, at) }
  claim keeps_lone_reading(result.0, @parts, @numbers)
  claim if have_both_text(@parts) { flags_lack_of_room(result.0, @parts, @numbers) }
  claim joins_its_readings(result.0, @parts, @numbers, @is_first_on_left)
  claim every source in @rows[at].sources {
    holds_line(result.0, @parts.on(source.side), source.at, result.1)
  }

  row = @rows[at]
  (text, outcome) = @reading(row)
  line = Line {
    file_line: @line(row.sources[0]).file_line,
    number: row.number,
    text,
    above: @notes_above(at),
    below: @notes_below(at, outcome),
  }

  (line, outcome)
}

// Where the readings can't be merged, the line is the first fragment's, and comments quote both.
fn Layout.reading(self, row: Row) -> (Text, Outcome) {
  proved require @is_sound() and is_row_of(row, @numbers)
  claim match row.sources {
    [only] => result.1 is :single and result.0 == @text_of(only)
    [first, second] =>
      is_outcome(result.1, result.0, @text_of(first), @text_of(second), @is_first_on_left)
    else => true
  }

  first = @line(row.sources[0]).text
  other = row.sources.get(1) else return (first, :single)
  merged = readings.merge(first, @line(other).text, @is_first_on_left) catch obstacle {
    return (
      first,
      match obstacle {
        :conflict => Outcome.conflict
        :ambiguous => Outcome.ambiguous
        :unreadable => Outcome.uncompared
      },
    )
  }

  (merged, :merged)
}

fn Layout.comments(self) -> List<Note> {
  claim if are_tidy(@parts) { notes.has_no_gap(result) }

  var comments = Combined()
  for side in Side.all {
    part = @parts.on(side)
    comments.add(side, part.column.comments)
    if part.column.lines.is_empty() and @parts.on(side.other()).column.lines.first() is some(top) {
      comments.append(side, combining.displaced(part.fragment, part.column.end, top.above))
    }
  }

  comments.notes
}

fn Layout.notes_below(self, at: Size, outcome: Outcome) -> List<Note> {
  proved require are_tidy(@parts)
  claim notes.has_no_gap(result) and has_flag(result, outcome)
  claim at < @rows.size and every source in @rows[at].sources { @is_cited(result, source, outcome) }
  claim every source in @rows[at].sources { @has_room_or_flag(result, source) }

  row = @rows[at]
  var comments = List<Note>()
  if flags.for_outcome(outcome) is some(flag) { comments.push(flag) }
  for source in row.sources { comments.append(@questions(source, row.number)) }
  comments.append(@contradictions(at))
  for done, source in row.sources {
    invariant every i in 0..done { @is_cited(comments, row.sources[i], outcome) }

    part = @parts.on(source.side)
    line = @line(source)
    reference = Reference { face: part.face, column: part.column.number, line: line.number }
    comments.push(annotations.source(part.fragment, reference, line.text, outcome))

    comments.extend(notes.split_comments(line.below).0)
  }

  comments + @remarks_below(at).notes
}

fn Layout.remarks_below(self, at: Size) -> Combined {
  claim if are_tidy(@parts) { notes.has_no_gap(result.notes) }

  var remarks = Combined()
  for source in @rows[at].sources {
    remarks.add(source.side, @remarks_of(source, at))
    if @is_last(source) and at < @rows.size - 1 {
      remarks.add(source.side, @displaced_end(source.side, at + 1))
    }
  }

  remarks
}

// Returns what's written for a fragment's closing gap, where the column goes on with row `next`.
fn Layout.displaced_end(self, side: Side, next: Size) -> List<Note> {
  claim notes.has_no_gap(result)

  remaining_gap = @rows[next].sources
    .filter(other => other.side != side and @gap_above_row(next) != 0)
    .flat_map(other => @line(other).above)
  part = @parts.on(side)
  combining.displaced(part.fragment, part.column.end, just_below: remaining_gap)
}

// Returns the notes under the line in row `at`, from its first $ line on. If the other fragment
// continues the text, a remark that the rest is blank becomes a comment.
fn Layout.remarks_of(self, source: Source, at: Int) -> List<Note> {
  claim if are_tidy(@parts) { notes.has_no_gap(result) }

  own = notes.split_comments(@line(source).below).1
  if not @is_continued(source, at) { return own }
  name = @parts.on(source.side).fragment
  own.map(note => if note.says_rest_is_blank() { annotations.as_comment(name, note) } else { note })
}

// Returns true if the line in row `at` is its fragment's last, and the next is the other's.
fn Layout.is_continued(self, source: Source, at: Int) -> Bool {
  next = @rows.get(at + 1) else return false
  @is_last(source) and next.sources.any(other => other.side != source.side)
}

// Flags the first line of a stretch whose place or whose numbers are in doubt.
fn Layout.questions(self, source: Source, number: Number) -> List<Note> {
  var questions = List<Note>()
  name = @parts.on(source.side).fragment
  if @doubtful.has(source) {
    other = @parts.on(source.side.other()).fragment
    questions.push(flags.unplaced_part(name, other))
  }

  written = @line(source).number
  if written.primes == 0 and written != number and @gap_above(source) is none {
    questions.push(flags.unprimed_after_gap(name, written))
  }

  questions
}

// Flags a line whose new place goes against what a fragment says.
fn Layout.contradictions(self, at: Size) -> List<Note> {
  claim notes.has_no_gap(result)
  claim at < @rows.size and every source in @rows[at].sources { @has_room_or_flag(result, source) }

  var found = List<Note>()
  for source in @rows[at].sources {
    if @lacks_room(source) { found.push(flags.no_room(@parts.on(source.side).fragment)) }
  }

  above = @rows.get(at - 1) else return found
  for source in above.sources {
    if @is_continued(source, at - 1)
        and @line(source).below.any(note => note.says_rest_is_blank()) {
      found.push(flags.not_blank(@parts.on(source.side).fragment))
    }
  }

  found
}

// Returns true if the new numbers leave fewer lines above the line than its fragment counts there.
fn Layout.lacks_room(self, source: Source) -> Bool {
  own = @numbers.on(source.side)
  (upper, lower) = (own.get(source.at - 1) else positions.top, own[source.at])
  share_text(@parts)
    and positions.lines_between(upper, lower) is some(room)
    and room < notes.counted_lines(@line(source).above)
}

// A gap keeps its wording if the join has left it as it was. Otherwise that becomes a comment, and
// whatever is left of the gap is described anew.
fn Layout.notes_above(self, at: Size) -> List<Note> {
  proved require @is_sound()
  claim if @has_positions() { @is_gap_above(result, at) }

  row = @rows[at]
  gap = @gap_above_row(at)
  unchanged =
    row.sources.filter(source => @keeps_neighbor(source, at) and @gap_above(source) == gap)
  described = unchanged.first_where(source => @line(source).above.any(note => note.is_gap()))

  var above = Combined()
  if at > 0 and gap == 0 and row.sources.any(source => not @line(source).above.is_empty()) {
    above = @remarks_below(at - 1).continued()
  }

  if described is some(source) { above.append(source.side, @line(source).above) }
  if unchanged.is_empty() and gap != 0 { above.append_gap(gap) }
  spec gaps = notes.gaps_in(above.notes)
  prove if @has_positions() { @is_gap_above(above.notes, at) } by {
    if (described else unchanged.first()) is some(source) {
      prove gaps == notes.gaps_in(@line(source).above)
      kept_gap_is_right(self, source, at)
    }
  }

  for source in row.sources {
    invariant notes.gaps_in(above.notes) == gaps

    if source == described or @line(source).above.is_empty() { continue }
    (in_gap, next_to_line) = notes.split_after_gaps(@line(source).above)
    above.add_displaced(source.side, @parts.on(source.side).fragment, in_gap)
    above.add_below_gaps(source.side, next_to_line)
  }

  above.notes
}

// The column ends as the fragment with the lowest line says, unless the other counts lost lines
// below that end.
fn Layout.end(self) -> List<Note> {
  proved require @is_sound()
  claim if @rows.last() is some(last) { is_end_below(result, last.number, @parts, @numbers) }

  var end = Combined()
  last_row = @rows.last() else {
    for side in Side.all { end.add(side, @parts.on(side).column.end) }
    return end.notes
  }

  ending = last_row.sources.filter(source => @is_last(source))
  if ending.is_empty() { return [notes.gap(none)] }
  for source in ending {
    invariant any side: Side {
      notes.known_loss(end.notes) <= still_lost(@parts.on(side), @numbers.on(side), last_row.number)
    }

    part = @parts.on(source.side)
    if end.notes.is_empty() {
      end.append(source.side, part.column.end)
    } else {
      end.add_displaced(source.side, part.fragment, part.column.end)
    }
  }

  said = notes.lost_lines(end.notes) else return end.notes
  lower = Side.all.max_by(side => @lost_below(last_row.number, side)) else panic("there are two")
  if @lost_below(last_row.number, lower) <= said { return end.notes }

  upper = @parts.on(lower.other())
  end = Combined()
  end.append(lower, @rest_of_gap(last_row, lower))
  end.add_displaced(lower.other(), upper.fragment, upper.column.end)
  end.notes
}

// Returns how many of the lines that the fragment counts as lost at its end are known to lie below
// the joined column's last line.
fn Layout.lost_below(self, last: Number, side: Side) -> Size {
  claim result == still_lost(@parts.on(side), @numbers.on(side), last)

  own = @numbers.on(side).last() else return 0
  if own.primes != last.primes { return 0 }
  max(own.value + notes.counted_lines(@parts.on(side).column.end) - last.value, 0)
}

// A closing gap keeps its wording if the join has filled none of it.
fn Layout.rest_of_gap(self, last_row: Row, side: Side) -> List<Note> {
  claim result.any(note => note.kind is :gap(none))
    or notes.known_loss(result) == still_lost(@parts.on(side), @numbers.on(side), last_row.number)

  own = @parts.on(side).column.end
  if @numbers.on(side).last() == last_row.number { return own }
  if notes.lost_lines(own) is none { return [notes.gap(none)] }
  [notes.gap(@lost_below(last_row.number, side))]
}

fn Layout.is_last(self, source: Source) -> Bool {
  source.at == @parts.on(source.side).column.lines.size - 1
}

// Returns true if what's above the line in row `at` is what was above it in its own fragment.
fn Layout.keeps_neighbor(self, source: Source, at: Size) -> Bool {
  if source.at == 0 or at == 0 { return source.at == at }
  @rows[at - 1].sources.has(Source { ..source, at: source.at - 1 })
}

// Returns how many lines are lost above the line in its own fragment, or none if that's unknown.
fn Layout.gap_above(self, source: Source) -> Int? {
  own = @positions.on(source.side)
  positions.lines_between(own.get(source.at - 1) else positions.top, own[source.at])
}

fn Layout.gap_above_row(self, at: Int) -> Int? {
  positions.lines_between(@rows.get(at - 1)?.number else positions.top, @rows[at].number)
}
