// These tests break a made-up column or tablet, and compare the join with the whole of it.
import csv
import ./fragment { Line }
import ./made_up { Cataloger, GapStyle, Piece, Tablet, Transcription }
import ./numbers { Number }
import ./positions
import ./references { Reference }
import ./sides { Side }

// Which fragments have some of a line.
type Fate = on_first | on_second | on_both | gone

// A cataloger's own words for a gap can be any that fit on a line and don't name something else.
type Wording = Text
  where it.bytes.all(byte => byte >= ' ' and byte != 0x7f) and not names_a_remark(it)

fn names_a_remark(wording: Str) -> Bool {
  [
    "ruling", "blank", "space", "uninscribed", "seal", "impression", "erased", "erasure", "drawing",
  ].any(word => wording.lower_ascii().contains(word))
}

data TrueLine {
  fate: Fate,
  first_style: GapStyle,
  second_style: GapStyle,
  wording: Wording?,
  has_ruling: Bool,
}

// A line that a cataloger wrote down, and its number on the whole tablet.
data Written { fragment: Text, label: Text, true_number: Int }

fn transcribe(column: [TrueLine], side: Side, edit written: List<Written>) -> Text {
  name = side.name
  var text = "&{name}\n@obverse\n", cataloger = Cataloger {}
  for at, line in column {
    if line.fate is :gone
        or line.fate == (if side is :first { Fate.on_second } else { :on_first }) {
      cataloger.skip_line()
      continue
    }

    style = if side is :first { line.first_style } else { line.second_style }
    reading = if side is :first { "left{at} [right{at}]" } else { "[left{at}] right{at}" }
    wording = line.wording.map(own => "some {own}") else "broken"
    text.add(cataloger.write_line(reading, style, wording))
    if line.has_ruling { text.add("$ single ruling\n") }
    written.push(Written { fragment: name, label: cataloger.number.label(), true_number: at + 1 })
  }

  text + cataloger.closing_gap()
}

fn inputs_for(first: Str, first_line: Str, second: Str, second_line: Str) -> Both<Input> {
  Both {
    first: Input { file_name: "a", contents: first, line: first_line },
    second: Input { file_name: "b", contents: second, line: second_line },
  }
}

// Checks what has to hold of any join, and returns the line that each original one is now in.
fn check_results(results: Results, written: [Written]) -> List<Line> {
  lines = reader.read(results.transcription, "joined").faces[0].columns[0].lines

  // The gaps say just what the numbers do, so numbers are primed after one of unknown length.
  for at, position in positions.of_lines(lines) {
    expect position.primes == lines[at].number.primes
    if position.primes == 0 { expect position == lines[at].number }
  }

  rows = csv.rows(results.concordance, ',')[1..]
  expect rows.map(row => "{row[0]} {row[2]}")
    == written.map(line => "{line.fragment} obverse {line.label}")
  expect Set.of(rows.map(row => row[3])).size == lines.size

  var homes = List<Line>()
  for row in rows {
    home = lines.first_where(line => "obverse {line.number.label()}" == row[3])
      else panic("the new reference is in the transcription")
    expect home.below.count(note => note.text.cut(':').0 == "# from {row[0]} {row[2]}") == 1
    homes.push(home)
  }

  homes
}

test "a true join puts each line where it was on the tablet" (
  above: List<TrueLine>,
  at_break: TrueLine,
  below: List<TrueLine>,
  is_split_between_lines: Bool,
) {
  middle: List<TrueLine> = if is_split_between_lines {
    [TrueLine { ..at_break, fate: :on_first }, TrueLine { ..at_break, fate: :on_second }]
  } else {
    [TrueLine { ..at_break, fate: :on_both }]
  }

  column = above + middle + below
  var written = List<Written>()
  first = transcribe(column, :first, edit written)
  second = transcribe(column, :second, edit written)
  first_at = written.find_where(line => line.true_number == above.size + 1) else panic("it's there")
  second_at = written.find_last_where(line => line.true_number == above.size + middle.size)
    else panic("it's there")

  results = run(
    inputs_for(first, written[first_at].label, second, written[second_at].label),
    if is_split_between_lines { :below } else { :same_line },
  )

  expect not results.transcription.contains("\n# CONFLICT")
  homes = check_results(results, written)
  expect homes[first_at].number.primes == homes[second_at].number.primes
  for i, home in homes {
    at = written[i].true_number - 1
    if home.number.primes == 0 { expect home.number.value == written[i].true_number }

    var sources = List<Text>()
    for j, other in homes {
      // Lines that are out of their true order, or are there twice, never go unflagged.
      if home.file_line < other.file_line and written[i].true_number >= written[j].true_number {
        expect results.flags.any(flag => flag.contains("the join doesn't fix"))
      }

      if other.number.primes != home.number.primes { continue }
      expect other.number.value - home.number.value
        == written[j].true_number - written[i].true_number
      if other.number == home.number { sources.push(written[j].fragment) }
    }

    expect home.text == match sources.join(" ") {
      "first" => "left{at} [right{at}]"
      "second" => "[left{at}] right{at}"
      else => "left{at} right{at}"
    }
  }
}

test "a mistaken join is refused, or else keeps every reading" (
  column: List<TrueLine>,
  first_pick: u8,
  second_pick: u8,
  placement: Placement,
) {
  var written = List<Written>()
  first = transcribe(column, :first, edit written)
  in_first = written.size
  second = transcribe(column, :second, edit written)
  if in_first == 0 or in_first == written.size { return }

  first_line = written[Int(first_pick) % in_first].label
  second_line = written[in_first + Int(second_pick) % (written.size - in_first)].label
  results = run(inputs_for(first, first_line, second, second_line), placement) catch Refusal(e) {
    expect e.message.starts_with("those lines can't meet")
    return
  }

  for i, home in check_results(results, written) {
    at = written[i].true_number - 1
    reading = if i < in_first { "left{at} [right{at}]" } else { "[left{at}] right{at}" }
    is_flagged = home.below.any(note => note.text.starts_with("# CONFLICT"))
    if is_flagged {
      expect home.below.any(note => note.text.ends_with(": {reading}"))
    } else {
      expect home.text == reading or home.text == "left{at} right{at}"
    }
  }
}

data Named { lines: Both<made_up.Written>, placement: Placement }

// `pairs` starts with the one that isn't an --also.
data TrueJoin { files: Both<Transcription>, pairs: List<Named> }

fn do_meet(first: made_up.Place, second: made_up.Place, placement: Placement) -> Bool {
  match placement {
    :same_line | :beside => second == first
    :below => second == made_up.Place { ..first, line: first.line + 1 }
    :above => first == made_up.Place { ..second, line: second.line + 1 }
  }
}

// Picks one of the pairs of lines that really meet.
fn true_join(
  first: Transcription,
  second: Transcription,
  placement: Placement,
  pick: u16,
) -> TrueJoin? {
  var pairs = List<Both<made_up.Written>>()
  for a in first.lines {
    for b in second.lines {
      if do_meet(a.place, b.place, placement) { pairs.push(Both { first: a, second: b }) }
    }
  }

  if pairs.is_empty() { return none }
  lines = pairs[Int(pick) % pairs.size]
  TrueJoin { files: Both { first, second }, pairs: [Named { lines, placement }] }
}

fn TrueJoin.results(self) -> Results { run_pairs(@files, @pairs) }

fn Named.as_also(self) -> Also {
  lines = Both { first: @lines.first.reference.label(), second: @lines.second.reference.label() }
  Also { typed: "{lines.first} {@placement.name} {lines.second}", lines, placement: @placement }
}

fn run_pairs(files: Both<Transcription>, pairs: [Named], is_plain: Bool = false) -> Results {
  all = pairs.map(pair => pair.as_also())
  inputs = inputs_for(files.first.text, all[0].lines.first, files.second.text, all[0].lines.second)
  run(inputs, all[0].placement, all[1..], is_plain)
}

// An original line, and the line of the result that the concordance gives for it.
data Traced { side: Side, original: made_up.Written, to: Reference, line: Line, outcome: Text }

fn TrueJoin.trace_lines(self, results: Results) -> List<Traced> {
  whole = reader.read(results.transcription, "joined")
  rows = csv.rows(results.concordance, ',')[1..]
  var traced = List<Traced>()
  for side in Side.all {
    file = @files.on(side)
    for original in file.lines {
      row = rows[traced.size]
      expect row[..3].join(",") == "{file.name},{original.file_line},{original.reference.label()}"

      at = references.find(whole, row[3])
      column = whole.faces[at.face].columns[at.column]
      line = column.lines[at.line]
      source = "# from {row[0]} {row[2]}"
        + if row[4] == "single" { "" } else { ": {original.text}" }
      expect line.below.count(note => note.text == source) == 1

      to = Reference { face: whole.faces[at.face].name, column: column.number, line: line.number }
      expect to.label() == row[3]
      traced.push(Traced { side, original, to, line, outcome: row[4] })
    }
  }

  expect traced.size == rows.size
  expect Set.of(traced.map(one => one.to)).size
    == whole.faces.sum(face => face.columns.sum(column => column.lines.size))
  traced
}

fn TrueJoin.pairs_in_column(self, one: Traced) -> List<Named> {
  own = one.original.reference
  @pairs.filter(pair => own == Reference { ..pair.lines.on(one.side).reference, line: own.line })
}

// Returns the parts of its column that the line can be counted from.
fn TrueJoin.tied_to(self, one: Traced) -> Set<(Side, Int)> {
  ties = @pairs_in_column(one).map(pair => (pair.lines.first.part, pair.lines.second.part))
  made_up.tied_parts(one.side, one.original.part, ties)
}

fn check_pairs_meet(traced: [Traced], pairs: [Named]) {
  for pair in pairs {
    [first, second] = Side.all.map(
      side => traced.first_where(
        one => one.side == side and one.original == pair.lines.on(side)
      )?.to else panic("it's there")
    ) else panic("there are two sides")
    lines_down = if pair.placement is :below {
      1
    } else if pair.placement is :above {
      -1
    } else {
      0
    }

    expect second
      == Reference { ..first, line: Number { ..first.line, value: first.line.value + lines_down } }
  }
}

fn check_columns(traced: [Traced]) {
  for one in traced {
    place = one.original.place
    expect one.to.face == made_up.face_names[place.face]
    if one.to.column is some(column) and column.primes == 0 { expect column.value == place.column }
    if one.original.reference.column?.primes == 0 { expect one.to.column?.primes == 0 }
    for other in traced {
      if other.to.face == one.to.face and other.to.column?.primes == one.to.column?.primes {
        expect (other.to.column?.value else 1) - (one.to.column?.value else 1)
          == other.original.place.column - place.column
      }
    }
  }
}

// Whatever a column's new numbers say is true, and they say all that the pairs show.
fn TrueJoin.check_numbers(self, column: [Traced]) {
  for one in column {
    if one.to.line.primes == 0 { expect one.to.line.value == one.original.place.line }
    tied = @tied_to(one)
    expect (one.to.line.primes == 0) == tied.has((:first, 0))

    part = column.filter(other => other.to.line.primes == one.to.line.primes)
    expect part == column.filter(other => tied.has((other.side, other.original.part)))
    for other in part {
      expect other.to.line.value - one.to.line.value
        == other.original.place.line - one.original.place.line
    }
  }
}

fn TrueJoin.check_readings(self, traced: [Traced], whole: Tablet, flags: [Text]) {
  for _, same in traced.group_by(one => one.to) {
    first = same[0]
    is_settled = whole.is_restored or @pairs_in_column(first).any(pair => pair.placement is :beside)
    outcome = if same.size == 1 { "single" } else if is_settled { "merged" } else { "ambiguous" }
    expect same.all(one => one.outcome == outcome)
    if outcome == "ambiguous" {
      expect first.line.text == first.original.text
      expect flags.any(flag => flag.starts_with("{first.to.label()}: CHECK: the two readings"))
    } else {
      expect first.line.text == whole.reading(first.original.place, shown_in(same))
    }
  }
}

// Returns the pieces whose signs are out of brackets in any of the original lines.
fn shown_in(same: [Traced]) -> List<Piece> {
  outside = same.flat_map(one => one.original.text.split(']').map(text => Text(text.cut('[').0)))
  Piece.all.filter(piece => outside.any(text => text.contains(piece.name)))
}

// Checks the results, and returns them as a transcription that can be joined again.
fn TrueJoin.check(self, results: Results, whole: Tablet) -> Transcription {
  traced = @trace_lines(results)
  check_pairs_meet(traced, @pairs)
  check_columns(traced)
  @check_readings(traced, whole, results.flags)

  var lines = List<made_up.Written>()
  for _, column in traced.group_by(one => (one.to.face, one.to.column)) {
    is_shared = column.any(one => one.side != column[0].side)
    if is_shared {
      @check_numbers(column)
    } else {
      expect @pairs_in_column(column[0]).is_empty()
      expect column.all(one => one.to.line == one.original.reference.line)
    }

    lines.append(column.map(one => made_up.Written {
      file_line: one.line.file_line,
      reference: one.to,
      part: if is_shared { one.to.line.primes } else { one.original.part },
      place: one.original.place,
      text: one.line.text,
    }))
  }

  lines.sort_by(line => line.file_line)
  lines.dedup()

  // Lines that are out of their true order, or are there twice, never go unflagged.
  for at in 1..lines.size {
    (upper, lower) = (lines[at - 1].place, lines[at].place)
    expect upper.face <= lower.face
    if upper.face == lower.face and (upper.column, upper.line) >= (lower.column, lower.line) {
      expect is_in_doubt(lines[at].reference, results.flags)
    }
  }

  name = "{@files.first.name} + {@files.second.name}"
  Transcription { name, text: results.transcription, lines }
}

// Returns true if the order is flagged, among the lines of that column or the columns of its face.
fn is_in_doubt(line: Reference, flags: [Text]) -> Bool {
  column = line.label().trim_suffix(line.line.label())
  flags.any(
    flag => flag.contains("the join doesn't fix")
      and (flag.starts_with(column) or flag.starts_with("{line.face} column"))
  )
}

test "three pieces with several faces and columns join up to the tablet that they came from" (
  whole: Tablet,
  picks: [u16; 2],
  last_placement: Placement,
) {
  for placement in Placement.all {
    two = true_join(whole.transcribe(:a), whole.transcribe(:b), placement, picks[0]) else continue
    earlier = two.results()
    both = two.check(earlier, whole)

    three = true_join(both, whole.transcribe(:c), last_placement, picks[1]) else continue
    later = three.results() catch Refusal(refusal) {
      // The third piece can show that two parts which were kept apart are in the wrong order.
      expect refusal.message.ends_with("would overlap its own, or change their order")
      expect is_in_doubt(three.pairs[0].lines.first.reference, earlier.flags)
      continue
    }

    _ = three.check(later, whole)

    // Each line still has its first sources, and its flags.
    before = two.trace_lines(earlier)
    for one in three.trace_lines(later) {
      if one.side is :second { continue }
      was = before.first_where(other => other.to == one.original.reference) else panic("it's there")
      expect was.line.below.all(note => one.line.below.has(note))
    }
  }
}

type Picks = List<(Placement, u16)> where it.size <= 6

// Picks several of the pairs of lines that really meet.
fn true_pairs(files: Both<Transcription>, picks: Picks) -> List<Named> {
  picks.filter_map(
    ((placement, pick)) => true_join(files.first, files.second, placement, pick)
      .map(one => one.pairs[0])
  )
}

fn check_any_order(files: Both<Transcription>, pairs: [Named], results: Results) {
  for at in 0..pairs.size {
    turned = pairs[at..] + pairs[..at]
    expect run_pairs(files, turned) == results and run_pairs(files, turned.reversed()) == results
  }
}

test "several true pairs, in any order, put each line where it was on the tablet" (
  whole: Tablet,
  picks: Picks,
) {
  files = Both { first: whole.transcribe(:a), second: whole.transcribe(:b) }
  two = TrueJoin { files, pairs: true_pairs(files, picks) }
  if two.pairs.is_empty() { return }

  results = two.results()
  _ = two.check(results, whole)
  check_any_order(files, two.pairs, results)
}

// Any two lines of one face, and where they come among the pairs.
data Guess { picks: Both<u8>, placement: Placement, at: u8 }

fn Guess.pair_in(self, files: Both<Transcription>) -> Named? {
  if files.first.lines.is_empty() { return none }
  first = files.first.lines[Int(@picks.first) % files.first.lines.size]
  others = files.second.lines.filter(line => line.place.face == first.place.face)
  if others.is_empty() { return none }
  lines = Both { first, second: others[Int(@picks.second) % others.size] }
  Named { lines, placement: @placement }
}

type Guesses = List<Guess> where it.size <= 3

test "any pairs all meet, in any order, or the first that can't hold is refused" (
  whole: Tablet,
  picks: Picks,
  guesses: Guesses,
) {
  files = Both { first: whole.transcribe(:a), second: whole.transcribe(:b) }
  var pairs = true_pairs(files, picks)
  for guess in guesses {
    pair = guess.pair_in(files) else continue
    pairs.insert(Int(guess.at) % (pairs.size + 1), pair)
  }

  for count in 1..=pairs.size {
    named = pairs[..count]
    results = run_pairs(files, named) catch Refusal(refusal) {
      quote = if count == 1 { "" } else { "--also \"{pairs[count - 1].as_also().typed}\": " }
      expect refusal.message.starts_with("{quote}those lines can't meet")
      expect run_pairs(files, pairs) fails Refusal { message: refusal.message }
      expect run_pairs(files, named.reversed()) fails Refusal { .. }
      return
    }

    check_pairs_meet(TrueJoin { files, pairs: named }.trace_lines(results), named)
    if count == pairs.size { check_any_order(files, pairs, results) }
  }
}

// Describes the faces that the piece lacks, and puts a comment and a ruling after every line. Each
// of those, and each gap of unknown length, ends in a tag of its own.
fn with_notes(file: Transcription, edit tags: List<Text>) -> Transcription {
  lacking = made_up.face_names.filter(name => not file.text.contains("@{name}"))
  whole = file.text + lacking.map(name => "@{name}\n$ broken\n@column 1\n$ broken\n").join("")
  var text = ""
  for original in whole.lines() {
    for line in [original, "# comment", "$ ruling"] {
      text.add(line)
      if line.get(0) is some('#' | '$') and not line.contains("lines") {
        tag = " <{tags.size}>"
        text.add(tag)
        tags.push(tag)
      }

      text.add("\n")
    }
  }

  Transcription { ..file, text }
}

test "each of the catalogers' comments, remarks and gaps is kept once" (whole: Tablet, pick: u16) {
  var tags = List<Text>()
  first = with_notes(whole.transcribe(:a), edit tags)
  second = with_notes(whole.transcribe(:b), edit tags)
  for placement in Placement.all {
    two = true_join(first, second, placement, pick) else continue
    transcription = two.results().transcription
    expect tags.filter(tag => transcription.count(tag) != 1) == []
  }
}

// What a cataloger would delete by hand, if none of their own comments were worded like the join's.
fn edited_by_hand(transcription: Str) -> Text {
  var kept = "", is_unsettled = false
  for line in transcription.lines() {
    if not line.starts_with("#") { is_unsettled = false }
    if line.contains("the two readings below") { is_unsettled = true }
    if line.contains(" alone: ") or (line.starts_with("# from ") and not is_unsettled) { continue }
    kept.add("{line}\n")
  }

  kept
}

test "--plain deletes what a cataloger would, and changes nothing else" (
  whole: Tablet,
  picks: Picks,
  guess: Guess?,
) {
  var tags = List<Text>()
  first = with_notes(whole.transcribe(:a), edit tags)
  second = with_notes(whole.transcribe(:b), edit tags)
  files = Both { first, second }
  var pairs = true_pairs(files, picks)
  if guess?.pair_in(files) is some(pair) { pairs.push(pair) }
  if pairs.is_empty() { return }

  full = run_pairs(files, pairs) catch Refusal(refusal) {
    expect run_pairs(files, pairs, is_plain: true) fails Refusal { message: refusal.message }
    return
  }

  expect run_pairs(files, pairs, is_plain: true)
    == Results { ..full, transcription: edited_by_hand(full.transcription) }
}

fn comments_in(results: Results) -> List<Str> {
  results.transcription.lines()
    .filter(line => line.starts_with("#") and not line.starts_with("# CHECK"))
}

test "--plain keeps a comment in the join's own words, wherever it stands in either file" {
  (side, placement) = (each(Side.all), each(Placement.all))
  end = each("$ rest broken", "$ 2 lines broken", "$ rest blank")
  files = Both {
    first: "@obverse\n$ worn\n@column 1'\n$ top broken\n1'. a\n{end}\n@column 2'\n$ broken\n",
    second: "@obverse\n$ eroded\n@column 1'\n$ broken\n1'. [a]\n$ 4 lines lost\n@column 2'\n1. b\n",
  }

  full = run(inputs_for(files.first, "1'", files.second, "1'"), placement)
  lines = files.on(side).lines()
  for comment in comments_in(full) {
    for at in 0..=lines.size {
      edited = (lines[..at] + [comment] + lines[at..]).join("\n")
      (first, second) = if side is :first { (edited, files.second) } else { (files.first, edited) }
      plain = run(inputs_for(first, "1'", second, "1'"), placement, is_plain: true)
      expect comments_in(plain) == [comment]
    }
  }
}

// Says that the top is lost of each face that starts with column 1, once or else in each column.
fn with_broken_tops(file: Transcription, is_said_once: Bool) -> Transcription {
  var faces = List<Text>()
  for line in file.text.lines() {
    if line.starts_with("&") or made_up.face_names.any(name => line == "@{name}") { faces.push("") }
    faces[faces.size - 1].add("{line}\n")
  }

  var text = ""
  for face in faces {
    for at, line in face.lines() {
      text.add("{line}\n")
      is_top = if is_said_once { at == 0 } else { line.starts_with("@column") }
      if is_top and face.contains("@column 1\n") { text.add("$ top broken\n") }
    }
  }

  Transcription { ..file, text }
}

// The new references and the flags, both of this join and of a later one that shares every face.
fn TrueJoin.numbering(self) -> List<Text> {
  results = @results()
  line = csv.rows(results.concordance, ',')[1][3]
  twin = results.transcription.replace("&a + b", "&twin")
  later = run(inputs_for(results.transcription, line, twin, line), :same_line)
  [results, later].flat_map(one => csv.rows(one.concordance, ',').map(row => row[3]) + one.flags)
}

test "a lost top has the same effect above a face's columns as in each of them" (
  whole: Tablet,
  pick: u16,
  placement: Placement,
) {
  two = true_join(whole.transcribe(:a), whole.transcribe(:b), placement, pick) else return
  for side in Side.all {
    numberings = [true, false].map(is_said_once => {
      var broken = copy two
      edit file = if side is :first { broken.files.first } else { broken.files.second }
      file = with_broken_tops(file, is_said_once)
      broken.numbering()
    })

    expect numberings[0] == numberings[1]
  }
}

const sample = """
  @obverse
  @column 1'
  $ beginning broken
  1'. _\{d}[utu]_ a-na#? [...] x
  $ 2 lines broken
  4'. ⸢1(disz)⸣ |A.B| ba!(MA)
  @column 2'
  1. [x x]-li2
  $ rest broken
  @reverse
  1. a
  """

test "a damaged file is joined or refused, without a panic" (position: u16, byte: u8?) {
  var bytes = copy sample.bytes
  at = Int(position) % bytes.size
  if byte is some(new_byte) { bytes[at] = new_byte } else { bytes.truncate(at) }
  results = run(inputs_for(sample, "1'", bytes.utf8_lossy(), "1'"), :same_line) catch Refusal(_) {
    return
  }

  expect reader.read(results.transcription, "joined").name == "a + b"
}
