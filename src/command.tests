// These tests break a made-up column in two, and compare the join with the whole column.
import csv
import ./fragment { Line }
import ./numbers { Number }
import ./pair { Side }
import ./positions

// Which fragments have some of a line.
type Fate = on_first | on_second | on_both | gone

// How a cataloger describes the gap above a line, if there is one.
type GapStyle = counted | counted_but_not_numbered | skipped_numbers | unknown | unknown_numbered_on

// A cataloger's own words for a gap can be any that fit on a line and don't name something else.
type Wording = Text
  where it.bytes.all(byte => byte >= ' ' and byte != 0x7f) and not names_a_remark(it)

fn names_a_remark(wording: Str) -> Bool {
  [
    "ruling", "blank", "space", "uninscribed", "seal", "impression", "erased", "erasure", "drawing",
  ].any(word => wording.lower_ascii().contains(word))
}

data TrueLine {
  fate: Fate,
  first_style: GapStyle,
  second_style: GapStyle,
  wording: Wording?,
  has_ruling: Bool,
}

// A line that a cataloger wrote down, and its number on the whole tablet.
data Written { fragment: Text, label: Text, true_number: Int }

fn transcribe(column: [TrueLine], side: Side, edit written: List<Written>) -> Text {
  name = side.name
  var text = "&{name}\n@obverse\n", number = Number { value: 0 }, lost = 0
  for at, line in column {
    if line.fate is :gone
        or line.fate == (if side is :first { Fate.on_second } else { :on_first }) {
      lost += 1
      continue
    }

    if lost > 0 {
      style = if side is :first { line.first_style } else { line.second_style }
      if style is :counted | :counted_but_not_numbered { text.add("$ {lost} lines broken\n") }
      if style is :unknown | :unknown_numbered_on {
        text.add(if line.wording is some(wording) { "$ some {wording}\n" } else { "$ broken\n" })
      }

      match style {
        :counted | :skipped_numbers => number.value += lost
        :counted_but_not_numbered => {}
        :unknown => number = Number { primes: number.primes + 1, value: 0 }
        :unknown_numbered_on => number.primes = max(number.primes, 1)
      }
    }

    lost = 0
    number.value += 1
    reading = if side is :first { "left{at} [right{at}]" } else { "[left{at}] right{at}" }
    text.add("{number.label()}. {reading}\n")
    if line.has_ruling { text.add("$ single ruling\n") }
    written.push(Written { fragment: name, label: number.label(), true_number: at + 1 })
  }

  if lost > 0 { text.add("$ rest broken\n") }
  text
}

fn inputs_for(first: Str, first_line: Str, second: Str, second_line: Str) -> Pair<Input> {
  Pair {
    first: Input { file_name: "a", contents: first, line: first_line },
    second: Input { file_name: "b", contents: second, line: second_line },
  }
}

// Checks what has to hold of any join, and returns the line that each original one is now in.
fn check_results(results: Results, written: [Written]) -> List<Line> {
  lines = reader.read(results.transcription, "joined").faces[0].columns[0].lines

  // The gaps say just what the numbers do, so numbers are primed after one of unknown length.
  for at, position in positions.of_lines(lines) {
    expect position.primes == lines[at].number.primes
    if position.primes == 0 { expect position == lines[at].number }
  }

  rows = csv.rows(results.concordance, ',')[1..]
  expect rows.map(row => "{row[0]} {row[2]}")
    == written.map(line => "{line.fragment} obverse {line.label}")
  expect Set.of(rows.map(row => row[3])).size == lines.size

  var homes = List<Line>()
  for row in rows {
    home = lines.first_where(line => "obverse {line.number.label()}" == row[3])
      else panic("the new reference is in the transcription")
    expect home.below.count(note => note.text.cut(':').0 == "# from {row[0]} {row[2]}") == 1
    homes.push(home)
  }

  homes
}

test "a true join puts each line where it was on the tablet" (
  above: List<TrueLine>,
  meeting: TrueLine,
  below: List<TrueLine>,
  is_split_between_lines: Bool,
) {
  middle: List<TrueLine> = if is_split_between_lines {
    [TrueLine { ..meeting, fate: :on_first }, TrueLine { ..meeting, fate: :on_second }]
  } else {
    [TrueLine { ..meeting, fate: :on_both }]
  }

  column = above + middle + below
  var written = List<Written>()
  first = transcribe(column, :first, edit written)
  second = transcribe(column, :second, edit written)
  first_at = written.find_where(line => line.true_number == above.size + 1) else panic("it's there")
  second_at = written.find_last_where(line => line.true_number == above.size + middle.size)
    else panic("it's there")

  results = run(
    inputs_for(first, written[first_at].label, second, written[second_at].label),
    if is_split_between_lines { :below } else { :same_line },
  )

  expect not results.transcription.contains("\n# CONFLICT")
  homes = check_results(results, written)
  expect homes[first_at].number.primes == homes[second_at].number.primes
  for i, home in homes {
    at = written[i].true_number - 1
    if home.number.primes == 0 { expect home.number.value == written[i].true_number }

    var sources = List<Text>()
    for j, other in homes {
      if other.number.primes != home.number.primes { continue }
      expect other.number.value - home.number.value
        == written[j].true_number - written[i].true_number
      if other.number == home.number { sources.push(written[j].fragment) }
    }

    expect home.text == match sources.join(" ") {
      "first" => "left{at} [right{at}]"
      "second" => "[left{at}] right{at}"
      else => "left{at} right{at}"
    }
  }
}

test "a mistaken join is refused, or else keeps every reading" (
  column: List<TrueLine>,
  first_pick: u8,
  second_pick: u8,
  placement: Placement,
) {
  var written = List<Written>()
  first = transcribe(column, :first, edit written)
  in_first = written.size
  second = transcribe(column, :second, edit written)
  if in_first == 0 or in_first == written.size { return }

  first_line = written[Int(first_pick) % in_first].label
  second_line = written[in_first + Int(second_pick) % (written.size - in_first)].label
  results = run(inputs_for(first, first_line, second, second_line), placement) catch Refusal(e) {
    expect e.message.starts_with("those lines can't meet")
    return
  }

  for i, home in check_results(results, written) {
    at = written[i].true_number - 1
    reading = if i < in_first { "left{at} [right{at}]" } else { "[left{at}] right{at}" }
    is_flagged = home.below.any(note => note.text.starts_with("# CONFLICT"))
    if is_flagged {
      expect home.below.any(note => note.text.ends_with(": {reading}"))
    } else {
      expect home.text == reading or home.text == "left{at} right{at}"
    }
  }
}

const sample = """
  @obverse
  @column 1'
  $ beginning broken
  1'. _\{d}[utu]_ a-na#? [...] x
  $ 2 lines broken
  4'. ⸢1(disz)⸣ |A.B| ba!(MA)
  @column 2'
  1. [x x]-li2
  $ rest broken
  @reverse
  1. a
  """

test "a damaged file is joined or refused, without a panic" (position: u16, byte: u8?) {
  var bytes = copy sample.bytes
  at = Int(position) % bytes.size
  if byte is some(new_byte) { bytes[at] = new_byte } else { bytes.truncate(at) }
  results = run(inputs_for(sample, "1'", bytes.utf8_lossy(), "1'"), :same_line) catch Refusal(_) {
    return
  }

  expect reader.read(results.transcription, "joined").name == "a + b"
}
