import ./signs { Condition }

// Merges the readings in both orders, which have to agree.
fn merged(first: Str, second: Str) -> Text {
  text = merge(first, second, false)
  expect merge(second, first, false) == text
  text
}

test "a restoration leaves its brackets only where the other fragment has the sign" {
  expect merged("a-na [be-li2-ia]", "[a-na] be-li2-ia") == "a-na be-li2-ia"
  expect merged("a-na [be-li2-ia]", "[...]-li2#-ia") == "a-na [be]-li2#-ia"
  expect merged("a-[na be]-li2", "[a-na be]-li2") == "a-[na be]-li2"
  expect merged("a-na [be-li2-ia]", "[x x] x-x-ia") == "a-na [be-li2]-ia"
}

test "damage and doubt are kept" {
  expect merged("a-na# [be]", "[a]-na? ⸢be⸣") == "a-na#? ⸢be⸣"
  expect merged("[a?-na?]", "a-[na]") == "a-[na?]"
  expect merged("a [x x]", "[...] x") == "a [x] x"
  expect merged("a x [...]", "[...] x c") == "a x [...] x c"
  expect merged("a-na be-[...]", "[...]-ia") == "a-na be-[...]-ia"
}

test "readings that fit in just one way are merged without evidence" {
  expect merged("a udu [...]", "[x] udu# u2") == "a udu# u2"
}

test "an ellipsis may stand for no signs" { expect merged("a ... b", "[a b]") == "a b" }

test "determinatives and logograms keep their marks" {
  expect merged(`_{d}[utu lugal]_`, `[...] _lugal_`) == `_{d}[utu] lugal_`
  expect merged(`{d}[x]`, `[...] utu`) == `{d}utu`
  expect merged(`[x]{ki}`, `a [x]`) == `a{ki}`
  expect merged(`{x}[x]`, `a-[x]`) == `a-[x]`
  expect merged(`{x}na`, `a x`) == `a-na`
}

test "a word that runs into a [...] stays one word when the other piece fills it" {
  expect merged("a-na be-[...]", "[x x x] li2") == "a-na be-li2"
  expect merged(`{d}[...]`, "[x] utu") == `{d}utu`
  expect merged("be-[...]", "[x] x [...]") == "be-x [...]"
}

test "readings that disagree aren't merged" {
  expect merge(
    "a-na be-li2",
    each("a-na szar-ri", "a-na [szar-ri]", "a na be-li2"),
    false,
  ) fails :conflict
}

test "a determinative, a logogram or a correction makes a different reading" {
  (first, second) = each(
    (`{d}utu`, "[d ...]"),
    ("_e2_ [...]", "[e2] gal"),
    ("ba!(MA) [...]", "ba!(NA) ab"),
    ("ba? [...]", "ba! ab"),
  )
  expect merge(first, second, each(true, false)) fails :conflict
  expect merge(second, first, false) fails :conflict
}

test "readings that fit in several ways, or can't be compared, aren't merged" {
  expect merge("[a b a]", "[...] a [...]", each(true, false)) fails :ambiguous
  expect merge("a [...] c [...]", "[...] b [x] d", false) fails :ambiguous
  expect merge("a-n[a]", "[a]-na", false) fails :unreadable
}

test "each x stays a sign of its own, even if that puts either piece first in turn" {
  expect merged("x x [...] a# [...] x", "[...] x x a# x [...]") == "x x [...] x x a# x [...] x"
}

test "traces don't settle a tie if the two ways furthest apart keep equally many" {
  expect merge("x [...] a# [...] x", "[...] x a# x [...]", false) fails :ambiguous
}

test "a phonetic complement isn't rewritten as a determinative" {
  expect merge(`an{+e} [ki]`, "[...] ki", false) fails :unreadable
}

test "knowing which fragment is on the left settles their order" {
  expect merge("[...] a [...]", "[...] b [...]", false) fails :ambiguous
  expect merge("[...] a [...]", "[...] b [...]", true) == "[...] a [...] b [...]"
  expect merge("a-na [...]", "[...] na-bi", true) == "a-na [...] na-bi"
  expect merge("a [... c ...]", "[... b x] d", true) == "a [... c ... b x] d"
}

test "--beside outweighs evidence that would put the first piece's signs or traces on the right" {
  expect merge("[...] a# [...]", "[...] b a#", false) == "[...] b a#"
  expect merge("[...] a# [...]", "[...] b a#", true) == "[...] a# [...] b a#"
  expect merge("[...] a# [...]", "[...] x a#", true) == "[...] a# [...] x a#"
  expect merge("[...] a# x [...]", "[...] a# [...]", true) == "[...] a# x [...] a# [...]"
}

test "the evidence chooses among the ways that keep the sides" {
  expect merge("[...] a# b a# [...]", "[...] a# [...]", true) == "[...] a# b a# [...]"
  expect merge("[a] b [a ...]", "[...] a [...]", true) == "[a] b a [...]"
}

test "if only sharing an undamaged sign keeps the sides, the line is flagged" {
  expect merge(
    "[...] udu [...]",
    each("udu [...]", "udu# [...]"),
    each(true, false),
  ) fails :ambiguous
}

test "that's so even if the line would be merged in another way without --beside" {
  expect merge("[...] a [...]", "a [a]", false) == "a a"
  expect merge("[...] a [...]", "a [a]", true) fails :ambiguous
}

test "an undamaged sign is shared with --beside if it's shared without" {
  expect merge("[...] a b# [...]", "a b# c", each(true, false)) == "a b# c"
  expect merge("a-na [...]", "a na be", each(true, false)) fails :conflict
}

test "traces aren't a name, so --beside can take them for the other piece's sign" {
  expect merge("[...] x [...]", "udu [...]", true) == "udu [...]"
}

test "if no way keeps the sides, --beside changes nothing" {
  expect merge("[a-na] be-li2", "a-na [be-li2]", each(true, false)) == "a-na be-li2"
  expect merge("[...] b", "a [...]", each(true, false)) == "a [...] b"
}

// What two catalogers make of one sign of a tablet.
type Fate = on_first | on_second | split | gone
type Guess = restored | counted | not_counted

fn transcribe(tablet: [(Fate, Guess, Guess)], own: Fate) -> Text {
  var words = List<Text>()
  for at, (fate, first_guess, second_guess) in tablet {
    word = match (fate, if own is :on_first { first_guess } else { second_guess }) {
      (_, _) if fate == own => "sign{at}"
      (:split, _) => "sign{at}#"
      (_, :restored) => "[sign{at}]"
      (_, :counted) => "[x]"
      (_, :not_counted) => "[...]"
    }

    if word != "[...]" or words.last() != word { words.push(word) }
  }

  words.join(" ")
}

test "true readings never conflict, and merging them shows just the signs that survive" (
  tablet: List<(Fate, Guess, Guess)>,
) {
  if tablet.is_empty() { return }
  text = merge(transcribe(tablet, :on_first), transcribe(tablet, :on_second), false) catch e {
    expect e == :ambiguous
    return
  }

  var survivors = List<Text>()
  for at, (fate, _, _) in tablet {
    if fate is not :gone { survivors.push("sign{at}") }
  }

  line = signs.parse(text) else panic("a merged line is readable")
  shown = line.filter(sign => sign.condition is not :lost).map(sign => sign.name)
  expect shown == survivors
}

table Flag  | text: Str {
  unflagged | ""
  doubtful  | "?"
  corrected | "!"
  replaced  | "!(MA)"
}

// All that can be written around a sign, apart from its damage.
data Marks {
  joiner: Joiner = :space,
  flag: Flag = :unflagged,
  is_determinative: Bool = false,
  is_logogram: Bool = false,
}

fn Marks.on(self, name: Str, condition: Condition) -> Sign {
  Sign {
    name,
    condition,
    joiner: @joiner,
    flags: @flag.text,
    is_determinative: @is_determinative,
    is_logogram: @is_logogram,
  }
}

// Unlike `signs.write`, this gives each sign brackets of its own.
fn spell(line: [Sign]) -> Text {
  var text = ""
  for at, sign in line {
    var word = match sign.condition {
      :intact => "{sign.name}{sign.flags}"
      :damaged => "{sign.name}#{sign.flags}"
      :half_bracketed => "⸢{sign.name}⸣{sign.flags}"
      :lost => "[{sign.name}{sign.flags}]"
    }

    if sign.is_determinative { word = "\{{word}}" }
    if sign.is_logogram { word = "_{word}_" }
    if at > 0 {
      has_braces = sign.is_determinative or line[at - 1].is_determinative
      text.add(if sign.joiner is :adjacent and not has_braces { "-" } else { sign.joiner.mark })
    }

    text.add(word)
  }

  text
}

fn signs_of(line: Str) -> List<Sign> { signs.parse(line) else panic("the line is readable") }

// A model of what two readings of one place come to, which is none if they disagree.
fn one_sign(a: Sign, b: Sign) -> Sign? {
  var both: List<Sign> = [a, b]
  if both.any(sign => sign.name != "x") {
    both.retain(sign => sign.name != "x")
    readings = both.map(sign => (sign.name, sign.is_determinative, sign.is_logogram))
    if Set.of(readings).size > 1 { return none }
  }

  if both.any(sign => sign.condition is not :lost) {
    both.retain(sign => sign.condition is not :lost)
  }

  flags = both.map(sign => sign.flags).filter(flag => not flag.is_empty())
  if both[0].name != "x" and Set.of(flags).size > 1 { return none }
  most_damaged = both.first_where(sign => sign.condition is not :intact) else both[both.size - 1]
  Sign { ..most_damaged, flags: flags.first() else "" }
}

test "any two signs, with any marks, are merged or conflict as the model says" {
  var all = List<Sign>()
  for name in ["a", "b", "x"] {
    for condition in Condition.all {
      for flag in Flag.all {
        all.push(Marks { flag }.on(name, condition))
        all.push(Marks { flag, is_determinative: true }.on(name, condition))
        all.push(Marks { flag, is_logogram: true }.on(name, condition))
      }
    }
  }

  for a in all {
    for b in all {
      match one_sign(a, b) {
        some(sign) => expect merge_signs([a], [b], false) == [sign]
        none => expect merge_signs([a], [b], false) fails :conflict
      }
    }
  }
}

data TrueSign { marks: Marks, fate: Fate, first_guess: Guess, second_guess: Guess }

// A cataloger doubts each restoration, and knows nothing about a sign that isn't restored.
fn transcribe_marks(whole: [Sign], tablet: [TrueSign], own: Fate) -> Text {
  var line = List<Sign>()
  for at, sign in whole {
    guess = if own is :on_first { tablet[at].first_guess } else { tablet[at].second_guess }
    written = match (tablet[at].fate, guess) {
      (fate, _) if fate == own => sign
      (:split, _) => Sign { ..sign, condition: :damaged }
      (_, :restored) => Sign { ..sign, condition: :lost, flags: "?" }
      (_, :counted) => Sign { name: "x", condition: :lost, joiner: sign.joiner }
      (_, :not_counted) => Sign { name: "...", condition: :lost }
    }

    if written.name != "..." or line.last()?.name != "..." { line.push(written) }
  }

  spell(line)
}

test "merging true readings gives each sign its own brackets, marks and word division" (
  drawn: List<TrueSign>,
) {
  if drawn.is_empty() { return }
  check_true_line(drawn, false)

  // --beside is only true of a line that has the first piece's signs on the left.
  order = [Fate.on_first, :gone, :split, :on_second]
  check_true_line(drawn.sorted_by(sign => order.find(sign.fate) else panic("it's listed")), true)
}

fn check_true_line(tablet: [TrueSign], is_beside: Bool) {
  whole = signs_of(spell(List.filled_by(tablet.size, at => tablet[at].marks.on("ṣa{at}", :intact))))
  first = transcribe_marks(whole, tablet, :on_first)
  second = transcribe_marks(whole, tablet, :on_second)
  line = signs_of(merge(first, second, is_beside)) catch e {
    expect e == :ambiguous and (first + second).contains("...")
    return
  }

  var expected = List<Sign>()
  for at, sign in whole {
    is_restored = tablet[at].first_guess is :restored or tablet[at].second_guess is :restored
    match tablet[at].fate {
      :on_first | :on_second => expected.push(sign)
      :split => expected.push(Sign { ..sign, condition: :damaged })
      :gone => if is_restored { expected.push(Sign { ..sign, condition: :lost, flags: "?" }) }
    }
  }

  named = line.filter(sign => sign.name.starts_with("ṣa"))
  expect each_sign(named, is_beside) == each_sign(expected, is_beside)

  // Two names that are next to each other in a reading stay so, and are divided as they were.
  for reading in [signs_of(first), signs_of(second)] {
    for division in divisions(reading) { expect divisions(line).has(division) }
  }
}

// --beside settles a tie even if that only orders two restorations, so those may be in any order.
fn each_sign(line: [Sign], is_beside: Bool) -> List<Text> {
  line
    .sorted_by(sign => if is_beside and sign.condition is :lost { sign.name[..] } else { "" })
    .map(sign => spell([sign]))
}

fn divisions(line: [Sign]) -> List<Text> {
  List
    .filled_by(line.size - 1, at => line[at].name + line[at + 1].joiner.mark + line[at + 1].name)
    .filter(pair => pair.count("ṣa") == 2)
}

// What a cataloger writes for lost signs, knowing at most how many they are.
fn lost_signs(count: Int, is_counted: Bool) -> List<Sign> {
  if not is_counted { return [Sign { name: "...", condition: :lost }] }
  List.filled(count, Sign { name: "x", condition: :lost })
}

test "the word division at a break is kept, whichever piece gives it" (
  left: List<Marks>,
  right: List<Marks>,
) {
  if left.is_empty() or right.is_empty() { return }
  marks = left + right
  whole = signs_of(spell(List.filled_by(marks.size, at => marks[at].on("ṣa{at}", :intact))))
  joiner = whole[left.size].joiner
  for (first_counts, second_counts) in [(true, true), (true, false), (false, true)] {
    for knowing in Side.all {
      var first = whole[..left.size] + lost_signs(right.size, first_counts)
      var second = lost_signs(left.size, second_counts) + whole[left.size..]
      first[left.size].joiner = if knowing is :first { joiner } else { :space }
      second[second.size - right.size].joiner = if knowing is :second { joiner } else { :space }
      expect spell(merge_signs(first, second, true)) == spell(whole)
      expect spell(merge_signs(second, first, false)) == spell(whole)
    }
  }
}

// The signs on two pieces of one line. Names repeat, but none is damaged on both pieces, since
// that's how a sign looks when the break runs through it.
table LeftSign  | reading: Str | text: Str {
  sheep         | "udu"        | "udu"
  damaged_sheep | "udu"        | "udu#"
  half_sheep    | "udu"        | "⸢udu⸣"
  ox            | "gu4"        | "gu4"
}

table RightSign | reading: Str | text: Str {
  sheep         | "udu"        | "udu"
  ox            | "gu4"        | "gu4"
  damaged_ox    | "gu4"        | "gu4#"
  half_ox       | "gu4"        | "⸢gu4⸣"
}

fn tidy(line: Str) -> Text { signs.write(signs_of(line)) }

test "every sign on the clay is kept once, however the names repeat" (
  left: List<LeftSign>,
  right: List<RightSign>,
) {
  if left.is_empty() or right.is_empty() { return }
  start = left.map(sign => sign.text).join(" ")
  end = right.map(sign => sign.text).join(" ")

  // The break runs through a sign.
  expect merge("{start} u2# [...]", "[...] u2# {end}", each(true, false))
    == tidy("{start} u2# {end}")

  // It runs between two, though it might not if one piece ends as the other starts.
  whole = tidy("{start} [...] {end}")
  expect merge("{start} [...]", "[...] {end}", true) == whole
  could_overlap = any count in 1..=min(left.size, right.size) {
    left.last_items(count).map(sign => sign.reading)
      == right.first_items(count).map(sign => sign.reading)
  }

  if could_overlap {
    expect merge("{start} [...]", "[...] {end}", false) fails :ambiguous
    expect merge("[...] {end}", "{start} [...]", false) fails :ambiguous
  } else {
    expect merged("{start} [...]", "[...] {end}") == whole
  }
}

// A slow model of merging, which lists every way to fit two readings together.
fn every_way(first: [Sign], second: [Sign]) -> List<List<Step>> {
  if first.is_empty() and second.is_empty() { return [[]] }

  var ways = List<List<Step>>()
  match (first.first(), second.first()) {
    (some(a), some(b)) if a.name == "..." and b.name == "..." => {
      ways.append(starting_with(:both(a, b), first[1..], second))
      ways.append(starting_with(:both(a, b), first, second[1..]))
    }
    (some(a), b) if a.name == "..." => {
      ways.append(every_way(first[1..], second))
      if b is some(sign) {
        ways.append(starting_with(:second(sign), first, second[1..]))
      }
    }
    (a, some(b)) if b.name == "..." => {
      ways.append(every_way(first, second[1..]))
      if a is some(sign) { ways.append(starting_with(:first(sign), first[1..], second)) }
    }
    (some(a), some(b)) if one_sign(a, b) is not none =>
      ways.append(starting_with(:both(a, b), first[1..], second[1..]))
    else => {}
  }

  var distinct = List<List<Step>>()
  for way in ways { distinct.push_unique(way) }
  distinct
}

fn starting_with(step: Step, first: [Sign], second: [Sign]) -> List<List<Step>> {
  every_way(first, second).map(rest => [step] + rest)
}

// In the order that they have to come in.
type ShownBy = first_only | both | second_only

fn shown_by(step: Step) -> ShownBy? {
  match step {
    :both(a, b) if a.condition is not :lost and b.condition is not :lost => :both
    :first(a) | :both(a, _) if a.condition is not :lost => :first_only
    :second(b) | :both(_, b) if b.condition is not :lost => :second_only
    else => none
  }
}

fn has_sides_in_order(way: [Step]) -> Bool {
  way.filter_map(step => shown_by(step)).map(shown => Int(shown)).is_sorted()
}

fn is_evidence(step: Step) -> Bool {
  :both(a, b) = step else return false
  if a.name != b.name or a.name == "x" or a.name == "..." { return false }
  a.condition is :lost
    or b.condition is :lost
    or (a.condition is not :intact and b.condition is not :intact)
}

// Tells which of the readings has a sign at each place, as in "AA=B". A dot is for two ellipses.
fn pattern_of(way: [Step]) -> Text {
  way
    .map(step => match step {
      :first(_) => "A"
      :second(_) => "B"
      :both(a, _) => if a.name == "..." { "." } else { "=" }
    })
    .join("")
}

table Word   | text: Str {
  a          | "a"
  damaged_a  | "a#"
  restored_a | "[a]"
  b          | "b"
  damaged_b  | "⸢b⸣"
  restored_b | "[b]"
  traces     | "x"
  lost_sign  | "[x]"
  lost_signs | "[...]"
}

type Words = List<Word> where it.size <= 4

data Reading { is_open_on_left: Bool, words: Words, is_open_on_right: Bool }

fn Reading.signs(self) -> List<Sign> {
  text = @words.map(word => word.text).join(" ")
  before = if @is_open_on_left or @words.is_empty() { "[...] " } else { "" }
  after = if @is_open_on_right { " [...]" } else { "" }
  signs.parse("{before}{text}{after}".trim()) else panic("the line is readable")
}

type Merge = merged(List<Sign>) | flagged(Obstacle)

fn try_merge(first: [Sign], second: [Sign], is_beside: Bool) -> Merge {
  :merged(merge_signs(first, second, is_beside) catch obstacle { return :flagged(obstacle) })
}

fn try_combine(way: [Step], first: [Sign], second: [Sign]) -> Merge {
  :merged(combine(way, first, second) catch obstacle { return :flagged(obstacle) })
}

fn shares_undamaged_name(step: Step) -> Bool {
  step is :both(a, b)
    and a.name == b.name
    and a.name != "x"
    and shown_by(step) == ShownBy.both
    and (a.condition is :intact or b.condition is :intact)
}

// What comes of picking that way. The model checks the pick without --beside on its own.
fn try_way(way: [Step], first: [Sign], second: [Sign], is_beside: Bool) -> Merge {
  if is_beside and way.any(step => shares_undamaged_name(step)) {
    without = best_way(first, second, false) catch _ { return :flagged(:ambiguous) }
    if without != way { return :flagged(:ambiguous) }
  }

  try_combine(way, first, second)
}

fn check_against_model(first: [Sign], second: [Sign], is_beside: Bool) {
  actual = try_merge(first, second, is_beside)
  var ways = every_way(first, second)
  if is_beside {
    ways.retain(way => has_sides_in_order(way))
    if ways.is_empty() {
      expect actual == try_merge(first, second, false)
      return
    }
  }

  most = ways.map(way => way.count(step => is_evidence(step))).max() else {
    expect actual == :flagged(:conflict)
    return
  }

  best = ways.filter(way => way.count(step => is_evidence(step)) == most)
  side_by_side = best.filter(way => {
    pattern = pattern_of(way).replace(".", "")
    not pattern.contains("=") and not pattern.contains("BA")
  })

  if is_beside and not side_by_side.is_empty() {
    expect side_by_side.any(way => actual == try_combine(way, first, second))
  } else if best is [only] {
    expect actual == try_way(only, first, second, is_beside)
  } else if best.any(way => identified_steps(way) != identified_steps(best[0])) {
    expect actual == :flagged(:ambiguous)
  } else {
    most_traces = best.map(way => count_traces(way)).max()
    remaining = best.filter(way => count_traces(way) == most_traces)
    is_tied = remaining.any(way => places_of(way) != places_of(remaining[0]))
    if is_tied or (remaining.size < best.size and do_extremes_tie(best)) {
      expect actual == :flagged(:ambiguous)
    } else if remaining is [only] {
      expect actual == try_way(only, first, second, is_beside)
    } else {
      // A reading has "[...] [...]", and all that's open is how many of those are written.
      expect actual == :flagged(:ambiguous)
        or remaining.any(way => actual == try_way(way, first, second, is_beside))
    }
  }
}

// Like the pattern, but ellipses that stand together count as one.
fn places_of(way: [Step]) -> Text {
  var pattern = pattern_of(way)
  while pattern.contains("..") { pattern = pattern.replace("..", ".") }
  pattern
}

// Counts the x that the merged line would have.
fn count_traces(way: [Step]) -> Int {
  way.count(step => match step {
    :first(sign) | :second(sign) => sign.name == "x"
    :both(a, b) => a.name == "x" and b.name == "x"
  })
}

// Compares the ways that have the first reading furthest to the left and to the right.
fn do_extremes_tie(ways: [List<Step>]) -> Bool {
  ordered = ways.sorted_by(way => pattern_of(way).bytes.filter_map(mark => "A=B".find(mark)))
  count_traces(ordered[0]) == count_traces(ordered[ordered.size - 1])
}

// Readings that are mostly traces and breaks, around a sign that the break may run through.
table Scrap   | text: Str {
  traces      | "x"
  lost_sign   | "[x]"
  lost_signs  | "[...]"
  open_traces | "x [...]"
  name        | "b"
}

type Scraps = List<Scrap> where it.size <= 3

fn scraps_around(middle: Str, halves: [Scraps; 2]) -> List<Sign> {
  signs_of(halves.map(half => half.map(scrap => scrap.text).join(" ")).join(" {middle} ").trim())
}

test "traces never hide a tie" (first: [Scraps; 2], second: [Scraps; 2]) {
  for is_beside in [false, true] {
    check_against_model(scraps_around("a#", first), scraps_around("a#", second), is_beside)
  }
}

test "the evidence chooses among the ways to fit, and --beside among those that keep the sides" (
  pairs: List<(Reading, Reading)>,
) {
  for (first, second) in pairs {
    for is_beside in [false, true] {
      check_against_model(first.signs(), second.signs(), is_beside)
    }
  }
}

fn with_marks(reading: Reading, marks: [Marks?]) -> List<Sign> {
  var line = reading.signs()
  for at in 0..line.size {
    if marks[at] is some(own) { line[at] = own.on(line[at].name, line[at].condition) }
  }

  signs_of(spell(line))
}

test "readings with any marks are fitted as the model says" (
  pairs: List<(Reading, [Marks?; 6], Reading, [Marks?; 6])>,
) {
  for (first, first_marks, second, second_marks) in pairs {
    for is_beside in [false, true] {
      check_against_model(
        with_marks(first, first_marks),
        with_marks(second, second_marks),
        is_beside,
      )
    }
  }
}

fn count_whole(line: [Sign]) -> Int {
  line.count(sign => sign.name != "x" and sign.condition is :intact)
}

test "no undamaged sign is lost to a merge that only --beside makes" (
  pairs: List<(Reading, Reading)>,
) {
  for (left, right) in pairs {
    (first, second) = (left.signs(), right.signs())
    :merged(line) = try_merge(first, second, true) else continue
    if count_whole(line) != count_whole(first) + count_whole(second) {
      expect try_merge(first, second, false) == :merged(line)
    }
  }
}
