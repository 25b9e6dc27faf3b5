// The signs in a line of text, each with the marks that apply to it.
part proofs/signs

import unicode
import ./spelling { Brackets, Letter, Scan }

pub data Sign {
  name: Text,
  condition: Condition = :intact,
  joiner: Joiner = :space,  // what ties it to the sign before it
  flags: Text = "",         // the editor's ?, ! and *
  is_determinative: Bool = false,
  is_logogram: Bool = false,
}

// A sign that's `lost` has a name only because the editor restored it.
pub table Condition | opening: Str | closing: Str {
  intact            | ""           | ""
  damaged           | ""           | ""
  half_bracketed    | "⸢"          | "⸣"
  lost              | "["          | "]"
}

pub table Joiner | mark: Str {
  space          | " "
  hyphen         | "-"
  dot            | "."
  plus           | "+"
  colon          | ":"
  adjacent       | ""
}

// An ellipsis stands for any number of signs.
pub fn Sign.is_ellipsis(self) -> Bool { @name == "..." }

pub fn Sign.is_identified(self) -> Bool { @name != "..." and @name != "x" and @name != "X" }

// Returns true for one sign that's out of brackets, even if only its traces are left.
pub fn Sign.is_shown(self) -> Bool { @condition is not :lost and not @is_ellipsis() }

pub fn Sign.is_damaged(self) -> Bool { @condition is :damaged | :half_bracketed }

// The text has just the letters of these signs, in order. Each is in the brackets that its sign's
// condition calls for, and a # follows just the signs that are `damaged`.
pub spec fn spells(text: [u8], signs: [Sign]) -> Bool {
  spelling.letters(text) == letters_of(signs)
}

spec fn letters_of(signs: [Sign]) -> [Letter] { signs.flat_map(sign => letters_of_sign(sign)) }

spec fn letters_of_sign(sign: Sign) -> [Letter] {
  spelling.letters_of_name(sign.name, brackets_of(sign.condition))
    + if sign.condition is :damaged { [spelling.damage()] } else { [] }
}

spec fn brackets_of(condition: Condition) -> Brackets {
  match condition {
    :intact | :damaged => :outside
    :half_bracketed => :half
    :lost => :square
  }
}

// No bracket or # hides in the sign's name or its flags.
pub spec fn is_clean(sign: Sign) -> Bool {
  spelling.is_name(sign.name) and spelling.are_flags(sign.flags)
}

pub fn write(signs: [Sign]) -> Text {
  proved require every sign in signs { is_clean(sign) }
  claim spells(result, signs)

  var out = ""
  for at, sign in signs {
    invariant has_written(out, letters_of(signs[..at]), brackets_before(signs, at))

    before = signs.get(at - 1)
    after = signs.get(at + 1)
    if at > 0 { write_mark(edit out, sign.joiner.mark) }
    if sign.is_logogram and before?.is_logogram != true { write_mark(edit out, "_") }
    if before?.condition != sign.condition { write_mark(edit out, sign.condition.opening) }

    // Four dots straight after a sign would read as a dot and then an ellipsis.
    would_misread = sign.is_ellipsis() and sign.joiner is :adjacent and after?.joiner == :dot
    write_sign(edit out, sign, if would_misread { "…" } else { sign.name[..] })
    if after?.condition != sign.condition { write_mark(edit out, sign.condition.closing) }
    if sign.is_logogram and after?.is_logogram != true { write_mark(edit out, "_") }
  }

  out
}

fn write_sign(edit out: Text, sign: Sign, name: Str) {
  proved require is_clean(sign) and (name == sign.name or (name == "…" and sign.name == "..."))
  proved require has_written(out, spelling.letters(out), brackets_of(sign.condition))
  claim has_written(
    out,
    spelling.letters(old out) + letters_of_sign(sign),
    brackets_of(sign.condition),
  )

  if sign.is_determinative { write_mark(edit out, "\{") }
  proof writes_name(out, name)
  out.add(name)
  if sign.condition is :damaged { write_mark(edit out, "#") }
  proof spelling.scans_in_turn(Scan {}, out, sign.flags)
  out.add(sign.flags)
  if sign.is_determinative { write_mark(edit out, "}") }
}

fn write_mark(edit out: Text, mark: Str) {
  proved require scanned(out).correction is not :started and is_mark(mark)
  claim has_written(
    out,
    spelling.letters(old out) + if mark == "#" { [spelling.damage()] } else { [] },
    brackets_after(scanned(old out).brackets, mark),
  )

  proof scans_mark(scanned(out), mark)
  proof spelling.scans_in_turn(Scan {}, out, mark)
  out.add(mark)
}

type Unreadable {}

type Parser {
  rest: Str,
  signs: List<Sign> = [],
  joiner: Joiner = :adjacent,
  brackets: Condition = :intact,
  is_in_underscores: Bool = false,
  braces_start: Size? = none,  // how many signs came before the open brace
}

// Returns none for a line with any mark that `Sign` can't hold, such as a bracket inside a sign, so
// that no mark is ever dropped or moved.
pub fn parse(text: Str) -> List<Sign>? {
  claim if result is some(signs) {
    spells(text, signs) and every sign in signs { is_clean(sign) }
  }

  // Blank space in brackets is an old way to show lost signs.
  if text.contains("[]") or text.contains("[ ") or text.contains(" ]") { return none }

  var parser = Parser { rest: text }
  while not parser.rest.is_empty() {
    invariant parser.is_reading(spelling.letters(text))

    parser.read_next() catch Unreadable(_) { return none }
  }

  is_closed = parser.brackets is :intact
    and not parser.is_in_underscores
    and parser.braces_start is none
    and parser.joiner is :adjacent
  if is_closed and not parser.signs.is_empty() { parser.signs } else { none }
}

fn insist(condition: Bool) {
  if not condition { fail Unreadable {} }
}

fn Parser.eat(edit self, mark: Str) -> Bool {
  claim self == Parser { ..old self, rest: @rest }
  claim old @rest == if result { mark + @rest } else { @rest }
  claim if result {
    every start: Scan {
      spelling.scan(start, old @rest) == spelling.scan(spelling.scan(start, mark), @rest)
    }
  }

  @rest = @rest.strip_prefix(mark) else return false
  proof splits_scan(mark, @rest)
  true
}

fn Parser.read_next(edit self) {
  proved require @is_reading(@all_letters())
  claim if succeeds { @is_reading((old self).all_letters()) }

  proof scans_any_mark(@scanned())
  is_dot_first = @rest.starts_with("....") and @joiner is :adjacent and not @signs.is_empty()
  if not is_dot_first and (@eat("...") or @eat("…")) { return @add_sign("...") }
  if @read_bracket() or @read_joiner() or @read_flag() { return }

  if @eat("_") {
    @is_in_underscores = not @is_in_underscores
  } else if @eat("\{") {
    insist(@braces_start is none)
    @braces_start = @signs.size
  } else if @eat("}") {
    insist(@braces_start == @signs.size - 1 and @joiner is :adjacent)
    @braces_start = none
  } else {
    name = @read_name()
    proof spelling.scans_in_turn(@scanned(), name, @rest)
    proof spelling.scans_name(@scanned(), name)
    @add_sign(name)
  }
}

fn Parser.read_bracket(edit self) -> Bool {
  proved require @is_reading(@all_letters())
  claim if succeeds { @is_reading((old self).all_letters()) }
  claim if succeeds and not result { self == old self }

  proof scans_any_mark(@scanned())
  for condition in [Condition.lost, Condition.half_bracketed] {
    if @eat(condition.opening) {
      insist(@brackets is :intact)
      @brackets = condition
      return true
    }

    if @eat(condition.closing) {
      insist(@brackets == condition and @signs.last()?.condition == condition)
      @brackets = :intact
      return true
    }
  }

  false
}

fn Parser.read_joiner(edit self) -> Bool {
  proved require @is_reading(@all_letters())
  claim if succeeds { @is_reading((old self).all_letters()) }
  claim if succeeds and not result { self == old self }

  proof scans_any_mark(@scanned())
  for joiner in Joiner.all {
    if joiner is :adjacent or not @eat(joiner.mark) { continue }
    is_repeated_space = joiner is :space and @joiner is :space
    insist(not @signs.is_empty() and (@joiner is :adjacent or is_repeated_space))

    // A joiner is written outside the braces, which would change the phonetic complement in an{+e}.
    insist(@braces_start is none)
    @joiner = joiner
    return true
  }

  false
}

fn Parser.read_flag(edit self) -> Bool {
  proved require @is_reading(@all_letters())
  claim if succeeds { @is_reading((old self).all_letters()) }
  claim if succeeds and not result { self == old self }

  if @rest.get(0) is not some('#' | '?' | '!' | '*') { return false }

  mark = Text(@rest[..1])
  @rest = @rest[1..]
  correction = if mark == "!" { @read_parentheses() } else { "" }
  insist(@joiner is :adjacent)
  spec before = @signs
  proof reads_flag(@scanned(), mark, correction, @rest)
  edit sign = @signs.last() else fail Unreadable {}
  if mark == "#" {
    insist(sign.condition is :intact)
    sign.condition = :damaged
  } else {
    proof adds_flag(sign.flags, mark, correction)
    sign.flags.add(mark + correction)
  }

  proof splits_last(before)
  proof splits_last(@signs)
  prove @signs[..@signs.size - 1] == before[..before.size - 1]

  true
}

// Reads a name such as li2, 1/2(disz) or |GA2xAN|.
fn Parser.read_name(edit self) -> Text {
  claim if succeeds { old @rest == result + @rest and spelling.is_name(result) }

  if @eat("|") { return @read_group("|", "|") }

  (name, rest) = split_name(@rest)
  insist(not name.is_empty())
  @rest = rest
  parentheses = @read_parentheses()
  name + parentheses
}

// This is unicode.split_prefix_where, which has no claim about its prefix.
fn split_name(text: Str) -> (Str, Str) {
  claim text == result.0 + result.1 and (result.0 == "" or spelling.is_name(result.0))

  proof no_mark_is_in_a_name()
  var end: Size = 0
  for letter in text.chars {
    invariant end <= text.size and text.is_boundary(end) and text[end..] == _rest

    if not is_in_name(letter) { break }
    proof utf8_push(text[..end], Int(letter))
    prove text.bytes[..end + letter.utf8_size()] == text.bytes[..end] + utf8_of(Int(letter))
    end += letter.utf8_size()
  }

  (text[..end], text[end..])
}

fn Parser.read_parentheses(edit self) -> Text {
  claim if succeeds {
    old @rest == result + @rest and spelling.is_plain_text(result)
  }

  claim if succeeds {
    is_in_parentheses(result) or (result == "" and @rest.get(0) != '(')
  }

  if @eat("(") { @read_group("(", ")") } else { "" }
}

// Reads the rest of a group that has been opened, and returns all of it.
fn Parser.read_group(edit self, opening: Str, closing: Str) -> Text {
  proved require (opening == "(" and closing == ")") or (opening == "|" and closing == "|")
  claim if succeeds {
    opening + old @rest == result + @rest and spelling.is_plain_text(result) and result.size > 1
  }

  claim if succeeds and opening == "(" { is_in_parentheses(result) }

  (inside, some(rest)) = @rest.cut_text(closing) else fail Unreadable {}
  for letter in inside.chars {
    insist(is_in_name(letter) or letter is '.' | '+' | '&' | '%' | '×' | '|' | '(' | ')')
  }

  proof no_mark_is_in_a_name()
  prove if closing == ")" { not inside.has(')') }
  @rest = rest
  "{opening}{inside}{closing}"
}

fn is_in_name(letter: Char) -> Bool {
  letter is '\'' | '’' | ',' | '/' | '@' | '~'
    or unicode.is_letter(letter)
    or unicode.category(letter) is :decimal_number | :other_number | :nonspacing_mark
}

fn Parser.add_sign(edit self, name: Str) {
  proved require @is_reading(@all_letters()) and spelling.is_name(name)
  claim @rest == old @rest and @brackets == old @brackets and @is_reading(@all_letters())
  claim if succeeds {
    letters_of(@signs)
      == letters_of(old @signs) + spelling.letters_of_name(name, brackets_of(@brackets))
  }

  var sign = Sign {
    name,
    condition: @brackets,
    is_determinative: @braces_start is not none,
    is_logogram: @is_in_underscores,
  }

  if @signs.last() is some(before) {
    insist(@joiner is not :adjacent or can_touch(before, sign))
    sign.joiner = @joiner
  }

  @signs.push(sign)
  @joiner = :adjacent
}

// Two names with nothing between them would read as one, unless one of them is in braces.
pub fn can_touch(left: Sign, right: Sign) -> Bool {
  left.is_determinative or right.is_determinative
}
