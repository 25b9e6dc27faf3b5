// The signs in a line of text, each with the marks that apply to it.
import unicode

pub data Sign {
  name: Text,
  condition: Condition = :intact,
  joiner: Joiner = :space,  // what ties it to the sign before it
  flags: Text = "",         // the editor's ?, ! and *
  is_determinative: Bool = false,
  is_logogram: Bool = false,
}

// A sign that's `lost` has a name only because the editor restored it.
pub table Condition | opening: Str | closing: Str {
  intact            | ""           | ""
  damaged           | ""           | ""
  half_bracketed    | "⸢"          | "⸣"
  lost              | "["          | "]"
}

pub table Joiner | mark: Str {
  space          | " "
  hyphen         | "-"
  dot            | "."
  plus           | "+"
  colon          | ":"
  adjacent       | ""
}

// An ellipsis stands for any number of signs.
pub fn Sign.is_ellipsis(self) -> Bool { @name == "..." }

pub fn Sign.is_identified(self) -> Bool { @name != "..." and @name != "x" and @name != "X" }

// Returns true for one sign that's out of brackets, even if only its traces are left.
pub fn Sign.is_shown(self) -> Bool { @condition is not :lost and not @is_ellipsis() }

pub fn Sign.is_damaged(self) -> Bool { @condition is :damaged | :half_bracketed }

pub fn write(signs: [Sign]) -> Text {
  var out = ""
  for at, sign in signs {
    before = signs.get(at - 1)
    after = signs.get(at + 1)
    if at > 0 { out.add(sign.joiner.mark) }
    if sign.is_logogram and before?.is_logogram != true { out.add("_") }
    if before?.condition != sign.condition { out.add(sign.condition.opening) }

    // Four dots straight after a sign would read as a dot and then an ellipsis.
    would_misread = sign.is_ellipsis() and sign.joiner is :adjacent and after?.joiner == :dot
    name = if would_misread { "…" } else { sign.name[..] }
    marked = name + (if sign.condition is :damaged { "#" } else { "" }) + sign.flags
    out.add(if sign.is_determinative { "\{{marked}}" } else { marked })
    if after?.condition != sign.condition { out.add(sign.condition.closing) }
    if sign.is_logogram and after?.is_logogram != true { out.add("_") }
  }

  out
}

type Unreadable {}

type Parser {
  rest: Str,
  signs: List<Sign> = [],
  joiner: Joiner = :adjacent,
  brackets: Condition = :intact,
  is_in_underscores: Bool = false,
  braces_start: Size? = none,  // how many signs came before the open brace
}

// Returns none for a line with any mark that `Sign` can't hold, such as a bracket inside a sign, so
// that no mark is ever dropped or moved.
pub fn parse(text: Str) -> List<Sign>? {
  // Blank space in brackets is an old way to show lost signs.
  if text.contains("[]") or text.contains("[ ") or text.contains(" ]") { return none }

  var parser = Parser { rest: text }
  while not parser.rest.is_empty() {
    parser.read_next() catch Unreadable(_) { return none }
  }

  is_closed = parser.brackets is :intact
    and not parser.is_in_underscores
    and parser.braces_start is none
    and parser.joiner is :adjacent
  if is_closed and not parser.signs.is_empty() { parser.signs } else { none }
}

fn insist(condition: Bool) {
  if not condition { fail Unreadable {} }
}

fn Parser.eat(edit self, mark: Str) -> Bool {
  @rest = @rest.strip_prefix(mark) else return false
  true
}

fn Parser.read_next(edit self) {
  is_dot_first = @rest.starts_with("....") and @joiner is :adjacent and not @signs.is_empty()
  if not is_dot_first and (@eat("...") or @eat("…")) { return @add_sign("...") }
  if @read_bracket() or @read_joiner() or @read_flag() { return }

  if @eat("_") {
    @is_in_underscores = not @is_in_underscores
  } else if @eat("\{") {
    insist(@braces_start is none)
    @braces_start = @signs.size
  } else if @eat("}") {
    insist(@braces_start == @signs.size - 1 and @joiner is :adjacent)
    @braces_start = none
  } else {
    @add_sign(@read_name())
  }
}

fn Parser.read_bracket(edit self) -> Bool {
  for condition in [Condition.lost, Condition.half_bracketed] {
    if @eat(condition.opening) {
      insist(@brackets is :intact)
      @brackets = condition
      return true
    }

    if @eat(condition.closing) {
      insist(@brackets == condition and @signs.last()?.condition == condition)
      @brackets = :intact
      return true
    }
  }

  false
}

fn Parser.read_joiner(edit self) -> Bool {
  for joiner in Joiner.all {
    if joiner is :adjacent or not @eat(joiner.mark) { continue }
    is_repeated_space = joiner is :space and @joiner is :space
    insist(not @signs.is_empty() and (@joiner is :adjacent or is_repeated_space))
    @joiner = joiner
    return true
  }

  false
}

fn Parser.read_flag(edit self) -> Bool {
  if @rest.get(0) is not some('#' | '?' | '!' | '*') { return false }

  mark = Text(@rest[..1])
  @rest = @rest[1..]
  correction = if mark == "!" { @read_parentheses() } else { "" }
  insist(@joiner is :adjacent)
  edit sign = @signs.last() else fail Unreadable {}
  if mark == "#" {
    insist(sign.condition is :intact)
    sign.condition = :damaged
  } else {
    sign.flags.add(mark + correction)
  }

  true
}

// Reads a name such as li2, 1/2(disz) or |GA2xAN|.
fn Parser.read_name(edit self) -> Text {
  if @eat("|") { return "|{@read_group("|")}|" }

  (name, rest) = unicode.split_prefix_where(@rest, is_in_name)
  insist(not name.is_empty())
  @rest = rest
  name + @read_parentheses()
}

fn Parser.read_parentheses(edit self) -> Text {
  if @eat("(") { "({@read_group(")")})" } else { "" }
}

fn Parser.read_group(edit self, closing: Str) -> Text {
  (inside, some(rest)) = @rest.cut_text(closing) else fail Unreadable {}
  for letter in inside.chars {
    insist(is_in_name(letter) or letter is '.' | '+' | '&' | '%' | '×' | '|' | '(' | ')')
  }

  @rest = rest
  inside
}

fn is_in_name(letter: Char) -> Bool {
  letter is '\'' | '’' | ',' | '/' | '@' | '~'
    or unicode.is_letter(letter)
    or unicode.category(letter) is :decimal_number | :other_number | :nonspacing_mark
}

fn Parser.add_sign(edit self, name: Str) {
  var sign = Sign {
    name,
    condition: @brackets,
    is_determinative: @braces_start is not none,
    is_logogram: @is_in_underscores,
  }

  if @signs.last() is some(before) {
    insist(@joiner is not :adjacent or can_touch(before, sign))
    sign.joiner = @joiner
  }

  @signs.push(sign)
  @joiner = :adjacent
}

// Two names with nothing between them would read as one, unless one of them is in braces.
pub fn can_touch(left: Sign, right: Sign) -> Bool {
  left.is_determinative or right.is_determinative
}
