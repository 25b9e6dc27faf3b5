// Why signs are read and written with their own brackets.
part of signs

spec fn scanned(out: [u8]) -> Scan { spelling.scan(Scan {}, out) }

spec fn has_written(out: [u8], letters: [Letter], brackets: Brackets) -> Bool {
  spelling.is_at(scanned(out), letters, brackets)
}

// Brackets stay open between two signs that are in the same condition.
spec fn brackets_before(signs: [Sign], at: Int) -> Brackets {
  if 0 < at < signs.size and signs[at - 1].condition == signs[at].condition {
    brackets_of(signs[at].condition)
  } else {
    :outside
  }
}

spec fn is_mark(mark: [u8]) -> Bool {
  spelling.is_idle(mark)
    or mark == ""
    or mark == "#"
    or mark == "["
    or mark == "]"
    or mark == "⸢"
    or mark == "⸣"
}

spec fn brackets_after(before: Brackets, mark: [u8]) -> Brackets {
  if mark == "[" { return :square }
  if mark == "⸢" { return :half }
  if mark == "]" or mark == "⸣" { :outside } else { before }
}

proof fn scans_mark(start: Scan, mark: [u8]) {
  require start.correction is not :started, is_mark(mark)
  claim spelling.scan(start, mark) == Scan {
    letters: start.letters + if mark == "#" { [spelling.damage()] } else { [] },
    brackets: brackets_after(start.brackets, mark),
    correction: if mark == "" { start.correction } else { :absent },
  }

  if spelling.is_idle(mark) { spelling.scans_idle(start, mark) }
}

proof fn writes_name(out: Str, name: Str) {
  require scanned(out).correction is not :started, spelling.is_name(name) or name == "…"

  spec brackets = scanned(out).brackets
  claim has_written(
    out + name,
    spelling.letters(out) + spelling.letters_of_name(name, brackets),
    brackets,
  )
  claim spelling.letters_of_name("…", brackets) == spelling.letters_of_name("...", brackets)

  spelling.scans_name(scanned(out), name)
  spelling.scans_in_turn(Scan {}, out, name)
}

spec fn Parser.scanned(self) -> Scan {
  Scan { letters: letters_of(@signs), brackets: brackets_of(@brackets) }
}

// The letters of the signs so far, and then those of the text that's left.
spec fn Parser.all_letters(self) -> [Letter] { spelling.scan(@scanned(), @rest).letters }

spec fn Parser.is_reading(self, letters: [Letter]) -> Bool {
  @all_letters() == letters
    and @brackets is not :damaged
    and every sign in @signs { is_clean(sign) }
}

proof fn scans_any_mark(start: Scan) {
  require start.correction is :absent
  claim every mark: Text {
    if spelling.is_idle(mark) { spelling.scan(start, mark) == start }
  }

  claim spelling.scan(start, "[") == Scan { ..start, brackets: :square }
  claim spelling.scan(start, "⸢") == Scan { ..start, brackets: :half }
  claim spelling.scan(start, "]") == Scan { ..start, brackets: :outside }
  claim spelling.scan(start, "⸣") == Scan { ..start, brackets: :outside }
  claim spelling.is_name("...") and spelling.letters_of_name("...", start.brackets).size == 0
}

proof fn splits_scan(a: Str, b: Str) {
  claim every start: Scan {
    spelling.scan(start, a + b) == spelling.scan(spelling.scan(start, a), b)
  } by {
    spelling.scans_in_turn(start, a, b)
  }
}

proof fn splits_last(signs: [Sign]) {
  require signs.size > 0
  claim letters_of(signs)
    == letters_of(signs[..signs.size - 1]) + letters_of_sign(signs[signs.size - 1])
}

spec fn is_in_parentheses(text: [u8]) -> Bool {
  text.size >= 2
    and text[0] == '('
    and text[text.size - 1] == ')'
    and not text[1..text.size - 1].has(')')
}

spec fn is_flag(mark: [u8], correction: [u8]) -> Bool {
  if correction == "" {
    mark == "?" or mark == "!" or mark == "*"
  } else {
    mark == "!" and is_in_parentheses(correction)
  }
}

proof fn scans_flag(start: Scan, mark: Str, correction: Str) {
  require start.correction is not :started, is_flag(mark, correction)
  claim spelling.scan(start, mark + correction) == Scan {
    ..start,
    correction: if mark == "!" and correction == "" { :may_start } else { :absent },
  }

  if correction != "" {
    inside = correction.bytes[1..correction.size - 1]
    spelling.scans_correction(start, inside)
  }
}

proof fn reads_flag(start: Scan, mark: Str, correction: Str, rest: Str) {
  require start.correction is :absent,
    is_flag(mark, correction) or (mark == "#" and correction == "")
  require if mark == "!" and correction == "" { rest.get(0) != '(' }
  claim spelling.scan(start, mark + correction + rest).letters
    == spelling.scan(
      Scan { ..start, letters: start.letters + if mark == "#" { [spelling.damage()] } else { [] } },
      rest,
    ).letters

  spelling.scans_in_turn(start, mark + correction, rest)
  if mark == "#" { spelling.scans_marks(start) } else { scans_flag(start, mark, correction) }
}

proof fn adds_flag(flags: Str, mark: Str, correction: Str) {
  require spelling.are_flags(flags), is_flag(mark, correction)
  claim spelling.are_flags(flags + (mark + correction))

  prove every start: Scan {
    if start.correction is not :started {
      spelling.is_at(
        spelling.scan(start, flags + (mark + correction)),
        start.letters,
        start.brackets,
      )
    }
  } by {
    spelling.scans_in_turn(start, flags, mark + correction)
    scans_flag(spelling.scan(start, flags), mark, correction)
  }
}

// The build looks these up in Unicode's tables.
const is_any_mark_in_names: Bool = is_in_name('[')
  or is_in_name(']')
  or is_in_name('⸢')
  or is_in_name('⸣')
  or is_in_name('#')
  or is_in_name('!')
  or is_in_name('(')

proof fn no_mark_is_in_a_name() {
  claim not is_any_mark_in_names
  claim every letter: Char {
    if is_in_name(letter) { spelling.is_plain(Int(letter)) and letter != '(' }
  }
}
