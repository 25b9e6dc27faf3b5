// What the brackets and damage marks of a line say about its letters, found by going along the text
// one character at a time. Only claims use this, and it shares nothing with the parser or the
// writer.
pub type Brackets = outside | half | square

pub spec data Letter { code: Int, brackets: Brackets }

// A correction is the (MA) of ba!(MA), which isn't part of the sign's name.
pub type Correction = absent | may_start | started

pub spec data Scan {
  letters: List<Letter> = [],
  brackets: Brackets = :outside,
  correction: Correction = :absent,
}

// Returns each character of the signs' names with the brackets that it's in, and each #.
pub spec fn letters(text: [u8]) -> [Letter] { scan(Scan {}, text).letters }

pub spec fn scan(start: Scan, text: [u8]) -> Scan {
  opaque
  scan_chars(start, utf8_chars(text))
}

spec fn scan_chars(start: Scan, chars: [Int]) -> Scan {
  code = chars.first() else return start
  scan_chars(next(start, code), chars[1..])
}

spec fn next(before: Scan, code: Int) -> Scan {
  if before.correction is :started {
    return if code == ')' { Scan { ..before, correction: :absent } } else { before }
  }

  if before.correction is :may_start and code == '(' {
    return Scan { ..before, correction: :started }
  }

  if code == '!' { return Scan { ..before, correction: :may_start } }

  now = Scan { ..before, correction: :absent }
  if code == '[' { return Scan { ..now, brackets: :square } }
  if code == Int('⸢') { return Scan { ..now, brackets: :half } }
  if code == ']' or code == Int('⸣') { return Scan { ..now, brackets: :outside } }
  if code == '#' { return Scan { ..now, letters: now.letters + [damage()] } }
  if is_punctuation(code) { return now }
  Scan { ..now, letters: now.letters + [Letter { code, brackets: now.brackets }] }
}

pub spec fn damage() -> Letter { Letter { code: '#', brackets: :outside } }

spec fn is_punctuation(code: Int) -> Bool {
  code is ' ' | '-' | '.' | '+' | ':' | '_' | '{' | '}' | '?' | '*' or code == Int('…')
}

// Returns true for a character that does nothing to those around it.
pub spec fn is_plain(code: Int) -> Bool {
  code is not '[' | ']' | '#' | '!' and code != Int('⸢') and code != Int('⸣')
}

pub spec fn is_plain_text(text: [u8]) -> Bool {
  every code in utf8_chars(text) { is_plain(code) }
}

pub spec fn is_name(text: [u8]) -> Bool { text.size > 0 and text[0] != '(' and is_plain_text(text) }

pub spec fn letters_of_name(name: [u8], brackets: Brackets) -> [Letter] {
  in_brackets(utf8_chars(name), brackets)
}

spec fn in_brackets(chars: [Int], brackets: Brackets) -> [Letter] {
  chars.filter(code => not is_punctuation(code)).map(code => Letter { code, brackets })
}

// Flags such as ?!(MA) add no letters, and leave the brackets as they were.
pub spec fn are_flags(text: [u8]) -> Bool {
  every start: Scan {
    if start.correction is not :started { is_at(scan(start, text), start.letters, start.brackets) }
  }
}

pub spec fn is_at(state: Scan, found: [Letter], brackets: Brackets) -> Bool {
  state.letters == found and state.brackets == brackets and state.correction is not :started
}

pub proof fn scans_in_turn(start: Scan, a: [u8], b: [u8]) {
  require is_utf8(a)
  claim scan(start, a + b) == scan(scan(start, a), b)

  scans_chars_in_turn(start, utf8_chars(a), utf8_chars(b))
}

proof fn scans_chars_in_turn(start: Scan, a: [Int], b: [Int]) {
  claim scan_chars(start, a + b) == scan_chars(scan_chars(start, a), b)

  if a.size > 0 { scans_chars_in_turn(next(start, a[0]), a[1..], b) }
}

pub proof fn scans_name(start: Scan, name: [u8]) {
  require is_utf8(name), is_name(name), start.correction is not :started
  claim scan(start, name) == Scan {
    letters: start.letters + letters_of_name(name, start.brackets),
    brackets: start.brackets,
  }

  scans_plain_chars(start, utf8_chars(name))
}

proof fn scans_plain_chars(start: Scan, chars: [Int]) {
  require every code in chars { is_plain(code) }
  require start.correction is :absent
    or (start.correction is :may_start and chars.size > 0 and chars[0] != '(')
  claim scan_chars(start, chars) == Scan {
    letters: start.letters + in_brackets(chars, start.brackets),
    brackets: start.brackets,
  }

  if chars.size > 0 { scans_plain_chars(next(start, chars[0]), chars[1..]) }
}

// What each of the marks does.
pub proof fn scans_marks(start: Scan) {
  require start.correction is not :started

  spec now = Scan { ..start, correction: :absent }
  claim scan(start, "") == start
  claim scan(start, "[") == Scan { ..now, brackets: :square }
  claim scan(start, "⸢") == Scan { ..now, brackets: :half }
  claim scan(start, "]") == Scan { ..now, brackets: :outside }
  claim scan(start, "⸣") == Scan { ..now, brackets: :outside }
  claim scan(start, "#") == Scan { ..now, letters: now.letters + [damage()] }
  claim scan(start, "!") == Scan { ..now, correction: :may_start }
}

pub spec fn is_idle(mark: [u8]) -> Bool {
  mark == "..." or mark == "…" or (mark.size == 1 and is_punctuation(mark[0]))
}

pub proof fn scans_idle(start: Scan, mark: [u8]) {
  require start.correction is not :started, is_idle(mark)
  claim scan(start, mark) == Scan { ..start, correction: :absent }
}

pub proof fn scans_correction(start: Scan, inside: [u8]) {
  require start.correction is not :started, is_utf8(inside), not inside.has(')')
  claim scan(start, "!(" + inside + ")") == Scan { ..start, correction: :absent }

  spec started = Scan { ..start, correction: :started }
  prove scan(start, "!(") == started
  prove scan(started, ")") == Scan { ..start, correction: :absent }
  stays_in_correction(started, inside)
  scans_in_turn(start, "!(", inside)
}

proof fn stays_in_correction(start: Scan, inside: [u8]) {
  require start.correction is :started, is_utf8(inside), not inside.has(')')
  claim scan_chars(start, utf8_chars(inside)) == start

  if inside.size > 0 { stays_in_correction(start, inside[utf8_width(inside[0])..]) }
}
