// The lines of a transcription that are neither text nor headings.
import unicode
import ./numbers { Count }

// Provenance is a comment that this join adds just to say what one fragment had. Its words can't
// show that, since a file's own comment may have the same ones.
pub type Note {
  pub readonly kind: Kind,
  pub readonly text: Text,
  pub readonly is_provenance: Bool = false,
}
  claim (@kind is :comment) == not @text.starts_with("$")
  claim if @is_provenance { @kind is :comment }

pub type Kind =
  | comment     // a # line
  | remark      // a $ line that stands for no lost lines, such as a ruling
  | gap(Size?)  // a $ line that may stand for lost lines, and how many if that's known exactly

// Catalogers word gaps too freely for any list, so a $ line is a gap unless it has one of these.
const words_for_remark: List<Text> = [
  "blank", "drawing", "erased", "erasure", "impression", "ruling", "rulings", "seal", "space",
  "uninscribed",
]

// These make it a gap even so, and only a gap that has one can be of known length.
const words_for_loss: List<Text> = [
  "break", "broken", "damaged", "destroyed", "effaced", "eroded", "gap", "illegible", "lacuna",
  "lost", "missing", "traces", "worn",
]

// A remark with one of each says that no more text follows.
const words_for_rest: List<Text> = ["remainder", "rest"]
const words_for_blank: List<Text> = ["blank", "uninscribed"]

// Any other word, such as "about" or "least", makes a count an estimate.
const filler_words: List<Text> = ["a", "are", "away", "is", "line", "lines", "of", "off"]

const spelled_counts: List<Text> = [
  "one", "two", "three", "four", "five", "six", "seven", "eight", "nine", "ten",
]

pub fn comment(text: Str) -> Note { Note { kind: :comment, text: "# {text}" } }

pub fn provenance(text: Str) -> Note { Note { ..comment(text), is_provenance: true } }

pub fn gap(length: Size?) -> Note {
  claim result.kind == :gap(length)
  claim match length {
    none => result.text == "$ (gap of unknown length)"
    some(1) => result.text == "$ 1 line missing"
    some(count) => result.text == "$ " + signed_decimal(count) + " lines missing"
  }

  lines = length else return Note { kind: :gap(none), text: "$ (gap of unknown length)" }
  noun = if lines == 1 { "line" } else { "lines" }
  Note { kind: :gap(lines), text: "$ {lines} {noun} missing" }
}

pub fn parse(text: Str) -> Note? {
  claim (result is not none)
    == (text.starts_with("#") or text.starts_with(">>") or text.starts_with("$"))
  claim if result is some(note) { note.text == text and not note.is_provenance }

  if text.starts_with("#") or text.starts_with(">>") { return Note { kind: :comment, text } }
  Note { kind: kind_of_description(try text.strip_prefix("$")), text }
}

fn kind_of_description(description: Str) -> Kind {
  lowered = description.lower_ascii()
  words = spaced_words(lowered)
  if not words.any(word => is_word_for_loss(word.trim_suffix("?"))) {
    return if has_any_word(lowered, words_for_remark) { :remark } else { :gap(none) }
  }

  names_lines = words.any(word => is_word_for_line(word))
  others = words.filter(word => not is_word_for_loss(word) and not filler_words.has(word))
  [number] = others else return :gap(none)

  // In "line 3 broken", the number says which line, and not how many.
  is_label = any at in 1..words.size { words[at] == number and is_word_for_line(words[at - 1]) }
  :gap(if names_lines and not is_label { parse_length(number) } else { none })
}

fn is_word_for_line(word: Str) -> Bool { word == "line" or word == "lines" }

fn spaced_words(lowered: Str) -> List<Text> {
  lowered.words().map(word => Text(word.trim_chars(ascii_set("().,;"))))
}

// Splits at any punctuation too.
fn bare_words(lowered: Str) -> List<Str> {
  unicode
    .split_where(lowered, c => not unicode.is_letter(c) and not unicode.is_digit(c))
    .filter(word => not word.is_empty())
}

fn has_any_word(lowered: Str, wanted: [Text]) -> Bool {
  bare_words(lowered).any(word => wanted.any(each_word => each_word == word))
}

fn is_word_for_loss(word: Str) -> Bool { words_for_loss.any(each_word => each_word == word) }

fn parse_length(word: Text) -> Count? {
  if spelled_counts.find(word) is some(at) { Count.of(at + 1) } else { numbers.parse_count(word) }
}

pub fn Note.is_gap(self) -> Bool { @kind is :gap(_) }

pub fn Note.repeats(self, other: Note) -> Bool { @kind == other.kind and @text == other.text }

pub fn Note.is_seal(self) -> Bool {
  @kind is :remark and has_any_word(@text.lower_ascii(), ["seal"])
}

pub fn Note.says_rest_is_blank(self) -> Bool {
  if @kind is not :remark { return false }
  lowered = @text.lower_ascii()
  has_any_word(lowered, words_for_rest) and has_any_word(lowered, words_for_blank)
}

pub fn Note.says_columns_are_lost(self) -> Bool {
  if not @is_gap() { return false }
  lowered = @text.lower_ascii()
  words = bare_words(lowered)
  any at, word in words {
    word == "columns" or (word == "column" and words.get(at - 1) is some("1" | "one"))
  }
}

pub fn Note.says_reverse_is_lost(self) -> Bool {
  if not @is_gap() { return false }
  words = spaced_words(@text.trim_prefix("$").lower_ascii()).filter(word => not word.is_empty())
  words is ["reverse", loss] | [loss, "reverse"] and is_word_for_loss(loss.trim_suffix("?"))
}

pub spec fn has_no_gap(notes: [Note]) -> Bool {
  every note in notes { note.kind is not :gap(_) }
}

pub spec fn gaps_in(notes: [Note]) -> [Note] { notes.filter(note => note.kind is :gap(_)) }

pub spec fn without_provenance(notes: [Note]) -> [Note] {
  notes.filter(note => not note.is_provenance)
}

pub spec fn known_loss(notes: [Note]) -> Int {
  notes.sum(note => if note.kind is :gap(some(length)) { length } else { 0 })
}

// Returns how many lines the notes say are lost, or none if a gap's length is unknown.
pub fn lost_lines(notes: [Note]) -> Size? {
  claim (result is none) == notes.any(note => note.kind is :gap(none))
  claim if result is some(lost) { lost == known_loss(notes) }

  var total: Size = 0
  for note in notes {
    if note.kind is :gap(length) { total += try length }
  }

  total
}

// Returns how many lines the notes count as lost. A gap of unknown length among them may add more.
pub fn counted_lines(notes: [Note]) -> Int {
  claim result == known_loss(notes)

  notes.sum(note => if note.kind is :gap(some(length)) { length } else { 0 })
}

pub fn drop_provenance(edit notes: List<Note>) { notes.retain(note => not note.is_provenance) }

// Splits the notes before the first $ line.
pub fn split_comments(notes: [Note]) -> ([Note], [Note]) {
  at = notes.find_where(note => note.kind is not :comment) else notes.size
  (notes[..at], notes[at..])
}

pub fn split_at_gap(notes: [Note]) -> ([Note], [Note]) {
  at = notes.find_where(note => note.is_gap()) else notes.size
  (notes[..at], notes[at..])
}

pub fn split_after_gaps(notes: [Note]) -> ([Note], [Note]) {
  claim has_no_gap(result.1)

  at = notes.find_last_where(note => note.is_gap()).map(last => last + 1) else 0
  (notes[..at], notes[at..])
}
