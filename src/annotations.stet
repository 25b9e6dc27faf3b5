// The comments that a join adds to a transcription.
import ./notes { Note }
import ./references { Reference }

// What became of an original line. `flag` is for the cataloger to look at.
pub table Outcome | flag: Str? {
  single          | none
  merged          | none
  conflict        | "CONFLICT: the two readings below disagree"
  ambiguous       | "CHECK: the two readings below fit together in more than one way"
  uncompared      | "CHECK: the two readings below have marks that can't be compared"
}

pub fn check(question: Str) -> Note { notes.comment("CHECK: {question}") }

pub fn no_room(fragment: Str) -> Note {
  check("{fragment} counts more lost lines above this line than the join leaves room for")
}

pub fn not_blank(fragment: Str) -> Note {
  check("{fragment} says the rest is blank, but this line follows")
}

pub fn is_flag(note: Note) -> Bool {
  note.text.starts_with("# CONFLICT:") or note.text.starts_with("# CHECK:")
}

// A line that two fragments share quotes the reading of each. If they couldn't be merged, the
// quotes are more than provenance, since nothing else keeps both readings.
pub fn source(fragment: Str, reference: Reference, reading: Str, outcome: Outcome) -> Note {
  claim result.text.starts_with("# from ")
  claim if outcome is not :single { result.text.ends_with(reading.trim_end()) }
  claim result.is_provenance == (outcome is :single | :merged)

  quote = if outcome is :single { "" } else { ": {reading}" }
  text = "from {fragment} {reference.label()}{quote}"
  if outcome.flag is none {
    notes.provenance(text.trim_end())
  } else {
    notes.comment(text.trim_end())
  }
}

// Turns a $ line that's true of one fragment, but not of the joined tablet, into a comment.
pub fn as_comment(fragment: Str, note: Note) -> Note {
  claim result.kind is :comment
  claim if note.kind is :comment { result == note } else { result.is_provenance }

  description = note.text.strip_prefix("$") else return note
  notes.provenance("{fragment} alone: {description.trim()}".trim_end())
}
