// The comments that a join adds to say what each fragment had.
import ./notes { Note }
import ./references { Reference }

// What became of an original line.
pub type Outcome = single | merged | conflict | ambiguous | uncompared

// A line that two fragments share quotes the reading of each. If they couldn't be merged, the
// quotes are more than provenance, since nothing else keeps both readings.
pub fn source(fragment: Str, reference: Reference, reading: Str, outcome: Outcome) -> Note {
  claim result.text.starts_with("# from ")
  claim if outcome is not :single { result.text.ends_with(reading.trim_end()) }
  claim result.is_provenance == (outcome is :single | :merged)

  quote = if outcome is :single { "" } else { ": {reading}" }
  text = "from {fragment} {reference.label()}{quote}"
  if outcome is :single | :merged {
    notes.provenance(text.trim_end())
  } else {
    notes.comment(text.trim_end())
  }
}

// Turns a $ line that's true of one fragment, but not of the joined tablet, into a comment.
pub fn as_comment(fragment: Str, note: Note) -> Note {
  claim result.kind is :comment
  claim if note.kind is :comment { result == note } else { result.is_provenance }

  description = note.text.strip_prefix("$") else return note
  notes.provenance("{fragment} alone: {description.trim()}".trim_end())
}
