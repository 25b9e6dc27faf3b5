// The flags for the cataloger to look at: how each is worded, and the list of those on a tablet.
import ./annotations { Outcome }
import ./fragment { Fragment }
import ./notes { Note }
import ./numbers { Number }
import ./references { Reference }

pub fn for_outcome(outcome: Outcome) -> Note? {
  match outcome {
    :single | :merged => none
    :conflict => notes.comment("CONFLICT: the two readings below disagree")
    :ambiguous => check("the two readings below fit together in more than one way")
    :uncompared => check("the two readings below have marks that can't be compared")
  }
}

pub fn unplaced_part(own: Str, other: Str) -> Note {
  check("the join doesn't fix where this part of {own} lies among the lines of {other}")
}

pub fn unprimed_after_gap(name: Str, written: Number) -> Note {
  check("{name} calls this line {written.label()}, but it follows a gap of unknown length")
}

pub fn no_room(name: Str) -> Note {
  check("{name} counts more lost lines above this line than the join leaves room for")
}

pub fn not_blank(name: Str) -> Note {
  check("{name} says the rest is blank, but this line follows")
}

pub fn unplaced_column(own: Str, other: Str) -> Note {
  check("the join doesn't fix where this column of {own} lies among those of {other}")
}

pub fn moved_column(name: Str) -> Note {
  check("{name} has this column before one with fewer primes, so it may be out of order")
}

pub fn other_object(name: Str, object: Str) -> Note { check("{name} calls the object @{object}") }

fn check(question: Str) -> Note { notes.comment("CHECK: {question}") }

pub fn is_flag(note: Note) -> Bool {
  note.text.starts_with("# CONFLICT:") or note.text.starts_with("# CHECK:")
}

// Lists the flags for the cataloger, each with the line or heading above it. Those that an earlier
// join left are among them, until someone deletes them.
pub fn list(tablet: Fragment) -> List<Text> {
  var found = flags_in(tablet.notes, tablet.name)
  for face in tablet.faces {
    found.append(flags_in(face.notes, face.name))
    for column in face.columns {
      heading = if column.number is some(number) { " column {number.label()}" } else { "" }
      var place = face.name + heading
      found.append(flags_in(column.comments, place))
      for line in column.lines {
        found.append(flags_in(line.above, place))
        place = Reference { face: face.name, column: column.number, line: line.number }.label()
        found.append(flags_in(line.below, place))
      }

      found.append(flags_in(column.end, place))
    }
  }

  found
}

fn flags_in(written: [notes.Note], place: Str) -> List<Text> {
  written.filter(note => is_flag(note)).map(note => "{place}: {note.text.trim_prefix("# ")}")
}
