// A further pair of lines that meet, as it's given to --also.
import ./columns { Placement }
import ./numbers
import ./sides { Both }

// `lines` are references, which only the fragments can show to be right or wrong.
pub data Also { typed: Text, lines: Both<Text>, placement: Placement }

pub Also is Shown {
  fn text(self) -> Text { @typed }
}

pub Also is FromText {
  misfit = "must be a line, then =, over or under, and a line, with spaces between"

  fn read(text: Str) -> Also? { parse(text) }
}

// The words say where the first fragment's line is, and a placement where the second's is.
table placement_for(relation: Str) -> Placement? {
  "="     => :same_line
  "over"  => :below
  "under" => :above
  else    => none
}

fn parse(typed: Str) -> Also? {
  words = typed.words().list()
  relations =
    List.filled_by(words.size, at => at).filter(at => placement_for(words[at]) is not none)

  // A face's label may be such a word too, as in "edge under 1 = edge under 1'".
  at = try (relations.first_where(at => ends_in_line_number(words[..at])) else relations.first())
  if at == 0 or at == words.size - 1 { return none }
  Also {
    typed,
    lines: Both { first: words[..at].join(" "), second: words[at + 1..].join(" ") },
    placement: try placement_for(words[at]),
  }
}

fn ends_in_line_number(words: [Str]) -> Bool {
  last = words.last() else return false
  numbers.parse(last.cut(':').1 else last) is not none
}
