// Compares a join with the same one without its gaps of columns, or its lost reverse.
import ./command { Input }
import ./dollar_lines { Said }
import ./notes { Note }
import ./reader
import ./sides { Both, Side }

fn is_outer(said: Said) -> Bool { said is :some_columns | :one_column | :no_reverse }

type OuterOrOther = Said
  where is_outer(it) or it is :counted(_) | :rest_of_column | :ruling | :rest_blank

type FewSaid = List<OuterOrOther> where it.size <= 3
type LineCount = Int where 0 <= it <= 2
type Index = Int where 0 <= it <= 3

data DrawnColumn { lines: LineCount, end: FewSaid }

// What a piece has of the obverse's columns 2 to 5.
data DrawnPiece { top: FewSaid, columns: [DrawnColumn?; 4], is_primed: Bool, has_reverse: Bool }

fn DrawnPiece.column(self, at: Int) -> DrawnColumn? {
  if 0 <= at < 4 { @columns[at] } else { none }
}

fn DrawnPiece.start(self) -> Int {
  @columns.find_where(column => column is not none) else panic("it has the shared column")
}

fn DrawnPiece.said_on_top(self) -> List<Said> {
  @top.filter(said => said is :some_columns | :one_column)
}

// A piece only says that columns are lost where it lacks the next one.
fn DrawnPiece.said_under(self, at: Int) -> List<Said> {
  column = @column(at) else return []
  column.end.filter(said => said is not :some_columns | :one_column or @column(at + 1) is none)
}

fn DrawnPiece.label(self, at: Int) -> Text {
  if @is_primed { "{at - @start() + 1}'" } else { "{at + 2}" }
}

fn written(all: [Said], has_outer: Bool) -> Text {
  dollar_lines.written(all.filter(said => has_outer or not is_outer(said)))
}

fn DrawnPiece.input(self, side: Side, shared: Index, has_outer: Bool) -> Input {
  var contents = "@obverse\n" + written(@said_on_top(), has_outer)
  for at in 0..4 {
    column = @column(at) else continue
    contents.add("@column {@label(at)}\n")
    for line in 1..=column.lines { contents.add("{line}. a#\n") }
    contents.add(written(@said_under(at), has_outer))
  }

  contents.add(if @has_reverse { "@reverse\n1. b#\n" } else { "@reverse\n" })
  Input { file_name: side.name, contents, line: "o {@label(shared)}:1" }
}

fn joined(pieces: Both<DrawnPiece>, shared: Index, has_outer: Bool) -> command.Results {
  inputs = Both {
    first: pieces.first.input(:first, shared, has_outer),
    second: pieces.second.input(:second, shared, has_outer),
  }

  command.run(inputs, :same_line)
}

fn DrawnPiece.with_text_in(take self, at: Index) -> DrawnPiece {
  column = @column(at) else DrawnColumn { lines: 1, end: [] }
  @columns[at] = DrawnColumn { ..column, lines: max(column.lines, 1) }
  self
}

// What should be written under that column, or with none, above the first.
fn expected(pieces: Both<DrawnPiece>, column: Int?) -> List<Note> {
  var lines = List<Text>()
  for side in Side.all {
    (own, other) = (pieces.on(side), pieces.on(side.other()))
    (all, neighbor) = match column {
      some(at) => (own.said_under(at), at + 1)
      none => (own.said_on_top(), own.start() - 1)
    }

    new = all.filter(said => is_outer(said)).map(said => {
      is_filled = if said is :no_reverse {
        other.has_reverse
      } else {
        (other.column(neighbor)?.lines else 0) > 0
      }

      if is_filled { said.text().replace("$", "# {side.name} alone:") } else { said.text() }
    })

    lines.append(new.filter(line => not lines.has(line)))
  }

  lines.filter_map(line => notes.parse(line))
}

test "lost columns and a lost reverse stay until they're supplied, and stand for no lines" (
  joins: List<(DrawnPiece, DrawnPiece, Index)>,
) {
  for (first, second, shared) in joins {
    pieces = Both { first: first.with_text_in(shared), second: second.with_text_in(shared) }
    without = joined(pieces, shared, false)
    var whole = reader.read(without.transcription, "joined")
    whole.faces[0].notes.append(expected(pieces, none))
    present =
      [0, 1, 2, 3].filter(at => Side.all.any(side => pieces.on(side).column(at) is not none))
    for index, at in present {
      whole.faces[0].columns[index].end.append(expected(pieces, at))
    }

    results = joined(pieces, shared, true)
    expect results.transcription == whole.transcription() and results.flags == without.flags
  }
}
