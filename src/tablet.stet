// Joins two whole fragments, face by face.
import ./columns { Placement }
import ./combining { Combined }
import ./faces { Move }
import ./flags
import ./fragment { Face, Fragment }
import ./references { Location }
import ./sides { Both, Side }

// A line of each fragment, and how the second's meets the first's.
pub data Pair { lines: Both<Location>, placement: Placement }

pub data Joined { tablet: Fragment, moves: List<Move> }

pub type Mismatch = same_name | different_faces

pub fn join(fragments: Both<Fragment>, pairs: [Pair]) -> Joined {
  proved require fragments.first.is_tidy() and fragments.second.is_tidy()
  claim if succeeds { result.tablet.is_tidy() }
  claim if succeeds {
    every move in result.moves { is_true_move(move, fragments.on(move.side), result.tablet) }
  }

  if fragments.first.name == fragments.second.name { fail Mismatch.same_name }
  for pair in pairs {
    if pair.face_in(fragments, :first) != pair.face_in(fragments, :second) {
      fail Mismatch.different_faces
    }
  }

  var tablet = join_headers(fragments.first, fragments.second), moves = List<Move>()
  names = face_names(fragments)
  for at, name in names {
    invariant tablet.faces.size == at
      and every i, face in tablet.faces { face.is_tidy() and face.name == names[i] }
    invariant every move in moves { is_true_move(move, fragments.on(move.side), tablet) }

    pieces = Both {
      first: piece_of(fragments.first, name),
      second: piece_of(fragments.second, name),
    }

    on_face = pairs.filter(pair => pair.face_in(fragments, :first) == name)
    joined = faces.join(pieces, on_face.map(pair => pair.within_face()))
    tablet.faces.push(joined.face)
    moves.append(joined.moves)
  }

  Joined { tablet, moves }
}

fn Pair.face_in(self, fragments: Both<Fragment>, side: Side) -> Str {
  fragments.on(side).faces[@lines.on(side).face].name
}

fn Pair.within_face(self) -> faces.Pair {
  faces.Pair {
    columns: Both { first: @lines.first.column, second: @lines.second.column },
    lines: columns.Pair {
      lines: Both { first: @lines.first.line, second: @lines.second.line },
      placement: @placement,
    },
  }
}

// The move is of one of the fragment's lines, and names the line that holds it now.
pub spec fn is_true_move(move: Move, whole: Fragment, tablet: Fragment) -> Bool {
  any original in references.text_lines(whole.faces) {
    original.file_line == move.file_line and any face in tablet.faces {
      faces.holds_at(face, move.to, whole.name, original, move.outcome)
    }
  }
}

fn join_headers(first: Fragment, second: Fragment) -> Fragment {
  var header = Combined()
  header.append(:first, first.notes)
  header.add(:second, second.notes)
  var tablet = Fragment {
    id: "{first.id} + {second.id}",
    name: "{first.name} + {second.name}",
    object: first.object else second.object,
    notes: header.notes,
  }

  if second.object is some(object) and tablet.object != object {
    tablet.notes.push(flags.other_object(second.name, object))
  }

  tablet
}

// Returns the faces that either fragment has, in reading order.
fn face_names(fragments: Both<Fragment>) -> List<Text> {
  claim every i in 0..result.size {
    every j in 0..i { result[j] != result[i] }
  }

  var names = List<Text>()
  for side in Side.all {
    for face in fragments.on(side).faces { names.push_unique(face.name) }
  }

  names.sorted_by(name => Int(fragment.face_kind(name) else panic("the reader checks each face")))
}

fn piece_of(whole: Fragment, name: Str) -> faces.Piece {
  claim result.fragment == whole.name and result.face.name == name
  claim if whole.is_tidy() { result.face.is_tidy() }
  claim every line in references.lines_of_face(result.face.name, result.face.columns) {
    references.text_lines(whole.faces).has(line)
  }

  face = whole.faces.first_where(face => face.name == name) else Face { name, heading: name }
  has_text_on_reverse = whole.faces.any(other => other.name == "reverse" and other.has_text())
  faces.Piece { fragment: whole.name, face, has_text_on_reverse }
}
