// Why no two columns of a joined face have the same number, and its moves are true.
part of faces

proof fn groups_differ(placed: [Placed]) {
  require column_order.are_grouped(placed)
  decreases placed.size

  spec groups = placed.chunks_by(column => column.number)
  claim every group in groups { placed.has(group[0]) }
  claim every i in 0..groups.size {
    every j in 0..i { groups[j][0].number != groups[i][0].number }
  }

  if placed.size > 0 {
    rest = placed[groups[0].size..]
    groups_differ(rest)
    prove groups[1..] == rest.chunks_by(column => column.number)
    prove if rest.size > 0 { rest[0].number != placed[0].number }
    prove every column in rest { column.number != placed[0].number }
  }
}

proof fn stays_true(
  move: columns.Move,
  pieces: Both<columns.Piece>,
  moved: Move,
  piece: Piece,
  face: Face,
  at: Int,
) {
  spec own = pieces.on(move.side)

  require 0 <= at < face.columns.size, columns.is_true_move(move, pieces, face.columns[at].lines)
  require own.fragment == piece.fragment,
    moved.file_line == move.file_line,
    moved.outcome == move.outcome
  require moved.to
    == Reference { face: face.name, column: face.columns[at].number, line: move.number }
  require every line in references.lines_of_column(own.face, own.column) {
    references.lines_of_face(piece.face.name, piece.face.columns).has(line)
  }

  claim is_true_move(moved, piece, face)
}
