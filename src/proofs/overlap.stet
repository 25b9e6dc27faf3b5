// Why the table of scores finds a way to fit two readings just when there is one.
part of overlap

// Returns true if the search's own moves lead from this place to the end of both readings.
spec fn can_finish(first: [Sign], second: [Sign], edges: Edges?, i: Int, j: Int) -> Bool {
  decreases first.size - i + second.size - j

  if not (0 <= i <= first.size and 0 <= j <= second.size) { return false }

  has_ellipsis =
    (i < first.size and first[i].name == "...") or (j < second.size and second[j].name == "...")
  (i == first.size and j == second.size)
    or (i < first.size
      and has_ellipsis
      and allows(edges, is_on_clay(first[i]), false, i, j)
      and can_finish(first, second, edges, i + 1, j))
    or (j < second.size
      and has_ellipsis
      and allows(edges, false, is_on_clay(second[j]), i, j)
      and can_finish(first, second, edges, i, j + 1))
    or (i < first.size
      and j < second.size
      and agree(first[i], second[j])
      and allows(edges, is_on_clay(first[i]), is_on_clay(second[j]), i, j)
      and can_finish(first, second, edges, i + 1, j + 1))
}

spec fn allows(edges: Edges?, first_shows: Bool, second_shows: Bool, i: Int, j: Int) -> Bool {
  if edges is some(known) and first_shows != second_shows {
    if first_shows { j <= known.second_start } else { i >= known.first_end }
  }
}

spec fn has_score(scores: Scores, i: Int, j: Int) -> Bool {
  scores.cells.get(i * scores.width + j) is some(some(_))
}

spec fn is_scored_from(scores: Scores, first: [Sign], second: [Sign], i: Int, j: Int) -> Bool {
  scores.width == second.size + 1 and every row in 0..=first.size {
    every column in 0..=second.size {
      if row > i or (row == i and column >= j) {
        has_score(scores, row, column) == can_finish(first, second, scores.edges, row, column)
      }
    }
  }
}

proof fn finds_only_fits(first: [Sign], second: [Sign], edges: Edges?, i: Int, j: Int) {
  decreases first.size - i + second.size - j
  claim if can_finish(first, second, edges, i, j) { can_fit(first, second, i, j, none) }

  if i <= first.size and j <= second.size {
    if i < first.size { finds_only_fits(first, second, edges, i + 1, j) }
    if j < second.size { finds_only_fits(first, second, edges, i, j + 1) }
    if i < first.size and j < second.size { finds_only_fits(first, second, edges, i + 1, j + 1) }
  }
}

// After a sign that only the second reading shows, the first can show no more.
proof fn first_has_ended(first: [Sign], second: [Sign], edges: Edges, i: Int, j: Int) {
  require are_edges(edges, first, second)
  decreases first.size - i + second.size - j
  claim if can_fit(first, second, i, j, 3) { i >= edges.first_end }

  if i <= first.size and j <= second.size {
    if i < first.size { first_has_ended(first, second, edges, i + 1, j) }
    if j < second.size { first_has_ended(first, second, edges, i, j + 1) }
    if i < first.size and j < second.size { first_has_ended(first, second, edges, i + 1, j + 1) }
  }
}

proof fn misses_no_fit(
  first: [Sign],
  second: [Sign],
  edges: Edges?,
  i: Int,
  j: Int,
  least_rank: Int?,
) {
  require if edges is some(known) {
    are_edges(known, first, second)
      and least_rank is some(least)
      and (least >= 2 or j <= known.second_start)
  }

  decreases first.size - i + second.size - j
  claim if can_fit(first, second, i, j, least_rank) { can_finish(first, second, edges, i, j) }

  if not (0 <= i <= first.size and 0 <= j <= second.size) { return }
  if edges is some(known) {
    first_has_ended(first, second, known, i, j + 1)
    first_has_ended(first, second, known, i + 1, j + 1)
  }

  if i < first.size and may_follow(least_rank, :first(first[i])) {
    misses_no_fit(first, second, edges, i + 1, j, raised(least_rank, :first(first[i])))
  }

  if j < second.size {
    misses_no_fit(first, second, edges, i, j + 1, raised(least_rank, :second(second[j])))
  }

  if i < first.size and j < second.size and may_follow(least_rank, :both(first[i], second[j])) {
    misses_no_fit(
      first,
      second,
      edges,
      i + 1,
      j + 1,
      raised(least_rank, :both(first[i], second[j])),
    )
  }
}
