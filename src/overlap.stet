// Finds how two readings of one line lie over each other. Each is a pattern for the whole line, in
// which x is any one sign and an ellipsis is any number of them.
part proofs/overlap

import ./signs { Sign }

// One place in the line. A sign stands alone where the other reading has an ellipsis.
pub type Step = first(Sign) | second(Sign) | both(Sign, Sign)

// What makes a way to fit the readings the best: the most evidence, or that and then the most x
// that stay signs of their own.
pub type Ranking = by_evidence | by_evidence_then_traces

// Of the best ways to fit the readings together, the two furthest apart. They're equal if there's
// only one.
pub data Fits { first_leftmost: List<Step>, first_rightmost: List<Step> }

// Which of the readings to go on by one sign.
type Move = first | both | second

// Where the signs out of brackets end in the first reading, and where they start in the second.
type Edges { first_end: Size, second_start: Size }

// For each place in the two readings, the best score for the rest, or none if it can't be
// fitted. With `edges`, it has to be fitted in a way that keeps the sides.
type Scores { width: Size, cells: List<Int?>, edges: Edges?, ranking: Ranking }

// Returns none if the readings can't both be right. If the first is on the left, and any way to fit
// them keeps it there, only such ways are considered.
pub fn fit(first: [Sign], second: [Sign], is_beside: Bool, ranking: Ranking) -> Fits? {
  claim if result is some(fits) {
    is_fit(fits.first_leftmost, first, second) and is_fit(fits.first_rightmost, first, second)
  }

  claim if result is some(fits) {
    come_from(fits.first_leftmost, first, second) and come_from(fits.first_rightmost, first, second)
  }

  claim (result is not none) == can_both_be_right(first, second)
  claim if is_beside and can_keep_sides(first, second) {
    result is some(fits) and keeps_sides(fits.first_leftmost) and keeps_sides(fits.first_rightmost)
  }

  if is_beside and best_fits(first, second, true, ranking) is some(fits) { return fits }
  best_fits(first, second, false, ranking)
}

fn best_fits(first: [Sign], second: [Sign], must_keep_sides: Bool, ranking: Ranking) -> Fits? {
  claim if must_keep_sides and result is some(fits) {
    keeps_sides(fits.first_leftmost) and keeps_sides(fits.first_rightmost)
  }

  claim if result is not none { can_both_be_right(first, second) }
  claim if can_fit(first, second, 0, 0, if must_keep_sides { 1 } else { none }) {
    result is not none
  }

  edges: Edges? = if must_keep_sides { edges_of(first, second) } else { none }
  scores = score(first, second, edges, ranking)
  proof finds_only_fits(first, second, scores.edges, 0, 0)
  proof misses_no_fit(first, second, scores.edges, 0, 0, if must_keep_sides { 1 } else { none })
  if scores.at(0, 0) is none { return none }

  Fits {
    first_leftmost: follow(first, second, scores, [:first, :both, :second]),
    first_rightmost: follow(first, second, scores, [:second, :both, :first]),
  }
}

pub spec fn can_both_be_right(first: [Sign], second: [Sign]) -> Bool {
  can_fit(first, second, 0, 0, none)
}

pub spec fn can_keep_sides(first: [Sign], second: [Sign]) -> Bool {
  can_fit(first, second, 0, 0, 1)
}

// Returns true if one line can match both readings, from `i` and `j` on. With `least_rank`, it has
// to keep the sides, and have no sign of a lower rank.
spec fn can_fit(first: [Sign], second: [Sign], i: Int, j: Int, least_rank: Int?) -> Bool {
  decreases first.size - i + second.size - j

  if not (0 <= i <= first.size and 0 <= j <= second.size) { return false }
  if i == first.size and j == second.size { return true }

  // An ellipsis can end anywhere.
  if i < first.size and first[i].name == "..." and can_fit(first, second, i + 1, j, least_rank) {
    return true
  }

  if j < second.size and second[j].name == "..." and can_fit(first, second, i, j + 1, least_rank) {
    return true
  }

  if i == first.size or j == second.size { return false }

  (a, b) = (first[i], second[j])
  if a.name != "..." and b.name == "..." {
    may_follow(least_rank, :first(a))
      and can_fit(first, second, i + 1, j, raised(least_rank, :first(a)))
  } else if a.name == "..." and b.name != "..." {
    may_follow(least_rank, :second(b))
      and can_fit(first, second, i, j + 1, raised(least_rank, :second(b)))
  } else {
    agree(a, b)
      and may_follow(least_rank, :both(a, b))
      and can_fit(first, second, i + 1, j + 1, raised(least_rank, :both(a, b)))
  }
}

spec fn may_follow(least_rank: Int?, step: Step) -> Bool {
  if least_rank is some(least) and rank(step) is some(own) { least <= own }
}

spec fn raised(least_rank: Int?, step: Step) -> Int? {
  if least_rank is none { none } else { rank(step) else least_rank }
}

// An x can be any one sign. Two names have to be the same, with the same marks, though a flag may
// be left out, and a restoration's may differ from that of a sign on the clay.
spec fn agree(a: Sign, b: Sign) -> Bool {
  a.name != "..."
    and b.name != "..."
    and if is_reading(a.name) and is_reading(b.name) {
      (a.name, a.is_determinative, a.is_logogram) == (b.name, b.is_determinative, b.is_logogram)
        and if a.flags != "" and b.flags != "" and is_on_clay(a) == is_on_clay(b) {
          a.flags == b.flags
        }
    }
}

// The steps hold each sign of both readings once and in order, apart from ellipses, and never put
// two signs that disagree in one place.
pub spec fn is_fit(steps: [Step], first: [Sign], second: [Sign]) -> Bool {
  steps.flat_map(step => from_first(step)) == first.filter(sign => sign.name != "...")
    and steps.flat_map(step => from_second(step)) == second.filter(sign => sign.name != "...")
    and every step in steps { is_consistent(step) }
}

// No sign of the steps is made up, not even an ellipsis.
pub spec fn come_from(steps: [Step], first: [Sign], second: [Sign]) -> Bool {
  every step in steps {
    match step {
      :first(a) => first.has(a)
      :second(b) => second.has(b)
      :both(a, b) => first.has(a) and second.has(b)
    }
  }
}

pub spec fn from_first(step: Step) -> [Sign] {
  match step {
    :first(sign) | :both(sign, _) if sign.name != "..." => [sign]
    else => []
  }
}

pub spec fn from_second(step: Step) -> [Sign] {
  match step {
    :second(sign) | :both(_, sign) if sign.name != "..." => [sign]
    else => []
  }
}

pub spec fn is_consistent(step: Step) -> Bool {
  :both(a, b) = step else return true
  agree(a, b) or (a.name == "..." and b.name == "...")
}

// The signs out of brackets come in this order: those that only the first reading shows, those that
// both show, and those that only the second shows.
pub spec fn keeps_sides(steps: [Step]) -> Bool {
  every right in 0..steps.size {
    every left in 0..right {
      if rank(steps[left]) is some(a) and rank(steps[right]) is some(b) { a <= b }
    }
  }
}

spec fn rank(step: Step) -> Int? {
  match step {
    :both(a, b) if is_on_clay(a) and is_on_clay(b) => 2
    :first(a) | :both(a, _) if is_on_clay(a) => 1
    :second(b) | :both(_, b) if is_on_clay(b) => 3
    else => none
  }
}

spec fn is_on_clay(sign: Sign) -> Bool { sign.name != "..." and sign.condition is not :lost }

spec fn are_edges(edges: Edges, first: [Sign], second: [Sign]) -> Bool {
  (every i in edges.first_end..first.size { not is_on_clay(first[i]) })
    and every j in 0..min(edges.second_start, second.size) { not is_on_clay(second[j]) }
    and (edges.first_end == 0
      or (edges.first_end <= first.size and is_on_clay(first[edges.first_end - 1])))
    and (edges.second_start >= second.size or is_on_clay(second[edges.second_start]))
}

// Returns true for the name of a particular sign.
pub spec fn is_reading(name: Str) -> Bool { name != "..." and name != "x" and name != "X" }

fn can_be_same(a: Sign, b: Sign) -> Bool {
  claim result == agree(a, b)

  if a.is_ellipsis() or b.is_ellipsis() { return false }
  if not a.is_identified() or not b.is_identified() { return true }

  // Two different corrections of one sign are two readings.
  flags_agree = a.flags == b.flags
    or a.flags.is_empty()
    or b.flags.is_empty()
    or (a.condition is :lost) != (b.condition is :lost)
  a.name == b.name
    and a.is_determinative == b.is_determinative
    and a.is_logogram == b.is_logogram
    and flags_agree
}

// Two pieces share a sign where the break runs through it, which damages it on both. So a name that
// both show may as well be a repeat if it's whole on either. An x fits anything, so isn't evidence.
fn evidence(a: Sign, b: Sign) -> Int {
  is_restored = a.condition is :lost or b.condition is :lost
  is_split = a.is_damaged() and b.is_damaged()
  if a.is_identified() and b.is_identified() and (is_restored or is_split) { 1 } else { 0 }
}

// Returns true if putting the two in one place takes an x to be the other reading's sign.
pub fn is_guess(a: Sign, b: Sign) -> Bool {
  not a.is_ellipsis() and not (a.is_identified() and b.is_identified())
}

fn is_ellipsis_at(line: [Sign], at: Int) -> Bool { at < line.size and line[at].is_ellipsis() }

fn can_move(move: Move, first: [Sign], second: [Sign], i: Size, j: Size) -> Bool {
  has_ellipsis = is_ellipsis_at(first, i) or is_ellipsis_at(second, j)
  match move {
    :first => i < first.size and has_ellipsis
    :second => j < second.size and has_ellipsis
    :both => i < first.size and j < second.size and can_be_same(first[i], second[j])
  }
}

fn edges_of(first: [Sign], second: [Sign]) -> Edges {
  claim are_edges(result, first, second)

  Edges {
    first_end: first.find_last_where(sign => sign.is_shown()).map(at => at + 1) else 0,
    second_start: second.find_where(sign => sign.is_shown()) else second.size,
  }
}

// To keep the sides, a sign that only the first reading shows comes before all that the second
// shows, and one that only the second shows comes after all that the first shows.
fn Edges.allow(self, move: Move, first: [Sign], second: [Sign], i: Size, j: Size) -> Bool {
  first_shows = move is not :second and first[i].is_shown()
  second_shows = move is not :first and second[j].is_shown()
  if first_shows == second_shows { return true }
  if first_shows { j <= @second_start } else { i >= @first_end }
}

fn Scores.at(self, i: Int, j: Int) -> Int? { @cells[i * @width + j] }

fn Scores.after(self, move: Move, first: [Sign], second: [Sign], i: Size, j: Size) -> Int? {
  if not can_move(move, first, second, i, j) { return none }
  if @edges is some(edges) and not edges.allow(move, first, second, i, j) { return none }
  match move {
    :first => @at(i + 1, j)
    :second => @at(i, j + 1)
    :both => @worth(first[i], second[j]) + try @at(i + 1, j + 1)
  }
}

// A way has fewer guesses than `width`, so one piece of evidence outweighs them all.
fn Scores.worth(self, a: Sign, b: Sign) -> Int {
  if @ranking is :by_evidence_then_traces and is_guess(a, b) { -1 } else { evidence(a, b) * @width }
}

fn score(first: [Sign], second: [Sign], edges: Edges?, ranking: Ranking) -> Scores {
  claim result.edges == edges
  claim result.cells.size > 0
    and (result.cells[0] is not none) == can_finish(first, second, edges, 0, 0)

  width = second.size + 1
  var scores = Scores { width, cells: List.filled((first.size + 1) * width, none), edges, ranking }
  for i in reverse 0..first.size + 1 {
    for j in reverse 0..width {
      // Each cell that's done has a score just if the rest of the readings can be fitted from
      // there.
      invariant is_scored_from(scores, first, second, i, j)

      scores.cells[i * width + j] = scores.best(first, second, i, j)
    }
  }

  scores
}

fn Scores.best(self, first: [Sign], second: [Sign], i: Size, j: Size) -> Int? {
  proved require i <= first.size
    and j <= second.size
    and is_scored_from(self, first, second, i, j + 1)
  claim (result is not none) == can_finish(first, second, @edges, i, j)

  var best: Int? = if i == first.size and j == second.size { 0 } else { none }
  for move in Move.all {
    if @after(move, first, second, i, j) is some(total) { best = max(total, best else total) }
  }

  best
}

// Takes the first of the preferred moves that keeps the best score, at each place.
fn follow(first: [Sign], second: [Sign], scores: Scores, preferred: [Move]) -> List<Step> {
  proved require if scores.edges is some(edges) { are_edges(edges, first, second) }
  claim is_fit(result, first, second) and come_from(result, first, second)
  claim if scores.edges is not none { keeps_sides(result) }

  var steps = List<Step>(), i: Size = 0, j: Size = 0
  while i < first.size or j < second.size {
    invariant i <= first.size and j <= second.size and is_fit(steps, first[..i], second[..j])
    invariant if scores.edges is some(edges) {
      keeps_sides(steps) and every step in steps {
        (rank(step) is not some(2 | 3) or j > edges.second_start)
          and (rank(step) is not some(3) or i >= edges.first_end)
      }
    }

    best = scores.at(i, j) else panic("a move only leads to where the rest can be fitted")
    move = preferred.first_where(move => scores.after(move, first, second, i, j) == best)
      else panic("each score comes from a move")
    is_paired = move is :both or (is_ellipsis_at(first, i) and is_ellipsis_at(second, j))
    if is_paired {
      steps.push(:both(first[i], second[j]))
    } else if move is :first and not is_ellipsis_at(first, i) {
      steps.push(:first(first[i]))
    } else if move is :second and not is_ellipsis_at(second, j) {
      steps.push(:second(second[j]))
    }

    if move is not :second { i += 1 }
    if move is not :first { j += 1 }
  }

  steps
}
