// Merges two fragments' readings of one line, or says why both have to be kept.
import ./overlap { Fits, Step }
import ./pair { Side }
import ./signs { Joiner, Sign }

pub type Obstacle = conflict | ambiguous | unreadable

// `is_first_on_left` says that the first fragment lies to the left of the second.
pub fn merge(first: Str, second: Str, is_first_on_left: Bool) -> Text {
  first_signs = signs.parse(first) else fail Obstacle.unreadable
  second_signs = signs.parse(second) else fail Obstacle.unreadable
  signs.write(merge_signs(first_signs, second_signs, is_first_on_left))
}

fn merge_signs(first: [Sign], second: [Sign], is_first_on_left: Bool) -> List<Sign> {
  fits = overlap.fit(first, second) else fail Obstacle.conflict
  combine(choose_fit(fits, is_first_on_left))
}

fn choose_fit(fits: Fits, is_first_on_left: Bool) -> List<Step> {
  left = fits.first_leftmost
  right = fits.first_rightmost
  if left == right or (is_first_on_left and is_side_by_side(left)) { return left }

  // If only the place of an x is open, it's kept as a sign of its own.
  if identified_steps(left) == identified_steps(right) {
    if guesses(left) < guesses(right) { return left }
    if guesses(right) < guesses(left) { return right }
  }

  fail Obstacle.ambiguous
}

fn identified_steps(steps: [Step]) -> List<Step> {
  steps.filter_map(step => match step {
    :both(a, b) if a.is_identified() and b.is_identified() => step
    :first(a) | :both(a, _) if a.is_identified() => Step.first(a)
    :second(b) | :both(_, b) if b.is_identified() => Step.second(b)
    else => none
  })
}

// Counts the places where an x is taken to be the other reading's sign.
fn guesses(steps: [Step]) -> Int {
  steps.count(
    step => step is :both(a, b)
      and not a.is_ellipsis()
      and not (a.is_identified() and b.is_identified())
  )
}

// Returns true if all of the first reading's signs come before all of the second's.
fn is_side_by_side(steps: [Step]) -> Bool {
  shares_a_sign = steps.any(step => step is :both(sign, _) and not sign.is_ellipsis())
  second_start = steps.find_where(step => step is :second(_)) else steps.size
  not shares_a_sign and not steps[second_start..].any(step => step is :first(_))
}

fn combine(steps: [Step]) -> List<Sign> {
  var merged = List<Sign>()
  for at, step in steps {
    var sign = match step {
      :first(alone) | :second(alone) => alone
      :both(a, b) => merge_sign(a, b)
    }

    if at > 0 {
      joiner = choose_joiner(steps[at - 1], step)
      would_fuse = joiner is :adjacent and not signs.can_touch(merged[at - 1], sign)
      sign.joiner = if would_fuse { :hyphen } else { joiner }
    }

    merged.push(sign)
  }

  merged
}

fn merge_sign(a: Sign, b: Sign) -> Sign {
  // Traces don't confirm a restoration, so it stays in its brackets.
  if a.is_identified() != b.is_identified() {
    return if a.is_identified() { a } else { b }
  }

  if (a.condition is :lost) != (b.condition is :lost) {
    return if a.condition is :lost { b } else { a }
  }

  flags = if a.flags.is_empty() { b.flags } else { a.flags }
  if a.condition is :intact { Sign { ..b, flags } } else { Sign { ..a, flags } }
}

// What one reading puts between two signs, and how many of the two it identifies.
type Division { joiner: Joiner, identified: Int }

// Follows the reading that identifies more of the two signs. At a break, a space says less than a
// hyphen does, since it's what is written when nothing is known.
fn choose_joiner(before: Step, step: Step) -> Joiner {
  match (division(before, step, :first), division(before, step, :second)) {
    (some(a), some(b)) => {
      if a.identified == 2 and b.identified == 2 and a.joiner != b.joiner { fail Obstacle.conflict }
      prefers_b =
        b.identified > a.identified or (b.identified == a.identified and a.joiner is :space)
      if prefers_b { b.joiner } else { a.joiner }
    }
    (some(only), none) | (none, some(only)) => only.joiner
    (none, none) => panic("each step has a sign")
  }
}

fn division(before: Step, step: Step, side: Side) -> Division? {
  sign = try sign_on(step, side)
  neighbors = [sign_on(before, side)?.is_identified() == true, sign.is_identified()]
  Division { joiner: sign.joiner, identified: neighbors.count(is_identified => is_identified) }
}

fn sign_on(step: Step, side: Side) -> Sign? {
  match (step, side) {
    (:first(sign), :first) | (:both(sign, _), :first) => sign
    (:second(sign), :second) | (:both(_, sign), :second) => sign
    (:first(_), :second) | (:second(_), :first) => none
  }
}
