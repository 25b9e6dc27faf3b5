// Merges two fragments' readings of one line, or says why both have to be kept.
part proofs/readings

import ./overlap { Fits, Step }
import ./sides { Both, Side }
import ./signs { Joiner, Sign }

pub type Obstacle = conflict | ambiguous | unreadable

// `is_beside` says that the first fragment lies to the left of the second.
pub fn merge(first: Str, second: Str, is_beside: Bool) -> Text {
  // Both lines are read, and the merged one is written, with each sign in its own brackets.
  claim if succeeds { is_merged_text(result, first, second, is_beside) }
  claim if disagree(first, second) { fails :conflict }

  first_signs = signs.parse(first) else fail Obstacle.unreadable
  second_signs = signs.parse(second) else fail Obstacle.unreadable
  signs.write(merge_signs(first_signs, second_signs, is_beside))
}

pub spec fn is_merged_text(text: Str, first: Str, second: Str, is_beside: Bool) -> Bool {
  a = signs.parse(first) else return false
  b = signs.parse(second) else return false
  signs.spells(first, a) and signs.spells(second, b) and any merged: List<Sign> {
    signs.spells(text, merged) and is_merge(merged, a, b, is_beside)
  }
}

// Returns true if both lines can be read, and no one line could match both.
pub spec fn disagree(first: Str, second: Str) -> Bool {
  signs.parse(first) is some(a)
    and signs.parse(second) is some(b)
    and not overlap.can_both_be_right(a, b)
}

fn merge_signs(first: [Sign], second: [Sign], is_beside: Bool) -> List<Sign> {
  // No sign is shown as preserved unless a fragment shows it so.
  claim if succeeds {
    every sign in result {
      if overlap.is_reading(sign.name) and sign.condition is not :lost {
        shows(first, sign.name) or shows(second, sign.name)
      }
    }
  }

  // The same holds place by place, and no sign of either reading is lost.
  claim if succeeds { is_merge(result, first, second, is_beside) }
  claim if not overlap.can_both_be_right(first, second) { fails :conflict }
  claim if succeeds and are_clean(first) and are_clean(second) { are_clean(result) }

  // Each undamaged sign of either reading is one of its own in the line, unless that follows the
  // way that's picked without knowing the sides.
  claim if succeeds and whole_signs(result) != whole_signs(first) + whole_signs(second) {
    best_way(first, second, false) succeeds and is_merged(result, best_way(first, second, false))
  }

  steps = best_way(first, second, is_beside)

  // Two pieces can't each hold a whole sign, so their sides are no reason to share one.
  if is_beside and steps.any(step => shares_whole_sign(step)) {
    if best_way(first, second, false) != steps { fail Obstacle.ambiguous }
  }

  merged = combine(steps, first, second)
  proof keeps_whole_signs(merged, steps)

  prove every at in 0..merged.size {
    if are_clean(first) and are_clean(second) { signs.is_clean(merged[at]) }
  }

  merged
}

spec fn are_clean(line: [Sign]) -> Bool {
  every sign in line { signs.is_clean(sign) }
}

spec fn whole_signs(line: [Sign]) -> Int {
  line.count(sign => overlap.is_reading(sign.name) and sign.condition is :intact)
}

spec fn shows(line: [Sign], name: Str) -> Bool {
  line.any(sign => sign.name == name and sign.condition is not :lost)
}

// The line follows one way to fit the readings. If the first is on the left, and any way keeps the
// sides, that one does.
spec fn is_merge(merged: [Sign], first: [Sign], second: [Sign], is_beside: Bool) -> Bool {
  any steps: List<Step> {
    overlap.is_fit(steps, first, second)
      and is_merged(merged, steps)
      and if is_beside and overlap.can_keep_sides(first, second) { overlap.keeps_sides(steps) }
  }
}

spec fn is_merged(merged: [Sign], steps: [Step]) -> Bool {
  merged.size == steps.size
    and (every at in 0..steps.size { stands_for(merged[at], steps[at]) })
    and every at in 1..steps.size { keeps_division(merged[at].joiner, steps[at - 1], steps[at]) }
}

// If both readings name two neighboring signs, those are divided as they are in both.
spec fn keeps_division(joiner: Joiner, before: Step, step: Step) -> Bool {
  (:both(a, b), :both(c, d)) = (before, step) else return true
  if overlap.is_reading(a.name)
      and overlap.is_reading(b.name)
      and overlap.is_reading(c.name)
      and overlap.is_reading(d.name) {
    would_fuse = c.joiner is :adjacent and not a.is_determinative and not c.is_determinative
    c.joiner == d.joiner and (joiner == c.joiner or would_fuse)
  }
}

spec fn stands_for(sign: Sign, step: Step) -> Bool {
  match step {
    :first(a) | :second(a) => sign == Sign { ..a, joiner: sign.joiner }
    :both(a, b) => (is_like(sign, a) or is_like(sign, b))
      and (sign.flags == a.flags or sign.flags == b.flags)
      and keeps(sign, a)
      and keeps(sign, b)
  }
}

spec fn is_like(sign: Sign, source: Sign) -> Bool {
  sign.name == source.name and sign.condition == source.condition
}

// A sign that a fragment identifies keeps its name and its marks. If any of it is left there, it
// stays out of brackets, and if it's damaged there, it stays damaged. Only a restoration that's
// confirmed can lose its flags.
spec fn keeps(sign: Sign, source: Sign) -> Bool {
  if overlap.is_reading(source.name) {
    sign.name == source.name
      and (source.condition is :lost or sign.condition is not :lost)
      and (source.condition is :lost | :intact or sign.condition is not :intact)
      and (sign.is_determinative, sign.is_logogram) == (source.is_determinative, source.is_logogram)
      and (sign.flags == source.flags
        or source.flags == ""
        or (source.condition is :lost and sign.condition is not :lost))
  }
}

// Searches twice. The first search goes by the evidence alone, to show whether there's a tie, and
// what's open in it. Ranking by traces from the start would hide a tie about a named sign. The
// second looks among the tied ways for the one that keeps the most x, which may lie between the two
// that the first returns.
fn best_way(first: [Sign], second: [Sign], is_beside: Bool) -> List<Step> {
  fits = overlap.fit(first, second, is_beside, :by_evidence) else fail Obstacle.conflict
  left = fits.first_leftmost
  if left == fits.first_rightmost or (is_beside and is_side_by_side(left)) { return left }
  if not can_traces_decide(fits) { fail Obstacle.ambiguous }

  remaining = overlap.fit(first, second, is_beside, :by_evidence_then_traces)
    else panic("the readings fit, however the ways are ranked")
  if remaining.first_leftmost != remaining.first_rightmost { fail Obstacle.ambiguous }
  remaining.first_leftmost
}

// Returns true for a name that both readings show, and that isn't damaged on both.
fn shares_whole_sign(step: Step) -> Bool {
  :both(a, b) = step else return false
  is_named = a.is_identified() and b.is_identified()
  is_named and a.is_shown() and b.is_shown() and not (a.is_damaged() and b.is_damaged())
}

// Returns true if only the place of an x is open, and one of the two ways guesses less.
//
// If they guess equally often, the second search may still find one best way between them, as for
// `x [...] a# [...] x` and `[...] x a# x [...]`. That line is flagged even so. Such lines were
// flagged before there was a second search, and the owner asked that they stay flagged.
fn can_traces_decide(fits: Fits) -> Bool {
  identified_steps(fits.first_leftmost) == identified_steps(fits.first_rightmost)
    and guesses(fits.first_leftmost) != guesses(fits.first_rightmost)
}

fn identified_steps(steps: [Step]) -> List<Step> {
  steps.filter_map(step => match step {
    :both(a, b) if a.is_identified() and b.is_identified() => step
    :first(a) | :both(a, _) if a.is_identified() => Step.first(a)
    :second(b) | :both(_, b) if b.is_identified() => Step.second(b)
    else => none
  })
}

fn guesses(steps: [Step]) -> Int {
  steps.count(step => step is :both(a, b) and overlap.is_guess(a, b))
}

// Returns true if all of the first reading's signs come before all of the second's.
fn is_side_by_side(steps: [Step]) -> Bool {
  shares_a_sign = steps.any(step => step is :both(sign, _) and not sign.is_ellipsis())
  second_start = steps.find_where(step => step is :second(_)) else steps.size
  not shares_a_sign and not steps[second_start..].any(step => step is :first(_))
}

fn combine(steps: [Step], first: [Sign], second: [Sign]) -> List<Sign> {
  proved require every step in steps { overlap.is_consistent(step) }
  claim if succeeds { is_merged(result, steps) }

  after_first = joiners_after(steps, first, :first)
  after_second = joiners_after(steps, second, :second)
  var merged = List<Sign>()
  for at, step in steps {
    invariant is_merged(merged, steps[..at])

    var sign = match step {
      :first(alone) | :second(alone) => alone
      :both(a, b) => merge_sign(a, b)
    }

    if at > 0 {
      written = Both { first: after_first[at - 1], second: after_second[at - 1] }
      joiner = choose_joiner(steps[at - 1], step, written)
      would_fuse = joiner is :adjacent and not signs.can_touch(merged[at - 1], sign)
      sign.joiner = if would_fuse { :hyphen } else { joiner }
    }

    merged.push(sign)
  }

  merged
}

fn merge_sign(a: Sign, b: Sign) -> Sign {
  // Traces don't confirm a restoration, so it stays in its brackets.
  if a.is_identified() != b.is_identified() {
    return if a.is_identified() { a } else { b }
  }

  if (a.condition is :lost) != (b.condition is :lost) {
    return if a.condition is :lost { b } else { a }
  }

  flags = if a.flags.is_empty() { b.flags } else { a.flags }
  if a.condition is :intact { Sign { ..b, flags } } else { Sign { ..a, flags } }
}

// Returns what the reading writes after the sign that it identifies at each step, or else a space.
fn joiners_after(steps: [Step], reading: [Sign], side: Side) -> List<Joiner> {
  var joiners = List.filled(steps.size, Joiner.space), next: Size = 0
  for at, step in steps {
    if sign_on(step, side)?.is_identified() != true { continue }
    skipped = reading[next..].find_where(sign => sign.is_identified())
      else panic("the steps hold the reading's signs")
    next += skipped + 1
    if reading.get(next) is some(sign) { joiners[at] = sign.joiner }
  }

  joiners
}

// What one reading puts between two signs, and how many of the two it identifies.
type Division { joiner: Joiner, identified: Int }

fn Division.says_nothing(self) -> Bool { @joiner is :space and @identified < 2 }

// Follows the reading that identifies more of the two signs. At a break, a space says less than a
// hyphen does, since it's what is written when nothing is known. `written` is what each reading has
// after its sign in `before`, which counts even where that leads into an ellipsis.
fn choose_joiner(before: Step, step: Step, written: Both<Joiner>) -> Joiner {
  match (division(before, step, :first), division(before, step, :second)) {
    (some(a), some(b)) => {
      if a.identified == 2 and b.identified == 2 and a.joiner != b.joiner { fail Obstacle.conflict }
      prefers_b =
        b.identified > a.identified or (b.identified == a.identified and a.joiner is :space)
      if prefers_b { b.joiner } else { a.joiner }
    }
    (some(a), none) => if a.says_nothing() { written.second } else { a.joiner }
    (none, some(b)) => if b.says_nothing() { written.first } else { b.joiner }
    (none, none) => panic("each step has a sign")
  }
}

fn division(before: Step, step: Step, side: Side) -> Division? {
  sign = try sign_on(step, side)

  // An ellipsis has its joiner only where it starts.
  if sign.is_ellipsis() and sign_on(before, side) is none { return none }

  neighbors = [sign_on(before, side)?.is_identified() == true, sign.is_identified()]
  Division { joiner: sign.joiner, identified: neighbors.count(is_identified => is_identified) }
}

fn sign_on(step: Step, side: Side) -> Sign? {
  match (step, side) {
    (:first(sign), :first) | (:both(sign, _), :first) => sign
    (:second(sign), :second) | (:both(_, sign), :second) => sign
    (:first(_), :second) | (:second(_), :first) => none
  }
}
