// Combines the notes that the two fragments have in one place, such as between two lines.
//
// A note that both have in the same words is written once. But a tablet often has several seals
// alike, so those are matched one for one, and as many are written as either fragment has.
import ./annotations
import ./notes { Note }
import ./sides { Both, Side }

// `just_above` has the remarks that are written before `notes`, but count as in the same place.
// `spare` has each fragment's seals there that haven't yet been matched with one of the other's.
pub type Combined {
  pub readonly notes: List<Note> = [],
  just_above: List<Note> = [],
  spare: Both<List<Seal>> = Both { first: [], second: [] },
}
  claim every side: Side {
    every seal in @spare.on(side) { @notes.has(seal.note) or @just_above.has(seal.note) }
  }

type Seal { note: Note, is_above_gap: Bool }
  claim @note.kind is :remark

pub fn Combined.new() -> Combined { Combined {} }

// Counts a fragment's remarks as being here, where they're written just above, with no gap between.
pub fn Combined.follow(edit self, side: Side, own: [Note]) {
  claim @notes == old @notes

  var remarks = match_seals(edit @spare, side, own)
  remarks.retain(note => note.kind is :remark)
  @just_above.append(remarks)
}

// Adds a fragment's notes, without those that are already here.
pub fn Combined.add(edit self, side: Side, own: [Note]) {
  claim has_all(@notes, old @notes) and has_all(@just_above + @notes, own)
  claim if notes.has_no_gap(own) { has_same_gaps(@notes, old @notes) }

  if own.is_empty() { return }
  new = match_seals(edit @spare, side, own)
  add_unsaid(edit @notes, new)
}

// Adds all of a fragment's notes as they are, even if some are already here.
pub fn Combined.append(edit self, side: Side, own: [Note]) {
  claim @notes == old @notes + own

  @notes.extend(own)
  @spare.edit_on(side).append(seals_in(own))
}

pub fn Combined.append_gap(edit self, length: Size?) { @notes.push(notes.gap(length)) }

// Adds a fragment's notes that lie below every gap here, so nothing above a gap stands for them.
pub fn Combined.add_below_gaps(edit self, side: Side, own: [Note]) {
  claim if notes.has_no_gap(own) { notes.gaps_in(@notes) == notes.gaps_in(old @notes) }

  @spare.edit_on(side.other()).retain(seal => not seal.is_above_gap)
  new = match_seals(edit @spare, side, own)
    .filter(note => not @just_above.has(note) or note.is_seal())
  var below_gaps = @notes.split_off(notes.split_after_gaps(@notes).0.size)
  add_unsaid(edit below_gaps, new)
  @notes.append(below_gaps)
  prove has_all(@notes, old @notes) and has_all(@notes, new)
}

// Adds a fragment's gap, with the notes in it, where another gap is written or none is. If the $
// lines here start with the same ones, it has only its comments to add.
pub fn Combined.add_displaced(edit self, side: Side, fragment: Str, own: [Note]) {
  claim has_same_gaps(@notes, old @notes)

  wording = own.filter(note => note.kind is not :comment)
  is_said = @notes.filter(note => note.kind is not :comment).first_items(wording.size) == wording
  @add(side, displaced(fragment, own.filter(note => not is_said or note.kind is :comment)))
}

// Returns what's written for notes that have lost their place, such as a gap that the join fills
// and the remarks in it. They become comments. But a seal is still on the tablet, so it stays,
// unless it's among the notes that the other fragment has `just_below`, which place it better.
pub fn displaced(fragment: Str, own: [Note], just_below: [Note] = []) -> List<Note> {
  claim notes.has_no_gap(result)
  claim every note in own {
    if note.is_seal() or note.kind is :comment {
      result.has(note) or (note.is_seal() and just_below.has(note))
    }
  }

  claim every note in result {
    note.is_provenance or (own.has(note) and (note.is_seal() or note.kind is :comment))
  }

  var spare = seals_in(just_below)
  unmatched(own, edit spare)
    .map(note => if note.is_seal() { note } else { annotations.as_comment(fragment, note) })
}

// Returns the notes without the seals that the other fragment has here. The rest become spare.
fn match_seals(edit spare: Both<List<Seal>>, side: Side, own: [Note]) -> List<Note> {
  claim every note in own {
    result.has(note) or any seal in (old spare).on(side.other()) { seal.note == note }
  }

  claim every note in result { own.has(note) }
  claim every either: Side {
    every seal in spare.on(either) { (old spare).on(either).has(seal) or result.has(seal.note) }
  }

  new = unmatched(own, edit spare.edit_on(side.other()))
  spare.edit_on(side).append(seals_in(new))
  new
}

fn seals_in(all: [Note]) -> List<Seal> {
  claim every seal in result { seal.note.is_seal() and all.has(seal.note) }

  gaps_end = notes.split_after_gaps(all).0.size
  var seals = List<Seal>()
  for at, note in all {
    if note.is_seal() { seals.push(Seal { note, is_above_gap: at < gaps_end }) }
  }

  seals
}

// Leaves out one seal for each in `spare` that has the same words, and uses that one up.
fn unmatched(own: [Note], edit spare: List<Seal>) -> List<Note> {
  claim every note in own {
    result.has(note) or any seal in old spare { seal.note == note }
  }

  claim every note in result { own.has(note) }
  claim every seal in spare { (old spare).has(seal) }

  var rest = List<Note>()
  for note in own {
    if spare.find_where(seal => seal.note == note) is some(at) {
      spare.remove(at)
    } else {
      rest.push(note)
    }
  }

  rest
}

// Adds the notes that `kept` doesn't have in the same words. Any seals are already matched.
fn add_unsaid(edit kept: List<Note>, new: [Note]) {
  claim has_all(kept, old kept + new)
  claim if notes.has_no_gap(new) { has_same_gaps(kept, old kept) }

  // A file's comment replaces provenance in the same words, or --plain would drop it.
  for done, note in new {
    invariant kept.size == old kept.size and notes.gaps_in(kept) == notes.gaps_in(old kept)
    invariant every i, was in old kept {
      kept[i] == was or (was.is_provenance and kept[i].repeats(was))
    }

    // Each of the file's notes so far that won't be appended is already there itself.
    invariant every seen in new[..done] {
      if not seen.is_provenance and kept.any(other => seen.repeats(other)) { kept.has(seen) }
    }

    if note.is_provenance { continue }
    at = kept.find_where(other => other.is_provenance and note.repeats(other)) else continue
    if kept.count(other => other == note) < new.count(other => other == note) { kept[at] = note }
  }

  kept.append(new.filter(note => not kept.any(other => note.repeats(other)) or note.is_seal()))
}

// A file's comment may stand for provenance, but never the other way around.
spec fn has_all(kept: [Note], all: [Note]) -> Bool {
  every note in all {
    kept.has(note) or (note.is_provenance and any other in kept { other.text == note.text })
  }
}

spec fn has_same_gaps(after: [Note], before: [Note]) -> Bool {
  notes.gaps_in(after) == notes.gaps_in(before)
    and notes.known_loss(after) == notes.known_loss(before)
    and if notes.has_no_gap(before) { notes.has_no_gap(after) }
}
