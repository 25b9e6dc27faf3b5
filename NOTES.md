# Notes

No question about the spec is open.

## Rules that must always hold
README.md has examples of the exceptions, under "Limits".

Readings
1. A restored sign never becomes a preserved one. A sign leaves its brackets only where the other
   fragment shows that sign. The exception is a bracket that's left open on an earlier line, which isn't
   seen.
2. No reading is lost. Where the fragments disagree, both readings are kept and flagged. But traces that
   give way to a restoration are kept only in the line's sources, which `--plain` leaves out.
3. A `[...]` is never closed just because an undamaged sign has the same name as a sign that the other
   piece shows, and `--beside` alone never makes two pieces share such a sign. A restoration that matches
   next to it can still close the break.
4. With `--beside`, the first piece's signs stay on the left wherever the readings allow it.
5. Traces never hide a tie.

Numbers

6. Numbers stay primed after a gap of unknown length, and so after any `$` line that the program doesn't
   understand. A line gets a true number only if it can be counted from the top of the column, in its own
   fragment or through the pairs. There are three exceptions:
   - A column with text from only one fragment keeps its line numbers as they were written.
   - A gap above the first face primes no line, and nor does one above a face's first `@column`, unless
     that's `@column 1`.
   - A break isn't seen if its `$` line reads as a remark or as an exact count.
7. Every pair that's named meets in the result, or the join is refused. Each fragment's lines keep their
   distances.
8. The order of the pairs, and which comes first, makes no difference to the two results.
9. A joined column never reads as ending above lines that a fragment counts as lost, and its true numbers
   never leave less room than a fragment counts, without a flag. These counts are the exceptions:
   - One that an earlier join turned into a comment.
   - One in a face or column where its fragment has no text, or in a place where rule 6 says that a gap
     primes no line.
   - One that isn't exact, as in `$ at least 10 lines broken`.
   - A closing count, if its fragment's last line has other primes than the column's last.
10. Only pairs can match columns as neighbors across a gap of columns.

Results

11. Every original text line appears exactly once in the concordance, with the place where it is now.
12. No file that already exists is changed, and the two results are saved together or not at all.
13. `--plain` changes no text line, no line number and no entry of the concordance.
14. `--plain` never drops a comment that's in one of the two files. But with or without it, comments in the
    same words in one place may be written just once.
15. `--plain` never removes a remark about a seal without a flag. `$ seal broken` is a gap, and not a remark.

## Other rules
Reading
- A word for loss counts only between spaces, with at most `( ) . , ;` around it and a `?` after it, so
  `$ seal (broken)` is a gap. A word for a remark counts next to anything but a letter or a digit.
  Rulings and blank lines take no number.
- A gap of columns or a lost reverse may also stand in a column with no text, and a lost reverse has its
  two words in either order. Outside the places that README.md gives, those words make an ordinary gap
  of unknown length.
- The numbers after a known gap may count the lost lines or just go on. Numbers that skip with no
  `$` line are a known gap, and a change in the primes is an unknown one. In a column that's
  renumbered, any other order is refused.
- These are refused, with their line: a label such as `3a.`, `3.a.` or `3.'`, a number outside 1 to
  999,999,999, a face, column or line number that's repeated, a second object, text before any face,
  any other `@` heading, and ASCII control characters. `>>` links are kept as comments.
- A fragment's name comes from its `&` line, or else is its file's. The two names must differ.
- If an `--also` has several relation words, as a face's label may, the relation is the first that follows
  a line's number.

Numbering
- A part is a run of one fragment's lines that can be counted from each other. Parts that pairs tie
  together, directly or through other parts, form a block with one numbering, and a gap of unknown
  length inside it gets a length. Both fragments' true numbers are in one block, even with no pair. Any
  other block, and any part that no pair places, starts again at 1, with one more prime. Blocks keep
  their order.
- A face's columns form parts and blocks in the same way. But a block of primed columns gets the lowest
  numbers that lower none of its columns' own. If neither fragment has a `@column` on a face, their text
  there is taken to be from one column.
- Where both fragments have columns on a face, even one with no heading, those with fewer primes come
  first. A column that's moved for that, as `@column 1'` is from before `@column 4`, is flagged, and a
  join that gives that one a number below 4 is refused. That order also decides whether two pairs cross,
  and which columns are the later ones after a gap of columns.
- A join is refused if a pair's lines are on different faces, if their true numbers disagree, if pairs
  disagree about a distance, if a line or column would come before the first, or if a fragment would
  overlap itself. So it is if two pairs cross, so that each is in an earlier part than the other in one
  of the fragments.

Gaps and remarks
- A gap above a face's `@column 1` becomes a comment if the other fragment has text on that face. Each of
  its own fragment's columns that has text is then joined as if it began with that gap, though a count
  gives way to any gap that the column has there. Several counts are added up, as in `$ 3 lines missing`,
  and follow any gap of unknown length.
- A column ends as the fragment with the lowest line says. In a tie that's the first one with a gap
  there. But if that end isn't a gap of unknown length, and the other fragment counts lost lines below
  it, the column ends with those still lost. Their gap keeps its wording if the join filled none of it,
  and the other closing gap follows as a comment.
- A count binds even beside a gap of unknown length, so `$ 5 lines broken` and then `$ rest broken`
  stand for at least five lines. If some of those are still lost at a column's end, it ends in a gap
  of unknown length.
- A column is joined as if it had no gap of columns or lost reverse. Those are then written with the
  first fragment's first, each with the comments just under it. One that both fragments have there in
  the same words is written once.
- A remark, such as a ruling, loses its place if only a gap that the join fills or changes gave it one.
- If both fragments have seals in one place in the same words, as many are written as the one with more
  has. A seal just under a line isn't in one place with a seal below a gap that remains.

Flags
- Lines or columns that no pair places are kept apart, the first fragment's before the second's. Those
  inside a block are written just after it, and are always flagged, but not refused, even if the block
  has no room for them. Others are flagged if the other fragment has any between their own fragment's
  nearest ones in blocks that have a pair.
- Of two successive blocks that each have a pair, the lower one's first line or column is flagged in
  the same words if one fragment alone has it, and the other alone has the upper block's last. That
  holds even if parts that no pair places are written between them.
- In a column that's renumbered, a number without a prime after a gap of unknown length is flagged if
  it changes.
- In a column that's renumbered, a line is flagged for lack of room if it's in one block with its
  fragment's line above the gap, or has a true number and there's none. The other fragment's lines count
  as room. The numbers are kept.
- A remark says that the rest is blank if it has `rest` or `remainder`, and `blank` or `uninscribed`.
  If it's under its fragment's last line, before any gap, and the next line is the other fragment's,
  it becomes a comment in its place, and that line is flagged.
- The flags for lack of room, and then for a blank rest, come after a line's others. Neither changes
  its outcome in the concordance.
- Flags from an earlier join are listed again, until someone deletes them.

Merging
- A restoration that differs from the other fragment's sign or restoration is a conflict. So is a
  different count of signs where there's no `...`, or a different word division between two signs
  that both readings name. Elsewhere the division follows the reading that names more of the two, and
  in a tie a hyphen outweighs a space, so `be-[...]` and `[x] li2` give `be-li2`.
- One name conflicts with itself if it's a determinative or a logogram in only one reading, as in
  `{d}utu` and `[d ...]`. So do two different flags, such as `?` and `!`, unless just one of the two
  signs is restored. A flag that only one reading has is kept, but a restoration's goes when the
  other fragment shows the sign.
- A `[...]` between two pieces of a line isn't closed by the join. The transcriptions can't show that
  nothing is lost at the break, so the cataloger removes it.
- The readings overlap where there's most evidence. Each name counts that's restored on either side,
  or damaged (`#` or half brackets) on both. Any other may be a repeat. A tie is flagged, and
  readings that fit in just one way are merged, even with no evidence.
- `--beside` settles a tie if one of the tied ways has all of the first reading before all of the second.
  In keeping the sides, `...` isn't a sign, even out of brackets.
- If the way that `--beside` picks shares a name that both readings show, and that isn't damaged on
  both, the line is flagged as fitting in more than one way, unless that way is picked without
  `--beside` too. Then it's merged, or is a conflict if the word divisions differ.
- Traces (`x`) aren't a name. So they don't confirm a restoration, which stays in brackets, and with
  `--beside`, `[...] x [...]` and `udu [...]` give `udu [...]`, with no flag.
- If the tied ways differ only in the place of an `x`, the one that leaves the most `x` in the line is
  taken, so an `x` that could be a sign of its own stays one. The line is flagged if several leave the
  most. So it is if the ways with the first reading furthest left and furthest right leave equally many.

Writing
- Faces are written in reading order: obverse, bottom, reverse, top, left, right, and then the rest.
  A heading has both fragments' marks, as in `@obverse#?`.
