# Notes

## Open questions about the spec
- **Does a column with no text supply a lost one?** The program says no. So `$ 2 columns broken` stays if
  the other fragment has only `@column 2` and `$ broken` there, and the damage isn't lost with `--plain`.
- **Should a gap of columns stay above the first `@column` if that's now `@column 1`?** It does, as the
  ticket says, when one piece starts with `$ 2 columns broken` and `@column 3`, and the other has just
  column 1. But a later join reads a gap there as lost lines, and primes the face's line numbers.

## Rules that must always hold
1. A restored sign never becomes a preserved one. A sign leaves its brackets only where the other
   fragment shows that sign.
2. No reading is lost. Where the fragments disagree, both readings are kept and flagged.
3. Numbers stay primed after a gap of unknown length. A line gets a true number only if it can be
   counted from the top of the column, in its own fragment or through the pairs.
4. Every pair that's named meets in the result, or the join is refused. Each fragment's lines keep
   their distances.
5. Every original text line appears exactly once in the concordance, with the place where it is now.
6. No file that already exists is changed, and the two results are saved together or not at all.
7. A `[...]` is never closed just because an undamaged sign has the same name as a sign that the
   other piece shows.
8. With `--beside`, the first piece's signs stay on the left wherever the readings allow it.
9. No line is counted across a `$` line that the program doesn't understand.
10. A joined column never reads as ending above lines that a fragment counts as lost.
11. True numbers never leave less room than a fragment counts, without a flag.
12. `--beside` alone never makes two pieces share an undamaged sign.
13. The order of the pairs, and which comes first, makes no difference to the two results.
14. `--plain` changes no text line, no line number and no entry of the concordance.
15. `--plain` never drops a comment that's in one of the two files.
16. Only pairs can match columns as neighbors across a gap of columns.
17. Traces never hide a tie.
18. `--plain` never removes a remark about a seal without a flag.

## Other rules
Reading
- A word for loss counts only between spaces, with at most `( ) . , ;` around it and a `?` after it.
  So `$ seal (broken)` is a gap, but `$ seal [broken]` is a remark. A word for a remark counts next
  to anything but a letter or a digit. Rulings and blank lines take no number.
- A gap of columns has the words `columns`, `1 column` or `one column`. It stands below all of its
  column's text, if that has any, or above a face's first `@column`, unless that's `@column 1`. A lost
  reverse is a gap below all of an obverse column's text that's just `reverse` and a word for loss, in
  either order. Anywhere else, those words make an ordinary gap of unknown length.
- The numbers after a known gap may count the lost lines or just go on. Numbers that skip with no
  `$` line are a known gap, and a change in the primes is an unknown one. In a column that's
  renumbered, any other order is refused.
- A count binds even beside a gap of unknown length, so `$ 5 lines broken` and then `$ rest broken`
  stand for at least five lines. If some of those are still lost at a column's end, it ends in a gap
  of unknown length.
- These are refused, with their line: a label such as `3a.`, `3.a.` or `3.'`, a number outside 1 to
  999,999,999, a face, column or line number that's repeated, a second object, text before any face,
  any other `@` heading, and ASCII control characters. `>>` links are kept as comments.
- A fragment's name comes from its `&` line, or else is its file's. The two names must differ.
- If a PAIR has several relation words, as a face's label may, the relation is the first that follows
  a line's number.
- `--below` may go with `--beside` if an `--also` is an `=`. Otherwise that's a wrong option.

Numbering
- A part is a run of one fragment's lines that can be counted from each other. Parts that pairs tie
  together, directly or through other parts, form a block with one numbering, and a gap of unknown
  length inside it gets a length. Both fragments' true numbers are in one block. Any other block, and
  any part that no pair places, starts again at 1, with one more prime. Blocks keep their order.
- In a column that's renumbered, a number without a prime after a gap of unknown length is flagged if
  it changes.
- A gap of unknown length above a face's `@column 1` counts as one at the top of each of its columns.
  No other gap above a face's first `@column`, or above the first face, primes a line.
- A count above `@column 1` becomes a comment if the other fragment has text on that face. Each of its own
  fragment's columns that has text, and no gap above that, is then joined as if it began with that count,
  as in `$ 3 lines missing`. Several counts are added up, and follow any gap of unknown length there.
- A join is refused if a pair's lines are on different faces, if their true numbers disagree, if pairs
  disagree about a distance, if a line or column would come before the first, or if a fragment would
  overlap itself. So it is if two pairs cross, so that each is in an earlier part than the other in one
  of the fragments. Unless the first pair is refused alone, the message quotes the first `--also` that
  can't hold with the pairs before it.
- Pairs tie a face's columns into blocks in the same way, and so place the neighboring columns. A block
  of primed columns gets the lowest numbers that lower none of its columns' own.
- Where both fragments have columns on a face, even one with no heading, a column whose number just goes
  on after a gap of columns starts a new part, as if it and the later ones had another prime. A pair may
  place it. A number that skips is trusted. A column with fewer primes never counts as a later one.
- In a column with no pair, lines are put together only by true numbers, as are the columns of a face
  with none. If neither fragment has a `@column` on a face, their text there is taken to be from one
  column.
- A column with text from only one fragment keeps its line numbers as they were written.
- Lines or columns that no pair places are kept apart and primed, the first fragment's before the
  second's. Those inside a block are written just after it, and are always flagged. Others are flagged
  if the other fragment has any between their own fragment's nearest ones in blocks that have a pair.
- A part inside a block is flagged, and not refused, even if the block has no room for it.
- Of two successive blocks that each have a pair, the lower one's first line or column is flagged in
  the same words if one fragment alone has it, and the other alone has the upper block's last. That
  holds even if parts that no pair places are written between them.
- Where both fragments have columns on a face, those with fewer primes come first. A column that's
  moved for that, as `@column 1'` is from before `@column 4`, is flagged. A join that gives
  that one a number below 4 is refused. Whether two pairs cross goes by that order too.
- A gap that the join fills or changes becomes a comment, such as `# IM 5001 alone: rest broken`, and
  what's left of it gets a new `$` line.
- A column is joined as if it had no gap of columns or lost reverse. Those are then written last in it,
  the first fragment's first, each with the comments just under it. One above the first `@column` stays
  there. One that both fragments have there in the same words is written once.
- A gap of columns becomes a comment in that place only if the other fragment has text in the neighboring
  column on that side, by the new numbers. A lost reverse does only if the other has text on the reverse.
- A column ends as the fragment with the lowest line says. In a tie that's the first one with a gap
  there. But if that end isn't a gap of unknown length, and the other fragment counts lost lines below
  it, from a line with the same primes as the last, the column ends with those still lost. Their gap
  keeps its wording if the join filled none of it, and the other closing gap follows as a comment.
- In a column that's renumbered, a line is flagged if the join leaves fewer lines above it than its
  fragment counts as lost there. That applies if it's in one block with that fragment's line above the
  gap, or has a true number and there's none. The other fragment's lines count as room. The numbers
  are kept.
- A remark, such as a ruling, that only such a gap gave a place becomes a comment with it. One that
  both fragments have between the same two lines, in the same words, is written once.
- A remark says that the rest is blank if it has `rest` or `remainder`, and `blank` or `uninscribed`.
  If it's under its fragment's last line, before any gap, and the next line is the other fragment's,
  it becomes a comment in its place, and that line is flagged.
- A remark with the word `seal` stays a `$` line wherever another remark would become a comment, unless it
  raises the flag for a blank rest. If both fragments have seals in one place in the same words, as many
  are written as the one with more has. A seal just under a line isn't in one place with a seal below a
  gap that remains.
- The flags for lack of room, and then for a blank rest, come after a line's others. Neither changes
  its outcome in the concordance.
- Faces are written in reading order: obverse, bottom, reverse, top, left, right, and then the rest.
  A heading has both fragments' marks, as in `@obverse#?`.

Merging
- A restoration that differs from the other fragment's sign or restoration is a conflict. So is a
  different count of signs where there's no `...`, or a different word division between two signs
  that both readings name. Elsewhere the division follows the reading that names more of the two, and
  in a tie a hyphen outweighs a space, so `be-[...]` and `[x] li2` give `be-li2`.
- One name conflicts with itself if it's a determinative or a logogram in only one reading, as in
  `{d}utu` and `[d ...]`. So do two different flags, such as `?` and `!`, unless just one of the two
  signs is restored. A flag that only one reading has is kept, but a restoration's goes when the
  other fragment shows the sign.
- A `[...]` between two parts of a line isn't closed by the join. The transcriptions can't show that
  nothing is lost at the break, so the cataloger removes it.
- The readings overlap where there's most evidence. Each name counts that's restored on either side,
  or damaged (`#` or half brackets) on both. Any other may be a repeat. A tie is flagged, and
  readings that fit in just one way are merged, even with no evidence.
- `--beside` applies in each column that has an `=` pair, and no other. There, a tie is settled if
  one of the tied ways has all of the first reading before all of the second. In keeping the sides,
  `...` isn't a sign, even out of brackets.
- If the way that `--beside` picks shares a name that both readings show, and that isn't damaged on
  both, the line is flagged as fitting in more than one way, unless that way is picked without
  `--beside` too. Then it's merged, or is a conflict if the word divisions differ.
- `x` isn't a name, so with `--beside`, `[...] x [...]` and `udu [...]` give `udu [...]`, with no flag.
- Traces (`x`) don't confirm a restoration, which stays in brackets.
- If the tied ways differ only in the place of an `x`, the one that leaves the most `x` in the line is
  taken, so an `x` that could be a sign of its own stays one. The line is flagged if several leave the
  most. So it is if the ways with the first reading furthest left and furthest right leave equally many.
- Flags from an earlier join are listed again, until someone deletes them.

Writing
- `--plain` keeps both `# from` comments of a line whose outcome is `conflict`, `ambiguous` or
  `uncompared`. No other flag keeps a line's sources.
- Where the join writes a repeated comment once, as it does one that both headers have, so does
  `--plain`. If that one line stands for both a file's comment and a gap or remark that the join turned
  into the same words, it counts as the file's, and stays.
