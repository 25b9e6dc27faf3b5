# Notes

## Open questions about the spec
- **Do the lines that "meet" lie side by side, or one under the other?** Tablets break both ways.
  They're taken to be parts of one line, unless `--below` is given.
- **What about a number without a prime after a gap of unknown length?** The editor may know the
  true number from a duplicate, or may have left the prime out. In a column that's renumbered, it's
  primed and flagged.
- **Is `[...]` between two parts of a line closed by the join?** No. The transcriptions can't show
  that nothing is lost at the break, so the cataloger removes it.
- **Which notation is it?** The spec's prefixes are those of ATF, as CDLI and Oracc use it.

## Rules that must always hold
1. A restored sign never becomes a preserved one. A sign leaves its brackets only where the other
   fragment shows that sign.
2. No reading is lost. Where the fragments disagree, both readings are kept and flagged.
3. Numbers stay primed after a gap of unknown length. A line gets a true number only if it can be
   counted from the top of the column.
4. The two lines that are said to meet do meet, and each fragment's lines keep their distances.
5. Every original text line appears exactly once in the concordance, with the place where it is now.
6. No file that already exists is changed, and the two results are saved together or not at all.
