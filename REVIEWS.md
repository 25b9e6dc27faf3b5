# Reviews

## 2027-01-08, at d39a856
I tried about 100 joins and merges by hand, on gaps, remarks, columns, repeated content and third
fragments. I also tried links, pipes, other encodings, a full disk and odd `--out` folders, which were
all handled well. About 18,000 random joins (half of them refused) were run with and without `--plain`
and with their pairs reversed, and each result was joined again. None panicked, or lost a reading, an
entry of the concordance or a comment with words of its own. 200,000 lines take 0.9 s.

Below, A, B and C are files that start with `&A` (and so on) and `@obverse`, and ` / ` separates their
lines. Every run exits with 0 and raises no flag, unless it says otherwise. Results are shown without
their `# from` comments.

### Bugs, worst first
**1. Columns are counted across a gap, so lines of different columns are merged.**
- A: `@column 1' / 1. a [...] / $ several columns broken / @column 2' / 1. z [...]`
- B: `@column 1 / 1. [...] b / @column 2 / 1. [...] c`
- Run: `A "1':1" B 1:1`
- Right: A's column 2' stays primed and apart, or at least is flagged. SPEC.md says that numbers stay
  primed after a gap of unknown length, and A itself says that its two columns aren't neighbors.
- Got: `$ several columns broken / @column 2 / 1. z [...] c`, a line that isn't on the tablet. It's the
  same with `$ 2 columns broken`. And if B has that line in `@column 5`, the true pair
  `--also "2':1 = 5:1"` is refused: "the pairs disagree about a distance between columns".

**2. A count of lost lines above `@column 1` is ignored, so true numbers come out wrong.**
- A: `$ 3 lines broken / @column 1 / 1. a / $ rest broken`
- B: `@column 1 / $ beginning broken / 1'. b`
- Run: `A 1 B "1'" --below`
- Right: `$ 3 lines broken / 4. a / 5. b`, as when the gap is written under the heading, or else a flag.
  That's rule 11 of NOTES.md, and `$ beginning broken` in the same place does count for the column.
- Got: `1. a` and `2. b`, with the gap as a comment, which `--plain` removes. The true join of A's line
  to a B that has `@column 1 / 4. …` is refused. If A calls its line `1'` and it's paired with a true
  line 1, the flag for lack of room is missing.

**3. A gap above the first `@column` is removed, though both pieces have it and nothing fills it.**
- A: `$ 2 columns broken / @column 1' / 1. a [...]`
- B: `$ 2 columns broken / @column 1' / 1. [...] b`
- Run: `A 1 B 1 --plain`
- Right: `$ 2 columns broken`, once. It's still true of the tablet, SPEC.md keeps damage marks, and
  NOTES.md makes a comment only of a gap that the join fills or changes.
- Got: just `@column 1' / 1. a [...] b`, so the catalog has no trace of the damage. Without `--plain`
  it's `# A alone: 2 columns broken / # B alone: 2 columns broken`. `$ beginning broken` goes the same way.

**4. A ruling that only the second fragment has is lost.**
- A: `1. a [...] / $ single ruling / 2. c [...]`
- B: `1. [...] b / $ single ruling / $ blank space / $ single ruling / 2. [...] d`
- Run: `A 1 B 1`
- Right: ruling, blank space, ruling, as it is with the files swapped. A's one ruling can stand for only
  one of B's two.
- Got: `$ single ruling / $ blank space`. The lower ruling isn't even a comment.

**5. A cataloger's comment is dropped if one about something else has the same words.**
- A: `1. a [...] / $ single ruling / # very faint`
- B: `1. [...] b / $ seal impression / # very faint`
- Run: `A 1 B 1`, with or without `--plain`
- Right: each remark keeps its comment. README.md says that every comment in one of the two files stays.
- Got: `$ single ruling / # very faint / $ seal impression`, so nothing says that the seal is faint. It
  happens within one file too: `1. a / $ single ruling / # collated / $ rest broken / # collated` keeps
  one `# collated` when a line is joined below it.

### For the owner to decide
These follow from what README.md or NOTES.md says, or from what a claim leaves out. Each could put
something wrong in the catalog with no flag.

Counts and gaps
- **Rules 10 and 11 don't last to a third fragment.** Join `1. a / $ 10 lines broken`, then
  `$ beginning broken / 1'. b / $ rest broken`, then `$ beginning broken / 1'. c`, each `--below` the
  last. The column reads as complete at line 3. Join the lower two first, and it ends in
  `$ 8 lines missing`. The flag for lack of room is lost in the same way.
- **A face or column with no text has no say.** `@reverse / $ 20 lines broken` and
  `@reverse / 1. b / 2. c` give a complete reverse of two lines, against the words of rule 10.
  `@reverse / $ uninscribed` against that text suggests a wrong join, but isn't flagged. Where neither has
  text, `$ 3 lines broken` and `$ 3 lines missing` are both written, and read as six.
- **Lines are counted across some breaks,** against the aim of rule 9: `$ seal [broken]`,
  `$ ruling, then the text breaks off`, `$ traces of 2 lines, break`, `$ rest broken/blank`,
  `$ space for 3 lines, not preserved`, and `$ seal impression broken` with a no-break space before
  `broken`.
- **An unprimed number can follow a gap of unknown length.** `$ beginning broken / @column 2 / 1. a`
  gives the other piece true numbers too. And if that gap is above `@column 1`, a column that only that
  piece has is written as `$ (gap of unknown length) / 1. z`.

Readings
- **A break can be closed wrongly.** `[1(disz)] udu [...]` and `[...] 1(disz) udu` give `1(disz) udu`,
  though each piece has a whole `udu`. `um-[ma ...]` and `[...]-ma` give `um-ma`. `a {d}[...] b` and
  `[a x] b` give `a {d} b`, with no room for the god's name.
- **Traces give way to a restoration.** `a-na x x` and `[a-na be-li2]` give `a-na [be-li2]`. With
  `--plain`, nothing then says that there are traces on the clay.
- **`--beside` can be overruled.** `[...] a` and `b [...]` give `b [...] a`, with the right-hand piece on
  the left. That suggests a wrong join, or swapped files.

Others
- **`--plain` removes a seal or ruling below a gap that's only partly filled.** Join
  `$ beginning broken / 1'. b / $ rest broken` below `1. a / $ 5 lines broken / $ seal impression`, and the
  tablet has no seal.
- **Headers lose their shared lines.** `# Findspot: / # room 4 / # Condition: / # good`, and the same with
  `room 7` and `burnt`, end in `# Condition: / # good / # room 7 / # burnt`.
- **Rulings that disagree are both written,** as `$ single ruling / $ double ruling`.
- **A piece can be joined twice.** Joining B to the result of A and B gives `&A + B + B`, and can double
  its traces: `c [...] x [...]` becomes `c [...] x [...] x [...]`.
- **The labels `2.1` and `3.a`,** with no closing dot, are read as lines 2 and 3, with the signs `1` and `a`.

## 2027-01-08, second review, at fd0fbff
The code is unchanged, so I looked where the review above didn't. I tried about 100 joins and merges by
hand, many with the files swapped: gaps and remarks that the pieces word differently, `$` lines in the
header, labeled faces, traces, and ATF's rarer marks. I also broke 60,000 known lines in two, with no
repeated sign, and merged each as given, swapped and with `--beside`. None was called a conflict, and
swapping changed no outcome or merged line. Without an `x`, every merge was true to its line, but for
the limit that README.md gives on `--beside` and restorations. 1,000 gaps in a column, 5,000 columns,
2,000 faces, 10,000 header comments and a line of 2,000 signs each take under 0.3 s.

The notation is as above: every run exits with 0 and raises no flag, unless it says otherwise.

### Bugs, worst first
**1. Where both pieces have a gap, the second's seal, ruling or traces are lost, though nothing is filled.**
- A: `1. a [...] / $ rest broken`
- B: `1. [...] b / $ rest broken / $ seal impression`
- Run: `A 1 B 1 --plain`
- Right: `$ rest broken / $ seal impression`, as it is with the files swapped. NOTES.md makes a comment of
  a remark only with a gap that the join fills or changes.
- Got: just `$ rest broken`, so the catalog's tablet has no seal. Without `--plain` it's
  `# B alone: seal impression`. B's `$ traces of 2 lines / $ rest broken` loses its traces in the same way.
  So does the ruling of B's `$ 1 line broken / $ single ruling / $ 1 line broken`, against A's
  `$ 2 lines broken` between the same two lines.

**2. A tie between ways to fit two readings isn't flagged if there are traces.**
- A: `1. x [...] x [...]`
- B: `1. [...] lugal [...]`
- Run: `A 1 B 1`
- Right: the flag for fitting in more than one way, as when A is `a [...] b [...]`. `lugal` fits either
  break equally well, with each `x` kept as its own sign, and NOTES.md says that a tie is flagged.
- Got: `x [...] x [...] lugal [...]`, as `merged`. Likewise, `a-na [...] be-li2 [...]` and
  `[...] x x [...]` give `a-na [...] be-li2 [...] x x [...]`.

**3. Lost columns, or a lost reverse, vanish when a line is joined below.**
- A: `@column 1 / 1. a / $ rest broken / $ 2 columns broken`
- B: `@column 1 / $ beginning broken / 1'. b`
- Run: `A 1 B "1'" --below --plain`
- Right: `1. a / 2. b / $ 2 columns broken`. B supplies nothing of those columns.
- Got: `1. a / 2. b`, a complete face of one column. Without `--plain` it's `# A alone: 2 columns broken`,
  between the two lines. `$ reverse broken` in that place goes the same way.

**4. A seal is lost from a face where its piece has no text, or from above the first `@column`.**
- A: `1. a [...] / @reverse / $ seal impression`
- B: `1. [...] b / @reverse / 1. c`
- Run: `A "o 1" B "o 1" --plain`
- Right: the reverse keeps `$ seal impression`. There's no gap, and B's text doesn't contradict it.
- Got: `@reverse / 1. c`, or without `--plain` the comment `# A alone: seal impression`. And if both files
  start with `$ seal impression / @column 1`, the seal that both have is removed.

**5. Remarks change their order, and a comment moves to another remark.**
- A: `1. a [...] / $ rest blank`
- B: `1. [...] b / $ double ruling / $ seal impression / $ rest blank`
- Run: `A 1 B 1`
- Right: B's order, which A agrees with, as it is with the files swapped.
- Got: `$ rest blank / $ double ruling / $ seal impression`. And A's `$ single ruling / $ seal impression`
  with B's `$ single ruling / # drawn with a string` puts that comment under the seal.

**6. The slash that marks a run-over line is counted as a sign, so a lost sign disappears.**
- A has the one line `1. a-na / be-[...]`, with the slash in its text.
- B: `1. [x x x x]-ia`
- Run: `A 1 B 1`
- Right: `a-na / be-[x]-ia`, since A shows three of B's four lost signs, or else `uncompared`.
- Got: `a-na / be-ia`, an undamaged word that isn't on the tablet. The field separator `,` is counted
  too. And `a-na / be-[li2-ia]` is said to conflict with `[a-na be]-li2-ia`.

**7. A gap above the first face stays after the join fills it.**
- A, in full: `&A / @tablet / $ obverse broken / @reverse / 1. a [...]`
- B: `1. z / @reverse / 1. [...] b`
- Run: `A 1 B "r 1"`
- Right: `# A alone: obverse broken`, as NOTES.md says of a gap that's filled, or a flag.
- Got: `$ obverse broken / @obverse / 1. z`. A filled `$ beginning broken` there stays too, above a true
  line 1. So does `$ reverse broken` at the end of A's obverse, just above the reverse that B supplies.

**8. With a third fragment, a conflict's flag points to the wrong two readings.**
- A: `1. a [b]`, B: `1. [a] b`, C: `1. a c`
- Run: `A 1 B 1 --out o`, and then `o/joined.atf 1 C 1`, which raises the flag.
- Right: `a b` and `a c` just under "the two readings below disagree". README.md says to delete those two
  comments along with the flag.
- Got: four quotes, `a b`, `a [b]`, `[a] b` and `a c`. The two below the flag agree, and the second of
  them is the line's source in A.

### For the owner to decide
Each follows from what README.md or NOTES.md says or leaves out, and none raises a flag.
- **The order of the files decides how much is lost.** If both end at one line, A in `$ 1 line broken`
  and B in `$ at least 10 lines broken`, the column ends in `$ 1 line broken`. Above a shared line 1',
  A's `$ 2 lines broken` likewise replaces B's `$ 9 lines broken`. `--plain` leaves no trace of B's.
- **A gap can be closed to nothing.** Two pairs may make neighbors of the lines on either side of
  `$ at least 10 lines broken`.
- **Lost lines may follow a blank rest.** `1. a [...] / 2. c / $ rest blank` and
  `1. [...] b / $ 5 lines broken` end in `$ rest blank / $ 4 lines missing`.
- **Different habits of numbering merge the wrong lines.** If both have `$ 1 line blank` under line 1, and
  A goes on with 3 but B with 2, every later line is merged with its neighbor's other half. And
  `$ 2 lines damaged`, said of the transcribed lines 2 and 3 under it, makes them 4 and 5.
- **A bracket that stays open across lines isn't seen.** With `1. a [b / 2. c d / 3. e] f`, line 2 and
  `[c] d#` give `c d#`, as if A showed `c`. ATF closes brackets on each line, but the file isn't refused.
- **Counted lost signs are kept beside the signs that supply them.** `a-na [x x ...]` and `[...] be-li2`
  give `a-na [x x ...] be-li2`. With this and other guesses about an `x`, about 5,000 of my 60,000 lines
  came out with too many signs, or signs out of place.
- **Labeled faces go by their labels and the files' order.** Each piece's own `@seal 1` is taken for the
  same seal, and their lines are merged. A's `@face b` and `@face c` come before B's `@face a`. An `@edge`
  that a file has between the obverse and the reverse is moved after the reverse.
