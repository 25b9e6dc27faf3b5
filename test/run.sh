#!/bin/sh
# Runs the built program, $PROGRAM, on real files. It starts in an empty folder.
set -eu

printf '&قطعة ١\n@obverse\n1. ša₂ [a-na]\n$ rest broken\n' > a.atf
printf "&B\n@obverse\n1'. [ša₂] a-[na]\n2'. be-li₂\n" > b.atf
printf "&C\n@obverse\n1'. [be]-li₂#\n" > c.atf

"$PROGRAM" a.atf 1 b.atf "o 1'" --out ab
grep -qxF '1. ša₂ a-[na]' ab/joined.atf
grep -qxF "قطعة ١,3,obverse 1,obverse 1,merged" ab/concordance.csv

# A result can be joined to a third fragment.
"$PROGRAM" ab/joined.atf 2 c.atf "1'" > printed
grep -qxF '2. be-li₂#' printed
grep -qxF "# from B obverse 2'" printed

# The folder is taken now.
code=0
"$PROGRAM" a.atf 1 b.atf "1'" --out ab 2> error || code=$?
[ "$code" = 3 ]
