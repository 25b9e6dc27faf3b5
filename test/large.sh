#!/bin/sh
# Joins fragments that are far larger than any real tablet's: 50,000 lines, and a line of 1,000 signs.
set -eu

# Prints a fragment whose line numbers end in $1, and whose signs are written by the format $2.
fragment() {
  awk -v primes="$1" -v format="$2" 'BEGIN {
    print "@obverse"
    for (line = 1; line <= 50000; line++) {
      printf "%d%s.", line, primes
      for (sign = 0; sign < (line == 1 ? 500 : 4); sign++) printf " " format, sign, sign
      print ""
    }
  }'
}

fragment "" "a%d-[b%d]" > left.atf
fragment "'" "[a%d]-b%d" > right.atf
"$PROGRAM" left.atf 1 right.atf "1'" --out joined

[ "$(grep -c ',merged$' joined/concordance.csv)" = 100000 ]
grep -qxF '50000. a0-b0 a1-b1 a2-b2 a3-b3' joined/joined.atf

# The plain transcription has just the two headings and the text.
"$PROGRAM" left.atf 1 right.atf "1'" --plain --out plain
grep -v '^# from ' joined/joined.atf | cmp - plain/joined.atf
cmp joined/concordance.csv plain/concordance.csv

# 1,000 further pairs tie as many parts into one block.
awk '/^[0-9]*[05]0\./ { print "$ broken" } { print }' left.atf > parts.atf
IFS='
'
pairs=$(awk 'BEGIN { for (line = 50; line <= 50000; line += 50) print "--also=" line " = " line "\047" }')
"$PROGRAM" parts.atf 1 right.atf "1'" $pairs --out tied
grep -qxF '50000. a0-b0 a1-b1 a2-b2 a3-b3' tied/joined.atf

# The one that's wrong is found among them.
code=0
"$PROGRAM" parts.atf 1 right.atf "1'" $pairs --also "7 = 8'" --also "8 = 9'" 2> error || code=$?
[ "$code" = 1 ]
grep -qF "7 = 8'" error

# 500 traces on each side of a break all stay signs of their own.
traces=$(awk 'BEGIN { for (sign = 0; sign < 500; sign++) printf " x" }')
printf '@obverse\n1.%s [...]\n' "$traces" > start.atf
printf '@obverse\n1. [...]%s\n' "$traces" > end.atf
"$PROGRAM" start.atf 1 end.atf 1 --out traces
grep -qxF "1.$traces [...]$traces" traces/joined.atf
