#!/bin/sh
# Repacks 10,000 books in 250 labeled boxes with the built program, $PROGRAM, at most seconds a run.
set -e
export LC_ALL=C

# Prints books FIRST to LAST, each with its own call number.
books() {
  awk -v first="$1" -v last="$2" 'BEGIN {
    for (book = first; book <= last; book++) {
      printf "J %03d.%d M%d1 | Mwangi | Tale %d\n", book * book % 997, 1 + book % 9, book, book
    }
  }'
}

# Runs the three commands on LIST with boxes of N, and checks that they agree.
repack() {
  began=$(date +%s)
  for command in sort moves ranges; do
    "$PROGRAM" $command --labels labels --per-box "$2" "$1" > $command
  done
  test $(($(date +%s) - began)) -le 15

  # These call numbers have no volumes or trailing zeros, so plain text order is shelf order.
  grep '|' "$1" | sort > expected
  grep '|' sort | cmp - expected
  test "$(grep -c '^\[' sort)" -eq 250
  awk -v most="$2" '/^\[/ { books = 0 } /\|/ && ++books > most { exit 1 }' sort

  diff labels ranges | sed -n 's/^> \([^:]*\): /\1: new label: /p' > changed
  grep ': new label: ' moves | cmp - changed
  test "$("$PROGRAM" moves --labels ranges --per-box "$2" sort | grep -c ': in order$')" -eq 250
}

books 1 9750 | "$PROGRAM" sort --per-box 39 > packed
"$PROGRAM" ranges packed > labels
{ cat packed; echo '[Gifts]'; books 9751 10000; } > gifts

# The gifts fill every box to the brim, or overfill a few, or leave room in all.
repack gifts 40
test -s changed
repack gifts 41
test -s changed
repack gifts 1000
cmp labels ranges

"$PROGRAM" sort --labels labels --per-box 39 gifts 2>&1 | grep -q 'needs 257 boxes'

# One box has all the books, and each spare could take nearly any stretch of them.
{ echo 'Box 1: all call numbers'; seq 2 250 | sed 's/.*/Box &: empty/'; } > labels
books 1 10000 > loose
repack loose 4999
test "$(wc -l < changed)" -eq 3
