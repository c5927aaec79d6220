#!/bin/sh
# Takes a list through every command of the built program, $PROGRAM, at a size far beyond any
# camel's.
set -e
export LC_ALL=C

awk -f "$(dirname "$0")/new_titles.awk" > new
"$PROGRAM" coin new > marked
"$PROGRAM" sort --per-box 40 < marked > packed

# Only the marks changed, and no two titles got the same call number.
sed 's/ [A-Z][0-9]* |/ ? |/' marked | cmp - new
test "$(cut -d '|' -f 1 marked | sort -u | wc -l)" -eq 150000

# These call numbers have no volumes or trailing zeros, so plain text order is shelf order.
sort marked > expected
grep '|' packed | cmp - expected

# Within each subject, the order of the marks is the alphabetical order of the books.
sed 's/ [A-Z][0-9]* |/ |/' expected | sort -c

test "$("$PROGRAM" moves packed | grep -c ': in order$')" -eq 3750
test "$("$PROGRAM" ranges packed | grep -c ': from .*, before ')" -eq 3748
test "$("$PROGRAM" spines marked | grep -c '^| J ')" -eq 25000
test "$(sort -r marked | "$PROGRAM" moves | sed -n 1p)" = 'Unnamed box: move 149999 of 150000 books'
