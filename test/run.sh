#!/bin/sh
# Takes a list through every command of the built program, $PROGRAM, at a size far beyond any
# camel's. A third of the titles are by one author, so they crowd into a single gap.
set -e
export LC_ALL=C

awk 'BEGIN {
  srand(1)
  for (book = 0; book < 150000; book++) {
    if (book % 3 == 0) {
      printf "J 599.63 ? | Mwangi, Grace | Tale %d\n", book
    } else {
      author = sprintf("%c%c%c", 65 + int(rand() * 26), 97 + int(rand() * 26), 97 + int(rand() * 26))
      printf "J %03d.%d ? | %s | Tale %d\n", rand() * 1000, 1 + rand() * 9, author, book
    }
  }
}' > new

"$PROGRAM" coin new > marked
"$PROGRAM" sort --per-box 40 < marked > packed

# Only the marks changed, and no two titles got the same call number.
sed 's/ [A-Z][0-9]* |/ ? |/' marked | cmp - new
test "$(cut -d '|' -f 1 marked | sort -u | wc -l)" -eq 150000

# These call numbers have no volumes or trailing zeros, so plain text order is shelf order.
sort marked > expected
grep '|' packed | cmp - expected

# Within each subject, the order of the marks is the alphabetical order of the books.
sed 's/ [A-Z][0-9]* |/ |/' expected | sort -c

test "$("$PROGRAM" moves packed | grep -c ': in order$')" -eq 3750
test "$("$PROGRAM" ranges packed | grep -c ': from .*, before ')" -eq 3748
test "$("$PROGRAM" spines marked | grep -c '^| J ')" -eq 25000
test "$(sort -r marked | "$PROGRAM" moves | sed -n 1p)" = 'Unnamed box: move 149999 of 150000 books'

# The same titles are bought for a second collection, where they all go in one subject. They borrow
# marks that are often equal or out of order, and still end up distinct and in alphabetical order.
sed 's/^J [0-9.]* /K 100 /' new | cat marked - | "$PROGRAM" coin > both
head -n 150000 both | cmp - marked
test "$(cut -d '|' -f 1 both | sort -u | wc -l)" -eq 300000
grep '^K' both | sort | sed 's/ [A-Z][0-9]* |/ |/' | sort -c

# When those go on to a third, nothing clashes, so each author's first title has the same mark again.
grep '^K' both | sort > second
sed 's/^K 100 [A-Z][0-9]* /L 100 ? /' second | cat second - | "$PROGRAM" coin | grep '^L' > third
awk -F '|' '!seen[$2]++' second | sed 's/^K/L/' > first_titles
awk -F '|' '!seen[$2]++' third | cmp - first_titles

# Each title gets another copy, with a space that would file it elsewhere, and they share its mark.
sed "s/Tale /Tale'/" marked > joined
sed "s/Tale /Tale ’ /" new | cat joined - | "$PROGRAM" coin | cut -d '|' -f 1 > copies
cat marked marked | cut -d '|' -f 1 | cmp - copies

# A list that couldn't be written in full mustn't pass for a sorted one.
if [ -c /dev/full ]; then
  status=0
  "$PROGRAM" sort marked > /dev/full 2> message || status=$?
  test "$status" -eq 3
  grep -q '^bookbox: the output is incomplete' message
fi
