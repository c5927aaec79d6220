#!/bin/sh
# Has the built program, $PROGRAM, offer the marks of 150,000 books to as many new ones.
set -e
export LC_ALL=C

awk -f "$(dirname "$0")/new_titles.awk" > new
"$PROGRAM" coin new > marked

# The same titles are bought for a second collection, where they all go in one subject. They borrow
# marks that are often equal or out of order, and still end up distinct and in alphabetical order.
sed 's/^J [0-9.]* /K 100 /' new | cat marked - | "$PROGRAM" coin > both
head -n 150000 both | cmp - marked
test "$(cut -d '|' -f 1 both | sort -u | wc -l)" -eq 300000
grep '^K' both | sort | sed 's/ [A-Z][0-9]* |/ |/' | sort -c

# When those go on to a third, nothing clashes, so each author's first title has the same mark again.
grep '^K' both | sort > second
sed 's/^K 100 [A-Z][0-9]* /L 100 ? /' second | cat second - | "$PROGRAM" coin | grep '^L' > third
awk -F '|' '!seen[$2]++' second | sed 's/^K/L/' > first_titles
awk -F '|' '!seen[$2]++' third | cmp - first_titles
