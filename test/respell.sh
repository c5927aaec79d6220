#!/bin/sh
# Has the built program, $PROGRAM, match 150,000 titles with copies that are spelled differently.
set -e
export LC_ALL=C

awk -f "$(dirname "$0")/new_titles.awk" > new
"$PROGRAM" coin new > marked

# Each title gets another copy, with a space that would file it elsewhere, and they share its mark.
sed "s/Tale /Tale'/" marked > joined
sed "s/Tale /Tale ’ /" new | cat joined - | "$PROGRAM" coin | cut -d '|' -f 1 > copies
cat marked marked | cut -d '|' -f 1 | cmp - copies
