#!/bin/sh
# Has the built program, $PROGRAM, print to a full disk. A list that couldn't be written in full
# mustn't pass for a sorted one.
set -e
export LC_ALL=C

if [ ! -c /dev/full ]; then
  echo 'there is no /dev/full' > "$SKIP_FILE"
  exit 0
fi

awk -f "$(dirname "$0")/new_titles.awk" > new
"$PROGRAM" coin new > marked

status=0
"$PROGRAM" sort marked > /dev/full 2> message || status=$?
test "$status" -eq 3
grep -q '^bookbox: the output is incomplete' message
