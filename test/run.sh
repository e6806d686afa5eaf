#!/bin/sh
# Runs the built program, $PROGRAM, on the README's example.
set -e

examples="$(dirname "$0")/../examples"

"$PROGRAM" "$examples/elm-street.json" > report
diff "$examples/elm-street.txt" report

# A far longer search finds no more floor area.
"$PROGRAM" --effort 20 - < "$examples/elm-street.json" > longer
test "$(head -n 1 longer)" = "$(head -n 1 report)"

# A report that can't be written isn't taken for a whole one.
if [ -w /dev/full ]; then
  status=0
  "$PROGRAM" "$examples/elm-street.json" > /dev/full 2> errors || status=$?
  test "$status" = 3
  grep -q "^sunlot: the report is incomplete" errors
fi
