#!/bin/sh
# Runs the built program, $PROGRAM, on the README's examples.
set -e

examples="$(dirname "$0")/../examples"

"$PROGRAM" "$examples/two-windows.json" > first
diff "$examples/two-windows.txt" first

"$PROGRAM" "$examples/elm-street.json" > report
diff "$examples/elm-street.txt" report

"$PROGRAM" "$examples/elm-street-december.json" > december
diff "$examples/elm-street-december.txt" december

"$PROGRAM" "$examples/elm-street-wall.json" > wall
diff "$examples/elm-street-wall.txt" wall

# A far longer search finds no more floor area.
"$PROGRAM" --effort 20 - < "$examples/elm-street.json" > longer
test "$(head -n 1 longer)" = "$(head -n 1 report)"

# On the strip, only a longer search finds what waiving C gains. If the default ever finds it too,
# this no longer shows that the effort reaches the costs, and needs a harder site.
"$PROGRAM" "$examples/strip.json" > estimate
grep -q "^C  *16 m²" estimate
"$PROGRAM" "$examples/strip.json" --effort 20 > longer
diff "$examples/strip-effort-20.txt" longer

# A report that can't be written isn't taken for a whole one.
if [ -w /dev/full ]; then
  status=0
  "$PROGRAM" "$examples/elm-street.json" > /dev/full 2> errors || status=$?
  test "$status" = 3
  grep -q "^sunlot: the report is incomplete" errors
fi
