# Notes

## Open questions about the spec
- **Is a window's required count for all the test dates together, or for each one?** It's taken as one
  count over all of them. So a window may lose its winter sun if it keeps enough in spring. The
  report shows each date, so that this can be seen. To protect one date, list only that date.
- **What does a window "cost"?** It's taken as the floor area that could be added if that window's
  requirement alone were waived. Windows that need the same gap each cost little by that measure, so
  the report also gives the area that each would cost if it were the only window.

## Rules that must always hold
1. My window keeps at least its required count of sunny samples.
2. If my window is already below that count, it loses none of the sun that it has.
3. Sun that an existing building already blocks never makes the new building smaller.
4. Every cell gets a whole number of stories, standing on the ground, and no more than its limit.
5. The sunshine that's printed is the sunshine that the printed heights leave. No ray is counted
   that passes through a building, or through the seam between two that touch.
6. No floor is given up for nothing: one more story on any cell would break one of the rules above.
