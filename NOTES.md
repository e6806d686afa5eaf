# Notes

## Rules that must always hold
1. My window keeps every count that it has, plain or under a rule, from that count's own samples. If
   it's already below a count, it loses none of the sun that counts toward it.
2. Sun that an existing building already blocks never makes the new building smaller. No height or
   cost depends on a window that has no sun, on the order of a list, or on a name.
3. Every cell gets a whole number of stories, standing on the ground, no fewer than its least height
   and no more than its limit.
4. No floor is given up for nothing: one more story on any cell would break one of the rules above.
5. The sunshine that's printed is the sunshine that the printed heights leave. No ray is counted
   that passes through a building, or through the seam between two that touch.
6. No report leaves my window under three quarters of its minutes due without saying so.
7. A site is refused for each slip that README.md lists, and for these too:
   - A window is inside an existing building, or is shut in between boxes that touch.
   - A building stands on a cell that may be built on.
   - A date or a window's name is repeated, or a field isn't known.
   - The hours are shorter than one sample, or end at "24:00".
   - A length is over 1,000,000, or the lot's width, depth or height is.
   - The sun is down at every sample. But if all the dates are in a polar night, no window has sun
     to lose, and the lot is built to its limits.

## Other rules
- The ground is level. The sun is a point, with no refraction, and its declination for a whole date
  is the one at noon UTC.
- A sample is only taken if the sun is up. A part of a period that's left at the end of the hours
  isn't sampled, though the trace by the minute takes every whole minute of it.
- A window that "has no sun now" at the samples may still be due some minutes, and be warned of.
- A rule's names for windows have to match letter for letter. A rule may share a name with a window,
  and may require more samples than it counts.
- In the first sunshine table, "already below, loses none" is about the plain count alone.
- A ray that touches a wall or a corner is blocked. One that just touches the edge of a roof isn't.
- Lengths are rounded to a thousandth of the unit. If `cell_size` was rounded, a refusal of a
  building on the lot or a window inside the new building gives the rounded size, and says that it
  may be the cause. The second does so for `story_height` too.
- The shadow of the least heights never counts as "before", and never makes a window "already below".
- Of the largest designs that are found, the one that's printed is the lower on the first cell where
  they differ.
- Each window's and rule's costs are searched for once, and twin windows get the same ones. If that
  turns up a larger design that keeps every count, it's the one that's printed, and the costs are
  measured from it.
- The tables of costs leave out the windows and rules that cost nothing.
