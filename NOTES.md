# Notes

## Rules that must always hold
1. My window keeps at least its plain count of sunny samples, if it has one. Under each rule that
   covers it, it also keeps that rule's count of that rule's samples. Sun at other times never makes
   up for them.
2. If my window is already below one of those counts, it loses none of the sun that counts toward it.
3. Sun that an existing building already blocks never makes the new building smaller.
4. Every cell gets a whole number of stories, standing on the ground, no fewer than its least height
   and no more than its limit.
5. The sunshine that's printed is the sunshine that the printed heights leave. No ray is counted
   that passes through a building, or through the seam between two that touch.
6. No floor is given up for nothing: one more story on any cell would break one of the rules above.
7. No site is accepted with a window that faces into the wall that it's on, or that the new
   building could swallow, or that has no plain count and no rule.
8. An empty list of rules gets the same report as none. Rules cost a site that has none no time, and
   add no table to its report.
9. All zeros in `min_stories` get the same report as none. Least heights cost such a site no time.
10. No report leaves my window under three quarters of its minutes due without saying so.
11. Neither a window with no sun nor the order of a list changes any height or cost.

## Other rules
- The ground is level, and a window is one point. The sun is a point too, with no refraction, and its
  declination for a whole date is the one at noon UTC.
- A sample is taken in the middle of its period, and only if the sun is up then. A part of a period
  that's left at the end of the hours isn't sampled.
- The trace by the minute takes every whole minute of the hours, even in that last part. So a window
  that "has no sun now" at the samples may still be due some minutes, and be warned of.
- "24:00" is refused as the end of the hours.
- As a count is over all of its dates together, a window may lose its winter sun if it keeps enough
  in spring. To protect one date, give it a rule of its own.
- A rule counts a sample by the moment when it's taken. So its hours may be shorter than a sample's
  period, if they hold the middle of one.
- A rule may require more samples than it counts. Its windows are then already below, and lose none.
- A rule's names for windows have to match letter for letter. A rule may share a name with a window.
- In the sunshine table, "already below, loses none" is about the plain count alone.
- A ray that touches a wall or a corner is blocked. One that just touches the edge of a roof isn't.
- Lengths are rounded to a thousandth of the unit. They go up to 1,000,000, as do the lot's width,
  depth and height, so that the geometry can be exact.
- If `cell_size` was rounded, a refusal of a building on the lot or a window inside the new building
  gives the rounded size, and says that it may be the cause. The second does so for `story_height`
  too.
- A site is refused if a window is inside an existing building or shut in between boxes that touch,
  if a building stands on a cell that may be built on, if a date or a window's name is repeated, if
  the hours are shorter than one sample, or if it has a field that isn't known.
- A site is refused if the sun is down at every sample, unless all its dates are in a polar night.
  Then no window has sun to lose, and the lot is built to its limits.
- The least heights are part of the new building. Their shadow never counts as "before", and never
  makes a window "already below".
- Names change no height or cost, and twin windows get the same costs. Of the largest designs that
  are found, the one that's printed is the lower on the first cell where they differ.
- Each window's and rule's costs are searched for once. If that turns up a larger design that keeps
  every count, it's the one that's printed, and the costs are measured from it.
- The tables of costs leave out the windows and rules that cost nothing. Ties keep the file's order.
