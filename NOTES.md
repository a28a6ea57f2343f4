# Notes

## Open questions about the spec
None.

## Rules that must always hold
1. We never arrive outside a port's window, and never enter or leave a tidal port off the tide.
2. No port stay is shorter than its minimum.
3. Sailing, waiting and port minutes add up exactly to the voyage.
4. The new timetable never burns more fuel than a valid old one, by the same estimator.
5. We can sail what we're given: every leg has the time that its miles take, without going faster
   than the ship or a slow zone allows.
6. A voyage that can be sailed within its bookings is never refused.
7. Every call's arrival and departure keep to one and the same booking, and it's the one that the
   list of calls names.
8. A margin never moves a booking or a tide, and never shortens a stay.
9. A voyage with no margins, or with all of them 0, gets the same answers as before there were margins,
   about as quickly.
10. A delay within a kept margin loses her neither that booking nor the tide that she was to enter on.
11. No margin is cut further than it has to be, and the report names every cut.

## Other rules
- A leg has one speed, in tenths of a knot. In a slow zone the ship sails at that or at the limit,
  whichever is lower, even if the limit is below `min_knots`.
- A leg that's all slow zone is shown at the highest speed that's really sailed on it.
- The open water and each slow zone are each rounded up to a whole minute, and to the nearest
  kilogram of fuel.
- A day's burn goes with the cube of the speed. The hotel load isn't counted, so waiting and lying in
  port burn nothing.
- Both ends of a window or a tide are inside it, and so are `leave_from` and `leave_by`. Bookings and
  tides may be listed in any order, and may overlap.
- A `leave_by` before its booking's `opens` or `leave_from` is a mistake in the file. So is a
  `leave_from` before `opens`, which is checked after those. A booking that's only too short to use is
  passed over.
- A ship that's early waits outside the port. One that's held by the tide or by `leave_from` is counted
  as in port.
- The voyage ends when she leaves the last port, which her booking there has to allow. She needs no
  tide for that.
- She has a leg's margin in hand if, had that leg alone taken so many minutes longer, she could still
  have made a call under the same booking, and entered on the same listed tide. Where tides overlap,
  any one that holds both entries will do. She may leave on a later tide, and waiting outside counts
  toward the margin. It's only held in reserve, and is added to no time that's shown.
- Taking the legs in order, each keeps its whole margin if the voyage can be sailed with that and the
  margins already kept, for no more fuel than a valid old timetable. Then each of the others, in
  order, keeps the most whole minutes that it can on those terms.
- A cut margin doesn't change the exit code, even if its line on standard error can't be written.
- Margins have no part in whether the old timetable is valid, or in whether and why a voyage is refused.
- Of the timetables with the kept margins in hand, those that burn the least are found, and one that
  ends soonest is chosen. The search is exact, even where that's slow.
- At her chosen speed, of the bookings and tides that leave her the kept margin, she takes those that
  let her leave soonest, even if she waits outside for them. On a tie she takes those that let her enter
  soonest, and then the first listed booking.
- A leg is refused with "no booking that she can reach lets her leave" only if it could be sailed but
  for its own `leave_from` and `leave_by`.
- The old module is given the windows already cut down to the tides. It aims for the middle of the
  first that it can reach, at the lowest speed that gets there. If the middle is too soon, or no
  window is left, it sails flat out.
- For the old module, the first window is the first to open, and of those the first to close. A middle
  that falls between two minutes is the earlier one.
- The old module takes no notice of `leave_from` and `leave_by`. From its arrival, she leaves at the
  first minute that the stay, the tide and any booking that holds that arrival allow. A booking holds
  an arrival from `opens` to `closes`, even one that's off the tide.
- If there's no such minute, she leaves on the first tide after her stay, or with no tide left when
  the stay ends, and the old timetable isn't valid. The reason is "can't leave within its booking"
  only if no other fits that leg.
- The list of calls shows an arrival at the offset of its booking's `opens`, and a departure at that of
  its `leave_from`, or else `leave_by`, or else `opens`. A time that this would put outside the years
  0 to 9999 is shown at +00:00.
- A voyage has to end by the year 9999.
