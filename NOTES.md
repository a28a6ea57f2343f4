# Notes

## Open questions about the spec
- **Does a tide hold a ship in port, as well as outside it?** The spec only speaks of arrivals. A
  ship that needs the tide to get in needs it to get out, so here she also leaves on a tide, and her
  stay grows until there is one. A limit on arriving alone can be written as arrival windows.
- **Should the hotel load count?** The spec's estimator goes by speed, so fuel is for propulsion
  alone, and waiting or lying in port burns none. So the plan tends to reach the last port as late
  as its window allows, which is later than the old timetable does.
- **Should a leg's time be rounded once, and not for each slow zone?** The old module rounds each
  part up, and the plan does too, so that the two can be compared. A zone can then cost up to a minute
  even if it doesn't slow her. At 20 knots she makes 10 miles in 30 minutes, but if 0.1 of them are in
  a 25-knot zone it counts as 31, and a window that closes at 30 is refused. Rounding once would mean
  changing the old module too, and so the old figures.

## Rules that must always hold
1. We never arrive outside a port's window, and never enter or leave a tidal port off the tide.
2. No port stay is shorter than its minimum.
3. Sailing, waiting and port minutes add up exactly to the voyage.
4. The new timetable never burns more fuel than a valid old one, by the same estimator.
5. We can sail what we're given: every leg has the time that its miles take, without going faster
   than the ship or a slow zone allows.
6. A voyage that can be sailed is never refused.

## Other rules
- A leg has one speed, in tenths of a knot. In a slow zone the ship sails at that or at the limit,
  whichever is lower, even if the limit is below `min_knots`.
- A leg that's all slow zone is shown at the highest speed that's really sailed on it.
- The open water and each slow zone are each rounded up to a whole minute, and to the nearest
  kilogram of fuel.
- A day's burn goes with the cube of the speed.
- Both ends of a window or a tide are inside it. They may be listed in any order, and may overlap.
- A ship that's early waits outside the port. One that's held by the tide is counted as in port.
- The voyage ends when the last port's minimum stay does. She needs no tide to leave that port.
- Of the timetables that burn the least, one that ends soonest is chosen.
- The old module is given the windows already cut down to the tides. It aims for the middle of the
  first that it can reach, at the lowest speed that gets there. If the middle is too soon, or no
  window is left, it sails flat out.
- For the old module, the first window is the first to open, and of those the first to close. A middle
  that falls between two minutes is the earlier one.
- A voyage has to end by the year 9999.
