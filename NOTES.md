# Notes

## Rules that must always hold
1. Every call's arrival and departure keep to one and the same booking, which is the one that the list
   of calls names. She never enters or leaves a tidal port off the tide.
2. No stay is shorter than its minimum, and no booking or tide is moved, even for a margin.
3. Sailing, waiting and port minutes add up exactly to the voyage.
4. The new timetable never burns more fuel than a valid old one, by the same estimator.
5. Every leg has the time that its miles take, without going faster than the ship or a slow zone allows.
6. A voyage that can be sailed within its bookings is never refused.
7. A delay within a kept margin loses her neither that booking nor the tide that she was to enter on.
8. No margin is cut further than it has to be, and the report names every cut.

## Other rules
### Speed and fuel
- In a slow zone she sails at the leg's speed or at the limit, whichever is lower, even if the limit is
  below `min_knots`. A leg that's all slow zone is shown at the highest speed that's really sailed on it.
- A day's burn goes with the cube of the speed. The open water and each slow zone are each rounded to
  the nearest kilogram. The hotel load isn't counted, so waiting and lying in port burn nothing.

### Bookings and tides
- Both ends of a window or a tide are inside it, and so are `leave_from` and `leave_by`. Bookings and
  tides may be listed in any order, and may overlap.
- A `leave_by` before `opens`, a `leave_by` before `leave_from` and a `leave_from` before `opens` are
  mistakes in the file, and are checked in that order. A booking that's only too short to use is passed
  over.
- A ship that's early waits outside the port. One that's held by the tide or by `leave_from` is counted
  as in port.
- The voyage ends when she leaves the last port, which her booking there has to allow.
- A leg is refused with "no booking that she can reach lets her leave" only if it could be sailed but
  for its own `leave_from` and `leave_by`.
- The list of calls shows an arrival at the offset of its booking's `opens`, and a departure at that of
  its `leave_from`, or else `leave_by`, or else `opens`.

### Margins
- Waiting outside counts toward a margin. Where tides overlap, any one that holds both the planned and
  the delayed entry will do.
- A cut margin doesn't change the exit code, even if its line on standard error can't be written.
- Margins have no part in why a voyage is refused.

### The old timetable
- The old module is given the windows already cut down to the tides. It aims for the middle of the
  first that it can reach, at the lowest speed that gets there. If the middle is too soon, or no
  window is left, it sails flat out.
- The first window is the first to open, and of those the first to close. A middle that falls between
  two minutes is the earlier one.
- The old module takes no notice of `leave_from` and `leave_by`. From its arrival, she leaves at the
  first minute that the stay, the tide and any booking that holds that arrival allow. A booking holds
  an arrival from `opens` to `closes`, even one that's off the tide.
- If there's no such minute, she leaves on the first tide after her stay, or with no tide left when
  the stay ends, and the old timetable isn't valid.
