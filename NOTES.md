# Notes

## Open questions about the spec
- **Does a tide hold a ship in port, as well as outside it?** The spec only speaks of arrivals. A
  ship that needs the tide to get in needs it to get out, so here she also leaves on a tide, and her
  stay grows until there is one. A limit on arriving alone can be written as arrival windows.
- **Should the hotel load count?** The spec's estimator goes by speed, so fuel is for propulsion
  alone, and waiting or lying in port burns none. So the plan tends to reach the last port as late
  as its window allows, which is later than the old timetable does.

## Rules that must always hold
1. We never arrive outside a port's window, and never enter or leave a tidal port off the tide.
2. No port stay is shorter than its minimum.
3. Sailing, waiting and port minutes add up exactly to the voyage.
4. The new timetable never burns more fuel than a valid old one, by the same estimator.
5. We can sail what we're given: every leg has the time that its miles take, without going faster
   than the ship or a slow zone allows.
6. A voyage that can be sailed is never refused.
