# Reviews

## 2027-01-07, at 9951eaa: no bug found

### What was tried
- 12,000 drawn voyages, against a minute-by-minute model that was written for this review. They had
  overlapping and repeated bookings, tides, limits on leaving, slow zones, margins and ties in fuel.
  The two agreed on which are refused. For the other 6,735 they agreed on both fuel totals, the end,
  each call's booking and times, the old timetable's first bad leg, and which margins are kept.
- The 16 given cases. Margins at their edges, and voyages at both ends of the calendar.
- Odd spellings of times, offsets and numbers, a field given twice, and names with wide or control
  characters. A file that's empty, cut short, doubled, in another encoding or reached through a link.
  The program piped into itself, a full disk, and a missing main.foreign.
- Large voyages. 100 legs with a year of daily bookings each took under 3 s, and 250,000 slow zones at
  1,000 speeds 1 s. 100 wide-open legs took up to 8 s and 390 MB, or 15 s if a margin gave way. 20,000
  legs with no margins gave the same report as the build from before margins, in the same 4 s.

### For the owner to decide
Each of these follows the ticket or NOTES.md, but could hurt a user. Times are at +02:00. "Palma" is
examples/genoa.json with only its first leg, and without `leave_from` and `leave_by`.

1. **Asking for a larger margin can leave her none.** In examples/genoa.json, with 90 minutes on every
   leg, she keeps them all. With 120, she reaches Genoa at 09:00, just as the booking closes, which is
   what the ticket set out to stop. The old timetable had her there at 08:00. Should she keep as much
   of a margin as she can? (Question 1 in NOTES.md asks this only of a margin that can't be sailed.)
2. **A margin is given up to save very little fuel.** Palma keeps 66 minutes. It loses all of 67, which
   would burn 8.093 t to the old timetable's 7.925 t. If its booking opens and closes at 09:00, even one
   minute is given up, to save 0.155 t. The old timetable doesn't have the margin in either case.
   Should it still cap the fuel? (Question 2 in NOTES.md.)
3. **The report and the list of calls don't show that a margin was lost.** Only standard error does,
   and the exit code is 0, even if that warning couldn't be written. A ship that's sent the saved
   report in case 1 reads "Saved: 1.891 t (2.0%)", and nothing about Genoa's margin. Should the report
   say so?
4. **A margin may rest on the next tide.** Give Palma a booking from 07:00 to 21:00, tides from 05:00
   to 09:00, 17:25 to 21:25 and the next day's 05:50 to 09:50, and a margin of 60. Add a leg of 132
   miles, booked from 07:00 to 09:00 that next day. She's planned into Palma at 09:00, the tide's last
   minute, with no warning. One minute's delay would keep her outside until 17:25 and in port until
   05:50, and she'd miss the next call. The ticket allows this, since each leg is judged by itself.
   Should a margin have to hold on the same tide?
5. **If the old timetable isn't valid, nothing caps what a margin costs.** With `leave_by` at 15:00,
   Palma burns 9.136 t. With a margin of 420 it burns 42.500 t, sailing flat out to wait seven hours.
   Should the report say what the margins cost? It also says "The old timetable already burns as
   little as it can" of Palma with a margin of 60, which is true only with that margin in hand.
