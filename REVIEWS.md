# Reviews

## 2027-01-07, at 9951eaa: no bug found

### What was tried
- 12,000 drawn voyages, against a minute-by-minute model that was written for this review. They had
  overlapping and repeated bookings, tides, limits on leaving, slow zones, margins and ties in fuel.
  The two agreed on which are refused. For the other 6,735 they agreed on both fuel totals, the end,
  each call's booking and times, the old timetable's first bad leg, and which margins are kept.
- The 16 given cases. Margins at their edges, and voyages at both ends of the calendar.
- Odd spellings of times, offsets and numbers, a field given twice, and names with wide or control
  characters. A file that's empty, cut short, doubled, in another encoding or reached through a link.
  The program piped into itself, a full disk, and a missing main.foreign.
- Large voyages. 100 legs with a year of daily bookings each took under 3 s, and 250,000 slow zones at
  1,000 speeds 1 s. 100 wide-open legs took up to 8 s and 390 MB, or 15 s if a margin gave way. 20,000
  legs with no margins gave the same report as the build from before margins, in the same 4 s.

### For the owner to decide
Each of these follows the ticket or NOTES.md, but could hurt a user. Times are at +02:00. "Palma" is
examples/genoa.json with only its first leg, and without `leave_from` and `leave_by`.

1. **Asking for a larger margin can leave her none.** In examples/genoa.json, with 90 minutes on every
   leg, she keeps them all. With 120, she reaches Genoa at 09:00, just as the booking closes, which is
   what the ticket set out to stop. The old timetable had her there at 08:00. Should she keep as much
   of a margin as she can? (Question 1 in NOTES.md asks this only of a margin that can't be sailed.)
2. **A margin is given up to save very little fuel.** Palma keeps 66 minutes. It loses all of 67, which
   would burn 8.093 t to the old timetable's 7.925 t. If its booking opens and closes at 09:00, even one
   minute is given up, to save 0.155 t. The old timetable doesn't have the margin in either case.
   Should it still cap the fuel? (Question 2 in NOTES.md.)
3. **The report and the list of calls don't show that a margin was lost.** Only standard error does,
   and the exit code is 0, even if that warning couldn't be written. A ship that's sent the saved
   report in case 1 reads "Saved: 1.891 t (2.0%)", and nothing about Genoa's margin. Should the report
   say so?
4. **A margin may rest on the next tide.** Give Palma a booking from 07:00 to 21:00, tides from 05:00
   to 09:00, 17:25 to 21:25 and the next day's 05:50 to 09:50, and a margin of 60. Add a leg of 132
   miles, booked from 07:00 to 09:00 that next day. She's planned into Palma at 09:00, the tide's last
   minute, with no warning. One minute's delay would keep her outside until 17:25 and in port until
   05:50, and she'd miss the next call. The ticket allows this, since each leg is judged by itself.
   Should a margin have to hold on the same tide?
5. **If the old timetable isn't valid, nothing caps what a margin costs.** With `leave_by` at 15:00,
   Palma burns 9.136 t. With a margin of 420 it burns 42.500 t, sailing flat out to wait seven hours.
   Should the report say what the margins cost? It also says "The old timetable already burns as
   little as it can" of Palma with a margin of 60, which is true only with that margin in hand.

## 2027-01-07, second review, at 80cfeb0: no bug found

### What was tried
- 4,000 drawn cruises of real size: up to 14 legs and 221 speeds, with a tide every 12 hours 25 minutes
  and mixed offsets. A model written for this review agreed on the leg, reason and time of all 1,927
  refusals, and for the other 2,073 on whether, where and why the old timetable isn't valid.
- Each of those 2,073 again, moved across 1970 or by centuries, with its bookings and tides doubled and
  shuffled, and with its lost margins left out. The plan stayed the same. No lost margin could be had
  by giving up the later ones.
- 2,160 files with one field or list entry missing, null, of the wrong kind, too precise or too large.
  None crashed it, and no number was silently rounded. `"tides": null` means no tide. A margin or a
  stay written as `30.0` is refused, with a message that says why.
- Odd command lines and file names, named pipes, closed standard streams, an empty environment, the
  program run through a link, and 60 runs at once. Input, and a reader, that stall for 130 s. The C
  module's process paused for 15 s (it finishes), and killed (a panic, exit 101 and no report).
- Wide windows, low `min_knots` and hourly bookings. Only case 5 below took more than 21 s.

### For the owner to decide
Each of these follows a ticket or NOTES.md, but could hurt a user. Times are at +02:00, in 2027.

1. **A spare booking can add a week to the cruise.** In examples/genoa.json, give Genoa a second
   booking at the same hours on 15 June. She passes up the first, which she could make, and waits
   outside for 155:50. The report says "Saved: 24.670 t (25.8%)", but not that the old timetable ends a
   week sooner. Should a voyage have a latest end, or the report show the old one's?
2. **The last port's agent is given a departure off the tide.** Cut examples/iberia.json after Seville.
   `--calls` says that she leaves on 6 May at 16:25, though the file's next tide opens at 18:20. She
   needs no tide to end the voyage, but the list shows that time under "Leaves" like any other. Should
   it be marked, or wait for a listed tide?
3. **A `leave_from` on the wrong day is taken in silence.** In examples/genoa.json, mistype Palma's as
   5 June at 18:00, the day before its booking opens. She leaves on the 6th at 15:00, three hours before
   the published time, which is what bookings were meant to stop. Should a `leave_from` before `opens`
   be a mistake in the file, as such a `leave_by` is?
4. **A booking that's too short to use can still change the plan.** Give examples/genoa.json a margin of
   120 on every leg, and it burns 93.825 t, without Genoa's margin. Add a booking at Genoa on 8 June from
   05:00 to 06:00, with `leave_by` at 07:00, which can't hold her six-hour stay. The old module aims for
   it, so the old timetable isn't valid and no longer caps the fuel. She now keeps every margin and
   burns 100.243 t. (This follows from question 2 in NOTES.md.)
5. **A refusal can take minutes.** Take 100 legs of 300 to 700 miles, with 8-hour stays and margins of
   30, and a ship of 1 to 22 knots. Leave every window open for nine years, except that the last has
   closed before she departs. The refusal took 394 s and 1.9 GB. With `min_knots` at 22, the same words
   come at once. With a last window that she can make, and no margins, the plan took 98 s, or 12 s with
   the other windows cut off where the last closes. It isn't counted as a bug, since the voyage is
   unlikely and the owner chose an exact search even where it's slow. Was that meant for refusals too?
