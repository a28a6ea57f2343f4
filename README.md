# Steady Speeds Between Ports
Spreads a cruise's spare time across its sea legs to save fuel. The shore office's old C module
schedules each leg on its own, aiming for the middle of its arrival window. This command keeps that
module's fuel estimator, and chooses the speeds and arrival times for the whole voyage, allowing for
slow zones, tides, port bookings, minimum stays and a margin for the weather. It prints the timetable,
with both fuel totals.

## Running it
Building needs a C compiler. Keep the folder main.foreign beside the program.

    stet build
    tmp/main examples/cruise.json

```text
From Southampton. Times are UTC, durations are hours:minutes, and fuel is in tonnes.

To       Departs           Knots  Sailing  Waiting  Arrives           In port     Fuel  Old knots  Old fuel
Vigo     2027-05-01 16:00   15.9    42:00     0:00  2027-05-03 10:00     8:00  109.259       17.5   131.869
Lisbon   2027-05-03 18:00   14.4    17:23     0:00  2027-05-04 11:23     9:00   32.938       12.8    26.193
Seville  2027-05-04 20:23   14.2    22:02     0:00  2027-05-05 18:25    21:55   34.376       14.3    34.826
Funchal  2027-05-06 16:20   15.8    41:33     0:00  2027-05-08 09:53     0:00   97.576       16.7   108.706

To       Slow zone         Miles  Knots
Vigo     The Solent         24.0   12.0
Lisbon   The Tagus          12.0   10.0
Seville  The Guadalquivir   48.0    9.0
Funchal  The Guadalquivir   48.0    9.0

The voyage takes 161:53: 122:58 sailing, 0:00 waiting and 38:55 in port. It ends at 2027-05-08 09:53.

New fuel: 274.149 t
Old fuel: 301.594 t
Saved: 27.445 t (9.1%)
```
With no file, or with `-`, it reads standard input. It exits with 1 if no timetable can keep the
rules, and says which leg and why. It exits with 2 for a mistake in the command line or the file,
or if main.foreign is missing, and with 3 if the output couldn't be written.

The old timetable may not be valid: dawdling to the middle of one window can miss the next, or
outstay a booking. Then its total is still shown, with the first rule that it breaks, and it may be
lower than the new one.

With `--calls`, it prints the same plan as a list of calls for the port agents, in place of the report
and with the same exit codes. Booking is its place in `windows`, from 1, and the times are at the
offsets in which that booking was written.

    tmp/main --calls examples/clock_change.json

```text
Port    Booking  Arrives                  Leaves                   In port
Lisbon        1  2027-10-30 09:47 +01:00  2027-10-31 16:00 +00:00    31:13
Vigo          1  2027-11-01 09:54 +01:00  2027-11-01 14:54 +01:00     5:00
```
She needs no tide to end the voyage. If the last port lists tides and her stay ends off them, the list
ends with a line that says so.

A leg may ask for a margin. She has it in hand if, had the sailing taken that much longer, she could
still have made her call under the same booking, and entered on the same tide. She may wait outside
for a later tide to have it. It's only held in reserve, and is added to no time that's shown.

A margin never costs her the voyage, or takes her over the fuel of a valid old timetable. Taking the
legs in order, each keeps its whole margin if it can. Then each of the others, in order, keeps the most
whole minutes that it can. The report ends with a line for each cut, which also goes to standard error,
even with `--calls`. The exit code is still 0.

```text
The margin on leg 3, to Genoa, is cut from 2:00 to 0:36.
```

**Take care:**
- Margins may use up the whole saving. If the old timetable isn't valid, nothing limits their fuel, and
  they may have her sail flat out.
- She may wait days for any listed booking that saves fuel, so list only those that you'd accept.
- A refusal can be as slow as a plan.

## The voyage file
It's JSON, as in [examples/cruise.json](examples/cruise.json). There are times to leave in
[examples/times_to_leave.json](examples/times_to_leave.json), and margins in
[examples/margins.json](examples/margins.json). An unknown field is refused.

| Field | What it holds |
|-|-|
| `ship` | `min_knots` and `max_knots` at sea, and `tonnes_per_day_at_max`, her burn at `max_knots` |
| `from`, `departs` | The first port, and when she leaves it |
| `legs` | One or more, in order, each with the fields below |
| `to` | The port at the leg's end |
| `miles` | The whole leg, including its slow zones |
| `slow_zones` | Optional. Each has a `name`, its `miles` and its `max_knots` |
| `windows` | Her bookings. She enters from `opens` to `closes`, and leaves under the same booking |
| `leave_from`, `leave_by` | Optional, in a booking. The earliest and the latest that she may leave under it. Neither may be before `opens` |
| `tides` | Optional. Each has just `opens` and `closes`. She enters and leaves only in these, so list enough to leave on |
| `min_stay_minutes` | The shortest stay in that port |
| `margin_minutes` | Optional. The time to have in hand at that port, a whole number from 0 (the default) to 1440 |

Times are whole minutes with an offset, such as `2027-05-01T17:00:00+01:00`, and in UTC they have to
be in the years 0 to 9999. Knots (0.1 to 100) and nautical miles (0.1 to 25,000) have up to one
decimal place, and tonnes (0.001 to 10,000) up to three.

A cruise of 100 legs with windows a day wide takes under a second. Wider windows cost more: with all
but the last open for the whole voyage, 100 legs took 21 seconds and 380 MB. The cost then grows with
at least the square of the legs, and with the range of speeds. Eight legs of about 20,000 miles, for
a ship that can do 0.1 to 100 knots, took 8 seconds. Margins cost nothing more if they can all be kept.
If any is cut, the voyage is searched about six times, however many are. With windows a day wide that
still takes about a second, but the wide-open 100 legs took about a minute and 720 MB.

## What's proved
The proofs begin after the file has been turned into a voyage, and end before the plan or the refusal
is turned into text. They hold for any voyage, in any run that finishes, whatever figures the C code
returns. They don't look inside that code.

A *timetable* here has one speed for each leg, in tenths of a knot, so nothing is said of finer speeds
or of changing speed in open water. It's *valid* if it ends by the year 9999 and keeps the first three
rules below. Margins have no part in that.

**The plan is valid, and adds up.**
- Every call's arrival and departure keep to one and the same booking. A tidal port is entered on a
  tide, and left on one unless it's the last.
- No stay is shorter than its minimum, and no wait is negative. Each leg starts when she leaves the
  port before.
- Each leg's speed is in the ship's range, and the leg has the time that its miles take at that
  speed, keeping to each slow zone's limit. The open water and each slow zone are each rounded up to a
  whole minute.
- Sailing, waiting and port minutes add up exactly to the voyage, and each total is that of the legs.

**Margins**
- No leg keeps more than the margin that was asked for.
- Had a leg's sailing taken longer by its kept margin, she could still have made that call under the
  same booking, entering on the same listed tide. She might have to leave on a later tide, and any
  delay might lose her the calls after it.
- If a valid timetable has all the margins, they're all kept, unless that would take more fuel than a
  valid old timetable burns.
- No margin is cut further than it has to be. Any valid timetable with another minute of it, and all
  the other kept margins, burns more than a valid old one.
- The margins are chosen in the order given above: first the whole ones, and then the most of the rest.

**Fuel**
- No valid timetable with the kept margins burns less. Of those that burn the same, none ends sooner.
  If no margin was asked for, no valid timetable burns less.
- Whatever the margins, the new total never exceeds a valid old one's.
- Each leg's new fuel is the figure that the C estimator returned for that ship, leg and speed.

**Bookings**
- At her chosen speed, no booking and tide that leave her the kept margin would let her leave sooner,
  or leave as soon and enter sooner.
- The list of calls names the first listed booking that the call keeps to and that leaves her the kept
  margin. Its times are the plan's, at that booking's offsets, or in UTC where an offset would take one
  outside the years 0 to 9999.

**Refusals**
- A voyage is refused only if it has no valid timetable, so never because of a margin.
- The reason is true of the port that's named: its windows all miss the tide, or no allowed window or
  no tide is left at the time that's given. A port with no tide is never said to have run out of
  tides. The bookings are blamed only if, from some time off the port, she could make a call but for
  their `leave_from` and `leave_by`.

**The old timetable**
- It's what the C scheduler returned, leg by leg, for the same voyage, except that she leaves at the
  first minute that the stay, the tide and a booking for her arrival allow, if there is one.
- It's called valid exactly when it is. Otherwise its first bad leg is named, with a rule that this
  leg does break. Its booking is blamed only if that call keeps to a window, the tides and the stay.

**The command**
- It plans the voyage that it read, and hands that plan to the code that lays out the report, or with
  `--calls` the list of calls.
- It exits with 0 if that or the help was written, even if a margin was cut. It exits with 3 if
  writing failed, and with 1 if the voyage was refused. Nothing else gives 0 or 1.

**Checked on every run:** the estimator has to give one figure for each speed, none of them negative.

**Only tested:**
- The C module, and src/shore.c, which passes figures to and from it. The estimator is compared with
  the cube law, and the scheduler's speeds and times with a plain version of the rule in NOTES.md, on
  drawn legs and voyages. The windows that the scheduler is given are proved to hold the right
  minutes, but which one it aims for is only tested.
- That every cut is named, in the report and on standard error, and that the list of calls says when
  the last stay ends off the tide.
- Reading the file, including which mistakes are refused, which offsets a booking has and that the last
  port needs no tide to leave, and printing the report and the list of calls. Scripts work out every
  time and fuel figure from the file, for seven large voyages and 1,000 drawn ones. Each drawn one is
  tried with and without limits on leaving and margins, and for those the scripts also find the margins
  to keep, the least fuel and the soonest end by themselves.
- That a refusal names the first leg that can't be sailed, and that its time and reason are those for
  the soonest that she could get there. That includes saying that a stay would run past the year 9999.
- That the order of the bookings and tides changes nothing in the report.
- That with only one speed to choose, 100,000 bookings, tides, slow zones, legs or margins take a few
  seconds.

That the program doesn't crash or run out of memory isn't proved either.

## Where things are
- legacy/ is the old C module. src/shore.stet and src/shore.c call it, in a sandbox.
- src/voyage.stet describes a voyage, and src/timetable.stet says what makes a timetable valid.
- src/pricing.stet, src/frontier.stet and src/search.stet find the cheapest one. src/berth.stet
  chooses each call's booking and times, and src/call_list.stet lists them for the agents.
- src/weather.stet decides how much of each margin she keeps, and plans with that. Its lemmas are in
  src/proofs/weather.stet.
- src/comparison.stet sets it beside the old one, and states the rules above. src/orders.stet says
  for it what "can be sailed" means.
- test/report_check.py checks the built program's output, using none of the program's code.
