# Steady Speeds Between Ports
This command plans a cruise's speeds to save fuel. Sailing fast on one leg burns more than dawdling on
the next saves, so it spreads the spare time across the whole voyage. You give it the ship, the legs
and the times at which each port can take her, and it prints the timetable that burns the least.

It replaces the shore office's old C module, which schedules each leg on its own and aims for the
middle of its arrival window. It keeps that module's fuel estimator, and shows both fuel totals.

## Planning a voyage
Building it needs Stet and a C compiler. If you move the program, keep the folder main.foreign beside it.

    stet build
    tmp/main examples/cruise.json

```text
From Southampton. Times are UTC, durations are hours:minutes, and fuel is in tonnes.

To       Departs           Knots  Sailing  Waiting  Arrives           In port     Fuel  Old knots  Old fuel
Vigo     2027-05-01 16:00   15.9    42:00     0:00  2027-05-03 10:00     8:00  109.259       17.5   131.869
Lisbon   2027-05-03 18:00   14.4    17:23     0:00  2027-05-04 11:23     9:00   32.938       12.8    26.193
Seville  2027-05-04 20:23   14.2    22:02     0:00  2027-05-05 18:25    21:55   34.376       14.3    34.826
Funchal  2027-05-06 16:20   15.8    41:33     0:00  2027-05-08 09:53     0:00   97.576       16.7   108.706

To       Slow zone         Miles  Knots
Vigo     The Solent         24.0   12.0
Lisbon   The Tagus          12.0   10.0
Seville  The Guadalquivir   48.0    9.0
Funchal  The Guadalquivir   48.0    9.0

The voyage takes 161:53: 122:58 sailing, 0:00 waiting and 38:55 in port. It ends at 2027-05-08 09:53.

New fuel: 274.149 t
Old fuel: 301.594 t
Saved: 27.445 t (9.1%)
```

The old timetable may not be valid, since dawdling to the middle of one window can miss the next, or
outstay a booking. Then its total is still shown, with the first rule that it breaks, and it may be
lower than the new one.

With no file, or with `-`, the program reads standard input. It exits with 1 if no timetable can keep
the rules, and says which leg and why. It exits with 2 for a mistake in the command line or the file,
or if main.foreign is missing, and with 3 if the output couldn't be written.

**Take care:**
- [Margins](#margins-for-the-weather) may use up the whole saving. If the old timetable isn't valid,
  nothing limits their fuel, and they may have her sail flat out.
- She may wait days for any listed booking that saves fuel, so list only those that you'd accept.
- A refusal can be as slow as a plan.

## The voyage file
A voyage is a JSON file, and there are four to copy from.
- [examples/cruise.json](examples/cruise.json) has slow zones and a tidal port.
- [examples/times_to_leave.json](examples/times_to_leave.json) has bookings that say when she may leave.
- [examples/margins.json](examples/margins.json) is that same voyage, with margins for the weather.
- [examples/clock_change.json](examples/clock_change.json) has a stay during which the clocks go back.

These are its fields, and any other is refused.

| Field | What it holds |
|-|-|
| `ship` | `min_knots` and `max_knots` at sea, and `tonnes_per_day_at_max`, her burn at `max_knots` |
| `from`, `departs` | The first port, and when she leaves it |
| `legs` | One or more, in order, each with the fields below |
| `to` | The port at the leg's end |
| `miles` | The whole leg, including its slow zones |
| `slow_zones` | Optional. Each has a `name`, its `miles` and its `max_knots` |
| `windows` | Her bookings. She enters from `opens` to `closes`, and leaves under the same booking |
| `leave_from`, `leave_by` | Optional, in a booking. The earliest and the latest that she may leave under it. Neither may be before `opens` |
| `tides` | Optional. Each has just `opens` and `closes`. She enters and leaves only in these, so list enough to leave on |
| `min_stay_minutes` | The shortest stay in that port |
| `margin_minutes` | Optional. The time to have in hand at that port, a whole number from 0 (the default) to 1440 |

Times are whole minutes with an offset, such as `2027-05-01T17:00:00+01:00`, and in UTC they have to
be in the years 0 to 9999. Knots (0.1 to 100) and nautical miles (0.1 to 25,000) have up to one
decimal place, and tonnes (0.001 to 10,000) up to three.

## The list of calls
With `--calls`, the program prints the same plan as a list for the port agents, in place of the report
and with the same exit codes.

    tmp/main --calls examples/clock_change.json

```text
Port    Booking  Arrives                  Leaves                   In port
Lisbon        1  2027-10-30 09:47 +01:00  2027-10-31 16:00 +00:00    31:13
Vigo          1  2027-11-01 09:54 +01:00  2027-11-01 14:54 +01:00     5:00
```

"Booking" is the booking's place in `windows`, counting from 1. The times are at the offsets in which
that booking was written, or in UTC where an offset would take one outside the years 0 to 9999.

She needs no tide to end the voyage. If the last port lists tides and her stay ends off them, the list
ends with a line that says so.

## Margins for the weather
A leg may ask for a margin, in `margin_minutes`. She has it in hand if, had that leg alone taken so much
longer, she could still have made her call under the same booking, and entered on the same listed tide.
She may wait outside for a later tide to have it. It's only held in reserve, and is added to no time
that's shown. It protects only its own call: after a delay she might have to leave on a later tide, or
miss the calls that follow.

A margin is cut if it would cost her the voyage, or take her over the fuel of a valid old timetable.
Taking the legs in order, each keeps its whole margin if it can. Then each of the others, in order,
keeps the most whole minutes that it can. The report ends with a line like this for each cut.

```text
The margin on leg 3, to Genoa, is cut from 2:00 to 0:36.
```

That line also goes to standard error, even with `--calls`. The exit code is still 0.

## How long it takes
A cruise of 100 legs with windows a day wide takes about a second or less. The search is exact even
where that's slow, and wider windows cost more. With all but the last open for the whole voyage, 100
legs took 21 seconds and 380 MB. The cost then grows with at least the square of the legs, and with the
range of speeds. Eight legs of about 20,000 miles, for a ship that can do 0.1 to 100 knots, took 8 seconds.

Margins cost nothing more if they can all be kept. If any is cut, the voyage is searched about six
times, however many are, so those wide-open 100 legs can take a minute and 700 MB.

## What's proved and what's only tested
It's proved that the plan keeps to the bookings, the tides, the stays and the speed limits, and that
its minutes add up. No timetable that keeps those rules with the same margins burns less, and the plan
never burns more than a valid old one. No margin is cut further than it has to be, and a voyage that can
be sailed is never refused. Reading the file, printing the answer and the C module are only tested.

### The proofs in detail
The proofs hold for any voyage, in any run that finishes, whatever figures the C code returns. That the
program doesn't crash or run out of memory isn't proved. Every run checks that the estimator gives one
figure for each speed, and that none is negative.

A *timetable* has one speed for each leg, in tenths of a knot, so nothing is said of finer speeds or of
changing speed in open water. It's *valid* if it ends by the year 9999 and keeps these three rules.
Margins have no part in that.
1. Every call's arrival and departure keep to one and the same booking. A tidal port is entered on a
   tide, and left on one unless it's the last.
2. No stay is shorter than its minimum, no wait is negative, and each leg starts when she leaves the
   port before.
3. Each leg's speed is in the ship's range, and the leg has the time that its miles take at that speed,
   keeping to each slow zone's limit. The open water and each zone are each rounded up to a whole minute.

All of the following is proved.
- **The plan** is valid. Its sailing, waiting and port minutes add up exactly to the voyage.
- **Its fuel** is the C estimator's figure for each leg and speed. No valid timetable with the kept
  margins burns less, and of those that burn the same, none ends sooner. Whatever the margins, it never
  burns more than a valid old timetable.
- **Each kept margin** is in hand, and is no more than was asked for. The margins are chosen in the
  order given above, so any valid timetable with another minute of a cut one, and all the other kept
  margins, burns more than a valid old one.
- **Each call** leaves as soon as any booking and tide with the kept margin allow at her chosen speed,
  even if she waits outside for them, and on a tie it enters soonest. The list of calls has the plan's
  times, and names the first listed booking that the call keeps to with that margin.
- **A refusal** is given only if there's no valid timetable, and its reason is true of the port that's
  named. The bookings are blamed only if, from some time off the port, she could make a call but for
  their `leave_from` and `leave_by`.
- **The old timetable** is what the C scheduler returned, leg by leg, except that she leaves at the
  first minute that the stay, the tide and a booking for her arrival allow, if there is one. It's called
  valid exactly when it is. Otherwise its first bad leg is named, with a rule that this leg does break,
  and the booking is blamed only if the call keeps to a window, the tides and the stay.
- **The command** plans the voyage that it read, and hands that plan to the code that lays out the
  report or the list of calls. It exits with 0 just if that or the help was written, with 3 if writing
  failed, and with 1 just if the voyage was refused.

### What's only tested
- The C estimator is compared with the cube law, and the C scheduler with a plain version of its rule
  in NOTES.md, on drawn legs and voyages. That covers src/shore.c, which passes figures to and from them.
- Reading the file and printing the answer are tested on saved cases, including which mistakes are
  refused, which offsets a booking has, that the last port needs no tide to leave, that every cut is
  named and that a last stay off the tide is noted.
- Scripts work out every time and fuel figure from the file, for seven large voyages and 1,000 drawn
  ones. Each drawn one is tried with and without limits on leaving and margins, and for those the scripts
  also find the margins to keep, the least fuel and the soonest end by themselves.
- Tests check that a refusal names the first leg that can't be sailed, with the time and the reason for
  the soonest that she could get there.
- They also check that the order of the bookings and tides changes nothing in the report, and that with
  only one speed to choose, 100,000 bookings, tides, slow zones, legs or margins take a few seconds.

## Working on it
Run `stet prove --thorough` and `stet test --thorough --scripts` to check a change. NOTES.md has the
rules that must always hold, and the finer ones that this page leaves out.

- legacy/ is the old C module. src/shore.stet and src/shore.c call it, in a sandbox.
- src/voyage.stet describes a voyage, and src/timetable.stet says what makes a timetable valid.
- src/search.stet finds the cheapest one, with src/pricing.stet and src/frontier.stet. src/berth.stet
  chooses each call's booking and times, and src/refusal.stet says why there's no timetable.
- src/weather.stet decides how much of each margin she keeps. For that, src/onward.stet searches
  backward from the last port. The lemmas of both searches and of the margins are in src/proofs/.
- src/comparison.stet sets the plan beside the old one, and states most of the rules above.
  src/orders.stet says for it what "can be sailed" means.
- src/call_list.stet decides what the agents are told, and src/report.stet lays out the text.
- test/cases/ has the voyages and saved outputs that src/main.tests runs. The Python scripts in test/
  check the built program against test/model.py, which uses none of the program's code.
