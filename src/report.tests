import ./comparison { compare }
import ./samples { Draft, cruise, deep_port, open_leg, voyage_of, window }
import ./samples { Limits, booked_port, booking, with_limits }
import ./voyage { Booking, SlowZone, any_time }

fn report_of(legs: [Leg]) -> Text { render("Home", compare(cruise(legs))) }

test "waiting is shown, and a voyage with no slow zone has no table of them" {
  expect report_of([open_leg(1000, deep_port([window(800, 1000)], min_stay: 65))]) == """
    From Home. Times are UTC, durations are hours:minutes, and fuel is in tonnes.

    To    Departs           Knots  Sailing  Waiting  Arrives           In port   Fuel  Old knots  Old fuel
    Port  1970-01-01 00:00    8.0    12:30     0:50  1970-01-01 13:20     1:05  3.200        8.0     3.200

    The voyage takes 14:25: 12:30 sailing, 0:50 waiting and 1:05 in port. It ends at 1970-01-01 14:25.

    New fuel: 3.200 t
    Old fuel: 3.200 t
    The old timetable already burns as little as it can.

    """
}

test "an old timetable that isn't valid has its total shown, and no saving" {
  first = open_leg(1000, deep_port([window(300, 900)]))
  second = open_leg(1000, deep_port([window(600, 800)]))
  expect report_of([first, second]).ends_with("""
    New fuel: 22.500 t
    Old fuel: 25.000 t
    The old timetable isn't valid: leg 2, to Port, misses every allowed window.

    """)
}

test "an old timetable that runs past the year 9999 isn't blamed on the tide" {
  last_hour = window(any_time.closes - 59, any_time.closes)
  expect report_of([open_leg(1000, deep_port([last_hour], min_stay: 59))])
    .ends_with("The old timetable isn't valid: leg 1, to Port, runs past the year 9999.\n")
}

test "a margin that's cut to nothing is still named" {
  expect report_of([open_leg(1000, deep_port([window(300, 300)]), margin: 1)])
    .ends_with("as it can.\n\nThe margin on leg 1, to Port, is cut from 0:01 to 0:00.\n")
}

test "a leg that's all slow zone never shows a speed above the limit" {
  canal = SlowZone { name: "Canal", distance: 100, limit: 50 }
  text = report_of([Leg { open_water: 0, slow_zones: [canal], to: deep_port([window(120, 120)]) }])
  expect text.count(" 5.0") == 3 and not text.contains("8.0")
}

test "a name can't add a line to the report" {
  var first = open_leg(1000, deep_port([window(300, 900)]))
  first.slow_zones = [SlowZone { name: "\nForged", distance: 1, limit: 200 }]
  var second = open_leg(1000, deep_port([window(600, 800)]), margin: 1440)
  second.to.name = "\nForged"
  text = render("\nForged", compare(cruise([first, second])))
  expect text.count("Forged") == 5 and not text.contains("\nForged")
}

fn outcome(voyage: Voyage) -> Text {
  render(voyage.from, compare(voyage)) catch e { "{explain(voyage, e)}" }
}

test "the order of windows and tides changes nothing that's printed" (
  drafts: [Draft; 2],
  limits: [Limits; 2],
) {
  var asked = voyage_of(drafts)
  if each(false, true) { asked = with_limits(asked, limits) }
  for edit leg in asked.legs { leg.open_water += 1 }  // A file can't give a leg of no miles.

  var reversed = copy asked
  for edit leg in reversed.legs {
    leg.to.bookings.reverse()
    leg.to.arrival_tides.reverse()
    leg.to.departure_tides.reverse()
  }

  expect outcome(reversed) == outcome(asked)
}

fn call_row(asked: Voyage) -> Text { render_calls(compare(asked)).lines()[1] }

test "the first listed booking is named on a tie, and its offsets are used" {
  too_short = booking(window(800, 900), leave_by: 859)
  taken = Booking { ..booking(window(800, 850), 890), arrival_offset: -570, departure_offset: -30 }
  as_good = Booking { ..booking(window(800, 1000), 890), arrival_offset: 60 }
  expect call_row(cruise([open_leg(1000, booked_port([too_short, taken, as_good], 60))]))
    == "Port        2  1970-01-01 03:50 -09:30  1970-01-01 14:20 -00:30     1:30"
}

test "a booking that holds the call but doesn't leave her the margin isn't the one named" {
  to = booked_port([booking(window(0, 779)), booking(window(0, 780))])
  times = "1970-01-01 12:30 +00:00  1970-01-01 12:30 +00:00     0:00"
  expect call_row(cruise([open_leg(1000, to, margin: 29)])) == "Port        1  {times}"
  expect call_row(cruise([open_leg(1000, to, margin: 30)])) == "Port        2  {times}"
}

test "a time that its offset would take off the calendar is shown in UTC" {
  last_hours = window(any_time.closes - 60, any_time.closes)
  east = Booking { ..booking(last_hours), arrival_offset: 60, departure_offset: 60 }
  expect call_row(cruise([open_leg(1000, booked_port([east], min_stay: 1))]))
    == "Port        1  9999-12-31 23:59 +01:00  9999-12-31 23:00 +00:00     0:01"

  west = Booking { ..booking(any_time), arrival_offset: -751, departure_offset: -751 }
  asked = Voyage { ..cruise([open_leg(1000, booked_port([west], 1))]), departs: any_time.opens }
  expect call_row(asked)
    == "Port        1  0000-01-01 12:30 +00:00  0000-01-01 00:00 -12:31     0:01"
}

test "a name can't add a line to the list of calls" {
  var leg = open_leg(1000, deep_port([any_time]))
  leg.to.name = "\nForged"
  expect render_calls(compare(cruise([leg]))).lines().size == 2
}

test "a last stay may end as the tide closes, and a minute later gets one line to say so" {
  (stay, line_count) = each((50, 2), (51, 4))
  var leg = open_leg(1000, deep_port([any_time], stay))
  leg.to.name = "\nForged"
  leg.to.arrival_tides = [window(0, 800)]
  expect render_calls(compare(cruise([leg]))).lines().size == line_count
}

expect date_and_time(-1) == "1969-12-31 23:59"
