import ./comparison { compare }
import ./samples { Draft, cruise, deep_port, open_leg, voyage_of, window }
import ./voyage { SlowZone, any_time }

fn report_of(legs: [Leg]) -> Text { render("Home", compare(cruise(legs))) }

test "waiting is shown, and a voyage with no slow zone has no table of them" {
  expect report_of([open_leg(1000, deep_port([window(800, 1000)], min_stay: 65))]) == """
    From Home. Times are UTC, durations are hours:minutes, and fuel is in tonnes.

    To    Departs           Knots  Sailing  Waiting  Arrives           In port   Fuel  Old knots  Old fuel
    Port  1970-01-01 00:00    8.0    12:30     0:50  1970-01-01 13:20     1:05  3.200        8.0     3.200

    The voyage takes 14:25: 12:30 sailing, 0:50 waiting and 1:05 in port. It ends at 1970-01-01 14:25.

    New fuel: 3.200 t
    Old fuel: 3.200 t
    The old timetable already burns as little as it can.

    """
}

test "an old timetable that isn't valid has its total shown, and no saving" {
  first = open_leg(1000, deep_port([window(300, 900)]))
  second = open_leg(1000, deep_port([window(600, 800)]))
  expect report_of([first, second]).ends_with("""
    New fuel: 22.500 t
    Old fuel: 25.000 t
    The old timetable isn't valid: leg 2, to Port, misses every allowed window.

    """)
}

test "an old timetable that runs past the year 9999 isn't blamed on the tide" {
  last_hour = window(any_time.closes - 59, any_time.closes)
  expect report_of([open_leg(1000, deep_port([last_hour], min_stay: 59))])
    .ends_with("The old timetable isn't valid: leg 1, to Port, runs past the year 9999.\n")
}

test "a leg that's all slow zone never shows a speed above the limit" {
  canal = SlowZone { name: "Canal", distance: 100, limit: 50 }
  text = report_of([Leg { open_water: 0, slow_zones: [canal], to: deep_port([window(120, 120)]) }])
  expect text.count(" 5.0") == 3 and not text.contains("8.0")
}

test "a name can't add a line to the report" {
  var first = open_leg(1000, deep_port([window(300, 900)]))
  first.slow_zones = [SlowZone { name: "\nForged", distance: 1, limit: 200 }]
  var second = open_leg(1000, deep_port([window(600, 800)]))
  second.to.name = "\nForged"
  text = render("\nForged", compare(cruise([first, second])))
  expect text.count("Forged") == 4 and not text.contains("\nForged")
}

fn outcome(voyage: Voyage) -> Text {
  render(voyage.from, compare(voyage)) catch e { explain(voyage, e) }
}

test "the order of windows and tides changes nothing that's printed" (drafts: [Draft; 2]) {
  var asked = voyage_of(drafts)
  for edit leg in asked.legs { leg.open_water += 1 }  // A file can't give a leg of no miles.

  var reversed = copy asked
  for edit leg in reversed.legs {
    leg.to.bookings.reverse()
    leg.to.arrival_tides.reverse()
    leg.to.departure_tides.reverse()
  }

  expect outcome(reversed) == outcome(asked)
}

expect date_and_time(-1) == "1969-12-31 23:59"
