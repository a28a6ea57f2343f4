import ./samples { Draft, cruise, deep_port, open_leg, voyage_of, window }
import ./samples { booked_port, booking }
import ./shore { Shore }

test "a steady speed saves fuel over aiming for each middle" {
  short = open_leg(1000, deep_port([window(200, 600)]))
  long = open_leg(2000, deep_port([window(1800, 1800)]))
  comparison = compare(cruise([short, long]))
  expect comparison.old_fault is none
  expect comparison.old_fuel == 11_250 + 7396         // At 15 and 8.6 knots.
  expect comparison.new_totals.fuel == 5000 + 10_000  // At 10 knots.
}

test "the old module can dawdle into missing a window that the new timetable makes" {
  first = open_leg(1000, deep_port([window(300, 900)]))
  second = open_leg(1000, deep_port([window(600, 800)]))
  comparison = compare(cruise([first, second]))
  expect comparison.old_fault == Fault { leg: 1, breach: :missed_window }
  expect comparison.new_passages.map(passage => passage.arrives) == [400, 800]
}

test "the old module can dawdle past leave_by, and then burn less than the new timetable" {
  to = booked_port([booking(window(300, 900), leave_by: 500)], min_stay: 100)
  comparison = compare(cruise([open_leg(1000, to)]))
  expect comparison.old_fault == Fault { leg: 0, breach: :off_booking }
  expect (comparison.old_fuel, comparison.new_totals.fuel) == (5000, 11_250)
}

test "a margin is kept up to the fuel of a valid old timetable, and is cut there" {
  to = deep_port([window(400, 600)])  // The old module aims for minute 500.
  kept = compare(cruise([open_leg(1000, to, margin: 100)]))
  expect kept.margins == [100] and (kept.new_totals.fuel, kept.old_fuel) == (7200, 7200)
  cut = compare(cruise([open_leg(1000, to, margin: 101)]))
  expect cut.margins == [100] and (cut.new_totals.fuel, cut.old_fuel) == (7200, 7200)
  expect cut.old_fault is none and cut.old_passages == kept.old_passages
}

test "an old timetable that isn't valid doesn't limit a margin" {
  to = booked_port([booking(window(300, 900), leave_by: 500)], min_stay: 100)
  comparison = compare(cruise([open_leg(1000, to, margin: 100)]))
  expect comparison.margins == [100]
  expect (comparison.old_fuel, comparison.new_totals.fuel) == (5000, 20_000)
}

test "an old timetable with a made-up fuel figure isn't valid" {
  asked = cruise([open_leg(1000, deep_port([window(500, 700)]))])
  var passage = old_timetable(asked)[0]
  passage.pace.fuel = 1
  Shore.schedule.answer_next(passage)
  expect compare(asked).old_fault == Fault { leg: 0, breach: :wrong_pace }
}

// Any other fault would mean that C and Stet disagree about a leg's minutes or a port's rules.
test "the old timetable burns no less, unless it runs late" (drafts: [Draft; 3]) {
  comparison = compare(voyage_of(drafts)) catch _ { return }
  match comparison.old_fault {
    none => expect comparison.new_totals.fuel <= comparison.old_fuel
    some(fault) => expect fault.leg > 0 or fault.breach is :no_tide
  }

  expect comparison.old_fault?.breach is none | some(:missed_window) | some(:no_tide)
}
