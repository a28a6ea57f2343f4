import ./pricing { price }
import ./samples { booked_port, booking, cruise, deep_port, open_leg, tidal_port, window }

fn two_legs() -> PricedVoyage {
  tidal = tidal_port([window(600, 700)], [window(500, 650), window(750, 900)], min_stay: 120)
  price(cruise([open_leg(1000, tidal), open_leg(1000, deep_port([window(1300, 1500)]))]))
}

const ten_knots = Pace { speed: 100, minutes: 600, fuel: 5000 }
const first = Passage { departs: 0, pace: ten_knots, arrives: 640, leaves: 760 }
const second = Passage { departs: 760, pace: ten_knots, arrives: 1360, leaves: 1360 }

fn first_breach(passage: Passage) -> Breach? {
  first_fault(two_legs(), [passage, Passage { ..second, departs: passage.leaves }])?.breach
}

test "a valid timetable has no fault, and its minutes add up" {
  expect first_fault(two_legs(), [first, second]) is none
  expect totals([first, second])
    == Totals { sailing: 1200, waiting: 40, in_port: 120, fuel: 10_000 }
}

test "each broken rule is found" {
  expect first_breach(Passage { ..first, departs: -1 }) == :wrong_start
  expect first_breach(Passage { ..first, pace: Pace { ..ten_knots, fuel: 4999 } }) == :wrong_pace
  expect first_breach(Passage { ..first, pace: Pace { ..ten_knots, minutes: 599 } }) == :wrong_pace
  expect first_breach(Passage { ..first, arrives: 599 }) == :wrong_pace
  expect first_breach(Passage { ..first, arrives: 651 }) == :missed_window  // Off the tide.
  expect first_breach(Passage { ..first, arrives: 750 }) == :missed_window  // After the window.
  expect first_breach(Passage { ..first, leaves: 759 }) == :short_stay
  expect first_breach(Passage { ..first, arrives: 600, leaves: 749 }) == :no_tide
}

test "a leg has to start when the last stay ends" {
  expect first_fault(two_legs(), [first, Passage { ..second, departs: 759 }])
    == Fault { leg: 1, breach: :wrong_start }
}

fn breach_in_booked_port(arrives: Int, leaves: Int) -> Breach? {
  bookings = [booking(window(600, 700), 800, 900), booking(window(650, 750), 1000, 1100)]
  to = booked_port(bookings, min_stay: 120, tides: [window(0, 1200)])
  first_fault(price(cruise([open_leg(1000, to)])), [Passage { ..first, arrives, leaves }])?.breach
}

test "a call keeps to one booking, and can't mix two that overlap" {
  expect breach_in_booked_port(600, each(800, 900)) is none
  expect breach_in_booked_port(650, each(800, 1000, 1100)) is none
  expect breach_in_booked_port(600, each(799, 901, 1000)) == :off_booking
  expect breach_in_booked_port(701, 900) == :off_booking
}

test "the booking is only blamed if no other rule is broken" {
  expect breach_in_booked_port(751, 950) == :missed_window
  expect breach_in_booked_port(600, 719) == :short_stay
  expect breach_in_booked_port(600, 1201) == :no_tide
}
