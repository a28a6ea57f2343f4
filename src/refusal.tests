import ./pricing { price }
import ./samples { booked_port, booking, cruise, deep_port, open_leg, tidal_port, window }
import ./weather { plan_voyage }

// Each port is 300 minutes from the one before, flat out.
fn refusal_of(ports: [Port]) -> Impossible? {
  _ = plan_voyage(price(cruise(ports.map(to => open_leg(1000, to)))), none) catch e { return e }
  none
}

fn obstacle_at(to: Port) -> Obstacle? { refusal_of([to])?.obstacle }

test "a window that closes a minute too soon is blamed, on its own leg" {
  expect refusal_of([deep_port([any_time], min_stay: 10), deep_port([window(0, 609)])])
    == Impossible { leg: 1, obstacle: :too_late(610) }
}

test "a stay can't run a minute past the year 9999" {
  last_hour = [window(any_time.closes - 59, any_time.closes)]
  expect refusal_of([deep_port(last_hour, min_stay: 60)])
    == Impossible { leg: 0, obstacle: :past_calendar(any_time.closes + 1) }
}

test "a tide can keep her out of a port, or in it" {
  expect refusal_of([tidal_port([window(400, 500)], [window(501, 600)])])
    == Impossible { leg: 0, obstacle: :windows_miss_tides }
  expect refusal_of([tidal_port([window(400, 500)], [window(450, 600)], min_stay: 151)])
    == Impossible { leg: 0, obstacle: :no_tide(601) }
}

test "she can't enter on one booking and leave on another" {
  bookings = [booking(window(300, 400), leave_by: 599), booking(window(0, 299), 600, 900)]
  expect refusal_of([booked_port(bookings, min_stay: 300)])
    == Impossible { leg: 0, obstacle: :no_booking(300) }
}

test "the bookings are only blamed if she could sail without their limits on leaving" {
  tides = [window(450, 600)]
  expect obstacle_at(booked_port([booking(window(400, 500), 600)], 150, tides)) is none
  expect obstacle_at(booked_port([booking(window(400, 500), 601)], 150, tides)) == :no_booking(300)
  expect obstacle_at(booked_port([booking(window(400, 500), 700)], 151, tides)) == :no_tide(601)
  expect obstacle_at(booked_port([booking(window(0, 299), leave_by: 0)], 1)) == :too_late(300)
  expect obstacle_at(booked_port([booking(window(0, 449), 700)], 0, tides)) == :windows_miss_tides
}
