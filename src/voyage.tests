import time
import ./samples { deep_port, open_leg, tidal_port, window }

expect earliest * 60_000 == time.min_millis and latest * 60_000 + 59_999 == time.max_millis

test "sailing time is rounded up to the minute" {
  leg = open_leg(1000, deep_port([any_time]))
  expect leg.sailing_minutes(100) == 600
  expect leg.sailing_minutes(101) == 595  // It's 594.06.
}

test "a slow zone only holds back a ship that would go faster" {
  zone = SlowZone { name: "Sound", distance: 200, limit: 100 }
  leg = Leg { open_water: 1000, slow_zones: [zone], to: deep_port([any_time]) }
  expect leg.sailing_minutes(200) == 300 + 120
  expect leg.sailing_minutes(80) == 750 + 150
}

test "windows include both ends, and can be in any order" {
  windows = [window(50, 60), window(10, 20), window(15, 30)]
  expect first_within(windows, 0) == 10
  expect first_within(windows, 30) == 30
  expect first_within(windows, 31) == 50
  expect first_within(windows, 61) is none
  expect first_within([], 0) is none
  expect is_within(windows, each(10, 30, 50, 60))
  expect not is_within(windows, each(9, 31, 49, 61))
}

test "an allowed window is where an arrival window meets a tide" {
  harbour = tidal_port([window(10, 50)], [window(0, 10), window(30, 70), window(51, 60)])
  expect harbour.allowed_windows() == [window(10, 10), window(30, 50)]
}

test "windows and tides that all overlap don't multiply" {
  spans = List.filled_by(300, at => window(at, 1000 + at))
  expect tidal_port(spans, spans).allowed_windows().size <= 600
}
