// These tests call the real C code.
import ./samples { deep_port, liner, open_leg }
import ./voyage { DailyBurn, Distance, SlowZone, any_time }

test "half the speed burns a quarter of the fuel" {
  day_at_full_speed = open_leg(4800, deep_port([any_time]))
  expect Shore.estimate(liner, day_at_full_speed, [200, 100]) == [96_000, 24_000]
}

test "a slow zone is estimated at the speed that it's sailed at" {
  zone = SlowZone { name: "Sound", distance: 4800, limit: 100 }
  leg = Leg { open_water: 4800, slow_zones: [zone], to: deep_port([any_time]) }
  expect Shore.estimate(liner, leg, [200, 80]) == [96_000 + 24_000, 2 * 15_360]
}

test "the largest numbers don't overflow" {
  ship = Ship { min_speed: 1, max_speed: 1000, burn_at_max_speed: 10_000_000 }
  leg = open_leg(250_000, deep_port([any_time]))
  expect Shore.estimate(ship, leg, [1000]) == [104_166_667]  // It takes 250 hours.
}

test "an estimate is the cube law's, to the nearest kilogram" (
  one: Speed,
  other: Speed,
  burn: DailyBurn,
  distance: Distance,
) {
  (speed, max_speed) = (min(one, other), max(one, other))
  ship = Ship { min_speed: 1, max_speed, burn_at_max_speed: burn }
  days = F64(distance) / F64(speed) / 24.0
  exact = F64(burn) * (F64(speed) / F64(max_speed)).powi(3) * days
  fuels = Shore.estimate(ship, open_leg(distance, deep_port([any_time])), [speed])
  expect (F64(fuels[0]) - exact).abs() <= 0.501
}
