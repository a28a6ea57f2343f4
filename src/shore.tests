// These tests call the real C code.
import ./pricing { Pace }
import ./samples { Draft, Span, cruise, deep_port, liner, open_leg, tidal_port, voyage_of, window }
import ./samples { Limits, booked_port, booking, windows_of, with_limits }
import ./voyage { DailyBurn, Distance, Port, SlowZone, any_time }

test "half the speed burns a quarter of the fuel" {
  day_at_full_speed = open_leg(4800, deep_port([any_time]))
  expect Shore.estimate(liner, day_at_full_speed, [200, 100]) == [96_000, 24_000]
}

test "a slow zone is estimated at the speed that it's sailed at" {
  zone = SlowZone { name: "Sound", distance: 4800, limit: 100 }
  leg = Leg { open_water: 4800, slow_zones: [zone], to: deep_port([any_time]) }
  expect Shore.estimate(liner, leg, [200, 80]) == [96_000 + 24_000, 2 * 15_360]
}

test "the largest numbers don't overflow" {
  ship = Ship { min_speed: 1, max_speed: 1000, burn_at_max_speed: 10_000_000 }
  leg = open_leg(250_000, deep_port([any_time]))
  expect Shore.estimate(ship, leg, [1000]) == [104_166_667]  // It takes 250 hours.
}

fn open_water_fuel(ship: Ship, distance: Distance, speed: Speed) -> Int {
  Shore.estimate(ship, open_leg(distance, deep_port([any_time])), [speed])[0]
}

test "an estimate is the cube law's, to the nearest kilogram" (
  one: Speed,
  other: Speed,
  burn: DailyBurn,
  distance: Distance,
) {
  (speed, max_speed) = (min(one, other), max(one, other))
  ship = Ship { min_speed: 1, max_speed, burn_at_max_speed: burn }
  days = F64(distance) / F64(speed) / 24.0
  exact = F64(burn) * (F64(speed) / F64(max_speed)).powi(3) * days
  expect (F64(open_water_fuel(ship, distance, speed)) - exact).abs() <= 0.501
}

test "open water and each slow zone are estimated and rounded on their own" (
  ship: Ship,
  drawn: Speed,
  open_water: Distance,
  slow_zones: List<SlowZone>,
) {
  speed = min(drawn, ship.max_speed)
  alone = slow_zones.sum(zone => open_water_fuel(ship, zone.distance, min(speed, zone.limit)))
  leg = Leg { open_water, slow_zones, to: deep_port([any_time]) }
  expect Shore.estimate(ship, leg, [speed]) == [open_water_fuel(ship, open_water, speed) + alone]
}

// The liner takes from 300 to 750 minutes over these 100 miles.
fn hundred_miles(to: Port) -> Passage { old_timetable(cruise([open_leg(1000, to)]))[0] }

test "the old module aims for the middle of the window" {
  pace = Pace { speed: 100, minutes: 600, fuel: 5000 }
  expect hundred_miles(deep_port([window(500, 700)], min_stay: 60))
    == Passage { departs: 0, pace, arrives: 600, leaves: 660 }
}

test "it takes the first window that it can reach" {
  expect hundred_miles(deep_port([window(700, 740), window(0, 299), window(380, 420)])).arrives
    == 400
}

test "it sails flat out if the middle is too soon, or every window is" {
  passage = hundred_miles(deep_port([window(0, each(299, 310))]))
  expect passage.pace.speed == 200 and passage.arrives == 300
}

test "flat out is full speed, even if a lower one rounds to the same minute" {
  // These 1.1 miles take 4 minutes at any speed from 16.5 knots up.
  passage = old_timetable(cruise([open_leg(11, deep_port([window(0, each(3, 7))]))]))[0]
  expect passage.pace.speed == 200 and passage.arrives == 4
  expect old_timetable(cruise([open_leg(11, deep_port([window(0, 8)]))]))[0].pace.speed == 165
}

test "it waits outside if the lowest speed is too fast" {
  passage = hundred_miles(deep_port([window(900, 1100)]))
  expect passage.pace.speed == 80 and passage.waiting() == 250
}

test "it arrives and leaves on the tide" {
  passage = hundred_miles(tidal_port([window(400, 800)], [window(300, 500), window(900, 950)], 60))
  expect passage.arrives == 450 and passage.leaves == 900
}

test "each leg starts when the last stay ends" {
  there = open_leg(1000, deep_port([window(500, 700)], min_stay: 60))
  back = open_leg(1000, deep_port([window(1000, 1120)]))
  passages = old_timetable(cruise([there, back]))
  expect passages.map(passage => (passage.departs, passage.pace.speed)) == [(0, 100), (660, 150)]
}

test "it aims as it always did, and she leaves as soon as any booking for that arrival allows" {
  aimed_for = booking(window(500, 700), leave_from: 900)
  held = hundred_miles(booked_port([aimed_for], 60))
  expect (held.pace.speed, held.arrives, held.leaves) == (100, 600, 900)
  expect hundred_miles(booked_port([aimed_for, booking(window(600, 800), 700)], 60)).leaves == 700
  expect hundred_miles(booked_port([aimed_for, booking(window(601, 800), 700)], 60)).leaves == 900
  expect hundred_miles(booked_port([aimed_for], 60, [window(0, 899), window(950, 960)])).leaves
    == 950
}

test "if no booking lets her leave, she leaves on the first tide after her stay" {
  booked =
    each(booking(window(500, 700), leave_by: 699), booking(window(500, 700), leave_from: 801))
  passage = hundred_miles(booked_port([booked, booking(window(1000, 1100))], 100, [window(0, 800)]))
  expect (passage.arrives, passage.leaves) == (600, 700)
}

test "a booking holds her even if she arrived off the tide" {
  passage = hundred_miles(booked_port([booking(window(0, 400), 900)], 60, [window(800, 1000)]))
  expect (passage.arrives, passage.leaves) == (300, 900)
}

fn model_minutes(leg: Leg, speed: Int) -> Int {
  in_zones = leg.slow_zones.sum(zone => (zone.distance * 60).ceil_div(min(speed, zone.limit)))
  (leg.open_water * 60).ceil_div(speed) + in_zones
}

// The old module aims for the middle of the first allowed window that it can reach, at the lowest
// speed that gets there, or else sails flat out. She leaves as soon as the stay, the tide and a
// booking for that arrival allow. If none does, she goes by the stay and the tide alone.
fn model_passage(ship: Ship, leg: Leg, departs: Int) -> Passage {
  soonest = departs + model_minutes(leg, ship.max_speed)
  var reachable = List<(Int, Int)>()
  for arrival in leg.to.bookings.map(booked => booked.arrival) {
    for tide in leg.to.arrival_tides {
      (opens, closes) = (max(arrival.opens, tide.opens), min(arrival.closes, tide.closes))
      if max(opens, soonest) <= closes { reachable.push((opens, closes)) }
    }
  }

  var speed = ship.max_speed, arrives = soonest
  if reachable.min() is some((opens, closes)) {
    middle = (opens + closes).floor_div(2)
    for slower in reverse ship.min_speed..=ship.max_speed {
      if departs + model_minutes(leg, slower) <= middle {
        speed = slower
        arrives = middle
      }
    }
  }

  ready = arrives + leg.to.min_stay
  chances = leg.to.departure_tides.filter(tide => tide.closes >= ready)
  var booked_chances = List<Int>()
  for booked in leg.to.bookings {
    if arrives < booked.arrival.opens or arrives > booked.arrival.closes { continue }
    for tide in chances {
      minute = max(ready, max(tide.opens, booked.departure.opens))
      if minute <= min(tide.closes, booked.departure.closes) { booked_chances.push(minute) }
    }
  }

  unbooked = chances.map(tide => max(Int(tide.opens), ready)).min() else ready
  leaves = booked_chances.min() else unbooked
  fuel = Shore.estimate(ship, leg, [speed])[0]
  Passage {
    departs,
    pace: Pace { speed, minutes: model_minutes(leg, speed), fuel },
    arrives,
    leaves,
  }
}

fn model_timetable(voyage: Voyage) -> List<Passage> {
  var passages = List<Passage>()
  for leg in voyage.legs {
    passages.push(model_passage(voyage.ship, leg, passages.last()?.leaves else voyage.departs))
  }

  passages
}

test "the old timetable follows its rule when time is short" (drafts: [Draft; 3]) {
  voyage = voyage_of(drafts)
  expect old_timetable(voyage) == model_timetable(voyage)
}

test "the old timetable follows its rule when bookings limit her leaving" (
  drafts: [Draft; 3],
  limits: [Limits; 3],
) {
  voyage = with_limits(voyage_of(drafts), limits)
  expect old_timetable(voyage) == model_timetable(voyage)
}

test "the old timetable follows its rule for any ship, date and port" (voyage: Voyage) {
  expect old_timetable(voyage) == model_timetable(voyage)
}

test "the old timetable follows its rule when many windows and tides overlap" (
  windows: List<Span>,
  tides: List<Span>,
) {
  to = tidal_port(
    windows_of(windows, from: 250, spacing: 10, unit: 10),
    windows_of(tides, from: 250, spacing: 10, unit: 10),
  )
  voyage = cruise([open_leg(each(800, 1000, 1200, 1500), to)])
  expect old_timetable(voyage) == model_timetable(voyage)
}

test "of two windows that open together, it takes the shorter, however they're listed" {
  (short, long) = (window(400, 500), window(400, 800))
  expect hundred_miles(deep_port([short, long])).arrives == 450
  expect hundred_miles(deep_port([long, short])).arrives == 450
}
