// A cruise as it's asked for: the ship, her legs, and when each port can take her.
//
// Everything is a whole number of small units, so that Stet and the C module agree exactly. The
// ranges are beyond any real ship, and keep the C module's arithmetic inside 64 bits.

import time { Offset }

pub type Speed = Int where 1 <= it <= 1000            // Tenths of a knot.
pub type Distance = Int where 0 <= it <= 250_000      // Tenths of a nautical mile.
pub type DailyBurn = Int where 1 <= it <= 10_000_000  // Kilograms a day.

// Minutes since the start of 1970 in UTC, in the years 0 to 9999.
pub type Time = Int where earliest <= it <= latest
pub type Minutes = Int where 0 <= it <= latest - earliest
pub type Margin = Int where 0 <= it <= 1440  // Minutes in hand for the weather.

const earliest = -1_036_120_320
const latest = 4_223_371_679

pub data Ship { min_speed: Speed, max_speed: Speed, burn_at_max_speed: DailyBurn }
  where min_speed <= max_speed

// Both ends are inside the window.
pub data Window { opens: Time, closes: Time } where opens <= closes

pub const any_time = Window { opens: earliest, closes: latest }

// She may enter in `arrival`, and then has to leave in `departure`. Where a booking sets no limit
// on leaving, `departure` runs to that end of the calendar.
pub data Booking {
  arrival: Window,
  departure: Window,
  // The port's clocks, which may change during the stay.
  arrival_offset: Offset = 0,
  departure_offset: Offset = 0,
}

pub data SlowZone { name: Text, distance: Distance, limit: Speed }

// Bookings and tides may be in any order, and may overlap. A port with no tide has `any_time`.
pub data Port {
  name: Text,
  bookings: List<Booking>,
  arrival_tides: List<Window>,
  departure_tides: List<Window>,
  min_stay: Minutes,
}

// The tides that the file lists. She needs one to enter any port, but none to leave the last, so
// `departure_tides` may not have them.
pub fn Port.listed_tides(self) -> [Window] { @arrival_tides }

// `open_water` is the part of the leg that's in no slow zone, and `margin` is what we'd like her to
// have in hand at its port.
pub data Leg { open_water: Distance, slow_zones: List<SlowZone>, to: Port, margin: Margin = 0 }

pub data Voyage { ship: Ship, from: Text, departs: Time, legs: List<Leg> }

// A zone's limit holds even if it's below the ship's lowest speed at sea.
pub fn SlowZone.speed(self, leg_speed: Speed) -> Speed {
  claim result <= @limit and result <= leg_speed
  claim result == @limit or result == leg_speed  // Nothing else holds her back.

  min(leg_speed, @limit)
}

fn minutes_to_cover(distance: Distance, speed: Speed) -> Minutes {
  // It's long enough to cover the distance, and a minute less wouldn't be.
  claim (result - 1) * speed < distance * 60 <= result * speed

  (distance * 60).ceil_div(speed)
}

pub fn Leg.sailing_minutes(self, speed: Speed) -> Int {
  // The open water and each zone get the minutes that they take, rounded up.
  claim result
    == (@open_water * 60).ceil_div(speed)
      + @slow_zones.sum(zone => (zone.distance * 60).ceil_div(min(speed, zone.limit)))

  // No zone's limit has to be broken to keep to that time.
  claim every zone in @slow_zones { result * zone.limit >= zone.distance * 60 }

  in_zones = @slow_zones.sum(zone => Int(minutes_to_cover(zone.distance, zone.speed(speed))))
  minutes_to_cover(@open_water, speed) + in_zones
}

pub spec fn is_in(windows: [Window], time: Int) -> Bool {
  any window in windows { window.opens <= time <= window.closes }
}

pub spec fn share_a_tide(tides: [Window], first: Int, second: Int) -> Bool {
  any tide in tides {
    tide.opens <= first <= tide.closes and tide.opens <= second <= tide.closes
  }
}

// It's a minute of the calendar, and the tide is out. That's never so in a port with no tide.
pub spec fn is_off_tide(tides: [Window], time: Int) -> Bool {
  is_in([any_time], time) and not is_in(tides, time)
}

pub fn is_within(windows: [Window], time: Int) -> Bool {
  claim result == is_in(windows, time)

  windows.any(window => window.opens <= time <= window.closes)
}

pub fn Window.has(self, time: Int) -> Bool { @opens <= time <= @closes }

// Some booking takes an arrival at this time, whether or not it would let her leave.
pub spec fn is_booked(bookings: [Booking], time: Int) -> Bool {
  any booking in bookings { booking.arrival.opens <= time <= booking.arrival.closes }
}

pub spec fn keeps_to(booking: Booking, arrives: Int, leaves: Int) -> Bool {
  booking.arrival.opens <= arrives <= booking.arrival.closes
    and booking.departure.opens <= leaves <= booking.departure.closes
}

pub spec fn keeps_to_one(bookings: [Booking], arrives: Int, leaves: Int) -> Bool {
  any booking in bookings { keeps_to(booking, arrives, leaves) }
}

pub fn Booking.allows(self, arrives: Int, leaves: Int) -> Bool {
  claim result == keeps_to(self, arrives, leaves)

  @arrival.has(arrives) and @departure.has(leaves)
}

// The first minute from `time` on that's inside one of the windows.
pub fn first_within(windows: [Window], time: Int) -> Time? {
  claim if result is some(first) { time <= first and is_in(windows, first) }
  claim every window in windows {
    if window.closes >= time { result is some(first) and first <= max(window.opens, time) }
  }

  var first: Time? = none
  for window in windows {
    if window.closes < time { continue }
    start = max(window.opens, time)
    if first is some(best) and best <= start { continue }
    first = start
  }

  first
}

pub spec fn is_inside(part: Window, windows: [Window]) -> Bool {
  any window in windows { window.opens <= part.opens and part.closes <= window.closes }
}

// Wherever the window closes inside one of the others, an overlap holds all that the two share.
spec fn has_closing_overlap(overlaps: [Window], window: Window, others: [Window]) -> Bool {
  every other in others {
    if other.opens <= window.closes <= other.closes {
      any overlap in overlaps {
        overlap.opens <= max(window.opens, other.opens) and overlap.closes == window.closes
      }
    }
  }
}

// For each window, its longest overlap with one of the others that's still open when it closes.
fn closing_overlaps(windows: [Window], others: [Window]) -> List<Window> {
  claim result.size <= windows.size
  claim every overlap in result { is_inside(overlap, windows) and is_inside(overlap, others) }
  claim every window in windows { has_closing_overlap(result, window, others) }

  by_closing = windows.sorted_by(window => window.closes)
  by_opening = others.sorted_by(other => other.opens)
  var overlaps = List<Window>(), next = 0
  for at, window in by_closing {
    invariant every done in 0..at { has_closing_overlap(overlaps, by_closing[done], others) }
    invariant every passed in 0..next {
      every later in at..by_closing.size { by_opening[passed].closes < by_closing[later].closes }
    }

    while next < by_opening.size and by_opening[next].closes < window.closes { next += 1 }

    // Of the others that are still open, the next one opened first.
    prove every other in others {
      if other.closes >= window.closes {
        next < by_opening.size and by_opening[next].opens <= other.opens
      }
    }

    earliest_open = by_opening.get(next) else continue
    opens = max(window.opens, earliest_open.opens)
    if opens <= window.closes { overlaps.push(Window { opens, closes: window.closes }) }
  }

  overlaps
}

// When the ship may arrive: the times that are both in a booking's arrival window and on a tide.
pub fn Port.allowed_windows(self) -> List<Window> {
  claim every time: Int {
    is_in(result, time) == (is_booked(@bookings, time) and is_in(@arrival_tides, time))
  }

  // However they overlap, they don't multiply.
  claim result.size <= @bookings.size + @arrival_tides.size

  windows = @bookings.map(booking => booking.arrival)

  // An overlap ends when its tide does or when its window does. Of those that end together, only
  // the longest matters, even to the old module, which takes the first to open.
  closing_overlaps(@arrival_tides, windows) + closing_overlaps(windows, @arrival_tides)
}
