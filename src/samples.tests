// Ships, ports and legs that the tests share.
import ./voyage { Booking, Distance, Leg, Minutes, Port, Ship, SlowZone, Time, Voyage, Window }
import ./voyage { Margin, any_time }

// She sails at 8 to 20 knots, and burns 96 tonnes a day, or 4 an hour, at 20.
pub const liner = Ship { min_speed: 80, max_speed: 200, burn_at_max_speed: 96_000 }

pub fn window(opens: Time, closes: Time) -> Window { Window { opens, closes } }

pub fn booking(
  arrival: Window,
  leave_from: Time = any_time.opens,
  leave_by: Time = any_time.closes,
) -> Booking {
  Booking { arrival, departure: window(leave_from, leave_by) }
}

pub fn deep_port(windows: [Window], min_stay: Minutes = 0) -> Port {
  tidal_port(windows, [any_time], min_stay)
}

pub fn tidal_port(windows: [Window], tides: [Window], min_stay: Minutes = 0) -> Port {
  booked_port(windows.map(arrival => booking(arrival)), min_stay, tides)
}

pub fn booked_port(
  bookings: [Booking],
  min_stay: Minutes = 0,
  tides: [Window] = [any_time],
) -> Port {
  Port { name: "Port", bookings, arrival_tides: tides, departure_tides: tides, min_stay }
}

pub fn open_leg(distance: Distance, take to: Port, margin: Margin = 0) -> Leg {
  Leg { open_water: distance, slow_zones: [], to, margin }
}

// The liner's voyage, which departs at minute 0.
pub fn cruise(legs: [Leg]) -> Voyage { Voyage { ship: liner, from: "Home", departs: 0, legs } }

// Generated voyages are small enough to try every speed and every minute. Each window's place is
// drawn relative to its leg, so that most voyages can be sailed, and many only just.
pub type Small = Int where 0 <= it <= 15
pub data Draft { miles: Small, zone: (Small, Small)?, stay: Small, windows: Spans, tides: Spans? }
pub type Spans = [(Small, Small); 2]

pub fn voyage_of(drafts: [Draft]) -> Voyage {
  var legs = List<Leg>()
  for at, draft in drafts {
    windows = draft.windows.map(((start, size)) => window(at * 16 + start, at * 16 + start + size))
    tides: List<Window> = match draft.tides {
      some(spans) => [
        window(at * 16 + spans[0].0, at * 16 + spans[0].0 + spans[0].1),
        window(at * 16 + 12 + spans[1].0, at * 16 + 12 + spans[1].0 + spans[1].1),
      ]
      none => [any_time]
    }

    var leg = open_leg(draft.miles, tidal_port(windows, tides, draft.stay / 2))
    if draft.zone is some((miles, limit)) {
      leg.slow_zones.push(SlowZone { name: "Zone", distance: miles / 4, limit: 30 + limit * 5 })
    }

    legs.push(leg)
  }

  ship = Ship { min_speed: 40, max_speed: 100, burn_at_max_speed: 10_000_000 }
  Voyage { ship, from: "Home", departs: 0, legs }
}

// For each booking of a drafted leg, a `leave_from` and a `leave_by`, relative to when it opens.
pub type Limits = [(Small?, Small?); 2]

pub fn with_limits(take voyage: Voyage, limits: [Limits]) -> Voyage {
  for at in 0..voyage.legs.size {
    for position, (held, spare) in limits[at] {
      edit booked = voyage.legs[at].to.bookings[position]
      leave_from = booked.arrival.opens + (held else 0)
      if held is not none { booked.departure.opens = leave_from }
      if spare is some(minutes) { booked.departure.closes = leave_from + minutes }
    }
  }

  voyage
}
