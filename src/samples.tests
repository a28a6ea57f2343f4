// Ships, ports and legs that the tests share.
import ./voyage { Booking, Distance, Leg, Minutes, Port, Ship, SlowZone, Time, Voyage, Window }
import ./voyage { Margin, any_time }

// She sails at 8 to 20 knots, and burns 96 tonnes a day, or 4 an hour, at 20.
pub const liner = Ship { min_speed: 80, max_speed: 200, burn_at_max_speed: 96_000 }

pub fn window(opens: Time, closes: Time) -> Window { Window { opens, closes } }

// The tests' models ask this, and not the program's own `is_within` or `Window.has`.
pub fn model_allows(windows: [Window], minute: Int) -> Bool {
  windows.any(each_window => each_window.opens <= minute and minute <= each_window.closes)
}

pub fn booking(
  arrival: Window,
  leave_from: Time = any_time.opens,
  leave_by: Time = any_time.closes,
) -> Booking {
  Booking { arrival, departure: window(leave_from, leave_by) }
}

pub fn deep_port(windows: [Window], min_stay: Minutes = 0) -> Port {
  tidal_port(windows, [any_time], min_stay)
}

pub fn tidal_port(windows: [Window], tides: [Window], min_stay: Minutes = 0) -> Port {
  booked_port(windows.map(arrival => booking(arrival)), min_stay, tides)
}

pub fn booked_port(
  bookings: [Booking],
  min_stay: Minutes = 0,
  tides: [Window] = [any_time],
) -> Port {
  Port { name: "Port", bookings, arrival_tides: tides, departure_tides: tides, min_stay }
}

pub fn open_leg(distance: Distance, take to: Port, margin: Margin = 0) -> Leg {
  Leg { open_water: distance, slow_zones: [], to, margin }
}

// The liner's voyage, which departs at minute 0.
pub fn cruise(legs: [Leg]) -> Voyage { Voyage { ship: liner, from: "Home", departs: 0, legs } }

// Generated voyages are small enough to try every speed and every minute. Each window's place is
// drawn relative to its leg, so that most voyages can be sailed, and many only just.
pub type Small = Int where 0 <= it <= 15
pub data Draft { miles: Small, zone: (Small, Small)?, stay: Small, windows: Spans, tides: Spans? }
pub type Spans = [Span; 2]

// A drawn window's start and length.
pub type Span = (Small, Small)

// Its start is counted from `from` in steps of `spacing` minutes, and its length in steps of
// `unit`.
pub fn window_of(span: Span, from: Int = 0, spacing: Int = 2, unit: Int = 1) -> Window {
  opens = from + span.0 * spacing
  window(opens, opens + span.1 * unit)
}

pub fn windows_of(spans: [Span], from: Int = 0, spacing: Int = 2, unit: Int = 1) -> List<Window> {
  spans.map(span => window_of(span, from, spacing, unit))
}

pub fn voyage_of(drafts: [Draft]) -> Voyage {
  var legs = List<Leg>()
  for at, draft in drafts {
    windows = windows_of(draft.windows, from: at * 16, spacing: 1)
    tides: List<Window> = match draft.tides {
      some(spans) => [
        window_of(spans[0], from: at * 16, spacing: 1),
        window_of(spans[1], from: at * 16 + 12, spacing: 1),
      ]
      none => [any_time]
    }

    var leg = open_leg(draft.miles, tidal_port(windows, tides, draft.stay / 2))
    if draft.zone is some((miles, limit)) {
      leg.slow_zones.push(SlowZone { name: "Zone", distance: miles / 4, limit: 30 + limit * 5 })
    }

    legs.push(leg)
  }

  ship = Ship { min_speed: 40, max_speed: 100, burn_at_max_speed: 10_000_000 }
  Voyage { ship, from: "Home", departs: 0, legs }
}

// For each booking of a drafted leg, a `leave_from` and a `leave_by`, relative to when it opens.
pub type Limits = [(Small?, Small?); 2]

pub fn with_limits(take voyage: Voyage, limits: [Limits]) -> Voyage {
  for at in 0..voyage.legs.size {
    for position, (held, spare) in limits[at] {
      edit booked = voyage.legs[at].to.bookings[position]
      leave_from = booked.arrival.opens + (held else 0)
      if held is not none { booked.departure.opens = leave_from }
      if spare is some(minutes) { booked.departure.closes = leave_from + minutes }
    }
  }

  voyage
}
