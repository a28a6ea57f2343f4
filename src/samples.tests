// Ships, ports and legs that the tests share.
import ./voyage { Distance, Leg, Minutes, Port, Ship, Time, Voyage, Window, any_time }

// She sails at 8 to 20 knots, and burns 96 tonnes a day, or 4 an hour, at 20.
pub const liner = Ship { min_speed: 80, max_speed: 200, burn_at_max_speed: 96_000 }

pub fn window(opens: Time, closes: Time) -> Window { Window { opens, closes } }

pub fn deep_port(windows: [Window], min_stay: Minutes = 0) -> Port {
  tidal_port(windows, [any_time], min_stay)
}

pub fn tidal_port(windows: [Window], tides: [Window], min_stay: Minutes = 0) -> Port {
  Port { name: "Port", windows, arrival_tides: tides, departure_tides: tides, min_stay }
}

pub fn open_leg(distance: Distance, take to: Port) -> Leg {
  Leg { open_water: distance, slow_zones: [], to }
}

// The liner's voyage, which departs at minute 0.
pub fn cruise(legs: [Leg]) -> Voyage { Voyage { ship: liner, from: "Home", departs: 0, legs } }
