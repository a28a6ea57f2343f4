// Reads a voyage from JSON, in the units that people use. README.md describes the format.
import json { Json }
import time
import ./voyage { DailyBurn, Distance, Leg, Minutes, Port, Ship, SlowZone, Speed, Time, Voyage }
import ./voyage { Booking, Margin, Window, any_time }
import ./written_time { WrittenTime }

type Tenths = Decimal(1)
type Thousandths = Decimal(3)

type Knots = Tenths where 0.1 <= it <= 100
type Miles = Tenths where 0.1 <= it <= 25_000
type Tonnes = Thousandths where 0.001 <= it <= 10_000
type Name = Text where not it.is_blank(), "can't be blank"

type InCalendar = WrittenTime
  where time.min_millis <= it.moment.ms() <= time.max_millis,
    "must be in the years 0 to 9999, in UTC"

type WholeMinute = InCalendar where it.moment.micros() % 60_000_000 == 0, "must be a whole minute"

data VoyageEntry { ship: ShipEntry, from: Name, departs: WholeMinute, legs: LegEntries }
type LegEntries = List<LegEntry> where not it.is_empty(), "can't be empty"

data ShipEntry { min_knots: Knots, max_knots: Knots, tonnes_per_day_at_max: Tonnes }
  where min_knots <= max_knots, "min_knots is above max_knots"

data LegEntry {
  to: Name,
  miles: Miles,
  slow_zones: List<ZoneEntry> = [],
  windows: BookingEntries,
  tides: WindowEntries?,
  min_stay_minutes: Minutes,
  margin_minutes: Margin = 0,
}
  where slow_zones.sum(zone => zone.miles.units) <= miles.units,
    "its slow zones are longer than the leg"

data ZoneEntry { name: Name, miles: Miles, max_knots: Knots }

type WindowEntries = List<WindowEntry> where not it.is_empty(), "can't be empty"

data WindowEntry { opens: WholeMinute, closes: WholeMinute }
  where opens.moment <= closes.moment, "closes before it opens"

type BookingEntries = List<BookingEntry> where not it.is_empty(), "can't be empty"

data BookingEntry {
  opens: WholeMinute,
  closes: WholeMinute,
  leave_from: WholeMinute?,
  leave_by: WholeMinute?,
}
  where opens.moment <= closes.moment, "closes before it opens",
    is_in_order(opens, leave_by), "leave_by is before it opens",
    is_in_order(leave_from, leave_by), "leave_by is before leave_from",
    is_in_order(opens, leave_from), "leave_from is before it opens"

// A time that's missing sets no limit.
fn is_in_order(earlier: WholeMinute?, later: WholeMinute?) -> Bool {
  if earlier is some(first) and later is some(second) {
    first.moment <= second.moment
  } else {
    true
  }
}

VoyageEntry is Json

fn time_of(written: WholeMinute) -> Time { Time(written.moment.seconds() / 60) }

fn windows_of(entries: [WindowEntry]) -> List<Window> {
  entries.map(entry => Window { opens: time_of(entry.opens), closes: time_of(entry.closes) })
}

fn booking_of(entry: BookingEntry) -> Booking {
  Booking {
    arrival: Window { opens: time_of(entry.opens), closes: time_of(entry.closes) },
    departure: Window {
      opens: entry.leave_from.map(time_of) else any_time.opens,
      closes: entry.leave_by.map(time_of) else any_time.closes,
    },
    arrival_offset: entry.opens.offset,
    departure_offset: entry.leave_from?.offset else entry.leave_by?.offset else entry.opens.offset,
  }
}

fn leg_of(entry: LegEntry, is_last: Bool) -> Leg {
  slow_zones = entry.slow_zones.map(zone => {
    SlowZone { name: zone.name, distance: zone.miles.units, limit: zone.max_knots.units }
  })

  tides: List<Window> = if entry.tides is some(listed) { windows_of(listed) } else { [any_time] }
  to = Port {
    name: entry.to,
    bookings: entry.windows.map(booking_of),
    arrival_tides: tides,
    // The voyage ends in the last port, so she needs no tide to leave it.
    departure_tides: if is_last { [any_time] } else { tides },
    min_stay: entry.min_stay_minutes,
  }

  open_water = entry.miles.units - slow_zones.sum(zone => Int(zone.distance))
  Leg { open_water, slow_zones, to, margin: entry.margin_minutes }
}

pub fn parse(source: [u8]) -> Voyage {
  entry = json.decode_strict<VoyageEntry>(source)
  ship = Ship {
    min_speed: entry.ship.min_knots.units,
    max_speed: entry.ship.max_knots.units,
    burn_at_max_speed: entry.ship.tonnes_per_day_at_max.units,
  }

  legs = List.filled_by(entry.legs.size, at => leg_of(entry.legs[at], at == entry.legs.size - 1))
  Voyage { ship, from: entry.from, departs: time_of(entry.departs), legs }
}
