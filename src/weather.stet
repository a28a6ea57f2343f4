// Decides which of the margins that were asked for she keeps, and plans the voyage with them.
//
// A margin gives way to two rules: a voyage that can be sailed is never refused, and it never burns
// more than a valid old timetable. That timetable's fuel is the `limit` here.
import ./frontier { Way }
import ./pricing { PricedVoyage }
import ./search { Impossible, call_at, calls_soonest, cheapest_timetable, has_obstacle, sail }
import ./timetable { Passage, fuel_of, has_margins, is_unbeaten, is_valid, totals }
import ./voyage { Booking, Margin, Port, Window, any_time }

// `margins` has what she keeps in hand on each leg.
pub data Plan { margins: List<Margin>, passages: List<Passage> }

pub spec fn is_best(voyage: PricedVoyage, margins: [Margin], passages: [Passage]) -> Bool {
  is_valid(voyage, passages)
    and calls_soonest(voyage.legs, margins, passages)
    and is_unbeaten(voyage, margins, passages)
}

pub spec fn is_affordable(voyage: PricedVoyage, limit: Int?, passages: [Passage]) -> Bool {
  is_valid(voyage, passages) and if limit is some(most) { fuel_of(passages) <= most }
}

// The calendar, run backward. In it the latest time is the soonest, so the search can find it.
fn mirrored_time(time: Int) -> Int { any_time.opens + any_time.closes - time }

fn mirrored_window(window: Window) -> Window {
  Window { opens: mirrored_time(window.closes), closes: mirrored_time(window.opens) }
}

fn mirrored_port(to: Port) -> Port {
  Port {
    name: to.name,
    bookings: to.bookings.map(booking => Booking {
      arrival: mirrored_window(booking.departure),
      departure: mirrored_window(booking.arrival),
    }),
    arrival_tides: to.departure_tides.map(mirrored_window),
    departure_tides: to.arrival_tides.map(mirrored_window),
    min_stay: to.min_stay,
  }
}

// For each leg, a frontier of the ways to sail the legs after it with no margins. A way has the
// latest that she may leave this leg's port, mirrored, and the fuel that she then has to burn.
fn ways_onward(voyage: PricedVoyage) -> List<List<Way>> {
  var onward: List<List<Way>> = [[Way { time: any_time.opens, fuel: 0, previous: 0, pace: 0 }]]
  for at in reverse 1..voyage.legs.size {
    priced = voyage.legs[at]
    onward.push(sail(call_at(onward[onward.size - 1], mirrored_port(priced.leg.to), 0), priced))
  }

  onward.reverse()
  onward
}

fn can_finish(departure: Way, onward: [Way], limit: Int?) -> Bool {
  // Fuel falls along a frontier, so the last way that she's in time for is the cheapest.
  in_time = onward.partition_point(way => departure.time <= mirrored_time(way.time))
  rest = onward[..in_time].last() else return false
  if limit is some(most) { departure.fuel + rest.fuel <= most } else { true }
}

// Each leg in turn keeps its margin, if the voyage can then still be finished within the limit.
// Knowing the ways onward saves a whole search for each leg.
fn margins_to_keep(voyage: PricedVoyage, limit: Int?) -> List<Margin> {
  claim result.size == voyage.legs.size
  claim every at, margin in result { margin == voyage.legs[at].leg.margin or margin == 0 }

  onward = ways_onward(voyage)
  var kept = List<Margin>()
  var departures: List<Way> = [Way { time: voyage.departs, fuel: 0, previous: 0, pace: 0 }]
  for at, priced in voyage.legs {
    landfalls = sail(departures, priced)
    departures = call_at(landfalls, priced.leg.to, priced.leg.margin)
    if departures.any(way => can_finish(way, onward[at], limit)) {
      kept.push(priced.leg.margin)
    } else {
      kept.push(0)
      departures = call_at(landfalls, priced.leg.to, 0)
    }
  }

  kept
}

fn plan_within(voyage: PricedVoyage, limit: Int?, margins: [Margin]) -> Plan? {
  require margins.size == voyage.legs.size
  claim if result is some(found) {
    found.margins == margins
      and is_best(voyage, margins, found.passages)
      and is_affordable(voyage, limit, found.passages)
  }

  claim every rival: List<Passage> {
    if is_affordable(voyage, limit, rival) and has_margins(voyage, margins, rival) {
      result is not none
    }
  }

  passages = cheapest_timetable(voyage, margins) catch Impossible { .. } { return none }
  if limit is some(most) and totals(passages).fuel > most { return none }
  Plan { margins, passages }
}

pub fn plan_voyage(voyage: PricedVoyage, limit: Int?) -> Plan {
  claim if succeeds { is_best(voyage, result.margins, result.passages) }

  // No margin costs her the voyage, or takes her over a limit that she could have kept to.
  claim every rival: List<Passage> {
    if is_valid(voyage, rival) {
      succeeds
        and if is_affordable(voyage, limit, rival) { is_affordable(voyage, limit, result.passages) }
    }
  }

  // A leg keeps its whole margin or none of it, and none is given up if they can all be afforded.
  claim if succeeds {
    every at, margin in result.margins { margin == voyage.legs[at].leg.margin or margin == 0 }
  }

  claim every rival: List<Passage> {
    asked = voyage.legs.map(priced => priced.leg.margin)
    if is_affordable(voyage, limit, rival) and has_margins(voyage, asked, rival) {
      succeeds and result.margins == asked
    }
  }

  // With no margins, it's the cheapest of all.
  claim every rival: List<Passage> {
    if is_valid(voyage, rival) and voyage.legs.all(priced => priced.leg.margin == 0) {
      succeeds and fuel_of(result.passages) <= fuel_of(rival)
    }
  }

  claim if fails Impossible { leg, obstacle } {
    leg < voyage.legs.size and has_obstacle(voyage.legs[leg].leg.to, 0, obstacle)
  }

  wanted = voyage.legs.map(priced => priced.leg.margin)
  if wanted.any(margin => margin > 0) {
    if plan_within(voyage, limit, wanted) is some(plan) { return plan }
    if plan_within(voyage, limit, margins_to_keep(voyage, limit)) is some(plan) { return plan }
  }

  margins = List.filled(voyage.legs.size, Margin(0))
  Plan { margins, passages: cheapest_timetable(voyage, margins) }
}
