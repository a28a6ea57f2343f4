// Decides which of the margins that were asked for she keeps, and plans the voyage with them.
//
// A margin gives way to two rules: a voyage that can be sailed is never refused, and it never burns
// more than a valid old timetable. That timetable's fuel is the `limit` here.
import ./berth { Berth }
import ./frontier { Way }
import ./pricing { PricedVoyage }
import ./search { Impossible, call_at, calls_soonest, cheapest_timetable, has_obstacle, sail }
import ./search { cheapest_along }
import ./timetable { Passage, fuel_of, has_margins, is_unbeaten, is_valid, totals }
import ./voyage { Margin, Port, any_time }

// `margins` has what she keeps in hand on each leg.
pub data Plan { margins: List<Margin>, passages: List<Passage> }

pub spec fn is_best(voyage: PricedVoyage, margins: [Margin], passages: [Passage]) -> Bool {
  is_valid(voyage, passages)
    and calls_soonest(voyage.legs, margins, passages)
    and is_unbeaten(voyage, margins, passages)
}

pub spec fn is_affordable(voyage: PricedVoyage, limit: Int?, passages: [Passage]) -> Bool {
  is_valid(voyage, passages) and if limit is some(most) { fuel_of(passages) <= most }
}

// A way onward has the latest time from which she can finish the voyage, and the fuel that she then
// has to burn. The time is negated, so that lower is better, as in any frontier.
//
// Given the ways onward from leaving a port, these are the ways onward from being off it.
fn ways_in(exits: [Way], to: Port, margin: Margin) -> List<Way> {
  port_berth = Berth(to)
  var ways = List<Way>()
  for exit in exits {
    due = port_berth.deadline(-exit.time) else continue
    frontier.add(edit ways, Way { ..exit, time: -min(due.planned, due.delayed - margin) })
  }

  ways
}

// The ways onward with these margins, from the start of each leg and from the end of the voyage.
fn ways_onward(voyage: PricedVoyage, margins: [Margin]) -> List<List<Way>> {
  var onward = List.filled(voyage.legs.size, List<Way>())
  onward.push([Way { time: -any_time.closes, fuel: 0, previous: 0, pace: 0 }])
  for at, priced in reverse voyage.legs {
    onward[at] = sail(ways_in(onward[at + 1], priced.leg.to, margins[at]), priced)
  }

  onward
}

fn is_over(limit: Int?, fuel: Int) -> Bool { limit is some(most) and fuel > most }

// The most that she can have in hand at a port, and still finish the voyage within the limit.
fn most_in_hand(landfalls: [Way], to: Port, exits: [Way], limit: Int?) -> Int {
  port_berth = Berth(to)
  var most = 0
  for exit in exits {
    // Fuel falls along a frontier, so the landfalls that burn too much come first.
    too_fast = landfalls.partition_point(way => is_over(limit, way.fuel + exit.fuel))
    soonest = landfalls.get(too_fast) else continue
    due = port_berth.deadline(-exit.time) else continue
    if soonest.time <= due.planned { most = max(most, due.delayed - soonest.time) }
  }

  most
}

type Share = all_or_none | any_part

// Each leg in turn gets as much more of its margin as it can, without taking any from the others.
// Knowing the ways onward saves a whole search for each leg.
fn raise_margins(voyage: PricedVoyage, limit: Int?, plan: Plan, share: Share) -> Plan {
  onward = ways_onward(voyage, plan.margins)
  var margins = copy plan.margins
  var frontiers: List<List<Way>> = [[Way { time: voyage.departs, fuel: 0, previous: 0, pace: 0 }]]
  for at, priced in voyage.legs {
    landfalls = sail(frontiers[at], priced)
    wanted = priced.leg.margin
    most = Margin(min(wanted, most_in_hand(landfalls, priced.leg.to, onward[at + 1], limit)))
    if most == wanted or share is :any_part { margins[at] = most }
    frontiers.push(call_at(landfalls, priced.leg.to, margins[at]))
  }

  Plan { passages: cheapest_along(voyage, margins, frontiers), margins }
}

fn plan_within(voyage: PricedVoyage, limit: Int?, margins: [Margin]) -> Plan? {
  require margins.size == voyage.legs.size
  claim if result is some(found) {
    found.margins == margins
      and is_best(voyage, margins, found.passages)
      and is_affordable(voyage, limit, found.passages)
  }

  claim every rival: List<Passage> {
    if is_affordable(voyage, limit, rival) and has_margins(voyage, margins, rival) {
      result is not none
    }
  }

  passages = cheapest_timetable(voyage, margins) catch Impossible { .. } { return none }
  if is_over(limit, totals(passages).fuel) { return none }
  Plan { margins, passages }
}

pub fn plan_voyage(voyage: PricedVoyage, limit: Int?) -> Plan {
  claim if succeeds { is_best(voyage, result.margins, result.passages) }

  // No margin costs her the voyage, or takes her over a limit that she could have kept to.
  claim every rival: List<Passage> {
    if is_valid(voyage, rival) {
      succeeds
        and if is_affordable(voyage, limit, rival) { is_affordable(voyage, limit, result.passages) }
    }
  }

  // No leg keeps more than it asked for, and no margin is cut if they can all be afforded.
  claim if succeeds {
    every at, margin in result.margins { margin <= voyage.legs[at].leg.margin }
  }

  claim every rival: List<Passage> {
    asked = voyage.legs.map(priced => priced.leg.margin)
    if is_affordable(voyage, limit, rival) and has_margins(voyage, asked, rival) {
      succeeds and result.margins == asked
    }
  }

  // With no margins, it's the cheapest of all.
  claim every rival: List<Passage> {
    if is_valid(voyage, rival) and voyage.legs.all(priced => priced.leg.margin == 0) {
      succeeds and fuel_of(result.passages) <= fuel_of(rival)
    }
  }

  claim if fails Impossible { leg, obstacle } {
    leg < voyage.legs.size and has_obstacle(voyage.legs[leg].leg.to, 0, obstacle)
  }

  wanted = voyage.legs.map(priced => priced.leg.margin)
  wants_any = wanted.any(margin => margin > 0)
  if wants_any and plan_within(voyage, limit, wanted) is some(plan) { return plan }

  margins = List.filled(voyage.legs.size, Margin(0))
  bare = Plan { margins, passages: cheapest_timetable(voyage, margins) }
  if not wants_any or is_over(limit, totals(bare.passages).fuel) { return bare }

  with_whole = raise_margins(voyage, limit, bare, :all_or_none)
  raise_margins(voyage, limit, with_whole, :any_part)
}
