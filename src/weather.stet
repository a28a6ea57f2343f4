// Decides how much of each margin she keeps, and plans the voyage with them.
//
// A margin gives way to two rules: a voyage that can be sailed is never refused, and it never burns
// more than a valid old timetable. That timetable's fuel is the `limit` here.
import ./berth { Berth, can_be_away }
import ./frontier { Way, covers, is_in_order }
import ./onward { WayOnward, are_ways_onward, is_sound_step_back, onward_covers_rival, ways_onward }
import ./pricing { PricedLeg, PricedVoyage }
import ./refusal { Impossible, find_obstacle, has_obstacle }
import ./search { DeadEnd, call_at, calls_soonest, cheapest_timetable, sail }
import ./search { are_complete, are_sound, cheapest_along, frontier_covers_rival }
import ./search { has_every_landfall, sail_and_call_are_complete }
import ./timetable { Passage, fuel_of, has_margins, is_unbeaten, is_valid, totals }
import ./timetable { has_margin, has_more }
import ./voyage { Margin, Port }

part proofs/weather

// `margins` has what she keeps in hand on each leg.
pub data Plan { margins: List<Margin>, passages: List<Passage> }

pub spec fn is_best(voyage: PricedVoyage, margins: [Margin], passages: [Passage]) -> Bool {
  is_valid(voyage, passages)
    and calls_soonest(voyage.legs, margins, passages)
    and is_unbeaten(voyage, margins, passages)
}

spec fn fits(limit: Int?, fuel: Int) -> Bool {
  if limit is some(most) { fuel <= most }
}

pub spec fn is_affordable(voyage: PricedVoyage, limit: Int?, passages: [Passage]) -> Bool {
  is_valid(voyage, passages) and fits(limit, fuel_of(passages))
}

// No affordable timetable has `margin` on leg `at`, with the `earlier` margins on the legs before
// it and the `later` ones on the rest.
spec fn is_too_much(
  voyage: PricedVoyage,
  limit: Int?,
  earlier: [Margin],
  later: [Margin],
  at: Int,
  margin: Int,
) -> Bool {
  0 <= at < voyage.legs.size and earlier.size == voyage.legs.size and every rival: List<Passage> {
    if is_affordable(voyage, limit, rival)
        and has_margins(voyage, later, rival)
        and (every done in 0..at {
          has_margin(voyage.legs[done].leg.to, earlier[done], rival[done])
        }) {
      not has_margin(voyage.legs[at].leg.to, margin, rival[at])
    }
  }
}

fn is_over(limit: Int?, fuel: Int) -> Bool { limit is some(most) and fuel > most }

// The most that she can have in hand at a port, and still finish the voyage within the limit.
fn most_in_hand(landfalls: [Way], to: Port, exits: [WayOnward], limit: Int?) -> Int {
  proved require is_in_order(landfalls)
  claim result >= 0 and every margin: Margin {
    if margin > 0 {
      (margin <= result) == can_go_on(landfalls, to, margin, exits, limit)
    }
  }

  port_berth = Berth(to)
  var most = 0
  for exit in exits {
    // Fuel falls along a frontier, so the landfalls that burn too much come first.
    spare = limit.map(fuel => fuel - exit.fuel)
    too_fast = landfalls.partition_point(way => is_over(spare, way.fuel))
    soonest = landfalls.get(too_fast) else continue
    due = port_berth.deadline(exit.latest) else continue
    if soonest.time <= due.planned { most = max(most, due.delayed - soonest.time) }
  }

  most
}

type Share = all_or_none | any_part

// Each leg keeps what it had, and the next amount that it could be given is too much.
spec fn is_raised(
  voyage: PricedVoyage,
  limit: Int?,
  had: [Margin],
  kept: [Margin],
  share: Share,
  count: Int,
) -> Bool {
  had.size == voyage.legs.size
    and kept.size == had.size
    and count <= kept.size
    and every at in 0..count {
      wanted = voyage.legs[at].leg.margin
      had[at] <= kept[at] <= wanted
        and if kept[at] < wanted {
          match share {
            :all_or_none =>
              kept[at] == had[at] and is_too_much(voyage, limit, kept, had, at, wanted)
            :any_part => is_too_much(voyage, limit, kept, had, at, kept[at] + 1)
          }
        }
    }
}

// Each leg in turn gets as much more of its margin as it can, without taking any from the others.
// Knowing the ways onward saves a whole search for each leg.
fn raise_margins(voyage: PricedVoyage, limit: Int?, plan: Plan, share: Share) -> Plan {
  proved require is_affordable(voyage, limit, plan.passages)
  proved require has_margins(voyage, plan.margins, plan.passages)
  proved require every at, margin in plan.margins { margin <= voyage.legs[at].leg.margin }
  claim is_best(voyage, result.margins, result.passages)
  claim is_affordable(voyage, limit, result.passages)
  claim is_raised(voyage, limit, plan.margins, result.margins, share, voyage.legs.size)

  onward = ways_onward(voyage, plan.margins)
  var margins = copy plan.margins
  var frontiers: List<List<Way>> = [[Way { time: voyage.departs, fuel: 0, previous: 0, pace: 0 }]]
  proof onward_covers_rival(voyage, plan.margins, onward, plan.passages, 0)
  for at, priced in voyage.legs {
    invariant are_complete(voyage, margins, frontiers) and is_in_order(frontiers[at])
    invariant every later in at..margins.size { margins[later] == plan.margins[later] }

    // She can always finish with the margins that she had, so `most` is never less than this leg's.
    invariant meet(frontiers[at], onward[at], limit)

    landfalls = sail(frontiers[at], priced)
    proof goes_on(frontiers[at], landfalls, onward[at], priced, margins[at], onward[at + 1], limit)
    wanted = priced.leg.margin
    most = Margin(min(wanted, most_in_hand(landfalls, priced.leg.to, onward[at + 1], limit)))
    if most == wanted or share is :any_part { margins[at] = most }
    prove can_go_on(landfalls, priced.leg.to, margins[at], onward[at + 1], limit)
    proof misses_no_rival(voyage, limit, margins, plan.margins, frontiers, landfalls, onward, at)
    departures = call_at(landfalls, priced.leg.to, margins[at])
    proof sail_and_call_are_complete(frontiers[at], priced, margins[at], landfalls, departures)
    prove meet(departures, onward[at + 1], limit)
    frontiers.push(departures)
  }

  Plan { passages: cheapest_along(voyage, margins, frontiers), margins }
}

fn plan_within(voyage: PricedVoyage, limit: Int?, margins: [Margin]) -> Plan? {
  require margins.size == voyage.legs.size
  claim if result is some(found) {
    found.margins == margins
      and is_best(voyage, margins, found.passages)
      and is_affordable(voyage, limit, found.passages)
  }

  claim every rival: List<Passage> {
    if is_affordable(voyage, limit, rival) and has_margins(voyage, margins, rival) {
      result is not none
    }
  }

  passages = cheapest_timetable(voyage, margins) catch DeadEnd { .. } { return none }
  if is_over(limit, totals(passages).fuel) { return none }
  Plan { margins, passages }
}

pub fn plan_voyage(voyage: PricedVoyage, limit: Int?) -> Plan {
  claim if succeeds { is_best(voyage, result.margins, result.passages) }

  // No margin costs her the voyage, or takes her over a limit that she could have kept to.
  claim every rival: List<Passage> {
    if is_valid(voyage, rival) {
      succeeds
        and if is_affordable(voyage, limit, rival) { is_affordable(voyage, limit, result.passages) }
    }
  }

  // No leg keeps more than it asked for, and no margin is cut if they can all be afforded.
  claim if succeeds {
    every at, margin in result.margins { margin <= voyage.legs[at].leg.margin }
  }

  claim every rival: List<Passage> {
    asked = voyage.legs.map(priced => priced.leg.margin)
    if is_affordable(voyage, limit, rival) and has_margins(voyage, asked, rival) {
      succeeds and result.margins == asked
    }
  }

  // The whole margins are chosen first, in order, and then the others keep the most that they can.
  claim if succeeds and is_affordable(voyage, limit, result.passages) {
    count = voyage.legs.size
    any whole: List<Margin> {
      is_raised(voyage, limit, List.filled(count, Margin(0)), whole, :all_or_none, count)
        and is_raised(voyage, limit, whole, result.margins, :any_part, count)
    }
  }

  // So no margin is cut further than it has to be.
  claim every rival: List<Passage> {
    if succeeds and is_affordable(voyage, limit, rival) {
      not has_more(voyage, result.margins, rival)
    }
  }

  // With no margins, it's the cheapest of all.
  claim every rival: List<Passage> {
    if is_valid(voyage, rival) and voyage.legs.all(priced => priced.leg.margin == 0) {
      succeeds and fuel_of(result.passages) <= fuel_of(rival)
    }
  }

  claim if fails Impossible { leg, obstacle } {
    leg < voyage.legs.size and has_obstacle(voyage.legs[leg].leg.to, obstacle)
  }

  wanted = voyage.legs.map(priced => priced.leg.margin)
  wants_any = wanted.any(margin => margin > 0)
  if wants_any and plan_within(voyage, limit, wanted) is some(plan) { return plan }

  margins = List.filled(voyage.legs.size, Margin(0))
  passages = cheapest_timetable(voyage, margins) catch DeadEnd { leg, landfall } {
    fail Impossible { leg, obstacle: find_obstacle(voyage.legs[leg].leg.to, landfall) }
  }

  bare = Plan { margins, passages }
  if not wants_any or is_over(limit, totals(bare.passages).fuel) { return bare }

  with_whole = raise_margins(voyage, limit, bare, :all_or_none)
  plan = raise_margins(voyage, limit, with_whole, :any_part)
  prove every rival: List<Passage> {
    if has_margins(voyage, plan.margins, rival) { has_margins(voyage, with_whole.margins, rival) }
  }

  plan
}
