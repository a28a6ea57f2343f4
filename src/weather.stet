// Decides how much of each margin she keeps, and plans the voyage with them.
//
// A margin gives way to two rules: a voyage that can be sailed is never refused, and it never burns
// more than a valid old timetable. That timetable's fuel is the `limit` here.
import ./berth { Berth, can_be_away }
import ./frontier { Way, is_in_order }
import ./onward { WayOnward, are_ways_onward, is_sound_step_back, onward_covers_rival, ways_onward }
import ./pricing { PricedVoyage }
import ./refusal { Impossible, find_obstacle, has_obstacle }
import ./search { DeadEnd, Search, calls_soonest, cheapest_timetable }
import ./search { has_every_landfall, landfalls_cover_rival }
import ./timetable { Passage, fuel_of, has_margins, is_unbeaten, is_valid, totals }
import ./timetable { has_margin, has_more }
import ./voyage { Leg, Margin, Port }

part proofs/weather

// `margins` has what she keeps in hand on each leg.
pub data Plan { margins: List<Margin>, passages: List<Passage> }

pub spec fn is_best(voyage: PricedVoyage, margins: [Margin], passages: [Passage]) -> Bool {
  is_valid(voyage, passages)
    and calls_soonest(voyage.legs, margins, passages)
    and is_unbeaten(voyage, margins, passages)
}

spec fn fits(limit: Int?, fuel: Int) -> Bool {
  if limit is some(most) { fuel <= most }
}

pub spec fn is_affordable(voyage: PricedVoyage, limit: Int?, passages: [Passage]) -> Bool {
  is_valid(voyage, passages) and fits(limit, fuel_of(passages))
}

// No affordable timetable has `margin` on leg `at`, with the `earlier` margins on the legs before
// it and the `later` ones on the rest.
spec fn is_too_much(
  voyage: PricedVoyage,
  limit: Int?,
  earlier: [Margin],
  later: [Margin],
  at: Int,
  margin: Int,
) -> Bool {
  0 <= at < voyage.legs.size and at <= earlier.size and every rival: List<Passage> {
    if is_affordable(voyage, limit, rival)
        and has_margins(voyage, later, rival)
        and (every done in 0..at {
          has_margin(voyage.legs[done].leg.to, earlier[done], rival[done])
        }) {
      not has_margin(voyage.legs[at].leg.to, margin, rival[at])
    }
  }
}

fn is_over(limit: Int?, fuel: Int) -> Bool { limit is some(most) and fuel > most }

// The most that she can have in hand at a port, and still finish the voyage within the limit.
fn most_in_hand(landfalls: [Way], to: Port, exits: [WayOnward], limit: Int?) -> Int {
  proved require is_in_order(landfalls)
  claim result >= 0 and every margin: Margin {
    if margin > 0 {
      (margin <= result) == can_finish_from_sea(landfalls, to, margin, exits, limit)
    }
  }

  port_berth = Berth(to)
  var most = 0
  for exit in exits {
    // Fuel falls along a frontier, so the landfalls that burn too much come first.
    spare = limit.map(fuel => fuel - exit.fuel)
    too_fast = landfalls.partition_point(way => is_over(spare, way.fuel))
    soonest = landfalls.get(too_fast) else continue
    due = port_berth.deadline(exit.latest) else continue
    if soonest.time <= due.planned { most = max(most, due.delayed - soonest.time) }
  }

  most
}

// The whole margins are handed out first, and then what's left of the others.
type Share = all_or_none | any_part

// What she's to keep on a leg that `had` some margin already. She can always finish with that, so
// she never keeps less.
fn margin_to_keep(
  landfalls: [Way],
  leg: Leg,
  exits: [WayOnward],
  limit: Int?,
  had: Margin,
  share: Share,
) -> Margin {
  proved require is_in_order(landfalls)

  most = most_in_hand(landfalls, leg.to, exits, limit)
  if most >= leg.margin { return leg.margin }
  match share {
    :all_or_none => had
    :any_part => Margin(most)
  }
}

// Each leg keeps what it had, and the next amount that it could be given is too much.
spec fn is_raised(
  voyage: PricedVoyage,
  limit: Int?,
  had: [Margin],
  kept: [Margin],
  share: Share,
  count: Int,
) -> Bool {
  had.size == voyage.legs.size and count <= kept.size <= had.size and every at in 0..count {
    wanted = voyage.legs[at].leg.margin
    had[at] <= kept[at] <= wanted
      and if kept[at] < wanted {
        match share {
          :all_or_none => kept[at] == had[at] and is_too_much(voyage, limit, kept, had, at, wanted)
          :any_part => is_too_much(voyage, limit, kept, had, at, kept[at] + 1)
        }
      }
  }
}

// Each leg in turn gets as much more of its margin as it can, without taking any from the others.
// Knowing the ways onward saves a whole search for each leg.
fn raise_margins(voyage: PricedVoyage, limit: Int?, plan: Plan, share: Share) -> Plan {
  proved require is_affordable(voyage, limit, plan.passages)
  proved require has_margins(voyage, plan.margins, plan.passages)
  proved require every at, margin in plan.margins { margin <= voyage.legs[at].leg.margin }
  claim is_best(voyage, result.margins, result.passages)
  claim is_affordable(voyage, limit, result.passages)
  claim is_raised(voyage, limit, plan.margins, result.margins, share, voyage.legs.size)

  onward = ways_onward(voyage, plan.margins)
  var search = Search(voyage)
  proof onward_covers_rival(voyage, plan.margins, onward, plan.passages, 0)
  for at, priced in voyage.legs {
    invariant search.voyage == voyage and search.margins.size == at
    invariant is_raised(voyage, limit, plan.margins, search.margins, share, at)
    invariant can_finish_from_port(search.departures(), onward[at], limit)

    proof next_margin_is_exact(search, limit, plan.margins, onward)
    had = plan.margins[at]
    search.advance(margin_to_keep(search.landfalls, priced.leg, onward[at + 1], limit, had, share))
  }

  Plan { margins: search.margins, passages: search.cheapest() }
}

fn plan_within(voyage: PricedVoyage, limit: Int?, margins: [Margin]) -> Plan? {
  require margins.size == voyage.legs.size
  claim if result is some(found) {
    found.margins == margins
      and is_best(voyage, margins, found.passages)
      and is_affordable(voyage, limit, found.passages)
  }

  claim every rival: List<Passage> {
    if is_affordable(voyage, limit, rival) and has_margins(voyage, margins, rival) {
      result is not none
    }
  }

  passages = cheapest_timetable(voyage, margins) catch DeadEnd { .. } { return none }
  if is_over(limit, totals(passages).fuel) { return none }
  Plan { margins, passages }
}

pub fn plan_voyage(voyage: PricedVoyage, limit: Int?) -> Plan {
  claim if succeeds { is_best(voyage, result.margins, result.passages) }

  // No margin costs her the voyage, or takes her over a limit that she could have kept to.
  claim every rival: List<Passage> {
    if is_valid(voyage, rival) {
      succeeds
        and if is_affordable(voyage, limit, rival) { is_affordable(voyage, limit, result.passages) }
    }
  }

  // No leg keeps more than it asked for, and no margin is cut if they can all be afforded.
  claim if succeeds {
    every at, margin in result.margins { margin <= voyage.legs[at].leg.margin }
  }

  claim every rival: List<Passage> {
    asked = voyage.legs.map(priced => priced.leg.margin)
    if is_affordable(voyage, limit, rival) and has_margins(voyage, asked, rival) {
      succeeds and result.margins == asked
    }
  }

  // The whole margins are chosen first, in order, and then the others keep the most that they can.
  claim if succeeds and is_affordable(voyage, limit, result.passages) {
    count = voyage.legs.size
    any whole: List<Margin> {
      is_raised(voyage, limit, List.filled(count, Margin(0)), whole, :all_or_none, count)
        and is_raised(voyage, limit, whole, result.margins, :any_part, count)
    }
  }

  // So no margin is cut further than it has to be.
  claim every rival: List<Passage> {
    if succeeds and is_affordable(voyage, limit, rival) {
      not has_more(voyage, result.margins, rival)
    }
  }

  // With no margins, it's the cheapest of all.
  claim every rival: List<Passage> {
    if is_valid(voyage, rival) and voyage.legs.all(priced => priced.leg.margin == 0) {
      succeeds and fuel_of(result.passages) <= fuel_of(rival)
    }
  }

  claim if fails Impossible { leg, obstacle } {
    leg < voyage.legs.size and has_obstacle(voyage.legs[leg].leg.to, obstacle)
  }

  wanted = voyage.legs.map(priced => priced.leg.margin)
  wants_any = wanted.any(margin => margin > 0)
  if wants_any and plan_within(voyage, limit, wanted) is some(plan) { return plan }

  margins = List.filled(voyage.legs.size, Margin(0))
  passages = cheapest_timetable(voyage, margins) catch DeadEnd { leg, landfall } {
    fail Impossible { leg, obstacle: find_obstacle(voyage.legs[leg].leg.to, landfall) }
  }

  bare = Plan { margins, passages }
  if not wants_any or is_over(limit, totals(bare.passages).fuel) { return bare }

  with_whole = raise_margins(voyage, limit, bare, :all_or_none)
  plan = raise_margins(voyage, limit, with_whole, :any_part)
  prove every rival: List<Passage> {
    if has_margins(voyage, plan.margins, rival) { has_margins(voyage, with_whole.margins, rival) }
  }

  plan
}
