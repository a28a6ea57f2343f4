// Decides which of the margins that were asked for she keeps, and plans the voyage with them.
//
// A margin gives way to two rules: a voyage that can be sailed is never refused, and it never burns
// more than a valid old timetable. That timetable's fuel is the `limit` here.
import ./pricing { PricedVoyage }
import ./search { Impossible, calls_soonest, cheapest_timetable, has_obstacle }
import ./timetable { Passage, fuel_of, has_margins, is_unbeaten, is_valid, totals }
import ./voyage { Margin }

// `margins` has what she keeps in hand on each leg.
pub data Plan { margins: List<Margin>, passages: List<Passage> }

pub spec fn is_best(voyage: PricedVoyage, margins: [Margin], passages: [Passage]) -> Bool {
  is_valid(voyage, passages)
    and calls_soonest(voyage.legs, margins, passages)
    and is_unbeaten(voyage, margins, passages)
}

pub spec fn is_affordable(voyage: PricedVoyage, limit: Int?, passages: [Passage]) -> Bool {
  is_valid(voyage, passages) and if limit is some(most) { fuel_of(passages) <= most }
}

fn plan_within(voyage: PricedVoyage, limit: Int?, margins: [Margin]) -> Plan? {
  require margins.size == voyage.legs.size
  claim if result is some(found) {
    found.margins == margins
      and is_best(voyage, margins, found.passages)
      and is_affordable(voyage, limit, found.passages)
  }

  claim every rival: List<Passage> {
    if is_affordable(voyage, limit, rival) and has_margins(voyage, margins, rival) {
      result is not none
    }
  }

  passages = cheapest_timetable(voyage, margins) catch Impossible { .. } { return none }
  if limit is some(most) and totals(passages).fuel > most { return none }
  Plan { margins, passages }
}

pub fn plan_voyage(voyage: PricedVoyage, limit: Int?) -> Plan {
  claim if succeeds { is_best(voyage, result.margins, result.passages) }

  // No margin costs her the voyage, or takes her over a limit that she could have kept to.
  claim every rival: List<Passage> {
    if is_valid(voyage, rival) {
      succeeds
        and if is_affordable(voyage, limit, rival) { is_affordable(voyage, limit, result.passages) }
    }
  }

  claim if fails Impossible { leg, obstacle } {
    leg < voyage.legs.size and has_obstacle(voyage.legs[leg].leg.to, 0, obstacle)
  }

  wanted = voyage.legs.map(priced => priced.leg.margin)
  if wanted.any(margin => margin > 0) {
    if plan_within(voyage, limit, wanted) is some(plan) { return plan }
  }

  margins = List.filled(voyage.legs.size, Margin(0))
  Plan { margins, passages: cheapest_timetable(voyage, margins) }
}
