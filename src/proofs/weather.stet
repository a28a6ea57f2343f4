// Why the ways to a port and the ways onward from it tell exactly what she can have in hand there.
part of weather

// Each of the ways can sail the leg with the margin, and be in time for one of the exits.
spec fn lead_on(ways: [Way], priced: PricedLeg, margin: Int, exits: [Way]) -> Bool {
  every way in ways {
    any pace in priced.paces {
      any exit in exits {
        way.fuel == exit.fuel + pace.fuel
          and can_be_away(priced.leg.to, pace.minutes - way.time, margin, -exit.time)
      }
    }
  }
}

// Whatever passage is in time for one of the exits, some way does at least as well.
spec fn miss_no_way(ways: [Way], priced: PricedLeg, margin: Int, exits: [Way]) -> Bool {
  every exit in exits {
    every passage: Passage {
      if keeps_rules(priced, passage)
          and has_margin(priced.leg.to, margin, passage)
          and passage.leaves <= -exit.time {
        covers(ways, -passage.departs, exit.fuel + passage.pace.fuel)
      }
    }
  }
}

spec fn are_onward_from(
  voyage: PricedVoyage,
  margins: [Margin],
  onward: [List<Way>],
  first: Int,
) -> Bool {
  count = voyage.legs.size
  margins.size == count
    and onward.size == count + 1
    and first >= 0
    and (every way in onward[count] { way.fuel == 0 })
    and covers(onward[count], -any_time.closes, 0)
    and every at in first..count {
      lead_on(onward[at], voyage.legs[at], margins[at], onward[at + 1])
        and miss_no_way(onward[at], voyage.legs[at], margins[at], onward[at + 1])
    }
}

// One of the departures is in time for a way onward, and the two together are within the limit.
spec fn meet(departures: [Way], onward: [Way], limit: Int?) -> Bool {
  any departure in departures {
    any way in onward {
      departure.time <= -way.time and fits(limit, departure.fuel + way.fuel)
    }
  }
}

spec fn can_reach(landfalls: [Way], to: Port, margin: Int, exit: Way, limit: Int?) -> Bool {
  any landfall in landfalls {
    can_be_away(to, landfall.time, margin, -exit.time) and fits(limit, landfall.fuel + exit.fuel)
  }
}

spec fn can_go_on(landfalls: [Way], to: Port, margin: Int, exits: [Way], limit: Int?) -> Bool {
  any exit in exits { can_reach(landfalls, to, margin, exit, limit) }
}

// If she can finish from the start of a leg, she can from its landfall.
proof fn goes_on(
  departures: [Way],
  landfalls: [Way],
  ways: [Way],
  priced: PricedLeg,
  margin: Int,
  exits: [Way],
  limit: Int?,
) {
  require meet(departures, ways, limit), lead_on(ways, priced, margin, exits)
  require has_every_landfall(departures, priced, landfalls)
  claim can_go_on(landfalls, priced.leg.to, margin, exits, limit)
}

// From each port on, the ways onward do at least as well as any valid timetable with the margins.
proof fn keeps_ahead(
  voyage: PricedVoyage,
  margins: [Margin],
  onward: [List<Way>],
  rival: [Passage],
  at: Int,
) {
  require are_onward_from(voyage, margins, onward, 0), 0 <= at < onward.size
  require is_valid(voyage, rival), has_margins(voyage, margins, rival)
  claim covers(
    onward[at],
    -(if at == 0 { Int(voyage.departs) } else { rival[at - 1].leaves }),
    fuel_of(rival) - fuel_of(rival[..at]),
  )
  decreases rival.size - at

  if at < rival.size { keeps_ahead(voyage, margins, onward, rival, at + 1) }
}

// A margin that none of the landfalls can go on with is one that no timetable has.
proof fn misses_no_rival(
  voyage: PricedVoyage,
  limit: Int?,
  earlier: [Margin],
  later: [Margin],
  frontiers: [List<Way>],
  landfalls: [Way],
  onward: [List<Way>],
  at: Int,
) {
  require are_complete(voyage, earlier, frontiers), are_onward_from(voyage, later, onward, 0)
  require frontiers.size == at + 1, at < voyage.legs.size
  require has_every_landfall(frontiers[at], voyage.legs[at], landfalls)
  claim every margin: Margin {
    can_go_on(landfalls, voyage.legs[at].leg.to, margin, onward[at + 1], limit)
      or is_too_much(voyage, limit, earlier, later, at, margin)
  }

  to = voyage.legs[at].leg.to
  prove every rival: List<Passage> {
    if is_affordable(voyage, limit, rival)
        and has_margins(voyage, later, rival)
        and (every done in 0..at {
          has_margin(voyage.legs[done].leg.to, earlier[done], rival[done])
        }) {
      every margin: Margin {
        if has_margin(to, margin, rival[at]) {
          can_go_on(landfalls, to, margin, onward[at + 1], limit)
        }
      }
    }
  } by {
    frontier_covers_rival(voyage, earlier, frontiers, rival, at)
    keeps_ahead(voyage, later, onward, rival, at + 1)
    prove covers(landfalls, rival[at].departs + rival[at].pace.minutes, fuel_of(rival[..at + 1]))
  }
}
