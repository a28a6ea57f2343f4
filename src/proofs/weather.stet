// Why the ways to a port and the ways onward from it tell exactly what she can have in hand there.
part of weather

// One of the departures is in time for a way onward, and the two together are within the limit.
spec fn meet(departures: [Way], onward: [WayOnward], limit: Int?) -> Bool {
  any departure in departures {
    any way in onward {
      departure.time <= way.latest and fits(limit, departure.fuel + way.fuel)
    }
  }
}

spec fn can_reach(landfalls: [Way], to: Port, margin: Int, exit: WayOnward, limit: Int?) -> Bool {
  any landfall in landfalls {
    can_be_away(to, landfall.time, margin, exit.latest) and fits(limit, landfall.fuel + exit.fuel)
  }
}

spec fn can_go_on(
  landfalls: [Way],
  to: Port,
  margin: Int,
  exits: [WayOnward],
  limit: Int?,
) -> Bool {
  any exit in exits { can_reach(landfalls, to, margin, exit, limit) }
}

// If she can finish from the start of a leg, she can from its landfall.
proof fn goes_on(
  departures: [Way],
  landfalls: [Way],
  ways: [WayOnward],
  priced: PricedLeg,
  margin: Int,
  exits: [WayOnward],
  limit: Int?,
) {
  require meet(departures, ways, limit), is_sound_step_back(ways, priced, margin, exits)
  require has_every_landfall(departures, priced, landfalls)
  claim can_go_on(landfalls, priced.leg.to, margin, exits, limit)
}

// A margin that none of the landfalls can go on with is one that no timetable has.
proof fn misses_no_rival(
  voyage: PricedVoyage,
  limit: Int?,
  earlier: [Margin],
  later: [Margin],
  frontiers: [List<Way>],
  landfalls: [Way],
  onward: [List<WayOnward>],
  at: Int,
) {
  require are_complete(voyage, earlier, frontiers), are_ways_onward(voyage, later, onward, 0)
  require frontiers.size == at + 1, at < voyage.legs.size
  require has_every_landfall(frontiers[at], voyage.legs[at], landfalls)
  claim every margin: Margin {
    can_go_on(landfalls, voyage.legs[at].leg.to, margin, onward[at + 1], limit)
      or is_too_much(voyage, limit, earlier, later, at, margin)
  }

  to = voyage.legs[at].leg.to
  prove every rival: List<Passage> {
    if is_affordable(voyage, limit, rival)
        and has_margins(voyage, later, rival)
        and (every done in 0..at {
          has_margin(voyage.legs[done].leg.to, earlier[done], rival[done])
        }) {
      every margin: Margin {
        if has_margin(to, margin, rival[at]) {
          can_go_on(landfalls, to, margin, onward[at + 1], limit)
        }
      }
    }
  } by {
    frontier_covers_rival(voyage, earlier, frontiers, rival, at)
    onward_covers_rival(voyage, later, onward, rival, at + 1)
    prove covers(landfalls, rival[at].departs + rival[at].pace.minutes, fuel_of(rival[..at + 1]))
  }
}
