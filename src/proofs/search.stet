// Why the search is right. Its frontiers are *sound*, since each way in them can be sailed, which
// makes the answer valid. They're *complete*, since no better way is left out, which makes it the
// cheapest. A *rival* is any other timetable.
part of search

// The way's positions are in range, and its fuel is the earlier way's plus this leg's.
spec fn follows(departures: [Way], priced: PricedLeg, way: Way) -> Bool {
  way.previous < departures.size
    and way.pace < priced.paces.size
    and way.fuel == departures[way.previous].fuel + priced.paces[way.pace].fuel
}

spec fn is_landfall(departures: [Way], priced: PricedLeg, way: Way) -> Bool {
  follows(departures, priced, way)
    and way.time == departures[way.previous].time + priced.paces[way.pace].minutes
}

// A ship that's off the port by `landfall` can leave it at `leaves`, and no sooner.
spec fn is_soonest_exit(to: Port, landfall: Int, margin: Int, leaves: Int) -> Bool {
  any arrives: Int { is_soonest_call(to, landfall, margin, arrives, leaves) }
}

spec fn is_departure(departures: [Way], priced: PricedLeg, margin: Int, way: Way) -> Bool {
  follows(departures, priced, way)
    and is_soonest_exit(
      priced.leg.to,
      departures[way.previous].time + priced.paces[way.pace].minutes,
      margin,
      way.time,
    )
}

// The frontiers start with the voyage, and each way in one can be sailed from the one before.
spec fn are_sound(voyage: PricedVoyage, margins: [Margin], frontiers: [List<Way>]) -> Bool {
  margins.size <= voyage.legs.size
    and frontiers.size == margins.size + 1
    and (every way in frontiers[0] { way.time == voyage.departs and way.fuel == 0 })
    and every at in 0..margins.size {
      every way in frontiers[at + 1] {
        is_departure(frontiers[at], voyage.legs[at], margins[at], way)
      }
    }
}

pub spec fn has_every_landfall(departures: [Way], priced: PricedLeg, landfalls: [Way]) -> Bool {
  every way in departures {
    every pace in priced.paces {
      covers(landfalls, way.time + pace.minutes, way.fuel + pace.fuel)
    }
  }
}

spec fn are_landfalls(departures: [Way], priced: PricedLeg, landfalls: [Way]) -> Bool {
  has_every_landfall(departures, priced, landfalls)
    and every way in landfalls { is_landfall(departures, priced, way) }
}

pub spec fn has_every_call(landfalls: [Way], to: Port, margin: Int, next: [Way]) -> Bool {
  every landfall in landfalls {
    every call: Call {
      if can_call(to, landfall.time, margin, call.arrives, call.leaves) {
        covers(next, call.leaves, landfall.fuel)
      }
    }
  }
}

// Whatever passage follows one of the departures, some way in `next` does at least as well.
spec fn is_complete_step(departures: [Way], priced: PricedLeg, margin: Int, next: [Way]) -> Bool {
  every way in departures {
    every passage: Passage {
      if way.time <= passage.departs
          and keeps_rules(priced, passage)
          and has_margin(priced.leg.to, margin, passage) {
        covers(next, passage.leaves, way.fuel + passage.pace.fuel)
      }
    }
  }
}

// The frontiers start with the voyage, and none leaves out a way that's worth keeping.
spec fn are_complete(voyage: PricedVoyage, margins: [Margin], frontiers: [List<Way>]) -> Bool {
  margins.size <= voyage.legs.size
    and frontiers.size == margins.size + 1
    and covers(frontiers[0], voyage.departs, 0)
    and every at in 0..margins.size {
      is_complete_step(frontiers[at], voyage.legs[at], margins[at], frontiers[at + 1])
    }
}

proof fn sail_and_call_are_complete(
  departures: [Way],
  priced: PricedLeg,
  margin: Int,
  landfalls: [Way],
  next: [Way],
) {
  require has_every_landfall(departures, priced, landfalls)
  require has_every_call(landfalls, priced.leg.to, margin, next)
  claim is_complete_step(departures, priced, margin, next)
}

// At each port, the frontier does at least as well as any valid timetable with the margins has so
// far.
proof fn frontier_covers_rival(
  voyage: PricedVoyage,
  margins: [Margin],
  frontiers: [List<Way>],
  rival: [Passage],
  at: Int,
) {
  require are_complete(voyage, margins, frontiers), 0 <= at < frontiers.size
  require is_valid(voyage, rival)
  require every done in 0..at {
    has_margin(voyage.legs[done].leg.to, margins[done], rival[done])
  }

  claim covers(
    frontiers[at],
    if at == 0 { voyage.departs } else { rival[at - 1].leaves },
    fuel_of(rival[..at]),
  )

  if at > 0 {
    frontier_covers_rival(voyage, margins, frontiers, rival, at - 1)
  }
}

// So do the landfalls, off the next port.
pub proof fn landfalls_cover_rival(search: Search, rival: [Passage]) {
  require search.margins.size < search.voyage.legs.size, is_valid(search.voyage, rival)
  require every done, margin in search.margins {
    has_margin(search.voyage.legs[done].leg.to, margin, rival[done])
  }

  claim covers(
    search.landfalls,
    rival[search.margins.size].departs + rival[search.margins.size].pace.minutes,
    fuel_of(rival[..search.margins.size + 1]),
  )

  frontier_covers_rival(search.voyage, search.margins, search.frontiers, rival, search.margins.size)
}

proof fn dead_end_stops_every_rival(search: Search, margins: [Margin]) {
  require search.departures().is_empty()
  require search.margins.size <= margins.size, search.margins == margins[..search.margins.size]
  claim every rival: List<Passage> {
    not (is_valid(search.voyage, rival) and has_margins(search.voyage, margins, rival))
  } by {
    if is_valid(search.voyage, rival) and has_margins(search.voyage, margins, rival) {
      frontier_covers_rival(
        search.voyage, search.margins, search.frontiers, rival, search.margins.size,
      )
    }
  }
}
