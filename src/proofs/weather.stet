// Why the ways to a port and the ways onward from it tell exactly what she can have in hand there.
part of weather

// One of the departures is in time for a way onward, and the two together are within the limit.
spec fn can_finish_from_port(departures: [Way], starts: [WayOnward], limit: Int?) -> Bool {
  any departure in departures {
    any start in starts {
      departure.time <= start.latest and fits(limit, departure.fuel + start.fuel)
    }
  }
}

// The same, from one of the landfalls, after a call with this margin in hand.
spec fn can_finish_from_sea(
  landfalls: [Way],
  to: Port,
  margin: Int,
  exits: [WayOnward],
  limit: Int?,
) -> Bool {
  any exit in exits { can_reach_exit(landfalls, to, margin, exit, limit) }
}

spec fn can_reach_exit(
  landfalls: [Way],
  to: Port,
  margin: Int,
  exit: WayOnward,
  limit: Int?,
) -> Bool {
  any landfall in landfalls {
    can_be_away(to, landfall.time, margin, exit.latest) and fits(limit, landfall.fuel + exit.fuel)
  }
}

// At the next port she can still finish with the margin that she had. Any margin that she can't
// finish with is one that no affordable timetable has.
proof fn next_margin_is_exact(
  search: Search,
  limit: Int?,
  had: [Margin],
  onward: [List<WayOnward>],
) {
  spec voyage = search.voyage
  spec at = search.margins.size

  require at < voyage.legs.size, are_ways_onward(voyage, had, onward, 0)
  require can_finish_from_port(search.departures(), onward[at], limit)

  spec to = voyage.legs[at].leg.to
  claim can_finish_from_sea(search.landfalls, to, had[at], onward[at + 1], limit)
  claim every margin: Margin {
    can_finish_from_sea(search.landfalls, to, margin, onward[at + 1], limit)
      or is_too_much(voyage, limit, search.margins, had, at, margin)
  }

  prove has_every_landfall(search.departures(), voyage.legs[at], search.landfalls)
  prove is_sound_step_back(onward[at], voyage.legs[at], had[at], onward[at + 1])
  prove every rival: List<Passage> {
    if is_affordable(voyage, limit, rival)
        and has_margins(voyage, had, rival)
        and (every done in 0..at {
          has_margin(voyage.legs[done].leg.to, search.margins[done], rival[done])
        }) {
      every margin: Margin {
        if has_margin(to, margin, rival[at]) {
          can_finish_from_sea(search.landfalls, to, margin, onward[at + 1], limit)
        }
      }
    }
  } by {
    landfalls_cover_rival(search, rival)
    onward_covers_rival(voyage, had, onward, rival, at + 1)
  }
}
