// Finds the timetable that burns the least fuel, with a given margin in hand on each leg.
//
// It goes from port to port, keeping the frontier of the times at which the ship can leave and the
// fuel that each takes. Then it traces the cheapest way back from the last port. It assumes nothing
// about the estimator's curve, and a gap between windows costs it nothing, however long.
import ./berth { Berth, Call, can_be_away, can_call, is_shut_out, is_soonest_call }
import ./frontier { Way, covers, is_in_order }
import ./pricing { PricedLeg, PricedVoyage }
import ./timetable { Passage, can_sail, end_of, fuel_of, is_unbeaten, is_valid, keeps_rules }
import ./timetable { has_margin, has_margins }
import ./voyage { Margin, Port }

// No timetable with the margins gets past the port at the end of this leg. `landfall` is the
// soonest that one could be off it.
pub data DeadEnd { leg: Size, landfall: Int }

// The way's positions are in range, and its fuel is the earlier way's plus this leg's.
spec fn follows(departures: [Way], priced: PricedLeg, way: Way) -> Bool {
  way.previous < departures.size
    and way.pace < priced.paces.size
    and way.fuel == departures[way.previous].fuel + priced.paces[way.pace].fuel
}

spec fn is_landfall(departures: [Way], priced: PricedLeg, way: Way) -> Bool {
  follows(departures, priced, way)
    and way.time == departures[way.previous].time + priced.paces[way.pace].minutes
}

// A ship that's off the port by `landfall` can leave it at `leaves`, and no sooner.
spec fn is_soonest_exit(to: Port, landfall: Int, margin: Int, leaves: Int) -> Bool {
  any arrives: Int { is_soonest_call(to, landfall, margin, arrives, leaves) }
}

spec fn is_departure(departures: [Way], priced: PricedLeg, margin: Int, way: Way) -> Bool {
  follows(departures, priced, way)
    and is_soonest_exit(
      priced.leg.to,
      departures[way.previous].time + priced.paces[way.pace].minutes,
      margin,
      way.time,
    )
}

// At her chosen speed, each call has its margin, and of those that do it's the one that leaves
// soonest, and then enters soonest.
pub spec fn calls_soonest(legs: [PricedLeg], margins: [Margin], passages: [Passage]) -> Bool {
  margins.size == legs.size and passages.size == legs.size and every at, passage in passages {
    is_soonest_call(
      legs[at].leg.to,
      passage.departs + passage.pace.minutes,
      margins[at],
      passage.arrives,
      passage.leaves,
    )
  }
}

// The frontiers start with the voyage, and each way in one can be sailed from the one before.
pub spec fn are_sound(voyage: PricedVoyage, margins: [Margin], frontiers: [List<Way>]) -> Bool {
  margins.size == voyage.legs.size
    and 1 <= frontiers.size <= voyage.legs.size + 1
    and (every way in frontiers[0] { way.time == voyage.departs and way.fuel == 0 })
    and every at in 0..frontiers.size - 1 {
      every way in frontiers[at + 1] {
        is_departure(frontiers[at], voyage.legs[at], margins[at], way)
      }
    }
}

// Whatever passage follows one of the departures, some way in `next` does at least as well.
pub spec fn misses_nothing(departures: [Way], priced: PricedLeg, margin: Int, next: [Way]) -> Bool {
  every way in departures {
    every passage: Passage {
      if way.time <= passage.departs
          and keeps_rules(priced, passage)
          and has_margin(priced.leg.to, margin, passage) {
        covers(next, passage.leaves, way.fuel + passage.pace.fuel)
      }
    }
  }
}

// The frontiers start with the voyage, and none leaves out a way that's worth keeping.
pub spec fn are_complete(voyage: PricedVoyage, margins: [Margin], frontiers: [List<Way>]) -> Bool {
  margins.size == voyage.legs.size
    and 1 <= frontiers.size <= voyage.legs.size + 1
    and covers(frontiers[0], voyage.departs, 0)
    and every at in 0..frontiers.size - 1 {
      misses_nothing(frontiers[at], voyage.legs[at], margins[at], frontiers[at + 1])
    }
}

// At each port, the frontier does at least as well as any valid timetable with the margins has so
// far.
pub proof fn keeps_up(
  voyage: PricedVoyage,
  margins: [Margin],
  frontiers: [List<Way>],
  rival: [Passage],
  at: Int,
) {
  require are_complete(voyage, margins, frontiers), 0 <= at < frontiers.size
  require is_valid(voyage, rival)
  require every done in 0..at {
    has_margin(voyage.legs[done].leg.to, margins[done], rival[done])
  }

  claim covers(
    frontiers[at],
    if at == 0 { voyage.departs } else { rival[at - 1].leaves },
    fuel_of(rival[..at]),
  )

  if at > 0 { keeps_up(voyage, margins, frontiers, rival, at - 1) }
}

pub spec fn has_every_landfall(departures: [Way], priced: PricedLeg, landfalls: [Way]) -> Bool {
  every way in departures {
    every pace in priced.paces {
      covers(landfalls, way.time + pace.minutes, way.fuel + pace.fuel)
    }
  }
}

pub spec fn has_every_call(landfalls: [Way], to: Port, margin: Int, next: [Way]) -> Bool {
  every landfall in landfalls {
    every call: Call {
      if can_call(to, landfall.time, margin, call.arrives, call.leaves) {
        covers(next, call.leaves, landfall.fuel)
      }
    }
  }
}

pub proof fn misses_no_passage(
  departures: [Way],
  priced: PricedLeg,
  margin: Int,
  landfalls: [Way],
  next: [Way],
) {
  require has_every_landfall(departures, priced, landfalls)
  require has_every_call(landfalls, priced.leg.to, margin, next)
  claim misses_nothing(departures, priced, margin, next)
}

// The ways to get to the approach of the leg's port.
pub fn sail(departures: [Way], priced: PricedLeg) -> List<Way> {
  claim every way in result { is_landfall(departures, priced, way) }
  claim has_every_landfall(departures, priced, result)
  claim if is_in_order(departures) { is_in_order(result) }

  var landfalls = List<Way>()
  for index, pace in priced.paces {
    at_this_pace = List.filled_by(departures.size, previous => Way {
      time: departures[previous].time + pace.minutes,
      fuel: departures[previous].fuel + pace.fuel,
      previous,
      pace: index,
    })

    landfalls = frontier.merge(landfalls, at_this_pace)
  }

  landfalls
}

// The ways to leave the port again. Arriving or leaving later than she has to never helps.
pub fn call_at(landfalls: [Way], to: Port, margin: Margin) -> List<Way> {
  claim every way in result {
    any landfall in landfalls {
      way == Way { ..landfall, time: way.time }
        and is_soonest_exit(to, landfall.time, margin, way.time)
    }
  }

  claim has_every_call(landfalls, to, margin, result)
  claim if is_in_order(landfalls) { is_in_order(result) }

  port_berth = Berth(to)
  var departures = List<Way>()
  for at, landfall in landfalls {
    invariant every done in 0..at {
      every call: Call {
        if can_call(to, landfalls[done].time, margin, call.arrives, call.leaves) {
          covers(departures, call.leaves, landfalls[done].fuel)
        }
      }
    }

    invariant if is_in_order(landfalls) and at < landfalls.size {
      every way in departures {
        not can_be_away(to, landfalls[at].time, margin, way.time - 1)
      }
    }

    call = port_berth.soonest_call(landfall.time, margin) else continue
    frontier.add(edit departures, Way { ..landfall, time: call.leaves })
  }

  departures
}

// The passage by which `way` follows from one of the departures.
fn passage_of(departures: [Way], priced: PricedLeg, margin: Margin, way: Way) -> Passage {
  proved require is_departure(departures, priced, margin, way)
  claim keeps_rules(priced, result)
  claim result.departs == departures[way.previous].time and result.leaves == way.time
  claim result.pace == priced.paces[way.pace]
  claim is_soonest_call(
    priced.leg.to,
    result.departs + result.pace.minutes,
    margin,
    result.arrives,
    result.leaves,
  )

  departs = departures[way.previous].time
  pace = priced.paces[way.pace]
  call = Berth(priced.leg.to).soonest_call(departs + pace.minutes, margin)
    else panic("a way only leaves a port that it could call at")
  Passage { departs, pace, arrives: call.arrives, leaves: call.leaves }
}

// There's a frontier for the start, and one for each leg. `last` is a position in the last of them.
fn trace_back(
  voyage: PricedVoyage,
  margins: [Margin],
  frontiers: [List<Way>],
  last: Size,
) -> List<Passage> {
  proved require frontiers.size == voyage.legs.size + 1 and are_sound(voyage, margins, frontiers)
  proved require last < frontiers[voyage.legs.size].size
  claim is_valid(voyage, result) and calls_soonest(voyage.legs, margins, result)
  claim fuel_of(result) == frontiers[voyage.legs.size][last].fuel
  claim end_of(voyage.departs, result) == frontiers[voyage.legs.size][last].time

  var backward = List<Passage>(), position = last
  for at in reverse 0..voyage.legs.size {
    invariant can_sail(voyage.legs[at..], frontiers[at][position].time, backward.reversed())
    invariant calls_soonest(voyage.legs[at..], margins[at..], backward.reversed())
    invariant frontiers[at][position].fuel + fuel_of(backward.reversed())
      == frontiers[voyage.legs.size][last].fuel
    invariant end_of(frontiers[at][position].time, backward.reversed())
      == frontiers[voyage.legs.size][last].time

    way = frontiers[at + 1][position]
    backward.push(passage_of(frontiers[at], voyage.legs[at], margins[at], way))
    position = way.previous
  }

  backward.reversed()
}

// The cheapest timetable, from frontiers that reach the last port.
pub fn cheapest_along(
  voyage: PricedVoyage,
  margins: [Margin],
  frontiers: [List<Way>],
) -> List<Passage> {
  proved require frontiers.size == voyage.legs.size + 1 and frontiers[voyage.legs.size].size > 0
  proved require are_sound(voyage, margins, frontiers) and are_complete(voyage, margins, frontiers)
  claim is_valid(voyage, result) and is_unbeaten(voyage, margins, result)
  claim calls_soonest(voyage.legs, margins, result)
  claim every way in frontiers[voyage.legs.size] { fuel_of(result) <= way.fuel }

  endings = frontiers[voyage.legs.size]
  best = endings.find_min_by(way => (way.fuel, way.time)) else panic("no frontier is empty")
  prove every rival: List<Passage> {
    if is_valid(voyage, rival) and has_margins(voyage, margins, rival) {
      covers(endings, end_of(voyage.departs, rival), fuel_of(rival))
    }
  } by {
    if is_valid(voyage, rival) and has_margins(voyage, margins, rival) {
      keeps_up(voyage, margins, frontiers, rival, voyage.legs.size)
    }
  }

  trace_back(voyage, margins, frontiers, best)
}

pub fn cheapest_timetable(voyage: PricedVoyage, margins: [Margin]) -> List<Passage> {
  require margins.size == voyage.legs.size
  claim if succeeds {
    is_valid(voyage, result) and is_unbeaten(voyage, margins, result)
  }

  claim if succeeds { calls_soonest(voyage.legs, margins, result) }
  claim if fails {
    every rival: List<Passage> {
      not (is_valid(voyage, rival) and has_margins(voyage, margins, rival))
    }
  }

  claim if fails DeadEnd { leg, landfall } {
    leg < voyage.legs.size and is_shut_out(voyage.legs[leg].leg.to, landfall, margins[leg])
  }

  var frontiers: List<List<Way>> = [[Way { time: voyage.departs, fuel: 0, previous: 0, pace: 0 }]]
  for at, priced in voyage.legs {
    // Soundness makes the answer valid, and completeness makes it the cheapest.
    invariant frontiers.size == at + 1 and are_sound(voyage, margins, frontiers)
    invariant are_complete(voyage, margins, frontiers)  // `keeps_up` needs this.

    landfalls = sail(frontiers[at], priced)
    departures = call_at(landfalls, priced.leg.to, margins[at])
    proof misses_no_passage(frontiers[at], priced, margins[at], landfalls, departures)
    if departures.is_empty() {
      prove every rival: List<Passage> {
        not (is_valid(voyage, rival) and has_margins(voyage, margins, rival))
      } by {
        if is_valid(voyage, rival) and has_margins(voyage, margins, rival) {
          keeps_up(voyage, margins, frontiers, rival, at)
        }
      }

      soonest = landfalls.map(way => way.time).min() else panic("a ship has at least one speed")
      fail DeadEnd { leg: at, landfall: soonest }
    }

    frontiers.push(departures)
  }

  cheapest_along(voyage, margins, frontiers)
}
