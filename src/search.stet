// Finds the timetable that burns the least fuel, with a given margin in hand on each leg.
//
// It goes from port to port, keeping the frontier of the times at which the ship can leave and the
// fuel that each takes. Then it traces the cheapest way back from the last port. It assumes nothing
// about the estimator's curve, and a gap between windows costs it nothing, however long.
import ./berth { Berth, Call, can_be_away, can_call, is_shut_out, is_soonest_call }
import ./frontier { Way, covers, is_in_order }
import ./pricing { PricedLeg, PricedVoyage }
import ./timetable { Passage, can_sail, end_of, fuel_of, is_unbeaten, is_valid, keeps_rules }
import ./timetable { has_margin, has_margins }
import ./voyage { Margin, Port }

part proofs/search

// No timetable with the margins gets past the port at the end of this leg. `landfall` is the
// soonest that one could be off it.
pub data DeadEnd { leg: Size, landfall: Int }

pub fn cheapest_timetable(voyage: PricedVoyage, margins: [Margin]) -> List<Passage> {
  require margins.size == voyage.legs.size
  claim if succeeds {
    is_valid(voyage, result) and is_unbeaten(voyage, margins, result)
  }

  claim if succeeds { calls_soonest(voyage.legs, margins, result) }
  claim if fails {
    every rival: List<Passage> {
      not (is_valid(voyage, rival) and has_margins(voyage, margins, rival))
    }
  }

  claim if fails DeadEnd { leg, landfall } {
    leg < voyage.legs.size and is_shut_out(voyage.legs[leg].leg.to, landfall, margins[leg])
  }

  var search = Search(voyage)
  for at, margin in margins {
    invariant search.voyage == voyage and search.margins == margins[..at]

    soonest = search.landfalls.first() else panic("a ship has at least one speed")
    search.advance(margin)
    if search.departures().is_empty() {
      proof dead_end_stops_every_rival(search, margins)
      fail DeadEnd { leg: at, landfall: soonest.time }
    }
  }

  search.cheapest()
}

// At her chosen speed, each call has its margin, and of those that do it's the one that leaves
// soonest, and then enters soonest.
pub spec fn calls_soonest(legs: [PricedLeg], margins: [Margin], passages: [Passage]) -> Bool {
  margins.size == legs.size and passages.size == legs.size and every at, passage in passages {
    is_soonest_call(
      legs[at].leg.to,
      passage.departs + passage.pace.minutes,
      margins[at],
      passage.arrives,
      passage.leaves,
    )
  }
}

// A search that has left some of the ports, and is off the next one. Its margin there can still be
// chosen.
pub type Search {
  pub readonly voyage: read PricedVoyage,
  pub readonly margins: List<Margin>,  // One for each port that she has left.
  frontiers: List<List<Way>>,          // The ways to start, and to leave each of those ports.
  pub readonly landfalls: List<Way>,   // The ways to be off the next port, if there is one.
}
  claim are_sound(@voyage, @margins, @frontiers) and are_complete(@voyage, @margins, @frontiers)
  claim is_in_order(@landfalls)
  claim if @margins.size < @voyage.legs.size {
    are_landfalls(@frontiers[@margins.size], @voyage.legs[@margins.size], @landfalls)
  }

pub fn Search.new(voyage: PricedVoyage) -> Search {
  claim result.voyage == voyage and result.margins.is_empty()
  claim covers(result.departures(), voyage.departs, 0)

  start: List<Way> = [Way { time: voyage.departs, fuel: 0, previous: 0, pace: 0 }]
  Search { voyage, margins: [], landfalls: sail_leg(voyage, 0, start), frontiers: [start] }
}

// The ways to leave the port that she called at last, or the first port if there's been no call.
pub fn Search.departures(self) -> [Way] { @frontiers[@margins.size] }

// Calls at the next port with this margin in hand, and sails for the one after it.
pub fn Search.advance(edit self, margin: Margin) {
  proved require @margins.size < @voyage.legs.size
  claim @voyage == old @voyage and @margins == old @margins + [margin]
  claim has_every_call(
    old @landfalls,
    @voyage.legs[old @margins.size].leg.to,
    margin,
    @departures(),
  )

  at = @margins.size
  departures = call_at(@landfalls, @voyage.legs[at].leg.to, margin)
  proof sail_and_call_are_complete(@frontiers[at], @voyage.legs[at], margin, @landfalls, departures)
  @landfalls = []  // This frees their memory before the next ones need it.
  @landfalls = sail_leg(@voyage, at + 1, departures)
  @frontiers.push(departures)
  @margins.push(margin)
}

// The cheapest timetable, once she has left the last port.
pub fn Search.cheapest(self) -> List<Passage> {
  proved require @margins.size == @voyage.legs.size and not @departures().is_empty()
  claim is_valid(@voyage, result) and is_unbeaten(@voyage, @margins, result)
  claim calls_soonest(@voyage.legs, @margins, result)
  claim every way in @departures() { fuel_of(result) <= way.fuel }

  endings = @departures()
  best = endings.find_min_by(way => (way.fuel, way.time)) else panic("no frontier is empty")
  prove every rival: List<Passage> {
    if is_valid(@voyage, rival) and has_margins(@voyage, @margins, rival) {
      covers(endings, end_of(@voyage.departs, rival), fuel_of(rival))
    }
  } by {
    if is_valid(@voyage, rival) and has_margins(@voyage, @margins, rival) {
      frontier_covers_rival(@voyage, @margins, @frontiers, rival, @voyage.legs.size)
    }
  }

  trace_back(@voyage, @margins, @frontiers, best)
}

// There's nowhere to sail after the last port.
fn sail_leg(voyage: PricedVoyage, at: Size, departures: [Way]) -> List<Way> {
  if at < voyage.legs.size { sail(departures, voyage.legs[at]) } else { [] }
}

// The ways to get to the approach of the leg's port.
fn sail(departures: [Way], priced: PricedLeg) -> List<Way> {
  claim are_landfalls(departures, priced, result)
  claim if is_in_order(departures) { is_in_order(result) }

  var landfalls = List<Way>()
  for index, pace in priced.paces {
    at_this_pace = List.filled_by(departures.size, previous => Way {
      time: departures[previous].time + pace.minutes,
      fuel: departures[previous].fuel + pace.fuel,
      previous,
      pace: index,
    })

    landfalls = frontier.merge(landfalls, at_this_pace)
  }

  landfalls
}

// The ways to leave the port again. Arriving or leaving later than she has to never helps.
fn call_at(landfalls: [Way], to: Port, margin: Margin) -> List<Way> {
  claim every way in result {
    any landfall in landfalls {
      way == Way { ..landfall, time: way.time }
        and is_soonest_exit(to, landfall.time, margin, way.time)
    }
  }

  claim has_every_call(landfalls, to, margin, result)
  claim if is_in_order(landfalls) { is_in_order(result) }

  port_berth = Berth(to)
  var departures = List<Way>()
  for at, landfall in landfalls {
    invariant every done in 0..at {
      every call: Call {
        if can_call(to, landfalls[done].time, margin, call.arrives, call.leaves) {
          covers(departures, call.leaves, landfalls[done].fuel)
        }
      }
    }

    invariant if is_in_order(landfalls) and at < landfalls.size {
      every way in departures {
        not can_be_away(to, landfalls[at].time, margin, way.time - 1)
      }
    }

    call = port_berth.soonest_call(landfall.time, margin) else continue
    frontier.add(edit departures, Way { ..landfall, time: call.leaves })
  }

  departures
}

// There's a frontier for the start, and one for each leg. `last` is a position in the last of them.
fn trace_back(
  voyage: PricedVoyage,
  margins: [Margin],
  frontiers: [List<Way>],
  last: Size,
) -> List<Passage> {
  proved require margins.size == voyage.legs.size and are_sound(voyage, margins, frontiers)
  proved require last < frontiers[voyage.legs.size].size
  claim is_valid(voyage, result) and calls_soonest(voyage.legs, margins, result)
  claim fuel_of(result) == frontiers[voyage.legs.size][last].fuel
  claim end_of(voyage.departs, result) == frontiers[voyage.legs.size][last].time

  var backward = List<Passage>(), position = last
  for at in reverse 0..voyage.legs.size {
    invariant can_sail(voyage.legs[at..], frontiers[at][position].time, backward.reversed())
    invariant calls_soonest(voyage.legs[at..], margins[at..], backward.reversed())
    invariant frontiers[at][position].fuel + fuel_of(backward.reversed())
      == frontiers[voyage.legs.size][last].fuel
    invariant end_of(frontiers[at][position].time, backward.reversed())
      == frontiers[voyage.legs.size][last].time

    way = frontiers[at + 1][position]
    backward.push(passage_of(frontiers[at], voyage.legs[at], margins[at], way))
    position = way.previous
  }

  backward.reversed()
}

// The passage by which `way` follows from one of the departures.
fn passage_of(departures: [Way], priced: PricedLeg, margin: Margin, way: Way) -> Passage {
  proved require is_departure(departures, priced, margin, way)
  claim keeps_rules(priced, result)
  claim result.departs == departures[way.previous].time and result.leaves == way.time
  claim result.pace == priced.paces[way.pace]
  claim is_soonest_call(
    priced.leg.to,
    result.departs + result.pace.minutes,
    margin,
    result.arrives,
    result.leaves,
  )

  departs = departures[way.previous].time
  pace = priced.paces[way.pace]
  call = Berth(priced.leg.to).soonest_call(departs + pace.minutes, margin)
    else panic("a way only leaves a port that it could call at")
  Passage { departs, pace, arrives: call.arrives, leaves: call.leaves }
}
