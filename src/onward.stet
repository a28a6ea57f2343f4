// The search in reverse. It goes from the last port back to the first, keeping the frontier of the
// times from which the ship can still finish the voyage, and the fuel that each takes.
import ./berth { Berth, can_be_away }
import ./frontier { Choice }
import ./pricing { PricedLeg, PricedVoyage }
import ./timetable { Passage, fuel_of, has_margin, has_margins, is_valid, keeps_rules }
import ./voyage { Margin, Port, any_time }

part proofs/onward

// If she's at some point of the voyage by `latest`, she can finish it on this much fuel.
pub data WayOnward { latest: Int, fuel: Int }

pub WayOnward is Choice {
  fn is_as_timely_as(self, other: WayOnward) -> Bool { @latest >= other.latest }
  fn burns_no_more_than(self, other: WayOnward) -> Bool { @fuel <= other.fuel }
}

// The ways onward with these margins, from the start of each leg and from the end of the voyage.
pub fn ways_onward(voyage: PricedVoyage, margins: [Margin]) -> List<List<WayOnward>> {
  proved require margins.size == voyage.legs.size
  claim are_ways_onward(voyage, margins, result, 0)

  var onward = List.filled(voyage.legs.size, List<WayOnward>())
  onward.push([WayOnward { latest: any_time.closes, fuel: 0 }])
  for at, priced in reverse voyage.legs {
    approaches = before_call(onward[at + 1], priced.leg.to, margins[at])
    starts = before_sailing(approaches, priced)
    proof call_and_sail_back_are_exact(onward[at + 1], priced, margins[at], approaches, starts)
    onward[at] = starts
  }

  onward
}

// Given the ways onward from leaving a port, these are the ways onward from being off it.
fn before_call(exits: [WayOnward], to: Port, margin: Margin) -> List<WayOnward> {
  claim are_before_call(result, to, margin, exits)

  port_berth = Berth(to)
  var approaches = List<WayOnward>()
  for at, exit in exits {
    invariant every done in 0..at {
      every landfall: Int {
        if can_be_away(to, landfall, margin, exits[done].latest) {
          can_finish(approaches, landfall, exits[done].fuel)
        }
      }
    }

    due = port_berth.deadline(exit.latest) else continue
    frontier.add(edit approaches, WayOnward {
      latest: due.latest_landfall(margin),
      fuel: exit.fuel,
    })
  }

  approaches
}

// Given the ways onward from being off the leg's port, these are the ways onward from its start.
fn before_sailing(approaches: [WayOnward], priced: PricedLeg) -> List<WayOnward> {
  claim are_before_sailing(result, priced, approaches)

  var starts = List<WayOnward>()
  for pace in priced.paces {
    at_this_pace = approaches.map(approach => WayOnward {
      latest: approach.latest - pace.minutes,
      fuel: approach.fuel + pace.fuel,
    })

    starts = frontier.merge(starts, at_this_pace)
  }

  starts
}
