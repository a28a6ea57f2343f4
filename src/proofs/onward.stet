// Why the ways onward are sound and complete, in the words of proofs/search.stet.
part of onward

// From `time`, one of the ways finishes the voyage on no more than `fuel`.
pub spec fn can_finish(ways: [WayOnward], time: Int, fuel: Int) -> Bool {
  any way in ways { time <= way.latest and way.fuel <= fuel }
}

// Each approach is in time for one of the exits, and no landfall that's in time is left out.
spec fn are_before_call(
  approaches: [WayOnward],
  to: Port,
  margin: Int,
  exits: [WayOnward],
) -> Bool {
  (every approach in approaches {
    any exit in exits {
      approach.fuel == exit.fuel and can_be_away(to, approach.latest, margin, exit.latest)
    }
  })
    and every exit in exits {
      every landfall: Int {
        if can_be_away(to, landfall, margin, exit.latest) {
          can_finish(approaches, landfall, exit.fuel)
        }
      }
    }
}

// Each start leads to one of the approaches, and no pace to any of them is left out.
spec fn are_before_sailing(
  starts: [WayOnward],
  priced: PricedLeg,
  approaches: [WayOnward],
) -> Bool {
  (every start in starts {
    any pace in priced.paces {
      any approach in approaches {
        start.latest + pace.minutes == approach.latest and start.fuel == approach.fuel + pace.fuel
      }
    }
  })
    and every approach in approaches {
      every pace in priced.paces {
        can_finish(starts, approach.latest - pace.minutes, approach.fuel + pace.fuel)
      }
    }
}

// From each of the starts she can sail the leg with the margin, and be in time for one of the
// exits.
pub spec fn is_sound_step_back(
  starts: [WayOnward],
  priced: PricedLeg,
  margin: Int,
  exits: [WayOnward],
) -> Bool {
  every start in starts {
    any pace in priced.paces {
      any exit in exits {
        start.fuel == exit.fuel + pace.fuel
          and can_be_away(priced.leg.to, start.latest + pace.minutes, margin, exit.latest)
      }
    }
  }
}

// Whatever passage is in time for one of the exits, some start does at least as well.
spec fn is_complete_step_back(
  starts: [WayOnward],
  priced: PricedLeg,
  margin: Int,
  exits: [WayOnward],
) -> Bool {
  every exit in exits {
    every passage: Passage {
      if keeps_rules(priced, passage)
          and has_margin(priced.leg.to, margin, passage)
          and passage.leaves <= exit.latest {
        can_finish(starts, passage.departs, exit.fuel + passage.pace.fuel)
      }
    }
  }
}

// From leg `first` on, the ways onward are sound and complete.
pub spec fn are_ways_onward(
  voyage: PricedVoyage,
  margins: [Margin],
  onward: [List<WayOnward>],
  first: Int,
) -> Bool {
  count = voyage.legs.size
  margins.size == count
    and onward.size == count + 1
    and first >= 0
    and (every way in onward[count] { way.fuel == 0 })
    and can_finish(onward[count], any_time.closes, 0)
    and every at in first..count {
      is_sound_step_back(onward[at], voyage.legs[at], margins[at], onward[at + 1])
        and is_complete_step_back(onward[at], voyage.legs[at], margins[at], onward[at + 1])
    }
}

proof fn call_and_sail_back_are_exact(
  exits: [WayOnward],
  priced: PricedLeg,
  margin: Margin,
  approaches: [WayOnward],
  starts: [WayOnward],
) {
  require are_before_call(approaches, priced.leg.to, margin, exits)
  require are_before_sailing(starts, priced, approaches)
  claim is_sound_step_back(starts, priced, margin, exits)
  claim is_complete_step_back(starts, priced, margin, exits)

  prove every exit in exits {
    every passage: Passage {
      if has_margin(priced.leg.to, margin, passage) and passage.leaves <= exit.latest {
        can_finish(approaches, passage.departs + passage.pace.minutes, exit.fuel)
      }
    }
  } by {
    // `are_before_call` covers each landfall that's an Int, but a made-up passage's sum may be
    // below them all. The lowest Int then stands in for it, since a ship that's earlier can wait.
    landfall = max(passage.departs + passage.pace.minutes, Int.min_value())
    prove can_be_away(priced.leg.to, landfall, margin, exit.latest)
  }
}

// From each port on, the ways onward do at least as well as any valid timetable with the margins.
pub proof fn onward_covers_rival(
  voyage: PricedVoyage,
  margins: [Margin],
  onward: [List<WayOnward>],
  rival: [Passage],
  at: Int,
) {
  require are_ways_onward(voyage, margins, onward, 0), 0 <= at < onward.size
  require is_valid(voyage, rival), has_margins(voyage, margins, rival)
  claim can_finish(
    onward[at],
    if at == 0 { Int(voyage.departs) } else { rival[at - 1].leaves },
    fuel_of(rival) - fuel_of(rival[..at]),
  )
  decreases rival.size - at

  if at < rival.size { onward_covers_rival(voyage, margins, onward, rival, at + 1) }
}
