// The shore office's old C module, which is in legacy/. shore.c connects it to this port.
import ./timetable { Passage, end_of }
import ./voyage { Leg, Ship, Speed, Voyage, Window }

pub type Kilograms = Int where it >= 0

pub port Shore {
  // The fuel that the leg burns at each of the speeds.
  estimate(ship: Ship, leg: Leg, speeds: [Speed]) readonly -> List<Kilograms>
    require speeds.all(speed => speed <= ship.max_speed)
    guarded claim result.size == speeds.size

  // Aims for the middle of the first allowed window that the ship can reach.
  schedule(ship: Ship, leg: Leg, allowed: [Window], departs: Int) readonly -> Passage
}

// The old module gave this passage for the leg, when it was told that she departs at `departs`.
spec fn was_scheduled(ship: Ship, leg: Leg, departs: Int, passage: Passage) -> Bool {
  any Shore.schedule(asked_ship, asked_leg, allowed, asked_departs) returned answer {
    asked_ship == ship
      and asked_leg == leg
      and allowed == leg.to.allowed_windows()
      and asked_departs == departs
      and answer == passage
  }
}

// Each passage is the old module's own, for a leg that starts when the last one ends.
pub spec fn is_old_modules(voyage: Voyage, passages: [Passage]) -> Bool {
  passages.size == voyage.legs.size and every at, passage in passages {
    was_scheduled(voyage.ship, voyage.legs[at], end_of(voyage.departs, passages[..at]), passage)
  }
}

// The timetable that the office would have sent. It has every leg, but it needn't be valid.
pub fn old_timetable(voyage: Voyage) -> List<Passage> {
  claim is_old_modules(voyage, result)

  var passages = List<Passage>(), departs = Int(voyage.departs)
  for leg in voyage.legs {
    invariant departs == end_of(voyage.departs, passages)

    passage = Shore.schedule(voyage.ship, leg, leg.to.allowed_windows(), departs)
    departs = passage.leaves
    passages.push(passage)
  }

  passages
}
