// The shore office's old C module, which is in legacy/. shore.c connects it to this port.
import ./timetable { Passage }
import ./voyage { Leg, Ship, Speed, Voyage, Window }

pub type Kilograms = Int where it >= 0

pub port Shore {
  // The fuel that the leg burns at each of the speeds.
  estimate(ship: Ship, leg: Leg, speeds: [Speed]) readonly -> List<Kilograms>
    require speeds.all(speed => speed <= ship.max_speed)
    guarded claim result.size == speeds.size

  // Aims for the middle of the first allowed window that the ship can reach.
  schedule(ship: Ship, leg: Leg, allowed: [Window], departs: Int) readonly -> Passage
}

// The timetable that the office would have sent. It has every leg, but it needn't be valid.
pub fn old_timetable(voyage: Voyage) -> List<Passage> {
  claim result.size == voyage.legs.size

  var passages = List<Passage>(), departs = Int(voyage.departs)
  for leg in voyage.legs {
    passage = Shore.schedule(voyage.ship, leg, leg.to.allowed_windows(), departs)
    departs = passage.leaves
    passages.push(passage)
  }

  passages
}
