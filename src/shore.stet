// The shore office's old C module, which is in legacy/. shore.c connects it to this port.
import ./tide_table { TideTable }
import ./timetable { Passage, end_of }
import ./voyage { Leg, Port, Ship, Speed, Time, Voyage, Window, is_in, keeps_to, keeps_to_one }

pub type Kilograms = Int where it >= 0

pub port Shore {
  // The fuel that the leg burns at each of the speeds.
  estimate(ship: Ship, leg: Leg, speeds: [Speed]) readonly -> List<Kilograms>
    require speeds.all(speed => speed <= ship.max_speed)
    guarded claim result.size == speeds.size

  // Aims for the middle of the first allowed window that the ship can reach.
  schedule(ship: Ship, leg: Leg, allowed: [Window], departs: Int) readonly -> Passage
}

spec fn can_leave(to: Port, arrives: Int, leaves: Int) -> Bool {
  leaves - arrives >= to.min_stay
    and is_in(to.departure_tides, leaves)
    and keeps_to_one(to.bookings, arrives, leaves)
}

// It's the old module's answer, but she leaves at the first minute that she may, if there is one.
spec fn is_held(to: Port, answer: Passage, passage: Passage) -> Bool {
  passage == Passage { ..answer, leaves: passage.leaves }
    and (passage.leaves == answer.leaves or can_leave(to, answer.arrives, passage.leaves))
    and every leaves: Int {
      if can_leave(to, answer.arrives, leaves) {
        can_leave(to, answer.arrives, passage.leaves) and passage.leaves <= leaves
      }
    }
}

// The old module knows nothing of the bookings' limits on leaving, so they're applied afterward.
fn hold_for_booking(to: Port, answer: Passage) -> Passage {
  claim is_held(to, answer, result)

  tides = TideTable(to.departure_tides)
  var first: Time? = none
  for at, booking in to.bookings {
    invariant if first is some(minute) { can_leave(to, answer.arrives, minute) }
    invariant every done in 0..at {
      every minute: Int {
        if keeps_to(to.bookings[done], answer.arrives, minute)
            and minute - answer.arrives >= to.min_stay
            and tides.holds(minute) {
          first is some(soonest) and soonest <= minute
        }
      }
    }

    if not booking.arrival.has(answer.arrives) { continue }
    leaves =
      tides.first_from(max(answer.arrives + to.min_stay, booking.departure.opens)) else continue
    if leaves <= booking.departure.closes { first = min(leaves, first else leaves) }
  }

  leaves = first else return answer
  Passage { ..answer, leaves }
}

// The old module gave this passage for the leg, when it was told that she departs at `departs`.
spec fn was_scheduled(ship: Ship, leg: Leg, departs: Int, passage: Passage) -> Bool {
  any Shore.schedule(asked_ship, asked_leg, allowed, asked_departs) returned answer {
    asked_ship == ship
      and asked_leg == leg
      and allowed == leg.to.allowed_windows()
      and asked_departs == departs
      and is_held(leg.to, answer, passage)
  }
}

// Each passage is the old module's own, for a leg that starts when the last one ends.
pub spec fn is_old_modules(voyage: Voyage, passages: [Passage]) -> Bool {
  passages.size == voyage.legs.size and every at, passage in passages {
    was_scheduled(voyage.ship, voyage.legs[at], end_of(voyage.departs, passages[..at]), passage)
  }
}

// The timetable that the office would have sent. It has every leg, but it needn't be valid.
pub fn old_timetable(voyage: Voyage) -> List<Passage> {
  claim is_old_modules(voyage, result)

  var passages = List<Passage>(), departs = Int(voyage.departs)
  for leg in voyage.legs {
    invariant departs == end_of(voyage.departs, passages)

    answer = Shore.schedule(voyage.ship, leg, leg.to.allowed_windows(), departs)
    passage = hold_for_booking(leg.to, answer)
    departs = passage.leaves
    passages.push(passage)
  }

  passages
}
