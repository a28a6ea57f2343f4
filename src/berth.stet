// When a ship that's off a port enters it and leaves it again.
import ./tide_table { TideTable }
import ./voyage { Booking, Minutes, Port, Time, is_in, keeps_to, keeps_to_one }

pub data Call { arrives: Time, leaves: Time }

// The tides and the minimum stay allow these times, whatever the bookings say.
pub spec fn suits_port(to: Port, arrives: Int, leaves: Int) -> Bool {
  is_in(to.arrival_tides, arrives)
    and leaves - arrives >= to.min_stay
    and is_in(to.departure_tides, leaves)
}

// A ship that's off the port by `landfall` could enter and leave at these times.
pub spec fn can_call(to: Port, landfall: Int, arrives: Int, leaves: Int) -> Bool {
  landfall <= arrives
    and suits_port(to, arrives, leaves)
    and keeps_to_one(to.bookings, arrives, leaves)
}

// No call lets her leave sooner, and none that leaves as soon lets her enter sooner.
pub spec fn is_soonest_call(to: Port, landfall: Int, arrives: Int, leaves: Int) -> Bool {
  can_call(to, landfall, arrives, leaves) and every other: Call {
    if can_call(to, landfall, other.arrives, other.leaves) {
      leaves < other.leaves or (leaves == other.leaves and arrives <= other.arrives)
    }
  }
}

pub spec fn is_shut_out(to: Port, landfall: Int) -> Bool {
  every call: Call { not can_call(to, landfall, call.arrives, call.leaves) }
}

data Tides { arrival: TideTable, departure: TideTable, min_stay: Minutes }

spec fn Tides.are_of(self, to: Port) -> Bool {
  @min_stay == to.min_stay
    and (every time: Int { @arrival.holds(time) == is_in(to.arrival_tides, time) })
    and (every time: Int { @departure.holds(time) == is_in(to.departure_tides, time) })
}

// The soonest that the tides and the stay let her enter and leave, from these times on.
fn Tides.first_call(self, arrive_from: Int, leave_from: Int) -> Call? {
  arrives = try @arrival.first_from(arrive_from)
  leaves = try @departure.first_from(max(arrives + @min_stay, leave_from))
  Call { arrives, leaves }
}

// A booking, which starts with the soonest call that the tides and the stay allow under it.
data Slot { soonest: Call, latest: Call }

fn Slot.is_in_time(self, call: Call) -> Bool {
  call.arrives <= @latest.arrives and call.leaves <= @latest.leaves
}

// A port, with what's the same for every landfall worked out once.
pub type Berth { pub readonly to: read Port, tides: Tides, slots: List<Slot> }
  claim @tides.are_of(@to)
  claim every slot in @slots {
    any booking in @to.bookings { slot.is_of(@to, booking) }
  }
  claim every booking in @to.bookings { has_slot(@slots, @to, booking) }
  claim every later in 0..@slots.size {
    every at in 0..later { @slots[at].soonest.leaves <= @slots[later].soonest.leaves }
  }

spec fn Slot.is_of(self, to: Port, booking: Booking) -> Bool {
  @latest.arrives == booking.arrival.closes
    and @latest.leaves == booking.departure.closes
    and keeps_to(booking, @soonest.arrives, @soonest.leaves)
    and suits_port(to, @soonest.arrives, @soonest.leaves)
}

spec fn Slot.spans(self, call: Call) -> Bool {
  @soonest.arrives <= call.arrives <= @latest.arrives
    and @soonest.leaves <= call.leaves <= @latest.leaves
}

// Whatever call the booking allows, a slot does too.
spec fn has_slot(slots: [Slot], to: Port, booking: Booking) -> Bool {
  every call: Call {
    if keeps_to(booking, call.arrives, call.leaves) and suits_port(to, call.arrives, call.leaves) {
      any slot in slots { slot.spans(call) }
    }
  }
}

pub fn Berth.new(to: Port) -> Berth {
  claim result.to == to

  tides = Tides {
    arrival: TideTable(to.arrival_tides),
    departure: TideTable(to.departure_tides),
    min_stay: to.min_stay,
  }

  var slots = List<Slot>()
  for booking in to.bookings {
    soonest = tides.first_call(booking.arrival.opens, booking.departure.opens) else continue
    latest = Call { arrives: booking.arrival.closes, leaves: booking.departure.closes }
    slot = Slot { soonest, latest }
    if slot.is_in_time(soonest) { slots.push(slot) }
  }

  Berth { to, tides, slots: slots.sorted_by(slot => slot.soonest.leaves) }
}

// She takes the call that leaves sooner, and on a tie the one that enters sooner.
fn Call.is_as_soon_as(self, other: Call) -> Bool {
  @leaves < other.leaves or (@leaves == other.leaves and @arrives <= other.arrives)
}

// Of the calls that she could make, the one that leaves soonest, and then enters soonest.
pub fn Berth.soonest_call(self, landfall: Int) -> Call? {
  claim if result is some(call) { is_soonest_call(@to, landfall, call.arrives, call.leaves) }
  claim if result is none { is_shut_out(@to, landfall) }

  unbooked = try @tides.first_call(landfall, landfall)
  var best: Call? = none
  for at, slot in @slots {
    invariant if best is some(so_far) { can_call(@to, landfall, so_far.arrives, so_far.leaves) }
    invariant every done in 0..at {
      every other: Call {
        if @slots[done].spans(other)
            and unbooked.arrives <= other.arrives
            and unbooked.leaves <= other.leaves {
          best is some(so_far) and so_far.is_as_soon_as(other)
        }
      }
    }

    if not slot.is_in_time(unbooked) { continue }

    // Neither this slot nor a later one can do better.
    if best is some(so_far) and (so_far == unbooked or so_far.leaves < slot.soonest.leaves) {
      break
    }

    // Both calls suit the tides and the stay, so the later entry and the later exit do too.
    call = Call {
      arrives: max(unbooked.arrives, slot.soonest.arrives),
      leaves: max(unbooked.leaves, slot.soonest.leaves),
    }

    if best is some(so_far) and so_far.is_as_soon_as(call) { continue }
    best = call
  }

  best
}
