// When a ship that's off a port enters it and leaves it again.
import ./tide_table { TideTable }
import ./voyage { Booking, Margin, Minutes, Port, Time, Window, is_in, keeps_to, share_a_tide }

pub data Call { arrives: Time, leaves: Time }

// The tides and the minimum stay allow these times, whatever the bookings say.
pub spec fn suits_port(to: Port, arrives: Int, leaves: Int) -> Bool {
  is_in(to.arrival_tides, arrives)
    and leaves - arrives >= to.min_stay
    and is_in(to.departure_tides, leaves)
}

// The call keeps to this booking, with the margin in hand. That is, had the sailing taken `margin`
// minutes longer, she could still have called under it, and entered on a tide that her planned
// entry is on.
pub spec fn keeps_with_margin(
  to: Port,
  booking: Booking,
  landfall: Int,
  margin: Int,
  arrives: Int,
  leaves: Int,
) -> Bool {
  keeps_to(booking, arrives, leaves) and any late: Call {
    landfall + margin <= late.arrives
      and suits_port(to, late.arrives, late.leaves)
      and keeps_to(booking, late.arrives, late.leaves)
      and share_a_tide(to.arrival_tides, arrives, late.arrives)
  }
}

// A ship that's off the port by `landfall` could enter and leave at these times, under a booking
// and on a tide that leave her the margin.
pub spec fn can_call(to: Port, landfall: Int, margin: Int, arrives: Int, leaves: Int) -> Bool {
  landfall <= arrives and suits_port(to, arrives, leaves) and any booking in to.bookings {
    keeps_with_margin(to, booking, landfall, margin, arrives, leaves)
  }
}

// No call lets her leave sooner, and none that leaves as soon lets her enter sooner.
pub spec fn is_soonest_call(
  to: Port,
  landfall: Int,
  margin: Int,
  arrives: Int,
  leaves: Int,
) -> Bool {
  can_call(to, landfall, margin, arrives, leaves) and every other: Call {
    if can_call(to, landfall, margin, other.arrives, other.leaves) {
      leaves < other.leaves or (leaves == other.leaves and arrives <= other.arrives)
    }
  }
}

pub spec fn is_shut_out(to: Port, landfall: Int, margin: Int) -> Bool {
  every call: Call {
    not can_call(to, landfall, margin, call.arrives, call.leaves)
  }
}

data Tides { arrival: TideTable, departure: TideTable, min_stay: Minutes }

spec fn Tides.are_of(self, to: Port) -> Bool {
  @min_stay == to.min_stay
    and @arrival.is_of(to.arrival_tides)
    and (every time: Int { @arrival.holds(time) == is_in(to.arrival_tides, time) })
    and (every time: Int { @departure.holds(time) == is_in(to.departure_tides, time) })
}

// The soonest that the tides and the stay let her enter and leave, from these times on.
fn Tides.first_call(self, arrive_from: Int, leave_from: Int) -> Call? {
  arrives = try @arrival.first_from(arrive_from)
  leaves = try @departure.first_from(max(arrives + @min_stay, leave_from))
  Call { arrives, leaves }
}

// The latest that they let her enter and leave, up to these times.
fn Tides.last_call(self, arrive_by: Int, leave_by: Int) -> Call? {
  leaves = try @departure.last_until(leave_by)
  arrives = try @arrival.last_until(min(leaves - @min_stay, arrive_by))
  Call { arrives, leaves }
}

// A booking, as the soonest and the latest calls that the tides and the stay allow under it.
data Slot { soonest: Call, latest: Call }

fn Slot.is_in_time(self, call: Call) -> Bool {
  call.arrives <= @latest.arrives and call.leaves <= @latest.leaves
}

// A port, with what's the same for every landfall worked out once.
pub type Berth {
  pub readonly to: read Port,
  tides: Tides,
  slots: List<Slot>,
  latest_entry_so_far: List<Time>,  // For each slot, the latest under it or any slot before it.
}
  claim @tides.are_of(@to)
  claim every slot in @slots {
    any booking in @to.bookings { slot.is_of(@to, booking) }
  }
  claim every booking in @to.bookings { has_slot(@slots, @to, booking) }
  claim every later in 0..@slots.size {
    every at in 0..later { @slots[at].soonest.leaves <= @slots[later].soonest.leaves }
  }
  claim @latest_entry_so_far.size == @slots.size
    and every at, time in @latest_entry_so_far { is_latest_entry(@slots, at, time) }

spec fn is_latest_entry(slots: [Slot], last: Int, time: Int) -> Bool {
  last < slots.size
    and (every at in 0..=last { slots[at].latest.arrives <= time })
    and any at in 0..=last { slots[at].latest.arrives == time }
}

fn latest_entries_so_far(slots: [Slot]) -> List<Time> {
  claim result.size == slots.size and every at, time in result { is_latest_entry(slots, at, time) }

  var times = List<Time>()
  for slot in slots {
    times.push(max(slot.latest.arrives, times.last() else slot.latest.arrives))
  }

  times
}

spec fn Slot.is_of(self, to: Port, booking: Booking) -> Bool {
  keeps_to(booking, @soonest.arrives, @soonest.leaves)
    and suits_port(to, @soonest.arrives, @soonest.leaves)
    and keeps_to(booking, @latest.arrives, @latest.leaves)
    and suits_port(to, @latest.arrives, @latest.leaves)
    and every call: Call {
      if keeps_to(booking, call.arrives, call.leaves)
          and suits_port(to, call.arrives, call.leaves) {
        @spans(call)
      }
    }
}

spec fn Slot.spans(self, call: Call) -> Bool {
  @soonest.arrives <= call.arrives <= @latest.arrives
    and @soonest.leaves <= call.leaves <= @latest.leaves
}

// A booking that allows any call has a slot.
spec fn has_slot(slots: [Slot], to: Port, booking: Booking) -> Bool {
  every call: Call {
    if keeps_to(booking, call.arrives, call.leaves) and suits_port(to, call.arrives, call.leaves) {
      any slot in slots { slot.is_of(to, booking) }
    }
  }
}

pub fn Berth.new(to: Port) -> Berth {
  claim result.to == to

  tides = Tides {
    arrival: TideTable(to.arrival_tides),
    departure: TideTable(to.departure_tides),
    min_stay: to.min_stay,
  }

  var slots = List<Slot>()
  for booking in to.bookings {
    soonest = tides.first_call(booking.arrival.opens, booking.departure.opens) else continue
    latest = tides.last_call(booking.arrival.closes, booking.departure.closes) else continue
    slot = Slot { soonest, latest }
    if slot.is_in_time(soonest) { slots.push(slot) }
  }

  in_order = slots.sorted_by(slot => slot.soonest.leaves)
  Berth { to, tides, latest_entry_so_far: latest_entries_so_far(in_order), slots: in_order }
}

// She takes the call that leaves sooner, and on a tie the one that enters sooner.
fn Call.is_as_soon_as(self, other: Call) -> Bool {
  @leaves < other.leaves or (@leaves == other.leaves and @arrives <= other.arrives)
}

// Of the calls with the margin in hand, the one that leaves soonest, and then enters soonest.
pub fn Berth.soonest_call(self, landfall: Int, margin: Margin) -> Call? {
  claim if result is some(call) {
    is_soonest_call(@to, landfall, margin, call.arrives, call.leaves)
  }

  claim if result is none { is_shut_out(@to, landfall, margin) }

  // She passes up any tide that the delay would lose her.
  tide = try @tides.arrival.next_tide(landfall + margin)
  unbooked = try @tides.first_call(max(landfall, tide.opens), landfall)

  // With no margin the delayed call is the same one, so this only saves searching the tides again.
  delayed = if margin == 0 { unbooked } else { try @tides.first_call(landfall + margin, landfall) }
  prove every other: Call {
    if can_call(@to, landfall, margin, other.arrives, other.leaves) {
      unbooked.arrives <= other.arrives and unbooked.leaves <= other.leaves
    }
  }

  prove every other: Call {
    if can_call(@to, landfall, margin, other.arrives, other.leaves) {
      any slot in @slots { slot.spans(other) and slot.is_in_time(delayed) }
    }
  }

  var best: Call? = none
  for at, slot in @slots {
    invariant if best is some(so_far) {
      can_call(@to, landfall, margin, so_far.arrives, so_far.leaves)
    }

    invariant every done in 0..at {
      every other: Call {
        if @slots[done].spans(other)
            and @slots[done].is_in_time(delayed)
            and unbooked.arrives <= other.arrives
            and unbooked.leaves <= other.leaves {
          best is some(so_far) and so_far.is_as_soon_as(other)
        }
      }
    }

    // The delayed call only decides which bookings will do. Her times don't come from it.
    if not slot.is_in_time(delayed) { continue }

    // Neither this slot nor a later one can do better.
    if best is some(so_far) and (so_far == unbooked or so_far.leaves < slot.soonest.leaves) {
      break
    }

    // Both calls suit the tides and the stay, so the later entry and the later exit do too.
    call = Call {
      arrives: max(unbooked.arrives, slot.soonest.arrives),
      leaves: max(unbooked.leaves, slot.soonest.leaves),
    }

    // So does the call that she would make after the delay, which shows that she has the margin.
    spec late = Call {
      arrives: max(delayed.arrives, slot.soonest.arrives),
      leaves: max(delayed.leaves, slot.soonest.leaves),
    }

    prove suits_port(@to, late.arrives, late.leaves)
    prove share_a_tide(@to.arrival_tides, call.arrives, late.arrives)

    if best is some(so_far) and so_far.is_as_soon_as(call) { continue }
    best = call
  }

  best
}

pub spec fn can_be_away(to: Port, landfall: Int, margin: Int, away_by: Int) -> Bool {
  any call: Call {
    can_call(to, landfall, margin, call.arrives, call.leaves) and call.leaves <= away_by
  }
}

// She's planned to make the sooner of the two calls. After the delay, she leaves as late as she
// may.
proof fn is_away_under(
  to: Port,
  slot: Slot,
  unbooked: Call,
  tide: Window,
  landfall: Int,
  margin: Margin,
) {
  require any booking in to.bookings { slot.is_of(to, booking) }
  require suits_port(to, unbooked.arrives, unbooked.leaves)
  require slot.soonest.arrives <= unbooked.arrives, slot.soonest.leaves <= unbooked.leaves
  require to.arrival_tides.has(tide), tide.opens <= unbooked.arrives <= tide.closes
  require landfall <= unbooked.arrives, landfall + margin <= min(tide.closes, slot.latest.arrives)
  claim can_be_away(to, landfall, margin, unbooked.leaves)

  call = Call {
    arrives: min(unbooked.arrives, slot.latest.arrives),
    leaves: min(unbooked.leaves, slot.latest.leaves),
  }

  late = Call { arrives: min(tide.closes, slot.latest.arrives), leaves: slot.latest.leaves }
  prove suits_port(to, late.arrives, late.leaves)
  prove share_a_tide(to.arrival_tides, call.arrives, late.arrives)
  prove can_call(to, landfall, margin, call.arrives, call.leaves)
}

// The latest that she may be off a port, as she's planned to and after a delay.
pub data Deadline { planned: Time, delayed: Time }

pub fn Deadline.latest_landfall(self, margin: Margin) -> Int { min(@planned, @delayed - margin) }

// How late she may be off the port, if she's to be planned to leave it by `away_by`.
pub fn Berth.deadline(self, away_by: Int) -> Deadline? {
  claim every landfall: Int {
    every margin: Margin {
      if can_be_away(@to, landfall, margin, away_by) {
        result is some(due) and landfall <= due.planned and landfall + margin <= due.delayed
      }
    }
  }

  claim every landfall: Int {
    every margin: Margin {
      if result is some(due) and landfall <= due.planned and landfall + margin <= due.delayed {
        can_be_away(@to, landfall, margin, away_by)
      }
    }
  }

  unbooked = try @tides.last_call(away_by, away_by)
  tide = try @tides.arrival.last_tide(unbooked.arrives)
  in_time = @slots.partition_point(slot => slot.soonest.leaves <= away_by)
  booked = try @latest_entry_so_far.get(in_time - 1)

  prove every slot in @slots {
    every landfall: Int {
      every margin: Margin {
        if slot.soonest.leaves <= away_by
            and landfall <= unbooked.arrives
            and landfall + margin <= min(tide.closes, slot.latest.arrives) {
          can_be_away(@to, landfall, margin, away_by)
        }
      }
    }
  } by {
    if slot.soonest.leaves <= away_by
        and landfall <= unbooked.arrives
        and landfall + margin <= min(tide.closes, slot.latest.arrives) {
      is_away_under(@to, slot, unbooked, tide, landfall, margin)
    }
  }

  Deadline { planned: unbooked.arrives, delayed: min(tide.closes, booked) }
}

// The named booking is the first that the call keeps to with the margin in hand.
pub spec fn is_first_booking(
  to: Port,
  landfall: Int,
  margin: Int,
  arrives: Int,
  leaves: Int,
  named: Size,
) -> Bool {
  named < to.bookings.size
    and keeps_with_margin(to, to.bookings[named], landfall, margin, arrives, leaves)
    and every earlier in 0..named {
      not keeps_with_margin(to, to.bookings[earlier], landfall, margin, arrives, leaves)
    }
}

// The position of the booking that she calls under.
pub fn Berth.booking_for(self, landfall: Int, margin: Margin, call: Call) -> Size {
  proved require can_call(@to, landfall, margin, call.arrives, call.leaves)
  claim never panics
  claim is_first_booking(@to, landfall, margin, call.arrives, call.leaves, result)

  // This is the call that she would make after the delay, which never brings either time forward.
  late = @tides.first_call(max(landfall + margin, call.arrives), call.leaves)
    else panic("she has the margin")
  @to.bookings.find_where(booking => {
    booking.allows(call.arrives, call.leaves) and booking.allows(late.arrives, late.leaves)
  }) else panic("the call has a booking")
}
