// What the port agents are told of each call: its booking, and its times by the port's clocks.
import time { Offset }
import ./berth { Berth, Call, is_first_booking }
import ./comparison { Comparison }
import ./timetable { Passage, has_margin }
import ./voyage { Margin, Port, Time, any_time, is_within }

// `clock` is what a clock shows that's `offset` minutes ahead of UTC.
pub data LocalTime { clock: Time, offset: Offset }

// `booking` is a position in the port's bookings.
pub data ListedCall { booking: Size, arrives: LocalTime, leaves: LocalTime, stay: Int }

// It's the same moment, at the offset that's wanted unless that would take it off the calendar.
spec fn shows(local: LocalTime, utc: Int, wanted: Int) -> Bool {
  local.clock - local.offset == utc
    and local.offset == if any_time.opens <= utc + wanted <= any_time.closes { wanted } else { 0 }
}

fn local_time(utc: Time, offset: Offset) -> LocalTime {
  clock = Time.of(utc + offset) else return LocalTime { clock: utc, offset: 0 }
  LocalTime { clock, offset }
}

spec fn describes(call: ListedCall, to: Port, margin: Int, passage: Passage) -> Bool {
  landfall = passage.departs + passage.pace.minutes
  is_first_booking(to, landfall, margin, passage.arrives, passage.leaves, call.booking)
    and shows(call.arrives, passage.arrives, to.bookings[call.booking].arrival_offset)
    and shows(call.leaves, passage.leaves, to.bookings[call.booking].departure_offset)
    and call.stay == passage.leaves - passage.arrives
}

fn listed_call(to: Port, margin: Margin, passage: Passage) -> ListedCall {
  proved require has_margin(to, margin, passage)
  proved require passage.departs >= any_time.opens and passage.pace.minutes >= 0
  claim never panics
  claim describes(result, to, margin, passage)

  call = Call { arrives: Time(passage.arrives), leaves: Time(passage.leaves) }
  booking = Berth(to).booking_for(passage.departs + passage.pace.minutes, margin, call)
  ListedCall {
    booking,
    arrives: local_time(call.arrives, to.bookings[booking].arrival_offset),
    leaves: local_time(call.leaves, to.bookings[booking].departure_offset),
    stay: passage.stay(),
  }
}

pub fn list_calls(comparison: Comparison) -> List<ListedCall> {
  claim result.size == comparison.voyage.legs.size
  claim every at, call in result {
    describes(
      call,
      comparison.voyage.legs[at].leg.to,
      comparison.margins[at],
      comparison.new_passages[at],
    )
  }

  legs = comparison.voyage.legs
  List.filled_by(legs.size, at => {
    listed_call(legs[at].leg.to, comparison.margins[at], comparison.new_passages[at])
  })
}

// The last port, if her stay there ends off its tides. She needs no tide to end the voyage, but its
// agent has to be told that she can't sail then.
pub fn port_left_off_tide(comparison: Comparison) -> read Port? {
  to = (try comparison.voyage.legs.last()).leg.to
  last = try comparison.new_passages.last()
  if is_within(to.listed_tides(), last.leaves) { none } else { to }
}
