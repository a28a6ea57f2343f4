// Why a voyage can't be sailed. Margins have no part in that, since they're cut first.
import ./berth { Call, is_shut_out, suits_port }
import ./voyage { Port, Time, any_time, first_within, is_booked, is_in, is_off_tide }

// No timetable gets past the port at the end of this leg.
pub data Impossible { leg: Size, obstacle: Obstacle }

// A time here is the soonest that any timetable could manage.
pub type Obstacle =
  | windows_miss_tides
  | too_late(landfall: Int)
  | no_tide(ready: Time)
  | past_calendar(ready: Int)
  | no_booking(landfall: Int)

spec fn lets_in(to: Port, time: Int) -> Bool {
  is_booked(to.bookings, time) and is_in(to.arrival_tides, time)
}

// What the user is told is true of the port.
pub spec fn has_obstacle(to: Port, obstacle: Obstacle) -> Bool {
  match obstacle {
    :windows_miss_tides => every time: Int { not lets_in(to, time) }
    :too_late(landfall) => every time: Int {
      if time >= landfall { not lets_in(to, time) }
    }
    :no_tide(ready) => is_off_tide(to.departure_tides, ready)
      and every tide in to.departure_tides { tide.closes < ready }
    :past_calendar(ready) => ready > any_time.closes
    // She could make a call, but for the bookings' limits on leaving.
    :no_booking(landfall) => is_shut_out(to, landfall, 0) and any call: Call {
      landfall <= call.arrives
        and is_booked(to.bookings, call.arrives)
        and suits_port(to, call.arrives, call.leaves)
    }
  }
}

// Why a ship that's off the port at `landfall` can't call there, even with no margin.
pub fn find_obstacle(to: Port, landfall: Int) -> Obstacle {
  proved require is_shut_out(to, landfall, 0)
  claim has_obstacle(to, result)

  allowed = to.allowed_windows()
  if allowed.is_empty() { return :windows_miss_tides }
  arrives = first_within(allowed, landfall) else return :too_late(landfall)
  ready = arrives + to.min_stay
  if first_within(to.departure_tides, ready) is some(leaves) {
    spec call = Call { arrives, leaves }
    prove is_booked(to.bookings, call.arrives) and suits_port(to, call.arrives, call.leaves)
    return :no_booking(landfall)
  }

  if ready > any_time.closes { :past_calendar(ready) } else { :no_tide(ready) }
}
