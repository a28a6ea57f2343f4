// A timetable has a passage for each leg. This module says what makes one valid.
import ./berth { can_call }
import ./pricing { Pace, PricedLeg, PricedVoyage }
import ./voyage { Margin, Port, any_time, is_booked, is_in, is_off_tide, is_within, keeps_to_one }

// One leg and the stay that follows it. The ship sails as soon as she departs, waits outside the
// port until she arrives, and is in port until she leaves. These are Ints and not Times, since a
// late timetable from the old module may run off the end of the calendar.
pub data Passage { departs: Int, pace: Pace, arrives: Int, leaves: Int }

pub fn Passage.waiting(self) -> Int { @arrives - @departs - @pace.minutes }
pub fn Passage.stay(self) -> Int { @leaves - @arrives }

pub spec fn keeps_rules(priced: PricedLeg, passage: Passage) -> Bool {
  priced.paces.has(passage.pace)
    and passage.departs + passage.pace.minutes <= passage.arrives
    and keeps_to_one(priced.leg.to.bookings, passage.arrives, passage.leaves)
    and is_in(priced.leg.to.arrival_tides, passage.arrives)
    and passage.leaves - passage.arrives >= priced.leg.to.min_stay
    and is_in(priced.leg.to.departure_tides, passage.leaves)
}

// Each leg has a passage that keeps the rules, and starts when the last one ends.
pub spec fn can_sail(legs: [PricedLeg], departs: Int, passages: [Passage]) -> Bool {
  passages.size == legs.size and every at, passage in passages {
    keeps_rules(legs[at], passage)
      and passage.departs == if at == 0 { departs } else { passages[at - 1].leaves }
  }
}

pub spec fn is_valid(voyage: PricedVoyage, passages: [Passage]) -> Bool {
  can_sail(voyage.legs, voyage.departs, passages)
}

pub spec fn fuel_of(passages: [Passage]) -> Int { passages.sum(passage => Int(passage.pace.fuel)) }

pub spec fn end_of(departs: Int, passages: [Passage]) -> Int {
  if passages.size == 0 { departs } else { passages[passages.size - 1].leaves }
}

pub spec fn has_margin(to: Port, margin: Int, passage: Passage) -> Bool {
  can_call(to, passage.departs + passage.pace.minutes, margin, passage.arrives, passage.leaves)
}

// Each leg has its margin in hand. A timetable can be valid without that.
pub spec fn has_margins(voyage: PricedVoyage, margins: [Margin], passages: [Passage]) -> Bool {
  margins.size == voyage.legs.size
    and passages.size == margins.size
    and every at, passage in passages { has_margin(voyage.legs[at].leg.to, margins[at], passage) }
}

// It has these margins, and another minute of one that's less than was asked for.
pub spec fn has_more(voyage: PricedVoyage, margins: [Margin], passages: [Passage]) -> Bool {
  has_margins(voyage, margins, passages) and any at, passage in passages {
    margins[at] < voyage.legs[at].leg.margin
      and has_margin(voyage.legs[at].leg.to, margins[at] + 1, passage)
  }
}

// No valid timetable with these margins burns less, and none that burns the same ends sooner.
pub spec fn is_unbeaten(voyage: PricedVoyage, margins: [Margin], passages: [Passage]) -> Bool {
  every rival: List<Passage> {
    if is_valid(voyage, rival) and has_margins(voyage, margins, rival) {
      fuel_of(passages) <= fuel_of(rival)
        and if fuel_of(passages) == fuel_of(rival) {
          end_of(voyage.departs, passages) <= end_of(voyage.departs, rival)
        }
    }
  }
}

pub table Breach | message: Str {
  missed_window  | "misses every allowed window"
  short_stay     | "cuts the stay short"
  no_tide        | "has no tide to leave on"
  past_calendar  | "runs past the year 9999"
  off_booking    | "can't leave within its booking"
  wrong_start    | "starts from the wrong time"
  wrong_pace     | "has a speed, a time or a fuel figure that the ship can't meet"
}

pub data Fault { leg: Size, breach: Breach }

// What the user is told is true of the passage.
spec fn commits(priced: PricedLeg, departs: Int, passage: Passage, breach: Breach) -> Bool {
  to = priced.leg.to
  match breach {
    :missed_window =>
      not (is_booked(to.bookings, passage.arrives) and is_in(to.arrival_tides, passage.arrives))
    :short_stay => passage.leaves - passage.arrives < to.min_stay
    :no_tide => is_off_tide(to.departure_tides, passage.leaves)
    :past_calendar => passage.leaves > any_time.closes
    // This is only said of a call that breaks no other rule.
    :off_booking => not keeps_to_one(to.bookings, passage.arrives, passage.leaves)
      and is_booked(to.bookings, passage.arrives)
      and is_in(to.arrival_tides, passage.arrives)
      and passage.leaves - passage.arrives >= to.min_stay
      and is_in(to.departure_tides, passage.leaves)
    :wrong_start => passage.departs != departs
    :wrong_pace =>
      not priced.paces.has(passage.pace) or passage.arrives - passage.departs < passage.pace.minutes
  }
}

fn find_breach(priced: PricedLeg, departs: Int, passage: Passage) -> Breach? {
  claim (result is none) == (passage.departs == departs and keeps_rules(priced, passage))
  claim if result is some(breach) { commits(priced, departs, passage, breach) }

  to = priced.leg.to
  if passage.departs != departs { return :wrong_start }
  if not priced.paces.has(passage.pace) { return :wrong_pace }
  if passage.departs + passage.pace.minutes > passage.arrives { return :wrong_pace }
  if not to.bookings.any(booking => booking.arrival.has(passage.arrives)) { return :missed_window }
  if not is_within(to.arrival_tides, passage.arrives) { return :missed_window }
  if passage.leaves < passage.arrives + to.min_stay { return :short_stay }
  if passage.leaves > any_time.closes { return :past_calendar }
  if not is_within(to.departure_tides, passage.leaves) { return :no_tide }
  if not to.bookings.any(booking => booking.allows(passage.arrives, passage.leaves)) {
    return :off_booking
  }

  none
}

pub fn first_fault(voyage: PricedVoyage, passages: [Passage]) -> Fault? {
  require passages.size == voyage.legs.size
  claim (result is none) == is_valid(voyage, passages)

  // The leg that's named is the first one that can't be sailed as it's written.
  claim if result is some(fault) {
    fault.leg < passages.size
      and can_sail(voyage.legs[..fault.leg], voyage.departs, passages[..fault.leg])
      and not can_sail(voyage.legs[..fault.leg + 1], voyage.departs, passages[..fault.leg + 1])
  }

  // It does break the rule that's named.
  claim if result is some(fault) {
    departs = end_of(voyage.departs, passages[..fault.leg])
    commits(voyage.legs[fault.leg], departs, passages[fault.leg], fault.breach)
  }

  for at, passage in passages {
    departs = if at == 0 { voyage.departs } else { passages[at - 1].leaves }
    if find_breach(voyage.legs[at], departs, passage) is some(breach) {
      return Fault { leg: at, breach }
    }
  }

  none
}

pub data Totals { sailing: Int, waiting: Int, in_port: Int, fuel: Int }

// Waiting is what's left, since the three add up to the voyage.
pub spec fn has_sailing_and_stays(sums: Totals, passages: [Passage]) -> Bool {
  sums.sailing == passages.sum(passage => passage.pace.minutes)
    and sums.in_port == passages.sum(passage => passage.leaves - passage.arrives)
}

spec fn are_unbroken(passages: [Passage]) -> Bool {
  every at in 1..passages.size { passages[at].departs == passages[at - 1].leaves }
}

proof fn minutes_add_up(passages: [Passage]) {
  require passages.size > 0, are_unbroken(passages)
  claim passages.sum(passage => passage.pace.minutes)
      + passages.sum(passage => passage.arrives - passage.departs - passage.pace.minutes)
      + passages.sum(passage => passage.leaves - passage.arrives)
    == passages[passages.size - 1].leaves - passages[0].departs

  if passages.size > 1 { minutes_add_up(passages[..passages.size - 1]) }
}

pub fn totals(passages: [Passage]) -> Totals {
  claim result.fuel == fuel_of(passages) and has_sailing_and_stays(result, passages)

  // If each passage starts when the last one ends, every minute is counted once.
  claim if passages.size > 0 and are_unbroken(passages) {
    result.sailing + result.waiting + result.in_port
      == passages[passages.size - 1].leaves - passages[0].departs
  } by {
    if passages.size > 0 and are_unbroken(passages) { minutes_add_up(passages) }
  }

  Totals {
    sailing: passages.sum(passage => passage.pace.minutes),
    waiting: passages.sum(passage => passage.waiting()),
    in_port: passages.sum(passage => passage.stay()),
    fuel: passages.sum(passage => Int(passage.pace.fuel)),
  }
}
