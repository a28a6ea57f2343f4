// The new timetable beside the old module's, for one voyage.
import ./berth { Call }
import ./orders { Order, as_timetable, can_be_sailed_by, leave_margins, leave_more }
import ./pricing { PricedVoyage, has_estimated_fuel, is_same_voyage, price }
import ./refusal { Impossible, has_obstacle }
import ./search { calls_soonest }
import ./shore { is_old_modules, old_timetable }
import ./timetable { Fault, Passage, Totals, first_fault, totals }
import ./timetable { has_margin, has_sailing_and_stays, fuel_of, is_unbeaten, is_valid }
import ./voyage { Leg, Margin, Voyage, is_in, keeps_to }
import ./weather { Plan, is_affordable, plan_voyage }

pub type Comparison {
  pub readonly voyage: PricedVoyage,
  pub readonly margins: List<Margin>,  // What the new timetable has in hand on each leg.
  pub readonly new_passages: List<Passage>,
  pub readonly old_passages: List<Passage>,
  pub readonly old_fault: Fault?,  // The first rule that the old timetable breaks.
  pub readonly new_totals: Totals,
  pub readonly old_fuel: Int,
}
  claim is_valid(@voyage, @new_passages) and is_unbeaten(@voyage, @margins, @new_passages)
  claim calls_soonest(@voyage.legs, @margins, @new_passages)
  claim (@old_fault is none) == is_valid(@voyage, @old_passages)
  claim @new_totals.fuel == fuel_of(@new_passages) and @old_fuel == fuel_of(@old_passages)

  // The new timetable never burns more than a valid old one.
  claim if @old_fault is none { @new_totals.fuel <= @old_fuel }

  // Sailing, waiting and port minutes add up exactly to the voyage.
  claim if @new_passages.last() is some(last) {
    @new_totals.sailing + @new_totals.waiting + @new_totals.in_port == last.leaves - @voyage.departs
  }

  // Each is the total of its own kind of minute, so none can make up for another.
  claim has_sailing_and_stays(@new_totals, @new_passages)

// If the leg takes `delay` minutes longer, the booking that she was to use can still take her, on
// the tide that she was to enter on.
spec fn keeps_berth(leg: Leg, passage: Passage, delay: Int) -> Bool {
  any booking in leg.to.bookings {
    keeps_to(booking, passage.arrives, passage.leaves) and any late: Call {
      late.arrives >= passage.departs + passage.pace.minutes + delay
        and keeps_to(booking, late.arrives, late.leaves)
        and late.leaves - late.arrives >= leg.to.min_stay
        and is_in(leg.to.departure_tides, late.leaves)
        and any tide in leg.to.arrival_tides {
          tide.opens <= passage.arrives <= tide.closes and tide.opens <= late.arrives <= tide.closes
        }
    }
  }
}

pub fn compare(asked: Voyage) -> Comparison {
  // 1. Where the figures come from. Comparison's claims are about its own fields, and these tie
  // them to what was asked, and to what the C module answered.
  claim if succeeds { is_same_voyage(asked, result.voyage) }
  claim if succeeds {
    every priced in result.voyage.legs { has_estimated_fuel(asked.ship, priced) }
  }

  claim if succeeds { is_old_modules(asked, result.old_passages) }
  claim if succeeds {
    result.old_fault == first_fault(result.voyage, result.old_passages)
  }

  // 2. The timetable. These say what must never happen to the ship, straight from the voyage that
  // was asked for, and without `is_valid`.
  claim if succeeds { result.new_passages.size == asked.legs.size }

  // She's never aground.
  claim if succeeds {
    every at, passage in result.new_passages {
      to = asked.legs[at].to
      to.arrival_tides.any(tide => tide.opens <= passage.arrives <= tide.closes)
        and to.departure_tides.any(tide => tide.opens <= passage.leaves <= tide.closes)
    }
  }

  // She's never turned away, never leaves with passengers still ashore, and never outstays the
  // booking that she came in on.
  claim if succeeds {
    every at, passage in result.new_passages {
      any booking in asked.legs[at].to.bookings {
        booking.arrival.opens <= passage.arrives <= booking.arrival.closes
          and booking.departure.opens <= passage.leaves <= booking.departure.closes
      }
    }
  }

  // She never starts a leg before the voyage does, or before the last port's stay is over.
  claim if succeeds {
    every at, passage in result.new_passages {
      passage.departs
        >= if at == 0 {
          Int(asked.departs)
        } else {
          result.new_passages[at - 1].arrives + asked.legs[at - 1].to.min_stay
        }
    }
  }

  // The stay that's shown is never short, even in the last port, and the wait is never negative.
  claim if succeeds {
    every at, passage in result.new_passages {
      passage.stay() >= asked.legs[at].to.min_stay and passage.waiting() >= 0
    }
  }

  // She's never given a speed that she can't hold, or less time than the leg takes at that speed.
  claim if succeeds {
    every at, passage in result.new_passages {
      asked.ship.min_speed <= passage.pace.speed <= asked.ship.max_speed
        and passage.arrives - passage.departs >= asked.legs[at].sailing_minutes(passage.pace.speed)
    }
  }

  // 3. Margins. A head wind never loses her the berth or the tide, if it's within the margin that
  // she kept.
  claim if succeeds {
    every at, passage in result.new_passages {
      keeps_berth(asked.legs[at], passage, result.margins[at])
    }
  }

  // No leg keeps more than the margin that was asked for.
  claim if succeeds {
    every at, leg in asked.legs { result.margins[at] <= leg.margin }
  }

  // She never goes without one when there are orders that leave her them all, unless those would
  // burn more than a valid old timetable.
  claim every orders: List<Order> {
    wanted = asked.legs.map(leg => leg.margin)
    if succeeds and can_be_sailed_by(asked, orders) and leave_margins(asked, wanted, orders) {
      result.margins == wanted
        or (result.old_fault is none
          and fuel_of(as_timetable(asked, result.voyage, orders)) > result.old_fuel)
    }
  }

  // No margin is cut further than it has to be. Orders that leave her more of one, and no less of
  // any other, would burn more than a valid old timetable.
  claim every orders: List<Order> {
    if succeeds and can_be_sailed_by(asked, orders) and leave_more(asked, result.margins, orders) {
      result.old_fault is none
        and fuel_of(as_timetable(asked, result.voyage, orders)) > result.old_fuel
    }
  }

  // 4. Fuel. She's never made to burn more than other orders would, if they leave her the same
  // margins.
  claim every orders: List<Order> {
    if succeeds
        and can_be_sailed_by(asked, orders)
        and leave_margins(asked, result.margins, orders) {
      result.new_totals.fuel <= fuel_of(as_timetable(asked, result.voyage, orders))
    }
  }

  // On a voyage with no margins, no orders at all would burn less.
  claim every orders: List<Order> {
    if succeeds and can_be_sailed_by(asked, orders) and asked.legs.all(leg => leg.margin == 0) {
      result.new_totals.fuel <= fuel_of(as_timetable(asked, result.voyage, orders))
    }
  }

  // 5. Refusals. She's never kept at home when there are orders that she could obey, whatever
  // margins were asked for.
  claim every orders: List<Order> {
    if can_be_sailed_by(asked, orders) { succeeds }
  }

  // If she is kept at home, the reason that's given is true of the port that's named.
  claim if fails Impossible { leg, obstacle } {
    leg < asked.legs.size and has_obstacle(asked.legs[leg].to, obstacle)
  }

  voyage = price(asked)
  prove every orders: List<Order> {
    if can_be_sailed_by(asked, orders) { is_valid(voyage, as_timetable(asked, voyage, orders)) }
  }

  prove asked.legs.map(leg => leg.margin) == voyage.legs.map(priced => priced.leg.margin)
  old_passages = old_timetable(asked)
  old_fault = first_fault(voyage, old_passages)
  old_fuel = totals(old_passages).fuel
  limit: Int? = if old_fault is none { old_fuel } else { none }
  Plan { margins, passages: new_passages } = plan_voyage(voyage, limit)
  prove every at, passage in new_passages { has_margin(asked.legs[at].to, margins[at], passage) }
  prove every at, passage in new_passages { keeps_berth(asked.legs[at], passage, margins[at]) }
  prove every orders: List<Order> {
    if can_be_sailed_by(asked, orders) and leave_more(asked, margins, orders) {
      not is_affordable(voyage, limit, as_timetable(asked, voyage, orders))
    }
  }

  new_totals = totals(new_passages)
  Comparison { voyage, margins, new_passages, old_passages, old_fault, new_totals, old_fuel }
}
