// What it takes to sail a voyage, in the words of the voyage that was asked for. It says nothing of
// paces or fuel, and doesn't use `is_valid`, so that a mistake there can't hide a wrong refusal.
import ./berth { can_call }
import ./pricing { PricedVoyage, is_same_voyage }
import ./timetable { Passage, has_margins, has_more, is_valid }
import ./voyage { Leg, Margin, Ship, Speed, Time, Voyage, is_in, keeps_to_one }

// What a master is told for one leg.
pub data Order { speed: Speed, departs: Time, arrives: Time, leaves: Time }

spec fn can_obey(ship: Ship, leg: Leg, order: Order) -> Bool {
  ship.min_speed <= order.speed <= ship.max_speed
    and order.arrives - order.departs >= leg.sailing_minutes(order.speed)
    and order.leaves - order.arrives >= leg.to.min_stay
    and keeps_to_one(leg.to.bookings, order.arrives, order.leaves)
    and is_in(leg.to.arrival_tides, order.arrives)
    and is_in(leg.to.departure_tides, order.leaves)
}

pub spec fn can_be_sailed_by(asked: Voyage, orders: [Order]) -> Bool {
  orders.size == asked.legs.size and every at, order in orders {
    can_obey(asked.ship, asked.legs[at], order)
      and order.departs == if at == 0 { asked.departs } else { orders[at - 1].leaves }
  }
}

pub spec fn leave_margins(asked: Voyage, margins: [Margin], orders: [Order]) -> Bool {
  orders.size == asked.legs.size and margins.size == orders.size and every at, order in orders {
    landfall = order.departs + asked.legs[at].sailing_minutes(order.speed)
    can_call(asked.legs[at].to, landfall, margins[at], order.arrives, order.leaves)
  }
}

// They leave her these margins, and another minute of one that's less than was asked for.
pub spec fn leave_more(asked: Voyage, margins: [Margin], orders: [Order]) -> Bool {
  leave_margins(asked, margins, orders) and any at, order in orders {
    landfall = order.departs + asked.legs[at].sailing_minutes(order.speed)
    margins[at] < asked.legs[at].margin
      and can_call(asked.legs[at].to, landfall, margins[at] + 1, order.arrives, order.leaves)
  }
}

// The same speeds and times, with each leg's minutes and fuel at that speed. It's always valid, so
// the search, which tries every valid timetable, leaves out no orders that the ship could obey.
// Only claims call it, but it isn't a `spec fn`, since its list has to fit the code's types.
pub fn as_timetable(asked: Voyage, voyage: PricedVoyage, orders: [Order]) -> List<Passage> {
  proved require is_same_voyage(asked, voyage) and can_be_sailed_by(asked, orders)
  claim never panics
  claim is_valid(voyage, result)
  claim every margins: List<Margin> {
    if leave_margins(asked, margins, orders) { has_margins(voyage, margins, result) }
  }

  claim every margins: List<Margin> {
    if leave_more(asked, margins, orders) { has_more(voyage, margins, result) }
  }

  List.filled_by(orders.size, at => Passage {
    departs: orders[at].departs,
    pace: voyage.legs[at].paces[orders[at].speed - voyage.ship.min_speed],
    arrives: orders[at].arrives,
    leaves: orders[at].leaves,
  })
}
