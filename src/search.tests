import ./pricing { price }
import ./samples { Draft, cruise, deep_port, open_leg, tidal_port, voyage_of, window }
import ./samples { Limits, Small, booked_port, booking, model_allows, with_limits }
import ./timetable { first_fault, totals }
import ./voyage { Booking, Leg, Voyage, Window, any_time }

fn plan(legs: [Leg], margin: Margin = 0) -> List<Passage> {
  cheapest_timetable(price(cruise(legs)), List.filled(legs.size, margin))
}

fn speeds(passages: [Passage]) -> List<Int> { passages.map(passage => Int(passage.pace.speed)) }

test "spare time is spread so that the speed is steady" {
  short = open_leg(1000, deep_port([window(300, 700)], min_stay: 100))
  long = open_leg(2000, deep_port([window(1800, 1900)]))
  expect speeds(plan([short, long])) == [100, 100]
}

test "a window that closes early makes only its own leg fast" {
  short = open_leg(1000, deep_port([window(300, 400)], min_stay: 100))
  long = open_leg(2000, deep_port([window(1600, 1700)]))
  expect speeds(plan([short, long])) == [150, 100]
}

test "it hurries for an earlier tide if that saves more later" {
  tidal = open_leg(1000, tidal_port([any_time], [window(490, 500), window(740, 750)]))
  expect speeds(plan([tidal, open_leg(1000, deep_port([window(0, 1100)]))])) == [120, 100]
  expect speeds(plan([tidal, open_leg(1000, deep_port([window(0, 1500)]))])) == [80, 80]
}

test "she waits outside for a window, and in port for a tide" {
  tides = [window(1000, 1010), window(1700, 1710)]
  [passage] = plan([open_leg(1000, tidal_port([any_time], tides, 60))]) else panic("one leg")
  expect (passage.pace.speed, passage.waiting(), passage.stay()) == (80, 250, 700)
}

test "of the speeds that burn the same, it takes the one that ends soonest" {
  var asked = cruise([open_leg(1000, deep_port([any_time]))])
  asked.ship.burn_at_max_speed = 24  // The leg rounds to 1 kg up to 10.9 knots, and to 2 at 11.
  expect cheapest_timetable(price(asked), [0]).map(passage => (passage.pace.speed, passage.leaves))
    == [(109, 551)]
}

test "windows thousands of years apart cost nothing" {
  far = open_leg(1000, deep_port([window(500, 600), window(4_000_000_000, 4_100_000_000)]))
  expect speeds(plan([far, open_leg(1000, deep_port([any_time]))])) == [80, 80]
}

test "a window can be made with no minute to spare, but not a minute sooner" {
  first = open_leg(1000, deep_port([any_time], min_stay: 10))
  expect speeds(plan([first, open_leg(1000, deep_port([window(610, 610)]))])) == [200, 200]
  expect plan([first, open_leg(1000, deep_port([window(0, 609)]))]) fails DeadEnd {
    leg: 1,
    landfall: 610,
  }
}

test "a voyage can end in the last minute of the year 9999, but no later" {
  last_hour = [window(any_time.closes - 59, any_time.closes)]
  expect plan([open_leg(1000, deep_port(last_hour, min_stay: 59))])[0].leaves == any_time.closes
  expect plan([open_leg(1000, deep_port(last_hour, min_stay: 60))]) fails DeadEnd {
    leg: 0,
    landfall: 300,
  }
}

test "she hurries to be away by leave_by, and makes up for being held until leave_from" {
  last = open_leg(1000, deep_port([window(0, 1400)]))
  early = booked_port([booking(any_time, leave_by: 500)], min_stay: 100)
  expect speeds(plan([open_leg(1000, early), last])) == [150, 80]
  held = booked_port([booking(any_time, leave_from: 1000)], min_stay: 100)
  expect speeds(plan([open_leg(1000, held), last])) == [80, 150]
}

test "she hurries for a margin, which isn't added to her times or carried to the next leg" {
  first = open_leg(1000, deep_port([window(0, 600)], min_stay: 100))
  second = open_leg(1000, deep_port([window(0, 1300)]))
  expect plan([first, second], 100).map(passage => (passage.arrives, passage.leaves))
    == [(500, 600), (1200, 1200)]
}

test "a margin can be had flat out, but not a minute more" {
  legs = [open_leg(1000, deep_port([window(0, 330)]))]
  expect speeds(plan(legs, 30)) == [200]
  expect plan(legs, 31) fails DeadEnd { leg: 0, .. }
}

// Every pair of minutes at which she may enter on the tide, and leave, under the booking.
fn model_calls(to: Port, booked: Booking, tide: Window) -> List<(Int, Int)> {
  horizon = 100
  var calls = List<(Int, Int)>()
  for arrives in booked.arrival.opens..=booked.arrival.closes {
    if not model_allows([tide], arrives) { continue }
    for leaves in arrives + to.min_stay..horizon {
      if model_allows([booked.departure], leaves) and model_allows(to.departure_tides, leaves) {
        calls.push((arrives, leaves))
      }
    }
  }

  calls
}

// The least fuel of any timetable with the margins and the soonest end for that fuel, or none if
// there's no such timetable. It tries every wait, every booking and every stay.
fn model_best(voyage: PricedVoyage, margins: [Margin]) -> (Int, Int)? {
  var leaving = Map.of_pairs([(0, 0)])
  for at, priced in voyage.legs {
    var landfalls = Map<Int, Int>()
    for departs, fuel in leaving {
      for pace in priced.paces {
        keep_least(edit landfalls, departs + pace.minutes, fuel + pace.fuel)
      }
    }

    leaving = Map()
    for booked in priced.leg.to.bookings {
      for tide in priced.leg.to.arrival_tides {
        calls = model_calls(priced.leg.to, booked, tide)
        for landfall, fuel in landfalls {
          if not calls.any(((arrives, _)) => arrives >= landfall + margins[at]) { continue }
          for (arrives, leaves) in calls {
            if arrives >= landfall { keep_least(edit leaving, leaves, fuel) }
          }
        }
      }
    }
  }

  leaving.map((ends, fuel) => (fuel, ends)).min()
}

fn keep_least(edit fuels: Map<Int, Int>, minute: Int, fuel: Int) {
  edit least = fuels.get_or_insert(minute, fuel)
  least = min(least, fuel)
}

fn expect_model_best(take asked: Voyage, burn: Int, drawn: [Small] = [0, 0, 0]) {
  asked.ship.burn_at_max_speed = burn
  voyage = price(asked)
  margins = drawn[..asked.legs.size].map(minutes => Margin(minutes))
  best = model_best(voyage, margins) else {
    expect cheapest_timetable(voyage, margins) fails DeadEnd { .. }
    return
  }

  passages = cheapest_timetable(voyage, margins)
  expect first_fault(voyage, passages) is none
  expect (totals(passages).fuel, passages[passages.size - 1].leaves) == best
}

// At the lower burn a leg takes only a few kilograms, so many timetables tie on fuel.
test "it finds what trying every timetable finds" (drafts: [Draft; 3]) {
  expect_model_best(voyage_of(drafts[..each(1, 2, 3)]), each(10_000_000, 1000))
}

test "it does so when the bookings limit her leaving" (drafts: [Draft; 3], limits: [Limits; 3]) {
  asked = with_limits(voyage_of(drafts[..each(1, 2, 3)]), limits)
  expect_model_best(asked, each(10_000_000, 1000))
}

test "it does so with margins" (drafts: [Draft; 3], limits: [Limits; 3], margins: [Small; 3]) {
  var asked = voyage_of(drafts[..each(1, 2, 3)])
  if each(false, true) { asked = with_limits(asked, limits) }
  expect_model_best(asked, each(10_000_000, 1000), margins)
}
