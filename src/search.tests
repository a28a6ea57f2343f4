import ./pricing { price }
import ./samples { cruise, deep_port, open_leg, tidal_port, window }
import ./timetable { first_fault, totals }
import ./voyage { Leg, Ship, SlowZone, Voyage, Window, any_time }

fn plan(legs: [Leg]) -> List<Passage> { cheapest_timetable(price(cruise(legs))) }
fn speeds(passages: [Passage]) -> List<Int> { passages.map(passage => Int(passage.pace.speed)) }

test "spare time is spread so that the speed is steady" {
  short = open_leg(1000, deep_port([window(300, 700)], min_stay: 100))
  long = open_leg(2000, deep_port([window(1800, 1900)]))
  expect speeds(plan([short, long])) == [100, 100]
}

test "a window that closes early makes only its own leg fast" {
  short = open_leg(1000, deep_port([window(300, 400)], min_stay: 100))
  long = open_leg(2000, deep_port([window(1600, 1700)]))
  expect speeds(plan([short, long])) == [150, 100]
}

test "it hurries for an earlier tide if that saves more later" {
  tidal = open_leg(1000, tidal_port([any_time], [window(490, 500), window(740, 750)]))
  expect speeds(plan([tidal, open_leg(1000, deep_port([window(0, 1100)]))])) == [120, 100]
  expect speeds(plan([tidal, open_leg(1000, deep_port([window(0, 1500)]))])) == [80, 80]
}

test "she waits outside for a window, and in port for a tide" {
  tides = [window(1000, 1010), window(1700, 1710)]
  [passage] = plan([open_leg(1000, tidal_port([any_time], tides, 60))]) else panic("one leg")
  expect (passage.pace.speed, passage.waiting(), passage.stay()) == (80, 250, 700)
}

test "windows thousands of years apart cost nothing" {
  far = open_leg(1000, deep_port([window(500, 600), window(4_000_000_000, 4_100_000_000)]))
  expect speeds(plan([far, open_leg(1000, deep_port([any_time]))])) == [80, 80]
}

test "a window can be made with no minute to spare, but not a minute sooner" {
  first = open_leg(1000, deep_port([any_time], min_stay: 10))
  expect speeds(plan([first, open_leg(1000, deep_port([window(610, 610)]))])) == [200, 200]
  expect plan([first, open_leg(1000, deep_port([window(0, 609)]))]) fails Impossible { leg: 1 }
}

// The model's voyages are small enough to try every speed and every minute. Each window's place is
// drawn relative to its leg, so that most voyages can be sailed, and many only just.
type Small = Int where 0 <= it <= 15
type Draft { miles: Small, zone: (Small, Small)?, stay: Small, windows: Spans, tides: Spans? }
type Spans = [(Small, Small); 2]

fn voyage_of(drafts: [Draft]) -> Voyage {
  var legs = List<Leg>()
  for at, draft in drafts {
    windows = draft.windows.map(((start, size)) => window(at * 16 + start, at * 16 + start + size))
    tides: List<Window> = match draft.tides {
      some(spans) => [
        window(at * 16 + spans[0].0, at * 16 + spans[0].0 + spans[0].1),
        window(at * 16 + 12 + spans[1].0, at * 16 + 12 + spans[1].0 + spans[1].1),
      ]
      none => [any_time]
    }

    var leg = open_leg(draft.miles, tidal_port(windows, tides, draft.stay / 2))
    if draft.zone is some((miles, limit)) {
      leg.slow_zones.push(SlowZone { name: "Zone", distance: miles / 4, limit: 30 + limit * 5 })
    }

    legs.push(leg)
  }

  ship = Ship { min_speed: 40, max_speed: 100, burn_at_max_speed: 10_000_000 }
  Voyage { ship, from: "Home", departs: 0, legs }
}

fn model_allows(windows: [Window], minute: Int) -> Bool {
  windows.any(each_window => each_window.opens <= minute and minute <= each_window.closes)
}

// The least fuel of any timetable, or none if there isn't one. It tries every wait and every stay.
fn model_fuel(voyage: PricedVoyage) -> Int? {
  horizon = 100
  var leaving = Map.of_pairs([(0, 0)])
  for priced in voyage.legs {
    to = priced.leg.to
    var arriving = Map<Int, Int>()
    for departs, fuel in leaving {
      for pace in priced.paces {
        for minute in departs + pace.minutes..horizon {
          if model_allows(to.windows, minute) and model_allows(to.arrival_tides, minute) {
            keep_least(edit arriving, minute, fuel + pace.fuel)
          }
        }
      }
    }

    leaving = Map()
    for arrives, fuel in arriving {
      for minute in arrives + to.min_stay..horizon {
        if model_allows(to.departure_tides, minute) { keep_least(edit leaving, minute, fuel) }
      }
    }
  }

  leaving.values().min()
}

fn keep_least(edit fuels: Map<Int, Int>, minute: Int, fuel: Int) {
  edit least = fuels.get_or_insert(minute, fuel)
  least = min(least, fuel)
}

test "it finds what trying every timetable finds" (drafts: [Draft; 3]) {
  voyage = price(voyage_of(drafts[..each(1, 2, 3)]))
  least = model_fuel(voyage) else {
    expect cheapest_timetable(voyage) fails Impossible { .. }
    return
  }

  passages = cheapest_timetable(voyage)
  expect first_fault(voyage, passages) is none
  expect totals(passages).fuel == least
}
