import ./pricing { price }
import ./samples {
  Draft, Limits, Small, cruise, deep_port, open_leg, voyage_of, window, with_limits,
}
import ./voyage { Leg, Time }

// It takes from 300 to 750 minutes.
fn leg_until(closes: Time, margin: Margin) -> Leg {
  open_leg(1000, deep_port([window(0, closes)]), margin)
}

fn margins_and_speeds(legs: [Leg], limit: Int? = none) -> (List<Int>, List<Int>) {
  plan = plan_voyage(price(cruise(legs)), limit)
  (plan.margins.map(margin => Int(margin)), plan.passages.map(passage => Int(passage.pace.speed)))
}

test "a margin that can't be had even flat out is cut" {
  expect margins_and_speeds([leg_until(600, 300)]) == ([300], [200])
  expect margins_and_speeds([leg_until(600, 301)]) == ([300], [200])
}

test "a margin may use all the fuel that's allowed, but no more" {
  expect margins_and_speeds([leg_until(600, 200)], limit: 11_250) == ([200], [150])
  expect margins_and_speeds([leg_until(600, 200)], limit: 11_249) == ([197], [149])
}

test "the other legs keep theirs" {
  legs = [leg_until(600, 100), leg_until(1100, 501), leg_until(1700, 100)]
  expect margins_and_speeds(legs).0 == [100, 500, 100]
}

test "if the fuel will pay for either of two margins, the earlier leg keeps its own" {
  first = open_leg(1000, deep_port([window(600, 600)]), 100)
  legs = [first, leg_until(1200, 100)]
  expect margins_and_speeds(legs, limit: 14_400) == ([100, 100], [120, 120])
  expect margins_and_speeds(legs, limit: 14_399) == ([100, 95], [120, 119])
}

test "a later leg's whole margin comes before part of an earlier one's" {
  first = open_leg(1000, deep_port([window(600, 600)]), 400)
  expect margins_and_speeds([first, leg_until(1200, 100)], limit: 14_400).0 == [100, 100]
}

test "of two margins that are cut, the earlier gets the fuel" {
  first = open_leg(1000, deep_port([window(600, 600)]), 400)
  expect margins_and_speeds([first, leg_until(1200, 400)], limit: 16_250).0 == [200, 0]
}

test "a margin is cut if the only booking that leaves it would lose her the next port" {
  first = open_leg(1000, deep_port([window(0, 300), window(900, 900)]), 30)
  expect margins_and_speeds([first, leg_until(1200, 0)]) == ([30, 0], [80, 200])
  expect margins_and_speeds([first, leg_until(1199, 30)]) == ([0, 30], [200, 80])
}

test "a refusal is the same with margins as without" {
  margin = each(0, 30, 1440)
  expect margins_and_speeds([leg_until(300, margin), leg_until(599, margin)]) fails Impossible {
    leg: 1,
    obstacle: :too_late(600),
  }
}

fn least_fuel(voyage: PricedVoyage, margins: [Margin]) -> Int? {
  totals(cheapest_timetable(voyage, margins) catch _ { return none }).fuel
}

fn can_afford(voyage: PricedVoyage, limit: Int?, margins: [Margin]) -> Bool {
  least_fuel(voyage, margins) is some(fuel) and fuel <= (limit else fuel)
}

test "it keeps the margins that a whole search for each leg and minute would" (
  drafts: [Draft; 3],
  limits: [Limits; 3],
  wanted: [Small; 3],
  spare: Small,
) {
  var asked = voyage_of(drafts)
  if each(false, true) { asked = with_limits(asked, limits) }
  for at in 0..3 { asked.legs[at].margin = wanted[at] }
  voyage = price(asked)

  var kept: List<Margin> = [0, 0, 0]
  plain = least_fuel(voyage, kept) else {
    expect plan_voyage(voyage, none) fails Impossible { .. }
    return
  }

  limit: Int? = if each(false, true) { plain + plain * spare / 10 } else { none }
  for at in 0..3 {
    kept[at] = wanted[at]
    if not can_afford(voyage, limit, kept) { kept[at] = 0 }
  }

  for at in 0..3 {
    kept[at] = wanted[at]
    while not can_afford(voyage, limit, kept) { kept[at] -= 1 }
  }

  expect plan_voyage(voyage, limit)
    == Plan { margins: kept, passages: cheapest_timetable(voyage, kept) }
}
