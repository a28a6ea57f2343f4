import ./pricing { price }
import ./samples { cruise, deep_port, open_leg, window }
import ./voyage { Leg, Time }

// It takes from 300 to 750 minutes.
fn leg_until(closes: Time, margin: Margin) -> Leg {
  open_leg(1000, deep_port([window(0, closes)]), margin)
}

fn margins_and_speeds(legs: [Leg], limit: Int? = none) -> (List<Int>, List<Int>) {
  plan = plan_voyage(price(cruise(legs)), limit)
  (plan.margins.map(margin => Int(margin)), plan.passages.map(passage => Int(passage.pace.speed)))
}

test "a margin that can't be had even flat out gives way" {
  expect margins_and_speeds([leg_until(600, 300)]) == ([300], [200])
  expect margins_and_speeds([leg_until(600, 301)]) == ([0], [100])
}

test "a margin may use all the fuel that's allowed, but no more" {
  expect margins_and_speeds([leg_until(600, 200)], limit: 11_250) == ([200], [150])
  expect margins_and_speeds([leg_until(600, 200)], limit: 11_249) == ([0], [100])
}

test "a refusal is the same with margins as without" {
  margin = each(0, 30, 1440)
  expect margins_and_speeds([leg_until(300, margin), leg_until(599, margin)]) fails Impossible {
    leg: 1,
    obstacle: :too_late(600),
  }
}
