import ./samples { cruise, deep_port, open_leg }
import ./voyage { any_time }

test "a leg is priced at each tenth of a knot" {
  paces = price(cruise([open_leg(4800, deep_port([any_time]))])).legs[0].paces
  expect paces.size == 121
  expect paces[0] == Pace { speed: 80, minutes: 3600, fuel: 15_360 }
  expect paces[120] == Pace { speed: 200, minutes: 1440, fuel: 96_000 }
}
