import ./pricing { price }
import ./samples { cruise, deep_port, open_leg, window }

// The liner takes from 300 to 750 minutes over these 100 miles.
test "the later she starts the more she burns, and the margin comes off the time that she has" {
  voyage = price(cruise([open_leg(1000, deep_port([window(0, 1000)]))]))
  starts = ways_onward(voyage, [30])[0]
  expect starts.first() == WayOnward { latest: 670, fuel: 20_000 }
  expect starts.last() == WayOnward { latest: 220, fuel: 3200 }

  // Nothing that's beaten is kept, or the search would take exponential time.
  for at in 1..starts.size {
    expect starts[at].latest < starts[at - 1].latest and starts[at].fuel < starts[at - 1].fuel
  }
}
