import ./samples { Small, Span, booked_port, booking, model_allows, window, window_of, windows_of }
import ./voyage { Booking, Window, any_time }

fn times(to: Port, landfall: Int, margin: Margin = 0) -> (Int, Int)? {
  call = try Berth(to).soonest_call(landfall, margin)
  (Int(call.arrives), Int(call.leaves))
}

test "she's held in port for leave_from, and may leave at leave_by but no later" {
  to = booked_port([booking(window(100, 200), 180, 210)], min_stay: 60)
  expect [0, 130, 150, 151].map(landfall => times(to, landfall))
    == [(100, 180), (130, 190), (150, 210), none]
}

test "she waits outside for a booking that lets her leave sooner" {
  to = booked_port([booking(window(0, 100), 500), booking(window(200, 300), 400)])
  expect times(to, 50) == (200, 400)
}

test "of two bookings that let her leave together, she takes the one that lets her enter sooner" {
  to = booked_port([booking(window(200, 300), 400), booking(window(0, 100), 400)])
  expect times(to, 50) == (50, 400)
}

test "a booking that's too short for the stay or the tide is passed over" {
  bookings = [booking(window(100, 200), leave_by: 159), booking(window(700, 800))]
  expect times(booked_port(bookings, min_stay: 60), 0) == (700, 760)
  tides = [window(100, 110), window(160, 900)]
  expect times(booked_port(bookings, min_stay: 30, tides), 0) == (700, 730)
}

test "exactly the margin is enough, before closes and before leave_by" {
  limited = each(booking(window(100, 200)), booking(window(100, 900), leave_by: 260))
  to = booked_port([limited], min_stay: 60)
  expect [170, 171].map(landfall => times(to, landfall, 30)) == [(170, 230), none]
}

test "waiting outside counts toward the margin" {
  to = booked_port([booking(window(200, 200))])
  expect [80, 81].map(landfall => times(to, landfall, 120)) == [(200, 200), none]
}

test "she waits for a later tide if the delay would lose her this one, under any booking" {
  tides = [window(100, 130), window(800, 810)]
  closes = each(799, 800)
  to = booked_port([booking(window(0, closes)), booking(window(800, 900))], 0, tides)
  expect [100, 101].map(landfall => times(to, landfall, 30)) == [(100, 100), (800, 800)]
}

test "where tides overlap, one of them has to hold both entries" {
  to = booked_port([booking(any_time)], 0, [window(0, 110), window(100, 300)])
  expect [80, 81, 105].map(landfall => times(to, landfall, 30))
    == [(80, 80), (100, 100), (105, 105)]
}

test "after the delay she may leave on a later tide" {
  to = booked_port([booking(any_time)], 60, [window(0, 180), window(800, 810)])
  expect times(to, 120, 30) == (120, 180)
}

test "she lacks the margin if the delay would cost her the tide to leave on" {
  to = booked_port([booking(window(0, 200), leave_by: 799)], 60, [window(0, 180), window(800, 810)])
  expect [90, 91].map(landfall => times(to, landfall, 30)) == [(90, 150), none]
}

// She takes the call that leaves soonest, then the one that enters soonest, and then the first
// listed booking. This tries every minute, with each booking and tide to enter on that's `usable`.
fn model_choice(to: Port, landfall: Int, usable: [(Int, Window)]) -> (Int, Int, Int)? {
  for leaves in landfall..=60 {
    if not model_allows(to.departure_tides, leaves) { continue }
    for arrives in landfall..=leaves - to.min_stay {
      for (at, tide) in usable {
        if not model_allows([tide], arrives) { continue }
        booked = to.bookings[at]
        if model_allows([booked.arrival], arrives) and model_allows([booked.departure], leaves) {
          return (arrives, leaves, at)
        }
      }
    }
  }

  none
}

fn bookings_of(drafts: [(Span, Span?)]) -> List<Booking> {
  drafts.map(((arrival, departure)) => Booking {
    arrival: window_of(arrival),
    departure: departure.map(span => window_of(span)) else any_time,
  })
}

test "it takes the booking and the times that trying every minute does" (
  drafts: List<(Span, Span?)>,
  drawn_tides: List<Span>,
  stay: Small,
  drawn_margin: Small,
) {
  bookings = bookings_of(drafts)
  tides: List<Window> = if each(true, false) { windows_of(drawn_tides) } else { [any_time] }
  to = booked_port(bookings, stay, tides)
  margin = each(0, drawn_margin)
  var pairs = List<(Int, Window)>()
  for at, booked in bookings {
    for tide in tides {
      meet = tide.opens <= booked.arrival.closes and booked.arrival.opens <= tide.closes
      if meet { pairs.push((at, tide)) }
    }
  }

  for landfall in 0..=46 {
    choice = times(to, landfall, margin).map(((arrives, leaves)) => {
      taken = Berth(to).booking_for(landfall, margin, Call { arrives, leaves })
      (arrives, leaves, Int(taken))
    })

    usable = pairs.filter(pair => model_choice(to, landfall + margin, [pair]) is not none)
    expect choice == model_choice(to, landfall, usable)
  }
}

test "a deadline allows just the landfalls from which she's away in time" (
  drafts: List<(Span, Span?)>,
  drawn_tides: List<Span>,
  stay: Small,
  margin: Small,
) {
  tides: List<Window> = if each(true, false) { windows_of(drawn_tides) } else { [any_time] }
  to = booked_port(bookings_of(drafts), stay, tides)
  port_berth = Berth(to)
  for landfall in -16..=46 {
    soonest = port_berth.soonest_call(landfall, margin)
    for away_by in 0..=60 {
      is_allowed = port_berth.deadline(away_by) is some(due)
        and landfall <= min(due.planned, due.delayed - margin)
      expect is_allowed == (soonest is some(call) and call.leaves <= away_by)
    }
  }
}
