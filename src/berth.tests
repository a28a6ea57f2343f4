import ./samples { Small, booked_port, booking, window }
import ./voyage { Booking, Window, any_time }

fn times(to: Port, landfall: Int) -> (Int, Int)? {
  call = try Berth(to).soonest_call(landfall)
  (Int(call.arrives), Int(call.leaves))
}

test "she's held in port for leave_from, and may leave at leave_by but no later" {
  to = booked_port([booking(window(100, 200), 180, 210)], min_stay: 60)
  expect [0, 130, 150, 151].map(landfall => times(to, landfall))
    == [(100, 180), (130, 190), (150, 210), none]
}

test "she waits outside for a booking that lets her leave sooner" {
  to = booked_port([booking(window(0, 100), 500), booking(window(200, 300), 400)])
  expect times(to, 50) == (200, 400)
}

test "of two bookings that let her leave together, she takes the one that lets her enter sooner" {
  to = booked_port([booking(window(200, 300), 400), booking(window(0, 100), 400)])
  expect times(to, 50) == (50, 400)
}

test "a booking that's too short for the stay or the tide is passed over" {
  bookings = [booking(window(100, 200), leave_by: 159), booking(window(700, 800))]
  expect times(booked_port(bookings, min_stay: 60), 0) == (700, 760)
  tides = [window(100, 110), window(160, 900)]
  expect times(booked_port(bookings, min_stay: 30, tides), 0) == (700, 730)
}

fn model_has(span: Window, minute: Int) -> Bool { span.opens <= minute and minute <= span.closes }

// The ticket's rule. It tries every minute to leave, then every minute to enter, then every
// booking.
fn model_choice(to: Port, landfall: Int) -> (Int, Int, Int)? {
  for leaves in landfall..=60 {
    if not to.departure_tides.any(tide => model_has(tide, leaves)) { continue }
    for arrives in landfall..=leaves - to.min_stay {
      if not to.arrival_tides.any(tide => model_has(tide, arrives)) { continue }
      for at, booked in to.bookings {
        if model_has(booked.arrival, arrives) and model_has(booked.departure, leaves) {
          return (arrives, leaves, at)
        }
      }
    }
  }

  none
}

fn span_of(span: (Small, Small)) -> Window { window(2 * span.0, 2 * span.0 + span.1) }

test "it takes the booking and the times that trying every minute does" (
  drafts: List<((Small, Small), (Small, Small)?)>,
  drawn_tides: List<(Small, Small)>,
  stay: Small,
) {
  bookings = drafts.map(((arrival, departure)) => Booking {
    arrival: span_of(arrival),
    departure: departure.map(span => span_of(span)) else any_time,
  })

  tides: List<Window> = if each(true, false) { drawn_tides.map(span_of) } else { [any_time] }
  to = booked_port(bookings, stay, tides)
  for landfall in 0..=46 {
    choice = times(to, landfall).map(((arrives, leaves)) => {
      (arrives, leaves, Int(to.find_booking(arrives, leaves) else panic("a call has a booking")))
    })

    expect choice == model_choice(to, landfall)
  }
}
