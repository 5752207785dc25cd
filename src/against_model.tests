// The proofs compare the code with the spec functions in safety.stet. This compares it with a model
// that shares nothing with those, so it would notice a mistake that's in both.
import random
import ./calendar { Calendar }
import ./model { Visit, last_start }
import ./random_lab { booking_for, lab_for, minute, random_visit, random_world }
import ./search { first_opening }
import ./status { status_of }

test "the service books, refuses and offers times as the model does" (seed: u64) {
  var rng = random.new(seed), calendar = Calendar {}, visits = List<Visit>()
  world = random_world(edit rng)
  lab = lab_for(world)
  for _ in 0..12 {
    visit = random_visit(edit rng, 0)
    fit = world.first_fit(visit, visits)
    expect first_opening(lab, calendar, booking_for(visit), minute(last_start))?.period
      == fit.map(booking_for)?.period

    planned = calendar.book(lab, "{visits.size}", "ann", booking_for(visit))
    expect (planned is :ready(_)) == (fit == visit)
    if planned is :ready(booking) {
      booked = Visit { ..visit, pairs: booking.people.map(person => person.goggles?.to_int()) }
      expect world.allows(booked, visits)
      visits.push(booked)
    }
  }

  // After the officer changes every record, just the bookings that the model objects to are
  // suspended.
  changed = random_world(edit rng)
  changed_lab = lab_for(changed)
  for id, visit in visits {
    status = status_of(changed_lab, calendar, "{id}", booking_for(visit), minute(0))
    expect (status is :confirmed) == changed.allows(visit, copy visits[..id] + visits[id + 1..])
  }
}
