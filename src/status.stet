// Whether a saved booking may go ahead. This is worked out from the officer's records each time,
// and never stored, so it can't be out of date.
import ./booking { Booking }
import ./calendar { Calendar }
import ./lab { Lab }
import ./safety { Obstacle, obstacle }

// A suspended booking keeps all that it has, and its beams still count, since its people may not
// have heard.
pub type Status = confirmed | suspended(Obstacle) | ended

pub fn status_of(lab: Lab, calendar: Calendar, id: Str, booking: Booking, now: Moment) -> Status {
  claim (result is :ended) == (booking.period.end <= now)
  claim if now < booking.period.end {
    (result is :confirmed) == calendar.is_safe(lab, id, booking.rest(now))
  }

  if booking.period.end <= now { return :ended }
  rest = booking.rest(now)
  found = obstacle(lab, rest, calendar.others(rest.period, except: id)) else return :confirmed
  :suspended(found)
}
