// Whether a saved booking may go ahead. This is worked out from the officer's records each time,
// and never stored, so it can't be out of date.
import ./booking { Booking, Period }
import ./calendar { Calendar }
import ./lab { Lab }
import ./safety { Obstacle, obstacle }

// A suspended booking keeps all that it has, and its beams still count, since its people may not
// have heard.
pub type Status = confirmed | suspended(Obstacle) | ended

pub fn status_of(lab: Lab, calendar: Calendar, id: Str, booking: Booking, now: Moment) -> Status {
  claim (result is :ended) == (booking.period.end <= now)
  claim if now < booking.period.end {
    (result is :confirmed) == calendar.is_safe(lab, id, rest_of(booking, now))
  }

  if booking.period.end <= now { return :ended }
  rest = rest_of(booking, now)
  found = obstacle(lab, rest, calendar.others(rest.period, except: id)) else return :confirmed
  :suspended(found)
}

fn rest_of(booking: Booking, now: Moment) -> Booking {
  require now < booking.period.end
  claim result.period.start == max(booking.period.start, now)
  claim result.period.end == booking.period.end
  claim result == Booking { ..booking, period: result.period }

  Booking { ..booking, period: Period { ..booking.period, start: max(booking.period.start, now) } }
}
