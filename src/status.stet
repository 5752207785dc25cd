// Whether a saved booking may go ahead. This is worked out from the officer's records each time,
// and never stored, so it can't be out of date.
import ./booking { Booking }
import ./calendar { Calendar }
import ./lab { Lab }
import ./optics { meets }
import ./safety { Obstacle, obstacle }

// A suspended booking keeps all that it has, and its beams still count, since its people may not
// have heard.
pub type Status = confirmed | suspended(Obstacle) | ended

pub fn status_of(lab: Lab, calendar: Calendar, id: Str, booking: Booking, now: Moment) -> Status {
  claim (result is :ended) == (booking.period.end <= now)
  claim if now < booking.period.end {
    (result is :confirmed) == calendar.is_safe(lab, id, booking.rest(now))
  }

  if booking.period.end <= now { return :ended }
  rest = booking.rest(now)
  found = obstacle(lab, rest, calendar.others(rest.period, except: id)) else return :confirmed
  :suspended(found)
}

// Take a booking that's confirmed now, any later moment of it, and any saved booking that's firing
// in its room then, even a suspended one. If no curtain stops a beam, each of its people has been
// given a working pair that does, and holds each course at that moment.
pub proof fn a_confirmation_can_be_trusted(
  lab: Lab,
  calendar: Calendar,
  id: Str,
  source_id: Str,
  now: Moment,
  later: Moment,
) {
  require calendar.is_confirmed(lab, id, now), now <= later
  claim if calendar.entries.row(id)?.booking is some(booking)
      and calendar.entries.row(source_id)?.booking is some(source)
      and source.room == booking.room
      and booking.period.start <= later < booking.period.end
      and source.period.start <= later < source.period.end {
    lab.rooms.row(booking.room) is some(room) and every name in source.lasers {
      lab.lasers.row(name) is some(laser) and every beam in laser.beams {
        room.is_shielded(beam, source.bench, booking.bench) or every attendee in booking.people {
          attendee.goggles is some(label)
            and lab.goggles.row(label) is some(pair)
            and pair.in_service
            and meets(pair.rating, beam)
            and lab.people.row(attendee.name) is some(person)
            and every course in laser.courses {
              any held in person.training { held.course == course and later < held.valid_until }
            }
        }
      }
    }
  }
}
