// Whether a booking is safe. The spec functions state the rules, and `obstacle` is proved to find
// something exactly when one is broken.
part hazards, safe_changes

import ./booking { Attendee, Booking, Clash, has_pair }
import ./lab { Certificate, Lab, Laser }
import ./names { Name }
import ./optics { Band, Rating, covers_all, envelope, meets, meets_all }
import ./rooms { Barrier }

// ## The rules

pub spec fn is_safe(lab: Lab, booking: Booking, others: [Booking]) -> Bool {
  is_available(lab, booking)
    and is_protected(lab, booking, source: booking)
    and every other in others { can_coexist(lab, booking, other) }
}

pub spec fn can_coexist(lab: Lab, booking: Booking, other: Booking) -> Bool {
  booking.shares_nothing_with(other)
    and is_protected(lab, booking, source: other)
    and is_protected(lab, other, source: booking)
}

spec fn is_available(lab: Lab, booking: Booking) -> Bool {
  (lab.rooms.row(booking.room) is some(room) and room.benches.has(booking.bench))
    and every name in booking.lasers {
      lab.lasers.row(name) is some(laser) and laser.in_service and laser.room == booking.room
    }
    and every attendee in booking.people { lab.people.row(attendee.name) is not none }
}

// Everyone in `target` has eyewear and training for each beam of `source` that can reach them.
pub spec fn is_protected(lab: Lab, target: Booking, source: Booking) -> Bool {
  if source.room == target.room and source.period.overlaps(target.period) {
    lab.rooms.row(source.room) is some(room) and every name in source.lasers {
      lab.lasers.row(name) is some(laser) and every beam in laser.beams {
        if not room.is_shielded(beam, source.bench, target.bench) {
          every attendee in target.people {
            has_eyewear(lab, attendee, beam)
              and has_training(lab, attendee, laser, min(source.period.end, target.period.end))
          }
        }
      }
    }
  }
}

spec fn has_eyewear(lab: Lab, attendee: Attendee, beam: Band) -> Bool {
  attendee.goggles is some(name)
    and lab.goggles.row(name) is some(pair)
    and pair.in_service
    and meets(pair.rating, beam)
}

spec fn has_training(lab: Lab, attendee: Attendee, laser: Laser, until: Moment) -> Bool {
  lab.people.row(attendee.name) is some(person) and every course in laser.courses {
    any certificate in person.training {
      certificate.course == course and certificate.valid_until >= until
    }
  }
}

// ## Finding what breaks them

pub type Obstacle =
  | unknown_bench(room: Name, bench: Name)
  | unknown_person(Name)
  | laser_unavailable(Name)
  | goggles_unavailable(Name)
  | clash(Clash)
  | no_training(person: Name, laser: Name, course: Name)
  | no_eyewear(person: Name, laser: Name)

// Returns one reason why the booking can't go ahead beside the others, if there is any.
pub fn obstacle(lab: Lab, booking: Booking, others: [Booking]) -> Obstacle? {
  claim (result is none) == is_safe(lab, booking, others)

  if unavailable(lab, booking) is some(found) { return found }

  // Clashes come first, since whoever has the bench often has the goggles too.
  for other in others {
    if booking.clash_with(other) is some(clash) { return :clash(clash) }
  }

  if exposure(lab, booking, source: booking) is some(found) { return found }
  for other in others {
    if exposure(lab, other, source: booking) is some(found) { return found }
    if exposure(lab, booking, source: other) is some(found) { return found }
  }

  none
}

// Returns something that the booking names and can't have at any time.
pub fn unavailable(lab: Lab, booking: Booking) -> Obstacle? {
  claim (result is none) == is_available(lab, booking)

  if not (lab.rooms.get(booking.room) is some(room) and room.benches.has(booking.bench)) {
    return :unknown_bench(booking.room, booking.bench)
  }

  for name in booking.lasers {
    laser = lab.lasers.get(name) else return :laser_unavailable(name)
    if not laser.in_service or laser.room != booking.room { return :laser_unavailable(name) }
  }

  for attendee in booking.people {
    if not lab.people.has(attendee.name) { return :unknown_person(attendee.name) }
  }

  none
}

fn exposure(lab: Lab, target: Booking, source: Booking) -> Obstacle? {
  claim (result is none) == is_protected(lab, target, source)

  until = min(source.period.end, target.period.end)
  first_lack(lab, target.people, hazards_to(lab, target, source), until)
}

// ## The harm that the rules prevent

// Take any moment of a safe booking, and any wavelength that's being fired in its room. Each person
// is behind a curtain or a pair of goggles that has the officer's figure at that wavelength.
pub proof fn no_beam_meets_a_bare_eye(
  lab: Lab,
  booking: Booking,
  others: [Booking],
  source: Booking,
  now: Moment,
  wavelength: Int,
) {
  require is_safe(lab, booking, others), source == booking or others.has(source)
  require source.room == booking.room
  require booking.period.start <= now < booking.period.end
  require source.period.start <= now < source.period.end
  claim lab.rooms.row(booking.room) is some(room) and every name in source.lasers {
    lab.lasers.row(name) is some(laser) and every beam in laser.beams {
      if beam.from_nm.units <= wavelength <= beam.to_nm.units {
        every attendee in booking.people {
          (any curtain in room.curtains {
            curtain.encloses.has(source.bench) != curtain.encloses.has(booking.bench)
              and stops(curtain.rating, wavelength, beam)
          })
            or (attendee.goggles is some(label)
              and lab.goggles.row(label) is some(pair)
              and stops(pair.rating, wavelength, beam))
        }
      }
    }
  }
}

spec fn stops(rating: [Band], wavelength: Int, beam: Band) -> Bool {
  any band in rating {
    band.from_nm.units <= wavelength <= band.to_nm.units and band.od >= beam.od
  }
}
