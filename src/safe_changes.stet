// Whether a booking may take the place of its old form, `was`, which isn't among the others.
part of safety

// ## The rules

// New pairs needn't mend anything else, or two bookings that suspend each other never could be.
pub spec fn may_replace(lab: Lab, was: Booking, booking: Booking, others: [Booking]) -> Bool {
  has_usable_pairs(lab, booking, others)
    and if booking.differs_only_in_pairs(was) {
      has_eyewear_for(lab, booking, source: booking)
        and every other in others { has_eyewear_for(lab, booking, source: other) }
    } else {
      is_safe(lab, booking, others)
    }
}

// Each pair is in service and free, even if no beam reaches its wearer.
spec fn has_usable_pairs(lab: Lab, booking: Booking, others: [Booking]) -> Bool {
  every attendee in booking.people {
    if attendee.goggles is some(name) {
      lab.goggles.row(name)?.in_service == true and every other in others {
        if other.period.overlaps(booking.period) {
          every theirs in other.people { theirs.goggles != name }
        }
      }
    }
  }
}

// Like `is_protected`, without the training.
spec fn has_eyewear_for(lab: Lab, target: Booking, source: Booking) -> Bool {
  if source.room == target.room and source.period.overlaps(target.period) {
    lab.rooms.row(source.room) is some(room) and every name in source.lasers {
      lab.lasers.row(name) is some(laser) and every beam in laser.beams {
        if not room.is_shielded(beam, source.bench, target.bench) {
          every attendee in target.people { has_eyewear(lab, attendee, beam) }
        }
      }
    }
  }
}

// ## Finding what breaks them

pub fn obstacle_to_change(
  lab: Lab,
  was: Booking,
  booking: Booking,
  others: [Booking],
) -> Obstacle? {
  claim (result is none) == may_replace(lab, was, booking, others)

  if unusable_pair(lab, booking, others) is some(found) { return found }
  if not booking.differs_only_in_pairs(was) { return obstacle(lab, booking, others) }
  if missing_eyewear(lab, booking, source: booking) is some(found) { return found }
  for other in others {
    if missing_eyewear(lab, booking, source: other) is some(found) { return found }
  }

  none
}

fn unusable_pair(lab: Lab, booking: Booking, others: [Booking]) -> Obstacle? {
  claim (result is none) == has_usable_pairs(lab, booking, others)

  for attendee in booking.people {
    name = attendee.goggles else continue
    if lab.goggles.get(name)?.in_service != true { return :goggles_unavailable(name) }
    if others.any(other => other.period.overlaps(booking.period) and has_pair(other.people, name)) {
      return :clash(:goggles_taken(name))
    }
  }

  none
}

fn missing_eyewear(lab: Lab, target: Booking, source: Booking) -> Obstacle? {
  claim (result is none) == has_eyewear_for(lab, target, source)

  if source.room != target.room or not source.period.overlaps(target.period) { return none }
  room = lab.room(source.room)
  for name in source.lasers {
    beams = lab.laser(name).beams.filter(beam => room.reaches(beam, source.bench, target.bench))
    for attendee in target.people {
      if not wears_enough(lab, attendee, beams) { return :no_eyewear(attendee.name, name) }
    }
  }

  none
}
