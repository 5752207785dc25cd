// Whether a booking may take the place of its old form, `was`, which isn't among the others.
part of safety

// ## The rules

// New pairs needn't mend anything else, or two bookings that suspend each other never could be.
pub spec fn may_replace(lab: Lab, was: Booking, booking: Booking, others: [Booking]) -> Bool {
  has_usable_pairs(lab, booking, others)
    and if booking.is_same_but_for_pairs(was) {
      has_eyewear_for(lab, booking, source: booking)
        and every other in others { has_eyewear_for(lab, booking, source: other) }
    } else {
      is_safe(lab, booking, others)
    }
}

// Each pair is in service and free, even if no beam reaches its wearer.
spec fn has_usable_pairs(lab: Lab, booking: Booking, others: [Booking]) -> Bool {
  every attendee in booking.people {
    if attendee.goggles is some(name) {
      lab.goggles.row(name)?.in_service == true and every other in others {
        if other.period.overlaps(booking.period) {
          every theirs in other.people { theirs.goggles != name }
        }
      }
    }
  }
}

// Like `is_protected`, without the training.
spec fn has_eyewear_for(lab: Lab, target: Booking, source: Booking) -> Bool {
  if source.room == target.room and source.period.overlaps(target.period) {
    lab.rooms.row(source.room) is some(room) and every name in source.lasers {
      lab.lasers.row(name) is some(laser) and every beam in laser.beams {
        if not room.is_shielded(beam, source.bench, target.bench) {
          every attendee in target.people { has_eyewear(lab, attendee, beam) }
        }
      }
    }
  }
}

// ## Finding what breaks them

pub fn obstacle_to_change(
  lab: Lab,
  was: Booking,
  booking: Booking,
  others: [Booking],
) -> Obstacle? {
  claim (result is none) == may_replace(lab, was, booking, others)

  if unusable_pair(lab, booking, others) is some(found) { return found }
  if not booking.differs_only_in_pairs(was) { return obstacle(lab, booking, others) }
  if missing_eyewear(lab, booking, source: booking) is some(found) { return found }
  for other in others {
    if missing_eyewear(lab, booking, source: other) is some(found) { return found }
  }

  none
}

fn unusable_pair(lab: Lab, booking: Booking, others: [Booking]) -> Obstacle? {
  claim (result is none) == has_usable_pairs(lab, booking, others)

  for attendee in booking.people {
    name = attendee.goggles else continue
    if lab.goggles.get(name)?.in_service != true { return :goggles_unavailable(name) }
    if others.any(other => other.period.overlaps(booking.period) and has_pair(other.people, name)) {
      return :clash(:goggles_taken(name))
    }
  }

  none
}

fn missing_eyewear(lab: Lab, target: Booking, source: Booking) -> Obstacle? {
  claim (result is none) == has_eyewear_for(lab, target, source)

  first_lack(lab, target.people, hazards_to(lab, target, source), until: none)
}

// ## The harm that the rules prevent

// `rest` is judged from the minute on, and is saved as it is or joined to a past that's like it.
pub spec fn is_saved_as(was: Booking, rest: Booking, minute: Moment, saved: Booking) -> Bool {
  minute < was.period.end
    and saved == Booking { ..rest, period: saved.period }
    and saved.period.end == rest.period.end
    and (saved.period.start == rest.period.start
      or (saved.period.start == was.period.start < minute
        and rest.period.start == minute
        and rest.is_set_up_like(was)))
}

// Take a neighbor who, from some moment on, was safe beside the old form. They're safe beside the
// new one and its past too, even if it's still suspended.
pub proof fn a_change_leaves_a_neighbor_safe(
  lab: Lab,
  was: Booking,
  rest: Booking,
  minute: Moment,
  saved: Booking,
  neighbor: Booking,
  now: Moment,
) {
  require is_saved_as(was, rest, minute, saved), now < neighbor.period.end
  require may_replace(lab, was.rest(minute), rest, [neighbor])
  require can_coexist(lab, neighbor.rest(now), was)
  claim can_coexist(lab, neighbor.rest(now), saved)
  claim if was.past(minute) is some(past) { can_coexist(lab, neighbor.rest(now), past) }

  prove can_coexist(lab, neighbor.rest(now), rest)
}

// The same goes for the booking itself, by itself or beside a neighbor.
pub proof fn a_change_leaves_the_booking_safe(
  lab: Lab,
  was: Booking,
  rest: Booking,
  minute: Moment,
  saved: Booking,
  others: [Booking],
  now: Moment,
) {
  require is_saved_as(was, rest, minute, saved), now < was.period.end, now < rest.period.end
  require may_replace(lab, was.rest(minute), rest, others)
  require is_safe(lab, was.rest(now), others)
  claim is_safe(lab, saved.rest(now), others)

  prove is_safe(lab, rest.rest(now), others)
  prove every other in others { can_coexist(lab, saved.rest(now), other) }
}
