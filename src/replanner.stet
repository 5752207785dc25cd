// Chooses goggles for a booking that's being changed. `was` is its old form, which isn't among the
// others. In `wanted`, the only people who have a pair are those for whom one was named.
part of planner

pub fn replan(lab: Lab, was: Booking, wanted: Booking, others: [Booking]) -> Plan {
  if not wanted.differs_only_in_pairs(was) and unavailable(lab, wanted) is some(found) {
    return :blocked(found)
  }

  booking = refit(lab, was, wanted, others)
  found = obstacle_to_change(lab, was, booking, others) else return :ready(booking)

  // Unless a named pair is taken, the reason that matters is what would stop it even in an empty
  // laboratory, as for a new booking.
  if found is :clash(:goggles_taken(_)) { return :blocked(found) }
  :blocked(obstacle_to_change(lab, was, refit(lab, was, wanted, []), []) else found)
}

// Named pairs come first, then those that can be kept, and then the best of the rest.
pub fn refit(lab: Lab, was: Booking, wanted: Booking, others: [Booking]) -> Booking {
  var people = with_kept_pairs(lab, was, wanted, others)
  pairs = suitable_pairs(lab, wanted, others)
  for i in 0..people.size {
    if people[i].goggles is none {
      people[i].goggles = pairs.first_where(pair => not has_pair(people, pair))
    }
  }

  Booking { ..wanted, people: Attendees(people) }
}

fn with_kept_pairs(lab: Lab, was: Booking, wanted: Booking, others: [Booking]) -> List<Attendee> {
  (beams, taken) = (beams_faced(lab, wanted, others), pairs_taken(wanted, others))
  wanted.people.map(attendee => {
    if attendee.goggles is not none { return attendee }
    name = was.pair_of(attendee.name) else return attendee
    pair = lab.pair(name)
    can_keep = pair.in_service
      and not taken.has(name)
      and not has_pair(wanted.people, name)
      and beams.all(beam => covers(pair.rating, beam))
    if can_keep { Attendee { ..attendee, goggles: name } } else { attendee }
  })
}
