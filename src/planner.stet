// Chooses goggles for a booking. This only proposes, and safety.stet decides.
part planner_proofs, replanner, replanner_proofs

import ./booking { Attendee, Attendees, Booking, has_pair }
import ./lab { Lab }
import ./names { Name }
import ./optics { Band, covers_all, meets }
import ./ranking { best_first }
import ./safety {
  Obstacle, beams_of, hazards_to, is_safe, may_replace, obstacle, obstacle_to_change, unavailable,
}

pub type Plan = ready(Booking) | blocked(Obstacle)

// Gives goggles to the people in `wanted`, and leaves those of the other bookings as they are.
pub fn plan(lab: Lab, wanted: Booking, others: [Booking]) -> Plan {
  claim if result is :ready(booking) {
    is_safe(lab, booking, others) and booking.is_as_wanted(wanted)
  }

  // It refuses only if no way of handing out goggles would be safe.
  claim if result is :blocked(_) { not can_be_safe(lab, wanted, others) }

  if unavailable(lab, wanted) is some(found) { return :blocked(found) }
  plan_with(lab, wanted, others, best_first(lab, wanted, suitable_pairs(lab, wanted, others)))
}

// Returns why `plan` would refuse it. Ranking the pairs doesn't change that, and can take far
// longer.
pub fn why_refused(lab: Lab, wanted: Booking, others: [Booking]) -> Obstacle? {
  claim (result is none) == can_be_safe(lab, wanted, others)

  if unavailable(lab, wanted) is some(found) { return found }
  match plan_with(lab, wanted, others, suitable_pairs(lab, wanted, others)) {
    :blocked(found) => found
    :ready(_) => none
  }
}

// Everyone at a bench faces the same beams, so any of these pairs suits any of them.
fn plan_with(lab: Lab, wanted: Booking, others: [Booking], pairs: [Name]) -> Plan {
  proved require are_suitable_pairs(lab, wanted, others, pairs)
  claim if result is :ready(booking) {
    is_safe(lab, booking, others) and booking.is_as_wanted(wanted)
  }

  claim if result is :blocked(_) { not can_be_safe(lab, wanted, others) }

  people = List.filled_by(wanted.people.size, i => {
    Attendee { name: wanted.people[i].name, goggles: pairs.get(i) }
  })

  booking = Booking { ..wanted, people: Attendees(people) }
  prove every safe_way: Booking {
    if safe_way.is_as_wanted(wanted) and is_safe(lab, safe_way, others) {
      is_safe(lab, booking, others)
    }
  } by {
    there_are_enough_pairs(lab, wanted, others, safe_way, pairs)
    any_suitable_pairs_will_do(lab, wanted, others, safe_way, booking)
  }

  if obstacle(lab, booking, others) is some(found) { :blocked(found) } else { :ready(booking) }
}

pub spec fn can_be_safe(lab: Lab, wanted: Booking, others: [Booking]) -> Bool {
  any booking: Booking {
    booking.is_as_wanted(wanted) and is_safe(lab, booking, others)
  }
}

// These are the free pairs that cover every beam that reaches the bench. If no beam does, nobody
// needs a pair.
spec fn are_suitable_pairs(lab: Lab, wanted: Booking, others: [Booking], pairs: [Name]) -> Bool {
  (every name in pairs { suits(lab, wanted, others, name) })
    and if is_exposed(lab, wanted, others) {
      every name: Name {
        if suits(lab, wanted, others, name) { pairs.has(name) }
      }
    } else {
      pairs.size == 0
    }
}

fn suitable_pairs(lab: Lab, wanted: Booking, others: [Booking]) -> List<Name> {
  claim are_suitable_pairs(lab, wanted, others, result)

  beams = beams_faced(lab, wanted, others)
  if beams.is_empty() { return [] }
  taken = pairs_taken(wanted, others)
  suitable = lab.goggles.all().to_list().filter(((name, pair)) => {
    pair.in_service and not taken.has(Name(name)) and covers_all(pair.rating, beams)
  })

  prove every name: Name {
    if suits(lab, wanted, others, name) {
      any row in suitable { row.0 == name }
    }
  }

  suitable.map(((name, _)) => Name(name))
}

fn pairs_taken(wanted: Booking, others: [Booking]) -> Set<Name> {
  claim every name: Name { result.has(name) == is_taken(wanted, others, name) }

  var taken = Set<Name>()
  for at, other in others {
    invariant every name: Name { taken.has(name) == is_taken(wanted, others[..at], name) }

    if not other.period.overlaps(wanted.period) { continue }
    taken.extend(other.people.filter_map(attendee => attendee.goggles))
  }

  taken
}

// Returns the envelope of the beams that reach the bench, at any time in the booking.
fn beams_faced(lab: Lab, wanted: Booking, others: [Booking]) -> List<Band> {
  beams_of(
    hazards_to(lab, wanted, source: wanted)
      + others.flat_map(other => hazards_to(lab, wanted, source: other))
  )
}
