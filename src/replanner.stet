// Chooses goggles for a booking that's being changed. `was` is its old form, which isn't among the
// others. In `wanted`, the only people who have a pair are those for whom one was named.
part of planner

pub fn replan(lab: Lab, was: Booking, wanted: Booking, others: [Booking]) -> Plan {
  claim if result is :ready(booking) {
    may_replace(lab, was, booking, others) and is_fitted(lab, was, wanted, others, booking)
  }

  // It refuses only if no way of handing out the other pairs would do.
  claim every option: Booking {
    if has_named_pairs(option, wanted) and may_replace(lab, was, option, others) {
      result is :ready(_)
    }
  }

  if not wanted.differs_only_in_pairs(was) and unavailable(lab, wanted) is some(found) {
    return :blocked(found)
  }

  booking = refit(lab, was, wanted, others)
  prove every option: Booking {
    if has_named_pairs(option, wanted) and may_replace(lab, was, option, others) {
      may_replace(lab, was, booking, others)
    }
  } by {
    accepted_pairs_suit(lab, was, wanted, others, option)
    no_pair_is_left_over(lab, wanted, others, option, booking.people)
    suitable_pairs_are_accepted(lab, was, wanted, others, option, booking)
  }

  found = obstacle_to_change(lab, was, booking, others) else return :ready(booking)

  // Unless a named pair is taken, the reason that matters is what would stop it even in an empty
  // laboratory, as for a new booking.
  if found is :clash(:goggles_taken(_)) { return :blocked(found) }
  :blocked(obstacle_to_change(lab, was, refit(lab, was, wanted, []), []) else found)
}

// Named pairs come first, then those that can be kept, and then the best of the rest.
pub fn refit(lab: Lab, was: Booking, wanted: Booking, others: [Booking]) -> Booking {
  claim is_fitted(lab, was, wanted, others, result)
  claim hands_out_all_it_can(lab, wanted, others, result.people)

  kept = with_kept_pairs(lab, was, wanted, others)
  people = with_spare_pairs(kept, best_first(lab, wanted, suitable_pairs(lab, wanted, others)))
  Booking { ..wanted, people: Attendees(people) }
}

fn with_kept_pairs(lab: Lab, was: Booking, wanted: Booking, others: [Booking]) -> List<Attendee> {
  claim result.size == wanted.people.size
  claim every i, asked in wanted.people {
    result[i].name == asked.name
      and result[i].goggles
        == (asked.goggles else pair_to_keep(lab, was, wanted, others, asked.name))
  }

  (steps, taken) = (beams_faced(lab, wanted, others), pairs_taken(wanted, others))
  wanted.people.map(attendee => {
    if attendee.goggles is not none { return attendee }
    name = was.pair_of(attendee.name) else return attendee
    pair = lab.pair(name)
    can_keep = pair.in_service
      and not taken.has(name)
      and not has_pair(wanted.people, name)
      and covers_all(pair.rating, steps)
    if can_keep { Attendee { ..attendee, goggles: name } } else { attendee }
  })
}

// Gives the first of the pairs that nobody has to each person who has none.
fn with_spare_pairs(given: [Attendee], pairs: [Name]) -> List<Attendee> {
  claim result.size == given.size
  claim every i in 0..given.size { is_topped_up(given[i], result[i], result, pairs) }

  var people = copy given
  for i in 0..given.size {
    if people[i].goggles is none {
      people[i].goggles = pairs.first_where(pair => not has_pair(people, pair))
    }
  }

  people
}

// ## What the pairs are proved to be

// It's the wanted booking, with each pair that was named, and each that its wearer can keep.
spec fn is_fitted(
  lab: Lab,
  was: Booking,
  wanted: Booking,
  others: [Booking],
  booking: Booking,
) -> Bool {
  has_named_pairs(booking, wanted) and every i, asked in wanted.people {
    if asked.goggles is none and pair_to_keep(lab, was, wanted, others, asked.name) is some(pair) {
      booking.people[i].goggles == pair
    }
  }
}

spec fn pair_to_keep(
  lab: Lab,
  was: Booking,
  wanted: Booking,
  others: [Booking],
  person: Name,
) -> Name? {
  pair = was.pair_of(person) else return none
  if suits(lab, wanted, others, pair) and not has_pair(wanted.people, pair) { pair } else { none }
}

spec fn has_named_pairs(booking: Booking, wanted: Booking) -> Bool {
  booking.is_as_wanted(wanted) and every i, asked in wanted.people {
    if asked.goggles is not none { booking.people[i].goggles == asked.goggles }
  }
}
