// Decides on a new booking or a change. fitting.stet proposes the goggles, and safety.stet judges.
part planner_proofs

import ./booking { Booking }
import ./fitting {
  Choice, all_suit, fit, has_named_pairs, is_exposed, is_fitted, no_pair_is_left_over,
}
import ./lab { Lab }
import ./safety { Obstacle, is_safe, may_replace, obstacle, obstacle_to_change, unavailable }

pub type Plan = ready(Booking) | blocked(Obstacle)

// ## A new booking

pub fn plan(lab: Lab, wanted: Booking, others: [Booking], choice: Choice = :best) -> Plan {
  proved require wanted.has_no_goggles()
  claim if result is :ready(booking) {
    is_safe(lab, booking, others) and booking.is_as_wanted(wanted)
  }

  // It refuses only if no way of handing out goggles would be safe.
  claim if result is :blocked(_) { not can_be_safe(lab, wanted, others) }

  if unavailable(lab, wanted) is some(found) { return :blocked(found) }
  booking = fit(lab, wanted, others, choice: choice)
  prove every safe_way: Booking {
    if safe_way.is_as_wanted(wanted) and is_safe(lab, safe_way, others) {
      is_safe(lab, booking, others)
    }
  } by {
    if is_exposed(lab, wanted, others) {
      no_pair_is_left_over(lab, wanted, others, safe_way, booking.people)
    }

    any_suitable_pairs_will_do(lab, wanted, others, safe_way, booking)
  }

  if obstacle(lab, booking, others) is some(found) { :blocked(found) } else { :ready(booking) }
}

// Returns why `plan` would refuse it, without the work of ranking the pairs.
pub fn why_refused(lab: Lab, wanted: Booking, others: [Booking]) -> Obstacle? {
  proved require wanted.has_no_goggles()
  claim (result is none) == can_be_safe(lab, wanted, others)

  if plan(lab, wanted, others, :any_that_suit) is :blocked(found) { found } else { none }
}

pub spec fn can_be_safe(lab: Lab, wanted: Booking, others: [Booking]) -> Bool {
  any booking: Booking {
    booking.is_as_wanted(wanted) and is_safe(lab, booking, others)
  }
}

// ## A change

// `was` is the booking's old form, which isn't among the others. In `wanted`, the only people who
// have a pair are those for whom one was named.
pub fn replan(lab: Lab, was: Booking, wanted: Booking, others: [Booking]) -> Plan {
  claim if result is :ready(booking) {
    may_replace(lab, was, booking, others) and is_fitted(lab, was, wanted, others, booking)
  }

  // It refuses only if no way of handing out the other pairs would do.
  claim every option: Booking {
    if has_named_pairs(option, wanted) and may_replace(lab, was, option, others) {
      result is :ready(_)
    }
  }

  if not wanted.differs_only_in_pairs(was) and unavailable(lab, wanted) is some(found) {
    return :blocked(found)
  }

  booking = fit(lab, wanted, others, was)
  prove every option: Booking {
    if has_named_pairs(option, wanted) and may_replace(lab, was, option, others) {
      may_replace(lab, was, booking, others)
    }
  } by {
    accepted_pairs_suit(lab, was, wanted, others, option)
    no_pair_is_left_over(lab, wanted, others, option, booking.people)
    suitable_pairs_are_accepted(lab, was, wanted, others, option, booking)
  }

  found = obstacle_to_change(lab, was, booking, others) else return :ready(booking)

  // Unless a named pair is taken, the reason that matters is what would stop it even in an empty
  // laboratory, as for a new booking.
  if found is :clash(:goggles_taken(_)) { return :blocked(found) }
  :blocked(obstacle_to_change(lab, was, fit(lab, wanted, [], was), []) else found)
}
