// Why the replanner never refuses a change that could be accepted.
part of planner

spec fn is_topped_up(before: Attendee, after: Attendee, people: [Attendee], pairs: [Name]) -> Bool {
  after.name == before.name
    and if before.goggles is not none {
      after.goggles == before.goggles
    } else if after.goggles is some(pair) {
      pairs.has(pair)
    } else {
      every pair in pairs {
        any holder in people { holder.goggles == pair }
      }
    }
}

spec fn all_suit(lab: Lab, wanted: Booking, others: [Booking], people: [Attendee]) -> Bool {
  every attendee in people {
    match attendee.goggles {
      some(name) => suits(lab, wanted, others, name)
      none => not is_exposed(lab, wanted, others)
    }
  }
}

// Each pair was named or suits, and nobody who needs one goes without while one is left.
spec fn hands_out_all_it_can(
  lab: Lab,
  wanted: Booking,
  others: [Booking],
  people: [Attendee],
) -> Bool {
  people.size == wanted.people.size and every i, attendee in people {
    match attendee.goggles {
      some(name) => wanted.people[i].goggles == name or suits(lab, wanted, others, name)
      none => if is_exposed(lab, wanted, others) {
        every name: Name {
          if suits(lab, wanted, others, name) {
            any holder in people { holder.goggles == name }
          }
        }
      }
    }
  }
}

proof fn no_pair_is_left_over(
  lab: Lab,
  wanted: Booking,
  others: [Booking],
  option: Booking,
  people: [Attendee],
) {
  require has_named_pairs(option, wanted), all_suit(lab, wanted, others, option.people)
  require hands_out_all_it_can(lab, wanted, others, people)
  claim all_suit(lab, wanted, others, people)

  if is_exposed(lab, wanted, others)
      and people.find_where(attendee => attendee.goggles is none) is some(bare) {
    // The rest hold every pair that suits, so there are too few for the option.
    held = (people[..bare] + people[bare + 1..]).map(attendee => attendee.goggles)
    pigeonhole(option.people, attendee => attendee.goggles, held)
  }
}

proof fn accepted_pairs_suit(
  lab: Lab,
  was: Booking,
  wanted: Booking,
  others: [Booking],
  option: Booking,
) {
  require option.is_as_wanted(wanted), may_replace(lab, was, option, others)
  claim all_suit(lab, wanted, others, option.people)
}

proof fn suitable_pairs_are_accepted(
  lab: Lab,
  was: Booking,
  wanted: Booking,
  others: [Booking],
  option: Booking,
  booking: Booking,
) {
  require option.is_as_wanted(wanted), may_replace(lab, was, option, others)
  require booking.is_as_wanted(wanted), all_suit(lab, wanted, others, booking.people)
  claim may_replace(lab, was, booking, others)

  if not option.is_same_but_for_pairs(was) {
    any_suitable_pairs_will_do(lab, wanted, others, option, booking)
  }
}
