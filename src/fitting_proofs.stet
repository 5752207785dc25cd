// What `fit` is proved to do, and why it never runs out of pairs if there are enough.
part of fitting

// ## Which pairs suit

spec fn faces(lab: Lab, wanted: Booking, others: [Booking], beam: Band) -> Bool {
  shines_on(lab, wanted, wanted, beam) or any other in others {
    other.period.overlaps(wanted.period) and shines_on(lab, wanted, other, beam)
  }
}

pub spec fn is_exposed(lab: Lab, wanted: Booking, others: [Booking]) -> Bool {
  any beam: Band { faces(lab, wanted, others, beam) }
}

spec fn is_taken(wanted: Booking, others: [Booking], name: Name) -> Bool {
  any other in others {
    other.period.overlaps(wanted.period)
      and any attendee in other.people { attendee.goggles == name }
  }
}

spec fn suits(lab: Lab, wanted: Booking, others: [Booking], name: Name) -> Bool {
  lab.goggles.row(name) is some(pair)
    and pair.in_service
    and not is_taken(wanted, others, name)
    and protects(lab, wanted, others, pair.rating)
}

spec fn protects(lab: Lab, wanted: Booking, others: [Booking], rating: [Band]) -> Bool {
  every beam: Band {
    if faces(lab, wanted, others, beam) { meets(rating, beam) }
  }
}

spec fn Needs.allow(self, lab: Lab, name: Name) -> Bool {
  lab.goggles.row(name) is some(pair)
    and pair.in_service
    and not @taken.has(name)
    and meets_all(pair.rating, @beams)
}

pub spec fn all_suit(lab: Lab, wanted: Booking, others: [Booking], people: [Attendee]) -> Bool {
  every attendee in people {
    match attendee.goggles {
      some(name) => suits(lab, wanted, others, name)
      none => not is_exposed(lab, wanted, others)
    }
  }
}

// ## Who gets which

// It's the wanted booking, with each pair that was named, and each that its wearer can keep.
pub spec fn is_fitted(
  lab: Lab,
  was: Booking?,
  wanted: Booking,
  others: [Booking],
  booking: Booking,
) -> Bool {
  has_named_pairs(booking, wanted) and every i, asked in wanted.people {
    if asked.goggles is none and pair_to_keep(lab, was, wanted, others, asked.name) is some(pair) {
      booking.people[i].goggles == pair
    }
  }
}

spec fn pair_to_keep(
  lab: Lab,
  was: Booking?,
  wanted: Booking,
  others: [Booking],
  person: Name,
) -> Name? {
  pair = was?.pair_of(person) else return none
  if suits(lab, wanted, others, pair) and not has_pair(wanted.people, pair) { pair } else { none }
}

pub spec fn has_named_pairs(booking: Booking, wanted: Booking) -> Bool {
  booking.is_as_wanted(wanted) and every i, asked in wanted.people {
    if asked.goggles is not none { booking.people[i].goggles == asked.goggles }
  }
}

spec fn is_topped_up(before: Attendee, after: Attendee, people: [Attendee], pairs: [Name]) -> Bool {
  after.name == before.name
    and if before.goggles is not none {
      after.goggles == before.goggles
    } else if after.goggles is some(pair) {
      pairs.has(pair)
    } else {
      every pair in pairs {
        any holder in people { holder.goggles == pair }
      }
    }
}

// Each pair was named or suits, and nobody who needs one goes without while one is left.
pub spec fn hands_out_all_it_can(
  lab: Lab,
  wanted: Booking,
  others: [Booking],
  people: [Attendee],
) -> Bool {
  people.size == wanted.people.size and every i, attendee in people {
    match attendee.goggles {
      some(name) => wanted.people[i].goggles == name or suits(lab, wanted, others, name)
      none => if is_exposed(lab, wanted, others) {
        every name: Name {
          if suits(lab, wanted, others, name) {
            any holder in people { holder.goggles == name }
          }
        }
      }
    }
  }
}

// If there's any way to give everyone a pair that suits, then handing out all that it can is one.
pub proof fn no_pair_is_left_over(
  lab: Lab,
  wanted: Booking,
  others: [Booking],
  option: Booking,
  people: [Attendee],
) {
  require has_named_pairs(option, wanted), all_suit(lab, wanted, others, option.people)
  require hands_out_all_it_can(lab, wanted, others, people)
  claim all_suit(lab, wanted, others, people)

  if is_exposed(lab, wanted, others)
      and people.find_where(attendee => attendee.goggles is none) is some(bare) {
    // The rest hold every pair that suits, so there are too few for the option.
    held = (people[..bare] + people[bare + 1..]).map(attendee => attendee.goggles)
    pigeonhole(option.people, attendee => attendee.goggles, held)
  }
}
