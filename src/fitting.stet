// Hands out goggles, for a new booking and for a change alike. It only proposes, and never touches
// another booking's pairs. planner.stet puts the result through the safety check.
part fitting_proofs

import ./booking { Attendee, Attendees, Booking, has_pair }
import ./lab { Goggles, Lab }
import ./names { Name }
import ./optics { Band, Rating, covers_all, meets, meets_all }
import ./ranking { best_first }
import ./safety { beams_of, hazards_to, meets_each, shines_on }

// Ranking can take far longer than the rest, and doesn't change whether there are enough pairs.
pub type Choice = best | any_that_suit

// In `wanted`, the only people who have a pair are those for whom one was named. For a change,
// `was` is the booking's old form, which isn't among the others. Named pairs come first, then those
// that can be kept, and then spare ones, for as long as they last.
pub fn fit(
  lab: Lab,
  wanted: Booking,
  others: [Booking],
  was: Booking? = none,
  choice: Choice = :best,
) -> Booking {
  claim is_fitted(lab, was, wanted, others, result)
  claim hands_out_all_it_can(lab, wanted, others, result.people)

  beams = beams_faced(lab, wanted, others)
  if beams.is_empty() and was is none { return wanted }  // There's no pair to give or to keep.

  needs = Needs { beams, taken: pairs_taken(wanted, others) }
  prove every name: Name { needs.allow(lab, name) == suits(lab, wanted, others, name) }
  kept = with_kept_pairs(lab, wanted, was, needs)
  var spare = spare_pairs(lab, kept, needs)
  if choice is :best { spare = best_first(lab, wanted, spare) }
  Booking { ..wanted, people: Attendees(with_spare_pairs(kept, spare)) }
}

// ## What makes a pair suit

// Everyone at a bench faces the same beams, so a pair that suits one of them suits them all.
data Needs { beams: List<Band>, taken: Set<Name> }

fn Needs.are_met_by(self, name: Name, pair: Goggles) -> Bool {
  claim result == (pair.in_service and not @taken.has(name) and meets_all(pair.rating, @beams))

  pair.in_service and not @taken.has(name) and covers_all(pair.rating, @beams)
}

// Returns the envelope of the beams that reach the bench, at any time in the booking.
fn beams_faced(lab: Lab, wanted: Booking, others: [Booking]) -> List<Band> {
  claim result.is_empty() != is_exposed(lab, wanted, others)
  claim every rating: Rating {
    meets_all(rating, result) == protects(lab, wanted, others, rating)
  }

  var hazards = hazards_to(lab, wanted, source: wanted)
  for at, other in others {
    invariant hazards.is_empty() != is_exposed(lab, wanted, others[..at])
    invariant every hazard in hazards { hazard.beams.size > 0 }
    invariant every rating: Rating {
      meets_each(rating, hazards) == protects(lab, wanted, others[..at], rating)
    }

    hazards.append(hazards_to(lab, wanted, source: other))
  }

  beams_of(hazards)
}

fn pairs_taken(wanted: Booking, others: [Booking]) -> Set<Name> {
  claim every name: Name { result.has(name) == is_taken(wanted, others, name) }

  var taken = Set<Name>()
  for at, other in others {
    invariant every name: Name { taken.has(name) == is_taken(wanted, others[..at], name) }

    if not other.period.overlaps(wanted.period) { continue }
    taken.extend(other.people.filter_map(attendee => attendee.goggles))
  }

  taken
}

// ## Who gets which

fn with_kept_pairs(lab: Lab, wanted: Booking, was: Booking?, needs: Needs) -> List<Attendee> {
  claim result.size == wanted.people.size
  claim every i, asked in wanted.people {
    had = was?.pair_of(asked.name)
    keeps = had is some(pair) and needs.allow(lab, pair) and not has_pair(wanted.people, pair)
    result[i].name == asked.name
      and result[i].goggles == if asked.goggles is none and keeps { had } else { asked.goggles }
  }

  wanted.people.map(attendee => {
    if attendee.goggles is not none { return attendee }
    name = was?.pair_of(attendee.name) else return attendee
    can_keep = needs.are_met_by(name, lab.pair(name)) and not has_pair(wanted.people, name)
    if can_keep { Attendee { ..attendee, goggles: name } } else { attendee }
  })
}

// Returns the pairs that suit and that none of the people has. If no beam reaches them, they need
// none.
fn spare_pairs(lab: Lab, people: [Attendee], needs: Needs) -> List<Name> {
  claim every name: Name {
    result.has(name)
      == (needs.beams.size > 0 and needs.allow(lab, name) and not has_pair(people, name))
  }

  if needs.beams.is_empty() { return [] }
  held = people.filter_map(attendee => attendee.goggles)
  spare = lab.goggles.all().to_list().filter(((key, pair)) => {
    name = Name(key)
    needs.are_met_by(name, pair) and not held.has(name)
  })

  prove every name: Name {
    if needs.allow(lab, name) and not held.has(name) {
      any row in spare { row.0 == name }
    }
  }

  spare.map(((name, _)) => Name(name))
}

// Gives the next spare pair to each person who has none.
fn with_spare_pairs(take people: List<Attendee>, spare: [Name]) -> List<Attendee> {
  claim result.size == (old people).size
  claim every i in 0..result.size { is_topped_up((old people)[i], result[i], result, spare) }

  var next = 0
  for i in 0..people.size {
    invariant people.size == (old people).size and 0 <= next <= spare.size
    invariant every k in 0..next {
      any j in 0..i { people[j].goggles == spare[k] }
    }

    if people[i].goggles is none and next < spare.size {
      people[i].goggles = spare[next]
      next += 1
    }
  }

  people
}
