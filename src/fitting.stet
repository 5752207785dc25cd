// Hands out goggles, for a new booking and for a change alike. It only proposes, and never touches
// another booking's pairs. planner.stet puts the result through the safety check.
part fitting_proofs

import ./booking { Attendee, Attendees, Booking, has_pair }
import ./lab { Goggles, Lab }
import ./names { Name }
import ./optics { Band, covers_all, meets }
import ./ranking { best_first }
import ./safety { beams_of, hazards_to, shines_on }

// Ranking can take far longer than the rest, and doesn't change whether there are enough pairs.
pub type Choice = best | any_that_suit

// In `wanted`, the only people who have a pair are those for whom one was named. For a change,
// `was` is the booking's old form, which isn't among the others. Named pairs come first, then those
// that can be kept, and then spare ones, for as long as they last.
pub fn fit(
  lab: Lab,
  wanted: Booking,
  others: [Booking],
  was: Booking? = none,
  choice: Choice = :best,
) -> Booking {
  claim is_fitted(lab, was, wanted, others, result)
  claim hands_out_all_it_can(lab, wanted, others, result.people)

  beams = beams_faced(lab, wanted, others)
  if beams.is_empty() and was is none { return wanted }  // There's no pair to give or to keep.

  needs = Needs { beams, taken: pairs_taken(wanted, others) }
  kept = with_kept_pairs(lab, wanted, was, needs)
  var spare = spare_pairs(lab, kept, needs)
  if choice is :best { spare = best_first(lab, wanted, spare) }
  Booking { ..wanted, people: Attendees(with_spare_pairs(kept, spare)) }
}

// ## What makes a pair suit

// Everyone at a bench faces the same beams, so a pair that suits one of them suits them all.
data Needs { beams: List<Band>, taken: Set<Name> }

fn Needs.are_met_by(self, name: Name, pair: Goggles) -> Bool {
  pair.in_service and not @taken.has(name) and covers_all(pair.rating, @beams)
}

// Returns the envelope of the beams that reach the bench, at any time in the booking.
fn beams_faced(lab: Lab, wanted: Booking, others: [Booking]) -> List<Band> {
  var hazards = hazards_to(lab, wanted, source: wanted)
  for other in others { hazards.append(hazards_to(lab, wanted, source: other)) }
  beams_of(hazards)
}

fn pairs_taken(wanted: Booking, others: [Booking]) -> Set<Name> {
  claim every name: Name { result.has(name) == is_taken(wanted, others, name) }

  var taken = Set<Name>()
  for at, other in others {
    invariant every name: Name { taken.has(name) == is_taken(wanted, others[..at], name) }

    if not other.period.overlaps(wanted.period) { continue }
    taken.extend(other.people.filter_map(attendee => attendee.goggles))
  }

  taken
}

// ## Who gets which

fn with_kept_pairs(lab: Lab, wanted: Booking, was: Booking?, needs: Needs) -> List<Attendee> {
  wanted.people.map(attendee => {
    if attendee.goggles is not none { return attendee }
    name = was?.pair_of(attendee.name) else return attendee
    can_keep = needs.are_met_by(name, lab.pair(name)) and not has_pair(wanted.people, name)
    if can_keep { Attendee { ..attendee, goggles: name } } else { attendee }
  })
}

// Returns the pairs that suit and that none of the people has. If no beam reaches them, they need
// none.
fn spare_pairs(lab: Lab, people: [Attendee], needs: Needs) -> List<Name> {
  if needs.beams.is_empty() { return [] }
  held = people.filter_map(attendee => attendee.goggles)
  lab.goggles.all()
    .to_list()
    .filter(((name, pair)) => needs.are_met_by(Name(name), pair) and not held.has(Name(name)))
    .map(((name, _)) => Name(name))
}

// Gives the next spare pair to each person who has none.
fn with_spare_pairs(take people: List<Attendee>, spare: [Name]) -> List<Attendee> {
  claim result.size == (old people).size
  claim every i in 0..result.size { is_topped_up((old people)[i], result[i], result, spare) }

  var next = 0
  for i in 0..people.size {
    if people[i].goggles is none and next < spare.size {
      people[i].goggles = spare[next]
      next += 1
    }
  }

  people
}
