// Chooses goggles for a booking. This only proposes, and safety.stet decides.
import ./booking { Attendee, Attendees, Booking }
import ./lab { Lab }
import ./names { Name }
import ./optics { Band, covers }
import ./safety { Obstacle, is_safe, obstacle, unavailable }

pub type Plan = ready(Booking) | blocked(Obstacle)

// Gives goggles to the people in `wanted`, and leaves those of the other bookings as they are.
pub fn plan(lab: Lab, wanted: Booking, others: [Booking]) -> Plan {
  claim if result is :ready(booking) {
    is_safe(lab, booking, others) and differs_only_in_goggles(booking, wanted)
  }

  if unavailable(lab, wanted) is some(found) { return :blocked(found) }

  // Everyone at a bench faces the same beams, so any of these pairs suits any of them.
  pairs = suitable_pairs(lab, wanted, others)
  people = List.filled_by(wanted.people.size, i => {
    Attendee { name: wanted.people[i].name, goggles: pairs.get(i) }
  })

  booking = Booking { ..wanted, people: Attendees(people) }
  if obstacle(lab, booking, others) is some(found) { :blocked(found) } else { :ready(booking) }
}

pub spec fn differs_only_in_goggles(booking: Booking, wanted: Booking) -> Bool {
  booking.room == wanted.room
    and booking.bench == wanted.bench
    and booking.period == wanted.period
    and booking.lasers == wanted.lasers
    and booking.people.size == wanted.people.size
    and every i in 0..wanted.people.size { booking.people[i].name == wanted.people[i].name }
}

// Returns the free pairs that cover every beam that reaches the bench, best first. If no beam
// does, nobody needs a pair.
fn suitable_pairs(lab: Lab, wanted: Booking, others: [Booking]) -> List<Name> {
  var beams = beams_reaching(lab, wanted, source: wanted), taken = Set<Name>()
  for other in others {
    if not other.period.overlaps(wanted.period) { continue }
    beams.append(beams_reaching(lab, wanted, source: other))
    taken.extend(other.people.filter_map(attendee => attendee.goggles))
  }

  if beams.is_empty() { return [] }
  var suitable = lab.goggles.all().to_list().filter(((name, pair)) => {
    pair.in_service and not taken.has(Name(name)) and beams.all(beam => covers(pair.rating, beam))
  })

  // A confirmed pair never changes, so one that covers more of the beams that could come later
  // lets more neighbors in. After that, the narrowest leaves the broad ones for other rooms.
  possible = possible_beams(lab, wanted)
  suitable.sort_by(((_, pair)) => {
    (-possible.count(beam => covers(pair.rating, beam)), width(pair.rating))
  })

  suitable.map(((name, _)) => Name(name))
}

fn beams_reaching(lab: Lab, target: Booking, source: Booking) -> List<Band> {
  if source.room != target.room { return [] }
  room = lab.room(source.room)
  source.lasers
    .flat_map(name => lab.laser(name).beams)
    .filter(beam => room.reaches(beam, source.bench, target.bench))
}

// The beams of the room's lasers that could reach the bench from another one.
fn possible_beams(lab: Lab, wanted: Booking) -> List<Band> {
  room = lab.room(wanted.room)
  lab.lasers.all()
    .values()
    .filter(laser => laser.in_service and laser.room == wanted.room)
    .flat_map(laser => laser.beams)
    .filter(beam => room.benches.any(bench => {
      bench != wanted.bench and room.reaches(beam, bench, wanted.bench)
    }))
}

fn width(rating: [Band]) -> Int { rating.sum(band => band.to_nm.units - band.from_nm.units) }
