// Which of the pairs that would do are handed out first.
import ./booking { Booking }
import ./lab { Lab }
import ./names { Name }
import ./optics { Band, Rating, envelope, envelope_covers }

// The lowest rank goes first, and pairs that tie stay in order.
pub fn best_first(lab: Lab, wanted: Booking, pairs: [Name]) -> List<Name> {
  claim every name: Name { result.has(name) == pairs.has(name) }

  if pairs.is_empty() { return [] }
  possible = possible_beams(lab, wanted)
  var ranks = Map<Rating, Rank>()  // A large stock has many pairs that are alike.
  pairs.sorted_by(name => {
    rating = lab.pair(name).rating
    ranks.get_or_insert_by(rating, () => rank(rating, possible))
  })
}

// A neighbor's booking never swaps anyone's pair, so one that covers more of the beams that could
// come later lets more neighbors in. After that, the narrowest and then the weakest leaves the
// better ones for those who need them.
data Rank { beams_missed: Int, width: Int, strength: Int }
Rank is Ordered

fn rank(rating: [Band], possible: [(Band, Int)]) -> Rank {
  steps = envelope(rating)
  Rank {
    beams_missed: possible.sum(((beam, count)) => if envelope_covers(steps, beam) {
      0
    } else {
      count
    }),
    width: steps.sum(step => step.width()),
    strength: steps.sum(step => step.width() * step.od.units),
  }
}

// Returns the beams of the room's lasers that could reach the bench from another one, each with the
// number of times that it occurs.
fn possible_beams(lab: Lab, wanted: Booking) -> List<(Band, Int)> {
  var counts = Map<Band, Int>()
  for laser in lab.lasers.all().values() {
    if not laser.in_service or laser.room != wanted.room { continue }
    for beam in laser.beams { counts.increment(beam) }
  }

  // A curtain works in both directions.
  room = lab.room(wanted.room)
  counts.filter_map((beam, count) => {
    if room.benches_reached(beam, wanted.bench).any(bench => bench != wanted.bench) {
      (beam, count)
    } else {
      none
    }
  })
}
