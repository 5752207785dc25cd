// Rooms, and which of their benches a beam can reach. A curtain stops a beam between two benches if
// it `separates` them and its rating `covers` the beam. Either test may be slow, so make the one
// that doesn't vary first:
// - For many beams between two benches, as in checking a booking, use `Room.barrier`.
// - For one beam and all the benches, use `Room.benches_reached` or `Room.areas`.
import json { Json }
import ./names { Name, all_differ }
import ./optics { Band, Rating, covers, meets }

pub type Benches = List<Name>
  where 1 <= it.size <= 100 and all_differ(it), "must be 1 to 100 different names"

// A curtain closes off some benches from the rest of their room. Benches share exposure unless a
// curtain says otherwise, so one that the officer forgets can only make the service more careful.
pub data Curtain { encloses: Benches, rating: Rating }

pub type Curtains = List<Curtain> where it.size <= 100, "can have up to 100 curtains"

pub data Room is Json { benches: Benches, curtains: Curtains }

// Such a bench is likely to be a typing mistake, which would put the real one on the wrong side.
pub fn Room.encloses_unknown_bench(self) -> Bool {
  @curtains.any(curtain => curtain.encloses.any(bench => not @benches.has(bench)))
}

// A curtain that's rated for the beam hangs between the two benches. A bench that the room no
// longer has could be anywhere in it.
pub spec fn Room.is_shielded(self, beam: Band, source: Name, target: Name) -> Bool {
  @benches.has(source) and @benches.has(target) and any curtain in @curtains {
    curtain.encloses.has(source) != curtain.encloses.has(target) and meets(curtain.rating, beam)
  }
}

fn Curtain.separates(self, one: Name, other: Name) -> Bool {
  @encloses.has(one) != @encloses.has(other)
}

// ## Many beams between two benches

// The ratings of the curtains that hang between them.
pub data Barrier { ratings: List<Rating> }

pub spec fn Barrier.stops(self, beam: Band) -> Bool {
  any rating in @ratings { meets(rating, beam) }
}

pub fn Barrier.lets_through(self, beam: Band) -> Bool {
  claim result == not @stops(beam)

  not @ratings.any(rating => covers(rating, beam))
}

pub fn Room.barrier(self, source: Name, target: Name) -> Barrier {
  claim every beam: Band { result.stops(beam) == @is_shielded(beam, source, target) }

  // A beam always reaches the people at its own bench.
  claim every beam: Band {
    if source == target { not result.stops(beam) }
  }

  if not (@benches.has(source) and @benches.has(target)) { return Barrier { ratings: [] } }
  ratings: List<Rating> = @curtains.filter_map(curtain => {
    if curtain.separates(source, target) { curtain.rating } else { none }
  })

  Barrier { ratings }
}

// ## One beam and all the benches

fn Room.curtains_rated_for(self, beam: Band) -> List<Curtain> {
  @curtains.filter(curtain => covers(curtain.rating, beam))
}

fn none_separates(curtains: [Curtain], one: Name, other: Name) -> Bool {
  not curtains.any(curtain => curtain.separates(one, other))
}

pub fn Room.benches_reached(self, beam: Band, source: Name) -> List<Name> {
  claim every bench: Name {
    result.has(bench) == (@benches.has(bench) and not @is_shielded(beam, source, bench))
  }

  if not @benches.has(source) { return copy @benches }
  curtains = @curtains_rated_for(beam)
  @benches.filter(bench => none_separates(curtains, source, bench))
}

// Returns the groups of benches that share exposure to this beam.
pub fn Room.areas(self, beam: Band) -> List<List<Name>> {
  claim every bench in @benches {
    any area in result { area.has(bench) }
  }

  // The beam passes between two benches exactly when they're listed together.
  claim @are_areas(beam, result)

  curtains = @curtains_rated_for(beam)
  var areas = List<List<Name>>()
  for bench in @benches {
    invariant @are_areas(beam, areas)

    match areas.find_where(area => none_separates(curtains, area[0], bench)) {
      some(at) => areas[at].push(bench)
      none => areas.push([bench])
    }
  }

  areas
}

spec fn Room.are_areas(self, beam: Band, areas: [List<Name>]) -> Bool {
  (every area in areas {
    area.size > 0 and every bench in area { @benches.has(bench) }
  })
    and every i, area in areas {
      every j, other_area in areas {
        every source in area {
          every target in other_area { @is_shielded(beam, source, target) == (i != j) }
        }
      }
    }
}
