// Which lasers reach a bench, and what its people lack for them. A booking may have 50 people with
// 200 certificates each, and 256 beams, so the work mustn't be done for each person and each laser.
part of safety

// A laser, with the envelope of its beams that reach some bench.
pub data Hazard { laser: Name, beams: List<Band>, courses: List<Name> }

// Returns the source's lasers that reach the target's bench while both are booked.
pub fn hazards_to(lab: Lab, target: Booking, source: Booking) -> List<Hazard> {
  claim has_eyewear_for(lab, target, source) == have_eyewear(lab, target.people, result)
  claim is_protected(lab, target, source)
    == (have_eyewear(lab, target.people, result)
      and have_training(lab, target.people, result, min(source.period.end, target.period.end)))

  // They stand for just the beams that get there, so a rating that covers them covers those.
  claim every hazard in result { hazard.beams.size > 0 }
  claim (result.size > 0)
    == (source.period.overlaps(target.period)
      and any beam: Band { shines_on(lab, target, source, beam) })
  claim every rating: Rating {
    meets_each(rating, result) == every beam: Band {
      if source.period.overlaps(target.period) and shines_on(lab, target, source, beam) {
        meets(rating, beam)
      }
    }
  }

  if source.room != target.room or not source.period.overlaps(target.period) { return [] }
  barrier = lab.barrier(source.room, source.bench, target.bench)
  prove every name in source.lasers {
    if lab.lasers.row(name) is some(laser) {
      every beam in laser.beams { barrier.stops(beam) != shines_on(lab, target, source, beam) }
    }
  }

  source.lasers.filter_map(name => hazard_past(lab, name, barrier))
}

// Returns one envelope for all of their beams. A pair that covers it covers each of them.
pub fn beams_of(hazards: [Hazard]) -> List<Band> {
  claim every rating: Rating { meets_all(rating, result) == meets_each(rating, hazards) }
  claim result.is_empty() == every hazard in hazards { hazard.beams.is_empty() }

  envelope(hazards.flat_map(hazard => hazard.beams))
}

fn hazard_past(lab: Lab, name: Name, barrier: Barrier) -> Hazard? {
  claim lab.lasers.row(name) is some(laser)
    and (result is none) == (every beam in laser.beams { barrier.stops(beam) })
  claim if result is some(hazard) and lab.lasers.row(name) is some(laser) {
    hazard.courses == laser.courses and every attendee: Attendee {
      has_eyewear_for_all(lab, attendee, hazard.beams)
        == every beam in laser.beams { barrier.stops(beam) or has_eyewear(lab, attendee, beam) }
    }
  }

  claim if result is some(hazard) and lab.lasers.row(name) is some(laser) {
    hazard.beams.size > 0 and every rating: Rating {
      meets_all(rating, hazard.beams)
        == every beam in laser.beams { barrier.stops(beam) or meets(rating, beam) }
    }
  }

  lab.lasers.read(name, laser => {
    passing = laser.beams.filter(beam => barrier.lets_through(beam))
    if passing.is_empty() { return none }
    some(Hazard { laser: name, beams: envelope(passing), courses: laser.courses })
  }) else panic("the laser is on record")
}

// Goes through each person's records once, for all the lasers together. It only takes the lasers
// one at a time to say which of them someone isn't ready for. Training has to last `until` that
// time, and if there's none, only eyewear is checked.
fn first_lack(lab: Lab, people: [Attendee], hazards: [Hazard], until: Moment?) -> Obstacle? {
  claim (result is none)
    == (have_eyewear(lab, people, hazards)
      and if until is some(end) { have_training(lab, people, hazards, end) })

  if hazards.is_empty() { return none }
  courses = if until is none {
    Set<Name>()
  } else {
    Set.of(hazards.flat_map(hazard => hazard.courses))
  }

  beams = beams_of(hazards)
  shortfalls = people.filter_map(attendee => shortfall(lab, attendee, courses, beams, until))
  for hazard in hazards {
    for lack in shortfalls {
      if hazard.courses.first_where(course => lack.courses.has(course)) is some(course) {
        return :no_training(lack.attendee.name, hazard.laser, course)
      }

      if lack.eyewear and not wears_enough(lab, lack.attendee, hazard.beams) {
        return :no_eyewear(lack.attendee.name, hazard.laser)
      }
    }
  }

  none
}

// The courses that someone lacks, and whether they lack eyewear.
data Shortfall { attendee: Attendee, courses: Set<Name>, eyewear: Bool }

fn shortfall(
  lab: Lab,
  attendee: Attendee,
  courses: Set<Name>,
  beams: [Band],
  until: Moment?,
) -> Shortfall? {
  claim if until is not none { lab.people.row(attendee.name) is not none }
  claim match result {
    some(lack) => lack.attendee == attendee
      and lack.eyewear != has_eyewear_for_all(lab, attendee, beams)
      and every course: Name {
        lack.courses.has(course) == (courses.has(course) and lacks(lab, attendee, course, until))
      }
    none => has_eyewear_for_all(lab, attendee, beams) and every course: Name {
      if courses.has(course) { not lacks(lab, attendee, course, until) }
    }
  }

  missing = match until {
    some(end) => lab.people.read(
      attendee.name,
      person => missing_courses(person.training, courses, end),
    ) else panic("the person is on record")
    none => Set<Name>()
  }

  eyewear = not wears_enough(lab, attendee, beams)
  if missing.is_empty() and not eyewear { return none }
  Shortfall { attendee, courses: missing, eyewear }
}

fn missing_courses(training: [Certificate], courses: Set<Name>, until: Moment) -> Set<Name> {
  claim every course: Name {
    result.has(course) == (courses.has(course) and not holds(training, course, until))
  }

  var is_held = List.filled(courses.size, false)
  for done, held in training {
    invariant every at in 0..courses.size {
      is_held[at] == holds(training[..done], courses.key_at(at), until)
    }

    if held.valid_until >= until and courses.position(held.course) is some(at) {
      is_held[at] = true
    }
  }

  var missing = Set<Name>()
  for at in 0..courses.size {
    invariant every course: Name {
      missing.has(course) == (courses.position(course) is some(i) and i < at and not is_held[i])
    }

    if not is_held[at] { missing.add(courses.key_at(at)) }
  }

  missing
}

fn wears_enough(lab: Lab, attendee: Attendee, beams: [Band]) -> Bool {
  claim result == has_eyewear_for_all(lab, attendee, beams)

  name = attendee.goggles else return beams.is_empty()
  lab.goggles.read(
    name,
    pair => beams.is_empty() or (pair.in_service and covers_all(pair.rating, beams)),
  ) else panic("the pair is on record")
}

// ## What they're proved to find

// This is one of the source's beams, and nothing stops it on the way to the target's bench.
pub spec fn shines_on(lab: Lab, target: Booking, source: Booking, beam: Band) -> Bool {
  source.room == target.room
    and lab.rooms.row(source.room) is some(room)
    and not room.is_shielded(beam, source.bench, target.bench)
    and any name in source.lasers {
      lab.lasers.row(name) is some(laser) and laser.beams.has(beam)
    }
}

pub spec fn meets_each(rating: [Band], hazards: [Hazard]) -> Bool {
  every hazard in hazards { meets_all(rating, hazard.beams) }
}

spec fn has_eyewear_for_all(lab: Lab, attendee: Attendee, beams: [Band]) -> Bool {
  every beam in beams { has_eyewear(lab, attendee, beam) }
}

spec fn holds(training: [Certificate], course: Name, until: Moment) -> Bool {
  any held in training { held.course == course and held.valid_until >= until }
}

spec fn lacks(lab: Lab, attendee: Attendee, course: Name, until: Moment?) -> Bool {
  until is some(end)
    and lab.people.row(attendee.name) is some(person)
    and not holds(person.training, course, end)
}

spec fn have_eyewear(lab: Lab, people: [Attendee], hazards: [Hazard]) -> Bool {
  every hazard in hazards {
    every attendee in people { has_eyewear_for_all(lab, attendee, hazard.beams) }
  }
}

spec fn have_training(lab: Lab, people: [Attendee], hazards: [Hazard], until: Moment) -> Bool {
  every hazard in hazards {
    every attendee in people {
      lab.people.row(attendee.name) is some(person)
        and every course in hazard.courses { holds(person.training, course, until) }
    }
  }
}
