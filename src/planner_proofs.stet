// Why the planner never refuses a booking that could be safe.
part of planner

// This is one of the source's beams, and nothing stops it on the way to the target's bench.
spec fn shines_on(lab: Lab, target: Booking, source: Booking, beam: Band) -> Bool {
  source.room == target.room
    and lab.rooms.row(source.room) is some(room)
    and not room.is_shielded(beam, source.bench, target.bench)
    and any name in source.lasers {
      lab.lasers.row(name) is some(laser) and laser.beams.has(beam)
    }
}

spec fn faces(lab: Lab, wanted: Booking, others: [Booking], beam: Band) -> Bool {
  shines_on(lab, wanted, wanted, beam) or any other in others {
    other.period.overlaps(wanted.period) and shines_on(lab, wanted, other, beam)
  }
}

spec fn is_exposed(lab: Lab, wanted: Booking, others: [Booking]) -> Bool {
  any beam: Band { faces(lab, wanted, others, beam) }
}

spec fn is_taken(wanted: Booking, others: [Booking], name: Name) -> Bool {
  any other in others {
    other.period.overlaps(wanted.period)
      and any attendee in other.people { attendee.goggles == name }
  }
}

spec fn suits(lab: Lab, wanted: Booking, others: [Booking], name: Name) -> Bool {
  lab.goggles.row(name) is some(pair)
    and pair.in_service
    and not is_taken(wanted, others, name)
    and every beam: Band {
      if faces(lab, wanted, others, beam) { meets(pair.rating, beam) }
    }
}

// In a safe booking that's exposed, each person has a different pair that suits.
proof fn there_are_enough_pairs(
  lab: Lab,
  wanted: Booking,
  others: [Booking],
  safe_way: Booking,
  pairs: [Name],
) {
  require safe_way.is_as_wanted(wanted), is_safe(lab, safe_way, others)
  require if is_exposed(lab, wanted, others) {
    every name: Name {
      if suits(lab, wanted, others, name) { pairs.has(name) }
    }
  }

  claim if is_exposed(lab, wanted, others) { wanted.people.size <= pairs.size }

  if is_exposed(lab, wanted, others) {
    prove every attendee in safe_way.people {
      attendee.goggles is some(name) and suits(lab, wanted, others, name)
    }

    pigeonhole(safe_way.people, attendee => attendee.goggles else attendee.name, pairs)
  }
}

// Nothing else that makes a booking safe depends on its goggles.
proof fn any_suitable_pairs_will_do(
  lab: Lab,
  wanted: Booking,
  others: [Booking],
  safe_way: Booking,
  booking: Booking,
) {
  require safe_way.is_as_wanted(wanted), is_safe(lab, safe_way, others)
  require booking.is_as_wanted(wanted)
  require every attendee in booking.people {
    match attendee.goggles {
      some(name) => suits(lab, wanted, others, name)
      none => not is_exposed(lab, wanted, others)
    }
  }

  claim is_safe(lab, booking, others)
}
