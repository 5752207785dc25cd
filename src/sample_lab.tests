// The records that the tests share. A laser, a pair or a person is the same wherever it's used.
import random { Rng }
import time
import server/members { Members }
import server/saved_state
import ./booking { Attendee, Attendees, Booking, LaserNames, Period }
import ./lab { Certificate, Goggles, Lab, Laser, Person }
import ./names { Name }
import ./optics { Band, Nanometers, OpticalDensity }
import ./rooms { Curtain, Room }
import ./state { database }

// An hour of the day on which scenes start.
pub fn at(hour: Int) -> Moment {
  (time.parse("2027-03-01T00:00:00Z") else panic("that's a time")) + 1h * hour
}

const far_off = at(13 * 365 * 24)

pub fn band(from_nm: Nanometers, to_nm: Nanometers, od: OpticalDensity) -> Band {
  Band { from_nm, to_nm, od }
}

pub fn trained(courses: [Name], valid_until: Moment) -> Person {
  Person { training: courses.map(course => Certificate { course, valid_until }) }
}

pub fn pair_for(take rating: List<Band>) -> Goggles { Goggles { rating, in_service: true } }

pub fn laser_in(room: Name, beam: Band, course: Name = "class-4") -> Laser {
  Laser { room, beams: [beam], courses: [course], in_service: true }
}

// Ratings for the two colors of laser.
pub const green = band(500, 550, 6)
pub const infrared = band(900, 1100, 6)

// The part of the sample laboratory that has one room, one laser and one kind of pair. Dee has no
// training.
pub fn infrared_lab() -> Lab {
  var lab = Lab {}
  lab.rooms.put("optics", Room { benches: ["east", "west"], curtains: [] })
  lab.lasers.put("yag", laser_in("optics", band(1064, 1064, 5)))
  for name in ["ir-1", "ir-2", "ir-3"] { lab.goggles.put(name, pair_for([infrared])) }
  for name in ["ann", "bo", "cy"] {
    lab.people.put(name, trained(["visible", "class-4"], far_off))
  }

  lab.people.put("dee", trained([], far_off))
  lab
}

// This adds a bench, a second room and all that's green. The curtain around "east" stops green, but
// not infrared. Eve has only the training that the green lasers need.
pub fn sample_lab() -> Lab {
  var lab = infrared_lab()
  curtain = Curtain { encloses: ["east"], rating: [band(400, 700, 6)] }
  lab.rooms.put("optics", Room { benches: ["east", "middle", "west"], curtains: [curtain] })
  lab.rooms.put("annex", Room { benches: ["table"], curtains: [] })
  lab.lasers.put("green", laser_in("optics", band(532, 532, 4), "visible"))
  lab.lasers.put("annex-green", laser_in("annex", band(532, 532, 4), "visible"))
  lab.goggles.put("green-1", pair_for([green]))
  for name in ["dual-1", "dual-2"] { lab.goggles.put(name, pair_for([green, infrared])) }
  lab.people.put("eve", trained(["visible"], far_off))
  lab
}

// Ann's is the only account.
pub fn sample_accounts() -> Members {
  var tx = saved_state.fake_tx("", at(9))
  _ = members.add_account(edit tx, "ann", members.no_password(), database)
  tx.members
}

pub fn id_of_ann(accounts: Members) -> Text {
  (accounts.by_name("ann") else panic("she has an account")).id
}

// Each person comes with their pair, or with "" if they have none.
pub fn booking_at(
  bench: Name,
  from: Int,
  to: Int,
  lasers: [Name],
  people: [(Str, Str)],
  room: Name = "optics",
) -> Booking {
  attendees = people.map(((name, pair)) => Attendee { name: Name(name), goggles: Name.of(pair) })
  Booking {
    room,
    bench,
    period: Period { start: at(from), end: at(to) },
    lasers: LaserNames(copy lasers),
    people: Attendees(attendees),
  }
}

pub fn drawn_from<T: Copy>(edit rng: Rng, items: [T], count: Size) -> List<T> {
  var drawn = copy items
  rng.shuffle(edit drawn)
  drawn.truncate(count)
  drawn
}
