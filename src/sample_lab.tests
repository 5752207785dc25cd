// A small laboratory that the tests share.
import random { Rng }
import time
import server/members { Members }
import server/saved_state
import ./booking { Attendee, Attendees, Booking, LaserNames, Period }
import ./lab { Certificate, Goggles, Lab, Laser, Person }
import ./names { Name }
import ./optics { Band, Nanometers, OpticalDensity }
import ./rooms { Curtain, Room }
import ./state { database }

// An hour of the day on which scenes start.
pub fn at(hour: Int) -> Moment {
  (time.parse("2027-03-01T00:00:00Z") else panic("that's a time")) + 1h * hour
}

pub fn band(from_nm: Nanometers, to_nm: Nanometers, od: OpticalDensity) -> Band {
  Band { from_nm, to_nm, od }
}

pub fn trained(courses: [Name], valid_until: Moment) -> Person {
  Person { training: courses.map(course => Certificate { course, valid_until }) }
}

// The curtain around "east" stops green, but not infrared. Dee has no training, and Eve has only
// what the green lasers need.
pub fn sample_lab() -> Lab {
  var lab = Lab {}
  curtain = Curtain { encloses: ["east"], rating: [band(400, 700, 6)] }
  lab.rooms.put("optics", Room { benches: ["east", "middle", "west"], curtains: [curtain] })
  lab.rooms.put("annex", Room { benches: ["table"], curtains: [] })

  (green, infrared) = (band(532, 532, 4), band(1064, 1064, 5))
  for (name, room, beam, course) in [
    ("green", Name("optics"), green, Name("visible")),
    ("yag", Name("optics"), infrared, Name("class-4")),
    ("annex-green", Name("annex"), green, Name("visible")),
  ] {
    lab.lasers.put(name, Laser { room, beams: [beam], courses: [course], in_service: true })
  }

  lab.goggles.put("green-1", Goggles { rating: [band(190, 540, 5)], in_service: true })
  lab.goggles.put("ir-1", Goggles { rating: [band(900, 1100, 6)], in_service: true })
  for name in ["dual-1", "dual-2"] {
    rating: List<Band> = [band(190, 540, 5), band(900, 1100, 6)]
    lab.goggles.put(name, Goggles { rating, in_service: true })
  }

  next_year = at(365 * 24)
  for name in ["ann", "bo", "cy"] {
    lab.people.put(name, trained(["visible", "class-4"], next_year))
  }

  lab.people.put("dee", trained([], next_year))
  lab.people.put("eve", trained(["visible"], next_year))
  lab
}

// Ann's is the only account.
pub fn sample_accounts() -> Members {
  var tx = saved_state.fake_tx("", at(9))
  _ = members.add_account(edit tx, "ann", members.no_password(), database)
  tx.members
}

pub fn id_of_ann(accounts: Members) -> Text {
  (accounts.by_name("ann") else panic("she has an account")).id
}

// Each person comes with their pair, or with "" if they have none.
pub fn booking_at(
  bench: Name,
  from: Int,
  to: Int,
  lasers: [Name],
  people: [(Str, Str)],
  room: Name = "optics",
) -> Booking {
  attendees = people.map(((name, pair)) => Attendee { name: Name(name), goggles: Name.of(pair) })
  Booking {
    room,
    bench,
    period: Period { start: at(from), end: at(to) },
    lasers: LaserNames(copy lasers),
    people: Attendees(attendees),
  }
}

pub fn drawn_from<T: Copy>(edit rng: Rng, items: [T], count: Size) -> List<T> {
  var drawn = copy items
  rng.shuffle(edit drawn)
  drawn.truncate(count)
  drawn
}
