// The proofs show that what's confirmed is safe. This shows that nothing is refused or put off
// without need, by comparing the service with a slow model. The model goes hour by hour, tries
// every way of handing out goggles, and calls none of the service's code.
import random { Rng }
import ./booking { Attendee, Attendees, LaserNames }
import ./lab { Goggles, Laser }
import ./names { Name }
import ./optics { Band }
import ./rooms { Curtain, Room }
import ./sample_lab { at, band, booking_at, sample_lab, trained }
import ./status { status_of }

const last_hour = 12  // The latest start. A visit takes up to 3 hours.

// Everything is numbered. Benches 0 to 2 and lasers 0 to 2 are in room 0, and the others are in
// room 1. A rating is a density for each of two colors, where 0 means none.
data World {
  curtains: List<[Int; 2]>,  // one around each bench
  lasers: List<[Int; 2]>,
  pairs: List<[Int; 2]>,
  trained_until: List<Int>,  // an hour for each person
}

data Visit {
  bench: Int,
  from: Int,
  to: Int,
  lasers: List<Int>,
  people: List<Int>,
  pairs: List<Int?>,
}

fn room_of(bench_or_laser: Int) -> Int { bench_or_laser / 3 }

fn World.is_safe(self, visits: [Visit]) -> Bool {
  for hour in 0..last_hour + 3 {
    present = visits.filter(visit => visit.from <= hour < visit.to)
    in_use = [
      present.map(visit => visit.bench),
      present.flat_map(visit => visit.lasers),
      present.flat_map(visit => visit.people),
      present.flat_map(visit => visit.pairs.filter_map(pair => pair)),
    ]

    if in_use.any(numbers => Set.of(numbers).size != numbers.size) { return false }
    for source in present {
      if not present.all(target => @spares(source, target, hour)) { return false }
    }
  }

  true
}

fn World.spares(self, source: Visit, target: Visit, hour: Int) -> Bool {
  if room_of(source.bench) != room_of(target.bench) { return true }
  for laser in source.lasers {
    for color, needed in @lasers[laser] {
      between = max(@curtains[source.bench][color], @curtains[target.bench][color])
      if needed == 0 or (source.bench != target.bench and between >= needed) { continue }
      for i, person in target.people {
        pair = target.pairs[i] else return false
        if @pairs[pair][color] < needed or @trained_until[person] <= hour { return false }
      }
    }
  }

  true
}

fn World.can_add(self, visits: [Visit], visit: Visit) -> Bool {
  if visit.pairs.size == visit.people.size { return @is_safe(copy visits + [visit]) }
  var choices: List<Int?> = [none]
  for pair in 0..@pairs.size { choices.push(pair) }
  choices.any(pair => @can_add(visits, Visit { ..visit, pairs: visit.pairs + [pair] }))
}

// ## Random worlds, and how the service is told of them

fn random_world(edit rng: Rng) -> World {
  World {
    curtains: List.filled_by(5, _ => [rng.below(3), rng.below(3)]),
    lasers: List.filled_by(5, i => if i % 2 == 0 {
      [1 + rng.below(2), 0]
    } else {
      [rng.below(2), 1]
    }),
    pairs: List.filled_by(4, _ => [rng.below(4), rng.below(3)]),
    trained_until: List.filled_by(5, _ => 4 + rng.below(30)),
  }
}

fn random_visit(edit rng: Rng) -> Visit {
  (bench, from) = (rng.below(5), rng.below(5))
  var lasers: List<Int> = [0, 1, 2, 3, 4], people: List<Int> = [0, 1, 2, 3, 4]
  lasers.retain(laser => room_of(laser) == room_of(bench) and rng.below(3) == 0)
  rng.shuffle(edit people)
  people.truncate(1 + rng.below(2))
  Visit { bench, from, to: from + 1 + rng.below(3), lasers, people, pairs: [] }
}

fn name(number: Int) -> Name { Name("{number}") }

fn bands(densities: [Int; 2]) -> List<Band> {
  var found = List<Band>()
  if densities[0] > 0 {
    found.push(band(532, 532, if densities[0] == 1 { 1 } else { 2 }))
  }

  if densities[1] > 0 {
    found.push(band(700, 900, if densities[1] == 1 { 1 } else { 2 }))
  }

  found
}

fn World.lab(self) -> Lab {
  var lab = Lab {}
  rooms: List<List<Int>> = [[0, 1, 2], [3, 4]]
  for room, benches in rooms {
    curtains = benches.map(n => Curtain { encloses: [name(n)], rating: bands(@curtains[n]) })
    lab.rooms.put(name(room), Room { benches: benches.map(name), curtains })
  }

  for n, needs in @lasers {
    laser = Laser {
      room: name(room_of(n)),
      beams: bands(needs),
      courses: ["basic"],
      in_service: true,
    }

    lab.lasers.put(name(n), laser)
  }

  for n, pair in @pairs {
    lab.goggles.put(name(n), Goggles { rating: bands(pair), in_service: true })
  }

  for n, hour in @trained_until { lab.people.put(name(n), trained(["basic"], at(hour))) }
  lab
}

fn Visit.wanted(self) -> Booking {
  Booking {
    room: name(room_of(@bench)),
    bench: name(@bench),
    period: Period { start: at(@from), end: at(@to) },
    lasers: LaserNames(@lasers.map(name)),
    people: Attendees(@people.map(person => Attendee { name: name(person), goggles: none })),
  }
}

test "the service books, refuses and offers times as the model does" (seed: u64) {
  var rng = random.new(seed), calendar = Calendar {}, visits = List<Visit>()
  world = random_world(edit rng)
  lab = world.lab()
  for id in 0..8 {
    visit = random_visit(edit rng)
    var expected: Moment? = none
    for from in visit.from..=last_hour {
      if world.can_add(visits, Visit { ..visit, from, to: from + visit.to - visit.from }) {
        expected = at(from)
        break
      }
    }

    expect first_opening(lab, calendar, visit.wanted(), at(last_hour))?.period.start == expected
    planned = calendar.book(lab, "{id}", "ann", visit.wanted())
    expect (planned is :ready(_)) == (expected == at(visit.from))
    if planned is :ready(booking) {
      visits.push(Visit { ..visit, pairs: booking.people.map(person => person.goggles?.to_int()) })
      expect world.is_safe(visits)
    }
  }

  // After the officer changes every record, something is suspended just if the model objects.
  changed = random_world(edit rng)
  changed_lab = changed.lab()
  all_confirmed = calendar.entries.all().to_list().all(((id, entry)) => {
    status_of(changed_lab, calendar, id, entry.booking, at(0)) is :confirmed
  })

  expect all_confirmed == changed.is_safe(visits)
}

// Random worlds seldom have this shape.
test "the search doesn't wait for a neighbor who isn't in the way" {
  var calendar = Calendar {}
  lab = sample_lab()
  _ = calendar.book(lab, "short", "", booking_at("middle", 10, 11, [], [("dee", "")]))
  _ = calendar.book(lab, "long", "", booking_at("east", 10, 20, [], [("eve", "")]))
  wanted = booking_at("west", 10, 12, ["green"], [("ann", "")])
  expect first_opening(lab, calendar, wanted, at(11))?.period.start == at(11)
  expect first_opening(lab, calendar, wanted, at(10)) is none
}
