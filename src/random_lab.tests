// Random laboratories for the model, and how the service is told of them.
import json
import random { Rng }
import ./booking { Attendee, Attendees, Booking, LaserNames, Period }
import ./lab { Certificate, Goggles, Lab, Laser, Person }
import ./model {
  Canceler, Densities, Diary, Hall, Pair, Pass, Ray, Screen, Sender, Source, Step, Visit, Wish,
  World,
}
import ./names { Name }
import ./optics { Band, Nanometers, OpticalDensity }
import ./rooms { Curtain, Room }
import ./sample_lab { at, band, drawn_from }

// ## Drawing

fn is_rare(edit rng: Rng) -> Bool { rng.below(20) == 0 }

fn random_densities(edit rng: Rng) -> Densities {
  [min(rng.below(6), 2), min(rng.below(6), 2), min(rng.below(6), 2)]
}

// Both rooms number their benches from 0. A curtain may enclose any of them, and curtains may
// cross.
fn random_room(edit rng: Rng, size: Int) -> Hall {
  var benches = List.filled_by(size, n => Int(n))
  if is_rare(edit rng) { _ = benches.remove(rng.below(size)) }
  screens = List.filled_by(rng.below(4), _ => {
    count = 1 + rng.below(benches.size)
    Screen { encloses: drawn_from(edit rng, benches, count), rating: random_densities(edit rng) }
  })

  Hall { benches, screens }
}

fn random_ray(edit rng: Rng) -> Ray {
  first_color = rng.below(3)
  Ray {
    first_color,
    last_color: first_color + rng.below(3 - first_color),
    density: 1 + rng.below(2),
  }
}

fn random_laser(edit rng: Rng, usual_room: Int) -> Source {
  course_count = 1 + rng.below(2)
  Source {
    room: if is_rare(edit rng) { 1 - usual_room } else { usual_room },
    rays: List.filled_by(1 + rng.below(2), _ => random_ray(edit rng)),
    courses: drawn_from(edit rng, [0, 1, 2], course_count),
    in_service: not is_rare(edit rng),
  }
}

// A course may be missing, or be there twice with different dates.
fn random_training(edit rng: Rng) -> List<Pass> {
  count = 3 + rng.below(4)
  courses = drawn_from(edit rng, [0, 0, 1, 1, 2, 2], count)
  courses.map(course => Pass { course, until: 2 + rng.below(40) })
}

// Lasers 0 to 2 are usually in room 0, and the others in room 1.
pub fn random_world(edit rng: Rng) -> World {
  World {
    rooms: [random_room(edit rng, 4), random_room(edit rng, 2)],
    lasers: List.filled_by(5, n => random_laser(edit rng, n / 3)),
    pairs: List.filled_by(5, _ => Pair {
      rating: random_densities(edit rng),
      in_service: not is_rare(edit rng),
    }),
    training: List.filled_by(10, _ => random_training(edit rng)),
  }
}

fn random_visit(edit rng: Rng, now: Int) -> Visit {
  (room, bench) = if rng.below(4) == 0 { (1, rng.below(2)) } else { (0, rng.below(4)) }
  (from, people_count) = (now + rng.below(4), 1 + rng.below(2))
  lasers = [0, 1, 2, 3, 4].filter(laser => laser / 3 == room and rng.below(3) == 0)
  people = drawn_from(edit rng, List.filled_by(10, n => Int(n)), people_count)
  Visit { room, bench, from, to: from + 1 + rng.below(3), lasers, people, pairs: [] }
}

// The officer replaces one kind of record, or all of them.
fn random_change(edit rng: Rng, world: World) -> World {
  fresh = random_world(edit rng)
  match rng.below(5) {
    0 => World { ..world, rooms: fresh.rooms }
    1 => World { ..world, lasers: fresh.lasers }
    2 => World { ..world, pairs: fresh.pairs }
    3 => World { ..world, training: fresh.training }
    else => fresh
  }
}

pub fn random_step(edit rng: Rng, diary: Diary) -> Step {
  match rng.below(10) {
    0 => :cancel(rng.below(60), Canceler.all[rng.below(3)])
    1 => :change_records(random_change(edit rng, diary.world))
    2 if diary.now < 10 => :next_minute
    else => :book(random_visit(edit rng, diary.now))
  }
}

fn sometimes<T>(edit rng: Rng, take value: T) -> T? {
  if rng.below(4) == 0 { value } else { none }
}

// Lasers and people may come in another order, and pair 5 isn't on record.
fn random_wish(edit rng: Rng, was: Visit, now: Int) -> Wish {
  fresh = random_visit(edit rng, now)
  lasers = drawn_from(edit rng, if rng.below(2) == 0 { was.lasers } else { fresh.lasers }, 2)
  people = drawn_from(edit rng, Set.of(was.people + fresh.people).keys(), 1 + rng.below(3))
  var named = Map<Int, Int>()
  for person in was.people {
    if rng.below(6) == 0 { named[person] = rng.below(6) }
  }

  from = sometimes(edit rng, fresh.from - rng.below(2))
  to = (from else max(was.from, now)) + rng.below(5)
  Wish {
    place: if rng.below(8) == 0 { (fresh.room, fresh.bench) } else { none },
    from,
    to: if from is none { sometimes(edit rng, min(to, 19)) } else { to },
    lasers: sometimes(edit rng, lasers),
    people: sometimes(edit rng, people),
    named,
  }
}

// It's nearly always for a visit that hasn't ended.
pub fn random_patch(edit rng: Rng, diary: Diary) -> (Text, Wish, Sender)? {
  may_have_ended = is_rare(edit rng)
  ids = diary.visits.keys().filter(id => may_have_ended or diary.now < diary.visits[id].to)
  id = try rng.choice(ids)
  by = Sender { is_maker: rng.below(2) == 0, lasers_off: rng.below(2) == 0 }
  (id, random_wish(edit rng, diary.visits[id], diary.now), by)
}

// ## Telling the service

pub fn name(number: Int) -> Name { Name("{number}") }
pub fn minute(number: Int) -> Moment { at(10) + 1m * number }

// The colors leave no gap, so a ray of several takes several bands to cover.
const colors: [(Nanometers, Nanometers); 3] = [(500, 599.9), (600, 699.9), (700, 800)]

fn optical_density(density: Int) -> OpticalDensity {
  if density == 1 { 2.5 } else { 10 }
}

fn bands(rating: Densities) -> List<Band> {
  [0, 1, 2]
    .filter(color => rating[color] > 0)
    .map(color => band(colors[color].0, colors[color].1, optical_density(rating[color])))
}

fn beam(ray: Ray) -> Band {
  wavelengths: [Nanometers; 3] = [532, 632.8, 800]
  band(wavelengths[ray.first_color], wavelengths[ray.last_color], optical_density(ray.density))
}

pub fn lab_for(world: World) -> Lab {
  var lab = Lab {}
  for n, hall in world.rooms {
    curtains = hall.screens.map(screen => Curtain {
      encloses: screen.encloses.map(name),
      rating: bands(screen.rating),
    })

    lab.rooms.put(name(n), Room { benches: hall.benches.map(name), curtains })
  }

  for n, source in world.lasers {
    Source { room, rays, courses, in_service } = source
    laser = Laser {
      room: name(room),
      beams: rays.map(beam),
      courses: courses.map(name),
      in_service,
    }

    lab.lasers.put(name(n), laser)
  }

  for n, pair in world.pairs {
    lab.goggles.put(name(n), Goggles { rating: bands(pair.rating), in_service: pair.in_service })
  }

  for n, passes in world.training {
    training =
      passes.map(pass => Certificate { course: name(pass.course), valid_until: minute(pass.until) })
    lab.people.put(name(n), Person { training })
  }

  lab
}

pub fn booking_for(visit: Visit) -> Booking {
  people = List.filled_by(visit.people.size, i => {
    Attendee { name: name(visit.people[i]), goggles: (visit.pairs.get(i) else none).map(name) }
  })

  Booking {
    room: name(visit.room),
    bench: name(visit.bench),
    period: Period { start: minute(visit.from), end: minute(visit.to) },
    lasers: LaserNames(visit.lasers.map(name)),
    people: Attendees(people),
  }
}

pub fn body_for(wish: Wish) -> Text {
  var body = json.object()
  if wish.place is some((room, bench)) {
    body = body.put("room", name(room)).put("bench", name(bench))
  }

  if wish.from is some(from) { body = body.put("start", minute(from)) }
  if wish.to is some(to) { body = body.put("end", minute(to)) }
  if wish.lasers is some(lasers) { body = body.put("lasers", lasers.map(name)) }
  if wish.people is some(people) { body = body.put("people", people.map(name)) }
  named = Map.of(wish.named.keys(), person => (name(person), name(wish.named[person])))
  body.put("goggles", named).finish()
}
