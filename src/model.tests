// A slow model of the laboratory, written from SPEC.md and NOTES.md. It goes minute by minute,
// tries every way of handing out goggles, and calls none of the service's code.

// Everything is numbered, and so are minutes. There are three colors, in order of wavelength.
pub type Densities = [Int; 3]  // 0 is no protection

pub data Ray { first_color: Int, last_color: Int, density: Int }
pub data Screen { encloses: List<Int>, rating: Densities }
pub data Hall { benches: List<Int>, screens: List<Screen> }
pub data Source { room: Int, rays: List<Ray>, courses: List<Int>, in_service: Bool }
pub data Pair { rating: Densities, in_service: Bool }
pub data Pass { course: Int, until: Int }

pub data World {
  rooms: List<Hall>,
  lasers: List<Source>,
  pairs: List<Pair>,
  training: List<List<Pass>>,  // for each person
}

pub data Visit {
  room: Int,
  bench: Int,
  from: Int,
  to: Int,
  lasers: List<Int>,
  people: List<Int>,
  pairs: List<Int?>,
}

fn stops(rating: Densities, ray: Ray) -> Bool {
  every color in ray.first_color..=ray.last_color { rating[color] >= ray.density }
}

pub fn Hall.lets_through(self, ray: Ray, from: Int, to: Int) -> Bool {
  if not @benches.has(from) or not @benches.has(to) { return true }
  between = @screens.filter(screen => [from, to].count(bench => screen.encloses.has(bench)) == 1)
  not between.any(screen => stops(screen.rating, ray))
}

fn World.spares(self, source: Visit, target: Visit, minute: Int) -> Bool {
  if source.room != target.room { return true }
  for number in source.lasers {
    laser = @lasers[number]
    for ray in laser.rays {
      if not @rooms[source.room].lets_through(ray, source.bench, target.bench) { continue }
      for i, person in target.people {
        pair = @pairs[target.pairs[i] else return false]
        if not pair.in_service or not stops(pair.rating, ray) { return false }
        held = @training[person].filter(pass => minute < pass.until).map(pass => pass.course)
        if not laser.courses.all(course => held.has(course)) { return false }
      }
    }
  }

  true
}

fn Visit.uses(self) -> List<Text> {
  ["bench {@room} {@bench}"]
    + @lasers.map(laser => "laser {laser}")
    + @people.map(person => "person {person}")
    + @pairs.filter_map(pair => pair).map(pair => "pair {pair}")
}

// The others may be unsafe among themselves, if the records have changed.
pub fn World.allows(self, visit: Visit, others: [Visit]) -> Bool {
  if not @rooms[visit.room].benches.has(visit.bench) { return false }
  if visit.lasers.any(n => not @lasers[n].in_service or @lasers[n].room != visit.room) {
    return false
  }

  for minute in visit.from..visit.to {
    if not @spares(visit, visit, minute) { return false }
    present = others.filter(other => other.from <= minute < other.to)
    if not present.all(other => @spares(visit, other, minute) and @spares(other, visit, minute)) {
      return false
    }

    in_use = visit.uses() + present.flat_map(other => other.uses())
    if Set.of(in_use).size != in_use.size { return false }
  }

  true
}

// Tries each pair, and none, for each person who has yet to be given one.
fn World.can_add(self, visit: Visit, others: [Visit]) -> Bool {
  if visit.pairs.size == visit.people.size { return @allows(visit, others) }
  var choices: List<Int?> = [none]
  for pair in 0..@pairs.size { choices.push(pair) }
  choices.any(pair => @can_add(Visit { ..visit, pairs: visit.pairs + [pair] }, others))
}

pub const last_start = 20  // Every visit that the tests ask for has ended by then.

// Returns the visit at the first time that works.
pub fn World.first_fit(self, visit: Visit, others: [Visit]) -> Visit? {
  for from in visit.from..=last_start {
    moved = Visit { ..visit, from, to: from + visit.to - visit.from }
    if @can_add(moved, others) { return moved }
  }

  none
}

// ## As time passes

pub type Canceler = maker | officer | officer_with_lasers_off
pub type Step = book(Visit) | cancel(Int, Canceler) | change_records(World) | next_minute

// `now` is the minute that has begun and not ended.
pub data Diary { world: World, visits: Map<Text, Visit> = Map(), now: Int = 0 }

pub fn Diary.first_fit(self, visit: Visit) -> Visit? { @world.first_fit(visit, @visits.values()) }

// The service may choose the pairs, if they're safe and nobody gets one for nothing.
pub fn Diary.add(edit self, id: Str, visit: Visit, pairs: [Int?]) {
  booked = Visit { ..visit, pairs }
  expect @world.allows(booked, @visits.values()) and not @visits.has(id)

  bare_eyed = Visit { ..visit, pairs: List.filled_by<Int?>(pairs.size, _ => none) }
  if @world.allows(bare_eyed, @visits.values()) { expect booked == bare_eyed }
  @visits[id] = booked
}

// Returns the id that a `cancel` step's number stands for.
pub fn Diary.pick(self, number: Int) -> Text? { @visits.keys().get(number % max(@visits.size, 1)) }

// Returns why it's refused, if it is.
pub fn Diary.cancel(edit self, id: Str, by: Canceler) -> Text? {
  visit = copy @visits[id]
  if visit.to <= @now { return "ended" }
  if by is :officer and visit.from <= @now and visit.lasers != [] { return "lasers_may_be_on" }
  if @now < visit.from {
    _ = @visits.swap_remove(id)
  } else {
    @visits[id] = Visit { ..visit, to: @now + 1 }
  }

  none
}

pub fn Diary.status(self, id: Str) -> Text {
  visit = @visits[id]
  if visit.to <= @now { return "ended" }
  others = @visits.keys().filter(other => other != id).map(other => @visits[other])
  is_safe = @world.allows(Visit { ..visit, from: max(visit.from, @now) }, others)
  if is_safe { "confirmed" } else { "suspended" }
}

pub fn Diary.suspended(self) -> List<Text> {
  @visits.keys().filter(id => @status(id) == "suspended").sorted()
}

// ## The door sign

fn clock(minute: Int) -> Text {
  "2027-03-01 {10 + minute / 60}:{(minute % 60).zero_pad(2)} UTC"
}

fn listed(numbers: [Int]) -> Text { numbers.map(number => "{number}").join(", ") }

fn Ray.label(self) -> Text {
  wavelengths = ["532", "632.8", "800"]
  upper_end = if @first_color == @last_color { "" } else { "-{wavelengths[@last_color]}" }
  "{wavelengths[@first_color]}{upper_end} nm, OD {if @density == 1 { "2.5" } else { "10" }} or more"
}

fn World.notice(self, visit: Visit, status: Str) -> Text {
  must_stop = status == "suspended"
  var text = "Bench {visit.bench}, {clock(visit.from)} to {clock(visit.to)}\n"
  if must_stop { text.add("  STOP. This booking is suspended\n") }
  hall = @rooms[visit.room]
  for laser in visit.lasers {
    text.add("  Laser {laser} (training: {listed(@lasers[laser].courses)})\n")
    for ray in @lasers[laser].rays {
      reached = hall.benches.filter(bench => hall.lets_through(ray, visit.bench, bench))
      text.add("    {ray.label()}, reaches {listed(reached)}\n")
    }
  }

  for i, person in visit.people {
    text.add(match visit.pairs[i] {
      _ if must_stop => "  {person} must stay out\n"
      some(pair) if status == "confirmed" and not @pairs[pair].in_service =>
        "  {person} needs no goggles while at this bench ({pair} is out of service)\n"
      some(pair) => "  {person} wears {pair}\n"
      none => "  {person} needs no goggles while at this bench\n"
    })
  }

  text
}

// Expects the whole text, apart from which reason a STOP line gives.
pub fn Diary.expect_sign(self, sign: Str, room: Int, from: Int, to: Int) {
  var notices = "", has_lasers = false
  for id in @visits.keys().sorted_by(id => (@visits[id].from, @visits[id].bench)) {
    visit = @visits[id]
    if visit.room != room or visit.to <= from or to <= visit.from { continue }
    notices.add("\n" + @world.notice(visit, @status(id)))
    if not visit.lasers.is_empty() { has_lasers = true }
  }

  heading = "Room {room}, {clock(from)} to {clock(to)}\n"
  warning = "Enter only if you are named below, and wear the goggles listed.\n"
  top = if has_lasers {
    "DANGER: LASER RADIATION\n{heading}{warning}"
  } else {
    "NO LASERS BOOKED\n{heading}"
  }

  bottom = "\nCorrect at {clock(@now)}. Later bookings can change this sign.\n"
  lines =
    sign.split('\n').map(line => if line.starts_with("  STOP") { line.cut(':').0 } else { line })
  expect lines.join("\n") == top + notices + bottom
}
