// A slow model of the laboratory, written from SPEC.md and NOTES.md. It goes minute by minute,
// tries every way of handing out goggles, and calls none of the service's code.

// Everything is numbered, and so are minutes. There are three colors, in order of wavelength.
pub type Densities = [Int; 3]  // 0 is no protection

pub data Ray { first_color: Int, last_color: Int, density: Int }
pub data Screen { encloses: List<Int>, rating: Densities }
pub data Hall { benches: List<Int>, screens: List<Screen> }
pub data Source { room: Int, rays: List<Ray>, courses: List<Int>, in_service: Bool }
pub data Pair { rating: Densities, in_service: Bool }
pub data Pass { course: Int, until: Int }

pub data World {
  rooms: List<Hall>,
  lasers: List<Source>,
  pairs: List<Pair>,
  training: List<List<Pass>>,  // for each person
}

pub data Visit {
  room: Int,
  bench: Int,
  from: Int,
  to: Int,
  lasers: List<Int>,
  people: List<Int>,
  pairs: List<Int?>,
}

fn stops(rating: Densities, ray: Ray) -> Bool {
  every color in ray.first_color..=ray.last_color { rating[color] >= ray.density }
}

pub fn Hall.lets_through(self, ray: Ray, from: Int, to: Int) -> Bool {
  if not @benches.has(from) or not @benches.has(to) { return true }
  between = @screens.filter(screen => [from, to].count(bench => screen.encloses.has(bench)) == 1)
  not between.any(screen => stops(screen.rating, ray))
}

// With no minute, it leaves training out.
fn World.spares(self, source: Visit, target: Visit, minute: Int?) -> Bool {
  if source.room != target.room { return true }
  for number in source.lasers {
    laser = @lasers[number]
    for ray in laser.rays {
      if not @rooms[source.room].lets_through(ray, source.bench, target.bench) { continue }
      for i, person in target.people {
        pair = @pairs[target.pairs[i] else return false]
        if not pair.in_service or not stops(pair.rating, ray) { return false }
        now = minute else continue
        held = @training[person].filter(pass => now < pass.until).map(pass => pass.course)
        if not laser.courses.all(course => held.has(course)) { return false }
      }
    }
  }

  true
}

fn Visit.uses(self) -> List<Text> {
  ["bench {@room} {@bench}"]
    + @lasers.map(laser => "laser {laser}")
    + @people.map(person => "person {person}")
    + @pairs.filter_map(pair => pair).map(pair => "pair {pair}")
}

// The others may be unsafe among themselves, if the records have changed.
pub fn World.allows(self, visit: Visit, others: [Visit]) -> Bool {
  if not @rooms[visit.room].benches.has(visit.bench) { return false }
  if visit.lasers.any(n => not @lasers[n].in_service or @lasers[n].room != visit.room) {
    return false
  }

  for minute in visit.from..visit.to {
    if not @spares(visit, visit, minute) { return false }
    present = others.filter(other => other.from <= minute < other.to)
    if not present.all(other => @spares(visit, other, minute) and @spares(other, visit, minute)) {
      return false
    }

    in_use = visit.uses() + present.flat_map(other => other.uses())
    if Set.of(in_use).size != in_use.size { return false }
  }

  true
}

// Tries each pair, and none, for each person who has yet to be given one.
fn World.can_add(self, visit: Visit, others: [Visit]) -> Bool {
  if visit.pairs.size == visit.people.size { return @allows(visit, others) }
  var choices: List<Int?> = [none]
  for pair in 0..@pairs.size { choices.push(pair) }
  choices.any(pair => @can_add(Visit { ..visit, pairs: visit.pairs + [pair] }, others))
}

// The rays that could come from another bench.
fn World.threats(self, visit: Visit) -> List<Ray> {
  hall = @rooms[visit.room]
  @lasers
    .filter(laser => laser.in_service and laser.room == visit.room)
    .flat_map(laser => laser.rays)
    .filter(ray => hall.benches.any(from => {
      from != visit.bench and hall.lets_through(ray, from, visit.bench)
    }))
}

const wavelengths_in = [1_000, 1_000, 1_001]  // by color
const hundredths_for = [0, 250, 1_000]        // by density

// Expects the pairs that the service chose to be the best of those that were left, in order.
fn World.expect_best(self, visit: Visit, chosen: [Int], others: [Visit]) {
  left = List.filled_by(@pairs.size, n => Int(n)).filter(pair => {
    @would_do(visit, pair, others) and (chosen.has(pair) or not visit.pairs.has(pair))
  })

  best_first = left.sorted_by(pair => {
    rating = @pairs[pair].rating
    missed = @threats(visit).count(ray => not stops(rating, ray))
    colors = [0, 1, 2].filter(color => rating[color] > 0)
    width = colors.sum(color => wavelengths_in[color])
    strength = colors.sum(color => wavelengths_in[color] * hundredths_for[rating[color]])
    (missed, width, strength, pair)
  })

  expect best_first.first_items(chosen.size) == chosen
}

pub const last_start = 20  // Every visit that the tests ask for has ended by then.

// Returns the visit at the first time that works.
pub fn World.first_fit(self, visit: Visit, others: [Visit]) -> Visit? {
  for from in visit.from..=last_start {
    moved = Visit { ..visit, from, to: from + visit.to - visit.from }
    if @can_add(moved, others) { return moved }
  }

  none
}

// ## As time passes

pub type Canceler = maker | officer | officer_with_lasers_off
pub type Step = book(Visit) | cancel(Int, Canceler) | change_records(World) | next_minute

// `now` is the minute that has begun and not ended.
pub data Diary { world: World, visits: Map<Text, Visit> = Map(), now: Int = 0 }

pub fn Diary.first_fit(self, visit: Visit) -> Visit? { @world.first_fit(visit, @visits.values()) }

// The service's pairs have to be safe and the best there are, and nobody gets one for nothing.
pub fn Diary.add(edit self, id: Str, visit: Visit, pairs: [Int?]) {
  booked = Visit { ..visit, pairs }
  expect @world.allows(booked, @visits.values()) and not @visits.has(id)

  bare_eyed = Visit { ..visit, pairs: List.filled_by<Int?>(pairs.size, _ => none) }
  if @world.allows(bare_eyed, @visits.values()) { expect booked == bare_eyed }
  @world.expect_best(booked, pairs.filter_map(pair => pair), @visits.values())
  @visits[id] = booked
}

// Returns the id that a `cancel` step's number stands for.
pub fn Diary.pick(self, number: Int) -> Text? { @visits.keys().get(number % max(@visits.size, 1)) }

// Returns why it's refused, if it is.
pub fn Diary.cancel(edit self, id: Str, by: Canceler) -> Text? {
  visit = copy @visits[id]
  if visit.to <= @now { return "ended" }
  if by is :officer and visit.from <= @now and visit.lasers != [] { return "lasers_may_be_on" }
  if @now < visit.from {
    _ = @visits.swap_remove(id)
  } else {
    @visits[id] = Visit { ..visit, to: @now + 1 }
  }

  none
}

pub fn Diary.status(self, id: Str) -> Text {
  visit = @visits[id]
  if visit.to <= @now { return "ended" }
  is_safe = @world.allows(Visit { ..visit, from: max(visit.from, @now) }, @others(id))
  if is_safe { "confirmed" } else { "suspended" }
}

pub fn Diary.suspended(self) -> List<Text> {
  @visits.keys().filter(id => @status(id) == "suspended").sorted()
}

// ## Changing a visit

pub data Wish {
  place: (Int, Int)?,  // a room and a bench
  from: Int?,
  to: Int?,
  lasers: List<Int>?,
  people: List<Int>?,
  named: Map<Int, Int>,  // a pair for each person
}

pub data Sender { is_maker: Bool, lasers_off: Bool }
pub type Verdict = invalid | refused(code: Text) | blocked(offer: Visit?) | accepted

fn Visit.pair_of(self, person: Int) -> Int? { @pairs[try @people.find(person)] }

// Whether this pair, or none, would do for anyone in the visit.
fn World.would_do(self, visit: Visit, choice: Int?, others: [Visit]) -> Bool {
  present = others.filter(other => other.from < visit.to and visit.from < other.to)
  if choice is some(pair) {
    if pair >= @pairs.size or not @pairs[pair].in_service { return false }
    if present.any(other => other.pairs.has(choice)) { return false }
  }

  wearer = Visit { ..visit, people: [0], pairs: [choice] }
  (present + [visit]).all(source => @spares(source, wearer, none))
}

// Returns every way to give pairs to those who have yet to get one.
fn World.ways(self, was: Visit, wish: Wish, visit: Visit, others: [Visit]) -> List<Visit> {
  person = visit.people.get(visit.pairs.size) else return [visit]
  var choices: List<Int?> = []
  if wish.named.get(person) is some(pair) {
    choices.push(pair)
  } else if was.pair_of(person) is some(pair)
      and not wish.named.values().has(pair)
      and @would_do(visit, pair, others) {
    choices.push(pair)
  } else if @would_do(visit, none, others) {
    choices.push(none)
  } else {
    for pair in 0..@pairs.size { choices.push(pair) }
  }

  choices
    .filter(pair => @would_do(visit, pair, others) and (pair is none or not visit.pairs.has(pair)))
    .flat_map(pair => @ways(was, wish, Visit { ..visit, pairs: visit.pairs + [pair] }, others))
}

fn Visit.with_wish(self, wish: Wish) -> Visit {
  (room, bench) = wish.place else (@room, @bench)
  Visit {
    room,
    bench,
    from: wish.from else @from,
    to: wish.to else @to,
    lasers: wish.lasers else @lasers,
    people: wish.people else @people,
    pairs: [],
  }
}

fn Visit.in_order(self) -> Visit {
  Visit { ..self, lasers: @lasers.sorted(), people: @people.sorted(), pairs: [] }
}

fn Diary.others(self, id: Str) -> List<Visit> {
  @visits.keys().filter(other => other != id).map(other => @visits[other])
}

// Returns what the visit may become, from the current minute on.
fn Diary.outcomes(self, id: Str, wish: Wish) -> List<Visit> {
  (was, others) = (@visits[id], @others(id))
  wanted = was.with_wish(wish)
  only_pairs = wanted.in_order() == was.in_order()
  @world.ways(was, wish, Visit { ..wanted, from: max(wanted.from, @now) }, others)
    .filter(way => only_pairs or @world.allows(way, others))
}

fn swapped(was: Visit, visit: Visit) -> List<Int> {
  visit.people.filter(person => {
    was.people.has(person) and was.pair_of(person) != visit.pair_of(person)
  })
}

pub fn Diary.judge(self, id: Str, wish: Wish, by: Sender) -> Verdict {
  was = @visits[id]
  (wanted, has_begun) = (was.with_wish(wish), was.from <= @now)
  if was.to <= @now { return :refused("ended") }
  if has_begun and (wanted.room, wanted.bench, wanted.from) != (was.room, was.bench, was.from) {
    return :refused("has_begun")
  }

  if wanted.to <= max(wanted.from, @now)
      or (not has_begun and wanted.from < @now)
      or wish.named.keys().any(person => not wanted.people.has(person))
      or Set.of(wish.named.values()).size < wish.named.size {
    return :invalid
  }

  outcome = @outcomes(id, wish).first() else {
    if has_begun or not wish.named.is_empty() { return :blocked(none) }
    return :blocked(@world.first_fit(wanted, @others(id)))
  }

  cuts_a_beam = was.lasers.any(laser => not wanted.lasers.has(laser) or wanted.to < was.to)
  drops_a_wearer =
    was.people.any(person => was.pair_of(person) is not none and not wanted.people.has(person))
  is_risky = swapped(was, outcome) != [] or drops_a_wearer or (cuts_a_beam and not by.is_maker)
  if has_begun and is_risky and not by.lasers_off {
    :refused("lasers_may_be_on")
  } else {
    :accepted
  }
}

// Takes the pairs that the service chose and the ids that it now has. Returns `goggles_changed`.
pub fn Diary.change(edit self, id: Str, wish: Wish, pairs: [Int?], ids: [Text]) -> List<Int> {
  was = copy @visits[id]
  whole = Visit { ..was.with_wish(wish), pairs }
  rest = Visit { ..whole, from: max(whole.from, @now) }
  expect @outcomes(id, wish).has(rest)

  fitted = rest.people.filter(
    person => not wish.named.has(person) and was.pair_of(person) != rest.pair_of(person)
  )
  @world.expect_best(rest, fitted.filter_map(person => rest.pair_of(person)), @others(id))

  is_as_before =
    Visit { ..whole, to: was.to }.in_order() == was.in_order() and swapped(was, whole) == []
  @visits[id] = if is_as_before { whole } else { rest }
  if was.from < @now and not is_as_before {
    past_id = ids.first_where(other => not @visits.has(other)) else panic("the past has an id")
    @visits[past_id] = Visit { ..was, to: @now }
  }

  swapped(was, whole)
}

// ## The door sign

fn clock(minute: Int) -> Text {
  "2027-03-01 {10 + minute / 60}:{(minute % 60).zero_pad(2)} UTC"
}

fn listed(numbers: [Int]) -> Text { numbers.map(number => "{number}").join(", ") }

fn Ray.label(self) -> Text {
  wavelengths = ["532", "632.8", "800"]
  upper_end = if @first_color == @last_color { "" } else { "-{wavelengths[@last_color]}" }
  "{wavelengths[@first_color]}{upper_end} nm, OD {if @density == 1 { "2.5" } else { "10" }} or more"
}

fn World.beams(self, visit: Visit) -> Text {
  var text = ""
  hall = @rooms[visit.room]
  for laser in visit.lasers {
    text.add("  Laser {laser} (training: {listed(@lasers[laser].courses)})\n")
    for ray in @lasers[laser].rays {
      reached = hall.benches.filter(bench => hall.lets_through(ray, visit.bench, bench))
      text.add("    {ray.label()}, reaches {listed(reached)}\n")
    }
  }

  text
}

fn World.notice(self, visit: Visit, status: Str) -> Text {
  must_stop = status == "suspended"
  var text = "Bench {visit.bench}, {clock(visit.from)} to {clock(visit.to)}\n"
  if must_stop { text.add("  STOP. This booking is suspended\n") }
  text.add(@beams(visit))
  for i, person in visit.people {
    text.add(match visit.pairs[i] {
      _ if must_stop => "  {person} must stay out\n"
      some(pair) if status == "ended" => "  {person} wore {pair}\n"
      none if status == "ended" => "  {person} needed no goggles\n"
      some(pair) if not @pairs[pair].in_service =>
        "  {person} needs no goggles while at this bench ({pair} is out of service)\n"
      some(pair) => "  {person} wears {pair}\n"
      none => "  {person} needs no goggles while at this bench\n"
    })
  }

  text
}

// Expects the whole text, apart from which reason a STOP line gives.
pub fn Diary.expect_sign(self, sign: Str, room: Int, from: Int, to: Int, bench: Int? = none) {
  var notices = "", other_beams = "", has_lasers = false
  for id in @visits.keys().sorted_by(id => (@visits[id].from, @visits[id].bench)) {
    visit = @visits[id]
    if visit.room != room or visit.to <= from or to <= visit.from { continue }
    if visit.bench == (bench else visit.bench) {
      notices.add("\n" + @world.notice(visit, @status(id)))
    } else if visit.lasers != [] {
      other_beams.add(
        "\nBeams from bench {visit.bench}, {clock(visit.from)} to {clock(visit.to)}\n"
      )
      other_beams.add(@world.beams(visit))
    }

    if not visit.lasers.is_empty() { has_lasers = true }
  }

  door = if bench is some(number) { "bench {number}, " } else { "" }
  heading = "Room {room}, {door}{clock(from)} to {clock(to)}\n"
  warning = "Enter only if you are named below, and wear the goggles listed.\n"
  top = if has_lasers {
    "DANGER: LASER RADIATION\n{heading}{warning}"
  } else {
    "NO LASERS BOOKED\n{heading}"
  }

  bottom = "\nCorrect at {clock(@now)}. Later bookings can change this sign.\n"
  lines =
    sign.split('\n').map(line => if line.starts_with("  STOP") { line.cut(':').0 } else { line })
  expect lines.join("\n") == top + notices + other_beams + bottom
}
