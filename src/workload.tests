// What a request costs has to grow with the bookings that it's about, and not with their square,
// and stay within bounds beside the largest records. A test's CPU time is counted in calls and loop
// passes, so these results are the same on any machine.
import random { Rng }
import sim
import tasks
import zone { Zone }
import server/members { Members }
import ./booking { Attendee, Attendees, Booking, LaserNames, Period }
import ./calendar { Calendar, Entry }
import ./lab { Goggles, Lab, Laser }
import ./names { Name }
import ./optics { Band, Nanometers, OpticalDensity }
import ./rooms { Curtain, Room }
import ./sample_lab {
  at, band, booking_at, drawn_from, id_of_ann, sample_accounts, sample_lab, trained,
}
import ./planner { plan, replan }
import ./safety { obstacle_to_change }
import ./search { first_opening }
import ./sign { door_sign }
import ./state { State }
import ./views { suspensions }

// One team's bookings. Each starts a gap after the last, and takes the next of the lengths.
data Series { first: Booking, lengths: List<Duration>, gap: Duration }

fn random_series(edit rng: Rng, first: Booking) -> Series {
  lengths = List.filled_by(1 + rng.below(3), _ => 1m * (1 + rng.below(9)))
  Series { first, lengths, gap: 1m * rng.below(2) }
}

// A team with a laser, a neighbor whom it reaches, and a team in another room. Some are left out.
fn random_crowd(edit rng: Rng) -> List<Series> {
  annex = booking_at("table", 10, 11, ["annex-green"], [("eve", "green-1")], room: "annex")
  var teams: List<Booking> = [booking_at("west", 10, 11, ["yag"], [("ann", "dual-1")])]
  if rng.below(2) == 0 { teams.push(booking_at("east", 10, 11, [], [("bo", "ir-1")])) }
  if rng.below(2) == 0 { teams.push(annex) }
  teams.map(team => random_series(edit rng, team))
}

fn state_during(crowd: [Series], booked_by: Str, stretch: Period) -> State {
  var state = State { lab: sample_lab() }
  for series in crowd {
    var start = stretch.start, count = 0
    while start < stretch.end {
      period = Period { start, end: start + series.lengths[count % series.lengths.size] }
      entry = Entry { booked_by, booking: Booking { ..series.first, period } }
      state.calendar.entries.insert("{series.first.bench} {count}", entry)
      start = period.end + series.gap
      count += 1
    }
  }

  state
}

fn is_done_within(limit: Duration, work: concurrent fn()) -> Bool {
  tasks.isolated(limits: tasks.Limits { cpu: :total(limit) }, work) catch tasks.StopReport(report) {
    expect report.reason is :cpu
    return false
  }

  true
}

// Returns the CPU time that it takes, or up to a quarter more.
fn time_for(work: concurrent fn()) -> Duration {
  sim.allow_panics(1_000)  // A task that's stopped counts as one.
  var limit = 10us
  while not is_done_within(limit, work) { limit = limit * 5 / 4 }
  limit
}

// A stretch that's 16 times as long may take 32 times the work, where its square would take 256.
fn expect_steady_growth(crowd: [Series], work: concurrent fn(State, Members, Period)) {
  (short, long) = (Period { start: at(10), end: at(12) }, Period { start: at(10), end: at(42) })
  accounts = sample_accounts()
  ann = id_of_ann(accounts)
  (few, many) = (state_during(crowd, ann, short), state_during(crowd, ann, long))
  limit = time_for(() => work(few, accounts, short))
  expect is_done_within(limit * 32, () => work(many, accounts, long))
}

test "the list of suspensions grows steadily with the bookings" (seed: u64) {
  var rng = random.new(seed)
  expect_steady_growth(random_crowd(edit rng), (state, accounts, _) => {
    _ = suspensions(state, accounts, at(9))
  })
}

test "a door sign grows steadily with the bookings" (seed: u64) {
  var rng = random.new(seed)
  expect_steady_growth(random_crowd(edit rng), (state, _, stretch) => {
    _ = door_sign(state, "optics", stretch, at(9), Zone.new_utc())
  })
}

test "a bench's sign grows steadily with the bookings, its own or its neighbor's" (seed: u64) {
  var rng = random.new(seed)
  bench: Name = if rng.below(2) == 0 { "west" } else { "east" }
  expect_steady_growth(random_crowd(edit rng), (state, _, stretch) => {
    _ = door_sign(state, "optics", stretch, at(9), Zone.new_utc(), bench: bench)
  })
}

// The crowd may stop it by a clash, by training or by goggles.
fn random_request(edit rng: Rng) -> Booking {
  bench: Name = if rng.below(4) == 0 { "west" } else { "middle" }
  lasers: List<Name> = if rng.below(2) == 0 { [] } else { ["green"] }
  people: List<(Str, Str)> = match rng.below(3) {
    0 => [("dee", "")]
    1 => [("cy", "")]
    else => [("cy", ""), ("bo", "")]
  }

  booking_at(bench, 10, 11, lasers, people)
}

test "the search for another time grows steadily with the bookings" (seed: u64) {
  var rng = random.new(seed)
  (crowd, request) = (random_crowd(edit rng), random_request(edit rng))
  expect_steady_growth(crowd, (state, _, stretch) => {
    _ = first_opening(state.lab, state.calendar, Booking { ..request, period: stretch }, at(100))
  })
}

test "judging a change grows steadily with the bookings" (seed: u64) {
  var rng = random.new(seed)
  (crowd, request) = (random_crowd(edit rng), random_request(edit rng))
  only_pairs = rng.below(2) == 0
  expect_steady_growth(crowd, (state, _, stretch) => {
    wanted = Booking { ..request, period: stretch }
    was = if only_pairs { wanted } else { request }
    _ = replan(state.lab, was, wanted, state.calendar.others(stretch))
  })
}

// ## The largest records

fn names(prefix: Str, count: Size) -> List<Name> { List.filled_by(count, i => Name("{prefix}{i}")) }

// All 32 bands together cover every beam.
fn some_bands(edit rng: Rng, band_count: Size) -> List<Band> {
  bands = List.filled_by(32, i => {
    band(Nanometers(400 + 10 * i), Nanometers(410 + 10 * i), OpticalDensity(6 + rng.below(2)))
  })

  drawn_from(edit rng, bands, band_count)
}

// `widest` is in tenths of a nanometer.
fn random_beam(edit rng: Rng, widest: Int) -> Band {
  width = rng.below(widest + 1)
  from = 4_000 + rng.below(3_201 - width)
  band(Nanometers.units(from), Nanometers.units(from + width), OpticalDensity(3 + rng.below(3)))
}

// Every list is at its limit, and no two records need be alike. Each team has 16 lasers, and 50
// people who each have a pair of their name.
fn random_hall(edit rng: Rng, team_count: Size) -> Lab {
  var lab = sample_lab()
  benches = names("b", 100)
  curtains = benches.map(bench => Curtain { encloses: [bench], rating: some_bands(edit rng, 7) })
  lab.rooms.put("hall", Room { benches, curtains })

  courses = names("c", 200)
  needed = drawn_from(edit rng, courses, [16, 200][rng.below(2)])
  widest = [0, 100, 3_200][rng.below(3)]
  for team in 0..team_count {
    for name in names("l{team}-", 16) {
      beams = List.filled_by(16, _ => random_beam(edit rng, widest))
      courses_needed = drawn_from(edit rng, needed, 16)
      lab.lasers.put(name, Laser { room: "hall", beams, courses: courses_needed, in_service: true })
    }

    for name in names("p{team}-", 50) {
      lab.people.put(name, trained(drawn_from(edit rng, courses, 200), at(100_000)))
      lab.goggles.put(name, Goggles { rating: some_bands(edit rng, 32), in_service: true })
    }
  }

  lab
}

// It has the last few of the team's lasers.
fn team_booking(team: Int, laser_count: Size) -> Booking {
  Booking {
    room: "hall",
    bench: Name("b{team}"),
    period: Period { start: at(10), end: at(18) },
    lasers: LaserNames(copy names("l{team}-", 16).last_items(laser_count)),
    people: Attendees(names("p{team}-", 50).map(name => Attendee { name, goggles: name })),
  }
}

// Each of these suspends all four teams, for a reason that's among the last to be found.
fn spoil_a_record(edit rng: Rng, edit lab: Lab) {
  _ = match rng.below(3) {
    0 => lab.goggles.update("p3-49", pair => pair.in_service = false)
    1 => lab.lasers.update("l3-15", laser => laser.courses = ["new"])
    else => lab.lasers.update("l3-15", laser => laser.beams = [band(1064, 1064, 5)])
  }
}

fn four_teams(take lab: Lab, booked_by: Str, laser_count: Size) -> State {
  var state = State { lab }
  for team in 0..4 {
    entry = Entry { booked_by, booking: team_booking(team, laser_count) }
    state.calendar.entries.insert("{team}", entry)
  }

  state
}

// Checking each person against each laser would take 16 times the work.
test "with the largest records, 16 lasers take at most 8 times the checking of one" (seed: u64) {
  set_time_limit(120s)
  var rng = random.new(seed), lab = random_hall(edit rng, 4)
  is_spoiled = rng.below(2) == 0
  if is_spoiled { spoil_a_record(edit rng, edit lab) }

  accounts = sample_accounts()
  (few, many) =
    (four_teams(copy lab, id_of_ann(accounts), 1), four_teams(lab, id_of_ann(accounts), 16))
  limit = time_for(() => _ = suspensions(few, accounts, at(9)))
  expect is_done_within(limit * 8, () => {
    expect suspensions(many, accounts, at(9)).suspended.size == if is_spoiled { 4 } else { 0 }
  })
}

// The lasers are alike, since each wavelength that differs does have to be tried against each pair.
test "checking new pairs for 16 lasers takes at most 8 times the work of one" (seed: u64) {
  set_time_limit(120s)
  var rng = random.new(seed), lab = random_hall(edit rng, 1)
  for name in names("l0-", 16) { lab.lasers.put(name, lab.laser("l0-15")) }

  (few, many) = (team_booking(0, 1), team_booking(0, 16))
  limit = time_for(() => _ = obstacle_to_change(lab, few, few, []))
  expect is_done_within(limit * 8, () => expect obstacle_to_change(lab, many, many, []) is none)
}

// Ann asks for an ordinary laser in the hall, whose large ones nobody has booked.
fn ordinary_request(edit lab: Lab) -> Booking {
  lab.lasers.put("green", Laser { ..lab.laser("green"), room: "hall" })
  booking_at("b0", 10, 34, ["green"], [("ann", "")], room: "hall")
}

// Searching a rating again for each band that a beam crosses would take far more.
test "choosing among pairs of 32 bands takes at most 32 times the work of one band" (seed: u64) {
  set_time_limit(120s)
  var rng = random.new(seed), lab = random_hall(edit rng, 2)
  lab.rooms.put("hall", Room { benches: ["b0", "b1"], curtains: [] })
  wanted = ordinary_request(edit lab)
  var plain = copy lab
  for i, name in names("p0-", 50) + names("p1-", 50) {
    // They differ, as the large ones do, since pairs that are alike are only ranked once.
    plain.goggles.put(name, Goggles {
      rating: [band(400, Nanometers(720 + i), 7)],
      in_service: true,
    })
  }

  limit = time_for(() => _ = plan(plain, wanted, []))
  expect is_done_within(limit * 32, () => expect plan(lab, wanted, []) is :ready(_))
}

// Each day it's stopped by a clash, by training or by goggles, and there's a booking that's
// harmless.
fn days_in_the_way(edit rng: Rng, days: Int) -> Calendar {
  (bench, person) = [(Name("b0"), "bo"), (Name("b1"), "dee"), (Name("b1"), "bo")][rng.below(3)]
  var calendar = Calendar {}
  for day in 0..days {
    blocker = booking_at(bench, 24 * day + 12, 24 * day + 20, [], [(person, "")], room: "hall")
    harmless = booking_at("west", 24 * day + 12, 24 * day + 22, [], [("cy", "")])
    calendar.entries.insert("{day}", Entry { booked_by: "", booking: blocker })
    calendar.entries.insert("{day} west", Entry { booked_by: "", booking: harmless })
  }

  calendar
}

test "lasers that nobody has booked cost a long search no more than they cost one booking" (
  seed: u64,
) {
  set_time_limit(120s)
  var rng = random.new(seed), lab = random_hall(edit rng, 1)
  _ = lab.rooms.update("hall", room => room.curtains = [])
  (wanted, calendar) = (ordinary_request(edit lab), days_in_the_way(edit rng, 16))
  var bare = copy lab
  for name in names("l0-", 16) { bare.lasers.remove(name) }

  limit = time_for(() => _ = first_opening(bare, calendar, wanted, at(1_000)))
    + time_for(() => _ = plan(lab, wanted, []))
  expect is_done_within(limit * 2, () => {
    expect first_opening(lab, calendar, wanted, at(1_000))?.period.start == at(24 * 15 + 20)
  })
}
