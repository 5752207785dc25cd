// What a request costs has to grow with the bookings that it's about, and not with their square. A
// test's CPU time is counted in calls and loop passes, so these results are the same on any
// machine.
import random { Rng }
import sim
import tasks
import zone { Zone }
import server/members { Members }
import ./booking { Booking, Period }
import ./calendar { Entry }
import ./names { Name }
import ./sample_lab { at, booking_at, id_of_ann, sample_accounts, sample_lab }
import ./planner { replan }
import ./search { first_opening }
import ./sign { door_sign }
import ./state { State }
import ./views { suspensions }

// One team's bookings. Each starts a gap after the last, and takes the next of the lengths.
data Series { first: Booking, lengths: List<Duration>, gap: Duration }

fn random_series(edit rng: Rng, first: Booking) -> Series {
  lengths = List.filled_by(1 + rng.below(3), _ => 1m * (1 + rng.below(9)))
  Series { first, lengths, gap: 1m * rng.below(2) }
}

// A team with a laser, a neighbor whom it reaches, and a team in another room. Some are left out.
fn random_crowd(edit rng: Rng) -> List<Series> {
  annex = booking_at("table", 10, 11, ["annex-green"], [("eve", "green-1")])
  var teams: List<Booking> = [booking_at("west", 10, 11, ["yag"], [("ann", "dual-1")])]
  if rng.below(2) == 0 { teams.push(booking_at("east", 10, 11, [], [("bo", "ir-1")])) }
  if rng.below(2) == 0 { teams.push(Booking { ..annex, room: "annex" }) }
  teams.map(team => random_series(edit rng, team))
}

fn state_during(crowd: [Series], booked_by: Str, stretch: Period) -> State {
  var state = State { lab: sample_lab() }
  for series in crowd {
    var start = stretch.start, count = 0
    while start < stretch.end {
      period = Period { start, end: start + series.lengths[count % series.lengths.size] }
      entry = Entry { booked_by, booking: Booking { ..series.first, period } }
      state.calendar.entries.insert("{series.first.bench} {count}", entry)
      start = period.end + series.gap
      count += 1
    }
  }

  state
}

fn is_done_within(limit: Duration, work: concurrent fn()) -> Bool {
  tasks.isolated(limits: tasks.Limits { cpu: :total(limit) }, work) catch tasks.StopReport(report) {
    expect report.reason is :cpu
    return false
  }

  true
}

// A stretch that's 16 times as long may take 32 times the work, where its square would take 256.
fn expect_steady_growth(crowd: [Series], work: concurrent fn(State, Members, Period)) {
  sim.allow_panics(1_000)  // A task that's stopped counts as one.
  (short, long) = (Period { start: at(10), end: at(12) }, Period { start: at(10), end: at(42) })
  accounts = sample_accounts()
  ann = id_of_ann(accounts)
  (few, many) = (state_during(crowd, ann, short), state_during(crowd, ann, long))
  var limit = 10us
  while not is_done_within(limit, () => work(few, accounts, short)) { limit = limit * 5 / 4 }
  expect is_done_within(limit * 32, () => work(many, accounts, long))
}

test "the list of suspensions grows steadily with the bookings" (seed: u64) {
  var rng = random.new(seed)
  expect_steady_growth(random_crowd(edit rng), (state, accounts, _) => {
    _ = suspensions(state, accounts, at(9))
  })
}

test "a door sign grows steadily with the bookings" (seed: u64) {
  var rng = random.new(seed)
  expect_steady_growth(random_crowd(edit rng), (state, _, stretch) => {
    _ = door_sign(state, "optics", stretch, at(9), Zone.new_utc())
  })
}

test "a bench's sign grows steadily with the bookings, its own or its neighbor's" (seed: u64) {
  var rng = random.new(seed)
  bench: Name = if rng.below(2) == 0 { "west" } else { "east" }
  expect_steady_growth(random_crowd(edit rng), (state, _, stretch) => {
    _ = door_sign(state, "optics", stretch, at(9), Zone.new_utc(), bench: bench)
  })
}

// The crowd may stop it by a clash, by training or by goggles.
fn random_request(edit rng: Rng) -> Booking {
  bench: Name = if rng.below(4) == 0 { "west" } else { "middle" }
  lasers: List<Name> = if rng.below(2) == 0 { [] } else { ["green"] }
  people: List<(Str, Str)> = match rng.below(3) {
    0 => [("dee", "")]
    1 => [("cy", "")]
    else => [("cy", ""), ("bo", "")]
  }

  booking_at(bench, 10, 11, lasers, people)
}

test "the search for another time grows steadily with the bookings" (seed: u64) {
  var rng = random.new(seed)
  (crowd, request) = (random_crowd(edit rng), random_request(edit rng))
  expect_steady_growth(crowd, (state, _, stretch) => {
    _ = first_opening(state.lab, state.calendar, Booking { ..request, period: stretch }, at(100))
  })
}

test "judging a change grows steadily with the bookings" (seed: u64) {
  var rng = random.new(seed)
  (crowd, request) = (random_crowd(edit rng), random_request(edit rng))
  only_pairs = rng.below(2) == 0
  expect_steady_growth(crowd, (state, _, stretch) => {
    wanted = Booking { ..request, period: stretch }
    was = if only_pairs { wanted } else { request }
    _ = replan(state.lab, was, wanted, state.calendar.others(stretch))
  })
}
