import random { Rng }
import ./booking { Attendee, Attendees }
import ./lab { Goggles }
import ./names { Name }
import ./optics { Band, Nanometers, OpticalDensity }
import ./sample_lab { at, band, booking_at, sample_lab, trained }

// Returns the booking's pairs, with "-" for a person who has none.
fn pairs_of(booking: Booking) -> Text {
  booking.people.map(attendee => "{attendee.goggles else "-"}").join(" ")
}

fn pairs_for(wanted: Booking, others: [Booking]) -> Text {
  if plan(sample_lab(), wanted, others) is :ready(booking) { pairs_of(booking) } else { "blocked" }
}

test "pairs that would let a neighbor in go first" {
  wanted = booking_at("west", 10, 12, ["yag"], [("ann", ""), ("bo", ""), ("cy", "")])
  expect pairs_for(wanted, []) == "dual-1 dual-2 ir-1"
}

test "where no other beam can come, the narrowest pair goes first" {
  wanted = booking_at("table", 10, 12, ["annex-green"], [("ann", "")], room: "annex")
  expect pairs_for(wanted, []) == "green-1"
}

test "only people whom a beam reaches get goggles" {
  green = booking_at("west", 10, 12, ["green"], [("ann", "dual-1")])
  expect pairs_for(booking_at("east", 10, 12, [], [("bo", "")]), [green]) == "-"
  expect pairs_for(booking_at("middle", 10, 12, [], [("bo", "")]), [green]) == "dual-2"
}

test "one pair covers two neighbors who come at different times" {
  others = [
    booking_at("west", 10, 11, ["green"], [("ann", "green-1")]),
    booking_at("west", 11, 12, ["yag"], [("ann", "dual-1")]),
  ]

  expect pairs_for(booking_at("middle", 10, 12, [], [("bo", "")]), others) == "dual-2"
  expect pairs_for(booking_at("middle", 10, 12, [], [("bo", ""), ("cy", "")]), others) == "blocked"
}

test "a pair that's in another room is taken until that booking ends" {
  annex = booking_at("table", 10, 12, ["annex-green"], [("ann", "dual-1")], room: "annex")

  expect pairs_for(booking_at("west", 11, 13, ["yag"], [("bo", "")]), [annex]) == "dual-2"
  expect pairs_for(booking_at("west", 12, 13, ["yag"], [("bo", "")]), [annex]) == "dual-1"
}

// ## Ratings of any shape

// These are within 0.4 nm of the annex's laser, so they often overlap, touch or are one wavelength.
fn random_band(edit rng: Rng) -> Band {
  (one, other) = (Nanometers.units(5_316 + rng.below(9)), Nanometers.units(5_316 + rng.below(9)))
  band(min(one, other), max(one, other), OpticalDensity(3 + rng.below(3)))
}

// Returns the pair's highest density at each of those wavelengths, or 0 where it has none.
fn densities(lab: Lab, pair: Str) -> List<Int> {
  List.filled_by(9, i => {
    bands = lab.pair(pair).rating.filter(it => it.from_nm.units <= 5_316 + i <= it.to_nm.units)
    bands.map(it => it.od.units).max() else 0
  })
}

fn does_more(ours: [Int], theirs: [Int]) -> Bool {
  ours != theirs and every i in 0..9 { ours[i] >= theirs[i] }
}

// The annex has one bench, so no other beam can come. The model tries rooms where one can.
test "the narrowest and then the weakest pair goes first, and never one that does more" (
  seed: u64,
) {
  var rng = random.new(seed), lab = sample_lab()
  lab.goggles.clear()
  for n in 0..8 {
    rating = List.filled_by(1 + rng.below(4), _ => random_band(edit rng))
    lab.goggles.put("{n}", Goggles { rating, in_service: true })
  }

  suitable = lab.goggles.all().keys().filter(pair => densities(lab, pair)[4] >= 400)
  people = suitable.map(pair => Attendee { name: Name(pair), goggles: none })
  for person in people { lab.people.put(person.name, trained(["visible"], at(12))) }

  annex = booking_at("table", 10, 12, ["annex-green"], [], room: "annex")
  wanted = Booking { ..annex, people: Attendees(people) }
  :ready(booking) = plan(lab, wanted, []) else panic("there's a pair for everyone")
  expect fit(lab, wanted, [], annex) == booking

  given = booking.people.filter_map(person => person.goggles.map(pair => Text(pair)))
  for i, pair in given {
    expect not given[i + 1..].any(free => does_more(densities(lab, pair), densities(lab, free)))
  }

  expect given == suitable.sorted_by(pair => {
    rated = densities(lab, pair).filter(density => density > 0)
    (rated.size, rated.sum(), pair[..])
  })
}

// ## Changing a booking

test "whoever stays keeps their pair, even if a newcomer is listed first or no beam is left" {
  was = booking_at("west", 10, 12, ["yag"], [("ann", "dual-1"), ("bo", "ir-1")])
  joined = booking_at("west", 11, 13, ["yag"], [("cy", ""), ("bo", ""), ("ann", "")])
  expect pairs_of(fit(sample_lab(), joined, [], was)) == "dual-2 ir-1 dual-1"
  expect pairs_of(fit(sample_lab(), Booking { ..joined, lasers: [] }, [], was)) == "- ir-1 dual-1"

  replaced = booking_at("west", 10, 12, ["yag"], [("cy", ""), ("bo", "")])
  expect pairs_of(fit(sample_lab(), replaced, [], was)) == "dual-1 ir-1"
}

test "a pair is replaced if it's out of service, taken at the new time or doesn't cover a beam" {
  was = booking_at("west", 10, 12, ["yag"], [("ann", "ir-1")])
  later = booking_at("west", 12, 14, ["yag"], [("ann", "")])
  var lab = sample_lab()
  expect pairs_of(fit(lab, later, [booking_at("east", 13, 14, [], [("bo", "ir-1")])], was))
    == "dual-1"
  expect pairs_of(fit(lab, Booking { ..later, lasers: ["green"] }, [], was)) == "dual-1"

  _ = lab.goggles.update("ir-1", pair => pair.in_service = false)
  expect pairs_of(fit(lab, later, [], was)) == "dual-1"
  expect pairs_of(fit(lab, Booking { ..later, lasers: [] }, [], was)) == "-"
}

test "a named pair is given even without a beam, or if a colleague has it" {
  was = booking_at("west", 10, 12, ["yag"], [("ann", "dual-1"), ("bo", "ir-1")])
  wanted = booking_at("west", 10, 12, ["yag"], [("ann", ""), ("bo", "dual-1")])
  expect pairs_of(fit(sample_lab(), wanted, [], was)) == "dual-2 dual-1"
  expect pairs_of(fit(sample_lab(), Booking { ..wanted, lasers: [] }, [], was)) == "- dual-1"
}

fn obstacle_to(lab: Lab, was: Booking, wanted: Booking, others: [Booking]) -> Obstacle? {
  if replan(lab, was, wanted, others) is :blocked(found) { found } else { none }
}

test "a named pair has to be in service and free, even without a beam, and has to cover any beam" {
  var lab = sample_lab()
  _ = lab.goggles.update("dual-2", pair => pair.in_service = false)
  (to, lasers) = (each(12, 13), each(List<Name>(), ["yag"]))
  was = booking_at("west", 10, 12, lasers, [("ann", "dual-1")])
  annex = booking_at("table", 11, 12, [], [("bo", "green-1")], room: "annex")
  naming = ["dual-2", "ir-9", "green-1", "ir-1"].map(pair => {
    obstacle_to(lab, was, booking_at("west", 10, to, lasers, [("ann", pair)]), [annex])
  })

  expect naming[0] == :goggles_unavailable("dual-2") and naming[1] == :goggles_unavailable("ir-9")
  expect naming[2] == :clash(:goggles_taken("green-1")) and naming[3] is none

  uncovered = booking_at("west", 10, to, lasers, [("ann", "green-1")])
  expect obstacle_to(lab, was, uncovered, [])
    == if lasers.is_empty() { none } else { some(:no_eyewear("ann", "yag")) }
}

test "new pairs needn't mend anything else, but any other change has to" {
  var lab = sample_lab()
  var others = List<Booking>()
  match each(0..4) {
    0 => lab.people.put("ann", trained([], at(0)))
    1 => _ = lab.lasers.update("yag", laser => laser.in_service = false)
    2 => _ = lab.rooms.update("optics", room => room.benches = ["east"])
    else => others.push(booking_at("east", 10, 12, [], [("cy", "")]))
  }

  was = booking_at("west", 10, 12, ["yag", "green"], [("ann", "ir-1"), ("bo", "dual-1")])
  reordered = booking_at("west", 10, 12, ["green", "yag"], [("bo", ""), ("ann", "")])
  expect obstacle_to(lab, was, reordered, others) is none

  shorter = booking_at("west", 10, 11, ["yag", "green"], [("ann", ""), ("bo", "")])
  expect obstacle_to(lab, was, shorter, others) is not none

  _ = lab.goggles.update("dual-2", pair => pair.in_service = false)
  expect obstacle_to(lab, was, reordered, others) == :no_eyewear("ann", "green")
}

test "a change is refused for what waiting wouldn't mend, before what it would" {
  was = booking_at("west", 10, 12, ["yag"], [("ann", "ir-1")])
  wanted = booking_at("west", 12, 14, ["yag"], [("ann", ""), (each("dee", "zed"), "")])
  expect obstacle_to(sample_lab(), was, wanted, [booking_at("west", 12, 14, [], [("bo", "")])])
    is some(:no_training("dee", _, _) | :unknown_person("zed"))
}
