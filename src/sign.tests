import random
import ./calendar { Entry }
import ./sample_lab { at, band, booking_at, sample_lab }

fn sign_for(take lab: Lab, bookings: [Booking], hour: Int = 9, bench: Name? = none) -> Text {
  var state = State { lab }
  for i, booking in bookings {
    state.calendar.entries.put("{i}", Entry { booked_by: "", booking })
  }

  period = Period { start: at(10), end: at(12) }
  door_sign(state, "optics", period, at(hour), Zone.new_utc(), bench: bench)
}

test "the sign names each beam, where it reaches, and each person's pair" {
  sign = sign_for(sample_lab(), [
    booking_at("east", 11, 12, [], [("dee", "")]),
    booking_at("west", 9, 13, ["green"], [("ann", "dual-1"), ("bo", "green-1")]),
  ])

  expect sign == """
    DANGER: LASER RADIATION
    Room optics, 2027-03-01 10:00 UTC to 2027-03-01 12:00 UTC
    Enter only if you are named below, and wear the goggles listed.

    Bench west, 2027-03-01 09:00 UTC to 2027-03-01 13:00 UTC
      Laser green (training: visible)
        532 nm, OD 4 or more, reaches middle, west
      ann wears dual-1
      bo wears green-1

    Bench east, 2027-03-01 11:00 UTC to 2027-03-01 12:00 UTC
      dee needs no goggles while at this bench

    Correct at 2027-03-01 09:00 UTC. Later bookings can change this sign.

    """
}

test "the sign leaves out other rooms and other times" {
  sign = sign_for(sample_lab(), [
    booking_at("west", 12, 13, ["yag"], [("ann", "ir-1")]),
    booking_at("table", 10, 12, ["annex-green"], [("bo", "dual-1")], room: "annex"),
  ])

  expect sign.starts_with("NO LASERS BOOKED\n") and not sign.contains("Bench")
}

test "a suspended booking's beams stay on the sign, and its goggles don't" {
  var lab = sample_lab()
  _ = lab.lasers.update("yag", laser => laser.beams = [
    band(1_000, 1_100, 10),
    band(632.8, 632.8, 2.5),
  ])
  sign = sign_for(lab, [booking_at("west", 10, 12, ["yag"], [("ann", "ir-1")])])
  expect sign.contains("STOP. This booking is suspended: laser yag can reach ann")
  expect sign.contains("1000-1100 nm, OD 10 or more") and sign.contains("632.8 nm, OD 2.5 or more")
  expect sign.contains("ann must stay out") and not sign.contains("ir-1")
}

test "an ended booking's lines say what was worn, whether or not it's in service" {
  var lab = sample_lab()
  _ = lab.goggles.update("ir-1", pair => pair.in_service = each(true, false))
  sign = sign_for(lab, [booking_at("west", 10, 11, [], [("ann", "ir-1"), ("dee", "")])], hour: 11)
  expect sign.contains("\n  ann wore ir-1\n  dee needed no goggles\n")
}

// Any pair may be withdrawn, and any booking may have a beam, so some are suspended and some
// aren't. The sign is asked for before, during or after them.
test "no sign, for any time, tells anyone to wear a pair that's out of service" (seed: u64) {
  var rng = random.new(seed), lab = sample_lab(), pairs = lab.goggles.all().keys()
  for pair in pairs {
    _ = lab.goggles.update(pair, it => it.in_service = rng.below(2) == 0)
  }

  rng.shuffle(edit pairs)

  var bookings = List<Booking>()
  for i, bench in lab.room("optics").benches {
    lasers: List<Name> = [Name("green"), Name("yag")].filter(_ => rng.below(4) == 0)
    (from, to) = (8 + rng.below(3), 11 + rng.below(2))
    bookings.push(booking_at(bench, from, to, lasers, [(["ann", "bo", "cy"][i], pairs[i])]))
  }

  door = bookings.get(rng.below(6))?.bench  // Half of the signs are the room's.
  for line in sign_for(copy lab, bookings, hour: 7 + rng.below(7), bench: door).lines() {
    if line.cut_text(" wears ").1 is some(pair) { expect lab.pair(pair).in_service }
  }
}

// Returns the number of tenths or hundredths that a figure such as "632.8" stands for.
fn units_in(figure: Str, places: Int) -> Int? {
  (whole, fraction) = figure.cut('.')
  (whole + (fraction else "").pad_end(places, '0')).to_int()
}

test "a beam's figures read back from the sign exactly" (beam: Band) {
  [wavelengths, "nm,", "OD", density, "or", "more"] =
    describe_beam(beam).words().list() else panic("that's how a beam is described")
  (from, to) = wavelengths.cut('-')
  expect units_in(from, 1) == beam.from_nm.units and units_in(to else from, 1) == beam.to_nm.units
  expect units_in(density, 2) == beam.od.units
}
