import ./sample_lab { booking_at, sample_lab }

// Returns the pairs that the booking gets, with "-" for a person who needs none.
fn pairs_for(wanted: Booking, others: [Booking]) -> Text {
  :ready(booking) = plan(sample_lab(), wanted, others) else return "blocked"
  booking.people.map(attendee => "{attendee.goggles else "-"}").join(" ")
}

test "pairs that would let a neighbor in go first" {
  wanted = booking_at("west", 10, 12, ["yag"], [("ann", ""), ("bo", ""), ("cy", "")])
  expect pairs_for(wanted, []) == "dual-1 dual-2 ir-1"
}

test "where no other beam can come, the narrowest pair goes first" {
  wanted = Booking { ..booking_at("table", 10, 12, ["annex-green"], [("ann", "")]), room: "annex" }
  expect pairs_for(wanted, []) == "green-1"
}

test "only people whom a beam reaches get goggles" {
  green = booking_at("west", 10, 12, ["green"], [("ann", "dual-1")])
  expect pairs_for(booking_at("east", 10, 12, [], [("bo", "")]), [green]) == "-"
  expect pairs_for(booking_at("middle", 10, 12, [], [("bo", "")]), [green]) == "dual-2"
}

test "one pair covers two neighbors who come at different times" {
  others = [
    booking_at("west", 10, 11, ["green"], [("ann", "green-1")]),
    booking_at("west", 11, 12, ["yag"], [("ann", "dual-1")]),
  ]

  expect pairs_for(booking_at("middle", 10, 12, [], [("bo", "")]), others) == "dual-2"
  expect pairs_for(booking_at("middle", 10, 12, [], [("bo", ""), ("cy", "")]), others) == "blocked"
}

test "a pair that's in another room is taken until that booking ends" {
  annex = Booking {
    ..booking_at("table", 10, 12, ["annex-green"], [("ann", "dual-1")]),
    room: "annex",
  }

  expect pairs_for(booking_at("west", 11, 13, ["yag"], [("bo", "")]), [annex]) == "dual-2"
  expect pairs_for(booking_at("west", 12, 13, ["yag"], [("bo", "")]), [annex]) == "dual-1"
}

// ## Changing a booking

fn pairs_after(lab: Lab, was: Booking, wanted: Booking, others: [Booking]) -> Text {
  refit(lab, was, wanted, others).people.map(attendee => "{attendee.goggles else "-"}").join(" ")
}

test "whoever stays keeps their pair, even if a newcomer is listed first or no beam is left" {
  was = booking_at("west", 10, 12, ["yag"], [("ann", "dual-1"), ("bo", "ir-1")])
  joined = booking_at("west", 11, 13, ["yag"], [("cy", ""), ("bo", ""), ("ann", "")])
  expect pairs_after(sample_lab(), was, joined, []) == "dual-2 ir-1 dual-1"
  expect pairs_after(sample_lab(), was, Booking { ..joined, lasers: [] }, []) == "- ir-1 dual-1"

  replaced = booking_at("west", 10, 12, ["yag"], [("cy", ""), ("bo", "")])
  expect pairs_after(sample_lab(), was, replaced, []) == "dual-1 ir-1"
}

test "a pair is replaced if it's out of service, taken at the new time or doesn't cover a beam" {
  was = booking_at("west", 10, 12, ["yag"], [("ann", "ir-1")])
  later = booking_at("west", 12, 14, ["yag"], [("ann", "")])
  var lab = sample_lab()
  expect pairs_after(lab, was, later, [booking_at("east", 13, 14, [], [("bo", "ir-1")])])
    == "dual-1"
  expect pairs_after(lab, was, Booking { ..later, lasers: ["green"] }, []) == "dual-1"

  _ = lab.goggles.update("ir-1", pair => pair.in_service = false)
  expect pairs_after(lab, was, later, []) == "dual-1"
  expect pairs_after(lab, was, Booking { ..later, lasers: [] }, []) == "-"
}

test "a named pair is given even without a beam, or if a colleague has it" {
  was = booking_at("west", 10, 12, ["yag"], [("ann", "dual-1"), ("bo", "ir-1")])
  wanted = booking_at("west", 10, 12, ["yag"], [("ann", ""), ("bo", "dual-1")])
  expect pairs_after(sample_lab(), was, wanted, []) == "dual-2 dual-1"
  expect pairs_after(sample_lab(), was, Booking { ..wanted, lasers: [] }, []) == "- dual-1"
}
