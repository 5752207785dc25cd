import ./sample_lab { at, band, booking_at, sample_lab, trained }

fn obstacle_beside(booking: Booking, others: [Booking]) -> Obstacle? {
  obstacle(sample_lab(), booking, others)
}

test "a booking's own people need goggles and training for its lasers" {
  expect obstacle_beside(booking_at("west", 10, 12, ["yag"], [("ann", "ir-1")]), []) is none
  expect obstacle_beside(booking_at("west", 10, 12, ["yag"], [("ann", each("", "green-1"))]), [])
    == :no_eyewear("ann", "yag")
  expect obstacle_beside(booking_at("west", 10, 12, ["yag"], [("eve", "ir-1")]), [])
    == :no_training("eve", "yag", "class-4")
  expect obstacle_beside(booking_at("west", 10, 12, [], [("dee", "")]), []) is none
}

test "one pair has to cover every beam" {
  lasers: List<Name> = ["yag", "green"]
  expect obstacle_beside(booking_at("west", 10, 12, lasers, [("ann", "ir-1")]), [])
    == :no_eyewear("ann", "green")
  expect obstacle_beside(booking_at("west", 10, 12, lasers, [("ann", "dual-1")]), []) is none
}

test "a neighbor's beam counts, whichever booking is being checked" {
  infrared = booking_at("west", 10, 12, ["yag"], [("ann", "ir-1")])
  green = booking_at("middle", 11, 13, ["green"], [("bo", "dual-1")])
  expect obstacle_beside(green, [infrared]) == :no_eyewear("ann", "green")
  expect obstacle_beside(infrared, [green]) == :no_eyewear("ann", "green")
}

test "a curtain protects only from the beams that it's rated for" {
  visitor = booking_at("east", 10, 12, [], [("dee", "")])
  expect obstacle_beside(booking_at("west", 10, 12, ["green"], [("ann", "dual-1")]), [visitor])
    is none
  expect obstacle_beside(booking_at("west", 10, 12, ["yag"], [("ann", "dual-1")]), [visitor])
    == :no_training("dee", "yag", "class-4")
}

test "training has to last as long as the exposure" {
  var lab = sample_lab()
  lab.people.put("bo", trained(["class-4"], at(12)))
  watcher = booking_at("middle", 10, 14, [], [("bo", "dual-1")])
  expect obstacle(lab, booking_at("west", 10, 12, ["yag"], [("ann", "ir-1")]), [watcher]) is none
  expect obstacle(lab, booking_at("west", 10, 13, ["yag"], [("ann", "ir-1")]), [watcher])
    == :no_training("bo", "yag", "class-4")
}

test "what's out of service, elsewhere or unknown can't be booked" {
  var lab = sample_lab()
  _ = lab.goggles.update("ir-1", pair => pair.in_service = false)
  _ = lab.lasers.update("green", laser => laser.in_service = false)
  expect obstacle(lab, booking_at("west", 10, 12, ["yag"], [("ann", "ir-1")]), [])
    == :no_eyewear("ann", "yag")
  for laser in [Name("green"), Name("annex-green"), Name("ruby")] {
    expect obstacle(lab, booking_at("west", 10, 12, [laser], [("ann", "dual-1")]), [])
      == :laser_unavailable(laser)
  }

  expect obstacle(lab, booking_at("table", 10, 12, [], []), []) == :unknown_bench("optics", "table")
  expect obstacle(lab, booking_at("west", 10, 12, [], [("zed", "")]), []) == :unknown_person("zed")
}

test "the reason names the first laser that someone isn't ready for, and then the first person" {
  people = [("ann", "green-1"), ("eve", "dual-1"), ("dee", "dual-2")]
  expect obstacle_beside(booking_at("west", 10, 12, ["green", "yag"], people), [])
    == :no_training("dee", "green", "visible")
  expect obstacle_beside(booking_at("west", 10, 12, ["yag", "green"], people), [])
    == :no_eyewear("ann", "yag")
}
