import ./sample_lab { at, booking_at }

test "bookings at the same time share no bench, laser, person or pair" {
  first = booking_at("west", 10, 12, ["yag"], [("ann", "ir-1"), ("bo", "")])
  expect booking_at("west", 11, 13, [], [("cy", "")]).clash_with(first) is some(:bench_taken(_))
  expect booking_at("east", 9, 11, ["yag"], [("cy", "")]).clash_with(first) is some(:laser_taken(_))
  expect booking_at("east", 9, 13, [], [("bo", "")]).clash_with(first) is some(:person_busy(_))
  expect booking_at("east", 10, 12, [], [("cy", "ir-1")]).clash_with(first)
    is some(:goggles_taken(_))
  expect booking_at("east", 10, 12, ["green"], [("cy", "")]).clash_with(first) is none
}

test "one booking can start as another ends" {
  first = booking_at("west", 10, 12, ["yag"], [("ann", "ir-1")])
  expect Booking { ..first, period: Period { start: at(12), end: at(13) } }.clash_with(first)
    is none
  expect Booking { ..first, period: Period { start: at(9), end: at(10) } }.clash_with(first) is none
}

test "two people in one booking can't have the same pair" {
  ann = Attendee { name: "ann", goggles: "ir-1" }
  expect Attendees.of([ann, Attendee { ..ann, name: "bo" }]) is none
  expect Attendees.of([ann, Attendee { ..ann, goggles: none }]) is none
}

test "goggles have changed for those who stay, counting to or from none" {
  was = booking_at("west", 10, 12, [], [("ann", "a"), ("bo", ""), ("cy", "c"), ("dee", "d")])
  changed = booking_at("west", 10, 12, [], [("eve", "d"), ("cy", ""), ("bo", "b"), ("ann", "a")])
  expect changed.goggles_changed(was) == ["cy", "bo"]
  expect was.goggles_changed(was) == []
}
