import ./sample_lab { at, booking_at }

// The model's bookings are all in the shortest class.
test "a booking of any length is found once, from its first minute to its last" {
  length = min(each(length_classes) + each(0m, 1m), longest_booking)
  period = Period { start: at(10), end: at(10) + length }
  booking = Booking { ..booking_at("west", 10, 11, [], [("ann", "")]), period }
  var calendar = Calendar {}
  calendar.entries.insert("only", Entry { booked_by: "", booking })

  starts = [period.start - 1m, period.start, period.end - 1m, period.end]
  expect starts.map(start => calendar.during(Period { start, end: start + 1m }).size)
    == [0, 1, 1, 0]
}
