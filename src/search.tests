import ./sample_lab { at, booking_at, sample_lab }

// The model's random laboratories seldom have this shape.
test "the search doesn't wait for a neighbor who isn't in the way" {
  var calendar = Calendar {}
  lab = sample_lab()
  _ = calendar.book(lab, "short", "", booking_at("middle", 10, 11, [], [("dee", "")]))
  _ = calendar.book(lab, "long", "", booking_at("east", 10, 20, [], [("eve", "")]))
  wanted = booking_at("west", 10, 12, ["green"], [("ann", "")])
  expect first_opening(lab, calendar, wanted, at(11))?.period.start == at(11)
  expect first_opening(lab, calendar, wanted, at(10)) is none
}
