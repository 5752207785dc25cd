import ./sample_lab { band }

test "a band covers its own ends, at up to its own density" {
  rating = [band(500, 540, 5)]
  expect covers(rating, band(500, 500, 5)) and covers(rating, band(540, 540, 5))
  expect not covers(rating, band(499.9, 499.9, 1)) and not covers(rating, band(540.1, 540.1, 1))
  expect not covers(rating, band(532, 532, 5.01))
  expect not covers([], band(532, 532, 0.01))
}

test "a tunable beam has to be covered all the way, by bands in any order" {
  beam = band(700, 900, 5)
  expect covers([band(800, 950, 7), band(650, 800, 5)], beam)
  expect not covers([band(801, 950, 7), band(650, 800, 5)], beam)
  expect not covers([band(650, 750, 7), band(750, 850, 4), band(850, 950, 7)], beam)
}

test "overlapping bands don't add up" {
  expect not covers([band(500, 540, 3), band(500, 540, 3)], band(532, 532, 5))
}

test "an envelope has the highest density at each wavelength, once" {
  rating = [band(1030, 1090, 7), band(1000, 1100, 5), band(1090, 1100, 5), band(532, 532, 2)]
  expect envelope(rating)
    == [band(532, 532, 2), band(1000, 1029.9, 5), band(1030, 1090, 7), band(1090.1, 1100, 5)]
  expect envelope([band(1, 1_000_000, 20)]).map(step => step.width()) == [9_999_991]
  expect envelope([]) == []
}
