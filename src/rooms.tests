const green = Band { from_nm: 532, to_nm: 532, od: 4 }
const infrared = Band { from_nm: 1064, to_nm: 1064, od: 5 }

// Three benches in a row. The curtain after "a" stops both beams, and the one after "b" only green.
fn row_of_benches() -> Room {
  Room {
    benches: ["a", "b", "c"],
    curtains: [
      Curtain { encloses: ["a"], rating: [green, infrared] },
      Curtain { encloses: ["a", "b"], rating: [green] },
    ],
  }
}

// The two ways of asking have to agree.
fn reaches(beam: Band, source: Name, target: Name) -> Bool {
  room = row_of_benches()
  passes = room.barrier(source, target).lets_through(beam)
  if room.benches.has(target) {
    expect room.benches_reached(beam, source).has(target) == passes
  }

  passes
}

test "the areas depend on the beam" {
  room = row_of_benches()
  expect json.encode(room.areas(green)) == `[["a"],["b"],["c"]]`
  expect json.encode(room.areas(infrared)) == `[["a"],["b","c"]]`
  expect json.encode(room.areas(Band { ..green, od: 4.01 })) == `[["a","b","c"]]`
}

test "a curtain works in both directions" {
  expect not reaches(infrared, "a", "c")
  expect not reaches(infrared, "c", "a")
}

test "no curtain shields a bench that the room doesn't have" {
  expect reaches(green, "a", "gone")
  expect reaches(green, "gone", "a")
}
