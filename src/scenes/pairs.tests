// Which pair a new booking gets.
import server/scenarios
import ../lab { Lab }
import ../names { Name }
import ../optics { Band }
import ../rooms { Room }
import ../sample_lab { at, band, laser_in, pair_for, trained }
import ./helpers { ask, set_up_lab, wearers, with_server }

with scenarios

// Ann books `yag` in one room, and then Bo books this beam in another. Returns what each wears.
fn pairs_in_two_rooms(stock: [(Str, List<Band>)], his_beam: Band) -> Text {
  var lab = Lab {}
  teams = [(Name("a"), "yag", band(1064, 1064, 5), "ann"), (Name("b"), "diode", his_beam, "bo")]
  for (room, laser, beam, person) in teams {
    lab.rooms.put(room, Room { benches: ["west"], curtains: [] })
    lab.lasers.put(laser, laser_in(room, beam))
    lab.people.put(person, trained(["class-4"], at(24)))
  }

  for (name, rating) in stock { lab.goggles.put(name, pair_for(rating)) }

  olga = set_up_lab(lab)
  teams
    .map(((room, laser, _, person)) => {
      wearers(ask(olga, "west", 10, 12, [laser], [person], room))
    })
    .join(", ")
}

test "a narrow pair goes first even if its bands overlap" {
  with_server(() => {
    narrow: List<Band> = [band(1000, 1100, 5), band(1030, 1090, 7)]
    expect pairs_in_two_rooms(
      [("narrow", narrow), ("broad", [band(950, 1100, 7)])],
      band(980, 980, 5),
    ) == "ann narrow, bo broad"
  })
}

test "a pair for one wavelength goes before a pair for two" {
  with_server(() => {
    (green, infrared) = (band(532, 532, 7), band(1064, 1064, 7))
    expect pairs_in_two_rooms(
      [("single", [infrared]), ("dual", [green, infrared])],
      band(532, 532, 5),
    ) == "ann single, bo dual"
  })
}

test "of two pairs that are as narrow, the weaker goes first" {
  with_server(() => {
    (weak, strong) = (band(950, 1100, 5), band(950, 1100, 7))
    expect pairs_in_two_rooms([("weak", [weak]), ("strong", [strong])], band(980, 980, 7))
      == "ann weak, bo strong"
  })
}
