// Which pair a new booking gets.
import server/scenarios
import ../lab { Lab }
import ../names { Name }
import ../optics { Band }
import ../rooms { Room }
import ../sample_lab { at, band, green, infrared, infrared_lab, laser_in, pair_for, trained }
import ./helpers { add_researcher, ask, set_in_service, set_up_lab, wearers, with_server }

with scenarios

// Ann books `yag` in one room, and then Bo books this beam in another. Returns what each wears.
fn pairs_in_two_rooms(stock: [(Str, List<Band>)], his_beam: Band) -> Text {
  var lab = Lab {}
  teams = [(Name("a"), "yag", band(1064, 1064, 5), "ann"), (Name("b"), "diode", his_beam, "bo")]
  for (room, laser, beam, person) in teams {
    lab.rooms.put(room, Room { benches: ["west"], curtains: [] })
    lab.lasers.put(laser, laser_in(room, beam))
    lab.people.put(person, trained(["class-4"], at(24)))
  }

  for (name, rating) in stock { lab.goggles.put(name, pair_for(rating)) }

  olga = set_up_lab(lab)
  teams
    .map(((room, laser, _, person)) => {
      wearers(ask(olga, "west", 10, 12, [laser], [person], room))
    })
    .join(", ")
}

test "a narrow pair goes first even if its bands overlap" {
  with_server(() => {
    narrow: List<Band> = [band(1000, 1100, 5), band(1030, 1090, 7)]
    expect pairs_in_two_rooms(
      [("narrow", narrow), ("broad", [band(950, 1100, 7)])],
      band(980, 980, 5),
    ) == "ann narrow, bo broad"
  })
}

test "a pair for one wavelength goes before a pair for two" {
  with_server(() => {
    (at_532, at_1064) = (band(532, 532, 7), band(1064, 1064, 7))
    expect pairs_in_two_rooms(
      [("single", [at_1064]), ("dual", [at_532, at_1064])],
      band(532, 532, 5),
    ) == "ann single, bo dual"
  })
}

test "of two pairs that are as narrow, the weaker goes first" {
  with_server(() => {
    (weak, strong) = (band(950, 1100, 5), band(950, 1100, 7))
    expect pairs_in_two_rooms([("weak", [weak]), ("strong", [strong])], band(980, 980, 7))
      == "ann weak, bo strong"
  })
}

test "each laser in service counts toward a pair's rank, even if another has the same beam" {
  with_server(() => {
    var lab = infrared_lab()
    for name in ["verdi-1", "verdi-2"] {
      lab.lasers.put(name, laser_in("optics", band(532, 532, 5)))
    }

    lab.lasers.put("uv", laser_in("optics", band(355, 355, 5)))
    lab.goggles.put("with-green", pair_for([infrared, green]))
    lab.goggles.put("with-uv", pair_for([infrared, band(350, 360, 6)]))
    olga = set_up_lab(lab)
    rita = add_researcher(olga, "rita")
    expect wearers(ask(rita, "west", 10, 12, ["yag"], ["ann", "bo", "cy"]))
      == "ann with-green, bo with-uv, cy ir-1"

    _ = set_in_service(olga, "lasers", "verdi-2", false)
    expect wearers(ask(rita, "west", 34, 36, ["yag"], ["ann", "bo", "cy"]))
      == "ann with-uv, bo with-green, cy ir-1"
  })
}
