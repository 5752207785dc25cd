// The door signs that the routes send.
import time
import server/scenarios { TestClient, anonymous, wait }
import ../sample_lab { at, infrared, infrared_lab }
import ./helpers {
  add_researcher, ask, curtain_off_east, log_in, path_of, set_in_service, set_up_lab, wanted_from,
  wearers, with_server, with_server_in,
}

with scenarios

test "a confirmation, an alternative and the room each have a door sign" {
  with_server(() => {
    ann = add_researcher(set_up_lab(), "ann")
    first = ask(ann, "west", 10, 12, ["yag"], ["ann"]).text_at("door_sign")
    expect first.contains("1064 nm") and first.contains("ann wears dual-1")

    second = ask(ann, "east", 10, 12, ["green"], ["bo"]).text_at("door_sign")
    expect second.contains("1064 nm") and second.contains("532 nm")
    expect ann.get("/rooms/optics/sign?from={at(10)}&hours=2").body == second

    offered = ask(ann, "west", 10, 12, ["yag"], ["cy"]).text_at("alternative.door_sign")
    expect offered == ask(ann, "west", 12, 14, ["yag"], ["cy"]).text_at("door_sign")

    expect ann.get("/rooms/optics/sign").body.count("Bench ") == 3
    expect ann.get("/rooms/attic/sign").status() == 404
    expect ann.get("/rooms/optics/sign?from=9999-12-31T23:00:00Z").status() == 400
  })
}

test "the sign gives local times" {
  with_server_in("Europe/Berlin", () => {
    sign = ask(set_up_lab(), "west", 10, 12, ["yag"], ["ann"]).text_at("door_sign")
    expect sign.contains("Bench west, 2027-03-01 11:00 CET to 2027-03-01 13:00 CET")
  })
}

test "the sign tells apart the two times that are alike when the clocks go back" {
  with_server_in("Europe/Berlin", () => {
    start = time.parse("2030-10-27T00:30:00Z") else panic("that's a time")
    booked = set_up_lab().post("/bookings", wanted_from(start, 1h, "west", ["yag"], ["ann"]))
    expect booked.text_at("door_sign")
      .lines()
      .has("Bench west, 2030-10-27 02:30 CEST to 2030-10-27 02:30 CET")
  })
}

// ## Withdrawn pairs

test "the sign doesn't tell anyone to wear a pair that's been withdrawn" {
  with_server(() => {
    officer = set_up_lab()
    beam = path_of(ask(officer, "west", 10, 12, ["yag"], ["ann"]))
    neighbor = path_of(ask(officer, "east", 10, 12, [], ["bo"]))
    expect officer.delete(beam).status() == 204

    expect set_in_service(officer, "goggles", "ir-1", false).int_at("suspended.size") == 0
    expect officer.get(neighbor).text_at("status") == "confirmed"
    expect officer.get(neighbor).text_at("people.0.goggles") == "ir-1"

    line = "\n  bo needs no goggles while at this bench (ir-1 is out of service)\n"
    for sign in [
      officer.get("/rooms/optics/sign").body,
      ask(officer, "west", 10, 11, [], ["dee"]).text_at("door_sign"),
      ask(officer, "west", 10, 11, [], ["eve"]).text_at("alternative.door_sign"),
    ] {
      expect sign.contains(line) and not sign.contains("bo wears")
    }

    _ = set_in_service(officer, "goggles", "ir-1", true)
    expect officer.get("/rooms/optics/sign").body.contains("\n  bo wears ir-1\n")
  })
}

test "a pair that's withdrawn once no beam reaches its wearer suspends nobody" {
  with_server(() => {
    olga = set_up_lab(infrared_lab())
    expect olga.put("/accounts/Ann", `{"password":"ann password"}`).status() == 204
    (ann, bo) = (log_in("ann"), add_researcher(olga, "bo"))
    (hers, his) = (ask(ann, "west", 10, 12, ["yag"], ["ann"]), ask(bo, "east", 10, 12, [], ["bo"]))
    expect wearers(hers) == "ann ir-1" and hers.text_at("booked_by") == "Ann"
    expect wearers(his) == "bo ir-2" and his.text_at("booked_by") == "bo"

    expect ann.delete(path_of(hers)).status() == 204
    expect set_in_service(olga, "goggles", "ir-2", false).int_at("suspended.size") == 0
    saved = bo.get(path_of(his))
    expect saved.text_at("status") == "confirmed" and wearers(saved) == "bo ir-2"

    sign_path = "/rooms/optics/sign?from={at(0)}"
    sign = bo.get(sign_path).body
    expect sign.lines().has("  bo needs no goggles while at this bench (ir-2 is out of service)")
    expect not sign.contains("bo wears")
    _ = set_in_service(olga, "goggles", "ir-2", true)
    expect bo.get(sign_path).body.lines().has("  bo wears ir-2")
  })
}

test "the day's sign says what was worn before a broken pair was replaced" {
  with_server(() => {
    olga = set_up_lab(infrared_lab())
    rita = add_researcher(olga, "rita")
    path = path_of(ask(rita, "west", 9, 11, ["yag"], ["ann"]))
    wait(1m)
    _ = set_in_service(olga, "goggles", "ir-1", false)
    expect wearers(rita.patch("{path}?lasers_off=true", `{}`)) == "ann ir-2"
    if each(false, true) { _ = set_in_service(olga, "goggles", "ir-1", true) }

    sign = rita.get("/rooms/optics/sign?from={at(8)}{each("", "&bench=west")}").body
    expect not sign.contains("wears ir-1") and sign.contains("""
      Bench west, 2027-03-01 09:00 UTC to 2027-03-01 09:01 UTC
        Laser yag (training: class-4)
          1064 nm, OD 5 or more, reaches east, west
        ann wore ir-1

      Bench west, 2027-03-01 09:01 UTC to 2027-03-01 11:00 UTC
        Laser yag (training: class-4)
          1064 nm, OD 5 or more, reaches east, west
        ann wears ir-2

      """)
  })
}

// ## A bench's sign

// Returns the officer.
fn book_a_busy_day() -> TestClient {
  olga = set_up_lab()
  for confirmation in [
    ask(olga, "west", 10, 12, ["yag"], ["ann"]),
    ask(olga, "east", 11, 13, [], ["bo"]),
    ask(olga, "west", 14, 15, [], ["cy"]),
    ask(olga, "east", 14, 16, [], ["bo"]),
  ] {
    expect confirmation.status() == 201
  }

  olga
}

// Returns the optics room's sign, split at its empty lines, and without the usual last line.
fn paragraphs(client: TestClient, query: Str) -> List<Text> {
  reply = client.get("/rooms/optics/sign?{query}")
  ending = "\n\nCorrect at 2027-03-01 09:00 UTC. Later bookings can change this sign.\n"
  expect reply.status() == 200 and reply.body.ends_with(ending)
  reply.body.trim_suffix(ending).split_text("\n\n").map(paragraph => Text(paragraph))
}

const working_day = "from=2027-03-01T09:00:00Z&hours=8"
const afternoon = "from=2027-03-01T14:00:00Z&hours=2"

test "a bench's sign lists its own bookings, with the room's lines for them" {
  with_server(() => {
    olga = book_a_busy_day()
    west = paragraphs(olga, "bench=west&{working_day}")
    expect west.join("\n\n") == """
      DANGER: LASER RADIATION
      Room optics, bench west, 2027-03-01 09:00 UTC to 2027-03-01 17:00 UTC
      Enter only if you are named below, and wear the goggles listed.

      Bench west, 2027-03-01 10:00 UTC to 2027-03-01 12:00 UTC
        Laser yag (training: class-4)
          1064 nm, OD 5 or more, reaches east, middle, west
        ann wears dual-1

      Bench west, 2027-03-01 14:00 UTC to 2027-03-01 15:00 UTC
        cy needs no goggles while at this bench
      """

    expect paragraphs(olga, "bench=east&{afternoon}").join("\n\n") == """
      NO LASERS BOOKED
      Room optics, bench east, 2027-03-01 14:00 UTC to 2027-03-01 16:00 UTC

      Bench east, 2027-03-01 14:00 UTC to 2027-03-01 16:00 UTC
        bo needs no goggles while at this bench
      """

    expect paragraphs(olga, "bench=middle&{afternoon}").join("\n\n") == """
      NO LASERS BOOKED
      Room optics, bench middle, 2027-03-01 14:00 UTC to 2027-03-01 16:00 UTC
      """

    room = paragraphs(olga, working_day)
    expect room.count(paragraph => paragraph.starts_with("Bench ")) == 4
    expect room[0].lines()[1] == "Room optics, 2027-03-01 09:00 UTC to 2027-03-01 17:00 UTC"

    expect olga.get("/rooms/optics/sign?bench=south").status() == 404
    expect olga.get("/rooms/optics/sign?bench=").status() == 404
    expect olga.get("/rooms/optics/sign?bench=west&hours=0").status() == 400
    expect anonymous().get("/rooms/optics/sign?bench=west").status() == 401

    _ = set_in_service(olga, "goggles", "dual-1", false)
    stopped = paragraphs(olga, "bench=west&{working_day}")
    expect stopped == [west[0], paragraphs(olga, working_day)[1], west[2]]
    expect stopped[1] == """
      Bench west, 2027-03-01 10:00 UTC to 2027-03-01 12:00 UTC
        STOP. This booking is suspended: laser yag can reach ann, who has no pair that covers it and their other beams.
        Laser yag (training: class-4)
          1064 nm, OD 5 or more, reaches east, middle, west
        ann must stay out
      """
  })
}

test "a bench's sign warns of another bench's beam, and doesn't name its people" {
  with_server(() => {
    olga = book_a_busy_day()
    east = paragraphs(olga, "bench=east&{working_day}")
    expect east.join("\n\n") == """
      DANGER: LASER RADIATION
      Room optics, bench east, 2027-03-01 09:00 UTC to 2027-03-01 17:00 UTC
      Enter only if you are named below, and wear the goggles listed.

      Bench east, 2027-03-01 11:00 UTC to 2027-03-01 13:00 UTC
        bo wears ir-1

      Bench east, 2027-03-01 14:00 UTC to 2027-03-01 16:00 UTC
        bo needs no goggles while at this bench

      Beams from bench west, 2027-03-01 10:00 UTC to 2027-03-01 12:00 UTC
        Laser yag (training: class-4)
          1064 nm, OD 5 or more, reaches east, middle, west
      """

    // The beam stays if its booking is suspended, or its bench is removed.
    middle = [east[0].replace("east", "middle"), east[3]]
    expect paragraphs(olga, "bench=middle&{working_day}") == middle
    _ = set_in_service(olga, "goggles", "dual-1", false)
    expect paragraphs(olga, "bench=middle&{working_day}") == middle
    expect olga.put("/rooms/optics", `{"benches":["east","middle"],"curtains":[]}`).status() == 200
    expect paragraphs(olga, "bench=middle&{working_day}")
      == middle.map(paragraph => paragraph.replace("east, middle, west", "east, middle"))
    expect olga.get("/rooms/optics/sign?bench=west&{working_day}").status() == 404
  })
}

test "a bench's STOP may name another bench's person, whom only their own sign tells to stay out" {
  with_server(() => {
    olga = set_up_lab(infrared_lab())
    _ = curtain_off_east(olga, [[infrared]])
    expect ask(olga, "west", 10, 12, ["yag"], ["ann"]).status() == 201
    expect ask(olga, "east", 10, 12, [], ["dee"]).status() == 201
    expect curtain_off_east(olga, []).int_at("suspended.size") == 2

    west = olga.get("/rooms/optics/sign?bench=west").body
    expect west.contains(
      "STOP. This booking is suspended: laser yag can reach dee, who has no class-4 training for that time."
    )
    expect west.contains("ann must stay out") and not west.contains("dee must stay out")
    expect olga.get("/rooms/optics/sign?bench=east").body.contains("dee must stay out")
  })
}

test "a malformed request for a bench's sign gets 400, even if there's no such bench" {
  with_server(() => {
    olga = set_up_lab()
    queries = ["bench=south", "bench=south&hours=0", "bench=west&bench=east"]
    expect queries.map(query => olga.get("/rooms/optics/sign?{query}").status()) == [404, 400, 400]
  })
}

test "only one of the room's own benches has a sign, and asking for one changes nothing" {
  with_server(() => {
    ann = add_researcher(set_up_lab(), "ann")
    expect ask(ann, "west", 10, 12, ["yag"], ["ann"]).status() == 201
    paths = ["/bookings", "/rooms", "/lasers", "/goggles", "/people", "/rooms/optics/sign"]
    before = paths.map(path => ann.get(path).body)

    for bench in ["table", "WEST", "west+", "east,west", "%C3%A9", "%00", "w".repeat(65)] {
      expect ann.get("/rooms/optics/sign?bench={bench}").status() == 404
    }

    expect ann.get("/rooms/optics/sign?bench").status() == 404
    expect ann.get("/rooms/attic/sign?bench=west").status() == 404

    // Unlike an empty `bench`, an empty `from` is the same as leaving it out.
    expect paragraphs(ann, "bench=west&from=")[1..] == paragraphs(ann, "from=")[1..]
    expect paths.map(path => ann.get(path).body) == before
  })
}
