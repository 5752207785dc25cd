import json
import random
import server/access_test { Customer }
import server/request_search
import server/scenarios { Reply, TestClient, anonymous, as_user, wait }
import ./model { Diary, Sender, Visit, Wish }
import ./random_lab {
  body_for, booking_for, lab_for, minute, random_patch, random_step, random_world,
}
import ./sample_lab { at, infrared_lab }
import ./scenes/helpers {
  add_researcher, ask, enter_records, every_booking, final_refusal, first_officer, log_in, path_of,
  set_in_service, set_up_lab, wearers, with_server,
}

with scenarios

// ## The door sign

test "a confirmation, an alternative and the room each have a door sign" {
  with_server(() => {
    ann = add_researcher(set_up_lab(), "ann")
    first = ask(ann, "west", 10, 12, ["yag"], ["ann"]).text_at("door_sign")
    expect first.contains("1064 nm") and first.contains("ann wears dual-1")

    second = ask(ann, "east", 10, 12, ["green"], ["bo"]).text_at("door_sign")
    expect second.contains("1064 nm") and second.contains("532 nm")
    expect ann.get("/rooms/optics/sign?from={at(10)}&hours=2").body == second

    offered = ask(ann, "west", 10, 12, ["yag"], ["cy"]).text_at("alternative.door_sign")
    expect offered == ask(ann, "west", 12, 14, ["yag"], ["cy"]).text_at("door_sign")

    expect ann.get("/rooms/optics/sign").body.count("Bench ") == 3
    expect ann.get("/rooms/attic/sign").status() == 404
    expect ann.get("/rooms/optics/sign?from=9999-12-31T23:00:00Z").status() == 400
  })
}

test "the sign gives local times" {
  scenarios.run(main, settings: first_officer + ["TIME_ZONE=Europe/Berlin"], () => {
    sign = ask(set_up_lab(), "west", 10, 12, ["yag"], ["ann"]).text_at("door_sign")
    expect sign.contains("Bench west, 2027-03-01 11:00 CET to 2027-03-01 13:00 CET")
  })
}

test "the sign doesn't tell anyone to wear a pair that's been withdrawn" {
  with_server(() => {
    officer = set_up_lab()
    beam = path_of(ask(officer, "west", 10, 12, ["yag"], ["ann"]))
    neighbor = path_of(ask(officer, "east", 10, 12, [], ["bo"]))
    expect officer.delete(beam).status() == 204

    expect set_in_service(officer, "goggles", "ir-1", false).int_at("suspended.size") == 0
    expect officer.get(neighbor).text_at("status") == "confirmed"
    expect officer.get(neighbor).text_at("people.0.goggles") == "ir-1"

    line = "\n  bo needs no goggles while at this bench (ir-1 is out of service)\n"
    for sign in [
      officer.get("/rooms/optics/sign").body,
      ask(officer, "west", 10, 11, [], ["dee"]).text_at("door_sign"),
      ask(officer, "west", 10, 11, [], ["eve"]).text_at("alternative.door_sign"),
    ] {
      expect sign.contains(line) and not sign.contains("bo wears")
    }

    _ = set_in_service(officer, "goggles", "ir-1", true)
    expect officer.get("/rooms/optics/sign").body.contains("\n  bo wears ir-1\n")
  })
}

// ## The owner's cases

test "a pair that's withdrawn once no beam reaches its wearer suspends nobody" {
  with_server(() => {
    olga = set_up_lab(infrared_lab())
    expect olga.put("/accounts/Ann", `{"password":"ann password"}`).status() == 204
    (ann, bo) = (log_in("ann"), add_researcher(olga, "bo"))
    (hers, his) = (ask(ann, "west", 10, 12, ["yag"], ["ann"]), ask(bo, "east", 10, 12, [], ["bo"]))
    expect wearers(hers) == "ann ir-1" and hers.text_at("booked_by") == "Ann"
    expect wearers(his) == "bo ir-2" and his.text_at("booked_by") == "bo"

    expect ann.delete(path_of(hers)).status() == 204
    expect set_in_service(olga, "goggles", "ir-2", false).int_at("suspended.size") == 0
    saved = bo.get(path_of(his))
    expect saved.text_at("status") == "confirmed" and wearers(saved) == "bo ir-2"

    sign_path = "/rooms/optics/sign?from={at(0)}"
    sign = bo.get(sign_path).body
    expect sign.lines().has("  bo needs no goggles while at this bench (ir-2 is out of service)")
    expect not sign.contains("bo wears")
    _ = set_in_service(olga, "goggles", "ir-2", true)
    expect bo.get(sign_path).body.lines().has("  bo wears ir-2")
  })
}

// ## The owner's cases for a bench's sign

// Returns the officer.
fn book_a_busy_day() -> TestClient {
  olga = set_up_lab()
  for confirmation in [
    ask(olga, "west", 10, 12, ["yag"], ["ann"]),
    ask(olga, "east", 11, 13, [], ["bo"]),
    ask(olga, "west", 14, 15, [], ["cy"]),
    ask(olga, "east", 14, 16, [], ["bo"]),
  ] {
    expect confirmation.status() == 201
  }

  olga
}

// Returns the optics room's sign, split at its empty lines, and without the usual last line.
fn paragraphs(client: TestClient, query: Str) -> List<Text> {
  reply = client.get("/rooms/optics/sign?{query}")
  ending = "\n\nCorrect at 2027-03-01 09:00 UTC. Later bookings can change this sign.\n"
  expect reply.status() == 200 and reply.body.ends_with(ending)
  reply.body.trim_suffix(ending).split_text("\n\n").map(paragraph => Text(paragraph))
}

const working_day = "from=2027-03-01T09:00:00Z&hours=8"
const afternoon = "from=2027-03-01T14:00:00Z&hours=2"

test "a bench's sign lists its own bookings, with the room's lines for them" {
  with_server(() => {
    olga = book_a_busy_day()
    west = paragraphs(olga, "bench=west&{working_day}")
    expect west.join("\n\n") == """
      DANGER: LASER RADIATION
      Room optics, bench west, 2027-03-01 09:00 UTC to 2027-03-01 17:00 UTC
      Enter only if you are named below, and wear the goggles listed.

      Bench west, 2027-03-01 10:00 UTC to 2027-03-01 12:00 UTC
        Laser yag (training: class-4)
          1064 nm, OD 5 or more, reaches east, middle, west
        ann wears dual-1

      Bench west, 2027-03-01 14:00 UTC to 2027-03-01 15:00 UTC
        cy needs no goggles while at this bench
      """

    expect paragraphs(olga, "bench=east&{afternoon}").join("\n\n") == """
      NO LASERS BOOKED
      Room optics, bench east, 2027-03-01 14:00 UTC to 2027-03-01 16:00 UTC

      Bench east, 2027-03-01 14:00 UTC to 2027-03-01 16:00 UTC
        bo needs no goggles while at this bench
      """

    expect paragraphs(olga, "bench=middle&{afternoon}").join("\n\n") == """
      NO LASERS BOOKED
      Room optics, bench middle, 2027-03-01 14:00 UTC to 2027-03-01 16:00 UTC
      """

    room = paragraphs(olga, working_day)
    expect room.count(paragraph => paragraph.starts_with("Bench ")) == 4
    expect room[0].lines()[1] == "Room optics, 2027-03-01 09:00 UTC to 2027-03-01 17:00 UTC"

    expect olga.get("/rooms/optics/sign?bench=south").status() == 404
    expect olga.get("/rooms/optics/sign?bench=").status() == 404
    expect olga.get("/rooms/optics/sign?bench=west&hours=0").status() == 400
    expect anonymous().get("/rooms/optics/sign?bench=west").status() == 401

    _ = set_in_service(olga, "goggles", "dual-1", false)
    stopped = paragraphs(olga, "bench=west&{working_day}")
    expect stopped == [west[0], paragraphs(olga, working_day)[1], west[2]]
    expect stopped[1] == """
      Bench west, 2027-03-01 10:00 UTC to 2027-03-01 12:00 UTC
        STOP. This booking is suspended: laser yag can reach ann, who has no pair that covers it and their other beams.
        Laser yag (training: class-4)
          1064 nm, OD 5 or more, reaches east, middle, west
        ann must stay out
      """
  })
}

test "a bench's sign warns of another bench's beam, and doesn't name its people" {
  with_server(() => {
    olga = book_a_busy_day()
    east = paragraphs(olga, "bench=east&{working_day}")
    expect east.join("\n\n") == """
      DANGER: LASER RADIATION
      Room optics, bench east, 2027-03-01 09:00 UTC to 2027-03-01 17:00 UTC
      Enter only if you are named below, and wear the goggles listed.

      Bench east, 2027-03-01 11:00 UTC to 2027-03-01 13:00 UTC
        bo wears ir-1

      Bench east, 2027-03-01 14:00 UTC to 2027-03-01 16:00 UTC
        bo needs no goggles while at this bench

      Beams from bench west, 2027-03-01 10:00 UTC to 2027-03-01 12:00 UTC
        Laser yag (training: class-4)
          1064 nm, OD 5 or more, reaches east, middle, west
      """

    // The beam stays if its booking is suspended, or its bench is removed.
    middle = [east[0].replace("east", "middle"), east[3]]
    expect paragraphs(olga, "bench=middle&{working_day}") == middle
    _ = set_in_service(olga, "goggles", "dual-1", false)
    expect paragraphs(olga, "bench=middle&{working_day}") == middle
    expect olga.put("/rooms/optics", `{"benches":["east","middle"],"curtains":[]}`).status() == 200
    expect paragraphs(olga, "bench=middle&{working_day}")
      == middle.map(paragraph => paragraph.replace("east, middle, west", "east, middle"))
    expect olga.get("/rooms/optics/sign?bench=west&{working_day}").status() == 404
  })
}

test "only one of the room's own benches has a sign, and asking for one changes nothing" {
  with_server(() => {
    ann = add_researcher(set_up_lab(), "ann")
    expect ask(ann, "west", 10, 12, ["yag"], ["ann"]).status() == 201
    paths = ["/bookings", "/rooms", "/lasers", "/goggles", "/people", "/rooms/optics/sign"]
    before = paths.map(path => ann.get(path).body)

    for bench in ["table", "WEST", "west+", "east,west", "%C3%A9", "%00", "w".repeat(65)] {
      expect ann.get("/rooms/optics/sign?bench={bench}").status() == 404
    }

    expect ann.get("/rooms/optics/sign?bench").status() == 404
    expect ann.get("/rooms/attic/sign?bench=west").status() == 404

    // Unlike an empty `bench`, an empty `from` is the same as leaving it out.
    expect paragraphs(ann, "bench=west&from=")[1..] == paragraphs(ann, "from=")[1..]
    expect paths.map(path => ann.get(path).body) == before
  })
}

// ## The owner's cases for goggles that change hands

test "the day's sign says what was worn before a broken pair was replaced" {
  with_server(() => {
    olga = set_up_lab(infrared_lab())
    rita = add_researcher(olga, "rita")
    path = path_of(ask(rita, "west", 9, 11, ["yag"], ["ann"]))
    wait(1m)
    _ = set_in_service(olga, "goggles", "ir-1", false)
    expect wearers(rita.patch("{path}?lasers_off=true", `{}`)) == "ann ir-2"
    if each(false, true) { _ = set_in_service(olga, "goggles", "ir-1", true) }

    sign = rita.get("/rooms/optics/sign?from={at(8)}{each("", "&bench=west")}").body
    expect not sign.contains("wears ir-1") and sign.contains("""
      Bench west, 2027-03-01 09:00 UTC to 2027-03-01 09:01 UTC
        Laser yag (training: class-4)
          1064 nm, OD 5 or more, reaches east, west
        ann wore ir-1

      Bench west, 2027-03-01 09:01 UTC to 2027-03-01 11:00 UTC
        Laser yag (training: class-4)
          1064 nm, OD 5 or more, reaches east, west
        ann wears ir-2

      """)
  })
}

// ## Against the model

fn request_for(visit: Visit) -> Text {
  json.object()
    .put("room", "{visit.room}")
    .put("bench", "{visit.bench}")
    .put("start", minute(visit.from))
    .put("end", minute(visit.to))
    .put("lasers", visit.lasers.map(laser => "{laser}"))
    .put("people", visit.people.map(person => "{person}"))
    .finish()
}

// `path` leads to a booking in the reply, and is "" or ends with a dot.
fn expect_booking(reply: Reply, path: Str, diary: Diary) {
  id = reply.text_at("{path}id")
  expected = booking_for(diary.visits[id])
  expect reply.text_at("{path}status") == diary.status(id)
  expect reply.text_at("{path}booked_by") == "ann"
  expect reply.text_at("{path}room") == expected.room
  expect reply.text_at("{path}bench") == expected.bench
  expect reply.json_at("{path}start") == json.encode(expected.period.start)
  expect reply.json_at("{path}end") == json.encode(expected.period.end)
  expect reply.json_at("{path}lasers") == json.encode(expected.lasers)
  expect reply.json_at("{path}people") == json.encode(expected.people)
}

fn expect_bookings(reply: Reply, field: Str, diary: Diary, ids: [Text]) {
  paths = List.filled_by(reply.int_at("{field}.size"), i => "{field}.{i}.")
  expect paths.map(path => reply.text_at("{path}id")).sorted() == ids.sorted()
  for path in paths { expect_booking(reply, path, diary) }
}

fn pairs_in(reply: Reply) -> List<Int?> {
  List.filled_by(
    reply.int_at("people.size"),
    i => reply.json_at("people.{i}.goggles").trim_chars(`"`).to_int(),
  )
}

fn book_in_both(client: TestClient, edit diary: Diary, visit: Visit) {
  (reply, fit) = (client.post("/bookings", request_for(visit)), diary.first_fit(visit))
  expect reply.status() == if fit == visit { 201 } else { 409 }
  if fit == visit {
    diary.add(reply.text_at("id"), visit, pairs_in(reply))
    expect_booking(reply, "", diary)
    diary.expect_sign(reply.text_at("door_sign"), visit.room, visit.from, visit.to)
  } else if fit is some(later) {
    expect reply.json_at("alternative.start") == json.encode(minute(later.from))
    expect reply.json_at("alternative.end") == json.encode(minute(later.to))

    // Its sign is the one that booking it gives. It hasn't begun, so canceling removes it.
    trial = client.post("/bookings", request_for(later))
    expect trial.text_at("door_sign") == reply.text_at("alternative.door_sign")
    expect client.delete(path_of(trial)).status() == 204
  } else {
    expect reply.json_at("alternative") == "null"
  }
}

fn change_in_both(client: TestClient, edit diary: Diary, id: Str, wish: Wish, by: Sender) {
  reply = client.patch("/bookings/{id}?lasers_off={by.lasers_off}", body_for(wish))
  match diary.judge(id, wish, by) {
    :invalid => expect reply.status() == 400
    :refused(code) => expect final_refusal(reply) == code
    :blocked(none) => expect final_refusal(reply) != "try_again"
    :blocked(some(later)) => {
      expect reply.status() == 409
      expect reply.json_at("alternative.start") == json.encode(minute(later.from))
      expect reply.json_at("alternative.end") == json.encode(minute(later.to))

      // Its sign is the one that taking it gives.
      offer = Wish { ..wish, from: later.from, to: later.to }
      taken = client.patch("/bookings/{id}", body_for(offer))
      expect_change(client, taken, edit diary, id, offer)
      expect taken.text_at("door_sign") == reply.text_at("alternative.door_sign")
    }
    :accepted => expect_change(client, reply, edit diary, id, wish)
  }
}

fn expect_change(client: TestClient, reply: Reply, edit diary: Diary, id: Str, wish: Wish) {
  expect reply.status() == 200 and reply.text_at("id") == id
  all = every_booking(client)
  ids = List.filled_by(all.int_at("bookings.size"), i => all.text_at("bookings.{i}.id"))
  swapped = diary.change(id, wish, pairs_in(reply), ids)
  expect reply.json_at("goggles_changed") == json.encode(swapped.map(person => "{person}"))
  expect_booking(reply, "", diary)
  expect_bookings(all, "bookings", diary, diary.visits.keys())

  visit = diary.visits[id]
  diary.expect_sign(reply.text_at("door_sign"), visit.room, visit.from, visit.to)
}

fn expect_same_lab(client: TestClient, diary: Diary) {
  ids = diary.visits.keys()
  for id in ids { expect_booking(client.get("/bookings/{id}"), "", diary) }
  unfinished = ids.filter(id => diary.status(id) != "ended")
  expect_bookings(client.get("/bookings"), "bookings", diary, unfinished)
  expect_bookings(client.get("/suspended"), "suspended", diary, diary.suspended())
  for room in 0..diary.world.rooms.size {
    sign = client.get("/rooms/{room}/sign?hours=1").body
    diary.expect_sign(sign, room, diary.now, diary.now + 60)

    // The benches take turns, to keep this quick. against_model.tests tries all of them each time.
    bench = (diary.visits.size + diary.now) % 4
    reply = client.get("/rooms/{room}/sign?hours=1&bench={bench}")
    if diary.world.rooms[room].benches.has(bench) {
      diary.expect_sign(reply.body, room, diary.now, diary.now + 60, bench)
    } else {
      expect reply.status() == 404
    }
  }
}

// The proofs stop short of JSON, and of which result a route sends.
test "the server's replies agree with the model" (seed: u64) {
  set_time_limit(5m)
  with_server(() => {
    var rng = random.new(seed)
    var diary = Diary { world: random_world(edit rng) }
    officer = set_up_lab(lab_for(diary.world))
    ann = add_researcher(officer, "ann")
    wait(minute(0) + 10s - Clock.now())
    for _ in 0..20 {
      match random_step(edit rng, diary) {
        :book(visit) => book_in_both(ann, edit diary, visit)
        :cancel(which, by) => if diary.pick(which) is some(id) {
          reply = match by {
            :maker => ann.delete("/bookings/{id}")
            :officer => officer.delete("/bookings/{id}")
            :officer_with_lasers_off => officer.delete("/bookings/{id}?lasers_off=true")
          }

          match diary.cancel(id, by) {
            some(code) => expect reply.status() == 409 and reply.text_at("error") == code
            none => expect reply.status() == 204
          }
        }
        :change_records(world) => {
          diary.world = world
          reply = enter_records(officer, lab_for(world))
          expect_bookings(reply, "suspended", diary, diary.suspended())
        }
        :next_minute => {
          diary.now += 1
          wait(1m)
        }
      }

      expect_same_lab(ann, diary)
      if random_patch(edit rng, diary) is some((id, wish, by)) {
        change_in_both(if by.is_maker { ann } else { officer }, edit diary, id, wish, by)
        expect_same_lab(ann, diary)
      }
    }
  })
}

// ## Faults, and requests that nobody planned

// Everyone shares the laboratory, so a customer is just a researcher with a booking.
fn set_up_customer(name: Str) -> Customer {
  officer = set_up_lab()
  wide_curtain = officer.get("/rooms").json_at("optics").replace(`["east"]`, `["middle","west"]`)
  expect officer.put("/rooms/optics", wide_curtain).status() == 200

  change = json.object().put("old_password", "{name} password").put("new_password", "{name} secret")
  researcher =
    as_user(name).with_login(add_researcher(officer, name).post("/password", change.finish()))
  hour = 30 + officer.get("/bookings").int_at("bookings.size")
  path = path_of(ask(researcher, "west", hour, hour + 1, ["yag"], ["ann"]))
  expect researcher.patch(path, `{"people":["ann","bo"],"goggles":{"bo":"ir-1"}}`).status() == 200
  expect researcher.get("/rooms/optics/sign").status() == 200
  expect researcher.get("/rooms/optics/sign?bench=east").status() == 200
  expect researcher.get("/lasers/yag/areas").status() == 200

  leaver = add_researcher(officer, "{name}-leaver")
  expect leaver.get("/bookings").status() == 200
  Customer {
    people: [officer, researcher],
    refused: [(researcher, "PUT /*"), (researcher, "DELETE /accounts/*")],
    leavers: [(leaver, officer.new_request("DELETE", "/accounts/{name}-leaver", ""))],
  }
}

test "each route refuses strangers, and the officer's routes refuse researchers" {
  set_time_limit(5m)
  access_test.run(with_server, set_up_customer, [:shared("/*")])
}

test "no sequence of requests breaks a rule or causes a panic" (seed: request_search.Seed) {
  set_time_limit(5m)
  request_search.run(with_server, seed, set_up_customer)
}
