// The officer's records, and the bookings that a change to them suspends.
import json
import tasks
import server/scenarios { anonymous, kill, start, wait }
import ../sample_lab { at, band, infrared, infrared_lab, laser_in }
import ./helpers {
  add_researcher, ask, curtain_off_east, log_in, path_of, set_in_service, set_up_lab, wanted_from,
  wearers, with_server,
}

with scenarios

// ## Entering them

const infrared_pair = `{"rating":[{"from_nm":900,"to_nm":1100,"od":6}],"in_service":true}`

test "the officer enters goggles, and nobody else can" {
  with_server(() => {
    officer = log_in("olga")
    expect officer.put("/goggles/ir-1", infrared_pair).status() == 200
    expect add_researcher(officer, "ann").put("/goggles/ir-1", infrared_pair).status() == 403
    expect anonymous().put("/goggles/ir-1", infrared_pair).status() == 401
  })
}

test "a figure that makes no sense is refused, and never rounded" {
  with_server(() => {
    officer = log_in("olga")
    for (good, bad) in [
      ("900", "1200"),
      ("900", "0"),
      ("900", "900.05"),
      (`"od":6`, `"od":0`),
      (`"od":6`, `"od":5.999`),
      (`,"in_service":true`, ""),
    ] {
      expect officer.put("/goggles/ir-1", infrared_pair.replace(good, bad)).status() == 400
    }

    expect officer.put("/goggles/IR-1", infrared_pair).status() == 400
  })
}

// The curtain around "east" stops green, but not infrared.
const optics_room = `{"benches":["east","middle","west"],"curtains":[{"encloses":["east"],"rating":[{"from_nm":400,"to_nm":700,"od":6}]}]}`

test "a room's benches have to differ, and its curtains have to enclose them" {
  with_server(() => {
    officer = log_in("olga")
    expect officer.put("/rooms/optics", optics_room).status() == 200
    expect officer.put("/rooms/optics", optics_room.replace("west", "middle")).status() == 400
    expect officer.put("/rooms/optics", optics_room.replace(`["east"]`, `["est"]`)).status() == 400
  })
}

test "a laser needs a room that's on record, a beam and a course" {
  with_server(() => {
    officer = set_up_lab()
    laser = officer.get("/lasers").json_at("yag")
    expect officer.put("/lasers/spare", laser).status() == 200
    expect officer.put("/lasers/spare", laser.replace("optics", "attic")).status() == 400
    expect officer.put("/lasers/spare", laser.replace(`"class-4"`, "")).status() == 400

    no_beams = `{"room":"optics","beams":[],"courses":["visible"],"in_service":true}`
    expect officer.put("/lasers/spare", no_beams).status() == 400
  })
}

test "a researcher reads the records after a crash, and which areas share a laser's beams" {
  with_server(() => {
    ann = add_researcher(set_up_lab(), "ann")
    kill()
    start([])
    expect ann.get("/rooms").text_at("annex.benches.0") == "table"
    expect ann.get("/goggles").text_at("ir-1.in_service") == "true"
    expect ann.get("/people").text_at("eve.training.0.course") == "visible"
    expect ann.get("/lasers/green/areas").json_at("0.areas") == `[["east"],["middle","west"]]`
    expect ann.get("/lasers/yag/areas").json_at("0.areas") == `[["east","middle","west"]]`
    expect anonymous().get("/people").status() == 401
  })
}

test "a tunable beam passes two curtains that each stop half of it, but not one that stops it all" {
  with_server(() => {
    olga = set_up_lab(infrared_lab())
    rita = add_researcher(olga, "rita")
    tunable = json.encode(laser_in("optics", band(950, 1050, 5)))
    expect olga.put("/lasers/tunable", tunable).status() == 200
    _ = curtain_off_east(olga, [[band(900, 1000, 6)], [band(1000, 1100, 6)]])
    expect ask(rita, "west", 10, 12, ["tunable"], ["ann"]).status() == 201

    refusal = ask(rita, "east", 10, 12, [], ["dee"])
    expect refusal.status() == 409 and refusal.text_at("error") == "no_training"
    expect refusal.json_at("alternative.start") == json.encode(at(12))
    expect rita.get("/lasers/tunable/areas").json_at("0.areas") == `[["east","west"]]`

    _ = curtain_off_east(olga, [[band(900, 1000, 6), band(1000.1, 1100, 6)]])
    expect wearers(ask(rita, "east", 10, 12, [], ["dee"])) == "dee null"
    expect rita.get("/lasers/tunable/areas").json_at("0.areas") == `[["east"],["west"]]`
  })
}

// ## Suspensions

test "a booking is suspended for as long as the records make it unsafe" {
  with_server(() => {
    officer = set_up_lab()
    id = ask(officer, "west", 10, 12, ["yag"], ["ann"]).text_at("id")
    (table, name, good, bad, code) = each(
      ("goggles", "dual-1", "true", "false", "no_eyewear"),
      ("lasers", "yag", `"od":5`, `"od":7`, "no_eyewear"),
      ("lasers", "yag", "true", "false", "laser_unavailable"),
      ("lasers", "yag", "optics", "annex", "laser_unavailable"),
      ("people", "ann", "class-4", "class-3", "no_training"),
      ("rooms", "optics", "west", "south", "unknown_bench"),
    )

    record = officer.get("/{table}").json_at(name)
    changed = officer.put("/{table}/{name}", record.replace(good, bad))
    expect changed.text_at("suspended.0.id") == id
    expect changed.text_at("suspended.0.reason.code") == code
    expect officer.get("/bookings/{id}").text_at("status") == "suspended"
    expect officer.get("/suspended").int_at("suspended.size") == 1
    expect ask(officer, "east", 10, 12, [], ["ann"]).text_at("error") == "person_busy"

    expect officer.put("/{table}/{name}", record).int_at("suspended.size") == 0
    expect officer.get("/bookings/{id}").text_at("status") == "confirmed"
  })
}

const room_without_curtains = `{"benches":["east","middle","west"],"curtains":[]}`

test "taking a curtain down suspends both sides, until one is canceled or has ended" {
  with_server(() => {
    officer = set_up_lab()
    visitor = path_of(ask(officer, "east", 10, 14, [], ["dee"]))
    green = path_of(ask(officer, "west", 10, 12, ["green"], ["ann"]))
    expect officer.put("/rooms/optics", room_without_curtains).int_at("suspended.size") == 2

    if each(true, false) {
      expect officer.delete(green).status() == 204
    } else {
      wait(3h)
      expect officer.get(green).text_at("status") == "ended"
    }

    expect officer.get(visitor).text_at("status") == "confirmed"
  })
}

test "a booking that races with the officer's change is refused or reported" {
  with_server(() => {
    officer = set_up_lab()
    ann = add_researcher(officer, "ann")
    replies = simulate(only: [], () => tasks.map_index(2, i => {
      if i == 0 { return ask(ann, "west", 10, 12, ["yag"], ["ann"]) }
      officer.put("/people/ann", `{"training":[]}`)
    }))

    expect (replies[0].status(), replies[1].int_at("suspended.size")) is (201, 1) | (409, 0)
  })
}

test "a running laser's beam counts while it's out of service, and a new curtain stops it at once" {
  with_server(() => {
    olga = set_up_lab(infrared_lab())
    rita = add_researcher(olga, "rita")
    running = path_of(ask(rita, "west", 9, 11, ["yag"], ["ann"]))
    expect set_in_service(olga, "lasers", "yag", false).int_at("suspended.size") == 1
    for_dee = wanted_from(at(9), 30m, "east", [], ["dee"])
    refusal = rita.post("/bookings", for_dee)
    expect refusal.status() == 409 and refusal.text_at("error") == "no_training"

    expect set_in_service(olga, "lasers", "yag", true).int_at("suspended.size") == 0
    expect curtain_off_east(olga, [[infrared]]).int_at("suspended.size") == 0
    expect wearers(rita.post("/bookings", for_dee)) == "dee null"
    saved = rita.get(running)
    expect saved.text_at("status") == "confirmed" and wearers(saved) == "ann ir-1"
  })
}
