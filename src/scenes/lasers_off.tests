// When canceling or changing a running booking needs `?lasers_off=true`.
import json
import server/scenarios { Reply, TestClient, wait }
import ../sample_lab { at, infrared, infrared_lab }
import ./helpers {
  add_researcher, ask, curtain_off_east, ending, every_booking, final_refusal, path_of,
  set_in_service, set_up_lab, wanted_from, wearers, with_server,
}

with scenarios

// Rita has booked `west` from the current minute, and Ann has `ir-1` there. Returns the officer,
// Rita and the booking's path.
fn start_an_experiment() -> (TestClient, TestClient, Text) {
  olga = set_up_lab(infrared_lab())
  rita = add_researcher(olga, "rita")
  booked = ask(rita, "west", 9, 11, ["yag"], ["ann"])
  expect wearers(booked) == "ann ir-1"
  (olga, rita, path_of(booked))
}

// Returns what a refusal says to see to.
fn lasers_to_see_to(refusal: Reply) -> Text {
  expect final_refusal(refusal) == "lasers_may_be_on"
  refusal.text_at("message")
    .trim_prefix("this booking has begun, so see that ")
    .trim_suffix(", and then repeat the request with ?lasers_off=true")
}

test "lasers_off is true or false, and nothing else" {
  with_server(() => {
    officer = set_up_lab()
    ann = add_researcher(officer, "ann")
    path = path_of(ask(ann, "west", 9, 12, ["yag"], ["ann"]))
    values = ["=maybe", "=", "", "=1", "=0", "=on", "=yes", "=TRUE", "=false&lasers_off=true"]
    for client in [officer, ann] {
      expect values.filter(value => client.delete("{path}?lasers_off{value}").status() != 400) == []
      for value in values {
        expect client.patch("{path}?lasers_off{value}", ending(at(11))).status() == 400
      }
    }

    expect ann.get(path).json_at("end") == json.encode(at(12))
  })
}

test "canceling and changing are refused in the same words, and only a change has an alternative" {
  with_server(() => {
    (olga, _, path) = start_an_experiment()
    (bo, cut) = (add_researcher(olga, "bo"), `{"lasers":[]}`)
    only_they = "only whoever made a booking, or the safety officer, can"
    expect bo.delete(path).text_at("message") == "{only_they} cancel it"
    expect bo.patch(path, cut).text_at("message") == "{only_they} change it"

    see_to = "this booking has begun, so see that its lasers are off"
    repeat = "and then repeat the request with ?lasers_off=true"
    expect olga.delete(path).body
      == json.object()
        .put("error", "lasers_may_be_on")
        .put("message", "{see_to}, {repeat}")
        .finish()
    expect olga.patch(path, cut).text_at("message") == "{see_to} (yag), {repeat}"

    wait(2h)
    expect olga.delete(path).body == `{"error":"ended","message":"it has ended"}`
    expect olga.patch(path, cut).body
      == `{"error":"ended","message":"it has ended","alternative":null}`
  })
}

// ## Canceling

test "the officer has to say that a running booking's lasers are off, even if it's suspended" {
  with_server(() => {
    officer = set_up_lab()
    ann = add_researcher(officer, "ann")
    path = path_of(ask(ann, "west", 9, 12, ["yag"], ["ann"]))
    if each(false, true) {
      expect officer.put("/people/ann", `{"training":[]}`).int_at("suspended.size") == 1
    }

    // The refusal doesn't use up the key.
    (before, with_key) = (ann.get(path).body, officer.with_header("idempotency-key", "once"))
    refusal = with_key.delete(path)
    expect refusal.status() == 409 and refusal.text_at("error") == "lasers_may_be_on"
    expect refusal.text_at("message")
      .ends_with("see that its lasers are off, and then repeat the request with ?lasers_off=true")
    expect ann.get(path).body == before

    expect with_key.delete("{path}?lasers_off=true").status() == 204
    expect ann.get(path).text_at("end") == "2027-03-01T09:01:00.000Z"
    wait(1m)
    expect officer.delete(path).text_at("error") == "ended"
  })
}

test "nobody untrained comes beside a running laser until the officer says that it's off" {
  with_server(() => {
    olga = set_up_lab(infrared_lab())
    (ann, bo) = (add_researcher(olga, "ann"), add_researcher(olga, "bo"))
    running = path_of(ask(ann, "west", 9, 11, ["yag"], ["ann"]))
    for refusal in [olga.delete(running), olga.delete("{running}?lasers_off=false")] {
      expect refusal.status() == 409 and refusal.text_at("error") == "lasers_may_be_on"
    }

    expect olga.delete("{running}?lasers_off=maybe").status() == 400
    expect bo.delete("{running}?lasers_off=true").status() == 403
    expect ann.get(running).json_at("end") == json.encode(at(11))
    for_dee = wanted_from(at(9) + 10m, 30m, "east", [], ["dee"])
    untrained = bo.post("/bookings", for_dee)
    expect untrained.status() == 409 and untrained.text_at("error") == "no_training"

    expect olga.delete("{running}?lasers_off=true").status() == 204
    expect ann.get(running).json_at("end") == json.encode(at(9) + 1m)
    expect bo.post("/bookings", for_dee).status() == 201

    no_laser = bo.post("/bookings", wanted_from(at(9), 5m, "east", [], ["bo"]))
    expect olga.delete(path_of(no_laser)).status() == 204
    not_begun = ask(ann, "west", 34, 36, ["yag"], ["ann"])
    expect olga.delete(path_of(not_begun)).status() == 204
  })
}

test "its maker can extend a booking in the minute that's left after an officer cancels it" {
  with_server(() => {
    (olga, rita, path) = start_an_experiment()
    expect olga.delete("{path}?lasers_off=true").status() == 204
    extended = rita.patch(path, ending(at(10)))
    expect extended.text_at("status") == "confirmed" and wearers(extended) == "ann ir-1"
    expect extended.json_at("start") == json.encode(at(9))
    expect every_booking(rita).int_at("bookings.size") == 1
  })
}

// ## Cutting beams short

test "only its maker cuts a running booking's beams short without saying that they're off" {
  with_server(() => {
    officer = set_up_lab()
    (ann, bo) = (add_researcher(officer, "ann"), add_researcher(officer, "bo"))
    path = path_of(ask(ann, "west", 9, 12, ["yag"], ["ann"]))
    expect ask(ann, "middle", 9, 12, ["green"], ["bo"]).status() == 201
    cut = each(ending(at(11)), `{"lasers":[]}`)
    expect lasers_to_see_to(officer.patch(path, cut)) == "its lasers are off (yag)"
    expect bo.patch("{path}?lasers_off=true", cut).status() == 403

    expect lasers_to_see_to(officer.patch(path, `{"lasers":[],"goggles":{"ann":"green-1"}}`))
      == "all the lasers that reach its bench are off (green, yag)"

    (client, query) = if each(true, false) { (ann, "") } else { (officer, "?lasers_off=true") }
    expect client.patch("{path}{query}", cut).status() == 200
  })
}

test "an officer extends a running booking freely, but can't take that back or drop its laser" {
  with_server(() => {
    (olga, rita, running) = start_an_experiment()
    expect wearers(rita.patch(running, `{"people":["ann","cy"]}`)) == "ann ir-1, cy ir-2"
    wait(1m)
    expect olga.patch(running, ending(at(11) + 10m)).status() == 200
    for body in [ending(at(11)), `{"lasers":[]}`] {
      expect final_refusal(olga.patch(running, body)) == "lasers_may_be_on"
    }

    dark = olga.patch("{running}?lasers_off=true", `{"lasers":[]}`)
    expect dark.text_at("booked_by") == "rita" and wearers(dark) == "ann ir-1, cy ir-2"
  })
}

test "an officer needs no assurance for her own booking, one with no laser or one that's to come" {
  with_server(() => {
    officer = set_up_lab()
    ann = add_researcher(officer, "ann")
    for confirmation in [
      ask(officer, "east", 9, 12, ["green"], ["ann"]),
      ask(ann, "west", 9, 12, [], ["dee"]),
      ask(ann, "table", 10, 12, ["annex-green"], ["bo"], room: "annex"),
    ] {
      cut = json.object().put("end", at(11)).put("lasers", List<Text>()).finish()
      expect officer.patch(path_of(confirmation), cut).status() == 200
    }
  })
}

// ## Swapping pairs

test "nobody's goggles change in a running booking until the lasers that reach its bench are off" {
  with_server(() => {
    officer = set_up_lab()
    ann = add_researcher(officer, "ann")
    path = path_of(ask(ann, "east", 9, 12, [], ["ann"]))
    naming = `{"goggles":{"ann":"ir-1"}}`
    expect lasers_to_see_to(ann.patch(path, naming))
      == "all the lasers that reach its bench are off (none is booked)"
    expect ann.patch("{path}?lasers_off=true", naming).status() == 200

    // The curtain stops green, and the neighbor doesn't count until it begins.
    expect ask(ann, "west", 10, 12, ["yag", "green"], ["bo"]).status() == 201
    swap = `{"goggles":{"ann":"dual-2"}}`
    expect lasers_to_see_to(ann.patch(path, swap)).ends_with("(none is booked)")
    wait(1h)
    before = every_booking(ann).body
    for refusal in [officer.patch(path, swap), ann.patch("{path}?lasers_off=false", swap)] {
      expect lasers_to_see_to(refusal) == "all the lasers that reach its bench are off (yag)"
    }

    expect final_refusal(ann.patch(path, `{"goggles":{"ann":"green-1"}}`)) == "no_eyewear"
    expect every_booking(ann).body == before
    expect ann.patch("{path}?lasers_off=true", swap).json_at("goggles_changed") == `["ann"]`
  })
}

test "a running booking's broken pair is only replaced once the lasers are off" {
  with_server(() => {
    (olga, rita, running) = start_an_experiment()
    wait(1m)
    expect wearers(rita.patch(running, `{"people":["ann","cy"]}`)) == "ann ir-1, cy ir-2"
    _ = set_in_service(olga, "goggles", "ir-1", false)
    expect final_refusal(rita.patch(running, `{}`)) == "lasers_may_be_on"
    saved = rita.get(running)
    expect saved.text_at("status") == "suspended" and wearers(saved) == "ann ir-1, cy ir-2"

    mended = rita.patch("{running}?lasers_off=true", `{}`)
    expect wearers(mended) == "ann ir-3, cy ir-2" and mended.json_at("goggles_changed") == `["ann"]`
    expect mended.text_at("status") == "confirmed"
  })
}

// ## Dropping people

test "nobody is dropped with their pair from a running booking until the lasers are off" {
  with_server(() => {
    (olga, rita, path) = start_an_experiment()
    for client in [rita, olga] {
      expect lasers_to_see_to(client.patch(path, `{"people":["bo"]}`))
        == "all the lasers that reach its bench are off (yag)"
      expect wearers(client.get(path)) == "ann ir-1"
    }

    expect final_refusal(rita.patch(path, `{"people":["dee"]}`)) == "no_training"
    replaced = rita.patch("{path}?lasers_off=true", `{"people":["bo"]}`)
    expect wearers(replaced) == "bo ir-1" and replaced.json_at("goggles_changed") == "[]"
  })
}

test "people are added at any time, and dropped if they have no pair or haven't begun" {
  with_server(() => {
    (olga, rita, running) = start_an_experiment()
    (with_bo, without_bo) = (`{"people":["ann","bo"]}`, `{"people":["ann"]}`)
    expect wearers(rita.patch(running, with_bo)) == "ann ir-1, bo ir-2"
    expect final_refusal(rita.patch(running, without_bo)) == "lasers_may_be_on"

    tomorrow = path_of(ask(rita, "west", 33, 35, ["yag"], ["ann"]))
    expect wearers(rita.patch(tomorrow, with_bo)) == "ann ir-1, bo ir-2"
    expect wearers(rita.patch(tomorrow, without_bo)) == "ann ir-1"

    _ = curtain_off_east(olga, [[infrared]])
    shielded = ask(rita, "east", 9, 11, [], ["dee", "cy"])
    expect wearers(shielded) == "dee null, cy null"
    expect wearers(rita.patch(path_of(shielded), `{"people":["dee"]}`)) == "dee null"
  })
}

test "dropping someone who has a pair needs lasers_off even if no laser reaches the bench" {
  with_server(() => {
    (_, rita, path) = start_an_experiment()
    expect wearers(rita.patch(path, `{"lasers":[]}`)) == "ann ir-1"
    expect lasers_to_see_to(rita.patch(path, `{"people":["dee"]}`))
      == "all the lasers that reach its bench are off (none is booked)"
  })
}
