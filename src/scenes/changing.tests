// Changing a booking. lasers_off.tests has the changes that need the lasers to be off.
import json
import tasks
import server/scenarios { kill, start, wait }
import ../sample_lab { at, infrared_lab }
import ./helpers {
  add_researcher, ask, ending, every_booking, final_refusal, path_of, set_in_service, set_up_lab,
  times, wanted, wearers, with_server,
}

with scenarios

test "its owner or the officer changes a booking, and what's left out stays" {
  with_server(() => {
    officer = set_up_lab()
    (ann, bo) = (add_researcher(officer, "ann"), add_researcher(officer, "bo"))
    path = path_of(ask(ann, "west", 10, 12, ["green"], ["ann"]))
    expect bo.patch(path, `{}`).status() == 403 and ann.patch("{path}0", `{}`).status() == 404
    expect ann.patch(path, times(at(11), at(13))).status() == 200

    move = `{"room":"annex","bench":"table","lasers":["annex-green"],"people":["cy","ann"]}`
    changed = officer.patch(path, move)
    expect changed.status() == 200 and "/bookings/{changed.text_at("id")}" == path
    expect changed.text_at("booked_by") == "ann" and changed.json_at("goggles_changed") == "[]"
    expect changed.text_at("door_sign") == ann.get("/rooms/annex/sign?from={at(11)}&hours=2").body

    kill()
    start([])
    saved = ann.get(path)
    expect saved.text_at("bench") == "table" and saved.json_at("start") == json.encode(at(11))
    expect saved.json_at("people")
      == `[{"name":"cy","goggles":"green-1"},{"name":"ann","goggles":"dual-1"}]`

    wait(4h)
    expect final_refusal(ann.patch(path, `{}`)) == "ended" and bo.patch(path, `{}`).status() == 403
  })
}

test "a change that makes no sense gets 400" {
  with_server(() => {
    ann = add_researcher(set_up_lab(), "ann")
    path = path_of(ask(ann, "west", 10, 12, ["yag"], ["ann", "bo"]))
    before = ann.get(path).body
    bodies: List<Text> = [
      times(at(8), at(12)),
      times(at(10), at(179)),
      times(at(10) + 1s, at(12)),
      times(at(90_000), at(90_001)),
      json.object().put("start", at(12)).finish(),
      `{"end":null}`,
      `{"id":"mine"}`,
      `{"people":[]}`,
      `{"people":["ann","ann"]}`,
      `{"lasers":["yag","yag"]}`,
      `{"goggles":null}`,
      `{"goggles":{"ann":null}}`,
      `{"goggles":{"cy":"ir-1"}}`,
      `{"goggles":{"ann":"ir-1","bo":"ir-1"}}`,
      `{"goggles":{"ann":"ir-1","ann":"dual-1"}}`,
      `{"goggles":{"bo":"ir-1"},"people":["ann"]}`,
    ]

    expect bodies.filter(body => ann.patch(path, body).status() != 400) == []
    expect ann.get(path).body == before
  })
}

test "a repeated change is made once, and still says whose goggles changed" {
  with_server(() => {
    ann = add_researcher(set_up_lab(), "ann")
    path = path_of(ask(ann, "west", 10, 12, ["yag"], ["ann"]))
    (with_key, body) = (ann.with_header("idempotency-key", "once"), `{"goggles":{"ann":"ir-1"}}`)
    expect with_key.patch(path, body).json_at("goggles_changed") == `["ann"]`
    expect ann.patch(path, `{"goggles":{"ann":"dual-2"}}`).status() == 200

    repeat = with_key.patch(path, body)
    expect repeat.json_at("goggles_changed") == `["ann"]`
    expect repeat.text_at("people.0.goggles") == "dual-2"
    expect ann.delete(path).status() == 204
    expect with_key.patch(path, body).text_at("error") == "canceled"
  })
}

// ## Moving

test "a refused change is offered a time that its old form is in, with the pair that it keeps" {
  with_server(() => {
    ann = add_researcher(set_up_lab(), "ann")
    path = path_of(ask(ann, "west", 12, 14, ["yag"], ["ann"]))
    expect ann.patch(path, `{"goggles":{"ann":"ir-1"}}`).status() == 200
    expect ask(ann, "east", 10, 11, [], ["dee"]).status() == 201

    before = ann.get(path).body
    refusal = ann.patch(path, times(at(10), at(13)))
    expect refusal.status() == 409 and refusal.text_at("error") == "no_training"
    expect refusal.json_at("alternative.start") == json.encode(at(11))
    expect refusal.json_at("alternative.end") == json.encode(at(14))
    naming = json.object().put("start", at(10)).object("goggles", json.object().put("ann", "ir-1"))
    expect final_refusal(ann.patch(path, naming.finish())) == "no_training"
    expect ann.get(path).body == before

    sign = ann.patch(path, times(at(11), at(14))).text_at("door_sign")
    expect refusal.text_at("alternative.door_sign") == sign and sign.contains("ann wears ir-1")
  })
}

test "a booking moves, but only beside a neighbor once he has asked for a pair" {
  with_server(() => {
    olga = set_up_lab(infrared_lab())
    (ann, bo) = (add_researcher(olga, "ann"), add_researcher(olga, "bo"))
    neighbor = ask(bo, "east", 10, 12, [], ["bo"])
    booked = ask(ann, "west", 12, 14, ["yag"], ["ann"])
    expect wearers(neighbor) == "bo null" and wearers(booked) == "ann ir-1"
    (hers, his) = (path_of(booked), path_of(neighbor))
    later =
      json.object().put("start", at(13)).put("end", at(15)).put("people", ["cy", "ann"]).finish()
    moved = ann.patch(hers, later)
    expect moved.status() == 200 and moved.text_at("id") == booked.text_at("id")
    expect wearers(moved) == "cy ir-2, ann ir-1" and moved.json_at("goggles_changed") == "[]"
    expect bo.patch(hers, later).status() == 403

    before = ann.get(hers).body
    earlier = ann.patch(hers, times(at(11), at(13)))
    expect earlier.status() == 409 and earlier.text_at("error") == "no_eyewear"
    expect earlier.json_at("alternative.start") == json.encode(at(12))
    expect earlier.json_at("alternative.end") == json.encode(at(14))
    expect final_refusal(ann.patch(hers, `{"people":["ann","dee"]}`)) == "no_training"
    expect ann.get(hers).body == before

    named = bo.patch(his, `{"goggles":{"bo":"ir-3"}}`)
    expect wearers(named) == "bo ir-3" and named.json_at("goggles_changed") == `["bo"]`
    expect wearers(ann.patch(hers, times(at(11), at(13)))) == "cy ir-2, ann ir-1"
  })
}

// ## Other pairs

test "a named pair is refused if it's taken, unknown or doesn't cover a neighbor's beam" {
  with_server(() => {
    bo = add_researcher(set_up_lab(), "bo")
    expect wearers(ask(bo, "west", 10, 12, ["yag"], ["ann"])) == "ann dual-1"
    his = path_of(ask(bo, "east", 11, 13, [], ["bo"]))
    expect final_refusal(bo.patch(his, `{"goggles":{"bo":"dual-1"}}`)) == "goggles_taken"
    expect final_refusal(bo.patch(his, `{"goggles":{"bo":"green-1"}}`)) == "no_eyewear"
    expect final_refusal(bo.patch(his, `{"goggles":{"bo":"ir-9"}}`)) == "goggles_unavailable"
    expect bo.patch(his, `{"goggles":{"dee":"ir-2"}}`).status() == 400
    expect wearers(bo.get(his)) == "bo ir-1"
  })
}

test "named pairs are refused for the first laser that one of them doesn't cover" {
  with_server(() => {
    rita = add_researcher(set_up_lab(), "rita")
    path = path_of(ask(rita, "west", 10, 12, ["yag", "green"], ["ann", "bo"]))
    naming = `{"goggles":{"ann":"ir-1","bo":"green-1"}}`
    reordering = `{"goggles":{"ann":"ir-1","bo":"green-1"},"lasers":["green","yag"]}`
    for (body, reason) in [
      (naming, "laser yag can reach bo"),
      (reordering, "laser green can reach ann"),
    ] {
      refusal = rita.patch(path, body)
      expect final_refusal(refusal) == "no_eyewear"
      expect refusal.text_at("message").starts_with(reason)
    }

    expect wearers(rita.get(path)) == "ann dual-1, bo dual-2"
  })
}

test "a booking with no spare pair is refused for that, and offered the time when one is free" {
  with_server(() => {
    officer = set_up_lab()
    path = path_of(ask(officer, "west", 10, 12, ["green", "yag"], ["ann"]))
    annex = path_of(ask(officer, "table", 10, 11, [], ["bo"], room: "annex"))
    expect officer.patch(annex, `{"goggles":{"bo":"dual-2"}}`).status() == 200
    expect officer.put("/goggles/dual-1", `{"rating":[],"in_service":false}`).status() == 200

    refusal = officer.patch(path, `{}`)
    expect refusal.text_at("error") == "no_eyewear"
    expect refusal.json_at("alternative.start") == json.encode(at(11))

    expect officer.put("/people/ann", `{"training":[]}`).status() == 200
    expect final_refusal(officer.patch(path, `{}`)) == "no_eyewear"
  })
}

test "two bookings that suspend each other replace their pairs one at a time" {
  with_server(() => {
    olga = set_up_lab()
    expect olga.put("/lasers/fiber", olga.get("/lasers").json_at("yag")).status() == 200
    (ann, bo) = (add_researcher(olga, "ann"), add_researcher(olga, "bo"))
    hers = path_of(ask(ann, "west", 11, 13, ["yag"], ["cy", "ann"]))
    his = path_of(ask(bo, "east", 10, 12, [], ["bo"]))
    expect wearers(bo.patch(his, `{"lasers":["fiber"]}`)) == "bo ir-1"
    for pair in ["dual-2", "ir-1"] { _ = set_in_service(olga, "goggles", pair, false) }
    expect olga.get("/suspended").int_at("suspended.size") == 2

    first = ann.patch(hers, `{}`)
    expect wearers(first) == "cy dual-1, ann ir-2" and first.json_at("goggles_changed") == `["ann"]`
    expect first.text_at("status") == "suspended"
    second = bo.patch(his, `{}`)
    expect wearers(second) == "bo ir-3" and second.text_at("status") == "confirmed"
    expect olga.get("/suspended").int_at("suspended.size") == 0
  })
}

// ## Once it has begun

test "a running booking can't move, and has to end in the future and within a week of its start" {
  with_server(() => {
    ann = add_researcher(set_up_lab(), "ann")
    path = path_of(ask(ann, "west", 9, 12, ["yag"], ["ann"]))
    wait(1h)
    for body in [
      `{"room":"annex"}`,
      `{"bench":"east"}`,
      times(at(10), at(12)),
      times(at(8), at(12)),
    ] {
      expect final_refusal(ann.patch(path, body)) == "has_begun"
    }

    for end in [at(9), at(10), at(11) + 1s, at(177) + 1m] {
      expect ann.patch(path, ending(end)).status() == 400
    }

    expect ann.patch(path, ending(at(10) + 1m)).status() == 200
    expect ann.patch(path, wanted("west", 9, 177, ["yag"], ["ann"])).status() == 200
    expect every_booking(ann).int_at("bookings.size") == 1
  })
}

test "only what's left of a running booking is judged, and a refusal offers no other time" {
  with_server(() => {
    ann = add_researcher(set_up_lab(), "ann")
    path = path_of(ask(ann, "west", 9, 12, [], ["ann"]))
    expect ask(ann, "east", 9, 10, [], ["dee"]).status() == 201
    wait(59m)
    expect final_refusal(ann.patch(path, `{"people":["ann","dee"]}`)) == "person_busy"
    wait(1m)
    expect ann.patch(path, `{"people":["ann","dee"]}`).status() == 200
  })
}

test "a running booking is split only if a minute has passed and more than its end or order changes" {
  with_server(() => {
    officer = set_up_lab()
    ann = add_researcher(officer, "ann")
    path = path_of(ask(ann, "west", 9, 12, ["yag"], ["ann"]))
    expect ann.patch(path, `{"lasers":["yag","green"],"people":["ann","bo"]}`).status() == 200
    wait(30m)
    reordered = ann.patch(path, `{"lasers":["green","yag"],"people":["bo","ann"]}`)
    expect reordered.json_at("start") == json.encode(at(9))
    expect every_booking(ann).int_at("bookings.size") == 1

    changed = officer.patch("{path}?lasers_off=true", `{"people":["bo"]}`)
    expect changed.json_at("start") == json.encode(at(9) + 30m)
    all = every_booking(ann)
    expect all.int_at("bookings.size") == 2
      and all.text_at("bookings.1.id") == changed.text_at("id")
    expect all.text_at("bookings.0.status") == "ended"
    expect all.json_at("bookings.0.end") == changed.json_at("start")
    for field in ["booked_by", "room", "bench", "start", "lasers", "people"] {
      expect all.json_at("bookings.0.{field}") == reordered.json_at(field)
    }
  })
}

test "an experiment that overruns is extended in one piece, and split when someone joins" {
  with_server(() => {
    ann = add_researcher(set_up_lab(infrared_lab()), "ann")
    booked = ask(ann, "west", 9, 10, ["yag"], ["ann"])
    expect wearers(booked) == "ann ir-1"
    running = path_of(booked)
    wait(1m)
    longer = ann.patch(running, ending(at(11)))
    expect wearers(longer) == "ann ir-1" and longer.json_at("start") == json.encode(at(9))
    expect every_booking(ann).int_at("bookings.size") == 1
    expect final_refusal(ann.patch(running, `{"bench":"east"}`)) == "has_begun"

    joined = ann.patch(running, `{"people":["ann","cy"]}`)
    expect wearers(joined) == "ann ir-1, cy ir-2" and joined.text_at("id") == booked.text_at("id")
    expect joined.json_at("start") == json.encode(at(9) + 1m)
    all = every_booking(ann)
    expect all.int_at("bookings.size") == 2 and all.text_at("bookings.0.status") == "ended"
    expect all.json_at("bookings.0.start") == json.encode(at(9))
    expect all.json_at("bookings.0.end") == json.encode(at(9) + 1m)
    expect all.json_at("bookings.0.lasers") == `["yag"]`
    expect wearers(all, "bookings.0.") == "ann ir-1"
      and all.text_at("bookings.0.booked_by") == "ann"
    expect final_refusal(ann.patch("/bookings/{all.text_at("bookings.0.id")}", `{}`)) == "ended"
  })
}

// ## Races and faults

test "when two bookings move to one time at once, the one that's refused has what it had" {
  with_server(() => {
    ann = add_researcher(set_up_lab(), "ann")
    paths = [10, 12].map(hour => path_of(ask(ann, "west", hour, hour + 1, ["yag"], ["ann"])))
    before = paths.map(path => ann.get(path).body)
    statuses = simulate(only: [], () => tasks.map_index(2, i => {
      ann.patch(paths[i], times(at(14), at(15))).status()
    }))

    expect statuses.sorted() == [200, 409]
    for i in 0..2 {
      expect (ann.get(paths[i]).body == before[i]) == (statuses[i] == 409)
    }
  })
}

test "nobody can take a booking's place while it's being changed" {
  with_server(() => {
    officer = set_up_lab()
    ann = add_researcher(officer, "ann")
    path = path_of(ask(ann, "west", 10, 12, ["yag"], ["ann"]))
    statuses = simulate(only: [], () => tasks.map_index(4, i => match i {
      0 => ann.patch(path, `{"bench":"east","people":["dee"]}`).status()
      1 => ann.patch(path, `{"people":["ann","cy"]}`).status()
      2 => officer.patch(path, ending(at(13))).status()
      else => ask(officer, "west", 10, 12, [], ["bo"]).status()
    }))

    // Neither of the changes that were accepted undoes the other.
    saved = ann.get(path)
    expect statuses == [409, 200, 200, 409] and saved.json_at("end") == json.encode(at(13))
    expect wearers(saved) == "ann dual-1, cy dual-2"
  })
}

test "whatever fails, a running booking is split whole or not at all" {
  with_server(() => {
    ann = add_researcher(set_up_lab(), "ann")
    path = path_of(ask(ann, "west", 9, 100, ["yag"], ["ann"]))
    wait(30m)
    before = every_booking(ann).body
    reply = simulate(() => ann.patch(path, `{"people":["ann","bo"]}`))
    all = every_booking(ann)
    if reply.end is :status(200) or all.body != before {
      expect all.int_at("bookings.size") == 2
      expect all.json_at("bookings.0.start") == json.encode(at(9))
      expect all.json_at("bookings.0.end") == all.json_at("bookings.1.start")
      expect wearers(all, "bookings.0.") == "ann dual-1"
      expect wearers(all, "bookings.1.") == "ann dual-1, bo dual-2"
    }
  })
}
