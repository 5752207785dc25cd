// Making, listing and canceling bookings. lasers_off.tests has when an officer may cancel one.
import json
import tasks
import server/scenarios { Reply, TestClient, kill, start, wait }
import ../sample_lab { at, trained }
import ./helpers { add_researcher, ask, log_in, path_of, set_up_lab, wanted, with_server }

with scenarios

// ## Booking

test "a confirmation names each person's pair, and outlasts a crash" {
  with_server(() => {
    ann = add_researcher(set_up_lab(), "ann")
    confirmation = ask(ann, "west", 10, 12, ["yag"], ["ann", "bo"])
    pairs = `[{"name":"ann","goggles":"dual-1"},{"name":"bo","goggles":"dual-2"}]`
    expect confirmation.status() == 201 and confirmation.json_at("people") == pairs

    kill()
    start([])
    expect ann.get(path_of(confirmation)).json_at("people") == pairs
    expect ask(ann, "west", 11, 13, [], ["cy"]).text_at("error") == "bench_taken"
  })
}

test "a later booking is refused if its beam would reach someone unprotected" {
  with_server(() => {
    ann = add_researcher(set_up_lab(), "ann")
    expect ask(ann, "east", 10, 12, [], ["eve"]).json_at("people.0.goggles") == "null"
    expect ask(ann, "west", 10, 12, ["green"], ["ann"]).status() == 201

    refusal = ask(ann, "middle", 11, 13, ["yag"], ["bo"])
    expect refusal.status() == 409
    expect refusal.text_at("message")
      == "laser yag can reach eve, who has no class-4 training for that time"
  })
}

test "a week-long booking is noticed from its first minute to its last" {
  with_server(() => {
    ann = add_researcher(set_up_lab(), "ann")
    expect ask(ann, "west", 11, 179, [], ["ann"]).status() == 201
    early = wanted("west", 10, 11, [], ["bo"]).replace("T11:00", "T11:01")
    late = wanted("west", 179, 180, [], ["bo"]).replace("T11:00", "T10:59")
    for body in [early, late] {
      expect ann.post("/bookings", body).text_at("error") == "bench_taken"
    }
  })
}

test "a request that makes no sense gets 400" {
  with_server(() => {
    ann = add_researcher(set_up_lab(), "ann")
    for body in [
      wanted("west", 8, 10, [], ["ann"]),
      wanted("west", 10, 10, [], ["ann"]),
      wanted("west", 11, 10, [], ["ann"]),
      wanted("west", 10, 179, [], ["ann"]),
      wanted("west", 90_000, 90_001, [], ["ann"]),
      wanted("west", 10, 11, [], ["ann"]).replace("T10:00:00", "T10:00:01"),
      wanted("west", 10, 11, ["yag"], []),
      wanted("west", 10, 11, ["yag"], ["ann", "ann"]),
      wanted("west", 10, 11, ["yag", "yag"], ["ann"]),
    ] {
      expect ann.post("/bookings", body).status() == 400
    }

    // The current minute hasn't passed.
    expect ask(ann, "west", 9, 10, [], ["ann"]).status() == 201
  })
}

test "when two rooms want the last pair at once, only one gets it" {
  with_server(() => {
    ann = add_researcher(set_up_lab(), "ann")
    spare = ann.get("/lasers").json_at("green")
    expect log_in("olga").put("/lasers/spare", spare).status() == 200
    expect ask(ann, "east", 10, 12, ["spare"], ["ann", "eve"]).status() == 201
    bodies = [
      wanted("table", 10, 12, ["annex-green"], ["bo"], room: "annex"),
      wanted("west", 10, 12, ["green"], ["cy"]),
    ]

    statuses =
      simulate(only: [], () => tasks.map_index(2, i => ann.post("/bookings", bodies[i]).status()))
    expect statuses.has(201) and statuses.has(409)
  })
}

// ## Another time

test "a refusal offers the first time that works, and that time can be booked" {
  with_server(() => {
    ann = add_researcher(set_up_lab(), "ann")
    expect ask(ann, "west", 10, 12, [], ["ann"]).status() == 201
    expect ask(ann, "east", 13, 15, [], ["dee"]).status() == 201

    // The bench is free from 12:00, but infrared would then reach Dee.
    refusal = ask(ann, "west", 11, 13, ["yag"], ["bo"])
    expect refusal.text_at("error") == "bench_taken"
    expect refusal.text_at("alternative.start") == "2027-03-01T15:00:00.000Z"
    expect refusal.text_at("alternative.end") == "2027-03-01T17:00:00.000Z"
    expect ask(ann, "west", 15, 17, ["yag"], ["bo"]).status() == 201
  })
}

test "no time is offered if waiting wouldn't help" {
  with_server(() => {
    officer = set_up_lab()
    expect ask(officer, "west", 10, 12, [], ["ann"]).status() == 201

    untrained = ask(officer, "west", 10, 12, ["yag"], ["eve"])
    expect untrained.text_at("error") == "no_training"
      and untrained.json_at("alternative") == "null"

    too_many = ask(officer, "west", 10, 12, ["yag", "green"], ["ann", "bo", "cy"])
    expect too_many.text_at("error") == "no_eyewear" and too_many.json_at("alternative") == "null"

    // Bo's training runs out before the bench is free for long enough.
    expect officer.put("/people/bo", json.encode(trained(["class-4"], at(13)))).status() == 200
    expiring = ask(officer, "west", 10, 12, ["yag"], ["bo"])
    expect expiring.text_at("error") == "bench_taken" and expiring.json_at("alternative") == "null"
  })
}

// ## Repeats and faults

fn book_with_key(client: TestClient, hour: Int) -> Reply {
  ask(client.with_header("idempotency-key", "key-{hour}"), "west", hour, hour + 1, ["yag"], ["ann"])
}

test "a repeated request shows the booking as it is now" {
  with_server(() => {
    officer = set_up_lab()
    id = book_with_key(officer, 20).text_at("id")
    expect officer.put("/people/ann", `{"training":[]}`).status() == 200

    repeat = book_with_key(officer, 20)
    expect repeat.text_at("id") == id and repeat.text_at("status") == "suspended"
    expect officer.delete("/bookings/{id}").status() == 204
    expect book_with_key(officer, 20).text_at("error") == "canceled"
  })
}

test "a refusal leaves its key unused, and a confirmation keeps it through a crash" {
  with_server(() => {
    officer = set_up_lab()
    in_the_way = path_of(ask(officer, "west", 20, 21, [], ["bo"]))
    expect book_with_key(officer, 20).text_at("error") == "bench_taken"
    expect officer.delete(in_the_way).status() == 204
    path = path_of(book_with_key(officer, 20))

    kill()
    start([])
    expect path_of(book_with_key(officer, 20)) == path
    another = ask(officer.with_header("idempotency-key", "key-20"), "east", 10, 11, [], ["bo"])
    expect another.status() == 409 and another.text_at("error") == "key_reused"
  })
}

// This runs many times, each with a crash, a power loss, a full disk or a failed sync somewhere
// else.
test "whatever fails, a confirmed booking is kept, and a retry doesn't clash with itself" {
  with_server(() => {
    ann = add_researcher(set_up_lab(), "ann")
    replies = simulate(() => tasks.map_index(3, i => book_with_key(ann, 20 + i)))
    saved = ann.get("/bookings")
    for reply in replies {
      if reply.end is :status(201) { expect saved.contains(reply.text_at("id")) }
    }

    retries = tasks.map_index(3, i => book_with_key(ann, 20 + i))
    expect retries.all(reply => reply.status() == 201)
    expect ann.get("/bookings").int_at("bookings.size") == 3
  })
}

// ## Listing

test "the list has unfinished bookings, in pages, unless earlier ones are asked for" {
  with_server(() => {
    ann = add_researcher(set_up_lab(), "ann")
    ids = [14, 9, 12].map(hour => ask(ann, "west", hour, hour + 1, [], ["ann"]).text_at("id"))
    wait(2h)
    first = ann.get("/bookings?limit=1")
    expect first.int_at("bookings.size") == 1 and first.text_at("bookings.0.id") == ids[2]

    rest = ann.get("/bookings?cursor={first.text_at("next")}")
    expect rest.text_at("bookings.0.id") == ids[0] and rest.json_at("next") == "null"
    expect ann.get("/bookings?ending_after={at(0)}").int_at("bookings.size") == 3
  })
}

test "each reply that shows a booking names its maker, even once that account is closed" {
  with_server(() => {
    officer = set_up_lab()
    _ = add_researcher(officer, "Maker")
    maker = add_researcher(officer, "maker")
    confirmation = ask(maker, "west", 10, 12, ["yag"], ["ann"])
    expect confirmation.text_at("booked_by") == "Maker"
    expect not confirmation.text_at("door_sign").contains("Maker")
    expect ask(officer, "east", 10, 13, [], ["bo"]).text_at("booked_by") == "olga"
    if each(false, true) { expect officer.delete("/accounts/maker").status() == 204 }

    expect officer.get(path_of(confirmation)).text_at("booked_by") == "Maker"
    for (reply, field) in [
      (officer.get("/bookings"), "bookings"),
      (officer.put("/people/bo", `{"training":[]}`), "suspended"),
      (officer.get("/suspended"), "suspended"),
    ] {
      expect [0, 1].map(i => reply.text_at("{field}.{i}.booked_by")) == ["Maker", "olga"]
    }
  })
}

// ## Canceling

test "its owner or the officer cancels a booking, which frees its bench and goggles" {
  with_server(() => {
    officer = set_up_lab()
    (ann, bo) = (add_researcher(officer, "ann"), add_researcher(officer, "bo"))
    for canceler in [ann, officer] {
      confirmation = ask(ann, "west", 10, 12, ["yag"], ["ann"])
      expect confirmation.text_at("people.0.goggles") == "dual-1"

      path = path_of(confirmation)
      expect bo.delete(path).status() == 403
      expect canceler.delete(path).status() == 204
      expect ann.get(path).status() == 404
    }
  })
}

test "a booking that's canceled while it runs ends with that minute" {
  with_server(() => {
    ann = add_researcher(set_up_lab(), "ann")
    path = path_of(ask(ann, "west", 9, 12, ["yag"], ["ann"]))
    wait(30m)
    expect ann.delete(path).status() == 204
    expect ann.get(path).text_at("end") == "2027-03-01T09:31:00.000Z"
    expect ask(ann, "west", 10, 12, ["yag"], ["ann"]).status() == 201

    wait(1m)
    expect ann.delete(path).text_at("error") == "ended"
  })
}
