// What the scenes share. A scene runs the real server on a simulated network, disk and clock, which
// starts on Monday 2027-03-01, just after 09:00 UTC.
import json
import server/scenarios { Reply, TestClient, anonymous, as_user }
import ../lab { Lab }
import ../main
import ../optics { Band }
import ../rooms { Curtain, Room }
import ../sample_lab { at, sample_lab }

// ## Setting up

const first_officer: List<Text> = ["OFFICER_NAME=olga", "OFFICER_PASSWORD=olga password"]

pub fn with_server(scene: fn()) { scenarios.run(main.main, settings: first_officer, scene) }

pub fn with_server_in(time_zone: Str, scene: fn()) {
  scenarios.run(main.main, settings: first_officer + ["TIME_ZONE={time_zone}"], scene)
}

pub fn log_in(name: Str) -> TestClient {
  as_user(name)
    .with_login(anonymous().post("/login", "name={name}&password={name}+password", :form))
}

pub fn add_researcher(officer: TestClient, name: Str) -> TestClient {
  password = json.object().put("password", "{name} password").finish()
  expect officer.put("/accounts/{name}", password).status() == 204
  log_in(name)
}

// Returns the reply to the last record.
pub fn enter_records(officer: TestClient, lab: Lab) -> Reply {
  records = lab.rooms.all().map(row => ("/rooms/{row.key()}", json.encode(row.value())))
    + lab.lasers.all().map(row => ("/lasers/{row.key()}", json.encode(row.value())))
    + lab.goggles.all().map(row => ("/goggles/{row.key()}", json.encode(row.value())))
    + lab.people.all().map(row => ("/people/{row.key()}", json.encode(row.value())))
  replies = records.map(((path, record)) => officer.put(path, record))
  expect replies.all(reply => reply.status() == 200)
  replies[replies.size - 1]
}

// Enters the records, and returns the officer.
pub fn set_up_lab(lab: Lab = sample_lab()) -> TestClient {
  officer = log_in("olga")
  _ = enter_records(officer, lab)
  officer
}

// Hangs a curtain around "east" for each rating, in place of any that the infrared laboratory had.
pub fn curtain_off_east(officer: TestClient, ratings: [List<Band>]) -> Reply {
  curtains = ratings.map(rating => Curtain { encloses: ["east"], rating })
  reply = officer.put("/rooms/optics", json.encode(Room { benches: ["east", "west"], curtains }))
  expect reply.status() == 200
  reply
}

// Changes one field of a record in "lasers" or "goggles".
pub fn set_in_service(officer: TestClient, table: Str, name: Str, in_service: Bool) -> Reply {
  record = officer.get("/{table}").json_at(name).replace("{not in_service}", "{in_service}")
  reply = officer.put("/{table}/{name}", record)
  expect reply.status() == 200
  reply
}

// ## Requests

pub fn wanted_from(
  start: Moment,
  length: Duration,
  bench: Str,
  lasers: [Str],
  people: [Str],
  room: Str = "optics",
) -> Text {
  json.object()
    .put("room", room)
    .put("bench", bench)
    .put("start", start)
    .put("end", start + length)
    .put("lasers", lasers)
    .put("people", people)
    .finish()
}

// `from` and `to` are hours, as for `at`.
pub fn wanted(
  bench: Str,
  from: Int,
  to: Int,
  lasers: [Str],
  people: [Str],
  room: Str = "optics",
) -> Text {
  wanted_from(at(from), at(to) - at(from), bench, lasers, people, room)
}

pub fn ask(
  client: TestClient,
  bench: Str,
  from: Int,
  to: Int,
  lasers: [Str],
  people: [Str],
  room: Str = "optics",
) -> Reply {
  client.post("/bookings", wanted(bench, from, to, lasers, people, room))
}

pub fn times(start: Moment, end: Moment) -> Text {
  json.object().put("start", start).put("end", end).finish()
}

pub fn ending(end: Moment) -> Text { json.object().put("end", end).finish() }

pub fn every_booking(client: TestClient) -> Reply { client.get("/bookings?ending_after={at(0)}") }

// ## Replies

pub fn path_of(confirmation: Reply) -> Text {
  expect confirmation.status() == 201
  "/bookings/{confirmation.text_at("id")}"
}

// Returns the code of a 409 that offers no other time.
pub fn final_refusal(reply: Reply) -> Text {
  expect reply.status() == 409 and reply.json_at("alternative") == "null"
  reply.text_at("error")
}

// Returns a booking's people and pairs, as in "cy ir-2, ann ir-1".
pub fn wearers(reply: Reply, path: Str = "") -> Text {
  expect reply.status() is 200 | 201
  List
    .filled_by(reply.int_at("{path}people.size"), i => {
      pair = reply.json_at("{path}people.{i}.goggles").trim_chars(`"`)
      "{reply.text_at("{path}people.{i}.name")} {pair}"
    })
    .join(", ")
}
