// Compares the server's replies with the model.
import json
import random
import server/scenarios { Reply, TestClient, wait }
import ../model { Diary, Sender, Visit, Wish }
import ../random_lab {
  body_for, booking_for, lab_for, minute, random_patch, random_step, random_world,
}
import ./helpers {
  add_researcher, enter_records, every_booking, final_refusal, path_of, set_up_lab, with_server,
}

with scenarios

fn request_for(visit: Visit) -> Text {
  json.object()
    .put("room", "{visit.room}")
    .put("bench", "{visit.bench}")
    .put("start", minute(visit.from))
    .put("end", minute(visit.to))
    .put("lasers", visit.lasers.map(laser => "{laser}"))
    .put("people", visit.people.map(person => "{person}"))
    .finish()
}

// `path` leads to a booking in the reply, and is "" or ends with a dot.
fn expect_booking(reply: Reply, path: Str, diary: Diary) {
  id = reply.text_at("{path}id")
  expected = booking_for(diary.visits[id])
  expect reply.text_at("{path}status") == diary.status(id)
  expect reply.text_at("{path}booked_by") == "ann"
  expect reply.text_at("{path}room") == expected.room
  expect reply.text_at("{path}bench") == expected.bench
  expect reply.json_at("{path}start") == json.encode(expected.period.start)
  expect reply.json_at("{path}end") == json.encode(expected.period.end)
  expect reply.json_at("{path}lasers") == json.encode(expected.lasers)
  expect reply.json_at("{path}people") == json.encode(expected.people)
}

fn expect_bookings(reply: Reply, field: Str, diary: Diary, ids: [Text]) {
  paths = List.filled_by(reply.int_at("{field}.size"), i => "{field}.{i}.")
  expect paths.map(path => reply.text_at("{path}id")).sorted() == ids.sorted()
  for path in paths { expect_booking(reply, path, diary) }
}

fn pairs_in(reply: Reply) -> List<Int?> {
  List.filled_by(
    reply.int_at("people.size"),
    i => reply.json_at("people.{i}.goggles").trim_chars(`"`).to_int(),
  )
}

fn book_in_both(client: TestClient, edit diary: Diary, visit: Visit) {
  (reply, fit) = (client.post("/bookings", request_for(visit)), diary.first_fit(visit))
  expect reply.status() == if fit == visit { 201 } else { 409 }
  if fit == visit {
    diary.add(reply.text_at("id"), visit, pairs_in(reply))
    expect_booking(reply, "", diary)
    diary.expect_sign(reply.text_at("door_sign"), visit.room, visit.from, visit.to)
  } else if fit is some(later) {
    expect reply.json_at("alternative.start") == json.encode(minute(later.from))
    expect reply.json_at("alternative.end") == json.encode(minute(later.to))

    // Its sign is the one that booking it gives. It hasn't begun, so canceling removes it.
    trial = client.post("/bookings", request_for(later))
    expect trial.text_at("door_sign") == reply.text_at("alternative.door_sign")
    expect client.delete(path_of(trial)).status() == 204
  } else {
    expect reply.json_at("alternative") == "null"
  }
}

fn change_in_both(client: TestClient, edit diary: Diary, id: Str, wish: Wish, by: Sender) {
  reply = client.patch("/bookings/{id}?lasers_off={by.lasers_off}", body_for(wish))
  match diary.judge(id, wish, by) {
    :invalid => expect reply.status() == 400
    :refused(code) => expect final_refusal(reply) == code
    :blocked(none) => expect final_refusal(reply) != "try_again"
    :blocked(some(later)) => {
      expect reply.status() == 409
      expect reply.json_at("alternative.start") == json.encode(minute(later.from))
      expect reply.json_at("alternative.end") == json.encode(minute(later.to))

      // Its sign is the one that taking it gives.
      offer = Wish { ..wish, from: later.from, to: later.to }
      taken = client.patch("/bookings/{id}", body_for(offer))
      expect_change(client, taken, edit diary, id, offer)
      expect taken.text_at("door_sign") == reply.text_at("alternative.door_sign")
    }
    :accepted => expect_change(client, reply, edit diary, id, wish)
  }
}

fn expect_change(client: TestClient, reply: Reply, edit diary: Diary, id: Str, wish: Wish) {
  expect reply.status() == 200 and reply.text_at("id") == id
  all = every_booking(client)
  ids = List.filled_by(all.int_at("bookings.size"), i => all.text_at("bookings.{i}.id"))
  swapped = diary.change(id, wish, pairs_in(reply), ids)
  expect reply.json_at("goggles_changed") == json.encode(swapped.map(person => "{person}"))
  expect_booking(reply, "", diary)
  expect_bookings(all, "bookings", diary, diary.visits.keys())

  visit = diary.visits[id]
  diary.expect_sign(reply.text_at("door_sign"), visit.room, visit.from, visit.to)
}

fn expect_same_lab(client: TestClient, diary: Diary) {
  ids = diary.visits.keys()
  for id in ids { expect_booking(client.get("/bookings/{id}"), "", diary) }
  unfinished = ids.filter(id => diary.status(id) != "ended")
  expect_bookings(client.get("/bookings"), "bookings", diary, unfinished)
  expect_bookings(client.get("/suspended"), "suspended", diary, diary.suspended())
  for room in 0..diary.world.rooms.size {
    sign = client.get("/rooms/{room}/sign?hours=1").body
    diary.expect_sign(sign, room, diary.now, diary.now + 60)

    // The benches take turns, to keep this quick. ../against_model.tests tries them all each time.
    bench = (diary.visits.size + diary.now) % 4
    reply = client.get("/rooms/{room}/sign?hours=1&bench={bench}")
    if diary.world.rooms[room].benches.has(bench) {
      diary.expect_sign(reply.body, room, diary.now, diary.now + 60, bench)
    } else {
      expect reply.status() == 404
    }
  }
}

// The proofs stop short of JSON, and of which result a route sends.
test "the server's replies agree with the model" (seed: u64) {
  set_time_limit(5m)
  with_server(() => {
    var rng = random.new(seed)
    var diary = Diary { world: random_world(edit rng) }
    officer = set_up_lab(lab_for(diary.world))
    ann = add_researcher(officer, "ann")
    wait(minute(0) + 10s - Clock.now())
    for _ in 0..20 {
      match random_step(edit rng, diary) {
        :book(visit) => book_in_both(ann, edit diary, visit)
        :cancel(which, by) => if diary.pick(which) is some(id) {
          reply = match by {
            :maker => ann.delete("/bookings/{id}")
            :officer => officer.delete("/bookings/{id}")
            :officer_with_lasers_off => officer.delete("/bookings/{id}?lasers_off=true")
          }

          match diary.cancel(id, by) {
            some(code) => expect reply.status() == 409 and reply.text_at("error") == code
            none => expect reply.status() == 204
          }
        }
        :change_records(world) => {
          diary.world = world
          reply = enter_records(officer, lab_for(world))
          expect_bookings(reply, "suspended", diary, diary.suspended())
        }
        :next_minute => {
          diary.now += 1
          wait(1m)
        }
      }

      expect_same_lab(ann, diary)
      if random_patch(edit rng, diary) is some((id, wish, by)) {
        change_in_both(if by.is_maker { ann } else { officer }, edit diary, id, wish, by)
        expect_same_lab(ann, diary)
      }
    }
  })
}
