// These tests find every route by themselves. The scenes for each subject are in scenes/.
import json
import server/access_test { Customer }
import server/request_search
import server/scenarios { as_user }
import ./scenes/helpers { add_researcher, ask, path_of, set_up_lab, with_server }

with scenarios

// Everyone shares the laboratory, so a customer is just a researcher with a booking.
fn set_up_customer(name: Str) -> Customer {
  officer = set_up_lab()
  wide_curtain = officer.get("/rooms").json_at("optics").replace(`["east"]`, `["middle","west"]`)
  expect officer.put("/rooms/optics", wide_curtain).status() == 200

  change = json.object().put("old_password", "{name} password").put("new_password", "{name} secret")
  researcher =
    as_user(name).with_login(add_researcher(officer, name).post("/password", change.finish()))
  hour = 30 + officer.get("/bookings").int_at("bookings.size")
  path = path_of(ask(researcher, "west", hour, hour + 1, ["yag"], ["ann"]))
  expect researcher.patch(path, `{"people":["ann","bo"],"goggles":{"bo":"ir-1"}}`).status() == 200
  expect researcher.get("/rooms/optics/sign").status() == 200
  expect researcher.get("/rooms/optics/sign?bench=east").status() == 200
  expect researcher.get("/lasers/yag/areas").status() == 200

  leaver = add_researcher(officer, "{name}-leaver")
  expect leaver.get("/bookings").status() == 200
  Customer {
    people: [officer, researcher],
    refused: [(researcher, "PUT /*"), (researcher, "DELETE /accounts/*")],
    leavers: [(leaver, officer.new_request("DELETE", "/accounts/{name}-leaver", ""))],
  }
}

test "each route refuses strangers, and the officer's routes refuse researchers" {
  set_time_limit(5m)
  access_test.run(with_server, set_up_customer, [:shared("/*")])
}

test "no sequence of requests breaks a rule or causes a panic" (seed: request_search.Seed) {
  set_time_limit(5m)
  request_search.run(with_server, seed, set_up_customer)
}
