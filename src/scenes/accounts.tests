// Opening and closing accounts, and replacing an officer.
import tasks
import server/scenarios { TestClient, anonymous, as_user, start }
import ./helpers { add_researcher, ask, log_in, path_of, set_up_lab, with_server }

with scenarios

// ## Researchers

test "only the officer opens and closes accounts" {
  with_server(() => {
    officer = log_in("olga")
    ann = add_researcher(officer, "ann")
    expect ann.put("/accounts/bo", `{"password":"bo password"}`).status() == 403
    expect ann.delete("/accounts/olga").status() == 403
    expect officer.delete("/accounts/olga").status() == 403
    expect officer.delete("/accounts/bo").status() == 404

    expect officer.delete("/accounts/ann").status() == 204
    expect ann.post("/logout", "").status() == 401
    expect anonymous().post("/login", "name=ann&password=ann+password", :form).status() == 403
    expect add_researcher(officer, "ann").post("/logout", "").status() == 204
  })
}

test "a researcher replaces the password that the officer chose" {
  with_server(() => {
    ann = add_researcher(log_in("olga"), "ann")
    change = `{"old_password":"ann password","new_password":"only ann knows"}`
    expect ann.post("/password", change).status() == 200
    expect anonymous().post("/login", "name=ann&password=ann+password", :form).status() == 401
    expect anonymous().post("/login", "name=ann&password=only+ann+knows", :form).status() == 200
  })
}

// ## Officers

fn restart_with_officer(name: Str) {
  start(["OFFICER_NAME={name}", "OFFICER_PASSWORD={name} password"])
}

fn login_status(name: Str) -> Int {
  anonymous().post("/login", "name={name}&password={name}+password", :form).status()
}

// Returns Olga and Omar.
fn two_officers() -> (TestClient, TestClient) {
  restart_with_officer("omar")
  (log_in("olga"), log_in("omar"))
}

fn change_a_record(client: TestClient) -> Int {
  client.put("/people/dee", `{"training":[]}`).status()
}

test "an officer can't close their own account, or reset an open officer's password" {
  with_server(() => {
    (olga, omar) = two_officers()
    expect omar.delete("/accounts/{each("omar", "OMAR")}").status() == 403
    for name in ["olga", "omar"] {
      expect omar.put("/accounts/{name}", `{"password":"another password"}`).status() == 403
    }

    expect change_a_record(olga) == 200 and change_a_record(omar) == 200
  })
}

test "an officer's closed account is never an officer's again" {
  with_server(() => {
    (olga, omar) = two_officers()
    expect omar.delete("/accounts/olga").status() == 204
    expect change_a_record(olga) == 401 and login_status("olga") == 403

    spelling = each("olga", "Olga")
    restart_with_officer(spelling)
    expect change_a_record(olga) == 401 and login_status("olga") == 403

    reopened = add_researcher(omar, "olga")
    expect change_a_record(olga) == 401 and change_a_record(reopened) == 403

    restart_with_officer(spelling)
    expect change_a_record(log_in("olga")) == 403 and change_a_record(omar) == 200
  })
}

test "an officer is replaced by a restart, and her bookings stand" {
  with_server(() => {
    olga = set_up_lab()
    hers = path_of(ask(olga, "west", 10, 12, [], ["dee"]))
    restart_with_officer("omar")
    omar = log_in("omar")
    new_password = `{"password":"a new password"}`
    expect omar.put("/accounts/olga", new_password).status() == 403
    expect omar.delete("/accounts/omar").status() == 403
    expect omar.delete("/accounts/olga").status() == 204
    expect olga.get("/bookings").status() == 401
    saved = omar.get(hers)
    expect saved.text_at("status") == "confirmed" and saved.text_at("booked_by") == "olga"

    restart_with_officer("olga")
    expect login_status("olga") == 403
    expect omar.put("/accounts/olga", new_password).status() == 204
    reopened = as_user("olga")
      .with_login(anonymous().post("/login", "name=olga&password=a+new+password", :form))
    expect reopened.get("/bookings").status() == 200
    expect change_a_record(reopened) == 403 and reopened.delete("/accounts/omar").status() == 403
  })
}

test "when two officers close each other at once, just one is left" {
  with_server(() => {
    (olga, omar) = two_officers()
    statuses = simulate(only: [], () => tasks.map_index(2, i => {
      if i == 0 { return olga.delete("/accounts/omar").status() }
      omar.delete("/accounts/olga").status()
    }))

    expect (statuses[0], statuses[1], change_a_record(olga), change_a_record(omar)) is (
      204,
      401,
      200,
      401,
    ) | (401, 204, 401, 200)
  })
}

test "an officer's change that races with their closing is saved first, or not at all" {
  with_server(() => {
    (olga, omar) = two_officers()
    replies = simulate(only: [], () => tasks.map_index(2, i => {
      if i == 0 { return olga.put("/people/dee", `{"training":[]}`) }
      expect omar.delete("/accounts/olga").status() == 204
      omar.get("/people")
    }))

    expect (replies[0].status(), replies[1].contains("dee")) is (200, true) | (401, false)
    expect omar.get("/people").body == replies[1].body
  })
}
