// These tests run the real server on a simulated network, disk and clock. It starts on Monday
// 2027-03-01, just after 09:00 UTC.
import server/scenarios { Reply, TestClient, anonymous, as_user, kill, start, wait }

with scenarios

fn with_server(scene: fn()) {
  scenarios.run(main, settings: ["OFFICER_NAME=olga", "OFFICER_PASSWORD=olga password"], scene)
}

fn log_in(name: Str) -> TestClient {
  as_user(name)
    .with_login(anonymous().post("/login", "name={name}&password={name}+password", :form))
}

// ## The officer's records

const infrared_pair = `{"rating":[{"from_nm":900,"to_nm":1100,"od":6}],"in_service":true}`

test "the officer enters goggles, and a stranger can't" {
  with_server(() => {
    expect log_in("olga").put("/goggles/ir-1", infrared_pair).status() == 204
    expect anonymous().put("/goggles/ir-1", infrared_pair).status() == 401
  })
}

test "a figure that makes no sense is refused, and never rounded" {
  with_server(() => {
    officer = log_in("olga")
    for (good, bad) in [
      ("900", "1200"),
      ("900", "0"),
      ("900", "900.05"),
      (`"od":6`, `"od":0`),
      (`"od":6`, `"od":5.999`),
      (`,"in_service":true`, ""),
    ] {
      expect officer.put("/goggles/ir-1", infrared_pair.replace(good, bad)).status() == 400
    }

    expect officer.put("/goggles/IR-1", infrared_pair).status() == 400
  })
}
