// These tests run the real server on a simulated network, disk and clock. Each begins on Monday
// 2027-03-01, just after 09:00 UTC.
import server/scenarios { TestClient, anonymous, as_user }

with scenarios

fn with_server(scene: fn()) {
  scenarios.run(main, settings: ["ADMIN_NAME=root", "ADMIN_PASSWORD=root password"], scene)
}

fn sign_up(name: Str) -> TestClient {
  as_user(name).with_login(anonymous().post("/join", "name={name}&password={name}+password", :form))
}

fn log_in(name: Str) -> TestClient {
  as_user(name)
    .with_login(anonymous().post("/login", "name={name}&password={name}+password", :form))
}

const resort =
  `{"name":"Playa","currency":"MXN","time_zone":"America/Cancun","capacity":10,"room_cost":0}`

test "only the administrator adds a hotel, and its fields are checked" {
  with_server(() => {
    root = log_in("root")
    expect root.post("/hotels", resort).int_at("capacity") == 10
    expect sign_up("ann").post("/hotels", resort).status() == 403
    expect anonymous().post("/hotels", resort).status() == 401
    for (good, bad) in [("Playa", " "), ("MXN", "mxn"), ("Cancun", "Tulum"), ("10", "-1")] {
      expect root.post("/hotels", resort.replace(good, bad)).status() == 400
    }
  })
}
