// These tests run the real server on a simulated network, disk and clock. Each begins on Monday
// 2027-03-01, just after 09:00 UTC.
import json
import server/scenarios { TestClient, anonymous, as_user }

with scenarios

fn with_server(scene: fn()) {
  scenarios.run(main, settings: ["ADMIN_NAME=root", "ADMIN_PASSWORD=root password"], scene)
}

fn sign_up(name: Str) -> TestClient {
  as_user(name).with_login(anonymous().post("/join", "name={name}&password={name}+password", :form))
}

fn log_in(name: Str) -> TestClient {
  as_user(name)
    .with_login(anonymous().post("/login", "name={name}&password={name}+password", :form))
}

const resort =
  `{"name":"Playa","currency":"MXN","time_zone":"America/Cancun","capacity":10,"room_cost":0}`

test "only the administrator adds a hotel, and its fields are checked" {
  with_server(() => {
    root = log_in("root")
    expect root.post("/hotels", resort).int_at("capacity") == 10
    expect sign_up("ann").post("/hotels", resort).status() == 403
    expect anonymous().post("/hotels", resort).status() == 401
    for (good, bad) in [("Playa", " "), ("MXN", "mxn"), ("Cancun", "Tulum"), ("10", "-1")] {
      expect root.post("/hotels", resort.replace(good, bad)).status() == 400
    }
  })
}

// A hotel of ten rooms, with someone in each role.
data Team {
  path: Text,
  root: TestClient,
  sales: TestClient,
  revenue: TestClient,
  general: TestClient,
}

fn hire(root: TestClient, path: Str, name: Str, role: Str) -> TestClient {
  person = sign_up(name)
  expect root.put("{path}/staff/{name}", json.object().put("role", role).finish()).status() == 200
  person
}

fn open_hotel(name: Str = "playa") -> Team {
  root = log_in("root")
  path = "/hotels/{root.post("/hotels", resort.replace("Playa", name)).text_at("id")}"
  Team {
    path,
    root,
    sales: hire(root, path, "{name}_sam", "sales"),
    revenue: hire(root, path, "{name}_rita", "revenue_manager"),
    general: hire(root, path, "{name}_gil", "general_manager"),
  }
}

test "people see a hotel only while they have a role there" {
  with_server(() => {
    (team, other) = (open_hotel(), open_hotel("sierra"))
    expect team.root.get("/hotels").int_at("hotels.size") == 2
    expect team.sales.get("/hotels").int_at("hotels.size") == 1
    expect team.sales.get(team.path).text_at("name") == "playa"
    expect other.general.get(team.path).status() == 404

    expect team.general.put("{team.path}/staff/playa_sam", `{"role":"general_manager"}`).status()
      == 403
    expect team.root.put("{team.path}/staff/nobody", `{"role":"sales"}`).status() == 404
    expect team.root.put("/hotels/none/staff/playa_sam", `{"role":"sales"}`).status() == 404
    expect team.root.delete("{team.path}/staff/playa_sam").status() == 204
    expect team.root.get("{team.path}/staff").int_at("staff.size") == 2
    expect team.sales.get(team.path).status() == 404
  })
}
