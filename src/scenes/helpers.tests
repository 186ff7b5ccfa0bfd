// How a scene opens a hotel and gives it staff.
import json
import server/scenarios { TestClient, anonymous, as_user }
import ../calendar { Day }
import ../forecast { Forecast, Stay }
import ../hotel { Role, Rooms }
import ../samples { june, june_2035, stay }

pub fn sign_up(name: Str) -> TestClient {
  as_user(name).with_login(anonymous().post("/join", "name={name}&password={name}+password", :form))
}

pub fn log_in(name: Str) -> TestClient {
  as_user(name)
    .with_login(anonymous().post("/login", "name={name}&password={name}+password", :form))
}

// ## Hotels

// A hotel to open. As it is, it has ten rooms that cost nothing, and no forecast.
pub data Plan {
  name: Text = "Playa",
  currency: Text = "MXN",
  time_zone: Text = "America/Cancun",
  capacity: Int = 10,
  room_cost: Int = 0,
  forecast: Forecast? = none,
}

// A hotel of ten rooms, whose guests want the `busy_week`.
pub fn Plan.busy(name: Str = "Playa", guests: Rooms = 10) -> Plan {
  Plan { name, forecast: month_from(june(1), [busy_week(guests)]) }
}

// README.md's resort, whose guests want the `resort_week`.
pub fn Plan.resort(name: Str = "Playa", guests: Rooms = 70) -> Plan {
  Plan { name, capacity: 100, room_cost: 400 }.expecting([resort_week(guests)])
}

// The same hotel, with a forecast of these stays for June 2035.
pub fn Plan.expecting(self, stays: [Stay]) -> Plan {
  Plan { ..self, forecast: month_from(june_2035(1), stays) }
}

// The week from Wednesday 9 June 2027, at 100 a night.
pub fn busy_week(guests: Rooms = 10) -> Stay { stay(june(9), nights: 7, rooms: guests, rate: 100) }

// The week from Wednesday 13 June 2035, at 3,000 a night.
pub fn resort_week(guests: Rooms = 70) -> Stay {
  stay(june_2035(13), nights: 7, rooms: guests, rate: 3000)
}

// A forecast for 30 nights.
pub fn month_from(first_night: Day, stays: [Stay]) -> Forecast {
  last_night = first_night.plus_days(29) else panic("that's a date")
  Forecast { first_night, last_night, stays: copy stays }
}

// Returns the path of a new hotel, which has no staff and so no forecast yet.
pub fn add_hotel(root: TestClient, plan: Plan) -> Text {
  body = json.object()
    .put("name", plan.name)
    .put("currency", plan.currency)
    .put("time_zone", plan.time_zone)
    .put("capacity", plan.capacity)
    .put("room_cost", plan.room_cost)
    .finish()
  "/hotels/{root.post("/hotels", body).text_at("id")}"
}

pub fn appoint(root: TestClient, hotel: Str, person: TestClient, role: Role) {
  body = json.object().put("role", role.name).finish()
  expect root.put("{hotel}/staff/{person.name}", body).status() == 200
}

// ## Teams

// A hotel's path, with the administrator and someone in each role.
pub data Team {
  path: Text,
  root: TestClient,
  sales: TestClient,
  revenue: TestClient,
  general: TestClient,
}

// Opens a hotel with new staff, who at Playa are called playa_sam, playa_rita and playa_gil.
pub fn open_hotel(plan: Plan = Plan {}) -> Team {
  prefix = plan.name.lower_ascii()
  people = Team {
    path: "",
    root: log_in("root"),
    sales: sign_up("{prefix}_sam"),
    revenue: sign_up("{prefix}_rita"),
    general: sign_up("{prefix}_gil"),
  }

  people.open_sister(plan)
}

// Opens another hotel, where the same people have the same roles.
pub fn Team.open_sister(self, plan: Plan) -> Team {
  team = Team { ..self, path: add_hotel(@root, plan) }
  appoint(@root, team.path, @sales, :sales)
  appoint(@root, team.path, @revenue, :revenue_manager)
  appoint(@root, team.path, @general, :general_manager)
  if plan.forecast is some(forecast) { team.save_forecast(forecast) }
  team
}

pub fn Team.save_forecast(self, forecast: Forecast) {
  expect @revenue.put("{@path}/forecast", json.encode(forecast)).status() == 204
}
