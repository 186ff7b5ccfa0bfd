// What the scenes in this folder share. A scene runs the real server on a simulated network, disk
// and clock, and begins on Monday 2027-03-01, just after 09:00 UTC. A helper that only one subject
// needs stays in that subject's file.
import json
import time
import server/scenarios { Reply, TestClient, anonymous, as_user, day }
import ../calendar { Day }
import ../forecast { Forecast, Stay }
import ../hotel { Role, Rooms }
import ../money { Money, Rate }
import ../samples { group, june, june_2035, march, stay }
import ../terms { Catering, Terms }

pub fn sign_up(name: Str) -> TestClient {
  as_user(name).with_login(anonymous().post("/join", "name={name}&password={name}+password", :form))
}

pub fn log_in(name: Str) -> TestClient {
  as_user(name)
    .with_login(anonymous().post("/login", "name={name}&password={name}+password", :form))
}

// ## Hotels

// A hotel to open. As it is, it has ten rooms that cost nothing, and no forecast.
pub data Plan {
  name: Text = "Playa",
  currency: Text = "MXN",
  time_zone: Text = "America/Cancun",
  capacity: Int = 10,
  room_cost: Int = 0,
  forecast: Forecast? = none,
}

// A hotel of ten rooms, whose guests want the `busy_week`.
pub fn Plan.busy(name: Str = "Playa", guests: Rooms = 10) -> Plan {
  Plan { name, forecast: month_from(june(1), [busy_week(guests)]) }
}

// README.md's resort, whose guests want the `resort_week`.
pub fn Plan.resort(name: Str = "Playa", guests: Rooms = 70) -> Plan {
  Plan { name, capacity: 100, room_cost: 400 }.expecting([resort_week(guests)])
}

// The same hotel, with a forecast of these stays for June 2035.
pub fn Plan.expecting(self, stays: [Stay]) -> Plan {
  Plan { ..self, forecast: month_from(june_2035(1), stays) }
}

// The week from Wednesday 9 June 2027, at 100 a night.
pub fn busy_week(guests: Rooms = 10) -> Stay { stay(june(9), nights: 7, rooms: guests, rate: 100) }

// The week from Wednesday 13 June 2035, at 3,000 a night.
pub fn resort_week(guests: Rooms = 70) -> Stay {
  stay(june_2035(13), nights: 7, rooms: guests, rate: 3000)
}

// A forecast for 30 nights.
pub fn month_from(first_night: Day, stays: [Stay]) -> Forecast {
  last_night = first_night.plus_days(29) else panic("that's a date")
  Forecast { first_night, last_night, stays: copy stays }
}

// Returns the path of a new hotel, which has no staff and so no forecast yet.
pub fn add_hotel(root: TestClient, plan: Plan) -> Text {
  body = json.object()
    .put("name", plan.name)
    .put("currency", plan.currency)
    .put("time_zone", plan.time_zone)
    .put("capacity", plan.capacity)
    .put("room_cost", plan.room_cost)
    .finish()
  "/hotels/{root.post("/hotels", body).text_at("id")}"
}

pub fn appoint(root: TestClient, hotel: Str, person: TestClient, role: Role) {
  body = json.object().put("role", role.name).finish()
  expect root.put("{hotel}/staff/{person.name}", body).status() == 200
}

// ## Teams

// A hotel's path, with the administrator and someone in each role.
pub data Team {
  path: Text,
  root: TestClient,
  sales: TestClient,
  revenue: TestClient,
  general: TestClient,
}

// Opens a hotel with new staff, who at Playa are called playa_sam, playa_rita and playa_gil.
pub fn open_hotel(plan: Plan = Plan {}) -> Team {
  prefix = plan.name.lower_ascii()
  people = Team {
    path: "",
    root: log_in("root"),
    sales: sign_up("{prefix}_sam"),
    revenue: sign_up("{prefix}_rita"),
    general: sign_up("{prefix}_gil"),
  }

  people.open_sister(plan)
}

// Opens another hotel, where the same people have the same roles.
pub fn Team.open_sister(self, plan: Plan) -> Team {
  team = Team { ..self, path: add_hotel(@root, plan) }
  appoint(@root, team.path, @sales, :sales)
  appoint(@root, team.path, @revenue, :revenue_manager)
  appoint(@root, team.path, @general, :general_manager)
  if plan.forecast is some(forecast) { team.save_forecast(forecast) }
  team
}

pub fn Team.save_forecast(self, forecast: Forecast) {
  expect @revenue.put("{@path}/forecast", json.encode(forecast)).status() == 204
}

pub const loyalty_first = `{"segments":["loyalty","direct"],"within_segment":"stay_income"}`

// ## Groups
// `samples.group` makes any other.

// A `group` that has one night in June 2035. As it is, it displaces nobody at the resort, and
// makes 48,000.
pub fn one_night(rooms: Rooms = 30, rate: Rate = 2000, day_of_june: Int = 16) -> Terms {
  group(june_2035(day_of_june), [rooms], rate)
}

// README.md's wedding, which is `one_night` of 40 rooms with a banquet. As it is, it loses 58,000.
pub fn catered_wedding(rate: Rate = 2000, day_of_june: Int = 16) -> Terms {
  meal = Catering { item: "Banquet", income: 150_000, cost: 90_000 }
  Terms { ..one_night(40, rate, day_of_june), catering: [meal] }
}

// ## Offers and their steps

pub fn offer_body(terms: Terms, name: Str = "Wedding") -> Text {
  json.object().put("group", name).put("terms", terms).finish()
}

// Returns the new offer's path.
pub fn Team.enter(self, terms: Terms, name: Str = "Wedding") -> Text {
  reply = @sales.post("{@path}/offers", offer_body(terms, name))
  expect reply.status() == 201
  "{@path}/offers/{reply.text_at("id")}"
}

// Takes a step on the offer as it is now. `more` has the body's other fields, each after a comma.
pub fn step(by: TestClient, offer: Str, name: Str, more: Str = "") -> Reply {
  revision = by.get(offer).int_at("revision")
  by.post("{offer}/{name}", "\{\"revision\":{revision}{more}}")
}

pub fn stating(min_profit: Money) -> Text { ",\"min_profit\":{min_profit}" }

pub fn until(end: Str) -> Text { ",\"expires_at\":\"{end}\"" }

pub fn with_terms(terms: Terms) -> Text { ",\"terms\":{json.encode(terms)}" }

pub fn counter(by: TestClient, offer: Str, terms: Terms, more: Str = "") -> Reply {
  step(by, offer, "counter", with_terms(terms) + more)
}

// It can be sent again if its reply was lost.
pub fn approve_once(manager: TestClient, offer: Str) -> Reply {
  manager.with_header("idempotency-key", offer).post("{offer}/approve", `{"revision":1}`)
}

pub fn Team.amend(self, offer: Str, terms: Terms) -> Reply {
  step(@sales, offer, "amend", with_terms(terms))
}

// Returns the path of a confirmed offer for `one_night()` at the resort, which is at revision 3.
pub fn Team.confirmed_party(self) -> Text {
  offer = @enter(one_night(), "Party")
  expect step(@revenue, offer, "approve").json_at("approval.figures.profit") == "48000.00"
  expect step(@sales, offer, "confirm").int_at("revision") == 3
  offer
}

// ## What the server shows

// Such as "409 no_room".
pub fn error_of(reply: Reply) -> Text { "{reply.status()} {reply.text_at("error")}" }

// An offer's status and revision, such as "confirmed 4".
pub fn standing(offer: Reply) -> Text { "{offer.text_at("status")} {offer.int_at("revision")}" }

pub fn Team.profit(self, offer: Str) -> Text {
  @sales.get(offer).json_at("evaluation.figures.profit")
}

// The rooms and the day of arrival of each stay that the offer displaces.
pub fn Team.displaced(self, offer: Str) -> List<Text> {
  reply = @sales.get(offer)
  List.filled_by(reply.int_at("evaluation.displaced.size"), i => {
    stay = "evaluation.displaced.{i}"
    "{reply.int_at("{stay}.rooms")} from {reply.text_at("{stay}.arrival")}"
  })
}

// The names of the groups in a list of offers.
pub fn Team.listed(self, query: Str) -> List<Text> {
  reply = @sales.get("{@path}/offers?{query}")
  List.filled_by(reply.int_at("offers.size"), i => reply.text_at("offers.{i}.group"))
}

// The revenue managers' queue, and the general manager's.
pub fn Team.queues(self) -> (List<Text>, List<Text>) {
  (@listed("goes_to=revenue_manager"), @listed("goes_to=general_manager"))
}

// The rooms that groups hold on each of these nights.
pub fn Team.held(self, from: Day, count: Int = 1) -> List<Int> {
  reply = @sales.get("{@path}/nights?from={from}&count={count}")
  List.filled_by(count, i => reply.int_at("nights.{i}.held"))
}

// Each suggested hotel's name and profit.
pub fn suggested(reply: Reply) -> List<Text> {
  expect reply.status() == 200
  List.filled_by(reply.int_at("hotels.size"), i => {
    "{reply.text_at("hotels.{i}.name")} {reply.json_at("hotels.{i}.figures.profit")}"
  })
}

// ## Time and restarts

// It's then 04:00 on this day in Cancun. Call this before anyone signs in, so that no session has
// to last eight years.
pub fn skip_to_2035(day_of_june: Int) {
  scenarios.move_clock(time.days_between(march(1), june_2035(day_of_june)) * day)
}

pub fn restart() {
  scenarios.kill()
  scenarios.start([])
}
