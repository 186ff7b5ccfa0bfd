// Runs the built server on the largest hotel, forecast and offer that it allows, and kills it to
// see that an approved amendment and the guests who came are really on the disk.
//
// This starts in an empty folder, with the program's path in PROGRAM and its address in URL.
import exec
import json { Json }
import settings
import time
import unix
import web

const password = "a long password"
const top_rate = 100_000_000

fn start() -> exec.Child {
  program = settings.program("PROGRAM") else panic("PROGRAM isn't set")
  options = exec.Start {
    output: :pipe,
    error: :inherit,
    overrides: exec.any_environment(),
    env: [
      exec.Variable { name: "ADMIN_NAME", value: "root" },
      exec.Variable { name: "ADMIN_PASSWORD", value: password },
    ],
  }

  :started(server) = exec.start(program, options) else panic("the server didn't start")
  if Exec.stream(server, :output)?.next() is none { panic("the server didn't start") }
  server
}

fn post(api: web.Client, path: Url, body: json.Whole) -> json.Doc {
  json.parse(api.post(path, :json(body)).body)
}

fn put(api: web.Client, path: Url, body: json.Whole) {
  _ = api.request(path, web.Request { method: "PUT", body: :json(body) })
}

fn resize(root: web.Client, hotel: Str, capacity: Int) {
  body = json.object().put("capacity", capacity).finish()
  _ = root.request("/hotels/{hotel}", web.Request { method: "PATCH", body: :json(body) })
}

fn signed_in(path: Url, name: Str) -> web.Client {
  url = settings.url("URL") else panic("URL isn't set")
  guest = web.Client { site: web.site(url) }
  login = post(guest, path, json.object().put("name", name).put("password", password).finish())
  web.Client { ..guest, auth: web.bearer_from_secret(Text(login.at("token").text()), url) }
}

fn day(number: Int) -> time.Date {
  time.Date.of(2900, 1, 1)?.plus_days(number) else panic("that's a date")
}

type Money = Decimal(2)

data Stay is Json { segment: Text, arrival: time.Date, nights: Int, rooms: Int, rate: Int }
data Forecast is Json { first_night: time.Date, last_night: time.Date, stays: List<Stay> }
data Night is Json { rooms: Int, rate: Int }
data Catering is Json { item: Text, income: Int, cost: Int }
data Terms is Json { arrival: time.Date, nights: List<Night>, catering: List<Catering> }
data NewOffer is Json { group: Text, terms: Terms }

// Every 90 days, 2,500 entries of 8 rooms arrive for 90 nights, which just fills the hotel.
fn largest_forecast(start: Int = 0) -> Forecast {
  stays = List.filled_by(50_000, i => {
    Stay {
      segment: "s".repeat(40),
      arrival: day(start + i % 20 * 90),
      nights: 90,
      rooms: 8,
      rate: top_rate,
    }
  })

  Forecast { first_night: day(start), last_night: day(start + 1_829), stays }
}

// It takes the whole hotel for nothing, across two of those arrivals.
fn largest_offer() -> NewOffer {
  meal = Catering { item: "🍰".repeat(200), income: 1_000_000_000_000, cost: 1_000_000_000_000 }
  nights = List.filled(90, Night { rooms: 20_000, rate: 0 })
  NewOffer {
    group: "Congress",
    terms: Terms { arrival: day(45), nights, catering: List.filled(100, meal) },
  }
}

// Returns the id of a new hotel, with the largest forecast.
fn open_hotel(root: web.Client, gil: web.Client, room_cost: Int) -> Text {
  resort = json.object()
    .put("name", "Playa")
    .put("currency", "MXN")
    .put("time_zone", "America/Cancun")
    .put("capacity", 20_000)
    .put("room_cost", room_cost)
    .finish()
  hotel = Text(post(root, "/hotels", resort).at("id").text())
  put(root, "/hotels/{hotel}/staff/sam", `{"role":"sales"}`)
  put(root, "/hotels/{hotel}/staff/gil", `{"role":"general_manager"}`)
  put(gil, "/hotels/{hotel}/forecast", json.encode(largest_forecast()))
  hotel
}

fn main() {
  var server = start()
  (root, sam, gil) =
    (signed_in("/login", "root"), signed_in("/join", "sam"), signed_in("/join", "gil"))
  hotel = open_hotel(root, gil, room_cost: 0)

  offer = post(sam, "/hotels/{hotel}/offers", json.encode(largest_offer()))
  report = offer.at("evaluation")
  if report.at("figures").at("break_even_rate").json() != "{2 * top_rate}.00" {
    panic("each of the group's nights should cost two displaced ones")
  }

  if report.at("displaced").items().count() != 5_000 { panic("two arrivals should be displaced") }

  id = offer.at("id").text()

  // The group displaces more nights than it takes, so it loses less where rooms cost more.
  sisters = List.filled_by(6, i => open_hotel(root, gil, room_cost: top_rate - i))
  suggested = json.parse(sam.get("/hotels/{hotel}/offers/{id}/other_hotels").body).at("hotels")
  if suggested.items().map(sister => Text(sister.at("id").text())) != sisters[..5] {
    panic("the five hotels with the dearest rooms should be suggested")
  }

  loss = report.at("figures").at("profit").decode<Money>()
  stated = json.object().put("revision", 1).put("min_profit", loss).finish()
  _ = post(gil, "/hotels/{hotel}/offers/{id}/approve", stated)

  // The hotel has no other rooms, so moving the group by a day only fits if it's counted once.
  moved = Terms { ..largest_offer().terms, arrival: day(46) }
  amend = json.object().put("revision", 2).put("terms", moved).finish()
  amendment = post(sam, "/hotels/{hotel}/offers/{id}/amend", amend)
  if amendment.at("amendment").at("current_profit").decode<Money>() != loss {
    panic("the held terms should lose what they did")
  }

  _ = post(
    gil,
    "/hotels/{hotel}/offers/{id}/approve",
    json.object().put("revision", 3).put("min_profit", loss).finish(),
  )

  // A sister had half its rooms when all 20 arrivals were settled, the last of them 45 days ago.
  today = time.days_between(day(0), time.Date.from_day_number(Clock.now().seconds() / 86_400))
  resize(root, sisters[0], 10_000)
  put(gil, "/hotels/{sisters[0]}/forecast", json.encode(largest_forecast(today - 19 * 90 - 45)))
  resize(root, sisters[0], 20_000)
  put(root, "/priorities", `{"segments":["loyalty"],"within_segment":"nightly_rate"}`)

  _ = exec.stop(server, :kill, 0s)
  server = start()
  late = Terms { arrival: day(today + 1), nights: [Night { rooms: 10_008, rate: 0 }], catering: [] }
  entered =
    post(sam, "/hotels/{sisters[0]}/offers", json.encode(NewOffer { group: "Late", terms: late }))
  if entered.at("evaluation").at("displaced").items().count() != 1 {
    panic("just 10,000 guests should have come")
  }

  nights = json.parse(sam.get("/hotels/{hotel}/nights?from={day(45)}&count=366").body)
  held = [0, 1, 89, 90].map(night => nights.at("nights").item(night).at("held").int())
  if held != [0, 20_000, 20_000, 20_000] { panic("an approval is lost") }

  // On Windows, :term is a kill.
  stopped = exec.stop(server, :term, 10s)
  if stopped is not :exited(0) and Process.system() is not :windows {
    panic("the server didn't stop cleanly")
  }
}
