// Hotels, their staff and their forecasts, and the chain's priorities.
import server/scenarios { anonymous, day, wait }
import ../main { with_server }
import ../samples { group, june, june_2035, march, stay }
import ./helpers {
  error_of, log_in, loyalty_first, month_from, one_night, open_hotel, Plan, sign_up, step,
}

with scenarios

const playa_json =
  `{"name":"Playa","currency":"MXN","time_zone":"America/Cancun","capacity":10,"room_cost":0}`

test "only the administrator adds a hotel, and its fields are checked" {
  with_server(() => {
    root = log_in("root")
    expect root.post("/hotels", playa_json).int_at("capacity") == 10
    expect sign_up("ann").post("/hotels", playa_json).status() == 403
    expect anonymous().post("/hotels", playa_json).status() == 401
    for (good, bad) in [("Playa", " "), ("MXN", "mxn"), ("Cancun", "Tulum"), ("10", "-1")] {
      expect root.post("/hotels", playa_json.replace(good, bad)).status() == 400
    }
  })
}

test "people see a hotel only while they have a role there" {
  with_server(() => {
    (team, other) = (open_hotel(), open_hotel(Plan { name: "Sierra" }))
    expect team.root.get("/hotels").int_at("hotels.size") == 2
    expect team.sales.get("/hotels").int_at("hotels.size") == 1
    expect team.sales.get(team.path).text_at("name") == "Playa"
    expect other.general.get(team.path).status() == 404

    expect team.general.put("{team.path}/staff/playa_sam", `{"role":"general_manager"}`).status()
      == 403
    expect team.root.put("{team.path}/staff/nobody", `{"role":"sales"}`).status() == 404
    expect team.root.put("/hotels/none/staff/playa_sam", `{"role":"sales"}`).status() == 404
    expect team.root.delete("{team.path}/staff/playa_sam").status() == 204
    expect team.root.get("{team.path}/staff").int_at("staff.size") == 2
    expect team.sales.get(team.path).status() == 404
  })
}

test "a token stops working when its owner logs out" {
  with_server(() => {
    team = open_hotel(Plan.resort())
    expect team.sales.post("/logout", "").status() == 204
    expect team.sales.get("{team.path}/offers").status() == 401
    expect log_in("playa_sam").get("{team.path}/offers").status() == 200
  })
}

const forecast_json = `{"first_night":"2027-06-01","last_night":"2027-06-30","stays":[`
  + `{"segment":"direct","arrival":"2027-06-09","nights":7,"rooms":10,"rate":100.00}]}`

test "a manager uploads the forecast, which is refused if it makes no sense" {
  with_server(() => {
    team = open_hotel()
    path = "{team.path}/forecast"
    expect team.sales.get(path).status() == 404
    expect team.sales.put(path, forecast_json).status() == 403
    expect team.revenue.put(path, forecast_json).status() == 204

    mistakes = [
      (`"nights":7`, `"nights":0`),
      ("100.00", "100.001"),
      ("100.00", "-1"),
      ("direct", "Direct"),
      ("2027-06-09", "2027-05-25"),
      ("2027-06-09", "2027-07-01"),
      ("2027-06-30", "2027-05-31"),
      ("2027-06-30", "2040-01-01"),
    ]
    for (good, bad) in mistakes {
      expect team.revenue.put(path, forecast_json.replace(good, bad)).status() == 400
    }

    expect team.sales.get(path).body == forecast_json
  })
}

test "the administrator sets the chain's priorities, and its staff read them" {
  with_server(() => {
    team = open_hotel()
    expect team.general.put("/priorities", loyalty_first).status() == 403
    expect team.root.put("/priorities", loyalty_first.replace("direct", "loyalty")).status() == 400
    expect team.root.put("/priorities", loyalty_first).status() == 200
    expect team.sales.get("/priorities").body == loyalty_first
    expect sign_up("ann").get("/priorities").status() == 403
  })
}

test "a hotel can't shrink below the rooms that are held, until the hold ends" {
  with_server(() => {
    team = open_hotel()
    for terms in [group(june(11), [2, 3], rate: 80), group(june(12), [3], rate: 80)] {
      _ = step(team.revenue, team.enter(terms), "approve")
    }

    expect team.held(june(11), 3) == [2, 6, 0]
    expect team.general.patch(team.path, `{"capacity":6}`).status() == 403
    expect error_of(team.root.patch(team.path, `{"capacity":5}`)) == "409 rooms_held"
    expect team.root.patch(team.path, `{"capacity":6}`).int_at("capacity") == 6

    wait(7 * day)
    expect team.held(june(11), 3) == [0, 0, 0]
    expect team.root.patch(team.path, `{"capacity":1}`).text_at("name") == "Playa"
  })
}

test "a group that has left still shapes the forecast, but doesn't stop the hotel from shrinking" {
  with_server(() => {
    week = stay(march(9), nights: 7, rooms: 10, rate: 100)
    team = open_hotel(Plan { forecast: month_from(march(1), [week]) })
    earlier = team.enter(group(march(9), [10], rate: 700))
    _ = step(team.revenue, earlier, "approve")
    _ = step(team.sales, earlier, "confirm")

    wait(10 * day)
    expect team.root.patch(team.path, `{"capacity":8}`).status() == 200
    later = team.enter(group(march(12), [8], rate: 80))
    expect team.sales.get(later).json_at("evaluation.figures.displaced_income") == "0.00"
  })
}

test "a new room cost changes pending offers but no approval, and a bad PATCH changes nothing" {
  with_server(() => {
    team = open_hotel(Plan.resort())
    first = team.enter(one_night())
    expect step(team.revenue, first, "approve").json_at("approval.figures.profit") == "48000.00"
    second = team.enter(one_night(10))
    expect team.profit(second) == "-166000.00"

    changed = team.root.patch(team.path, `{"name": "Playa Norte", "room_cost": 900}`)
    expect changed.text_at("name") == "Playa Norte" and changed.int_at("capacity") == 100
    expect team.profit(second) == "-136000.00"
    expect team.sales.get(first).json_at("approval.figures.profit") == "48000.00"

    for field in [`"currency":"USD"`, `"time_zone":"America/Tijuana"`, `"capacity":null`] {
      for more in ["", `,"name":"Sur"`] {
        expect team.root.patch(team.path, "\{{field}{more}}").status() == 400
        expect team.root.get(team.path).body == changed.body
      }
    }
  })
}

test "the list of nights has 31 unless it's asked for 1 to 366, with their held and free rooms" {
  with_server(() => {
    team = open_hotel(Plan.resort())
    expect step(team.revenue, team.enter(one_night()), "approve").status() == 200
    _ = team.enter(one_night(10))
    expect team.root.patch(team.path, `{"name": "Playa Norte", "room_cost": 900}`).status() == 200

    path = "{team.path}/nights?from=2035-06-01"
    listed = team.sales.get(path)
    expect listed.int_at("nights.size") == 31 and listed.text_at("nights.30.night") == "2035-07-01"
    for i in 0..31 {
      expect listed.text_at("nights.{i}.night") == "{june_2035(i + 1)}"
      expect (listed.int_at("nights.{i}.held"), listed.int_at("nights.{i}.free"))
        == if i + 1 == 16 { (30, 70) } else { (0, 100) }
    }

    expect team.sales.get("{path}&count=366").int_at("nights.size") == 366
    for bad in ["{path}&count=0", "{path}&count=367", "{team.path}/nights"] {
      expect team.sales.get(bad).status() == 400
    }
  })
}
