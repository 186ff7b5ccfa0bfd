// Entering offers, and the figures that they're shown and listed with.
import server/scenarios { day, wait }
import ../forecast { Stay }
import ../main { with_server }
import ../samples { group, june, june_2035, march, stay }
import ./helpers {
  busy_week, counter, error_of, loyalty_first, month_from, offer_body, one_night, open_hotel, Plan,
  stating, step,
}

with scenarios

test "only sales staff enter offers, and each needs a room" {
  with_server(() => {
    team = open_hotel()
    body = offer_body(group(june(12), [4], rate: 150))
    expect team.revenue.post("{team.path}/offers", body).status() == 403
    expect team.root.post("{team.path}/offers", body).status() == 404
    expect team.sales.post("{team.path}/offers", body.replace(":4", ":0")).status() == 400
  })
}

test "an offer can be made until its day of arrival ends at the hotel, and expires then" {
  with_server(() => {
    team = open_hotel()
    today = group(march(1), [4], rate: 150)
    wait(19h)  // It's 2 March in UTC, and 23:00 the day before in Cancun.
    offer = team.enter(today)
    expect team.sales.get(offer).text_at("expires_at") == "2027-03-02T05:00:00.000Z"
    wait(1h)
    expect team.sales.get(offer).text_at("status") == "expired"
    expect error_of(team.sales.post("{team.path}/offers", offer_body(today))) == "400 in_the_past"
  })
}

test "a Saturday wedding is charged for the week that it displaces, and goes to the general manager" {
  with_server(() => {
    team = open_hotel(Plan.busy())
    offer = team.revenue.get(team.enter(group(june(12), [4], rate: 150)))
    expect offer.text_at("status") == "pending"
    expect offer.text_at("entered_by.name") == "playa_sam"
    expect offer.text_at("evaluation.goes_to") == "general_manager"
    expect offer.json_at("evaluation.figures")
      == `{"room_income":600.00,"catering_income":0.00,"costs":0.00,"displaced_income":2800.00,`
        + `"costs_saved":0.00,"profit":-2200.00,"break_even_rate":700.00}`
    expect offer.json_at("evaluation.displaced")
      == `[{"segment":"direct","arrival":"2027-06-09","nights":7,"rooms":4,"rate":100.00,`
        + `"income":2800.00,"nights_outside_visit":6}]`
    expect offer.text_at("evaluation.better_dates.0.arrival") == "2027-06-08"
    expect offer.json_at("evaluation.better_dates.0.figures.profit") == "600.00"
  })
}

test "a pending offer follows the forecast and the chain's priorities" {
  with_server(() => {
    team = open_hotel()
    offer = team.enter(group(june(12), [4], rate: 150))
    expect team.sales.get(offer).int_at("evaluation.nights_without_forecast") == 1
    expect team.sales.get(offer).text_at("evaluation.goes_to") == "revenue_manager"

    loyal = Stay { ..stay(june(12), nights: 1, rooms: 10, rate: 90), segment: "loyalty" }
    team.save_forecast(month_from(june(1), [busy_week(), loyal]))
    expect team.sales.get(offer).json_at("evaluation.figures.displaced_income") == "2800.00"
    _ = team.root.put("/priorities", loyalty_first)
    expect team.sales.get(offer).json_at("evaluation.figures.displaced_income") == "360.00"
  })
}

test "a pending offer is evaluated again when an overlapping group is approved or expires" {
  with_server(() => {
    team = open_hotel(Plan.busy(guests: 6))
    first = team.enter(group(june(12), [4], rate: 80))
    second = team.enter(group(june(11), [1, 3], rate: 80))
    large = team.enter(group(june(12), [7], rate: 900))
    expect team.profit(second) == "320.00"

    expect step(team.revenue, first, "approve").status() == 200
    expect team.profit(second) == "-1780.00"
    expect team.sales.get(second).text_at("evaluation.goes_to") == "general_manager"
    expect error_of(step(team.revenue, second, "approve")) == "403 loses_money"
    expect error_of(step(team.general, second, "approve", stating(320))) == "409 profit_changed"
    expect team.sales.get(large).json_at("evaluation.has_room") == "false"
    expect error_of(step(team.general, large, "approve")) == "409 no_room"

    wait(7 * day - 1m)
    expect error_of(step(team.general, large, "approve")) == "409 no_room"
    wait(1m)
    expect team.sales.get(first).text_at("status") == "expired"
    expect team.profit(second) == "320.00"
    expect step(team.revenue, large, "approve").status() == 200
  })
}

test "a group isn't credited with guests whose day of arrival is over" {
  with_server(() => {
    // The week fills the hotel, and shuts out the shorter stays.
    week = stay(march(9), nights: 7, rooms: 10, rate: 100)
    shorter = stay(march(9), nights: 4, rooms: 10, rate: 170)
    team = open_hotel(Plan { forecast: month_from(march(1), [week, shorter]) })
    offer = team.enter(group(march(15), [4], rate: 30))

    wait(8 * day + 19h)  // It's 23:00 on 9 March in Cancun, so they could still come.
    expect team.sales.get(offer).int_at("evaluation.replacements.0.rooms") == 4
    expect team.profit(offer) == "40.00"

    wait(1h)
    expect team.sales.get(offer).int_at("evaluation.replacements.size") == 0
    expect team.profit(offer) == "-2680.00"
    expect error_of(step(team.revenue, offer, "approve")) == "403 loses_money"
  })
}

test "an approval moves another offer between the queues, though they share no night" {
  with_server(() => {
    team = open_hotel(Plan.busy())

    // Both groups would displace the same week, so it costs whichever of them is approved first.
    saturday = team.enter(group(june(12), [4], rate: 150), "Saturday")
    _ = team.enter(group(june(14), [4], rate: 150), "Monday")
    _ = team.enter(group(june(20), [4], rate: 150), "Later")
    expect team.listed("goes_to=general_manager") == ["Saturday", "Monday"]
    expect team.listed("goes_to=revenue_manager") == ["Later"]

    _ = step(team.general, saturday, "approve", stating(-2200))
    expect team.listed("goes_to=general_manager") == []
    expect team.listed("goes_to=revenue_manager") == ["Monday", "Later"]
    expect team.listed("status=approved") == ["Saturday"]

    next = team.sales.get("{team.path}/offers?limit=2").text_at("next")
    expect team.listed("from={next}") == ["Later"]

    wait(7 * day)
    expect team.listed("status=expired") == ["Saturday"]
    expect team.listed("goes_to=general_manager") == ["Monday"]
  })
}

test "every list says how many of a pending offer's nights have no forecast" {
  with_server(() => {
    team = open_hotel(Plan.resort())
    offers = [
      team.enter(group(june_2035(16), [10], rate: 2000)),
      team.enter(group(june_2035(29), [10, 10, 10], rate: 2000)),
      team.enter(group(june_2035(214), [101, 101], rate: 2000)),  // 31 December
    ]
    for query in ["goes_to=revenue_manager", "status=pending", ""] {
      listed = team.revenue.get("{team.path}/offers?{query}")
      expect listed.text_at("offers.2.arrival") == "2035-12-31"
      expect listed.json_at("offers.2.has_room") == "false"
      for i, offer in offers {
        expect listed.int_at("offers.{i}.nights_without_forecast") == i
        expect team.revenue.get(offer).int_at("evaluation.nights_without_forecast") == i
      }
    }

    expect step(team.revenue, offers[1], "approve").status() == 200
    expect counter(team.revenue, offers[2], group(june_2035(214), [90], rate: 500)).status() == 200
    all = team.revenue.get("{team.path}/offers")
    for i in 0..3 {
      expect all.json_at("offers.{i}").contains("nights_without_forecast") == (i == 0)
    }
  })
}

test "a list has the oldest 50 offers unless it's asked for 1 to 200, and its next page the rest" {
  with_server(() => {
    team = open_hotel(Plan.resort())
    names = List.filled_by(51, i => "Group {i}")
    for name in names { _ = team.enter(one_night(), name) }
    expect team.listed("") == names[..50]

    list = "{team.path}/offers"
    next = team.sales.get(list).text_at("next")
    expect team.listed("from={next}") == names[50..]
    expect team.sales.get("{list}?from={next}").json_at("next") == "null"
    expect team.listed("limit=200") == names
    for limit in [0, 201] {
      expect team.sales.get("{list}?limit={limit}").status() == 400
    }
  })
}
