// Who came on the days that are over, at README.md's resort in June 2035.
import tasks
import server/scenarios { Reply, day, wait }
import ../forecast { Stay }
import ../main { with_server }
import ../samples { june_2035, stay }
import ../terms { Terms }
import ./helpers {
  approve_once, error_of, loyalty_first, month_from, one_night, open_hotel, Plan, resort_week,
  restart, skip_to_2035, stating, step, suggested, Team, until,
}

with scenarios

// The week from 10 June fills the hotel, and shuts out the other two.
fn crowded_june() -> List<Stay> {
  [
    stay(june_2035(10), nights: 7, rooms: 100, rate: 3000),
    stay(june_2035(8), nights: 4, rooms: 100, rate: 1000),
    stay(june_2035(11), nights: 1, rooms: 100, rate: 3500),
  ]
}

// The first displaces 40 of those weeks, and the second wants a night that they leave.
fn group_a() -> Terms { one_night(40, rate: 20_000) }
fn group_b() -> Terms { one_night(40, rate: 2900, day_of_june: 11) }

test "an approval doesn't let in guests who were turned away, so the next deal's loss is shown" {
  entered_on = each(8, 9)
  with_server(() => {
    skip_to_2035(entered_on)
    team = open_hotel(Plan.resort().expecting(crowded_june()))
    (a, b) = (team.enter(group_a(), "A"), team.enter(group_b(), "B"))
    wait((9 - entered_on) * day)
    expect step(team.revenue, a, "approve").json_at("approval.figures.profit") == "180000.00"
    for is_restarted in [false, true] {
      if is_restarted { restart() }
      expect team.displaced(b) == ["40 from 2035-06-11"] and team.profit(b) == "-24000.00"
      expect team.sales.get(b).json_at("evaluation.figures.displaced_income") == "140000.00"
      expect team.queues() == ([], ["B"])
      expect error_of(step(team.revenue, b, "approve")) == "403 loses_money"
    }
  })
}

test "guests that an approval lets in on their day of arrival come, and can be displaced later" {
  with_server(() => {
    skip_to_2035(8)
    team = open_hotel(Plan.resort().expecting(crowded_june()))
    a = team.enter(group_a())
    expect team.sales.get(a).int_at("evaluation.replacements.size") == 1
    expect team.sales.get(a).text_at("evaluation.replacements.0.arrival") == "2035-06-08"
    expect team.sales.get(a).int_at("evaluation.replacements.0.rooms") == 40
    expect step(team.revenue, a, "approve").json_at("approval.figures.profit") == "152000.00"

    wait(day)
    b = team.enter(group_b())
    expect team.displaced(b) == ["40 from 2035-06-08"] and team.profit(b) == "4000.00"
    expect step(team.revenue, b, "approve").status() == 200
  })
}

// A group that takes the whole hotel on 14 June shuts out the week, and lets in the dearer night.
fn cheap_week() -> List<Stay> {
  [
    stay(june_2035(13), nights: 7, rooms: 100, rate: 500),
    stay(june_2035(16), nights: 1, rooms: 100, rate: 3400),
  ]
}

fn whole_hotel() -> Terms { one_night(100, rate: 5000, day_of_june: 14) }

test "a hold that outlasts a day of arrival has turned its guests away, even if the server was down" {
  (expiry, have_come) = each(
    ("", false),
    (until("2035-06-14T05:00:00Z"), false),  // the midnight that ends 13 June
    (until("2035-06-14T04:59:59.999Z"), true),
    (until("2035-06-13T17:00:00Z"), true),
  )
  with_server(() => {
    skip_to_2035(12)
    team = open_hotel(Plan.resort().expecting(cheap_week()))
    (hold, offer) = (team.enter(whole_hotel()), team.enter(one_night(40)))
    expect step(team.revenue, hold, "approve", expiry).status() == 200
    expect team.profit(offer) == "-56000.00"

    scenarios.kill()
    wait(3 * day)
    scenarios.start([])
    expect team.sales.get(hold).text_at("status") == "expired"

    // It's the same before the expiry is saved, by another entry, and after.
    for _ in 0..2 {
      expect team.profit(offer) == if have_come { "36000.00" } else { "-56000.00" }
      expect team.displaced(offer) == ["40 from 2035-06-{if have_come { 13 } else { 16 }}"]
      _ = team.enter(one_night())
    }
  })
}

test "withdrawing a group doesn't let in the guests that it turned away" {
  with_server(() => {
    skip_to_2035(12)
    team = open_hotel(Plan.resort().expecting(cheap_week()))
    (hold, offer) = (team.enter(whole_hotel()), team.enter(one_night(40)))
    expect step(team.revenue, hold, "approve").status() == 200
    expect step(team.sales, hold, "confirm").status() == 200
    wait(3 * day)
    expect step(team.sales, hold, "withdraw").status() == 200
    expect team.displaced(offer) == ["40 from 2035-06-16"] and team.profit(offer) == "-56000.00"
  })
}

test "saving a forecast settles its past arrivals afresh, and changes no approval" {
  with_server(() => {
    skip_to_2035(9)
    team = open_hotel(Plan.resort().expecting(crowded_june()))
    (a, b) = (team.enter(group_a()), team.enter(group_b()))
    expect step(team.revenue, a, "approve").status() == 200
    expect team.profit(b) == "-24000.00"
    team.save_forecast(month_from(june_2035(1), crowded_june()))
    expect team.profit(b) == "4000.00"
    team.save_forecast(month_from(june_2035(1), [crowded_june()[0], crowded_june()[2]]))
    expect team.profit(b) == "-24000.00"
    expect team.sales.get(a).json_at("approval.figures.profit") == "180000.00"
  })
}

fn loyal_june() -> List<Stay> {
  [crowded_june()[0], Stay { ..crowded_june()[1], segment: "loyalty" }]
}

test "neither new priorities nor more rooms let in guests who were turned away, at any hotel" {
  saved_on = each(8, 9)
  with_server(() => {
    skip_to_2035(saved_on)
    playa = open_hotel(Plan.resort().expecting(loyal_june()))
    tulum = playa.open_sister(Plan.resort("Tulum").expecting(loyal_june()))
    offers = [playa, tulum].map(team => team.enter(group_b()))
    wait((9 - saved_on) * day)
    for offer in offers { expect playa.profit(offer) == "-628000.00" }
    expect playa.root.put("/priorities", loyalty_first).status() == 200
    for offer in offers { expect playa.profit(offer) == "-628000.00" }

    expect playa.root.patch(playa.path, `{"capacity":140}`).status() == 200
    expect playa.displaced(offers[0]) == [] and playa.profit(offers[0]) == "100000.00"
  })
}

test "priorities that change on a day of arrival decide who comes that day" {
  with_server(() => {
    skip_to_2035(8)
    team = open_hotel(Plan.resort().expecting(loyal_june()))
    expect team.root.put("/priorities", loyalty_first).status() == 200
    wait(day)
    expect team.profit(team.enter(group_b())) == "4000.00"
  })
}

test "guests who are staying don't vanish when the hotel shrinks below a night that's past" {
  with_server(() => {
    week: List<Stay> = [stay(june_2035(8), nights: 7, rooms: 40, rate: 3000)]
    skip_to_2035(7)
    team = open_hotel(Plan.resort().expecting(week))
    earlier = team.enter(one_night(60, rate: 1000, day_of_june: 8))
    expect step(team.revenue, earlier, "approve").status() == 200
    expect step(team.sales, earlier, "confirm").status() == 200

    wait(2 * day)
    expect team.root.patch(team.path, `{"capacity":60}`).status() == 200
    offer = team.enter(one_night(60, rate: 1000, day_of_june: 10))
    for _ in 0..2 {
      expect team.displaced(offer) == ["40 from 2035-06-08"] and team.profit(offer) == "-692000.00"
      expect team.sales.get(offer).json_at("evaluation.figures.displaced_income") == "840000.00"
      team.save_forecast(month_from(june_2035(1), week))
    }

    // The list of nights goes by the hotel's present size.
    expect team.sales.get("{team.path}/nights?from=2035-06-07&count=2").json_at("nights")
      == `[{"night":"2035-06-07","held":0,"free":60},{"night":"2035-06-08","held":60,"free":0}]`
  })
}

// This is one of NOTES.md's known limits.
test "guests who no longer fit a smaller hotel cost no deal anything, until it grows again" {
  with_server(() => {
    skip_to_2035(9)
    team =
      open_hotel(Plan.resort().expecting([stay(june_2035(8), nights: 7, rooms: 40, rate: 3000)]))
    expect team.root.patch(team.path, `{"capacity":30}`).status() == 200
    offer = team.enter(one_night(30, rate: 1000, day_of_june: 10))
    expect team.displaced(offer) == ["30 from 2035-06-08"] and team.profit(offer) == "-528000.00"

    expect team.root.patch(team.path, `{"capacity":60}`).status() == 200
    expect team.displaced(offer) == ["10 from 2035-06-08"] and team.profit(offer) == "-164000.00"
  })
}

test "an amendment that frees rooms late isn't credited with guests who were turned away" {
  with_server(() => {
    skip_to_2035(12)
    team = open_hotel(Plan.resort())
    offer = team.enter(one_night(40))
    expect step(team.general, offer, "approve", stating(-118_000)).status() == 200
    wait(2 * day)
    late = team.amend(offer, one_night(30))
    expect late.json_at("amendment.evaluation.figures.profit") == "48000.00"
    expect late.json_at("amendment.current_profit") == "64000.00"

    // Listing just the guests who came makes no difference.
    team.save_forecast(month_from(june_2035(1), [resort_week(60)]))
    expect team.revenue.get(offer).body == late.body
  })
}

test "guests who came can have their rooms back, if the group that displaced them goes" {
  with_server(() => {
    skip_to_2035(12)
    team = open_hotel(Plan.resort())
    offer = team.enter(one_night(40))
    wait(2 * day)
    expect step(team.general, offer, "approve", stating(-118_000)).status() == 200
    expect team.amend(offer, one_night(30)).json_at("amendment.current_profit") == "-118000.00"
    expect step(team.sales, offer, "withdraw").status() == 200
    expect team.profit(team.enter(one_night(40))) == "-118000.00"
  })
}

test "a suggested hotel's figures go by the guests who came there" {
  with_server(() => {
    skip_to_2035(9)
    playa = open_hotel(Plan.resort().expecting(crowded_june()))
    expect step(playa.revenue, playa.enter(group_a()), "approve").status() == 200
    casita = playa.open_sister(Plan { ..Plan.resort("Casita").expecting([]), capacity: 30 })
    expect suggested(casita.sales.get("{casita.enter(group_b())}/other_hotels"))
      == ["Playa -24000.00"]
  })
}

// ## Faults

test "guests who were turned away stay away if the clock is set back to their day" {
  with_server(() => {
    skip_to_2035(8)
    team = open_hotel(Plan.resort().expecting(crowded_june()))
    (a, b) = (team.enter(group_a()), team.enter(group_b()))
    wait(day)
    expect step(team.revenue, a, "approve").status() == 200
    scenarios.move_clock(-day)
    expect team.profit(b) == "-24000.00"
  })
}

test "whatever fails, the day's first changes at once don't let in yesterday's guests" {
  set_time_limit(5m)
  with_server(() => {
    skip_to_2035(8)
    team = open_hotel(Plan.resort().expecting(loyal_june() + [crowded_june()[2]]))
    (a, b) = (team.enter(group_a()), team.enter(group_b()))
    wait(day)
    _ = simulate(() => tasks.map_index(3, i => team.change_the_market(i, a)))

    // They all try again, in case they didn't get through.
    for i in 0..3 { expect team.change_the_market(i, a).status() == 200 }
    expect team.displaced(b) == ["40 from 2035-06-11"]
  })
}

// Any of these would have let in guests from 8 June, on that day.
fn Team.change_the_market(self, which: Int, offer: Str) -> Reply {
  match which {
    0 => approve_once(@revenue, offer)
    1 => @root.put("/priorities", loyalty_first)
    else => @root.patch(@path, `{"capacity":110}`)
  }
}
