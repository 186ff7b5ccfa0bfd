// These tests run the real server on a simulated network, disk and clock. Each begins on Monday
// 2027-03-01, just after 09:00 UTC.
import json
import sim
import tasks
import server/access_test { Customer }
import server/request_search
import server/scenarios { Reply, TestClient, anonymous, day, wait }
import server/two_worlds
import ./forecast { Forecast, Stay }
import ./hotel { Rooms }
import ./model {
  beds_of, forecast_of, Guests, Inn, Night, Nights, Party, priorities_by, room_cost, Worth,
}
import ./model_desk { Capacity, Days, Desk, Manager, Move, Stated }
import ./money { Money }
import ./priorities { Ranking }
import ./samples { banquet, group, june, june_2035, march, stay }
import ./terms { Terms }
import ./scenes/helpers {
  add_hotel, appoint, busy_week, counter, error_of, log_in, loyalty_first, month_from, offer_body,
  one_night, open_hotel, Plan, resort_week, restart, sign_up, skip_to_2035, standing, stating, step,
  suggested, Team, until, with_terms,
}

with scenarios

pub fn with_server(scene: fn()) {
  scenarios.run(main, settings: ["ADMIN_NAME=root", "ADMIN_PASSWORD=root password"], scene)
}

// ## Amendments
// These are at README.md's resort too.

test "an amendment is evaluated without the group's own rooms, which the group keeps" {
  with_server(() => {
    team = open_hotel(Plan.resort())
    offer = team.confirmed_party()
    smaller = team.amend(offer, one_night(25))
    expect standing(smaller) == "confirmed 4"
    expect smaller.json_at("terms") == json.encode(one_night()) and team.held(june_2035(16)) == [30]
    expect smaller.json_at("approval.figures.profit") == "48000.00"
    expect smaller.text_at("amendment.status") == "pending"
    expect smaller.json_at("amendment.terms") == json.encode(one_night(25))
    expect smaller.int_at("amendment.evaluation.displaced.size") == 0
    expect smaller.json_at("amendment.evaluation.figures.profit") == "40000.00"
    expect smaller.json_at("amendment.current_profit") == "48000.00"
    expect team.revenue.get(offer).body == smaller.body

    // The whole hotel only fits on the held night if the group's own rooms are left out.
    full = stay(june_2035(17), nights: 1, rooms: 100, rate: 3000)
    team.save_forecast(Forecast {
      first_night: june_2035(16),
      last_night: june_2035(17),
      stays: [full],
    })

    moved = team.amend(offer, one_night(100, day_of_june: 17))
    expect standing(moved) == "confirmed 5"
    expect moved.text_at("amendment.evaluation.better_dates.0.arrival") == "2035-06-16"
    expect moved.json_at("amendment.evaluation.better_dates.0.figures.profit") == "160000.00"

    dropped = step(team.sales, offer, "drop_amendment")
    expect standing(dropped) == "confirmed 6" and not dropped.contains("amendment")
    expect error_of(step(team.sales, offer, "drop_amendment")) == "409 wrong_status"
  })
}

test "only sales amend, only an offer that holds rooms, and its amendment expires with it" {
  with_server(() => {
    skip_to_2035(-30)  // 1 May
    team = open_hotel(Plan.resort())
    offer = team.enter(one_night())
    expect standing(step(team.revenue, offer, "approve")) == "approved 2"
    stranger = sign_up("ann")
    for (verb, more) in [("amend", with_terms(one_night(25))), ("drop_amendment", "")] {
      expect error_of(step(team.revenue, offer, verb, more)) == "403 not_allowed"
      expect stranger.post("{offer}/{verb}", "\{\"revision\":2{more}}").status() == 404
      expect error_of(team.sales.post("{offer}/{verb}", "\{\"revision\":1{more}}"))
        == "409 stale_revision"
    }

    wait(6 * day)
    expires_at = team.sales.get(offer).text_at("expires_at")
    expect team.amend(offer, one_night(25)).text_at("expires_at") == expires_at
    expect error_of(step(team.sales, offer, "revise", with_terms(one_night(25))))
      == "409 wrong_status"

    wait(2 * day)
    expired = team.sales.get(offer)
    expect standing(expired) == "expired 3" and not expired.contains("amendment")
    expect team.held(june_2035(16)) == [0]
    expect error_of(step(team.revenue, offer, "approve")) == "409 wrong_status"
    expect error_of(team.amend(offer, one_night(25))) == "409 wrong_status"

    revised = step(team.sales, offer, "revise", with_terms(one_night()))
    expect standing(revised) == "pending 4" and not revised.contains("amendment")
    expect error_of(team.amend(offer, one_night(25))) == "409 wrong_status"
  })
}

test "an amendment goes when its offer is withdrawn" {
  with_server(() => {
    team = open_hotel(Plan.resort())
    offer = team.confirmed_party()
    expect team.amend(offer, one_night(25)).status() == 200
    withdrawn = step(team.sales, offer, "withdraw")
    expect standing(withdrawn) == "withdrawn 5" and not withdrawn.contains("amendment")
    expect team.held(june_2035(16)) == [0]
  })
}

test "an amendment lapses when its own day of arrival ends, or the held one" {
  with_server(() => {
    skip_to_2035(8)
    team = open_hotel(Plan.resort())
    offer = team.confirmed_party()
    expect team.amend(offer, one_night(day_of_june: 9)).status() == 200
    wait(day + 19h)  // It's 23:00 on 9 June in Cancun.
    expect team.sales.get(offer).text_at("amendment.status") == "pending"

    wait(1h)
    lapsed = team.sales.get(offer)
    expect standing(lapsed) == "confirmed 4" and not lapsed.contains("amendment")
    expect team.held(june_2035(16)) == [30]
    expect team.queues() == ([], [])
    expect error_of(step(team.revenue, offer, "approve")) == "409 wrong_status"
    expect error_of(team.amend(offer, one_night(day_of_june: 9))) == "400 in_the_past"

    expect team.amend(offer, one_night(day_of_june: 23)).status() == 200
    wait(7 * day - 1h)
    expect team.sales.get(offer).text_at("amendment.status") == "pending"
    wait(1h)
    expect not team.sales.get(offer).contains("amendment")
    expect error_of(team.amend(offer, one_night(day_of_june: 23))) == "400 in_the_past"
  })
}

test "a smaller group's rooms only go to others once its amendment is approved" {
  with_server(() => {
    team = open_hotel(Plan.resort())
    offer = team.confirmed_party()
    expect standing(team.amend(offer, one_night(25))) == "confirmed 4"
    for is_restarted in [false, true] {
      if is_restarted { restart() }
      expect team.queues() == (["Party"], [])
      expect team.listed("status=confirmed") == ["Party"] and team.listed("status=pending") == []
    }

    second = team.enter(one_night(5), "Second")
    expect team.profit(second) == "-83000.00"

    approved = step(team.revenue, offer, "approve")
    expect standing(approved) == "confirmed 5" and not approved.contains("amendment")
    expect approved.json_at("approval.figures.profit") == "40000.00"
      and team.held(june_2035(16)) == [25]
    expect team.profit(second) == "8000.00"
    expect team.listed("goes_to=revenue_manager") == ["Second"]
  })
}

test "an amendment that loses money is the general manager's, even if the held terms lose more" {
  with_server(() => {
    team = open_hotel(Plan.resort())
    offer = team.confirmed_party()
    larger = team.amend(offer, one_night(40))
    expect larger.int_at("amendment.evaluation.displaced.0.rooms") == 10
    expect larger.json_at("amendment.evaluation.figures.displaced_income") == "210000.00"
    expect larger.json_at("amendment.evaluation.figures.profit") == "-118000.00"
    expect larger.json_at("amendment.evaluation.figures.break_even_rate") == "4950.00"
    expect team.queues() == ([], ["Party"])
    for verb in ["approve", "decline"] {
      expect error_of(step(team.revenue, offer, verb)) == "403 loses_money"
    }

    expect error_of(step(team.general, offer, "approve")) == "409 loss_not_stated"
    expect error_of(step(team.general, offer, "approve", stating(-117_999.99)))
      == "409 profit_changed"

    declined = step(team.general, offer, "decline", `,"note":"Too many"`)
    expect standing(declined) == "confirmed 5" and team.held(june_2035(16)) == [30]
    expect declined.text_at("approval.by.name") == "playa_rita"
    expect declined.text_at("amendment.status") == "declined"
    expect team.queues() == ([], [])
    expect declined.text_at("amendment.refusal.note") == "Too many"
    expect not declined.contains("current_profit") and not declined.contains("evaluation")
    expect error_of(step(team.general, offer, "approve", until("2035-06-15T12:00:00Z")))
      == "409 wrong_status"

    expect team.amend(offer, one_night(40)).status() == 200
    expect standing(step(team.general, offer, "approve", stating(-118_000))) == "confirmed 7"
    expect team.held(june_2035(16)) == [40]

    better = team.amend(offer, one_night(35))
    expect better.json_at("amendment.evaluation.figures.profit") == "-35000.00"
    expect better.json_at("amendment.current_profit") == "-118000.00"
    expect better.text_at("amendment.evaluation.goes_to") == "general_manager"
    expect team.queues() == ([], ["Party"])
  })
}

test "an amendment can't have rooms that another group has taken since" {
  with_server(() => {
    team = open_hotel(Plan.resort())
    offer = team.confirmed_party()
    whole = team.amend(offer, one_night(100, rate: 15_000))
    expect whole.json_at("amendment.evaluation.has_room") == "true"
    expect whole.json_at("amendment.evaluation.figures.profit") == "186000.00"
    second = team.enter(one_night(1, rate: 20_000))
    expect team.profit(second) == "1400.00"
    expect step(team.revenue, second, "approve").status() == 200

    crowded = team.revenue.get(offer)
    expect crowded.json_at("amendment.evaluation.has_room") == "false"
    expect json.parse(crowded.body).at("amendment").at("evaluation").get("figures") is none
    expect crowded.json_at("amendment.current_profit") == "29800.00"
    expect team.queues() == (["Party"], [])
    expect error_of(step(team.revenue, offer, "approve")) == "409 no_room"
    expect team.held(june_2035(16)) == [31]

    dropped = step(team.sales, offer, "drop_amendment")
    expect standing(dropped) == "confirmed 5" and not dropped.contains("amendment")
    expect error_of(team.sales.post("{offer}/drop_amendment", `{"revision":5}`))
      == "409 wrong_status"
  })
}

test "an amendment is countered, retracted and accepted as an offer is" {
  with_server(() => {
    team = open_hotel(Plan.resort())
    rosa = sign_up("rosa")
    appoint(team.root, team.path, rosa, :revenue_manager)
    offer = team.confirmed_party()
    expect team.amend(offer, one_night(40)).status() == 200
    countered = counter(team.revenue, offer, one_night(40, rate: 4950))
    expect standing(countered) == "confirmed 5" and team.held(june_2035(16)) == [30]
    expect countered.text_at("amendment.status") == "countered"
    expect countered.json_at("amendment.counter.evaluation.figures.profit") == "0.00"
    expect countered.json_at("amendment.current_profit") == "48000.00"

    expect error_of(step(rosa, offer, "retract")) == "403 not_allowed"
    retracted = step(team.revenue, offer, "retract")
    expect retracted.text_at("amendment.status") == "pending"
    expect retracted.json_at("amendment.terms") == json.encode(one_night(40))
    expect error_of(step(team.sales, offer, "accept")) == "409 wrong_status"

    expect counter(team.revenue, offer, one_night(40, rate: 4950)).status() == 200
    accepted = step(team.sales, offer, "accept")
    expect standing(accepted) == "confirmed 8" and not accepted.contains("amendment")
    expect accepted.json_at("terms") == json.encode(one_night(40, rate: 4950))
    expect accepted.text_at("approval.by.name") == "playa_rita"
    expect accepted.json_at("approval.figures.profit") == "0.00"
      and team.held(june_2035(16)) == [40]

    // A new amendment does away with the last one's counter.
    expect team.amend(offer, one_night(25)).status() == 200
    expect counter(team.revenue, offer, one_night(26)).status() == 200
    expect not team.amend(offer, one_night(27)).contains("counter")
    expect error_of(step(team.sales, offer, "accept")) == "409 wrong_status"
  })
}

test "an accepted counter that no longer stands leaves the amendment pending on its terms" {
  with_server(() => {
    team = open_hotel(Plan.resort())
    offer = team.confirmed_party()
    expect team.amend(offer, one_night(40)).status() == 200
    expect counter(team.revenue, offer, one_night(40, rate: 4950)).status() == 200
    expect step(team.revenue, team.enter(one_night(1, rate: 20_000)), "approve").status() == 200

    accepted = step(team.sales, offer, "accept")
    expect standing(accepted) == "confirmed 6"
      and accepted.json_at("terms") == json.encode(one_night())
    expect accepted.text_at("amendment.status") == "pending"
    expect accepted.json_at("amendment.terms") == json.encode(one_night(40, rate: 4950))
    expect accepted.json_at("amendment.evaluation.figures.profit") == "-18200.00"
    expect team.queues() == ([], ["Party"])
  })
}

test "an amended offer keeps its expiry, unless it now arrives sooner or the manager sets another" {
  with_server(() => {
    team = open_hotel(Plan.resort())
    offer = team.enter(one_night())
    expect step(team.revenue, offer, "approve", until("2035-06-15T12:00:00Z")).status() == 200
    expect team.amend(offer, one_night(day_of_june: 23)).status() == 200
    later = step(team.revenue, offer, "approve")
    expect standing(later) == "approved 4"
      and later.text_at("expires_at") == "2035-06-15T12:00:00.000Z"
    expect team.held(june_2035(16)) == [0] and team.held(june_2035(23)) == [30]

    expect team.amend(offer, one_night(day_of_june: 9)).status() == 200
    expect step(team.revenue, offer, "approve").text_at("expires_at") == "2035-06-10T05:00:00.000Z"

    expect team.amend(offer, one_night(day_of_june: 23)).status() == 200
    expect error_of(step(team.revenue, offer, "approve", until("2035-06-24T05:00:01Z")))
      == "400 bad_expiry"
    expect step(team.revenue, offer, "approve", until("2035-06-20T12:00:00Z")).text_at("expires_at")
      == "2035-06-20T12:00:00.000Z"

    expect team.amend(offer, one_night(25, day_of_june: 23)).status() == 200
    confirmed = step(team.sales, offer, "confirm")
    expect standing(confirmed) == "confirmed 10" and team.held(june_2035(23)) == [30]
    expect confirmed.text_at("amendment.status") == "pending"
    expect error_of(step(team.revenue, offer, "approve", until("2035-06-20T12:00:00Z")))
      == "400 bad_expiry"
  })
}

test "a countered amendment lasts until the counter's day of arrival, so a retraction may end it" {
  with_server(() => {
    skip_to_2035(8)
    team = open_hotel(Plan.resort())
    offer = team.confirmed_party()
    expect team.amend(offer, one_night(day_of_june: 9)).status() == 200
    expect counter(team.revenue, offer, one_night(day_of_june: 12)).status() == 200
    wait(2 * day)
    expect team.sales.get(offer).text_at("amendment.status") == "countered"
    retracted = step(team.revenue, offer, "retract")
    expect standing(retracted) == "confirmed 6" and not retracted.contains("amendment")
    expect team.held(june_2035(16)) == [30]

    expect team.amend(offer, one_night(day_of_june: 23)).status() == 200
    expect counter(team.revenue, offer, one_night(day_of_june: 12)).status() == 200
    wait(3 * day)
    expect not team.sales.get(offer).contains("amendment")
    expect error_of(step(team.sales, offer, "accept")) == "409 wrong_status"

    // No counter keeps it past the held day of arrival.
    expect team.amend(offer, one_night(25)).status() == 200
    expect counter(team.revenue, offer, one_night(day_of_june: 23)).status() == 200
    wait(4 * day)
    expect error_of(step(team.sales, offer, "accept")) == "409 wrong_status"
  })
}

test "a list adds an offer's amendment to its entry, with its figures while it's pending" {
  with_server(() => {
    team = open_hotel(Plan.resort())
    (offer, list) = (team.confirmed_party(), "{team.path}/offers")
    id = team.sales.get(offer).text_at("id")
    entry = "\{\"id\":\"{id}\","
      + `"group":"Party","revision":4,"status":"confirmed","arrival":"2035-06-16","nights":1,`
    amended = team.amend(offer, group(june_2035(30), [25, 25], rate: 2000))
    expect team.sales.get(list).json_at("offers.0")
      == entry
        + `"amendment":{"status":"pending","arrival":"2035-06-30","nights":2,`
        + `"current_profit":48000.00,"has_room":true,"goes_to":"revenue_manager",`
        + `"nights_without_forecast":1,"figures":`
        + amended.json_at("amendment.evaluation.figures")
        + "}}"

    expect counter(team.revenue, offer, one_night(25)).status() == 200
    expect team.sales.get(list).json_at("offers.0.amendment")
      == `{"status":"countered","arrival":"2035-06-30","nights":2}`
    expect team.queues() == ([], []) and team.listed("status=countered") == []

    expect team.amend(offer, one_night(101)).status() == 200
    expect team.sales.get(list).json_at("offers.0.amendment")
      == `{"status":"pending","arrival":"2035-06-16","nights":1,"current_profit":48000.00,`
        + `"has_room":false,"goes_to":"revenue_manager","nights_without_forecast":0}`

    expect step(team.revenue, offer, "decline").status() == 200
    expect team.sales.get(list).json_at("offers.0.amendment")
      == `{"status":"declined","arrival":"2035-06-16","nights":1}`
  })
}

test "a lapse can be saved after the group has left, though the hotel is now too small for it" {
  with_server(() => {
    skip_to_2035(15)
    team = open_hotel(Plan.resort())
    offer = team.confirmed_party()
    expect team.amend(offer, one_night(day_of_june: 23)).status() == 200
    wait(3 * day)
    expect team.root.patch(team.path, `{"capacity":20}`).status() == 200

    // It was saved, so it outlasts a clock that's set back.
    scenarios.move_clock(-3 * day)
    lapsed = team.sales.get(offer)
    expect standing(lapsed) == "confirmed 4" and not lapsed.contains("amendment")
  })
}

// ## Other hotels
// A `Team` here has the same three people as the chain's others.

// `offer` is the path of a party at Playa, which loses 118,000 if that has its 70 stays.
data Chain { playa: Team, others: List<Team>, offer: Text }

fn open_chain(plans: [Plan], first: Plan = Plan.resort()) -> Chain {
  playa = open_hotel(first)
  Chain {
    playa,
    others: plans.map(new => playa.open_sister(new)),
    offer: playa.enter(one_night(40), "Party"),
  }
}

fn Chain.ask(self) -> Reply { @playa.sales.get("{@offer}/other_hotels") }

test "the hotels where a group makes more profit are suggested, and asking changes nothing" {
  with_server(() => {
    chain = open_chain([
      Plan.resort("Bacalar", 65),
      Plan.resort("Holbox", 70),
      Plan.resort("Cozumel", 62),
      Plan.resort("Tulum", 60),
    ])
    before = chain.playa.sales.get(chain.offer)
    expect before.json_at("evaluation.figures.profit") == "-118000.00"

    reply = chain.ask()
    expect suggested(reply) == ["Tulum 64000.00", "Cozumel 27600.00", "Bacalar -27000.00"]
    expect "/hotels/{reply.text_at("hotels.2.id")}" == chain.others[0].path
    expect reply.json_at("hotels.2.figures.displaced_income") == "105000.00"
    expect reply.json_at("hotels.2.figures.break_even_rate") == "2675.00"
    expect chain.playa.revenue.get("{chain.offer}/other_hotels").body == reply.body

    after = chain.playa.sales.get(chain.offer)
    expect standing(after) == "pending 1" and after.body == before.body
    expect chain.playa.listed("") == ["Party"] and chain.playa.held(june_2035(16)) == [0]
    for team in chain.others {
      expect team.listed("") == [] and team.held(june_2035(16)) == [0]
    }
  })
}

test "the suggestions follow the rooms that groups hold at the other hotels" {
  with_server(() => {
    chain = open_chain([Plan.resort("Tulum", 60), Plan.resort("Cozumel", 62)])
    tulum = chain.others[0]
    other = tulum.enter(one_night(5, rate: 20_000))
    expect suggested(chain.ask()) == ["Tulum 64000.00", "Cozumel 27600.00"]
    expect step(tulum.revenue, other, "approve").status() == 200
    expect suggested(chain.ask()) == ["Cozumel 27600.00", "Tulum -27000.00"]
    expect step(tulum.sales, other, "withdraw").status() == 200
    expect suggested(chain.ask()) == ["Tulum 64000.00", "Cozumel 27600.00"]

    // An expiry counts before it's saved.
    expect step(tulum.revenue, tulum.enter(one_night(61, rate: 20_000)), "approve").status() == 200
    expect suggested(chain.ask()) == ["Cozumel 27600.00"]
    wait(7 * day)
    expect suggested(chain.ask()) == ["Tulum 64000.00", "Cozumel 27600.00"]
  })
}

fn no_guests_until(day_of_june: Int) -> Forecast {
  Forecast { first_night: june_2035(1), last_night: june_2035(day_of_june), stays: [] }
}

test "no hotel is suggested that has another currency, too few rooms or a night with no forecast" {
  with_server(() => {
    chain = open_chain([
      Plan { ..Plan.resort("Miami", 60), currency: "USD" },
      Plan { ..Plan.resort("Casita").expecting([]), capacity: 39 },
      Plan { ..Plan.resort("Nuevo"), forecast: none },
      Plan { ..Plan.resort("Sisal"), forecast: no_guests_until(15) },
    ])
    expect chain.ask().status() == 200 and chain.ask().body == `{"hotels":[]}`

    // One more room, or one more night, is just enough.
    expect chain.playa.root.patch(chain.others[1].path, `{"capacity":40}`).status() == 200
    chain.others[3].save_forecast(no_guests_until(16))
    expect suggested(chain.ask()) == ["Casita 64000.00", "Sisal 64000.00"]
    longer = with_terms(group(june_2035(16), [40, 1], rate: 2000))
    expect step(chain.playa.sales, chain.offer, "revise", longer).status() == 200
    expect suggested(chain.ask()) == ["Casita 65600.00"]
  })
}

test "a suggestion has the figures that entering the same terms there shows" {
  with_server(() => {
    chain = open_chain([Plan { ..Plan.resort("Cozumel", 62), room_cost: 900 }])
    cozumel = chain.others[0]
    figures = `{"room_income":80000.00,"catering_income":0.00,"costs":36000.00,`
      + `"displaced_income":42000.00,"costs_saved":12600.00,"profit":14600.00,"break_even_rate":1635.00}`
    id = cozumel.path.trim_prefix("/hotels/")
    expect chain.ask().json_at("hotels")
      == `[{"id":"` + id + `","name":"Cozumel","figures":` + figures + "}]"
    expect cozumel.sales.get(cozumel.enter(one_night(40))).json_at("evaluation.figures") == figures
  })
}

test "if a group has no room at its own hotel, any profit will do" {
  with_server(() => {
    chain = open_chain([Plan.resort("Holbox", 100)], first: Plan { ..Plan.resort(), capacity: 30 })
    expect suggested(chain.ask()) == ["Holbox -664000.00"]
  })
}

test "just the five best hotels are suggested, and a tie goes to the one that was created first" {
  with_server(() => {
    tied = ["F", "E", "D", "C", "B", "A"].map(name => Plan.resort(name, 60))
    chain = open_chain(tied + [Plan { ..Plan.resort("G", 60), room_cost: 300 }])
    expect suggested(chain.ask())
      == ["G 68000.00", "F 64000.00", "E 64000.00", "D 64000.00", "C 64000.00"]
  })
}

test "other hotels are only suggested for an offer that's pending" {
  with_server(() => {
    chain = open_chain([Plan.resort("Tulum", 60)])
    (team, offer) = (chain.playa, chain.offer)
    expect team.sales.get("{team.path}/offers/none/other_hotels").status() == 404
    expect step(team.general, offer, "decline").status() == 200
    expect error_of(chain.ask()) == "409 wrong_status"
    expect step(team.sales, offer, "revise", with_terms(one_night(40))).status() == 200
    expect suggested(chain.ask()) == ["Tulum 64000.00"]

    expect counter(team.revenue, offer, one_night()).status() == 200
    expect error_of(chain.ask()) == "409 wrong_status"
    expect step(team.revenue, offer, "retract").status() == 200
    expect step(team.general, offer, "approve", stating(-118_000)).status() == 200
    expect error_of(chain.ask()) == "409 wrong_status"
    expect team.amend(offer, one_night(35)).text_at("amendment.status") == "pending"
    expect error_of(chain.ask()) == "409 wrong_status"

    // Those who can't read the offer aren't told its status.
    for outsider in [anonymous(), sign_up("ann"), team.root] {
      expect error_of(outsider.get("{offer}/other_hotels")) == error_of(outsider.get(offer))
    }
  })
}

test "a hotel isn't suggested once the day of arrival is over there" {
  with_server(() => {
    skip_to_2035(16)
    chain = open_chain([Plan.resort("Tulum", 60)], first: Plan {
      ..Plan.resort(),
      time_zone: "America/Tijuana",
    })

    wait(19h)  // It's 04:00 on 17 June in UTC, and 23:00 the day before in Cancun.
    expect suggested(chain.ask()) == ["Tulum 64000.00"]
    wait(2h)
    expect standing(chain.playa.sales.get(chain.offer)) == "pending 1"
    expect suggested(chain.ask()) == []
    wait(1h)
    expect error_of(chain.ask()) == "409 wrong_status"
  })
}

test "a hotel is only suggested to its own staff, whatever their role, and takes no place otherwise" {
  with_server(() => {
    chain = open_chain(["A", "B", "C", "D", "E", "F"].map(name => Plan.resort(name, 60)))
    expect chain.playa.root.delete("{chain.others[0].path}/staff/playa_sam").status() == 204
    appoint(chain.playa.root, chain.others[1].path, chain.playa.sales, :revenue_manager)
    expect suggested(chain.ask()) == ["B", "C", "D", "E", "F"].map(name => "{name} 64000.00")
    expect suggested(chain.playa.revenue.get("{chain.offer}/other_hotels"))[0] == "A 64000.00"

    // The administrator needs a role there too.
    appoint(chain.playa.root, chain.playa.path, chain.playa.root, :general_manager)
    expect suggested(chain.playa.root.get("{chain.offer}/other_hotels")) == []
  })
}

// ## Days that are over
// These are at a hotel like README.md's resort, in June 2035.

// The week from 10 June fills the hotel, and shuts out the other two.
fn crowded_june() -> List<Stay> {
  [
    stay(june_2035(10), nights: 7, rooms: 100, rate: 3000),
    stay(june_2035(8), nights: 4, rooms: 100, rate: 1000),
    stay(june_2035(11), nights: 1, rooms: 100, rate: 3500),
  ]
}

// The first displaces 40 of those weeks, and the second wants a night that they leave.
fn group_a() -> Terms { one_night(40, rate: 20_000) }
fn group_b() -> Terms { one_night(40, rate: 2900, day_of_june: 11) }

test "an approval doesn't let in guests who were turned away, so the next deal's loss is shown" {
  entered_on = each(8, 9)
  with_server(() => {
    skip_to_2035(entered_on)
    team = open_hotel(Plan.resort().expecting(crowded_june()))
    (a, b) = (team.enter(group_a(), "A"), team.enter(group_b(), "B"))
    wait((9 - entered_on) * day)
    expect step(team.revenue, a, "approve").json_at("approval.figures.profit") == "180000.00"
    for is_restarted in [false, true] {
      if is_restarted { restart() }
      expect team.displaced(b) == ["40 from 2035-06-11"] and team.profit(b) == "-24000.00"
      expect team.sales.get(b).json_at("evaluation.figures.displaced_income") == "140000.00"
      expect team.queues() == ([], ["B"])
      expect error_of(step(team.revenue, b, "approve")) == "403 loses_money"
    }
  })
}

test "guests that an approval lets in on their day of arrival come, and can be displaced later" {
  with_server(() => {
    skip_to_2035(8)
    team = open_hotel(Plan.resort().expecting(crowded_june()))
    a = team.enter(group_a())
    expect team.sales.get(a).int_at("evaluation.replacements.size") == 1
    expect team.sales.get(a).text_at("evaluation.replacements.0.arrival") == "2035-06-08"
    expect team.sales.get(a).int_at("evaluation.replacements.0.rooms") == 40
    expect step(team.revenue, a, "approve").json_at("approval.figures.profit") == "152000.00"

    wait(day)
    b = team.enter(group_b())
    expect team.displaced(b) == ["40 from 2035-06-08"] and team.profit(b) == "4000.00"
    expect step(team.revenue, b, "approve").status() == 200
  })
}

// A group that takes the whole hotel on 14 June shuts out the week, and lets in the dearer night.
fn cheap_week() -> List<Stay> {
  [
    stay(june_2035(13), nights: 7, rooms: 100, rate: 500),
    stay(june_2035(16), nights: 1, rooms: 100, rate: 3400),
  ]
}

fn whole_hotel() -> Terms { one_night(100, rate: 5000, day_of_june: 14) }

test "a hold that outlasts a day of arrival has turned its guests away, even if the server was down" {
  (expiry, have_come) = each(
    ("", false),
    (until("2035-06-14T05:00:00Z"), false),  // the midnight that ends 13 June
    (until("2035-06-14T04:59:59.999Z"), true),
    (until("2035-06-13T17:00:00Z"), true),
  )
  with_server(() => {
    skip_to_2035(12)
    team = open_hotel(Plan.resort().expecting(cheap_week()))
    (hold, offer) = (team.enter(whole_hotel()), team.enter(one_night(40)))
    expect step(team.revenue, hold, "approve", expiry).status() == 200
    expect team.profit(offer) == "-56000.00"

    scenarios.kill()
    wait(3 * day)
    scenarios.start([])
    expect team.sales.get(hold).text_at("status") == "expired"

    // It's the same before the expiry is saved, by another entry, and after.
    for _ in 0..2 {
      expect team.profit(offer) == if have_come { "36000.00" } else { "-56000.00" }
      expect team.displaced(offer) == ["40 from 2035-06-{if have_come { 13 } else { 16 }}"]
      _ = team.enter(one_night())
    }
  })
}

test "withdrawing a group doesn't let in the guests that it turned away" {
  with_server(() => {
    skip_to_2035(12)
    team = open_hotel(Plan.resort().expecting(cheap_week()))
    (hold, offer) = (team.enter(whole_hotel()), team.enter(one_night(40)))
    expect step(team.revenue, hold, "approve").status() == 200
    expect step(team.sales, hold, "confirm").status() == 200
    wait(3 * day)
    expect step(team.sales, hold, "withdraw").status() == 200
    expect team.displaced(offer) == ["40 from 2035-06-16"] and team.profit(offer) == "-56000.00"
  })
}

test "saving a forecast settles its past arrivals afresh, and changes no approval" {
  with_server(() => {
    skip_to_2035(9)
    team = open_hotel(Plan.resort().expecting(crowded_june()))
    (a, b) = (team.enter(group_a()), team.enter(group_b()))
    expect step(team.revenue, a, "approve").status() == 200
    expect team.profit(b) == "-24000.00"
    team.save_forecast(month_from(june_2035(1), crowded_june()))
    expect team.profit(b) == "4000.00"
    team.save_forecast(month_from(june_2035(1), [crowded_june()[0], crowded_june()[2]]))
    expect team.profit(b) == "-24000.00"
    expect team.sales.get(a).json_at("approval.figures.profit") == "180000.00"
  })
}

fn loyal_june() -> List<Stay> {
  [crowded_june()[0], Stay { ..crowded_june()[1], segment: "loyalty" }]
}

test "neither new priorities nor more rooms let in guests who were turned away, at any hotel" {
  saved_on = each(8, 9)
  with_server(() => {
    skip_to_2035(saved_on)
    playa = open_hotel(Plan.resort().expecting(loyal_june()))
    tulum = playa.open_sister(Plan.resort("Tulum").expecting(loyal_june()))
    offers = [playa, tulum].map(team => team.enter(group_b()))
    wait((9 - saved_on) * day)
    for offer in offers { expect playa.profit(offer) == "-628000.00" }
    expect playa.root.put("/priorities", loyalty_first).status() == 200
    for offer in offers { expect playa.profit(offer) == "-628000.00" }

    expect playa.root.patch(playa.path, `{"capacity":140}`).status() == 200
    expect playa.displaced(offers[0]) == [] and playa.profit(offers[0]) == "100000.00"
  })
}

test "priorities that change on a day of arrival decide who comes that day" {
  with_server(() => {
    skip_to_2035(8)
    team = open_hotel(Plan.resort().expecting(loyal_june()))
    expect team.root.put("/priorities", loyalty_first).status() == 200
    wait(day)
    expect team.profit(team.enter(group_b())) == "4000.00"
  })
}

test "guests who are staying don't vanish when the hotel shrinks below a night that's past" {
  with_server(() => {
    week: List<Stay> = [stay(june_2035(8), nights: 7, rooms: 40, rate: 3000)]
    skip_to_2035(7)
    team = open_hotel(Plan.resort().expecting(week))
    earlier = team.enter(one_night(60, rate: 1000, day_of_june: 8))
    expect step(team.revenue, earlier, "approve").status() == 200
    expect step(team.sales, earlier, "confirm").status() == 200

    wait(2 * day)
    expect team.root.patch(team.path, `{"capacity":60}`).status() == 200
    offer = team.enter(one_night(60, rate: 1000, day_of_june: 10))
    for _ in 0..2 {
      expect team.displaced(offer) == ["40 from 2035-06-08"] and team.profit(offer) == "-692000.00"
      expect team.sales.get(offer).json_at("evaluation.figures.displaced_income") == "840000.00"
      team.save_forecast(month_from(june_2035(1), week))
    }

    // The list of nights goes by the hotel's present size.
    expect team.sales.get("{team.path}/nights?from=2035-06-07&count=2").json_at("nights")
      == `[{"night":"2035-06-07","held":0,"free":60},{"night":"2035-06-08","held":60,"free":0}]`
  })
}

test "an amendment that frees rooms late isn't credited with guests who were turned away" {
  with_server(() => {
    skip_to_2035(12)
    team = open_hotel(Plan.resort())
    offer = team.enter(one_night(40))
    expect step(team.general, offer, "approve", stating(-118_000)).status() == 200
    wait(2 * day)
    late = team.amend(offer, one_night(30))
    expect late.json_at("amendment.evaluation.figures.profit") == "48000.00"
    expect late.json_at("amendment.current_profit") == "64000.00"

    // Listing just the guests who came makes no difference.
    team.save_forecast(month_from(june_2035(1), [resort_week(60)]))
    expect team.revenue.get(offer).body == late.body
  })
}

test "guests who came can have their rooms back, if the group that displaced them goes" {
  with_server(() => {
    skip_to_2035(12)
    team = open_hotel(Plan.resort())
    offer = team.enter(one_night(40))
    wait(2 * day)
    expect step(team.general, offer, "approve", stating(-118_000)).status() == 200
    expect team.amend(offer, one_night(30)).json_at("amendment.current_profit") == "-118000.00"
    expect step(team.sales, offer, "withdraw").status() == 200
    expect team.profit(team.enter(one_night(40))) == "-118000.00"
  })
}

test "a suggested hotel's figures go by the guests who came there" {
  with_server(() => {
    skip_to_2035(9)
    playa = open_hotel(Plan.resort().expecting(crowded_june()))
    expect step(playa.revenue, playa.enter(group_a()), "approve").status() == 200
    casita = playa.open_sister(Plan { ..Plan.resort("Casita").expecting([]), capacity: 30 })
    expect suggested(casita.sales.get("{casita.enter(group_b())}/other_hotels"))
      == ["Playa -24000.00"]
  })
}

// ## Size

// The bytes that the server asks for, over one request of each kind about two small offers. It
// leaves out a list, which copies each offer that it looks at, but only one at a time.
fn Team.cost_of_a_days_work(self, smaller: Rooms) -> Int {
  terms = group(june(12), [1], rate: 150)
  sim.bytes_allocated(() => {
    (signed, dropped) = (@enter(terms), @enter(terms))
    replies = [
      step(@revenue, signed, "decline"),
      step(@sales, signed, "revise", with_terms(terms)),
      counter(@revenue, signed, terms),
      step(@sales, signed, "accept"),
      step(@sales, signed, "confirm"),
      step(@revenue, dropped, "approve"),
      step(@sales, dropped, "withdraw"),
      @sales.get("{@path}/nights?from=2027-06-11"),
      @root.patch(@path, json.object().put("capacity", smaller).finish()),
    ]
    expect replies.all(reply => reply.status() == 200)
  })
}

// Depending on the order of the server's tasks, 128 KiB of one write may be counted with the next,
// and so with another day. The median leaves that out.
fn Team.usual_cost(self) -> Int {
  expect @root.patch(@path, `{"capacity":20}`).status() == 200
  List.filled_by(5, i => @cost_of_a_days_work(smaller: 19 - i)).sorted()[2]
}

test "no request takes more memory because a hotel's other offers have more text" {
  steps = ["approve", "confirm", "withdraw"]
  steps_taken = each(0..=3)
  with_server(() => {
    (plain, lavish) = (open_hotel(Plan { name: "Plain" }), open_hotel(Plan { name: "Lavish" }))
    for (team, terms) in [(plain, group(june(12), [1], rate: 150)), (lavish, banquet())] {
      for _ in 0..5 {
        offer = team.enter(terms)
        for verb in steps[..steps_taken] {
          by = if verb == "approve" { team.revenue } else { team.sales }
          expect step(by, offer, verb).status() == 200
        }
      }
    }

    // This is less than one copy of one catering list.
    expect lavish.usual_cost() - plain.usual_cost() < 80_000
  })
}

test "a hotel that's at its quota refuses only its own staff, and only until an offer closes" {
  set_time_limit(5m)
  with_server(() => {
    (full, other) = (open_hotel(), open_hotel(Plan { name: "Sierra" }))
    terms = group(june(12), [1], rate: 150)
    refusal = other.sales.post("{full.path}/offers", offer_body(terms))
    offers = List.filled_by(1_000, _ => full.enter(terms))
    expect full.sales.post("{full.path}/offers", offer_body(terms)).status() == 409

    again = other.sales.post("{full.path}/offers", offer_body(terms))
    expect again.status() == 404 and again.body == refusal.body
    _ = other.enter(terms)

    expect step(full.sales, offers[0], "withdraw").status() == 200
    _ = full.enter(terms)
  })
}

test "a confirmed offer's amendment takes a place in the quota, until it lapses" {
  set_time_limit(5m)
  with_server(() => {
    team = open_hotel(Plan.resort())
    (first, second) = (team.confirmed_party(), team.enter(one_night(day_of_june: 23)))
    _ = step(team.revenue, second, "approve")
    _ = step(team.sales, second, "confirm")
    for _ in 1..1_000 { _ = team.enter(one_night()) }
    today = group(march(1), [30], rate: 2000)
    for _ in 0..2 { expect team.amend(first, today).status() == 200 }
    refusal = team.sales.post("{team.path}/offers", offer_body(one_night()))
    expect refusal.status() == 409
    expect error_of(team.amend(second, one_night(25))) == error_of(refusal)

    wait(day)
    expect team.amend(second, one_night(25)).status() == 200
    expect error_of(team.amend(first, one_night(25))) == error_of(refusal)
  })
}

type Write = entry | step | resize

test "each write that saves expiries works after a whole quota of large offers expire together" {
  set_time_limit(10m)
  write = each(Write.all)
  with_server(() => {
    team = open_hotel()
    today = Terms { ..banquet(), arrival: march(1) }
    later = team.enter(group(june(12), [1], rate: 150))
    for i in 1..1_000 {
      offer = team.enter(today)
      if i <= 5 { expect step(team.revenue, offer, "approve").status() == 200 }
      if i > 994 { expect counter(team.revenue, offer, today).status() == 200 }
    }

    wait(day)
    match write {
      :entry => _ = team.enter(group(june(12), [1], rate: 150))
      :step => expect step(team.revenue, later, "approve").status() == 200
      :resize => expect team.root.patch(team.path, `{"capacity":1}`).status() == 200
    }

    // The expiries were saved, so they outlast a clock that's set back.
    scenarios.move_clock(-day)
    expect team.listed("status=countered") == []
    expect team.held(march(1)) == [0]
  })
}

test "a hotel keeps working after a whole quota of large amendments lapse together" {
  set_time_limit(10m)
  with_server(() => {
    team = open_hotel()
    expect team.root.patch(team.path, `{"capacity":1000}`).status() == 200
    for _ in 0..1_000 {
      offer = team.enter(banquet())
      expect team.revenue.post("{offer}/approve", `{"revision":1}`).status() == 200
      expect team.sales.post("{offer}/confirm", `{"revision":2}`).status() == 200
      more = with_terms(Terms { ..banquet(), arrival: march(1) })
      expect team.sales.post("{offer}/amend", "\{\"revision\":3{more}}").status() == 200
    }

    wait(day)
    _ = team.enter(group(june(13), [1], rate: 150))
    expect team.held(june(11), 3) == [0, 1_000, 0]
  })
}

test "days are settled by their own holds, when there are too many for one change" {
  is_patched = each(false, true)
  with_server(() => {
    // Each day, two guests want to stay until 31 August, and one more hold on that night expires.
    skip_to_2035(1)
    team = open_hotel(Plan.resort().expecting([]))
    expect team.root.patch(team.path, `{"capacity":80}`).status() == 200
    for day_of_june in 3..83 {
      hold = team.enter(one_night(1, day_of_june: 92))
      end = until("{june_2035(day_of_june)}T17:00:00Z")
      expect step(team.revenue, hold, "approve", end).status() == 200
    }

    stays = List.filled_by(80, i => stay(june_2035(i + 3), nights: 90 - i, rooms: 2, rate: 3000))
    team.save_forecast(Forecast { first_night: june_2035(1), last_night: june_2035(92), stays })
    offer = team.enter(one_night(80, day_of_june: 92))
    scenarios.kill()
    scenarios.move_clock(85 * day)
    scenarios.start([])

    later = Team { ..team, root: log_in("root"), sales: log_in("playa_sam") }
    one_each = stays.map(stay => "1 from {stay.arrival}")
    expect later.displaced(offer) == one_each
    if is_patched {
      expect later.root.patch(team.path, `{"room_cost":1}`).status() == 200
    } else {
      expect later.root.put("/priorities", loyalty_first).status() == 200
    }

    expect later.displaced(offer) == one_each
  })
}

// ## Against the plain model

type Event =
  | enter(Party)
  | wait(Days)
  | resize(Capacity)
  | reforecast(List<Guests>)
  | rank(Ranking)
  | change_gils_role
  | crash

// Something may happen, and then someone makes a move on one of the last three offers. If
// `if_allowed` is set, they try the offers in turn for one that the model allows it on, so that
// most runs get past the first steps.
data Turn { event: Event?, move: Move, back: Back, if_allowed: Bool }
type Back = Int where 0 <= it <= 2
type Turns = List<Turn> where it.size <= 24

// The server and the model, side by side. `offers` has the path of each of the model's deals.
data Trial { team: Team, desk: Desk, offers: List<Text> = [] }

fn expect_outcome(reply: Reply, is_allowed: Bool) {
  expect reply.status() / 100 == if is_allowed { 2 } else { 4 }
}

fn Trial.happen(edit self, event: Event) {
  Team { path, root, sales, general, .. } = copy @team
  match event {
    :enter(party) => {
      reply = sales.post("{path}/offers", offer_body(party.terms()))
      expect_outcome(reply, @desk.enter(party))
      if reply.status() == 201 { @offers.push("{path}/offers/{reply.text_at("id")}") }
    }
    :wait(days) => if @desk.today <= 12 {
      wait(days * day)
      @desk.wait(days)
    }
    :resize(capacity) => {
      reply = root.patch(
        path,
        json.object().put("capacity", capacity).put("room_cost", room_cost).finish(),
      )
      expect_outcome(reply, @desk.resize(capacity))
    }
    :reforecast(guests) => {
      @team.save_forecast(forecast_of(guests))
      @desk.reforecast(guests)
    }
    :rank(ranking) => {
      expect_outcome(root.put("/priorities", json.encode(priorities_by(ranking))), true)
      @desk.inn.ranking = ranking
    }
    :change_gils_role => {
      @desk.is_gil_demoted = not @desk.is_gil_demoted
      appoint(
        root,
        path,
        general,
        if @desk.is_gil_demoted { :revenue_manager } else { :general_manager },
      )
    }
    :crash => restart()
  }
}

fn Team.manager(self, who: Manager) -> TestClient {
  if who == :gil { @general } else { @revenue }
}

fn Trial.min_profit(self, stated: Stated, at: Int, party: Party) -> Text {
  // With no room, it's refused whatever it says.
  profit = Money(@desk.worth_instead(at, party)?.profit else 0)
  match stated {
    :just_that => stating(profit)
    :far_less => stating(profit - 1_000)
    :nothing => ""
    :a_cent_more => stating(profit + 0.01)
  }
}

fn Trial.make(edit self, at: Int, move: Move) {
  offer = @offers[at]
  reply = match move {
    :approve(by, stated) => {
      party = @desk.deals[at].change?.party else @desk.deals[at].party
      step(@team.manager(by), offer, "approve", @min_profit(stated, at, party))
    }
    :counter(by, party, stated) => {
      counter(@team.manager(by), offer, party.terms(), @min_profit(stated, at, party))
    }
    :retract(by) => step(@team.manager(by), offer, "retract")
    :decline(by) => step(@team.manager(by), offer, "decline")
    :accept => step(@team.sales, offer, "accept")
    :revise(party) => step(@team.sales, offer, "revise", with_terms(party.terms()))
    :confirm => step(@team.sales, offer, "confirm")
    :withdraw => step(@team.sales, offer, "withdraw")
    :amend(party) => @team.amend(offer, party.terms())
    :drop_amendment => step(@team.sales, offer, "drop_amendment")
  }

  expect_outcome(reply, @desk.make(at, move))
}

fn expect_worth(listed: Reply, entry: Str, worth: Worth?) {
  expect listed.json_at("{entry}.has_room") == "{worth is not none}"
  known = worth else return
  expect listed.json_at("{entry}.figures.profit") == "{known.profit}.00"
  expect listed.json_at("{entry}.figures.displaced_income") == "{known.displaced_income}.00"
}

fn Trial.compare(self) {
  listed = @team.sales.get("{@team.path}/offers")
  expect listed.int_at("offers.size") == @desk.deals.size
  var losses = 0
  for i, deal in @desk.deals {
    expect listed.text_at("offers.{i}.status") == deal.stage.name
    expect listed.json_at("offers.{i}").contains("amendment") == (deal.change is not none)
    var worth: Worth? = none
    if deal.stage == :pending {
      worth = @desk.worth(deal.party)
      expect_worth(listed, "offers.{i}", worth)
    }

    if deal.change is some(change) {
      entry = "offers.{i}.amendment"
      expect listed.text_at("{entry}.status") == change.stage.name
      if change.stage != :pending { continue }
      current = @desk.worth_instead(i, deal.party) else panic("a hold fits")
      expect listed.json_at("{entry}.current_profit") == "{current.profit}.00"
      worth = @desk.worth_instead(i, change.party)
      expect_worth(listed, entry, worth)
    }

    if worth is some(known) and known.profit < 0 { losses += 1 }
  }

  expect @team.listed("goes_to=general_manager").size == losses

  expect @team.held(march(1), 13) == beds_of(@desk.held())[1..14]
}

fn start_trial(forecast: [Guests], parties: [Party]) -> Trial {
  var trial = Trial {
    team: open_hotel(),
    desk: Desk { inn: Inn { forecast, ranking: :stay_income } },
  }

  for event in [Event.resize(6), :reforecast(forecast), :rank(:stay_income)] { trial.happen(event) }

  for party in parties { trial.happen(:enter(party)) }

  trial
}

fn Trial.play(edit self, turns: Turns, last_forecast: [Guests]) {
  for Turn { event, move, back, if_allowed } in turns {
    if event is some(first) { @happen(first) }
    allowed = if if_allowed { @desk.first_allowing(move) } else { none }
    @make(allowed else @offers.size - 1 - back, move)
    @compare()
  }

  // Turns seldom accept a counter after its figures have moved, or stop on the day a hold ends.
  @happen(:reforecast(last_forecast))
  for at in 0..@offers.size { @make(at, :accept) }
  while @desk.today <= 12 {
    @compare()
    @happen(:wait(1))
  }
}

test "the server agrees with the plain model after every step" (
  forecast: List<Guests>,
  parties: [Party; 3],
  turns: Turns,
  last_forecast: List<Guests>,
) {
  set_time_limit(5m)
  with_server(() => {
    var trial = start_trial(forecast, parties)
    trial.play(turns, last_forecast)
  })
}

// Few turns get as far as an amendment by themselves, so these groups begin with one.
data Amended { held: Party, is_confirmed: Bool, wanted: Party, counter: Party? }

test "the server agrees with the plain model about amendments" (
  forecast: List<Guests>,
  groups: [Amended; 3],
  turns: Turns,
  last_forecast: List<Guests>,
) {
  set_time_limit(5m)
  with_server(() => {
    var trial = start_trial(forecast, groups.map(amended => amended.held))
    for at, amended in groups {
      trial.make(at, :approve(:gil, :just_that))
      if amended.is_confirmed { trial.make(at, :confirm) }
      trial.make(at, :amend(amended.wanted))
      if amended.counter is some(party) { trial.make(at, :counter(:gil, party, :just_that)) }
    }

    trial.play(turns, last_forecast)
  })
}

// Few turns change who has a room just after a day has ended, in a hotel that's full and has an
// offer that would show it. Here each day or two is followed by such a change, and each night has
// an offer.
type Upset =
  | nothing
  | approve(Party)
  | withdraw(Back)
  | amend(Back, Party)
  | resize(Capacity)
  | rank(Ranking)
  | reforecast

type Pause = Int where 0 <= it <= 3

fn Trial.upset(edit self, upset: Upset, forecast: [Guests]) {
  match upset {
    :nothing => {}
    :approve(party) => {
      @happen(:enter(Party { ..party, day: max(party.day, min(@desk.today, 10)) }))
      @make(@offers.size - 1, :approve(:gil, :just_that))
    }
    :withdraw(back) => @make(@offers.size - 1 - back, :withdraw)
    :amend(back, party) => {
      at = @offers.size - 1 - back
      @make(at, :amend(party))
      @compare()
      @make(at, :approve(:gil, :just_that))
    }
    :resize(capacity) => @happen(:resize(capacity))
    :rank(ranking) => @happen(:rank(ranking))
    :reforecast => @happen(:reforecast(copy forecast))
  }
}

test "the server agrees with the plain model about who came, whatever changes afterwards" (
  forecast: [Guests; 16],
  held: [(Party, Bool); 3],
  days: [(Pause, Upset); 7],
) {
  set_time_limit(5m)
  with_server(() => {
    night: Nights = [Night { rooms: 2, tens: 1 }]
    var trial =
      start_trial(forecast, List.filled_by(9, i => Party { day: i + 2, nights: night, meals: [] }))
    for (party, is_confirmed) in held {
      trial.upset(:approve(party), forecast)
      if is_confirmed { trial.make(trial.offers.size - 1, :confirm) }
    }

    for (pause, upset) in days {
      if pause > 0 { trial.happen(:wait(pause)) }
      trial.compare()
      trial.upset(upset, forecast)
      trial.compare()
    }
  })
}

// ## Faults

test "an expired hold doesn't come back if the clock is set back after its rooms were given away" {
  with_server(() => {
    team = open_hotel()
    (first, second) =
      (team.enter(group(june(12), [7], rate: 80)), team.enter(group(june(12), [6], rate: 80)))
    _ = step(team.revenue, first, "approve")
    wait(7 * day)
    expect step(team.revenue, second, "approve").status() == 200
    scenarios.move_clock(-2 * day)
    expect team.sales.get(first).text_at("status") == "expired"
    expect team.held(june(11), 3) == [0, 6, 0]
  })
}

test "guests who were turned away stay away if the clock is set back to their day" {
  with_server(() => {
    skip_to_2035(8)
    team = open_hotel(Plan.resort().expecting(crowded_june()))
    (a, b) = (team.enter(group_a()), team.enter(group_b()))
    wait(day)
    expect step(team.revenue, a, "approve").status() == 200
    scenarios.move_clock(-day)
    expect team.profit(b) == "-24000.00"
  })
}

test "whatever fails, the day's first changes at once don't let in yesterday's guests" {
  set_time_limit(5m)
  with_server(() => {
    skip_to_2035(8)
    team = open_hotel(Plan.resort().expecting(loyal_june() + [crowded_june()[2]]))
    (a, b) = (team.enter(group_a()), team.enter(group_b()))
    wait(day)
    _ = simulate(() => tasks.map_index(3, i => team.change_the_market(i, a)))

    // They all try again, in case they didn't get through.
    for i in 0..3 { expect team.change_the_market(i, a).status() == 200 }
    expect team.displaced(b) == ["40 from 2035-06-11"]
  })
}

// Any of these would have let in guests from 8 June, on that day.
fn Team.change_the_market(self, which: Int, offer: Str) -> Reply {
  match which {
    0 => approve_once(@revenue, offer)
    1 => @root.put("/priorities", loyalty_first)
    else => @root.patch(@path, `{"capacity":110}`)
  }
}

test "an approval, an accepted counter and a smaller hotel can't all have the same rooms" {
  with_server(() => {
    team = open_hotel()
    (first, second) =
      (team.enter(group(june(12), [6], rate: 80)), team.enter(group(june(12), [6], rate: 80)))
    _ = counter(team.revenue, second, group(june(12), [6], rate: 90))
    statuses = simulate(only: [], () => tasks.map_index(3, i => match i {
      0 => team.general.post("{first}/approve", `{"revision":1}`).status()
      1 => team.sales.post("{second}/accept", `{"revision":2}`).status()
      else => team.root.patch(team.path, `{"capacity":5}`).status()
    }))

    expect statuses.sorted() == [200, 409, 409]
  })
}

test "of a retraction and an acceptance at once, just one is done, and it outlasts any fault" {
  set_time_limit(5m)
  with_server(() => {
    team = open_hotel()
    offer = team.enter(group(june(12), [6], rate: 80))
    expect counter(team.revenue, offer, group(june(12), [4], rate: 90)).status() == 200
    send = [(team.revenue, "retract"), (team.sales, "accept")]
    replies =
      simulate(() => tasks.map(send, ((by, verb)) => by.post("{offer}/{verb}", `{"revision":2}`)))
    if replies[0].end is :status(200) { expect team.listed("status=pending") == ["Wedding"] }
    if replies[1].end is :status(200) { expect team.listed("status=approved") == ["Wedding"] }

    // Both try again, in case neither got through.
    for (by, verb) in send { _ = by.post("{offer}/{verb}", `{"revision":2}`) }
    after = team.sales.get(offer)
    expect after.int_at("revision") == 3
    expect team.held(june(11), 3)
      == [0, if after.text_at("status") == "approved" { 4 } else { 0 }, 0]
  })
}

test "suggestions that are asked for while groups are approved take no rooms from them" {
  with_server(() => {
    chain = open_chain([Plan.resort("Tulum", 60)])
    tulum = chain.others[0]
    offers = [5, 95].map(rooms => tulum.enter(one_night(rooms, rate: 20_000)))
    replies = simulate(only: [], () => tasks.map_index(4, i => {
      if i < 2 { tulum.revenue.post("{offers[i]}/approve", `{"revision":1}`) } else { chain.ask() }
    }))

    expect replies.all(reply => reply.status() == 200) and tulum.held(june_2035(16)) == [100]
    for reply in replies[2..] {
      expect suggested(reply) is [] | ["Tulum 64000.00"] | ["Tulum -27000.00"]
    }

    expect suggested(chain.ask()) == []
  })
}

test "of two amendments and an offer that want the same spare rooms at once, just one gets them" {
  with_server(() => {
    team = open_hotel()
    offers = [3, 3, 4].map(rooms => team.enter(group(june(12), [rooms], rate: 80)))
    for offer in offers[..2] {
      expect step(team.revenue, offer, "approve").status() == 200
      expect team.amend(offer, group(june(12), [7], rate: 80)).status() == 200
    }

    expect counter(team.revenue, offers[1], group(june(12), [7], rate: 90)).status() == 200
    statuses = simulate(only: [], () => tasks.map_index(3, i => match i {
      0 => team.general.post("{offers[0]}/approve", `{"revision":3}`).status()
      1 => team.sales.post("{offers[1]}/accept", `{"revision":4}`).status()
      else => team.revenue.post("{offers[2]}/approve", `{"revision":1}`).status()
    }))

    expect statuses.sorted() == [200, 409, 409] and team.held(june(11), 3) == [0, 10, 0]
  })
}

test "if an amendment is approved and dropped at once, a group has one set of rooms after any fault" {
  set_time_limit(5m)
  with_server(() => {
    team = open_hotel()
    offer = team.enter(group(june(11), [6], rate: 80))
    expect step(team.revenue, offer, "approve").status() == 200
    expect team.amend(offer, group(june(13), [4], rate: 80)).status() == 200
    (kept, moved) = ([6, 0, 0], [0, 0, 4])
    send = [(team.revenue, "approve"), (team.sales, "drop_amendment")]
    replies =
      simulate(() => tasks.map(send, ((by, verb)) => by.post("{offer}/{verb}", `{"revision":3}`)))
    if replies[0].end is :status(200) { expect team.held(june(11), 3) == moved }
    if replies[1].end is :status(200) { expect team.held(june(11), 3) == kept }

    // Both try again, in case neither got through.
    for (by, verb) in send { _ = by.post("{offer}/{verb}", `{"revision":3}`) }
    after = team.sales.get(offer)
    expect standing(after) == "approved 4" and not after.contains("amendment")
    expect team.held(june(11), 3)
      == if after.text_at("terms.arrival") == "2027-06-13" { moved } else { kept }
  })
}

// This runs many times, with a crash, a power loss or a disk fault at each write in turn.
test "whatever fails, an acknowledged approval is kept and no night is oversold" {
  set_time_limit(5m)
  with_server(() => {
    team = open_hotel()
    offers = List.filled_by(3, _ => team.enter(group(june(12), [4], rate: 80)))
    replies = simulate(() => tasks.map_index(3, i => approve_once(team.revenue, offers[i])))
    for i, reply in replies {
      if reply.end is :status(200) {
        expect team.sales.get(offers[i]).text_at("status") == "approved"
      }
    }

    // A manager who got no reply tries again.
    expect offers.map(offer => approve_once(team.revenue, offer).status()).sorted()
      == [200, 200, 409]
    expect team.held(june(11), 3) == [0, 8, 0]
  })
}

fn approve_once(manager: TestClient, offer: Str) -> Reply {
  manager.with_header("idempotency-key", offer).post("{offer}/approve", `{"revision":1}`)
}

// ## Every route
// These two find the routes by themselves, including any that's added later. If one of them can't
// make a request work, send that route one in the set-up.

// A customer here is a hotel, with a sister that one of its staff also works at. Its offers go
// through every step.
fn set_up_customer(name: Str) -> Customer {
  team = open_hotel(Plan.busy(name))
  spare = sign_up("{name}_spare")
  appoint(team.root, team.path, spare, :general_manager)
  sister = add_hotel(team.root, Plan { name: "{name} annex" })
  appoint(team.root, sister, team.general, :general_manager)
  _ = team.general.put("{sister}/forecast", json.encode(month_from(june(1), [busy_week(6)])))
  signed = team.enter(group(june(12), [4], rate: 150), "{name} wedding")
  _ = step(team.general, signed, "decline")
  _ = step(team.sales, signed, "revise", with_terms(group(june(12), [4], rate: 300)))
  _ = counter(team.revenue, signed, group(june(12), [4], rate: 700))
  _ = step(team.sales, signed, "accept")
  _ = step(team.sales, signed, "confirm")
  dropped = team.enter(group(june(12), [4], rate: 150), "{name} reunion")
  _ = step(team.general, dropped, "approve", stating(-2200))
  _ = step(team.sales, dropped, "withdraw")
  waiting = team.enter(group(june(12), [4], rate: 150), "{name} retreat")
  expect suggested(team.general.get("{waiting}/other_hotels")) == ["{name} annex 600.00"]
  _ = counter(team.revenue, waiting, group(june(12), [4], rate: 700))
  _ = step(team.revenue, waiting, "retract")
  _ = team.amend(signed, group(june(12), [5], rate: 700))
  _ = step(team.sales, signed, "drop_amendment")
  _ = team.amend(signed, group(june(12), [3], rate: 700))
  _ = team.held(june(11), 3)

  offer = "/hotels/:hotel/offers/:id"
  decisions = ["approve", "counter", "retract", "decline"].map(verb => "{offer}/{verb}").join(" ")
  Customer {
    people: [team.general, team.revenue, team.sales],
    staff: [team.root],
    staff_only: [
      "POST /hotels",
      "PATCH /hotels/:hotel",
      "/hotels/:hotel/staff/*",
      "PUT /priorities",
    ],
    refused: [
      (team.sales, "{offer}/approve"),
      (team.sales, "{offer}/counter"),
      (team.sales, "{offer}/retract"),
      (team.sales, "{offer}/decline"),
      (team.sales, "PUT /hotels/:hotel/forecast"),
      (team.revenue, "POST /hotels/:hotel/offers/* except {decisions}"),
      (team.general, "POST /hotels/:hotel/offers/* except {decisions}"),
    ],
    leavers: [(spare, team.root.new_request("DELETE", "{team.path}/staff/{name}_spare", ""))],
  }
}

test "each route keeps hotels apart, and refuses the wrong roles" {
  set_time_limit(5m)
  access_test.run(with_server, set_up_customer, [:shared_reply("GET /priorities")])
}

test "another hotel's staff can't tell that a hotel has a forecast, offers or holds" {
  set_time_limit(5m)
  two_worlds.run(with_server, worlds => {
    root = log_in("root")
    (playa, sierra) = (add_hotel(root, Plan {}), add_hotel(root, Plan { name: "Sierra" }))
    (sam, gil, ann) = (sign_up("sam"), sign_up("gil"), sign_up("ann"))
    appoint(root, playa, sam, :sales)
    appoint(root, playa, gil, :general_manager)
    appoint(root, sierra, ann, :sales)
    forecast = json.encode(month_from(june(1), [busy_week()]))
    body = offer_body(group(june(12), [7], rate: 150))
    approved = worlds.secretly(sam, [ann], () => {
      expect gil.put("{playa}/forecast", forecast).status() == 204
      id = sam.post("{playa}/offers", body).text_at("id")
      gil.post("{playa}/offers/{id}/approve", `{"revision":1,"min_profit":-3850}`)
    })

    // Her group has no room, so with a role at the other hotel she'd be told of it.
    expect root.patch(sierra, `{"capacity":0}`).status() == 200
    small = ann.post("{sierra}/offers", offer_body(group(june(12), [3], rate: 150))).text_at("id")
    expect suggested(ann.get("{sierra}/offers/{small}/other_hotels")) == []
    expect root.patch(sierra, `{"capacity":10}`).status() == 200

    expect ann.post("{sierra}/offers", body).status() == 201
    for hotel in [playa, sierra] {
      for verb in ["accept", "confirm", "drop_amendment"] {
        path = "{hotel}/offers/{approved.text_at("id")}/{verb}"
        expect ann.post(path, `{"revision":2}`).status() == 404
      }
    }

    worlds.also_get([sierra, playa].map(hotel => "{hotel}/nights?from=2027-06-11&count=3"))
  })
}

// This sends thousands of generated requests, and fails if one breaks a rule in rules.stet, causes
// a panic or gets a 500.
test "no sequence of requests breaks a rule" (seed: request_search.Seed) {
  request_search.run(with_server, seed, set_up_customer)
}
