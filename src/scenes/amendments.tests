// Amending an offer that holds rooms, at README.md's resort.
import json
import server/scenarios { day, wait }
import ../forecast { Forecast }
import ../main { with_server }
import ../samples { group, june_2035, stay }
import ./helpers {
  appoint, counter, error_of, one_night, open_hotel, Plan, restart, sign_up, skip_to_2035, standing,
  stating, step, until, with_terms,
}

with scenarios

test "an amendment is evaluated without the group's own rooms, which the group keeps" {
  with_server(() => {
    team = open_hotel(Plan.resort())
    offer = team.confirmed_party()
    smaller = team.amend(offer, one_night(25))
    expect standing(smaller) == "confirmed 4"
    expect smaller.json_at("terms") == json.encode(one_night()) and team.held(june_2035(16)) == [30]
    expect smaller.json_at("approval.figures.profit") == "48000.00"
    expect smaller.text_at("amendment.status") == "pending"
    expect smaller.json_at("amendment.terms") == json.encode(one_night(25))
    expect smaller.int_at("amendment.evaluation.displaced.size") == 0
    expect smaller.json_at("amendment.evaluation.figures.profit") == "40000.00"
    expect smaller.json_at("amendment.current_profit") == "48000.00"
    expect team.revenue.get(offer).body == smaller.body

    // The whole hotel only fits on the held night if the group's own rooms are left out.
    full = stay(june_2035(17), nights: 1, rooms: 100, rate: 3000)
    team.save_forecast(Forecast {
      first_night: june_2035(16),
      last_night: june_2035(17),
      stays: [full],
    })

    moved = team.amend(offer, one_night(100, day_of_june: 17))
    expect standing(moved) == "confirmed 5"
    expect moved.text_at("amendment.evaluation.better_dates.0.arrival") == "2035-06-16"
    expect moved.json_at("amendment.evaluation.better_dates.0.figures.profit") == "160000.00"

    dropped = step(team.sales, offer, "drop_amendment")
    expect standing(dropped) == "confirmed 6" and not dropped.contains("amendment")
    expect error_of(step(team.sales, offer, "drop_amendment")) == "409 wrong_status"
  })
}

test "only sales amend, only an offer that holds rooms, and its amendment expires with it" {
  with_server(() => {
    skip_to_2035(-30)  // 1 May
    team = open_hotel(Plan.resort())
    offer = team.enter(one_night())
    expect standing(step(team.revenue, offer, "approve")) == "approved 2"
    stranger = sign_up("ann")
    for (verb, more) in [("amend", with_terms(one_night(25))), ("drop_amendment", "")] {
      expect error_of(step(team.revenue, offer, verb, more)) == "403 not_allowed"
      expect stranger.post("{offer}/{verb}", "\{\"revision\":2{more}}").status() == 404
      expect error_of(team.sales.post("{offer}/{verb}", "\{\"revision\":1{more}}"))
        == "409 stale_revision"
    }

    wait(6 * day)
    expires_at = team.sales.get(offer).text_at("expires_at")
    expect team.amend(offer, one_night(25)).text_at("expires_at") == expires_at
    expect error_of(step(team.sales, offer, "revise", with_terms(one_night(25))))
      == "409 wrong_status"

    wait(2 * day)
    expired = team.sales.get(offer)
    expect standing(expired) == "expired 3" and not expired.contains("amendment")
    expect team.held(june_2035(16)) == [0]
    expect error_of(step(team.revenue, offer, "approve")) == "409 wrong_status"
    expect error_of(team.amend(offer, one_night(25))) == "409 wrong_status"

    revised = step(team.sales, offer, "revise", with_terms(one_night()))
    expect standing(revised) == "pending 4" and not revised.contains("amendment")
    expect error_of(team.amend(offer, one_night(25))) == "409 wrong_status"
  })
}

test "an amendment goes when its offer is withdrawn" {
  with_server(() => {
    team = open_hotel(Plan.resort())
    offer = team.confirmed_party()
    expect team.amend(offer, one_night(25)).status() == 200
    withdrawn = step(team.sales, offer, "withdraw")
    expect standing(withdrawn) == "withdrawn 5" and not withdrawn.contains("amendment")
    expect team.held(june_2035(16)) == [0]
  })
}

test "an amendment lapses when its own day of arrival ends, or the held one" {
  with_server(() => {
    skip_to_2035(8)
    team = open_hotel(Plan.resort())
    offer = team.confirmed_party()
    expect team.amend(offer, one_night(day_of_june: 9)).status() == 200
    wait(day + 19h)  // It's 23:00 on 9 June in Cancun.
    expect team.sales.get(offer).text_at("amendment.status") == "pending"

    wait(1h)
    lapsed = team.sales.get(offer)
    expect standing(lapsed) == "confirmed 4" and not lapsed.contains("amendment")
    expect team.held(june_2035(16)) == [30]
    expect team.queues() == ([], [])
    expect error_of(step(team.revenue, offer, "approve")) == "409 wrong_status"
    expect error_of(team.amend(offer, one_night(day_of_june: 9))) == "400 in_the_past"

    expect team.amend(offer, one_night(day_of_june: 23)).status() == 200
    wait(7 * day - 1h)
    expect team.sales.get(offer).text_at("amendment.status") == "pending"
    wait(1h)
    expect not team.sales.get(offer).contains("amendment")
    expect error_of(team.amend(offer, one_night(day_of_june: 23))) == "400 in_the_past"
  })
}

test "a smaller group's rooms only go to others once its amendment is approved" {
  with_server(() => {
    team = open_hotel(Plan.resort())
    offer = team.confirmed_party()
    expect standing(team.amend(offer, one_night(25))) == "confirmed 4"
    for is_restarted in [false, true] {
      if is_restarted { restart() }
      expect team.queues() == (["Party"], [])
      expect team.listed("status=confirmed") == ["Party"] and team.listed("status=pending") == []
    }

    second = team.enter(one_night(5), "Second")
    expect team.profit(second) == "-83000.00"

    approved = step(team.revenue, offer, "approve")
    expect standing(approved) == "confirmed 5" and not approved.contains("amendment")
    expect approved.json_at("approval.figures.profit") == "40000.00"
      and team.held(june_2035(16)) == [25]
    expect team.profit(second) == "8000.00"
    expect team.listed("goes_to=revenue_manager") == ["Second"]
  })
}

test "an amendment that loses money is the general manager's, even if the held terms lose more" {
  with_server(() => {
    team = open_hotel(Plan.resort())
    offer = team.confirmed_party()
    larger = team.amend(offer, one_night(40))
    expect larger.int_at("amendment.evaluation.displaced.0.rooms") == 10
    expect larger.json_at("amendment.evaluation.figures.displaced_income") == "210000.00"
    expect larger.json_at("amendment.evaluation.figures.profit") == "-118000.00"
    expect larger.json_at("amendment.evaluation.figures.break_even_rate") == "4950.00"
    expect team.queues() == ([], ["Party"])
    for verb in ["approve", "decline"] {
      expect error_of(step(team.revenue, offer, verb)) == "403 loses_money"
    }

    expect error_of(step(team.general, offer, "approve")) == "409 loss_not_stated"
    expect error_of(step(team.general, offer, "approve", stating(-117_999.99)))
      == "409 profit_changed"

    declined = step(team.general, offer, "decline", `,"note":"Too many"`)
    expect standing(declined) == "confirmed 5" and team.held(june_2035(16)) == [30]
    expect declined.text_at("approval.by.name") == "playa_rita"
    expect declined.text_at("amendment.status") == "declined"
    expect team.queues() == ([], [])
    expect declined.text_at("amendment.refusal.note") == "Too many"
    expect not declined.contains("current_profit") and not declined.contains("evaluation")
    expect error_of(step(team.general, offer, "approve", until("2035-06-15T12:00:00Z")))
      == "409 wrong_status"

    expect team.amend(offer, one_night(40)).status() == 200
    expect standing(step(team.general, offer, "approve", stating(-118_000))) == "confirmed 7"
    expect team.held(june_2035(16)) == [40]

    better = team.amend(offer, one_night(35))
    expect better.json_at("amendment.evaluation.figures.profit") == "-35000.00"
    expect better.json_at("amendment.current_profit") == "-118000.00"
    expect better.text_at("amendment.evaluation.goes_to") == "general_manager"
    expect team.queues() == ([], ["Party"])
  })
}

test "an amendment can't have rooms that another group has taken since" {
  with_server(() => {
    team = open_hotel(Plan.resort())
    offer = team.confirmed_party()
    whole = team.amend(offer, one_night(100, rate: 15_000))
    expect whole.json_at("amendment.evaluation.has_room") == "true"
    expect whole.json_at("amendment.evaluation.figures.profit") == "186000.00"
    second = team.enter(one_night(1, rate: 20_000))
    expect team.profit(second) == "1400.00"
    expect step(team.revenue, second, "approve").status() == 200

    crowded = team.revenue.get(offer)
    expect crowded.json_at("amendment.evaluation.has_room") == "false"
    expect json.parse(crowded.body).at("amendment").at("evaluation").get("figures") is none
    expect crowded.json_at("amendment.current_profit") == "29800.00"
    expect team.queues() == (["Party"], [])
    expect error_of(step(team.revenue, offer, "approve")) == "409 no_room"
    expect team.held(june_2035(16)) == [31]

    dropped = step(team.sales, offer, "drop_amendment")
    expect standing(dropped) == "confirmed 5" and not dropped.contains("amendment")
    expect error_of(team.sales.post("{offer}/drop_amendment", `{"revision":5}`))
      == "409 wrong_status"
  })
}

test "an amendment is countered, retracted and accepted as an offer is" {
  with_server(() => {
    team = open_hotel(Plan.resort())
    rosa = sign_up("rosa")
    appoint(team.root, team.path, rosa, :revenue_manager)
    offer = team.confirmed_party()
    expect team.amend(offer, one_night(40)).status() == 200
    countered = counter(team.revenue, offer, one_night(40, rate: 4950))
    expect standing(countered) == "confirmed 5" and team.held(june_2035(16)) == [30]
    expect countered.text_at("amendment.status") == "countered"
    expect countered.json_at("amendment.counter.evaluation.figures.profit") == "0.00"
    expect countered.json_at("amendment.current_profit") == "48000.00"

    expect error_of(step(rosa, offer, "retract")) == "403 not_allowed"
    retracted = step(team.revenue, offer, "retract")
    expect retracted.text_at("amendment.status") == "pending"
    expect retracted.json_at("amendment.terms") == json.encode(one_night(40))
    expect error_of(step(team.sales, offer, "accept")) == "409 wrong_status"

    expect counter(team.revenue, offer, one_night(40, rate: 4950)).status() == 200
    accepted = step(team.sales, offer, "accept")
    expect standing(accepted) == "confirmed 8" and not accepted.contains("amendment")
    expect accepted.json_at("terms") == json.encode(one_night(40, rate: 4950))
    expect accepted.text_at("approval.by.name") == "playa_rita"
    expect accepted.json_at("approval.figures.profit") == "0.00"
      and team.held(june_2035(16)) == [40]

    // A new amendment does away with the last one's counter.
    expect team.amend(offer, one_night(25)).status() == 200
    expect counter(team.revenue, offer, one_night(26)).status() == 200
    expect not team.amend(offer, one_night(27)).contains("counter")
    expect error_of(step(team.sales, offer, "accept")) == "409 wrong_status"
  })
}

test "an accepted counter that no longer stands leaves the amendment pending on its terms" {
  with_server(() => {
    team = open_hotel(Plan.resort())
    offer = team.confirmed_party()
    expect team.amend(offer, one_night(40)).status() == 200
    expect counter(team.revenue, offer, one_night(40, rate: 4950)).status() == 200
    expect step(team.revenue, team.enter(one_night(1, rate: 20_000)), "approve").status() == 200

    accepted = step(team.sales, offer, "accept")
    expect standing(accepted) == "confirmed 6"
      and accepted.json_at("terms") == json.encode(one_night())
    expect accepted.text_at("amendment.status") == "pending"
    expect accepted.json_at("amendment.terms") == json.encode(one_night(40, rate: 4950))
    expect accepted.json_at("amendment.evaluation.figures.profit") == "-18200.00"
    expect team.queues() == ([], ["Party"])
  })
}

test "an amended offer keeps its expiry, unless it now arrives sooner or the manager sets another" {
  with_server(() => {
    team = open_hotel(Plan.resort())
    offer = team.enter(one_night())
    expect step(team.revenue, offer, "approve", until("2035-06-15T12:00:00Z")).status() == 200
    expect team.amend(offer, one_night(day_of_june: 23)).status() == 200
    later = step(team.revenue, offer, "approve")
    expect standing(later) == "approved 4"
      and later.text_at("expires_at") == "2035-06-15T12:00:00.000Z"
    expect team.held(june_2035(16)) == [0] and team.held(june_2035(23)) == [30]

    expect team.amend(offer, one_night(day_of_june: 9)).status() == 200
    expect step(team.revenue, offer, "approve").text_at("expires_at") == "2035-06-10T05:00:00.000Z"

    expect team.amend(offer, one_night(day_of_june: 23)).status() == 200
    expect error_of(step(team.revenue, offer, "approve", until("2035-06-24T05:00:01Z")))
      == "400 bad_expiry"
    expect step(team.revenue, offer, "approve", until("2035-06-20T12:00:00Z")).text_at("expires_at")
      == "2035-06-20T12:00:00.000Z"

    expect team.amend(offer, one_night(25, day_of_june: 23)).status() == 200
    confirmed = step(team.sales, offer, "confirm")
    expect standing(confirmed) == "confirmed 10" and team.held(june_2035(23)) == [30]
    expect confirmed.text_at("amendment.status") == "pending"
    expect error_of(step(team.revenue, offer, "approve", until("2035-06-20T12:00:00Z")))
      == "400 bad_expiry"
  })
}

test "a countered amendment lasts until the counter's day of arrival, so a retraction may end it" {
  with_server(() => {
    skip_to_2035(8)
    team = open_hotel(Plan.resort())
    offer = team.confirmed_party()
    expect team.amend(offer, one_night(day_of_june: 9)).status() == 200
    expect counter(team.revenue, offer, one_night(day_of_june: 12)).status() == 200
    wait(2 * day)
    expect team.sales.get(offer).text_at("amendment.status") == "countered"
    retracted = step(team.revenue, offer, "retract")
    expect standing(retracted) == "confirmed 6" and not retracted.contains("amendment")
    expect team.held(june_2035(16)) == [30]

    expect team.amend(offer, one_night(day_of_june: 23)).status() == 200
    expect counter(team.revenue, offer, one_night(day_of_june: 12)).status() == 200
    wait(3 * day)
    expect not team.sales.get(offer).contains("amendment")
    expect error_of(step(team.sales, offer, "accept")) == "409 wrong_status"

    // No counter keeps it past the held day of arrival.
    expect team.amend(offer, one_night(25)).status() == 200
    expect counter(team.revenue, offer, one_night(day_of_june: 23)).status() == 200
    wait(4 * day)
    expect error_of(step(team.sales, offer, "accept")) == "409 wrong_status"
  })
}

test "a list adds an offer's amendment to its entry, with its figures while it's pending" {
  with_server(() => {
    team = open_hotel(Plan.resort())
    (offer, list) = (team.confirmed_party(), "{team.path}/offers")
    id = team.sales.get(offer).text_at("id")
    entry = "\{\"id\":\"{id}\","
      + `"group":"Party","revision":4,"status":"confirmed","arrival":"2035-06-16","nights":1,`
    amended = team.amend(offer, group(june_2035(30), [25, 25], rate: 2000))
    expect team.sales.get(list).json_at("offers.0")
      == entry
        + `"amendment":{"status":"pending","arrival":"2035-06-30","nights":2,`
        + `"current_profit":48000.00,"has_room":true,"goes_to":"revenue_manager",`
        + `"nights_without_forecast":1,"figures":`
        + amended.json_at("amendment.evaluation.figures")
        + "}}"

    expect counter(team.revenue, offer, one_night(25)).status() == 200
    expect team.sales.get(list).json_at("offers.0.amendment")
      == `{"status":"countered","arrival":"2035-06-30","nights":2}`
    expect team.queues() == ([], []) and team.listed("status=countered") == []

    expect team.amend(offer, one_night(101)).status() == 200
    expect team.sales.get(list).json_at("offers.0.amendment")
      == `{"status":"pending","arrival":"2035-06-16","nights":1,"current_profit":48000.00,`
        + `"has_room":false,"goes_to":"revenue_manager","nights_without_forecast":0}`

    expect step(team.revenue, offer, "decline").status() == 200
    expect team.sales.get(list).json_at("offers.0.amendment")
      == `{"status":"declined","arrival":"2035-06-16","nights":1}`
  })
}

test "a lapse can be saved after the group has left, though the hotel is now too small for it" {
  with_server(() => {
    skip_to_2035(15)
    team = open_hotel(Plan.resort())
    offer = team.confirmed_party()
    expect team.amend(offer, one_night(day_of_june: 23)).status() == 200
    wait(3 * day)
    expect team.root.patch(team.path, `{"capacity":20}`).status() == 200

    // It was saved, so it outlasts a clock that's set back.
    scenarios.move_clock(-3 * day)
    lapsed = team.sales.get(offer)
    expect standing(lapsed) == "confirmed 4" and not lapsed.contains("amendment")
  })
}

// This is one of NOTES.md's known limits.
test "an amendment isn't charged for guests whom a later group shuts out too" {
  with_server(() => {
    team = open_hotel(Plan.resort(guests: 100))
    a = team.enter(one_night(40, rate: 20_000))
    expect step(team.revenue, a, "approve").json_at("approval.figures.profit") == "56000.00"
    b = team.enter(one_night(40, rate: 500, day_of_june: 17))
    expect step(team.revenue, b, "approve").json_at("approval.figures.profit") == "4000.00"

    cheaper = team.amend(a, one_night(40, rate: 500))
    expect cheaper.int_at("amendment.evaluation.displaced.size") == 0
    expect cheaper.json_at("amendment.evaluation.figures.profit") == "4000.00"
    expect cheaper.json_at("amendment.current_profit") == "784000.00"
    expect step(team.revenue, a, "approve").json_at("approval.figures.profit") == "4000.00"
  })
}
