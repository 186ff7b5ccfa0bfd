// Countering an offer, and accepting or retracting the counter.
import json
import server/scenarios { day, wait }
import ../main { with_server }
import ../samples { group, june, june_2035 }
import ./helpers {
  appoint, busy_week, catered_wedding, counter, error_of, month_from, open_hotel, Plan, restart,
  sign_up, skip_to_2035, stating, step, with_terms,
}

with scenarios

test "a revenue manager counters at the break-even rate, and accepting that approves it" {
  with_server(() => {
    team = open_hotel(Plan.busy())
    offer = team.enter(group(june(12), [4], rate: 150))
    expect error_of(step(team.sales, offer, "accept")) == "409 wrong_status"
    expect error_of(counter(team.revenue, offer, group(june(12), [4], rate: 699)))
      == "403 loses_money"
    expect error_of(counter(team.revenue, offer, group(june(12), [11], rate: 700))) == "409 no_room"
    countered = counter(team.revenue, offer, group(june(12), [4], rate: 700))
    expect countered.json_at("counter.evaluation.figures.profit") == "0.00"
    expect error_of(step(team.general, offer, "approve")) == "409 wrong_status"

    accepted = step(team.sales, offer, "accept")
    expect accepted.text_at("status") == "approved"
    expect accepted.text_at("approval.by.name") == "playa_rita"
    expect accepted.json_at("terms.nights.0.rate") == "700.00"
  })
}

test "an accepted counter goes back for a decision if it has since begun to lose money" {
  with_server(() => {
    team = open_hotel()
    offer = team.enter(group(june(12), [4], rate: 50))
    _ = counter(team.revenue, offer, group(june(12), [4], rate: 80))
    team.save_forecast(month_from(june(1), [busy_week()]))
    accepted = step(team.sales, offer, "accept")
    expect accepted.text_at("status") == "pending"
    expect accepted.text_at("evaluation.goes_to") == "general_manager"
  })
}

test "an accepted counter goes back for a decision if its author has left" {
  with_server(() => {
    team = open_hotel()
    offer = team.enter(group(june(12), [4], rate: 50))
    _ = counter(team.revenue, offer, group(june(12), [4], rate: 80))
    _ = team.root.delete("{team.path}/staff/playa_rita")
    expect step(team.sales, offer, "accept").text_at("status") == "pending"
  })
}

test "a counter that loses money has to state the loss of its own terms" {
  with_server(() => {
    team = open_hotel(Plan.resort())
    offer = team.enter(catered_wedding())
    before = team.general.get(offer).body
    slip = counter(team.general, offer, catered_wedding(345))
    expect error_of(slip) == "409 loss_not_stated"
    expect slip.text_at("message").contains("-124200.00")
    expect error_of(counter(team.general, offer, catered_wedding(3000), stating(-17_999.99)))
      == "409 profit_changed"
    for more in ["", stating(-18_000), stating(0)] {
      expect error_of(counter(team.revenue, offer, catered_wedding(3000), more))
        == "403 loses_money"
    }

    expect team.general.get(offer).body == before
    expect counter(team.general, offer, catered_wedding(3000), stating(-18_000)).int_at("revision")
      == 2
    expect error_of(counter(team.general, offer, catered_wedding(345))) == "409 wrong_status"

    accepted = step(team.sales, offer, "accept")
    expect accepted.text_at("status") == "approved"
    expect accepted.text_at("approval.by.name") == "playa_gil"
    expect accepted.json_at("approval.figures.profit") == "-18000.00"
  })
}

test "a counter that breaks even needs no min_profit, but is held to one" {
  with_server(() => {
    team = open_hotel(Plan.resort())
    offer = team.enter(catered_wedding())
    expect error_of(counter(team.revenue, offer, catered_wedding(3450), stating(0.01)))
      == "409 profit_changed"
    expect counter(team.revenue, offer, catered_wedding(3450))
        .json_at("counter.evaluation.figures.profit")
      == "0.00"
  })
}

test "a retracted counter leaves the offer pending on its own terms, and can't be accepted" {
  with_server(() => {
    team = open_hotel(Plan.resort())
    offer = team.enter(catered_wedding())
    expect error_of(step(team.revenue, offer, "retract")) == "409 wrong_status"
    expect counter(team.revenue, offer, catered_wedding(4350)).status() == 200
    expect error_of(team.revenue.post("{offer}/retract", `{"revision":1}`)) == "409 stale_revision"

    retracted = team.revenue.post("{offer}/retract", `{"revision":2}`)
    expect retracted.status() == 200
    expect retracted.text_at("status") == "pending" and retracted.int_at("revision") == 3
    expect retracted.json_at("terms") == json.encode(catered_wedding())
    expect retracted.json_at("evaluation.figures.profit") == "-58000.00"
    expect not retracted.contains("counter")
    expect team.listed("goes_to=general_manager") == ["Wedding"]
    restart()
    expect team.listed("goes_to=general_manager") == ["Wedding"]

    expect error_of(team.sales.post("{offer}/accept", `{"revision":2}`)) == "409 stale_revision"
    expect error_of(team.sales.post("{offer}/accept", `{"revision":3}`)) == "409 wrong_status"

    expect counter(team.revenue, offer, catered_wedding(3450)).status() == 200
    expect error_of(team.sales.post("{offer}/accept", `{"revision":2}`)) == "409 stale_revision"
    expect step(team.sales, offer, "accept").text_at("status") == "approved"
    expect error_of(team.revenue.post("{offer}/retract", `{"revision":5}`)) == "409 wrong_status"
    expect team.held(june_2035(16)) == [40]
  })
}

test "a general manager retracts any counter, and a revenue manager only their own" {
  with_server(() => {
    team = open_hotel(Plan.resort())
    rosa = sign_up("rosa")
    appoint(team.root, team.path, rosa, :revenue_manager)
    offer = team.enter(catered_wedding())
    expect counter(team.revenue, offer, catered_wedding(3450)).status() == 200
    for other in [rosa, team.sales] {
      expect error_of(step(other, offer, "retract")) == "403 not_allowed"
    }

    expect error_of(rosa.post("{offer}/retract", `{"revision":1}`)) == "409 stale_revision"
    expect sign_up("ann").post("{offer}/retract", `{"revision":2}`).status() == 404
    expect step(team.general, offer, "retract").status() == 200

    expect counter(team.general, offer, catered_wedding(3450)).status() == 200
    expect error_of(step(team.revenue, offer, "retract")) == "403 not_allowed"

    // It goes by the role that the author has now.
    appoint(team.root, team.path, team.general, :sales)
    expect error_of(step(team.general, offer, "retract")) == "403 not_allowed"
    appoint(team.root, team.path, team.general, :revenue_manager)
    expect step(team.general, offer, "retract").status() == 200
  })
}

test "once its counter is retracted, an offer expires with its own day of arrival" {
  with_server(() => {
    skip_to_2035(10)
    team = open_hotel(Plan.resort())
    offer = team.enter(catered_wedding())
    (earlier, later) = (catered_wedding(day_of_june: 12), catered_wedding(day_of_june: 23))
    expect counter(team.revenue, offer, later).text_at("expires_at") == "2035-06-24T05:00:00.000Z"
    expect step(team.revenue, offer, "retract").text_at("expires_at") == "2035-06-17T05:00:00.000Z"
    expect counter(team.revenue, offer, later).status() == 200

    other = team.enter(catered_wedding())
    expect counter(team.revenue, other, earlier).text_at("expires_at") == "2035-06-13T05:00:00.000Z"
    expect step(team.revenue, other, "retract").text_at("expires_at") == "2035-06-17T05:00:00.000Z"
    expect counter(team.revenue, other, earlier).status() == 200

    wait(7 * day)
    expect error_of(step(team.revenue, other, "retract")) == "409 wrong_status"
    retracted = step(team.revenue, offer, "retract")
    expect retracted.status() == 200
    expect retracted.text_at("status") == "expired" and retracted.int_at("revision") == 5
    revised = step(team.sales, offer, "revise", with_terms(later))
    expect revised.json_at("evaluation.figures.profit") == "124000.00"
  })
}
