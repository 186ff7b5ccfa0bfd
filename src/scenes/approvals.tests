// Approving or declining an offer, and the hold that an approval gives.
import tasks
import server/scenarios { day, wait }
import ../main { with_server }
import ../samples { group, june }
import ./helpers { error_of, one_night, open_hotel, Plan, stating, step, until, with_terms }

with scenarios

test "a revenue manager approves a deal that breaks even, and only the general manager a worse one" {
  with_server(() => {
    team = open_hotel(Plan.busy())
    (even, losing) =
      (team.enter(group(june(12), [4], rate: 700)), team.enter(group(june(12), [4], rate: 699.99)))
    expect error_of(step(team.sales, even, "approve")) == "403 not_allowed"
    expect step(team.revenue, even, "approve").text_at("approval.by.name") == "playa_rita"
    expect error_of(step(team.revenue, even, "approve")) == "409 wrong_status"
    expect error_of(step(team.revenue, losing, "approve")) == "403 loses_money"
    expect error_of(step(team.general, losing, "approve")) == "409 loss_not_stated"
    expect step(team.general, losing, "approve", stating(-0.04)).json_at("approval.figures.profit")
      == "-0.04"
  })
}

test "a general manager who read a profit has to state the loss that it has become" {
  with_server(() => {
    team = open_hotel(Plan.resort())
    terms = one_night()
    (first, second) = (team.enter(terms), team.enter(terms))
    for offer in [first, second] {
      expect team.general.get(offer).json_at("evaluation.figures.profit") == "48000.00"
    }

    expect step(team.revenue, second, "approve").status() == 200
    before = team.general.get(first)
    expect before.text_at("status") == "pending" and before.int_at("revision") == 1

    unstated = step(team.general, first, "approve")
    expect error_of(unstated) == "409 loss_not_stated"
    expect unstated.text_at("message").contains("-498000.00")
    expect error_of(step(team.general, first, "approve", stating(48_000))) == "409 profit_changed"
    for more in ["", stating(-498_000), stating(48_000)] {
      expect error_of(step(team.revenue, first, "approve", more)) == "403 loses_money"
    }

    expect error_of(step(team.general, first, "approve", until("2020-01-01T00:00:00Z")))
      == "400 bad_expiry"
    expect team.general.get(first).body == before.body

    approved = step(team.general, first, "approve", stating(-498_000))
    expect approved.status() == 200
    expect approved.json_at("approval.figures.profit") == "-498000.00"
  })
}

test "of two approvals at once that each showed a profit, the one that would lose is refused" {
  with_server(() => {
    team = open_hotel(Plan.resort())
    offers = List.filled_by(2, _ => team.enter(one_night()))
    replies = simulate(only: [], () => tasks.map_index(2, i => {
      team.general.post("{offers[i]}/approve", `{"revision":1}`)
    }))

    expect replies.filter(reply => reply.status() != 200).map(reply => error_of(reply))
      == ["409 loss_not_stated"]
  })
}

test "when managers approve at once, only the groups that fit get rooms" {
  with_server(() => {
    team = open_hotel()
    offers = [11, 12, 12].map(day_of_june => team.enter(group(june(day_of_june), [4, 4], rate: 80)))
    statuses = simulate(only: [], () => tasks.map_index(3, i => {
      manager = if i == 0 { team.general } else { team.revenue }
      manager.post("{offers[i]}/approve", `{"revision":1}`).status()
    }))

    expect statuses.sorted() == [200, 200, 409]
  })
}

test "a manager may choose when a hold ends, up to the end of the day of arrival" {
  with_server(() => {
    team = open_hotel()
    offer = team.enter(group(june(12), [4], rate: 80))
    for end in ["2027-03-01T08:00:00Z", "2027-06-13T05:00:01Z"] {
      expect error_of(step(team.revenue, offer, "approve", until(end))) == "400 bad_expiry"
    }

    expect step(team.revenue, offer, "approve", until("2027-03-01T10:00:00Z")).status() == 200
    wait(1h)
    expect team.sales.get(offer).text_at("status") == "expired"
  })
}

test "a confirmed group keeps its rooms past the offer's expiry, until it's withdrawn" {
  with_server(() => {
    team = open_hotel()
    (signed, late, other) = (
      team.enter(group(june(12), [6], rate: 80)),
      team.enter(group(june(12), [4], rate: 80)),
      team.enter(group(june(12), [5], rate: 80)),
    )
    expect error_of(step(team.sales, signed, "confirm")) == "409 wrong_status"
    for offer in [signed, late] { expect step(team.revenue, offer, "approve").status() == 200 }
    expect error_of(team.sales.post("{signed}/confirm", `{"revision":1}`)) == "409 stale_revision"
    expect step(team.revenue, signed, "confirm").status() == 403
    expect step(team.sales, signed, "confirm").text_at("status") == "confirmed"

    wait(8 * day)
    expect error_of(step(team.sales, late, "confirm")) == "409 wrong_status"
    expect error_of(step(team.revenue, other, "approve")) == "409 no_room"
    expect step(team.sales, signed, "withdraw").text_at("status") == "withdrawn"
    expect error_of(step(team.sales, signed, "withdraw")) == "409 wrong_status"
    expect step(team.revenue, other, "approve").status() == 200
  })
}

test "a declined offer can be revised, and a manager can't approve terms that they haven't seen" {
  with_server(() => {
    team = open_hotel(Plan.busy())
    offer = team.enter(group(june(12), [4], rate: 150))
    expect error_of(step(team.revenue, offer, "decline")) == "403 loses_money"
    expect step(team.general, offer, "decline", `,"note":"Too low"`).text_at("refusal.note")
      == "Too low"
    seen = step(team.sales, offer, "revise", with_terms(group(june(12), [4], rate: 600)))
    expect seen.text_at("status") == "pending" and seen.int_at("revision") == 3

    _ = step(team.sales, offer, "revise", with_terms(group(june(12), [4], rate: 1)))
    expect error_of(team.general.post("{offer}/approve", `{"revision":3}`)) == "409 stale_revision"
    expect step(team.general, offer, "approve", stating(-2796)).status() == 200

    again = with_terms(group(june(12), [5], rate: 1))
    expect error_of(step(team.sales, offer, "revise", again)) == "409 wrong_status"
    wait(7 * day)
    expect step(team.sales, offer, "revise", again).text_at("status") == "pending"
  })
}
