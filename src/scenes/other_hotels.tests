// Suggesting other hotels for an offer. The hotels of a chain here have the same staff.
import tasks
import server/scenarios { Reply, anonymous, day, wait }
import ../forecast { Forecast }
import ../main { with_server }
import ../samples { group, june_2035 }
import ./helpers {
  appoint, counter, error_of, one_night, open_hotel, Plan, sign_up, skip_to_2035, standing, stating,
  step, suggested, Team, with_terms,
}

with scenarios

// `offer` is the path of a party at Playa, which loses 118,000 if that has its 70 stays.
data Chain { playa: Team, others: List<Team>, offer: Text }

fn open_chain(plans: [Plan], first: Plan = Plan.resort()) -> Chain {
  playa = open_hotel(first)
  Chain {
    playa,
    others: plans.map(new => playa.open_sister(new)),
    offer: playa.enter(one_night(40), "Party"),
  }
}

fn Chain.ask(self) -> Reply { @playa.sales.get("{@offer}/other_hotels") }

test "the hotels where a group makes more profit are suggested, and asking changes nothing" {
  with_server(() => {
    chain = open_chain([
      Plan.resort("Bacalar", 65),
      Plan.resort("Holbox", 70),
      Plan.resort("Cozumel", 62),
      Plan.resort("Tulum", 60),
    ])
    before = chain.playa.sales.get(chain.offer)
    expect before.json_at("evaluation.figures.profit") == "-118000.00"

    reply = chain.ask()
    expect suggested(reply) == ["Tulum 64000.00", "Cozumel 27600.00", "Bacalar -27000.00"]
    expect "/hotels/{reply.text_at("hotels.2.id")}" == chain.others[0].path
    expect reply.json_at("hotels.2.figures.displaced_income") == "105000.00"
    expect reply.json_at("hotels.2.figures.break_even_rate") == "2675.00"
    expect chain.playa.revenue.get("{chain.offer}/other_hotels").body == reply.body

    after = chain.playa.sales.get(chain.offer)
    expect standing(after) == "pending 1" and after.body == before.body
    expect chain.playa.listed("") == ["Party"] and chain.playa.held(june_2035(16)) == [0]
    for team in chain.others {
      expect team.listed("") == [] and team.held(june_2035(16)) == [0]
    }
  })
}

test "the suggestions follow the rooms that groups hold at the other hotels" {
  with_server(() => {
    chain = open_chain([Plan.resort("Tulum", 60), Plan.resort("Cozumel", 62)])
    tulum = chain.others[0]
    other = tulum.enter(one_night(5, rate: 20_000))
    expect suggested(chain.ask()) == ["Tulum 64000.00", "Cozumel 27600.00"]
    expect step(tulum.revenue, other, "approve").status() == 200
    expect suggested(chain.ask()) == ["Cozumel 27600.00", "Tulum -27000.00"]
    expect step(tulum.sales, other, "withdraw").status() == 200
    expect suggested(chain.ask()) == ["Tulum 64000.00", "Cozumel 27600.00"]

    // An expiry counts before it's saved.
    expect step(tulum.revenue, tulum.enter(one_night(61, rate: 20_000)), "approve").status() == 200
    expect suggested(chain.ask()) == ["Cozumel 27600.00"]
    wait(7 * day)
    expect suggested(chain.ask()) == ["Tulum 64000.00", "Cozumel 27600.00"]
  })
}

fn no_guests_until(day_of_june: Int) -> Forecast {
  Forecast { first_night: june_2035(1), last_night: june_2035(day_of_june), stays: [] }
}

test "no hotel is suggested that has another currency, too few rooms or a night with no forecast" {
  with_server(() => {
    chain = open_chain([
      Plan { ..Plan.resort("Miami", 60), currency: "USD" },
      Plan { ..Plan.resort("Casita").expecting([]), capacity: 39 },
      Plan { ..Plan.resort("Nuevo"), forecast: none },
      Plan { ..Plan.resort("Sisal"), forecast: no_guests_until(15) },
    ])
    expect chain.ask().status() == 200 and chain.ask().body == `{"hotels":[]}`

    // One more room, or one more night, is just enough.
    expect chain.playa.root.patch(chain.others[1].path, `{"capacity":40}`).status() == 200
    chain.others[3].save_forecast(no_guests_until(16))
    expect suggested(chain.ask()) == ["Casita 64000.00", "Sisal 64000.00"]
    longer = with_terms(group(june_2035(16), [40, 1], rate: 2000))
    expect step(chain.playa.sales, chain.offer, "revise", longer).status() == 200
    expect suggested(chain.ask()) == ["Casita 65600.00"]
  })
}

test "a suggestion has the figures that entering the same terms there shows" {
  with_server(() => {
    chain = open_chain([Plan { ..Plan.resort("Cozumel", 62), room_cost: 900 }])
    cozumel = chain.others[0]
    figures = `{"room_income":80000.00,"catering_income":0.00,"costs":36000.00,`
      + `"displaced_income":42000.00,"costs_saved":12600.00,"profit":14600.00,"break_even_rate":1635.00}`
    id = cozumel.path.trim_prefix("/hotels/")
    expect chain.ask().json_at("hotels")
      == `[{"id":"` + id + `","name":"Cozumel","figures":` + figures + "}]"
    expect cozumel.sales.get(cozumel.enter(one_night(40))).json_at("evaluation.figures") == figures
  })
}

test "if a group has no room at its own hotel, any profit will do" {
  with_server(() => {
    chain = open_chain([Plan.resort("Holbox", 100)], first: Plan { ..Plan.resort(), capacity: 30 })
    expect suggested(chain.ask()) == ["Holbox -664000.00"]
  })
}

test "just the five best hotels are suggested, and a tie goes to the one that was created first" {
  with_server(() => {
    tied = ["F", "E", "D", "C", "B", "A"].map(name => Plan.resort(name, 60))
    chain = open_chain(tied + [Plan { ..Plan.resort("G", 60), room_cost: 300 }])
    expect suggested(chain.ask())
      == ["G 68000.00", "F 64000.00", "E 64000.00", "D 64000.00", "C 64000.00"]
  })
}

test "other hotels are only suggested for an offer that's pending" {
  with_server(() => {
    chain = open_chain([Plan.resort("Tulum", 60)])
    (team, offer) = (chain.playa, chain.offer)
    expect team.sales.get("{team.path}/offers/none/other_hotels").status() == 404
    expect step(team.general, offer, "decline").status() == 200
    expect error_of(chain.ask()) == "409 wrong_status"
    expect step(team.sales, offer, "revise", with_terms(one_night(40))).status() == 200
    expect suggested(chain.ask()) == ["Tulum 64000.00"]

    expect counter(team.revenue, offer, one_night()).status() == 200
    expect error_of(chain.ask()) == "409 wrong_status"
    expect step(team.revenue, offer, "retract").status() == 200
    expect step(team.general, offer, "approve", stating(-118_000)).status() == 200
    expect error_of(chain.ask()) == "409 wrong_status"
    expect team.amend(offer, one_night(35)).text_at("amendment.status") == "pending"
    expect error_of(chain.ask()) == "409 wrong_status"

    // Those who can't read the offer aren't told its status.
    for outsider in [anonymous(), sign_up("ann"), team.root] {
      expect error_of(outsider.get("{offer}/other_hotels")) == error_of(outsider.get(offer))
    }
  })
}

test "a hotel isn't suggested once the day of arrival is over there" {
  with_server(() => {
    skip_to_2035(16)
    chain = open_chain([Plan.resort("Tulum", 60)], first: Plan {
      ..Plan.resort(),
      time_zone: "America/Tijuana",
    })

    wait(19h)  // It's 04:00 on 17 June in UTC, and 23:00 the day before in Cancun.
    expect suggested(chain.ask()) == ["Tulum 64000.00"]
    wait(2h)
    expect standing(chain.playa.sales.get(chain.offer)) == "pending 1"
    expect suggested(chain.ask()) == []
    wait(1h)
    expect error_of(chain.ask()) == "409 wrong_status"
  })
}

test "a hotel is only suggested to its own staff, whatever their role, and takes no place otherwise" {
  with_server(() => {
    chain = open_chain(["A", "B", "C", "D", "E", "F"].map(name => Plan.resort(name, 60)))
    expect chain.playa.root.delete("{chain.others[0].path}/staff/playa_sam").status() == 204
    appoint(chain.playa.root, chain.others[1].path, chain.playa.sales, :revenue_manager)
    expect suggested(chain.ask()) == ["B", "C", "D", "E", "F"].map(name => "{name} 64000.00")
    expect suggested(chain.playa.revenue.get("{chain.offer}/other_hotels"))[0] == "A 64000.00"

    // The administrator needs a role there too.
    appoint(chain.playa.root, chain.playa.path, chain.playa.root, :general_manager)
    expect suggested(chain.playa.root.get("{chain.offer}/other_hotels")) == []
  })
}

test "suggestions that are asked for while groups are approved take no rooms from them" {
  with_server(() => {
    chain = open_chain([Plan.resort("Tulum", 60)])
    tulum = chain.others[0]
    offers = [5, 95].map(rooms => tulum.enter(one_night(rooms, rate: 20_000)))
    replies = simulate(only: [], () => tasks.map_index(4, i => {
      if i < 2 { tulum.revenue.post("{offers[i]}/approve", `{"revision":1}`) } else { chain.ask() }
    }))

    expect replies.all(reply => reply.status() == 200) and tulum.held(june_2035(16)) == [100]
    for reply in replies[2..] {
      expect suggested(reply) is [] | ["Tulum 64000.00"] | ["Tulum -27000.00"]
    }

    expect suggested(chain.ask()) == []
  })
}
