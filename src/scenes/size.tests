// Hotels with many offers, large offers or a long backlog.
import json
import sim
import server/scenarios { day, wait }
import ../forecast { Forecast }
import ../hotel { Rooms }
import ../main { with_server }
import ../samples { banquet, group, june, june_2035, march, stay }
import ../terms { Terms }
import ./helpers {
  counter, error_of, log_in, loyalty_first, offer_body, one_night, open_hotel, Plan, skip_to_2035,
  step, suggested, Team, until, with_terms,
}

with scenarios

// The bytes that the server asks for, over one request of each kind about two small offers. It
// leaves out a list, which copies each offer that it looks at, but only one at a time.
fn Team.cost_of_a_days_work(self, smaller: Rooms) -> Int {
  terms = group(june(12), [1], rate: 150)
  sim.bytes_allocated(() => {
    (signed, dropped) = (@enter(terms), @enter(terms))
    replies = [
      step(@revenue, signed, "decline"),
      step(@sales, signed, "revise", with_terms(terms)),
      counter(@revenue, signed, terms),
      step(@sales, signed, "accept"),
      step(@sales, signed, "confirm"),
      step(@revenue, dropped, "approve"),
      step(@sales, dropped, "withdraw"),
      @sales.get("{@path}/nights?from=2027-06-11"),
      @root.patch(@path, json.object().put("capacity", smaller).finish()),
    ]
    expect replies.all(reply => reply.status() == 200)
  })
}

// Depending on the order of the server's tasks, 128 KiB of one write may be counted with the next,
// and so with another day. The median leaves that out.
fn Team.usual_cost(self) -> Int {
  expect @root.patch(@path, `{"capacity":20}`).status() == 200
  List.filled_by(5, i => @cost_of_a_days_work(smaller: 19 - i)).sorted()[2]
}

test "no request takes more memory because a hotel's other offers have more text" {
  steps = ["approve", "confirm", "withdraw"]
  steps_taken = each(0..=3)
  with_server(() => {
    (plain, lavish) = (open_hotel(Plan { name: "Plain" }), open_hotel(Plan { name: "Lavish" }))
    for (team, terms) in [(plain, group(june(12), [1], rate: 150)), (lavish, banquet())] {
      for _ in 0..5 {
        offer = team.enter(terms)
        for verb in steps[..steps_taken] {
          by = if verb == "approve" { team.revenue } else { team.sales }
          expect step(by, offer, verb).status() == 200
        }
      }
    }

    // This is less than one copy of one catering list.
    expect lavish.usual_cost() - plain.usual_cost() < 80_000
  })
}

test "a hotel that's at its quota refuses only its own staff, and only until an offer closes" {
  set_time_limit(5m)
  with_server(() => {
    (full, other) = (open_hotel(), open_hotel(Plan { name: "Sierra" }))
    terms = group(june(12), [1], rate: 150)
    refusal = other.sales.post("{full.path}/offers", offer_body(terms))
    offers = List.filled_by(1_000, _ => full.enter(terms))
    expect full.sales.post("{full.path}/offers", offer_body(terms)).status() == 409

    again = other.sales.post("{full.path}/offers", offer_body(terms))
    expect again.status() == 404 and again.body == refusal.body
    _ = other.enter(terms)

    expect step(full.sales, offers[0], "withdraw").status() == 200
    _ = full.enter(terms)
  })
}

test "a hotel that's at its quota is still suggested" {
  set_time_limit(5m)
  with_server(() => {
    playa = open_hotel(Plan.resort())
    tulum = playa.open_sister(Plan.resort("Tulum", 60))
    for _ in 0..1_000 { _ = tulum.enter(one_night()) }
    offer = playa.enter(one_night(40))
    expect playa.profit(offer) == "-118000.00"
    expect suggested(playa.sales.get("{offer}/other_hotels")) == ["Tulum 64000.00"]
    expect tulum.sales.post("{tulum.path}/offers", offer_body(one_night(40))).status() == 409
  })
}

test "a confirmed offer's amendment takes a place in the quota, until it lapses" {
  set_time_limit(5m)
  with_server(() => {
    team = open_hotel(Plan.resort())
    (first, second) = (team.confirmed_party(), team.enter(one_night(day_of_june: 23)))
    _ = step(team.revenue, second, "approve")
    _ = step(team.sales, second, "confirm")
    for _ in 1..1_000 { _ = team.enter(one_night()) }
    today = group(march(1), [30], rate: 2000)
    for _ in 0..2 { expect team.amend(first, today).status() == 200 }
    refusal = team.sales.post("{team.path}/offers", offer_body(one_night()))
    expect refusal.status() == 409
    expect error_of(team.amend(second, one_night(25))) == error_of(refusal)

    wait(day)
    expect team.amend(second, one_night(25)).status() == 200
    expect error_of(team.amend(first, one_night(25))) == error_of(refusal)
  })
}

type Write = entry | step | resize

test "each write that saves expiries works after a whole quota of large offers expire together" {
  set_time_limit(10m)
  write = each(Write.all)
  with_server(() => {
    team = open_hotel()
    today = Terms { ..banquet(), arrival: march(1) }
    later = team.enter(group(june(12), [1], rate: 150))
    for i in 1..1_000 {
      offer = team.enter(today)
      if i <= 5 { expect step(team.revenue, offer, "approve").status() == 200 }
      if i > 994 { expect counter(team.revenue, offer, today).status() == 200 }
    }

    wait(day)
    match write {
      :entry => _ = team.enter(group(june(12), [1], rate: 150))
      :step => expect step(team.revenue, later, "approve").status() == 200
      :resize => expect team.root.patch(team.path, `{"capacity":1}`).status() == 200
    }

    // The expiries were saved, so they outlast a clock that's set back.
    scenarios.move_clock(-day)
    expect team.listed("status=countered") == []
    expect team.held(march(1)) == [0]
  })
}

test "a hotel keeps working after a whole quota of large amendments lapse together" {
  set_time_limit(10m)
  with_server(() => {
    team = open_hotel()
    expect team.root.patch(team.path, `{"capacity":1000}`).status() == 200
    for _ in 0..1_000 {
      offer = team.enter(banquet())
      expect team.revenue.post("{offer}/approve", `{"revision":1}`).status() == 200
      expect team.sales.post("{offer}/confirm", `{"revision":2}`).status() == 200
      more = with_terms(Terms { ..banquet(), arrival: march(1) })
      expect team.sales.post("{offer}/amend", "\{\"revision\":3{more}}").status() == 200
    }

    wait(day)
    _ = team.enter(group(june(13), [1], rate: 150))
    expect team.held(june(11), 3) == [0, 1_000, 0]
  })
}

test "days are settled by their own holds, when there are too many for one change" {
  is_patched = each(false, true)
  with_server(() => {
    // Each day, two guests want to stay until 31 August, and one more hold on that night expires.
    skip_to_2035(1)
    team = open_hotel(Plan.resort().expecting([]))
    expect team.root.patch(team.path, `{"capacity":80}`).status() == 200
    for day_of_june in 3..83 {
      hold = team.enter(one_night(1, day_of_june: 92))
      end = until("{june_2035(day_of_june)}T17:00:00Z")
      expect step(team.revenue, hold, "approve", end).status() == 200
    }

    stays = List.filled_by(80, i => stay(june_2035(i + 3), nights: 90 - i, rooms: 2, rate: 3000))
    team.save_forecast(Forecast { first_night: june_2035(1), last_night: june_2035(92), stays })
    offer = team.enter(one_night(80, day_of_june: 92))
    scenarios.kill()
    scenarios.move_clock(85 * day)
    scenarios.start([])

    later = Team { ..team, root: log_in("root"), sales: log_in("playa_sam") }
    one_each = stays.map(stay => "1 from {stay.arrival}")
    expect later.displaced(offer) == one_each
    if is_patched {
      expect later.root.patch(team.path, `{"room_cost":1}`).status() == 200
    } else {
      expect later.root.put("/priorities", loyalty_first).status() == 200
    }

    expect later.displaced(offer) == one_each
  })
}
