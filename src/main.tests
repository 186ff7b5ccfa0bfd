// These tests run the real server on a simulated network, disk and clock. Each begins on Monday
// 2027-03-01, just after 09:00 UTC.
import json
import sim
import tasks
import server/access_test { Customer }
import server/request_search
import server/scenarios { Reply, TestClient, day, wait }
import server/two_worlds
import ./forecast { Forecast }
import ./hotel { Rooms }
import ./model {
  beds_of, forecast_of, Guests, Inn, Night, Nights, Party, priorities_by, room_cost, Worth,
}
import ./model_desk { Capacity, Days, Desk, Manager, Move, Stated }
import ./money { Money }
import ./priorities { Ranking }
import ./samples { banquet, group, june, june_2035, march, stay }
import ./terms { Terms }
import ./scenes/helpers {
  add_hotel, appoint, approve_once, busy_week, counter, error_of, log_in, loyalty_first, month_from,
  offer_body, one_night, open_hotel, Plan, restart, sign_up, skip_to_2035, standing, stating, step,
  suggested, Team, until, with_terms,
}

with scenarios

pub fn with_server(scene: fn()) {
  scenarios.run(main, settings: ["ADMIN_NAME=root", "ADMIN_PASSWORD=root password"], scene)
}

// ## Size

// The bytes that the server asks for, over one request of each kind about two small offers. It
// leaves out a list, which copies each offer that it looks at, but only one at a time.
fn Team.cost_of_a_days_work(self, smaller: Rooms) -> Int {
  terms = group(june(12), [1], rate: 150)
  sim.bytes_allocated(() => {
    (signed, dropped) = (@enter(terms), @enter(terms))
    replies = [
      step(@revenue, signed, "decline"),
      step(@sales, signed, "revise", with_terms(terms)),
      counter(@revenue, signed, terms),
      step(@sales, signed, "accept"),
      step(@sales, signed, "confirm"),
      step(@revenue, dropped, "approve"),
      step(@sales, dropped, "withdraw"),
      @sales.get("{@path}/nights?from=2027-06-11"),
      @root.patch(@path, json.object().put("capacity", smaller).finish()),
    ]
    expect replies.all(reply => reply.status() == 200)
  })
}

// Depending on the order of the server's tasks, 128 KiB of one write may be counted with the next,
// and so with another day. The median leaves that out.
fn Team.usual_cost(self) -> Int {
  expect @root.patch(@path, `{"capacity":20}`).status() == 200
  List.filled_by(5, i => @cost_of_a_days_work(smaller: 19 - i)).sorted()[2]
}

test "no request takes more memory because a hotel's other offers have more text" {
  steps = ["approve", "confirm", "withdraw"]
  steps_taken = each(0..=3)
  with_server(() => {
    (plain, lavish) = (open_hotel(Plan { name: "Plain" }), open_hotel(Plan { name: "Lavish" }))
    for (team, terms) in [(plain, group(june(12), [1], rate: 150)), (lavish, banquet())] {
      for _ in 0..5 {
        offer = team.enter(terms)
        for verb in steps[..steps_taken] {
          by = if verb == "approve" { team.revenue } else { team.sales }
          expect step(by, offer, verb).status() == 200
        }
      }
    }

    // This is less than one copy of one catering list.
    expect lavish.usual_cost() - plain.usual_cost() < 80_000
  })
}

test "a hotel that's at its quota refuses only its own staff, and only until an offer closes" {
  set_time_limit(5m)
  with_server(() => {
    (full, other) = (open_hotel(), open_hotel(Plan { name: "Sierra" }))
    terms = group(june(12), [1], rate: 150)
    refusal = other.sales.post("{full.path}/offers", offer_body(terms))
    offers = List.filled_by(1_000, _ => full.enter(terms))
    expect full.sales.post("{full.path}/offers", offer_body(terms)).status() == 409

    again = other.sales.post("{full.path}/offers", offer_body(terms))
    expect again.status() == 404 and again.body == refusal.body
    _ = other.enter(terms)

    expect step(full.sales, offers[0], "withdraw").status() == 200
    _ = full.enter(terms)
  })
}

test "a confirmed offer's amendment takes a place in the quota, until it lapses" {
  set_time_limit(5m)
  with_server(() => {
    team = open_hotel(Plan.resort())
    (first, second) = (team.confirmed_party(), team.enter(one_night(day_of_june: 23)))
    _ = step(team.revenue, second, "approve")
    _ = step(team.sales, second, "confirm")
    for _ in 1..1_000 { _ = team.enter(one_night()) }
    today = group(march(1), [30], rate: 2000)
    for _ in 0..2 { expect team.amend(first, today).status() == 200 }
    refusal = team.sales.post("{team.path}/offers", offer_body(one_night()))
    expect refusal.status() == 409
    expect error_of(team.amend(second, one_night(25))) == error_of(refusal)

    wait(day)
    expect team.amend(second, one_night(25)).status() == 200
    expect error_of(team.amend(first, one_night(25))) == error_of(refusal)
  })
}

type Write = entry | step | resize

test "each write that saves expiries works after a whole quota of large offers expire together" {
  set_time_limit(10m)
  write = each(Write.all)
  with_server(() => {
    team = open_hotel()
    today = Terms { ..banquet(), arrival: march(1) }
    later = team.enter(group(june(12), [1], rate: 150))
    for i in 1..1_000 {
      offer = team.enter(today)
      if i <= 5 { expect step(team.revenue, offer, "approve").status() == 200 }
      if i > 994 { expect counter(team.revenue, offer, today).status() == 200 }
    }

    wait(day)
    match write {
      :entry => _ = team.enter(group(june(12), [1], rate: 150))
      :step => expect step(team.revenue, later, "approve").status() == 200
      :resize => expect team.root.patch(team.path, `{"capacity":1}`).status() == 200
    }

    // The expiries were saved, so they outlast a clock that's set back.
    scenarios.move_clock(-day)
    expect team.listed("status=countered") == []
    expect team.held(march(1)) == [0]
  })
}

test "a hotel keeps working after a whole quota of large amendments lapse together" {
  set_time_limit(10m)
  with_server(() => {
    team = open_hotel()
    expect team.root.patch(team.path, `{"capacity":1000}`).status() == 200
    for _ in 0..1_000 {
      offer = team.enter(banquet())
      expect team.revenue.post("{offer}/approve", `{"revision":1}`).status() == 200
      expect team.sales.post("{offer}/confirm", `{"revision":2}`).status() == 200
      more = with_terms(Terms { ..banquet(), arrival: march(1) })
      expect team.sales.post("{offer}/amend", "\{\"revision\":3{more}}").status() == 200
    }

    wait(day)
    _ = team.enter(group(june(13), [1], rate: 150))
    expect team.held(june(11), 3) == [0, 1_000, 0]
  })
}

test "days are settled by their own holds, when there are too many for one change" {
  is_patched = each(false, true)
  with_server(() => {
    // Each day, two guests want to stay until 31 August, and one more hold on that night expires.
    skip_to_2035(1)
    team = open_hotel(Plan.resort().expecting([]))
    expect team.root.patch(team.path, `{"capacity":80}`).status() == 200
    for day_of_june in 3..83 {
      hold = team.enter(one_night(1, day_of_june: 92))
      end = until("{june_2035(day_of_june)}T17:00:00Z")
      expect step(team.revenue, hold, "approve", end).status() == 200
    }

    stays = List.filled_by(80, i => stay(june_2035(i + 3), nights: 90 - i, rooms: 2, rate: 3000))
    team.save_forecast(Forecast { first_night: june_2035(1), last_night: june_2035(92), stays })
    offer = team.enter(one_night(80, day_of_june: 92))
    scenarios.kill()
    scenarios.move_clock(85 * day)
    scenarios.start([])

    later = Team { ..team, root: log_in("root"), sales: log_in("playa_sam") }
    one_each = stays.map(stay => "1 from {stay.arrival}")
    expect later.displaced(offer) == one_each
    if is_patched {
      expect later.root.patch(team.path, `{"room_cost":1}`).status() == 200
    } else {
      expect later.root.put("/priorities", loyalty_first).status() == 200
    }

    expect later.displaced(offer) == one_each
  })
}

// ## Against the plain model

type Event =
  | enter(Party)
  | wait(Days)
  | resize(Capacity)
  | reforecast(List<Guests>)
  | rank(Ranking)
  | change_gils_role
  | crash

// Something may happen, and then someone makes a move on one of the last three offers. If
// `if_allowed` is set, they try the offers in turn for one that the model allows it on, so that
// most runs get past the first steps.
data Turn { event: Event?, move: Move, back: Back, if_allowed: Bool }
type Back = Int where 0 <= it <= 2
type Turns = List<Turn> where it.size <= 24

// The server and the model, side by side. `offers` has the path of each of the model's deals.
data Trial { team: Team, desk: Desk, offers: List<Text> = [] }

fn expect_outcome(reply: Reply, is_allowed: Bool) {
  expect reply.status() / 100 == if is_allowed { 2 } else { 4 }
}

fn Trial.happen(edit self, event: Event) {
  Team { path, root, sales, general, .. } = copy @team
  match event {
    :enter(party) => {
      reply = sales.post("{path}/offers", offer_body(party.terms()))
      expect_outcome(reply, @desk.enter(party))
      if reply.status() == 201 { @offers.push("{path}/offers/{reply.text_at("id")}") }
    }
    :wait(days) => if @desk.today <= 12 {
      wait(days * day)
      @desk.wait(days)
    }
    :resize(capacity) => {
      reply = root.patch(
        path,
        json.object().put("capacity", capacity).put("room_cost", room_cost).finish(),
      )
      expect_outcome(reply, @desk.resize(capacity))
    }
    :reforecast(guests) => {
      @team.save_forecast(forecast_of(guests))
      @desk.reforecast(guests)
    }
    :rank(ranking) => {
      expect_outcome(root.put("/priorities", json.encode(priorities_by(ranking))), true)
      @desk.inn.ranking = ranking
    }
    :change_gils_role => {
      @desk.is_gil_demoted = not @desk.is_gil_demoted
      appoint(
        root,
        path,
        general,
        if @desk.is_gil_demoted { :revenue_manager } else { :general_manager },
      )
    }
    :crash => restart()
  }
}

fn Team.manager(self, who: Manager) -> TestClient {
  if who == :gil { @general } else { @revenue }
}

fn Trial.min_profit(self, stated: Stated, at: Int, party: Party) -> Text {
  // With no room, it's refused whatever it says.
  profit = Money(@desk.worth_instead(at, party)?.profit else 0)
  match stated {
    :just_that => stating(profit)
    :far_less => stating(profit - 1_000)
    :nothing => ""
    :a_cent_more => stating(profit + 0.01)
  }
}

fn Trial.make(edit self, at: Int, move: Move) {
  offer = @offers[at]
  reply = match move {
    :approve(by, stated) => {
      party = @desk.deals[at].change?.party else @desk.deals[at].party
      step(@team.manager(by), offer, "approve", @min_profit(stated, at, party))
    }
    :counter(by, party, stated) => {
      counter(@team.manager(by), offer, party.terms(), @min_profit(stated, at, party))
    }
    :retract(by) => step(@team.manager(by), offer, "retract")
    :decline(by) => step(@team.manager(by), offer, "decline")
    :accept => step(@team.sales, offer, "accept")
    :revise(party) => step(@team.sales, offer, "revise", with_terms(party.terms()))
    :confirm => step(@team.sales, offer, "confirm")
    :withdraw => step(@team.sales, offer, "withdraw")
    :amend(party) => @team.amend(offer, party.terms())
    :drop_amendment => step(@team.sales, offer, "drop_amendment")
  }

  expect_outcome(reply, @desk.make(at, move))
}

fn expect_worth(listed: Reply, entry: Str, worth: Worth?) {
  expect listed.json_at("{entry}.has_room") == "{worth is not none}"
  known = worth else return
  expect listed.json_at("{entry}.figures.profit") == "{known.profit}.00"
  expect listed.json_at("{entry}.figures.displaced_income") == "{known.displaced_income}.00"
}

fn Trial.compare(self) {
  listed = @team.sales.get("{@team.path}/offers")
  expect listed.int_at("offers.size") == @desk.deals.size
  var losses = 0
  for i, deal in @desk.deals {
    expect listed.text_at("offers.{i}.status") == deal.stage.name
    expect listed.json_at("offers.{i}").contains("amendment") == (deal.change is not none)
    var worth: Worth? = none
    if deal.stage == :pending {
      worth = @desk.worth(deal.party)
      expect_worth(listed, "offers.{i}", worth)
    }

    if deal.change is some(change) {
      entry = "offers.{i}.amendment"
      expect listed.text_at("{entry}.status") == change.stage.name
      if change.stage != :pending { continue }
      current = @desk.worth_instead(i, deal.party) else panic("a hold fits")
      expect listed.json_at("{entry}.current_profit") == "{current.profit}.00"
      worth = @desk.worth_instead(i, change.party)
      expect_worth(listed, entry, worth)
    }

    if worth is some(known) and known.profit < 0 { losses += 1 }
  }

  expect @team.listed("goes_to=general_manager").size == losses

  expect @team.held(march(1), 13) == beds_of(@desk.held())[1..14]
}

fn start_trial(forecast: [Guests], parties: [Party]) -> Trial {
  var trial = Trial {
    team: open_hotel(),
    desk: Desk { inn: Inn { forecast, ranking: :stay_income } },
  }

  for event in [Event.resize(6), :reforecast(forecast), :rank(:stay_income)] { trial.happen(event) }

  for party in parties { trial.happen(:enter(party)) }

  trial
}

fn Trial.play(edit self, turns: Turns, last_forecast: [Guests]) {
  for Turn { event, move, back, if_allowed } in turns {
    if event is some(first) { @happen(first) }
    allowed = if if_allowed { @desk.first_allowing(move) } else { none }
    @make(allowed else @offers.size - 1 - back, move)
    @compare()
  }

  // Turns seldom accept a counter after its figures have moved, or stop on the day a hold ends.
  @happen(:reforecast(last_forecast))
  for at in 0..@offers.size { @make(at, :accept) }
  while @desk.today <= 12 {
    @compare()
    @happen(:wait(1))
  }
}

test "the server agrees with the plain model after every step" (
  forecast: List<Guests>,
  parties: [Party; 3],
  turns: Turns,
  last_forecast: List<Guests>,
) {
  set_time_limit(5m)
  with_server(() => {
    var trial = start_trial(forecast, parties)
    trial.play(turns, last_forecast)
  })
}

// Few turns get as far as an amendment by themselves, so these groups begin with one.
data Amended { held: Party, is_confirmed: Bool, wanted: Party, counter: Party? }

test "the server agrees with the plain model about amendments" (
  forecast: List<Guests>,
  groups: [Amended; 3],
  turns: Turns,
  last_forecast: List<Guests>,
) {
  set_time_limit(5m)
  with_server(() => {
    var trial = start_trial(forecast, groups.map(amended => amended.held))
    for at, amended in groups {
      trial.make(at, :approve(:gil, :just_that))
      if amended.is_confirmed { trial.make(at, :confirm) }
      trial.make(at, :amend(amended.wanted))
      if amended.counter is some(party) { trial.make(at, :counter(:gil, party, :just_that)) }
    }

    trial.play(turns, last_forecast)
  })
}

// Few turns change who has a room just after a day has ended, in a hotel that's full and has an
// offer that would show it. Here each day or two is followed by such a change, and each night has
// an offer.
type Upset =
  | nothing
  | approve(Party)
  | withdraw(Back)
  | amend(Back, Party)
  | resize(Capacity)
  | rank(Ranking)
  | reforecast

type Pause = Int where 0 <= it <= 3

fn Trial.upset(edit self, upset: Upset, forecast: [Guests]) {
  match upset {
    :nothing => {}
    :approve(party) => {
      @happen(:enter(Party { ..party, day: max(party.day, min(@desk.today, 10)) }))
      @make(@offers.size - 1, :approve(:gil, :just_that))
    }
    :withdraw(back) => @make(@offers.size - 1 - back, :withdraw)
    :amend(back, party) => {
      at = @offers.size - 1 - back
      @make(at, :amend(party))
      @compare()
      @make(at, :approve(:gil, :just_that))
    }
    :resize(capacity) => @happen(:resize(capacity))
    :rank(ranking) => @happen(:rank(ranking))
    :reforecast => @happen(:reforecast(copy forecast))
  }
}

test "the server agrees with the plain model about who came, whatever changes afterwards" (
  forecast: [Guests; 16],
  held: [(Party, Bool); 3],
  days: [(Pause, Upset); 7],
) {
  set_time_limit(5m)
  with_server(() => {
    night: Nights = [Night { rooms: 2, tens: 1 }]
    var trial =
      start_trial(forecast, List.filled_by(9, i => Party { day: i + 2, nights: night, meals: [] }))
    for (party, is_confirmed) in held {
      trial.upset(:approve(party), forecast)
      if is_confirmed { trial.make(trial.offers.size - 1, :confirm) }
    }

    for (pause, upset) in days {
      if pause > 0 { trial.happen(:wait(pause)) }
      trial.compare()
      trial.upset(upset, forecast)
      trial.compare()
    }
  })
}

// ## Faults

test "an expired hold doesn't come back if the clock is set back after its rooms were given away" {
  with_server(() => {
    team = open_hotel()
    (first, second) =
      (team.enter(group(june(12), [7], rate: 80)), team.enter(group(june(12), [6], rate: 80)))
    _ = step(team.revenue, first, "approve")
    wait(7 * day)
    expect step(team.revenue, second, "approve").status() == 200
    scenarios.move_clock(-2 * day)
    expect team.sales.get(first).text_at("status") == "expired"
    expect team.held(june(11), 3) == [0, 6, 0]
  })
}

test "an approval, an accepted counter and a smaller hotel can't all have the same rooms" {
  with_server(() => {
    team = open_hotel()
    (first, second) =
      (team.enter(group(june(12), [6], rate: 80)), team.enter(group(june(12), [6], rate: 80)))
    _ = counter(team.revenue, second, group(june(12), [6], rate: 90))
    statuses = simulate(only: [], () => tasks.map_index(3, i => match i {
      0 => team.general.post("{first}/approve", `{"revision":1}`).status()
      1 => team.sales.post("{second}/accept", `{"revision":2}`).status()
      else => team.root.patch(team.path, `{"capacity":5}`).status()
    }))

    expect statuses.sorted() == [200, 409, 409]
  })
}

test "of a retraction and an acceptance at once, just one is done, and it outlasts any fault" {
  set_time_limit(5m)
  with_server(() => {
    team = open_hotel()
    offer = team.enter(group(june(12), [6], rate: 80))
    expect counter(team.revenue, offer, group(june(12), [4], rate: 90)).status() == 200
    send = [(team.revenue, "retract"), (team.sales, "accept")]
    replies =
      simulate(() => tasks.map(send, ((by, verb)) => by.post("{offer}/{verb}", `{"revision":2}`)))
    if replies[0].end is :status(200) { expect team.listed("status=pending") == ["Wedding"] }
    if replies[1].end is :status(200) { expect team.listed("status=approved") == ["Wedding"] }

    // Both try again, in case neither got through.
    for (by, verb) in send { _ = by.post("{offer}/{verb}", `{"revision":2}`) }
    after = team.sales.get(offer)
    expect after.int_at("revision") == 3
    expect team.held(june(11), 3)
      == [0, if after.text_at("status") == "approved" { 4 } else { 0 }, 0]
  })
}

test "of two amendments and an offer that want the same spare rooms at once, just one gets them" {
  with_server(() => {
    team = open_hotel()
    offers = [3, 3, 4].map(rooms => team.enter(group(june(12), [rooms], rate: 80)))
    for offer in offers[..2] {
      expect step(team.revenue, offer, "approve").status() == 200
      expect team.amend(offer, group(june(12), [7], rate: 80)).status() == 200
    }

    expect counter(team.revenue, offers[1], group(june(12), [7], rate: 90)).status() == 200
    statuses = simulate(only: [], () => tasks.map_index(3, i => match i {
      0 => team.general.post("{offers[0]}/approve", `{"revision":3}`).status()
      1 => team.sales.post("{offers[1]}/accept", `{"revision":4}`).status()
      else => team.revenue.post("{offers[2]}/approve", `{"revision":1}`).status()
    }))

    expect statuses.sorted() == [200, 409, 409] and team.held(june(11), 3) == [0, 10, 0]
  })
}

test "if an amendment is approved and dropped at once, a group has one set of rooms after any fault" {
  set_time_limit(5m)
  with_server(() => {
    team = open_hotel()
    offer = team.enter(group(june(11), [6], rate: 80))
    expect step(team.revenue, offer, "approve").status() == 200
    expect team.amend(offer, group(june(13), [4], rate: 80)).status() == 200
    (kept, moved) = ([6, 0, 0], [0, 0, 4])
    send = [(team.revenue, "approve"), (team.sales, "drop_amendment")]
    replies =
      simulate(() => tasks.map(send, ((by, verb)) => by.post("{offer}/{verb}", `{"revision":3}`)))
    if replies[0].end is :status(200) { expect team.held(june(11), 3) == moved }
    if replies[1].end is :status(200) { expect team.held(june(11), 3) == kept }

    // Both try again, in case neither got through.
    for (by, verb) in send { _ = by.post("{offer}/{verb}", `{"revision":3}`) }
    after = team.sales.get(offer)
    expect standing(after) == "approved 4" and not after.contains("amendment")
    expect team.held(june(11), 3)
      == if after.text_at("terms.arrival") == "2027-06-13" { moved } else { kept }
  })
}

// This runs many times, with a crash, a power loss or a disk fault at each write in turn.
test "whatever fails, an acknowledged approval is kept and no night is oversold" {
  set_time_limit(5m)
  with_server(() => {
    team = open_hotel()
    offers = List.filled_by(3, _ => team.enter(group(june(12), [4], rate: 80)))
    replies = simulate(() => tasks.map_index(3, i => approve_once(team.revenue, offers[i])))
    for i, reply in replies {
      if reply.end is :status(200) {
        expect team.sales.get(offers[i]).text_at("status") == "approved"
      }
    }

    // A manager who got no reply tries again.
    expect offers.map(offer => approve_once(team.revenue, offer).status()).sorted()
      == [200, 200, 409]
    expect team.held(june(11), 3) == [0, 8, 0]
  })
}

// ## Every route
// These two find the routes by themselves, including any that's added later. If one of them can't
// make a request work, send that route one in the set-up.

// A customer here is a hotel, with a sister that one of its staff also works at. Its offers go
// through every step.
fn set_up_customer(name: Str) -> Customer {
  team = open_hotel(Plan.busy(name))
  spare = sign_up("{name}_spare")
  appoint(team.root, team.path, spare, :general_manager)
  sister = add_hotel(team.root, Plan { name: "{name} annex" })
  appoint(team.root, sister, team.general, :general_manager)
  _ = team.general.put("{sister}/forecast", json.encode(month_from(june(1), [busy_week(6)])))
  signed = team.enter(group(june(12), [4], rate: 150), "{name} wedding")
  _ = step(team.general, signed, "decline")
  _ = step(team.sales, signed, "revise", with_terms(group(june(12), [4], rate: 300)))
  _ = counter(team.revenue, signed, group(june(12), [4], rate: 700))
  _ = step(team.sales, signed, "accept")
  _ = step(team.sales, signed, "confirm")
  dropped = team.enter(group(june(12), [4], rate: 150), "{name} reunion")
  _ = step(team.general, dropped, "approve", stating(-2200))
  _ = step(team.sales, dropped, "withdraw")
  waiting = team.enter(group(june(12), [4], rate: 150), "{name} retreat")
  expect suggested(team.general.get("{waiting}/other_hotels")) == ["{name} annex 600.00"]
  _ = counter(team.revenue, waiting, group(june(12), [4], rate: 700))
  _ = step(team.revenue, waiting, "retract")
  _ = team.amend(signed, group(june(12), [5], rate: 700))
  _ = step(team.sales, signed, "drop_amendment")
  _ = team.amend(signed, group(june(12), [3], rate: 700))
  _ = team.held(june(11), 3)

  offer = "/hotels/:hotel/offers/:id"
  decisions = ["approve", "counter", "retract", "decline"].map(verb => "{offer}/{verb}").join(" ")
  Customer {
    people: [team.general, team.revenue, team.sales],
    staff: [team.root],
    staff_only: [
      "POST /hotels",
      "PATCH /hotels/:hotel",
      "/hotels/:hotel/staff/*",
      "PUT /priorities",
    ],
    refused: [
      (team.sales, "{offer}/approve"),
      (team.sales, "{offer}/counter"),
      (team.sales, "{offer}/retract"),
      (team.sales, "{offer}/decline"),
      (team.sales, "PUT /hotels/:hotel/forecast"),
      (team.revenue, "POST /hotels/:hotel/offers/* except {decisions}"),
      (team.general, "POST /hotels/:hotel/offers/* except {decisions}"),
    ],
    leavers: [(spare, team.root.new_request("DELETE", "{team.path}/staff/{name}_spare", ""))],
  }
}

test "each route keeps hotels apart, and refuses the wrong roles" {
  set_time_limit(5m)
  access_test.run(with_server, set_up_customer, [:shared_reply("GET /priorities")])
}

test "another hotel's staff can't tell that a hotel has a forecast, offers or holds" {
  set_time_limit(5m)
  two_worlds.run(with_server, worlds => {
    root = log_in("root")
    (playa, sierra) = (add_hotel(root, Plan {}), add_hotel(root, Plan { name: "Sierra" }))
    (sam, gil, ann) = (sign_up("sam"), sign_up("gil"), sign_up("ann"))
    appoint(root, playa, sam, :sales)
    appoint(root, playa, gil, :general_manager)
    appoint(root, sierra, ann, :sales)
    forecast = json.encode(month_from(june(1), [busy_week()]))
    body = offer_body(group(june(12), [7], rate: 150))
    approved = worlds.secretly(sam, [ann], () => {
      expect gil.put("{playa}/forecast", forecast).status() == 204
      id = sam.post("{playa}/offers", body).text_at("id")
      gil.post("{playa}/offers/{id}/approve", `{"revision":1,"min_profit":-3850}`)
    })

    // Her group has no room, so with a role at the other hotel she'd be told of it.
    expect root.patch(sierra, `{"capacity":0}`).status() == 200
    small = ann.post("{sierra}/offers", offer_body(group(june(12), [3], rate: 150))).text_at("id")
    expect suggested(ann.get("{sierra}/offers/{small}/other_hotels")) == []
    expect root.patch(sierra, `{"capacity":10}`).status() == 200

    expect ann.post("{sierra}/offers", body).status() == 201
    for hotel in [playa, sierra] {
      for verb in ["accept", "confirm", "drop_amendment"] {
        path = "{hotel}/offers/{approved.text_at("id")}/{verb}"
        expect ann.post(path, `{"revision":2}`).status() == 404
      }
    }

    worlds.also_get([sierra, playa].map(hotel => "{hotel}/nights?from=2027-06-11&count=3"))
  })
}

// This sends thousands of generated requests, and fails if one breaks a rule in rules.stet, causes
// a panic or gets a 500.
test "no sequence of requests breaks a rule" (seed: request_search.Seed) {
  request_search.run(with_server, seed, set_up_customer)
}
