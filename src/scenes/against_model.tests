// The running server beside the plain model, over generated sequences of requests.
import json
import server/scenarios { Reply, TestClient, day, wait }
import ../main { with_server }
import ../model {
  beds_of, forecast_of, Guests, Inn, Night, Nights, Party, priorities_by, room_cost, Worth,
}
import ../model_desk { Capacity, Days, Desk, Manager, Move, Stated }
import ../money { Money }
import ../priorities { Ranking }
import ../samples { march }
import ./helpers {
  appoint, counter, offer_body, open_hotel, restart, stating, step, Team, with_terms,
}

with scenarios

type Event =
  | enter(Party)
  | wait(Days)
  | resize(Capacity)
  | reforecast(List<Guests>)
  | rank(Ranking)
  | change_gils_role
  | crash

// Something may happen, and then someone makes a move on one of the last three offers. If
// `if_allowed` is set, they try the offers in turn for one that the model allows it on, so that
// most runs get past the first steps.
data Turn { event: Event?, move: Move, back: Back, if_allowed: Bool }
type Back = Int where 0 <= it <= 2
type Turns = List<Turn> where it.size <= 24

// The server and the model, side by side. `offers` has the path of each of the model's deals.
data Trial { team: Team, desk: Desk, offers: List<Text> = [] }

fn expect_outcome(reply: Reply, is_allowed: Bool) {
  expect reply.status() / 100 == if is_allowed { 2 } else { 4 }
}

fn Trial.happen(edit self, event: Event) {
  Team { path, root, sales, general, .. } = copy @team
  match event {
    :enter(party) => {
      reply = sales.post("{path}/offers", offer_body(party.terms()))
      expect_outcome(reply, @desk.enter(party))
      if reply.status() == 201 { @offers.push("{path}/offers/{reply.text_at("id")}") }
    }
    :wait(days) => if @desk.today <= 12 {
      wait(days * day)
      @desk.wait(days)
    }
    :resize(capacity) => {
      reply = root.patch(
        path,
        json.object().put("capacity", capacity).put("room_cost", room_cost).finish(),
      )
      expect_outcome(reply, @desk.resize(capacity))
    }
    :reforecast(guests) => {
      @team.save_forecast(forecast_of(guests))
      @desk.reforecast(guests)
    }
    :rank(ranking) => {
      expect_outcome(root.put("/priorities", json.encode(priorities_by(ranking))), true)
      @desk.inn.ranking = ranking
    }
    :change_gils_role => {
      @desk.is_gil_demoted = not @desk.is_gil_demoted
      appoint(
        root,
        path,
        general,
        if @desk.is_gil_demoted { :revenue_manager } else { :general_manager },
      )
    }
    :crash => restart()
  }
}

fn Team.manager(self, who: Manager) -> TestClient {
  if who == :gil { @general } else { @revenue }
}

fn Trial.min_profit(self, stated: Stated, at: Int, party: Party) -> Text {
  // With no room, it's refused whatever it says.
  profit = Money(@desk.worth_instead(at, party)?.profit else 0)
  match stated {
    :just_that => stating(profit)
    :far_less => stating(profit - 1_000)
    :nothing => ""
    :a_cent_more => stating(profit + 0.01)
  }
}

fn Trial.make(edit self, at: Int, move: Move) {
  offer = @offers[at]
  reply = match move {
    :approve(by, stated) => {
      party = @desk.deals[at].change?.party else @desk.deals[at].party
      step(@team.manager(by), offer, "approve", @min_profit(stated, at, party))
    }
    :counter(by, party, stated) => {
      counter(@team.manager(by), offer, party.terms(), @min_profit(stated, at, party))
    }
    :retract(by) => step(@team.manager(by), offer, "retract")
    :decline(by) => step(@team.manager(by), offer, "decline")
    :accept => step(@team.sales, offer, "accept")
    :revise(party) => step(@team.sales, offer, "revise", with_terms(party.terms()))
    :confirm => step(@team.sales, offer, "confirm")
    :withdraw => step(@team.sales, offer, "withdraw")
    :amend(party) => @team.amend(offer, party.terms())
    :drop_amendment => step(@team.sales, offer, "drop_amendment")
  }

  expect_outcome(reply, @desk.make(at, move))
}

fn expect_worth(listed: Reply, entry: Str, worth: Worth?) {
  expect listed.json_at("{entry}.has_room") == "{worth is not none}"
  known = worth else return
  expect listed.json_at("{entry}.figures.profit") == "{known.profit}.00"
  expect listed.json_at("{entry}.figures.displaced_income") == "{known.displaced_income}.00"
}

fn Trial.compare(self) {
  listed = @team.sales.get("{@team.path}/offers")
  expect listed.int_at("offers.size") == @desk.deals.size
  var losses = 0
  for i, deal in @desk.deals {
    expect listed.text_at("offers.{i}.status") == deal.stage.name
    expect listed.json_at("offers.{i}").contains("amendment") == (deal.change is not none)
    var worth: Worth? = none
    if deal.stage == :pending {
      worth = @desk.worth(deal.party)
      expect_worth(listed, "offers.{i}", worth)
    }

    if deal.change is some(change) {
      entry = "offers.{i}.amendment"
      expect listed.text_at("{entry}.status") == change.stage.name
      if change.stage != :pending { continue }
      current = @desk.worth_instead(i, deal.party) else panic("a hold fits")
      expect listed.json_at("{entry}.current_profit") == "{current.profit}.00"
      worth = @desk.worth_instead(i, change.party)
      expect_worth(listed, entry, worth)
    }

    if worth is some(known) and known.profit < 0 { losses += 1 }
  }

  expect @team.listed("goes_to=general_manager").size == losses

  expect @team.held(march(1), 13) == beds_of(@desk.held())[1..14]
}

fn start_trial(forecast: [Guests], parties: [Party]) -> Trial {
  var trial = Trial {
    team: open_hotel(),
    desk: Desk { inn: Inn { forecast, ranking: :stay_income } },
  }

  for event in [Event.resize(6), :reforecast(forecast), :rank(:stay_income)] { trial.happen(event) }

  for party in parties { trial.happen(:enter(party)) }

  trial
}

fn Trial.play(edit self, turns: Turns, last_forecast: [Guests]) {
  for Turn { event, move, back, if_allowed } in turns {
    if event is some(first) { @happen(first) }
    allowed = if if_allowed { @desk.first_allowing(move) } else { none }
    @make(allowed else @offers.size - 1 - back, move)
    @compare()
  }

  // Turns seldom accept a counter after its figures have moved, or stop on the day a hold ends.
  @happen(:reforecast(last_forecast))
  for at in 0..@offers.size { @make(at, :accept) }
  while @desk.today <= 12 {
    @compare()
    @happen(:wait(1))
  }
}

test "the server agrees with the plain model after every step" (
  forecast: List<Guests>,
  parties: [Party; 3],
  turns: Turns,
  last_forecast: List<Guests>,
) {
  set_time_limit(5m)
  with_server(() => {
    var trial = start_trial(forecast, parties)
    trial.play(turns, last_forecast)
  })
}

// Few turns get as far as an amendment by themselves, so these groups begin with one.
data Amended { held: Party, is_confirmed: Bool, wanted: Party, counter: Party? }

test "the server agrees with the plain model about amendments" (
  forecast: List<Guests>,
  groups: [Amended; 3],
  turns: Turns,
  last_forecast: List<Guests>,
) {
  set_time_limit(5m)
  with_server(() => {
    var trial = start_trial(forecast, groups.map(amended => amended.held))
    for at, amended in groups {
      trial.make(at, :approve(:gil, :just_that))
      if amended.is_confirmed { trial.make(at, :confirm) }
      trial.make(at, :amend(amended.wanted))
      if amended.counter is some(party) { trial.make(at, :counter(:gil, party, :just_that)) }
    }

    trial.play(turns, last_forecast)
  })
}

// Few turns change who has a room just after a day has ended, in a hotel that's full and has an
// offer that would show it. Here each day or two is followed by such a change, and each night has
// an offer.
type Upset =
  | nothing
  | approve(Party)
  | withdraw(Back)
  | amend(Back, Party)
  | resize(Capacity)
  | rank(Ranking)
  | reforecast

type Pause = Int where 0 <= it <= 3

fn Trial.upset(edit self, upset: Upset, forecast: [Guests]) {
  match upset {
    :nothing => {}
    :approve(party) => {
      @happen(:enter(Party { ..party, day: max(party.day, min(@desk.today, 10)) }))
      @make(@offers.size - 1, :approve(:gil, :just_that))
    }
    :withdraw(back) => @make(@offers.size - 1 - back, :withdraw)
    :amend(back, party) => {
      at = @offers.size - 1 - back
      @make(at, :amend(party))
      @compare()
      @make(at, :approve(:gil, :just_that))
    }
    :resize(capacity) => @happen(:resize(capacity))
    :rank(ranking) => @happen(:rank(ranking))
    :reforecast => @happen(:reforecast(copy forecast))
  }
}

test "the server agrees with the plain model about who came, whatever changes afterwards" (
  forecast: [Guests; 16],
  held: [(Party, Bool); 3],
  days: [(Pause, Upset); 7],
) {
  set_time_limit(5m)
  with_server(() => {
    night: Nights = [Night { rooms: 2, tens: 1 }]
    var trial =
      start_trial(forecast, List.filled_by(9, i => Party { day: i + 2, nights: night, meals: [] }))
    for (party, is_confirmed) in held {
      trial.upset(:approve(party), forecast)
      if is_confirmed { trial.make(trial.offers.size - 1, :confirm) }
    }

    for (pause, upset) in days {
      if pause > 0 { trial.happen(:wait(pause)) }
      trial.compare()
      trial.upset(upset, forecast)
      trial.compare()
    }
  })
}
