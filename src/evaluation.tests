import ./forecast { Forecast }
import ./hotel { Hotel }
import ./model { Guests, Inn, MarchDay, Party }
import ./priorities { Ranking }
import ./samples { group, june, market_of, playa, stay }
import ./terms { Catering }

const busy_week = [stay(june(9), nights: 7, rooms: 10, rate: 100)]

test "a deal's figures count its catering and the cost of each occupied room" {
  forecast = Forecast { first_night: june(1), last_night: june(30), stays: copy busy_week }
  market =
    Market(Hotel { ..playa, room_cost: 20 }, [], forecast, copy busy_week, june(1).day_number())
  dinner = Catering { item: "Dinner", income: 1_000, cost: 400 }
  expect evaluate(market, Terms { ..group(june(12), [3], rate: 150), catering: [dinner] })
    == Figures {
      room_income: 450,
      catering_income: 1_000,
      costs: 460,
      displaced_income: 2_100,
      costs_saved: 420,
      profit: -690,
      break_even_rate: 380,
    }
}

test "the break-even rate is rounded up, and a deal that just breaks even doesn't lose money" {
  market = market_of(busy_week)
  expect evaluate(market, group(june(11), [1, 1, 1], rate: 1))?.break_even_rate == 233.34
  expect evaluate(market, group(june(11), [1, 1, 1], rate: 233.33))?.loses_money() == true
  expect evaluate(market, group(june(12), [1], rate: 700))?.loses_money() == false
}

test "rooms can be free if the catering pays for them" {
  dinner = Catering { item: "Dinner", income: 5_000, cost: 400 }
  terms = Terms { ..group(june(12), [1], rate: 0), catering: [dinner] }
  expect evaluate(market_of(busy_week), terms)?.break_even_rate == 0
}

test "a deal's figures match the plain model's" (
  forecast: List<Guests>,
  ranking: Ranking,
  approved: List<Party>,
  party: Party,
  today: MarchDay,
) {
  inn = Inn { forecast, ranking }
  held = inn.admit(approved)
  figures = evaluate(inn.market(held, today), party.terms())
  worth = inn.worth(held, party, today) else {
    expect figures is none
    return
  }

  expect figures?.displaced_income == Money(worth.displaced_income)
  expect figures?.profit == Money(worth.profit)
}

test "with one hold left out, a deal has the figures that the model gives it beside the others" (
  forecast: List<Guests>,
  ranking: Ranking,
  approved: List<Party>,
  party: Party,
  today: MarchDay,
) {
  inn = Inn { forecast, ranking }
  held = inn.admit(approved)
  for at, own in held {
    figures = evaluate(inn.market(held, today).without(own.terms()), party.terms())
    worth = inn.worth(held[..at] + held[at + 1..], party, today)
    expect figures?.profit == worth.map(known => Money(known.profit))
  }
}
