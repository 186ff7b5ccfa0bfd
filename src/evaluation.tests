import ./forecast { Forecast, Stay }
import ./hotel { Hotel }
import ./priorities { Priorities, Ranking }
import ./samples { group, june, market_of, resort, stay }
import ./terms { Catering, GroupNight }

const busy_week = [stay(9, nights: 7, rooms: 10, rate: 100)]

test "a deal's figures count its catering and the cost of each occupied room" {
  forecast = Forecast { first_night: june(1), last_night: june(30), stays: copy busy_week }
  market = Market(Hotel { ..resort, room_cost: 20 }, [], forecast, Priorities.initial())
  dinner = Catering { item: "Dinner", income: 1_000, cost: 400 }
  expect evaluate(market, Terms { ..group(12, [3], rate: 150), catering: [dinner] }) == Figures {
    room_income: 450,
    catering_income: 1_000,
    costs: 460,
    displaced_income: 2_100,
    costs_saved: 420,
    profit: -690,
    break_even_rate: 380,
  }
}

test "the break-even rate is rounded up, and a deal that just breaks even doesn't lose money" {
  market = market_of(busy_week)
  expect evaluate(market, group(11, [1, 1, 1], rate: 1))?.break_even_rate == 233.34
  expect evaluate(market, group(11, [1, 1, 1], rate: 233.33))?.loses_money() == true
  expect evaluate(market, group(12, [1], rate: 700))?.loses_money() == false
}

test "rooms can be free if the catering pays for them" {
  dinner = Catering { item: "Dinner", income: 5_000, cost: 400 }
  terms = Terms { ..group(12, [1], rate: 0), catering: [dinner] }
  expect evaluate(market_of(busy_week), terms)?.break_even_rate == 0
}

// ## A plain model
// It books one guest at a time, and works out the hotel's whole profit with the group and without.

type Few = Int where 1 <= it <= 4
type JuneDay = Int where 1 <= it <= 8
type Kind = contract | direct | agency

data Guests { kind: Kind, day: JuneDay, nights: Few, rooms: Few, tens: Few }
data Party { day: JuneDay, nights: Few, rooms: Few, tens: Few }

const capacity = 5
const room_cost = 7

fn comes_first(a: Guests, b: Guests, ranking: Ranking) -> Bool {
  if a.kind != b.kind { return Int(a.kind) < Int(b.kind) }
  if ranking == :nightly_rate and a.tens != b.tens { return a.tens > b.tens }
  if ranking == :length_of_stay and a.nights != b.nights { return a.nights > b.nights }
  if a.tens * a.nights != b.tens * b.nights { return a.tens * a.nights > b.tens * b.nights }
  if a.day != b.day { a.day < b.day } else { a.nights < b.nights }
}

// Returns the ordinary guests' income and everyone's profit, or none if the parties don't fit.
fn run_hotel(forecast: [Guests], parties: [Party], ranking: Ranking) -> (Int, Int)? {
  var beds = List.filled(20, 0), income = 0, party_income = 0
  for party in parties {
    for day in party.day..party.day + party.nights {
      beds[day] += party.rooms
      party_income += party.rooms * party.tens * 10
    }
  }

  if beds.any(used => used > capacity) { return none }

  var queue = copy forecast
  queue.sort_with((a, b) => comes_first(a, b, ranking))
  for guests in queue {
    for _ in 0..guests.rooms {
      if beds[guests.day..guests.day + guests.nights].has(capacity) { continue }
      for day in guests.day..guests.day + guests.nights {
        beds[day] += 1
        income += guests.tens * 10
      }
    }
  }

  (income, income + party_income - beds.sum() * room_cost)
}

fn Party.terms(self) -> Terms {
  night = GroupNight { rooms: @rooms, rate: Rate(@tens * 10) }
  Terms { arrival: june(@day), nights: List.filled(@nights, night) }
}

fn Guests.entry(self) -> Stay {
  Stay { ..stay(@day, @nights, @rooms, Rate(@tens * 10)), segment: @kind.name }
}

test "a deal's figures match the plain model's" (
  forecast: List<Guests>,
  approved: Party?,
  party: Party,
  ranking: Ranking,
) {
  held: List<Party> = if approved is some(other) { [other] } else { [] }
  market = Market(
    Hotel { ..resort, capacity, room_cost: Rate(room_cost) },
    held.map(other => other.terms()),
    Forecast {
      first_night: june(1),
      last_night: june(30),
      stays: forecast.map(guests => guests.entry()),
    },
    Priorities { segments: ["contract", "direct"], within_segment: ranking },
  )

  figures = evaluate(market, party.terms())
  (income_without, profit_without) = run_hotel(forecast, held, ranking) else panic("one party fits")
  (income_with, profit_with) = run_hotel(forecast, held + [party], ranking) else {
    expect figures is none
    return
  }

  expect figures?.displaced_income == Money(income_without - income_with)
  expect figures?.profit == Money(profit_with - profit_without)
}
