// Values that several files' tests use.
import time
import ./calendar { Day }
import ./evaluation { evaluate, Figures }
import ./forecast { Forecast, Stay, StayLength }
import ./hotel { Hotel, Rooms }
import ./market { Market }
import ./money { Money, Rate }
import ./offer { Approval, Offer, Person }
import ./priorities { Priorities }
import ./state { State }
import ./terms { Catering, GroupNight, Terms }

pub const playa = Hotel {
  name: "Playa",
  currency: "MXN",
  time_zone: "America/Cancun",
  capacity: 10,
  room_cost: 0,
}

// A day in June 2027, whose 12th is a Saturday. It may run over into the months on either side.
pub fn june(day: Int) -> Day {
  time.Date.of(2027, 6, 1)?.plus_days(day - 1) else panic("that's a date")
}

// Tests of the running server begin on the first of this month.
pub fn march(day: Int) -> Day { june(day - 92) }

// The month of README.md's example, whose 16th is a Saturday.
pub fn june_2035(day: Int) -> Day {
  time.Date.of(2035, 6, 1)?.plus_days(day - 1) else panic("that's a date")
}

pub fn stay(arrival: Day, nights: StayLength, rooms: Rooms, rate: Rate) -> Stay {
  Stay { segment: "direct", arrival, nights, rooms, rate }
}

// A group with no catering, which takes these rooms on one night after another.
pub fn group(arrival: Day, rooms: [Rooms], rate: Rate) -> Terms {
  Terms { arrival, nights: rooms.map(count => GroupNight { rooms: count, rate }) }
}

// One room on 12 June, with the longest catering list, which takes 80 KB.
pub fn banquet() -> Terms {
  meal = Catering { item: "🍰".repeat(200), income: 1, cost: 1 }
  Terms { ..group(june(12), [1], rate: 150), catering: List.filled(100, meal) }
}

pub fn ranked(priorities: Priorities, stays: [Stay]) -> List<Stay> {
  priorities.order(stays).map(at => stays[at])
}

// Playa, with a forecast for June, on this day of it.
pub fn market_of(stays: [Stay], holds: [Terms] = [], today: Int = 1) -> Market {
  forecast = Forecast { first_night: june(1), last_night: june(30), stays: copy stays }
  Market(
    playa,
    holds.map(hold => hold.block()),
    forecast,
    ranked(Priorities.initial(), stays),
    june(today).day_number(),
  )
}

pub fn person(name: Str) -> Person { Person { id: name, name } }

// An offer that Sam has just entered.
pub fn pending(terms: Terms) -> Offer {
  Offer("Wedding", person("sam"), terms, playa, Moment.epoch()) catch _ {
    panic("it's in the future")
  }
}

// An offer for this many rooms on 12 June, which is approved until an hour after `Moment.epoch()`.
pub fn approved(rooms: Rooms, by: Str, profit: Money = 0) -> Offer {
  offer = pending(group(june(12), [rooms], rate: 150))
  figures = evaluate(market_of([]), group(june(12), [1], rate: 0)) else panic("it fits")
  approval = Approval { by: person(by), at: Moment.epoch(), figures: Figures { ..figures, profit } }
  Offer { ..offer, status: :approved(approval), expires_at: Moment.epoch() + 1h }
}

pub fn confirmed(take offer: Offer) -> Offer {
  offer.confirm()
  offer
}

pub fn amended(take offer: Offer, rooms: Rooms) -> Offer {
  offer.amend(group(june(12), [rooms], rate: 150), playa, Moment.epoch())
  offer
}

// Sam sells for Playa, Rita is its revenue manager and Gil is its general manager.
pub fn staffed() -> State {
  var state = State {}
  state.hotels.put("playa", playa)
  state.staff.put(("playa", "sam"), :sales)
  state.staff.put(("playa", "rita"), :revenue_manager)
  state.staff.put(("playa", "gil"), :general_manager)
  state
}
