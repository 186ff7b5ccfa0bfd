// A plain model of a hotel, which books one guest at a time. It shares no logic with the service.
// Its days are those of March 2027, when a scene begins, and its amounts are whole.
import ./forecast { Forecast, Stay }
import ./hotel { Hotel }
import ./market { Market }
import ./money { Money, Rate }
import ./priorities { Priorities, Ranking }
import ./samples { march, ranked, playa }
import ./terms { Catering, GroupNight, Terms }

pub type Few = Int where 1 <= it <= 4
pub type FewOrNone = Int where 0 <= it <= 4
pub type MarchDay = Int where 1 <= it <= 10
pub type Kind = contract | direct | agency | walk_in

pub data Guests { kind: Kind, day: MarchDay, nights: Few, rooms: Few, tens: Few }

pub data Night { rooms: FewOrNone, tens: Few }
pub type Nights = List<Night> where it.size <= 4 and it.any(night => night.rooms > 0)
pub data Meal { income_tens: FewOrNone, cost_tens: FewOrNone }
pub type Meals = List<Meal> where it.size <= 2
pub data Party { day: MarchDay, nights: Nights, meals: Meals }

// `most_rooms` has each day that's over, with the most rooms that the hotel has had since.
pub data Inn {
  forecast: List<Guests>,
  ranking: Ranking,
  capacity: Int = 6,
  most_rooms: Map<Int, Int> = Map(),
}

pub const room_cost = 7

// The forecast covers the days up to this one.
const last_day = 20

// The first two kinds are listed in the priorities, and the others share the last place.
fn comes_first(a: Guests, b: Guests, ranking: Ranking) -> Bool {
  (a_place, b_place) = (min(Int(a.kind), 2), min(Int(b.kind), 2))
  if a_place != b_place { return a_place < b_place }
  if ranking == :nightly_rate and a.tens != b.tens { return a.tens > b.tens }
  if ranking == :length_of_stay and a.nights != b.nights { return a.nights > b.nights }
  if a.tens * a.nights != b.tens * b.nights { return a.tens * a.nights > b.tens * b.nights }
  if a.day != b.day { a.day < b.day } else { a.nights < b.nights }
}

// The rooms that the parties take on each day.
pub fn beds_of(parties: [Party]) -> List<Int> {
  var beds = List.filled(31, 0)
  for party in parties {
    for i, night in party.nights { beds[party.day + i] += night.rooms }
  }

  beds
}

// Everyone who wants a room, one by one and in order.
fn Inn.queue(self) -> List<Guests> {
  var queue = @forecast.flat_map(guests => List.filled(guests.rooms, Guests { ..guests, rooms: 1 }))
  queue.sort_with((a, b) => comes_first(a, b, @ranking))
  queue
}

data Bookings { income: Int = 0, turned_away: Set<Int> = Set() }  // by place in the queue

// Gives the ordinary guests what's left of the rooms, apart from those who have `gone` elsewhere.
fn Inn.book_guests(self, edit beds: List<Int>, gone: fn(Int, Guests) -> Bool) -> Bookings {
  var bookings = Bookings {}
  for place, guest in @queue() {
    nights = List.filled_by(guest.nights, i => guest.day + i)
    if gone(place, guest) or nights.any(day => beds[day] >= (@most_rooms.get(day) else @capacity)) {
      bookings.turned_away.add(place)
      continue
    }

    for day in guest.day..guest.day + guest.nights {
      beds[day] += 1
      bookings.income += guest.tens * 10
    }
  }

  bookings
}

// Guests who arrive on these days, and have no room, go elsewhere for good.
pub fn Inn.close_doors(edit self, held: [Party], first: Int, last: Int) {
  var beds = beds_of(held), left = List<Guests>()
  bookings = @book_guests(edit beds, (_, _) => false)
  for place, guest in @queue() {
    if not (first <= guest.day <= last) or not bookings.turned_away.has(place) { left.push(guest) }
  }

  @forecast = left
}

pub data Worth { displaced_income: Int, profit: Int }

// Runs the whole hotel with the party, `moved` days later, and without it. Returns none if it
// doesn't fit.
pub fn Inn.worth(self, held: [Party], party: Party, today: Int, moved: Int = 0) -> Worth? {
  var without = beds_of(held), with_party = beds_of(held), party_income = 0
  for i, night in party.nights {
    day = party.day + moved + i
    with_party[day] += night.rooms
    party_income += night.rooms * night.tens * 10
    if night.rooms > 0 and with_party[day] > @capacity { return none }
  }

  for meal in party.meals { party_income += (meal.income_tens - meal.cost_tens) * 10 }

  before = @book_guests(edit without, (_, _) => false)
  after = @book_guests(edit with_party, (place, guest) => {
    guest.day < today and before.turned_away.has(place)
  })

  displaced_income = before.income - after.income
  more_costs = (with_party.sum() - without.sum()) * room_cost
  Worth { displaced_income, profit: party_income - displaced_income - more_costs }
}

// The parties that get rooms, if each is approved in turn.
pub fn Inn.admit(self, parties: [Party]) -> List<Party> {
  var held = List<Party>()
  for party in parties {
    if beds_of(held + [party]).all(used => used <= @capacity) { held.push(party) }
  }

  held
}

// The five best moves, each with its profit. It picks them one at a time, trying the nearest first.
pub fn Inn.better_moves(self, held: [Party], party: Party, today: Int) -> List<(Int, Int)> {
  own = @worth(held, party, today)
  var moves = List<(Int, Int)>()
  for distance in 1..=14 {
    for moved in [-distance, distance] {
      day = party.day + moved
      if day < today or day + party.nights.size - 1 > last_day { continue }
      worth = @worth(held, party, today, moved) else continue
      if own is not some(now) or worth.profit > now.profit { moves.push((moved, worth.profit)) }
    }
  }

  best_five(moves)
}

// Each choice is paired with its profit, and a tie goes to the first.
fn best_five(take choices: List<(Int, Int)>) -> List<(Int, Int)> {
  var best = List<(Int, Int)>()
  while best.size < 5 and choices.map(choice => choice.1).max() is some(top) {
    best.push(
      choices.remove(choices.find_where(choice => choice.1 == top) else panic("it's there"))
    )
  }

  best
}

// One of the chain's other hotels. Its forecast ends on `last_night`.
pub data Sister {
  inn: Inn,
  held: List<Party>,
  today: Int,
  last_night: Int,
  has_same_currency: Bool,
  employs_caller: Bool,
}

// The five best of them, by their places in the list, each with its profit. `own` is the party's
// worth where it is. It picks them one at a time, trying the oldest first.
pub fn better_sisters(sisters: [Sister], party: Party, own: Worth?) -> List<(Int, Int)> {
  var better = List<(Int, Int)>()
  for place, sister in sisters {
    if not sister.employs_caller or not sister.has_same_currency { continue }
    if party.day < sister.today or party.day + party.nights.size - 1 > sister.last_night {
      continue
    }

    worth = sister.inn.worth(sister.held, party, sister.today) else continue
    if own is not some(here) or worth.profit > here.profit { better.push((place, worth.profit)) }
  }

  best_five(better)
}

// ## The same things, as the service takes them

pub fn Party.terms(self) -> Terms {
  Terms {
    arrival: march(@day),
    nights: @nights.map(night => GroupNight { rooms: night.rooms, rate: Rate(night.tens * 10) }),
    catering: @meals.map(meal => {
      Catering {
        item: "Meal",
        income: Money(meal.income_tens * 10),
        cost: Money(meal.cost_tens * 10),
      }
    }),
  }
}

pub fn forecast_of(all_guests: [Guests]) -> Forecast {
  stays = all_guests.map(guests => Stay {
    segment: guests.kind.name,
    arrival: march(guests.day),
    nights: guests.nights,
    rooms: guests.rooms,
    rate: Rate(guests.tens * 10),
  })

  Forecast { first_night: march(1), last_night: march(last_day), stays }
}

pub fn priorities_by(ranking: Ranking) -> Priorities {
  Priorities { segments: ["contract", "direct"], within_segment: ranking }
}

pub fn Inn.market(self, held: [Party], today: Int) -> Market {
  hotel = Hotel { ..playa, capacity: @capacity, room_cost: Rate(room_cost) }
  Market(
    hotel,
    held.map(party => party.terms().block()),
    forecast_of(@forecast),
    ranked(priorities_by(@ranking), forecast_of(@forecast).stays),
    march(today).day_number(),
  )
}
