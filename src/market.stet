// A hotel as it stands, with its forecast allocated around the groups that already hold rooms. Any
// number of offers can be tried against one Market.
import ./allocation { allocate, Demand }
import ./displacement { Displacement }
import ./forecast { Forecast, Stay }
import ./hotel { Hotel, Rooms }
import ./inventory { Inventory }
import ./money { Rate }
import ./priorities { Priorities }
import ./terms { Terms }

pub type Market {
  pub readonly inventory: Inventory,
  pub readonly room_cost: Rate,
  forecast: Forecast?,
  first_night: Int,   // the first night of any stay
  free: List<Rooms>,  // for each night from `first_night` to the last that any stay wants

  // These three have an entry for each stay, in order of priority.
  stays: List<Stay>,
  demands: List<Demand>,
  sold: List<Rooms>,
}

pub fn Market.new(
  hotel: Hotel,
  holds: [Terms],
  take forecast: Forecast?,
  priorities: Priorities,
) -> Market {
  inventory = Inventory(hotel.capacity, holds)
  stays = if forecast is some(known) { priorities.ranked(known.stays) } else { List<Stay>() }
  first_night = stays.map(stay => stay.start()).min() else 0
  end = stays.map(stay => stay.end()).max() else 0
  free = List.filled_by(end - first_night, at => inventory.free_on(first_night + at))
  demands = stays.map(stay => {
    Demand { start: stay.start() - first_night, end: stay.end() - first_night, rooms: stay.rooms }
  })

  sold = allocate(demands, free)
  Market {
    inventory,
    room_cost: hotel.room_cost,
    forecast,
    first_night,
    free,
    stays,
    demands,
    sold,
  }
}

// The whole forecast is allocated again, and not just the nights around the visit. A displaced stay
// can let in another, which shuts out a third, and so on for any distance.
pub fn Market.displacement(self, terms: Terms) -> Displacement {
  require @inventory.has_room_for(terms)

  left = List<Rooms>.filled_by(@free.size, at => @free[at] - terms.rooms_on(@first_night + at))
  Displacement.between(@stays, @sold, allocate(@demands, left))
}

// How many of the group's nights the forecast says nothing about.
pub fn Market.nights_without_forecast(self, terms: Terms) -> Int {
  forecast = @forecast else return terms.nights.size
  var count = 0
  for night in terms.start()..terms.end() {
    if not forecast.covers(night) { count += 1 }
  }

  count
}
