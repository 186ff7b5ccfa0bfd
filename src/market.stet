// A hotel as it stands, with its forecast allocated around the groups that already hold rooms. Any
// number of offers can be tried against one Market. A queue makes another for each amendment, so
// they share the forecast and its stays.
part proofs/market

import time { DayNumber }
import ./allocation { allocate, Demand, is_shut_out, occupied }
import ./displacement { Displacement }
import ./forecast { Forecast, Stay }
import ./hotel { Hotel, largest_on, Rooms }
import ./inventory { Inventory }
import ./money { Rate }
import ./terms { Block, Terms }

pub type Market {
  pub readonly inventory: Inventory,
  pub readonly room_cost: Rate,
  pub readonly tonight: Int,
  forecast: Frozen<Forecast?>,
  first_night: DayNumber,  // the first night of any stay
  free: List<Rooms>,       // for each night from `first_night` to the last that any stay wants

  // These three have an entry for each stay, in order of priority.
  pub readonly stays: Frozen<List<Stay>>,
  pub readonly sold: List<Rooms>,
  demands: List<Demand>,  // for the rooms that are `still_wanted`
}
  claim are_demands_of(
    @stays,
    still_wanted(@stays, @sold, @tonight),
    @demands,
    @first_night,
    @free.size,
  )
  claim every at, rooms in @free { rooms == rooms_left(@inventory, none, @first_night + at) }
  claim is_allocation(@stays, all_wanted(@stays), @sold, @inventory, none)

// Whether it has this hotel's rooms and costs, and just these stays.
pub spec fn Market.is_for(self, hotel: Hotel, stays: [Stay]) -> Bool {
  @inventory.capacity == hotel.capacity
    and @inventory.former_sizes == hotel.sizes_before(@tonight)
    and @room_cost == hotel.room_cost
    and @stays == stays
}

// The rooms that the holds, and the group if there is one, leave for ordinary guests.
pub spec fn rooms_left(inventory: Inventory, group: Terms?, night: Int) -> Int {
  taken = if group is some(terms) { terms.rooms_on(night) } else { 0 }
  capacity = largest_on(night, inventory.capacity, inventory.former_sizes)
  max(capacity - inventory.held_on(night) - taken, 0)
}

// How many rooms are occupied on this night, once the first few stays have been sold these rooms.
pub spec fn guests_on(stays: [Stay], sold: [Rooms], night: Int) -> Int {
  if sold.size == 0 or sold.size > stays.size { return 0 }
  last = sold.size - 1
  is_staying = stays[last].start() <= night < stays[last].start() + stays[last].nights
  guests_on(stays, sold[..last], night) + if is_staying { sold[last] } else { 0 }
}

pub spec fn all_wanted(stays: [Stay]) -> [Rooms] { stays.map(stay => stay.rooms) }

// Guests who got no room, and whose day of arrival is over, can't take one that a group frees.
pub spec fn still_wanted(stays: [Stay], sold: [Rooms], tonight: Int) -> [Rooms] {
  range_list(0, min(stays.size, sold.size)).map(i => {
    if stays[i].start() < tonight { sold[i] } else { stays[i].rooms }
  })
}

// Whether `sold` is what the stays get, one after another, of the rooms that groups leave: no night
// is oversold, and guests are only turned away from a night that's full before any later stay's
// turn. `wanted` has the rooms that each stay asks for.
pub spec fn is_allocation(
  stays: [Stay],
  wanted: [Rooms],
  sold: [Rooms],
  inventory: Inventory,
  group: Terms?,
) -> Bool {
  sold.size == stays.size
    and wanted.size == stays.size
    and every night: Int {
      guests_on(stays, sold, night) <= rooms_left(inventory, group, night)
    }
    and every i, stay in stays {
      sold[i] == wanted[i]
        or (sold[i] < wanted[i] and any night in stay.start()..stay.end() {
          guests_on(stays, sold[..i + 1], night) == rooms_left(inventory, group, night)
        })
    }
}

// `stays` are those of the forecast that want rooms, in order of priority.
pub fn Market.new(
  hotel: Hotel,
  holds: [Block],
  take forecast: Forecast?,
  take stays: List<Stay>,
  tonight: Int,
) -> Market {
  claim result.is_for(hotel, stays) and result.tonight == tonight
  claim every night: Int {
    result.inventory.held_on(night) == holds.sum(hold => Int(hold.rooms_on(night)))
  }

  allocated(
    Inventory(hotel.capacity, holds, hotel.sizes_before(tonight)),
    hotel.room_cost,
    tonight,
    Frozen.of(forecast),
    Frozen.of(stays),
  )
}

// The market as it would be if the group that holds these terms' rooms held none.
pub fn Market.without(self, held: Terms) -> Market {
  claim result.stays == @stays and result.room_cost == @room_cost and result.tonight == @tonight
  claim result.inventory.capacity == @inventory.capacity
  claim result.inventory.former_sizes == @inventory.former_sizes
  claim every night: Int {
    result.inventory.held_on(night) == max(@inventory.held_on(night) - held.rooms_on(night), 0)
  }

  var inventory = copy @inventory
  inventory.release(held.block())
  allocated(inventory, @room_cost, @tonight, @forecast, @stays)
}

// The stays and the free rooms as `allocate` takes them, with nights counted from `first_night`.
data Layout { first_night: DayNumber, free: List<Rooms>, demands: List<Demand> }

fn lay_out(stays: [Stay], inventory: Inventory) -> Layout {
  first_night = stays.map(stay => stay.start()).min() else 0
  end = stays.map(stay => stay.end()).max() else 0
  free = List.filled_by(end - first_night, at => inventory.left_for_stays(first_night + at))
  demands = stays.map(stay => {
    Demand { start: stay.start() - first_night, end: stay.end() - first_night, rooms: stay.rooms }
  })

  Layout { first_night, free, demands }
}

// What a Market of these stays, which are in order of priority, would have as `sold`.
pub fn rooms_sold(stays: [Stay], inventory: Inventory) -> List<Rooms> {
  claim is_allocation(stays, all_wanted(stays), result, inventory, none)

  Layout { first_night, free, demands } = lay_out(stays, inventory)
  sold = allocate(demands, free)
  proof allocates_stays(stays, all_wanted(stays), demands, first_night, free, sold, inventory, none)
  sold
}

// `stays` are the forecast's, in order of priority.
fn allocated(
  take inventory: Inventory,
  room_cost: Rate,
  tonight: Int,
  take forecast: Frozen<Forecast?>,
  take stays: Frozen<List<Stay>>,
) -> Market {
  Layout { first_night, free, demands } = lay_out(stays, inventory)
  sold = allocate(demands, free)
  proof allocates_stays(stays, all_wanted(stays), demands, first_night, free, sold, inventory, none)
  remaining = List.filled_by(stays.size, i => {
    if stays[i].start() < tonight { Demand { ..demands[i], rooms: sold[i] } } else { demands[i] }
  })

  Market {
    inventory,
    room_cost,
    tonight,
    forecast,
    first_night,
    free,
    stays,
    sold,
    demands: remaining,
  }
}

// The whole forecast is allocated again, and not just the nights around the visit. A displaced stay
// can let in another, which shuts out a third, and so on for any distance.
pub fn Market.sold_with(self, terms: Terms) -> List<Rooms> {
  require @inventory.has_room_for(terms)
  claim is_allocation(@stays, still_wanted(@stays, @sold, @tonight), result, @inventory, terms)

  left = List<Rooms>.filled_by(@free.size, at => @free[at] - terms.rooms_on(@first_night + at))
  sold = allocate(@demands, left)
  proof allocates_stays(
    @stays,
    still_wanted(@stays, @sold, @tonight),
    @demands,
    @first_night,
    left,
    sold,
    @inventory,
    terms,
  )
  sold
}

pub fn Market.displacement(self, terms: Terms) -> Displacement {
  require @inventory.has_room_for(terms)
  claim result.is_between(@stays, @sold, @sold_with(terms))

  Displacement.between(@stays, @sold, @sold_with(terms))
}

// How many of the group's nights the forecast says nothing about.
pub fn Market.nights_without_forecast(self, terms: Terms) -> Int {
  forecast = @forecast.value else return terms.nights.size
  var count = 0
  for night in terms.start()..terms.end() {
    if not forecast.covers(night) { count += 1 }
  }

  count
}
