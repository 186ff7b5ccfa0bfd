// Gives a hotel's free rooms to the stays that want them, one stay after another.
import ./hotel { Rooms }

// A wish for `rooms` rooms on the nights `start..end`, which are positions in a list of nights.
pub data Demand { start: Size, end: Size, rooms: Rooms } where start < end

// How many rooms are occupied on this night, once the first few demands have been sold these rooms.
pub spec fn occupied(demands: [Demand], sold: [Rooms], night: Int) -> Int {
  if sold.size == 0 or sold.size > demands.size { return 0 }
  last = sold.size - 1
  is_staying = demands[last].start <= night < demands[last].end
  occupied(demands, sold[..last], night) + if is_staying { sold[last] } else { 0 }
}

// Whether the last demand that was served has a night with no room left.
pub spec fn is_shut_out(demands: [Demand], sold: [Rooms], free: [Rooms]) -> Bool {
  demand = demands.get(sold.size - 1) else return false
  any night in demand.start..demand.end {
    night < free.size and occupied(demands, sold, night) == free[night]
  }
}

// Returns how many rooms each demand gets, which it has on every one of its nights. `demands` is in
// order of priority, and `free` has the rooms that can be sold on each night.
pub fn allocate(demands: [Demand], free: [Rooms]) -> List<Rooms> {
  require every demand in demands { demand.end <= free.size }
  claim result.size == demands.size
  claim every i in 0..demands.size { result[i] <= demands[i].rooms }

  // No night is oversold.
  claim every night in 0..free.size { occupied(demands, result, night) <= free[night] }

  // Guests are turned away only if one of their nights is full before any later demand is served.
  claim every i in 0..demands.size {
    result[i] == demands[i].rooms or is_shut_out(demands, result[..i + 1], free)
  }

  var left = copy free, sold = List<Rooms>()
  for demand in demands {
    invariant every night in 0..free.size {
      left[night] == free[night] - occupied(demands, sold, night)
    }

    sold.push(sell(edit left, demand))
  }

  sold
}

// Takes as many of the demand's rooms as its fullest night has left.
fn sell(edit left: List<Rooms>, demand: Demand) -> Rooms {
  require demand.end <= left.size
  claim result <= demand.rooms and left.size == (old left).size
  claim result == demand.rooms or any night in demand.start..demand.end { left[night] == 0 }
  claim every night in 0..left.size {
    left[night] == (old left)[night] - if demand.start <= night < demand.end { result } else { 0 }
  }

  fewest = left[demand.start..demand.end].min() else panic("a demand has a night")
  rooms = min(demand.rooms, fewest)
  for night in demand.start..demand.end { left[night] -= rooms }
  rooms
}
