// Who came on the days that are over. When a day ends, each of the forecast's entries that arrives
// on it is settled with the rooms that it had in the day's last moment, and never has more again.
//
// Nothing runs at midnight. Every change to a hotel first saves the days that have ended, so
// between changes only expiries happen, and the days since the last one can be worked out at any
// time.
import ./forecast { Stay }
import ./hotel { Hotel, Rooms }
import ./inventory { Inventory }
import ./market { rooms_sold }
import ./offer { Hold }
import ./priorities { Priorities }
import ./terms { Block }

// `came` follows the order of the forecast's entries, and is none for one that isn't settled.
pub data Arrivals { came: List<Rooms?> = [] }

pub fn Arrivals.came_with(self, entry: Int) -> Rooms? { try @came.get(entry) }

// The first day of arrival that isn't settled, if it's before `day`.
pub fn Arrivals.first_due(self, stays: [Stay], day: Int) -> Int? {
  var first = day
  for entry, stay in stays {
    if @came_with(entry) is none { first = min(first, stay.start()) }
  }

  if first < day { first } else { none }
}

// The entries at these positions, without the guests who were turned away.
fn Arrivals.left_of(self, stays: [Stay], order: [Size]) -> List<Stay> {
  order.map(entry => Stay { ..stays[entry], rooms: @came_with(entry) else stays[entry].rooms })
}

// `stays` are the forecast's in order of priority, without the guests who were turned away.
pub data Settled { arrivals: Arrivals, stays: List<Stay> }

// Whether it has just the forecast's `entries`, in the chain's order, each with the rooms that it
// came with if it's settled, and with all of them if it isn't.
pub spec fn Settled.is_of(self, entries: [Stay], priorities: Priorities) -> Bool {
  priorities.is_in_order(@stays)
    and is_permutation(@stays, range_list(0, entries.size).map(entry => {
      Stay { ..entries[entry], rooms: @arrivals.came_with(entry) else entries[entry].rooms }
    }))
}

// Settles the entries that arrive before `day`. The hotel, the priorities and the holds have to be
// as they've been since the first of those days ended, though a hold may have expired.
pub fn Arrivals.settled_before(
  self,
  day: Int,
  stays: [Stay],
  hotel: Hotel,
  holds: [Hold],
  priorities: Priorities,
) -> Settled {
  claim result.is_of(stays, priorities)

  order = priorities.order(stays)
  arrivals = @replay(day, stays, order, hotel, holds)
  Settled { arrivals, stays: arrivals.left_of(stays, order) }
}

// A hold that expires, and the first day whose last moment it doesn't last for. One that expires at
// midnight lasts for the day that ends then.
data Ending { day: Int, block: Block }

fn Arrivals.replay(
  self,
  day: Int,
  stays: [Stay],
  order: [Size],
  hotel: Hotel,
  holds: [Hold],
) -> Arrivals {
  if @first_due(stays, day) is none { return self }
  var arrivals = Arrivals { came: List.filled_by(stays.size, entry => @came_with(entry)) }
  var ranked = @left_of(stays, order)
  var inventory = Inventory(hotel.capacity, holds.map(hold => hold.block), hotel.sizes_before(day))
  var endings = holds
    .filter_map(hold => Ending { day: hotel.tonight(try hold.expires_at), block: hold.block })
    .sorted_by(ending => -ending.day)
  while arrivals.first_due(stays, day) is some(due) {
    while endings.last() is some(ending) and ending.day <= due {
      inventory.release(ending.block)
      _ = endings.pop()
    }

    // Settling an entry takes no room from it, so one allocation serves until the next hold ends.
    until = min(endings.last()?.day else day, day)
    for place, rooms in rooms_sold(ranked, inventory) {
      if ranked[place].start() < until and arrivals.came[order[place]] is none {
        arrivals.came[order[place]] = rooms
        ranked[place].rooms = rooms
      }
    }
  }

  arrivals
}
