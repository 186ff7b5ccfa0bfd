// Who came on the days that are over. When a day ends, each of the forecast's entries that arrives
// on it is settled with the rooms that it had in the day's last moment, and never has more again.
//
// Nothing runs at midnight. Every change to a hotel first saves the days that have ended, so
// between changes only expiries happen, and the days since the last one can be worked out at any
// time.
import ./forecast { Stay }
import ./hotel { Hotel, Rooms }
import ./inventory { Inventory }
import ./market { rooms_sold }
import ./offer { Hold }
import ./priorities { Priorities }
import ./terms { Block }

// `came` follows the order of the forecast's entries, and is none for one that isn't settled.
pub data Arrivals { came: List<Rooms?> = [] }

pub fn Arrivals.came_with(self, entry: Int) -> Rooms? { try @came.get(entry) }

// Whether every entry that arrives before `day` is settled.
pub spec fn Arrivals.covers(self, stays: [Stay], day: Int) -> Bool {
  every entry, stay in stays { stay.start() >= day or @came_with(entry) is not none }
}

// Whether what `earlier` had settled stands, and any other entry is only settled if it arrives
// before `day`, and then with no more rooms than it wanted.
pub spec fn Arrivals.goes_on_from(self, earlier: Arrivals, stays: [Stay], day: Int) -> Bool {
  every entry, stay in stays {
    @came_with(entry) == earlier.came_with(entry)
      or (earlier.came_with(entry) is none
        and stay.start() < day
        and @came_with(entry) is some(rooms)
        and rooms <= stay.rooms)
  }
}

// The first day of arrival that isn't settled, if it's before `day`.
pub fn Arrivals.first_due(self, stays: [Stay], day: Int) -> Int? {
  claim (result is none) == @covers(stays, day)

  var first = day
  for entry, stay in stays {
    if @came_with(entry) is none { first = min(first, stay.start()) }
  }

  if first < day { first } else { none }
}

// The entries at these positions, without the guests who were turned away.
fn Arrivals.left_of(self, stays: [Stay], order: [Size]) -> List<Stay> {
  require every entry in order { entry < stays.size }
  claim result == order.map(entry => @left_at(stays, entry))

  order.map(entry => Stay { ..stays[entry], rooms: @came_with(entry) else stays[entry].rooms })
}

pub spec fn Arrivals.left_at(self, stays: [Stay], entry: Int) -> Stay {
  Stay { ..stays[entry], rooms: @came_with(entry) else stays[entry].rooms }
}

// `stays` are the forecast's in order of priority, without the guests who were turned away.
pub data Settled { arrivals: Arrivals, stays: List<Stay> }

// Whether it has just the forecast's `entries`, in the chain's order, each with the rooms that it
// came with if it's settled, and with all of them if it isn't.
pub spec fn Settled.is_of(self, entries: [Stay], priorities: Priorities) -> Bool {
  priorities.is_in_order(@stays)
    and is_permutation(
      @stays,
      range_list(0, entries.size).map(entry => @arrivals.left_at(entries, entry)),
    )
}

// Settles the entries that arrive before `day`. The hotel, the priorities and the holds have to be
// as they've been since the first of those days ended, though a hold may have expired.
pub fn Arrivals.settled_before(
  self,
  day: Int,
  stays: [Stay],
  hotel: Hotel,
  holds: [Hold],
  priorities: Priorities,
) -> Settled {
  claim result.is_of(stays, priorities)
  claim result.arrivals.covers(stays, day) and result.arrivals.goes_on_from(self, stays, day)

  order = priorities.order(stays)
  arrivals = @replay(day, stays, order, hotel, holds)
  proof permutation_map(order, range_list(0, stays.size), entry => arrivals.left_at(stays, entry))
  Settled { arrivals, stays: arrivals.left_of(stays, order) }
}

// A hold that expires, and the first day whose last moment it doesn't last for. One that expires at
// midnight lasts for the day that ends then.
data Ending { day: Int, block: Block }

fn Arrivals.replay(
  self,
  day: Int,
  stays: [Stay],
  order: [Size],
  hotel: Hotel,
  holds: [Hold],
) -> Arrivals {
  proved require every entry in order { entry < stays.size }
  proved require every entry in 0..stays.size { order.has(entry) }
  claim result.covers(stays, day) and result.goes_on_from(self, stays, day)

  var due = @first_due(stays, day) else return self
  var arrivals = Arrivals { came: List.filled_by(stays.size, entry => @came_with(entry)) }
  var ranked = @left_of(stays, order)
  var inventory = Inventory(hotel.capacity, holds.map(hold => hold.block), hotel.sizes_before(day))
  endings = holds
    .filter_map(hold => Ending { day: hotel.tonight(try hold.expires_at), block: hold.block })
    .sorted_by(ending => ending.day)

  // Settling an entry takes no room from it, so one allocation serves until the next hold ends.
  for ending in endings {
    if ending.day >= day { break }
    if ending.day > due {
      arrivals.settle_beside(inventory, ending.day, stays, order, edit ranked)
      due = ending.day
    }

    inventory.release(ending.block)
  }

  arrivals.settle_beside(inventory, day, stays, order, edit ranked)
  arrivals
}

// Settles the entries that arrive before `day` by one allocation of `ranked`, and cuts them there
// too.
fn Arrivals.settle_beside(
  edit self,
  inventory: Inventory,
  day: Int,
  stays: [Stay],
  order: [Size],
  edit ranked: List<Stay>,
) {
  proved require @is_ranked_as(stays, order, ranked)
  claim @is_ranked_as(stays, order, ranked)
  claim @covers(stays, day) and @goes_on_from(old self, stays, day)

  if @first_due(stays, day) is none { return }
  sold = rooms_sold(ranked, inventory)
  for place, entry in order {
    invariant every done in order[..place] { stays[done].start() >= day or @came[done] is not none }

    if ranked[place].start() < day and @came[entry] is none {
      @came[entry] = sold[place]
      ranked[place].rooms = sold[place]
    }
  }
}

// Whether `ranked` has all the stays in this order, and those that aren't settled want all their
// rooms.
spec fn Arrivals.is_ranked_as(self, stays: [Stay], order: [Size], ranked: [Stay]) -> Bool {
  @came.size == stays.size
    and ranked.size == order.size
    and every entry in 0..stays.size { order.has(entry) }
    and every place, entry in order {
      entry < stays.size
        and ranked[place].arrival == stays[entry].arrival
        and (@came[entry] is not none or ranked[place].rooms == stays[entry].rooms)
    }
}
