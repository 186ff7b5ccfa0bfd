// A hotel's rooms on each night, less those that groups hold.
import ./hotel { FormerSize, largest_on, Rooms }
import ./terms { Block, Terms }

pub type Inventory {
  pub readonly capacity: Rooms,
  pub readonly former_sizes: List<FormerSize>,
  held: Map<Int, Size>,
}

// Only forecast stays go by `former_sizes`.
pub fn Inventory.new(
  capacity: Rooms,
  holds: [Block],
  former_sizes: List<FormerSize> = [],
) -> Inventory {
  claim result.capacity == capacity and result.former_sizes == former_sizes
  claim every night: Int {
    result.held_on(night) == holds.sum(hold => Int(hold.rooms_on(night)))
  }

  var inventory = Inventory { capacity, former_sizes, held: Map() }
  for hold in holds { inventory.add(hold) }

  inventory
}

fn Inventory.add(edit self, hold: Block) {
  claim @capacity == old @capacity and @former_sizes == old @former_sizes
  claim every night: Int {
    @held_on(night) == (old self).held_on(night) + hold.rooms_on(night)
  }

  start = hold.arrival.day_number()
  for night in start..start + hold.rooms.size {
    invariant every other: Int {
      @held_on(other)
        == (old self).held_on(other) + if other < night { hold.rooms_on(other) } else { 0 }
    }

    @held[night] = @held_on(night) + hold.rooms_on(night)
  }
}

// Gives back a hold's rooms. A group that has already left may never have been added, and then has
// none to give.
pub fn Inventory.release(edit self, hold: Block) {
  claim @capacity == old @capacity and @former_sizes == old @former_sizes
  claim every night: Int {
    @held_on(night) == max((old self).held_on(night) - hold.rooms_on(night), 0)
  }

  start = hold.arrival.day_number()
  for night in start..start + hold.rooms.size {
    invariant every other: Int {
      @held_on(other)
        == max((old self).held_on(other) - if other < night { hold.rooms_on(other) } else { 0 }, 0)
    }

    @held[night] = max(@held_on(night) - hold.rooms_on(night), 0)
  }
}

pub fn Inventory.held_on(self, night: Int) -> Size { @held.get(night) else 0 }

// A past night may have had more rooms held than a hotel that has since shrunk has now.
pub fn Inventory.free_on(self, night: Int) -> Rooms { max(@capacity - @held_on(night), 0) }

pub fn Inventory.left_for_stays(self, night: Int) -> Rooms {
  max(largest_on(night, @capacity, @former_sizes) - @held_on(night), 0)
}

pub fn Inventory.has_room_for(self, terms: Terms) -> Bool {
  claim if result {
    every night: Int {
      terms.rooms_on(night) == 0 or @held_on(night) + terms.rooms_on(night) <= @capacity
    }
  }

  claim if not result {
    any night: Int { terms.rooms_on(night) > @free_on(night) }
  }

  for night in terms.start()..terms.end() {
    if terms.rooms_on(night) > @free_on(night) { return false }
  }

  true
}

pub fn Inventory.is_overbooked_from(self, first_night: Int) -> Bool {
  claim if not result {
    every night: Int { night < first_night or @held_on(night) <= @capacity }
  }

  @held.any((night, rooms) => night >= first_night and rooms > @capacity)
}
