// What a group changes: the difference between two allocations of the same stays.
import ./forecast { Stay }
import ./hotel { Rooms }
import ./money { Money }

// Each entry is one of the forecast's, with just the rooms that changed hands.
pub data Displacement {
  displaced: List<Stay>,

  // Stays that only get a room because of the group, on nights that the displaced ones leave empty.
  replacements: List<Stay>,
}

// What the first few stays pay, in cents, if they're sold these rooms.
spec fn takings(stays: [Stay], sold: [Rooms], count: Int) -> Int {
  if not (0 < count <= stays.size and count <= sold.size) { return 0 }
  last = stays[count - 1]
  takings(stays, sold, count - 1) + sold[count - 1] * last.nights * last.rate.units
}

spec fn cents(stays: [Stay]) -> Int {
  stays.sum(stay => stay.rooms * stay.nights * stay.rate.units)
}

// `without` and `with_group` are the rooms that each stay is sold.
pub fn Displacement.between(stays: [Stay], without: [Rooms], with_group: [Rooms]) -> Displacement {
  require without.size == stays.size and with_group.size == stays.size

  // Nothing is counted twice or left out: the entries add up to just what the hotel's takings lose.
  claim cents(result.displaced) - cents(result.replacements)
    == takings(stays, without, stays.size) - takings(stays, with_group, stays.size)

  var displaced = List<Stay>(), replacements = List<Stay>()
  for at, stay in stays {
    invariant cents(displaced) - cents(replacements)
      == takings(stays, without, at) - takings(stays, with_group, at)

    lost = without[at] - with_group[at]
    if lost > 0 { displaced.push(Stay { ..stay, rooms: lost }) }
    if lost < 0 { replacements.push(Stay { ..stay, rooms: -lost }) }
  }

  Displacement { displaced, replacements }
}

// The income that the hotel gives up, after what the replacements bring in.
pub fn Displacement.income(self) -> Money {
  claim result.units == cents(@displaced) - cents(@replacements)

  total_income(@displaced) - total_income(@replacements)
}

// How many fewer rooms ordinary guests occupy, over all nights.
pub fn Displacement.room_nights(self) -> Int {
  @displaced.sum(stay => stay.rooms * stay.nights)
    - @replacements.sum(stay => stay.rooms * stay.nights)
}

fn total_income(stays: [Stay]) -> Money {
  claim result.units == cents(stays)

  Money.units(stays.sum(stay => stay.rooms * stay.nights * stay.rate.units))
}
