// What a group changes: the difference between two allocations of the same stays.
import ./forecast { Stay }
import ./hotel { Rooms }
import ./money { Money }

// Each entry is one of the forecast's, with just the rooms that changed hands.
pub data Displacement {
  displaced: List<Stay>,

  // Stays that only get a room because of the group, on nights that the displaced ones leave empty.
  replacements: List<Stay>,
}

// What the first few stays pay, in cents, if they're sold these rooms.
pub spec fn takings(stays: [Stay], sold: [Rooms], count: Int) -> Int {
  if not (0 < count <= stays.size and count <= sold.size) { return 0 }
  last = stays[count - 1]
  takings(stays, sold, count - 1) + sold[count - 1] * last.nights * last.rate.units
}

// How many room nights the first few stays occupy, if they're sold these rooms.
pub spec fn occupancy(stays: [Stay], sold: [Rooms], count: Int) -> Int {
  if not (0 < count <= stays.size and count <= sold.size) { return 0 }
  occupancy(stays, sold, count - 1) + sold[count - 1] * stays[count - 1].nights
}

// One entry for each of the first few stays that has fewer rooms `after`, with the rooms it lost.
pub spec fn losers(stays: [Stay], before: [Rooms], after: [Rooms], count: Int) -> [Stay] {
  if not (0 < count <= stays.size and count <= before.size and count <= after.size) { return [] }
  earlier = losers(stays, before, after, count - 1)
  lost = before[count - 1] - after[count - 1]
  if lost > 0 { earlier + [Stay { ..stays[count - 1], rooms: lost }] } else { earlier }
}

pub spec fn cents(stays: [Stay]) -> Int {
  stays.sum(stay => stay.rooms * stay.nights * stay.rate.units)
}

pub spec fn nights_of(stays: [Stay]) -> Int { stays.sum(stay => stay.rooms * stay.nights) }

// Whether this is just what changes hands between these two allocations of the stays.
pub spec fn Displacement.is_between(
  self,
  stays: [Stay],
  without: [Rooms],
  with_group: [Rooms],
) -> Bool {
  all = stays.size

  // A stay is listed once, with all its nights, and never as both displaced and a replacement.
  @displaced == losers(stays, without, with_group, all)
    and @replacements == losers(stays, with_group, without, all)
    // Nothing is counted twice or left out: the entries add up to just what the hotel loses.
    and cents(@displaced) - cents(@replacements)
      == takings(stays, without, all) - takings(stays, with_group, all)
    and nights_of(@displaced) - nights_of(@replacements)
      == occupancy(stays, without, all) - occupancy(stays, with_group, all)
}

// `without` and `with_group` are the rooms that each stay is sold.
pub fn Displacement.between(stays: [Stay], without: [Rooms], with_group: [Rooms]) -> Displacement {
  require without.size == stays.size and with_group.size == stays.size
  claim result.is_between(stays, without, with_group)

  var displaced = List<Stay>(), replacements = List<Stay>()
  for at, stay in stays {
    invariant nights_of(displaced) - nights_of(replacements)
      == occupancy(stays, without, at) - occupancy(stays, with_group, at)
    invariant cents(displaced) - cents(replacements)
      == takings(stays, without, at) - takings(stays, with_group, at)

    lost = without[at] - with_group[at]
    if lost > 0 { displaced.push(Stay { ..stay, rooms: lost }) }
    if lost < 0 { replacements.push(Stay { ..stay, rooms: -lost }) }
  }

  Displacement { displaced, replacements }
}

// The income that the hotel gives up, after what the replacements bring in.
pub fn Displacement.income(self) -> Money {
  claim result.units == cents(@displaced) - cents(@replacements)

  total_income(@displaced) - total_income(@replacements)
}

// How many fewer rooms ordinary guests occupy, over all nights.
pub fn Displacement.room_nights(self) -> Int {
  claim result == nights_of(@displaced) - nights_of(@replacements)

  @displaced.sum(stay => stay.rooms * stay.nights)
    - @replacements.sum(stay => stay.rooms * stay.nights)
}

fn total_income(stays: [Stay]) -> Money {
  claim result.units == cents(stays)

  Money.units(stays.sum(stay => stay.rooms * stay.nights * stay.rate.units))
}
