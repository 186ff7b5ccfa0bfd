// `allocate` works on positions in a list of nights. These carry its claims over to the calendar.
part of market

// Whether each demand is for its stay's `wanted` rooms, with nights counted from `first_night`.
spec fn are_demands_of(
  stays: [Stay],
  wanted: [Rooms],
  demands: [Demand],
  first_night: Int,
  nights: Int,
) -> Bool {
  demands.size == stays.size and wanted.size == stays.size and every i, stay in stays {
    demands[i].start == stay.start() - first_night
      and demands[i].end == demands[i].start + stay.nights
      and demands[i].end <= nights
      and demands[i].rooms == wanted[i]
  }
}

proof fn allocates_stays(
  stays: [Stay],
  wanted: [Rooms],
  demands: [Demand],
  first_night: DayNumber,
  free: [Rooms],
  sold: [Rooms],
  inventory: Inventory,
  group: Terms?,
) {
  require are_demands_of(stays, wanted, demands, first_night, free.size), sold.size == stays.size
  require every at, rooms in free { rooms == rooms_left(inventory, group, first_night + at) }
  require every at, rooms in free { occupied(demands, sold, at) <= rooms }
  require every i, demand in demands {
    sold[i] == demand.rooms
      or (sold[i] < demand.rooms and is_shut_out(demands, sold[..i + 1], free))
  }

  claim is_allocation(stays, wanted, sold, inventory, group)
}
