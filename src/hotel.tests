import ./samples { june, playa }

fn noon(day: Int) -> Moment { playa.end_of(june(day)) - 12h }

// What the nights of 7 to 11 June have, on this day.
fn capacities(hotel: Hotel, today: Int) -> List<Rooms> {
  List.filled_by(5, i => hotel.capacity_on(june(7 + i).day_number(), june(today).day_number()))
}

test "a past night has the most rooms that the hotel has had since it ended" {
  smaller = playa.resized(8, noon(8)).resized(4, noon(10))
  expect capacities(smaller, today: 12) == [10, 8, 8, 4, 4]
  expect capacities(smaller.resized(9, noon(11)).resized(2, noon(11)), today: 12)
    == [10, 9, 9, 9, 2]
}

test "a night doesn't keep a size that the hotel only had before it ended" {
  midnight = playa.end_of(june(8))
  expect capacities(playa.resized(4, midnight - 1ms), today: 12) == [10, 4, 4, 4, 4]
  expect capacities(playa.resized(4, midnight), today: 12) == [10, 10, 4, 4, 4]
}

test "a night that's to come has the present size, even if the clock is set back" {
  expect capacities(playa.resized(4, noon(11)), today: 9) == [10, 10, 4, 4, 4]
}

test "a hotel keeps one former size for a day at most, and none that it has grown past" {
  smaller = playa.resized(9, noon(8)).resized(8, noon(8)).resized(8, noon(9))
  expect smaller.former_sizes.size == 1 and smaller.resized(10, noon(9)).former_sizes.is_empty()
}
