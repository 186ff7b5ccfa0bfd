import ./samples { group, june }

test "holds add up night by night, and end before the day of departure" {
  inventory = Inventory(10, [
    group(june(11), [2, 6], rate: 80).block(),
    group(june(12), [3, 1], rate: 80).block(),
  ])
  free = [10, 11, 12, 13, 14].map(day => inventory.free_on(june(day).day_number()))
  expect free == [10, 8, 1, 9, 10]
}

test "a group needs room on every night, and may take the last one" {
  inventory = Inventory(10, [group(june(12), [6], rate: 80).block()])
  expect inventory.has_room_for(group(june(11), [10, 4, 10], rate: 80))
  expect not inventory.has_room_for(group(june(11), [1, 5, 1], rate: 80))
  expect not inventory.has_room_for(group(june(20), [11], rate: 80))
}
