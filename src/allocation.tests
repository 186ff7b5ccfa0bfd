fn demand(start: Size, end: Size, rooms: Rooms) -> Demand { Demand { start, end, rooms } }

test "a stay is limited by its fullest night, and leaves its other nights to later stays" {
  expect allocate([demand(0, 3, 5), demand(0, 1, 9), demand(2, 3, 1)], [5, 2, 5]) == [2, 3, 1]
}

test "a stay may arrive on the day that another leaves" {
  expect allocate([demand(0, 2, 4), demand(2, 4, 4)], [4, 4, 4, 4]) == [4, 4]
}

test "an earlier demand is served first, however small it is" {
  expect allocate([demand(1, 2, 1), demand(0, 3, 1)], [1, 1, 1]) == [1, 0]
}

expect allocate([], []) == []
