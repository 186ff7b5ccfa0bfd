import ./priorities { Priorities }
import ./samples { group, june, market_of, ranked, playa, stay }

test "a Saturday wedding displaces the whole week of the guests that it shuts out" {
  market = market_of([stay(june(9), nights: 7, rooms: 10, rate: 100)])
  displacement = market.displacement(group(june(12), [4], rate: 150))
  expect displacement.displaced == [stay(june(9), nights: 7, rooms: 4, rate: 100)]
  expect displacement.income() == 2_800 and displacement.room_nights() == 28
}

test "a stay that overlaps several of the group's nights counts once" {
  market = market_of([stay(june(9), nights: 7, rooms: 10, rate: 100)])
  expect market.displacement(group(june(11), [2, 4, 3], rate: 150)).income() == 2_800
}

test "stays that wouldn't have had a room anyway aren't displaced" {
  market = market_of([stay(june(12), nights: 1, rooms: 50, rate: 100)], holds: [
    group(june(12), [7], rate: 1),
  ])
  expect market.displacement(group(june(12), [3], rate: 150)).income() == 300
}

test "a group that takes spare rooms displaces nobody" {
  market = market_of([stay(june(9), nights: 7, rooms: 6, rate: 100)])
  expect market.displacement(group(june(12), [4], rate: 150))
    == Displacement { displaced: [], replacements: [] }
}

test "a displaced stay's other nights are sold again, which can displace a stay that's far away" {
  week = stay(june(9), nights: 7, rooms: 10, rate: 100)
  next = stay(june(15), nights: 6, rooms: 10, rate: 100)
  last = stay(june(20), nights: 5, rooms: 10, rate: 100)
  displacement = market_of([last, next, week]).displacement(group(june(12), [10], rate: 150))
  expect displacement == Displacement { displaced: [week, last], replacements: [next] }
  expect displacement.income() == 6_000
}

test "displaced income is negative if a cheap stay of high priority was shutting out a dear one" {
  contract = Stay { ..stay(june(12), nights: 2, rooms: 10, rate: 10), segment: "contract" }
  stays = [contract, stay(june(13), nights: 1, rooms: 10, rate: 100)]
  forecast = Forecast { first_night: june(1), last_night: june(30), stays }
  market = Market(
    playa,
    [],
    forecast,
    ranked(Priorities { ..Priorities.initial(), segments: ["contract"] }, stays),
    june(1).day_number(),
  )
  expect market.displacement(group(june(12), [1], rate: 150)).income() == -80
}

test "nights that a displaced guest leaves only go to stays that are still to arrive" {
  week = stay(june(9), nights: 7, rooms: 10, rate: 100)
  (begun, tonight) = (
    stay(june(10), nights: 3, rooms: 10, rate: 200),
    stay(june(11), nights: 2, rooms: 10, rate: 50),
  )
  displacement =
    market_of([week, begun, tonight], today: 11).displacement(group(june(14), [10], rate: 150))
  expect displacement == Displacement { displaced: [week], replacements: [tonight] }
}

test "nights outside the forecast are counted" {
  terms = group(june(29), [1, 1, 1], rate: 150)
  expect market_of([]).nights_without_forecast(terms) == 1
  expect Market(playa, [], none, [], june(1).day_number()).nights_without_forecast(terms) == 3
}

test "a group that's left out gives back its own rooms, and no other group's" {
  week = stay(june(9), nights: 7, rooms: 10, rate: 100)
  (own, other) = (group(june(11), [2, 4], rate: 150), group(june(12), [3], rate: 150))
  market = market_of([week], holds: [own, other]).without(own)
  expect [11, 12].map(day => market.inventory.held_on(june(day).day_number())) == [0, 3]
  expect market.displacement(group(june(12), [7], rate: 150)).displaced
    == [Stay { ..week, rooms: 7 }]
}
