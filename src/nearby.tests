import ./model { Guests, Inn, MarchDay, Party }
import ./money { Money }
import ./priorities { Ranking }
import ./samples { group, june, market_of, stay }

// How far each suggestion moves the group.
fn moves(market: Market, terms: Terms) -> List<Int> {
  better_dates(market, terms, evaluate(market, terms)).map(date => date.days_moved)
}

test "the nearest of the most profitable dates come first" {
  market = market_of([
    stay(june(9), nights: 7, rooms: 10, rate: 100),
    stay(june(8), nights: 1, rooms: 10, rate: 1),
  ])
  expect moves(market, group(june(12), [4], rate: 150)) == [4, -5, 5, -6, 6]
}

test "a date that's only as good isn't suggested" {
  expect moves(market_of([]), group(june(12), [4], rate: 150)) == []
}

test "a group that has no room is offered dates that have" {
  market = market_of([], holds: [group(june(11), [7, 7, 7], rate: 100)])
  expect moves(market, group(june(12), [4, 4], rate: 150)) == [2, -3, 3, -4, 4]
}

test "no date is suggested that's past, unforecast or more than two weeks away" {
  market = market_of([stay(june(5), nights: 26, rooms: 10, rate: 100)], today: 3)
  expect moves(market, group(june(6), [4], rate: 150)) == [-2, -3]
  expect moves(market, group(june(18), [4], rate: 150)) == [-14]
  expect moves(market, group(june(29), [4], rate: 150)) == []
}

test "the better dates match the plain model's" (
  forecast: List<Guests>,
  ranking: Ranking,
  approved: List<Party>,
  party: Party,
  today: MarchDay,
) {
  inn = Inn { forecast, ranking }
  held = inn.admit(approved)
  (market, terms) = (inn.market(held, today), party.terms())
  dates = better_dates(market, terms, evaluate(market, terms))
  expect dates.map(date => (date.days_moved, date.figures.profit))
    == inn.better_moves(held, party, today).map(((moved, profit)) => (moved, Money(profit)))
}
