import ./samples { group, june, market_of, pending, person, playa, stay }

// An offer that the general manager has countered with four rooms on 12 June, at a loss of 400.
fn countered_at_a_loss() -> Offer {
  var offer = pending(group(june(12), [4], rate: 1))
  gil = Actor { person: person("gil"), role: :general_manager }
  market = market_of([stay(june(12), nights: 1, rooms: 10, rate: 200)])
  offer.counter(
    gil,
    group(june(12), [4], rate: 100),
    "",
    playa,
    market,
    Moment.epoch(),
    min_profit: -400,
  )
  offer
}

test "the general manager's counter stands while it loses no more than they saw" {
  (rate, stands) = each((Money(199), true), (Money(200), true), (Money(201), false))
  var offer = countered_at_a_loss()
  offer.accept(
    :general_manager,
    market_of([stay(june(12), nights: 1, rooms: 10, rate)]),
    Moment.epoch(),
  )
  expect offer.holds_rooms() == stands and offer.is_open()
}

test "a counter can't be accepted once another group has its rooms" {
  var offer = countered_at_a_loss()
  full = market_of([], holds: [group(june(12), [7], rate: 100)])
  expect offer.accept(:general_manager, full, Moment.epoch()) fails error.Error { status: 409, .. }
}

test "a retracted counter leaves the offer expired from the midnight that ends its own arrival" {
  midnight = playa.end_of(june(12))
  (now, status) = each((midnight - 1ms, Status.pending), (midnight, Status.expired))
  var offer = pending(group(june(12), [4], rate: 100))
  rita = Actor { person: person("rita"), role: :revenue_manager }
  offer.counter(rita, group(june(19), [4], rate: 100), "", playa, market_of([]), Moment.epoch())
  offer.retract(playa, now)
  expect offer.status == status and offer.expires_at == midnight
}

test "a hold that's given in the last week ends with the day of arrival" {
  var offer = pending(group(june(12), [4], rate: 100))
  rita = Actor { person: person("rita"), role: :revenue_manager }
  offer.approve(rita, market_of([]), june(10).start_of_day())
  expect offer.expires_at == june(13).start_of_day() + 5h
  expect offer.as_of(offer.expires_at - 1ms).holds_rooms()
  expect not offer.as_of(offer.expires_at).holds_rooms()
}
