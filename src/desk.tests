import sim
import ./forecast { Forecast, Stay }
import ./hotel { Hotel }
import ./offer { Amendment, Counter, Status }
import ./samples { banquet, group, june, market_of, pending, person, resort, stay }

test "a night that's past isn't given out, even if the offer's saved expiry is later" {
  var state = State {}
  state.hotels.put("playa", resort)
  state.staff.put(("playa", "gil"), :general_manager)
  offer = pending(group(june(12), [4], rate: 150))
  state.offers.put(("playa", "a"), Offer { ..offer, expires_at: offer.expires_at + 1h })

  target = Target { hotel: "playa", id: "a", revision: 1 }
  midnight = resort.end_of(june(12))
  expect take_step(
    edit state,
    person("gil"),
    target,
    :approve(none, none),
    midnight,
  ) fails error.Error { status: 400, .. }
  expect take_step(edit state, person("gil"), target, :approve(none, none), midnight - 1ms).status
    == :approved
}

test "a night that's past is refused before a loss that isn't stated, or is worse than stated" {
  min_profit: Money? = each(none, some(Money(0)))
  var state = State {}
  state.hotels.put("playa", Hotel { ..resort, room_cost: 200 })
  state.staff.put(("playa", "gil"), :general_manager)
  offer = pending(group(june(12), [4], rate: 150))
  state.offers.put(("playa", "a"), Offer { ..offer, expires_at: offer.expires_at + 1h })

  target = Target { hotel: "playa", id: "a", revision: 1 }
  (step, midnight) = (Step.approve(none, min_profit), resort.end_of(june(12)))
  gil = person("gil")
  expect take_step(edit state, gil, target, step, midnight) fails error.Error { status: 400, .. }
  expect take_step(edit state, gil, target, step, midnight - 1ms) fails error.Error {
    status: 409,
    ..,
  }
}

test "an amendment isn't given a night that's past, even if its saved lapse is later" {
  (terms, gil) = (group(june(12), [4], rate: 150), person("gil"))
  (status, by, step) = each(
    (Status.pending, gil, Step.approve(none, none)),
    (
      Status.countered(Counter { by: gil, at: Moment.epoch(), note: "", terms, profit: 600 }),
      person("sam"),
      Step.accept,
    ),
  )
  midnight = resort.end_of(june(12))
  var offer = approved(pending(group(june(19), [4], rate: 150)))
  var state = hotel_with_five(pending(terms))
  offer.confirm()
  offer.amendment = Amendment { terms, status, lapses_at: midnight + 1h }
  state.offers.put(("playa", "a"), offer)

  target = Target { hotel: "playa", id: "a", revision: 1 }
  expect take_step(edit state, by, target, step, midnight) fails error.Error { status: 400, .. }
  expect take_step(edit state, by, target, step, midnight - 1ms).terms == terms
}

test "a forecast from before arrivals were kept is settled by the hotel's next change" {
  var state = hotel_with_five(pending(group(june(16), [4], rate: 2000)))
  stays: List<Stay> = [
    stay(june(10), nights: 7, rooms: 10, rate: 300),
    stay(june(8), nights: 4, rooms: 10, rate: 100),
  ]
  state.forecasts.put("playa", Forecast { first_night: june(1), last_night: june(30), stays })
  state.offers.put(("playa", "b"), pending(group(june(11), [4], rate: 10)))

  // Nobody from 8 June came, so nobody takes the nights that this approval frees.
  (target, now) = (Target { hotel: "playa", id: "other 0", revision: 1 }, resort.end_of(june(8)))
  _ = take_step(edit state, person("gil"), target, :approve(none, -400), now)
  expect show(state, "gil", "playa", "b", now).evaluation?.figures?.profit == 40
}

// ## Memory
// A request may use 256 MiB, so it can't afford a copy of each of a hotel's offers.

fn approved(take offer: Offer) -> Offer {
  gil = Actor { person: person("gil"), role: :general_manager }
  offer.approve(gil, market_of([]), Moment.epoch())
  offer
}

fn hotel_with_five(offer: Offer) -> State {
  var state = State {}
  state.hotels.put("playa", resort)
  state.staff.put(("playa", "sam"), :sales)
  state.staff.put(("playa", "gil"), :general_manager)
  for i in 0..5 { state.offers.put(("playa", "other {i}"), offer) }
  state
}

test "withdrawing a group doesn't copy the catering lists of the others that hold rooms" {
  var state = hotel_with_five(approved(pending(banquet())))
  state.offers.put(("playa", "a"), approved(pending(group(june(12), [1], rate: 150))))
  target = Target { hotel: "playa", id: "a", revision: 1 }
  used = sim.bytes_allocated(() => {
    _ = take_step(edit state, person("sam"), target, :withdraw, Moment.epoch())
  })

  expect used < 80_000
}

test "retracting a counter doesn't copy the catering lists of the groups that hold rooms" {
  (terms, now) = (group(june(12), [1], rate: 150), Moment.epoch())
  var state = hotel_with_five(approved(pending(banquet())))
  state.offers.put(("playa", "a"), pending(terms))
  target = Target { hotel: "playa", id: "a", revision: 1 }
  _ = take_step(edit state, person("gil"), target, :counter(terms, "", none), now)
  used = sim.bytes_allocated(() => {
    _ = take_step(edit state, person("gil"), Target { ..target, revision: 2 }, :retract, now)
  })

  expect used < 80_000
}

test "approving an amendment doesn't copy the catering lists of the others that hold rooms" {
  (terms, now) = (group(june(12), [1], rate: 150), Moment.epoch())
  var state = hotel_with_five(approved(pending(banquet())))
  state.offers.put(("playa", "a"), approved(pending(terms)))
  target = Target { hotel: "playa", id: "a", revision: 1 }
  _ = take_step(edit state, person("sam"), target, :amend(terms), now)
  used = sim.bytes_allocated(() => {
    _ = take_step(
      edit state,
      person("gil"),
      Target { ..target, revision: 2 },
      :approve(none, none),
      now,
    )
  })

  expect used < 80_000
}
