import sim
import ./forecast { Forecast, Stay }
import ./hotel { Hotel }
import ./money { Money }
import ./offer { Amendment, Counter, Status }
import ./samples {
  amended, approved, banquet, confirmed, group, june, pending, person, playa, staffed, stay,
}

const target = Target { hotel: "playa", id: "a", revision: 1 }

// The staffed hotel, with this offer as the `target`.
fn playa_with(offer: Offer) -> State {
  var state = staffed()
  state.offers.put(("playa", "a"), offer)
  state
}

fn gils_counter(terms: Terms, profit: Money) -> Status {
  :countered(Counter { by: person("gil"), at: Moment.epoch(), note: "", terms, profit })
}

// The offer as it would be saved if the hotel's days used to end an hour later.
fn expiring_late(offer: Offer) -> Offer { Offer { ..offer, expires_at: offer.expires_at + 1h } }

test "a night that's past isn't given out, even if the offer's saved expiry is later" {
  var state = playa_with(expiring_late(pending(group(june(12), [4], rate: 150))))
  midnight = playa.end_of(june(12))
  expect take_step(
    edit state,
    person("gil"),
    target,
    :approve(none, none),
    midnight,
  ) fails error.Error { status: 400, .. }
  expect take_step(edit state, person("gil"), target, :approve(none, none), midnight - 1ms).status
    == :approved
}

test "a night that's past is refused before a loss that isn't stated, or is worse than stated" {
  min_profit: Money? = each(none, some(Money(0)))
  var state = playa_with(expiring_late(pending(group(june(12), [4], rate: 150))))
  state.hotels.put("playa", Hotel { ..playa, room_cost: 200 })
  (step, midnight) = (Step.approve(none, min_profit), playa.end_of(june(12)))
  gil = person("gil")
  expect take_step(edit state, gil, target, step, midnight) fails error.Error { status: 400, .. }
  expect take_step(edit state, gil, target, step, midnight - 1ms) fails error.Error {
    status: 409,
    ..,
  }
}

test "a counter for a night that's past is refused if it stands, and is left pending if it doesn't" {
  terms = group(june(12), [4], rate: 150)
  countered = expiring_late(Offer { ..pending(terms), status: gils_counter(terms, profit: 600) })
  (sam, midnight) = (person("sam"), playa.end_of(june(12)))
  var state = playa_with(countered)
  expect take_step(edit state, sam, target, :accept, midnight) fails error.Error { status: 400, .. }
  state.staff.remove(("playa", "gil"))
  expect take_step(edit state, sam, target, :accept, midnight).status == :pending
}

test "an amendment isn't given a night that's past, even if its saved lapse is later" {
  (terms, gil) = (group(june(12), [4], rate: 150), person("gil"))
  (status, by, step) = each(
    (Status.pending, gil, Step.approve(none, none)),
    (gils_counter(terms, profit: 600), person("sam"), Step.accept),
  )
  midnight = playa.end_of(june(12))
  var state = playa_with(Offer {
    ..confirmed(approved(4, "gil")),
    terms: group(june(19), [4], rate: 150),
    amendment: Amendment { terms, status, lapses_at: midnight + 1h },
  })

  expect take_step(edit state, by, target, step, midnight) fails error.Error { status: 400, .. }
  expect take_step(edit state, by, target, step, midnight - 1ms).terms == terms
}

test "a forecast from before arrivals were kept is settled by the hotel's next change" {
  var state = playa_with(pending(group(june(16), [4], rate: 2000)))
  stays: List<Stay> = [
    stay(june(10), nights: 7, rooms: 10, rate: 300),
    stay(june(8), nights: 4, rooms: 10, rate: 100),
  ]
  state.forecasts.put("playa", Forecast { first_night: june(1), last_night: june(30), stays })
  state.offers.put(("playa", "b"), pending(group(june(11), [4], rate: 10)))

  // Nobody from 8 June came, so nobody takes the nights that this approval frees.
  now = playa.end_of(june(8))
  _ = take_step(edit state, person("gil"), target, :approve(none, -400), now)
  expect show(state, "gil", "playa", "b", now).details.value.evaluation?.figures?.profit == 40
}

// A request may use 256 MiB, so it can't afford a copy of each of a hotel's offers.
test "no step copies the catering lists of the other groups that hold rooms" {
  (terms, now) = (group(june(12), [1], rate: 150), Moment.epoch())
  (sam, gil, held) = (person("sam"), person("gil"), approved(1, "gil"))
  (offer, by, step) = each(
    (held, sam, Step.withdraw),
    (Offer { ..pending(terms), status: gils_counter(terms, profit: 150) }, gil, Step.retract),
    (amended(held, 1), gil, Step.approve(none, none)),
  )
  var state = playa_with(offer)
  for i in 0..5 {
    state.offers.put(("playa", "other {i}"), Offer { ..held, terms: banquet() })
  }

  used = sim.bytes_allocated(() => { _ = take_step(edit state, by, target, step, now) })
  expect used < 80_000
}
