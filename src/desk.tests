import ./samples { group, june, pending, person, resort }

test "a night that's past isn't given out, even if the offer's saved expiry is later" {
  var state = State {}
  state.hotels.put("playa", resort)
  state.staff.put(("playa", "gil"), :general_manager)
  offer = pending(group(12, [4], rate: 150))
  state.offers.put(("playa", "a"), Offer { ..offer, expires_at: offer.expires_at + 1h })

  target = Target { hotel: "playa", id: "a", revision: 1 }
  midnight = resort.end_of(june(12))
  expect take_step(
    edit state,
    person("gil"),
    target,
    :approve(none, none),
    midnight,
  ) fails error.Error { status: 400, .. }
  expect take_step(edit state, person("gil"), target, :approve(none, none), midnight - 1ms).status
    == :approved
}
