// These tests break each rule in `State.rules` on purpose. The routes never do, so nothing else
// would notice if a rule were weakened or removed.
import ./hotel { Rooms }
import ./money { Money }
import ./offer { Actor, Amendment, Counter, Refusal }
import ./samples {
  amended, approved, confirmed, group, june, market_of, pending, person, playa, staffed,
}

// Returns whether the rules let this user make the edit. "root" is the administrator.
fn allows(before: State, user_id: Str, make_edit: fn(edit State)) -> Bool {
  role = if user_id == "root" { administrator } else { 0 }
  var after = copy before, tx = saved_state.fake_tx(user_id, Moment.epoch(), role)
  make_edit(edit after)
  saved_state.run_rules(before, after, edit tx)
  tx.broken_rule is none
}

test "only the administrator changes a hotel or its staff" {
  user = each("root", "gil", "sam", "")
  is_root = user == "root"
  expect allows(staffed(), user, state => state.hotels.put("other", playa)) == is_root
  expect allows(staffed(), user, state => state.staff.remove(("playa", "rita"))) == is_root
  expect allows(staffed(), user, state => state.staff.put(("playa", "sam"), :general_manager))
    == is_root
}

test "only a hotel's managers change its forecast" {
  user = each("root", "gil", "rita", "sam", "")
  empty = Forecast { first_night: june(1), last_night: june(30), stays: [] }
  is_manager = user == "gil" or user == "rita"
  expect allows(staffed(), user, state => state.forecasts.put("playa", empty)) == is_manager
  expect not allows(staffed(), user, state => state.forecasts.put("other", empty))
}

test "only the administrator sets priorities" {
  user = each("root", "gil", "rita", "")
  expect allows(staffed(), user, state => state.priorities.segments = ["direct"])
    == (user == "root")
}

test "only a hotel's staff change its offers" {
  user = each("root", "sam", "ann", "")
  offer = pending(group(june(12), [4], rate: 150))
  expect allows(staffed(), user, state => state.offers.put(("playa", "a"), offer))
    == (user == "sam")
  expect not allows(staffed(), user, state => state.offers.put(("other", "a"), offer))
}

// Whether the user may turn a pending offer into this one.
fn allows_saving(start: State, user_id: Str, offer: Offer) -> Bool {
  var before = copy start
  before.offers.put(("playa", "a"), pending(offer.terms))
  allows(before, user_id, state => state.offers.put(("playa", "a"), offer))
}

test "groups never hold more rooms than the hotel has" {
  var state = staffed()
  state.offers.put(("playa", "first"), approved(6, "rita"))
  expect allows_saving(state, "rita", approved(4, "rita"))
  expect not allows_saving(state, "rita", approved(5, "rita"))
}

test "a manager approves a deal, and the general manager one that loses money" {
  expect allows_saving(staffed(), "rita", approved(4, "rita"))
  expect allows_saving(staffed(), "gil", approved(4, "gil", profit: -0.01))
  expect not allows_saving(staffed(), "rita", approved(4, "rita", profit: -0.01))
  expect not allows_saving(staffed(), "rita", approved(4, "gil"))
  expect not allows_saving(staffed(), "sam", approved(4, "sam"))
}

test "an approved offer keeps its rooms and its terms until it expires" {
  key: (Text, Text) = ("playa", "a")
  held = approved(4, "gil")
  var before = staffed()
  before.offers.put(key, held)
  expect not allows(before, "gil", state => state.offers.remove(key))
  expect not allows(before, "gil", state => state.offers.put(key, approved(3, "gil")))
  expect not allows(before, "gil", state => state.offers.put(key, Offer {
    ..held,
    status: :expired,
  }))

  before.offers.put(key, Offer { ..held, expires_at: Moment.epoch() })
  expect allows(before, "gil", state => state.catch_up("playa", Moment.epoch()))
}

test "only sales staff confirm or withdraw a hold, and they can't confirm one that has expired" {
  key: (Text, Text) = ("playa", "a")
  held = approved(4, "gil")
  var before = staffed(), confirmed = copy held, withdrawn = copy held
  before.offers.put(key, held)
  confirmed.confirm()
  withdrawn.withdraw()
  for later in [confirmed, withdrawn] {
    expect allows(before, "sam", state => state.offers.put(key, later))
    expect not allows(before, "rita", state => state.offers.put(key, later))
  }

  cheaper = Offer { ..confirmed, terms: group(june(12), [4], rate: 1) }
  expect not allows(before, "sam", state => state.offers.put(key, cheaper))

  before.offers.put(key, Offer { ..held, expires_at: Moment.epoch() })
  expect not allows(before, "sam", state => state.offers.put(key, confirmed))
}

test "accepting a counter approves only its own terms, in its author's name" {
  key: (Text, Text) = ("playa", "a")
  accepted = approved(4, "rita")
  counter = Counter {
    by: person("rita"),
    at: Moment.epoch(),
    note: "",
    terms: accepted.terms,
    profit: 0,
  }

  var before = staffed()
  before.offers.put(key, Offer {
    ..pending(group(june(12), [5], rate: 1)),
    status: :countered(counter),
  })

  expect allows(before, "sam", state => state.offers.put(key, accepted))
  for forged in [approved(5, "rita"), approved(4, "gil"), approved(4, "rita", profit: -1)] {
    expect not allows(before, "sam", state => state.offers.put(key, forged))
  }
}

test "an accepted counter loses no more than it did when it was made" {
  key: (Text, Text) = ("playa", "a")
  terms = group(june(12), [4], rate: 150)
  (profit, least) = each((Money(-400), Money(-400)), (Money(400), Money(0)))
  counter = Counter { by: person("gil"), at: Moment.epoch(), note: "", terms, profit }
  var before = staffed()
  before.offers.put(key, Offer { ..pending(terms), status: :countered(counter) })
  expect allows(before, "sam", state => state.offers.put(key, approved(4, "gil", least)))
  expect not allows(before, "sam", state => state.offers.put(key, approved(4, "gil", least - 0.01)))
}

test "sales staff can't approve the terms of a counter that was taken back" {
  key: (Text, Text) = ("playa", "a")
  accepted = approved(4, "rita")
  rita = Actor { person: person("rita"), role: :revenue_manager }
  var before = staffed(), offer = pending(accepted.terms)
  offer.counter(rita, accepted.terms, "", playa, market_of([]), Moment.epoch())
  offer.retract(playa, Moment.epoch())
  before.offers.put(key, offer)
  expect not allows(before, "sam", state => state.offers.put(key, accepted))
}

test "asking for an amendment changes neither the terms, the approval nor the expiry" {
  key: (Text, Text) = ("playa", "a")
  var before = staffed()
  before.offers.put(key, approved(4, "gil"))
  asked = amended(approved(4, "gil"), 3)
  expect allows(before, "sam", state => state.offers.put(key, asked))
  forgeries = [
    amended(approved(3, "gil"), 3),
    amended(approved(4, "rita"), 3),
    Offer { ..asked, expires_at: asked.expires_at + 1ms },
  ]
  for forged in forgeries {
    expect not allows(before, "sam", state => state.offers.put(key, forged))
  }
}

test "a hotel has at most 1,000 open offers" {
  offer = pending(group(june(12), [4], rate: 150))
  var before = staffed()
  for i in 0..999 { before.offers.put(("playa", "{i}"), offer) }
  before.offers.put(("playa", "closed"), Offer { ..offer, status: :expired })
  expect allows(before, "sam", state => state.offers.put(("playa", "a"), offer))

  before.offers.put(("playa", "a"), offer)
  expect not allows(before, "sam", state => state.offers.put(("playa", "b"), offer))
  expect not allows(before, "sam", state => state.offers.put(("playa", "closed"), offer))
  expect allows(before, "rita", state => state.offers.put(("playa", "a"), approved(4, "rita")))
}

fn counter_of(by: Str, rooms: Rooms, profit: Money = 0) -> Status {
  terms = group(june(12), [rooms], rate: 150)
  :countered(Counter { by: person(by), at: Moment.epoch(), note: "", terms, profit })
}

// The offer, with an amendment to three rooms that has this status.
fn with_amendment(offer: Offer, status: Status) -> Offer {
  terms = group(june(12), [3], rate: 150)
  Offer { ..offer, amendment: Amendment { terms, status, lapses_at: playa.end_of(june(12)) } }
}

test "a confirmed offer counts as open while its amendment is pending or countered" {
  declined = Status.declined(Refusal { by: person("gil"), at: Moment.epoch(), note: "" })
  (status, counts) = each((Status.pending, true), (counter_of("gil", 2), true), (declined, false))
  (offer, signed) = (pending(group(june(12), [4], rate: 150)), confirmed(approved(4, "rita")))
  var before = staffed()
  for i in 0..999 { before.offers.put(("playa", "{i}"), offer) }
  before.offers.put(("playa", "signed"), with_amendment(signed, status))
  expect allows(before, "sam", state => state.offers.put(("playa", "a"), offer)) == not counts

  // An approved offer is open already, so it counts once.
  before.offers.put(("playa", "signed"), with_amendment(signed, declined))
  before.offers.put(("playa", "a"), approved(4, "rita"))
  expect allows(
    before,
    "sam",
    state => state.offers.put(("playa", "a"), amended(approved(4, "rita"), 3)),
  )
  expect not allows(
    before,
    "sam",
    state => state.offers.put(("playa", "signed"), amended(signed, 3)),
  )
}

// Whether the user may turn the one offer into the other, beside a group that holds five rooms.
fn allows_turning(user_id: Str, earlier: Offer, later: Offer) -> Bool {
  var before = staffed()
  before.offers.put(("playa", "other"), approved(5, "rita"))
  before.offers.put(("playa", "a"), earlier)
  allows(before, user_id, state => state.offers.put(("playa", "a"), later))
}

fn signed_if(is_signed: Bool, offer: Offer) -> Offer {
  if is_signed { confirmed(offer) } else { offer }
}

test "an amendment is approved on its own terms, if they fit, by a manager who may" {
  is_signed = each(false, true)
  held = signed_if(is_signed, approved(4, "gil"))
  (asked, rightly) = (amended(held, 5), signed_if(is_signed, approved(5, "rita")))
  expect allows_turning("rita", asked, rightly)
  expect allows_turning("gil", asked, signed_if(is_signed, approved(5, "gil", profit: -0.01)))
  expect not allows_turning("sam", asked, rightly)
  expect not allows_turning("rita", held, rightly)
  expect not allows_turning("rita", amended(held, 6), signed_if(is_signed, approved(6, "rita")))
  forgeries = [
    signed_if(is_signed, approved(5, "rita", profit: -0.01)),
    signed_if(is_signed, approved(3, "rita")),
    signed_if(not is_signed, approved(5, "rita")),
    amended(rightly, 5),
    pending(rightly.terms),
  ]
  for forged in forgeries { expect not allows_turning("rita", asked, forged) }

  declined = Status.declined(Refusal { by: person("gil"), at: Moment.epoch(), note: "" })
  expect not allows_turning(
    "rita",
    with_amendment(held, declined),
    signed_if(is_signed, approved(3, "rita")),
  )
}

test "accepting an amendment's counter approves only its terms, at no greater loss than it had" {
  is_signed = each(false, true)
  countered = with_amendment(signed_if(is_signed, approved(4, "rita")), counter_of("gil", 2, -400))
  expect allows_turning("sam", countered, signed_if(is_signed, approved(2, "gil", -400)))
  for forged in [approved(2, "gil", -400.01), approved(3, "gil"), approved(2, "rita")] {
    expect not allows_turning("sam", countered, signed_if(is_signed, forged))
  }
}

test "a hotel never shrinks below the rooms that groups hold" {
  var before = staffed()
  before.offers.put(("playa", "a"), approved(6, "rita"))
  expect allows(before, "root", state => state.hotels.put("playa", Hotel { ..playa, capacity: 6 }))
  expect not allows(before, "root", state => state.hotels.put("playa", Hotel {
    ..playa,
    capacity: 5,
  }))

  expect not allows(before, "root", state => state.hotels.remove("playa"))
}
