// The rules that run after every change, whichever route made it. If one is broken, nothing is
// saved. Routes refuse with their own errors first, so these are for the day that one of them has a
// bug. A `keeps_rule` and a `proved require` are also proved for every route.
part of state

pub State is saved_state.Stored {
  keeps_members = true

  fn rules(before: State, after: State, edit tx: Tx) {
    // A new table won't compile until it's listed here.
    State { priorities, hotels, staff, forecasts, arrivals: _, offers } = after

    is_administrator = tx.role >= administrator
    by_administrator = hotels.all_changes(before.hotels, (_, _, _) => is_administrator)
      and staff.all_changes(before.staff, (_, _, _) => is_administrator)
    kept_by_administrator =
      tx.keeps_rule("only the administrator changes a hotel or its staff", by_administrator)
    proved require kept_by_administrator

    same_priorities = priorities == before.priorities
    kept_priorities =
      tx.keeps_rule("only the administrator sets priorities", is_administrator or same_priorities)
    proved require kept_priorities

    by_manager = forecasts.all_changes(before.forecasts, (hotel_id, _, _) => {
      before.staff.get((hotel_id, tx.user_id)) is some(:revenue_manager | :general_manager)
    })

    kept_by_manager = tx.keeps_rule("only a hotel's managers change its forecast", by_manager)
    proved require kept_by_manager

    by_staff = offers.all_changes(before.offers, ((hotel_id, _), earlier, later) => {
      is_expiry = later == earlier.map(offer => offer.as_of(tx.now))
      is_expiry or before.staff.has((hotel_id, tx.user_id))
    })

    kept_by_staff = tx.keeps_rule("only a hotel's staff change its offers", by_staff)
    proved require kept_by_staff

    within_capacity = offers.all_changes(before.offers, ((hotel_id, _), earlier, later) => {
      offer = later else return true

      // An amendment may be saved as lapsed after its group has left, and the hotel has shrunk.
      if earlier is some(kept) and kept.is_same_deal(offer) { return true }
      after.has_rooms_held_by(hotel_id, offer)
    })

    tx.guard_rule("groups never hold more rooms than the hotel has", within_capacity)

    still_large_enough = hotels.all_changes(before.hotels, (id, _, later) => {
      later is some(hotel) and after.can_honor_holds(id, hotel, tx.now)
    })

    tx.guard_rule("a hotel never shrinks below the rooms that groups hold", still_large_enough)

    holds_kept = offers.all_changes(before.offers, ((hotel_id, _), earlier, later) => {
      role = before.staff.get((hotel_id, tx.user_id))
      honors_hold((earlier else return true).as_of(tx.now), later, role)
    })

    kept_holds =
      tx.keeps_rule("an approved offer keeps its rooms and its terms until it expires", holds_kept)
    proved require kept_holds

    rightly_approved = offers.all_changes(before.offers, ((hotel_id, _), earlier, later) => {
      before.is_rightly_approved(
        hotel_id,
        earlier.map(offer => offer.as_of(tx.now)),
        later else return true,
        tx.user_id,
      )
    })

    kept_rightly_approved = tx.keeps_rule(
      "a manager approves a deal, and the general manager one that loses money",
      rightly_approved,
    )
    proved require kept_rightly_approved

    within_counter = offers.all_changes(before.offers, (_, earlier, later) => {
      :countered(counter) = up_for_decision(earlier else return true).status else return true
      approval = new_approval(earlier, later else return true) else return true
      approval.figures.profit >= min(counter.profit, 0)
    })

    kept_within_counter = tx.keeps_rule(
      "an accepted counter loses no more than it did when it was made",
      within_counter,
    )
    proved require kept_within_counter

    // A manager's queue evaluates every pending offer and amendment, so this limits its work as
    // well as the storage. Unlike the rules above, a request can break it, and then gets 409.
    within_quota = offers.all_changes(before.offers, ((hotel_id, _), earlier, later) => {
      is_opened = later?.counts_as_open() == true and earlier?.counts_as_open() != true
      not is_opened or after.is_within_quota(hotel_id)
    })

    tx.guard_rule(
      "a hotel keeps to its quota of offers",
      within_quota,
      message: "A hotel may have 1,000 open offers, and 100,000 in all.",
    )

    if not tx.skips_proof {
      proved require oversells_nothing(before, after)
      proved require honors_holds_if_smaller(before, after, tx.now)
      proved require settles_first(before, after, tx.now)
      proved require keeps_who_came(before, after, tx.user_id)
      proved require keeps_past_nights(before, after, tx.now)
      proved require approves_on_true_figures(before, after, tx.now)
    }
  }
}

// Whether the hotel has the rooms for all of its holds, on each night that this offer is among
// them.
fn State.has_rooms_held_by(self, hotel_id: Str, offer: Offer) -> Bool {
  if not offer.holds_rooms() { return true }
  hotel = @hotels.get(hotel_id) else return false
  terms = offer.terms

  // This doesn't call `holds`, so that it would notice a hold that an approval had missed.
  holds = @offers.all_by(it => it.holds).under(hotel_id).after((hotel_id, terms.start()))
  inventory = Inventory(hotel.capacity, holds.map(row => row.read(held => held.terms.block())))
  for night in terms.start()..terms.end() {
    if terms.rooms_on(night) > 0 and inventory.held_on(night) > hotel.capacity { return false }
  }

  true
}

// What a decision on this offer is about: its amendment if it has one, or else itself.
data Proposal { status: Status, terms: Terms }

fn up_for_decision(offer: Offer) -> Proposal {
  amendment = offer.amendment else return Proposal { status: offer.status, terms: offer.terms }
  Proposal { status: amendment.status, terms: amendment.terms }
}

// The approval that a change gives, to an offer or its amendment. Confirming doesn't give one.
fn new_approval(earlier: Offer?, later: Offer) -> Approval? {
  :approved(approval) | :confirmed(approval) = later.status else return none
  if earlier is some(held) and (held.is_same_deal(later) or confirms(held, later)) { return none }
  approval
}

fn confirms(earlier: Offer, later: Offer) -> Bool {
  later.status is :confirmed(approval)
    and earlier.status == :approved(approval)
    and later.terms == earlier.terms
}

// An offer that holds rooms only changes if sales staff confirm or withdraw it, or its amendment is
// approved. `is_rightly_approved` holds that to the amendment's terms.
fn honors_hold(earlier: Offer, later: Offer?, role: Role?) -> Bool {
  if not earlier.holds_rooms() { return true }
  offer = later else return false
  if offer.is_same_deal(earlier) { return true }
  if offer.status is :withdrawn or confirms(earlier, offer) { return role == :sales }
  earlier.amendment is not none and offer.amendment is none and offer.holds_rooms()
}

fn State.is_rightly_approved(
  self,
  hotel_id: Str,
  earlier: Offer?,
  later: Offer,
  user_id: Str,
) -> Bool {
  approval = new_approval(earlier, later) else return true
  asked = earlier else return false
  if (asked.status is :confirmed(_)) != (later.status is :confirmed(_)) { return false }
  proposal = up_for_decision(asked)
  @has_authority(hotel_id, approval) and match proposal.status {
    :pending => approval.by.id == user_id and proposal.terms == later.terms
    :countered(counter) => approval.by == counter.by and counter.terms == later.terms
    else => false
  }
}

fn State.has_authority(self, hotel_id: Str, approval: Approval) -> Bool {
  role = @staff.get((hotel_id, approval.by.id))
  role == :general_manager or (role == :revenue_manager and approval.figures.profit >= 0)
}

fn State.is_within_quota(self, hotel_id: Str) -> Bool {
  @offers.count_by(it => it.open, hotel_id) <= 1_000 and @offers.count_under(hotel_id) <= 100_000
}

spec fn State.capacity(self, hotel_id: Str) -> Int { @hotels.row(hotel_id)?.capacity else 0 }

// On any night for which a change gives out rooms, the hotel has all the rooms that groups then
// hold.
pub spec fn oversells_nothing(before: State, after: State) -> Bool {
  every hotel_id: Text {
    every night: Int {
      after.rooms_saved(hotel_id, night)
        <= max(before.rooms_saved(hotel_id, night), after.capacity(hotel_id))
    }
  }
}

// A hotel that shrinks keeps the rooms that groups hold from tonight on.
spec fn honors_holds_if_smaller(before: State, after: State, now: Moment) -> Bool {
  every hotel_id: Text {
    after.capacity(hotel_id) >= before.capacity(hotel_id)
      or (after.hotels.row(hotel_id) is some(hotel) and every night: Int {
        night < hotel.tonight(now) or after.rooms_saved(hotel_id, night) <= hotel.capacity
      })
  }
}

// Whatever changes a hotel, its offers or the priorities also saves who came on the days that are
// over, as they were before the change. So it can't let in a guest who was turned away.
spec fn settles_first(before: State, after: State, now: Moment) -> Bool {
  every hotel_id: Text {
    before.hotels.row(hotel_id) is none
      or (after.priorities == before.priorities
        and after.hotels.row(hotel_id) == before.hotels.row(hotel_id)
        and every id: Text {
          after.offers.row((hotel_id, id)) == before.offers.row((hotel_id, id))
        })
      or after.has_settled(before, hotel_id, now)
  }
}

// An entry that's settled stays as it is, unless one of the hotel's managers makes the change, as
// in saving a forecast. `settles_first` holds their other changes to that too.
spec fn keeps_who_came(before: State, after: State, user_id: Str) -> Bool {
  every hotel_id: Text {
    if before.forecasts.row(hotel_id) is some(forecast)
        and before.arrivals.row(hotel_id) is some(saved)
        and before.staff.row((hotel_id, user_id)) is not some(:revenue_manager | :general_manager) {
      after.arrivals.row(hotel_id) is some(kept) and every entry in 0..forecast.stays.size {
        saved.came_with(entry) is none or kept.came_with(entry) == saved.came_with(entry)
      }
    }
  }
}

// No change takes a room from a night that's past.
spec fn keeps_past_nights(before: State, after: State, now: Moment) -> Bool {
  every hotel_id: Text {
    if before.hotels.row(hotel_id) is some(hotel) and after.hotels.row(hotel_id) != hotel {
      tonight = hotel.tonight(now)
      after.hotels.row(hotel_id) is some(changed) and every night: Int {
        night >= tonight or changed.capacity_on(night, tonight) >= hotel.capacity_on(night, tonight)
      }
    }
  }
}

// A new approval has the figures that the stored forecast and holds gave its terms, leaving out any
// hold of the offer's own, and is in the name of someone who may approve those. So what it records
// can't hide a loss.
spec fn approves_on_true_figures(before: State, after: State, now: Moment) -> Bool {
  every key: (Text, Text) {
    if after.offers.row(key) is some(offer)
        and new_approval(before.offers.row(key), offer) is some(approval) {
      before.hotels.row(key.0) is some(hotel)
        and before.offers.row(key) is some(earlier)
        and approval.figures
          == if earlier.holds_at(now) {
            evaluate(before.market(key.0, hotel, now).without(earlier.terms), offer.terms)
          } else {
            evaluate(before.market(key.0, hotel, now), offer.terms)
          }
        and before.staff.row((key.0, approval.by.id)) is some(role)
        and has_say(role, approval.figures)
    }
  }
}
