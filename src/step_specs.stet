// What a step may do to an offer, for claims to go by. It's stated apart from the code that takes
// the step, so that one slip can't change both. None of it runs.
part of step

// Whether the offer has taken just this step. Each step uses up its revision, so an `accept` that
// was meant for one counter can't get another.
pub spec fn Step.was_taken(
  self,
  earlier: State,
  later: State,
  target: Target,
  now: Moment,
) -> Bool {
  earlier.offers.row((target.hotel, target.id)) is some(before)
    and later.offers.row((target.hotel, target.id)) is some(after)
    and before.revision == target.revision
    and after.revision == target.revision + 1
    and later.hotels.row(target.hotel) is some(hotel)
    and if before.holds_at(now) {
      @keeps_to_hold(before, after, hotel)
    } else {
      @keeps_to_stated(before, after) and after.amendment is none
    }
}

// Whether the offer's counter, or its amendment's, is gone, and `by` was someone who may take it
// back.
pub spec fn was_rightly_retracted(
  earlier: State,
  later: State,
  target: Target,
  by: Person,
) -> Bool {
  earlier.offers.row((target.hotel, target.id)) is some(before)
    and later.offers.row((target.hotel, target.id)) is some(after)
    and (before.amendment?.status else before.status) is :countered(counter)
    and if before.amendment is none {
      after.status is :pending | :expired
    } else {
      after.amendment?.status is none | some(:pending)
    }
    and later.staff.row((target.hotel, by.id)) is some(role)
    and (role == :general_manager or (role == :revenue_manager and counter.by.id == by.id))
}

// No step takes another group's rooms, and taking back a counter takes no group's at all.
pub spec fn Step.keeps_other_holds(
  self,
  earlier: State,
  later: State,
  target: Target,
  now: Moment,
) -> Bool {
  every key: (Text, Text) {
    if (self is :retract or key != (target.hotel, target.id))
        and earlier.offers.row(key) is some(held)
        and held.holds_at(now) {
      later.offers.row(key) is some(kept)
        and kept.is_same_deal(held)
        and (kept == held or held.amendment is not none)
    }
  }
}

// Whether the offer had its rooms already, or they fit beside those that the hotel's other offers
// are saved as holding.
pub spec fn fits_in_place(state: State, viewer: Viewer, id: Str, offer: Offer) -> Bool {
  held_before: Terms? = if state.offers.row(viewer.key(id)) is some(saved) and saved.holds_rooms() {
    saved.terms
  } else {
    none
  }

  every night: Int {
    not offer.holds_rooms()
      or held_before == offer.terms
      or offer.terms.rooms_on(night) == 0
      or state.rooms_saved(viewer.hotel_id, night)
          - (held_before?.rooms_on(night) else 0)
          + offer.terms.rooms_on(night)
        <= viewer.hotel.capacity
  }
}

// Whether an approval or a counter that this step leaves was asked for by it, and loses no more
// than its manager stated. An acceptance goes by the counter that the offer has, and so by no
// earlier one.
spec fn Step.keeps_to_stated(self, before: Offer, after: Offer) -> Bool {
  match (after.status, self) {
    (:approved(approval), :approve(_, stated)) => approval.figures.profit >= (stated else 0)
    (:countered(counter), :counter(_, _, stated)) => counter.profit >= (stated else 0)
    (:approved(approval), :accept) => before.status is :countered(counter)
      and after.terms == counter.terms
      and (approval.figures.profit >= 0 or approval.figures.profit >= counter.profit)
    (:approved(_) | :countered(_), _) => false
    else => true
  }
}

// The same for an offer that holds rooms, which also keeps them, with its terms and its expiry,
// unless this step withdraws it or approves its amendment.
spec fn Step.keeps_to_hold(self, before: Offer, after: Offer, hotel: Hotel) -> Bool {
  asked = before.amendment?.status
  match self {
    :approve(until, stated) => before.amendment is some(amendment)
      and amendment.status is :pending
      and is_amended(before, after, amendment.terms, until, stated else 0, hotel)
    :accept if after.amendment is none => asked is some(:countered(counter))
      and is_amended(before, after, counter.terms, none, min(counter.profit, 0), hotel)
    :counter(terms, _, stated) => after.is_same_deal(before)
      and after.amendment?.status is some(:countered(counter))
      and counter.terms == terms
      and counter.profit >= (stated else 0)
    :confirm => before.status is :approved(approval)
      and after.status == :confirmed(approval)
      and after.terms == before.terms
      and (after.amendment is none or after.amendment == before.amendment)
    :withdraw => after.status is :withdrawn
    else => after.is_same_deal(before) and after.amendment?.status is not some(:countered(_))
  }
}

// Whether the offer now holds the rooms of just these terms, with an approval for at least this
// profit. `until` is the expiry that its manager asked for.
spec fn is_amended(
  before: Offer,
  after: Offer,
  terms: Terms,
  until: Moment?,
  least: Money,
  hotel: Hotel,
) -> Bool {
  end = hotel.end_of(terms.arrival)
  after.terms == terms and after.amendment is none and match (before.status, after.status) {
    (:confirmed(_), :confirmed(approval)) => approval.figures.profit >= least and until is none
    (:approved(_), :approved(approval)) => approval.figures.profit >= least
      and after.expires_at == (until else min(before.expires_at, end))
      and after.expires_at <= end
    else => false
  }
}
