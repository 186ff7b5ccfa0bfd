// What a step may do to an offer, for claims to go by. It's stated apart from the code that takes
// the step, so that one slip can't change both. None of it runs.
part of step

// Whether an approval or a counter that this step leaves was asked for by it, and loses no more
// than its manager stated. An acceptance goes by the counter that the offer has, and so by no
// earlier one.
pub spec fn Step.keeps_to_stated(self, before: Offer, after: Offer) -> Bool {
  match (after.status, self) {
    (:approved(approval), :approve(_, stated)) => approval.figures.profit >= (stated else 0)
    (:countered(counter), :counter(_, _, stated)) => counter.profit >= (stated else 0)
    (:approved(approval), :accept) => before.status is :countered(counter)
      and after.terms == counter.terms
      and (approval.figures.profit >= 0 or approval.figures.profit >= counter.profit)
    (:approved(_) | :countered(_), _) => false
    else => true
  }
}

// The same for an offer that holds rooms, which also keeps them, with its terms and its expiry,
// unless this step withdraws it or approves its amendment.
pub spec fn Step.keeps_to_hold(self, before: Offer, after: Offer, hotel: Hotel) -> Bool {
  asked = before.amendment?.status
  match self {
    :approve(until, stated) => before.amendment is some(amendment)
      and amendment.status is :pending
      and is_amended(before, after, amendment.terms, until, stated else 0, hotel)
    :accept if after.amendment is none => asked is some(:countered(counter))
      and is_amended(before, after, counter.terms, none, min(counter.profit, 0), hotel)
    :counter(terms, _, stated) => after.is_same_deal(before)
      and after.amendment?.status is some(:countered(counter))
      and counter.terms == terms
      and counter.profit >= (stated else 0)
    :confirm => before.status is :approved(approval)
      and after.status == :confirmed(approval)
      and after.terms == before.terms
      and (after.amendment is none or after.amendment == before.amendment)
    :withdraw => after.status is :withdrawn
    else => after.is_same_deal(before) and after.amendment?.status is not some(:countered(_))
  }
}

// Whether the offer now holds the rooms of just these terms, with an approval for at least this
// profit. `until` is the expiry that its manager asked for.
spec fn is_amended(
  before: Offer,
  after: Offer,
  terms: Terms,
  until: Moment?,
  least: Money,
  hotel: Hotel,
) -> Bool {
  end = hotel.end_of(terms.arrival)
  after.terms == terms and after.amendment is none and match (before.status, after.status) {
    (:confirmed(_), :confirmed(approval)) => approval.figures.profit >= least and until is none
    (:approved(_), :approved(approval)) => approval.figures.profit >= least
      and after.expires_at == (until else min(before.expires_at, end))
      and after.expires_at <= end
    else => false
  }
}
