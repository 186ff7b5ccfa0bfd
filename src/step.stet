// A step that someone asks to take on an offer. This passes it to the offer's own rule for it, in
// offer.stet or amendment.stet.
part step_specs

import ./access { Action, Viewer }
import ./hotel { Hotel, Role }
import ./market { Market }
import ./money { Money }
import ./offer { Actor, Note, Offer, Person }
import ./state { State }
import ./terms { Terms }

// The offer that a step is for, as its sender last saw it.
pub data Target { hotel: Str, id: Str, revision: Int }

pub type Step =
  | approve(until: Moment?, min_profit: Money?)
  | counter(terms: Terms, note: Note, min_profit: Money?)
  | retract
  | decline(Note)
  | accept
  | revise(Terms)
  | confirm
  | withdraw
  | amend(Terms)
  | drop_amendment

pub fn Step.action(self) -> Action {
  match self {
    :approve(_, _) | :counter(_, _, _) | :retract | :decline(_) => :decide
    :accept | :revise(_) | :confirm | :withdraw | :amend(_) | :drop_amendment => :sell
  }
}

// Whether it acts on the amendment of an offer that has one.
fn Step.is_decision(self) -> Bool {
  match self {
    :approve(_, _) | :counter(_, _, _) | :retract | :decline(_) | :accept => true
    :revise(_) | :confirm | :withdraw | :amend(_) | :drop_amendment => false
  }
}

fn Step.until(self) -> Moment? {
  if self is :approve(until, _) { until } else { none }
}

// `counterer` is the present role of the manager who made the offer's counter.
fn Step.apply(
  self,
  edit offer: Offer,
  by: Person,
  viewer: Viewer,
  counterer: Role?,
  market: Market,
  now: Moment,
) {
  actor = Actor { person: by, role: viewer.role }
  match self {
    :approve(until, min_profit) => offer.approve(actor, market, now, until, min_profit)
    :counter(terms, note, min_profit) =>
      offer.counter(actor, terms, note, viewer.hotel, market, now, min_profit)
    :retract => {
      viewer.permit_retracting(offer)
      offer.retract(viewer.hotel, now)
    }
    :decline(note) => offer.decline(actor, note, market, now)
    :accept => offer.accept(counterer, market, now)
    :revise(terms) => offer.revise(terms, viewer.hotel, now)
    :confirm => offer.confirm()
    :withdraw => offer.withdraw()
    :amend(terms) => offer.amend(terms, viewer.hotel, now)
    :drop_amendment => offer.drop_amendment()
  }
}

// Takes the step on the offer's amendment if it's for that, or else on the offer itself.
pub fn Step.apply_to_either(
  self,
  edit offer: Offer,
  by: Person,
  viewer: Viewer,
  counterer: Role?,
  market: Market,
  now: Moment,
) {
  claim if succeeds and (old offer).holds_rooms() { @keeps_to_hold(old offer, offer, viewer.hotel) }

  if @is_decision() and offer.amendment is some(amendment) {
    offer.check_new_expiry(@until())
    var proposal = offer.amendment_as_offer(amendment, viewer.hotel)
    @apply(edit proposal, by, viewer, counterer, market.without(offer.terms), now)
    offer.record_decision(proposal, @until(), viewer.hotel)
  } else {
    @apply(edit offer, by, viewer, counterer, market, now)
  }
}
