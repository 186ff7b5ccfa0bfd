// What a hotel's staff do with its offers, as functions of the stored data. The routes only pass
// their inputs on, so that claims can cover all that a request does.
import error
import ./access { Action, Viewer }
import ./hotel { Name }
import ./money { Money }
import ./offer { Actor, in_the_past, Note, Offer, Person }
import ./offer_views { OfferView }
import ./state { State }
import ./terms { Terms }

pub fn show(state: State, user_id: Str, hotel_id: Str, id: Str, now: Moment) -> OfferView {
  viewer = access.permit(state, user_id, hotel_id, :see)
  offer = viewer.offer(state, id, now)
  offer_views.in_full(id, offer, viewer.market(state, now), viewer.hotel.tonight(now))
}

pub fn enter(
  edit state: State,
  by: Person,
  hotel_id: Str,
  id: Str,
  group: Name,
  terms: Terms,
  now: Moment,
) -> OfferView {
  viewer = access.permit(state, by.id, hotel_id, :sell)
  offer = Offer(group, by, terms, viewer.hotel, now)
  market = viewer.market(state, now)
  state.save_expiries(viewer.hotel_id, now)  // so that they don't count toward the quota
  state.offers.insert(viewer.key(id), offer)
  offer_views.in_full(id, offer, market, viewer.hotel.tonight(now))
}

// The offer that a step is for, as its sender last saw it.
pub data Target { hotel: Str, id: Str, revision: Int }

pub type Step =
  | approve(until: Moment?, min_profit: Money?)
  | counter(Terms, Note)
  | decline(Note)
  | accept
  | revise(Terms)
  | confirm
  | withdraw

fn Step.action(self) -> Action {
  match self {
    :approve(_, _) | :counter(_, _) | :decline(_) => :decide
    :accept | :revise(_) | :confirm | :withdraw => :sell
  }
}

// Checks a step and takes it. Call it in one change, so that two approvals can't both count on the
// same rooms.
pub fn take_step(
  edit state: State,
  by: Person,
  target: Target,
  step: Step,
  now: Moment,
) -> OfferView {
  viewer = access.permit(state, by.id, target.hotel, step.action())
  var offer = viewer.offer(state, target.id, now)
  if offer.revision != target.revision {
    fail error.conflict("the offer has changed, so read it again", code: "stale_revision")
  }

  actor = Actor { person: by, role: viewer.role }
  market = viewer.market(state, now)
  match step {
    :approve(until, min_profit) => offer.approve(actor, market, now, until, min_profit)
    :counter(terms, note) => offer.counter(actor, terms, note, viewer.hotel, market, now)
    :decline(note) => offer.decline(actor, note, market, now)
    :accept => offer.accept(viewer.role_of_counterer(state, offer), market, now)
    :revise(terms) => offer.revise(terms, viewer.hotel, now)
    :confirm => offer.confirm()
    :withdraw => offer.withdraw()
  }

  // The market only has the holds from tonight on. An offer expires before its nights are past, but
  // that time was saved earlier, and the rules of the hotel's time zone may have changed since.
  tonight = viewer.hotel.tonight(now)
  if offer.status is :approved(_) and offer.terms.start() < tonight { fail in_the_past() }

  offer.revision += 1
  state.save_expiries(viewer.hotel_id, now)
  state.offers.put(viewer.key(target.id), offer)

  // A step that changes the market leaves the offer with no evaluation to show, so it can be
  // reused.
  offer_views.in_full(target.id, offer, market, tonight)
}
