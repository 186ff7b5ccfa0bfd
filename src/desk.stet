// What a hotel's staff do with its offers and its forecast, as functions of the stored data. The
// routes only pass their inputs on, so that claims can cover all that a request does. Put a new
// change here, and a new read in desk/reads.stet.
part desk/reads

import error
import json { Json }
import time
import server/http
import ./access { Viewer }
import ./calendar { Day }
import ./evaluation { evaluate }
import ./forecast { Forecast }
import ./hotel { Name, Role }
import ./inventory { Inventory }
import ./offer { Offer, Person, wrong_status }
import ./offer_views { OfferView, Stage, Summary }
import ./paging { Wanted }
import ./sisters { better_hotels, Suggestion }
import ./state { oversells_nothing, State }
import ./step { fits_in_place, Step, Target, was_rightly_retracted }
import ./terms { Terms }

pub fn enter(
  edit state: State,
  by: Person,
  hotel_id: Str,
  id: Str,
  group: Name,
  terms: Terms,
  now: Moment,
) -> OfferView {
  claim if succeeds { oversells_nothing(old state, state) }

  // These are the figures that `other_hotels` gives for the same terms at this hotel.
  claim if succeeds {
    (old state).hotels.row(hotel_id) is some(hotel)
      and result.details.value.evaluation is some(shown)
      and shown.figures == evaluate((old state).market(hotel_id, hotel, now), terms)
  }

  viewer = access.permit(state, by.id, hotel_id, :sell)
  offer = Offer(group, by, terms, viewer.hotel, now)
  market = viewer.market(state, now)
  state.catch_up(viewer.hotel_id, now)  // so that expired offers don't count toward the quota
  state.offers.insert(viewer.key(id), offer)
  offer_views.in_full(id, offer, market)
}

// Checks a step and takes it. Call it in one change, so that two approvals can't both count on the
// same rooms.
pub fn take_step(
  edit state: State,
  by: Person,
  target: Target,
  step: Step,
  now: Moment,
) -> OfferView {
  claim if succeeds { oversells_nothing(old state, state) }
  claim if succeeds { step.was_taken(old state, state, target, now) }
  claim if succeeds and step is :retract { was_rightly_retracted(old state, state, target, by) }
  claim step.keeps_other_holds(old state, state, target, now)

  viewer = access.permit(state, by.id, target.hotel, step.action())
  var offer = viewer.offer(state, target.id, now)
  if offer.revision != target.revision {
    fail error.conflict("the offer has changed, so read it again", code: "stale_revision")
  }

  market = viewer.market(state, now)
  step.apply_to_either(edit offer, by, viewer, viewer.role_of_counterer(state, offer), market, now)
  offer.revision += 1
  state.catch_up(viewer.hotel_id, now)
  save_offer(edit state, viewer, target.id, offer)

  // A step that changes the market leaves the offer with no evaluation to show, so it can be
  // reused.
  offer_views.in_full(target.id, offer, market)
}

fn save_offer(edit state: State, viewer: Viewer, id: Str, offer: Offer) {
  proved require state.hotels.row(viewer.hotel_id) == viewer.hotel
  proved require fits_in_place(state, viewer, id, offer)
  claim oversells_nothing(old state, state)

  state.offers.put(viewer.key(id), offer)
}
