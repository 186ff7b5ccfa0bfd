// What a hotel's staff do with its offers and its forecast, as functions of the stored data. The
// routes only pass their inputs on, so that claims can cover all that a request does. Put a new
// change here, and a new read in desk/reads.stet.
part desk/reads

import error
import json { Json }
import time
import server/http
import ./access
import ./calendar { Day }
import ./evaluation { evaluate }
import ./forecast { Forecast }
import ./hotel { Name, Role }
import ./inventory { Inventory }
import ./offer { Offer, Person, wrong_status }
import ./offer_views { OfferView, Stage, Summary }
import ./paging { Wanted }
import ./sisters { better_hotels, Suggestion }
import ./state { oversells_nothing, State }
import ./step { Step }
import ./terms { Terms }

pub fn enter(
  edit state: State,
  by: Person,
  hotel_id: Str,
  id: Str,
  group: Name,
  terms: Terms,
  now: Moment,
) -> OfferView {
  claim if succeeds { oversells_nothing(old state, state) }

  // These are the figures that `other_hotels` gives for the same terms at this hotel.
  claim if succeeds {
    (old state).hotels.row(hotel_id) is some(hotel)
      and result.evaluation is some(shown)
      and shown.figures == evaluate((old state).market(hotel_id, hotel, now), terms)
  }

  viewer = access.permit(state, by.id, hotel_id, :sell)
  offer = Offer(group, by, terms, viewer.hotel, now)
  market = viewer.market(state, now)
  state.catch_up(viewer.hotel_id, now)  // so that they don't count toward the quota
  state.offers.insert(viewer.key(id), offer)
  offer_views.in_full(id, offer, market)
}

// The offer that a step is for, as its sender last saw it.
pub data Target { hotel: Str, id: Str, revision: Int }

// Checks a step and takes it. Call it in one change, so that two approvals can't both count on the
// same rooms.
pub fn take_step(
  edit state: State,
  by: Person,
  target: Target,
  step: Step,
  now: Moment,
) -> OfferView {
  claim if succeeds { oversells_nothing(old state, state) }

  // Each step uses up its revision, so an `accept` that was meant for one counter can't get
  // another.
  claim if succeeds {
    (old state).offers.row((target.hotel, target.id)) is some(before)
      and state.offers.row((target.hotel, target.id)) is some(after)
      and before.revision == target.revision
      and after.revision == target.revision + 1
      and state.hotels.row(target.hotel) is some(hotel)
      and if before.holds_at(now) {
        step.keeps_to_hold(before, after, hotel)
      } else {
        step.keeps_to_stated(before, after) and after.amendment is none
      }
  }

  claim if succeeds and step is :retract {
    (old state).offers.row((target.hotel, target.id)) is some(before)
      and state.offers.row((target.hotel, target.id)) is some(after)
      and (before.amendment?.status else before.status) is :countered(counter)
      and if before.amendment is none {
        after.status is :pending | :expired
      } else {
        after.amendment?.status is none | some(:pending)
      }
      and state.staff.row((target.hotel, by.id)) is some(role)
      and (role == :general_manager or (role == :revenue_manager and counter.by.id == by.id))
  }

  // No step takes another group's rooms, and taking back a counter takes no group's at all.
  claim every key: (Text, Text) {
    if (step is :retract or key != (target.hotel, target.id))
        and (old state).offers.row(key) is some(held)
        and held.holds_at(now) {
      state.offers.row(key) is some(kept)
        and kept.is_same_deal(held)
        and (kept == held or held.amendment is not none)
    }
  }

  viewer = access.permit(state, by.id, target.hotel, step.action())
  var offer = viewer.offer(state, target.id, now)
  if offer.revision != target.revision {
    fail error.conflict("the offer has changed, so read it again", code: "stale_revision")
  }

  market = viewer.market(state, now)
  step.apply_to_either(edit offer, by, viewer, viewer.role_of_counterer(state, offer), market, now)
  offer.revision += 1
  state.catch_up(viewer.hotel_id, now)

  // The offer either had its rooms already, or they fit beside those that others are now saved as
  // holding.
  spec earlier = state
  spec held_before: Terms? = if earlier.offers.row(viewer.key(target.id)) is some(saved)
      and saved.holds_rooms() {
    saved.terms
  } else {
    none
  }

  prove every night: Int {
    not offer.holds_rooms()
      or held_before == offer.terms
      or offer.terms.rooms_on(night) == 0
      or earlier.rooms_saved(viewer.hotel_id, night)
          - (held_before?.rooms_on(night) else 0)
          + offer.terms.rooms_on(night)
        <= viewer.hotel.capacity
  }

  state.offers.put(viewer.key(target.id), offer)
  prove oversells_nothing(earlier, state)  // and saving expiries gave out no rooms

  // A step that changes the market leaves the offer with no evaluation to show, so it can be
  // reused.
  offer_views.in_full(target.id, offer, market)
}
