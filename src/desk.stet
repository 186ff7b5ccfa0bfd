// What a hotel's staff do with its offers and its forecast, as functions of the stored data. The
// routes only pass their inputs on, so that claims can cover all that a request does. Put new logic
// here.
import error
import json { Json }
import time
import server/http
import ./access { Action, Viewer }
import ./calendar { Day }
import ./evaluation { evaluate }
import ./forecast { Forecast }
import ./hotel { Hotel, Name, Role }
import ./inventory { Inventory }
import ./market { Market }
import ./money { Money }
import ./offer { Actor, in_the_past, Note, Offer, Person, wrong_status }
import ./offer_views { OfferView, Stage, Summary }
import ./paging { Wanted }
import ./sisters { better_hotels, Suggestion }
import ./state { oversells_nothing, State }
import ./terms { Terms }

pub fn show_forecast(state: State, user_id: Str, hotel_id: Str) -> Forecast {
  viewer = access.permit(state, user_id, hotel_id, :see)
  error.found(state.forecasts.get(viewer.hotel_id))
}

pub type NightCount = Int where 1 <= it <= 366
pub data Period is http.Query { from: Day, count: NightCount = 31 }
pub data NightView is Json { night: time.Date, held: Int, free: Int }
pub data NightsView is Json { nights: List<NightView> }

// How many rooms groups hold on each night, and how many they leave.
pub fn nights(
  state: State,
  user_id: Str,
  hotel_id: Str,
  period: Period,
  now: Moment,
) -> NightsView {
  claim if succeeds {
    result.nights.size == period.count and every at, shown in result.nights {
      shown.night.day_number() == period.from.day_number() + at
        and shown.held == state.rooms_held(hotel_id, period.from.day_number() + at, now)
    }
  }

  viewer = access.permit(state, user_id, hotel_id, :see)
  first_night = period.from.day_number()
  inventory = Inventory(viewer.hotel.capacity, viewer.holds(state, first_night, now))
  NightsView { nights: night_views(inventory, first_night, period.count) }
}

fn night_views(inventory: Inventory, first_night: Int, count: NightCount) -> List<NightView> {
  List.filled_by(count, at => {
    night = first_night + at
    NightView {
      night: time.Date.from_day_number(night),
      held: inventory.held_on(night),
      free: inventory.free_on(night),
    }
  })
}

pub data Filter is http.Query { status: Stage?, goes_to: Role? }
pub data OffersView { offers: List<Summary>, next: Text? }
pub OffersView is Json { writes_null = true }

// With `goes_to`, this is a manager's queue. The oldest offers come first.
pub fn list(
  state: State,
  user_id: Str,
  hotel_id: Str,
  filter: Filter,
  wanted: Wanted,
  now: Moment,
) -> OffersView {
  claim succeeds == (state.staff.row((hotel_id, user_id)) is not none)

  viewer = access.permit(state, user_id, hotel_id, :see)
  market = viewer.market(state, now)
  rows = state.offers.all().under(viewer.hotel_id)
  page = rows.page(wanted.from, wanted.limit, ((_, id), saved) => {
    offer = saved.as_of(now)
    if filter.status is some(status) and offer_views.stage(offer.status) != status { return none }
    summary = offer_views.in_brief(id, offer, market)
    if filter.goes_to is none or summary.queue() == filter.goes_to { some(summary) } else { none }
  })

  OffersView { offers: page.items, next: page.next }
}

pub fn show(state: State, user_id: Str, hotel_id: Str, id: Str, now: Moment) -> OfferView {
  // A pending offer is shown with the figures that approving it now would go by.
  claim if succeeds and result.status == :pending {
    state.hotels.row(hotel_id) is some(hotel)
      and state.offers.row((hotel_id, id)) is some(saved)
      and result.evaluation is some(shown)
      and shown.is_of(state.market(hotel_id, hotel, now), saved.terms)
  }

  // So is an amendment, for as long as it lasts.
  claim if succeeds and result.amendment is some(shown) {
    state.hotels.row(hotel_id) is some(hotel)
      and state.offers.row((hotel_id, id)) is some(saved)
      and saved.holds_at(now)
      and saved.amendment is some(amendment)
      and now < amendment.lapses_at
      and shown.is_of(amendment, saved.terms, state.market(hotel_id, hotel, now))
  }

  viewer = access.permit(state, user_id, hotel_id, :see)
  offer = viewer.offer(state, id, now)
  offer_views.in_full(id, offer, viewer.market(state, now))
}

pub data SuggestionsView is Json { hotels: List<Suggestion> }

pub fn other_hotels(
  state: State,
  user_id: Str,
  hotel_id: Str,
  id: Str,
  now: Moment,
) -> SuggestionsView {
  claim succeeds
    == (state.staff.row((hotel_id, user_id)) is not none
      and state.offers.row((hotel_id, id)) is some(saved)
      and saved.status is :pending
      and now < saved.expires_at)

  claim if succeeds {
    state.hotels.row(hotel_id) is some(hotel)
      and state.offers.row((hotel_id, id)) is some(saved)
      and every suggestion in result.hotels {
        suggestion.is_for(state, user_id, saved.terms, now)
          and suggestion.beats(state, hotel_id, hotel, saved.terms, now)
      }
  }

  // They're the best ones, in order.
  claim if succeeds
      and state.offers.row((hotel_id, id)) is some(saved)
      and access.permit(state, user_id, hotel_id, :see) returns here {
    result.hotels == better_hotels(state, here, saved.terms, now)
  }

  viewer = access.permit(state, user_id, hotel_id, :see)
  offer = viewer.offer(state, id, now)
  if offer.status is not :pending { fail wrong_status() }
  SuggestionsView { hotels: better_hotels(state, viewer, offer.terms, now) }
}

pub fn enter(
  edit state: State,
  by: Person,
  hotel_id: Str,
  id: Str,
  group: Name,
  terms: Terms,
  now: Moment,
) -> OfferView {
  claim if succeeds { oversells_nothing(old state, state) }

  // These are the figures that `other_hotels` gives for the same terms at this hotel.
  claim if succeeds {
    (old state).hotels.row(hotel_id) is some(hotel)
      and result.evaluation is some(shown)
      and shown.figures == evaluate((old state).market(hotel_id, hotel, now), terms)
  }

  viewer = access.permit(state, by.id, hotel_id, :sell)
  offer = Offer(group, by, terms, viewer.hotel, now)
  market = viewer.market(state, now)
  state.catch_up(viewer.hotel_id, now)  // so that they don't count toward the quota
  state.offers.insert(viewer.key(id), offer)
  offer_views.in_full(id, offer, market)
}

// The offer that a step is for, as its sender last saw it.
pub data Target { hotel: Str, id: Str, revision: Int }

pub type Step =
  | approve(until: Moment?, min_profit: Money?)
  | counter(terms: Terms, note: Note, min_profit: Money?)
  | retract
  | decline(Note)
  | accept
  | revise(Terms)
  | confirm
  | withdraw
  | amend(Terms)
  | drop_amendment

fn Step.action(self) -> Action {
  match self {
    :approve(_, _) | :counter(_, _, _) | :retract | :decline(_) => :decide
    :accept | :revise(_) | :confirm | :withdraw | :amend(_) | :drop_amendment => :sell
  }
}

// Whether it acts on the amendment of an offer that has one.
fn Step.is_decision(self) -> Bool {
  match self {
    :approve(_, _) | :counter(_, _, _) | :retract | :decline(_) | :accept => true
    :revise(_) | :confirm | :withdraw | :amend(_) | :drop_amendment => false
  }
}

fn Step.until(self) -> Moment? {
  if self is :approve(until, _) { until } else { none }
}

// Whether an approval or a counter that this step leaves was asked for by it, and loses no more
// than its manager stated. An acceptance goes by the counter that the offer has, and so by no
// earlier one.
spec fn Step.keeps_to_stated(self, before: Offer, after: Offer) -> Bool {
  match (after.status, self) {
    (:approved(approval), :approve(_, stated)) => approval.figures.profit >= (stated else 0)
    (:countered(counter), :counter(_, _, stated)) => counter.profit >= (stated else 0)
    (:approved(approval), :accept) => before.status is :countered(counter)
      and after.terms == counter.terms
      and (approval.figures.profit >= 0 or approval.figures.profit >= counter.profit)
    (:approved(_) | :countered(_), _) => false
    else => true
  }
}

// The same for an offer that holds rooms, which also keeps them, with its terms and its expiry,
// unless this step withdraws it or approves its amendment.
spec fn Step.keeps_to_hold(self, before: Offer, after: Offer, hotel: Hotel) -> Bool {
  asked = before.amendment?.status
  match self {
    :approve(until, stated) => before.amendment is some(amendment)
      and amendment.status is :pending
      and is_amended(before, after, amendment.terms, until, stated else 0, hotel)
    :accept if after.amendment is none => asked is some(:countered(counter))
      and is_amended(before, after, counter.terms, none, min(counter.profit, 0), hotel)
    :counter(terms, _, stated) => after.is_same_deal(before)
      and after.amendment?.status is some(:countered(counter))
      and counter.terms == terms
      and counter.profit >= (stated else 0)
    :confirm => before.status is :approved(approval)
      and after.status == :confirmed(approval)
      and after.terms == before.terms
      and (after.amendment is none or after.amendment == before.amendment)
    :withdraw => after.status is :withdrawn
    else => after.is_same_deal(before) and after.amendment?.status is not some(:countered(_))
  }
}

// Whether the offer now holds the rooms of just these terms, with an approval for at least this
// profit. `until` is the expiry that its manager asked for.
spec fn is_amended(
  before: Offer,
  after: Offer,
  terms: Terms,
  until: Moment?,
  least: Money,
  hotel: Hotel,
) -> Bool {
  end = hotel.end_of(terms.arrival)
  after.terms == terms and after.amendment is none and match (before.status, after.status) {
    (:confirmed(_), :confirmed(approval)) => approval.figures.profit >= least and until is none
    (:approved(_), :approved(approval)) => approval.figures.profit >= least
      and after.expires_at == (until else min(before.expires_at, end))
      and after.expires_at <= end
    else => false
  }
}

// `counterer` is the present role of the manager who made the offer's counter.
fn Step.apply(
  self,
  edit offer: Offer,
  by: Person,
  viewer: Viewer,
  counterer: Role?,
  market: Market,
  now: Moment,
) {
  actor = Actor { person: by, role: viewer.role }
  match self {
    :approve(until, min_profit) => offer.approve(actor, market, now, until, min_profit)
    :counter(terms, note, min_profit) =>
      offer.counter(actor, terms, note, viewer.hotel, market, now, min_profit)
    :retract => {
      viewer.permit_retracting(offer)
      offer.retract(viewer.hotel, now)
    }
    :decline(note) => offer.decline(actor, note, market, now)
    :accept => offer.accept(counterer, market, now)
    :revise(terms) => offer.revise(terms, viewer.hotel, now)
    :confirm => offer.confirm()
    :withdraw => offer.withdraw()
    :amend(terms) => offer.amend(terms, viewer.hotel, now)
    :drop_amendment => offer.drop_amendment()
  }

  // The market only has the holds from tonight on. An offer expires before its nights are past, but
  // that time was saved earlier, and the rules of the hotel's time zone may have changed since.
  if self is :accept and offer.holds_rooms() and offer.terms.start() < viewer.hotel.tonight(now) {
    fail in_the_past()
  }
}

// Takes the step on the offer's amendment if it's for that, or else on the offer itself.
fn Step.apply_to_either(
  self,
  edit offer: Offer,
  by: Person,
  viewer: Viewer,
  counterer: Role?,
  market: Market,
  now: Moment,
) {
  claim if succeeds and (old offer).holds_rooms() { @keeps_to_hold(old offer, offer, viewer.hotel) }

  if @is_decision() and offer.amendment is some(amendment) {
    offer.check_new_expiry(@until())
    var proposal = offer.amendment_as_offer(amendment, viewer.hotel)
    @apply(edit proposal, by, viewer, counterer, market.without(offer.terms), now)
    offer.record_decision(proposal, @until(), viewer.hotel)
  } else {
    @apply(edit offer, by, viewer, counterer, market, now)
  }
}

// Checks a step and takes it. Call it in one change, so that two approvals can't both count on the
// same rooms.
pub fn take_step(
  edit state: State,
  by: Person,
  target: Target,
  step: Step,
  now: Moment,
) -> OfferView {
  claim if succeeds { oversells_nothing(old state, state) }

  // Each step uses up its revision, so an `accept` that was meant for one counter can't get
  // another.
  claim if succeeds {
    (old state).offers.row((target.hotel, target.id)) is some(before)
      and state.offers.row((target.hotel, target.id)) is some(after)
      and before.revision == target.revision
      and after.revision == target.revision + 1
      and state.hotels.row(target.hotel) is some(hotel)
      and if before.holds_at(now) {
        step.keeps_to_hold(before, after, hotel)
      } else {
        step.keeps_to_stated(before, after) and after.amendment is none
      }
  }

  claim if succeeds and step is :retract {
    (old state).offers.row((target.hotel, target.id)) is some(before)
      and state.offers.row((target.hotel, target.id)) is some(after)
      and (before.amendment?.status else before.status) is :countered(counter)
      and if before.amendment is none {
        after.status is :pending | :expired
      } else {
        after.amendment?.status is none | some(:pending)
      }
      and state.staff.row((target.hotel, by.id)) is some(role)
      and (role == :general_manager or (role == :revenue_manager and counter.by.id == by.id))
  }

  // No step takes another group's rooms, and taking back a counter takes no group's at all.
  claim every key: (Text, Text) {
    if (step is :retract or key != (target.hotel, target.id))
        and (old state).offers.row(key) is some(held)
        and held.holds_at(now) {
      state.offers.row(key) is some(kept)
        and kept.is_same_deal(held)
        and (kept == held or held.amendment is not none)
    }
  }

  viewer = access.permit(state, by.id, target.hotel, step.action())
  var offer = viewer.offer(state, target.id, now)
  if offer.revision != target.revision {
    fail error.conflict("the offer has changed, so read it again", code: "stale_revision")
  }

  market = viewer.market(state, now)
  step.apply_to_either(edit offer, by, viewer, viewer.role_of_counterer(state, offer), market, now)
  offer.revision += 1
  state.catch_up(viewer.hotel_id, now)

  // The offer either had its rooms already, or they fit beside those that others are now saved as
  // holding.
  spec earlier = state
  spec held_before: Terms? = if earlier.offers.row(viewer.key(target.id)) is some(saved)
      and saved.holds_rooms() {
    saved.terms
  } else {
    none
  }

  prove every night: Int {
    not offer.holds_rooms()
      or held_before == offer.terms
      or offer.terms.rooms_on(night) == 0
      or earlier.rooms_saved(viewer.hotel_id, night)
          - (held_before?.rooms_on(night) else 0)
          + offer.terms.rooms_on(night)
        <= viewer.hotel.capacity
  }

  state.offers.put(viewer.key(target.id), offer)
  prove oversells_nothing(earlier, state)  // and saving expiries gave out no rooms

  // A step that changes the market leaves the offer with no evaluation to show, so it can be
  // reused.
  offer_views.in_full(target.id, offer, market)
}
