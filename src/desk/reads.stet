// What a hotel's staff can read: its forecast, its nights, its offers and other hotels for one.
part of desk

pub fn show_forecast(state: State, user_id: Str, hotel_id: Str) -> Forecast {
  viewer = access.permit(state, user_id, hotel_id, :see)
  error.found(state.forecasts.get(viewer.hotel_id))
}

pub type NightCount = Int where 1 <= it <= 366
pub data Period is http.Query { from: Day, count: NightCount = 31 }
pub data NightView is Json { night: time.Date, held: Int, free: Int }
pub data NightsView is Json { nights: List<NightView> }

// How many rooms groups hold on each night, and how many they leave.
pub fn nights(
  state: State,
  user_id: Str,
  hotel_id: Str,
  period: Period,
  now: Moment,
) -> NightsView {
  claim if succeeds {
    result.nights.size == period.count and every at, shown in result.nights {
      shown.night.day_number() == period.from.day_number() + at
        and shown.held == state.rooms_held(hotel_id, period.from.day_number() + at, now)
    }
  }

  viewer = access.permit(state, user_id, hotel_id, :see)
  first_night = period.from.day_number()
  inventory = Inventory(viewer.hotel.capacity, viewer.holds(state, first_night, now))
  NightsView { nights: night_views(inventory, first_night, period.count) }
}

fn night_views(inventory: Inventory, first_night: Int, count: NightCount) -> List<NightView> {
  List.filled_by(count, at => {
    night = first_night + at
    NightView {
      night: time.Date.from_day_number(night),
      held: inventory.held_on(night),
      free: inventory.free_on(night),
    }
  })
}

pub data Filter is http.Query { status: Stage?, goes_to: Role? }
pub data OffersView { offers: List<Summary>, next: Text? }
pub OffersView is Json { writes_null = true }

// With `goes_to`, this is a manager's queue. The oldest offers come first.
pub fn list(
  state: State,
  user_id: Str,
  hotel_id: Str,
  filter: Filter,
  wanted: Wanted,
  now: Moment,
) -> OffersView {
  claim succeeds == (state.staff.row((hotel_id, user_id)) is not none)

  viewer = access.permit(state, user_id, hotel_id, :see)
  market = viewer.market(state, now)
  rows = state.offers.all().under(viewer.hotel_id)
  page = rows.page(wanted.from, wanted.limit, ((_, id), saved) => {
    offer = saved.as_of(now)
    if filter.status is some(status) and offer_views.stage(offer.status) != status { return none }
    summary = offer_views.in_brief(id, offer, market)
    if filter.goes_to is none or summary.queue() == filter.goes_to { some(summary) } else { none }
  })

  OffersView { offers: page.items, next: page.next }
}

pub fn show(state: State, user_id: Str, hotel_id: Str, id: Str, now: Moment) -> OfferView {
  // A pending offer is shown with the figures that approving it now would go by.
  claim if succeeds and result.status == :pending {
    state.hotels.row(hotel_id) is some(hotel)
      and state.offers.row((hotel_id, id)) is some(saved)
      and result.details.value.evaluation is some(shown)
      and shown.is_of(state.market(hotel_id, hotel, now), saved.terms)
  }

  // So is an amendment, for as long as it lasts.
  claim if succeeds and result.amendment is some(shown) {
    state.hotels.row(hotel_id) is some(hotel)
      and state.offers.row((hotel_id, id)) is some(saved)
      and saved.holds_at(now)
      and saved.amendment is some(amendment)
      and now < amendment.lapses_at
      and shown.is_of(amendment, saved.terms, state.market(hotel_id, hotel, now))
  }

  viewer = access.permit(state, user_id, hotel_id, :see)
  offer = viewer.offer(state, id, now)
  offer_views.in_full(id, offer, viewer.market(state, now))
}

pub data SuggestionsView is Json { hotels: List<Suggestion> }

pub fn other_hotels(
  state: State,
  user_id: Str,
  hotel_id: Str,
  id: Str,
  now: Moment,
) -> SuggestionsView {
  claim succeeds
    == (state.staff.row((hotel_id, user_id)) is not none
      and state.offers.row((hotel_id, id)) is some(saved)
      and saved.status is :pending
      and now < saved.expires_at)

  claim if succeeds {
    state.hotels.row(hotel_id) is some(hotel)
      and state.offers.row((hotel_id, id)) is some(saved)
      and every suggestion in result.hotels {
        suggestion.is_for(state, user_id, saved.terms, now)
          and suggestion.beats(state, hotel_id, hotel, saved.terms, now)
      }
  }

  // They're the best ones, in order.
  claim if succeeds
      and state.offers.row((hotel_id, id)) is some(saved)
      and access.permit(state, user_id, hotel_id, :see) returns here {
    result.hotels == better_hotels(state, here, saved.terms, now)
  }

  viewer = access.permit(state, user_id, hotel_id, :see)
  offer = viewer.offer(state, id, now)
  if offer.status is not :pending { fail wrong_status() }
  SuggestionsView { hotels: better_hotels(state, viewer, offer.terms, now) }
}
