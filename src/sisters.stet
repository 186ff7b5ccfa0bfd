// Other hotels of the chain where the same group, on the same dates, would be worth more.
import json { Json }
import ./access { Viewer }
import ./evaluation { evaluate, Figures }
import ./hotel { Hotel }
import ./state { State }
import ./terms { Terms }

const most_suggestions = 5

pub data Suggestion is Json { id: Text, name: Text, figures: Figures }

// Returns the best few, with the most profitable first, and then the oldest hotel.
pub fn better_hotels(state: State, here: Viewer, terms: Terms, now: Moment) -> List<Suggestion> {
  claim result.size <= 5
  claim every i in 1..result.size { result[i - 1].figures.profit >= result[i].figures.profit }
  claim every suggestion in result {
    suggestion.is_for(state, here.user_id, terms, now)
      and suggestion.beats(state, here.hotel_id, here.hotel, terms, now)
  }

  // A better hotel is only left out for five that make at least as much.
  claim every id: Text {
    if if_better(
      state,
      here,
      id,
      terms,
      evaluate(here.market(state, now), terms),
      now,
    ) returns found {
      found is not some(better) or is_kept_or_outdone(better, result)
    }
  }

  current = evaluate(here.market(state, now), terms)
  tried = try_each(state, here, terms, current, now)
  prove every id: Text {
    if if_better(state, here, id, terms, current, now) returns found {
      found is none or tried.has(found)
    }
  }

  best_of(tried.filter_map(found => found))
}

spec fn is_kept_or_outdone(better: Suggestion, best: [Suggestion]) -> Bool {
  best.has(better) or (best.size == 5 and best[4].figures.profit >= better.figures.profit)
}

// It has an entry for each of the chain's hotels, so that privacy.stet can compare them one by one.
pub fn try_each(
  state: State,
  here: Viewer,
  terms: Terms,
  current: Figures?,
  now: Moment,
) -> List<Suggestion?> {
  claim result.size == state.hotels.entries().size
  claim every i, row in state.hotels.entries() {
    if_better(state, here, row.0, terms, current, now) returns _
      and if_better(state, here, row.0, terms, current, now) == result[i]
  }

  state.hotels.all().keys().map(id => if_better(state, here, id, terms, current, now))
}

// `current` is the deal's figures here. If it has no room here, any hotel that has room is better.
pub fn if_better(
  state: State,
  here: Viewer,
  id: Str,
  terms: Terms,
  current: Figures?,
  now: Moment,
) -> Suggestion? {
  claim if result is some(suggestion) { suggestion.id == id }
  claim (result is not none)
    == (id != here.hotel_id
      and state.staff.row((id, here.user_id)) is not none
      and state.hotels.row(id) is some(hotel)
      and hotel.currency == here.hotel.currency
      and now < hotel.end_of(terms.arrival)
      and state.market(id, hotel, now).nights_without_forecast(terms) == 0
      and evaluate(state.market(id, hotel, now), terms) is some(figures)
      and (current is not some(own) or figures.profit > own.profit))

  // A suggestion tells of a hotel's forecast and holds, so it's only for that hotel's staff.
  there = try here.elsewhere(state, id)
  if there.hotel.currency != here.hotel.currency { return none }
  if there.hotel.end_of(terms.arrival) <= now { return none }

  // A night that has no forecast would look as if nobody else wanted it.
  market = there.market(state, now)
  if market.nights_without_forecast(terms) > 0 { return none }
  figures = try evaluate(market, terms)
  if current is some(own) and figures.profit <= own.profit { return none }
  Suggestion { id, name: there.hotel.name, figures }
}

fn best_of(take better: List<Suggestion>) -> List<Suggestion> {
  claim result.size <= 5
  claim every i in 1..result.size { result[i - 1].figures.profit >= result[i].figures.profit }
  claim every kept in result { (old better).has(kept) }
  claim every other in old better { is_kept_or_outdone(other, result) }

  // Ids sort in the order that they were made.
  better.sort_by(suggestion => (-suggestion.figures.profit.units, suggestion.id[..]))
  better.truncate(most_suggestions)
  better
}

// Whether the user works at this hotel, which could still take the group and would make just these
// figures.
pub spec fn Suggestion.is_for(self, state: State, user_id: Str, terms: Terms, now: Moment) -> Bool {
  hotel = state.hotels.row(@id) else return false
  state.staff.row((@id, user_id)) is not none
    and @name == hotel.name
    and now < hotel.end_of(terms.arrival)
    and state.market(@id, hotel, now).nights_without_forecast(terms) == 0
    and evaluate(state.market(@id, hotel, now), terms) == @figures
    and every night: Int {
      night < hotel.tonight(now)
        or terms.rooms_on(night) == 0
        or state.rooms_held(@id, night, now) + terms.rooms_on(night) <= hotel.capacity
    }
}

// Whether it's another hotel than `own`, and makes more profit in the same currency.
pub spec fn Suggestion.beats(
  self,
  state: State,
  own_id: Str,
  own: Hotel,
  terms: Terms,
  now: Moment,
) -> Bool {
  @id != own_id
    and state.hotels.row(@id)?.currency == own.currency
    and (evaluate(state.market(own_id, own, now), terms) is not some(current)
      or @figures.profit > current.profit)
}
