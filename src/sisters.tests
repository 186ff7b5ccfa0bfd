import ./access
import ./forecast { Forecast }
import ./hotel { Hotel }
import ./model {
  better_sisters, forecast_of, Guests, Inn, MarchDay, Party, priorities_by, room_cost, Sister,
}
import ./model_desk { Capacity }
import ./money { Money, Rate }
import ./offer { Actor }
import ./priorities { Ranking }
import ./samples { march, market_of, pending, person, playa }

// Each hotel has one of these at most, so that enough of them are left to compete.
type Quirk = ordinary | other_currency | other_staff | a_day_ahead | forecast_ends(MarchDay)

data Drawn { forecast: List<Guests>, capacity: Capacity, approved: List<Party>, quirk: Quirk }

fn Drawn.sister(self, ranking: Ranking, today: Int) -> Sister {
  last_night = if @quirk is :forecast_ends(day) { day } else { 20 }
  inn = Inn {
    forecast: @forecast.filter(guests => guests.day <= last_night),
    ranking,
    capacity: @capacity,
  }

  Sister {
    inn,
    held: inn.admit(@approved),
    today: if @quirk == :a_day_ahead { today + 1 } else { today },
    last_night,
    has_same_currency: @quirk != :other_currency,
    employs_caller: @quirk != :other_staff,
  }
}

// It's `today` in Cancun.
fn add_hotel(edit state: State, id: Str, sister: Sister, today: Int) {
  state.hotels.put(id, Hotel {
    name: "Hotel {id}",
    currency: if sister.has_same_currency { "MXN" } else { "USD" },
    time_zone: if sister.today == today { "America/Cancun" } else { "Pacific/Kiritimati" },
    capacity: sister.inn.capacity,
    room_cost: Rate(room_cost),
  })

  state.staff.put((id, if sister.employs_caller { "sam" } else { "ann" }), :sales)
  state.forecasts.put(id, Forecast {
    ..forecast_of(sister.inn.forecast),
    last_night: march(sister.last_night),
  })

  for i, party in sister.held {
    var offer = pending(party.terms())
    gil = Actor { person: person("gil"), role: :general_manager }
    offer.approve(gil, market_of([], today: -92), Moment.epoch(), min_profit: -1_000)
    offer.confirm()
    state.offers.put((id, "{i}"), offer)
  }
}

test "the suggested hotels match the plain model's" (
  own: Drawn,
  others: [Drawn; 9],
  ranking: Ranking,
  party: Party,
  day: MarchDay,
) {
  today = min(day, party.day)  // as it is for any offer that's pending
  home = Drawn { ..own, quirk: :ordinary }.sister(ranking, today)
  sisters = others.map(drawn => drawn.sister(ranking, today))
  var state = State { priorities: priorities_by(ranking) }
  add_hotel(edit state, "home", home, today)
  for place, sister in sisters { add_hotel(edit state, "{place}", sister, today) }

  noon = playa.end_of(march(today)) - 12h
  found = better_hotels(state, access.permit(state, "sam", "home", :see), party.terms(), noon)
  expect found.map(suggestion => (suggestion.id, suggestion.figures.profit))
    == better_sisters(sisters, party, home.inn.worth(home.held, party, today))
      .map(((place, profit)) => ("{place}", Money(profit)))
}
