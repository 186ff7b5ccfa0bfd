// Proofs about the stored data. None of this runs.
part of state

// However old the forecast is, a group is never credited with guests who should already have come.
pub proof fn credits_no_past_arrival(
  state: State,
  hotel_id: Str,
  hotel: Hotel,
  terms: Terms,
  now: Moment,
) {
  claim if state.market(hotel_id, hotel, now) returns market
      and market.inventory.has_room_for(terms) {
    every i, stay in market.stays {
      stay.start() >= hotel.tonight(now) or market.sold_with(terms)[i] <= market.sold[i]
    }
  }
}

// The market that an amendment is evaluated in has the hotel's stays, and every live hold but the
// offer's own.
pub proof fn leaves_out_just_its_own_hold(
  state: State,
  hotel_id: Str,
  id: Str,
  hotel: Hotel,
  now: Moment,
) {
  claim if state.offers.row((hotel_id, id)) is some(offer)
      and offer.holds_at(now)
      and state.market(hotel_id, hotel, now) returns market
      and market.without(offer.terms) returns others {
    others.is_for(hotel, market.stays)
      and others.tonight == hotel.tonight(now)
      and every night: Int {
        if night >= hotel.tonight(now) or any stay in others.stays { stay.start() <= night } {
          others.inventory.held_on(night)
            == state.rooms_held(hotel_id, night, now) - offer.terms.rooms_on(night)
        }
      }
  }
}

// The keys from the index of holds are those that a search of the whole table finds.
proof fn lists_hold_rows(state: State, hotel_id: Str, from_night: Int, keys: [(Text, Text)]) {
  require keys.strictly_sorted((a, b) => a < b)
  require every key in keys {
    state.offers.row(key) is some(offer) and is_hold(key, offer, hotel_id, from_night)
  }

  require every key: (Text, Text) {
    if state.offers.row(key) is some(offer) and is_hold(key, offer, hotel_id, from_night) {
      keys.has(key)
    }
  }

  claim keys == state.hold_rows(hotel_id, from_night).map(row => row.0)

  rows = state.hold_rows(hotel_id, from_night)
  wanted = rows.map(row => row.0)
  prove wanted.strictly_sorted((a, b) => a < b)
  prove every key in keys {
    any row in state.offers.entries() {
      row.0 == key and is_hold(row.0, row.1, hotel_id, from_night)
    }
  }

  prove every key in keys {
    any row in rows { row.0 == key }
  }

  prove every key in keys { wanted.has(key) }
  prove every row in rows {
    state.offers.row(row.0) == row.1 and is_hold(row.0, row.1, hotel_id, from_night)
  }

  prove every row in rows { keys.has(row.0) }
  prove every key in wanted { keys.has(key) }
  same_members_sorted(keys, wanted, (a, b) => a < b)
}
