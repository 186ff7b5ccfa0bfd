// Shows that the keys from the index of holds are those that a search of the whole table finds.
part of state

proof fn lists_hold_rows(state: State, hotel_id: Str, from_night: Int, keys: [(Text, Text)]) {
  require keys.strictly_sorted((a, b) => a < b)
  require every key in keys {
    state.offers.row(key) is some(offer) and is_hold(key, offer, hotel_id, from_night)
  }

  require every key: (Text, Text) {
    if state.offers.row(key) is some(offer) and is_hold(key, offer, hotel_id, from_night) {
      keys.has(key)
    }
  }

  claim keys == state.hold_rows(hotel_id, from_night).map(row => row.0)

  rows = state.hold_rows(hotel_id, from_night)
  wanted = rows.map(row => row.0)
  prove wanted.strictly_sorted((a, b) => a < b)
  prove every key in keys {
    any row in state.offers.entries() {
      row.0 == key and is_hold(row.0, row.1, hotel_id, from_night)
    }
  }

  prove every key in keys {
    any row in rows { row.0 == key }
  }

  prove every key in keys { wanted.has(key) }
  prove every row in rows {
    state.offers.row(row.0) == row.1 and is_hold(row.0, row.1, hotel_id, from_night)
  }

  prove every row in rows { keys.has(row.0) }
  prove every key in wanted { keys.has(key) }
  same_members_sorted(keys, wanted, (a, b) => a < b)
}
