// A write first saves who came and what has expired, as state/catch_up.stet says. But one change
// can't do that for years of days, a whole quota of offers or every hotel. So its handler calls one
// of these beforehand, which saves them in changes of their own, and leaves the write just a few.
import server/rules
import ./state { database }

// Call it only for the hotel's staff or the administrator, since a failure would tell of its
// offers.
pub fn clear(hotel_id: Str) {
  save_arrivals(hotel_id)
  while database.state().has_expiry_backlog(hotel_id, Clock.now()) {
    database.change(rules.no_caller(), (state, tx) => state.catch_up_partly(hotel_id, tx.now))
  }
}

// Call it only for the administrator.
pub fn save_every_hotels_arrivals() {
  for hotel_id in database.state().hotels.all().keys() { save_arrivals(hotel_id) }
}

fn save_arrivals(hotel_id: Str) {
  while database.state().has_arrivals_to_save(hotel_id, Clock.now()) {
    database.change(rules.no_caller(), (state, tx) => state.save_some_arrivals(hotel_id, tx.now))
  }
}
