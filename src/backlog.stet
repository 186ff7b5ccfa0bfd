// A write to a hotel settles the days that are over, and saves its overdue offers as expired. But
// one change can't do that for years of days, a whole quota of offers or every hotel. So such a
// write calls this first, and is left with just a few.
import server/rules
import ./state { database }

// Call it only for the hotel's staff or the administrator, since a failure would tell of its
// offers.
pub fn clear(hotel_id: Str) {
  settle(hotel_id)
  while database.state().has_expiry_backlog(hotel_id, Clock.now()) {
    database.change(rules.no_caller(), (state, tx) => state.save_some_expiries(hotel_id, tx.now))
  }
}

// Call it only for the administrator.
pub fn settle_every_hotel() {
  for hotel_id in database.state().hotels.all().keys() { settle(hotel_id) }
}

fn settle(hotel_id: Str) {
  while database.state().has_days_to_settle(hotel_id, Clock.now()) {
    database.change(rules.no_caller(), (state, tx) => state.settle_some(hotel_id, tx.now))
  }
}
