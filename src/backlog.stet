// A write to a hotel saves its overdue offers as expired, but one change can't hold a whole quota
// of them. So such a write calls this first, and is left with just a few.
import server/rules
import ./state { database }

// Call it only for the hotel's staff or the administrator, since a failure would tell of its
// offers.
pub fn clear(hotel_id: Str) {
  while database.state().has_expiry_backlog(hotel_id, Clock.now()) {
    database.change(rules.no_caller(), (state, tx) => state.save_some_expiries(hotel_id, tx.now))
  }
}
