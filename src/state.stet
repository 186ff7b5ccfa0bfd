// The stored tables. The parts in state/ read and update them, and rules.stet has the rules that
// every change to them has to follow.
part state/holds, state/market, state/expiries, state/catch_up, rules, proofs/state

import server/saved_state { Tx }
import server/store
import ./arrivals { Arrivals, Settled }
import ./evaluation { evaluate }
import ./forecast { Forecast }
import ./hotel { Hotel, Role }
import ./inventory { Inventory }
import ./market { Market }
import ./offer { Approval, has_say, Hold, Offer, Status }
import ./priorities { Priorities }
import ./terms { Block, Terms }

// The account role of the chain's administrator. Every other account has role 0.
pub const administrator = 1

pub data StaffIndexes { account: store.Index<Text> }

pub StaffIndexes is store.Indexes<(Text, Text), Role> {
  fn add_keys(edit self, key: (Text, Text), _role: Role) { @account.add(key.1) }
}

// They go by an offer as it's saved, so one that has expired stays in them until that's saved.
pub data OfferIndexes {
  open: store.Index<Text>,             // by hotel
  expiries: store.Index<(Text, Int)>,  // by hotel and microsecond, whose order proofs know
  holds: store.Index<(Text, Int)>,     // by hotel and day of departure
}

pub OfferIndexes is store.Indexes<(Text, Text), Offer> {
  fn add_keys(edit self, key: (Text, Text), offer: Offer) {
    if offer.counts_as_open() { @open.add(key.0) }
    if offer.next_expiry() is some(end) { @expiries.add((key.0, end.micros())) }
    if offer.holds_rooms() { @holds.add((key.0, offer.terms.end())) }
  }
}

pub type State {
  pub priorities: Priorities = Priorities.initial(),
  pub hotels: store.Table<Text, Hotel> = store.Table(),

  // By hotel and account.
  pub staff: store.Table<(Text, Text), Role, store.InMemory, StaffIndexes> = store.Table(),
  pub forecasts: store.Table<Text, Forecast> = store.Table(),  // by hotel
  pub arrivals: store.Table<Text, Arrivals> = store.Table(),   // by hotel, for its forecast

  // By hotel and id.
  pub offers: store.Table<(Text, Text), Offer, store.InMemory, OfferIndexes> = store.Table(),
}

pub State is store.Tables

pub const database = saved_state.Database<State>.new()
